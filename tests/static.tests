// The hiss and the crackles. At the default static, they never pass three eighths of the limit.
import radio_dial { ClockTime, Percent, Radio, Reach, Settings, Sound, Station }
import ./helpers/listening {
  heard_at, largest_difference, listen, loudness, no_effects, peak, resting_at,
}
import ./helpers/stations { nonstop, silent, tone }

const no_whistles = Settings { volume_limit: 100, whistles: 0 }
const hissing = Settings { ..no_effects, static: 25 }

test "static rises between stations, and a stronger station quiets it more" {
  stations = [silent(700_000), silent(900_000, strength: 30)]
  strong = loudness(heard_at(700_000, Radio(stations, hissing)))
  weak = loudness(heard_at(900_000, Radio(stations, hissing)))
  between = loudness(heard_at(800_000, Radio(stations, hissing)))
  expect strong > 0.0 and weak > 3.0 * strong and between > 1.5 * weak
  expect 500.0 < between < 2000.0
}

test "staff can turn the static up, or off" {
  expect peak(heard_at(800_000, Radio([], no_effects))) == 0
  louder = loudness(heard_at(800_000, Radio([], Settings { ..no_effects, static: 100 })))
  expect 3.9 < louder / loudness(heard_at(800_000, Radio([], hissing))) < 4.1
}

// From two seconds to five minutes, with the knob at 900 kHz.
fn five_minutes_of(stations: [Station], settings: Settings) -> List<i16> {
  var radio = resting_at(900_000, 2s, Radio(stations, settings))
  listen(edit radio, 5m - 2s)
}

test "five minutes of static stay within three eighths of the limit" {
  set_time_limit(120s)
  stations: List<Station> = each(
    [],
    [silent(900_000, strength: each(1, 5, 10, 20, 100))],
    [silent(900_000, strength: 50, fading: 100)],
  )

  expect peak(five_minutes_of(stations, no_whistles)) <= 12_288
}

test "so they do at a lower limit" {
  set_time_limit(120s)
  stations: List<Station> = each([], [silent(900_000, strength: 10)])
  expect peak(five_minutes_of(stations, Settings { ..no_whistles, volume_limit: 40 })) <= 4915
}

// The peak of each run of milliseconds that are over twice as loud as the static is as a whole.
fn crackles_in(heard: [i16]) -> List<Int> {
  usual = loudness(heard)
  var peaks = List<Int>(), was_loud = false
  for millisecond in heard.chunks(48) {
    is_loud = loudness(millisecond) > 2.0 * usual
    if is_loud and not was_loud { peaks.push(0) }
    if is_loud {
      peaks[peaks.size - 1] = max(peaks[peaks.size - 1], peak(millisecond))
    }

    was_loud = is_loud
  }

  peaks
}

test "crackles stand out from the hiss, about three times a second" {
  set_time_limit(120s)
  heard = five_minutes_of([], Settings { volume_limit: 100, whistles: each(0, 40) })
  expect 1100.0 < loudness(heard) < 1400.0

  crackles = crackles_in(heard)
  expect 700 <= crackles.size <= 1100
  expect 2 * crackles.count(crackle => crackle > 4800) >= crackles.size
}

test "with the static at 0, five minutes between stations are silent" {
  set_time_limit(120s)
  expect peak(five_minutes_of([], Settings { volume_limit: 100, static: 0 })) == 0
}

// Static is loudest on a station of about 10, so those are drawn as often as all the others.
type Weak = Int where 1 <= it <= 20
type Strength = weak(Weak) | of(Percent)

// A share of the reach, in thousandths. Beyond 1,000, the knob is between stations.
type Offset = Int where -1200 <= it <= 1200

// The loudest that static makes any sample differ by, over five seconds.
fn peak_of_static(stations: [Station], settings: Settings, time: ClockTime) -> Int {
  [noisy, clear] = [settings, Settings { ..settings, static: 0 }].map(chosen => {
    var radio = Radio(stations, Settings { ..chosen, lowest: 0, highest: 30_000_000 })
    radio.turn_to(15_000_000)
    radio.set_clock(time)
    _ = listen(edit radio, 500ms)
    listen(edit radio, 5s)
  }) else panic("there are two")

  largest_difference(noisy, clear)
}

test "static adds at most three eighths of the limit to any lone station, at any time" (
  strength: Strength,
  fading: Percent,
  is_playing: Bool,
  offset: Offset,
  reach: Reach,
  volume_limit: Percent,
  time: ClockTime,
) {
  set_time_limit(120s)
  percent = match strength {
    :weak(weak) => weak
    :of(any_percent) => any_percent
  }

  sound = if is_playing { tone(1000, 5793.0) } else { Sound([0]) }
  station = nonstop(15_000_000 + reach * offset / 1000, sound, percent, fading)
  settings = Settings { ..no_whistles, reach, volume_limit }
  expect 100 * peak_of_static([station], settings, time) <= 12_288 * volume_limit
}

test "between stations it stays within that, however high the whistles are" (
  whistles: Percent,
  volume_limit: Percent,
  time: ClockTime,
) {
  set_time_limit(120s)
  expect 100 * peak_of_static([], Settings { volume_limit, whistles }, time)
    <= 12_288 * volume_limit
}

test "crackles follow the static setting" {
  static = each(5, 50, 100)
  var usual = Radio([], no_whistles), radio = Radio([], Settings { ..no_whistles, static })
  (before, after) = (crackles_in(listen(edit usual, 20s)), crackles_in(listen(edit radio, 20s)))
  expect 0.95 < F64(after.sum()) / F64(before.sum()) * 25.0 / F64(static) < 1.05
}

test "three seconds of full static have some loud crackles" {
  var radio = Radio([], Settings { ..no_effects, static: 100 })
  peaks = listen(edit radio, 3s).chunks(48).map(millisecond => peak(millisecond))
  expect 3 <= peaks.count(each => each > 20_000) <= 30
}

test "even full static never lights the indicator" {
  var radio = Radio([], Settings { volume_limit: 100, static: 100, whistles: each(0, 100) })
  for _ in 0..60_000 {
    _ = listen(edit radio, 1ms)
    expect radio.glow() == 0
  }
}

// These are the worst that a search of all of the static found: the hiss alone, the hiss just after
// a crackle, and a crackle. How loud they are depends on the carrier's phase, which each `step`
// moves.
test "the loudest moments of the static are within three eighths of the limit, at any phase" {
  (moment, offset) = each((11_909_706ms, 0), (1_558_636_148ms, 2222), (1_677_603_826ms, 6667))
  peaks = List.filled_by(64, step => {
    station = silent(530_000 + offset + step, strength: 10)
    var radio = Radio([station], Settings { ..no_whistles, tuning_help: 0 })
    radio.set_clock(moment - 200ms)
    peak(listen(edit radio, 210ms))
  })

  expect peaks.all(each => each <= 12_288) and peaks.any(each => each > 11_000)
}
