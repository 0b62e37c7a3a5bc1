// With silent programs, and no static or whistles, whatever is heard is the radio's own doing.
import radio_dial { ClockTime, Percent, Preset, Radio, Reach, Settings, Station }
import ./helpers/hand { shake, sweep }
import ./helpers/listening { hushed, listen, peak, resting_at }
import ./helpers/stations { favorite, part_time, silent }

// An eighth of the volume limit.
const quiet = 4096

fn peak_of_jump(from: Int, to: Int, stations: [Station]) -> Int {
  var radio = resting_at(from, 3s, Radio(stations, hushed))
  radio.turn_to(to)
  peak(listen(edit radio, 2s))
}

test "a jump onto, off or across a station is quiet" {
  (from, to) =
    each((600_000, 700_000), (700_000, 800_000), (600_000, 800_000), (530_000, 1_600_000))
  expect peak_of_jump(from, to, [silent(700_000)]) <= quiet
}

test "a jump across a weak station, or from one station to another, is quiet" {
  expect peak_of_jump(600_000, 800_000, [silent(700_000, strength: 10)]) <= quiet
  expect peak_of_jump(700_000, 900_000, [silent(700_000), silent(900_000)]) <= quiet
}

test "a quick sweep across a station is quiet" {
  var radio = resting_at(600_000, 3s, Radio([silent(700_000)], hushed))
  expect peak(sweep(edit radio, 800_000, each(100ms, 200ms, 500ms))) <= quiet
  expect peak(listen(edit radio, 2s)) <= quiet
}

test "stepping across a station a channel at a time is quiet" {
  var radio = resting_at(610_000, 3s, Radio([silent(700_000)], hushed))
  for _ in 0..20 {
    radio.turn_by(9000)
    expect peak(listen(edit radio, 200ms)) <= quiet
  }

  expect peak(listen(edit radio, 2s)) <= quiet
}

test "a hand that shakes right across a station is quiet" {
  var radio = resting_at(700_000, 3s, Radio([silent(700_000)], hushed))
  expect peak(shake(edit radio, 45_000, 2s)) <= quiet
  expect peak(listen(edit radio, 2s)) <= quiet
}

// This leaves room on the dial for a favorite's range at the widest reach.
const middle = 50_000_000

// A place on the dial, as a percentage of the reach from its middle.
type Place = Int where -150 <= it <= 150

fn hertz_at(place: Place, reach: Int) -> Int { middle + reach * place / 100 }

fn wide_dial(reach: Reach) -> Settings { Settings { ..hushed, reach, highest: 2 * middle } }

// A time, in the host's reports of the knob.
type Reports = Int where 1 <= it <= 25
data Turn { to: Place, takes: Reports, rests: Bool }
type Turns = List<Turn> where it.size <= 6

// The strength and fading of stations on one frequency, which add up and don't whistle.
type Pile = List<(Percent, Percent)> where 1 <= it.size <= 5

test "any turning of the knob is quiet, at any reach and strength" (
  reach: Reach,
  pile: Pile,
  help: Percent,
  start: ClockTime,
  turns: Turns,
) {
  set_time_limit(120s)
  stations = pile.map(((strength, fading)) => silent(middle, strength, fading))
  var radio = Radio(stations, Settings { ..wide_dial(reach), tuning_help: help })
  radio.set_clock(start)
  for turn in turns {
    expect peak(sweep(edit radio, hertz_at(turn.to, reach), 10ms * turn.takes)) <= quiet
    if turn.rests { expect peak(listen(edit radio, 250ms)) <= quiet }
  }
}

// At a narrow reach, the tuning gets from anywhere to anywhere in one millisecond.
test "a jump of any size is quiet, from anywhere in a station's reach" {
  set_time_limit(120s)
  stations = each([silent(middle, strength: 10)], [silent(middle)], List.filled(20, silent(middle)))
  settings = Settings { ..wide_dial(20), lowest: middle - 1000, tuning_help: 0 }
  var settled = resting_at(middle - each(0..=20), 200ms, Radio(stations, settings))

  for step in -20..=40 {
    var radio = copy settled
    radio.turn_by(16 * step)
    expect peak(listen(edit radio, 4ms)) <= quiet
  }
}

test "the help lets go quietly, and at once, when the needle crosses a midpoint" {
  var radio = resting_at(719_000, 3s, Radio([silent(700_000), silent(740_000)], hushed))
  radio.turn_to(721_000)
  for _ in 0..2100 {
    expect peak(listen(edit radio, 1ms)) <= quiet
    if radio.needle() > 720_000 { expect radio.tuned() >= radio.needle() }
  }
}

test "the help lets go quietly when a nearer station signs on" {
  stations = [silent(700_000), part_time(silent(730_000), 4s, lasts: 1h)]
  var radio = resting_at(718_000, 3s, Radio(stations, hushed))
  expect peak(listen(edit radio, 3s)) <= quiet
  expect radio.tuned() == 730_000
}

test "the help lets go quietly when its station signs off beside another" {
  stations = [part_time(silent(700_000), 0s, lasts: 4s), silent(740_000)]
  var radio = resting_at(718_000, 3s, Radio(stations, hushed))
  expect peak(listen(edit radio, 3s)) <= quiet
  expect radio.station_name() == "740000"
}

test "the help lets go quietly, and at once, when staff turn it off" {
  var radio = resting_at(718_000, 3s, Radio([silent(700_000)], hushed))
  radio.set_tuning_help(0)
  expect peak(listen(edit radio, 1ms)) <= quiet
  expect radio.tuned() == 718_000
  expect peak(listen(edit radio, 2s)) <= quiet
}

// Everything that can make the help let go or change its pull.
type Upset = turn_to(Place) | set_help(Percent) | sign_on | sign_off | set_clock(ClockTime)

// Signing on and off are left to the schedules.
fn cause(upset: Upset, edit radio: Radio, reach: Int) {
  match upset {
    :turn_to(place) => radio.turn_to(hertz_at(place, reach))
    :set_help(help) => radio.set_tuning_help(help)
    :set_clock(to) => radio.set_clock(to)
    :sign_on | :sign_off => {}
  }
}

// How long the help has had to take hold, in tenths of a second.
type Hold = Int where 3 <= it <= 18

// The stations are three quarters of the reach apart or more, so they whistle only faintly.
type QuarterReach = Int where 1 <= it <= 2_500_000
type Quarters = Int where 3 <= it <= 4

test "whatever changes the help's pull is quiet, at any reach and strength" (
  quarter: QuarterReach,
  gap: Quarters,
  weakness: (Percent, Percent),
  hand: Percent,
  hold: Hold,
  upset: Upset,
) {
  set_time_limit(120s)
  (reach, time) = (4 * quarter, 100ms * hold)
  var lower = silent(middle, 100 - weakness.0)
  var upper = silent(middle + gap * quarter, 100 - weakness.1)
  if upset is :sign_off | :set_clock(_) { lower = part_time(lower, 0s, lasts: time) }
  if upset is :sign_on { upper = part_time(upper, time, lasts: 1h) }

  settings = Settings { ..wide_dial(reach), tuning_help: 100 }
  var radio = resting_at(hertz_at(hand, reach), 250ms, Radio([lower, upper], settings))
  expect peak(listen(edit radio, time - 250ms)) <= quiet

  cause(upset, edit radio, reach)
  expect peak(listen(edit radio, 150ms)) <= quiet

  // If the help was only turned down, it still has most of its grip, and snatches the tuning back.
  radio.set_tuning_help(100)
  expect peak(listen(edit radio, 50ms)) <= quiet
}

// The help can move the tuning by two reaches at once, from where a favorite can't be heard at all.
test "the help snatches and lets go of a far favorite quietly" {
  station = silent(700_000, strength: each(10, 100))
  presets = [favorite(station)]
  settings = Settings { ..hushed, tuning_help: 100 }
  knob = each(750_000, 780_000, 795_000)
  var radio = resting_at(knob, 250ms, Radio.from_presets(presets, settings))
  expect peak(listen(edit radio, 1500ms)) <= quiet
  for help in [0, 100] {
    radio.set_tuning_help(help)
    expect peak(listen(edit radio, 500ms)) <= quiet
  }
}

type WideQuarters = Int where 3 <= it <= 18
type Upsets = List<(Upset, Reports)> where it.size <= 4

test "whatever changes a favorite's pull is quiet, at any reach and strength" (
  reach: Reach,
  gap: WideQuarters,
  weakness: (Percent, Percent),
  are_both_favorites: Bool,
  hand: Percent,
  hold: Hold,
  upsets: Upsets,
) {
  set_time_limit(120s)
  time = 100ms * hold
  var lower = silent(middle, 100 - weakness.0)
  var upper = silent(middle + (gap * reach).ceil_div(4), 100 - weakness.1)
  if upsets.any(upset => upset.0 is :sign_off) { lower = part_time(lower, 0s, lasts: time) }
  if upsets.any(upset => upset.0 is :sign_on) { upper = part_time(upper, time, lasts: 1h) }

  presets = [favorite(lower), Preset { station: upper, is_favorite: are_both_favorites }]
  settings = Settings { ..wide_dial(reach), tuning_help: 100 }
  var radio = resting_at(hertz_at(hand, 3 * reach), 250ms, Radio.from_presets(presets, settings))
  expect peak(listen(edit radio, time - 250ms)) <= quiet

  for (upset, reports) in upsets {
    cause(upset, edit radio, 3 * reach)
    expect peak(listen(edit radio, 10ms * reports)) <= quiet
  }
}
