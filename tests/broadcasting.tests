import radio_dial { ClockTime, Percent, Radio, Settings, Sound }
import ./helpers/listening { largest_difference, listen, no_effects, peak }
import ./helpers/stations { crowded_band, noise, nonstop, tone }

test "a listener who comes back hears the same samples as one who stayed" {
  var stayer = Radio(crowded_band(), no_effects)
  stayer.turn_to(620_000)
  stayer.set_clock(each(0ms, 700ms * 123_456_789_012))
  var wanderer = copy stayer

  for hertz in [540_000, 1_600_000, 565_000, 620_000] {
    wanderer.turn_to(hertz)
    _ = listen(edit wanderer, 600ms)
  }

  _ = listen(edit stayer, 2400ms)
  (stayed, returned) = (listen(edit stayer, 100ms), listen(edit wanderer, 100ms))

  // The circuits keep a trace of where they've been, but it's nothing like a slip of one sample.
  expect largest_difference(stayed, returned) < 100
  expect largest_difference(stayed[1..], returned) > 5000
}

const lively = Settings { volume_limit: 80 }

test "the sound doesn't depend on the size of the blocks" (sizes: List<u8>) {
  var whole = Radio(crowded_band(), lively)
  whole.turn_to(550_000)
  var pieces = copy whole

  var expected = List.filled(sizes.sum(size => Int(size)), i16(0)), heard = List<i16>()
  whole.render(edit expected)
  for size in sizes {
    var block = List.filled(size, i16(0))
    pieces.render(edit block)
    heard.append(block)
  }

  expect heard == expected and pieces.clock() == heard.size
}

test "softening doesn't depend on the size of the blocks either" {
  size = each(1, 7, 47, 49, 329)
  var whole = Radio(crowded_band(), lively)
  var pieces = copy whole

  // Each turn comes partway through a frame.
  for hertz in [620_000, 540_000, 1_600_000, 670_000] {
    whole.turn_to(hertz)
    pieces.turn_to(hertz)
    var expected = [i16(0); 47 * 49], heard = [i16(0); 47 * 49]
    whole.render(edit expected)
    for at in 0..heard.size by size { pieces.render(edit heard[at..at + size]) }
    expect heard == expected
  }
}

test "stations that are out of reach make no difference at all" {
  near = nonstop(530_000, tone(1000), fading: 50)
  var alone = Radio([near], lively)
  var among = Radio(List.filled_by(1000, i => nonstop(570_000 + i, tone(600))) + [near], lively)
  expect listen(edit alone, 300ms) == listen(edit among, 300ms)
}

test "hundreds of stations on one frequency overload the aerial, and nothing overflows" {
  var radio = Radio(List.filled(300, nonstop(530_000, noise(1009))), lively)
  radio.turn_to(each(530_000, 534_000))
  expect peak(listen(edit radio, 60ms)) <= 26_214 and radio.glow() == 100
}

type Action =
  | turn_to(Int)
  | turn_by(i16)
  | set_clock(ClockTime)
  | set_volume(Percent)
  | set_limit(Percent)
  | set_help(Percent)
  | render(u8)

test "any settings and any use are safe" (
  settings: Settings,
  places: List<(radio_dial.Frequency, Percent, Percent)>,
  actions: List<Action>,
) {
  stations = places.map(((frequency, strength, fading)) => {
    nonstop(frequency, Sound([32_767, -32_768, -32_768]), strength, fading)
  })

  var radio = Radio(stations, Settings { ..settings, lowest: 0, highest: 300_000_000_000 })
  var limit = settings.volume_limit
  for action in actions {
    match action {
      :turn_to(hertz) => radio.turn_to(hertz)
      :turn_by(hertz) => radio.turn_by(hertz)
      :set_clock(time) => radio.set_clock(time)
      :set_volume(volume) => radio.set_volume(volume)
      :set_help(help) => radio.set_tuning_help(help)
      :set_limit(percent) => {
        limit = percent
        radio.set_volume_limit(percent)
      }
      :render(milliseconds) => {
        expect 100 * peak(listen(edit radio, 1ms * milliseconds)) <= 32_768 * limit
        expect 0 <= radio.glow() <= 100
      }
    }
  }
}
