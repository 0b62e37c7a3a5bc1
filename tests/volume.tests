// The staff's limit, and the listener's volume.
import radio_dial { ClockTime, Frequency, Percent, Radio, Settings, Sound }
import ./helpers/listening { heard_at, limited, listen, no_effects, peak }
import ./helpers/stations { noise, nonstop, tone }

fn blaring() -> Sound {
  Sound(List.filled_by(96, n => if n < 48 { i16(32_767) } else { -32_768 }))
}

test "a pile of blaring stations stays under the limit, and isn't silenced" {
  limit = each(0, 1, 37, 100)
  stations = List.filled_by(20, i => nonstop(700_000 + 500 * i, blaring()))
  loudest = peak(heard_at(700_000, Radio(stations, Settings { ..no_effects, volume_limit: limit })))
  expect 160 * limit <= loudest <= 32_768 * limit / 100
}

test "a new limit holds from the very next sample" {
  var radio = Radio([nonstop(530_000, blaring())], no_effects), block = List.filled(9610, i16(0))
  radio.render(edit block)
  radio.set_volume_limit(5)
  expect 0 < peak(listen(edit radio, 1ms)) <= 1638
}

test "the listener's volume is a share of the limit" {
  var radio = Radio([nonstop(530_000, tone(1000))], Settings { ..no_effects, volume_limit: 50 })
  _ = listen(edit radio, 1s)
  full = peak(listen(edit radio, 10ms))

  radio.set_volume(25)
  _ = listen(edit radio, 100ms)
  expect (peak(listen(edit radio, 10ms)) - full / 4).abs() <= 5

  radio.set_volume(0)
  _ = listen(edit radio, 100ms)
  expect peak(listen(edit radio, 10ms)) == 0
}

test "lowering the limit makes no sample louder" (volume: Percent, a: Percent, b: Percent) {
  var before = Radio([nonstop(530_000, blaring())], Settings { volume_limit: max(a, b) })
  before.set_volume(volume)
  _ = listen(edit before, 110ms)
  var after = copy before
  after.set_volume_limit(min(a, b))

  (usual, lowered) = (listen(edit before, 110ms), listen(edit after, 110ms))
  for n in 0..usual.size { expect lowered[n].abs() <= usual[n].abs() }
}

test "hundreds of stations on one frequency overload the aerial, and nothing overflows" {
  var radio = Radio(List.filled(300, nonstop(530_000, noise(1009))), limited)
  radio.turn_to(each(530_000, 534_000))
  expect peak(listen(edit radio, 60ms)) <= 26_214 and radio.glow() == 100
}

type Action =
  | turn_to(Int)
  | turn_by(i16)
  | set_clock(ClockTime)
  | set_volume(Percent)
  | set_limit(Percent)
  | set_help(Percent)
  | render(u8)

test "any settings and any use are safe" (
  settings: Settings,
  places: List<(Frequency, Percent, Percent)>,
  actions: List<Action>,
) {
  stations = places.map(((frequency, strength, fading)) => {
    nonstop(frequency, Sound([32_767, -32_768, -32_768]), strength, fading)
  })

  var radio = Radio(stations, Settings { ..settings, lowest: 0, highest: 300_000_000_000 })
  var limit = settings.volume_limit
  for action in actions {
    match action {
      :turn_to(hertz) => radio.turn_to(hertz)
      :turn_by(hertz) => radio.turn_by(hertz)
      :set_clock(time) => radio.set_clock(time)
      :set_volume(volume) => radio.set_volume(volume)
      :set_help(help) => radio.set_tuning_help(help)
      :set_limit(percent) => {
        limit = percent
        radio.set_volume_limit(percent)
      }
      :render(milliseconds) => {
        expect 100 * peak(listen(edit radio, 1ms * milliseconds)) <= 32_768 * limit
        expect 0 <= radio.glow() <= 100
      }
    }
  }
}
