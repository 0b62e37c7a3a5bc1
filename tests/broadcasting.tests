// Stations keep broadcasting while nobody listens, and those out of reach are never heard.
import radio_dial { Radio }
import ./helpers/listening { largest_difference, limited, listen, no_effects }
import ./helpers/stations { crowded_band, nonstop, tone }

test "a listener who comes back hears the same samples as one who stayed" {
  var stayer = Radio(crowded_band(), no_effects)
  stayer.turn_to(620_000)
  stayer.set_clock(each(0ms, 700ms * 123_456_789_012))
  var wanderer = copy stayer

  for hertz in [540_000, 1_600_000, 565_000, 620_000] {
    wanderer.turn_to(hertz)
    _ = listen(edit wanderer, 600ms)
  }

  _ = listen(edit stayer, 2400ms)
  (stayed, returned) = (listen(edit stayer, 100ms), listen(edit wanderer, 100ms))

  // The circuits keep a trace of where they've been, but it's nothing like a slip of one sample.
  expect largest_difference(stayed, returned) < 100
  expect largest_difference(stayed[1..], returned) > 5000
}

test "stations that are out of reach make no difference at all" {
  near = nonstop(530_000, tone(1000), fading: 50)
  var alone = Radio([near], limited)
  var among = Radio(List.filled_by(1000, i => nonstop(570_000 + i, tone(600))) + [near], limited)
  expect listen(edit alone, 300ms) == listen(edit among, 300ms)
}
