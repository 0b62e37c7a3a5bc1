// Helpers for tests that move the knob, and report it every 10 ms as a host would.
import math { tau }
import radio_dial { Radio }
import ./listening { listen }

// Turns the knob evenly to `hertz`, and returns what's heard on the way.
pub fn sweep(edit radio: Radio, hertz: Int, time: Duration) -> List<i16> {
  (start, reports) = (radio.knob, time / 10ms)
  var heard = List<i16>()
  for report in 1..=reports {
    radio.turn_to(start + (hertz - start) * report / reports)
    heard.append(listen(edit radio, 10ms))
  }

  heard
}

// Where a hand is at this report, if it shakes by `hertz` to either side, five times a second.
pub fn tremor(hertz: Int, report: Int) -> Int {
  (F64(hertz) * (tau * F64(report) / 20.0).sin()).round().to_int() else panic("it's finite")
}

// Shakes the knob in that way, and returns what's heard.
pub fn shake(edit radio: Radio, hertz: Int, time: Duration) -> List<i16> {
  middle = radio.knob
  var heard = List<i16>()
  for report in 1..=time / 10ms {
    radio.turn_to(middle + tremor(hertz, report))
    heard.append(listen(edit radio, 10ms))
  }

  heard
}
