// A station's power, which comes up after a gap in its schedule and dies away before one.
import ./dsp { Fraction, one }
import ./schedule { Cue, Schedule }
import ./units { Millis }

// How long a transmitter takes to power up or down. A sudden carrier would make a loud thump.
const warm_up = 250

// How much of its power the transmitter has at the start and the end of the millisecond `now`,
// whose cue is given. Programs that follow each other without a gap don't interrupt it.
internal fn power(schedule: Schedule, cue: Cue, now: Millis) -> (Fraction, Fraction) {
  proved require cue.slot < schedule.slots.size and cue.elapsed < schedule.slots[cue.slot].length
  claim never panics

  // The time since the last gap and until the next. Short programs may lie between here and there.
  var rise: Int = cue.elapsed
  while rise < warm_up and schedule.cue(now - rise - 1) is some(before) {
    decreases warm_up - rise

    rise += before.elapsed + 1
  }

  var fall = schedule.remaining(cue)
  while fall <= warm_up and schedule.cue(now + fall) is some(next) {
    decreases warm_up + 1 - fall

    fall += schedule.remaining(next)
  }

  (warmth(min(rise, fall)), warmth(min(rise + 1, fall - 1)))
}

fn warmth(milliseconds: Int) -> Fraction { Fraction(min(milliseconds, warm_up) * one / warm_up) }
