import ./listing { Program }
import ./sound { Sound }

type Stretch = Int where 1 <= it <= 300
type Stretches = List<(Stretch, Bool)> where 1 <= it.size <= 6

test "a transmitter's power goes by the nearest gap, however the programs are cut" (
  stretches: Stretches,
) {
  var is_on = List<Bool>(), programs = List<Program>()
  for (length, has_program) in stretches {
    program = Program { starts: 1ms * is_on.size, lasts: 1ms * length, sound: Sound([0]) }
    if has_program { programs.push(program) }
    is_on.grow_by(length, has_program)
  }

  schedule = Schedule.repeating(1ms * is_on.size, programs)
  for now in 0..is_on.size {
    cue = schedule.cue(now) else continue
    expect power(schedule, cue, now) == (model_power(is_on, now), model_power(is_on, now + 1))
  }
}

// The power at the start of the millisecond `now`, found by looking both ways for a gap.
fn model_power(is_on: [Bool], now: Int) -> Fraction {
  for away in 0..250 {
    (earlier, later) = ((now - away - 1).floor_mod(is_on.size), (now + away) % is_on.size)
    if not is_on[earlier] or not is_on[later] { return Fraction(away * one / 250) }
  }

  one
}
