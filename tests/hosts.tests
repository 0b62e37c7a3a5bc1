// Code that existing hosts have written, which has to go on compiling.
import radio_dial { BadSchedule, Program, Schedule, Sound, Station }

// A new kind of refusal from `daily`, or a new field in a Program, would break this.
fn program_at_fault(programs: [Program]) -> Sound? {
  _ = Schedule.daily(programs) catch e {
    at = try time_at_fault(e)
    Program { starts: _, lasts: _, sound } = try programs.first_where(each => each.starts == at)
    return sound
  }

  none
}

fn time_at_fault(problem: BadSchedule) -> Duration? {
  match problem {
    :period_too_short => none
    :starts_outside_period(at) | :too_short(at) | :overlaps_next(at) => at
  }
}

test "a host can match on every reason that a schedule of sounds is refused" {
  programs = [Program { starts: 9h, lasts: 0s, sound: Sound([7]) }]
  expect program_at_fault(programs).map(sound => sound.samples[0]) == 7
}

// A new field in a Station would break this.
test "a host can take a station apart" {
  station = Station { name: "Home", frequency: 900_000, schedule: Schedule.daily([]) }
  Station { name, frequency, schedule: _, strength, fading } = station
  expect "{name} {frequency} {strength} {fading}" == "Home 900000 100 0"
}
