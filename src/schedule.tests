fn program(starts: Duration, lasts: Duration, id: i16 = 0) -> Program {
  Program { starts, lasts, sound: Sound([id]) }
}

// The first sample of the program that's on, and how long it has been on.
fn whats_on(schedule: Schedule, now: Duration) -> (i16, Duration)? {
  cue = try schedule.cue(now.ms())
  :sound(sound) = schedule.slots[cue.slot].source else panic("these tests have no playlists")
  (sound.samples[0], 1ms * cue.elapsed)
}

test "a day's programs come round again, and one can run past midnight" {
  schedule = Schedule.daily([program(23h, 2h, 3), program(10h, 30m, 2), program(9h, 1h, 1)])
  day = 24h * each(0, 1, 1_000_000)

  expect whats_on(schedule, day) == (3, 1h)
  expect whats_on(schedule, day + 1h) is none
  expect whats_on(schedule, day + 9h - 1ms) is none
  expect whats_on(schedule, day + 9h) == (1, 0s)
  expect whats_on(schedule, day + 10h - 1ms) == (1, 1h - 1ms)
  expect whats_on(schedule, day + 10h) == (2, 0s)
  expect whats_on(schedule, day + 10h + 30m) is none
  expect whats_on(schedule, day + 23h) == (3, 0s)
}

test "a station that's off the air signs on with its next program, today or tomorrow" {
  schedule = Schedule.daily([program(9h, 1h), program(15h, 1h)])
  (now, next) = each((0s, 9h), (9h - 1ms, 9h), (10h, 15h), (16h, 33h), (34h, 39h))
  expect schedule.next_sign_on(now.ms()) == next.ms()
}

test "a station sends its program from wherever the clock has reached" {
  counting = Sound(List.filled_by(1000, i => i16(i)))
  schedule = Schedule.daily([Program { starts: 9h, lasts: 3h, sound: counting }])
  var out = [i16(0); 3]
  expect schedule.broadcast(8h.ms(), edit out) is none
  expect schedule.broadcast((33h + 21ms).ms(), edit out) is not none
  expect out == [8, 9, 10]
}

test "a nonstop station doesn't start again at midnight" {
  now = each(0s, 24h, 24h * 1_000_000)
  expect whats_on(Schedule.nonstop(Sound([5])), now) == (5, now)
}

expect whats_on(Schedule.daily([]), 9h) is none
expect whats_on(Schedule.daily([program(6h, 24h)]), 5h) == (0, 23h)

test "programs that follow each other still do after rounding" {
  schedule = Schedule.daily([program(700us, 1600us, 1), program(2300us, 1ms, 2)])
  expect whats_on(schedule, 1ms) == (1, 1ms)
  expect whats_on(schedule, 2ms) == (2, 0s)
}

test "a program that ends past the largest Duration isn't cut short" {
  longest = 1us * (1 << 60)
  schedule = Schedule.repeating(longest, [program(longest - 1h, 2h)])
  expect whats_on(schedule, 30m) == (0, 90m)
}

test "a schedule that can't be followed is refused, and the program is named" {
  expect Schedule.repeating(each(-1h, 0s, 999us), []) fails :period_too_short
  expect Schedule.daily([program(24h, 1h)]) fails :starts_outside_period(24h)
  expect Schedule.daily([program(-1us, 1h)]) fails :starts_outside_period(_)
  expect Schedule.daily([program(9h, each(-1h, 0s))]) fails :too_short(9h)
  expect Schedule.daily([program(10h, 1h), program(9h, 61m)]) fails :overlaps_next(9h)
  expect Schedule.daily([program(9h, 1h), program(9h, 1h)]) fails :overlaps_next(9h)
  expect Schedule.daily([program(1h, 1h), program(23h, 3h)]) fails :overlaps_next(23h)
  expect Schedule.daily([program(1h, 25h)]) fails :overlaps_next(1h)
}

type Start = Int where 0 <= it < 12
type Length = Int where 1 <= it <= 4
type Listings = List<(Start, Length)> where it.size <= 4

test "a schedule agrees with a timetable that's filled in by hand" (listings: Listings) {
  var timetable = List.filled(12, List<(i16, Duration)>()), programs = List<Program>()
  for id, (start, length) in listings {
    programs.push(program(1ms * start, 1ms * length, i16(id)))
    for elapsed in 0..length {
      timetable[(start + elapsed) % 12].push((i16(id), 1ms * elapsed))
    }
  }

  if timetable.any(booked => booked.size > 1) {
    expect Schedule.repeating(12ms, programs) fails :overlaps_next(_)
    return
  }

  schedule = Schedule.repeating(12ms, programs)
  for now in 0..36 {
    expect whats_on(schedule, 1ms * now) == timetable[now % 12].first()
  }
}
