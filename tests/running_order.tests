// Staff can ask which recording is on, and which is next.
import radio_dial { Playing, Playlist, Program, Recording, Schedule, Sound, Upcoming }
import ./helpers/dance { daily, dance, listed, silence }

fn on(title: Str, elapsed: Duration) -> Playing { Playing { playlist: "Dance", title, elapsed } }
fn next(title: Str, starts: Duration) -> Upcoming { Upcoming { playlist: "Dance", title, starts } }

// The first few recordings to start after `from`, as staff would list them.
fn running_order(schedule: Schedule, from: Duration, count: Size) -> List<(Text, Duration)> {
  var lines = List<(Text, Duration)>(), time = from
  while lines.size < count and schedule.next_after(time) is some(upcoming) {
    lines.push((upcoming.title, upcoming.starts))
    time = upcoming.starts
  }

  lines
}

test "the running order carries on from day to day" {
  schedule = daily([listed(9h, 10s, dance())])
  expect running_order(schedule, 0s, 7) == [
    ("A", 9h),
    ("B", 9h + 3s),
    ("C", 9h + 7s),
    ("C", 33h),
    ("A", 33h + 5s),
    ("B", 33h + 8s),
    ("B", 57h),
  ]

  far = 24h * 1_000_000
  expect schedule.next_after(far) == next("C", far + 9h)
}

test "staff can ask what's on, and what's next" {
  schedule = daily([listed(9h, 10s, dance())] + each(List(), [silence(11h, 2h)]))
  expect schedule.playing_at(9h + 8s) == on("C", 1s)
  expect schedule.next_after(9h + 8s) == next("C", 33h)
  expect schedule.playing_at(12h) is none
  expect schedule.next_after(12h) == next("C", 33h)

  time = 9h + 3s + each(0us, 999us)
  expect schedule.playing_at(time) == on("B", 0s)
  expect schedule.next_after(time) == next("C", 9h + 7s)
  expect schedule.next_after(9h + 3s - 1us) == next("B", 9h + 3s)
}

test "an airing that's on at the clock's zero is counted from its own start" {
  schedule = daily([listed(24h - 5s, 10s, dance())])
  expect schedule.playing_at(0s) == on("B", 2s)
  expect running_order(schedule, 0s, 2) == [("C", 2s), ("C", 24h - 5s)]
}

test "a nonstop playlist began at zero" {
  schedule = Schedule.nonstop_playlist(dance())
  expect schedule.playing_at(100s) == on("B", 1s)
  expect schedule.next_after(100s) == next("C", 103s)
}

test "recordings are padded to whole milliseconds" {
  recordings = [49, 48].map(size => Recording("{size}", Sound(List.filled(size, i16(1)))))
  schedule = Schedule.nonstop_playlist(Playlist("Dance", recordings))
  expect schedule.playing_at(0s) == on("49", 0s)
  expect schedule.playing_at(1ms) == on("49", 1ms)
  expect running_order(schedule, 0s, 2) == [("48", 2ms), ("49", 3ms)]
}

test "a schedule of plain sounds has no recording on, and none next" {
  morning = Schedule.daily([Program { starts: 9h, lasts: 1h, sound: Sound([0]) }])
  schedule = each(morning, Schedule.nonstop(Sound([0])), Schedule.daily([]))
  time = each(0s, 9h)
  expect schedule.playing_at(time) is none and schedule.next_after(time) is none
}

test "the running order ends at the latest time that the clock can be set to" {
  // This is 6,846 ms into a pass through the playlist.
  latest = 1us * (1 << 60)
  schedule = Schedule.nonstop_playlist(dance())
  expect schedule.playing_at(latest) == on("B", 3846ms)
  expect running_order(schedule, latest - 4s, 2) == [("B", latest - 3_846_976us)]
}
