import ./listing { Program }
import ./sound { Sound }

fn all_day(name: Str, frequency: Frequency) -> Station {
  Station { name, frequency, schedule: Schedule.nonstop(Sound([0])) }
}

fn mornings(name: Str, frequency: Frequency) -> Station {
  schedule = Schedule.daily([Program { starts: 9h, lasts: 3h, sound: Sound([0]) }])
  Station { name, frequency, schedule }
}

fn nearest(band: Band, place: Frequency, now: Duration) -> Text? {
  var lull = Lull()
  nearest_after(edit lull, band, place, now)
}

fn nearest_after(edit lull: Lull, band: Band, place: Frequency, now: Duration) -> Text? {
  at = try band.nearest_on_air(place, 50, now.ms(), edit lull)
  band.first_on_air(band.stations[at].frequency, now.ms())?.name
}

test "a station that's off the air is passed over" {
  band = Band([all_day("high", 140), mornings("middle", 120), all_day("low", 100)])
  expect nearest(band, 121, 10h) == "middle"
  expect nearest(band, 121, 12h) == "high"
  expect nearest(band, 119, 12h) == "low"
}

test "a tie goes to the lower frequency" {
  expect nearest(Band([all_day("high", 140), all_day("low", 100)]), 120, 0s) == "low"
}

test "only stations within the radius are found" {
  band = Band([all_day("only", 100)])
  expect nearest(band, each(51, 149), 0s) == "only"
  expect nearest(band, each(0, 50, 150), 0s) is none
  expect nearest(Band([]), 100, 0s) is none
}

// A few places either side of 100, so that stations often tie or share a frequency.
type Step = Int where -3 <= it <= 3

// A millisecond of a schedule that repeats every ten.
type Tick = Int where 0 <= it < 10
type Time = Int where 0 <= it < 30

test "the search outward finds the station that a look at every one would, whatever it remembers" (
  lineup: List<(Step, Set<Tick>)>,
  searches: List<(Step, Time)>,
) {
  stations = List.filled_by(lineup.size, i => {
    (step, ticks) = lineup[i]
    programs = ticks.map(tick => Program { starts: 1ms * tick, lasts: 1ms, sound: Sound([0]) })
    Station {
      name: "{i}",
      frequency: 100 + 20 * step,
      schedule: Schedule.repeating(10ms, programs),
    }
  })

  band = Band(stations)
  var lull = Lull()
  for (step, start) in searches {
    place = 100 + 10 * step
    for now in start..start + 3 {
      heard = stations.filter(one => one.schedule.cue(now) is not none and one.distance(place) < 50)
      best = heard.min_by(station => (station.distance(place), station.frequency))
      expect nearest_after(edit lull, band, place, 1ms * now) == best?.name
    }
  }
}
