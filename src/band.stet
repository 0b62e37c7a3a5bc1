// The stations, in their order along the dial.
import ./schedule { Schedule }
import ./units { Frequency, Millis, Percent, last_millisecond }

// Stations may share a frequency, as a day service and a night service would.
pub data Station {
  name: Text,
  frequency: Frequency,
  schedule: Schedule,
  // A weak station has more static behind it. Under 10, it's quieter too. At 0, it's off the air,
  // whatever its schedule says.
  strength: Percent = 100,
  // How much of its strength it loses in its deepest fades, as a distant station does at night.
  fading: Percent = 0,
}

internal fn Station.distance(self, place: Frequency) -> Frequency {
  claim result == max(@frequency - place, place - @frequency)

  (@frequency - place).abs()
}

internal type Band { internal readonly stations: List<Station> }
  // The radio only knows of stations through a band, so one of strength 0 can't be heard or seen.
  claim every station in @stations { station.strength > 0 }
  claim every j in 0..@stations.size {
    every i in 0..j { @stations[i].frequency <= @stations[j].frequency }
  }

internal spec fn switched_on(stations: [Station]) -> [Station] {
  stations.filter(station => station.strength != 0)
}

internal fn Band.new(stations: [Station]) -> Band {
  claim is_permutation(result.stations, switched_on(stations))

  var kept = stations.filter(station => station.strength > 0)
  kept.sort_by(station => station.frequency)
  Band { stations: kept }
}

// Where the stations that are less than `radius` from `place` start and end in the band. They're
// found by binary search, so the others are never visited.
internal fn Band.near(self, place: Frequency, radius: Frequency) -> (Size, Size) {
  require radius > 0
  claim result.0 <= result.1 <= @stations.size
  claim every at, station in @stations {
    (result.0 <= at < result.1) == (station.distance(place) < radius)
  }

  from = @stations.partition_point(station => station.frequency <= place - radius)
  to = @stations.partition_point(station => station.frequency < place + radius)
  (from, to)
}

// Whether the station at `at` is on the air, and no other on the whole band is both on and nearer.
internal spec fn Band.is_nearest_on_air(self, at: Int, place: Frequency, now: Int) -> Bool {
  0 <= at < @stations.size and @stations[at].schedule.is_on_air(now) and every other in @stations {
    if other.schedule.is_on_air(now) { @stations[at].distance(place) <= other.distance(place) }
  }
}

// What a search remembers: the stations in `from..to` are off the air from `since` until `until`.
internal type Lull { from: Size = 0, to: Size = 0, since: Millis = 0, until: Int = 0 }

internal fn Lull.new() -> Lull { Lull {} }

internal spec fn Band.has_lull(self, lull: Lull) -> Bool {
  lull.from <= lull.to <= @stations.size
    and every at in lull.from..lull.to { @stations[at].schedule.stays_off(lull.since, lull.until) }
}

// The nearest station that's on the air and less than `radius` from `place`. A tie goes to the
// lower frequency. It searches outward from the last search's `lull`, so it never visits the
// stations beyond the one that it finds, and doesn't keep visiting those that are off the air.
internal fn Band.nearest_on_air(
  self,
  place: Frequency,
  radius: Frequency,
  now: Millis,
  edit lull: Lull,
) -> Size? {
  require radius > 0
  proved require @has_lull(lull)
  claim @has_lull(lull)
  claim if result is some(at) {
    @is_nearest_on_air(at, place, now) and @stations[at].distance(place) < radius
  } else {
    every station in @stations {
      if station.schedule.is_on_air(now) { station.distance(place) >= radius }
    }
  }

  (from, to) = @near(place, radius)
  middle = from + @stations[from..to].partition_point(station => station.frequency < place)
  if not (lull.from <= middle <= lull.to and lull.since <= now < lull.until) {
    (lull.from, lull.to, lull.until) = (middle, middle, last_millisecond + 1)
  }

  lull.since = now
  while lull.from > from or lull.to < to {
    invariant lull.from <= middle <= lull.to and lull.since == now and now < lull.until

    // Every station that the search has passed is off the air.
    invariant @has_lull(lull)
    decreases lull.from + (@stations.size - lull.to)

    is_below = lull.to >= to
      or (lull.from > from
        and @stations[lull.from - 1].distance(place) <= @stations[lull.to].distance(place))

    at = if is_below { lull.from - 1 } else { lull.to }
    schedule = @stations[at].schedule
    if schedule.cue(now) is not none { return at }

    if is_below { lull.from -= 1 } else { lull.to += 1 }
    lull.until = min(lull.until, schedule.next_sign_on(now))
  }

  none
}

// Of the stations that are on the air on a frequency, the one that was listed first.
internal fn Band.first_on_air(self, frequency: Frequency, now: Millis) -> read Station? {
  // Frequencies are whole hertz, so a station that's less than one away is right on it.
  (from, to) = @near(frequency, radius: 1)
  @stations[from..to].first_where(station => station.schedule.cue(now) is not none)
}
