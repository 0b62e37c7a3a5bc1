// Which recording is on at any time, and which is next.
part of schedule

// `playlist` is the playlist's name, and `elapsed` is how far into the recording it is.
pub data Playing { playlist: Text, title: Text, elapsed: Duration }

// `starts` is a time on the clock.
pub data Upcoming { playlist: Text, title: Text, starts: Duration }

// Whether the answer is where a player of the slot's playlist is. That's the player that a
// station's broadcast is proved to follow.
spec fn Schedule.describes(self, answer: Playing?, slot: Slot, now: Millis) -> Bool {
  :series(series) = slot.source else return answer is none
  since = @since_start(slot, now)
  (at, elapsed) = series.player(@round(since, now), since)
  answer is some(playing)
    and playing.playlist == series.playlist().name
    and series.playlist().recordings.get(at) is some(recording)
    and playing.title == recording.title()
    and playing.elapsed.micros() == 1000 * elapsed
}

// The recording that's on at `time`, rounded down to a millisecond. There's none during a plain
// sound, or when the station is off the air.
pub fn Schedule.playing_at(self, time: ClockTime) -> Playing? {
  claim if not @is_on_air(time.ms()) { result is none }
  claim every slot in @slots {
    if @since_start(slot, time.ms()) < slot.length { @describes(result, slot, time.ms()) }
  }

  (series, spot, _) = try @position(time.ms())
  Playing {
    playlist: series.playlist().name,
    title: series.title(spot),
    elapsed: 1ms * spot.elapsed,
  }
}

internal fn Schedule.title(self, now: Millis) -> Str? {
  (series, spot, _) = try @position(now)
  series.title(spot)
}

// Where the program that's on has reached, if it has a playlist.
fn Schedule.position(self, now: Millis) -> (read Series, Spot, Cue)? {
  cue = try @cue(now)
  :series(series) = @slots[cue.slot].source else return none
  (series, series.spot(@round(cue.elapsed, now), cue.elapsed), cue)
}

// The first recording to start after `time`. There's none if the schedule has no playlist, or if it
// would start later than the clock can be set to.
pub fn Schedule.next_after(self, time: ClockTime) -> Upcoming? {
  // So a loop that lists the running order always moves on.
  claim if result is some(next) { next.starts > time }

  start = try (@next_in_airing(time.ms()) else @next_airing(time.ms()))
  starts = try Duration.checked_from_micros(1000 * start)
  next = @playing_at(starts) else panic("a recording is on when it starts")
  Upcoming { playlist: next.playlist, title: next.title, starts }
}

// When the recording that's on ends, if its airing goes on after that.
fn Schedule.next_in_airing(self, now: Millis) -> Int? {
  claim if result is some(start) { now < start <= now + @period }

  (series, spot, cue) = try @position(now)
  remaining = series.remaining(spot)
  if remaining < @remaining(cue) { now + remaining } else { none }
}

// When a program that has a playlist next starts, in this period or the next.
fn Schedule.next_airing(self, now: Millis) -> Int? {
  claim if result is some(start) { now < start <= now + @period }

  in_period = now % @period
  later = @slots[@slots.partition_point(slot => slot.start <= in_period)..]
  if later.first_where(slot => slot.source is :series(_)) is some(next) {
    return now - in_period + next.start
  }

  first = try @slots.first_where(slot => slot.source is :series(_))
  now - in_period + @period + first.start
}
