// Which program is on at any time, what it sends, and when the station next signs on.
part of schedule

// Says that slot number `slot` is on the air, and has been for `elapsed` milliseconds.
internal data Cue { slot: Size, elapsed: Millis }

// How long it is since the slot last started.
internal spec fn Schedule.since_start(self, slot: Slot, now: Int) -> Int {
  (now - slot.start).floor_mod(@period)
}

internal spec fn Schedule.is_on_air(self, now: Int) -> Bool {
  any slot in @slots { @since_start(slot, now) < slot.length }
}

// What's on during the millisecond `now`, or none if the station is off the air.
internal fn Schedule.cue(self, now: Int) -> Cue? {
  claim (result is not none) == @is_on_air(now)
  claim if result is some(cue) {
    cue.slot < @slots.size
      and cue.elapsed == @since_start(@slots[cue.slot], now)
      and cue.elapsed < @slots[cue.slot].length
  }

  first = try @slots.first()

  // Before the day's first program, only one from the day before can be on.
  in_period = now.floor_mod(@period)
  time = if in_period < first.start { in_period + @period } else { in_period }

  slot = @slots.partition_point(each => each.start <= time) - 1
  elapsed = time - @slots[slot].start
  if elapsed < @slots[slot].length { Cue { slot, elapsed } } else { none }
}

// How long the program that's on has left.
internal fn Schedule.remaining(self, cue: Cue) -> Int {
  proved require cue.slot < @slots.size

  @slots[cue.slot].length - cue.elapsed
}

// Whether no program is on at `since`, and none starts between then and `until`.
internal spec fn Schedule.stays_off(self, since: Int, until: Int) -> Bool {
  every slot in @slots {
    slot.length <= @since_start(slot, since) <= @period - (until - since)
  }
}

// When a station that's off the air at `now` comes back on. If it never does, that's after the
// clock has run out.
internal fn Schedule.next_sign_on(self, now: Millis) -> Int {
  claim result > now
  claim if not @is_on_air(now) { @stays_off(now, result) }

  first = @slots.first() else return last_millisecond + 1
  in_period = now % @period
  next = @slots.partition_point(each => each.start <= in_period)
  start = if next < @slots.size { @slots[next].start } else { first.start + @period }
  now - in_period + start
}

// The number of the period in which a program began, if it has been on for `elapsed` at `now`. It's
// -1 for one that was already on at the clock's zero.
internal fn Schedule.round(self, elapsed: Millis, now: Millis) -> Int {
  claim result * @period <= now - elapsed < (result + 1) * @period

  (now - elapsed).floor_div(@period)
}

// Whether a program is on at `now`, and `samples` is what a player of its sound or playlist would
// play next if it had been playing ever since that program began.
internal spec fn Schedule.sends(self, now: Millis, samples: [i16]) -> Bool {
  any slot in @slots {
    elapsed = @since_start(slot, now)
    elapsed < slot.length and match slot.source {
      :sound(sound) => sound.continues_with(elapsed * frame_size, samples)
      :series(series) => series.continues_with(@round(elapsed, now), elapsed, samples)
    }
  }
}

// Fills `out` with what the station sends from the start of the millisecond `now`, and returns
// its cue, or none if it's off the air. Nothing that a listener does can change the answer.
internal fn Schedule.broadcast(self, now: Millis, edit out: [i16]) -> Cue? {
  require out.size <= frame_size
  claim (result is not none) == @is_on_air(now)
  claim if result is not none { @sends(now, out) }

  cue = try @cue(now)
  match @slots[cue.slot].source {
    :sound(sound) => sound.play(cue.elapsed * frame_size, edit out)
    :series(series) => series.play(@round(cue.elapsed, now), cue.elapsed, edit out)
  }

  cue
}
