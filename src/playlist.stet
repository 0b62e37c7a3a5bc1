// Recordings that play in order, and start over after the last.
import ./recording { Recording }
import ./units { Millis, ProgramLength }

// Copies share their recordings. `starts` has the time of each in one pass through them all.
pub type Playlist {
  pub readonly name: Text,
  pub readonly recordings: Frozen<List<Recording>>,
  starts: Frozen<List<Millis>>,
} where recordings.size > 0 and starts.size == recordings.size + 1
  claim @starts[0] == 0
  claim every at, recording in @recordings { @starts[at + 1] == @starts[at] + recording.length() }
  claim every j in 0..@starts.size {
    every i in 0..j { @starts[i] < @starts[j] }
  }

pub data EmptyPlaylist {}

EmptyPlaylist is Shown {
  fn text(self) -> Text { "a playlist needs at least one recording" }
}

pub fn Playlist.new(name: Str, recordings: [Recording]) -> Playlist fails EmptyPlaylist {
  claim fails == recordings.is_empty()
  claim if succeeds {
    result.name == name and identical(result.recordings.value, recordings)
  }

  if recordings.is_empty() { fail EmptyPlaylist {} }

  var starts = List.filled(recordings.size + 1, Millis(0))
  for at, recording in recordings {
    end = starts[at] + recording.length()
    starts[at + 1] = Millis.of(end) else panic("no playlist lasts 73,000 years")
  }

  Playlist { name, recordings: Frozen.of(copy recordings), starts: Frozen.of(starts) }
}

// How long one pass through it lasts. A program of this length plays every recording whole. Like
// any Duration, it stops at about 36,500 years.
pub fn Playlist.airtime(self) -> Duration {
  claim result.micros() == min(1000 * @recordings.sum(recording => recording.length()), 1 << 60)

  1ms * @starts[@recordings.size]
}

// Says that recording number `at` is playing, and has been for `elapsed` milliseconds.
internal data Spot { at: Size, elapsed: Millis }

internal fn Playlist.after(self, at: Size) -> Size {
  claim if at < @recordings.size - 1 { result == at + 1 }
  claim if at == @recordings.size - 1 { result == 0 }

  (at + 1) % @recordings.size
}

// The recording and the time into it of a player that began with the recording `opening`, and has
// played `played` milliseconds one by one.
internal spec fn Playlist.player(self, opening: Int, played: Int) -> (Int, Int) {
  if played <= 0 { return (opening, 0) }
  (at, elapsed) = @player(opening, played - 1)
  recording = @recordings.get(at) else return (at, elapsed)
  if elapsed + 1 < recording.length() { (at, elapsed + 1) } else { (@after(at), 0) }
}

proof fn player_is_remainder(playlist: Playlist, opening: Int, played: Int) {
  require 0 <= opening < playlist.recordings.size, played >= 0

  spec at = playlist.player(opening, played).0
  spec elapsed = playlist.player(opening, played).1

  claim 0 <= at < playlist.recordings.size and 0 <= elapsed < playlist.recordings[at].length()
  claim playlist.starts[at] + elapsed
    == (playlist.starts[opening] + played) % playlist.starts[playlist.recordings.size]

  if played > 0 { player_is_remainder(playlist, opening, played - 1) }
}

// When such a player first comes to the recording `at`.
internal spec fn Playlist.time_until(self, opening: Int, at: Int) -> Int {
  (from, to) = (@starts.get(opening) else 0, @starts.get(at) else 0)
  if opening <= at { to - from } else { (@starts.last() else 0) - from + to }
}

// One pass has all of every recording, whichever opens it.
internal proof fn pass_has_every_recording(
  playlist: Playlist,
  opening: Int,
  at: Int,
  elapsed: Int,
) {
  require 0 <= opening < playlist.recordings.size, 0 <= at < playlist.recordings.size
  require 0 <= elapsed < playlist.recordings[at].length()
  require playlist.airtime() <= 24h

  spec start = playlist.time_until(opening, at)
  claim 0 <= start and start + playlist.recordings[at].length() <= playlist.airtime().ms()
  claim playlist.player(opening, start + elapsed) == (at, elapsed)

  player_is_remainder(playlist, opening, start + elapsed)
}

// Where such a player is, found by a binary search.
internal fn Playlist.spot(self, opening: Size, played: Millis) -> Spot {
  proved require opening < @recordings.size
  claim result.at < @recordings.size and result.elapsed < @recordings[result.at].length()
  claim (result.at, result.elapsed) == @player(opening, played)

  proof player_is_remainder(self, opening, played)
  time = (@starts[opening] + played) % @starts[@recordings.size]
  at = @starts.partition_point(start => start <= time) - 1
  Spot { at, elapsed: time - @starts[at] }
}

// The rule for what opens the next airing. It's the recording that was on in the last millisecond,
// unless that finished or had the whole airing to itself.
internal spec fn Playlist.carries_on_with(self, opening: Int, lasted: Int) -> Int {
  (last, elapsed) = @player(opening, lasted - 1)
  recording = @recordings.get(last) else return last
  if elapsed + 1 == recording.length() or elapsed + 1 == lasted { @after(last) } else { last }
}

// The recording that opens the next airing, after one that opened with `opening`.
internal fn Playlist.next_opening(self, opening: Size, lasted: ProgramLength) -> Size {
  proved require opening < @recordings.size
  claim result < @recordings.size and result == @carries_on_with(opening, lasted)

  // No recording is skipped, and no airing leaves the playlist where it found it without having
  // played a recording to its end.
  spec last = @player(opening, lasted - 1).0
  claim result == last or result == (last + 1) % @recordings.size
  claim result == (opening + 1) % @recordings.size or @recordings[opening].length() < lasted

  proof player_is_remainder(self, opening, lasted - 1)

  // A recording that's too long for its airing would otherwise hold up the rest for ever.
  if lasted < @recordings[opening].length() { @after(opening) } else { @spot(opening, lasted).at }
}
