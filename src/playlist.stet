// Recordings that play in order, and start over after the last.
import ./recording { Recording }
import ./units { Millis }

// Copies share their recordings. `starts` has the time of each in one pass through them all.
pub type Playlist {
  pub readonly name: Text,
  pub readonly recordings: Frozen<List<Recording>>,
  starts: Frozen<List<Millis>>,
} where recordings.size > 0 and starts.size == recordings.size + 1
  claim @starts[0] == 0
  claim every at, recording in @recordings { @starts[at + 1] == @starts[at] + recording.length() }
  claim every j in 0..@starts.size {
    every i in 0..j { @starts[i] < @starts[j] }
  }

pub data EmptyPlaylist {}

EmptyPlaylist is Shown {
  fn text(self) -> Text { "a playlist needs at least one recording" }
}

pub fn Playlist.new(name: Str, recordings: [Recording]) -> Playlist fails EmptyPlaylist {
  claim fails == recordings.is_empty()
  claim if succeeds {
    result.name == name and identical(result.recordings.value, recordings)
  }

  if recordings.is_empty() { fail EmptyPlaylist {} }

  var starts = List.filled(recordings.size + 1, Millis(0))
  for at, recording in recordings {
    end = starts[at] + recording.length()
    starts[at + 1] = Millis.of(end) else panic("no playlist lasts 73,000 years")
  }

  Playlist { name, recordings: Frozen.of(copy recordings), starts: Frozen.of(starts) }
}

// Says that recording number `at` is playing, and has been for `elapsed` milliseconds.
internal data Spot { at: Size, elapsed: Millis }

internal fn Playlist.after(self, at: Size) -> Size {
  claim result == (at + 1) % @recordings.size

  (at + 1) % @recordings.size
}

// The recording and the time into it of a player that began with the recording `opening`, and has
// played `played` milliseconds one by one.
internal spec fn Playlist.player(self, opening: Int, played: Int) -> (Int, Int) {
  if played <= 0 { return (opening, 0) }
  (at, elapsed) = @player(opening, played - 1)
  recording = @recordings.get(at) else return (at, elapsed)
  if elapsed + 1 < recording.length() { (at, elapsed + 1) } else { (@after(at), 0) }
}

// Where such a player is, found by a binary search.
internal fn Playlist.spot(self, opening: Size, played: Millis) -> Spot {
  proved require opening < @recordings.size
  claim result.at < @recordings.size and result.elapsed < @recordings[result.at].length()
  claim (result.at, result.elapsed) == @player(opening, played)

  time = (@starts[opening] + played) % @starts[@recordings.size]
  at = @starts.partition_point(start => start <= time) - 1
  Spot { at, elapsed: time - @starts[at] }
}

// The recording that opens the next airing, after one that opened with `opening`.
internal fn Playlist.next_opening(self, opening: Size, lasted: Millis) -> Size {
  proved require opening < @recordings.size
  claim result < @recordings.size

  // A recording that's too long for its airing would otherwise hold up the rest for ever.
  if lasted < @recordings[opening].length() { @after(opening) } else { @spot(opening, lasted).at }
}
