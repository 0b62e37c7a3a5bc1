// The airings of one program that has a playlist: what they send, and when.
import ./playlist { Playlist, Spot }
import ./rotation { Rotation }
import ./units { Millis, frame_size, sample_rate }

// The program is airing number `airing` in each round of a rotation, which others may share.
internal data Series { rotation: Frozen<Rotation>, airing: Size }
  where airing < rotation.lengths.size

internal fn Series.playlist(self) -> read Playlist { @rotation.playlist }

// Where a player is that has played every airing since the first, and `elapsed` milliseconds of the
// program's airing in `round`.
internal spec fn Series.player(self, round: Int, elapsed: Int) -> (Int, Int) {
  @playlist().player(@rotation.carried_on_to(round, @airing), elapsed)
}

internal fn Series.spot(self, round: Int, elapsed: Millis) -> Spot {
  claim (result.at, result.elapsed) == @player(round, elapsed)
  claim result.at < @playlist().recordings.size and @remaining(result) > 0

  @playlist().spot(@rotation.opening(round, @airing), elapsed)
}

internal fn Series.title(self, spot: Spot) -> Str {
  proved require spot.at < @playlist().recordings.size

  @playlist().recordings[spot.at].title()
}

// How long an airing lasts.
internal fn Series.length(self) -> Millis { @rotation.lengths[@airing] }

// How long the recording at `spot` would take to finish.
internal fn Series.remaining(self, spot: Spot) -> Int {
  proved require spot.at < @playlist().recordings.size

  @playlist().recordings[spot.at].length() - spot.elapsed
}

// Whether `heard` is what's sent next by a player that has played the airing from its start. If the
// recording will be cut off, it's scaled in the last two seconds by the share of them that's left.
internal spec fn Series.continues_with(self, round: Int, elapsed: Int, heard: [i16]) -> Bool {
  (at, played) = @player(round, elapsed)
  recording = @playlist().recordings.get(at) else return false
  is_cut_off = elapsed - played + recording.length() > @length()
  every i in 0..heard.size {
    sample = recording.sample(played * frame_size + i)
    left = (@length() - elapsed) * frame_size - i
    heard[i]
      == if is_cut_off and left < 2 * sample_rate {
        sample * left / (2 * sample_rate)
      } else {
        sample
      }
  }
}

// In milliseconds.
const fade_time = 2000

// Fills `out` with what's sent, `elapsed` milliseconds into the airing in `round`.
internal fn Series.play(self, round: Int, elapsed: Millis, edit out: [i16]) {
  require out.size <= frame_size
  proved require elapsed < @length()
  claim @continues_with(round, elapsed, out)

  spot = @spot(round, elapsed)
  @playlist().recordings[spot.at].play(spot.elapsed, edit out)

  left = @length() - elapsed
  if left <= fade_time and @remaining(spot) > left {
    for i, edit sample in out {
      sample = i16(Int(sample) * (left * frame_size - i) / (fade_time * frame_size))
    }
  }
}
