// The airings of one program that has a playlist: what they send, and when.
import ./playlist { Playlist, Spot }
import ./rotation { Rotation }
import ./units { Millis, frame_size }

// The program is airing number `airing` in each round of a rotation, which others may share.
internal data Series { rotation: Frozen<Rotation>, airing: Size }
  where airing < rotation.lengths.size

internal fn Series.playlist(self) -> read Playlist { @rotation.playlist }

// Where the playlist is, `elapsed` milliseconds into the program's airing in `round`.
internal fn Series.spot(self, round: Int, elapsed: Millis) -> Spot {
  @playlist().spot(@rotation.opening(round, @airing), elapsed)
}

// Whether `heard` is what's sent next by a player that has played the airing from its start.
internal spec fn Series.continues_with(self, round: Int, elapsed: Int, heard: [i16]) -> Bool {
  (at, played) = @playlist().player(@rotation.opening(round, @airing), elapsed)
  @playlist().recordings.get(at) is some(recording)
    and every i in 0..heard.size { heard[i] == recording.sample(played * frame_size + i) }
}

// Fills `out` with what's sent in that millisecond.
internal fn Series.play(self, round: Int, elapsed: Millis, edit out: [i16]) {
  require out.size <= frame_size
  claim @continues_with(round, elapsed, out)

  spot = @spot(round, elapsed)
  @playlist().recordings[spot.at].play(spot.elapsed, edit out)
}
