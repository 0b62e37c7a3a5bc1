// How a playlist carries on from one airing to the next. A round is all of its airings in one
// period of a schedule. The recording that opens a round decides the rest, so the rounds have to
// repeat before there are more of them than recordings. They're listed that far, and then any round
// is as quick to look up as the first.
import ./playlist { Playlist }
import ./units { Millis }

internal type Rotation {
  internal readonly playlist: Playlist,
  // How long each airing of a round lasts.
  internal readonly lengths: List<Millis>,
  // The length of the airing that began before the clock's zero and is still on then, if one is.
  internal readonly lead_in: Millis?,
  // The recording that opens each airing of each round. The round after the last is the same as
  // round number `repeats_from`.
  rounds: List<List<Size>>,
  repeats_from: Size,
} where repeats_from < rounds.size

internal fn Rotation.new(
  take playlist: Playlist,
  take lengths: List<Millis>,
  lead_in: Millis?,
) -> Rotation {
  var opening: Size = if lead_in is some(length) { playlist.next_opening(0, length) } else { 0 }
  var rounds = List<List<Size>>(), round_opened_by = Map<Size, Size>()
  loop {
    if round_opened_by.get(opening) is some(repeats_from) {
      return Rotation { playlist, lengths, lead_in, rounds, repeats_from }
    }

    round_opened_by[opening] = rounds.size
    var openings = List.filled(lengths.size, Size(0))
    for airing, length in lengths {
      openings[airing] = opening
      opening = playlist.next_opening(opening, length)
    }

    rounds.push(openings)
  }
}

// The recording that opens an airing. Round 0 starts at the clock's zero, so the lead-in is in
// round -1.
internal fn Rotation.opening(self, round: Int, airing: Size) -> Size {
  proved require airing < @lengths.size
  claim result < @playlist.recordings.size

  if round < 0 { return 0 }
  if round < @repeats_from { return @rounds[round][airing] }
  @rounds[@repeats_from + (round - @repeats_from) % (@rounds.size - @repeats_from)][airing]
}
