// How a playlist carries on from one airing to the next. A round is all of its airings in one
// period of a schedule. The recording that opens a round decides the rest, so the rounds have to
// repeat before there are more of them than recordings. They're listed that far, and then any round
// is as quick to look up as the first.
import ./playlist { Playlist }
import ./units { ProgramLength }

internal type Rotation {
  internal readonly playlist: Playlist,
  // How long each airing of a round lasts.
  internal readonly lengths: List<ProgramLength>,
  // The length of the airing that began before the clock's zero and is still on then, if one is.
  internal readonly lead_in: ProgramLength?,
  // The recording that opens each airing of each round. The round after the last is the same as
  // round number `repeats_from`.
  rounds: List<List<Size>>,
  repeats_from: Size,
} where repeats_from < rounds.size
  claim every round, openings in @rounds {
    lists(openings, @playlist, @lengths, first_opening(@playlist, @lengths, @lead_in, round))
  }
  claim first_opening(@playlist, @lengths, @lead_in, @rounds.size)
    == first_opening(@playlist, @lengths, @lead_in, @repeats_from)

// What opens the airing that follows the first `count` of a round, if `first` opened the round.
spec fn later_opening(playlist: Playlist, lengths: [ProgramLength], first: Int, count: Int) -> Int {
  if count <= 0 or count > lengths.size { return first }
  playlist.carries_on_with(later_opening(playlist, lengths, first, count - 1), lengths[count - 1])
}

// What opens a round, found by going through all of the airings before it.
spec fn first_opening(
  playlist: Playlist,
  lengths: [ProgramLength],
  lead_in: ProgramLength?,
  round: Int,
) -> Int {
  if round <= 0 {
    return if lead_in is some(length) { playlist.carries_on_with(0, length) } else { 0 }
  }

  later_opening(
    playlist,
    lengths,
    first_opening(playlist, lengths, lead_in, round - 1),
    lengths.size,
  )
}

spec fn lists(openings: [Size], playlist: Playlist, lengths: [ProgramLength], first: Int) -> Bool {
  openings.size == lengths.size and every airing, opening in openings {
    opening < playlist.recordings.size
      and opening == later_opening(playlist, lengths, first, airing)
  }
}

internal fn Rotation.new(
  take playlist: Playlist,
  take lengths: List<ProgramLength>,
  lead_in: ProgramLength?,
) -> Rotation {
  claim identical(result.playlist, old playlist)
  claim result.lengths == old lengths and result.lead_in == lead_in
  claim result.rounds.size <= result.playlist.recordings.size
  claim terminates

  var opening: Size = if lead_in is some(length) { playlist.next_opening(0, length) } else { 0 }
  var rounds = List<List<Size>>()
  var round_opened_by = List<Size?>.filled(playlist.recordings.size, none)
  loop {
    invariant opening == first_opening(playlist, lengths, lead_in, rounds.size)
    invariant every first, seen in round_opened_by {
      if seen is some(round) {
        round < rounds.size and first == first_opening(playlist, lengths, lead_in, round)
      }
    }

    invariant rounds.size + round_opened_by.count(seen => seen is none) == playlist.recordings.size
    decreases playlist.recordings.size - rounds.size

    if round_opened_by[opening] is some(repeats_from) {
      return Rotation { playlist, lengths, lead_in, rounds, repeats_from }
    }

    round_opened_by[opening] = rounds.size
    var openings = List.filled(lengths.size, Size(0))
    spec first = opening
    for airing, length in lengths {
      invariant opening == later_opening(playlist, lengths, first, airing)
      invariant every i in 0..airing {
        openings[i] < playlist.recordings.size
          and openings[i] == later_opening(playlist, lengths, first, i)
      }

      openings[airing] = opening
      opening = playlist.next_opening(opening, length)
    }

    rounds.push(openings)
  }
}

// The recording that opens an airing, if each since the first has carried on from the one before.
// Round 0 starts at the clock's zero, so the lead-in is in round -1.
internal spec fn Rotation.carried_on_to(self, round: Int, airing: Int) -> Int {
  if round < 0 { return 0 }
  later_opening(@playlist, @lengths, first_opening(@playlist, @lengths, @lead_in, round), airing)
}

proof fn rounds_repeat(
  playlist: Playlist,
  lengths: [ProgramLength],
  lead_in: ProgramLength?,
  from: Int,
  cycle: Int,
  later: Int,
) {
  require from >= 0, cycle > 0, later >= 0
  require first_opening(playlist, lengths, lead_in, from + cycle)
    == first_opening(playlist, lengths, lead_in, from)
  claim first_opening(playlist, lengths, lead_in, from + later)
    == first_opening(playlist, lengths, lead_in, from + later % cycle)

  if later > 0 {
    rounds_repeat(playlist, lengths, lead_in, from, cycle, later - 1)
  }
}

internal fn Rotation.opening(self, round: Int, airing: Size) -> Size {
  proved require airing < @lengths.size
  claim result < @playlist.recordings.size and result == @carried_on_to(round, airing)

  if round < 0 { return 0 }
  if round < @repeats_from { return @rounds[round][airing] }

  (cycle, later) = (@rounds.size - @repeats_from, round - @repeats_from)
  proof rounds_repeat(@playlist, @lengths, @lead_in, @repeats_from, cycle, later)
  @rounds[@repeats_from + later % cycle][airing]
}
