import ./recording { Recording }
import ./sound { Sound }

type Short = Int where 1 <= it <= 12
type Lengths = List<Short> where 1 <= it.size <= 6

fn of_lengths(lengths: [Short]) -> Playlist {
  Playlist("any", lengths.map(length => Recording("any", Sound(List.filled(48 * length, i16(0))))))
}

test "a round that never comes again is left behind" {
  rotation = Rotation(of_lengths([3, 4, 5]), [8], none)
  expect [0, 1, 2, 3, 4, 1_000_000].map(round => rotation.opening(round, 0)) == [0, 2, 1, 2, 1, 1]
}

test "a rotation agrees with going through its airings one by one" (
  recordings: Lengths,
  airings: Lengths,
  has_lead_in: Bool,
) {
  playlist = of_lengths(recordings)
  last = airings.size - 1
  lead_in: ProgramLength? = if has_lead_in { airings[last] } else { none }
  rotation = Rotation(playlist, airings.map(length => ProgramLength(length)), lead_in)
  expect rotation.rounds.size <= recordings.size

  var opening: Size = 0
  if has_lead_in {
    expect rotation.opening(-1, last) == opening
    opening = playlist.next_opening(opening, airings[last])
  }

  for round in 0..30 {
    for airing, length in airings {
      expect rotation.opening(round, airing) == opening
      opening = playlist.next_opening(opening, length)
    }
  }
}
