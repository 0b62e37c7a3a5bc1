import ./sound { Sound }

fn of_sizes(sizes: [Int]) -> Playlist {
  Playlist("any", sizes.map(size => Recording("{size}", Sound(List.filled(size, i16(0))))))
}

expect Playlist("Dance", []) fails EmptyPlaylist {}

test "each recording starts on a whole millisecond, and the first follows the last" {
  playlist = of_sizes([49, 48])
  lap = 3 * each(0, 1, 700_000_000_000_000)
  expect playlist.spot(0, lap) == Spot { at: 0, elapsed: 0 }
  expect playlist.spot(0, lap + 1) == Spot { at: 0, elapsed: 1 }
  expect playlist.spot(0, lap + 2) == Spot { at: 1, elapsed: 0 }
  expect playlist.spot(1, lap + 2) == Spot { at: 0, elapsed: 1 }
}

// The recordings last 3, 4 and 5 milliseconds.
fn next_opening(opening: Size, lasted: ProgramLength) -> Size {
  of_sizes([3 * 48, 4 * 48, 5 * 48]).next_opening(opening, lasted)
}

test next_opening {
  0, 7  => 2  // The airing ended exactly with a recording.
  2, 5  => 0
  0, 10 => 2  // It cut one off.
  0, 13 => 0  // It cut off the one that it opened with, on a later pass.
  1, 3  => 2  // One recording filled it without finishing.
  2, 4  => 0
}
