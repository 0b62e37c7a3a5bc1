fn played(sound: Sound, from: Int, count: Size) -> List<i16> {
  var out = List.filled(count, i16(0))
  sound.play(from, edit out)
  out
}

test "a sound loops without a gap" {
  sound = Sound([1, 2, 3])
  expect played(sound, 0, 2) == [1, 2]
  expect played(sound, 2, 8) == [3, 1, 2, 3, 1, 2, 3, 1]
  expect played(sound, 3_000_000_000_001, 2) == [2, 3]
}

test "a joined sound plays its parts in order" {
  joined = Sound.join([Sound([1, 2]), Sound([7]), Sound([1, 2])])
  expect played(joined, 0, 6) == [1, 2, 7, 1, 2, 1]
}

test "an empty sound, or a join of none, is refused" {
  expect Sound([]) fails EmptySound {}
  expect Sound.join([]) fails EmptySound {}
}

expect Sound(List.filled(72_000, i16(0))).duration() == 1.5s
