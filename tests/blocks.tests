// A host can ask for blocks of any size.
import radio_dial { Radio }
import ./helpers/listening { limited }
import ./helpers/stations { crowded_band }

test "the sound doesn't depend on the size of the blocks" (sizes: List<u8>) {
  var whole = Radio(crowded_band(), limited)
  whole.turn_to(550_000)
  var pieces = copy whole

  var expected = List.filled(sizes.sum(size => Int(size)), i16(0)), heard = List<i16>()
  whole.render(edit expected)
  for size in sizes {
    var block = List.filled(size, i16(0))
    pieces.render(edit block)
    heard.append(block)
  }

  expect heard == expected and pieces.clock() == heard.size
}

test "softening doesn't depend on the size of the blocks either" {
  size = each(1, 7, 47, 49, 329)
  var whole = Radio(crowded_band(), limited)
  var pieces = copy whole

  // Each turn comes partway through a frame.
  for hertz in [620_000, 540_000, 1_600_000, 670_000] {
    whole.turn_to(hertz)
    pieces.turn_to(hertz)
    var expected = [i16(0); 47 * 49], heard = [i16(0); 47 * 49]
    whole.render(edit expected)
    for at in 0..heard.size by size { pieces.render(edit heard[at..at + size]) }
    expect heard == expected
  }
}
