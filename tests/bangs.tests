// With silent programs, and no static or whistles, whatever is heard is the radio's own doing.
import radio_dial { Radio, Sound, Station }
import ./hand { resting_at, shake, sweep }
import ./listening { listen, nonstop, peak }

// An eighth of the volume limit.
const quiet = 4096

fn silent(frequency: Int, strength: Int = 100) -> Station {
  nonstop(frequency, Sound([0]), strength)
}

fn peak_of_jump(from: Int, to: Int, stations: [Station]) -> Int {
  var radio = resting_at(from, stations)
  radio.turn_to(to)
  peak(listen(edit radio, 2s))
}

test "a jump onto, off or across a station is quiet" {
  (from, to) =
    each((600_000, 700_000), (700_000, 800_000), (600_000, 800_000), (530_000, 1_600_000))
  expect peak_of_jump(from, to, [silent(700_000)]) <= quiet
}

test "a jump across a weak station, or from one station to another, is quiet" {
  expect peak_of_jump(600_000, 800_000, [silent(700_000, strength: 10)]) <= quiet
  expect peak_of_jump(700_000, 900_000, [silent(700_000), silent(900_000)]) <= quiet
}

test "a quick sweep across a station is quiet" {
  var radio = resting_at(600_000, [silent(700_000)])
  expect peak(sweep(edit radio, 800_000, each(100ms, 200ms, 500ms))) <= quiet
  expect peak(listen(edit radio, 2s)) <= quiet
}

test "stepping across a station a channel at a time is quiet" {
  var radio = resting_at(610_000, [silent(700_000)])
  for _ in 0..20 {
    radio.turn_by(9000)
    expect peak(listen(edit radio, 200ms)) <= quiet
  }

  expect peak(listen(edit radio, 2s)) <= quiet
}

test "a hand that shakes right across a station is quiet" {
  var radio = resting_at(700_000, [silent(700_000)])
  expect peak(shake(edit radio, 45_000, 2s)) <= quiet
  expect peak(listen(edit radio, 2s)) <= quiet
}
