// Checks that far stations don't slow the radio down, by timing the same listening on a band with
// ten of them and on one with 100,000. Even a glance at each would make it a hundred times slower.
import radio_dial { Radio, Schedule, Settings, Sound, Station }

const middle = 1_000_000

// Two stations in the middle, one of them off the air, and `far` others that are never in reach.
fn radio_among(far: Size) -> Radio {
  playing = Schedule.nonstop(Sound([1000, -1000, 0]))
  var stations: List<Station> = [
    Station { name: "near", frequency: middle, schedule: playing, fading: 50 },
    Station { name: "closed", frequency: middle + 100_000, schedule: Schedule.daily([]) },
  ]

  for i in 0..far {
    frequency = if i % 2 == 0 { 600_000 + i } else { 1_400_000 + i }
    stations.push(Station { name: "far", frequency, schedule: playing, fading: 50 })
  }

  var radio = Radio(stations, Settings { volume_limit: 80 })
  radio.turn_to(middle)
  var block = [i16(0); 24_000]
  radio.render(edit block)
  radio
}

// Listens to the one station, to the closed one, and to a place where there's none.
fn time_listening(edit radio: Radio) -> Duration {
  var block = [i16(0); 480]
  start = Clock.monotonic()
  for place in [middle, middle + 100_000, middle - 100_000] {
    radio.set_clock(9h)
    for shake in 0..50 {
      radio.turn_to(place + 100 * shake)
      radio.render(edit block)
    }
  }

  Clock.monotonic() - start
}

fn main() -> u8 {
  var sparse = radio_among(10), crowded = radio_among(100_000)

  // The two take turns, and each one's best time counts, so a busy machine can't fail the test.
  var (few, many) = (1h, 1h)
  for _ in 0..30 {
    few = min(few, time_listening(edit sparse))
    many = min(many, time_listening(edit crowded))
  }

  Console.print("{few} with 10 far stations, and {many} with 100,000")
  if many < few * 4 { 0 } else { 1 }
}
