// Checks that far stations don't slow the radio down, by timing the same listening on a band with
// ten of them and on one with 100,000. Even a glance at each would make it a hundred times slower.
import radio_dial { Preset, Program, Radio, Schedule, Settings, Sound, Station }

const middle = 1_000_000

// Two stations in the middle, one of them off the air, and `far` others that are never in reach.
fn radio_among(far: Size) -> Radio {
  playing = Schedule.nonstop(Sound([1000, -1000, 0]))
  var stations: List<Station> = [
    Station { name: "near", frequency: middle, schedule: playing, fading: 50 },
    Station { name: "closed", frequency: middle + 100_000, schedule: Schedule.daily([]) },
  ]

  for i in 0..far {
    frequency = if i % 2 == 0 { 600_000 + i } else { 1_400_000 + i }
    stations.push(Station { name: "far", frequency, schedule: playing, fading: 50 })
  }

  warmed_up(Radio(stations, Settings { volume_limit: 80 }))
}

// A favorite in the middle, and `far` others that are out of reach but inside its wider search.
// They are of every kind: on or off the air, and favorites or not.
fn favorite_among(far: Size) -> Radio {
  playing = Schedule.nonstop(Sound([1000, -1000, 0]))
  near = Station { name: "near", frequency: middle, schedule: playing }
  evenings = Schedule.daily([Program { starts: 18h, lasts: 1h, sound: Sound([0]) }])
  var presets: List<Preset> = [Preset { station: near, is_favorite: true }]
  for i in 0..far {
    station = if i % 2 == 0 {
      Station { name: "open", frequency: middle - 50_000 - i / 20, schedule: playing }
    } else {
      Station { name: "closed", frequency: middle + 100_000 + i / 20, schedule: evenings }
    }

    presets.push(Preset { station, is_favorite: i % 3 == 0 })
  }

  warmed_up(Radio.from_presets(presets, Settings { volume_limit: 80 }))
}

fn warmed_up(take radio: Radio) -> Radio {
  radio.turn_to(middle)
  var block = [i16(0); 24_000]
  radio.render(edit block)
  radio
}

fn shake_at(edit radio: Radio, place: Int) {
  var block = [i16(0); 480]
  for shake in 0..50 {
    radio.turn_to(place + 100 * shake)
    radio.render(edit block)
  }
}

// Listens to the one station, to the closed one, and to a place where there's none.
fn explore(edit radio: Radio) {
  for place in [middle, middle + 100_000, middle - 100_000] {
    radio.set_clock(9h)
    shake_at(edit radio, place)
  }
}

// Closed stations are nearer to the needle than the favorite is, so the help has to rule them out.
fn rest_beyond_reach(edit radio: Radio) { shake_at(edit radio, middle + 50_000) }

fn rest_on_favorite(edit radio: Radio) { shake_at(edit radio, middle - 2500) }

fn time_listening(edit radio: Radio, listen: fn(edit Radio)) -> Duration {
  start = Clock.monotonic()
  listen(edit radio)
  Clock.monotonic() - start
}

fn keeps_up(take sparse: Radio, take crowded: Radio, listen: fn(edit Radio)) -> Bool {
  // The two take turns, and each one's best time counts, so a busy machine can't fail the test.
  var (few, many) = (1h, 1h)
  for _ in 0..30 {
    few = min(few, time_listening(edit sparse, listen))
    many = min(many, time_listening(edit crowded, listen))
  }

  Console.print("{few} with 10 far stations, and {many} with 100,000")
  many < few * 4
}

fn main() -> u8 {
  is_quick = keeps_up(radio_among(10), radio_among(100_000), explore)
    and keeps_up(favorite_among(10), favorite_among(100_000), rest_on_favorite)
    and keeps_up(favorite_among(10), favorite_among(100_000), rest_beyond_reach)

  if is_quick { 0 } else { 1 }
}
