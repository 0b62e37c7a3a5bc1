// Listens to every sample of the hiss, which repeats after 2^32 of them, or about 25 hours. It's
// too slow for the gate, so build it with `stet build` and run it after a change to the static or
// the receiver.
import radio_dial { Radio, Schedule, Settings, Sound, Station }

// The knob is `offset` hertz from the station, and stays there.
fn lone(strength: Int, offset: Int, fading: Int = 0) -> Station {
  schedule = Schedule.nonstop(Sound([0]))
  Station { name: "silent", frequency: 900_000 + offset, schedule, strength, fading }
}

fn is_quiet(title: Str, stations: [Station], whistles: Int = 0) -> Bool {
  var radio = Radio(stations, Settings { volume_limit: 100, whistles, tuning_help: 0 })
  var second = [i16(0); radio_dial.sample_rate], peak = 0
  radio.turn_to(900_000)
  radio.render(edit second)
  for _ in 0..(1 << 32).ceil_div(second.size) {
    radio.render(edit second)
    for sample in second { peak = max(peak, Int(sample).abs()) }
  }

  Console.print("{title}: {peak}")
  peak <= 12_288
}

fn main() -> u8 {
  var results: List<Bool> = [
    is_quiet("no station", []),
    is_quiet("no station, and full whistles", [], whistles: 100),
    is_quiet("strength 50, fading 100", [lone(50, 0, fading: 100)]),
  ]

  // A crackle turns at the rate of a station that's 6,667 hertz up the dial.
  for strength in [1, 3, 10] {
    for offset in [0, 1, 2222, 6667] {
      results.push(is_quiet("strength {strength}, {offset} Hz off", [lone(strength, offset)]))
    }
  }

  if results.has(false) { 1 } else { 0 }
}
