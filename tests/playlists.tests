// What a listener hears of a playlist.
import radio_dial { Playlist, Radio, Recording, Schedule, Sound, Station }
import ./listening { amount_of, listen, peak, plain, tone }

fn lasting(seconds: Int, loop_of: Sound) -> Sound {
  Sound.join(List.filled(100 * seconds, loop_of))
}

// A radio that's tuned to a lone station, and has settled by the time that its clock shows `time`.
fn tuned_in(schedule: Schedule, time: Duration) -> Radio {
  var radio = Radio([Station { name: "Dance Hall", frequency: 530_000, schedule }], plain)
  radio.set_clock(time - 400ms)
  _ = listen(edit radio, 400ms)
  radio
}

// The 10 ms that are centered on `time`.
fn heard_around(time: Duration, schedule: Schedule) -> List<i16> {
  var radio = tuned_in(schedule, time - 5ms)
  listen(edit radio, 10ms)
}

fn is_heard_at(amplitude: F64, time: Duration, schedule: Schedule) -> Bool {
  (amount_of(1000, heard_around(time, schedule)) - amplitude).abs() <= 0.02 * amplitude
}

test "a playlist evens out its recordings, and a plain sound is left as it is" {
  (loud, quiet) = (lasting(3, tone(1000, 23_000.0)), lasting(3, tone(1000, 2300.0)))
  schedule = Schedule.nonstop_playlist(Playlist("Dance", [
    Recording("loud", loud),
    Recording("quiet", quiet),
    Recording("silent", lasting(3, tone(1000, 0.0))),
  ]))

  pass = 9s * each(0, 1, 100_000_000_000)
  expect is_heard_at(4902.0, pass + 2s, schedule)
  expect is_heard_at(4902.0, pass + 5s, schedule)
  expect peak(heard_around(pass + 8s, schedule)) <= 2
  expect is_heard_at(1947.0, pass + 2s, Schedule.nonstop(quiet))
}
