// Setting the clock moves every station to its place, and makes no thump.
import radio_dial { Percent, Program, Radio, Schedule, Settings, Sound, Station }
import ./helpers/listening { largest_difference, listen, no_effects, peak }
import ./helpers/stations { noise, nonstop, part_time, silent, tone }

test "setting the clock lands where playing on would have" {
  var player = Radio([nonstop(530_000, noise(1009))], no_effects)
  var skipper = copy player
  _ = listen(edit player, 2345ms)
  skipper.set_clock(1345ms)
  _ = listen(edit skipper, 1s)

  expect skipper.clock() == player.clock()
  expect largest_difference(listen(edit player, 50ms), listen(edit skipper, 50ms)) < 100
}

test "setting the clock to the time that it shows makes no difference" {
  var left = Radio([nonstop(530_000, tone(1000))], no_effects)
  _ = listen(edit left, 200ms)
  var reset = copy left
  reset.set_clock(200ms)
  expect listen(edit reset, 50ms) == listen(edit left, 50ms)
}

test "the radio plays on from the latest time that the clock can be set to" {
  var radio = Radio([nonstop(530_000, tone(1000))], no_effects)
  radio.set_clock(1us * (1 << 60))
  _ = listen(edit radio, 300ms)
  expect peak(listen(edit radio, 10ms)) > 10_000
}

test "there's no thump when the radio is switched back on during a program" {
  var radio = Radio([part_time(silent(530_000), 9h, lasts: 1h)], no_effects)
  radio.set_clock(8h)
  _ = listen(edit radio, 200ms)
  radio.set_clock(9h + 30m)
  expect peak(listen(edit radio, 200ms)) < 2000 and radio.glow() >= 99
}

type Instant = Int where 0 <= it < 2000
type Offset = Int where -10_000 <= it <= 10_000

// Between the two times, the station can sign on or off or fade, and its carrier changes its phase.
test "a silent station stays quiet, whatever the clock is set from and to" (
  from: Instant,
  to: Instant,
  offset: Offset,
  fading: Percent,
) {
  schedule = Schedule.repeating(2s, [Program { starts: 1s, lasts: 1s, sound: Sound([0]) }])
  station = Station { name: "silent", frequency: 700_000 + offset, schedule, fading }
  var radio = Radio([station], Settings { ..no_effects, lowest: 690_000 })
  radio.turn_to(700_000)
  radio.set_clock(1ms * from)
  _ = listen(edit radio, 200ms)

  radio.set_clock(1ms * to)
  expect peak(listen(edit radio, 150ms)) < 2000
}
