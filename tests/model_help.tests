// Compares the tuning and the name with a slow model of the help, which looks at every station.
import radio_dial { Percent, Preset, Radio, Settings, Station }
import ./helpers/listening { listen, no_effects }
import ./helpers/stations { on_and_off }

const reach = 40_000

// A place on the dial, in steps of 10 kHz, so that ties and shared frequencies are common.
type Step = Int where -16 <= it <= 16

fn frequency_of(step: Step) -> Int { 900_000 + 10_000 * step }

table Power | strength: Percent {
  full      | 100
  faint     | 1
  zero      | 0
}

// `is_off` is for each quarter of a two-second schedule.
data Transmitter { step: Step, is_favorite: Bool, is_off: [Bool; 4], power: Power }
type Lineup = List<Transmitter> where it.size <= 5

fn Transmitter.preset(self, name: Str) -> Preset {
  schedule = on_and_off(500ms, @is_off.map(is_off => not is_off))
  station = Station { name, frequency: frequency_of(@step), schedule, strength: @power.strength }
  Preset { station, is_favorite: @is_favorite }
}

data ModelHelp { lineup: Lineup, held: Step? = none, grip: Int = 0 }

// The tuned frequency and the name in the millisecond `now`.
fn ModelHelp.tune(edit self, needle: Int, help: Percent, now: Int) -> (Int, Text?) {
  on_air = List.filled_by(@lineup.size, i => i).filter(i => {
    @lineup[i].power.strength > 0 and not @lineup[i].is_off[now / 500 % 4]
  })

  nearest = on_air.min_by(i => ((frequency_of(@lineup[i].step) - needle).abs(), @lineup[i].step, i))
  at = nearest else {
    @held = none
    return (needle, none)
  }

  step = @lineup[at].step
  offset = frequency_of(step) - needle
  times = if on_air.any(i => @lineup[i].step == step and @lineup[i].is_favorite) { 3 } else { 1 }
  if @held != step or offset.abs() >= times * reach { (@held, @grip) = (step, 0) }

  range = times * reach * help / 100
  @grip = (@grip + if offset.abs() < range { 1 } else { -1 }).clamp(0, 1500)
  full_pull = if 3 * offset.abs() <= 2 * range { offset.abs() } else { 2 * (range - offset.abs()) }
  tuned = needle + offset.sign() * (max(full_pull, 0) * @grip / 1500)
  (tuned, if (frequency_of(step) - tuned).abs() < reach { "{at}" } else { none })
}

// How long the knob stays, in tenths of a second.
type Stay = Int where 1 <= it <= 18

// The help is turned down from 100 by `less_help`.
data Move { to: Step, stay: Stay, less_help: Percent }
type Moves = List<Move> where 1 <= it.size <= 4

test "the tuning and the name are the model help's, in every millisecond" (
  lineup: Lineup,
  moves: Moves,
) {
  set_time_limit(120s)
  presets = List.filled_by(lineup.size, i => lineup[i].preset("{i}"))
  var radio = Radio.from_presets(presets, Settings { ..no_effects, reach })
  var model = ModelHelp { lineup }
  for move in moves {
    radio.turn_to(frequency_of(move.to))
    radio.set_tuning_help(100 - move.less_help)
    for _ in 0..100 * move.stay {
      now = radio.clock() / 48
      _ = listen(edit radio, 1ms)
      (tuned, name) = model.tune(radio.needle(), 100 - move.less_help, now)
      expect radio.tuned() == tuned and radio.station_name() == name
    }
  }
}
