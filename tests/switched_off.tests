// A station of strength 0 is off the air, and makes no difference to what's heard or seen.
import radio_dial { Percent, Playlist, Preset, Radio, Schedule, Station }
import ./helpers/dance { song }
import ./helpers/listening { defaults, listen, resting_at }
import ./helpers/stations { favorite, ordinary }

fn with_song(name: Str, frequency: Int, strength: Int = 100) -> Station {
  schedule = Schedule.nonstop_playlist(Playlist(name, [song("{name}'s song", 1)]))
  Station { name, frequency, schedule, strength }
}

test "a station of strength 0 doesn't take the pull from a favorite" {
  home = favorite(with_song("Home", 900_000))
  var radio = Radio.from_presets([home, ordinary(with_song("Off", 845_000, 0))], defaults)
  var without = Radio.from_presets([home], defaults)
  radio.turn_to(850_000)
  without.turn_to(850_000)
  expect listen(edit radio, 3s) == listen(edit without, 3s)
  expect radio.tuned() == 900_000 and radio.station_name() == "Home"
}

test "one of strength 1 does" {
  presets = [favorite(with_song("Home", 900_000)), ordinary(with_song("Off", 845_000, 1))]
  radio = resting_at(850_000, 3s, Radio.from_presets(presets, defaults))
  expect radio.tuned() == 845_000 and radio.station_name() == "Off"
}

test "a station of strength 0 isn't named, even if it's listed first" {
  stations = [with_song("Off", 900_000, 0), with_song("Home", 900_000)]
  radio = resting_at(900_000, 3s, Radio(stations, defaults))
  expect radio.station_name() == "Home" and radio.title() == "Home's song"
}

test "a favorite of strength 0 has no pull, and doesn't lend its range to another" {
  others: List<Preset> = each([], [ordinary(with_song("Home", 900_000))])
  presets = [favorite(with_song("Off", 900_000, 0))] + others
  radio = resting_at(850_000, 3s, Radio.from_presets(presets, defaults))
  expect radio.tuned() == 850_000 and radio.station_name() is none
}

test "a station of strength 0 still has to be on the dial, and still has a running order" {
  off = with_song("Off", 2_000_000, 0)
  expect Radio([off], defaults) fails :off_the_dial("Off")
  expect Radio.from_presets([favorite(off)], defaults) fails :off_the_dial("Off")
  expect off.schedule.playing_at(0s)?.title == "Off's song"
}

// A place on the dial, in steps of 10 kHz, so that ties and shared frequencies are common.
type Step = Int where -8 <= it <= 8
data Listed { step: Step, is_favorite: Bool, is_off: Bool, strength: Percent }
type Lineup = List<Listed> where it.size <= 6
type Turns = List<Step> where 1 <= it.size <= 4

fn display(radio: Radio) -> (Int, Int, Int, Text?, Text?) {
  (radio.needle(), radio.tuned(), radio.glow(), radio.station_name(), radio.title())
}

test "a radio sounds and shows just as if its stations of strength 0 weren't listed" (
  lineup: Lineup,
  turns: Turns,
) {
  set_time_limit(120s)
  presets = List.filled_by(lineup.size, i => {
    Listed { step, is_favorite, is_off, strength } = lineup[i]
    chosen = with_song("{i}", 900_000 + 10_000 * step, if is_off { 0 } else { strength })
    Preset { station: chosen, is_favorite }
  })

  var with_them = Radio.from_presets(presets, defaults)
  var without = Radio.from_presets(presets.filter(preset => preset.station.strength != 0), defaults)
  for step in turns {
    with_them.turn_to(900_000 + 10_000 * step)
    without.turn_to(900_000 + 10_000 * step)
    for _ in 0..50 {
      expect listen(edit with_them, 10ms) == listen(edit without, 10ms)
      expect display(with_them) == display(without)
    }
  }
}
