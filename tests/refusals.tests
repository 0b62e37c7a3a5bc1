// What a host is refused as it sets a radio up. src/schedule.tests has more on schedules.
import radio_dial {
  Playlist, PlaylistNameClash, Program, Radio, Recording, Schedule, Settings, Sound, Station,
}
import ./helpers/dance { daily, dance, listed, silence, song }
import ./helpers/listening { defaults, no_effects }
import ./helpers/stations { favorite, nonstop, silent, tone }

test "a station that nobody could tune to is refused" {
  expect Radio([nonstop(529_999, tone(1000))], no_effects) fails :off_the_dial("529999")
  expect Radio([], Settings { ..no_effects, lowest: 2, highest: 1 }) fails :dial_is_backward
}

test "a favorite that's off the dial is refused" {
  presets = [favorite(nonstop(100, tone(400)))]
  expect Radio.from_presets(presets, defaults) fails :off_the_dial("100")
}

test "a schedule with two different playlists of one name is refused" {
  (a, b) = (song("A", 3), song("B", 4))
  other: List<Recording> =
    each([a, b], [b, a, song("C", 5)], [a, b, song("D", 5)], [a, b, song("C", 5, 500)])
  listings = [listed(9h, 10s, dance()), listed(15h, 9s, Playlist("Dance", other))]
  expect daily(listings) fails PlaylistNameClash { name: "Dance" }
}

test "listings are refused for the same reasons as programs" {
  expect daily([listed(9h, 10s, dance()), silence(9h + 9s, 1h)]) fails :overlaps_next(9h)
  expect daily([listed(9h, 999us, dance())]) fails :too_short(9h)
}

test "overlaps are judged after rounding down to a millisecond" {
  program = Program { starts: each(0us, 499us), lasts: 10.5ms, sound: Sound([0]) }
  expect Schedule.repeating(10.5ms, [program]) succeeds
  expect Schedule.repeating(10.5ms, [Program { ..program, starts: 500us }]) fails :overlaps_next(_)
}

fn refusal_of(stations: [Station], settings: Settings) -> Text? {
  _ = Radio(stations, settings) catch e { return "{e}" }
  none
}

test "a radio's refusal says what's wrong" {
  off = Station { ..silent(2_000_000), name: "Off" }
  expect refusal_of([off], defaults) == "the station Off is beyond the end of the dial"

  backward = Settings { ..defaults, lowest: 2, highest: 1 }
  expect refusal_of([], backward) == "the dial's lowest frequency is above its highest"
}

// Each list of recordings is made into a playlist named Dance, with a program of its own.
fn refusal_of_dances(lists: [List<Recording>]) -> Text? {
  _ = {
    playlists = lists.map(recordings => Playlist("Dance", recordings))
    daily(List.filled_by(playlists.size, i => listed(1h * i, 10s, playlists[i])))
  } catch e {
    return "{e}"
  }

  none
}

test "so does a playlist's" {
  expect refusal_of_dances([[]]) == "a playlist needs at least one recording"
  expect refusal_of_dances([[song("A", 3)], [song("B", 4)]])
    == "the schedule has two different playlists named Dance"
}
