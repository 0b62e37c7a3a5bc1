// What a host is refused as it sets a radio up. src/schedule.tests has more on schedules.
import radio_dial { Playlist, PlaylistNameClash, Radio, Recording, Settings }
import ./helpers/dance { daily, dance, listed, silence, song }
import ./helpers/listening { defaults, no_effects }
import ./helpers/stations { favorite, nonstop, tone }

test "a station that nobody could tune to is refused" {
  expect Radio([nonstop(529_999, tone(1000))], no_effects) fails :off_the_dial("529999")
  expect Radio([], Settings { ..no_effects, lowest: 2, highest: 1 }) fails :dial_is_backward
}

test "a favorite that's off the dial is refused" {
  presets = [favorite(nonstop(100, tone(400)))]
  expect Radio.from_presets(presets, defaults) fails :off_the_dial("100")
}

test "a schedule with two different playlists of one name is refused" {
  (a, b) = (song("A", 3), song("B", 4))
  other: List<Recording> =
    each([a, b], [b, a, song("C", 5)], [a, b, song("D", 5)], [a, b, song("C", 5, 500)])
  listings = [listed(9h, 10s, dance()), listed(15h, 9s, Playlist("Dance", other))]
  expect daily(listings) fails PlaylistNameClash { name: "Dance" }
}

test "listings are refused for the same reasons as programs" {
  expect daily([listed(9h, 10s, dance()), silence(9h + 9s, 1h)]) fails :overlaps_next(9h)
  expect daily([listed(9h, 999us, dance())]) fails :too_short(9h)
}
