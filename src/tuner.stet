// From the listener's hand to the frequency that's heard. The needle follows the knob, and tuning
// help leans from the needle toward a station.
//
// Three distances from a station matter. With the default settings, they are:
//
//                                                        Ordinary  Favorite
//   reach       How far it can be heard                  40 kHz     40 kHz
//   full range  How far the help would pull at 100%      40 kHz    120 kHz
//   range       How far it pulls at the staff's setting  30 kHz     90 kHz
//
// Between the range and the full range, the help slowly relaxes. Beyond that, it starts again.
import ./band { Band, Lull, Station }
import ./units { Frequency, Millis, Percent, Reach }

// The help takes this many milliseconds to reach its full strength, and as many to relax. So it
// settles a hand that lingers, and hardly touches one that's passing by.
const settling_time = 1500

// The help catches a favorite from this many times as far as another station.
const favorite_factor = 3

type Grip = Int where 0 <= it <= settling_time

internal type Tuner {
  internal readonly needle: Frequency,
  internal readonly tuned: Frequency,
  // The place in the band of the station that's nearest to the needle and on the air, if it's
  // within its full range.
  internal readonly nearest: Size? = none,
  // The help's hold on the frequency `gripped`, which is the nearest station's.
  grip: Grip = 0,
  gripped: Frequency? = none,
  // The stations around the needle that are known to be off the air.
  band_lull: Lull = Lull(),
  favorites_lull: Lull = Lull(),
}

internal fn Tuner.new(start: Frequency) -> Tuner { Tuner { needle: start, tuned: start } }

internal spec fn Tuner.remembers_truly(self, band: Band, favorites: Band) -> Bool {
  band.has_lull(@band_lull) and favorites.has_lull(@favorites_lull)
}

spec fn is_between(x: Int, a: Int, b: Int) -> Bool { min(a, b) <= x <= max(a, b) }

// If there's a pull, it's toward the nearest station that's on the air, and doesn't go past it.
internal spec fn Tuner.pulls_only_to_nearest(self, band: Band, now: Int) -> Bool {
  @tuned == @needle
    or (@nearest is some(at)
      and band.is_nearest_on_air(at, @needle, now)
      and is_between(@tuned, @needle, band.stations[at].frequency))
}

// Stations that share a frequency are helped as one, so it's a favorite while any favorite is on
// it.
spec fn times_as_far(favorites: Band, frequency: Int, now: Int) -> Int {
  is_favorite = any favorite in favorites.stations {
    favorite.frequency == frequency and favorite.schedule.is_on_air(now)
  }

  if is_favorite { 3 } else { 1 }
}

// If there's a pull, the needle is inside the help's range.
internal spec fn Tuner.pull_is_within(
  self,
  reach: Int,
  help: Int,
  band: Band,
  favorites: Band,
  now: Int,
) -> Bool {
  @tuned == @needle
    or (@nearest is some(at)
      and at < band.stations.size
      and 100 * band.stations[at].distance(@needle)
        < reach * help * times_as_far(favorites, band.stations[at].frequency, now))
}

// Whether it's on the air, and every station that's on the air on another frequency is farther off.
spec fn is_clearly_nearest(station: Station, band: Band, needle: Frequency, now: Int) -> Bool {
  station.schedule.is_on_air(now) and every other in band.stations {
    if other.schedule.is_on_air(now) and other.frequency != station.frequency {
      station.distance(needle) < other.distance(needle)
    }
  }
}

// Moves on to the millisecond `now`. The help's range is the share `help` of its full range.
internal fn Tuner.advance(
  edit self,
  knob: Frequency,
  band: Band,
  favorites: Band,
  reach: Reach,
  help: Percent,
  now: Millis,
) {
  proved require @remembers_truly(band, favorites)
  claim @remembers_truly(band, favorites)
  claim @pulls_only_to_nearest(band, now)
  claim if @nearest is some(at) {
    band.is_nearest_on_air(at, @needle, now)
      and band.stations[at].distance(@needle)
        < reach * times_as_far(favorites, band.stations[at].frequency, now)
  } else {
    every station in band.stations {
      if station.schedule.is_on_air(now) { station.distance(@needle) >= reach }
    }
  }

  // Nobody is trapped on a station: the needle only ever follows the hand, and what's heard stays
  // close to the needle. With the help off, it's exactly there.
  claim is_between(@needle, old @needle, knob) and (@needle != old @needle or @needle == knob)
  claim @pull_is_within(reach, help, band, favorites, now)

  // In the inner two thirds of the range of a favorite that has no rival, the grip grows by a step,
  // and at full grip the tuning is right on it.
  claim every favorite in favorites.stations {
    if band.stations.has(favorite)
        and is_clearly_nearest(favorite, band, @needle, now)
        and is_clearly_nearest(favorite, favorites, @needle, now)
        and 0 < 3 * favorite.distance(@needle) <= 2 * (3 * reach * help / 100) {
      kept = if old @gripped == favorite.frequency { old @grip } else { 0 }
      @gripped == favorite.frequency
        and @grip == min(kept + 1, 1500)
        and (@grip < 1500 or @tuned == favorite.frequency)
    }
  }

  @needle = glide(@needle, knob)
  @tuned = @needle

  found = @nearest_in_full_range(band, favorites, reach, now)
  @nearest = found?.at

  // A grip only passes from one station to another if they share a frequency.
  frequency = @nearest.map(at => band.stations[at].frequency)
  if frequency != @gripped { (@gripped, @grip) = (frequency, 0) }
  Found { at, full_range } = found else return
  station = band.stations[at]

  range = full_range * help / 100
  distance = station.distance(@needle)
  @grip = if distance < range { min(@grip + 1, settling_time) } else { max(@grip - 1, 0) }

  amount = pull(distance, range, @grip)
  @tuned = if station.frequency < @needle { @needle - amount } else { @needle + amount }
}

fn full_range_for(reach: Reach, is_favorite: Bool) -> Frequency {
  if is_favorite { favorite_factor * reach } else { reach }
}

// `at` is a station's place in the band.
data Found { at: Size, full_range: Frequency }

// The station that's nearest to the needle and on the air, if the needle is within its full range.
fn Tuner.nearest_in_full_range(
  edit self,
  band: Band,
  favorites: Band,
  reach: Reach,
  now: Millis,
) -> Found? {
  proved require @remembers_truly(band, favorites)

  favorite_full_range = full_range_for(reach, is_favorite: true)
  favorite = favorites.nearest_on_air(@needle, favorite_full_range, now, edit @favorites_lull)

  // A nearer station comes first, so if there's a favorite, the whole band is searched as far.
  radius = full_range_for(reach, is_favorite: favorite is not none)
  at = try band.nearest_on_air(@needle, radius, now, edit @band_lull)

  station = band.stations[at]
  is_favorite = favorite is some(found) and favorites.stations[found].frequency == station.frequency
  full_range = full_range_for(reach, is_favorite)
  if station.distance(@needle) < full_range { Found { at, full_range } } else { none }
}

// A host reports the knob in jumps. Closing a sixteenth of the gap in each millisecond turns those
// into a sweep.
fn glide(needle: Frequency, knob: Frequency) -> Frequency {
  step = (knob - needle).abs().ceil_div(16)
  if knob < needle { needle - step } else { needle + step }
}

// At full grip, the inner two thirds of the range is pulled right onto the station. The pull tapers
// off over the rest, so leaving is a slide and not a jump.
fn pull(distance: Frequency, range: Frequency, grip: Grip) -> Frequency {
  claim result <= distance and result <= range
  claim if grip == settling_time and 3 * distance <= 2 * range { result == distance }

  if distance >= range { return 0 }
  min(distance, 2 * (range - distance)) * grip / settling_time
}
