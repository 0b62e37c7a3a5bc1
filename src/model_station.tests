// A slow and obvious station to compare the real one with. It goes through every airing since the
// clock's zero, a recording at a time, and works out its samples in floats.
import ./listing { Listing }
import ./playlist { Playlist }
import ./recording { Recording }
import ./schedule { Playing, Schedule, Upcoming }
import ./sound { Sound }

// One playing of a recording. Its times are in milliseconds on the clock.
data Play { playlist: Int, at: Int, start: Int, finish: Int, airing_end: Int }

// The program has playlist number `playlist`, or else a plain sound.
data ModelProgram { start: Int, length: Int, playlist: Int? }

// How many of the schedule's periods are compared. One more is played, to see what's next.
const periods = 8

// The programs are in order, and `sizes` has the number of samples in each playlist's recordings.
fn plays(period: Int, programs: [ModelProgram], sizes: [List<Int>]) -> List<Play> {
  var all = List<Play>(), places = List.filled(sizes.size, 0)
  for count in -1..=periods {
    for program in programs {
      playlist = program.playlist else continue
      airing_start = count * period + program.start
      airing_end = airing_start + program.length
      if airing_end <= 0 { continue }

      var start = airing_start
      while start < airing_end {
        at = places[playlist]
        finish = start + (sizes[playlist][at] + 47) / 48
        all.push(Play { playlist, at, start, finish, airing_end })
        if finish <= airing_end or start == airing_start {
          places[playlist] = (at + 1) % sizes[playlist].size
        }

        start = finish
      }
    }
  }

  all
}

// Every recording has its own samples and its own loudness.
fn samples_of(playlist: Int, at: Int, size: Int) -> List<i16> {
  List.filled_by(size, n => i16(((n * 7919 + playlist * 31) % 201 - 100) * (1 + 60 * at)))
}

fn gain_of(samples: [i16]) -> F64 {
  level = (F64(samples.sum(sample => Int(sample) * sample)) / F64(samples.size)).sqrt()
  peak = samples.map(sample => Int(sample).abs()).max() else 0
  min(16.0, min(4096.0 / level, 32_767.0 / F64(peak)))
}

fn Play.sample(self, samples: [i16], gain: F64, time: Int) -> F64 {
  seconds_left = F64(48 * @airing_end - time) / 48_000.0
  fade = if @finish > @airing_end { min(seconds_left / 2.0, 1.0) } else { 1.0 }
  F64(samples.get(time - 48 * @start) else 0) * gain * fade
}

// Compares the two at the start, the middle and the end of each of the steps of `unit`
// milliseconds.
fn expect_both_agree(period: Int, programs: [ModelProgram], sizes: [List<Int>], unit: Int) {
  tapes = List.filled_by(sizes.size, playlist => {
    List.filled_by(sizes[playlist].size, at => samples_of(playlist, at, sizes[playlist][at]))
  })

  gains = tapes.map(each => each.map(tape => gain_of(tape)))
  playlists = List.filled_by(sizes.size, playlist => {
    Playlist("{playlist}", List.filled_by(sizes[playlist].size, at => {
      Recording("{at}", Sound(tapes[playlist][at]))
    }))
  })

  listings = programs.reversed().map(program => Listing {
    starts: 1ms * program.start,
    lasts: 1ms * program.length,
    content: if program.playlist is some(at) {
      :playlist(playlists[at])
    } else {
      :sound(Sound([0]))
    },
  })

  schedule = Schedule.from_listings(1ms * period, listings)
  all = plays(period, programs, sizes)
  for step in 0..periods * period by unit {
    for now in Set.of([step, step + unit / 2, step + unit - 1]) {
      next = all.first_where(play => play.start > now)
      expect schedule.next_after(1ms * now) == next.map(play => {
        Upcoming { playlist: "{play.playlist}", title: "{play.at}", starts: 1ms * play.start }
      })

      on = all.first_where(play => play.start <= now < min(play.finish, play.airing_end))
      expect schedule.playing_at(1ms * now) == on.map(play => {
        Playing {
          playlist: "{play.playlist}",
          title: "{play.at}",
          elapsed: 1ms * (now - play.start),
        }
      })

      play = on else continue
      var sent = [i16(1); 48]
      expect schedule.broadcast(now, edit sent) is not none
      for n, sample in sent {
        exact =
          play.sample(tapes[play.playlist][play.at], gains[play.playlist][play.at], 48 * now + n)
        expect (F64(sample) - exact).abs() < 3.0
      }
    }
  }
}

type Units = Int where 1 <= it <= 9
type Gap = Int where 0 <= it <= 1
type Choice = sound | first | second
type Stretches = List<(Gap, Units, Choice)> where 1 <= it.size <= 5

// A recording's length, and how many samples of its last millisecond are padding.
type Padding = Int where 0 <= it < 48
type Songs = List<(Units, Padding)> where 1 <= it.size <= 4

// `shift` moves all of the programs later, so that one may run past the end of the period.
fn expect_agreement(stretches: Stretches, shift: u8, first: Songs, second: Songs, unit: Int) {
  period = stretches.sum(((gap, length, _)) => gap + length)
  var programs = List<ModelProgram>(), start = Int(shift)
  for (gap, length, choice) in stretches {
    playlist: Int? = if choice is :sound { none } else { Int(choice) - 1 }
    programs.push(ModelProgram { start: start % period * unit, length: length * unit, playlist })
    start += length + gap
  }

  sizes =
    [first, second].map(songs => songs.map(((length, padding)) => 48 * length * unit - padding))
  expect_both_agree(period * unit, programs.sorted_by(program => program.start), sizes, unit)
}

test "short airings agree with a model station's in every millisecond" (
  stretches: Stretches,
  shift: u8,
  first: Songs,
  second: Songs,
) {
  set_time_limit(120s)
  expect_agreement(stretches, shift, first, second, unit: 1)
}

test "so do airings that are longer than the fade" (stretches: Stretches, shift: u8, songs: Songs) {
  set_time_limit(120s)
  expect_agreement(stretches, shift, songs, [(1, 0)], unit: 500)
}
