// The radio that a program holds: its knobs, its clock, and the blocks of sound that it returns.
part radio_laws

import ./band { Band, Station, switched_on }
import ./receiver { Receiver }
import ./tuner { Tuner }
import ./units { ClockTime, Frequency, Millis, Percent, Reach, frame_size, last_millisecond }

pub data Settings {
  // The loudest that any sample may be, as a share of full scale. Staff have to choose this.
  volume_limit: Percent,
  // The ends of the dial.
  lowest: Frequency = 530_000,
  highest: Frequency = 1_600_000,
  // A real station is narrower than this default, and so harder to find.
  reach: Reach = 40_000,
  // The amount of hiss and crackle. At 0, it's silent between stations. At the default, they never
  // pass three eighths of the limit, but with more they can.
  static: Percent = 25,
  // The loudness of the whistle that slides down as the knob nears a station.
  whistles: Percent = 40,
  // The share of a station's reach in which the radio helps to settle on it. At 0, there's no help.
  tuning_help: Percent = 75,
}

// A station, and whether tuning help should catch it from three times as far. That isn't a field of
// Station, since a new one would break a host that takes a Station apart.
pub data Preset { station: Station, is_favorite: Bool = false }

// `off_the_dial` has the station's name.
pub type BadSetup = dial_is_backward | off_the_dial(Text)

BadSetup is Shown {
  fn text(self) -> Text {
    match self {
      :dial_is_backward => "the dial's lowest frequency is above its highest"
      :off_the_dial(name) => "the station {name} is beyond the end of the dial"
    }
  }
}

pub type Radio {
  band: Band,
  // The favorites again, on their own, so that the help can find them among any number of others.
  favorites: Band,
  tuner: Tuner,
  receiver: Receiver,
  pub readonly settings: Settings,
  // Where the listener has turned the knob to.
  pub readonly knob: Frequency,
  // The listener's volume, as a share of the staff's limit.
  pub readonly volume: Percent = 100,
  // The volume follows its knob by one step in each frame, since a jump would click.
  eased_volume: Percent = 0,
  next_frame: Millis = 0,
  // The time of the latest frame, which setting the clock leaves alone.
  latest_frame: Millis = 0,
  // The latest frame, of which the last `unheard` samples haven't been returned yet. The limit is
  // applied as they leave, so that a new one takes effect at once.
  frame: [i16; frame_size] = [0; frame_size],
  unheard: Size = 0,
} where unheard <= frame_size and settings.lowest <= settings.highest
  claim @receiver.reach == @settings.reach
  claim if @tuner.nearest is some(at) { at < @band.stations.size }
  claim @tuner.remembers_truly(@band, @favorites)

  // Nothing that's done to a radio can change its stations, or which are favorites.
  claim every pub method {
    identical(@band, old @band) and identical(@favorites, old @favorites)
  }

// The clock starts at zero, and the knob at the bottom of the dial.
pub fn Radio.new(stations: [Station], settings: Settings) -> Radio fails BadSetup {
  claim succeeds
    == (settings.lowest <= settings.highest
      and every station in stations { settings.lowest <= station.frequency <= settings.highest })

  // It has just the stations that it was given, each as it was given, but for those of strength 0.
  claim if succeeds { is_permutation(result.band.stations, switched_on(stations)) }
  claim if succeeds { result.favorites.stations.is_empty() }
  claim if succeeds { result.settings == settings and result.clock() == 0 }

  if settings.lowest > settings.highest { fail :dial_is_backward }
  for station in stations {
    if not settings.lowest <= station.frequency <= settings.highest {
      fail :off_the_dial(station.name)
    }
  }

  Radio {
    band: Band(stations),
    favorites: Band([]),
    tuner: Tuner(settings.lowest),
    receiver: Receiver(settings.reach, settings.static, settings.whistles),
    settings,
    knob: settings.lowest,
  }
}

// Like `new`, for stations of which some are favorites.
pub fn Radio.from_presets(presets: [Preset], settings: Settings) -> Radio fails BadSetup {
  spec marked = presets.filter(preset => preset.is_favorite).map(preset => preset.station)

  claim succeeds
    == (settings.lowest <= settings.highest and every preset in presets {
      settings.lowest <= preset.station.frequency <= settings.highest
    })

  claim if succeeds {
    is_permutation(result.band.stations, switched_on(presets.map(preset => preset.station)))
  }

  claim if succeeds {
    is_permutation(result.favorites.stations, switched_on(marked))
  }

  claim if succeeds { result.settings == settings and result.clock() == 0 }

  var radio = Radio(presets.map(preset => preset.station), settings)
  radio.favorites = Band(presets.filter(preset => preset.is_favorite).map(preset => preset.station))
  radio
}

// The broadcast clock, as the number of the next sample that `render` will return.
pub fn Radio.clock(self) -> Int { @next_frame * frame_size - @unheard }

// Sets the broadcast clock, to the millisecond. Daily schedules count from a midnight at zero.
// If that moves the clock, the volume comes up from nothing, as it does on a new radio.
pub fn Radio.set_clock(edit self, time: ClockTime) {
  claim @clock() == time.ms() * frame_size
  claim identical(self, Radio {
    ..old self,
    next_frame: @next_frame,
    unheard: @unheard,
    eased_volume: if @clock() == (old self).clock() { old @eased_volume } else { 0 },
  })

  // Whatever it's set to, the clock has 36,000 years to run.
  claim last_millisecond - @next_frame > (24h * 366 * 36_000).ms()

  // Every carrier jumps when the clock does, which would make a loud thump.
  if time.ms() * frame_size != @clock() { @eased_volume = 0 }
  (@next_frame, @unheard) = (time.ms(), 0)
}

// The knob stops at the ends of the dial.
pub fn Radio.turn_to(edit self, hertz: Int) {
  // Turning the knob changes nothing else, so it can't disturb a station or the clock.
  claim identical(self, Radio { ..old self, knob: @knob })
  claim @knob == min(max(hertz, @settings.lowest), @settings.highest)

  @knob = hertz.clamp(@settings.lowest, @settings.highest)
}

pub fn Radio.turn_by(edit self, hertz: Int) {
  claim identical(self, Radio { ..old self, knob: @knob })
  claim @knob == min(max(old @knob + hertz, @settings.lowest), @settings.highest)

  @turn_to(hertz.saturating_add(@knob))
}

pub fn Radio.set_volume(edit self, volume: Percent) {
  claim identical(self, Radio { ..old self, volume })

  @volume = volume
}

pub fn Radio.set_volume_limit(edit self, limit: Percent) {
  claim @settings == Settings { ..old @settings, volume_limit: limit }
  claim identical(self, Radio { ..old self, settings: @settings })

  @settings.volume_limit = limit
}

pub fn Radio.set_tuning_help(edit self, help: Percent) {
  claim @settings == Settings { ..old @settings, tuning_help: help }
  claim identical(self, Radio { ..old self, settings: @settings })

  @settings.tuning_help = help
}

// Where to draw the needle. It trails the knob by a moment, and tuning help doesn't move it.
pub fn Radio.needle(self) -> Frequency { @tuner.needle }

// The frequency that's being heard, which is the needle's plus the pull of tuning help.
pub fn Radio.tuned(self) -> Frequency { @tuner.tuned }

// The name of the station that's nearest to the needle and on the air, if it's within reach of the
// tuned frequency.
pub fn Radio.station_name(self) -> Str? { (try @named_station()).name }

// The title of the recording that the named station was playing in the latest millisecond rendered.
// There's none for a plain sound.
pub fn Radio.title(self) -> Str? { (try @named_station()).schedule.title(@latest_frame) }

fn Radio.named_station(self) -> read Station? {
  // It never names a station that can't be heard.
  claim if result is some(station) {
    station.distance(@tuned()) < @settings.reach and station.schedule.is_on_air(@latest_frame)
  }

  nearest = @band.stations[try @tuner.nearest]
  if nearest.distance(@tuned()) >= @settings.reach { return none }
  @band.first_on_air(nearest.frequency, @latest_frame)
}

// How brightly the signal indicator glows. It's 100 on the strongest station, and 0 between
// stations.
pub fn Radio.glow(self) -> Percent { @receiver.automatic_volume.glow() }

// Fills a block of any size with the next mono samples, and moves the clock on by as many.
pub fn Radio.render(edit self, edit block: [i16]) {
  claim same as Radio.render_sample_by_sample
  claim every sample in block { is_within_limit(sample, old @settings.volume_limit) }
  claim @clock() == (old self).clock() + block.size
  claim @settings == old @settings and @knob == old @knob and @volume == old @volume

  // It never asks a station that's out of reach for its distance, unless both it and a favorite are
  // within three times that. This doesn't cover the one look that softening takes at a station in
  // the millisecond when it goes out of reach.
  claim before Station.distance(station, place) {
    favorite_full_range = 3 * old @settings.reach
    station.distance(place) < old @settings.reach
      or (station.distance(place) < favorite_full_range
        and any favorite in old @favorites.stations {
          favorite.distance(place) < favorite_full_range
        })
  }

  // It can't panic until the clock has run out.
  claim never panics except [clock_has_run_out]
  claim before clock_has_run_out() {
    (old self).clock() + (old block).size > last_millisecond * frame_size
  }

  claim terminates
  claim never allocates
  claim never frees

  var done: Size = 0
  while done < block.size {
    invariant @clock() == (old self).clock() + done
    invariant identical(self, Radio.render_sample_by_sample.after(done).self)
    invariant block == Radio.render_sample_by_sample.after(done).block
    decreases block.size - done

    if @unheard == 0 { @make_frame() }
    count = min(@unheard, block.size - done)
    ready = @frame[frame_size - @unheard..][..count]

    // The slow model takes these same samples from the frame, one after another.
    prove every i in done + 1..done + count + 1 {
      model_radio = Radio.render_sample_by_sample.after(i).self
      model_block = Radio.render_sample_by_sample.after(i).block
      identical(model_radio, Radio { ..self, unheard: @unheard - (i - done) })
        and model_block.size == block.size
        and every k in 0..block.size {
          model_block[k]
            == if done <= k < i { ready[k - done] * @settings.volume_limit / 100 } else { block[k] }
        }
    }

    turn_down(ready, @settings.volume_limit, edit block[done..done + count])
    @unheard -= count
    done += count
  }
}

// The slow model of `render`. It can't tell where one block ends and the next begins.
fn Radio.render_sample_by_sample(edit self, edit block: [i16]) {
  claim never panics except [clock_has_run_out]

  for i in 0..block.size { block[i] = @next_sample() }
}

fn Radio.next_sample(edit self) -> i16 {
  if @unheard == 0 { @make_frame() }
  sample = @frame[frame_size - @unheard]
  @unheard -= 1
  i16(sample * @settings.volume_limit / 100)
}

fn Radio.make_frame(edit self) {
  proved require @unheard == 0
  claim @unheard == frame_size and @clock() == (old self).clock()

  // The frame is received from the radio's own stations, at the time that its clock shows, and with
  // no more help than its settings allow.
  claim Receiver.receive.calls.size == 1
  claim before Receiver.receive(_, band, tuner, now) {
    identical(band, old @band)
      and now * frame_size == (old self).clock()
      and tuner.pull_is_within(
        old @settings.reach,
        old @settings.tuning_help,
        band,
        old @favorites,
        now,
      )
  }

  // The help takes one step, with the radio's own favorites and settings.
  claim Tuner.advance.calls.size == 1
  claim before Tuner.advance(favorites: favorites, reach: reach, help: help) {
    identical(favorites, old @favorites)
      and reach == old @settings.reach
      and help == old @settings.tuning_help
  }

  // The needle follows the listener's knob, and the display shows the tuning that was heard.
  claim min(old @needle(), @knob) <= @needle() <= max(old @needle(), @knob)
  claim every Receiver.receive(tuner: tuner) returned _ { identical(tuner, @tuner) }
  claim @latest_frame * frame_size == (old self).clock()

  // What's received goes into the frame unshifted, at a volume that moves toward the listener's.
  claim every Receiver.receive(out: received) returned _ {
    every n in 0..frame_size { @frame[n] == received[n] * @eased_volume / 100 }
  }

  claim (@volume - @eased_volume).abs() == max((@volume - old @eased_volume).abs() - 1, 0)

  @tuner.advance(@knob, @band, @favorites, @settings.reach, @settings.tuning_help, @next_frame)
  var received = [i16(0); frame_size]
  @receiver.receive(@band, @tuner, @next_frame, edit received)

  @eased_volume += (@volume - @eased_volume).sign()
  turn_down(received, @eased_volume, edit @frame)

  @latest_frame = @next_frame
  @next_frame = Millis.of(@next_frame + 1) else clock_has_run_out()
  @unheard = frame_size
}

fn clock_has_run_out() -> never { panic("nobody listens for 36,000 years") }

spec fn is_within_limit(sample: Int, limit: Int) -> Bool {
  100 * max(sample, -sample) <= 32_768 * limit
}

// This scales the sound and doesn't clip it, so a low limit causes no distortion.
simd fn turn_down(samples: [i16], limit: Percent, edit out: [i16]) {
  require out.size == samples.size
  claim every sample in out { is_within_limit(sample, limit) }
  claim every i in 0..out.size { out[i] == samples[i] * limit / 100 }

  for i in 0..samples.size { out[i] = i16(i32(samples[i]) * i32(limit) / 100) }
}
