// The radio's circuits. Each station near the tuned frequency becomes an amplitude-modulated
// carrier, which turns at its distance from that frequency. Their sum goes through the tuning
// filter, and its envelope is the sound. So a station that's off tune is weak and distorted, and
// two that are close whistle against each other, for the same reasons as in a real set.
import ./automatic_volume { AutomaticVolume }
import ./band { Band, Station }
import ./dsp { Fraction, Frame, LowPass, cosine, magnitude, max_voltage, one, scale, sine }
import ./softener { Softener }
import ./transmitter
import ./tuner { Tuner }
import ./units { Frequency, Millis, Percent, Reach, frame_size, sample_rate }
import ./weather

// The dial is scaled so that a station at the edge of the reach is this many hertz off tune, where
// the tuning filter has all but removed it.
const edge_offset = 18_000

// The two parts of a complex signal, or the filters for them.
data Pair<T> { real: T, imaginary: T }

internal type Receiver {
  internal readonly reach: Reach,
  static: Percent,
  whistles: Percent,
  // How far a phase turns in a sample, for each hertz on the dial.
  step_per_hertz: u32,
  // The phase of the local oscillator, which runs at the tuned frequency.
  local_phase: u32 = 0,
  tuning_filter: Pair<LowPass> = Pair { real: LowPass(), imaginary: LowPass() },
  // The recent mean of the detector's output, times 64.
  bias: i32 = 0,
  loudspeaker: LowPass = LowPass(),
  internal readonly automatic_volume: AutomaticVolume = AutomaticVolume(),
  softener: Softener = Softener(),
}
  claim 0 <= @bias >> 6 <= max_voltage

internal fn Receiver.new(reach: Reach, static: Percent, whistles: Percent) -> Receiver {
  Receiver {
    reach,
    static,
    whistles,
    step_per_hertz: u32(edge_offset * (1 << 32) / sample_rate / reach),
  }
}

// Makes the sound of the millisecond `now`.
internal simd fn Receiver.receive(
  edit self,
  band: Band,
  tuner: Tuner,
  now: Millis,
  edit out: [i16; frame_size],
) {
  // All sound is made here, so the rule of tuning help holds for every frame that's heard.
  proved require tuner.pulls_only_to_nearest(band, now)
  proved require if tuner.nearest is some(at) { at < band.stations.size }
  claim never panics

  // Just the stations within reach of the tuned frequency are added, as they are at `now`.
  claim before Receiver.add_station(_, station, tuned, time) {
    tuned == tuner.tuned
      and time == now
      and band.stations.has(station)
      and station.distance(tuned) < old @reach
  }

  claim every station in band.stations {
    if station.distance(tuner.tuned) < old @reach { Receiver.add_station(station: station) called }
  }

  claim never uses add_carrier except [Receiver.add_station]

  var signal = Pair<Frame> { real: [0; frame_size], imaginary: [0; frame_size] }
  weather.fill_with_static(@static, now, edit signal.real, edit signal.imaginary)
  @add_stations(band, tuner.tuned, now, edit signal)
  @tuning_filter.real.apply(edit signal.real)
  @tuning_filter.imaginary.apply(edit signal.imaginary)

  var audio: Frame = [0; frame_size]
  feedback = @feedback(band, tuner)
  for n in 0..frame_size {
    invariant every i in 0..n { audio[i] >= 0 }

    whistle = (signal.real[n] * feedback) >> 8
    audio[n] = min(magnitude(signal.real[n], signal.imaginary[n]) + whistle, max_voltage)
  }

  @automatic_volume.measure(audio)
  @remove_bias(edit audio)
  @loudspeaker.apply(edit audio)
  @automatic_volume.amplify(audio, edit out)

  // This comes last, so softening leaves no trace in the other circuits.
  @softener.apply(band, tuner.tuned, @reach, now, @automatic_volume.level(), edit out)
}

// The detector of a regenerative set oscillates a little, and beats with any carrier. That's the
// whistle whose pitch falls as the knob nears a station. Just before the pitch would become a
// growl, the station captures the detector, and the whistle stops. The result is in 256ths.
fn Receiver.feedback(self, band: Band, tuner: Tuner) -> u8 {
  proved require if tuner.nearest is some(at) { at < band.stations.size }

  distance = if tuner.nearest is some(at) {
    band.stations[at].distance(tuner.tuned)
  } else {
    @reach
  }

  // It grows from nothing at 2% of the reach to its full size at 10%.
  growth = (distance * 1000 / @reach - 20).clamp(0, 80)
  u8(growth * @whistles / 64)
}

inline fn Receiver.add_stations(
  edit self,
  band: Band,
  tuned: Frequency,
  now: Millis,
  edit signal: Pair<Frame>,
) {
  (from, to) = band.near(tuned, @reach)
  for station in band.stations[from..to] { @add_station(station, tuned, now, edit signal) }
  @local_phase = @local_phase +% @step(tuned) *% frame_size
}

inline fn Receiver.add_station(
  self,
  station: Station,
  tuned: Frequency,
  now: Millis,
  edit signal: Pair<Frame>,
) {
  proved require station.distance(tuned) < @reach

  // A station that's on the air gets one carrier, which carries what the station sends at `now`.
  claim add_carrier.calls.size == Int(station.schedule.is_on_air(now))
  claim before add_carrier(program) { station.schedule.sends(now, program) }
  claim never panics

  var program = [i16(0); frame_size]
  cue = station.schedule.broadcast(now, edit program) else return
  power = transmitter.power(station.schedule, cue, now)
  share = reception(station, tuned, @reach, now)

  // Like its program, a station's carrier is found from the clock.
  step = @step(station.frequency)
  phase = step *% u32.wrap(now * frame_size) -% @local_phase
  carrier = (scale(power.0, share), scale(power.1, share))
  add_carrier(program, carrier, phase, step -% @step(tuned), edit signal)
}

fn Receiver.step(self, frequency: Frequency) -> u32 { u32.wrap(frequency) *% @step_per_hertz }

// Takes a station down to nothing over the last quarter of the reach, so that there's no click
// where it stops being processed.
fn edge_taper(distance: Frequency, reach: Reach) -> Fraction {
  Fraction(min(4 * (reach - distance) * one / reach, one))
}

// How much of what a station sends reaches the tuning filter.
fn reception(station: Station, tuned: Frequency, reach: Reach, now: Millis) -> Fraction {
  scale(weather.arriving(station, now), edge_taper(station.distance(tuned), reach))
}

// In 256ths.
const progress_through_frame = ramp()

fn ramp() -> [u8; frame_size] {
  var steps = [u8(0); frame_size]
  for n in 0..frame_size { steps[n] = u8(n * 256 / frame_size) }
  steps
}

// `carrier` has its size at each end of the frame. It slides between them, since steps would buzz.
inline fn add_carrier(
  program: [i16; frame_size],
  carrier: (Fraction, Fraction),
  phase: u32,
  step: u32,
  edit signal: Pair<Frame>,
) {
  claim never panics

  for n in 0..frame_size {
    progress = i32(progress_through_frame[n])
    size = (carrier.0 * (256 - progress) + carrier.1 * progress) >> 8

    // A full-scale sample moves the carrier by seven eighths, so it never quite vanishes.
    amplitude = ((one + ((i32(program[n]) * 7) >> 4)) * size) >> 14
    prove 0 <= size <= one
    prove 0 <= amplitude < 2 * one
    angle = phase +% step *% u32(n)

    // The aerial overloads if dozens of strong stations are piled on one spot.
    real = signal.real[n] + ((amplitude * cosine(angle)) >> 14)
    imaginary = signal.imaginary[n] + ((amplitude * sine(angle)) >> 14)
    signal.real[n] = real.clamp(-max_voltage, max_voltage)
    signal.imaginary[n] = imaginary.clamp(-max_voltage, max_voltage)
  }
}

// A high-pass filter at 120 Hz, which takes out the carrier and leaves what it carries.
inline fn Receiver.remove_bias(edit self, edit audio: Frame) {
  proved require every sample in audio { sample >= 0 }
  claim never panics

  var bias = @bias
  for edit sample in audio {
    invariant 0 <= bias >> 6 <= max_voltage

    sample -= bias >> 6
    bias += sample
  }

  @bias = bias
}
