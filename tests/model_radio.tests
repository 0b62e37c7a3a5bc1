// A slow and obvious radio to compare the real one with. It works in floats, a sample at a time,
// and every station really plays all the time. It has no static or whistle.
import math { tau }
import radio_dial { ClockTime, Radio, Settings }
import ./helpers/listening { listen, no_effects }
import ./helpers/stations { crowded_band, noise }

// It's on the air for the first `on_air` samples of every `period`.
data ModelStation {
  frequency: Int,
  strength: F64,
  fading: F64 = 0.0,
  tape: List<i16>,
  on_air: Int,
  period: Int,
  playhead: Int = 0,
  time: Int = 0,
  angle: F64 = 0.0,
}

fn hash(n: u32) -> u32 {
  var x = n
  x = (x ^ (x >> 16)) *% 0x7feb_352d
  x = (x ^ (x >> 15)) *% 0x846c_a68b
  x ^ (x >> 16)
}

// Between 0 and 1. Its phase is in 2^32ths of a turn, and its period in milliseconds.
fn wave(phase: u32, period: Int, now: Int) -> F64 {
  turn = 1 << 32
  turned = (phase + (now % turn) * ((turn - 1) / period)) % turn
  (1.0 + (tau * F64(turned) / F64(turn)).cos()) / 2.0
}

// The share of its signal that the weather lets through in the millisecond `now`.
fn ModelStation.gets_through(self, now: Int) -> F64 {
  seed = hash(u32(@frequency))
  slow = wave(seed, 13_000 + Int(seed) % 8192, now)
  quick = wave(hash(seed), 4000 + Int(seed >> 21), now)
  1.0 - @fading * quick * (1.0 + slow) / 2.0
}

// Returns the size of its modulated carrier for one sample.
fn ModelStation.transmit(edit self) -> F64 {
  quarter_seconds_from_silence = F64(min(@time, @on_air - @time)) / 12_000.0
  power = if @on_air == @period { 1.0 } else { quarter_seconds_from_silence.clamp(0.0, 1.0) }
  sample = F64(@tape[@playhead]) / 32_768.0

  @playhead += 1
  if @playhead == @tape.size { @playhead = 0 }
  @time += 1
  if @time == @period { (@time, @playhead) = (0, 0) }
  power * @strength * (1.0 + 0.875 * sample)
}

const weights = [1.0, 8.0, 28.0, 56.0, 70.0, 56.0, 28.0, 8.0, 1.0]

fn low_pass(edit recent: [F64; 9], sample: F64) -> F64 {
  recent.rotate_left(1)
  recent[8] = sample
  var total = 0.0
  for i in 0..9 { total += weights[i] * recent[i] / 256.0 }
  total
}

// With this reach, the real oscillators' steps are exact, so the two radios can't drift apart.
const reach = 49_152

// The reach stands for 18 kHz, so in this many samples a carrier turns once for each hertz.
const cycle = reach * 48_000 / 18_000

data ModelRadio {
  stations: List<ModelStation>,
  now: Int = 0,
  real: [F64; 9] = [0.0; 9],
  imaginary: [F64; 9] = [0.0; 9],
  audio: [F64; 9] = [0.0; 9],
  bias: F64 = 0.0,
  carrier: F64 = 0.0,
  held: F64 = 0.0,
  last_tuned: Int? = none,
  thump: F64 = 0.0,
  damping: F64 = 0.0,
}

// Switches on at the millisecond `now`, when its stations have been playing ever since zero.
fn ModelRadio.new(take stations: List<ModelStation>, now: Int) -> ModelRadio {
  played = now * 48
  for edit station in stations {
    station.time = played % station.period
    station.playhead = station.time % station.tape.size
    station.angle = tau * F64(station.frequency * (played % cycle) % cycle) / F64(cycle)
  }

  ModelRadio { stations, now }
}

fn ModelRadio.envelope(edit self, tuned: Int) -> F64 {
  var (real, imaginary) = (0.0, 0.0)
  for edit station in @stations {
    offset = F64(station.frequency - tuned) / F64(reach)
    arriving = station.transmit() * station.gets_through(@now)
    size = arriving * (4.0 * (1.0 - offset.abs())).clamp(0.0, 1.0)
    real += size * station.angle.cos()
    imaginary += size * station.angle.sin()
    station.angle += tau * offset * 18_000.0 / 48_000.0
  }

  low_pass(edit @real, real).hypot(low_pass(edit @imaginary, imaginary))
}

// How far its carrier is taken to swing, between being tuned in and being tuned to `tuned`.
fn ModelStation.swing(self, tuned: Int) -> F64 {
  distance = min(F64((tuned - @frequency).abs()) / F64(reach), 1.0)
  size = 1.0 - (1.0 - distance.powi(2)).powi(5) + distance / 2.0
  if tuned < @frequency { -size } else { size }
}

// A millisecond of sound, in which 1.0 is full scale. It's softened if the tuning has moved fast.
fn ModelRadio.play(edit self, tuned: Int) -> List<F64> {
  @thump *= (63.0 / 64.0).powi(48)
  for station in @stations {
    if station.time < station.on_air {
      change = station.swing(tuned) - station.swing(@last_tuned else tuned)
      @thump += change.abs() * station.strength * station.gets_through(@now)
    }
  }

  @last_tuned = tuned
  heard = @receive(tuned)
  before = @damping
  @damping = max(0.875 * before, 10.0 * (@thump / max(@held, 0.1) - 0.0625))
  List.filled_by(48, n => {
    progress = min(F64(n + 1) / 8.0, 1.0).powi(2)
    heard[n] / (1.0 + before * (1.0 - progress) + @damping * progress)
  })
}

fn ModelRadio.receive(edit self, tuned: Int) -> List<F64> {
  var heard = List<F64>(), mean = 0.0
  for _ in 0..48 {
    envelope = @envelope(tuned)
    mean += envelope / 48.0
    heard.push(low_pass(edit @audio, envelope - @bias))
    @bias += (envelope - @bias) / 64.0
  }

  @now += 1
  @carrier = max(@carrier + (mean - @carrier) / 16.0, mean * 0.75)
  @held = max(@held * 255.0 / 256.0, @carrier)
  heard.map(sample => (sample / max(@held, 0.1)).clamp(-1.0, 1.0))
}

// The same stations as `crowded_band`.
fn model_band() -> List<ModelStation> {
  [
    ModelStation {
      frequency: 540_000,
      strength: 1.0,
      tape: noise(1009).samples.value,
      on_air: 1009,
      period: 1009,
    },
    ModelStation {
      frequency: 565_000,
      strength: 0.4,
      tape: noise(31).samples.value,
      on_air: 31,
      period: 31,
    },
    ModelStation {
      frequency: 620_000,
      strength: 1.0,
      tape: noise(4999).samples.value,
      on_air: 560 * 48,
      period: 700 * 48,
    },
    ModelStation {
      frequency: 670_000,
      strength: 1.0,
      fading: 0.8,
      tape: noise(2003).samples.value,
      on_air: 2003,
      period: 2003,
    },
  ]
}

type Place = Int where 530 <= it <= 680
type Pause = Int where 1 <= it <= 300
type Moves = List<(Place, Pause)> where it.size <= 6

fn expect_both_radios_agree(start: ClockTime, moves: Moves) {
  settings = Settings { ..no_effects, reach, tuning_help: 75 }
  var radio = Radio(crowded_band(), settings), model = ModelRadio(model_band(), start.ms())
  radio.set_clock(start)

  var volume = 0
  for (kilohertz, pause) in moves + [(620, 200), (545, 200), (668, 200)] {
    radio.turn_to(1000 * kilohertz)
    for _ in 0..pause {
      heard = listen(edit radio, 1ms)
      expected = model.play(radio.tuned())

      // The radio's volume comes up over its first tenth of a second.
      volume = min(volume + 1, 100)
      scale = 32_767.0 * F64(volume) / 100.0
      for n in 0..48 { expect (F64(heard[n]) - scale * expected[n]).abs() < 150.0 }
    }
  }
}

test "the radio agrees with a model whose stations all play all the time" (
  start: ClockTime,
  moves: Moves,
) {
  set_time_limit(120s)
  expect_both_radios_agree(start, moves)
}

test "the two still agree as a count of samples or milliseconds outgrows 32 bits" {
  count = each(1 << 31, 1 << 32, 1 << 40) / each(1, 48)
  expect_both_radios_agree(1ms * count - each(300ms, 500ms), [])
}
