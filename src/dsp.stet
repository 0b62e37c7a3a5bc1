// Integer building blocks for the receiver. None has a table or a branch, so a loop over a frame
// that uses them becomes vector code.
import ./units { frame_size }

// The number that stands for 1.0, which is also the size of the strongest carrier.
internal const one = 1 << 14

// There's room at the detector for 40 of the strongest stations at their peaks.
internal const max_voltage = 1 << 21

internal type Fraction = i32 where 0 <= it <= one
internal type Voltage = i32 where -max_voltage <= it <= max_voltage
internal type Frame = [Voltage; frame_size]

internal fn scale(a: Fraction, b: Fraction) -> Fraction { (a * b) >> 14 }

inline fn abs(x: i32) -> i32 { i32(x.abs()) }

// A phase is a u32 in which 2^32 is a full turn, so it's meant to wrap.
internal const quarter_turn: u32 = 1 << 30

// The result is within 4 of the true value times `one`. Its type has the looser range that's clear
// from the arithmetic.
internal type Sine = i32 where -2 * one <= it <= 2 * one

// Folds the phase into a triangle wave, and rounds that off with a polynomial of degree five.
internal inline fn cosine(phase: u32) -> Sine {
  claim never panics

  triangle = one - abs(i32.wrap(phase) >> 16)
  square = (abs(triangle) * abs(triangle)) >> 14
  prove -one <= triangle <= one and 0 <= square <= one
  (triangle * (25_727 - ((square * (10_520 - ((square * 1177) >> 14))) >> 14))) >> 14
}

internal inline fn sine(phase: u32) -> Sine { cosine(phase -% quarter_turn) }

internal type Magnitude = i32 where 0 <= it <= 16 * max_voltage

// The length of (x, y), times 1.647. Each step of this CORDIC turns the point nearer to the x axis.
internal inline fn magnitude(x: Voltage, y: Voltage) -> Magnitude {
  claim result >= max(x, -x)

  var (along, across) = (abs(x) + abs(y), abs(abs(x) - abs(y)))
  (along, across) = (along + (across >> 1), abs(across - (along >> 1)))
  (along, across) = (along + (across >> 2), abs(across - (along >> 2)))
  (along, across) = (along + (across >> 3), abs(across - (along >> 3)))
  (along, across) = (along + (across >> 4), abs(across - (along >> 4)))
  (along, across) = (along + (across >> 5), abs(across - (along >> 5)))
  along + (across >> 6)
}

const history_size = 8

// A bell-shaped filter, with the weights 1 8 28 56 70 56 28 8 1. It passes 71% at 4.5 kHz, 6% at
// 12 kHz and 0.05% at 18 kHz. Having no feedback, it can't ring or run away.
internal type LowPass { history: [Voltage; history_size] = [0; history_size] }

internal fn LowPass.new() -> LowPass { LowPass {} }

internal inline fn LowPass.apply(edit self, edit frame: Frame) {
  var x: [Voltage; history_size + frame_size] = [0; history_size + frame_size]
  x[..history_size].copy_from(@history)
  x[history_size..].copy_from(frame)
  @history.copy_from(frame[frame_size - history_size..])

  for n in 0..frame_size {
    outer = x[n] + x[n + 8] + 8 * (x[n + 1] + x[n + 7])
    inner = 28 * (x[n + 2] + x[n + 6] + 2 * (x[n + 3] + x[n + 5])) + 70 * x[n + 4]
    frame[n] = (outer + inner) >> 8
  }
}
