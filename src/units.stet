// The units that the whole package shares.

pub const sample_rate = 48_000

// The radio works a millisecond at a time, and that much sound is called a frame.
pub const frame_size = sample_rate / 1000

// The claims about time all count in frames, so they'd miss a frame that wasn't a whole
// millisecond.
claim frame_size * 1000 == sample_rate

// Milliseconds on the broadcast clock. It has twice the range of a Duration, so that it can run for
// 36,000 years from any time that it's set to.
pub type Millis = Int where 0 <= it <= last_millisecond
pub const last_millisecond = (1 << 61) / 1000

// How long a program lasts, in milliseconds.
pub type ProgramLength = Millis where it > 0

// A time that the broadcast clock can be set to.
pub type ClockTime = Duration where it >= 0s

// A place on the dial, in hertz. The range is that of the radio spectrum, which ends at 300 GHz.
pub type Frequency = Int where 0 <= it <= 300_000_000_000

pub type Percent = Int where 0 <= it <= 100

// How far along the dial a station can be heard, in hertz. Past ten megahertz, the oscillators'
// 32-bit phases would be too coarse.
pub type Reach = Int where 1 <= it <= 10_000_000
