// The units that the whole package shares.

pub const sample_rate = 48_000

// The radio works a millisecond at a time, and that much sound is called a frame.
pub const frame_size = sample_rate / 1000

// Milliseconds on the broadcast clock, which has the range of a Duration: about 36,000 years.
pub type Millis = Int where 0 <= it <= last_millisecond
pub const last_millisecond = (1 << 60) / 1000
