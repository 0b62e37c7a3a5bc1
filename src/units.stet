// The units that the whole package shares.

pub const sample_rate = 48_000

// The radio works a millisecond at a time, and that much sound is called a frame.
pub const frame_size = sample_rate / 1000
