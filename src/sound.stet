// Samples that a station can play on a loop, just as they are. For a playlist, a Recording gives a
// Sound a title and evens it out.
import ./units { frame_size }

// Mono samples, at 48 kHz. Copies share their samples, so many programs can use one sound.
pub type Sound { pub readonly samples: Frozen<List<i16>> } where samples.size > 0

pub data EmptySound {}

EmptySound is Shown {
  fn text(self) -> Text { "a sound needs at least one sample" }
}

pub fn Sound.new(take samples: List<i16>) -> Sound fails EmptySound {
  claim fails == (old samples).is_empty()
  claim if succeeds { result.samples.value == old samples }

  if samples.is_empty() { fail EmptySound {} }
  Sound { samples: Frozen.of(samples) }
}

// Makes one sound, by copying the sounds end to end.
pub fn Sound.join(sounds: [Sound]) -> Sound fails EmptySound {
  claim fails == sounds.is_empty()
  claim if succeeds {
    result.samples.value == sounds.flat_map(sound => sound.samples.value)
  }

  var samples = List<i16>()
  total = sounds.sum(sound => i128(sound.samples.size))
  samples.reserve(Size.of(total) else out_of_memory())
  for sound in sounds { samples.extend(sound.samples.value) }
  Sound.new(samples)
}

// How long it takes to play once, rounded down to a microsecond.
pub fn Sound.duration(self) -> Duration { 1us * (@samples.size * 1000 / frame_size) }

// Where a player is after it has played `played` samples one by one, rewinding at each end.
internal spec fn playhead(size: Int, played: Int) -> Int {
  if played <= 0 { return 0 }
  next = playhead(size, played - 1) + 1
  if next == size { 0 } else { next }
}

proof fn playhead_is_remainder(size: Int, played: Int) {
  require size > 0, played >= 0
  claim playhead(size, played) == played % size

  if played > 0 { playhead_is_remainder(size, played - 1) }
}

// Whether `heard` is what such a player plays next.
internal spec fn Sound.continues_with(self, played: Int, heard: [i16]) -> Bool {
  every i in 0..heard.size {
    @samples.get(playhead(@samples.size, played + i)) == heard[i]
  }
}

// Fills `out` with what follows the first `played` samples of the endless loop.
internal fn Sound.play(self, played: Int, edit out: [i16]) {
  require played >= 0
  claim @continues_with(played, out)

  var at = played % @samples.size
  proof playhead_is_remainder(@samples.size, played)
  if out.size <= @samples.size - at {
    out.copy_from(@samples[at..at + out.size])
    return
  }

  for i in 0..out.size {
    invariant 0 <= at < @samples.size and at == playhead(@samples.size, played + i)

    out[i] = @samples[at]
    at = if at + 1 == @samples.size { 0 } else { at + 1 }
  }
}
