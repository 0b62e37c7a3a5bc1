// Rules that compare two radios. Nothing calls these functions, which are here to be proved.
part of radio

// If staff lower the limit, no later sample is louder than it would have been.
fn lowering_the_limit_is_never_louder(radio: Radio, limit: Percent, count: Size) -> Bool {
  require limit <= radio.settings.volume_limit
  claim result

  var usual = copy radio, lowered = copy radio
  lowered.set_volume_limit(limit)
  for _ in 0..count {
    invariant identical(lowered, Radio {
      ..usual,
      settings: Settings { ..radio.settings, volume_limit: limit },
    })

    if lowered.next_sample().abs() > usual.next_sample().abs() { return false }
  }

  true
}
