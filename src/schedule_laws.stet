// A rule about a whole airing. Nothing calls this function, which is here to be proved.
part of schedule

// If a program lasts as long as its playlist, then in any round, each millisecond of each recording
// has its time in the airing, and is sent unfaded.
pub proof fn airtime_plays_every_recording_whole(
  slot: Slot,
  listing: Listing,
  series: Series,
  round: Int,
  at: Size,
  elapsed: Size,
  sent: [i16],
) {
  require slot.is_for(listing), identical(slot.source, :series(series))
  require series.length() == slot.length
  require listing.lasts == series.playlist().airtime(), listing.lasts <= 24h
  require at < series.playlist().recordings.size
  require elapsed < series.playlist().recordings[at].length()

  spec recording = series.playlist().recordings[at]
  spec opening = series.rotation.opening(round, series.airing)
  spec time = series.playlist().time_until(opening, at) + elapsed

  claim 0 <= time < slot.length and series.player(round, time) == (at, elapsed)
  claim if series.continues_with(round, time, sent) {
    every i in 0..sent.size { sent[i] == recording.sample(elapsed * frame_size + i) }
  }

  playlist.pass_has_every_recording(series.playlist(), opening, at, elapsed)
}
