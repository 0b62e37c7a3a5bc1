// A make-believe old radio, whose stations keep broadcasting while nobody listens.

pub module

import ./src/band
import ./src/listing
import ./src/playlist
import ./src/radio
import ./src/recording
import ./src/schedule
import ./src/sound
import ./src/units
import ./src/wav

// A panic would stop the radio in front of a listener, so every index and sum has to be proved.
must only panic explicitly

pub const sample_rate = units.sample_rate

pub type Sound = sound.Sound
pub type EmptySound = sound.EmptySound
pub type Recording = recording.Recording
pub type Playlist = playlist.Playlist
pub type EmptyPlaylist = playlist.EmptyPlaylist
pub type Program = listing.Program
pub type Listing = listing.Listing
pub type Content = listing.Content
pub type Schedule = schedule.Schedule
pub type BadSchedule = listing.BadSchedule
pub type PlaylistNameClash = listing.PlaylistNameClash
pub type Playing = schedule.Playing
pub type Upcoming = schedule.Upcoming
pub type Station = band.Station
pub type Frequency = units.Frequency

pub type Radio = radio.Radio
pub type Preset = radio.Preset
pub type Settings = radio.Settings
pub type BadSetup = radio.BadSetup
pub type ClockTime = units.ClockTime
pub type Percent = units.Percent
pub type Reach = units.Reach

pub type BadWav = wav.BadWav
pub type TooLongForWav = wav.TooLongForWav

// Reads a WAV file of any sample rate and number of channels.
pub fn read_wav(file: [u8]) -> Sound fails BadWav {
  claim terminates

  wav.read(file)
}

// Makes a WAV file of blocks that the radio has returned.
pub fn write_wav(samples: [i16]) -> List<u8> fails TooLongForWav { wav.write(samples) }
