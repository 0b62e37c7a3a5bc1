// A make-believe old radio, whose stations keep broadcasting while nobody listens.

pub module

import ./src/band
import ./src/radio
import ./src/schedule
import ./src/sound
import ./src/units

pub const sample_rate = units.sample_rate

pub type Sound = sound.Sound
pub type EmptySound = sound.EmptySound
pub type Program = schedule.Program
pub type Schedule = schedule.Schedule
pub type BadSchedule = schedule.BadSchedule
pub type Station = band.Station
pub type Frequency = units.Frequency

pub type Radio = radio.Radio
pub type Settings = radio.Settings
pub type BadSetup = radio.BadSetup
pub type ClockTime = radio.ClockTime
pub type Percent = units.Percent
pub type Reach = units.Reach
