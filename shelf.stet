// The hardware that the driver needs: a power switch for each bay, and one current sensor.

pub module

import ./bays { Bay }

pub type Milliamps = u32

// Tells one drive from another.
pub type DriveId = u64

pub port Shelf {
  // Which drive is in the bay, if any. It has to answer while the bay has no power. One missed
  // answer cuts the drive and wipes its profile, so filter a signal that glitches.
  drive_in(bay: Bay) readonly -> DriveId?

  // Whether the bay has power and its drive is at speed. Each tick asks this of every powered bay.
  // One false answer cuts a running drive, so filter a signal that glitches.
  is_at_speed(bay: Bay) readonly -> Bool

  // All that the supply is delivering at this instant, or none if the sensor can't be read.
  read_current() readonly -> Milliamps?

  power_on(bay: Bay)
  power_off(bay: Bay)
}
