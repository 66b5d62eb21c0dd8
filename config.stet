import ./drift { Drift }
import ./shelf { Milliamps }

pub type Timeout = u16 where it > 0

// Time is counted in ticks. The defaults suit 3.5-inch disks on a 12 V rail, at four ticks a
// second.
pub data Config {
  // The most that the supply can deliver.
  limit: Milliamps,
  // Starts are planned to stay this far under the limit, to allow for noise and for busy drives. It
  // has to be well above the sensor's noise.
  margin: Milliamps = 250,
  // The most that a new or failed drive may draw. Take it from the hungriest drive's label.
  unknown_current: Milliamps = 3_000,
  // A drive that isn't at speed after this many ticks loses its power.
  timeout_ticks: Timeout = 120,
  // A drive with no profile stays off this long after its power is cut, so that it's measured from
  // rest. Allow for the drive that coasts the longest.
  rest_ticks: u16 = 80,
  // How many drives may start ahead of a waiting group, apart from those that earlier groups need.
  max_overtakes: Size = 8,
  // How far a known drive may run ahead of its profile or behind it, from 0 to 50.
  drift_percent: Drift = 10,
}

// The most that the predicted total may be.
pub fn Config.budget(self) -> Int {
  claim result <= @limit

  Int(@limit) - @margin
}
