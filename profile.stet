// What a drive draws as it spins up, and how that's learned from the shared sensor.

import ./drift { Drift, age_to_reach }
import ./shelf { Milliamps }

// `samples` has one reading for each tick from power-on until the drive is at speed. From then on
// it draws `running`.
pub data Profile { samples: List<Milliamps>, running: Milliamps } where samples.size > 0

// What the drive drew when it had had power for `age` ticks.
pub fn Profile.measured(self, age: Int) -> Milliamps {
  claim if 1 <= age <= @samples.size { result == @samples[age - 1] }
  claim if age > @samples.size { result == @running }

  if age <= 0 { 0 } else if age <= @samples.size { @samples[age - 1] } else { @running }
}

// What's set aside for the drive at that age. Each sample is held for one more tick, so that the
// sensor gets to see a drive's current fall before another drive is given the difference.
pub fn Profile.reserved(self, age: Int) -> Milliamps {
  require age >= 0
  claim result >= @measured(age) and result >= @measured(age - 1)

  max(@measured(age - 1), @measured(age))
}

// The most that the drive drew at any age from `first` through `last`.
pub fn Profile.highest(self, first: Int, last: Int) -> Milliamps {
  require first <= last
  claim every age in first..=last { result >= @measured(age) }
  claim any age in first..=last { result == @measured(age) }

  var highest = @measured(last)
  for age in first..last { highest = max(highest, @measured(age)) }
  highest
}

// The age by which a drive within the allowance is at speed.
pub fn Profile.due_age(self, drift: Drift) -> Int { age_to_reach(@samples.size, drift) }

// The age from which only `running` is reserved.
pub fn Profile.settled_age(self) -> Int { @samples.size + 2 }

pub fn Profile.peak(self) -> Milliamps {
  claim result >= @running and every sample in @samples { result >= sample }

  var highest = @running
  for sample in @samples { highest = max(highest, sample) }
  highest
}

// A profile in the making. All that the sensor reads above `baseline` is put down to the one drive
// that's spinning up.
pub type Measurement {
  baseline: Milliamps,
  samples: List<Milliamps> = [],
  has_gap: Bool = false,
  ticks_at_speed: Size = 0,
}

pub fn Measurement.new(baseline: Milliamps) -> Measurement { Measurement { baseline } }

// `reading` is none if this tick's can't be put down to the drive.
pub fn Measurement.record(edit self, reading: Milliamps?, is_at_speed: Bool) {
  if reading is some(total) {
    @samples.push(total.saturating_sub(@baseline))
  } else {
    @has_gap = true
  }

  @ticks_at_speed = if is_at_speed { @ticks_at_speed + 1 } else { 0 }
}

// The running current is read a tick after the drive reaches speed, once its motor has eased off.
pub fn Measurement.is_finished(self) -> Bool { @ticks_at_speed >= 2 }

// Returns none if a reading was missed, since the peak may have been that one. It also does if the
// drive seems to run on nothing, since then the other load fell and hid part of its current.
pub fn Measurement.profile(self) -> Profile? {
  require @is_finished()

  last = @samples.size - 1
  if @has_gap or @samples[last] == 0 { return none }
  Profile { samples: @samples[..last], running: @samples[last] }
}
