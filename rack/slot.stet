// What the driver knows of one bay and its drive.

import ../bays { bay_count }
import ../config { Config }
import ../drift { Drift, allowed_slack }
import ../event { Fault }
import ../headroom { Curve }
import ../profile { Measurement, Profile }
import ../shelf { DriveId, Milliamps }

pub type State =
  | empty
  | off
  // An unknown drive is spinning up.
  | measuring(Measurement)
  // A known drive is spinning up, and is predicted to follow this profile.
  | spinning(Profile)
  | running
  | failed(Fault)

pub data Slot {
  drive: DriveId?,
  state: State,
  profile: Profile? = none,
  // The profile that it lost, until it has a new one.
  former: Profile? = none,
  // Whether it has failed since it last had a profile.
  has_failed: Bool = false,
  // Whether it has lost speed since it was last stopped or retried.
  has_lost_speed: Bool = false,
  started_at: Size = 0,
  // Puts the starts of one tick in order.
  start_number: Size = 0,
  // How many ticks its latest spin-up took, or has taken so far.
  age: Size = 0,
}

pub type Slots = [Slot; bay_count]

internal fn Slot.new(drive: DriveId?) -> Slot {
  Slot { drive, state: if drive is none { :empty } else { :off } }
}

pub fn Slot.is_starting(self) -> Bool {
  claim result == (@state is not :empty | :off | :running | :failed(_))

  @state is :measuring(_) | :spinning(_)
}

pub fn Slot.has_power(self) -> Bool {
  claim result == (@state is not :empty | :off | :failed(_))

  @is_starting() or @state is :running
}

// The most that the drive is taken to draw while it has no profile.
pub fn Slot.worst_case(self, config: Config) -> Milliamps {
  former = @former else return config.unknown_current
  if @has_failed { max(former.peak(), config.unknown_current) } else { former.peak() }
}

// What the drive should draw once it's running, if there's a profile to go by.
pub fn Slot.expected_running(self) -> Milliamps? {
  if @has_failed { none } else { @profile?.running else @former?.running }
}

internal fn Slot.curve(self, drift: Drift) -> Curve? {
  @profile.map(profile => Curve.of(profile, drift))
}

internal fn Slot.forget_profile(edit self) {
  if @profile.take() is some(profile) { @former = profile }
}

// A known drive that's late could do anything next.
pub fn Slot.is_unpredictable(self, drift: Drift) -> Bool {
  claim result == (@state is :measuring(_) or is_late_at(self, @age, drift))

  @state is :measuring(_) or (@state is :spinning(profile) and @age >= profile.due_age(drift))
}

pub fn Slot.has_just_become_late(self, drift: Drift) -> Bool {
  claim result == (is_late_at(self, @age, drift) and not is_late_at(self, @age - 1, drift))

  @state is :spinning(profile) and @age == profile.due_age(drift)
}

// Whether this is a known drive's spin-up, and the allowance would have it over by that age.
internal spec fn is_late_at(slot: Slot, age: Int, drift: Drift) -> Bool {
  slot.state is :spinning(profile) and age - allowed_slack(age, drift) >= profile.samples.size
}
