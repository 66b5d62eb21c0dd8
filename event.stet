import ./bays { Bay, Bays }

// Why a drive's power was cut.
pub table Fault | description: Str {
  no_speed      | "didn't reach speed"
  unsteady      | "kept losing speed"
  overload      | "overloaded the supply by itself"
}

// Something that happened during a tick.
pub type Event =
  // A drive was put in, taken out or replaced.
  | changed(Bay)
  | started(Bay)
  | at_speed(Bay)
  // A known drive isn't at speed, though it has had all the time that `drift_percent` allows.
  | late(Bay)
  // The drive has a new profile.
  | learned(Bay)
  // It was running, and is no longer at speed, so its power was cut. It will be started again if
  // it's wanted.
  | lost_speed(Bay)
  // Its power was cut to protect the supply. It will be started again.
  | postponed(Bay)
  // Its power was cut, and stays off until it's retried or replaced.
  | failed(Bay, Fault)
  | stopped(Bay)
  // The supply can't start this drive on top of what's running. It starts if the load falls.
  | no_room(Bay)
  // All of this group is at speed. That answers every request that was waiting for it.
  | served(Bays)
  // The group's requests are dropped, because the second set of bays are empty or have failed.
  | refused(Bays, Bays)

// The events that answer requests.
pub spec fn answers(events: [Event]) -> [Event] {
  events.filter(event => event is :served(_) | :refused(_, _))
}
