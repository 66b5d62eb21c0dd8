import ../simulator { SimulatedDrive, SimulatedShelf }

const quick_profile = Profile { samples: [150, 2_000, 2_000, 1_200, 400], running: 400 }

fn quick(id: DriveId) -> SimulatedDrive {
  SimulatedDrive { id, wake_ticks: 1, peak_ticks: 2, taper_ticks: 2 }
}

// A rack on a shelf that has three quick drives, and fans that draw 500 mA.
type Rig { shelf: SimulatedShelf, rack: Rack }

fn Rig.new(limit: Milliamps = 20_000, learned: [Learned] = []) -> Rig {
  var shelf = SimulatedShelf.new(other_load: 500)
  for bay in 0..3 { shelf.insert(bay, quick(u64(bay))) }
  rack = with Shelf = edit shelf {
    Rack.new(
      Config { limit, margin: 0, timeout_ticks: 10, rest_ticks: 0, drift_percent: 0 },
      learned,
    )
  }

  var rig = Rig { shelf, rack }
  _ = rig.run(1)
  rig
}

fn Rig.with_known_drives(limit: Milliamps = 20_000) -> Rig {
  Rig.new(limit, List.filled_by(3, bay => Learned { bay, drive: u64(bay), profile: quick_profile }))
}

fn Rig.run(edit self, ticks: Size) -> List<Event> {
  var events = List<Event>()
  for _ in 0..ticks {
    @shelf.advance()
    with Shelf = edit @shelf { @rack.observe(edit events) }
  }

  events
}

fn Rig.start(edit self, bay: Bay) -> Bool {
  if not @rack.can_start(bay) { return false }
  with Shelf = edit @shelf { @rack.start(bay) }
  true
}

fn Rig.stop(edit self, bay: Bay) -> Bool {
  with Shelf = edit @shelf { @rack.try_stop(bay) }
}

test "unknown drives are measured one at a time, each above what's already running" {
  var rig = Rig.new()
  expect rig.start(0) and not rig.start(1)
  expect rig.run(6) == [:at_speed(0), :learned(0)]
  expect not rig.start(1)  // It needs a quiet tick for its baseline.
  _ = rig.run(1)
  expect rig.start(1)
  expect not rig.stop(0)
  expect rig.run(6) == [:at_speed(1), :learned(1)]
  expect rig.rack.slots[0].profile == quick_profile and rig.rack.slots[1].profile == quick_profile
  expect rig.stop(0) and rig.shelf.powered == Bays.of([1])
}

test "an unknown drive needs room for the worst case, and an empty bay never starts" {
  var tight = Rig.new(limit: 3_499), enough = Rig.new(limit: 3_500)
  expect not tight.start(0)
  expect not enough.start(9) and enough.start(0)
}

test "a stuck drive loses power at the timeout, and stays off until its fault is cleared" {
  var rig = Rig.new()
  rig.shelf.insert(0, SimulatedDrive { ..quick(0), is_stuck: true })
  expect rig.start(0)
  expect rig.run(9) == [] and rig.shelf.powered.has(0)
  expect rig.run(1) == [:failed(0, :no_speed)] and rig.shelf.powered.is_empty()
  _ = rig.run(5)
  expect not rig.start(0)
  rig.rack.clear_fault(0)
  expect rig.start(0)
}

test "a drive that reaches speed on the last tick keeps its power" {
  var rig = Rig.new()
  rig.shelf.insert(0, SimulatedDrive { ..quick(0), peak_ticks: 7 })
  expect rig.start(0)
  expect rig.run(11) == [:at_speed(0), :learned(0)]
}

test "a drive that's swapped into a live bay is switched off, and is unknown" {
  var rig = Rig.new()
  expect rig.start(0)
  _ = rig.run(7)
  rig.shelf.insert(0, quick(99))
  expect rig.run(1) == [:changed(0)]
  expect rig.shelf.powered.is_empty() and rig.rack.slots[0].profile is none
}

test "nothing is learned if another drive is pulled, or the sensor fails, during a measurement" {
  var rig = Rig.new()
  expect rig.start(2)
  _ = rig.run(7)
  expect rig.start(1)
  if each(true, false) { rig.shelf.remove(2) } else { rig.shelf.is_sensor_broken = true }
  _ = rig.run(1)
  rig.shelf.is_sensor_broken = false
  expect rig.run(5) == [:at_speed(1)] and rig.rack.slots[1].profile is none
}

test "a new rack leaves running drives on, and switches off one that's partway up" {
  var rig = Rig.new()
  expect rig.start(0)
  _ = rig.run(7)
  expect rig.start(1)
  rack = with Shelf = edit rig.shelf { Rack.new(rig.rack.config) }
  expect rig.shelf.powered == Bays.of([0])
  expect rack.bays_where(slot => slot.has_power()) == Bays.of([0])
}

test "known drives start together if their peaks fit, to the milliamp" {
  var tight = Rig.with_known_drives(limit: 4_499), enough = Rig.with_known_drives(limit: 4_500)
  expect tight.start(0) and not tight.start(1)
  expect enough.start(0) and enough.start(1) and not enough.start(2)
  expect enough.run(5) == [:at_speed(0), :at_speed(1)]
  expect enough.shelf.highest_current == 4_500 and enough.rack.prediction.base == 1_300
}

test "a drive wakes while the one before it is tapering off" {
  var rig = Rig.with_known_drives(limit: 3_700)
  expect rig.start(0)
  _ = rig.run(2)
  expect not rig.start(1)
  _ = rig.run(1)
  expect rig.start(1)
}

test "a quick drive's running current has to fit under a slow drive's late peak" {
  late_peak = Profile { samples: List.filled(8, u32(0)) + [2_500], running: 0 }
  var rig = Rig.new(3_399, [
    Learned { bay: 0, drive: 0, profile: late_peak },
    Learned { bay: 1, drive: 1, profile: quick_profile },
  ])
  expect rig.rack.can_start(1)
  expect rig.start(0) and not rig.start(1)
}

test "a saved profile is dropped if its bay has another drive, which then overlaps with nothing" {
  kept = Learned { bay: 0, drive: 0, profile: quick_profile }
  var rig = Rig.new(learned: [kept, Learned { bay: 1, drive: 77, profile: quick_profile }])
  expect rig.rack.learned() == [kept]
  first = each(0, 1)
  expect rig.start(first) and not rig.start(1 - first)
  _ = rig.run(2)
  expect not rig.start(1 - first)
}

test "nothing starts without a reading, or while a drive is later than its profile" {
  var rig = Rig.with_known_drives()
  rig.shelf.insert(0, SimulatedDrive { ..quick(0), peak_ticks: 3 })
  expect rig.start(0)
  rig.shelf.is_sensor_broken = true
  _ = rig.run(1)
  expect not rig.start(1)
  rig.shelf.is_sensor_broken = false
  expect rig.run(4) == [] and not rig.start(1)
  expect rig.run(1) == [:at_speed(0)] and rig.start(1)
}

test "current that no profile explains counts against the next start" {
  var rig = Rig.with_known_drives(limit: 4_500)
  expect rig.start(0)
  rig.shelf.other_load += 1
  _ = rig.run(1)
  expect not rig.start(1)
}

test "a start that relied on a stuck drive easing off is undone before it overloads the supply" {
  var rig = Rig.with_known_drives(limit: 3_700)
  rig.shelf.insert(0, SimulatedDrive { ..quick(0), is_stuck: true })
  expect rig.start(0)
  _ = rig.run(3)
  expect rig.start(1)
  expect rig.run(7) == [:postponed(1), :failed(0, :no_speed)]
  expect rig.shelf.highest_current == 2_650
  expect rig.rack.slots[0].profile is none and rig.rack.slots[1].profile == quick_profile
}

test "a drive that overloads the supply alone is measured again, and then fails" {
  var rig = Rig.with_known_drives(limit: 4_000)
  rig.shelf.insert(0, SimulatedDrive { ..quick(0), peak: 5_000 })
  expect rig.start(0) and rig.run(3) == [:postponed(0)]
  expect rig.start(0) and rig.run(2) == [:failed(0, :overload)]
  expect rig.shelf.powered.is_empty()
}

test "a drive that has slowed down loses its profile, but its peak is remembered" {
  hungry = Profile { samples: [150, 5_000, 400], running: 400 }
  var rig = Rig.new(learned: [Learned { bay: 0, drive: 0, profile: hungry }])
  expect rig.start(0) and rig.run(5) == [:at_speed(0)]
  expect rig.rack.learned() == [] and rig.rack.slots[0].worst_case(rig.rack.config) == 5_000
}

test "current that no profile explains still counts while the sensor is down" {
  var rig = Rig.with_known_drives()
  expect rig.start(0)
  rig.shelf.other_load += 700
  _ = rig.run(1)
  rig.shelf.is_sensor_broken = true
  expect rig.run(3) == [] and rig.rack.prediction.base == 1_200
  expect rig.run(1) == [:at_speed(0)] and rig.rack.prediction.base == rig.shelf.current()
}

test "a start is undone in time though another drive reached speed while the sensor was down" {
  late_peak = Profile { samples: [150, 150, 150, 2_000, 2_000, 1_200, 400], running: 400 }
  var rig = Rig.new(3_700, [
    Learned { bay: 0, drive: 0, profile: quick_profile },
    Learned { bay: 1, drive: 1, profile: late_peak },
  ])
  rig.shelf.insert(1, SimulatedDrive { ..quick(1), wake_ticks: 3 })
  expect rig.start(0)
  _ = rig.run(3)
  expect rig.start(1)
  rig.shelf.other_load += 900
  expect rig.run(1) == []
  rig.shelf.is_sensor_broken = true
  events = rig.run(3)
  expect rig.shelf.highest_current <= 3_700
  expect events == [:at_speed(0), :postponed(1)]
}

test "a stuck drive doesn't hide that another draws more once it has reached speed" {
  gentle = Profile { samples: [150, 150, 150, 150], running: 400 }
  var rig = Rig.new(4_899, [
    Learned { bay: 0, drive: 0, profile: quick_profile },
    Learned { bay: 1, drive: 1, profile: gentle },
    Learned { bay: 2, drive: 2, profile: quick_profile },
  ])
  rig.shelf.insert(0, SimulatedDrive { ..quick(0), is_stuck: true })
  rig.shelf.insert(1, SimulatedDrive { id: 1, wake_ticks: 4, peak_ticks: 0, taper_ticks: 0 })
  expect rig.start(0) and rig.start(1)
  _ = rig.run(3)
  expect rig.start(2)
  events = rig.run(2)
  expect rig.shelf.highest_current <= 4_899
  expect events == [:at_speed(1), :postponed(2)]
}

test "undoing the start of a dead motor isn't taken to free the current in its profile" {
  flat = Profile { samples: List.filled(8, u32(1_000)), running: 400 }
  late_peak = Profile { samples: List.filled(4, u32(150)) + quick_profile.samples, running: 400 }
  var rig = Rig.new(4_000, [
    Learned { bay: 0, drive: 0, profile: quick_profile },
    Learned { bay: 1, drive: 1, profile: late_peak },
    Learned { bay: 2, drive: 2, profile: flat },
  ])
  rig.shelf.insert(0, SimulatedDrive { ..quick(0), is_stuck: true })
  rig.shelf.insert(1, SimulatedDrive { ..quick(1), wake_ticks: 5 })
  rig.shelf.insert(2, SimulatedDrive { ..quick(2), peak: 150, is_stuck: true })
  expect rig.start(0) and rig.start(1) and rig.start(2)
  events = rig.run(6)
  expect rig.shelf.highest_current <= 4_000
  expect events == [:postponed(2), :postponed(1)]
}

test "a drive that takes exactly a quarter longer keeps its profile" {
  shorter = Profile { samples: [150, 2_000, 2_000, 400], running: 400 }
  var rig = Rig.new(learned: [Learned { bay: 0, drive: 0, profile: shorter }])
  expect rig.start(0) and rig.run(5) == [:at_speed(0)]
  expect rig.rack.slots[0].profile == shorter
}

test "a drive needs room for its former peak, until its owner has it forgotten" {
  hungry = Profile { samples: [150, 5_000, 400], running: 400 }
  var rig = Rig.new(learned: [Learned { bay: 0, drive: 0, profile: hungry }])
  expect rig.start(0) and rig.run(5) == [:at_speed(0)] and rig.stop(0)
  rig.shelf.other_load = 15_001
  _ = rig.run(1)
  expect not rig.start(0)
  rig.rack.forget(0)
  expect rig.start(0)
}

test "an unknown drive isn't blamed for an overload that a live swap caused" {
  var rig = Rig.new(limit: 4_000)
  expect rig.start(0)
  _ = rig.run(7)
  expect rig.start(1)
  rig.shelf.insert(0, SimulatedDrive { ..quick(99), electronics: 4_000 })
  expect rig.run(2) == [:changed(0), :postponed(1)] and rig.start(1)
}

// Starts the drive, and once it's running has it start over by itself.
fn Rig.start_and_stall(edit self, bay: Bay) -> List<Event> {
  expect @start(bay)
  _ = @run(7)
  @shelf.insert(bay, quick(u64(bay)))
  @run(2)
}

test "a drive that loses speed is measured again, and fails if it happens twice" {
  var rig = Rig.with_known_drives()
  expect rig.start_and_stall(0) == [:lost_speed(0)]
  expect rig.shelf.powered.is_empty() and rig.rack.slots[0].profile is none
  expect rig.start_and_stall(0) == [:failed(0, :unsteady)] and not rig.start(0)

  rig.rack.clear_fault(0)
  expect rig.start_and_stall(0) == [:lost_speed(0)]
  expect rig.start(0) and rig.run(7) == [:at_speed(0), :learned(0)] and rig.stop(0)
  _ = rig.run(1)
  expect rig.start_and_stall(0) == [:lost_speed(0)]
}

test "nothing is learned if another drive loses speed during a measurement" {
  var rig = Rig.new()
  expect rig.start(2)
  _ = rig.run(7)
  expect rig.start(1)
  rig.shelf.insert(2, quick(2))
  expect rig.run(6) == [:lost_speed(2), :at_speed(1)]
}

test "an overload ends at the tick that reads it, though the latest starts draw little" {
  var rig = Rig.with_known_drives(limit: 6_500)
  for bay in 1..3 {
    rig.shelf.insert(bay, SimulatedDrive { ..quick(u64(bay)), peak: 150, is_stuck: true })
  }

  expect rig.start(0) and rig.start(1) and rig.start(2)
  _ = rig.run(1)
  rig.shelf.other_load = 4_600
  _ = rig.run(1)
  expect rig.shelf.highest_current == 6_900
  expect rig.shelf.current() <= 6_500
}
