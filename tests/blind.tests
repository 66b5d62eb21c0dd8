// Spin-ups that are under way while the sensor is down.

import random

import ../bays { Bays }
import ../spinup { Config, Drift, Event }
import ./hardware { Drive, random_drive }
import ./story { Story, usual_drive, usual_drives }

// Runs through `last`, with the sensor down from `first` on.
fn outage(edit story: Story, first: Int, last: Int) -> List<(Int, Event)> {
  var log = story.run_to(first - 1)
  story.shelf.sensor_error = none
  log.append(story.run_to(last))
  story.shelf.sensor_error = 0
  log
}

test "a start that relied on a stuck drive easing off is undone, though the sensor is down" {
  var story = Story.new(Config { limit: 3_900, drift_percent: 0 }, usual_drives(2))
  story.shelf.put(0, Drive { ..usual_drive(0), stuck_at: 10 })
  story.driver.spin_up(Bays.of([0, 1]))
  log = outage(edit story, 20, 200)
  expect story.shelf.highest_current == 2_150
  expect log == [
    (1, :started(0)),
    (17, :started(1)),
    (23, :postponed(1)),
    (33, :late(0)),
    (121, :failed(0, :no_speed)),
  ]
  expect story.driver.learned().map(entry => entry.bay) == [1]
  expect story.run_to(300) == [(201, :started(1)), (233, :at_speed(1))]
  expect story.shelf.highest_current == 2_150
}

// Boots drives of any shape, some of which stick at any point, as the sensor comes and goes.
fn boot_with_outages(edit rng: random.Rng, drift_percent: Drift) {
  config = Config {
    limit: u32(3_000 + rng.below(5_000)),
    margin: 0,
    timeout_ticks: 20,
    drift_percent,
  }

  drives = List.filled_by(10, _ => random_drive(edit rng))
  var story = Story.new(config, drives)
  healthy = Bays.whole_shelf().filter(bay => bay < drives.size and rng.chance(0.6))
  for bay, drive in drives {
    if healthy.has(bay) { continue }
    story.shelf.put(bay, Drive { ..drive, stuck_at: rng.below(drive.curve.size) })
  }

  story.driver.spin_up(Bays.whole_shelf())
  loop {
    _ = story.run_to(story.now + 1 + rng.below(15))
    if story.driver.is_idle() { break }
    known = story.driver.learned().filter(entry => healthy.has(entry.bay))
    _ = outage(edit story, story.now + 1, story.now + 1 + rng.below(20))
    expect story.driver.learned().filter(entry => known.has(entry)) == known
  }

  expect story.shelf.highest_current <= config.limit
}

test "stuck drives never overload the supply, and an outage costs no healthy drive its profile" (
  seed: u32,
  drift: Drift,
) {
  var rng = random.new(seed)
  drift_percent = each(0, drift)
  for _ in 0..20 { boot_with_outages(edit rng, drift_percent) }
}

test "a drifting drive that hides a stuck one from the sensor doesn't overload the supply" {
  var rng = random.new(57)
  for _ in 0..20 { boot_with_outages(edit rng, 10) }
}

test "spin-ups go on without the sensor if they'd fit though none eased off" {
  (limit, first, last, served) = each((u32(3_900), 30, 30, 49), (u32(4_250), 2, 100, 33))
  both = Bays.of([0, 1])
  var story = Story.new(Config { limit, drift_percent: 0 }, usual_drives(2))
  story.driver.request(both)
  log = outage(edit story, first, last) + story.run_to(100)
  expect not log.any(((_, event)) => event is :postponed(_))
  expect log.last() == (served, :served(both))
}

test "cutting a dead motor without a reading frees none of the current in its profile" {
  // The last reading is just as predicted, since bay 1's excess makes up for bay 0's lack.
  dead = Drive { id: 0, curve: [0] + List.filled(9, u32(1_000)), running: 400 }
  stuck = Drive { id: 1, curve: [1_400] + List.filled(9, u32(400)), running: 400 }
  late_peak = Drive { id: 2, curve: List.filled(9, u32(100)) + [2_000], running: 400 }
  var story = Story.new(Config { limit: 3_000, margin: 0, timeout_ticks: 10, drift_percent: 0 }, [
    dead,
    stuck,
    late_peak,
  ])
  for bay, drive in [dead, stuck] { story.shelf.put(bay, Drive { ..drive, stuck_at: 0 }) }
  story.driver.spin_up(Bays.of([0]))
  _ = story.run_to(3)
  story.driver.spin_up(Bays.of([1, 2]))
  expect story.starts_to(4) == [(4, 2), (4, 1)]
  _ = outage(edit story, 8, 10)
  if each(false, true) { story.shelf.put(0, none) }
  _ = outage(edit story, 11, 30)
  expect story.shelf.highest_current <= 3_000
  expect story.driver.learned().any(entry => entry.bay == 2)
}

test "a start goes on without the sensor if the drive before it is pulled, and hid nothing" {
  var story = Story.new(Config { limit: 3_900, drift_percent: 0 }, usual_drives(2))
  story.driver.spin_up(Bays.of([0, 1]))
  _ = outage(edit story, 20, 20)
  story.shelf.put(0, none)
  expect outage(edit story, 21, 100) == [(21, :changed(0)), (49, :at_speed(1))]
}

test "the last start to be undone keeps its profile if there's no reading" {
  late_peak = Drive { id: 1, curve: List.filled(20, u32(100)) + [2_000], running: 400 }
  quick = Drive { id: 0, curve: List.filled(5, u32(100)), running: 400 }
  var story = Story.new(Config { limit: 2_650, drift_percent: 0 }, [quick, late_peak])
  story.driver.spin_up(Bays.of([0, 1]))
  _ = story.run_to(1)
  story.shelf.other_load = 300
  expect outage(edit story, 3, 30) == [(6, :at_speed(0)), (21, :postponed(1))]
  expect story.driver.learned().size == 2
}
