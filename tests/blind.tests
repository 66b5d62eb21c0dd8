// Spin-ups that are under way while the sensor is down.

import random

import ../bays { Bays }
import ../spinup { Config, Event }
import ./hardware { Drive, random_drive }
import ./story { Story, usual_drive, usual_drives }

// Runs through `last`, with the sensor down from `first` on.
fn outage(edit story: Story, first: Int, last: Int) -> List<(Int, Event)> {
  var log = story.run_to(first - 1)
  story.shelf.sensor_error = none
  log.append(story.run_to(last))
  story.shelf.sensor_error = 0
  log
}

test "a start that relied on a stuck drive easing off is undone, though the sensor is down" {
  var story = Story.new(Config { limit: 3_900 }, usual_drives(2))
  story.shelf.put(0, Drive { ..usual_drive(0), stuck_at: 10 })
  story.driver.spin_up(Bays.of([0, 1]))
  log = outage(edit story, 20, 200)
  expect story.shelf.highest_current == 2_150
  expect log
    == [(1, :started(0)), (17, :started(1)), (23, :postponed(1)), (121, :failed(0, :no_speed))]
  expect story.driver.learned().map(entry => entry.bay) == [1]
  expect story.run_to(300) == [(201, :started(1)), (233, :at_speed(1))]
  expect story.shelf.highest_current == 2_150
}

// Boots drives of any shape, some of which stick at any point, as the sensor comes and goes.
fn boot_with_outages(edit rng: random.Rng) {
  config = Config { limit: u32(3_000 + rng.below(5_000)), margin: 0, timeout_ticks: 20 }
  drives = List.filled_by(10, _ => random_drive(edit rng))
  var story = Story.new(config, drives)
  healthy = Bays.whole_shelf().filter(bay => bay < drives.size and rng.chance(0.6))
  for bay, drive in drives {
    if healthy.has(bay) { continue }
    story.shelf.put(bay, Drive { ..drive, stuck_at: rng.below(drive.curve.size) })
  }

  story.driver.spin_up(Bays.whole_shelf())
  loop {
    _ = story.run_to(story.now + 1 + rng.below(15))
    if story.driver.is_idle() { break }
    known = story.driver.learned().filter(entry => healthy.has(entry.bay))
    _ = outage(edit story, story.now + 1, story.now + 1 + rng.below(20))
    expect story.driver.learned().filter(entry => known.has(entry)) == known
  }

  expect story.shelf.highest_current <= config.limit
}

test "stuck drives never overload the supply, and an outage costs no healthy drive its profile" (
  seed: u32,
) {
  var rng = random.new(seed)
  for _ in 0..20 { boot_with_outages(edit rng) }
}
