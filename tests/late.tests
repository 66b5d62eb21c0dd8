// A known drive has until its due age to reach speed, and is late from then on.

import ../bays { Bays }
import ../spinup { Config }
import ./hardware { Drive }
import ./story { Story, timed_drive, usual_drive, usual_drives }

const first = Bays.of([0])
const second = Bays.of([1])

// This drive is in bay 0 and is requested. Bay 1 has a usual one.
fn requested(config: Config, drive: Drive) -> Story {
  var story = Story.known_as_usual(config, [drive, usual_drive(1)])
  story.driver.request(first)
  story
}

test "a row ends with its profile, and then at its due age" {
  var story = requested(Config { limit: 6_000 }, timed_drive(0, 6, 12, 18))
  for tick in 1..=36 {
    expect story.run_to(tick).size == Int(tick == 1)
    expect story.row(0).end == if tick <= 32 { 33 } else { 37 }
  }

  expect story.run_to(99) == [(37, :at_speed(0)), (37, :served(first))] and story.row(0).end == 37
}

test "a drive that has outlasted its profile holds nothing back until it's late" {
  var story = requested(Config { limit: 6_000 }, timed_drive(0, 6, 12, 18))
  _ = story.run_to(33)
  story.driver.request(second)
  expect story.starts_to(99) == [(34, 1)]
}

test "a late drive is reported, has no end and holds others back, but may keep its profile" {
  var story = requested(Config { limit: 6_000 }, timed_drive(0, 6, 12, 19))
  saved = story.driver.learned()
  expect story.run_to(36) == [(1, :started(0))]
  story.driver.request(second)
  expect story.run_to(37) == [(37, :late(0))] and story.row(0).end is none
  expect story.run_to(38) == [(38, :at_speed(0)), (38, :served(first)), (38, :started(1))]
  expect story.driver.learned() == saved
}

test "a drive that takes half as long again is only measured again if it was late" {
  (drift_percent, late_on) = each((50, List<Int>()), (10, [37]), (0, [33]))
  var story = requested(Config { limit: 6_000, drift_percent }, timed_drive(0, 9, 18, 21))
  saved = story.driver.learned()
  log = story.run_to(99)
  expect log.filter(((_, event)) => event == :late(0)).map(((tick, _)) => tick) == late_on
  expect log.last() == (49, :served(first))
  expect story.driver.learned() == saved.filter(entry => entry.bay != 0 or late_on.is_empty())
}

test "the timeout isn't stretched, and a drive that fails by its due age is never late" {
  (drift_percent, timeout_ticks, end) = each((50, u16(40), 41), (10, u16(36), 37))
  config = Config { limit: 6_000, drift_percent, timeout_ticks }
  var story = requested(config, timed_drive(0, 9, 18, 21))
  expect story.run_to(99)
    == [(1, :started(0)), (end, :failed(0, :no_speed)), (end, :refused(first, first))]
}

test "a drive whose start is undone at its due age isn't late" {
  var story = requested(Config { limit: 6_000 }, Drive { ..usual_drive(0), stuck_at: 10 })
  _ = story.run_to(36)
  story.shelf.other_load = 5_000
  expect story.run_to(37) == [(37, :postponed(0))]
}

test "a drive is late once in each spin-up" {
  var story = requested(Config { limit: 6_000 }, timed_drive(0, 6, 12, 22))
  var log = story.run_to(99)
  story.driver.spin_down(first)
  log.append(story.run_to(100))
  story.driver.request(first)
  log.append(story.run_to(199))
  expect log.filter(((_, event)) => event is :late(_)) == [(37, :late(0)), (137, :late(0))]
}

test "a new drive is measured as soon as the one before it is at speed, at any setting" {
  (drift_percent, planned) = each((0, 34), (10, 38), (50, 66))
  var story = Story.new(Config { limit: 6_000, drift_percent }, usual_drives(1))
  story.shelf.put(1, usual_drive(1))
  for group in [first, second] { story.driver.request(group) }
  expect story.starts_to(1) == [(1, 0)] and story.row(1).start == planned
  expect story.run_to(99).filter(((_, event)) => event is not :at_speed(_))
    == [(33, :served(first)), (34, :started(1)), (67, :learned(1)), (67, :served(second))]
  expect story.driver.learned().map(entry => entry.profile.samples.size) == [32, 32]
}
