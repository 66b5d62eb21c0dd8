// A drive with no profile has to rest after its power is cut, while the others carry on.

import ../bays { Bays }
import ../shelf { Shelf }
import ../spinup { Config, Driver, Row }
import ./hardware { Drive }
import ./story { Story, usual_drive, usual_drives }

test "drives that lose speed aren't measured as they coast, so the next boot is within the limit" {
  (config, both) = (Config { limit: 3_900 }, Bays.of([0, 1]))
  var story = Story.new(config, usual_drives(2))
  story.driver.spin_up(both)
  _ = story.run_to(99)

  // For 60 ticks they're still turning, and would take little current to reach speed again.
  for bay in 0..2 {
    story.shelf.put(bay, Drive { id: u64(bay), curve: [900, 700, 500, 400], running: 400 })
  }

  var log = story.run_to(160)
  for bay in both.difference(story.shelf.powered).iter() {
    story.shelf.put(bay, usual_drive(u64(bay)))
  }

  log.append(story.run_to(300))
  learned = story.driver.learned()
  var boot = Story.new(config, usual_drives(2))
  boot.driver = with Shelf = edit boot.shelf { Driver.new(config, learned) }
  boot.driver.spin_up(both)
  _ = boot.run_to(100)
  expect boot.shelf.highest_current <= 3_900
  expect boot.shelf.powered == both
  expect learned.map(entry => (entry.profile.samples.size, entry.profile.peak()))
    == [(32, 2_000), (32, 2_000)]
  expect log == [
    (100, :lost_speed(0)),
    (100, :lost_speed(1)),
    (180, :started(0)),
    (213, :at_speed(0)),
    (213, :learned(0)),
    (214, :started(1)),
    (247, :at_speed(1)),
    (247, :learned(1)),
  ]
}

// Bay 0 is spun up, and loses speed on tick 100.
fn stalled(config: Config, drives: [Drive]) -> Story {
  var story = Story.new(config, drives)
  story.driver.spin_up(Bays.of([0]))
  _ = story.run_to(99)
  story.stall(0)
  expect story.run_to(100) == [(100, :lost_speed(0))] and story.shelf.powered.is_empty()
  story
}

test "while a drive rests, the driver isn't idle and its start is planned, whatever is called" {
  var story = stalled(Config { limit: 6_000 }, usual_drives(1))
  tries_to_skip_rest = each(false, true)
  for tick in 100..180 {
    expect story.run_to(tick) == [] and not story.driver.is_idle()
    expect story.row(0) == Row { bay: 0, status: :planned, start: 180 }
    if tries_to_skip_rest {
      story.driver.retry(0)
      story.driver.forget(0)
    }
  }

  expect story.run_to(300) == [(180, :started(0)), (213, :at_speed(0)), (213, :learned(0))]
}

test "with no rest, a drive is measured from the tick after its cut" {
  var story = stalled(Config { limit: 6_000, rest_ticks: 0 }, usual_drives(1))
  expect story.run_to(300) == [(101, :started(0)), (134, :at_speed(0)), (134, :learned(0))]
}

test "a resting drive is overtaken only as often as is allowed" {
  var story = stalled(Config { limit: 6_000, max_overtakes: 1 }, usual_drives(3))
  for bay in 0..3 { story.request([bay]) }
  expect story.run_to(300).filter(((_, event)) => event is :started(_) | :served(_)) == [
    (101, :started(1)),
    (133, :served(Bays.of([1]))),
    (180, :started(0)),
    (213, :served(Bays.of([0]))),
    (213, :started(2)),
    (245, :served(Bays.of([2]))),
  ]
}

test "a drive that was stopped only rests if it's forgotten" {
  (is_forgotten, start, end) = each((false, 101, 133), (true, 180, 213))
  var story = Story.new(Config { limit: 6_000 }, usual_drives(1))
  only = Bays.of([0])
  story.driver.spin_up(only)
  _ = story.run_to(99)
  story.driver.spin_down(only)
  expect story.run_to(100) == [(100, :stopped(0))]
  if is_forgotten { story.driver.forget(0) }
  story.driver.request(only)
  log = story.run_to(300)
  expect log.first() == (start, :started(0)) and log.last() == (end, :served(only))
}

test "a drive that's swapped into a live bay rests, and one that's put into a dead bay doesn't" {
  var story = Story.new(Config { limit: 6_000 }, usual_drives(1))
  story.driver.spin_up(Bays.of([0]))
  _ = story.run_to(99)
  story.shelf.put(0, usual_drive(50))
  expect story.run_to(109) == [(100, :changed(0))] and story.row(0).start == 180
  story.shelf.put(0, usual_drive(51))
  expect story.starts_to(300) == [(110, 0)]
}

test "a running drive that's pulled rests in whichever bay it's put back, and another doesn't" {
  (bay, id, start) = each((0, u64(0), 180), (1, u64(0), 180), (0, u64(50), 104))
  var story = Story.new(Config { limit: 3_900 }, usual_drives(1))
  story.driver.spin_up(Bays.of([0, 1]))
  _ = story.run_to(99)
  story.shelf.put(0, none)
  expect story.run_to(103) == [(100, :changed(0))]
  story.shelf.put(bay, usual_drive(id))
  expect story.run_to(300) == [
    (104, :changed(bay)),
    (start, :started(bay)),
    (start + 33, :at_speed(bay)),
    (start + 33, :learned(bay)),
  ]
}

test "a drive that's moved between two ticks rests from its cut, whether it ran or had stopped" {
  (from, to) = each((0, 1), (1, 0))
  (is_stopped, start) = each((true, 180), (false, 191))
  var story = Story.new(Config { limit: 3_900 }, usual_drives(2))
  story.driver.spin_up(Bays.of([from]))
  _ = story.run_to(99)
  if is_stopped { story.driver.spin_down(Bays.of([from])) }
  _ = story.run_to(110)
  story.shelf.put(from, none)
  story.shelf.put(to, usual_drive(u64(from)))
  story.request([to])
  expect story.starts_to(300) == [(start, to)]
}

test "a drive may start until another's rest is over, and the timetable allows for it" {
  var story = stalled(Config { limit: 6_000, drift_percent: 0 }, usual_drives(3))
  story.request([0])
  _ = story.run_to(178)
  story.request([1])
  expect story.starts_to(179) == [(179, 1)] and story.row(0).start == 212
  story.request([2])
  expect story.starts_to(300) == [(212, 0), (245, 2)]
}

test "a drive only passes a resting one that's sure to keep its room, to the milliamp" {
  (is_known, enough) = each((true, u32(3_650)), (false, u32(6_250)))
  is_tight = each(false, true)
  var story = stalled(Config { limit: enough - u32(is_tight) }, usual_drives(2))
  story.driver.forget(0)
  if not is_known { story.driver.forget(1) }
  for bay in 0..2 { story.request([bay]) }
  expect story.starts_to(300).first() == if is_tight { (180, 0) } else { (101, 1) }
  expect story.shelf.powered == Bays.of([0, 1])
}

test "of two resting drives, the one that's ready first may overtake the other" {
  (max_overtakes, first, second) = each((1, (180, 0), (214, 1)), (0, (190, 1), (224, 0)))
  var story = Story.new(Config { limit: 9_000, max_overtakes }, usual_drives(2))
  story.driver.spin_up(Bays.of([0, 1]))
  for bay, tick in [99, 109] {
    _ = story.run_to(tick)
    story.stall(bay)
  }

  story.request([1])
  _ = story.run_to(110)
  expect story.row(first.1).start == first.0 and story.row(second.1).status is :waiting
  expect story.starts_to(300) == [first, second]
}

test "a rest doesn't delay the report that another drive has no room" {
  var story = stalled(Config { limit: 6_000 }, [usual_drive(0), usual_drive(1, peak: 7_000)])
  for bay in 0..2 { story.request([bay]) }
  expect story.run_to(179) == [(101, :no_room(1))]
}

test "the driver is idle if the resting drive has no room, or isn't wanted" {
  var story = stalled(Config { limit: 6_000 }, usual_drives(1))
  if each(true, false) {
    story.shelf.other_load = 4_000
  } else {
    story.driver.spin_down(Bays.of([0]))
  }

  _ = story.run_to(101)
  expect story.driver.is_idle()
}
