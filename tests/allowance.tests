// Known drives that run early or late, on supplies where their spin-ups have to be fitted together.

import ../bays { Bays }
import ../spinup { Config, Event }
import ./hardware { Drive }
import ./story { Story, timed_drive, usual_drive, usual_drives }

fn early(bay: Int) -> Drive { timed_drive(u64(bay), 5, 12, 14) }

fn quick(bay: Int) -> Drive { timed_drive(u64(bay), 5, 10, 12) }

fn slow(bay: Int) -> Drive { timed_drive(u64(bay), 6, 18, 14) }

fn quick_and_slow() -> List<Drive> {
  List.filled_by(24, bay => if bay % 2 == 0 { quick(bay) } else { slow(bay) })
}

fn mishaps(log: [(Int, Event)]) -> List<Event> {
  log
    .map(((_, event)) => event)
    .filter(event => event is not :started(_) | :at_speed(_) | :served(_))
}

test "a drive that wakes a tick early is only undone if no drift is allowed" {
  (only, drift_percent) = (Bays.of([0]), each(0, 10, 50))
  var story = Story.known_as_usual(Config { limit: 2_250, drift_percent }, [early(0)])
  story.driver.request(only)
  expect story.run_to(200).filter(((_, event)) => event is :started(_) | :postponed(_) | :served(_))
    == if drift_percent == 0 {
      [(1, :started(0)), (7, :postponed(0)), (87, :started(0)), (119, :served(only))]
    } else {
      [(1, :started(0)), (32, :served(only))]
    }
}

test "a drive that wakes early has no room at any setting if its peak is a milliamp too high" {
  var story = Story.known_as_usual(Config { limit: 2_249, drift_percent: each(0..=50) }, [early(0)])
  story.request([0])
  expect story.run_to(200) == [(1, :no_room(0))]
}

test "a slow drive and a quick one share a small supply" {
  both = Bays.of([0, 1])
  var story = Story.known_as_usual(Config { limit: 3_900, drift_percent: 25 }, [slow(0), quick(1)])
  story.driver.request(both)
  log = story.run_to(66)
  expect mishaps(log) == [] and log.any(((_, event)) => event == :served(both))
  expect story.shelf.highest_current <= 3_650
}

test "a full shelf is at speed by tick 200, whether or not its drives wake early" {
  drives = each(usual_drives(24), List.filled_by(24, bay => early(bay)))
  var story = Story.known_as_usual(Config { limit: 14_000 }, drives)
  story.driver.spin_up(Bays.whole_shelf())
  expect mishaps(story.run_to(200)) == [] and story.shelf.highest_current <= 13_750
  expect every bay in 0..24 { story.shelf.is_up(bay) }
}

// README.md quotes these numbers.
test "a full shelf takes 141 ticks with no drift allowed, and longer with more" {
  (drift_percent, end) = each((0, 141), (1, 153), (5, 157), (10, 165), (25, 207), (50, 225))
  var story = Story.new(Config { limit: 14_000, drift_percent }, usual_drives(24))
  story.driver.spin_up(Bays.whole_shelf())
  expect story.run_to(300).last() == (end, :at_speed(23))
}

test "a full shelf of quick and slow drives starts with no mishap" {
  var story = Story.known_as_usual(Config { limit: 14_000, drift_percent: 25 }, quick_and_slow())
  story.driver.spin_up(Bays.whole_shelf())
  expect mishaps(story.run_to(300)) == [] and story.shelf.highest_current <= 13_750
  expect every bay in 0..24 { story.shelf.is_up(bay) }
}

test "if one drive on a full shelf is stuck, it alone fails, even with the sensor down" {
  (stuck, is_sensor_down) = (each(0..24), each(false, true))
  var drives = quick_and_slow()
  drives[stuck].stuck_at = 10
  var story = Story.known_as_usual(Config { limit: 14_000, drift_percent: 25 }, drives)
  story.driver.spin_up(Bays.whole_shelf())
  var log = story.run_to(19)
  if is_sensor_down { story.shelf.sensor_error = none }
  log.append(story.run_to(200))
  story.shelf.sensor_error = 0
  log.append(story.run_to(700))
  expect mishaps(log).filter(event => event is :failed(_, _)) == [:failed(stuck, :no_speed)]
  expect every bay in 0..24 { story.shelf.is_up(bay) == (bay != stuck) }
  expect story.shelf.highest_current <= 14_000
}

test "a drive that wakes early doesn't reach its peak beside a stuck one" {
  var story = Story.known_as_usual(Config { limit: 3_900 }, [
    Drive { ..usual_drive(0), stuck_at: 10 },
    early(1),
  ])
  story.driver.spin_up(Bays.of([0, 1]))
  expect mishaps(story.run_to(300)).has(:failed(0, :no_speed)) and story.shelf.is_up(1)
  expect story.shelf.highest_current <= 3_900
}

test "a second drive wakes as the first tapers, a few ticks later than with no drift" {
  (drift_percent, start) = each((0, 17), (1, 19), (10, 21))
  var story = Story.new(Config { limit: 3_900, drift_percent }, usual_drives(2))
  story.driver.spin_up(Bays.of([0, 1]))
  expect story.starts_to(99) == [(1, 0), (start, 1)]
}

// README.md quotes these numbers.
test "a rise in the other load passes for an early drive, until that drive really wakes" {
  var story = Story.new(Config { limit: 2_250 }, usual_drives(1))
  story.driver.spin_up(Bays.of([0]))
  _ = story.run_to(6)
  story.shelf.other_load = 1_850
  expect story.run_to(8) == [(8, :postponed(0))] and story.shelf.highest_current == 3_850
}
