// Behavior that may surprise a user, and that README.md warns of.

import ../bays { Bays }
import ../spinup { Config, Event }
import ./setup { Setup }
import ./story { Story, usual_drive }

fn Story.answers_to(edit self, last: Int) -> List<(Int, Event)> {
  @run_to(last).filter(((_, event)) => event is :served(_) | :refused(_, _) | :no_room(_))
}

test "if groups share drives, starts can differ from the timetable even with no drift" {
  setup = Setup.usual(4, Config { limit: 3_900, drift_percent: 0 })
  var story = setup.asked_for([[0, 1, 3], [0, 1, 2, 3], [0, 1, 2, 3]])
  _ = story.run_to(1)
  expect List.filled_by(4, bay => story.row(bay).start) == [1, 17, 36, 59]
  expect story.answers_to(200)
    == [(68, :served(Bays.of([0, 1, 3]))), (91, :served(Bays.of([0, 1, 2, 3])))]
  expect List.filled_by(4, bay => story.row(bay).start) == [1, 17, 59, 36]
}

test "a later request can take a new drive's room with no hurry, until it's spun down" {
  var story = Setup.usual(3, Config { limit: 3_900 }).with_new([0, 1]).asked_for([[0, 1], [2]])
  expect story.answers_to(100) == [(33, :served(Bays.of([2]))), (68, :no_room(1))]
  expect story.row(0).start == 34
  story.driver.spin_down(Bays.of([2]))
  expect story.run_to(102) == [(101, :stopped(2)), (102, :started(1))]
  expect story.answers_to(200) == [(135, :served(Bays.of([0, 1])))]
}

test "on a supply that's too small for all, hurrying a group can cost it its answer" {
  setup =
    Setup.usual(5, Config { limit: 3_100 }).with_drive(2, peak: 2_400).with_drive(3, peak: 3_000)
  var story = setup.asked_for([[1, 2, 3], [0, 2, 4], [0, 1, 2]])
  if each(false, true) {
    expect story.hurry([0, 1, 2])
    expect story.answers_to(300)
      == [(92, :served(Bays.of([0, 2, 4]))), (93, :no_room(1)), (93, :no_room(3))]
  } else {
    expect story.answers_to(300)
      == [(92, :served(Bays.of([0, 1, 2]))), (93, :no_room(3)), (93, :no_room(4))]
  }
}

test "one missed answer from `drive_in` cuts a drive and wipes its profile" {
  var story = Setup.usual(1, Config { limit: 6_000 }).asked_for([])
  story.driver.spin_up(Bays.of([0]))
  _ = story.run_to(49)
  story.shelf.put(0, none)
  expect story.run_to(50) == [(50, :changed(0))]
  expect story.shelf.powered.is_empty() and story.driver.learned() == []
  story.shelf.put(0, usual_drive(0))
  expect story.run_to(300)
    == [(51, :changed(0)), (130, :started(0)), (163, :at_speed(0)), (163, :learned(0))]
}

test "a request cancels a stop, even if it's then refused" {
  only = Bays.of([0])
  var story = Setup.usual(1, Config { limit: 6_000 }).asked_for([])
  story.driver.spin_up(only)
  _ = story.run_to(5)
  story.driver.spin_down(only)
  _ = story.run_to(6)
  if each(false, true) {
    story.request([0, 1])
    expect story.run_to(200) == [(7, :refused(Bays.of([0, 1]), Bays.of([1]))), (33, :at_speed(0))]
    expect story.shelf.powered == only
  } else {
    expect story.run_to(200) == [(33, :at_speed(0)), (33, :stopped(0))]
  }
}

test "a group that can never fit silently holds back later ones once its overtakes are gone" {
  setup = Setup.usual(4, Config { limit: 6_000, max_overtakes: 1 }).with_drive(0, peak: 7_000)
  var story = setup.asked_for([[0], [1], [2], [3]])
  expect story.answers_to(34) == [(33, :served(Bays.of([1]))), (34, :no_room(0))]
  expect story.run_to(50) == [] and story.hurry([3]) and story.run_to(100) == []
  expect story.row(2).status is :waiting and story.row(3).status is :waiting
  expect story.cancel([0]) and story.run_to(101) == [(101, :started(3)), (101, :started(2))]
  expect story.answers_to(200) == [(133, :served(Bays.of([2]))), (133, :served(Bays.of([3])))]
}

test "a stop waits until another drive has been measured" {
  var story = Setup.usual(2, Config { limit: 6_000 }).with_new([1]).asked_for([])
  story.driver.spin_up(Bays.of([0]))
  _ = story.run_to(40)
  story.request([1])
  expect story.run_to(45) == [(41, :started(1))]
  story.driver.spin_down(Bays.of([0]))
  expect story.run_to(200)
    == [(74, :at_speed(1)), (74, :learned(1)), (74, :stopped(0)), (74, :served(Bays.of([1])))]
}
