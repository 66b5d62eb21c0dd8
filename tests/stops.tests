// A request keeps the room that a stop gives it, though the sensor has yet to show that room.

import ../bays { Bays }
import ../spinup { Config, Event, Row }
import ./setup { Setup }
import ./story { Story }

const earlier = Bays.of([0])
const later = Bays.of([2])

fn Story.stops_and_answers(edit self) -> List<(Int, Event)> {
  @run_to(@now + 300).filter(((_, event)) => event is not :started(_) | :at_speed(_))
}

test "a request keeps the room of a drive that was spun down as it spun up" {
  var story = Setup.usual(4, Config { limit: 3_300 }).with_drive(0, peak: 2_800).asked_for([])
  story.driver.spin_up(Bays.of([1]))
  _ = story.run_to(5)
  story.driver.spin_down(Bays.of([1]))
  story.driver.request(earlier)
  (requests, is_hurried) = each((1, false), (0, false), (2, false), (1, true))
  if requests == 0 { story.driver.spin_up(later) }
  for _ in 0..requests { story.driver.request(later) }
  if is_hurried { expect story.driver.hurry(later) }

  _ = story.run_to(6)
  planned = story.row(0)
  var expected: List<(Int, Event)> = [(33, :stopped(1)), (66, :served(earlier))]
  if requests > 0 { expected.push((94, :served(later))) }
  expect story.stops_and_answers() == expected and story.shelf.powered == Bays.of([0, 2])
  expect planned == Row { bay: 0, status: :planned, start: 38, end: 70 }
}

test "nobody passes a request on the strength of a stopped drive that had no profile" {
  var story = Setup.usual(4, Config { limit: 3_700 }).with_drive(0, peak: 2_800).asked_for([])
  story.driver.spin_up(Bays.of([3]))
  _ = story.run_to(100)
  story.driver.forget(3)
  story.driver.spin_up(Bays.of([1]))
  _ = story.run_to(105)
  story.driver.spin_down(Bays.of([3]))
  story.driver.request(earlier)
  story.driver.request(later)
  if each(true, false) { story.driver.request(later) } else { expect story.driver.hurry(later) }
  expect story.stops_and_answers()
    == [(106, :stopped(3)), (166, :served(earlier)), (194, :served(later))]
}

test "a request that fits without a stop keeps its room if the stop is taken back" {
  var story = Setup.usual(4, Config { limit: 3_700 }).with_drive(0, peak: 2_800).asked_for([])
  story.driver.spin_up(Bays.of([1]))
  _ = story.run_to(5)
  story.driver.spin_down(Bays.of([1]))
  for group in [earlier, later, later] { story.driver.request(group) }
  _ = story.run_to(32)
  story.driver.spin_up(Bays.of([1]))
  expect story.stops_and_answers() == [(62, :served(earlier)), (90, :served(later))]
}
