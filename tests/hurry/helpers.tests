// What the tests of hurrying share.

import ../../bays { Bay, Bays }
import ../../spinup { Event }
import ../story { Story }

pub const backup: List<List<Bay>> = List.filled_by(9, at => [Bay(2 * at), Bay(2 * at + 1)])

pub const film: List<Bay> = [18, 19, 20, 21, 22, 23]

// On the small shelf, a drive with this peak only has room to start beside that many running ones.
pub fn peak_that_fits_beside(running: u32) -> u32 { 3_650 - 400 * running }

// Each is written as what@tick.
pub data Outcome { starts: Text, served: Text }

// Runs until all is done, in which time no drive may lose its power.
pub fn outcome(edit story: Story) -> Outcome {
  var starts = List<Text>(), served = List<Text>()
  for (tick, event) in story.run_to(story.now + 700) {
    expect event is :started(_) | :at_speed(_) | :learned(_) | :served(_) | :no_room(_)
    if event is :started(bay) { starts.push("{bay}@{tick}") }
    if event is :served(group) { served.push("{group}@{tick}") }
  }

  Outcome { starts: starts.join(" "), served: served.join(" ") }
}

// The bays in the order of their starts, which the next tick's timetable has to foretell.
pub fn start_order(edit story: Story) -> List<Bay> {
  var starts = story.starts_to(story.now + 1)
  planned = story.driver.timetable().rows.filter_map(row => (Int(try row.start), row.bay))
  starts.append(story.starts_to(story.now + 300))
  expect starts == planned
  starts.map(((_, bay)) => bay)
}

// The groups that were served, in that order.
pub fn answers(log: [(Int, Event)]) -> List<Bays> {
  log.filter_map(((_, event)) => if event is :served(group) { group } else { none })
}
