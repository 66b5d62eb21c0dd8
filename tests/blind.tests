// Spin-ups that are under way while the sensor is down.

import ../bays { Bays }
import ../spinup { Config, Event }
import ./hardware { Drive }
import ./story { Story, usual_drive, usual_drives }

// Runs through `last`, with the sensor down from `first` on.
fn outage(edit story: Story, first: Int, last: Int) -> List<(Int, Event)> {
  var log = story.run_to(first - 1)
  story.shelf.sensor_error = none
  log.append(story.run_to(last))
  story.shelf.sensor_error = 0
  log
}

test "a start that relied on a stuck drive easing off is undone, though the sensor is down" {
  var story = Story.new(Config { limit: 3_900 }, usual_drives(2))
  story.shelf.put(0, Drive { ..usual_drive(0), stuck_at: 10 })
  story.driver.spin_up(Bays.of([0, 1]))
  log = outage(edit story, 20, 200)
  expect story.shelf.highest_current == 2_150
  expect log
    == [(1, :started(0)), (17, :started(1)), (23, :postponed(1)), (121, :failed(0, :no_speed))]
  expect story.driver.learned().map(entry => entry.bay) == [1]
  expect story.run_to(300) == [(201, :started(1)), (233, :at_speed(1))]
  expect story.shelf.highest_current == 2_150
}
