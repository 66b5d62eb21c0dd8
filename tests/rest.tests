// A drive with no profile has to rest after its power is cut, while the others carry on.

import ../bays { Bays }
import ../shelf { Shelf }
import ../spinup { Config, Driver }
import ./hardware { Drive }
import ./story { Story, usual_drive, usual_drives }

test "drives that lose speed aren't measured as they coast, so the next boot is within the limit" {
  (config, both) = (Config { limit: 3_900 }, Bays.of([0, 1]))
  var story = Story.new(config, usual_drives(2))
  story.driver.spin_up(both)
  _ = story.run_to(99)

  // For 60 ticks they're still turning, and would take little current to reach speed again.
  for bay in 0..2 {
    story.shelf.put(bay, Drive { id: u64(bay), curve: [900, 700, 500, 400], running: 400 })
  }

  var log = story.run_to(160)
  for bay in both.difference(story.shelf.powered).iter() {
    story.shelf.put(bay, usual_drive(u64(bay)))
  }

  log.append(story.run_to(300))
  learned = story.driver.learned()
  var boot = Story.new(config, usual_drives(2))
  boot.driver = with Shelf = edit boot.shelf { Driver.new(config, learned) }
  boot.driver.spin_up(both)
  _ = boot.run_to(100)
  expect boot.shelf.highest_current <= 3_900
  expect boot.shelf.powered == both
  expect learned.map(entry => (entry.profile.samples.size, entry.profile.peak()))
    == [(32, 2_000), (32, 2_000)]
  expect log == [
    (100, :lost_speed(0)),
    (100, :lost_speed(1)),
    (180, :started(0)),
    (213, :at_speed(0)),
    (213, :learned(0)),
    (214, :started(1)),
    (247, :at_speed(1)),
    (247, :learned(1)),
  ]
}
