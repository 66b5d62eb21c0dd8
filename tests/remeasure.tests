// How much room a drive needs once it has lost its profile.

import ../bays { Bays }
import ../spinup { Config, Event }
import ./story { Story, usual_drives }

// Runs through `tick`, with another load on that tick alone.
fn overload_on(edit story: Story, tick: Int, load: Int) -> List<(Int, Event)> {
  var log = story.run_to(tick - 1)
  story.shelf.other_load = load
  log.append(story.run_to(tick))
  story.shelf.other_load = 0
  log
}

test "a drive whose start was undone by a brief overload is served where its old peak fits" {
  only = Bays.of([0])
  var story = Story.new(Config { limit: each(2_600, 2_250) }, usual_drives(1))
  story.driver.request(only)
  expect overload_on(edit story, 10, 1_000) == [(1, :started(0)), (10, :postponed(0))]
  expect story.run_to(300)
    == [(90, :started(0)), (123, :at_speed(0)), (123, :learned(0)), (123, :served(only))]
}
