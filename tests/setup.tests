// Describes a shelf and its supply, so that a test can say just how its own differs from the usual.

import ../bays { Bay }
import ../shelf { Milliamps }
import ../spinup { Config }
import ./hardware { Drive }
import ./story { Story, usual_drive, usual_drives }

// The drives in `new` have no profiles, and the others have their exact ones.
pub data Setup { config: Config, drives: List<Drive>, new: List<Bay> = [] }

// Its drives start one by one, on ticks 1, 17, 36, 59 and 85.
pub const small_shelf = Setup.usual(6, Config { limit: 3_900, drift_percent: 0 })

pub const full_shelf = Setup.usual(24, Config { limit: 14_000 })

pub fn Setup.usual(count: Size, config: Config) -> Setup {
  Setup { config, drives: usual_drives(count) }
}

pub fn Setup.with_drive(
  take self,
  bay: Bay,
  peak: Milliamps = 2_000,
  running: Milliamps = 400,
) -> Setup {
  var setup = self
  setup.drives[bay] = usual_drive(u64(bay), peak, running)
  setup
}

pub fn Setup.with_new(take self, new: [Bay]) -> Setup { Setup { ..self, new } }

pub fn Setup.with_all_new(take self) -> Setup {
  @with_new(List.filled_by(@drives.size, bay => Bay(bay)))
}

pub fn Setup.with_overtakes(take self, max_overtakes: Size) -> Setup {
  Setup { ..self, config: Config { ..@config, max_overtakes } }
}

// Begins a story in which these groups have been requested, in this order.
pub fn Setup.asked_for(self, groups: [List<Bay>]) -> Story {
  var story = Story.new(@config, @drives)
  for bay in @new { story.driver.forget(bay) }
  for bays in groups { story.request(bays) }
  story
}
