// Times the driver's ticks on a full shelf, with more and more requests waiting.

import random

import ../bays { Bays, bay_count }
import ../shelf { Shelf }
import ../simulator { SimulatedDrive, SimulatedShelf }
import ../spinup { Config, Driver }

// At a `scale` of 1, a spin-up takes about 30 ticks.
fn full_shelf(scale: u16) -> SimulatedShelf {
  var shelf = SimulatedShelf.new(noise: 20)
  for bay in 0..bay_count {
    (wake_ticks, peak_ticks, taper_ticks) = (scale * u16(bay % 7), scale * 12, scale * 14)
    peak = u32(1_500 + 50 * bay)
    shelf.insert(bay, SimulatedDrive { id: u64(bay), peak, wake_ticks, peak_ticks, taper_ticks })
  }

  shelf
}

// The requests that are hurried are the last ones.
fn time_boot(scale: u16, requests: Size, hurried: Size = 0) {
  config = Config { limit: 14_000, timeout_ticks: 65_535 }
  var shelf = full_shelf(scale)
  var driver = with Shelf = edit shelf { Driver.new(config) }
  driver.spin_up(Bays.whole_shelf())
  _ = shelf.run(edit driver)

  shelf = full_shelf(scale)
  driver = with Shelf = edit shelf { Driver.new(config, driver.learned()) }
  began = Clock.monotonic()
  var rng = random.new(1)
  driver.spin_up(Bays.whole_shelf())
  for at in 0..requests {
    group = Bays.whole_shelf().filter(_ => rng.chance(0.25))
    driver.request(group)
    if at >= requests - hurried { _ = driver.hurry(group) }
  }

  _ = shelf.run(edit driver)
  taken = Clock.monotonic() - began
  ticks = driver.timetable().now
  asked = "{requests} requests, {hurried} hurried"
  Console.print("{asked}, {shelf.powered.count()} drives up, {ticks} ticks: {taken / ticks} each")
}

fn main() {
  for requests in [0, 24, 10_000] { time_boot(1, requests) }
  time_boot(10, 24)
  for requests in [24, 10_000] {
    for hurried in [1, requests] { time_boot(1, requests, hurried) }
  }
}
