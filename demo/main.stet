// Boots a shelf of 24 secondhand disks twice: first knowing nothing, and then with what was
// learned.

import random

import ../bays { Bays, bay_count }
import ../shelf { Shelf }
import ../simulator { SimulatedDrive, SimulatedShelf }
import ../spinup { Config, Driver, Learned }

const config = Config { limit: 14_000, timeout_ticks: 60 }
const ticks_per_second = 4

fn secondhand_drive(id: u64) -> SimulatedDrive {
  var rng = random.new(id)
  SimulatedDrive {
    id,
    peak: u32(1_400 + rng.below(1_400)),
    running: u32(300 + rng.below(200)),
    wake_ticks: u16(2 + rng.below(8)),
    peak_ticks: u16(8 + rng.below(12)),
    taper_ticks: u16(8 + rng.below(12)),
  }
}

// The same drive on another day, when it wakes and tapers up to a tick sooner or later.
fn drifted(drive: SimulatedDrive, edit rng: random.Rng) -> SimulatedDrive {
  SimulatedDrive {
    ..drive,
    wake_ticks: u16(drive.wake_ticks + rng.between(-1, 1)),
    taper_ticks: u16(drive.taper_ticks + rng.between(-1, 1)),
  }
}

fn basement_shelf() -> SimulatedShelf {
  var shelf = SimulatedShelf.new(other_load: 600, noise: 20)
  for bay in 0..bay_count { shelf.insert(bay, secondhand_drive(u64(bay))) }
  shelf
}

fn print_summary(shelf: SimulatedShelf, driver: Driver) {
  seconds = driver.timetable().now / ticks_per_second
  Console.print("{shelf.powered.count()} drives are running after {seconds} s.")
  Console.print("The current peaked at {shelf.highest_current} mA, of {config.limit} allowed.")
}

fn first_boot() -> List<Learned> {
  Console.print("First boot: each drive is measured alone.")
  var shelf = basement_shelf()
  var driver = with Shelf = edit shelf { Driver.new(config) }
  driver.spin_up(Bays.whole_shelf())
  _ = shelf.run(edit driver)
  print_summary(shelf, driver)
  driver.learned()
}

fn second_boot(learned: [Learned]) {
  Console.print(
    "\nSecond boot: the drives have drifted, bay 9 has seized, and two arrays are requested."
  )
  var shelf = basement_shelf()
  var rng = random.new(2)
  for bay in 0..bay_count {
    shelf.insert(bay, drifted(secondhand_drive(u64(bay)), edit rng))
  }

  shelf.insert(9, SimulatedDrive { ..secondhand_drive(9), is_stuck: true })
  var driver = with Shelf = edit shelf { Driver.new(config, learned) }
  driver.spin_up(Bays.whole_shelf())
  driver.request(Bays.of([12, 13, 14, 15, 16, 17]))
  driver.request(Bays.of([22, 23]))

  var ticks = 0
  while not driver.is_idle() {
    ticks += 1
    for event in shelf.step(edit driver) {
      seconds = ticks / ticks_per_second
      match event {
        :served(group) => Console.print("At {seconds} s, bays {group} are ready.")
        :late(bay) => Console.print("At {seconds} s, bay {bay} is late.")
        :postponed(bay) => Console.print("At {seconds} s, bay {bay} is postponed.")
        :failed(bay, fault) => Console.print("At {seconds} s, bay {bay} {fault.description}.")
        else => {}
      }
    }
  }

  print_summary(shelf, driver)
  Console.print("\n{driver.timetable()}")
}

fn main() { second_boot(first_boot()) }
