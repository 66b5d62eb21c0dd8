// A shelf of make-believe drives, for trying the driver with no hardware.

pub module

import random

import ./bays { Bay, Bays, bay_count }
import ./shelf { DriveId, Milliamps, Shelf }
import ./spinup { Driver, Event }

// A drive wakes its electronics, holds its motor at the peak, and tapers off as it nears speed.
pub data SimulatedDrive {
  id: DriveId,
  electronics: Milliamps = 150,
  peak: Milliamps = 2_000,
  running: Milliamps = 400,
  wake_ticks: u16 = 6,
  peak_ticks: u16 = 12,
  taper_ticks: u16 = 14,
  // A stuck drive stays at its peak, and never reaches speed.
  is_stuck: Bool = false,
}

fn SimulatedDrive.ticks_to_speed(self) -> Int { Int(@wake_ticks) + @peak_ticks + @taper_ticks }

// What the drive draws once it has had power for `age` ticks.
fn SimulatedDrive.draw(self, age: Size) -> Int {
  if age <= @wake_ticks { return @electronics }
  ticks_left = @ticks_to_speed() - age
  if @is_stuck or ticks_left >= @taper_ticks { return @peak }
  if ticks_left <= 0 { return @running }
  @running + (Int(@peak) - @running) * ticks_left / @taper_ticks
}

pub type SimulatedShelf {
  // What the fans and everything else draw. Change it to disturb the driver.
  pub other_load: Milliamps,
  pub is_sensor_broken: Bool = false,
  pub readonly powered: Bays = Bays.empty(),
  // The most that the supply has had to deliver at any tick, without the sensor's noise.
  pub readonly highest_current: Int = 0,
  drives: [SimulatedDrive?; bay_count] = [none; bay_count],
  ages: [Size; bay_count] = [0; bay_count],
  noise: Milliamps,
  sensor_error: Int = 0,
  rng: random.Rng,
}

// Makes an empty shelf, whose sensor reads too high or too low by up to `noise`.
pub fn SimulatedShelf.new(
  other_load: Milliamps = 0,
  noise: Milliamps = 0,
  seed: Int = 0,
) -> SimulatedShelf {
  SimulatedShelf { other_load, noise, rng: random.new(seed) }
}

// Puts a drive in a bay, in place of any that's there. If the bay has power, it starts at once.
pub fn SimulatedShelf.insert(edit self, bay: Bay, drive: SimulatedDrive) {
  @drives[bay] = drive
  @ages[bay] = 0
}

pub fn SimulatedShelf.remove(edit self, bay: Bay) { @drives[bay] = none }

// Lets one tick pass.
pub fn SimulatedShelf.advance(edit self) {
  for bay in @powered.iter() { @ages[bay] += 1 }
  @sensor_error = @rng.below(2 * Int(@noise) + 1) - @noise
  @highest_current = max(@highest_current, @current())
}

// Lets one tick pass, and runs the driver's tick on this shelf.
pub fn SimulatedShelf.step(edit self, edit driver: Driver) -> List<Event> {
  @advance()
  with Shelf = edit self { driver.tick() }
}

// Steps until the driver has done all that it can, which it never has without a sensor.
pub fn SimulatedShelf.run(edit self, edit driver: Driver) -> List<Event> {
  require not @is_sensor_broken

  var events = @step(edit driver)
  while not driver.is_idle() { events.append(@step(edit driver)) }
  events
}

// What the supply is really delivering.
pub fn SimulatedShelf.current(self) -> Int {
  var total = Int(@other_load)
  for bay in @powered.iter() {
    if @drives[bay] is some(drive) { total += drive.draw(@ages[bay]) }
  }

  total
}

// The bays whose drives have power, and haven't reached speed.
pub fn SimulatedShelf.spinning_up(self) -> Bays {
  @powered.filter(bay => @drives[bay] is not none and not @has_reached_speed(bay))
}

fn SimulatedShelf.has_reached_speed(self, bay: Bay) -> Bool {
  drive = @drives[bay] else return false
  @powered.has(bay) and not drive.is_stuck and @ages[bay] >= drive.ticks_to_speed()
}

pub SimulatedShelf is Shelf {
  fn drive_in(self, bay: Bay) -> DriveId? { @drives[bay]?.id }

  fn is_at_speed(self, bay: Bay) -> Bool { @has_reached_speed(bay) }

  // Like a real sensor, it stops at the ends of its scale.
  fn read_current(self) -> Milliamps? {
    if @is_sensor_broken { return none }
    u32((@current() + @sensor_error).clamp(0, u32.max_value()))
  }

  fn power_on(edit self, bay: Bay) { @powered.add(bay) }

  fn power_off(edit self, bay: Bay) {
    @powered.remove(bay)
    @ages[bay] = 0
  }
}
