// Takes a driver through a history that's written out by hand, and notes the tick of each event.

import ../bays { Bay, Bays }
import ../shelf { Milliamps, Shelf }
import ../spinup { Config, Driver, Event, Learned, Row }
import ./hardware { Drive, Hardware }

// It has the curve of the simulator's default drive.
pub fn usual_drive(id: u64, peak: Milliamps = 2_000, running: Milliamps = 400) -> Drive {
  timed_drive(id, 6, 12, 14, peak, running)
}

// It wakes, holds its peak and tapers for that many ticks each.
pub fn timed_drive(
  id: u64,
  wake: Size,
  hold: Size,
  taper: Size,
  peak: Milliamps = 2_000,
  running: Milliamps = 400,
) -> Drive {
  slope =
    List.filled_by(taper, at => u32(running + (Int(peak) - running) * (taper - 1 - at) / taper))
  Drive { id, curve: List.filled(wake, u32(150)) + List.filled(hold, peak) + slope, running }
}

pub fn usual_drives(count: Size) -> List<Drive> {
  List.filled_by(count, bay => usual_drive(u64(bay)))
}

pub type Story { pub shelf: Hardware, pub driver: Driver, pub readonly now: Int = 0 }

// The drives are in the first bays, at rest, with their exact profiles. There's no other load.
pub fn Story.new(config: Config, drives: [Drive]) -> Story {
  var shelf = Hardware { other_load: 0 }, saved = List<Learned>()
  for bay, drive in drives {
    shelf.put(bay, drive)
    saved.push(drive.saved_in(bay))
  }

  driver = with Shelf = edit shelf { Driver.new(config, saved) }
  Story { shelf, driver }
}

// The same, but each drive is known by the usual profile, whatever it does now.
pub fn Story.known_as_usual(config: Config, drives: [Drive]) -> Story {
  var story = Story.new(config, usual_drives(drives.size))
  for bay, drive in drives { story.shelf.put(bay, drive) }
  story
}

// A new driver takes over with the old one's profiles, and finds these drives already running.
pub fn Story.restart(edit self, config: Config, running: Bays) {
  @shelf.powered = running
  for bay in running.iter() { @shelf.ages[bay] = 100 }
  @driver = with Shelf = edit @shelf { Driver.new(config, @driver.learned()) }
}

pub fn Story.request(edit self, bays: [Bay]) { @driver.request(Bays.of(bays)) }

pub fn Story.cancel(edit self, bays: [Bay]) -> Bool { @driver.cancel(Bays.of(bays)) }

pub fn Story.hurry(edit self, bays: [Bay]) -> Bool { @driver.hurry(Bays.of(bays)) }

// Runs each tick through `last`, and returns what happened on them.
pub fn Story.run_to(edit self, last: Int) -> List<(Int, Event)> {
  var log = List<(Int, Event)>()
  while @now < last {
    @now += 1
    @shelf.advance()
    events = with Shelf = edit @shelf { @driver.tick() }
    for event in events { log.push((@now, event)) }
  }

  log
}

// Runs each tick through `last`, and returns the tick and the bay of each start.
pub fn Story.starts_to(edit self, last: Int) -> List<(Int, Bay)> {
  @run_to(last)
    .filter_map(((tick, event)) => if event is :started(bay) { (tick, bay) } else { none })
}

// The drive starts over, so the next tick finds that it isn't at speed.
pub fn Story.stall(edit self, bay: Bay) { @shelf.ages[bay] = 0 }

pub fn Story.row(self, bay: Bay) -> Row {
  @driver.timetable().rows.first_where(row => row.bay == bay) else panic("the bay is empty")
}
