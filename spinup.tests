import random

import ./shelf { Shelf }
import ./simulator { SimulatedDrive, SimulatedShelf }

const everything = Bays.whole_shelf()

fn shelf_of(count: Size) -> SimulatedShelf {
  var shelf = SimulatedShelf.new(other_load: 500)
  for bay in 0..count { shelf.insert(bay, SimulatedDrive { id: u64(bay) }) }
  shelf
}

fn driver_for(edit shelf: SimulatedShelf, settings: Config, learned: [Learned] = []) -> Driver {
  with Shelf = edit shelf { Driver.new(settings, learned) }
}

fn answers_in(events: [Event]) -> List<Event> {
  events.filter(happened => happened is :served(_) | :refused(_, _))
}

test "a full shelf starts one by one, and then far faster with what was learned" {
  settings = Config { limit: 14_000, drift_percent: 0 }
  var shelf = shelf_of(24)
  var first = driver_for(edit shelf, settings)
  first.spin_up(everything)
  _ = shelf.run(edit first)
  expect first.rack.now == 1 + 24 * 34 and first.learned().size == 24

  shelf = shelf_of(24)
  var second = driver_for(edit shelf, settings, first.learned())
  second.spin_up(everything)
  expect shelf.run(edit second).size == 48  // Each drive starts once, and reaches speed.
  expect shelf.powered == everything and second.rack.now < first.rack.now / 4
  expect 13_500 < shelf.highest_current <= 13_750
}

test "a request is served when its last drive is at speed, and at once if they all are" {
  var shelf = shelf_of(3)
  var driver = driver_for(edit shelf, Config { limit: 9_000 })
  pair = Bays.of([0, 2])
  driver.request(pair)
  expect driver.spin_down(Bays.of([1, 2])) fails InUse { .. }
  expect shelf.run(edit driver).last_items(3) == [:at_speed(2), :learned(2), :served(pair)]
  driver.request(pair)
  driver.request(Bays.empty())
  expect shelf.step(edit driver) == [:served(pair), :served(Bays.empty())]
  driver.spin_down(everything)
  expect shelf.run(edit driver) == [:stopped(0), :stopped(2)]
}

test "a request is refused for an empty bay or a failed drive, until that's retried" {
  var shelf = shelf_of(2)
  shelf.insert(0, SimulatedDrive { id: 0, is_stuck: true })
  var driver = driver_for(edit shelf, Config { limit: 9_000 })
  (pair, gappy) = (Bays.of([0, 1]), Bays.of([1, 5]))
  driver.request(pair)
  driver.request(gappy)
  expect shelf.run(edit driver) == [
    :refused(gappy, Bays.of([5])),
    :started(0),
    :failed(0, :no_speed),
    :refused(pair, Bays.of([0])),
  ]

  shelf.insert(0, SimulatedDrive { id: 0 })
  driver.retry(0)
  driver.request(pair)
  expect shelf.run(edit driver).last() == :served(pair)
}

test "a replacement is measured, and takes over from the drive that was running" {
  var shelf = shelf_of(1)
  var driver = driver_for(edit shelf, Config { limit: 9_000 })
  driver.request(Bays.of([0]))
  _ = shelf.run(edit driver)
  shelf.insert(0, SimulatedDrive { id: 50, peak: 2_800 })
  expect shelf.run(edit driver) == [:changed(0), :started(0), :at_speed(0), :learned(0)]
  expect driver.learned().map(entry => (entry.drive, entry.profile.peak())) == [(50, 2_800)]
}

test "a drive with no room is reported once, and starts when another is stopped" {
  var shelf = shelf_of(2)
  var driver = driver_for(edit shelf, Config { limit: 4_000 })
  driver.request(Bays.of([0]))
  driver.request(Bays.of([1]))
  expect shelf.run(edit driver).last() == :no_room(1)
  expect shelf.run(edit driver) == []
  driver.spin_down(Bays.of([0]))
  expect shelf.run(edit driver).last() == :served(Bays.of([1]))
}

test "a canceled request starts nothing" {
  var shelf = shelf_of(2)
  var driver = driver_for(edit shelf, Config { limit: 9_000 })
  driver.request(Bays.of([0]))
  expect driver.cancel(Bays.of([0])) and shelf.run(edit driver) == []
}

test "a stream of popular requests passes a large group exactly as often as is allowed" {
  max_overtakes = each(0, 1, 3)
  var shelf = shelf_of(12)
  var driver = driver_for(edit shelf, Config { limit: 9_000, max_overtakes })
  driver.request(Bays.of([0, 1, 2, 3]))
  var order = List<Bay>()
  while order.size < 12 {
    for bay in 4..12 { driver.request(Bays.of([bay])) }
    for happened in shelf.step(edit driver) {
      if happened is :started(bay) { order.push(bay) }
    }
  }

  expect order[max_overtakes..max_overtakes + 4] == [0, 1, 2, 3]
}

test "the timetable shows what has happened and what's planned" {
  var shelf = shelf_of(7)
  var driver = driver_for(edit shelf, Config { limit: 5_000, timeout_ticks: 40, drift_percent: 0 })
  driver.spin_up(Bays.of([0, 1, 2, 3]))
  _ = shelf.run(edit driver)

  shelf = shelf_of(7)
  shelf.insert(0, SimulatedDrive { id: 0, is_stuck: true })
  driver = driver_for(
    edit shelf,
    Config { limit: 4_000, timeout_ticks: 40, drift_percent: 0 },
    driver.learned(),
  )
  driver.spin_up(Bays.of([0, 1]))
  _ = shelf.run(edit driver)
  driver.spin_up(Bays.of([2, 3, 4]))
  for _ in 0..10 { _ = shelf.step(edit driver) }
  driver.request(Bays.of([5]))
  expect "{driver.timetable()}" == """
    bay  start    end
      0      1     41  ##########..............................  cut: didn't reach speed
      1     42     74  ..........#########.....................  running
      2     76    108  ..................###------.............  spinning up
      3     99    131  ........................---------.......  planned
      4      -      -  ........................................  no room
      5      -      -  ........................................  waiting
      6      -      -  ........................................  off
    """
}

test "a drive that was already running has no times" {
  var shelf = shelf_of(1)
  with Shelf = edit shelf { Shelf.power_on(0) }
  for _ in 0..40 { shelf.advance() }
  expect driver_for(edit shelf, Config { limit: 9_000 }).timetable().rows
    == [Row { bay: 0, status: :running }]
}

fn mixed_shelf(seed: u32) -> SimulatedShelf {
  var rng = random.new(seed), shelf = SimulatedShelf.new()
  for bay in 0..24 {
    (peak, running) = (u32(900 + rng.below(2_000)), u32(100 + rng.below(300)))
    (wake_ticks, peak_ticks) = (u16(rng.below(12)), u16(rng.below(12)))
    shelf.insert(bay, SimulatedDrive { id: u64(bay), peak, running, wake_ticks, peak_ticks })
  }

  shelf
}

test "drives that keep to their profiles keep to the first timetable" (seed: u32, extra: u8) {
  settings = Config { limit: 13_000 + 50 * u32(extra), drift_percent: 0 }
  var shelf = mixed_shelf(seed)
  var driver = driver_for(edit shelf, settings)
  driver.spin_up(everything)
  _ = shelf.run(edit driver)

  shelf = mixed_shelf(seed)
  driver = driver_for(edit shelf, settings, driver.learned())
  driver.spin_up(everything)
  driver.request(everything.filter(bay => bay % 2 == 0))
  _ = shelf.step(edit driver)
  planned = driver.timetable().rows
  _ = shelf.run(edit driver)
  expect driver.timetable().rows == planned.map(row => Row { ..row, status: :running })
  expect shelf.highest_current <= settings.limit - settings.margin
}

test "a drive that's being measured has no end yet, and an empty shelf has no rows" {
  var shelf = shelf_of(0)
  var driver = driver_for(edit shelf, Config { limit: 9_000 })
  expect "{driver.timetable()}" == "bay  start    end"
  shelf.insert(0, SimulatedDrive { id: 0 })
  driver.spin_up(everything)
  for _ in 0..4 { _ = shelf.step(edit driver) }
  expect "{driver.timetable()}".ends_with("  0      1      -  ###{".".repeat(37)}  spinning up")
}

// The simulator's default drives are measured, and then each wakes later, and peaks and tapers for
// longer. Returns the highest current, and how many starts were undone.
fn boot_slower_drives(
  wake_ticks: u16,
  margin: u32 = 250,
  rest_ticks: u16 = 80,
  drift_percent: Drift = 0,
) -> (Int, Int) {
  settings = Config { limit: 14_000, margin, rest_ticks, drift_percent }
  var shelf = SimulatedShelf.new(), slower = SimulatedShelf.new()
  for bay in 0..24 {
    drive = SimulatedDrive { id: u64(bay) }
    shelf.insert(bay, drive)
    slower.insert(bay, SimulatedDrive { ..drive, wake_ticks, peak_ticks: 14, taper_ticks: 16 })
  }

  var driver = driver_for(edit shelf, settings)
  driver.spin_up(everything)
  _ = shelf.run(edit driver)

  driver = driver_for(edit slower, settings, driver.learned())
  driver.spin_up(everything)
  var undone = 0
  while not driver.is_idle() {
    undone += slower.step(edit driver).count(happened => happened is :postponed(_))
    expect slower.current() <= settings.limit  // An overload ends at the tick that reads it.
  }

  expect slower.powered == everything
  (slower.highest_current, undone)
}

// README.md quotes some of these numbers.
test "slower drives can pass the limit until the next reading, even with a wider margin" {
  expect boot_slower_drives(wake_ticks: 7) == (13_750, 7)
  expect boot_slower_drives(wake_ticks: 7, margin: 750) == (13_550, 3)
  expect boot_slower_drives(wake_ticks: 8) == (14_200, 13)
  expect boot_slower_drives(wake_ticks: 8, rest_ticks: 0) == (14_200, 13)
  expect boot_slower_drives(wake_ticks: 8, margin: 500) == (13_550, 8)
  expect boot_slower_drives(wake_ticks: 9, margin: 500) == (14_050, 11)
}

test "slower drives start with nothing undone once the allowance covers them" {
  expect boot_slower_drives(wake_ticks: 8, drift_percent: 10) == (13_300, 3)
  expect boot_slower_drives(wake_ticks: 8, drift_percent: 20) == (13_100, 0)
}

test "of two starts on one tick, the later request's is undone" {
  (first, second) = each((0, 1), (1, 0))
  var shelf = shelf_of(2)
  var driver = driver_for(edit shelf, Config { limit: 5_000, max_overtakes: 0 })
  driver.spin_up(everything)
  _ = shelf.run(edit driver)
  driver.spin_down(everything)
  _ = shelf.run(edit driver)

  driver.request(Bays.of([first]))
  driver.request(Bays.of([second]))
  expect shelf.step(edit driver) == [:started(first), :started(second)]
  shelf.other_load += 1_000
  expect shelf.run(edit driver).first() == :postponed(second)
}

test "a drive that was measured as the load rose can be recovered" {
  var shelf = shelf_of(1)
  var driver = driver_for(edit shelf, Config { limit: 5_000, unknown_current: 2_000 })
  driver.spin_up(everything)
  expect shelf.step(edit driver) == [:started(0)]
  shelf.other_load += 2_000
  expect shelf.run(edit driver) == [:at_speed(0), :learned(0)]
  driver.spin_down(everything)
  expect shelf.run(edit driver) == [:stopped(0)]

  driver.request(Bays.of([0]))
  expect shelf.run(edit driver) == [:no_room(0)]
  driver.forget(0)
  expect shelf.run(edit driver).last() == :served(Bays.of([0]))
}

test "any settings and saved profiles end in an answer, or a report of no room" (
  settings: Config,
  profiles: [Profile; 3],
) {
  var shelf = shelf_of(3)
  saved = List.filled_by(3, bay => Learned { bay, drive: u64(bay), profile: profiles[bay] })
  var driver = driver_for(edit shelf, settings, saved)
  driver.request(Bays.of([0, 1, 2]))
  expect shelf.run(edit driver)
    .any(happened => happened is :served(_) | :refused(_, _) | :no_room(_))
}

test "a drive that has no room again after its start is undone is reported again" {
  var shelf = shelf_of(1)
  profile = Profile { samples: List.filled(32, u32(2_000)), running: 400 }
  saved = [Learned { bay: 0, drive: 0, profile }]
  var driver = driver_for(edit shelf, Config { limit: 2_500 }, saved)
  driver.spin_up(everything)
  expect shelf.run(edit driver) == [:no_room(0)]
  shelf.other_load = 0
  expect shelf.step(edit driver) == [:started(0)]
  shelf.other_load = 2_400
  expect shelf.run(edit driver) == [:postponed(0), :no_room(0)]
}

test "a running drive that seizes isn't served, loses its power, and has no unknown one beside it" {
  var shelf = shelf_of(2)
  var driver = driver_for(edit shelf, Config { limit: 4_200 })
  (seized, unknown) = (Bays.of([0]), Bays.of([1]))
  driver.request(seized)
  _ = shelf.run(edit driver)

  shelf.insert(0, SimulatedDrive { id: 0, is_stuck: true })
  driver.request(seized)
  driver.request(unknown)
  expect answers_in(shelf.run(edit driver)) == [:refused(seized, seized), :served(unknown)]
  expect shelf.powered == unknown and shelf.highest_current == 2_500
}

test "a small drive doesn't take a request's room on the tick that another reaches speed" {
  // Each drive holds its peak until the tick after it's at speed.
  var shelf = SimulatedShelf.new(), saved = List<Learned>()
  for bay, peak in [u32(2_000), 2_000, 400] {
    id = u64(bay)
    shelf.insert(bay, SimulatedDrive { id, peak, wake_ticks: 0, peak_ticks: 4, taper_ticks: 0 })
    profile = Profile { samples: List.filled(4, peak), running: 400 }
    saved.push(Learned { bay, drive: id, profile })
  }

  var driver = driver_for(edit shelf, Config { limit: 2_600, margin: 0 }, saved)
  driver.request(Bays.of([0, 1]))
  if each(true, false) { driver.spin_up(Bays.of([2])) } else { driver.request(Bays.of([2])) }
  expect answers_in(shelf.run(edit driver)).has(:served(Bays.of([0, 1])))
}

test "a drive that's later than its profile has no end in the timetable" {
  var shelf = shelf_of(0)
  shelf.insert(0, SimulatedDrive { id: 0, is_stuck: true })
  profile = Profile { samples: List.filled(10, u32(2_000)), running: 400 }
  saved = [Learned { bay: 0, drive: 0, profile }]
  var driver = driver_for(edit shelf, Config { limit: 9_000, drift_percent: 0 }, saved)
  driver.spin_up(everything)
  for _ in 0..10 { _ = shelf.step(edit driver) }
  expect driver.timetable().rows == [Row { bay: 0, status: :spinning_up, start: 1, end: 11 }]
  _ = shelf.step(edit driver)
  expect driver.timetable().rows == [Row { bay: 0, status: :spinning_up, start: 1 }]
}
