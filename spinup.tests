import ./shelf { Shelf }
import ./simulator { SimulatedDrive, SimulatedShelf }

const everything = Bays.whole_shelf()

fn shelf_of(count: Size) -> SimulatedShelf {
  var shelf = SimulatedShelf.new(other_load: 500)
  for bay in 0..count { shelf.insert(bay, SimulatedDrive { id: u64(bay) }) }
  shelf
}

fn driver_for(edit shelf: SimulatedShelf, settings: Config, learned: [Learned] = []) -> Driver {
  with Shelf = edit shelf { Driver.new(settings, learned) }
}

test "a full shelf starts one by one, and then far faster with what was learned" {
  settings = Config { limit: 14_000 }
  var shelf = shelf_of(24)
  var first = driver_for(edit shelf, settings)
  first.spin_up(everything)
  _ = shelf.run(edit first)
  expect first.rack.now == 1 + 24 * 34 and first.learned().size == 24

  shelf = shelf_of(24)
  var second = driver_for(edit shelf, settings, first.learned())
  second.spin_up(everything)
  expect shelf.run(edit second).size == 48  // Each drive starts once, and reaches speed.
  expect shelf.powered == everything and second.rack.now < first.rack.now / 4
  expect 13_500 < shelf.highest_current <= 13_750
}

test "a request is served when its last drive is at speed, and at once if they all are" {
  var shelf = shelf_of(3)
  var driver = driver_for(edit shelf, Config { limit: 9_000 })
  pair = Bays.of([0, 2])
  driver.request(pair)
  expect driver.spin_down(Bays.of([1, 2])) fails InUse { .. }
  expect shelf.run(edit driver).last_items(3) == [:at_speed(2), :learned(2), :served(pair)]
  driver.request(pair)
  driver.request(Bays.empty())
  expect shelf.step(edit driver) == [:served(pair), :served(Bays.empty())]
  driver.spin_down(everything)
  expect shelf.run(edit driver) == [:stopped(0), :stopped(2)]
}

test "a request is refused for an empty bay or a failed drive, until that's retried" {
  var shelf = shelf_of(2)
  shelf.insert(0, SimulatedDrive { id: 0, is_stuck: true })
  var driver = driver_for(edit shelf, Config { limit: 9_000 })
  (pair, gappy) = (Bays.of([0, 1]), Bays.of([1, 5]))
  driver.request(pair)
  driver.request(gappy)
  expect shelf.run(edit driver) == [
    :refused(gappy, Bays.of([5])),
    :started(0),
    :failed(0, :no_speed),
    :refused(pair, Bays.of([0])),
  ]

  shelf.insert(0, SimulatedDrive { id: 0 })
  driver.retry(0)
  driver.request(pair)
  expect shelf.run(edit driver).last() == :served(pair)
}

test "a replacement is measured, and takes over from the drive that was running" {
  var shelf = shelf_of(1)
  var driver = driver_for(edit shelf, Config { limit: 9_000 })
  driver.request(Bays.of([0]))
  _ = shelf.run(edit driver)
  shelf.insert(0, SimulatedDrive { id: 50, peak: 2_800 })
  expect shelf.run(edit driver) == [:changed(0), :started(0), :at_speed(0), :learned(0)]
  expect driver.learned().map(entry => (entry.drive, entry.profile.peak())) == [(50, 2_800)]
}

test "a drive with no room is reported once, and starts when another is stopped" {
  var shelf = shelf_of(2)
  var driver = driver_for(edit shelf, Config { limit: 4_000 })
  driver.request(Bays.of([0]))
  driver.request(Bays.of([1]))
  expect shelf.run(edit driver).last() == :no_room(1)
  expect shelf.run(edit driver) == []
  driver.spin_down(Bays.of([0]))
  expect shelf.run(edit driver).last() == :served(Bays.of([1]))
}

test "a canceled request starts nothing" {
  var shelf = shelf_of(2)
  var driver = driver_for(edit shelf, Config { limit: 9_000 })
  driver.request(Bays.of([0]))
  expect driver.cancel(Bays.of([0])) and shelf.run(edit driver) == []
}

test "a stream of popular requests passes a large group exactly as often as is allowed" {
  max_overtakes = each(0, 1, 3)
  var shelf = shelf_of(12)
  var driver = driver_for(edit shelf, Config { limit: 9_000, max_overtakes })
  driver.request(Bays.of([0, 1, 2, 3]))
  var order = List<Bay>()
  while order.size < 12 {
    for bay in 4..12 { driver.request(Bays.of([bay])) }
    for happened in shelf.step(edit driver) {
      if happened is :started(bay) { order.push(bay) }
    }
  }

  expect order[max_overtakes..max_overtakes + 4] == [0, 1, 2, 3]
}
