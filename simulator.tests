const quick = SimulatedDrive { id: 1, wake_ticks: 1, peak_ticks: 2, taper_ticks: 2 }

fn readings(edit shelf: SimulatedShelf, count: Size) -> List<Milliamps> {
  List.filled_by(count, _ => {
    shelf.advance()
    with Shelf = edit shelf { Shelf.read_current() else panic("the sensor works") }
  })
}

test "a drive wakes, peaks and tapers, on top of the other load" {
  var shelf = SimulatedShelf.new(other_load: 1)
  shelf.insert(3, quick)
  with Shelf = edit shelf { Shelf.power_on(3) }
  expect readings(edit shelf, 4) == [151, 2_001, 2_001, 1_201]
  expect shelf.spinning_up() == Bays.of([3])
  expect readings(edit shelf, 2) == [401, 401]
  expect shelf.spinning_up().is_empty() and shelf.highest_current == 2_001
}

test "a stuck drive stays at its peak until it loses power" {
  var shelf = SimulatedShelf.new()
  shelf.insert(0, SimulatedDrive { ..quick, is_stuck: true })
  with Shelf = edit shelf { Shelf.power_on(0) }
  expect readings(edit shelf, 50).last() == 2_000 and shelf.spinning_up().has(0)
  with Shelf = edit shelf { Shelf.power_off(0) }
  expect readings(edit shelf, 1) == [0]
}

test "noise goes both ways, and isn't in the real current" {
  var shelf = SimulatedShelf.new(other_load: 100, noise: 2)
  seen = readings(edit shelf, 100)
  expect seen.min() == 98 and seen.max() == 102 and shelf.highest_current == 100
}
