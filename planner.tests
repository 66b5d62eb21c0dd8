import ./config { Config }
import ./event { Event }
import ./rack { Learned }
import ./shelf { Milliamps, Shelf }
import ./simulator { SimulatedDrive, SimulatedShelf }

// Plans a whole shelf of drives with these peaks, on a supply of 100. Each takes two ticks and then
// draws 1, and one with no peak is unknown.
fn plan_for(peaks: [Milliamps?], requests: [List<Bay>] = [], max_overtakes: Size = 8) -> Plan {
  var shelf = SimulatedShelf.new(), learned = List<Learned>(), queue = Queue.new(max_overtakes)
  for bay, known_peak in peaks {
    shelf.insert(bay, SimulatedDrive { id: u64(bay) })
    peak = known_peak else continue
    learned.push(Learned {
      bay,
      drive: u64(bay),
      profile: Profile { samples: [peak, 1], running: 1 },
    })
  }

  for bays in requests { queue.add(Bays.of(bays)) }
  with Shelf = edit shelf {
    var rack =
      Rack.new(Config { limit: 100, margin: 0, unknown_current: 50, drift_percent: 0 }, learned)
    var events = List<Event>()
    rack.observe(edit events)
    plan(rack, queue, Bays.whole_shelf(), Bays.empty(), Bays.empty())
  }
}

fn Plan.summary(self) -> Text { @starts.map(start => "{start.bay}@{start.delay}").join(" ") }

test "the hungriest drive goes first, and small ones fill the gaps" {
  expect plan_for([10, 60, 90, 30]).summary() == "2@0 1@2 3@2 0@0"
}

test "requested drives go before the rest" {
  expect plan_for([90, 60, 60], [[2]]).summary() == "2@0 0@2 1@4"
}

test "the group with the most requests for each drive goes first, and the earlier one wins a tie" {
  expect plan_for([60, 60, 60], [[0, 1], [2]]).summary() == "2@0 0@2 1@4"
  expect plan_for([60, 60, 60], [[0, 1], [2], [0, 1]]).summary() == "0@0 1@2 2@4"
  expect plan_for([60, 60], [[0], [1], [1]]).summary() == "1@0 0@2"
}

test "a group is only passed as often as is allowed, and only by whole groups" {
  expect plan_for([60, 60, 60, 60], [[0, 1], [2], [3]], 1).summary() == "2@0 0@2 1@4 3@6"
  expect plan_for([60, 60, 60], [[0], [1, 2], [1, 2], [1, 2]], 1).summary() == "0@0 1@2 2@4"
}

test "filling a gap counts as overtaking" {
  expect plan_for([60, 60, 5, 5], [[0, 1]], 1).summary() == "0@0 1@2 2@0 3@2"
}

test "a group isn't passed if that would leave it no room" {
  expect plan_for([100, 60], [[0], [1], [1]]).summary() == "0@0 1@2"
}

test "a drive that can't fit is reported, and only holds others back once it can't be overtaken" {
  plan = plan_for([101, 60, 60], [[0], [1], [2]], 1)
  expect plan.summary() == "1@0" and plan.no_room == Bays.of([0])
}

test "an unknown drive waits for a quiet tick, and ends the plan" {
  expect plan_for([10, none, 10], [[0]]).summary() == "0@0 1@3"
  expect plan_for([10, none, none]).summary() == "1@0"
}
