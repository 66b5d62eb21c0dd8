import random

import ../bays { Bay }
import ../config { Config }
import ../event { Event }
import ../profile { Profile }
import ../rack/rack { Learned }
import ../shelf { Milliamps, Shelf }
import ../simulator { SimulatedDrive, SimulatedShelf }

// Plans a whole shelf of drives with these peaks, on a supply of 100. Each takes two ticks and then
// draws 1, and one with no peak is unknown.
fn plan_for(
  peaks: [Milliamps?],
  requests: [List<Bay>] = [],
  max_overtakes: Size = 8,
  hurried: [List<Bay>] = [],
) -> Plan {
  var shelf = SimulatedShelf.new(), learned = List<Learned>(), queue = Queue.new(max_overtakes)
  for bay, known_peak in peaks {
    shelf.insert(bay, SimulatedDrive { id: u64(bay) })
    peak = known_peak else continue
    learned.push(Learned {
      bay,
      drive: u64(bay),
      profile: Profile { samples: [peak, 1], running: 1 },
    })
  }

  for bays in requests { queue.add(Bays.of(bays)) }
  for bays in hurried { expect queue.hurry(Bays.of(bays)) }
  with Shelf = edit shelf {
    var rack =
      Rack.new(Config { limit: 100, margin: 0, unknown_current: 50, drift_percent: 0 }, learned)
    var events = List<Event>()
    rack.observe(edit events)
    var passes = Passes.new()
    plan(rack, queue, Bays.whole_shelf(), Bays.empty(), edit passes)
  }
}

fn Plan.summary(self) -> Text { @starts.map(start => "{start.bay}@{start.delay}").join(" ") }

test "the hungriest drive goes first, and small ones fill the gaps" {
  expect plan_for([10, 60, 90, 30]).summary() == "2@0 1@2 3@2 0@0"
}

test "requested drives go before the rest" {
  expect plan_for([90, 60, 60], [[2]]).summary() == "2@0 0@2 1@4"
}

test "the group with the most requests for each drive goes first, and the earlier one wins a tie" {
  expect plan_for([60, 60, 60], [[0, 1], [2]]).summary() == "2@0 0@2 1@4"
  expect plan_for([60, 60, 60], [[0, 1], [2], [0, 1]]).summary() == "0@0 1@2 2@4"
  expect plan_for([60, 60], [[0], [1], [1]]).summary() == "1@0 0@2"
}

test "a group is only passed as often as is allowed, and only by whole groups" {
  expect plan_for([60, 60, 60, 60], [[0, 1], [2], [3]], 1).summary() == "2@0 0@2 1@4 3@6"
  expect plan_for([60, 60, 60], [[0], [1, 2], [1, 2], [1, 2]], 1).summary() == "0@0 1@2 2@4"
}

test "filling a gap counts as overtaking" {
  expect plan_for([60, 60, 5, 5], [[0, 1]], 1).summary() == "0@0 1@2 2@0 3@2"
}

test "a group isn't passed if that would leave it no room" {
  expect plan_for([100, 60], [[0], [1], [1]]).summary() == "0@0 1@2"
}

test "a drive that can't fit is reported, and only holds others back once it can't be overtaken" {
  plan = plan_for([101, 60, 60], [[0], [1], [2]], 1)
  expect plan.summary() == "1@0" and plan.no_room == Bays.of([0])
}

test "an unknown drive waits for a quiet tick, and ends the plan" {
  expect plan_for([10, none, 10], [[0]]).summary() == "0@0 1@3"
  expect plan_for([10, none, none]).summary() == "1@0"
}

// The drives in the order in which they were given room, given that none is resting.
fn Plan.placed(self) -> List<Bay> {
  var placed = @starts.map(start => start.bay)
  for held in @held { placed.push_unique(held.bay) }
  placed
}

// Those that were given room before the last of these, or all of them if the plan ends too soon.
fn Plan.placed_before(self, bays: [Bay]) -> List<Bay> {
  placed = @placed()
  placed[..bays.map(bay => placed.find(bay) else placed.size).max() else 0]
}

test "no plan puts an ordinary drive before an urgent group that it would follow unhurried" (
  seed: u32,
) {
  var rng = random.new(seed)
  for _ in 0..100 {
    share = rng.float() / 2.0
    peaks: List<Milliamps?> =
      List.filled_by(8, _ => if rng.chance(share) { none } else { u32(100 - rng.below(10)) })
    groups = List.filled_by(
      2 + rng.below(4),
      _ => List.filled_by(1 + rng.below(3), _ => Bay(rng.below(8))),
    )
    requests = groups + List.filled_by(rng.below(6), _ => groups[rng.below(groups.size)])
    urgent = List.filled_by(1 + rng.below(3), _ => groups[rng.below(groups.size)])
    max_overtakes = rng.below(8)
    usual = plan_for(peaks, requests, max_overtakes)
    hurried = plan_for(peaks, requests, max_overtakes, urgent)
    for bays in urgent {
      if not bays.all(bay => usual.placed().has(bay) and not hurried.no_room.has(bay)) { continue }

      // A drive that had no room isn't in the usual plan, though its turn may have come first.
      for bay in hurried.placed_before(bays).filter(bay => not usual.no_room.has(bay)) {
        expect usual.placed_before(bays).has(bay) or urgent.any(group => group.has(bay))
      }
    }
  }
}
