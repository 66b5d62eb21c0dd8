// An urgent group keeps its usual place (rule 13 in NOTES.md).

import random

import ../../bays { Bay, Bays }
import ../../spinup { Config, Event }
import ../setup { Setup, full_shelf, small_shelf }
import ../story { timed_drive }
import ./helpers { answers, outcome, peak_that_fits_beside, start_order }

const arrays: List<List<Bay>> = [[0, 1, 2, 3, 4, 5], [6, 7, 8, 9, 10, 11], [12, 13, 14, 15, 16, 17]]

// One urgent group

test "a pair that would go before three new arrays still does if it's hurried" {
  var story = full_shelf.with_all_new().asked_for(arrays + [[18, 19]])
  _ = story.run_to(each(0, 10))
  if each(false, true) { expect story.hurry([18, 19]) }
  expect outcome(edit story).served == "[18, 19]@68 {arrays[0]}@272 {arrays[1]}@476 {arrays[2]}@680"
}

test "a known pair that would go before new arrays still does if it's hurried" {
  var story = full_shelf.with_new(arrays[0] + arrays[1]).asked_for(arrays + [[18, 19]])
  if each(false, true) { expect story.hurry([18, 19]) }
  served = outcome(edit story).served
  expect served.starts_with("[18, 19]@33 ") and arrays.all(bays => served.contains("{bays}@"))
}

test "an urgent pair that would go second doesn't wait for the arrays" {
  var story = full_shelf.with_all_new().asked_for(arrays + [[18, 19], [20, 21]])
  expect story.hurry([20, 21])
  log = story.run_to(136)
  answer = log.find_where(((_, event)) => event == :served(Bays.of([20, 21])))
  expect answer is some(at) and not log[..at].any(((_, event)) => event is :started(0..=17))
}

test "hurrying a favored group on a small supply costs neither it nor the earlier one its answer" {
  setup = Setup.usual(3, Config { limit: 3_675 })
    .with_drive(0, peak: 2_700, running: 200)
    .with_drive(1, peak: 2_400, running: 800)
    .with_drive(2, peak: 2_400, running: 100)
    .with_all_new()
  var story = setup.asked_for([[1, 2], [0, 2], [0, 2], [0, 2]])
  expect story.hurry([0, 2])
  expect outcome(edit story).served == "[0, 2]@68 [1, 2]@102"
}

test "an urgent group takes an earlier one's room if it would without the hurry" {
  setup = Setup.usual(3, Config { limit: 3_900 }).with_new([0, 1])
  var story = setup.asked_for([[0, 1], [2]])
  expect story.hurry([2])
  log = story.run_to(300)
  expect log.has((33, :served(Bays.of([2])))) and log.has((34, :started(0)))
  expect log.last() == (68, :no_room(1))
}

test "an urgent group isn't held to a usual place in which it has no room" {
  setup = Setup.usual(4, Config { limit: 3_900 })
    .with_drive(1, peak: 3_200, running: 700)
    .with_drive(2, running: 500)
    .with_drive(3, peak: 9_000)
    .with_new([0])
  var story = setup.asked_for([[3], [0], [1], [2], [2], [2], [1]])
  expect story.hurry([1])
  expect outcome(edit story).served == "[0]@34 [1]@66 [2]@94"
}

test "an urgent group that waits for its usual turn leaves those before it in their order" {
  setup = Setup.usual(6, Config { limit: 5_200 })
    .with_drive(2, running: 800)
    .with_drive(5, running: 900)
    .with_new([0, 2, 3, 4, 5])
  var story = setup.asked_for([[0], [1, 2], [1, 2], [1, 2], [3, 4], [3, 4], [3, 4], [5], [5]])
  if each(false, true) { expect story.hurry([3, 4]) }
  expect story.starts_to(300).map(((_, bay)) => bay) == [5, 2, 0, 1]
}

// Several urgent groups

test "an urgent group that would go first anyway still spares the room of an earlier urgent one" {
  setup = Setup.usual(3, Config { limit: 3_900 }).with_new([0, 1])
  var story = setup.asked_for([[0, 1], [2]])
  expect story.hurry([2])
  expect story.hurry([0, 1]) and outcome(edit story).served == "[0, 1]@68 [2]@100"
}

test "two pairs that would both go before new arrays go in the order in which they were hurried" {
  var story = full_shelf.with_all_new().asked_for(arrays + [[18, 19], [20, 21]])
  expect story.hurry([20, 21]) and story.hurry([18, 19])
  expect outcome(edit story).served.starts_with("[20, 21]@68 [18, 19]@136 ")
}

test "a pair that would go first doesn't wait for an array that's hurried after it" {
  var story = full_shelf.with_all_new().asked_for(arrays + [[18, 19]])
  expect story.hurry([18, 19]) and story.hurry(arrays[each(0..3)])
  expect outcome(edit story).served.starts_with("[18, 19]@68 ")
}

test "a favored group that's hurried second keeps its place while the first has to wait" {
  var story = small_shelf.with_overtakes(1).asked_for([[0], [1, 2], [3], [3]])
  expect story.hurry([1, 2]) and story.hurry([3])
  expect outcome(edit story).served == "[3]@33 [0]@49 [1, 2]@91"
}

test "a group that's hurried first leaves a favored urgent one the overtake or room for its place" {
  setup = each(small_shelf.with_overtakes(1), small_shelf.with_drive(0, peak_that_fits_beside(1)))
  var story = setup.asked_for([[0], [1], [1], [2]])
  expect story.hurry([2]) and story.hurry([1]) and start_order(edit story) == [1, 0, 2]
}

test "an urgent group that only takes its usual place doesn't cost the next one its own" {
  setup = Setup.usual(4, Config { limit: 5_250 }).with_all_new()
  var story = setup.asked_for([[0, 1], [2], [3], [2]])
  expect story.hurry([2])
  _ = story.run_to(each(0, 10))
  expect story.hurry([3]) and outcome(edit story).served == "[2]@34 [3]@68 [0, 1]@136"
}

test "a new drive doesn't hide that one urgent group would cost another its place" {
  // The first group can spare two overtakes, or else the room for two drives.
  config = each(Config { limit: 6_250 }, Config { limit: 14_000, max_overtakes: 2 })
  setup = Setup.usual(5, config).with_all_new()
  var story = setup.asked_for([[0, 1], [2], [3, 4]])
  expect story.hurry([3, 4])
  expect story.hurry([2]) and outcome(edit story).served.starts_with("[2]@34 ")
}

test "an urgent group doesn't slip past an earlier one among those that another waits for" {
  groups: List<List<Bay>> = [
    [2, 3, 5],
    [2, 5],
    [4],
    [1, 2, 4],
    [1, 2, 4],
    [1, 2, 4],
    [1, 5],
    [3, 5],
    [3, 5],
  ]
  setup = Setup.usual(6, Config { limit: 5_900 }).with_new([1, 2, 3, 4, 5])
  var story = setup.asked_for(groups)
  expect story.hurry([2, 5]) and story.hurry([3, 5]) and story.starts_to(1) == [(1, 4)]
}

// Random shelves

fn answers_before(log: [(Int, Event)], bays: [Bay]) -> List<Bays> {
  served = answers(log)
  served[..served.find(Bays.of(bays)) else panic("it wasn't served")]
}

test "on a first boot, an urgent group loses no place, and only gains on those sure to fit" (
  seed: u32,
) {
  // The drives run on so little that all of them fit, which the driver can't know in advance.
  var rng = random.new(seed), groups = List<List<Bay>>()
  spare = 1_100 + rng.below(6_000)
  drives = List.filled_by(12, bay => timed_drive(u64(bay), 1, 2, 1, running: 100))
  config = Config { limit: u32(3_250 + spare), max_overtakes: 12 }
  setup = Setup { config, drives }.with_all_new()
  for at in 0..4 {
    groups.push(List.filled_by(1 + rng.below(3), own => Bay(3 * at + own)))
  }

  requests = groups + List.filled_by(rng.below(6), _ => groups[rng.below(4)])
  for at, urgent in groups {
    var story = setup.asked_for(requests), unhurried = setup.asked_for(requests)
    tick = rng.below(2) * rng.below(20)
    var log = story.run_to(tick)
    if not story.hurry(urgent) { continue }
    log.append(story.run_to(80))
    ahead = answers_before(log, urgent)
    usually_ahead = answers_before(unhurried.run_to(80), urgent)
    expect ahead.all(group => usually_ahead.has(group))

    // Drives that were still new when the hurry took effect might each have run on 1,000.
    starts =
      log.filter_map(((when, event)) => if event is :started(bay) { (when, bay) } else { none })
    measured = starts.find_where(((when, bay)) => when > tick and urgent.has(bay)) else continue
    for earlier in groups[..at] {
      if ahead.has(Bays.of(earlier)) or not usually_ahead.has(Bays.of(earlier)) { continue }
      new = starts[measured..].count(((_, bay)) => urgent.has(bay) or earlier.has(bay))
      expect 100 * measured + 1_000 * (new - 1) <= spare
    }
  }
}
