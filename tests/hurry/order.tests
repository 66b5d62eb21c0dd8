// An urgent group goes ahead of the others, as far as overtakes and spin-ups let it.

import random

import ../../bays { Bay }
import ../../spinup { Config }
import ../setup { Setup, full_shelf, small_shelf }
import ../story { timed_drive }
import ./helpers { Outcome, backup, film, outcome }

test "a film that's hurried is served before the backup's nine pairs" {
  var story = full_shelf.asked_for(backup + [film])
  expect story.hurry(film)
  served = outcome(edit story).served
  expect served.starts_with("{film}@33 [0, 1]@53 ") and served.ends_with(" [16, 17]@165")
}

test "an urgent group goes before a smaller one with far more requests" {
  var story = small_shelf.asked_for([])
  for _ in 0..1_000 { story.request([0]) }
  story.request([1])
  story.request([2, 3, 4])
  expect story.hurry([2, 3, 4])
  Outcome { starts, served } = outcome(edit story)
  expect starts.starts_with("2@1 3@17 4@36 ") and served == "[2, 3, 4]@68 [0]@91 [1]@117"
}

test "urgent groups go in the order in which they were first hurried" {
  var story = small_shelf.asked_for([[0], [1], [2]])
  expect story.hurry([2]) and story.hurry([1]) and story.hurry([2])
  expect outcome(edit story).served == "[2]@33 [1]@49 [0]@68"
}

test "the next tick's timetable has the new order, and a spin-up carries on" {
  var story = small_shelf.asked_for([[0], [1], [2]])
  expect story.run_to(5) == [(1, :started(0))]
  expect story.hurry([2]) and story.run_to(6) == []
  expect story.row(2).status is :planned and story.row(2).start == 17
  expect story.row(1).status is :planned and story.row(1).start == 36
  expect outcome(edit story).served == "[0]@33 [2]@49 [1]@68"
}

test "a small drive fills a gap among an urgent group's starts" {
  var story = small_shelf.with_drive(2, peak: 100, running: 10).asked_for([[2], [0, 1]])
  expect story.hurry([0, 1]) and outcome(edit story).starts == "0@1 2@1 1@17"
}

test "hurrying can make a group later if it shares drives, since its own then go in another order" {
  setup = Setup.usual(3, Config { limit: 4_100 }).with_drive(0, peak: 1_800)
  var story = setup.asked_for([[0, 2], [0, 1, 2]])
  is_hurried = each(false, true)
  if is_hurried { expect story.hurry([0, 1, 2]) }
  expect outcome(edit story).served.ends_with("[0, 1, 2]@{if is_hurried { 71 } else { 60 }}")
}

test "with room and overtakes to spare, an urgent group is served as soon as if it were alone" (
  seed: u32,
) {
  var rng = random.new(seed)
  config = Config { limit: u32(7_000 + rng.below(2_000)), max_overtakes: 5, drift_percent: 0 }
  drives = List.filled_by(
    12,
    bay => timed_drive(u64(bay), rng.below(12), 1 + rng.below(12), 1 + rng.below(12)),
  )
  groups = List.filled_by(8, _ => List.filled_by(1 + rng.below(5), _ => Bay(rng.below(12))))
  setup = Setup { config, drives }
  for bays in groups {
    var alone = setup.asked_for([bays]), crowded = setup.asked_for(groups)
    answer = alone.run_to(200).last() else panic("nothing happened")
    expect answer.1 is :served(_) and crowded.hurry(bays) and crowded.run_to(200).has(answer)
  }
}

// Drives that have to be measured

test "an urgent drive that's unknown goes first, and alone" {
  var story = small_shelf.with_new([1]).asked_for([[0], [1]])
  expect story.hurry([1]) and outcome(edit story).starts == "1@1 0@34"
}

test "an urgent group waits for a measurement that has begun" {
  var story = small_shelf.with_new([0]).asked_for([[0], [1], [2]])
  expect story.starts_to(1) == [(1, 0)] and story.hurry([2])
  expect outcome(edit story).starts == "2@34 1@53"
}

test "on a large supply, one new drive doesn't keep an urgent group from going first" {
  (new, served) = each((0, 33), (20, 66))
  var story = full_shelf.with_new([new]).asked_for(backup + [film])
  expect story.hurry(film)
  expect outcome(edit story).served.starts_with("{film}@{served} ")
}

// Overtakes

test "urgent groups overtake only as often as is allowed" {
  (max_overtakes, starts) = each((0, "0@1 1@17 2@36"), (1, "2@1 0@17 1@36"), (2, "2@1 1@17 0@36"))
  var story = small_shelf.with_overtakes(max_overtakes).asked_for([[0], [1], [2]])
  expect story.hurry([2]) and story.hurry([1]) and outcome(edit story).starts == starts
}

test "an urgent group needs no overtakes for drives that an earlier one needs too" {
  var story = small_shelf.with_overtakes(0).asked_for([[0, 1, 2, 3], [2, 3]])
  expect story.hurry([2, 3]) and outcome(edit story).served == "[2, 3]@49 [0, 1, 2, 3]@91"
}

test "an urgent group that's too large to pass an earlier one still goes before later ones" {
  var story = small_shelf.with_overtakes(1).asked_for([[0], [1, 2], [3], [3]])
  expect story.hurry([1, 2])
  if each(true, false) { expect story.cancel([3]) and story.hurry([3]) }
  expect outcome(edit story).served == "[0]@33 [1, 2]@68 [3]@91"
}

test "the groups that an urgent one waits for keep their own order" {
  var story = small_shelf.with_overtakes(1).asked_for([[0], [1], [2, 3]])
  expect story.hurry([2, 3])
  if each(true, false) { expect story.hurry([1]) } else { story.request([1]) }
  expect outcome(edit story).served == "[1]@33 [0]@49 [2, 3]@91"
}
