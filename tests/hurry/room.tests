// An urgent group spares earlier groups' room (rule 14 in NOTES.md).

import random

import ../../bays { Bay, Bays }
import ../../spinup { Config }
import ../setup { Setup, small_shelf }
import ../story { timed_drive }
import ./helpers { Outcome, answers, outcome, peak_that_fits_beside, start_order }

// Known drives

test "an urgent group doesn't take an earlier one's room" {
  setup = Setup.usual(2, Config { limit: 2_900, drift_percent: 0 }).with_drive(0, peak: 2_600)
  var story = setup.asked_for([[0], [1]])
  expect story.hurry([1])
  expect outcome(edit story) == Outcome { starts: "0@1 1@26", served: "[0]@33 [1]@58" }
}

test "an urgent group goes straight after the one whose room it would take" {
  setup = small_shelf.with_drive(0, peak_that_fits_beside(0))
  var story = setup.asked_for([[0], [1], [2], [3]])
  expect story.hurry([3]) and start_order(edit story) == [0, 3, 1, 2]
}

test "an urgent group goes first if it's only a popular one that puts the room at risk" {
  setup = small_shelf.with_drive(0, peak_that_fits_beside(1))
  var story = setup.asked_for([[0], [1], [1], [2]])
  expect story.hurry([2]) and start_order(edit story) == [2, 0, 1]
}

test "as many urgent groups go first as an earlier one has room for" {
  setup = small_shelf.with_drive(0, peak_that_fits_beside(1))
  var story = setup.asked_for([[0], [1], [2], [3]])
  expect story.hurry([3]) and story.hurry([2]) and start_order(edit story) == [3, 0, 2, 1]
}

test "an urgent group doesn't take the room of one that's behind a drive that can never fit" {
  setup = small_shelf.with_drive(0, peak_that_fits_beside(0)).with_drive(5, peak: 9_000)
  var story = setup.asked_for([[5], [0], [1]])
  expect story.hurry([1]) and start_order(edit story) == [0, 1]
}

test "an urgent group doesn't take room that an earlier one only has in the favored order" {
  setup = small_shelf.with_drive(2, peak_that_fits_beside(0))
  var story = setup.asked_for([[0, 1], [2], [3]])
  expect story.hurry([3]) and start_order(edit story) == [2, 3, 0, 1]
}

test "an urgent group doesn't take room that an earlier one owes to a group that shares its drive" {
  setup = small_shelf.with_drive(2, peak_that_fits_beside(0))
  var story = setup.asked_for([[0], [1, 2], [3], [2], [2]])
  expect story.hurry([3]) and start_order(edit story) == [2, 3, 0, 1]
}

test "an urgent group doesn't take room that an earlier one has in the order that wasn't chosen" {
  setup =
    Setup.usual(4, Config { limit: 4_200 }).with_drive(0, peak: 2_800).with_drive(1, peak: 2_800)
  var story = setup.asked_for([[1, 2, 3], [0], [2, 3]])
  expect story.hurry([2, 3]) and outcome(edit story).served == "[0]@60 [1, 2, 3]@108 [2, 3]@108"
}

test "an urgent group may take a later one's room" {
  setup = small_shelf.with_drive(2, peak_that_fits_beside(0))
  var story = setup.asked_for([[0], [1], [2], [2]])
  expect story.hurry([1]) and start_order(edit story) == [1, 0]
}

test "an urgent group that can never fit doesn't hold up the others" {
  setup = small_shelf.with_drive(0, peak_that_fits_beside(0)).with_drive(5, peak: 9_000)
  var story = setup.asked_for([[0], [5], [1]])
  expect story.hurry([5]) and start_order(edit story) == [0, 1] and story.row(5).status is :no_room
}

// New drives

test "an urgent group doesn't take the room of an earlier one's new drives" {
  (limit, served) = each((u32(4_300), 123), (u32(4_100), 125))
  setup = Setup.usual(4, Config { limit }).with_new([0, 1])
  var story = setup.asked_for([[0, 1], [2, 3]])
  expect story.hurry([2, 3])
  expect outcome(edit story).served == "[0, 1]@68 [2, 3]@{served}"
}

test "an urgent drive that's new doesn't take an earlier one's room" {
  setup = Setup.usual(2, Config { limit: 3_300 }).with_drive(0, peak: 3_000).with_new([1])
  var story = setup.asked_for([[0], [1]])
  expect story.hurry([1])
  expect story.run_to(300).last_items(2) == [(33, :served(Bays.of([0]))), (34, :no_room(1))]
}

test "an urgent group allows a new drive a third of `unknown_current`, to the milliamp" {
  is_earlier_new = each(true, false)
  new: List<Bay> = if is_earlier_new { [0, 1] } else { [2] }
  (enough, is_tight) = (if is_earlier_new { 5_050 } else { 4_050 }, each(false, true))
  config = Config { limit: u32(enough - Int(is_tight)) }
  setup = Setup.usual(4, config).with_new(new)
  var story = setup.asked_for([[0, 1], [2, 3]])
  expect story.hurry([2, 3])
  expect story.starts_to(1).first() == (1, if is_tight { 0 } else { 2 })
}

test "an urgent drive that's new doesn't use up the overtake that an earlier one's room needs" {
  setup = Setup.usual(4, Config { limit: 5_300, max_overtakes: 1 })
    .with_drive(0, running: 1_000)
    .with_drive(1, running: 1_000)
    .with_new([2, 3])
  var story = setup.asked_for([[0, 1], [2], [3]])
  expect story.hurry([3])
  expect outcome(edit story).served.starts_with("[2]@34 ")
}

test "an urgent group that only fits by going first does, though its own new drive may crowd it" {
  setup = Setup.usual(3, Config { limit: 3_900 })
    .with_drive(0, peak: 1_500, running: 800)
    .with_drive(2, peak: 2_800)
    .with_new([1])
  var story = setup.asked_for([[0], [1, 2]])
  expect story.hurry([1, 2])
  expect story.starts_to(300).map(((_, bay)) => bay) == [1, 2, 0]
}

// The groups that follow an urgent one, or that it waits for

test "no ordinary group passes new drives that only had room for an urgent one" {
  setup = Setup.usual(5, Config { limit: 5_050 }).with_drive(0, running: 1_000).with_new([0, 1])
  var story = setup.asked_for([[0, 1], [2], [3, 4]])
  expect story.hurry([3, 4])
  expect story.starts_to(300).map(((_, bay)) => bay) == [3, 4, 0, 1, 2]
}

test "later groups only have to spare a group's room if an urgent one that passed it did" {
  (limit, next) = each((5_249, Bay(3)), (5_250, Bay(0)))
  setup = Setup.usual(4, Config { limit: u32(limit) }).with_all_new()
  var story = setup.asked_for([[0, 1], [2], [3]])
  expect story.hurry([2]) and story.run_to(34).last() == (34, :served(Bays.of([2])))
  if each(false, true) { expect story.hurry([3]) }
  expect story.starts_to(35) == [(35, next)]
}

test "a favored drive that's new hides another's harm to an earlier group, hurried or not" {
  setup = Setup.usual(4, Config { limit: 4_000 })
    .with_drive(0, peak: 3_300)
    .with_drive(1, peak: 3_300)
    .with_drive(2, peak: 2_800)
    .with_new([3])
  var story = setup.asked_for([[0, 1], [2], [3], [3]])
  if each(false, true) { expect story.hurry([3]) }
  expect story.starts_to(300).map(((_, bay)) => bay) == [3, 2]
}

test "a new drive doesn't hide others' harm to a group that an urgent one waits for" {
  setup = Setup.usual(7, Config { limit: 4_000 })
    .with_drive(0, peak: 3_300)
    .with_drive(1, peak: 3_300)
    .with_drive(2, peak: 2_800)
    .with_new([3])
  var story = setup.asked_for([[0, 1], [2], [4, 5, 6], [3], [3]])
  expect story.hurry([4, 5, 6]) and outcome(edit story).served.starts_with("[0, 1]@")
}

// Random shelves

// Its drives run on anything up to a third of `unknown_current`.
fn Setup.random(edit rng: random.Rng) -> Setup {
  (unknown_current, share) = (2_400 + rng.below(1_000), rng.float())
  limit = unknown_current + 250 + rng.below(4_000)
  drives = List.filled_by(9, bay => {
    (peak, running) = (rng.between(1_200, unknown_current), rng.between(1, unknown_current / 3))
    timed_drive(u64(bay), 1, 2, 1, u32(peak), u32(running))
  })

  Setup {
    config: Config { limit: u32(limit), unknown_current: u32(unknown_current) },
    drives,
    new: Bays.whole_shelf().iter().filter(bay => bay < drives.size and rng.chance(share)),
  }
}

fn Setup.at_worst(self) -> Setup {
  var worst = copy self
  for bay in @new { worst.drives[bay].running = @config.unknown_current / 3 }
  worst
}

// Whether the group is served if nothing else is asked for, on top of the drives in `running`.
fn Setup.fits(self, group: List<Bay>, running: [Bay] = []) -> Bool {
  var story = @asked_for([group])
  expect story.hurry(group)
  story.shelf.other_load = running.sum(bay => Int(@drives[bay].running))
  story.run_to(30).any(((_, event)) => event is :served(_))
}

test "an urgent group goes first just if it would anyway, or the earlier one is sure to fit" (
  seed: u32,
) {
  var rng = random.new(seed)
  for _ in 0..20 {
    setup = Setup.random(edit rng)
    groups = List.filled_by(3, at => List.filled_by(1 + rng.below(3), own => Bay(3 * at + own)))
    (earlier, urgent) = (groups[0], groups[1])
    if not setup.fits(earlier) or not setup.fits(urgent) { continue }

    // Any of them may be the favored one, even the third, which comes last.
    requests = [earlier, urgent] + List.filled_by(rng.below(6), _ => groups[rng.below(3)])
    var story = setup.asked_for(requests), unhurried = setup.asked_for(requests)
    expect story.hurry(urgent)
    log = story.run_to(70)
    :started(first) = log[0].1 else panic("nothing started")
    usual_first = unhurried.starts_to(1)[0].1
    is_sure = setup.at_worst().fits(earlier, running: urgent)
    expect urgent.has(first) == (is_sure or urgent.has(usual_first))

    // The earlier one can only lose its room if the urgent one has more requests for each drive.
    is_favored = requests.count(bays => bays == urgent) * earlier.size
      > requests.count(bays => bays == earlier) * urgent.size
    if is_sure or not is_favored { expect answers(log).has(Bays.of(earlier)) }
  }
}
