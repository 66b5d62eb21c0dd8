// A group that's hurried goes ahead of the others.

import random

import ../bays { Bay, Bays }
import ../spinup { Config, Drift, Event }
import ./hardware { random_drive }
import ./setup { Setup, full_shelf, small_shelf }
import ./story { Story, timed_drive, usual_drive }

// Each is written as what@tick.
data Outcome { starts: Text, served: Text }

// Runs until all is done, in which time no drive may lose its power.
fn Story.outcome(edit self) -> Outcome {
  var starts = List<Text>(), served = List<Text>()
  for (tick, event) in @run_to(@now + 700) {
    expect event is :started(_) | :at_speed(_) | :learned(_) | :served(_) | :no_room(_)
    if event is :started(bay) { starts.push("{bay}@{tick}") }
    if event is :served(group) { served.push("{group}@{tick}") }
  }

  Outcome { starts: starts.join(" "), served: served.join(" ") }
}

const backup: List<List<Bay>> = List.filled_by(9, at => [Bay(2 * at), Bay(2 * at + 1)])
const film: List<Bay> = [18, 19, 20, 21, 22, 23]

test "a film that's hurried is served before the backup's nine pairs" {
  var story = full_shelf.asked_for(backup + [film])
  expect story.hurry(film)
  served = story.outcome().served
  expect served.starts_with("{film}@33 [0, 1]@53 ") and served.ends_with(" [16, 17]@165")
}

test "an urgent group goes before a smaller one with far more requests" {
  var story = small_shelf.asked_for([])
  for _ in 0..1_000 { story.request([0]) }
  story.request([1])
  story.request([2, 3, 4])
  expect story.hurry([2, 3, 4])
  Outcome { starts, served } = story.outcome()
  expect starts.starts_with("2@1 3@17 4@36 ") and served == "[2, 3, 4]@68 [0]@91 [1]@117"
}

test "urgent groups go in the order in which they were first hurried" {
  var story = small_shelf.asked_for([[0], [1], [2]])
  expect story.hurry([2]) and story.hurry([1]) and story.hurry([2])
  expect story.outcome().served == "[2]@33 [1]@49 [0]@68"
}

test "the next tick's timetable has the new order, and a spin-up carries on" {
  var story = small_shelf.asked_for([[0], [1], [2]])
  expect story.run_to(5) == [(1, :started(0))]
  expect story.hurry([2]) and story.run_to(6) == []
  expect story.row(2).status is :planned and story.row(2).start == 17
  expect story.row(1).status is :planned and story.row(1).start == 36
  expect story.outcome().served == "[0]@33 [2]@49 [1]@68"
}

test "only a group that's waiting can be hurried, by exactly its bays" {
  var story = small_shelf.asked_for([[0, 1]])
  story.driver.spin_up(Bays.of([2]))
  expect not (story.hurry([1]) or story.hurry([0, 1, 2]) or story.hurry([2]) or story.hurry([]))
  expect story.outcome() == Outcome { starts: "0@1 1@17 2@36", served: "[0, 1]@49" }
}

test "a group stays urgent until its last request is canceled" {
  var story = small_shelf.asked_for([[0], [1], [1]])
  expect story.hurry([1]) and story.cancel([1])
  if each(true, false) {
    expect story.outcome().served == "[1]@33 [0]@49"
  } else {
    expect story.cancel([1])
    story.request([1])
    expect story.outcome().served == "[0]@33 [1]@49"
  }
}

test "a request that joins an urgent group shares that, even if the first is canceled" {
  var story = small_shelf.asked_for([[0], [1]])
  expect story.hurry([1])
  story.request([1])
  expect story.cancel([1]) and story.outcome().served == "[1]@33 [0]@49"
}

test "a group that was served is no longer urgent" {
  var story = small_shelf.asked_for([[1]])
  expect story.hurry([1]) and story.run_to(33).last() == (33, :served(Bays.of([1])))
  expect not story.hurry([1]) and story.run_to(40) == []
  story.driver.spin_down(Bays.of([1]))
  expect story.run_to(50) == [(41, :stopped(1))]
  story.request([0])
  story.request([1])
  expect story.outcome().served == "[0]@83 [1]@99"
}

test "a group that was refused is no longer urgent" {
  var story = small_shelf.asked_for([[1]])
  story.shelf.put(1, none)
  expect story.hurry([1]) and story.run_to(1).last() == (1, :refused(Bays.of([1]), Bays.of([1])))
  expect not story.hurry([1])
  story.shelf.put(1, usual_drive(1))
  story.request([0])
  story.request([1])
  expect story.starts_to(300) == [(2, 0), (35, 1)]
}

test "an urgent group doesn't take an earlier one's room" {
  setup = Setup.usual(2, Config { limit: 2_900, drift_percent: 0 }).with_drive(0, peak: 2_600)
  var story = setup.asked_for([[0], [1]])
  expect story.hurry([1])
  expect story.outcome() == Outcome { starts: "0@1 1@26", served: "[0]@33 [1]@58" }
}

// On the small shelf, a drive with this peak only has room to start beside that many running ones.
fn peak_that_fits_beside(running: u32) -> u32 { 3_650 - 400 * running }

// The bays in the order of their starts, which the next tick's timetable has to foretell.
fn Story.order(edit self) -> List<Bay> {
  var starts = @starts_to(@now + 1)
  planned = @driver.timetable().rows.filter_map(row => (Int(try row.start), row.bay))
  starts.append(@starts_to(@now + 300))
  expect starts == planned
  starts.map(((_, bay)) => bay)
}

test "an urgent group goes straight after the one whose room it would take" {
  setup = small_shelf.with_drive(0, peak_that_fits_beside(0))
  var story = setup.asked_for([[0], [1], [2], [3]])
  expect story.hurry([3]) and story.order() == [0, 3, 1, 2]
}

test "an urgent group goes first if it's only a popular one that puts the room at risk" {
  setup = small_shelf.with_drive(0, peak_that_fits_beside(1))
  var story = setup.asked_for([[0], [1], [1], [2]])
  expect story.hurry([2]) and story.order() == [2, 0, 1]
}

test "as many urgent groups go first as an earlier one has room for" {
  setup = small_shelf.with_drive(0, peak_that_fits_beside(1))
  var story = setup.asked_for([[0], [1], [2], [3]])
  expect story.hurry([3]) and story.hurry([2]) and story.order() == [3, 0, 2, 1]
}

test "an urgent group doesn't take the room of one that's behind a drive that can never fit" {
  setup = small_shelf.with_drive(0, peak_that_fits_beside(0)).with_drive(5, peak: 9_000)
  var story = setup.asked_for([[5], [0], [1]])
  expect story.hurry([1]) and story.order() == [0, 1]
}

test "an urgent group doesn't take room that an earlier one only has in the favored order" {
  setup = small_shelf.with_drive(2, peak_that_fits_beside(0))
  var story = setup.asked_for([[0, 1], [2], [3]])
  expect story.hurry([3]) and story.order() == [2, 3, 0, 1]
}

test "nor room that an earlier one owes to a later group with the same drive" {
  setup = small_shelf.with_drive(2, peak_that_fits_beside(0))
  var story = setup.asked_for([[0], [1, 2], [3], [2], [2]])
  expect story.hurry([3]) and story.order() == [2, 3, 0, 1]
}

test "an urgent group may take a later one's room" {
  setup = small_shelf.with_drive(2, peak_that_fits_beside(0))
  var story = setup.asked_for([[0], [1], [2], [2]])
  expect story.hurry([1]) and story.order() == [1, 0]
}

test "an urgent group that can never fit doesn't hold up the others" {
  setup = small_shelf.with_drive(0, peak_that_fits_beside(0)).with_drive(5, peak: 9_000)
  var story = setup.asked_for([[0], [5], [1]])
  expect story.hurry([5]) and story.order() == [0, 1] and story.row(5).status is :no_room
}

test "urgent groups overtake only as often as is allowed" {
  (max_overtakes, starts) = each((0, "0@1 1@17 2@36"), (1, "2@1 0@17 1@36"), (2, "2@1 1@17 0@36"))
  var story = small_shelf.with_overtakes(max_overtakes).asked_for([[0], [1], [2]])
  expect story.hurry([2]) and story.hurry([1]) and story.outcome().starts == starts
}

test "an urgent group needs no overtakes for drives that an earlier one needs too" {
  var story = small_shelf.with_overtakes(0).asked_for([[0, 1, 2, 3], [2, 3]])
  expect story.hurry([2, 3]) and story.outcome().served == "[2, 3]@49 [0, 1, 2, 3]@91"
}

test "an urgent group that's too large to pass an earlier one still goes before later ones" {
  var story = small_shelf.with_overtakes(1).asked_for([[0], [1, 2], [3], [3]])
  expect story.hurry([1, 2])
  if each(true, false) { expect story.cancel([3]) and story.hurry([3]) }
  expect story.outcome().served == "[0]@33 [1, 2]@68 [3]@91"
}

test "a favored group that's hurried second keeps its place while the first has to wait" {
  var story = small_shelf.with_overtakes(1).asked_for([[0], [1, 2], [3], [3]])
  expect story.hurry([1, 2]) and story.hurry([3])
  expect story.outcome().served == "[3]@33 [0]@49 [1, 2]@91"
}

test "nor does the first use up the overtake or the room that it needs for that" {
  setup = each(small_shelf.with_overtakes(1), small_shelf.with_drive(0, peak_that_fits_beside(1)))
  var story = setup.asked_for([[0], [1], [1], [2]])
  expect story.hurry([2]) and story.hurry([1]) and story.order() == [1, 0, 2]
}

test "the groups that an urgent one waits for keep their own order" {
  var story = small_shelf.with_overtakes(1).asked_for([[0], [1], [2, 3]])
  expect story.hurry([2, 3])
  if each(true, false) { expect story.hurry([1]) } else { story.request([1]) }
  expect story.outcome().served == "[1]@33 [0]@49 [2, 3]@91"
}

test "a small drive fills a gap among an urgent group's starts" {
  var story = small_shelf.with_drive(2, peak: 100, running: 10).asked_for([[2], [0, 1]])
  expect story.hurry([0, 1]) and story.outcome().starts == "0@1 2@1 1@17"
}

test "an urgent drive that's unknown goes first, and alone" {
  var story = small_shelf.with_new([1]).asked_for([[0], [1]])
  expect story.hurry([1]) and story.outcome().starts == "1@1 0@34"
}

test "an urgent group waits for a measurement that has begun" {
  var story = small_shelf.with_new([0]).asked_for([[0], [1], [2]])
  expect story.starts_to(1) == [(1, 0)] and story.hurry([2])
  expect story.outcome().starts == "2@34 1@53"
}

test "an urgent group doesn't take the room of an earlier one's new drives" {
  (limit, served) = each((u32(4_300), 123), (u32(4_100), 125))
  setup = Setup.usual(4, Config { limit }).with_new([0, 1])
  var story = setup.asked_for([[0, 1], [2, 3]])
  expect story.hurry([2, 3])
  expect story.outcome().served == "[0, 1]@68 [2, 3]@{served}"
}

test "an urgent drive that's new doesn't take an earlier one's room" {
  setup = Setup.usual(2, Config { limit: 3_300 }).with_drive(0, peak: 3_000).with_new([1])
  var story = setup.asked_for([[0], [1]])
  expect story.hurry([1])
  expect story.run_to(300).last_items(2) == [(33, :served(Bays.of([0]))), (34, :no_room(1))]
}

test "on a large supply, one new drive doesn't keep an urgent group from going first" {
  (new, served) = each((0, 33), (20, 66))
  var story = full_shelf.with_new([new]).asked_for(backup + [film])
  expect story.hurry(film)
  expect story.outcome().served.starts_with("{film}@{served} ")
}

test "an urgent group allows a new drive a third of `unknown_current`, to the milliamp" {
  is_earlier_new = each(true, false)
  new: List<Bay> = if is_earlier_new { [0, 1] } else { [2] }
  (enough, is_tight) = (if is_earlier_new { 5_050 } else { 4_050 }, each(false, true))
  config = Config { limit: u32(enough - Int(is_tight)) }
  setup = Setup.usual(4, config).with_new(new)
  var story = setup.asked_for([[0, 1], [2, 3]])
  expect story.hurry([2, 3])
  expect story.starts_to(1).first() == (1, if is_tight { 0 } else { 2 })
}

test "nobody else passes new drives that only had room for the urgent group" {
  setup = Setup.usual(5, Config { limit: 5_050 }).with_drive(0, running: 1_000).with_new([0, 1])
  var story = setup.asked_for([[0, 1], [2], [3, 4]])
  expect story.hurry([3, 4])
  expect story.starts_to(300).map(((_, bay)) => bay) == [3, 4, 0, 1, 2]
}

test "an urgent drive that's new doesn't use up the overtake that an earlier one's room needs" {
  setup = Setup.usual(4, Config { limit: 5_300, max_overtakes: 1 })
    .with_drive(0, running: 1_000)
    .with_drive(1, running: 1_000)
    .with_new([2, 3])
  var story = setup.asked_for([[0, 1], [2], [3]])
  expect story.hurry([3])
  expect story.outcome().served.starts_with("[2]@34 ")
}

test "a favored drive that's new hides another's harm to an earlier group, hurried or not" {
  setup = Setup.usual(4, Config { limit: 4_000 })
    .with_drive(0, peak: 3_300)
    .with_drive(1, peak: 3_300)
    .with_drive(2, peak: 2_800)
    .with_new([3])
  var story = setup.asked_for([[0, 1], [2], [3], [3]])
  if each(false, true) { expect story.hurry([3]) }
  expect story.starts_to(300).map(((_, bay)) => bay) == [3, 2]
}

test "an urgent group that only fits by going first does, though its own new drive may crowd it" {
  setup = Setup.usual(3, Config { limit: 3_900 })
    .with_drive(0, peak: 1_500, running: 800)
    .with_drive(2, peak: 2_800)
    .with_new([1])
  var story = setup.asked_for([[0], [1, 2]])
  expect story.hurry([1, 2])
  expect story.starts_to(300).map(((_, bay)) => bay) == [1, 2, 0]
}

test "an urgent group doesn't take room that an earlier one has in the order that wasn't chosen" {
  setup =
    Setup.usual(4, Config { limit: 4_200 }).with_drive(0, peak: 2_800).with_drive(1, peak: 2_800)
  var story = setup.asked_for([[1, 2, 3], [0], [2, 3]])
  expect story.hurry([2, 3]) and story.outcome().served == "[0]@60 [1, 2, 3]@108 [2, 3]@108"
}

const arrays: List<List<Bay>> = [[0, 1, 2, 3, 4, 5], [6, 7, 8, 9, 10, 11], [12, 13, 14, 15, 16, 17]]

test "a pair that would go before three new arrays still does if it's hurried" {
  var story = full_shelf.with_all_new().asked_for(arrays + [[18, 19]])
  _ = story.run_to(each(0, 10))
  if each(false, true) { expect story.hurry([18, 19]) }
  expect story.outcome().served == "[18, 19]@68 {arrays[0]}@272 {arrays[1]}@476 {arrays[2]}@680"
}

test "a known pair that would go before new arrays still does if it's hurried" {
  var story = full_shelf.with_new(arrays[0] + arrays[1]).asked_for(arrays + [[18, 19]])
  if each(false, true) { expect story.hurry([18, 19]) }
  served = story.outcome().served
  expect served.starts_with("[18, 19]@33 ") and arrays.all(bays => served.contains("{bays}@"))
}

test "an urgent pair that would go second doesn't wait for the arrays" {
  var story = full_shelf.with_all_new().asked_for(arrays + [[18, 19], [20, 21]])
  expect story.hurry([20, 21])
  log = story.run_to(136)
  answer = log.find_where(((_, event)) => event == :served(Bays.of([20, 21])))
  expect answer is some(at) and not log[..at].any(((_, event)) => event is :started(0..=17))
}

test "hurrying a favored group on a small supply costs neither it nor the earlier one its answer" {
  setup = Setup.usual(3, Config { limit: 3_675 })
    .with_drive(0, peak: 2_700, running: 200)
    .with_drive(1, peak: 2_400, running: 800)
    .with_drive(2, peak: 2_400, running: 100)
    .with_all_new()
  var story = setup.asked_for([[1, 2], [0, 2], [0, 2], [0, 2]])
  expect story.hurry([0, 2])
  expect story.outcome().served == "[0, 2]@68 [1, 2]@102"
}

test "an urgent group takes an earlier one's room if it would without the hurry" {
  setup = Setup.usual(3, Config { limit: 3_900 }).with_new([0, 1])
  var story = setup.asked_for([[0, 1], [2]])
  expect story.hurry([2])
  log = story.run_to(300)
  expect log.has((33, :served(Bays.of([2])))) and log.has((34, :started(0)))
  expect log.last() == (68, :no_room(1))
}

test "it still spares that room if the earlier group is urgent too" {
  setup = Setup.usual(3, Config { limit: 3_900 }).with_new([0, 1])
  var story = setup.asked_for([[0, 1], [2]])
  expect story.hurry([2])
  expect story.hurry([0, 1]) and story.outcome().served == "[0, 1]@68 [2]@100"
}

test "two pairs that would both go before new arrays go in the order in which they were hurried" {
  var story = full_shelf.with_all_new().asked_for(arrays + [[18, 19], [20, 21]])
  expect story.hurry([20, 21]) and story.hurry([18, 19])
  expect story.outcome().served.starts_with("[20, 21]@68 [18, 19]@136 ")
}

test "a pair that would go first doesn't wait for an array that's hurried after it" {
  var story = full_shelf.with_all_new().asked_for(arrays + [[18, 19]])
  expect story.hurry([18, 19]) and story.hurry(arrays[each(0..3)])
  expect story.outcome().served.starts_with("[18, 19]@68 ")
}

test "an urgent group that only takes its usual place doesn't cost the next one its own" {
  setup = Setup.usual(4, Config { limit: 5_250 }).with_all_new()
  var story = setup.asked_for([[0, 1], [2], [3], [2]])
  expect story.hurry([2])
  _ = story.run_to(each(0, 10))
  expect story.hurry([3]) and story.outcome().served == "[2]@34 [3]@68 [0, 1]@136"
}

test "a new drive doesn't hide that one urgent group would cost another its place" {
  // The first group can spare two overtakes, or else the room for two drives.
  config = each(Config { limit: 6_250 }, Config { limit: 14_000, max_overtakes: 2 })
  setup = Setup.usual(5, config).with_all_new()
  var story = setup.asked_for([[0, 1], [2], [3, 4]])
  expect story.hurry([3, 4])
  expect story.hurry([2]) and story.outcome().served.starts_with("[2]@34 ")
}

test "a new drive doesn't hide others' harm to a group that an urgent one waits for" {
  setup = Setup.usual(7, Config { limit: 4_000 })
    .with_drive(0, peak: 3_300)
    .with_drive(1, peak: 3_300)
    .with_drive(2, peak: 2_800)
    .with_new([3])
  var story = setup.asked_for([[0, 1], [2], [4, 5, 6], [3], [3]])
  expect story.hurry([4, 5, 6]) and story.outcome().served.starts_with("[0, 1]@")
}

test "others only have to spare a group's room after an urgent one that spared it" {
  (limit, next) = each((5_249, Bay(3)), (5_250, Bay(0)))
  setup = Setup.usual(4, Config { limit: u32(limit) }).with_all_new()
  var story = setup.asked_for([[0, 1], [2], [3]])
  expect story.hurry([2]) and story.run_to(34).last() == (34, :served(Bays.of([2])))
  if each(false, true) { expect story.hurry([3]) }
  expect story.starts_to(35) == [(35, next)]
}

test "an urgent group isn't held to a usual place in which it has no room" {
  setup = Setup.usual(4, Config { limit: 3_900 })
    .with_drive(1, peak: 3_200, running: 700)
    .with_drive(2, running: 500)
    .with_drive(3, peak: 9_000)
    .with_new([0])
  var story = setup.asked_for([[3], [0], [1], [2], [2], [2], [1]])
  expect story.hurry([1])
  expect story.outcome().served == "[0]@34 [1]@66 [2]@94"
}

test "an urgent group doesn't slip past an earlier one among those that another waits for" {
  groups: List<List<Bay>> = [
    [2, 3, 5],
    [2, 5],
    [4],
    [1, 2, 4],
    [1, 2, 4],
    [1, 2, 4],
    [1, 5],
    [3, 5],
    [3, 5],
  ]
  setup = Setup.usual(6, Config { limit: 5_900 }).with_new([1, 2, 3, 4, 5])
  var story = setup.asked_for(groups)
  expect story.hurry([2, 5]) and story.hurry([3, 5]) and story.starts_to(1) == [(1, 4)]
}

test "an urgent group that waits for its usual turn leaves those before it in their order" {
  setup = Setup.usual(6, Config { limit: 5_200 })
    .with_drive(2, running: 800)
    .with_drive(5, running: 900)
    .with_new([0, 2, 3, 4, 5])
  var story = setup.asked_for([[0], [1, 2], [1, 2], [1, 2], [3, 4], [3, 4], [3, 4], [5], [5]])
  if each(false, true) { expect story.hurry([3, 4]) }
  expect story.starts_to(300).map(((_, bay)) => bay) == [5, 2, 0, 1]
}

test "hurrying can make a group later if it shares drives, since its own then go in another order" {
  setup = Setup.usual(3, Config { limit: 4_100 }).with_drive(0, peak: 1_800)
  var story = setup.asked_for([[0, 2], [0, 1, 2]])
  is_hurried = each(false, true)
  if is_hurried { expect story.hurry([0, 1, 2]) }
  expect story.outcome().served.ends_with("[0, 1, 2]@{if is_hurried { 71 } else { 60 }}")
}

test "however groups are hurried, no drive loses its power and each group is served once" (
  seed: u32,
  drift_percent: Drift,
) {
  var rng = random.new(seed), waiting = List<Bays>()

  // The smallest of these supplies can start any of the drives with the others all running.
  (limit, max_overtakes) = (u32(8_750 + rng.below(2_000)), rng.below(10))
  drives = List.filled_by(12, _ => random_drive(edit rng))
  var story = Setup { config: Config { limit, max_overtakes, drift_percent }, drives }.asked_for([])
  for tick in 1..500 {
    if tick < 30 {
      bays = List.filled_by(1 + rng.below(5), _ => Bay(rng.below(12)))
      story.request(bays)
      waiting.push_unique(Bays.of(bays))
    }

    if rng.chance(0.3) and rng.choice(waiting) is some(group) { expect story.driver.hurry(group) }
    story.shelf.wander(Bays.whole_shelf(), drift_percent, 0.5, edit rng)
    before = story.shelf.powered
    for (_, event) in story.run_to(tick) {
      expect event is :started(_) | :at_speed(_) | :served(_)
      if event is :served(group) {
        waiting.remove(waiting.find(group) else panic("a second answer"))
      }
    }

    expect story.shelf.powered.has_all(before)
  }

  expect waiting == [] and story.shelf.highest_current <= limit
}

test "with room and overtakes to spare, an urgent group is served as soon as if it were alone" (
  seed: u32,
) {
  var rng = random.new(seed)
  config = Config { limit: u32(7_000 + rng.below(2_000)), max_overtakes: 5, drift_percent: 0 }
  drives = List.filled_by(
    12,
    bay => timed_drive(u64(bay), rng.below(12), 1 + rng.below(12), 1 + rng.below(12)),
  )
  groups = List.filled_by(8, _ => List.filled_by(1 + rng.below(5), _ => Bay(rng.below(12))))
  setup = Setup { config, drives }
  for bays in groups {
    var alone = setup.asked_for([bays]), crowded = setup.asked_for(groups)
    answer = alone.run_to(200).last() else panic("nothing happened")
    expect answer.1 is :served(_) and crowded.hurry(bays) and crowded.run_to(200).has(answer)
  }
}

// Its drives run on anything up to a third of `unknown_current`.
fn Setup.random(edit rng: random.Rng) -> Setup {
  (unknown_current, share) = (2_400 + rng.below(1_000), rng.float())
  limit = unknown_current + 250 + rng.below(4_000)
  drives = List.filled_by(9, bay => {
    (peak, running) = (rng.between(1_200, unknown_current), rng.between(1, unknown_current / 3))
    timed_drive(u64(bay), 1, 2, 1, u32(peak), u32(running))
  })

  Setup {
    config: Config { limit: u32(limit), unknown_current: u32(unknown_current) },
    drives,
    new: Bays.whole_shelf().iter().filter(bay => bay < drives.size and rng.chance(share)),
  }
}

fn Setup.at_worst(self) -> Setup {
  var worst = copy self
  for bay in @new { worst.drives[bay].running = @config.unknown_current / 3 }
  worst
}

// Whether the group is served if nothing else is asked for, on top of the drives in `running`.
fn Setup.fits(self, group: List<Bay>, running: [Bay] = []) -> Bool {
  var story = @asked_for([group])
  expect story.hurry(group)
  story.shelf.other_load = running.sum(bay => Int(@drives[bay].running))
  story.run_to(30).any(((_, event)) => event is :served(_))
}

test "an urgent group goes first just if it would anyway, or the earlier one is sure to fit" (
  seed: u32,
) {
  var rng = random.new(seed)
  for _ in 0..20 {
    setup = Setup.random(edit rng)
    groups = List.filled_by(3, at => List.filled_by(1 + rng.below(3), own => Bay(3 * at + own)))
    (earlier, urgent) = (groups[0], groups[1])
    if not setup.fits(earlier) or not setup.fits(urgent) { continue }

    // Any of them may be the favored one, even the third, which comes last.
    requests = [earlier, urgent] + List.filled_by(rng.below(6), _ => groups[rng.below(3)])
    var story = setup.asked_for(requests), unhurried = setup.asked_for(requests)
    expect story.hurry(urgent)
    log = story.run_to(70)
    :started(first) = log[0].1 else panic("nothing started")
    usual_first = unhurried.starts_to(1)[0].1
    is_sure = setup.at_worst().fits(earlier, running: urgent)
    expect urgent.has(first) == (is_sure or urgent.has(usual_first))

    // The earlier one can only lose its room if the urgent one has more requests for each drive.
    is_favored = requests.count(bays => bays == urgent) * earlier.size
      > requests.count(bays => bays == earlier) * urgent.size
    if is_sure or not is_favored { expect answers(log).has(Bays.of(earlier)) }
  }
}

// The groups that were served, in that order.
fn answers(log: [(Int, Event)]) -> List<Bays> {
  log.filter_map(((_, event)) => if event is :served(group) { group } else { none })
}

fn answers_before(log: [(Int, Event)], bays: [Bay]) -> List<Bays> {
  served = answers(log)
  served[..served.find(Bays.of(bays)) else panic("it wasn't served")]
}

test "on a first boot, an urgent group loses no place, and only gains on those sure to fit" (
  seed: u32,
) {
  // The drives run on so little that all of them fit, which the driver can't know in advance.
  var rng = random.new(seed), groups = List<List<Bay>>()
  spare = 1_100 + rng.below(6_000)
  drives = List.filled_by(12, bay => timed_drive(u64(bay), 1, 2, 1, running: 100))
  config = Config { limit: u32(3_250 + spare), max_overtakes: 12 }
  setup = Setup { config, drives }.with_all_new()
  for at in 0..4 {
    groups.push(List.filled_by(1 + rng.below(3), own => Bay(3 * at + own)))
  }

  requests = groups + List.filled_by(rng.below(6), _ => groups[rng.below(4)])
  for at, urgent in groups {
    var story = setup.asked_for(requests), unhurried = setup.asked_for(requests)
    tick = rng.below(2) * rng.below(20)
    var log = story.run_to(tick)
    if not story.hurry(urgent) { continue }
    log.append(story.run_to(80))
    ahead = answers_before(log, urgent)
    usually_ahead = answers_before(unhurried.run_to(80), urgent)
    expect ahead.all(group => usually_ahead.has(group))

    // Drives that were still new when the hurry took effect might each have run on 1,000.
    starts =
      log.filter_map(((when, event)) => if event is :started(bay) { (when, bay) } else { none })
    measured = starts.find_where(((when, bay)) => when > tick and urgent.has(bay)) else continue
    for earlier in groups[..at] {
      if ahead.has(Bays.of(earlier)) or not usually_ahead.has(Bays.of(earlier)) { continue }
      new = starts[measured..].count(((_, bay)) => urgent.has(bay) or earlier.has(bay))
      expect 100 * measured + 1_000 * (new - 1) <= spare
    }
  }
}
