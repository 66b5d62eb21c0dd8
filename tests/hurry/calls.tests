// Which groups can be hurried, and how long they stay urgent.

import random

import ../../bays { Bay, Bays }
import ../../spinup { Config, Drift }
import ../hardware { random_drive }
import ../setup { Setup, small_shelf }
import ../story { usual_drive }
import ./helpers { Outcome, outcome }

test "only a group that's waiting can be hurried, by exactly its bays" {
  var story = small_shelf.asked_for([[0, 1]])
  story.driver.spin_up(Bays.of([2]))
  expect not (story.hurry([1]) or story.hurry([0, 1, 2]) or story.hurry([2]) or story.hurry([]))
  expect outcome(edit story) == Outcome { starts: "0@1 1@17 2@36", served: "[0, 1]@49" }
}

test "a group stays urgent until its last request is canceled" {
  var story = small_shelf.asked_for([[0], [1], [1]])
  expect story.hurry([1]) and story.cancel([1])
  if each(true, false) {
    expect outcome(edit story).served == "[1]@33 [0]@49"
  } else {
    expect story.cancel([1])
    story.request([1])
    expect outcome(edit story).served == "[0]@33 [1]@49"
  }
}

test "a request that joins an urgent group shares that, even if the first is canceled" {
  var story = small_shelf.asked_for([[0], [1]])
  expect story.hurry([1])
  story.request([1])
  expect story.cancel([1]) and outcome(edit story).served == "[1]@33 [0]@49"
}

test "a group that was served is no longer urgent" {
  var story = small_shelf.asked_for([[1]])
  expect story.hurry([1]) and story.run_to(33).last() == (33, :served(Bays.of([1])))
  expect not story.hurry([1]) and story.run_to(40) == []
  story.driver.spin_down(Bays.of([1]))
  expect story.run_to(50) == [(41, :stopped(1))]
  story.request([0])
  story.request([1])
  expect outcome(edit story).served == "[0]@83 [1]@99"
}

test "a group that was refused is no longer urgent" {
  var story = small_shelf.asked_for([[1]])
  story.shelf.put(1, none)
  expect story.hurry([1]) and story.run_to(1).last() == (1, :refused(Bays.of([1]), Bays.of([1])))
  expect not story.hurry([1])
  story.shelf.put(1, usual_drive(1))
  story.request([0])
  story.request([1])
  expect story.starts_to(300) == [(2, 0), (35, 1)]
}

test "however groups are hurried, no drive loses its power and each group is served once" (
  seed: u32,
  drift_percent: Drift,
) {
  var rng = random.new(seed), waiting = List<Bays>()

  // The smallest of these supplies can start any of the drives with the others all running.
  (limit, max_overtakes) = (u32(8_750 + rng.below(2_000)), rng.below(10))
  drives = List.filled_by(12, _ => random_drive(edit rng))
  var story = Setup { config: Config { limit, max_overtakes, drift_percent }, drives }.asked_for([])
  for tick in 1..500 {
    if tick < 30 {
      bays = List.filled_by(1 + rng.below(5), _ => Bay(rng.below(12)))
      story.request(bays)
      waiting.push_unique(Bays.of(bays))
    }

    if rng.chance(0.3) and rng.choice(waiting) is some(group) { expect story.driver.hurry(group) }
    story.shelf.wander(Bays.whole_shelf(), drift_percent, 0.5, edit rng)
    before = story.shelf.powered
    for (_, event) in story.run_to(tick) {
      expect event is :started(_) | :at_speed(_) | :served(_)
      if event is :served(group) {
        waiting.remove(waiting.find(group) else panic("a second answer"))
      }
    }

    expect story.shelf.powered.has_all(before)
  }

  expect waiting == [] and story.shelf.highest_current <= limit
}
