// Boots random shelves of known, healthy drives on supplies that can only just start them.

import random

import ../bays { Bays }
import ../spinup { Config }
import ./hardware { least_current, random_drive }
import ./story { Story }

const steady_load = 500

// A drive that never started, and what the supply had spare in the end.
data LeftOff { peak: Int, spare: Int }

// Asks for a few drives that fit, and returns those that don't start. If they're requested, others
// are asked for as the ticks go by, and may be hurried. On the ticks in `overloaded`, another load
// takes the whole supply.
fn left_off(
  edit rng: random.Rng,
  is_request: Bool,
  has_hurries: Bool,
  overloaded: [Int] = [],
) -> List<LeftOff> {
  drives = List.filled_by(16, _ => random_drive(edit rng))
  first = Bays.of(List.filled_by(5, _ => rng.below(12)))
  needed = steady_load + least_current(first.iter().map(bay => drives[bay]))
  (drift_percent, haste) = (rng.below(3) * rng.below(26), rng.float())
  config = Config { limit: u32(needed + rng.below(3) * rng.below(800)), margin: 0, drift_percent }
  var story = Story.new(config, drives)
  story.shelf.other_load = steady_load

  // The room may come from drives that are only stopped once bay 12 is spinning up.
  leaving = Bays.of(List.filled_by(rng.below(4), at => 13 + at))
  story.restart(config, running: leaving)
  if rng.chance(0.5) and drives[12].running + needed <= config.limit {
    story.driver.spin_up(Bays.of([12]))
    _ = story.run_to(1)
    if not story.shelf.powered.has(12) { story.driver.spin_down(Bays.of([12])) }
  }

  story.driver.spin_down(leaving)
  if is_request { story.driver.request(first) } else { story.driver.spin_up(first) }
  for tick in 0..1_000 {
    if is_request and tick < 30 and rng.chance(0.3) {
      later = Bays.of(List.filled_by(1 + rng.below(2), _ => rng.below(12)))
      if rng.chance(0.5) { story.driver.request(later) } else { story.driver.spin_up(later) }
      if has_hurries { _ = story.driver.hurry(later) }
    }

    extra_load = if overloaded.has(tick) { config.limit } else { 0 }
    story.shelf.other_load += extra_load
    story.shelf.wander(Bays.whole_shelf(), drift_percent, haste, edit rng)
    _ = story.run_to(story.now + 1)
    story.shelf.other_load -= extra_load
    if story.driver.is_idle() and extra_load == 0 { break }
  }

  spare = config.limit - story.shelf.current()
  first
    .filter(bay => not story.shelf.is_up(bay))
    .iter()
    .map(bay => LeftOff { peak: drives[bay].peak(), spare })
}

test "drives that fit one at a time all start, whatever is asked for after their request" (
  seed: u32,
  is_request: Bool,
) {
  var rng = random.new(seed)
  has_hurries = is_request and each(false, true)
  for _ in 0..20 { expect left_off(edit rng, is_request, has_hurries) == [] }
}

test "after one brief overload, a drive is only left off if its peak doesn't fit" (
  seed: u32,
  is_request: Bool,
) {
  var rng = random.new(seed)
  has_hurries = is_request and each(false, true)
  for _ in 0..20 {
    from = rng.below(40)
    overloaded = List.filled_by(1 + rng.below(3), at => from + at)
    expect left_off(edit rng, is_request, has_hurries, overloaded)
        .filter(off => off.peak <= off.spare)
      == []
  }
}
