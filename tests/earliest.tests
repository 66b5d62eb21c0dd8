// Random histories on supplies that can only start a few drives. Once the earliest request fits,
// nothing that the caller does afterward may cost it its answer.

import random

import ../bays { Bay, Bays }
import ../shelf { Shelf }
import ../spinup { Config, Driver }
import ./hardware { Drive, least_current, random_drive }
import ./story { Story }

const drive_count = 7

type History {
  config: Config,
  drives: List<Drive>,
  story: Story,
  waiting: List<Bays> = [],
  // The drives that had power at each tick since the earliest request became so.
  chances: List<Bays> = [],
}

// Some drives are running at first, and lose their profiles on the first tick.
fn History.new(edit rng: random.Rng) -> History {
  config = Config {
    limit: u32(2_500 + rng.below(2_000)),
    margin: 0,
    rest_ticks: u16(rng.below(40)),
    max_overtakes: rng.below(9),
    drift_percent: rng.below(3) * rng.below(26),
  }

  drives = List.filled_by(drive_count, _ => random_drive(edit rng))
  var story = Story.new(config, drives)
  share = rng.float()
  running = Bays.whole_shelf().filter(bay => bay < drive_count and rng.chance(share))
  story.shelf.powered = running
  for bay in running.iter() { story.shelf.ages[bay] = 100 }
  story.driver = with Shelf = edit story.shelf { Driver.new(config, story.driver.learned()) }
  for bay in running.iter() {
    story.stall(bay)
    story.shelf.steps[bay] = 0  // Otherwise the quickest would be at speed again unnoticed.
  }

  _ = story.run_to(1)
  History { config, drives, story }
}

fn History.act(edit self, edit rng: random.Rng) {
  bays = Bays.of(List.filled_by(1 + rng.below(2) * rng.below(4), _ => Bay(rng.below(drive_count))))
  match rng.below(4) {
    0 => @story.driver.spin_up(bays)
    1 => if rng.choice(@waiting) is some(group) { expect @story.driver.hurry(group) }
    else => {
      for _ in 0..=rng.below(3) { @story.driver.request(bays) }
      @waiting.push_unique(bays)
    }
  }
}

fn History.step(edit self, edit rng: random.Rng) {
  if not @waiting.is_empty() { @chances.push_unique(@story.shelf.powered) }

  // A drive that's being measured keeps time, so that its new profile is true.
  known = Bays.of(@story.driver.learned().map(entry => entry.bay))
  @story.shelf.wander(known, @config.drift_percent, 0.5, edit rng)
  for (_, event) in @story.run_to(@story.now + 1) {
    :served(group) = event else continue
    if @waiting.first() == group { @chances.clear() }
    @waiting.retain(other => other != group)
  }
}

fn History.fits(self, group: Bays, kept: Bays) -> Bool {
  to_start = group.difference(kept).iter().map(bay => @drives[bay])
  kept.iter().map(bay => Int(@drives[bay].running)).sum() + least_current(to_start) <= @config.limit
}

test "the earliest request is served if its drives ever fit one at a time" (seed: u32) {
  var rng = random.new(seed)
  for _ in 0..50 {
    var history = History.new(edit rng)
    for _ in 0..=rng.below(12) {
      history.act(edit rng)
      for _ in 0..rng.below(2) * rng.below(8) { history.step(edit rng) }
    }

    loop {
      history.step(edit rng)
      if history.story.driver.is_idle() { break }
      expect history.story.now < 1_000
    }

    unanswered = history.waiting.first() else continue
    expect history.chances.filter(kept => history.fits(unanswered, kept)) == []
  }
}
