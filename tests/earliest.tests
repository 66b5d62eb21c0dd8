// Random histories on supplies that can only start a few drives. Once the earliest request fits,
// nothing that the caller does afterward may cost it its answer.

import random

import ../bays { Bay, Bays }
import ../spinup { Config }
import ./hardware { Drive, least_current, random_drive }
import ./story { Story }

const drive_count = 7

// The drives that had power. Those that were `leaving` haven't been asked for since, or stopped.
data Chance { kept: Bays, leaving: Bays }

type History {
  config: Config,
  drives: List<Drive>,
  story: Story,
  waiting: List<Bays> = [],
  // These were spun down, and still have power.
  stopping: Bays = Bays.empty(),
  // These aren't asked for again, as the rule takes a profile for each drive that has to start.
  forgotten: Bays = Bays.empty(),
  // How things stood at each tick since the earliest request became so.
  chances: List<Chance> = [],
}

// Some drives are running at first, and some of those lose their profiles on the first tick.
fn History.new(edit rng: random.Rng) -> History {
  config = Config {
    limit: u32(2_500 + rng.below(2_000)),
    margin: 0,
    rest_ticks: u16(rng.below(40)),
    max_overtakes: rng.below(9),
    drift_percent: rng.below(3) * rng.below(26),
  }

  drives = List.filled_by(drive_count, _ => random_drive(edit rng))
  var story = Story.new(config, drives)
  share = rng.float()
  running = Bays.whole_shelf().filter(bay => bay < drive_count and rng.chance(share))
  story.restart(config, running)
  for bay in running.filter(_ => rng.chance(0.6)).iter() {
    story.stall(bay)
    story.shelf.steps[bay] = 0  // Otherwise the quickest would be at speed again unnoticed.
  }

  _ = story.run_to(1)
  History { config, drives, story }
}

fn History.act(edit self, edit rng: random.Rng) {
  drawn = List.filled_by(1 + rng.below(2) * rng.below(4), _ => Bay(rng.below(drive_count)))
  bays = Bays.of(drawn).difference(@forgotten)
  match rng.below(7) {
    0..=1 => {
      @story.driver.spin_up(bays)
      @keep(bays)
    }
    2..=3 => {
      for _ in 0..=rng.below(3) { @story.driver.request(bays) }
      @waiting.push_unique(bays)
      @keep(bays)
    }
    4..=5 => @stop_one(edit rng)
    else => if rng.choice(@waiting) is some(group) { expect @story.driver.hurry(group) }
  }
}

fn History.stop_one(edit self, edit rng: random.Rng) {
  unneeded = @story.shelf.powered.iter().filter(bay => not @waiting.any(group => group.has(bay)))
  bay = rng.choice(unneeded) else return
  @story.driver.spin_down(Bays.of([bay]))
  @stopping.add(bay)
  if rng.chance(0.3) {
    @story.driver.forget(bay)
    @forgotten.add(bay)
  }
}

// Asking for a drive takes back a stop that's still to come.
fn History.keep(edit self, bays: Bays) {
  @stopping = @stopping.difference(bays)
  for edit chance in @chances {
    chance.kept = chance.kept.union(chance.leaving.intersection(bays))
  }
}

fn History.step(edit self, edit rng: random.Rng) {
  if not @waiting.is_empty() {
    kept = @story.shelf.powered.difference(@stopping)
    @chances.push_unique(Chance { kept, leaving: @stopping })
  }

  // A drive that's being measured keeps time, so that its new profile is true.
  known = Bays.of(@story.driver.learned().map(entry => entry.bay))
  @story.shelf.wander(known, @config.drift_percent, 0.5, edit rng)
  for (_, event) in @story.run_to(@story.now + 1) {
    :served(group) = event else continue
    if @waiting.first() == group { @chances.clear() }
    @waiting.retain(other => other != group)
  }

  powered = @story.shelf.powered
  @stopping = @stopping.intersection(powered)
  for edit chance in @chances { chance.leaving = chance.leaving.intersection(powered) }
}

fn History.fits(self, group: Bays, kept: Bays) -> Bool {
  to_start = group.difference(kept).iter().map(bay => @drives[bay])
  kept.iter().map(bay => Int(@drives[bay].running)).sum() + least_current(to_start) <= @config.limit
}

test "the earliest request is served if its drives ever fit one at a time" (seed: u32) {
  var rng = random.new(seed)
  for _ in 0..50 {
    var history = History.new(edit rng)
    for _ in 0..=rng.below(20) {
      history.act(edit rng)
      for _ in 0..rng.below(2) * rng.below(8) { history.step(edit rng) }
    }

    loop {
      history.step(edit rng)
      if history.story.driver.is_idle() { break }
      expect history.story.now < 1_000
    }

    unanswered = history.waiting.first() else continue
    expect history.chances.filter(chance => history.fits(unanswered, chance.kept)) == []
  }
}
