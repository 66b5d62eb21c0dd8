// Random shelves of known drives, which each drift unevenly, and as far as the allowance lets them.

import random

import ../bays { Bays }
import ../rack/rack { Rack }
import ../shelf { Shelf }
import ../spinup { Config, Drift, Event }
import ./hardware { Drive, random_drive }
import ./story { Story, timed_drive }

type Boot { config: Config, story: Story, count: Size, haste: F64 }

fn Boot.new(edit rng: random.Rng, drift_percent: Drift) -> Boot {
  (count, is_smooth) = (2 + rng.below(12), rng.chance(0.5))
  drives = List.filled_by(count, bay => if is_smooth {
    timed_drive(u64(bay), rng.below(12), 1 + rng.below(12), rng.below(12))
  } else {
    random_drive(edit rng)
  })

  config = Config {
    limit: u32(3_000 + rng.below(6_000)),
    margin: 0,
    timeout_ticks: 70,
    drift_percent,
  }

  var story = Story.new(config, drives)
  story.shelf.other_load = rng.below(500)
  story.driver.spin_up(Bays.whole_shelf())
  Boot { config, story, count, haste: rng.float() }
}

// Runs one tick, now and then after stopping a drive or asking for one.
fn Boot.step(edit self, edit rng: random.Rng) -> List<Event> {
  bays = Bays.of([rng.below(@count)])
  match rng.below(12) {
    0 => @story.driver.request(bays)
    1 => @story.driver.spin_up(bays)
    2 => {
      while @story.driver.cancel(bays) {}
      @story.driver.spin_down(bays)
    }
    else => {}
  }

  @story.shelf.wander(Bays.whole_shelf(), @config.drift_percent, @haste, edit rng)
  @story.run_to(@story.now + 1).map(((_, event)) => event)
}

test "drift undoes no start, makes no drive late, loses no profile and overloads nothing" (
  seed: u32,
  drift: Drift,
) {
  var rng = random.new(seed)
  for _ in 0..5 {
    var boot = Boot.new(edit rng, drift)
    saved = boot.story.driver.learned()
    for _ in 0..200 {
      expect boot.step(edit rng).filter(event => event is :postponed(_) | :late(_) | :failed(_, _))
        == []
    }

    expect boot.story.driver.learned() == saved
    expect boot.story.shelf.highest_current <= boot.config.limit
  }
}

test "drifting drives never overload the supply, though some stick and the sensor comes and goes" (
  seed: u32,
  drift: Drift,
  has_outages: Bool,
) {
  var rng = random.new(seed)
  for _ in 0..5 {
    var boot = Boot.new(edit rng, drift)
    for edit place in boot.story.shelf.drives {
      if edit place is some(drive) and rng.chance(0.25) {
        drive.stuck_at = rng.below(drive.curve.size)
      }
    }

    for _ in 0..200 {
      edit shelf = boot.story.shelf
      if has_outages and rng.chance(0.15) {
        shelf.sensor_error = if shelf.sensor_error is none { 0 } else { none }
      }

      if rng.chance(0.01) { shelf.put(rng.below(boot.count), none) }
      _ = boot.step(edit rng)
    }

    expect boot.story.shelf.highest_current <= boot.config.limit
  }
}

// This finds a bound that's too low even where no limit happens to fall in the gap.
test "the rack's ceiling is never below the real current of the next tick" (
  seed: u32,
  drift: Drift,
) {
  var rng = random.new(seed)
  for _ in 0..20 {
    config = Config { limit: 100_000, drift_percent: drift }
    drives = List.filled_by(4, _ => random_drive(edit rng))
    story = Story.new(config, drives)
    var shelf = copy story.shelf, events = List<Event>()
    if rng.chance(0.5) {
      shelf.put(0, Drive { ..drives[0], stuck_at: rng.below(drives[0].curve.size) })
    }

    var rack = with Shelf = edit shelf { Rack.new(config, story.driver.learned()) }
    for _ in 0..40 {
      shelf.sensor_error = if rng.chance(0.2) { none } else { 0 }
      bay = rng.below(4)
      with Shelf = edit shelf {
        rack.observe(edit events)
        if rack.can_start(bay) { rack.start(bay) }
      }

      shelf.wander(Bays.whole_shelf(), drift, 0.5, edit rng)
      shelf.advance()
      expect shelf.current() <= rack.next_ceiling()
    }
  }
}
