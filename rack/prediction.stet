// Predicts the shelf's total current, from the profiles and the one sensor.
//
// The prediction for a coming tick is a *base*, plus the most that each known drive which is
// spinning up may draw by its profile. The base stands for the running drives and the other load.
// It's measured whenever no known drive is spinning up. In between, it grows as drives reach speed,
// and it's raised if a reading is more than the profiles can explain. Current that should have gone
// is never counted as free until a reading shows that it has.
//
// That's enough to say whether a drive may start (`has_room_for`). But a drive may stick, and not
// ease off as its profile says. So each tick also works out the most that the next one could draw
// even then (`next_ceiling`), and the rack undoes starts if that's over the limit.
//
// On each tick, the rack calls `begin_tick`, notes what became of each drive, and calls
// `update_base`. It then notes the starts that it undoes, and the drives that it stops.

part prediction_terms

import ../bays { Bay, bay_count }
import ../config { Config }
import ../drift { Drift, allowed_slack }
import ../profile { Profile, draw, most_drawn }
import ../shelf { Milliamps }
import ./slot { Slot, Slots }

pub type Prediction {
  // The current that no spinning drive's profile accounts for, which is predicted to stay as it is.
  // It's `steady`, or more if the sensor says so.
  pub readonly base: Int = 0,
  // The last reading with no known drive spinning up, plus the running current of those that have
  // reached speed since.
  steady: Int = 0,
  // How much more the drives that reached speed on this tick will draw on the next.
  pub readonly settling: Size = 0,
  // `steady` still includes the running drives that have lost their power since its reading. These
  // are what they drew by their profiles, and the most that those with no profile can have drawn.
  freed: Size = 0,
  pub readonly maybe_freed: Size = 0,
  // The most that this tick could have drawn, as judged before it, and what the sensor last read.
  // Both allow for the drives that reached speed on this tick to settle. `next_ceiling` builds on
  // them.
  ceiling: Int = 0,
  sensed: Int = 0,
  // For how many ticks in a row the sensor has been down.
  pub readonly missed_readings: Size = 0,
}

pub fn Prediction.new() -> Prediction { Prediction {} }

// `slots` are still as the last tick left them.
pub fn Prediction.begin_tick(edit self, reading: Milliamps?, slots: Slots, drift: Drift) {
  @ceiling = @next_ceiling(slots, drift)
  @settling = 0
  if reading is some(total) { @sensed = total }
  @missed_readings = if reading is none { @missed_readings + 1 } else { 0 }
}

// This slot's spin-up, which followed that profile, has reached speed.
pub fn Prediction.note_at_speed(edit self, slot: Slot, profile: Profile, drift: Drift) {
  @steady += profile.running
  @base += profile.running  // There may be no reading to show it.
  @settling += profile.running.saturating_sub(profile.highest_at(slot.age, drift))
  @ceiling += growth(slot, drift)
  @sensed += rise(slot, drift)
}

// This slot's drive was running, and is losing its power.
pub fn Prediction.note_running_cut(edit self, slot: Slot, config: Config) {
  if slot.profile is some(profile) {
    @freed += profile.running
  } else {
    @maybe_freed += slot.worst_case(config)
  }
}

// This bay's drive has timed out or been pulled. A dead motor draws less than its profile, which
// may have hidden from the last reading that another drive hadn't eased off. So if it was spinning
// up and there's no new reading, that much stays in the base.
pub fn Prediction.note_early_end(edit self, bay: Bay, slots: Slots, now: Size, drift: Drift) {
  claim @base >= old @base

  if @missed_readings == 0 { return }
  read_at = now - @missed_readings
  var own = 0, eased_off = 0
  for other, slot in slots {
    :spinning(profile) = slot.state else continue
    age = read_at - slot.started_at
    if other == bay {
      own = profile.highest_at(age, drift)
    } else {
      eased_off += profile.drifted(0, age, drift).highest - profile.highest_at(age, drift)
    }
  }

  @base += min(own, eased_off)
}

// This slot's start is being undone. Its drive may be drawing less than its profile says, and
// another more, so its current isn't free until the sensor sees it go. So an overload undoes every
// start.
pub fn Prediction.note_undone(edit self, slot: Slot, drift: Drift) {
  @base += highest(slot, @missed_readings, 0, drift)
}

// `was_steady` says that no known drive was spinning up when the reading was taken.
pub fn Prediction.update_base(
  edit self,
  reading: Milliamps?,
  was_steady: Bool,
  slots: Slots,
  drift: Drift,
) {
  // However wrong the profiles are, the prediction never sets out from less than the sensor reads.
  claim if reading is some(total) {
    @total_ahead(slots, 0, drift) >= total + @settling
  } else {
    @base == old @base
  }

  total = reading else return
  if was_steady { (@steady, @freed, @maybe_freed) = (total, 0, 0) }
  @base = max(@steady, total - slots.sum(slot => Int(explained(slot, drift))) + @settling)
}

// How much of `base` should be gone by the next quiet tick. No start may count on that.
pub fn Prediction.doubtful(self) -> Int { @base - @steady + @freed }

// The most that the next tick may draw. Any drive may have stuck since the last reading, so none is
// taken to have eased off.
fn Prediction.highest_next(self, slots: Slots, drift: Drift) -> Int {
  spec if_none_fall = @total_ahead(slots, 0, drift) + rise_ahead(slots, drift)
  claim @covers_sticking(result, slots, drift)
  claim result >= if_none_fall
  claim if @missed_readings == 0 { result == if_none_fall }

  @base + slots.sum(slot => Int(highest(slot, @missed_readings, 1, drift)))
}

// The same, allowing for what a reading can hide. A drive that's behind draws less than it may, so
// a stuck one can draw more unnoticed, until the first catches up. Three bounds each limit that:
// - `if_none_eased` takes each spin-up to stay at the most that it has drawn so far.
// - `by_latest_reading` adds to this tick's reading the most that each can rise by.
// - `by_earlier_readings` adds to this tick's ceiling the most that each can newly reach.
// headroom.stet plans starts so that one of them always clears healthy drives.
pub fn Prediction.next_ceiling(self, slots: Slots, drift: Drift) -> Int {
  claim if drift > 0 { @covers_hiding(result, slots, drift) }
  claim @covers_sticking(result, slots, drift)
  claim result >= @total_ahead(slots, 0, drift) + rise_ahead(slots, drift)

  if drift == 0 { return @highest_next(slots, drift) }
  if_none_eased = @base + slots.sum(slot => Int(highest(slot, slot.age, 1, drift)))
  by_earlier_readings = @ceiling + slots.sum(slot => Int(growth(slot, drift)))
  prove every real: Reality {
    if @could_be(real, slots, drift) {
      real.other_load + drawn_at(slots, real.next) <= if_none_eased
    }
  }

  prove every real: Reality {
    if @could_be(real, slots, drift) {
      real.other_load + drawn_at(slots, real.next) <= by_earlier_readings
    }
  }

  var most = min(if_none_eased, by_earlier_readings)
  if @missed_readings == 0 {
    total_rise = slots.sum(slot => Int(rise(slot, drift)))
    prove every real: Reality {
      if @could_be(real, slots, drift) {
        drawn_at(slots, real.next) <= drawn_at(slots, real.now) + total_rise
      }
    }

    by_latest_reading = @sensed + total_rise
    most = min(most, by_latest_reading)
  }

  max(@highest_next(slots, drift), most)
}

// Whether a drive with this profile may start now. This looks past its own spin-up, since its
// running current has to fit under the peaks of slower drives.
pub fn Prediction.has_room_for(self, profile: Profile, slots: Slots, config: Config) -> Bool {
  claim if result {
    @next_ceiling(slots, config.drift_percent) + most_drawn(profile, 1, config.drift_percent)
      <= config.budget()
  }

  claim if result {
    every ahead: Size {
      ahead == 0
        or @total_ahead(slots, ahead, config.drift_percent)
            + most_drawn(profile, ahead, config.drift_percent)
          <= config.budget()
    }
  }

  drift = config.drift_percent
  var horizon = profile.settled_age(drift)
  for bay, slot in slots {
    invariant has_settled(profile, horizon, drift)
    invariant every done in slots[..bay] {
      if done.state is :spinning(other) { has_settled(other, done.age + horizon, drift) }
    }

    if slot.state is :spinning(other) {
      horizon = max(horizon, other.settled_age(drift) - slot.age)
    }
  }

  // Past the horizon, nothing changes.
  prove every ahead: Size {
    if ahead >= horizon {
      @total_ahead(slots, ahead, drift) == @total_ahead(slots, horizon, drift)
    }
  }

  var totals = profile.reserved(0, horizon, drift)
  if @next_ceiling(slots, drift) + totals[0] > config.budget() { return false }
  for bay, slot in slots {
    invariant totals.size == horizon
    invariant every at in 0..horizon {
      totals[at]
        >= most_drawn(profile, at + 1, drift)
          + slots[..bay].sum(done => draw_ahead(done, at + 1, drift))
    }

    :spinning(other) = slot.state else continue
    for at, amount in other.reserved(slot.age, horizon, drift) { totals[at] += amount }
  }

  totals.all(total => @base + total <= config.budget())
}

// How much of this tick's reading the profile of this bay's spin-up can account for.
fn explained(slot: Slot, drift: Drift) -> Milliamps {
  claim result == draw_ahead(slot, 0, drift)

  if slot.state is :spinning(profile) { profile.highest_at(slot.age, drift) } else { 0 }
}

// The most that this bay's spin-up draws from `behind` ticks ago through `ahead` ticks from now.
fn highest(slot: Slot, behind: Size, ahead: Size, drift: Drift) -> Milliamps {
  spec at_ends = max(draw_ahead(slot, 0, drift), draw_ahead(slot, ahead, drift))
  claim result >= at_ends
  claim if behind == 0 and ahead <= 1 { result == at_ends }
  claim every progress: Int {
    if is_allowed(progress, slot.age - behind, slot.age + ahead, drift) {
      draw_at(slot, progress) <= result
    }
  }

  :spinning(profile) = slot.state else return 0
  profile.drifted(slot.age - behind, slot.age + ahead, drift).highest
}

// The most that its current can rise by at the next tick.
fn rise(slot: Slot, drift: Drift) -> Milliamps {
  claim every now: Int {
    every next: Int {
      if could_move(slot.age, now, next, drift) {
        draw_at(slot, next) <= draw_at(slot, now) + result
      }
    }
  }

  if slot.state is :spinning(profile) {
    profile.drifted(slot.age, slot.age + 1, drift).rise
  } else {
    0
  }
}

// The most that the next tick adds to all that it could have drawn on this one.
fn growth(slot: Slot, drift: Drift) -> Milliamps {
  if slot.state is :spinning(profile) { profile.leading_edge(slot.age, drift).rise } else { 0 }
}
