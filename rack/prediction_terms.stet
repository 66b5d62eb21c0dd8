// The terms that the prediction's claims are written in. They share no code with the prediction
// that they check, and none of this is built into the driver.

part of prediction

spec fn draw_at(slot: Slot, progress: Int) -> Int {
  if slot.state is :spinning(profile) { draw(profile, progress) } else { 0 }
}

spec fn draw_ahead(slot: Slot, ahead: Int, drift: Drift) -> Int {
  if slot.state is :spinning(profile) { most_drawn(profile, slot.age + ahead, drift) } else { 0 }
}

// The most that's predicted for that many ticks from now, however the drives drift.
internal spec fn Prediction.total_ahead(self, slots: Slots, ahead: Int, drift: Drift) -> Int {
  @base + slots.sum(slot => draw_ahead(slot, ahead, drift))
}

// How far that rises at the next tick, if each spin-up's rises come and its falls don't.
internal spec fn rise_ahead(slots: Slots, drift: Drift) -> Int {
  slots.sum(slot => max(draw_ahead(slot, 1, drift) - draw_ahead(slot, 0, drift), 0))
}

// How far along its profile each bay's spin-up really is.
type Progress = [Int; bay_count]

spec fn drawn_at(slots: Slots, progress: Progress) -> Int {
  range_list(0, bay_count).sum(bay => draw_at(slots[bay], progress[bay]))
}

// Whether the allowance lets a drive be that far along at some age from `first` through `last`.
spec fn is_allowed(progress: Int, first: Int, last: Int, drift: Drift) -> Bool {
  first - allowed_slack(first, drift) <= progress <= last + allowed_slack(last, drift)
}

// Whether `amount` is enough for the next tick, if each spin-up either goes on within the allowance
// or has stuck at any tick from the last reading on.
internal spec fn Prediction.covers_sticking(self, amount: Int, slots: Slots, drift: Drift) -> Bool {
  every progress: Progress {
    if every bay in 0..bay_count {
      age = slots[bay].age
      is_allowed(progress[bay], age - @missed_readings, age + 1, drift)
    } {
      @base + drawn_at(slots, progress) <= amount
    }
  }
}

// Whether `amount` is enough for the next tick, however long ago any drives stuck. It supposes that
// the rest of the load is within `base`, that `sensed` isn't too low, and that `ceiling` was
// enough.
internal spec fn Prediction.covers_hiding(self, amount: Int, slots: Slots, drift: Drift) -> Bool {
  every real: Reality {
    if @could_be(real, slots, drift) { real.other_load + drawn_at(slots, real.next) <= amount }
  }
}

// Where the spin-ups are, where they'll be on the next tick, and as near to there as they could
// already be.
data Reality { other_load: Int, now: Progress, next: Progress, nearest: Progress }

spec fn Prediction.could_be(self, real: Reality, slots: Slots, drift: Drift) -> Bool {
  real.other_load <= @base
    and (@missed_readings > 0 or real.other_load + drawn_at(slots, real.now) <= @sensed)
    and real.other_load + drawn_at(slots, real.nearest) <= @ceiling
    and every bay in 0..bay_count {
      age = slots[bay].age
      could_move(age, real.now[bay], real.next[bay], drift)
        and real.nearest[bay] == min(real.next[bay], age + allowed_slack(age, drift))
    }
}

// A drive either stays where it is, or goes on from within the allowance.
spec fn could_move(age: Int, now: Int, next: Int, drift: Drift) -> Bool {
  is_allowed(next, 0, age + 1, drift)
    and (now == next or (now < next and is_allowed(now, age, age, drift)))
}

spec fn has_settled(profile: Profile, age: Int, drift: Drift) -> Bool {
  age - allowed_slack(age, drift) > profile.samples.size
}
