// The terms that the rack's claims are written in. None of this is built into the driver.

part of rack

spec fn Rack.is_due(self, bay: Bay) -> Bool {
  @slots[bay].is_starting() and @slots[bay].age + 1 >= @config.timeout_ticks
}

spec fn is_up_or_cut(bay: Bay) -> Bool {
  Shelf.is_at_speed(bay) returned true or Shelf.power_off(bay) called
}

spec fn is_confirmed(bay: Bay, slot: Slot) -> Bool {
  slot.state is not :running or Shelf.is_at_speed(bay) returned true
}

// A drive that has power is the one that had it before. It's either a tick further on in its
// spin-up, or is running.
spec fn has_moved_on(was: Slot, now: Slot) -> Bool {
  if now.is_starting() {
    is_same_spin_up =
      now.state == was.state or (now.state is :measuring(_) and was.state is :measuring(_))
    now.drive == was.drive and is_same_spin_up and now.age == was.age + 1
  } else if now.state is :running {
    now.drive == was.drive
  } else {
    true
  }
}

// A profile stays with its drive, even once it's lost, and so does the record of a failure. A new
// one only comes from a measurement.
spec fn has_own_profile(was: Slot, now: Slot) -> Bool {
  is_measured = now.drive == was.drive and was.state is :measuring(_) and now.state is :running
  keeps_record = now.drive == was.drive and (now.has_failed or not was.has_failed)
  was_own = now.former == was.former or now.former == was.profile
  (now.profile is none or is_measured or (keeps_record and now.profile == was.profile))
    and (now.former is none or (keeps_record and was_own))
}

// Whether the bay lost its power with this drive in it, or just after the drive had left it.
spec fn was_cut(drive: DriveId, was: Slot, now: Slot) -> Bool {
  was.has_power() and not now.has_power() and (was.drive == drive or now.drive == drive)
}

// Each drive that was cut has a whole rest ahead of it. Any other has what it had, wherever it is.
spec fn Rack.rests_follow_cuts(self, was: Slots, earlier: Rests) -> Bool {
  every drive: DriveId {
    is_cut = any bay in 0..bay_count { was_cut(drive, was[bay], @slots[bay]) }
    @rests.left(drive) == if is_cut { Int(@config.rest_ticks) } else { earlier.left(drive) }
  }
}

spec fn is_kept_or_cut(was: Slot, now: Slot) -> Bool {
  now == was or (not now.has_power() and has_own_profile(was, now))
}

// Each bay that has lost its power in the record was really switched off.
spec fn cuts_were_made(was: Slots, now: Slots) -> Bool {
  every bay in 0..bay_count {
    if was[bay].has_power() and not now[bay].has_power() { Shelf.power_off(bay) called }
  }
}

spec fn undone_are_unknown(was: Slots, now: Slots) -> Bool {
  every bay in 0..bay_count {
    if was[bay].is_starting() and not now[bay].has_power() { now[bay].profile is none }
  }
}

// These share no code with the prediction that they check.
spec fn draw_at(slot: Slot, progress: Int) -> Int {
  if slot.state is :spinning(profile) { draw(profile, progress) } else { 0 }
}

spec fn draw_ahead(slot: Slot, ahead: Int, drift: Drift) -> Int {
  if slot.state is :spinning(profile) { most_drawn(profile, slot.age + ahead, drift) } else { 0 }
}

// The most that's predicted for that many ticks from now, however the drives drift.
spec fn Rack.total_ahead(self, ahead: Int) -> Int {
  @base + @slots.sum(slot => draw_ahead(slot, ahead, @config.drift_percent))
}

// How far that rises at the next tick, if each spin-up's rises come and its falls don't.
spec fn Rack.rise_ahead(self) -> Int {
  drift = @config.drift_percent
  @slots.sum(slot => max(draw_ahead(slot, 1, drift) - draw_ahead(slot, 0, drift), 0))
}

// How far along its profile each bay's spin-up really is.
type Progress = [Int; bay_count]

spec fn Rack.drawn_at(self, progress: Progress) -> Int {
  range_list(0, bay_count).sum(bay => draw_at(@slots[bay], progress[bay]))
}

// Whether the allowance lets a drive be that far along at some age from `first` through `last`.
spec fn is_allowed(progress: Int, first: Int, last: Int, drift: Drift) -> Bool {
  first - allowed_slack(first, drift) <= progress <= last + allowed_slack(last, drift)
}

// Whether `amount` is enough for the next tick, if each spin-up either goes on within the allowance
// or has stuck at any tick from the last reading on.
spec fn Rack.covers_sticking(self, amount: Int) -> Bool {
  every progress: Progress {
    if every bay in 0..bay_count {
      age = @slots[bay].age
      is_allowed(progress[bay], age - @missed_readings, age + 1, @config.drift_percent)
    } {
      @base + @drawn_at(progress) <= amount
    }
  }
}

// Whether `amount` is enough for the next tick, however long ago any drives stuck. It supposes that
// the rest of the load is within `base`, that `sensed` isn't too low, and that `ceiling` was
// enough.
spec fn Rack.covers_hiding(self, amount: Int) -> Bool {
  every real: Reality {
    if @could_be(real) { real.other_load + @drawn_at(real.next) <= amount }
  }
}

// Where the spin-ups are, where they'll be on the next tick, and as near to there as they could
// already be.
data Reality { other_load: Int, now: Progress, next: Progress, nearest: Progress }

spec fn Rack.could_be(self, real: Reality) -> Bool {
  real.other_load <= @base
    and (@missed_readings > 0 or real.other_load + @drawn_at(real.now) <= @sensed)
    and real.other_load + @drawn_at(real.nearest) <= @ceiling
    and every bay in 0..bay_count {
      (age, drift) = (@slots[bay].age, @config.drift_percent)
      could_move(age, real.now[bay], real.next[bay], drift)
        and real.nearest[bay] == min(real.next[bay], age + allowed_slack(age, drift))
    }
}

// A drive either stays where it is, or goes on from within the allowance.
spec fn could_move(age: Int, now: Int, next: Int, drift: Drift) -> Bool {
  is_allowed(next, 0, age + 1, drift)
    and (now == next or (now < next and is_allowed(now, age, age, drift)))
}

// The profile of this bay's drive, if it's a known one that has just reached speed.
spec fn just_finished(was: Slots, now: Slots, bay: Int) -> Profile? {
  if not 0 <= bay < bay_count or now[bay].state is not :running { return none }
  if was[bay].state is :spinning(profile) { profile } else { none }
}

// The running current of those drives, in the bays below `end`.
spec fn running_gained(was: Slots, now: Slots, end: Int) -> Int {
  range_list(0, end).sum(bay => just_finished(was, now, bay)?.running else 0)
}

// How far their current has yet to rise.
spec fn rise_at_speed(was: Slots, now: Slots, end: Int, drift: Drift) -> Int {
  range_list(0, end).sum(bay => if just_finished(was, now, bay) is some(profile) {
    max(profile.running - most_drawn(profile, was[bay].age + 1, drift), 0)
  } else {
    0
  })
}

spec fn has_settled(profile: Profile, age: Int, drift: Drift) -> Bool {
  age - allowed_slack(age, drift) > profile.samples.size
}
