// The terms that the rack's claims are written in. None of this is built into the driver.

part of rack

spec fn Rack.is_due(self, bay: Bay) -> Bool {
  @slots[bay].is_starting() and @slots[bay].age + 1 >= @config.timeout_ticks
}

spec fn is_up_or_cut(bay: Bay) -> Bool {
  Shelf.is_at_speed(bay) returned true or Shelf.power_off(bay) called
}

spec fn is_confirmed(bay: Bay, slot: Slot) -> Bool {
  slot.state is not :running or Shelf.is_at_speed(bay) returned true
}

// A drive that has power is the one that had it before. It's either a tick further on in its
// spin-up, or is running.
spec fn has_moved_on(was: Slot, now: Slot) -> Bool {
  if now.is_starting() {
    is_same_spin_up =
      now.state == was.state or (now.state is :measuring(_) and was.state is :measuring(_))
    now.drive == was.drive and is_same_spin_up and now.age == was.age + 1
  } else if now.state is :running {
    now.drive == was.drive
  } else {
    true
  }
}

// A profile stays with its drive, even once it's lost, and so does the record of a failure. A new
// one only comes from a measurement.
spec fn has_own_profile(was: Slot, now: Slot) -> Bool {
  is_measured = now.drive == was.drive and was.state is :measuring(_) and now.state is :running
  keeps_record = now.drive == was.drive and (now.has_failed or not was.has_failed)
  was_own = now.former == was.former or now.former == was.profile
  (now.profile is none or is_measured or (keeps_record and now.profile == was.profile))
    and (now.former is none or (keeps_record and was_own))
}

// Whether the bay lost its power with this drive in it, or just after the drive had left it.
spec fn was_cut(drive: DriveId, was: Slot, now: Slot) -> Bool {
  was.has_power() and not now.has_power() and (was.drive == drive or now.drive == drive)
}

// Each drive that was cut has a whole rest ahead of it. Any other has what it had, wherever it is.
spec fn Rack.rests_follow_cuts(self, was: Slots, earlier: Rests) -> Bool {
  every drive: DriveId {
    is_cut = any bay in 0..bay_count { was_cut(drive, was[bay], @slots[bay]) }
    @rests.left(drive) == if is_cut { Int(@config.rest_ticks) } else { earlier.left(drive) }
  }
}

spec fn is_kept_or_cut(was: Slot, now: Slot) -> Bool {
  now == was or (not now.has_power() and has_own_profile(was, now))
}

// Each bay that has lost its power in the record was really switched off.
spec fn cuts_were_made(was: Slots, now: Slots) -> Bool {
  every bay in 0..bay_count {
    if was[bay].has_power() and not now[bay].has_power() { Shelf.power_off(bay) called }
  }
}

spec fn undone_are_unknown(was: Slots, now: Slots) -> Bool {
  every bay in 0..bay_count {
    if was[bay].is_starting() and not now[bay].has_power() { now[bay].profile is none }
  }
}

// What each step of reading the bays has to keep true. Every cut is really made, begins a rest, and
// costs a drive that was spinning up its profile. No stale reading is made good, and no request is
// answered.
spec fn Rack.accounts_for_cuts(self, was: Rack, old_events: [Event], events: [Event]) -> Bool {
  cuts_were_made(was.slots, @slots)
    and @rests_follow_cuts(was.slots, was.rests)
    and undone_are_unknown(was.slots, @slots)
    and (@sensing == was.sensing or @sensing is :stale)
    and answers(events) == answers(old_events)
}

spec fn differ_only_in(bay: Bay, was: Slots, now: Slots) -> Bool {
  every other in 0..bay_count { other == bay or now[other] == was[other] }
}

// The profile of this bay's drive, if it's a known one that has just reached speed.
spec fn just_finished(was: Slots, now: Slots, bay: Int) -> Profile? {
  if not 0 <= bay < bay_count or now[bay].state is not :running { return none }
  if was[bay].state is :spinning(profile) { profile } else { none }
}

// The running current of those drives, in the bays below `end`.
spec fn running_gained(was: Slots, now: Slots, end: Int) -> Int {
  range_list(0, end).sum(bay => just_finished(was, now, bay)?.running else 0)
}

// How far their current has yet to rise.
spec fn rise_at_speed(was: Slots, now: Slots, end: Int, drift: Drift) -> Int {
  range_list(0, end).sum(bay => if just_finished(was, now, bay) is some(profile) {
    max(profile.running - most_drawn(profile, was[bay].age + 1, drift), 0)
  } else {
    0
  })
}

// The prediction's terms (prediction_terms.stet), for this rack's own slots and allowance.
spec fn Rack.total_ahead(self, ahead: Int) -> Int {
  @prediction.total_ahead(@slots, ahead, @config.drift_percent)
}

spec fn Rack.rise_ahead(self) -> Int { prediction.rise_ahead(@slots, @config.drift_percent) }

spec fn Rack.covers_sticking(self, amount: Int) -> Bool {
  @prediction.covers_sticking(amount, @slots, @config.drift_percent)
}
