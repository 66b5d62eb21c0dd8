// The first half of a tick: reading the shelf, and cutting the power where that calls for it.

part of rack

// Begins a tick, by reading the sensor and each bay.
pub fn Rack.observe(edit self, edit events: List<Event>) {
  claim every bay in 0..bay_count { Rack.notice_change(_, bay, _) called }
  claim any Shelf.read_current() returned sensed {
    Prediction.update_base(_, sensed, _, _, _) called
  }

  // Once its time is up, a drive keeps its power only if it says that it's at speed.
  claim every bay in 0..bay_count {
    if (old self).is_due(bay) { is_up_or_cut(bay) }
  }

  // A running drive only loses its power here if it's gone or has lost speed, and no drive is said
  // to have missed its timeout before that has come.
  claim before Rack.switch_off(rack, bay) {
    rack.slots[bay].state is not :running
      or Shelf.is_at_speed(bay) returned false
      or any Shelf.drive_in(asked) returned found {
        asked == bay and found != rack.slots[bay].drive
      }
  }

  claim before Rack.give_up(rack, bay, fault, _) {
    fault is not :no_speed
      or (rack.slots[bay].age >= rack.config.timeout_ticks
        and Shelf.is_at_speed(bay) returned false)
  }

  // A drive only counts as running if it has said so on this tick.
  claim every bay in 0..bay_count { is_confirmed(bay, @slots[bay]) }

  claim every bay in 0..bay_count { has_moved_on((old @slots)[bay], @slots[bay]) }
  claim every bay in 0..bay_count { has_own_profile((old @slots)[bay], @slots[bay]) }
  claim @now == old @now + 1
  claim cuts_were_made(old @slots, @slots)
  claim answers(events) == answers(old events)

  // A rest begins with each cut, and then shortens by a tick at a time, on or off the shelf.
  claim every drive: DriveId {
    is_cut = any bay in 0..bay_count { was_cut(drive, (old @slots)[bay], @slots[bay]) }
    @rests.left(drive)
      == if is_cut { Int(@config.rest_ticks) } else { max((old @rests).left(drive) - 1, 0) }
  }

  claim any Shelf.read_current() returned sensed {
    if sensed is some(total) {
      @sensing is :stale or @total_ahead(0) >= total
    } else {
      // The prediction keeps all that it had, and gains each drive that has reached speed.
      @sensing is :stale
        and @prediction.base >= old @prediction.base + running_gained(old @slots, @slots, bay_count)
    }
  }

  // Starts are undone until the reading has room for the profiles' next rises, or none is left, as
  // after an overload. This counts on no fall in current, not even an undone drive's.
  claim any Shelf.read_current() returned sensed {
    if sensed is some(total) and @slots.any(slot => slot.is_starting()) {
      total + @rise_ahead() + rise_at_speed(old @slots, @slots, bay_count, @config.drift_percent)
        <= @config.limit
    }
  }

  // That goes on while the sensor is down, whichever drives have stuck since the last reading.
  claim if @slots.any(slot => slot.is_starting()) { @covers_sticking(@config.limit) }
  claim any Shelf.read_current() returned sensed {
    @prediction.missed_readings
      == if sensed is none { old @prediction.missed_readings + 1 } else { 0 }
  }

  // It also allows for a stuck drive that the drift of others has hidden from the readings.
  claim if @slots.any(slot => slot.is_starting()) { @next_ceiling() <= @config.limit }

  // A start that an overload cuts short leaves no profile to try it again by.
  claim any Shelf.read_current() returned sensed {
    if sensed is some(total) and total > @config.limit { undone_are_unknown(old @slots, @slots) }
  }

  @now += 1
  @rests.pass_tick()
  reading = Shelf.read_current()
  @prediction.begin_tick(reading, @slots, @config.drift_percent)
  @sensing = if reading is none { :stale } else if @is_busy() { :busy } else { :quiet }
  was_steady = not @slots.any(slot => slot.state is :spinning(_))
  @read_bays(reading, edit events)
  @prediction.update_base(reading, was_steady, @slots, @config.drift_percent)
  @shed_load(reading, edit events)
}

// Notices the drives that have changed or lost speed, and then takes each spin-up a tick further.
fn Rack.read_bays(edit self, reading: Milliamps?, edit events: List<Event>) {
  proved require @prediction.settling == 0

  claim every bay in 0..bay_count { Rack.notice_change(_, bay, _) called }
  claim every bay in 0..bay_count {
    if (old self).is_due(bay) { is_up_or_cut(bay) }
  }

  claim every bay in 0..bay_count { is_confirmed(bay, @slots[bay]) }
  claim every bay in 0..bay_count { has_moved_on((old @slots)[bay], @slots[bay]) }
  claim every bay in 0..bay_count { has_own_profile((old @slots)[bay], @slots[bay]) }
  claim every bay in 0..bay_count { (old @slots)[bay].has_power() or not @slots[bay].has_power() }
  claim @accounts_for_cuts(old self, old events, events)
  claim @prediction.base >= old @prediction.base + running_gained(old @slots, @slots, bay_count)
  claim @prediction.settling == rise_at_speed(old @slots, @slots, bay_count, @config.drift_percent)

  for bay in 0..bay_count {
    invariant every other in bay..bay_count { @slots[other] == (old @slots)[other] }
    invariant every other in 0..bay { is_kept_or_cut((old @slots)[other], @slots[other]) }
    invariant every other in 0..bay { is_confirmed(other, @slots[other]) }
    invariant @accounts_for_cuts(old self, old events, events)
    invariant @prediction.base >= old @prediction.base

    @notice_change(bay, edit events)
    @check_speed(bay, edit events)
  }

  for bay in 0..bay_count {
    invariant every other in 0..bay_count {
      if (old self).is_due(other) { (other >= bay and @is_due(other)) or is_up_or_cut(other) }
    }

    invariant every other in bay..bay_count { is_kept_or_cut((old @slots)[other], @slots[other]) }

    invariant every other in 0..bay_count { is_confirmed(other, @slots[other]) }
    invariant every other in 0..bay { has_moved_on((old @slots)[other], @slots[other]) }
    invariant every other in 0..bay { has_own_profile((old @slots)[other], @slots[other]) }
    invariant @accounts_for_cuts(old self, old events, events)
    invariant every other in 0..bay {
      (old @slots)[other].has_power() or not @slots[other].has_power()
    }

    invariant @prediction.base >= old @prediction.base + running_gained(old @slots, @slots, bay)
    invariant @prediction.settling == rise_at_speed(old @slots, @slots, bay, @config.drift_percent)

    @follow(bay, reading, edit events)
  }
}

fn Rack.notice_change(edit self, bay: Bay, edit events: List<Event>) {
  claim any Shelf.drive_in(asked) returned found { asked == bay and found == @slots[bay].drive }

  // A replacement inherits neither the old drive's profile nor its power.
  claim if @slots[bay].drive != old @slots[bay].drive {
    @slots[bay].profile is none
      and not @slots[bay].has_power()
      and (Shelf.power_off(bay) called or not (old @slots)[bay].has_power())
  }

  claim is_kept_or_cut((old @slots)[bay], @slots[bay])
  claim differ_only_in(bay, old @slots, @slots)
  claim @accounts_for_cuts(old self, old events, events)
  claim @prediction.base >= old @prediction.base

  drive = Shelf.drive_in(bay)
  if drive == @slots[bay].drive { return }
  @prediction.note_early_end(bay, @slots, @now, @config.drift_percent)
  was_live = @slots[bay].has_power()
  if was_live { @switch_off(bay) }
  @slots[bay] = Slot.new(drive)
  if was_live { @begin_rest(bay) }  // The new drive has had power too.
  events.push(:changed(bay))
}

// A drive that has power and isn't at speed is in a spin-up that nobody planned. It gets one more
// chance, as an unknown drive, so that a dying one isn't restarted forever.
fn Rack.check_speed(edit self, bay: Bay, edit events: List<Event>) {
  claim is_confirmed(bay, @slots[bay])
  claim is_kept_or_cut((old @slots)[bay], @slots[bay])
  claim differ_only_in(bay, old @slots, @slots)
  claim @accounts_for_cuts(old self, old events, events)

  if @slots[bay].state is not :running or Shelf.is_at_speed(bay) { return }
  if @slots[bay].has_lost_speed { return @give_up(bay, :unsteady, edit events) }
  @switch_off(bay)
  @slots[bay].has_lost_speed = true
  @slots[bay].forget_profile()
  events.push(:lost_speed(bay))
}

// Takes a drive that's spinning up one tick further.
fn Rack.follow(edit self, bay: Bay, reading: Milliamps?, edit events: List<Event>) {
  claim if (old self).is_due(bay) { is_up_or_cut(bay) }
  claim has_moved_on((old @slots)[bay], @slots[bay])
  claim old @slots[bay].state is :running or is_confirmed(bay, @slots[bay])
  claim has_own_profile((old @slots)[bay], @slots[bay])
  claim @slots[bay].drive == old @slots[bay].drive
  claim differ_only_in(bay, old @slots, @slots)
  claim @accounts_for_cuts(old self, old events, events)
  claim if old @slots[bay].state is :spinning(profile) and @slots[bay].state is :running {
    @prediction.base == old @prediction.base + profile.running
      and @prediction.settling
        == old @prediction.settling + max(
          profile.running - most_drawn(profile, old @slots[bay].age + 1, @config.drift_percent),
          0,
        )
  } else {
    @prediction.base >= old @prediction.base and @prediction.settling == old @prediction.settling
  }

  claim (old @slots)[bay].has_power() or not @slots[bay].has_power()

  // Slowness costs a drive its profile just if it was late, and took over a quarter longer.
  spec was = (old @slots)[bay]
  claim if was.state is :spinning(profile) and @slots[bay].state is :running {
    is_slow = is_late_at(was, was.age, @config.drift_percent)
      and 4 * (was.age + 1) > 5 * profile.samples.size
    if is_slow { @slots[bay].profile is none } else { @slots[bay].profile == was.profile }
  }

  if not @slots[bay].is_starting() { return }
  @slots[bay].age += 1
  is_at_speed = Shelf.is_at_speed(bay)
  if not is_at_speed and @slots[bay].age >= @config.timeout_ticks {
    @prediction.note_early_end(bay, @slots, @now, @config.drift_percent)
    @give_up(bay, :no_speed, edit events)
  } else if @slots[bay].state is :spinning(profile) {
    if is_at_speed { @finish(bay, profile, edit events) }
  } else {
    @measure(bay, if @sensing is :stale { none } else { reading }, is_at_speed, edit events)
  }
}

// A drive that was late, and took over a quarter longer than its profile, has changed. It's
// measured again next time.
fn Rack.finish(edit self, bay: Bay, profile: Profile, edit events: List<Event>) {
  drift = @config.drift_percent
  @prediction.note_at_speed(@slots[bay], profile, drift)
  edit slot = @slots[bay]
  slot.state = :running
  was_late = slot.age > profile.due_age(drift)
  if was_late and 4 * slot.age > 5 * profile.samples.size { slot.forget_profile() }
  events.push(:at_speed(bay))
}

fn Rack.measure(
  edit self,
  bay: Bay,
  reading: Milliamps?,
  is_at_speed: Bool,
  edit events: List<Event>,
) {
  edit slot = @slots[bay]
  if edit slot.state is :measuring(measurement) {
    measurement.record(reading, is_at_speed)
    if not measurement.is_finished() { return }
    slot.profile = measurement.profile()
    slot.state = :running
    events.push(:at_speed(bay))
    if slot.profile is none { return }
    slot.former = none
    slot.has_failed = false
    @curves[bay] = slot.curve(@config.drift_percent)
    events.push(:learned(bay))
  }
}

// Undoes the latest starts until the next tick is predicted to be within the limit.
fn Rack.shed_load(edit self, reading: Milliamps?, edit events: List<Event>) {
  proved require reading is none or @prediction.missed_readings == 0

  claim every bay in 0..bay_count { is_kept_or_cut((old @slots)[bay], @slots[bay]) }
  claim every bay in 0..bay_count { @slots[bay].drive == (old @slots)[bay].drive }
  claim @rests_follow_cuts(old @slots, old @rests)
  claim cuts_were_made(old @slots, @slots)
  claim answers(events) == answers(old events)
  claim every bay in 0..bay_count {
    (@slots[bay].state is :running) == ((old @slots)[bay].state is :running)
  }

  claim identical(self, old self) or @sensing is :stale
  claim @prediction.base >= old @prediction.base
  claim if @prediction.missed_readings == 0 { @total_ahead(0) == (old self).total_ahead(0) }
  claim if @slots.any(slot => slot.is_starting()) {
    @total_ahead(0) + @rise_ahead() <= @config.limit and @covers_sticking(@config.limit)
  }

  claim if @slots.any(slot => slot.is_starting()) { @next_ceiling() <= @config.limit }

  claim if reading is some(total) and total > @config.limit {
    undone_are_unknown(old @slots, @slots)
  }

  // With no reading, no drive loses its profile.
  claim if @prediction.missed_readings > 0 and old @sensing is :stale {
    every bay in 0..bay_count { @slots[bay].profile == (old @slots)[bay].profile }
  }

  is_overloaded = reading is some(total) and total > @config.limit
  while @next_ceiling() > @config.limit {
    // Each pass cuts one drive, and leaves the others as they were.
    invariant every bay in 0..bay_count { is_kept_or_cut((old @slots)[bay], @slots[bay]) }

    starting = List.filled_by(bay_count, bay => bay).filter(bay => @slots[bay].is_starting())
    newest = starting.max_by(bay => @slots[bay].start_number) else return

    // If the reading is stale, it may be high because of a drive that has since been switched off.
    if @slots[newest].state is :measuring(_) and @sensing is not :stale {
      @give_up(newest, :overload, edit events)
    } else {
      // Without this, a drive whose profile is too low could be started and postponed forever.
      // Only a reading can put a profile in doubt, and it can't say which drive caused an overload.
      if is_overloaded or (starting.size == 1 and @prediction.missed_readings == 0) {
        @slots[newest].forget_profile()
      }

      @prediction.note_undone(@slots[newest], @config.drift_percent)
      @switch_off(newest)
      events.push(:postponed(newest))
    }
  }
}
