// Keeps track of each bay, and is the only code that switches power. It decides whether a drive may
// start, and leaves it to others to say which one should.

import ./bays { Bay, Bays, bay_count }
import ./config { Config }
import ./drift { Drift, allowed_slack }
import ./event { Event, Fault, answers }
import ./headroom { Curve }
import ./profile { Measurement, Profile, draw, most_drawn }
import ./rests { Rests }
import ./shelf { DriveId, Milliamps, Shelf }

pub type State =
  | empty
  | off
  // An unknown drive is spinning up.
  | measuring(Measurement)
  // A known drive is spinning up, and is predicted to follow this profile.
  | spinning(Profile)
  | running
  | failed(Fault)

pub data Slot {
  drive: DriveId?,
  state: State,
  profile: Profile? = none,
  // The profile that it lost, until it has a new one.
  former: Profile? = none,
  // Whether it has failed since it last had a profile.
  has_failed: Bool = false,
  // Whether it has lost speed since it was last stopped or retried.
  has_lost_speed: Bool = false,
  started_at: Size = 0,
  // Puts the starts of one tick in order.
  start_number: Size = 0,
  // How many ticks its latest spin-up took, or has taken so far.
  age: Size = 0,
}

pub type Slots = [Slot; bay_count]

fn Slot.new(drive: DriveId?) -> Slot {
  Slot { drive, state: if drive is none { :empty } else { :off } }
}

pub fn Slot.is_starting(self) -> Bool {
  claim result == (@state is not :empty | :off | :running | :failed(_))

  @state is :measuring(_) | :spinning(_)
}

pub fn Slot.has_power(self) -> Bool {
  claim result == (@state is not :empty | :off | :failed(_))

  @is_starting() or @state is :running
}

// The most that the drive is taken to draw while it has no profile.
pub fn Slot.worst_case(self, config: Config) -> Milliamps {
  former = @former else return config.unknown_current
  if @has_failed { max(former.peak(), config.unknown_current) } else { former.peak() }
}

// What the drive should draw once it's running, if there's a profile to go by.
pub fn Slot.expected_running(self) -> Milliamps? {
  if @has_failed { none } else { @profile?.running else @former?.running }
}

fn Slot.curve(self, drift: Drift) -> Curve? { @profile.map(profile => Curve.of(profile, drift)) }

fn Slot.forget_profile(edit self) {
  if @profile.take() is some(profile) { @former = profile }
}

// Whether this is a known drive's spin-up, and the allowance would have it over by that age.
spec fn is_late_at(slot: Slot, age: Int, drift: Drift) -> Bool {
  slot.state is :spinning(profile) and age - allowed_slack(age, drift) >= profile.samples.size
}

// A known drive that's late could do anything next.
pub fn Slot.is_unpredictable(self, drift: Drift) -> Bool {
  claim result == (@state is :measuring(_) or is_late_at(self, @age, drift))

  @state is :measuring(_) or (@state is :spinning(profile) and @age >= profile.due_age(drift))
}

pub fn Slot.has_just_become_late(self, drift: Drift) -> Bool {
  claim result == (is_late_at(self, @age, drift) and not is_late_at(self, @age - 1, drift))

  @state is :spinning(profile) and @age == profile.due_age(drift)
}

// How much of this tick's reading the profile of this bay's spin-up can account for.
fn Slot.explained(self, drift: Drift) -> Milliamps {
  claim result == draw_ahead(self, 0, drift)

  if @state is :spinning(profile) { profile.highest_at(@age, drift) } else { 0 }
}

// The most that this bay's spin-up draws from `behind` ticks ago through `ahead` ticks from now.
fn Slot.highest(self, behind: Size, ahead: Size, drift: Drift) -> Milliamps {
  spec at_ends = max(draw_ahead(self, 0, drift), draw_ahead(self, ahead, drift))
  claim result >= at_ends
  claim if behind == 0 and ahead <= 1 { result == at_ends }
  claim every progress: Int {
    if is_allowed(progress, @age - behind, @age + ahead, drift) {
      draw_at(self, progress) <= result
    }
  }

  :spinning(profile) = @state else return 0
  profile.drifted(@age - behind, @age + ahead, drift).highest
}

// The most that its current can rise by at the next tick.
fn Slot.rise(self, drift: Drift) -> Milliamps {
  claim every now: Int {
    every next: Int {
      if could_move(@age, now, next, drift) { draw_at(self, next) <= draw_at(self, now) + result }
    }
  }

  if @state is :spinning(profile) { profile.drifted(@age, @age + 1, drift).rise } else { 0 }
}

// The most that the next tick adds to all that it could have drawn on this one.
fn Slot.growth(self, drift: Drift) -> Milliamps {
  if @state is :spinning(profile) { profile.leading_edge(@age, drift).rise } else { 0 }
}

// A profile, and the drive that it belongs to.
pub data Learned { bay: Bay, drive: DriveId, profile: Profile }

// How far the latest reading can be trusted.
pub type Sensing =
  // It failed, or a drive has lost power since.
  | stale
  // A drive was spinning up.
  | busy
  // None was, so it can be the baseline of a measurement.
  | quiet

pub type Rack {
  pub readonly config: Config,
  pub readonly slots: Slots,
  // These come from each bay's latest profile, and are kept because every plan needs them.
  curves: List<Curve?>,
  rests: Rests = Rests.new(),
  pub readonly now: Size = 0,
  start_count: Size = 0,
  pub readonly sensing: Sensing = :stale,
  // For how many ticks in a row the sensor has been down.
  missed_readings: Size = 0,
  // The last reading with no known drive spinning up, plus the running current of those that have
  // reached speed since.
  steady: Int = 0,
  // What the running drives that have lost their power since then drew, by their profiles.
  freed: Size = 0,
  // The most that those with no profile can have drawn.
  pub readonly maybe_freed: Size = 0,
  // How much more the drives that reached speed on this tick will draw on the next.
  settling: Size = 0,
  // The current that no spinning drive's profile accounts for, which is predicted to stay as it is.
  // It's `steady`, or more if the sensor says so.
  pub readonly base: Int = 0,
  // The most that this tick could have drawn, as judged before it, and what the sensor last read.
  // Both allow for the drives that reached speed on this tick to settle.
  ceiling: Int = 0,
  sensed: Int = 0,
}
  // A drive that's being measured is the only one that's spinning up.
  claim every bay in 0..bay_count {
    every other in 0..bay_count {
      if @slots[bay].state is :measuring(_) and @slots[other].is_starting() { other == bay }
    }
  }
  // Each failure is on record, and no call wipes it or gives a drive another's profile.
  claim every bay in 0..bay_count {
    @slots[bay].has_failed or @slots[bay].state is not :failed(_)
  }
  claim every pub method except [observe] {
    every bay in 0..bay_count { has_own_profile((old @slots)[bay], @slots[bay]) }
  }
  // Only a reading of the shelf takes a spin-up further, or finds a drive at speed.
  claim every pub method except [observe] {
    every bay, was in old @slots {
      if was.is_starting() or @slots[bay].state is :running {
        @slots[bay].state == was.state and @slots[bay].age == was.age
      }
    }
  }
  // Nor does anything else move the prediction's base, or make a stale reading good.
  claim every pub method except [observe] {
    @base == old @base
      and @missed_readings == old @missed_readings
      and (@sensing == old @sensing or @sensing is :stale)
  }
  // Nothing else lets time pass, and nothing shortens a rest.
  claim every pub method except [observe] {
    @now == old @now and @rests_follow_cuts(old @slots, old @rests)
  }

// Drives that are already at speed keep running. Any other may be partway through a spin-up that
// can't be predicted, so it's switched off. A profile is only used if its drive is still in the
// same bay.
pub fn Rack.new(config: Config, learned: [Learned] = []) -> Rack {
  claim every bay, slot in result.slots {
    if slot.has_power() {
      slot.state is :running and Shelf.is_at_speed(bay) returned true
    } else {
      Shelf.power_off(bay) called
    }
  }

  claim every bay, slot in result.slots {
    if slot.profile is some(profile) {
      any entry in learned {
        entry.bay == bay and entry.drive == slot.drive and entry.profile == profile
      }
    } else {
      every entry in learned { entry.bay != bay or entry.drive != slot.drive }
    }
  }

  claim every slot in result.slots { slot.former is none }

  var slots = [Slot.new(none); bay_count]
  for bay in 0..bay_count {
    slots[bay] = Slot.new(Shelf.drive_in(bay))
    if slots[bay].state is :off and Shelf.is_at_speed(bay) {
      slots[bay].state = :running
    } else {
      Shelf.power_off(bay)
    }
  }

  for entry in learned {
    if slots[entry.bay].drive == entry.drive { slots[entry.bay].profile = entry.profile }
  }

  curves = slots.map(slot => slot.curve(config.drift_percent))
  Rack { config, slots, curves }
}

// What's reserved for a drive that's known, or is spinning up by a profile.
pub fn Rack.curve(self, bay: Bay) -> read Curve { @curves[bay] else panic("the drive is unknown") }

pub fn Rack.learned(self) -> List<Learned> {
  Bays.whole_shelf().iter().filter_map(bay => Learned {
    bay,
    drive: try @slots[bay].drive,
    profile: try @slots[bay].profile,
  })
}

pub fn Rack.bays_where(self, matches: fn(Slot) -> Bool) -> Bays {
  claim every bay in 0..bay_count { result.has(bay) == matches(@slots[bay]) }

  Bays.whole_shelf().filter(bay => matches(@slots[bay]))
}

pub fn Rack.is_busy(self) -> Bool { @slots.any(slot => slot.is_starting()) }

pub fn Rack.is_quiet(self) -> Bool { @sensing is :quiet and not @is_busy() }

fn Rack.is_measuring(self) -> Bool { @slots.any(slot => slot.state is :measuring(_)) }

pub fn Rack.is_unpredictable(self) -> Bool {
  @slots.any(slot => slot.is_unpredictable(@config.drift_percent))
}

// For how many more ticks this drive has to rest. If it were measured while it still coasts, its
// profile would be too low for a start from rest.
pub fn Rack.rest_left(self, bay: Bay) -> Int {
  if @slots[bay].profile is not none { return 0 }
  @rests.left(@slots[bay].drive else return 0)
}

// How much of `base` should be gone by the next quiet tick. No start may count on that.
pub fn Rack.doubtful(self) -> Int { @base - @steady + @freed }

// The most that the next tick may draw. Any drive may have stuck since the last reading, so none is
// taken to have eased off.
fn Rack.highest_next(self) -> Int {
  claim @covers_sticking(result)
  claim result >= @total_ahead(0) + @rise_ahead()
  claim if @missed_readings == 0 { result == @total_ahead(0) + @rise_ahead() }

  @base + @slots.sum(slot => Int(slot.highest(@missed_readings, 1, @config.drift_percent)))
}

// The same, allowing for what a reading can hide. A drive that's behind draws less than it may, so
// a stuck one can draw more unnoticed, until the first catches up. Three things each limit that,
// and headroom.stet plans starts so that one of them always clears healthy drives.
pub fn Rack.next_ceiling(self) -> Int {
  claim if @config.drift_percent > 0 { @covers_hiding(result) }
  claim @covers_sticking(result)
  claim result >= @total_ahead(0) + @rise_ahead()

  drift = @config.drift_percent
  if drift == 0 { return @highest_next() }
  if_none_eased = @base + @slots.sum(slot => Int(slot.highest(slot.age, 1, drift)))
  by_earlier_readings = @ceiling + @slots.sum(slot => Int(slot.growth(drift)))
  prove every real: Reality {
    if @could_be(real) { real.other_load + @drawn_at(real.next) <= if_none_eased }
  }

  prove every real: Reality {
    if @could_be(real) {
      real.other_load + @drawn_at(real.next) <= by_earlier_readings
    }
  }

  var most = min(if_none_eased, by_earlier_readings)
  if @missed_readings == 0 {
    rise = @slots.sum(slot => Int(slot.rise(drift)))
    prove every real: Reality {
      if @could_be(real) { @drawn_at(real.next) <= @drawn_at(real.now) + rise }
    }

    most = min(most, @sensed + rise)
  }

  max(@highest_next(), most)
}

spec fn Rack.is_due(self, bay: Bay) -> Bool {
  @slots[bay].is_starting() and @slots[bay].age + 1 >= @config.timeout_ticks
}

spec fn is_up_or_cut(bay: Bay) -> Bool {
  Shelf.is_at_speed(bay) returned true or Shelf.power_off(bay) called
}

spec fn is_confirmed(bay: Bay, slot: Slot) -> Bool {
  slot.state is not :running or Shelf.is_at_speed(bay) returned true
}

// A drive that has power is the one that had it before. It's either a tick further on in its
// spin-up, or is running.
spec fn has_moved_on(was: Slot, now: Slot) -> Bool {
  if now.is_starting() {
    is_same_spin_up =
      now.state == was.state or (now.state is :measuring(_) and was.state is :measuring(_))
    now.drive == was.drive and is_same_spin_up and now.age == was.age + 1
  } else if now.state is :running {
    now.drive == was.drive
  } else {
    true
  }
}

// A profile stays with its drive, even once it's lost, and so does the record of a failure. A new
// one only comes from a measurement.
spec fn has_own_profile(was: Slot, now: Slot) -> Bool {
  is_measured = now.drive == was.drive and was.state is :measuring(_) and now.state is :running
  keeps_record = now.drive == was.drive and (now.has_failed or not was.has_failed)
  was_own = now.former == was.former or now.former == was.profile
  (now.profile is none or is_measured or (keeps_record and now.profile == was.profile))
    and (now.former is none or (keeps_record and was_own))
}

// Whether the bay lost its power with this drive in it, or just after the drive had left it.
spec fn was_cut(drive: DriveId, was: Slot, now: Slot) -> Bool {
  was.has_power() and not now.has_power() and (was.drive == drive or now.drive == drive)
}

// Each drive that was cut has a whole rest ahead of it. Any other has what it had, wherever it is.
spec fn Rack.rests_follow_cuts(self, was: Slots, earlier: Rests) -> Bool {
  every drive: DriveId {
    is_cut = any bay in 0..bay_count { was_cut(drive, was[bay], @slots[bay]) }
    @rests.left(drive) == if is_cut { Int(@config.rest_ticks) } else { earlier.left(drive) }
  }
}

spec fn is_kept_or_cut(was: Slot, now: Slot) -> Bool {
  now == was or (not now.has_power() and has_own_profile(was, now))
}

// Each bay that has lost its power in the record was really switched off.
spec fn cuts_were_made(was: Slots, now: Slots) -> Bool {
  every bay in 0..bay_count {
    if was[bay].has_power() and not now[bay].has_power() { Shelf.power_off(bay) called }
  }
}

spec fn undone_are_unknown(was: Slots, now: Slots) -> Bool {
  every bay in 0..bay_count {
    if was[bay].is_starting() and not now[bay].has_power() { now[bay].profile is none }
  }
}

// Begins a tick, by reading the sensor and each bay.
pub fn Rack.observe(edit self, edit events: List<Event>) {
  claim every bay in 0..bay_count { Rack.notice_change(_, bay, _) called }
  claim any Shelf.read_current() returned sensed { Rack.update_base(_, sensed, _) called }

  // Once its time is up, a drive keeps its power only if it says that it's at speed.
  claim every bay in 0..bay_count {
    if (old self).is_due(bay) { is_up_or_cut(bay) }
  }

  // A running drive only loses its power here if it's gone or has lost speed, and no drive is said
  // to have missed its timeout before that has come.
  claim before Rack.switch_off(rack, bay) {
    rack.slots[bay].state is not :running
      or Shelf.is_at_speed(bay) returned false
      or any Shelf.drive_in(asked) returned found {
        asked == bay and found != rack.slots[bay].drive
      }
  }

  claim before Rack.give_up(rack, bay, fault, _) {
    fault is not :no_speed
      or (rack.slots[bay].age >= rack.config.timeout_ticks
        and Shelf.is_at_speed(bay) returned false)
  }

  // A drive only counts as running if it has said so on this tick.
  claim every bay in 0..bay_count { is_confirmed(bay, @slots[bay]) }

  claim every bay in 0..bay_count { has_moved_on((old @slots)[bay], @slots[bay]) }
  claim every bay in 0..bay_count { has_own_profile((old @slots)[bay], @slots[bay]) }
  claim @now == old @now + 1
  claim cuts_were_made(old @slots, @slots)
  claim answers(events) == answers(old events)

  // A rest begins with each cut, and then shortens by a tick at a time, on or off the shelf.
  claim every drive: DriveId {
    is_cut = any bay in 0..bay_count { was_cut(drive, (old @slots)[bay], @slots[bay]) }
    @rests.left(drive)
      == if is_cut { Int(@config.rest_ticks) } else { max((old @rests).left(drive) - 1, 0) }
  }

  claim any Shelf.read_current() returned sensed {
    if sensed is some(total) {
      @sensing is :stale or @total_ahead(0) >= total
    } else {
      // The prediction keeps all that it had, and gains each drive that has reached speed.
      @sensing is :stale and @base >= old @base + running_gained(old @slots, @slots, bay_count)
    }
  }

  // Starts are undone until the reading has room for the profiles' next rises, or none is left, as
  // after an overload. This counts on no fall in current, not even an undone drive's.
  claim any Shelf.read_current() returned sensed {
    if sensed is some(total) and @slots.any(slot => slot.is_starting()) {
      total + @rise_ahead() + rise_at_speed(old @slots, @slots, bay_count, @config.drift_percent)
        <= @config.limit
    }
  }

  // That goes on while the sensor is down, whichever drives have stuck since the last reading.
  claim if @slots.any(slot => slot.is_starting()) { @covers_sticking(@config.limit) }
  claim any Shelf.read_current() returned sensed {
    @missed_readings == if sensed is none { old @missed_readings + 1 } else { 0 }
  }

  // It also allows for a stuck drive that the drift of others has hidden from the readings.
  claim if @slots.any(slot => slot.is_starting()) { @next_ceiling() <= @config.limit }

  // A start that an overload cuts short leaves no profile to try it again by.
  claim any Shelf.read_current() returned sensed {
    if sensed is some(total) and total > @config.limit { undone_are_unknown(old @slots, @slots) }
  }

  @ceiling = @next_ceiling()
  @now += 1
  @rests.pass_tick()
  @settling = 0
  reading = Shelf.read_current()
  if reading is some(total) { @sensed = total }
  @missed_readings = if reading is none { @missed_readings + 1 } else { 0 }
  @sensing = if reading is none { :stale } else if @is_busy() { :busy } else { :quiet }
  was_steady = not @slots.any(slot => slot.state is :spinning(_))
  @read_bays(reading, edit events)
  @update_base(reading, was_steady)
  @shed_load(reading, edit events)
}

// Notices the drives that have changed or lost speed, and then takes each spin-up a tick further.
fn Rack.read_bays(edit self, reading: Milliamps?, edit events: List<Event>) {
  proved require @settling == 0

  claim every bay in 0..bay_count { Rack.notice_change(_, bay, _) called }
  claim every bay in 0..bay_count {
    if (old self).is_due(bay) { is_up_or_cut(bay) }
  }

  claim every bay in 0..bay_count { is_confirmed(bay, @slots[bay]) }
  claim every bay in 0..bay_count { has_moved_on((old @slots)[bay], @slots[bay]) }
  claim every bay in 0..bay_count { has_own_profile((old @slots)[bay], @slots[bay]) }
  claim every bay in 0..bay_count { (old @slots)[bay].has_power() or not @slots[bay].has_power() }
  claim cuts_were_made(old @slots, @slots)
  claim answers(events) == answers(old events)
  claim @rests_follow_cuts(old @slots, old @rests)
  claim undone_are_unknown(old @slots, @slots)
  claim @sensing == old @sensing or @sensing is :stale
  claim @base >= old @base + running_gained(old @slots, @slots, bay_count)
  claim @settling == rise_at_speed(old @slots, @slots, bay_count, @config.drift_percent)

  for bay in 0..bay_count {
    invariant every other in bay..bay_count { @slots[other] == (old @slots)[other] }
    invariant every other in 0..bay { is_kept_or_cut((old @slots)[other], @slots[other]) }
    invariant every other in 0..bay { is_confirmed(other, @slots[other]) }
    invariant cuts_were_made(old @slots, @slots)
    invariant answers(events) == answers(old events)
    invariant @rests_follow_cuts(old @slots, old @rests)
    invariant undone_are_unknown(old @slots, @slots)
    invariant @base >= old @base
    invariant @sensing == old @sensing or @sensing is :stale

    @notice_change(bay, edit events)
    @check_speed(bay, edit events)
  }

  for bay in 0..bay_count {
    invariant every other in 0..bay_count {
      if (old self).is_due(other) { (other >= bay and @is_due(other)) or is_up_or_cut(other) }
    }

    invariant every other in bay..bay_count { is_kept_or_cut((old @slots)[other], @slots[other]) }

    invariant every other in 0..bay_count { is_confirmed(other, @slots[other]) }
    invariant every other in 0..bay { has_moved_on((old @slots)[other], @slots[other]) }
    invariant every other in 0..bay { has_own_profile((old @slots)[other], @slots[other]) }
    invariant cuts_were_made(old @slots, @slots)
    invariant answers(events) == answers(old events)
    invariant @rests_follow_cuts(old @slots, old @rests)
    invariant undone_are_unknown(old @slots, @slots)
    invariant every other in 0..bay {
      (old @slots)[other].has_power() or not @slots[other].has_power()
    }

    invariant @base >= old @base + running_gained(old @slots, @slots, bay)
    invariant @settling == rise_at_speed(old @slots, @slots, bay, @config.drift_percent)
    invariant @sensing == old @sensing or @sensing is :stale

    @follow(bay, reading, edit events)
  }
}

fn Rack.update_base(edit self, reading: Milliamps?, was_steady: Bool) {
  // However wrong the profiles are, the prediction never sets out from less than the sensor reads.
  claim if reading is some(total) {
    @total_ahead(0) >= total + @settling
  } else {
    @base == old @base
  }

  total = reading else return
  if was_steady { (@steady, @freed, @maybe_freed) = (total, 0, 0) }
  @base = max(@steady, total - @explained() + @settling)
}

fn Rack.explained(self) -> Int {
  @slots.sum(slot => Int(slot.explained(@config.drift_percent)))
}

fn Rack.notice_change(edit self, bay: Bay, edit events: List<Event>) {
  claim any Shelf.drive_in(asked) returned found { asked == bay and found == @slots[bay].drive }

  // A replacement inherits neither the old drive's profile nor its power.
  claim if @slots[bay].drive != old @slots[bay].drive {
    @slots[bay].profile is none
      and not @slots[bay].has_power()
      and (Shelf.power_off(bay) called or not (old @slots)[bay].has_power())
  }

  claim is_kept_or_cut((old @slots)[bay], @slots[bay])
  claim undone_are_unknown(old @slots, @slots)
  claim @sensing == old @sensing or @sensing is :stale
  claim every other in 0..bay_count { other == bay or @slots[other] == (old @slots)[other] }
  claim cuts_were_made(old @slots, @slots)
  claim answers(events) == answers(old events)
  claim @rests_follow_cuts(old @slots, old @rests)
  claim @base >= old @base

  drive = Shelf.drive_in(bay)
  if drive == @slots[bay].drive { return }
  @keep_hidden_current(bay)
  was_live = @slots[bay].has_power()
  if was_live { @switch_off(bay) }
  @slots[bay] = Slot.new(drive)
  if was_live { @begin_rest(bay) }  // The new drive has had power too.
  events.push(:changed(bay))
}

// A drive that has power and isn't at speed is in a spin-up that nobody planned. It gets one more
// chance, as an unknown drive, so that a dying one isn't restarted forever.
fn Rack.check_speed(edit self, bay: Bay, edit events: List<Event>) {
  claim is_confirmed(bay, @slots[bay])
  claim @rests_follow_cuts(old @slots, old @rests)
  claim is_kept_or_cut((old @slots)[bay], @slots[bay])
  claim undone_are_unknown(old @slots, @slots)
  claim @sensing == old @sensing or @sensing is :stale
  claim every other in 0..bay_count { other == bay or @slots[other] == (old @slots)[other] }
  claim cuts_were_made(old @slots, @slots)
  claim answers(events) == answers(old events)

  if @slots[bay].state is not :running or Shelf.is_at_speed(bay) { return }
  if @slots[bay].has_lost_speed { return @give_up(bay, :unsteady, edit events) }
  @switch_off(bay)
  @slots[bay].has_lost_speed = true
  @slots[bay].forget_profile()
  events.push(:lost_speed(bay))
}

// Takes a drive that's spinning up one tick further.
fn Rack.follow(edit self, bay: Bay, reading: Milliamps?, edit events: List<Event>) {
  claim if (old self).is_due(bay) { is_up_or_cut(bay) }
  claim has_moved_on((old @slots)[bay], @slots[bay])
  claim old @slots[bay].state is :running or is_confirmed(bay, @slots[bay])
  claim has_own_profile((old @slots)[bay], @slots[bay])
  claim undone_are_unknown(old @slots, @slots)
  claim @sensing == old @sensing or @sensing is :stale
  claim @rests_follow_cuts(old @slots, old @rests) and @slots[bay].drive == old @slots[bay].drive
  claim every other in 0..bay_count { other == bay or @slots[other] == (old @slots)[other] }
  claim cuts_were_made(old @slots, @slots)
  claim answers(events) == answers(old events)
  claim if old @slots[bay].state is :spinning(profile) and @slots[bay].state is :running {
    @base == old @base + profile.running
      and @settling
        == old @settling + max(
          profile.running - most_drawn(profile, old @slots[bay].age + 1, @config.drift_percent),
          0,
        )
  } else {
    @base >= old @base and @settling == old @settling
  }

  claim (old @slots)[bay].has_power() or not @slots[bay].has_power()

  // Slowness costs a drive its profile just if it was late, and took over a quarter longer.
  spec was = (old @slots)[bay]
  claim if was.state is :spinning(profile) and @slots[bay].state is :running {
    is_slow = is_late_at(was, was.age, @config.drift_percent)
      and 4 * (was.age + 1) > 5 * profile.samples.size
    if is_slow { @slots[bay].profile is none } else { @slots[bay].profile == was.profile }
  }

  if not @slots[bay].is_starting() { return }
  @slots[bay].age += 1
  is_at_speed = Shelf.is_at_speed(bay)
  if not is_at_speed and @slots[bay].age >= @config.timeout_ticks {
    @keep_hidden_current(bay)
    @give_up(bay, :no_speed, edit events)
  } else if @slots[bay].state is :spinning(profile) {
    if is_at_speed { @finish(bay, profile, edit events) }
  } else {
    @measure(bay, if @sensing is :stale { none } else { reading }, is_at_speed, edit events)
  }
}

// A dead motor draws less than its profile, which may have hidden from the last reading that
// another drive hadn't eased off. So that much stays in the prediction if this bay's spin-up ends
// early, with no new reading.
fn Rack.keep_hidden_current(edit self, bay: Bay) {
  claim @base >= old @base

  if @missed_readings == 0 { return }
  drift = @config.drift_percent
  read_at = @now - @missed_readings
  var own = 0, eased_off = 0
  for other, slot in @slots {
    :spinning(profile) = slot.state else continue
    age = read_at - slot.started_at
    if other == bay {
      own = profile.highest_at(age, drift)
    } else {
      eased_off += profile.drifted(0, age, drift).highest - profile.highest_at(age, drift)
    }
  }

  @base += min(own, eased_off)
}

// A drive that was late, and took over a quarter longer than its profile, has changed. It's
// measured again next time.
fn Rack.finish(edit self, bay: Bay, profile: Profile, edit events: List<Event>) {
  drift = @config.drift_percent
  @steady += profile.running
  @base += profile.running  // There may be no reading to show it.
  @settling += profile.running.saturating_sub(profile.highest_at(@slots[bay].age, drift))
  @ceiling += @slots[bay].growth(drift)
  @sensed += @slots[bay].rise(drift)
  edit slot = @slots[bay]
  slot.state = :running
  was_late = slot.age > profile.due_age(drift)
  if was_late and 4 * slot.age > 5 * profile.samples.size { slot.forget_profile() }
  events.push(:at_speed(bay))
}

fn Rack.measure(
  edit self,
  bay: Bay,
  reading: Milliamps?,
  is_at_speed: Bool,
  edit events: List<Event>,
) {
  edit slot = @slots[bay]
  if edit slot.state is :measuring(measurement) {
    measurement.record(reading, is_at_speed)
    if not measurement.is_finished() { return }
    slot.profile = measurement.profile()
    slot.state = :running
    events.push(:at_speed(bay))
    if slot.profile is none { return }
    slot.former = none
    slot.has_failed = false
    @curves[bay] = slot.curve(@config.drift_percent)
    events.push(:learned(bay))
  }
}

// Undoes the latest starts until the next tick is predicted to be within the limit.
fn Rack.shed_load(edit self, reading: Milliamps?, edit events: List<Event>) {
  proved require reading is none or @missed_readings == 0

  claim every bay in 0..bay_count { is_kept_or_cut((old @slots)[bay], @slots[bay]) }
  claim every bay in 0..bay_count { @slots[bay].drive == (old @slots)[bay].drive }
  claim @rests_follow_cuts(old @slots, old @rests)
  claim cuts_were_made(old @slots, @slots)
  claim answers(events) == answers(old events)
  claim every bay in 0..bay_count {
    (@slots[bay].state is :running) == ((old @slots)[bay].state is :running)
  }

  claim identical(self, old self) or @sensing is :stale
  claim @base >= old @base
  claim if @missed_readings == 0 { @total_ahead(0) == (old self).total_ahead(0) }
  claim if @slots.any(slot => slot.is_starting()) {
    @total_ahead(0) + @rise_ahead() <= @config.limit and @covers_sticking(@config.limit)
  }

  claim if @slots.any(slot => slot.is_starting()) { @next_ceiling() <= @config.limit }

  claim if reading is some(total) and total > @config.limit {
    undone_are_unknown(old @slots, @slots)
  }

  // With no reading, no drive loses its profile.
  claim if @missed_readings > 0 and old @sensing is :stale {
    every bay in 0..bay_count { @slots[bay].profile == (old @slots)[bay].profile }
  }

  is_overloaded = reading is some(total) and total > @config.limit
  while @next_ceiling() > @config.limit {
    invariant every bay in 0..bay_count { is_kept_or_cut((old @slots)[bay], @slots[bay]) }

    starting = List.filled_by(bay_count, bay => bay).filter(bay => @slots[bay].is_starting())
    newest = starting.max_by(bay => @slots[bay].start_number) else return

    // If the reading is stale, it may be high because of a drive that has since been switched off.
    if @slots[newest].state is :measuring(_) and @sensing is not :stale {
      @give_up(newest, :overload, edit events)
    } else {
      // Without this, a drive whose profile is too low could be started and postponed forever.
      // Only a reading can put a profile in doubt, and it can't say which drive caused an overload.
      if is_overloaded or (starting.size == 1 and @missed_readings == 0) {
        @slots[newest].forget_profile()
      }

      // This drive may be drawing less than its profile says, and another more, so its current
      // isn't free until the sensor sees it go. So an overload undoes every start.
      @base += @slots[newest].highest(@missed_readings, 0, @config.drift_percent)
      @switch_off(newest)
      events.push(:postponed(newest))
    }
  }
}

fn Rack.switch_off(edit self, bay: Bay) {
  claim before Shelf.power_off(switched) { switched == bay }
  claim @slots[..] == (old @slots).with_item_at(bay, Slot { ..(old @slots)[bay], state: :off })
  claim @sensing is :stale
  claim if (old @slots)[bay].has_power() { @rests_follow_cuts(old @slots, old @rests) }

  Shelf.power_off(bay)
  if @slots[bay].state is :running {
    if @slots[bay].profile is some(profile) {
      @freed += profile.running
    } else {
      @maybe_freed += @slots[bay].worst_case(@config)
    }
  }

  @slots[bay].state = :off
  @begin_rest(bay)
  @sensing = :stale
}

fn Rack.begin_rest(edit self, bay: Bay) {
  if @slots[bay].drive is some(drive) { @rests.begin(drive, @config.rest_ticks) }
}

fn Rack.give_up(edit self, bay: Bay, fault: Fault, edit events: List<Event>) {
  @switch_off(bay)
  @slots[bay].state = :failed(fault)
  @slots[bay].has_failed = true
  @slots[bay].forget_profile()
  events.push(:failed(bay, fault))
}

// The claims below use these, which share no code with the prediction that they check.
spec fn draw_at(slot: Slot, progress: Int) -> Int {
  if slot.state is :spinning(profile) { draw(profile, progress) } else { 0 }
}

spec fn draw_ahead(slot: Slot, ahead: Int, drift: Drift) -> Int {
  if slot.state is :spinning(profile) { most_drawn(profile, slot.age + ahead, drift) } else { 0 }
}

// The most that's predicted for that many ticks from now, however the drives drift.
spec fn Rack.total_ahead(self, ahead: Int) -> Int {
  @base + @slots.sum(slot => draw_ahead(slot, ahead, @config.drift_percent))
}

// How far that rises at the next tick, if each spin-up's rises come and its falls don't.
spec fn Rack.rise_ahead(self) -> Int {
  drift = @config.drift_percent
  @slots.sum(slot => max(draw_ahead(slot, 1, drift) - draw_ahead(slot, 0, drift), 0))
}

// How far along its profile each bay's spin-up really is.
type Progress = [Int; bay_count]

spec fn Rack.drawn_at(self, progress: Progress) -> Int {
  range_list(0, bay_count).sum(bay => draw_at(@slots[bay], progress[bay]))
}

// Whether the allowance lets a drive be that far along at some age from `first` through `last`.
spec fn is_allowed(progress: Int, first: Int, last: Int, drift: Drift) -> Bool {
  first - allowed_slack(first, drift) <= progress <= last + allowed_slack(last, drift)
}

// Whether `amount` is enough for the next tick, if each spin-up either goes on within the allowance
// or has stuck at any tick from the last reading on.
spec fn Rack.covers_sticking(self, amount: Int) -> Bool {
  every progress: Progress {
    if every bay in 0..bay_count {
      age = @slots[bay].age
      is_allowed(progress[bay], age - @missed_readings, age + 1, @config.drift_percent)
    } {
      @base + @drawn_at(progress) <= amount
    }
  }
}

// Whether `amount` is enough for the next tick, however long ago any drives stuck. It supposes that
// the rest of the load is within `base`, that `sensed` isn't too low, and that `ceiling` was
// enough.
spec fn Rack.covers_hiding(self, amount: Int) -> Bool {
  every real: Reality {
    if @could_be(real) { real.other_load + @drawn_at(real.next) <= amount }
  }
}

// Where the spin-ups are, where they'll be on the next tick, and as near to there as they could
// already be.
data Reality { other_load: Int, now: Progress, next: Progress, nearest: Progress }

spec fn Rack.could_be(self, real: Reality) -> Bool {
  real.other_load <= @base
    and (@missed_readings > 0 or real.other_load + @drawn_at(real.now) <= @sensed)
    and real.other_load + @drawn_at(real.nearest) <= @ceiling
    and every bay in 0..bay_count {
      (age, drift) = (@slots[bay].age, @config.drift_percent)
      could_move(age, real.now[bay], real.next[bay], drift)
        and real.nearest[bay] == min(real.next[bay], age + allowed_slack(age, drift))
    }
}

// A drive either stays where it is, or goes on from within the allowance.
spec fn could_move(age: Int, now: Int, next: Int, drift: Drift) -> Bool {
  is_allowed(next, 0, age + 1, drift)
    and (now == next or (now < next and is_allowed(now, age, age, drift)))
}

// The profile of this bay's drive, if it's a known one that has just reached speed.
spec fn just_finished(was: Slots, now: Slots, bay: Int) -> Profile? {
  if not 0 <= bay < bay_count or now[bay].state is not :running { return none }
  if was[bay].state is :spinning(profile) { profile } else { none }
}

// The running current of those drives, in the bays below `end`.
spec fn running_gained(was: Slots, now: Slots, end: Int) -> Int {
  range_list(0, end).sum(bay => just_finished(was, now, bay)?.running else 0)
}

// How far their current has yet to rise.
spec fn rise_at_speed(was: Slots, now: Slots, end: Int, drift: Drift) -> Int {
  range_list(0, end).sum(bay => if just_finished(was, now, bay) is some(profile) {
    max(profile.running - most_drawn(profile, was[bay].age + 1, drift), 0)
  } else {
    0
  })
}

pub fn Rack.can_start(self, bay: Bay) -> Bool {
  claim if result { @slots[bay].state is :off and @sensing is not :stale }
  claim if result {
    every slot in @slots { not is_late_at(slot, slot.age, @config.drift_percent) }
  }

  if @slots[bay].state is not :off or @sensing is :stale or @is_unpredictable() { return false }
  if @slots[bay].profile is some(profile) { return @has_room_for(profile) }
  @is_quiet() and @rest_left(bay) == 0 and @has_room_to_measure(bay)
}

pub fn Rack.has_room_to_measure(self, bay: Bay) -> Bool {
  @base + @slots[bay].worst_case(@config) <= @config.budget()
}

spec fn has_settled(profile: Profile, age: Int, drift: Drift) -> Bool {
  age - allowed_slack(age, drift) > profile.samples.size
}

// This looks past the drive's own spin-up, since its running current has to fit under the peaks of
// slower drives.
fn Rack.has_room_for(self, profile: Profile) -> Bool {
  claim if result {
    @next_ceiling() + most_drawn(profile, 1, @config.drift_percent) <= @config.budget()
  }

  claim if result {
    every ahead: Size {
      ahead == 0
        or @total_ahead(ahead) + most_drawn(profile, ahead, @config.drift_percent)
          <= @config.budget()
    }
  }

  drift = @config.drift_percent
  var horizon = profile.settled_age(drift)
  for bay, slot in @slots {
    invariant has_settled(profile, horizon, drift)
    invariant every done in @slots[..bay] {
      if done.state is :spinning(other) { has_settled(other, done.age + horizon, drift) }
    }

    if slot.state is :spinning(other) {
      horizon = max(horizon, other.settled_age(drift) - slot.age)
    }
  }

  // Past the horizon, nothing changes.
  prove every ahead: Size {
    if ahead >= horizon { @total_ahead(ahead) == @total_ahead(horizon) }
  }

  var totals = profile.reserved(0, horizon, drift)
  if @next_ceiling() + totals[0] > @config.budget() { return false }
  for bay, slot in @slots {
    invariant totals.size == horizon
    invariant every at in 0..horizon {
      totals[at]
        >= most_drawn(profile, at + 1, drift)
          + @slots[..bay].sum(done => draw_ahead(done, at + 1, drift))
    }

    :spinning(other) = slot.state else continue
    for at, amount in other.reserved(slot.age, horizon, drift) { totals[at] += amount }
  }

  totals.all(total => @base + total <= @config.budget())
}

pub fn Rack.start(edit self, bay: Bay) {
  proved require @can_start(bay)

  claim before Shelf.power_on(switched) { switched == bay }
  claim Shelf.power_on(bay) called and @slots[bay].age == 0
  claim every other in 0..bay_count { other == bay or @slots[other] == (old @slots)[other] }

  // At every coming tick, the predicted total with this drive is within the limit, less the margin.
  claim if old @slots[bay].profile is some(profile) {
    @slots[bay].state == :spinning(profile) and every ahead: Size {
      ahead == 0
        or (old self).total_ahead(ahead) + most_drawn(profile, ahead, @config.drift_percent)
          <= @config.limit - @config.margin
    }
  }

  // Its first tick, which comes before any start can be undone, also fits beside what may be
  // hidden.
  claim if old @slots[bay].profile is some(profile) {
    (old self).next_ceiling() + most_drawn(profile, 1, @config.drift_percent)
      <= @config.limit - @config.margin
  }

  // An unknown drive is measured, so by the type's claim it's alone.
  spec was = (old @slots)[bay]
  claim if was.profile is none { @slots[bay].state is :measuring(_) }

  // It has rested for as long as was set.
  claim if was.profile is none and was.drive is some(drive) { @rests.left(drive) == 0 }

  // It has room for all of the profile that it lost. If it lost none, or has failed since, it has
  // room for `unknown_current`.
  claim if was.profile is none and was.former is some(former) {
    every age: Size { @base + draw(former, age) <= @config.limit - @config.margin }
  }

  claim if was.profile is none and (was.former is none or was.has_failed) {
    @base + @config.unknown_current <= @config.limit - @config.margin
  }

  Shelf.power_on(bay)
  @start_count += 1
  edit slot = @slots[bay]
  slot.state = if slot.profile is some(profile) {
    :spinning(profile)
  } else {
    :measuring(Measurement.new(u32(@base)))
  }

  slot.started_at = @now
  slot.start_number = @start_count
  slot.age = 0
}

// Stops a running drive, unless that would shift a measurement's baseline. Returns whether it did.
pub fn Rack.try_stop(edit self, bay: Bay) -> Bool {
  claim before Rack.switch_off(_, switched) { switched == bay }
  claim @slots == old @slots or (Shelf.power_off(bay) called and @slots[bay].state is :off)

  if @slots[bay].state is not :running or @is_measuring() { return false }
  @switch_off(bay)
  @slots[bay].has_lost_speed = false
  true
}

pub fn Rack.clear_fault(edit self, bay: Bay) {
  if @slots[bay].state is not :failed(_) { return }
  @slots[bay].state = :off
  @slots[bay].has_lost_speed = false
}

pub fn Rack.forget(edit self, bay: Bay) {
  @slots[bay].profile = none
  @slots[bay].former = none
}
