// Keeps track of each bay, and is the only code that switches power. It decides whether a drive may
// start, and leaves it to others to say which one should.
//
// observe.stet reads the shelf as each tick begins, and prediction.stet says what it will draw.

part observe, terms

import ../bays { Bay, Bays, bay_count }
import ../config { Config }
import ../drift { Drift, allowed_slack }
import ../event { Event, Fault, answers }
import ../headroom { Curve }
import ../profile { Measurement, Profile, draw, most_drawn }
import ../rests { Rests }
import ../shelf { DriveId, Milliamps, Shelf }
import ./prediction { Prediction }
import ./slot { Slot, Slots, is_late_at }

// A profile, and the drive that it belongs to.
pub data Learned { bay: Bay, drive: DriveId, profile: Profile }

// How far the latest reading can be trusted.
pub type Sensing =
  // It failed, or a drive has lost power since.
  | stale
  // A drive was spinning up.
  | busy
  // None was, so it can be the baseline of a measurement.
  | quiet

pub type Rack {
  pub readonly config: Config,
  pub readonly slots: Slots,
  // These come from each bay's latest profile, and are kept because every plan needs them.
  curves: List<Curve?>,
  rests: Rests = Rests.new(),
  pub readonly now: Size = 0,
  start_count: Size = 0,
  pub readonly sensing: Sensing = :stale,
  pub readonly prediction: Prediction = Prediction.new(),
}
  // A drive that's being measured is the only one that's spinning up.
  claim every bay in 0..bay_count {
    every other in 0..bay_count {
      if @slots[bay].state is :measuring(_) and @slots[other].is_starting() { other == bay }
    }
  }
  // Each failure is on record, and no call wipes it or gives a drive another's profile.
  claim every bay in 0..bay_count {
    @slots[bay].has_failed or @slots[bay].state is not :failed(_)
  }
  claim every pub method except [observe] {
    every bay in 0..bay_count { has_own_profile((old @slots)[bay], @slots[bay]) }
  }
  // Only a reading of the shelf takes a spin-up further, or finds a drive at speed.
  claim every pub method except [observe] {
    every bay, was in old @slots {
      if was.is_starting() or @slots[bay].state is :running {
        @slots[bay].state == was.state and @slots[bay].age == was.age
      }
    }
  }
  // Nor does anything else move the prediction's base, or make a stale reading good.
  claim every pub method except [observe] {
    @prediction.base == old @prediction.base
      and @prediction.missed_readings == old @prediction.missed_readings
      and (@sensing == old @sensing or @sensing is :stale)
  }
  // Nothing else lets time pass, and nothing shortens a rest.
  claim every pub method except [observe] {
    @now == old @now and @rests_follow_cuts(old @slots, old @rests)
  }

// Drives that are already at speed keep running. Any other may be partway through a spin-up that
// can't be predicted, so it's switched off. A profile is only used if its drive is still in the
// same bay.
pub fn Rack.new(config: Config, learned: [Learned] = []) -> Rack {
  claim every bay, slot in result.slots {
    if slot.has_power() {
      slot.state is :running and Shelf.is_at_speed(bay) returned true
    } else {
      Shelf.power_off(bay) called
    }
  }

  claim every bay, slot in result.slots {
    if slot.profile is some(profile) {
      any entry in learned {
        entry.bay == bay and entry.drive == slot.drive and entry.profile == profile
      }
    } else {
      every entry in learned { entry.bay != bay or entry.drive != slot.drive }
    }
  }

  claim every slot in result.slots { slot.former is none }

  var slots = [Slot.new(none); bay_count]
  for bay in 0..bay_count {
    slots[bay] = Slot.new(Shelf.drive_in(bay))
    if slots[bay].state is :off and Shelf.is_at_speed(bay) {
      slots[bay].state = :running
    } else {
      Shelf.power_off(bay)
    }
  }

  for entry in learned {
    if slots[entry.bay].drive == entry.drive { slots[entry.bay].profile = entry.profile }
  }

  curves = slots.map(slot => slot.curve(config.drift_percent))
  Rack { config, slots, curves }
}

// What's reserved for a drive that's known, or is spinning up by a profile.
pub fn Rack.curve(self, bay: Bay) -> read Curve { @curves[bay] else panic("the drive is unknown") }

pub fn Rack.learned(self) -> List<Learned> {
  Bays.whole_shelf().iter().filter_map(bay => Learned {
    bay,
    drive: try @slots[bay].drive,
    profile: try @slots[bay].profile,
  })
}

pub fn Rack.bays_where(self, matches: fn(Slot) -> Bool) -> Bays {
  claim every bay in 0..bay_count { result.has(bay) == matches(@slots[bay]) }

  Bays.whole_shelf().filter(bay => matches(@slots[bay]))
}

pub fn Rack.is_busy(self) -> Bool { @slots.any(slot => slot.is_starting()) }

pub fn Rack.is_quiet(self) -> Bool { @sensing is :quiet and not @is_busy() }

fn Rack.is_measuring(self) -> Bool { @slots.any(slot => slot.state is :measuring(_)) }

pub fn Rack.is_unpredictable(self) -> Bool {
  @slots.any(slot => slot.is_unpredictable(@config.drift_percent))
}

// For how many more ticks this drive has to rest. If it were measured while it still coasts, its
// profile would be too low for a start from rest.
pub fn Rack.rest_left(self, bay: Bay) -> Int {
  if @slots[bay].profile is not none { return 0 }
  @rests.left(@slots[bay].drive else return 0)
}

// The most that the next tick may draw.
pub fn Rack.next_ceiling(self) -> Int {
  spec drift = @config.drift_percent
  claim if drift > 0 { @prediction.covers_hiding(result, @slots, drift) }
  claim @covers_sticking(result)
  claim result >= @total_ahead(0) + @rise_ahead()

  @prediction.next_ceiling(@slots, @config.drift_percent)
}

fn Rack.switch_off(edit self, bay: Bay) {
  claim before Shelf.power_off(switched) { switched == bay }
  claim @slots[..] == (old @slots).with_item_at(bay, Slot { ..(old @slots)[bay], state: :off })
  claim @sensing is :stale
  claim if (old @slots)[bay].has_power() { @rests_follow_cuts(old @slots, old @rests) }

  Shelf.power_off(bay)
  if @slots[bay].state is :running { @prediction.note_running_cut(@slots[bay], @config) }
  @slots[bay].state = :off
  @begin_rest(bay)
  @sensing = :stale
}

fn Rack.begin_rest(edit self, bay: Bay) {
  if @slots[bay].drive is some(drive) { @rests.begin(drive, @config.rest_ticks) }
}

fn Rack.give_up(edit self, bay: Bay, fault: Fault, edit events: List<Event>) {
  @switch_off(bay)
  @slots[bay].state = :failed(fault)
  @slots[bay].has_failed = true
  @slots[bay].forget_profile()
  events.push(:failed(bay, fault))
}

pub fn Rack.can_start(self, bay: Bay) -> Bool {
  claim if result { @slots[bay].state is :off and @sensing is not :stale }
  claim if result {
    every slot in @slots { not is_late_at(slot, slot.age, @config.drift_percent) }
  }

  if @slots[bay].state is not :off or @sensing is :stale or @is_unpredictable() { return false }
  if @slots[bay].profile is some(profile) {
    return @prediction.has_room_for(profile, @slots, @config)
  }

  @is_quiet() and @rest_left(bay) == 0 and @has_room_to_measure(bay)
}

pub fn Rack.has_room_to_measure(self, bay: Bay) -> Bool {
  @prediction.base + @slots[bay].worst_case(@config) <= @config.budget()
}

pub fn Rack.start(edit self, bay: Bay) {
  proved require @can_start(bay)

  claim before Shelf.power_on(switched) { switched == bay }
  claim Shelf.power_on(bay) called and @slots[bay].age == 0
  claim differ_only_in(bay, old @slots, @slots)

  // At every coming tick, the predicted total with this drive is within the limit, less the margin.
  claim if old @slots[bay].profile is some(profile) {
    @slots[bay].state == :spinning(profile) and every ahead: Size {
      ahead == 0
        or (old self).total_ahead(ahead) + most_drawn(profile, ahead, @config.drift_percent)
          <= @config.limit - @config.margin
    }
  }

  // Its first tick, which comes before any start can be undone, also fits beside what may be
  // hidden.
  claim if old @slots[bay].profile is some(profile) {
    (old self).next_ceiling() + most_drawn(profile, 1, @config.drift_percent)
      <= @config.limit - @config.margin
  }

  // An unknown drive is measured, so by the type's claim it's alone.
  spec was = (old @slots)[bay]
  claim if was.profile is none { @slots[bay].state is :measuring(_) }

  // It has rested for as long as was set.
  claim if was.profile is none and was.drive is some(drive) { @rests.left(drive) == 0 }

  // It has room for all of the profile that it lost. If it lost none, or has failed since, it has
  // room for `unknown_current`.
  claim if was.profile is none and was.former is some(former) {
    every age: Size {
      @prediction.base + draw(former, age) <= @config.limit - @config.margin
    }
  }

  claim if was.profile is none and (was.former is none or was.has_failed) {
    @prediction.base + @config.unknown_current <= @config.limit - @config.margin
  }

  Shelf.power_on(bay)
  @start_count += 1
  edit slot = @slots[bay]
  slot.state = if slot.profile is some(profile) {
    :spinning(profile)
  } else {
    :measuring(Measurement.new(u32(@prediction.base)))
  }

  slot.started_at = @now
  slot.start_number = @start_count
  slot.age = 0
}

// Stops a running drive, unless that would shift a measurement's baseline. Returns whether it did.
pub fn Rack.try_stop(edit self, bay: Bay) -> Bool {
  claim before Rack.switch_off(_, switched) { switched == bay }
  claim @slots == old @slots or (Shelf.power_off(bay) called and @slots[bay].state is :off)

  if @slots[bay].state is not :running or @is_measuring() { return false }
  @switch_off(bay)
  @slots[bay].has_lost_speed = false
  true
}

pub fn Rack.clear_fault(edit self, bay: Bay) {
  if @slots[bay].state is not :failed(_) { return }
  @slots[bay].state = :off
  @slots[bay].has_lost_speed = false
}

pub fn Rack.forget(edit self, bay: Bay) {
  @slots[bay].profile = none
  @slots[bay].former = none
}
