// Keeps track of each bay, and is the only code that switches power. It decides whether a drive may
// start, and leaves it to others to say which one should.

import arrays

import ./bays { Bay, Bays, bay_count }
import ./config { Config }
import ./event { Event, Fault }
import ./profile { Measurement, Profile }
import ./shelf { DriveId, Milliamps, Shelf }

pub type State = empty | off | measuring(Measurement) | running | failed(Fault)

pub data Slot {
  drive: DriveId?,
  state: State,
  profile: Profile? = none,
  started_at: Size = 0,
  // How many ticks its latest spin-up took, or has taken so far.
  age: Size = 0,
}

fn Slot.new(drive: DriveId?) -> Slot {
  Slot { drive, state: if drive is none { :empty } else { :off } }
}

pub fn Slot.is_starting(self) -> Bool { @state is :measuring(_) }

pub fn Slot.has_power(self) -> Bool { @is_starting() or @state is :running }

// How far the latest reading can be trusted.
pub type Sensing =
  // It failed, or a drive has lost power since.
  | stale
  // A drive was spinning up.
  | busy
  // None was, so it can be the baseline of a measurement.
  | quiet

pub type Rack {
  pub readonly config: Config,
  pub readonly slots: [Slot; bay_count],
  pub readonly now: Size = 0,
  pub readonly sensing: Sensing = :stale,
  // The current that no spinning drive's profile accounts for. It's predicted to stay as it is.
  pub readonly base: Int = 0,
}
  // A drive that's being measured is the only one that's spinning up.
  claim every bay in 0..bay_count {
    every other in 0..bay_count {
      if @slots[bay].state is :measuring(_) and @slots[other].is_starting() { other == bay }
    }
  }

// Drives that are already at speed keep running. Any other may be partway through a spin-up that
// can't be predicted, so it's switched off.
pub fn Rack.new(config: Config) -> Rack {
  var slots: [Slot; bay_count] = arrays.filled_by(_ => Slot.new(none))
  for bay in 0..bay_count {
    slots[bay] = Slot.new(Shelf.drive_in(bay))
    if slots[bay].state is :off and Shelf.is_at_speed(bay) {
      slots[bay].state = :running
    } else {
      Shelf.power_off(bay)
    }
  }

  Rack { config, slots }
}

pub fn Rack.bays_where(self, matches: fn(Slot) -> Bool) -> Bays {
  Bays.whole_shelf().filter(bay => matches(@slots[bay]))
}

pub fn Rack.is_busy(self) -> Bool { @slots.any(slot => slot.is_starting()) }

fn Rack.is_measuring(self) -> Bool { @slots.any(slot => slot.state is :measuring(_)) }

// Begins a tick, by reading the sensor and each bay.
pub fn Rack.observe(edit self, edit events: List<Event>) {
  @now += 1
  reading = Shelf.read_current()
  @sensing = if reading is none { :stale } else if @is_busy() { :busy } else { :quiet }
  for bay in 0..bay_count { @notice_change(bay, edit events) }
  for bay in 0..bay_count { @follow(bay, reading, edit events) }
  if reading is some(total) { @base = total }
}

fn Rack.notice_change(edit self, bay: Bay, edit events: List<Event>) {
  drive = Shelf.drive_in(bay)
  if drive == @slots[bay].drive { return }
  if @slots[bay].has_power() { @switch_off(bay) }
  @slots[bay] = Slot.new(drive)
  events.push(:changed(bay))
}

// Takes a drive that's spinning up one tick further.
fn Rack.follow(edit self, bay: Bay, reading: Milliamps?, edit events: List<Event>) {
  if not @slots[bay].is_starting() { return }
  @slots[bay].age += 1
  is_at_speed = Shelf.is_at_speed(bay)
  if not is_at_speed and @slots[bay].age >= @config.timeout_ticks {
    @give_up(bay, :no_speed, edit events)
  } else {
    @measure(bay, if @sensing is :stale { none } else { reading }, is_at_speed, edit events)
  }
}

fn Rack.measure(
  edit self,
  bay: Bay,
  reading: Milliamps?,
  is_at_speed: Bool,
  edit events: List<Event>,
) {
  edit slot = @slots[bay]
  if edit slot.state is :measuring(measurement) {
    measurement.record(reading, is_at_speed)
    if not measurement.is_finished() { return }
    slot.profile = measurement.profile()
    slot.state = :running
    events.push(:at_speed(bay))
    if slot.profile is not none { events.push(:learned(bay)) }
  }
}

fn Rack.switch_off(edit self, bay: Bay) {
  Shelf.power_off(bay)
  @slots[bay].state = :off
  @sensing = :stale
}

fn Rack.give_up(edit self, bay: Bay, fault: Fault, edit events: List<Event>) {
  @switch_off(bay)
  @slots[bay].state = :failed(fault)
  @slots[bay].profile = none
  events.push(:failed(bay, fault))
}

pub fn Rack.can_start(self, bay: Bay) -> Bool {
  @slots[bay].state is :off
    and @sensing is :quiet
    and not @is_busy()
    and @base + @config.unknown_current <= @config.budget()
}

// Starts the drive if that's safe, and returns whether it did.
pub fn Rack.try_start(edit self, bay: Bay) -> Bool {
  if not @can_start(bay) { return false }
  Shelf.power_on(bay)
  edit slot = @slots[bay]
  slot.state = :measuring(Measurement.new(u32(@base)))
  slot.started_at = @now
  slot.age = 0
  true
}

// Stops a running drive, unless that would shift a measurement's baseline. Returns whether it did.
pub fn Rack.try_stop(edit self, bay: Bay) -> Bool {
  if @slots[bay].state is not :running or @is_measuring() { return false }
  @switch_off(bay)
  true
}

pub fn Rack.clear_fault(edit self, bay: Bay) {
  if @slots[bay].state is :failed(_) { @slots[bay].state = :off }
}
