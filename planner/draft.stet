// Places drives one at a time, each at the earliest start that fits around those before it. Others
// choose which drive is next.

import ../bays { Bay, Bays }
import ../headroom { Headroom }
import ../profile { Profile }
import ../queue { Queue }
import ../rack/rack { Rack }
import ./plan { Held, Plan, Start }

// Nobody knows how long a new drive will take or what it will run on, so no start can be planned
// past one. A failed or forgotten drive is new in this sense too.
type Mode =
  | planning
  // It has come to a new drive that no other can pass. The drives that are left stay untried.
  | ended
  // It goes on past new drives, by supposing that each runs on this current. That shows who would
  // have room and in what order they'd go, but it can never become the plan.
  | forecasting(Int)

// A plan in the making. A start never moves once it's placed, so a drive can only use the gaps that
// more favored ones leave.
pub type Draft {
  pub readonly rack: read Rack,
  pub readonly queue: read Queue,
  // These four become the plan.
  pub readonly starts: List<Start> = [],
  pub readonly no_room: Bays = Bays.empty(),
  pub readonly held: List<Held> = [],
  resting: Bays,
  // The most that stops may add to each leeway. A drive can wait for that, but nobody passes it on
  // the strength of it, since a stop can be taken back, and an unknown drive may free far less.
  pub readonly hoped_for: Size,
  headroom: Headroom,
  // How many more times each of the queue's groups may be overtaken.
  pub readonly allowances: List<Int>,
  // The drives that have no start, and those of them that have yet to be tried.
  unplaced: Bays,
  pub readonly untried: Bays,
  // In how many ticks the last spin-up so far is due to end.
  busy_for: Int,
  // In how many ticks a held drive will be ready to be measured. Only earlier starts can pass it.
  measurement_due: Int = Int.max_value(),
  // What the held drives may draw once they're running.
  held_current: Int = 0,
  mode: Mode = :planning,
}

pub fn Draft.new(rack: Rack, queue: Queue, waiting: Bays, stopping: Bays) -> Draft {
  var headroom = Headroom.new(rack.config.budget() - rack.prediction.base), busy_for = 0
  var hoped_for = rack.prediction.maybe_freed
  for bay, slot in rack.slots {
    :spinning(profile) = slot.state else continue
    headroom.reserve(rack.curve(bay), -slot.age)
    busy_for = max(busy_for, profile.due_age(rack.config.drift_percent) - slot.age)
    if stopping.has(bay) { hoped_for += profile.running }
  }

  headroom.set_sensed(rack.config.budget() - rack.next_ceiling())
  allowances = queue.groups.map(group => queue.max_overtakes - group.overtakes)
  resting = waiting.filter(bay => rack.rest_left(bay) > 0 and rack.has_room_to_measure(bay))
  Draft {
    rack,
    queue,
    resting,
    hoped_for,
    headroom,
    allowances,
    unplaced: waiting,
    untried: waiting,
    busy_for,
  }
}

pub fn Draft.into_plan(take self) -> Plan {
  require @mode is not :forecasting(_)

  Plan { starts: @starts, no_room: @no_room, held: @held, resting: @resting }
}

pub fn Draft.has_ended(self) -> Bool { @mode is :ended }

// A copy that sees past new drives, by supposing that each runs on this current.
pub fn Draft.forecast(take self, running: Int) -> Draft {
  var draft = Draft { ..self, mode: :forecasting(running), held: [], held_current: 0 }
  for held in @held { draft.hold(held.bay, held.leeway) }
  draft
}

// Whether any drive that has yet to be given a start has no profile.
pub fn Draft.has_unknown(self) -> Bool {
  @unplaced.iter().any(bay => @rack.slots[bay].profile is none)
    or @held.any(held => @rack.slots[held.bay].profile is none)
}

// The untried drives of the groups before the one at that place in the queue.
pub fn Draft.untried_before(self, at: Size) -> Bays {
  @queue.needed_before(at).intersection(@untried)
}

pub fn Draft.place_all(edit self, bays: Bays) {
  if @has_ended() { return }
  for bay in @by_surge(bays) {
    @place(bay)
    if @has_ended() { return }
  }
}

// The largest surges go first, since each drive that's running leaves less room for the next.
pub fn Draft.by_surge(self, bays: Bays) -> List<Bay> {
  var surges = bays.intersection(@untried).iter().map(bay => (-surge(@rack, bay), bay))
  surges.sort()
  surges.map(((_, bay)) => bay)
}

fn surge(rack: Rack, bay: Bay) -> Int {
  slot = rack.slots[bay]
  if slot.profile is some(profile) { return profile.peak() - profile.running }
  slot.worst_case(rack.config) - (slot.expected_running() else 0)
}

// With no profile to go by, a drive may run on all that it's allowed to start on.
fn Draft.running_current(self, bay: Bay) -> Int {
  if @rack.slots[bay].expected_running() is some(running) { return running }
  if @mode is :forecasting(running) { running } else { @rack.slots[bay].worst_case(@rack.config) }
}

// Gives the drive a start, holds it, or finds that it has no room or has to wait for another.
pub fn Draft.place(edit self, bay: Bay) {
  @untried.remove(bay)
  earliest = @earliest_turn(bay) else return
  rack = @rack
  if rack.slots[bay].profile is some(profile) {
    @place_known(bay, profile, earliest)
  } else {
    @place_unknown(bay)
  }
}

// A drive has to let each earlier group go first that can't be overtaken again. This is none if one
// of those has a drive with no start.
fn Draft.earliest_turn(self, bay: Bay) -> Size? {
  var first = Bays.empty()
  for at in 0..@queue.groups_ahead_of(bay) {
    if @allowances[at] == 0 { first = first.union(@queue.groups[at].bays) }
  }

  if first.has_any(@unplaced) { return none }
  var earliest: Size = if @rack.sensing is :stale { 1 } else { 0 }
  for start in @starts {
    if first.has(start.bay) { earliest = max(earliest, start.delay) }
  }

  earliest
}

// What should be spare once all the drives so far are running.
fn Draft.room(self) -> Int { @headroom.settled() + @rack.prediction.doubtful() }

// The least delay at which a drive passes no start that can't spare its running current.
fn Draft.earliest_for(self, running: Int) -> Size {
  @starts.filter(start => start.leeway < running).map(start => start.delay).max() else 0
}

fn Draft.place_known(edit self, bay: Bay, profile: Profile, turn: Size) {
  rack = @rack
  curve = rack.curve(bay)
  leeway = @room() - @held_current - profile.peak()
  fit = @headroom.first_fit(curve, max(turn, @earliest_for(profile.running)))
  if fit is none and @room() + @hoped_for < profile.peak() { return @no_room.add(bay) }

  // If the current that's in its way may go, it keeps its room until a quiet tick settles that.
  delay = fit else (@busy_for + 1)
  if delay >= @measurement_due or not can_spare(@held, profile.running) {
    return @hold(bay, leeway)
  }

  for edit held in @held { held.leeway -= profile.running }
  for edit start in @starts {
    if start.delay > delay { start.leeway -= profile.running }
  }

  @headroom.reserve(curve, delay)
  @busy_for = max(@busy_for, delay + profile.due_age(rack.config.drift_percent))
  @add_start(bay, delay, leeway)
}

// Others may pass an unknown drive for as long as it rests. Those that don't can't be given a time,
// as nobody knows how long it will take.
fn Draft.place_unknown(edit self, bay: Bay) {
  spare = @room() - @rack.slots[bay].worst_case(@rack.config)
  if spare + @hoped_for < 0 { return @no_room.add(bay) }
  if can_spare(@held, @running_current(bay)) {
    @measurement_due = min(@measurement_due, @rack.rest_left(bay))
  }

  @hold(bay, spare - @held_current)

  // Once none can pass, the rest are only tried to judge their room. That takes an old profile or
  // a forecast.
  if @measurement_due == 0 and @mode is :planning and @rack.slots[bay].expected_running() is none {
    @mode = :ended
  }
}

fn can_spare(passed: [Held], running: Int) -> Bool { passed.all(held => held.leeway >= running) }

fn Draft.hold(edit self, bay: Bay, leeway: Int) {
  @held.push(Held { bay, leeway })
  @held_current += @running_current(bay)

  // To judge the drives that follow it, it's supposed to start after all that have a time.
  if @mode is :forecasting(_) and @unplaced.has(bay) { @count_start(bay, Int.max_value()) }
}

// The plan ends with the unknown drive that can go soonest. It follows a quiet tick, so this comes
// after every other start is placed.
pub fn Draft.place_measurement(edit self) {
  quiet_in = if @busy_for == 0 and @rack.sensing is :quiet { 0 } else { @busy_for + 1 }
  var choices = List<Start>()
  for at, held in @held {
    Held { bay, leeway } = held
    if @rack.slots[bay].profile is not none or @earliest_turn(bay) is none { continue }
    if can_spare(@held[..at], @running_current(bay)) {
      choices.push(Start { bay, delay: max(quiet_in, @rack.rest_left(bay)), leeway })
    }
  }

  soonest = choices.min_by(start => start.delay) else return
  @add_start(soonest.bay, soonest.delay, soonest.leeway)
}

fn Draft.add_start(edit self, bay: Bay, delay: Size, leeway: Int) {
  @count_start(bay, delay)
  @starts.push(Start { bay, delay, leeway })
}

fn Draft.count_start(edit self, bay: Bay, delay: Int) {
  var still_off = copy @unplaced
  for start in @starts {
    if start.delay > delay { still_off.add(start.bay) }
  }

  for at in 0..@queue.groups_ahead_of(bay) {
    @allowances[at] -= Int(@queue.groups[at].bays.has_any(still_off))
  }

  @unplaced.remove(bay)
}
