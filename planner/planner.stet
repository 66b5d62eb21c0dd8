// Chooses a start time for each drive that's waiting. A plan only proposes: the rack and the queue
// each check a start before it's made.

import ../bays { Bay, Bays }
import ../headroom { Headroom }
import ../profile { Profile }
import ../queue { Queue }
import ../rack { Rack }
import ./order { Order }
import ./passes { Pass, Passes }
import ./room { Outlook, at_best, at_worst }

pub data Start {
  bay: Bay,
  // In ticks from now.
  delay: Size,
  // What its peak would leave spare if it slipped until the drives before it were all running. If
  // that's negative, it only fits by starting on time.
  leeway: Int,
}

// A drive that waits to be measured, or has to follow one that does. It keeps its room meanwhile.
pub data Held { bay: Bay, leeway: Int }

// A waiting drive that's in neither `starts` nor `no_room` can't be given a time yet.
pub data Plan {
  // Starts that fall on the same tick are to be made in this order.
  starts: List<Start> = [],
  // These don't fit, however long they wait, unless the load falls.
  no_room: Bays = Bays.empty(),
  // These are in the order that they were tried.
  held: List<Held> = [],
  // These fit on top of what's running, but can't be measured yet.
  resting: Bays = Bays.empty(),
  // The most that stops may add to each leeway. A drive can wait for that, but nobody passes it on
  // the strength of it, since a stop can be taken back, and an unknown drive may free far less.
  hoped_for: Size = 0,
}

// Plans the drives that the queue's groups need, and then fits the rest of `wanted` around them.
pub fn plan(rack: Rack, queue: Queue, wanted: Bays, stopping: Bays, edit passes: Passes) -> Plan {
  (off, needed) = (rack.bays_where(slot => slot.state is :off), queue.needed())
  waiting = off.intersection(wanted.union(needed))
  has_urgent = queue.groups.any(group => group.is_urgent())
  passes.begin_tick(needed, has_urgent)
  if waiting.is_empty() or rack.is_unpredictable() { return Plan {} }

  var draft = Draft.new(rack, queue, waiting, stopping)
  if has_urgent {
    // The groups take their usual turns until hurrying would set no urgent one back.
    (urgent, lineup) = (queue.urgent(), draft.lineup(passes))
    for turn in lineup.turns {
      if draft.has_ended() { break }
      is_clear = not draft.hides_setback(passes, urgent, lineup)
      if is_clear and draft.place_urgent_early(passes, urgent, lineup) is some(hurried) {
        (draft, passes) = (hurried.draft, hurried.passes)
        break
      }

      draft.place_all(turn)
    }
  }

  room.complete_protecting(draft, passes.protected_in_plan).draft.plan
}

// The order in which this tick's plan would take the groups, and their drives, if nothing were
// urgent.
data Lineup { turns: List<Bays>, drives: List<Bay>, no_room: Bays }

// The drives that come before the last of these.
fn Lineup.ahead_of(self, bays: Bays) -> Bays {
  last = @drives.find_last_where(bay => bays.has(bay)) else panic("a requested drive has a turn")
  Bays.of(@drives[..last])
}

// Nobody knows how long a new drive will take or what it will run on, so no start can be planned
// past one. A failed or forgotten drive is new in this sense too.
type Mode =
  | planning
  // It has come to a new drive that no other can pass. The drives that are left stay untried.
  | ended
  // It goes on past new drives, by supposing that each runs on this current. That shows who would
  // have room and in what order they'd go, but it can never become the plan.
  | forecasting(Int)

// A plan in the making. A start never moves once it's placed, so a drive can only use the gaps that
// more favored ones leave.
pub type Draft {
  pub readonly rack: read Rack,
  pub readonly queue: read Queue,
  pub readonly plan: Plan,
  headroom: Headroom,
  // How many more times each of the queue's groups may be overtaken.
  pub readonly allowances: List<Int>,
  // The drives that have no start, and those of them that have yet to be tried.
  unplaced: Bays,
  pub readonly untried: Bays,
  // In how many ticks the last spin-up so far is due to end.
  busy_for: Int,
  // In how many ticks a held drive will be ready to be measured. Only earlier starts can pass it.
  measurement_due: Int = Int.max_value(),
  // What the held drives may draw once they're running.
  held_current: Int = 0,
  mode: Mode = :planning,
}

fn Draft.new(rack: Rack, queue: Queue, waiting: Bays, stopping: Bays) -> Draft {
  var headroom = Headroom.new(rack.config.budget() - rack.base), busy_for = 0
  var hoped_for = rack.maybe_freed
  for bay, slot in rack.slots {
    :spinning(profile) = slot.state else continue
    headroom.reserve(rack.curve(bay), -slot.age)
    busy_for = max(busy_for, profile.due_age(rack.config.drift_percent) - slot.age)
    if stopping.has(bay) { hoped_for += profile.running }
  }

  headroom.set_sensed(rack.config.budget() - rack.next_ceiling())
  allowances = queue.groups.map(group => queue.max_overtakes - group.overtakes)
  resting = waiting.filter(bay => rack.rest_left(bay) > 0 and rack.has_room_to_measure(bay))
  Draft {
    rack,
    queue,
    plan: Plan { resting, hoped_for },
    headroom,
    allowances,
    unplaced: waiting,
    untried: waiting,
    busy_for,
  }
}

pub fn Draft.has_ended(self) -> Bool { @mode is :ended }

// A copy that sees past new drives, by supposing that each runs on this current.
pub fn Draft.forecast(take self, running: Int) -> Draft {
  var draft = Draft { ..self, mode: :forecasting(running), held_current: 0 }
  draft.plan.held.clear()
  for held in @plan.held { draft.hold(held.bay, held.leeway) }
  draft
}

pub fn Draft.has_unknown(self) -> Bool {
  @unplaced.iter().any(bay => @rack.slots[bay].profile is none)
    or @plan.held.any(held => @rack.slots[held.bay].profile is none)
}

fn Draft.untried_before(self, at: Size) -> Bays { @queue.needed_before(at).intersection(@untried) }

fn Draft.lineup(self, passes: Passes) -> Lineup {
  order = room.complete_protecting(self, passes.protected_in_usual_order).order
  var draft = copy self, turns = List<Bays>(), drives = List<Bay>()
  while order.next_group(draft, @queue.groups.size) is some(bays) {
    turns.push(bays)
    for bay in draft.by_surge(bays) {
      drives.push(bay)
      draft.place(bay)

      // A plan may end at a new drive, but the order goes on.
      if draft.has_ended() { draft = at_best(draft) }
    }
  }

  Lineup { turns, drives, no_room: draft.plan.no_room }
}

// A draft with the urgent groups placed, and the record of whom they passed.
data Hurried { draft: Draft, passes: Passes }

// Places the `urgent` groups as early as they can go from here on. It's none if one would then have
// to wait for an ordinary group that's behind it in the lineup.
fn Draft.place_urgent_early(take self, passes: Passes, urgent: [Size], lineup: Lineup) -> Hurried? {
  from self

  var draft = self, recorded = copy passes
  while not draft.has_ended() {
    left = urgent.filter(at => draft.queue.groups[at].bays.has_any(draft.untried))
    if left.is_empty() { break }
    if not draft.place_for_urgent(edit recorded, left, lineup) { return none }
  }

  Hurried { draft, passes: recorded }
}

// One urgent group may use up the overtakes or the room that another needs to stay ahead of an
// ordinary one. A plan that ends at a new drive wouldn't show that.
fn Draft.hides_setback(self, passes: Passes, urgent: [Size], lineup: Lineup) -> Bool {
  1 < urgent.size < @queue.groups.size
    and @has_unknown()
    and at_best(self).place_urgent_early(passes, urgent, lineup) is none
}

// Places the first of the `urgent` groups. If it has to wait for earlier groups, this places the
// next of those instead, so that no other gets ahead of it meanwhile. It returns false if the
// lineup lets none go next.
fn Draft.place_for_urgent(edit self, edit passes: Passes, urgent: [Size], lineup: Lineup) -> Bool {
  groups = @queue.groups
  completion = room.complete_protecting(self, passes.protected_in_usual_order)
  order = completion.order
  usual = if @has_unknown() {
    room.complete_in(at_worst(self), order).outlook
  } else {
    completion.outlook
  }

  var among = groups.size
  for at in urgent {
    if at >= among { continue }
    is_in_turn = @is_in_turn(at, order, usual, lineup)
    blocker = @last_short_of_overtakes(at) else @last_short_of_room(at, usual, is_in_turn) else {
      pass: Pass = if not is_in_turn {
        :out_of_turn
      } else if @last_short_of_room(at, usual) is none {
        :in_turn
      } else {
        :in_turn_at_their_cost
      }

      passes.record(pass, @untried_before(at))
      @place_all(groups[at].bays)
      return true
    }

    among = blocker + 1
  }

  @place_all(@next_ahead_of(urgent[0], among, order, usual, lineup) else return false)
  true
}

// Whether the group at `at` has only urgent ones ahead of it in the lineup, and would take no more
// room by going next than it usually does.
fn Draft.is_in_turn(self, at: Size, order: Order, usual: Outlook, lineup: Lineup) -> Bool {
  bays = @queue.groups[at].bays
  own = lineup.turns.find(bays) else return false
  ahead = @untried.filter(bay => lineup.turns[..own].any(turn => turn.has(bay)))
  if @queue.groups.any(group => not group.is_urgent() and group.bays.has_any(ahead)) {
    return false
  }

  var draft = at_worst(self)
  draft.place_all(bays)
  not room.complete_in(draft, order).outlook
    .worse_off_than(usual)
    .has_any(@queue.needed_before(at + 1))
}

// The next of the first `among` groups, which the urgent one at `waiter` has to wait for.
fn Draft.next_ahead_of(
  self,
  waiter: Size,
  among: Size,
  order: Order,
  usual: Outlook,
  lineup: Lineup,
) -> Bays? {
  as_usual = @next_in_line(order, @queue.groups.size, lineup)
  unsure = @left_unsure(usual, waiter)
  if unsure.is_empty() {
    return @if_harmless(@next_in_line(order, among, lineup), usual, waiter + 1) else as_usual
  }

  // If it's kept to its usual turn by a group behind it, reordering the others could only do harm.
  own = @queue.groups[waiter].bays.intersection(@untried)
  if not lineup.no_room.has_all(own) and not lineup.ahead_of(own).union(own).has_all(unsure) {
    return as_usual
  }

  // The usual order may favor others, where a new drive hides the harm in that. So it's the last
  // resort, even if the urgent group's own room depends on it.
  seeing_order = room.complete_in_safer_order(at_best(self)).order
  @if_harmless(@next_in_line(seeing_order, among, lineup), usual, waiter)
    else @if_harmless(@next_in_line(order, waiter, lineup), usual, waiter)
    else as_usual
}

// The next of the first `among` groups, unless it would pass one in the lineup that it has to let
// go first. An ordinary group yields to urgent ones, and an urgent one to earlier ones.
fn Draft.next_in_line(self, order: Order, among: Size, lineup: Lineup) -> Bays? {
  bays = try order.next_group(self, among)
  if lineup.turns.first_where(turn => turn.has_any(@untried)) == bays { return bays }

  groups = @queue.groups
  own = groups.find_where(group => group.bays == bays) else panic("a chosen group is waiting")
  ahead = lineup.ahead_of(bays.intersection(@untried))
  for at, group in groups {
    left = group.bays.intersection(@untried)
    yields = if groups[own].is_urgent() { at < own } else { group.is_urgent() }
    if yields and ahead.has_all(left) and not lineup.no_room.has_all(left) { return none }
  }

  bays
}

// The `next` group, unless it would harm one of the first `spared`. A group may owe its room to a
// later one that shares a drive, and usually goes before it.
fn Draft.if_harmless(self, next: Bays?, usual: Outlook, spared: Size) -> Bays? {
  harmed = room.outlook_after(self, try next).worse_off_than(usual)
  if harmed.has_any(@queue.needed_before(spared)) { none } else { next }
}

// The last group, up to the one at `passer`, whose room would be put at risk if that one went next.
// If that one is in turn, only urgent groups count.
fn Draft.last_short_of_room(self, passer: Size, usual: Outlook, is_in_turn: Bool = false) -> Size? {
  bays = @queue.groups[passer].bays
  outlook = room.outlook_after(self, bays)
  harmed = outlook.worse_off_than(usual).union(@left_unsure(outlook, passer))
  if is_in_turn {
    earlier = @queue.groups[..passer]
    return earlier.find_last_where(group => group.is_urgent() and group.bays.has_any(harmed))
  }

  // A guess may put its own drives at risk, but that's better than waiting until it has no room.
  through = if @has_unknown() and usual.no_room.has_any(bays) { passer - 1 } else { passer }
  harmed.iter().map(bay => @queue.groups_ahead_of(bay)).filter(at => at <= through).max()
}

// The drives of the groups before `at` that might fit, and aren't sure to in that outlook.
fn Draft.left_unsure(self, outlook: Outlook, at: Size) -> Bays {
  earlier = @untried_before(at)
  unsure = outlook.at_risk.intersection(earlier)
  if unsure.is_empty() { unsure } else { unsure.difference(@hopeless(earlier)) }
}

// Which of these drives would be left without room if nothing were urgent, even at best.
fn Draft.hopeless(self, bays: Bays) -> Bays {
  var draft = at_best(self), ideal = at_best(self), left = copy bays
  ideal.place_all(bays)
  can_all_fit = not Outlook.of(ideal).past_hope.has_any(bays)

  // The order can change after each start, so if there's one that suits them all, it may come up.
  loop {
    room.Completion { order, outlook, .. } = room.complete_in_safer_order(draft)
    left = left.intersection(outlook.past_hope)
    if left.is_empty() or not can_all_fit { return left }
    next = order.next_group(draft, @queue.groups.size) else return left
    draft.place(draft.by_surge(next)[0])
  }
}

// The last group that can't be overtaken as often as it would be if the one at `passer` went next.
fn Draft.last_short_of_overtakes(self, passer: Size) -> Size? {
  var overtaking = @queue.groups[passer].bays.intersection(@untried)
  var last: Size? = none
  for at, group in @queue.groups[..passer] {
    overtaking = overtaking.difference(group.bays)
    if group.bays.has_any(@untried) and overtaking.count() > @allowances[at] { last = at }
  }

  last
}

pub fn Draft.place_all(edit self, bays: Bays) {
  if @has_ended() { return }
  for bay in @by_surge(bays) {
    @place(bay)
    if @has_ended() { return }
  }
}

// The largest surges go first, since each drive that's running leaves less room for the next.
fn Draft.by_surge(self, bays: Bays) -> List<Bay> {
  var surges = bays.intersection(@untried).iter().map(bay => (-surge(@rack, bay), bay))
  surges.sort()
  surges.map(((_, bay)) => bay)
}

fn surge(rack: Rack, bay: Bay) -> Int {
  slot = rack.slots[bay]
  if slot.profile is some(profile) { return profile.peak() - profile.running }
  slot.worst_case(rack.config) - (slot.expected_running() else 0)
}

// With no profile to go by, a drive may run on all that it's allowed to start on.
fn Draft.running_current(self, bay: Bay) -> Int {
  if @rack.slots[bay].expected_running() is some(running) { return running }
  if @mode is :forecasting(running) { running } else { @rack.slots[bay].worst_case(@rack.config) }
}

fn Draft.place(edit self, bay: Bay) {
  @untried.remove(bay)
  earliest = @earliest_turn(bay) else return
  rack = @rack
  if rack.slots[bay].profile is some(profile) {
    @place_known(bay, profile, earliest)
  } else {
    @place_unknown(bay)
  }
}

// A drive has to let each earlier group go first that can't be overtaken again. This is none if one
// of those has a drive with no start.
fn Draft.earliest_turn(self, bay: Bay) -> Size? {
  var first = Bays.empty()
  for at in 0..@queue.groups_ahead_of(bay) {
    if @allowances[at] == 0 { first = first.union(@queue.groups[at].bays) }
  }

  if first.has_any(@unplaced) { return none }
  var earliest: Size = if @rack.sensing is :stale { 1 } else { 0 }
  for start in @plan.starts {
    if first.has(start.bay) { earliest = max(earliest, start.delay) }
  }

  earliest
}

// What should be spare once all the drives so far are running.
fn Draft.room(self) -> Int { @headroom.settled() + @rack.doubtful() }

// The least delay at which a drive passes no start that can't spare its running current.
fn Draft.earliest_for(self, running: Int) -> Size {
  @plan.starts.filter(start => start.leeway < running).map(start => start.delay).max() else 0
}

fn Draft.place_known(edit self, bay: Bay, profile: Profile, turn: Size) {
  rack = @rack
  curve = rack.curve(bay)
  leeway = @room() - @held_current - profile.peak()
  fit = @headroom.first_fit(curve, max(turn, @earliest_for(profile.running)))
  if fit is none and @room() + @plan.hoped_for < profile.peak() { return @plan.no_room.add(bay) }

  // If the current that's in its way may go, it keeps its room until a quiet tick settles that.
  delay = fit else (@busy_for + 1)
  if delay >= @measurement_due or not can_spare(@plan.held, profile.running) {
    return @hold(bay, leeway)
  }

  for edit held in @plan.held { held.leeway -= profile.running }
  for edit start in @plan.starts {
    if start.delay > delay { start.leeway -= profile.running }
  }

  @headroom.reserve(curve, delay)
  @busy_for = max(@busy_for, delay + profile.due_age(rack.config.drift_percent))
  @add_start(bay, delay, leeway)
}

// Others may pass an unknown drive for as long as it rests. Those that don't can't be given a time,
// as nobody knows how long it will take.
fn Draft.place_unknown(edit self, bay: Bay) {
  spare = @room() - @rack.slots[bay].worst_case(@rack.config)
  if spare + @plan.hoped_for < 0 { return @plan.no_room.add(bay) }
  if can_spare(@plan.held, @running_current(bay)) {
    @measurement_due = min(@measurement_due, @rack.rest_left(bay))
  }

  @hold(bay, spare - @held_current)

  // Once none can pass, the rest are only tried to judge their room. That takes an old profile or
  // a forecast.
  if @measurement_due == 0 and @mode is :planning and @rack.slots[bay].expected_running() is none {
    @mode = :ended
  }
}

fn can_spare(passed: [Held], running: Int) -> Bool { passed.all(held => held.leeway >= running) }

fn Draft.hold(edit self, bay: Bay, leeway: Int) {
  @plan.held.push(Held { bay, leeway })
  @held_current += @running_current(bay)

  // To judge the drives that follow it, it's supposed to start after all that have a time.
  if @mode is :forecasting(_) and @unplaced.has(bay) { @count_start(bay, Int.max_value()) }
}

// The plan ends with the unknown drive that can go soonest. It follows a quiet tick, so this comes
// after every other start is placed.
pub fn Draft.place_measurement(edit self) {
  quiet_in = if @busy_for == 0 and @rack.sensing is :quiet { 0 } else { @busy_for + 1 }
  var choices = List<Start>()
  for at, held in @plan.held {
    Held { bay, leeway } = held
    if @rack.slots[bay].profile is not none or @earliest_turn(bay) is none { continue }
    if can_spare(@plan.held[..at], @running_current(bay)) {
      choices.push(Start { bay, delay: max(quiet_in, @rack.rest_left(bay)), leeway })
    }
  }

  soonest = choices.min_by(start => start.delay) else return
  @add_start(soonest.bay, soonest.delay, soonest.leeway)
}

fn Draft.add_start(edit self, bay: Bay, delay: Size, leeway: Int) {
  @count_start(bay, delay)
  @plan.starts.push(Start { bay, delay, leeway })
}

fn Draft.count_start(edit self, bay: Bay, delay: Int) {
  var still_off = copy @unplaced
  for start in @plan.starts {
    if start.delay > delay { still_off.add(start.bay) }
  }

  for at in 0..@queue.groups_ahead_of(bay) {
    @allowances[at] -= Int(@queue.groups[at].bays.has_any(still_off))
  }

  @unplaced.remove(bay)
}
