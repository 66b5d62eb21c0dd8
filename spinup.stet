// Spins up a shelf of disks as quickly as a small power supply allows.
//
// Provide the Shelf port, and call `tick` at a steady rate. The other methods only say what's
// wanted, and the next tick acts on it.

pub module

import ./bays { Bay, Bays, bay_count }
import ./config
import ./drift
import ./event { answers }
import ./planner/passes { Passes }
import ./planner/plan { Plan }
import ./planner/planner
import ./profile
import ./queue { Queue }
import ./rack/rack { Rack }
import ./rack/slot { Slots, State }
import ./shelf { Shelf }
import ./timetable

pub type Drift = drift.Drift
pub type Timeout = config.Timeout

pub type Config = config.Config
pub type Event = event.Event
pub type Fault = event.Fault
pub type Learned = rack.Learned
pub type Profile = profile.Profile
pub type Row = timetable.Row
pub type Status = timetable.Status
pub type Timetable = timetable.Timetable

// These bays can't be stopped, because requests are waiting for them.
pub data InUse { bays: Bays }

InUse is Shown {
  fn text(self) -> Text { "requests are waiting for bays {@bays}" }
}

// It's unique because two copies would each spend the same supply.
pub unique type Driver {
  rack: Rack,
  queue: Queue,
  // The bays to keep running, and those to stop as soon as that's possible.
  wanted: Bays = Bays.empty(),
  stopping: Bays = Bays.empty(),
  plan: Plan = Plan {},
  passes: Passes = Passes.new(),
  reported_no_room: Bays = Bays.empty(),
}
  // The limits that the proofs speak of are the caller's, for as long as the driver lasts.
  claim @queue.max_overtakes == @rack.config.max_overtakes
  claim every method { @rack.config == old @rack.config }
  // Nothing gives a waiting group's overtakes back, so it can't be overtaken without end.
  claim every method { @queue.keeps_counts_of(old @queue) }
  // Only the caller makes a group urgent, and it stays so for just as long as it waits.
  claim every method except [hurry] { @queue.keeps_urgency_of(old @queue) }
  // These few say exactly what they do to the waiting requests, and no other touches them.
  claim every pub method except [request, cancel, hurry, tick] {
    @queue.groups == old @queue.groups
  }
  // Only the caller can have a drive stopped.
  claim every pub method except [spin_down] { (old @stopping).has_all(@stopping) }

// Takes charge of the shelf. Pass what `learned` returned in an earlier run, so that its drives
// don't have to be measured again.
pub fn Driver.new(settings: Config, learned: [Learned] = []) -> Driver uses Shelf {
  claim result.rack.config == settings and result.stopping.is_empty()
  claim never uses Shelf.power_on

  Driver { rack: Rack.new(settings, learned), queue: Queue.new(settings.max_overtakes) }
}

pub fn Driver.learned(self) -> List<Learned> { @rack.learned() }

// Asks for a group of drives. A later tick answers with `:served` or `:refused`, and the drives of
// a served group run until they're spun down.
pub fn Driver.request(edit self, group: Bays) {
  claim every bays: Bays {
    @queue.requests_for(bays) == (old @queue).requests_for(bays) + Int(bays == group)
  }

  claim not @stopping.has_any(group)

  @queue.add(group)
  @stopping = @stopping.difference(group)
}

// Withdraws one request for exactly this group. Returns false if none was waiting.
pub fn Driver.cancel(edit self, group: Bays) -> Bool {
  claim result == ((old @queue).requests_for(group) > 0)
  claim every bays: Bays {
    @queue.requests_for(bays) == (old @queue).requests_for(bays) - Int(result and bays == group)
  }

  @queue.cancel(group)
}

// Favors exactly this group over all that weren't hurried before it, for as long as it waits.
// Earlier groups keep their limit on overtakes, and their room unless it would pass them anyway.
// Returns false if it isn't waiting.
pub fn Driver.hurry(edit self, group: Bays) -> Bool {
  claim result == ((old @queue).requests_for(group) > 0)

  // No drive is switched off, or marked to be.
  claim never uses Shelf
  claim identical(@rack, old @rack) and @wanted == old @wanted and @stopping == old @stopping

  // Every group keeps its place, its requests and its count.
  claim @queue.groups.size == old @queue.groups.size
  claim every at, was in old @queue.groups {
    @queue.groups[at].bays == was.bays
      and @queue.groups[at].requests == was.requests
      and @queue.groups[at].overtakes == was.overtakes
  }

  // If this group wasn't urgent, it now ranks behind all that were. No other rank changes.
  claim every at, was in old @queue.groups {
    if was.bays == group and was.hurry_number is none {
      @queue.groups[at].hurry_number is some(own) and every other in old @queue.groups {
        if other.hurry_number is some(number) { number < own }
      }
    } else {
      @queue.groups[at].hurry_number == was.hurry_number
    }
  }

  @queue.hurry(group)
}

// Starts these drives with the current that requests leave over, and keeps them running.
pub fn Driver.spin_up(edit self, group: Bays) {
  claim not @stopping.has_any(group)

  @wanted = @wanted.union(group)
  @stopping = @stopping.difference(group)
}

// Stops these drives. If a request is waiting for any of them, it fails and changes nothing.
pub fn Driver.spin_down(edit self, group: Bays) fails InUse {
  claim (old @stopping).union(group).has_all(@stopping)

  needed = group.intersection(@queue.needed())
  if not needed.is_empty() { fail InUse { bays: needed } }
  @wanted = @wanted.difference(group)
  @stopping = @stopping.union(group)
}

// Lets a drive that failed be started again.
pub fn Driver.retry(edit self, bay: Bay) { @rack.clear_fault(bay) }

// Makes a drive unknown again. One sensor can't tell a hungry drive from a load that rose while it
// was measured, so try this if a drive has no room that should have.
pub fn Driver.forget(edit self, bay: Bay) {
  claim @rack.slots[bay].profile is none and @rack.slots[bay].former is none

  @rack.forget(bay)
}

spec fn is_unusable(state: State) -> Bool { state is :empty | :failed(_) }

// A group is served if all of it is running, and refused for the bays that can't run.
spec fn is_right_answer(answer: Event, group: Bays, slots: Slots) -> Bool {
  match answer {
    :served(bays) => bays == group and every bay in 0..bay_count {
      if group.has(bay) { slots[bay].state is :running }
    }
    :refused(bays, unusable) => bays == group
      and group.has_any(unusable)
      and every bay in 0..bay_count {
        unusable.has(bay) == (group.has(bay) and is_unusable(slots[bay].state))
      }
    else => false
  }
}

spec fn has_to_wait(group: Bays, slots: Slots) -> Bool {
  (any bay in 0..bay_count { group.has(bay) and slots[bay].state is not :running })
    and every bay in 0..bay_count { not (group.has(bay) and is_unusable(slots[bay].state)) }
}

// Each answer is true, and is for a group that was waiting.
spec fn Driver.answered_rightly(self, asked: Queue, given: [Event]) -> Bool {
  every answer in given {
    any group in asked.groups { is_right_answer(answer, group.bays, @rack.slots) }
  }
}

// Each group was answered, or else still waits with all its requests. None waits needlessly.
spec fn Driver.forgot_nobody(self, asked: Queue, given: [Event]) -> Bool {
  (every group in @queue.groups { has_to_wait(group.bays, @rack.slots) })
    and every was in asked.groups {
      (any answer in given { is_right_answer(answer, was.bays, @rack.slots) })
        or any group in @queue.groups { group.bays == was.bays and group.requests == was.requests }
    }
}

// Reads the shelf, switches the bays that are due, and returns what happened.
pub fn Driver.tick(edit self) -> List<Event> uses Shelf {
  claim Rack.observe called
  claim Rack.observe.calls.size <= 1

  // Power only comes on through the rack's checks, and after the queue has counted the start.
  claim never uses Shelf.power_on except [Rack.start]
  claim never uses Rack.start except [Driver.start]
  claim before Rack.start(_, bay) {
    Rack.observe called and last Queue.admit(_, bay, _) returned true
  }

  // A drive can't lose its power and still count as running.
  claim never uses Shelf.power_off except [Rack.switch_off]

  // Unless the shelf gives a reason, a drive is only switched off because it was spun down.
  claim never uses Rack.switch_off except [Rack.observe, Rack.try_stop]
  claim before Rack.try_stop(_, bay) { (old @stopping).has(bay) }

  // A group gets one true answer as it leaves the queue, and leaves in no other way.
  claim @answered_rightly(old @queue, answers(result))
  claim @forgot_nobody(old @queue, answers(result))
  claim answers(result).size + @queue.groups.size == old @queue.groups.size

  var events = List<Event>()
  @rack.observe(edit events)
  @report_late(edit events)
  for bay in @stopping.iter() {
    invariant answers(events).is_empty()
    invariant every other in 0..bay_count { @stopping.has(other) or not _rest.has_left(other) }

    if @rack.try_stop(bay) { events.push(:stopped(bay)) }
  }

  @answer_requests(edit events)
  spec given = answers(events)
  @plan = planner.plan(@rack, @queue, @wanted, @stopping, edit @passes)
  for start in @plan.starts.filter(start => start.delay == 0) {
    invariant @answered_rightly(old @queue, given)
    invariant @forgot_nobody(old @queue, given)

    @start(start.bay, edit events)
  }

  @report_no_room(edit events)
  events
}

// Whether the last tick found no drive spinning up, and none that it could start, now or after a
// rest.
pub fn Driver.is_idle(self) -> Bool { @rack.is_quiet() and @plan.resting.is_empty() }

// What has happened, and what the last tick planned. Each tick plans afresh.
pub fn Driver.timetable(self) -> Timetable {
  timetable.of(@rack, @plan, @wanted.union(@queue.needed()))
}

fn Driver.answer_requests(edit self, edit events: List<Event>) {
  claim if answers(old events).is_empty() { @answered_rightly(old @queue, answers(events)) }
  claim @forgot_nobody(old @queue, answers(events))
  claim answers(events).size - answers(old events).size
    == old @queue.groups.size - @queue.groups.size

  running = @rack.bays_where(slot => slot.state is :running)
  unusable = @rack.bays_where(slot => slot.state is :empty | :failed(_))
  for group in @queue.groups {
    if group.bays.has_any(unusable) {
      events.push(:refused(group.bays, group.bays.intersection(unusable)))
    } else if running.has_all(group.bays) {
      events.push(:served(group.bays))
      @wanted = @wanted.union(group.bays)
    }
  }

  @queue.retain(group => not group.bays.has_any(unusable) and not running.has_all(group.bays))
}

fn Driver.start(edit self, bay: Bay, edit events: List<Event>) {
  spec groups = old @queue.groups
  spec slots = old @rack.slots

  // A start counts against each group that has a drive switched off, unless that group or an
  // earlier one needs it.
  claim @queue.groups.size == groups.size and every at, group in groups {
    is_overtaken = @rack.slots[bay].state != slots[bay].state
      and (any own in 0..bay_count { group.bays.has(own) and slots[own].state is :off })
      and every earlier in 0..=at { not groups[earlier].bays.has(bay) }
    @queue.groups[at].bays == group.bays
      and @queue.groups[at].requests == group.requests
      and @queue.groups[at].hurry_number == group.hurry_number
      and @queue.groups[at].overtakes == group.overtakes + Int(is_overtaken)
  }

  claim answers(events) == answers(old events)
  claim every other in 0..bay_count {
    @rack.slots[other] == slots[other]
      or (other == bay and slots[bay].state is :off and @rack.slots[bay].is_starting())
  }

  off = @rack.bays_where(slot => slot.state is :off)
  if not @rack.can_start(bay) or not @queue.admit(bay, off) { return }
  @rack.start(bay)
  @reported_no_room.remove(bay)
  events.push(:started(bay))
}

fn Driver.report_late(self, edit events: List<Event>) {
  claim answers(events) == answers(old events)
  claim every bay in 0..bay_count {
    events.count_of(:late(bay))
      == (old events).count_of(:late(bay))
        + Int(@rack.slots[bay].has_just_become_late(@rack.config.drift_percent))
  }

  for bay, slot in @rack.slots {
    invariant every other in 0..bay_count {
      events.count_of(:late(other))
        == (old events).count_of(:late(other))
          + Int(other < bay and @rack.slots[other].has_just_become_late(@rack.config.drift_percent))
    }

    if slot.has_just_become_late(@rack.config.drift_percent) { events.push(:late(bay)) }
  }
}

// This waits for the shelf to be quiet, since until then the prediction may be too high.
fn Driver.report_no_room(edit self, edit events: List<Event>) {
  claim answers(events) == answers(old events)

  if not @rack.is_quiet() { return }
  for bay in @plan.no_room.difference(@reported_no_room).iter() { events.push(:no_room(bay)) }
  @reported_no_room = @plan.no_room
}
