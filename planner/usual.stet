// Rule 13 in NOTES.md: an urgent group keeps its usual place. It never waits for an ordinary group
// that it would go ahead of if nothing were urgent. Three things see to that:
// - `Usual.is_in_turn` says when it needn't wait on account of an ordinary group's room.
// - `Usual.next_without_setback` lets no group jump ahead of it while it waits.
// - `hurry_without_setback` falls back on the usual turns if that leaves no group to go next.

import ../bays { Bay, Bays }
import ./draft { Draft }
import ./order { Order }
import ./passes { Passes }
import ./room { Outlook }
import ./urgent { Hurried }

// The groups take their usual turns until hurrying would set no urgent one back, and then the
// urgent ones are placed as early as they can go.
pub fn hurry_without_setback(take begun: Draft, passes: Passes) -> Hurried {
  from begun

  var draft = begun
  (ranked, lineup) = (draft.queue.urgent(), Lineup.of(draft, passes))
  for turn in lineup.turns {
    if draft.has_ended() { break }
    if not hides_setback(draft, passes, ranked, lineup) {
      if take urgent.place_early(copy draft, passes, ranked, lineup) is some(hurried) {
        return hurried
      }
    }

    draft.place_all(turn)
  }

  Hurried { draft, passes }
}

// One urgent group may use up the overtakes or the room that another needs to stay ahead of an
// ordinary one. A plan that ends at a new drive wouldn't show that.
fn hides_setback(draft: Draft, passes: Passes, ranked: [Size], lineup: Lineup) -> Bool {
  1 < ranked.size < draft.queue.groups.size
    and draft.has_unknown()
    and urgent.place_early(room.at_best(draft), passes, ranked, lineup) is none
}

// The order in which this tick's plan would take the groups, and their drives, if nothing were
// urgent.
pub type Lineup { turns: List<Bays>, drives: List<Bay>, no_room: Bays }

fn Lineup.of(begun: Draft, passes: Passes) -> Lineup {
  order = room.complete_protecting(begun, passes.protected_in_usual_order).order
  var draft = copy begun, turns = List<Bays>(), drives = List<Bay>()
  while order.next_group(draft, draft.queue.groups.size) is some(bays) {
    turns.push(bays)
    for bay in draft.by_surge(bays) {
      drives.push(bay)
      draft.place(bay)

      // A plan may end at a new drive, but the order goes on.
      if draft.has_ended() { draft = room.at_best(draft) }
    }
  }

  Lineup { turns, drives, no_room: draft.no_room }
}

// The drives that come before the last of these.
fn Lineup.ahead_of(self, bays: Bays) -> Bays {
  last = @drives.find_last_where(bay => bays.has(bay)) else panic("a requested drive has a turn")
  Bays.of(@drives[..last])
}

// What would happen if nothing were urgent. The lineup is the same for the whole tick, and the rest
// is judged again from each point that the draft gets to.
pub type Usual {
  lineup: read Lineup,
  pub readonly order: Order,
  // The room that each drive would have, with new drives at their worst.
  pub readonly outlook: Outlook,
}

pub fn Usual.of(draft: Draft, passes: Passes, lineup: Lineup) -> Usual {
  from lineup

  completion = room.complete_protecting(draft, passes.protected_in_usual_order)
  order = completion.order
  if not draft.has_unknown() { return Usual { lineup, order, outlook: completion.outlook } }
  Usual { lineup, order, outlook: room.complete_in(room.at_worst(draft), order).outlook }
}

// Whether the group at `at` has only urgent ones ahead of it in the lineup, and would take no more
// room by going next than it usually does.
pub fn Usual.is_in_turn(self, draft: Draft, at: Size) -> Bool {
  (queue, turns) = (draft.queue, @lineup.turns[..])
  bays = queue.groups[at].bays
  own = turns.find(bays) else return false
  ahead = draft.untried.filter(bay => turns[..own].any(turn => turn.has(bay)))
  if queue.groups.any(group => not group.is_urgent() and group.bays.has_any(ahead)) { return false }

  var forecast = room.at_worst(draft)
  forecast.place_all(bays)
  harmed = room.complete_in(forecast, @order).outlook.worse_off_than(@outlook)
  not harmed.has_any(queue.needed_before(at + 1))
}

// Whether the untried drives of these bays usually have room, and come before any of the `others`.
pub fn Usual.puts_ahead_of_any(self, draft: Draft, bays: Bays, others: Bays) -> Bool {
  own = bays.intersection(draft.untried)
  not @lineup.no_room.has_all(own) and not @lineup.ahead_of(own).union(own).has_all(others)
}

// The next of the first `among` groups in this order, unless it would pass one in the lineup that
// it has to let go first. An ordinary group yields to urgent ones, and an urgent one to earlier
// ones.
pub fn Usual.next_without_setback(self, draft: Draft, order: Order, among: Size) -> Bays? {
  bays = try order.next_group(draft, among)
  if @lineup.turns.first_where(turn => turn.has_any(draft.untried)) == bays { return bays }

  groups = draft.queue.groups
  own = groups.find_where(group => group.bays == bays) else panic("a chosen group is waiting")
  ahead = @lineup.ahead_of(bays.intersection(draft.untried))
  for at, group in groups {
    left = group.bays.intersection(draft.untried)
    yields = if groups[own].is_urgent() { at < own } else { group.is_urgent() }
    if yields and ahead.has_all(left) and not @lineup.no_room.has_all(left) { return none }
  }

  bays
}
