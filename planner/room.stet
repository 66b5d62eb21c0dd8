// Judges who would have room. A drive has room if its peak fits on top of those that are running by
// its turn, so each drive that goes before it uses some up, and the order of the groups matters.

import ../bays { Bays, bay_count }
import ../queue { Queue }
import ./draft { Draft }
import ./order { Order }

// How far a drive is from being sure of its room.
type Risk =
  | sure
  // It's sure of it if the drives that are being stopped free this much current.
  | needs_stops(Int)
  // No stop can make it sure, but it fits if it starts on time.
  | cannot_slip
  | no_room

// A higher rank is worse.
table Risk.rank(self) -> (Int, Int) {
  :sure                 => (0, 0)
  :needs_stops(current) => (1, current)
  :cannot_slip          => (2, 0)
  :no_room              => (3, 0)
}

// `if_past_hope` is the risk if no stop could make up for a negative leeway.
fn Risk.of(leeway: Int, hoped_for: Size, if_past_hope: Risk) -> Risk {
  if leeway >= 0 {
    :sure
  } else if -leeway <= hoped_for {
    :needs_stops(-leeway)
  } else {
    if_past_hope
  }
}

// The room that a draft leaves each drive. One that it hasn't tried counts as sure.
pub type Outlook {
  risks: [Risk; bay_count],
  // The drives that aren't sure of their room, and those of them that no stop can make sure.
  pub readonly at_risk: Bays,
  pub readonly past_hope: Bays,
  // Those that didn't fit even before any held drive was counted.
  pub readonly no_room: Bays,
}

pub fn Outlook.of(draft: Draft) -> Outlook {
  var risks = [Risk.sure; bay_count]
  hoped_for = draft.hoped_for
  for start in draft.starts {
    risks[start.bay] = Risk.of(start.leeway, hoped_for, :cannot_slip)
  }

  for held in draft.held { risks[held.bay] = Risk.of(held.leeway, hoped_for, :no_room) }
  for bay in draft.no_room.iter() { risks[bay] = :no_room }
  at_risk = Bays.whole_shelf().filter(bay => risks[bay] is not :sure)
  past_hope = at_risk.filter(bay => risks[bay] is :cannot_slip | :no_room)
  Outlook { risks, at_risk, past_hope, no_room: draft.no_room }
}

// The drives that are less sure of their room than they are in the other outlook.
pub fn Outlook.worse_off_than(self, other: Outlook) -> Bays {
  @at_risk.filter(bay => @risks[bay].rank() > other.risks[bay].rank())
}

// A higher score is safer for the earlier groups. It gives how sure each is of its room, up to the
// first that no stop can make sure, and then how many have room at all.
fn Outlook.safety(self, queue: Queue) -> (List<Int>, Size) {
  var by_group = List<Int>()
  for group in queue.groups {
    if group.bays.has_any(@past_hope) { break }
    var needed = 0
    for bay in group.bays.intersection(@at_risk).iter() {
      if @risks[bay] is :needs_stops(current) { needed = max(needed, current) }
    }

    by_group.push(-needed)
  }

  with_room = queue.groups.find_where(group => group.bays.has_any(@no_room)) else queue.groups.size
  (by_group, with_room)
}

// To judge room past a new drive, it's taken to run on anything from nothing, at best, up to a
// third of `unknown_current`, at worst.
pub fn at_best(take draft: Draft) -> Draft { draft.forecast(0) }

pub fn at_worst(take draft: Draft) -> Draft {
  draft.forecast(draft.rack.config.unknown_current / 3)
}

// A draft that has gone as far as it can with no more hurrying, and the order that took it there.
pub data Completion { draft: Draft, order: Order, outlook: Outlook }

// Places the groups that are left in this order, and then fills the gaps with the other drives.
pub fn complete_in(begun: Draft, order: Order) -> Completion {
  var draft = copy begun
  while order.next_group(draft, draft.queue.groups.size) is some(bays) { draft.place_all(bays) }
  draft.place_all(draft.untried)
  draft.place_measurement()
  outlook = Outlook.of(draft)
  Completion { draft, order, outlook }
}

// Takes the favored order, unless this draft shows that the order of arrival is safer. The running
// current of those who overtake a group could leave it no room at all.
pub fn complete_in_safer_order(draft: Draft) -> Completion {
  queue = draft.queue
  favored = complete_in(draft, :favored)
  if favored.outlook.at_risk.is_empty() or not favored.outlook.at_risk.has_any(queue.needed()) {
    return favored
  }

  fair = complete_in(draft, :arrival)
  if fair.outlook.safety(queue) > favored.outlook.safety(queue) { fair } else { favored }
}

// The same, but while a `protected` drive has yet to be tried, it also looks for risks that a new
// drive would hide.
pub fn complete_protecting(draft: Draft, protected: Bays) -> Completion {
  may_hide_risk = not draft.has_ended() and protected.has_any(draft.untried) and draft.has_unknown()
  if may_hide_risk and complete_in_safer_order(at_worst(draft)).order is :arrival {
    return complete_in(draft, :arrival)
  }

  complete_in_safer_order(draft)
}

// The room that each drive could count on if these bays went next.
pub fn outlook_after(draft: Draft, bays: Bays) -> Outlook {
  var forecast = at_worst(draft)
  forecast.place_all(bays)
  complete_in_safer_order(forecast).outlook
}
