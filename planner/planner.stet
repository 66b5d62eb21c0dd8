// Chooses a start time for each drive that's waiting. A plan only proposes: the rack and the queue
// each check a start before it's made.
//
// Each tick begins a new draft (draft.stet), and places the drives in it one group at a time.
// Urgent groups go as early as the rules allow (urgent.stet). The rest follow in the favored order
// (order.stet), unless the order of arrival is safer for the earlier ones (room.stet).

import ../bays { Bays }
import ../queue { Queue }
import ../rack/rack { Rack }
import ./draft { Draft }
import ./passes { Passes }
import ./plan { Plan }
import ./room
import ./usual

// Plans the drives that the queue's groups need, and then fits the rest of `wanted` around them.
pub fn plan(rack: Rack, queue: Queue, wanted: Bays, stopping: Bays, edit passes: Passes) -> Plan {
  (off, needed) = (rack.bays_where(slot => slot.state is :off), queue.needed())
  waiting = off.intersection(wanted.union(needed))
  has_urgent = queue.groups.any(group => group.is_urgent())
  passes.begin_tick(needed, has_urgent)
  if waiting.is_empty() or rack.is_unpredictable() { return Plan {} }

  var draft = Draft.new(rack, queue, waiting, stopping)
  if has_urgent {
    hurried = usual.hurry_without_setback(draft, passes)
    (draft, passes) = (hurried.draft, hurried.passes)
  }

  room.complete_protecting(draft, passes.protected_in_plan).draft.into_plan()
}
