// The two orders in which groups can take their turns, apart from any hurrying.

import ../bays { Bays }
import ./draft { Draft }

pub type Order =
  // The favored group has the most requests for each drive that it has left to start, and the
  // earlier one wins a tie.
  | favored
  | arrival

// Chooses from the first `among` groups. One only passes earlier groups if all its drives may,
// since part of a group serves nobody.
pub fn Order.next_group(self, draft: Draft, among: Size) -> Bays? {
  if draft.has_ended() { return none }
  var best: Bays? = none
  var best_requests = 0, best_drives = 1, allowance = Int.max_value()
  for at, group in draft.queue.groups[..among] {
    drives = group.bays.intersection(draft.untried).count()
    if drives == 0 { continue }
    if self is :arrival { return group.bays }
    if drives <= allowance and group.requests * best_drives > best_requests * drives {
      (best, best_requests, best_drives) = (group.bays, group.requests, drives)
    }

    allowance = min(allowance, draft.allowances[at])
    if allowance == 0 { break }
  }

  best
}
