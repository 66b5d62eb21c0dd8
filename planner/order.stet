// The two orders in which groups can take their turns, apart from any hurrying.

import ../bays { Bays }
import ../queue { Group }
import ./draft { Draft }

pub type Order =
  // The favored group has the most requests for each drive that it has left to start, and the
  // earlier one wins a tie.
  | favored
  | arrival

// Chooses from the first `among` groups.
pub fn Order.next_group(self, draft: Draft, among: Size) -> Bays? {
  if draft.has_ended() { return none }
  groups = draft.queue.groups[..among]
  match self {
    :favored => favored_group(groups, draft.allowances[..among], draft.untried)
    :arrival => groups.first_where(group => group.bays.has_any(draft.untried))?.bays
  }
}

// A group only passes earlier ones if all its drives may, since part of a group serves nobody.
fn favored_group(groups: [Group], allowances: [Int], untried: Bays) -> Bays? {
  var best: Bays? = none
  var best_requests = 0, best_drives = 1, allowance = Int.max_value()
  for at, group in groups {
    drives = group.bays.intersection(untried).count()
    if drives == 0 { continue }
    if drives <= allowance and group.requests * best_drives > best_requests * drives {
      (best, best_requests, best_drives) = (group.bays, group.requests, drives)
    }

    allowance = min(allowance, allowances[at])
    if allowance == 0 { break }
  }

  best
}
