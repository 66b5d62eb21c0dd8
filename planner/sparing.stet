// Rule 14 in NOTES.md: an urgent group spares earlier groups' room. It doesn't get ahead of one
// that might fit without its drives, but isn't sure to with them running. Two things see to that:
// - `Harm` says whose room it would put at risk by going next.
// - `next_while_waiting` keeps the groups that go in its stead from doing the same.
// Once it has passed a group, passes.stet keeps later ticks from using up the room that it left.

import ../bays { Bays }
import ./draft { Draft }
import ./room { Outlook }
import ./usual { Usual }

// The drives whose room would be put at risk if the group at `passer` went next.
pub type Harm { passer: Size, drives: Bays }

pub fn Harm.of(draft: Draft, usual: Usual, passer: Size) -> Harm {
  outlook = room.outlook_after(draft, draft.queue.groups[passer].bays)
  drives = outlook.worse_off_than(usual.outlook).union(left_unsure(draft, outlook, passer))
  Harm { passer, drives }
}

// The last group, up to the passer itself, that's the first to need one of those drives.
pub fn Harm.last_group(self, draft: Draft, usual: Usual) -> Size? {
  // A forecast may put its own drives at risk, but that's better than waiting until it has no room.
  own = draft.queue.groups[@passer].bays
  through = if draft.has_unknown() and usual.outlook.no_room.has_any(own) {
    @passer - 1
  } else {
    @passer
  }

  @drives.iter().map(bay => draft.queue.groups_ahead_of(bay)).filter(at => at <= through).max()
}

// The last urgent group before the passer that needs one of those drives.
pub fn Harm.last_urgent_group(self, draft: Draft) -> Size? {
  earlier = draft.queue.groups[..@passer]
  earlier.find_last_where(group => group.is_urgent() and group.bays.has_any(@drives))
}

// The group to go next while the urgent one at `waiter` waits for the first `among` groups. It's
// none if any choice would cost an urgent group its usual place.
pub fn next_while_waiting(draft: Draft, usual: Usual, waiter: Size, among: Size) -> Bays? {
  as_usual = usual.next_without_setback(draft, usual.order, draft.queue.groups.size)
  unsure = left_unsure(draft, usual.outlook, waiter)
  if unsure.is_empty() {
    awaited = usual.next_without_setback(draft, usual.order, among)
    return if is_harmless(draft, usual, awaited, waiter + 1) { awaited } else { as_usual }
  }

  // If it's kept to its usual turn by a group behind it, reordering the others could only do harm.
  if usual.puts_ahead_of_any(draft, draft.queue.groups[waiter].bays, unsure) { return as_usual }

  // The usual order may favor others, where a new drive hides the harm in that. So it's the last
  // resort, even if the urgent group's own room depends on it.
  forecast_order = room.complete_in_safer_order(room.at_best(draft)).order
  for (order, limit) in [(forecast_order, among), (usual.order, waiter)] {
    awaited = usual.next_without_setback(draft, order, limit)
    if is_harmless(draft, usual, awaited, waiter) { return awaited }
  }

  as_usual
}

// Whether there's a `next` group, and it would harm none of the first `spared`. A group may owe its
// room to a later one that shares a drive, and usually goes before it.
fn is_harmless(draft: Draft, usual: Usual, next: Bays?, spared: Size) -> Bool {
  bays = next else return false
  harmed = room.outlook_after(draft, bays).worse_off_than(usual.outlook)
  not harmed.has_any(draft.queue.needed_before(spared))
}

// The drives of the groups before `at` that might fit, and aren't sure to in that outlook.
fn left_unsure(draft: Draft, outlook: Outlook, at: Size) -> Bays {
  earlier = draft.untried_before(at)
  unsure = outlook.at_risk.intersection(earlier)
  if unsure.is_empty() { unsure } else { unsure.difference(hopeless(draft, earlier)) }
}

// Which of these drives would be left without room if nothing were urgent, even at best.
fn hopeless(draft: Draft, bays: Bays) -> Bays {
  var forecast = room.at_best(draft), ideal = room.at_best(draft), left = copy bays
  ideal.place_all(bays)
  can_all_fit = not Outlook.of(ideal).past_hope.has_any(bays)

  // The order can change after each start, so if there's one that suits them all, it may come up.
  loop {
    completion = room.complete_in_safer_order(forecast)
    left = left.intersection(completion.outlook.past_hope)
    if left.is_empty() or not can_all_fit { return left }
    next = completion.order.next_group(forecast, draft.queue.groups.size) else return left
    forecast.place(forecast.by_surge(next)[0])
  }
}
