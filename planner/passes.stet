// All that the planner remembers from one tick to the next. When an urgent group passes an earlier
// one and leaves it room, there may be none to spare for other groups to pass it too. A new drive
// could hide that from a later tick's plan, so the drives that were passed are *protected* for as
// long as they're requested.

import ../bays { Bays }

pub type Passes {
  // Ordinary groups have to leave these their room, even where a new drive hides the risk.
  pub readonly protected_in_plan: Bays,
  // Those of them that are protected in the usual order too, which urgent groups are judged by.
  pub readonly protected_in_usual_order: Bays,
}

// How an urgent group gets ahead of the earlier ones.
pub type Pass =
  // It only does because it's urgent, and so it has to leave them room.
  | out_of_turn
  // It would have anyway, and it leaves them room.
  | in_turn
  // It would have anyway, though it puts their room at risk. So there's nothing to protect.
  | in_turn_at_their_cost

pub fn Passes.new() -> Passes {
  Passes { protected_in_plan: Bays.empty(), protected_in_usual_order: Bays.empty() }
}

// A pass that would have been made anyway is left out of the usual order while any group is urgent,
// or hurrying one group could cost another its usual place.
pub fn Passes.record(edit self, pass: Pass, passed: Bays) {
  if pass is :in_turn_at_their_cost { return }
  @protected_in_plan = @protected_in_plan.union(passed)
  if pass is :out_of_turn {
    @protected_in_usual_order = @protected_in_usual_order.union(passed)
  }
}

// Drops the drives that no request needs any more. With nothing urgent, the usual order is the
// plan's own, so it protects the same drives.
pub fn Passes.begin_tick(edit self, needed: Bays, has_urgent: Bool) {
  @protected_in_plan = @protected_in_plan.intersection(needed)
  @protected_in_usual_order = if has_urgent {
    @protected_in_usual_order.intersection(needed)
  } else {
    @protected_in_plan
  }
}
