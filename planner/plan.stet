// What the planner proposes on one tick.

import ../bays { Bay, Bays }

pub data Start {
  bay: Bay,
  // In ticks from now.
  delay: Size,
  // What its peak would leave spare if it slipped until the drives before it were all running. If
  // that's negative, it only fits by starting on time.
  leeway: Int,
}

// A drive that waits to be measured, or has to follow one that does. It keeps its room meanwhile.
pub data Held { bay: Bay, leeway: Int }

// A waiting drive that's in neither `starts` nor `no_room` can't be given a time yet.
pub data Plan {
  // Starts that fall on the same tick are to be made in this order.
  starts: List<Start> = [],
  // These don't fit, however long they wait, unless the load falls.
  no_room: Bays = Bays.empty(),
  // These are in the order that they were tried.
  held: List<Held> = [],
  // These fit on top of what's running, but can't be measured yet.
  resting: Bays = Bays.empty(),
}
