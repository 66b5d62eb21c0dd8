// The groups of drives that requests are waiting for, and how often each has been overtaken.

import ./bays { Bay, Bays }

pub data Group {
  bays: Bays,
  requests: Size = 1,
  overtakes: Size = 0,
  // Only an urgent group has one. It's higher for those that were hurried later.
  hurry_number: Size? = none,
}

pub fn Group.is_urgent(self) -> Bool { @hurry_number is not none }

// The groups are in the order of their first requests.
pub type Queue { pub readonly max_overtakes: Size, pub readonly groups: List<Group> = [] }
  // No group has been overtaken more often than is allowed.
  claim every group in @groups { group.overtakes <= @max_overtakes }
  // A group is known by its bays, and somebody is waiting for it.
  claim every later in 0..@groups.size {
    every at in 0..later { @groups[at].bays != @groups[later].bays }
  }
  claim every group in @groups { group.requests > 0 }

pub fn Queue.new(max_overtakes: Size) -> Queue { Queue { max_overtakes } }

pub spec fn Queue.requests_for(self, bays: Bays) -> Int {
  @groups.sum(group => if group.bays == bays { group.requests } else { 0 })
}

// Whether each group that's still waiting has been overtaken at least as often as it had before.
pub spec fn Queue.keeps_counts_of(self, earlier: Queue) -> Bool {
  every group in @groups {
    every was in earlier.groups { was.bays != group.bays or was.overtakes <= group.overtakes }
  }
}

// Whether each group is exactly as urgent as it was before, and no new one is urgent.
pub spec fn Queue.keeps_urgency_of(self, earlier: Queue) -> Bool {
  every group in @groups {
    (every was in earlier.groups {
      was.bays != group.bays or was.hurry_number == group.hurry_number
    }) and (group.hurry_number is none or any was in earlier.groups { was.bays == group.bays })
  }
}

// Requests for the same bays share a group, which keeps its place and its count.
pub fn Queue.add(edit self, bays: Bays) {
  claim if (old @groups).find_where(group => group.bays == bays) is some(at) {
    was = (old @groups)[at]
    @groups == (old @groups).with_item_at(at, Group { ..was, requests: was.requests + 1 })
  } else {
    @groups == old @groups + [Group { bays, requests: 1, overtakes: 0 }]
  }

  if @groups.find_where(group => group.bays == bays) is some(at) {
    @groups[at].requests += 1
  } else {
    @groups.push(Group { bays })
  }
}

// Withdraws one request for exactly these bays. Returns false if there was none.
pub fn Queue.cancel(edit self, bays: Bays) -> Bool {
  // A group keeps its place and its count until its last request goes, and no other is touched.
  claim if (old @groups).find_where(group => group.bays == bays) is some(at) {
    was = (old @groups)[at]
    result
      and if was.requests > 1 {
        @groups == (old @groups).with_item_at(at, Group { ..was, requests: was.requests - 1 })
      } else {
        @groups == (old @groups).without(at)
      }
  } else {
    not result and @groups == old @groups
  }

  at = @groups.find_where(group => group.bays == bays) else return false
  @groups[at].requests -= 1
  if @groups[at].requests == 0 { @groups.remove(at) }
  true
}

// Makes the group with exactly these bays urgent. Returns false if there's none.
pub fn Queue.hurry(edit self, bays: Bays) -> Bool {
  at = @groups.find_where(group => group.bays == bays) else return false
  if @groups[at].hurry_number is none {
    latest = @groups.filter_map(group => group.hurry_number).max() else 0
    @groups[at].hurry_number = latest + 1
  }

  true
}

// The places of the urgent groups, in the order in which they were hurried.
pub fn Queue.urgent(self) -> List<Size> {
  var numbered = List<(Size, Size)>()
  for at, group in @groups {
    if group.hurry_number is some(number) { numbered.push((number, at)) }
  }

  numbered.sort()
  numbered.map(((_, at)) => at)
}

pub fn Queue.retain(edit self, keep: fn(Group) -> Bool) {
  claim @groups == (old @groups).filter(group => keep(group))

  @groups.retain(group => keep(group))
}

// The bays that any request is waiting for.
pub fn Queue.needed(self) -> Bays { @needed_before(@groups.size) }

// The same, for just the groups before the one at that place.
pub fn Queue.needed_before(self, at: Size) -> Bays {
  var needed = Bays.empty()
  for group in @groups[..at] { needed = needed.union(group.bays) }
  needed
}

// A start overtakes a group that still has a drive switched off, unless it's for that group or an
// earlier one.
spec fn overtakes(groups: [Group], at: Int, bay: Bay, off: Bays) -> Bool {
  0 <= at < groups.size
    and groups[at].bays.has_any(off)
    and every earlier in 0..=at { not groups[earlier].bays.has(bay) }
}

// How many groups came before the first one that needs this bay.
pub fn Queue.groups_ahead_of(self, bay: Bay) -> Size {
  claim result <= @groups.size
  claim every at in 0..result { not @groups[at].bays.has(bay) }
  claim if result < @groups.size { @groups[result].bays.has(bay) }

  @groups.find_where(group => group.bays.has(bay)) else @groups.size
}

// Counts this bay's start against each group that it overtakes, or returns false if one of those
// can't be overtaken again. `off` has the drives that are switched off.
pub fn Queue.admit(edit self, bay: Bay, off: Bays) -> Bool {
  claim result == every at, group in old @groups {
    if overtakes(old @groups, at, bay, off) { group.overtakes < @max_overtakes }
  }

  claim @groups.size == old @groups.size
  claim every at, group in old @groups {
    @groups[at].bays == group.bays
      and @groups[at].requests == group.requests
      and @groups[at].hurry_number == group.hurry_number
      and @groups[at].overtakes
        == group.overtakes + Int(result and overtakes(old @groups, at, bay, off))
  }

  ahead = @groups_ahead_of(bay)
  for at in 0..ahead {
    if @groups[at].bays.has_any(off) and @groups[at].overtakes >= @max_overtakes { return false }
  }

  for at in 0..ahead {
    if @groups[at].bays.has_any(off) { @groups[at].overtakes += 1 }
  }

  true
}
