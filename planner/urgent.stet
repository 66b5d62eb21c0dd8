// Places the urgent groups as early as three rules allow: the limit on overtakes, each urgent
// group's usual place (usual.stet), and the earlier groups' room (sparing.stet).

import ../bays { Bays }
import ./draft { Draft }
import ./passes { Pass, Passes }
import ./sparing { Harm }
import ./usual { Lineup, Usual }

// A draft with its urgent groups placed, and the record of whom they passed.
pub data Hurried { draft: Draft, passes: Passes }

// `ranked` has the urgent groups' places in the queue, in the order in which they were hurried. The
// result is none if one would have to wait for an ordinary group that's behind it in the lineup.
pub fn place_early(take begun: Draft, passes: Passes, ranked: [Size], lineup: Lineup) -> Hurried? {
  from begun

  var draft = begun, recorded = copy passes
  while not draft.has_ended() {
    left = ranked.filter(at => draft.queue.groups[at].bays.has_any(draft.untried))
    if left.is_empty() { break }
    match try next_turn(draft, Usual.of(draft, recorded, lineup), left) {
      :urgent(at, pass) => {
        recorded.record(pass, draft.untried_before(at))
        draft.place_all(draft.queue.groups[at].bays)
      }
      :awaited(bays) => draft.place_all(bays)
    }
  }

  Hurried { draft, passes: recorded }
}

// An urgent group, by its place in the queue, or a group that one is waiting for.
type Turn = urgent(Size, Pass) | awaited(Bays)

// The first urgent group goes next if it can. If it has to wait for earlier groups, the turn goes
// to one of those, so that no other gets ahead of it meanwhile. Urgent ones among them are asked
// first.
fn next_turn(draft: Draft, usual: Usual, ranked: [Size]) -> Turn? {
  var among = draft.queue.groups.size
  for at in ranked {
    if at >= among { continue }
    match judge(draft, usual, at) {
      :goes(pass) => return :urgent(at, pass)
      :waits_for(blocker) => among = blocker + 1
    }
  }

  :awaited(try sparing.next_while_waiting(draft, usual, ranked[0], among))
}

// An urgent group either goes next, or waits for the groups up to the last that it can't pass.
type Verdict = goes(Pass) | waits_for(Size)

fn judge(draft: Draft, usual: Usual, at: Size) -> Verdict {
  if last_short_of_overtakes(draft, at) is some(blocker) { return :waits_for(blocker) }
  harm = Harm.of(draft, usual, at)
  if not usual.is_in_turn(draft, at) {
    if harm.last_group(draft, usual) is some(blocker) { return :waits_for(blocker) }
    return :goes(:out_of_turn)
  }

  // It keeps its usual place whatever that costs an ordinary group, but still spares an urgent one.
  if harm.last_urgent_group(draft) is some(blocker) { return :waits_for(blocker) }
  :goes(if harm.last_group(draft, usual) is none { :in_turn } else { :in_turn_at_their_cost })
}

// The last group that can't be overtaken as often as it would be if the one at `passer` went next.
fn last_short_of_overtakes(draft: Draft, passer: Size) -> Size? {
  var overtaking = draft.queue.groups[passer].bays.intersection(draft.untried)
  var last: Size? = none
  for at, group in draft.queue.groups[..passer] {
    overtaking = overtaking.difference(group.bays)
    if group.bays.has_any(draft.untried) and overtaking.count() > draft.allowances[at] { last = at }
  }

  last
}
