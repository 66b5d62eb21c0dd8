// How much current is spare at each coming tick, and where a profile first fits into it.

import ./drift { Drift }
import ./profile { Profile }

// One tick's current. `reserved` is for drives within the allowance. The others are the most that
// each of the three bounds in `Prediction.next_ceiling` can make of those, not knowing that none
// has stuck.
data Load {
  reserved: Int = 0,
  if_none_eased: Int = 0,
  by_latest_reading: Int = 0,
  // This bound can begin at any reading, so it's kept as a running total of its growth. What an
  // earlier reading allows goes up by as much as this has since.
  by_earlier_readings: Int = 0,
}

fn Load.less(self, other: Load) -> Load {
  Load {
    reserved: @reserved - other.reserved,
    if_none_eased: @if_none_eased - other.if_none_eased,
    by_latest_reading: @by_latest_reading - other.by_latest_reading,
    by_earlier_readings: @by_earlier_readings - other.by_earlier_readings,
  }
}

// What's reserved for a drive at each tick after its start. The last amount goes on forever.
pub type Curve { amounts: List<Load>, peak_at: Size } where peak_at < amounts.size

pub fn Curve.of(profile: Profile, drift: Drift) -> Curve {
  due_age = profile.due_age(drift)
  var amounts = List<Load>(), peak = 0, peak_at = 0, growth = 0
  for age, now in profile.drifted_each(0, profile.settled_age(drift), drift) {
    edge = profile.leading_edge(age, drift)
    next = now.then(edge)
    if next.highest > peak { (peak, peak_at) = (next.highest, age) }
    growth += edge.rise
    amounts.push(Load {
      reserved: next.highest,
      if_none_eased: if age < due_age { peak } else { next.highest },
      by_latest_reading: Int(now.highest) + next.rise,
      by_earlier_readings: growth,
    })
  }

  Curve { amounts, peak_at }
}

fn Curve.running(self) -> Load { @amounts[@amounts.size - 1] }

// `spare[0]` is for the next tick, and `beyond` for every tick past the end of `spare`.
pub type Headroom { spare: List<Load>, beyond: Load }

pub fn Headroom.new(settled: Int) -> Headroom {
  beyond = Load { reserved: settled, if_none_eased: settled, by_latest_reading: settled }
  Headroom { spare: [beyond], beyond }
}

// What's spare once every drive is running.
pub fn Headroom.settled(self) -> Int { @beyond.reserved }

// Sets a curve aside for a start in `delay` ticks, which is negative if the drive has already
// started.
pub simd fn Headroom.reserve(edit self, curve: Curve, delay: Int) {
  first = max(delay, 0)
  end = max(delay + curve.amounts.size, 0)
  running = curve.running()
  @spare.grow_to(end, @beyond)
  for at in first..end { @spare[at] = @spare[at].less(curve.amounts[at - delay]) }
  for edit spare in @spare[end..] { spare = spare.less(running) }
  @beyond = @beyond.less(running)
}

// Notes what the real readings leave spare at the next tick, beside the curves so far.
pub fn Headroom.set_sensed(edit self, spare: Int) { @spare[0].by_latest_reading = spare }

// What a start in `delay` ticks would leave spare at the tick `at`.
fn Headroom.left(self, curve: Curve, delay: Int, at: Int) -> Load {
  spare = @spare.get(at) else @beyond
  if at < delay {
    spare
  } else {
    spare.less(curve.amounts.get(at - delay) else curve.running())
  }
}

// Whether it fits at that tick, and the rack will be able to tell, and so won't undo it.
fn Headroom.fits_at(self, curve: Curve, delay: Int, at: Int) -> Bool {
  left = @left(curve, delay, at)
  if left.reserved < 0 { return false }
  if left.if_none_eased >= 0 or left.by_latest_reading >= 0 { return true }

  // Any earlier reading would do. Trying them ever further apart keeps long profiles cheap.
  var back = 1
  loop {
    then = @left(curve, delay, max(at - back, 0))
    growth = then.by_earlier_readings - left.by_earlier_readings
    if then.by_latest_reading >= growth { return true }
    if back >= at { return false }
    back *= 2
  }
}

// The least delay, from `earliest` on, at which the whole curve fits. It's none if there isn't one.
pub fn Headroom.first_fit(self, curve: Curve, earliest: Size) -> Size? {
  if curve.running().reserved > @settled() { return none }

  peak = curve.amounts[curve.peak_at].reserved
  var delay = earliest
  loop {
    // The peak alone rules out most delays, and if it fits past `spare`, so does the rest.
    while @spare.get(delay + curve.peak_at) is some(spare) and spare.reserved < peak { delay += 1 }
    end = if peak <= @settled() {
      @spare.size
    } else {
      max(delay + curve.amounts.size, @spare.size)
    }

    // As in a Boyer-Moore search, comparing from the far end lets one clash rule out many delays.
    var at = end - 1
    while at >= delay and @fits_at(curve, delay, at) { at -= 1 }
    if at < delay { return delay }
    if delay >= @spare.size { return none }
    while delay <= at and not @fits_at(curve, delay, at) { delay += 1 }
  }
}
