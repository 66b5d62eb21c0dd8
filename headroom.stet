// How much current is spare at each coming tick, and where a profile first fits into it.

import ./profile { Profile }

// What's reserved for a drive at each tick after its start. The last amount goes on forever.
pub type Curve { amounts: List<Int> } where amounts.size > 0

pub fn Curve.of(profile: Profile) -> Curve {
  Curve { amounts: List.filled_by(profile.settled_age(), at => Int(profile.reserved(at + 1))) }
}

fn Curve.running(self) -> Int { @amounts[@amounts.size - 1] }

// `spare[0]` is for the next tick, and `settled` for every tick past the end of `spare`.
pub type Headroom { spare: List<Int> = [], pub readonly settled: Int }

pub fn Headroom.new(settled: Int) -> Headroom { Headroom { settled } }

// Sets a curve aside for a start in `delay` ticks, which is negative if the drive has already
// started.
pub simd fn Headroom.reserve(edit self, curve: Curve, delay: Int) {
  first = max(delay, 0)
  end = max(delay + curve.amounts.size, 0)
  running = curve.running()
  @spare.grow_to(end, @settled)
  for at in first..end { @spare[at] -= curve.amounts[at - delay] }
  for edit spare in @spare[end..] { spare -= running }
  @settled -= running
}

// The least delay, from `earliest` on, at which the whole curve fits. It's none if there isn't one.
pub fn Headroom.first_fit(self, curve: Curve, earliest: Size) -> Size? {
  running = curve.running()
  if running > @settled { return none }

  // The curve's endless tail has to begin after the last tick that's too tight for it.
  last = curve.amounts.size - 1
  var delay = earliest
  if @spare.find_last_where(spare => spare < running) is some(tight) {
    delay = max(delay, tight - last)
  }

  // As in a Boyer-Moore search, comparing from the far end lets one clash rule out many delays.
  var at = delay + last
  while at >= delay {
    spare = @spare.get(at) else @settled
    if curve.amounts[at - delay] <= spare {
      at -= 1
    } else if delay >= @spare.size {
      return none
    } else {
      delay += 1
      while delay <= at and curve.amounts[at - delay] > spare { delay += 1 }
      at = delay + last
    }
  }

  delay
}
