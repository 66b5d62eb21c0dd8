// What a drive draws as it spins up, and how that's learned from the shared sensor.

import ./drift { Drift, age_to_reach, allowed_slack, least_progress, most_progress }
import ./shelf { Milliamps }

// `samples` has one reading for each tick from power-on until the drive is at speed. From then on
// it draws `running`.
pub data Profile { samples: List<Milliamps>, running: Milliamps } where samples.size > 0

// What the drive drew when it had had power for `age` ticks.
pub fn Profile.measured(self, age: Int) -> Milliamps {
  claim if 1 <= age <= @samples.size { result == @samples[age - 1] }
  claim if age > @samples.size { result == @running }

  if age <= 0 { 0 } else if age <= @samples.size { @samples[age - 1] } else { @running }
}

// Claims use these, which share no code with the prediction that they check.
internal spec fn draw(profile: Profile, age: Int) -> Int {
  if age <= 0 { 0 } else { profile.samples.get(age - 1) else profile.running }
}

spec fn stays_under(profile: Profile, first: Int, last: Int, amount: Int) -> Bool {
  every age in first..=last { draw(profile, age) <= amount }
}

internal spec fn most_between(profile: Profile, first: Int, last: Int) -> Int {
  decreases last - first
  claim stays_under(profile, first, last, result)
  claim last < first or any age in first..=last { result == draw(profile, age) }

  if last <= first { return draw(profile, last) }
  max(most_between(profile, first, last - 1), draw(profile, last))
}

// The most that a drive within the allowance draws at that age.
internal spec fn most_drawn(profile: Profile, age: Int, drift: Drift) -> Int {
  most_between(profile, age - allowed_slack(age, drift), age + allowed_slack(age, drift))
}

// A stretch of a profile, summed up. `rise` is the most that it goes up from any point to a later
// one.
internal data Span { lowest: Milliamps, highest: Milliamps, rise: Milliamps }

fn Span.of(amount: Milliamps) -> Span { Span { lowest: amount, highest: amount, rise: 0 } }

internal fn Span.then(self, later: Span) -> Span {
  Span {
    lowest: min(@lowest, later.lowest),
    highest: max(@highest, later.highest),
    rise: max(max(@rise, later.rise), later.highest.saturating_sub(@lowest)),
  }
}

// What the drive drew at the ages from `first` through `last`.
fn Profile.span(self, first: Int, last: Int) -> Span {
  require first <= last
  claim result.highest == most_between(self, first, last)
  claim every age in first..=last {
    every later in age..=last { draw(self, later) - draw(self, age) <= result.rise }
  }

  var span = Span.of(@measured(first))
  for age in first..last {
    invariant every done in first..=age { span.lowest <= draw(self, done) }

    span = span.then(Span.of(@measured(age + 1)))
  }

  span
}

// Where a drive within the allowance may be, at the ages from `first` through `last`.
internal fn Profile.drifted(self, first: Int, last: Int, drift: Drift) -> Span {
  @span(least_progress(first, drift), most_progress(last, drift))
}

// The most that such a drive draws at that age.
internal fn Profile.highest_at(self, age: Int, drift: Drift) -> Milliamps {
  @drifted(age, age, drift).highest
}

// Where it may get to on the tick after `age`, if it's as far ahead as it may be.
internal fn Profile.leading_edge(self, age: Int, drift: Drift) -> Span {
  @span(most_progress(age, drift), most_progress(age + 1, drift))
}

// Where it may be at each of `count` ages, in linear time. Neighboring spans share a pivot, and
// each is joined from the part up to that pivot and the part from it.
internal fn Profile.drifted_each(self, from: Size, count: Size, drift: Drift) -> List<Span> {
  claim result.size == count
  claim every at in 0..count { result[at].highest >= most_drawn(self, from + at, drift) }

  var spans = List<Span>()
  var pivot = 0, end = 0, from_pivot = Span.of(0)
  var to_pivot: List<Span> = [from_pivot]
  for age in from..from + count {
    invariant stays_under(self, pivot, end, from_pivot.highest)
    invariant every at in 0..to_pivot.size {
      stays_under(self, pivot - at, pivot, to_pivot[at].highest)
    }

    (first, last) = (least_progress(age, drift), most_progress(age, drift))
    if first > pivot {
      (pivot, end, from_pivot) = (last, last, Span.of(@measured(last)))
      to_pivot.clear()
      to_pivot.push(from_pivot)
      for back in 0..last - first {
        invariant to_pivot.size == back + 1

        to_pivot.push(Span.of(@measured(pivot - back - 1)).then(to_pivot[back]))
      }
    }

    from_pivot = from_pivot.then(@span(end, last))
    end = last
    spans.push(to_pivot[pivot - first].then(from_pivot))
  }

  spans
}

// What's set aside for the drive on each of the `count` ticks after `age`. Each amount is held for
// one more tick, so that the sensor gets to see a drive's current fall before another drive is
// given the difference.
internal fn Profile.reserved(self, age: Size, count: Size, drift: Drift) -> List<Int> {
  claim result.size == count
  claim every at in 0..count {
    result[at] >= max(most_drawn(self, age + at, drift), most_drawn(self, age + at + 1, drift))
  }

  spans = @drifted_each(age, count + 1, drift)
  List.filled_by(count, at => Int(max(spans[at].highest, spans[at + 1].highest)))
}

// The age by which a drive within the allowance is at speed.
internal fn Profile.due_age(self, drift: Drift) -> Int { age_to_reach(@samples.size, drift) }

// The age from which only `running` is reserved.
internal fn Profile.settled_age(self, drift: Drift) -> Int {
  age_to_reach(@samples.size + 1, drift) + 1
}

pub fn Profile.peak(self) -> Milliamps {
  claim result >= @running and every sample in @samples { result >= sample }

  var highest = @running
  for sample in @samples { highest = max(highest, sample) }
  highest
}

// A profile in the making. All that the sensor reads above `baseline` is put down to the one drive
// that's spinning up.
pub type Measurement {
  baseline: Milliamps,
  samples: List<Milliamps> = [],
  has_gap: Bool = false,
  ticks_at_speed: Size = 0,
}

pub fn Measurement.new(baseline: Milliamps) -> Measurement { Measurement { baseline } }

// `reading` is none if this tick's can't be put down to the drive.
pub fn Measurement.record(edit self, reading: Milliamps?, is_at_speed: Bool) {
  if reading is some(total) {
    @samples.push(total.saturating_sub(@baseline))
  } else {
    @has_gap = true
  }

  @ticks_at_speed = if is_at_speed { @ticks_at_speed + 1 } else { 0 }
}

// The running current is read a tick after the drive reaches speed, once its motor has eased off.
pub fn Measurement.is_finished(self) -> Bool { @ticks_at_speed >= 2 }

// Returns none if a reading was missed, since the peak may have been that one. It also does if the
// drive seems to run on nothing, since then the other load fell and hid part of its current.
pub fn Measurement.profile(self) -> Profile? {
  require @is_finished()

  last = @samples.size - 1
  if @has_gap or @samples[last] == 0 { return none }
  Profile { samples: @samples[..last], running: @samples[last] }
}
