import random

data Booking { profile: Profile, delay: Int }

// The plain version tries every delay, and adds up every drive at every tick.
fn plain_first_fit(budget: Int, bookings: [Booking], profile: Profile, earliest: Size) -> Size? {
  for delay in earliest..30 {
    all = bookings + [Booking { profile, delay }]
    fits = every tick in delay..40 { all.sum(booking => plain_draw(booking, tick)) <= budget }
    if fits { return delay }
  }

  none
}

fn plain_draw(booking: Booking, tick: Int) -> Int {
  max(
    plain_sample(booking.profile, tick - booking.delay),
    plain_sample(booking.profile, tick - booking.delay - 1),
  )
}

fn plain_sample(profile: Profile, at: Int) -> Int {
  if at < 0 { 0 } else { profile.samples.get(at) else profile.running }
}

fn jagged_profile(edit rng: random.Rng) -> Profile {
  size = 1 + rng.below(6)
  Profile { samples: List.filled_by(size, _ => u32(rng.below(10))), running: u32(rng.below(4)) }
}

test "sliding finds the same start as trying every delay" (seed: u32) {
  var rng = random.new(seed)
  for _ in 0..10 {
    budget = rng.below(30)
    var headroom = Headroom.new(budget), bookings = List<Booking>()
    for _ in 0..rng.below(7) {
      booking = Booking { profile: jagged_profile(edit rng), delay: rng.below(25) - 10 }
      headroom.reserve(Curve.of(booking.profile, 0), booking.delay)
      bookings.push(booking)
    }

    profile = jagged_profile(edit rng)
    earliest = if rng.chance(0.7) { 0 } else { rng.below(28) }
    expect headroom.first_fit(Curve.of(profile, 0), earliest)
      == plain_first_fit(budget, bookings, profile, earliest)
  }
}

// The most that a booking draws at that tick or the one before, however it drifts.
fn drifted_draw(booking: Booking, tick: Int, drift: Drift) -> Int {
  age = tick - booking.delay
  if age < 0 { return 0 }
  (first, last) = (age - (age * drift).ceil_div(100), age + 1 + ((age + 1) * drift).ceil_div(100))
  var most = 0
  for progress in first..=last {
    most = max(most, plain_sample(booking.profile, progress - 1))
  }

  most
}

test "with drift, sliding skips no delay that fits, and finds one wherever the peak has room" (
  seed: u32,
  drift: Drift,
) {
  var rng = random.new(seed)
  budget = rng.below(30)
  var headroom = Headroom.new(budget), bookings = List<Booking>()
  for _ in 0..7 {
    (profile, earliest) = (jagged_profile(edit rng), rng.below(10))
    curve = Curve.of(profile, drift)
    fit = headroom.first_fit(curve, earliest)
    expect fit
      == List
        .filled_by(200, at => earliest + at)
        .first_where(delay => every at in delay..250 { headroom.fits_at(curve, delay, at) })
    expect fit is not none or profile.peak() > headroom.settled()
    delay = fit else continue
    headroom.reserve(curve, delay)
    bookings.push(Booking { profile, delay })
  }

  expect every tick in 0..250 {
    bookings.sum(booking => drifted_draw(booking, tick, drift)) <= budget
  }
}

test "a short peak goes in the dip between two others" {
  var headroom = Headroom.new(10)
  headroom.reserve(Curve.of(Profile { samples: [9, 1, 1, 1, 9], running: 1 }, 0), 0)
  expect headroom.first_fit(Curve.of(Profile { samples: [9], running: 1 }, 0), 0) == 2
  expect headroom.first_fit(Curve.of(Profile { samples: [9], running: 2 }, 0), 0) == 6
  expect headroom.first_fit(Curve.of(Profile { samples: [10], running: 1 }, 0), 0) is none
}
