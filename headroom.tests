import random

data Booking { profile: Profile, delay: Int }

// The plain version tries every delay, and adds up every drive at every tick.
fn plain_first_fit(budget: Int, bookings: [Booking], profile: Profile, earliest: Size) -> Size? {
  for delay in earliest..30 {
    all = bookings + [Booking { profile, delay }]
    fits = every tick in delay..40 { all.sum(booking => plain_draw(booking, tick)) <= budget }
    if fits { return delay }
  }

  none
}

fn plain_draw(booking: Booking, tick: Int) -> Int {
  max(
    plain_sample(booking.profile, tick - booking.delay),
    plain_sample(booking.profile, tick - booking.delay - 1),
  )
}

fn plain_sample(profile: Profile, at: Int) -> Int {
  if at < 0 { 0 } else { profile.samples.get(at) else profile.running }
}

fn jagged_profile(edit rng: random.Rng) -> Profile {
  size = 1 + rng.below(6)
  Profile { samples: List.filled_by(size, _ => u32(rng.below(10))), running: u32(rng.below(4)) }
}

test "sliding finds the same start as trying every delay" (seed: u32) {
  var rng = random.new(seed)
  for _ in 0..10 {
    budget = rng.below(30)
    var headroom = Headroom.new(budget), bookings = List<Booking>()
    for _ in 0..rng.below(7) {
      booking = Booking { profile: jagged_profile(edit rng), delay: rng.below(25) - 10 }
      headroom.reserve(Curve.of(booking.profile), booking.delay)
      bookings.push(booking)
    }

    profile = jagged_profile(edit rng)
    earliest = if rng.chance(0.7) { 0 } else { rng.below(28) }
    expect headroom.first_fit(Curve.of(profile), earliest)
      == plain_first_fit(budget, bookings, profile, earliest)
  }
}

test "a short peak goes in the dip between two others" {
  var headroom = Headroom.new(10)
  headroom.reserve(Curve.of(Profile { samples: [9, 1, 1, 1, 9], running: 1 }), 0)
  expect headroom.first_fit(Curve.of(Profile { samples: [9], running: 1 }), 0) == 2
  expect headroom.first_fit(Curve.of(Profile { samples: [9], running: 2 }), 0) == 6
  expect headroom.first_fit(Curve.of(Profile { samples: [10], running: 1 }), 0) is none
}
