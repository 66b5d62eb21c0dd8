// How far along its profile a drive may be, if it runs early or late within the allowance.

// By how many percent of its time with power a drive may be ahead of its profile, or behind it.
pub type Drift = Int where 0 <= it <= 50

fn slack(age: Int, drift: Drift) -> Int {
  claim result == allowed_slack(age, drift)

  (max(age, 0) * drift + 99) / 100
}

// The least and the most of its profile's ticks that a drive has got through, after `age` of power.
pub fn least_progress(age: Int, drift: Drift) -> Int { age - slack(age, drift) }

pub fn most_progress(age: Int, drift: Drift) -> Int { age + slack(age, drift) }

// The age by which even the slowest drive has got that far.
pub fn age_to_reach(progress: Size, drift: Drift) -> Int {
  claim every age: Size {
    (age >= result) == (age - allowed_slack(age, drift) >= progress)
  }

  (100 * progress).ceil_div(100 - drift)
}

// The slack as claims speak of it.
pub spec fn allowed_slack(age: Int, drift: Drift) -> Int {
  opaque

  claim 0 <= result <= max(age, 0)

  if age <= 0 { 0 } else { (age * drift).ceil_div(100) }
}

// Neither end of the allowance ever moves back.
pub proof fn slack_grows_slowly(age: Int, later: Int, drift: Drift) {
  about allowed_slack(age, drift), allowed_slack(later, drift)
  claim if age <= later {
    0 <= allowed_slack(later, drift) - allowed_slack(age, drift) <= later - age
  }
}
