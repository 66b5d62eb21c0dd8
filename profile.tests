const hump = Profile { samples: [1, 9, 5], running: 2 }

expect List.filled_by(7, age => hump.measured(age)) == [0, 1, 9, 5, 2, 2, 2]
expect hump.reserved(0, 6, 0) == [1, 9, 9, 5, 2, 2]
expect hump.reserved(0, 6, 10) == [9, 9, 9, 9, 5, 2]
expect hump.settled_age(0) == 5 and hump.settled_age(10) == 6 and hump.peak() == 9

test "the spans that share pivots are those that are found one by one" (
  profile: Profile,
  from: u8,
  drift: Drift,
) {
  age = Int(from) % 20
  expect profile.drifted_each(age, 60, drift)
    == List.filled_by(60, at => profile.drifted(age + at, age + at, drift))
}

test "a measurement is what's read above the baseline, until a tick after the drive is at speed" {
  var measurement = Measurement.new(100)
  measurement.record(98, false)  // Noise can put a reading below the baseline.
  measurement.record(190, true)
  measurement.record(180, false)
  measurement.record(150, true)
  expect not measurement.is_finished()
  measurement.record(120, true)
  expect measurement.profile() == Profile { samples: [0, 90, 80, 50], running: 20 }
}

test "a measurement with a gap gives no profile" {
  var measurement = Measurement.new(0)
  measurement.record(none, false)
  for _ in 0..2 { measurement.record(20, true) }
  expect measurement.profile() is none
}

test "a measurement that ends below its baseline gives no profile" {
  var measurement = Measurement.new(100)
  for reading in [u32(150), 90] { measurement.record(reading, true) }
  expect measurement.profile() is none
}
