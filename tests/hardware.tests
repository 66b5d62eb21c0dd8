// A shelf for the random histories. Unlike the simulator's, its drives can follow any curve.

import random

import ../bays { Bay, Bays }
import ../shelf { DriveId, Milliamps, Shelf }
import ../spinup { Learned, Profile }

// It draws each amount in `curve` for a tick, and is at speed on the last of those. A drive that's
// stuck gets no further along the curve than `stuck_at`, and never reaches speed.
pub data Drive { id: DriveId, curve: List<Milliamps>, running: Milliamps, stuck_at: Size? = none }

pub fn Drive.draw(self, age: Size) -> Int {
  if age == 0 { return 0 }
  @curve.get(min(age - 1, @stuck_at else age)) else @running
}

pub fn Drive.peak(self) -> Milliamps { max(@curve.max() else @running, @running) }

pub fn Drive.exact_profile(self) -> Profile { Profile { samples: @curve, running: @running } }

// What a driver would have saved if it had measured this drive in that bay.
pub fn Drive.saved_in(self, bay: Bay) -> Learned {
  Learned { bay, drive: @id, profile: @exact_profile() }
}

type Shape = hump | inrush | late_peak | two_peaks | jagged | below_running

// It takes up to 20 ticks, and draws less than 3,000 mA.
pub fn random_drive(edit rng: random.Rng) -> Drive {
  (peak, running, ticks) = (800 + rng.below(2_200), 200 + rng.below(300), 1 + rng.below(20))
  (rise, fall) = (rng.below(ticks), 1 + rng.below(ticks))
  shape = Shape.all[rng.below(Shape.all.size)]
  curve = List.filled_by(ticks, at => u32(match shape {
    :hump if at < rise => 150
    :hump => min(peak, running + (peak - running) * (ticks - 1 - at) / fall)
    :inrush => running + (peak - running) / (at + 1)
    :late_peak => peak * (at + 1) / ticks
    :two_peaks => if at == rise or at == fall - 1 { peak } else { 150 }
    :jagged => rng.below(peak)
    :below_running => rng.below(running)
  }))

  Drive { id: rng.next(), curve, running: u32(running) }
}

// The least current, above the other load, that can start these drives one after another.
pub fn least_current(drives: [Drive]) -> Int {
  running = drives.sum(drive => Int(drive.running))
  by_last_drive = List.filled_by(drives.size, last => {
    var rest = copy drives
    drive = rest.remove(last)
    max(least_current(rest), running - drive.running + drive.peak())
  })

  by_last_drive.min() else 0
}

pub data Hardware {
  drives: List<Drive?> = List.filled(24, none),
  powered: Bays = Bays.empty(),
  // How far along its curve each drive is, how far ahead of its time with power that is, and how
  // far the next tick takes it.
  ages: [Size; 24] = [0; 24],
  leads: [Int; 24] = [0; 24],
  steps: [Size; 24] = [1; 24],
  other_load: Int = 500,
  // This is none while the sensor is down.
  sensor_error: Int? = 0,
  highest_current: Int = 0,
}

pub fn Hardware.put(edit self, bay: Bay, take drive: Drive?) {
  @drives[bay] = drive
  @ages[bay] = 0
  @leads[bay] = 0
}

// On the next tick, each of these drives hurries or dawdles within the allowance, mostly as much as
// it can. `haste` is the chance that it hurries.
pub fn Hardware.wander(
  edit self,
  bays: Bays,
  drift_percent: Int,
  haste: F64,
  edit rng: random.Rng,
) {
  for bay in bays.intersection(@powered).iter() {
    if @is_up(bay) { continue }
    slack = ((@ages[bay] - @leads[bay] + 1) * drift_percent).ceil_div(100)
    (least, most) = (max(1 - slack - @leads[bay], 0), 1 + slack - @leads[bay])
    @steps[bay] = if rng.chance(0.2) {
      least + rng.below(most - least + 1)
    } else if rng.chance(haste) {
      most
    } else {
      least
    }
  }
}

pub fn Hardware.advance(edit self) {
  for bay in @powered.iter() {
    @ages[bay] += @steps[bay]
    @leads[bay] += @steps[bay] - 1
  }

  @steps = [1; 24]
  @highest_current = max(@highest_current, @current())
}

pub fn Hardware.current(self) -> Int {
  var total = @other_load
  for bay in @powered.iter() {
    if @drives[bay] is some(drive) { total += drive.draw(@ages[bay]) }
  }

  total
}

pub fn Hardware.is_up(self, bay: Bay) -> Bool {
  @drives[bay] is some(drive) and drive.stuck_at is none and @ages[bay] >= drive.curve.size
}

pub Hardware is Shelf {
  fn drive_in(self, bay: Bay) -> DriveId? { @drives[bay]?.id }

  fn is_at_speed(self, bay: Bay) -> Bool { @is_up(bay) }

  fn read_current(self) -> Milliamps? { u32(max(@current() + try @sensor_error, 0)) }

  fn power_on(edit self, bay: Bay) { @powered.add(bay) }

  fn power_off(edit self, bay: Bay) {
    @powered.remove(bay)
    @ages[bay] = 0
    @leads[bay] = 0
  }
}
