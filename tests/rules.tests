// Runs random shelves through random histories. A referee checks the rules in NOTES.md from the
// outside, by watching the simulated hardware.

import random

import ../bays { Bay, Bays }
import ../shelf { DriveId, Shelf }
import ../spinup { Config, Drift, Driver, Event, Learned, Timetable }
import ./hardware { Drive, Hardware, random_drive }

const noise = 30

data Request { bays: List<Bay>, overtakes: Int = 0 }

type Trial {
  rng: random.Rng,
  config: Config,
  shelf: Hardware,
  driver: Driver,
  has_hurries: Bool,
  // These were taken out, and may be put back.
  loose: List<Drive> = [],
  // The rest is the referee's own record.
  waiting: List<Request> = [],
  // A drive is known by a saved profile, or once the driver has taken it from rest to speed.
  known: Bays,
  started_unknown: Bays = Bays.empty(),
  failed: Bays = Bays.empty(),
  // These last started by a profile. The others keep time, so that what's learned can be checked.
  drifting: Bays = Bays.empty(),
  ticks_spinning: [Int; 24] = [0; 24],
  // What each bay held on the last tick.
  seen: List<DriveId?>,
  // The tick until which each drive may be turning, since the driver cut its power.
  coasts_until: Map<DriveId, Int> = Map(),
}

// Some histories begin on a used shelf. The others begin by measuring half the drives.
fn Trial.new(seed: u32, drift_percent: Drift, margin: u32, has_hurries: Bool) -> Trial {
  var rng = random.new(seed)
  config = Config {
    limit: u32(5_000 + rng.below(9_000)),
    margin,
    timeout_ticks: 20,
    rest_ticks: u16(rng.below(3) * rng.below(40)),
    max_overtakes: rng.below(5),
    drift_percent,
  }

  var shelf = Hardware {}
  for bay in 0..24 { shelf.put(bay, random_drive(edit rng)) }
  is_used = rng.chance(0.6)
  if is_used { leave_drives_on(edit shelf, edit rng) }
  saved: List<Learned> = if is_used { saved_profiles(shelf, edit rng) } else { [] }
  known = Bays.whole_shelf()
    .filter(bay => saved.any(entry => entry.bay == bay and shelf.drives[bay]?.id == entry.drive))

  driver = with Shelf = edit shelf { Driver.new(config, saved) }
  seen = shelf.drives.map(drive => drive?.id)
  var trial = Trial { rng, config, shelf, driver, has_hurries, known, seen }
  if not is_used {
    trial.driver.spin_up(Bays.whole_shelf().filter(bay => bay < 12))
    trial.settle()
    trial.driver.spin_down(Bays.whole_shelf())
  } else if trial.rng.chance(0.5) {
    trial.driver.spin_up(Bays.whole_shelf())
  }

  trial
}

// Each is running or partway up. The smallest supply can run eight of them.
fn leave_drives_on(edit shelf: Hardware, edit rng: random.Rng) {
  for _ in 0..rng.below(9) {
    bay = rng.below(24)
    shelf.powered.add(bay)
    shelf.ages[bay] = rng.below(30)
  }
}

// Most drives have their exact profiles. The rest of the entries name a drive that's now in another
// bay, or is gone.
fn saved_profiles(shelf: Hardware, edit rng: random.Rng) -> List<Learned> {
  var saved = List<Learned>()
  for bay in 0..24 {
    present = shelf.drives[if rng.chance(0.8) { bay } else { rng.below(24) }] else continue
    for drive in [present, random_drive(edit rng)] { saved.push(drive.saved_in(bay)) }
  }

  rng.shuffle(edit saved)
  saved
}

// A new driver takes over with the old one's profiles, whatever the shelf is doing.
fn Trial.restart(edit self) {
  @driver = with Shelf = edit @shelf { Driver.new(@config, @driver.learned()) }
  @waiting.clear()
  @failed = Bays.empty()
  @coasts_until.clear()
}

fn Trial.replace(edit self, bay: Bay, drive: Drive?) {
  if @shelf.drives[bay] is some(taken) { @loose.push(taken) }
  @shelf.put(bay, drive)
  @known.remove(bay)
  @failed.remove(bay)
}

// The drive that was last taken out goes into an empty bay, which may be its own.
fn Trial.put_back(edit self) {
  empty = Bays.whole_shelf().iter().filter(bay => @shelf.drives[bay] is none)
  if @rng.choice(empty) is some(bay) { @replace(bay, @loose.pop()) }
}

fn Trial.settle(edit self) {
  for _ in 0..2_000 {
    @step()
    if @driver.is_idle() { return }
  }

  panic("the driver never came to rest")
}

// What a caller does, and the mishaps that the driver can see coming.
fn Trial.act(edit self) {
  bay = @rng.below(24)
  bays = List.filled_by(1 + @rng.below(4), _ => Bay(@rng.below(if bay < 18 { 12 } else { 24 })))
  is_off = not @shelf.powered.has(bay)
  match @rng.below(64) {
    0..=7 => @request(bays)
    8..=19 => {
      is_needed = @waiting.any(request => request.bays.has(bays[0]))
      if is_needed {
        expect @driver.spin_down(Bays.of(bays[..1])) fails _
      } else {
        @driver.spin_down(Bays.of(bays[..1]))
      }
    }
    20 => @driver.spin_up(Bays.of(bays))
    21 => @cancel_oldest()
    22..=29 => {
      @driver.retry(bay)
      @failed.remove(bay)
    }
    30 | 59 => @replace(bay, none)
    31..=45 => if is_off and @shelf.drives[bay] is none { @replace(bay, random_drive(edit @rng)) }
    46..=49 => if is_off and @shelf.drives[bay] is some(drive) {
      stuck_at: Size? = if drive.stuck_at is none { @rng.below(drive.curve.size) } else { none }
      @shelf.put(bay, Drive { ..drive, stuck_at })
    }
    50 => if @rng.chance(0.2) { @restart() }
    51..=54 => if @rng.choice(@waiting) is some(request) { @request(request.bays) }
    55..=57 => if @rng.choice(@waiting) is some(request) { @cancel(Bays.of(request.bays)) }
    58 => @cancel(Bays.of(bays))
    60..=62 => @put_back()
    else => @driver.forget(bays[0])
  }

  if @has_hurries and @rng.chance(0.1) { @hurry() }
}

// The referee keeps no record of this, since its rules are the same for urgent groups.
fn Trial.hurry(edit self) {
  var group = Bays.of([@rng.below(12)])
  if @rng.chance(0.8) and @rng.choice(@waiting) is some(request) { group = Bays.of(request.bays) }
  expect @driver.hurry(group) == @waiting.any(request => Bays.of(request.bays) == group)
}

// The mishaps that it can't see coming, and that may overload the supply.
fn Trial.sabotage(edit self) {
  bay = @rng.below(24)
  @shelf.sensor_error = if @rng.chance(0.02) { none } else { @rng.between(-noise, noise) }
  match @rng.below(100) {
    0 => @replace(bay, random_drive(edit @rng))
    1..=2 => @shelf.other_load = @rng.below(3_000)
    3..=8 => if not @shelf.powered.has(bay) and @shelf.drives[bay] is some(drive) {
      @shelf.put(bay, worn(drive, edit @rng))
    }
    // A drive at speed starts over by itself, and may seize as it does.
    9..=12 => if @shelf.is_up(bay) and @shelf.drives[bay] is some(drive) {
      stuck_at: Size? = if @rng.chance(0.3) { @rng.below(drive.curve.size) } else { none }
      @shelf.put(bay, Drive { ..drive, stuck_at })
    }
    else => {}
  }
}

// A worn drive lingers at one point of its curve, and may be hungrier too.
fn worn(drive: Drive, edit rng: random.Rng) -> Drive {
  extra = u32(900 * rng.below(2))
  var curve = drive.curve.map(amount => amount + extra)
  at = rng.below(curve.size)
  for _ in 0..2 { curve.insert(at, curve[at]) }
  Drive { ..drive, curve }
}

fn Trial.request(edit self, bays: [Bay]) {
  @driver.request(Bays.of(bays))
  @waiting.push(Request { bays })
}

// The newest request goes, so the oldest keeps its place and its count.
fn Trial.cancel(edit self, group: Bays) {
  newest = @waiting.find_last_where(request => Bays.of(request.bays) == group)
  expect @driver.cancel(group) == (newest is not none)
  if newest is some(at) { @waiting.remove(at) }
}

fn Trial.cancel_oldest(edit self) {
  oldest = @waiting.first() else return
  group = Bays.of(oldest.bays)
  for _ in 0..@waiting.count(request => Bays.of(request.bays) == group) { @cancel(group) }
}

fn Trial.answer(edit self, group: Bays) {
  expect @waiting.any(request => Bays.of(request.bays) == group)
  @waiting.retain(request => Bays.of(request.bays) != group)
}

fn Trial.step(edit self) {
  before = @shelf.powered
  @shelf.wander(@drifting, @config.drift_percent, 0.5, edit @rng)
  @shelf.advance()
  events = with Shelf = edit @shelf { @driver.tick() }
  started = events.filter_map(event => if event is :started(bay) { bay } else { none })
  expect @shelf.powered.difference(before) == Bays.of(started)
  for bay in started {
    if @driver.learned().any(entry => entry.bay == bay) {
      @drifting.add(bay)
    } else {
      @drifting.remove(bay)
    }
  }

  @check_answers(events)
  @check_overtakes(started)
  @check_spin_ups(started)
  @check_rests(before.difference(@shelf.powered))
  @check_timetable()
}

fn Trial.check_answers(edit self, events: [Event]) {
  for event in events {
    if event is :failed(bay, _) {
      @failed.add(bay)
    } else if event is :served(group) {
      expect group.iter().all(bay => @shelf.is_up(bay))
      @answer(group)
    } else if event is :refused(group, unusable) {
      expect group.has_any(unusable) and not @shelf.powered.has_any(unusable)
      expect unusable == group.filter(bay => @is_unusable(bay))
      @answer(group)
    }
  }

  // No answer is overdue. A drive that's being measured takes a tick longer than its curve.
  for request in @waiting {
    expect not request.bays.any(bay => @is_unusable(bay))
    expect request.bays.any(
      bay => not @shelf.is_up(bay) or @shelf.drives[bay]?.curve.size == @shelf.ages[bay]
    )
  }

  expect not @shelf.powered.has_any(@failed)
}

fn Trial.is_unusable(self, bay: Bay) -> Bool { @shelf.drives[bay] is none or @failed.has(bay) }

fn Trial.check_overtakes(edit self, started: [Bay]) {
  for at, bay in started {
    for edit request in @waiting {
      if request.bays.has(bay) { break }
      if request.bays.any(own => not @shelf.powered.has(own) or started[at..].has(own)) {
        request.overtakes += 1
      }

      expect request.overtakes <= @config.max_overtakes
    }
  }
}

fn Trial.check_spin_ups(edit self, started: [Bay]) {
  @started_unknown = @started_unknown.union(Bays.of(started).difference(@known))
  spinning = @shelf.powered.filter(bay => not @shelf.is_up(bay))
  for bay in 0..24 {
    @ticks_spinning[bay] = if spinning.has(bay) { @ticks_spinning[bay] + 1 } else { 0 }
    expect @ticks_spinning[bay] <= @config.timeout_ticks
    if not @shelf.powered.has(bay) { continue }
    expect @shelf.drives[bay] is not none
    if not spinning.has(bay) {
      if @started_unknown.has(bay) { @known.add(bay) }
      @started_unknown.remove(bay)
    } else if spinning.count() > 1 {
      expect @known.has(bay)
    }
  }
}

// However it lost its power or its profile, and wherever it has been since, no drive is measured
// while it may be coasting, or is planned to be.
fn Trial.check_rests(edit self, cut: Bays) {
  Timetable { now, rows } = @driver.timetable()
  present = @shelf.drives.map(drive => drive?.id)
  for bay in cut.iter() {
    for drive in [@seen[bay], present[bay]] {
      if drive is some(id) { @coasts_until[id] = now + @config.rest_ticks }
    }
  }

  @seen = present
  has_profile = Bays.of(@driver.learned().map(entry => entry.bay))
  for row in rows {
    if has_profile.has(row.bay) or row.status is not :planned | :spinning_up { continue }
    id = @seen[row.bay] else panic("an empty bay has a row")
    at_rest = @coasts_until.get(id) else continue
    if row.start is some(start) and start >= now { expect start >= at_rest }
  }
}

// Each drive has a row that agrees with the shelf. What's done is in the past, and what's to come
// is in the future.
fn Trial.check_timetable(self) {
  Timetable { now, rows } = @driver.timetable()
  present = Bays.whole_shelf().filter(bay => @shelf.drives[bay] is not none)
  expect rows.map(row => row.bay).sorted() == present.iter().list()
  for row in rows {
    expect @shelf.powered.has(row.bay) == (row.status is :spinning_up | :running)
    expect @failed.has(row.bay) == (row.status is :failed(_))
    expect row.status is not :running or @shelf.is_up(row.bay)
    if row.start is some(start) { expect (start > now) == (row.status is :planned) }
    if row.end is some(end) {
      expect (end > now) == (row.status is :planned | :spinning_up)
    }
  }
}

// If every drive did as it did when it was healthy, no start would have to be undone.
fn Trial.check_new_starts_fit(self) {
  if not @shelf.powered.iter().any(bay => @shelf.ages[bay] == 0) { return }
  var future = copy @shelf
  for edit place in future.drives {
    if edit place is some(drive) { drive.stuck_at = none }
  }

  for _ in 0..=@config.timeout_ticks {
    future.advance()
    expect future.current() <= @config.limit - @config.margin
  }
}

// At rest, a request is only left waiting if the supply is too small for the oldest one.
fn Trial.finish(edit self) {
  @settle()
  while @waiting.first() is some(oldest) {
    spare = Int(@config.limit) - @shelf.current() - 4 * @config.margin
    expect oldest.bays.any(
      bay => not @shelf.is_up(bay)
        and @shelf.drives[bay] is some(drive)
        and max(drive.peak(), @config.unknown_current) > spare
    )
    @cancel_oldest()
    @settle()
  }
}

test "the rules hold, and the supply is never overloaded, as drives stick and are replaced" (
  seed: u32,
  drift: Drift,
  has_outages: Bool,
  has_hurries: Bool,
) {
  var trial = Trial.new(seed, each(0, drift), margin: 0, has_hurries: has_hurries)
  for _ in 0..500 {
    trial.act()
    if has_outages and trial.rng.chance(0.1) {
      trial.shelf.sensor_error = if trial.shelf.sensor_error is none { 0 } else { none }
    }

    trial.step()
    trial.check_new_starts_fit()
  }

  trial.shelf.sensor_error = 0
  trial.finish()
  expect trial.shelf.highest_current <= trial.config.limit
  for entry in trial.driver.learned() {
    drive = trial.shelf.drives[entry.bay] else panic("an empty bay has a profile")
    expect entry.drive == drive.id
    expect entry.profile == drive.exact_profile()
  }
}

fn run_with_sabotage(seed: u32, drift: Drift, has_hurries: Bool) {
  var trial = Trial.new(seed, drift, margin: noise, has_hurries: has_hurries)
  for _ in 0..500 {
    trial.act()
    trial.sabotage()
    trial.step()
  }

  // A load that rose during a measurement leaves a profile too high, until its owner has it
  // forgotten.
  trial.shelf.sensor_error = 0
  trial.settle()
  for bay in 0..24 { trial.driver.forget(bay) }
  trial.finish()
}

test "the other rules hold with a bad sensor, a shifting load, wear, stalls and live swaps" (
  seed: u32,
  drift: Drift,
  has_hurries: Bool,
) {
  run_with_sabotage(seed, each(0, drift), has_hurries)
}
