// The shelf's bays, and sets of them in one machine word.

pub module

pub const bay_count = 24

pub type Bay = Int where 0 <= it < bay_count

pub type Bays { bits: u32 } where bits < 1 << bay_count

pub Bays is Equal

pub fn Bays.empty() -> Bays { Bays { bits: 0 } }

pub fn Bays.whole_shelf() -> Bays { Bays { bits: (1 << bay_count) - 1 } }

pub fn Bays.of(bays: [Bay]) -> Bays {
  var set = Bays.empty()
  for bay in bays { set.add(bay) }
  set
}

pub fn Bays.has(self, bay: Bay) -> Bool { ((@bits >> bay) & 1) == 1 }

pub fn Bays.is_empty(self) -> Bool { @bits == 0 }

pub fn Bays.count(self) -> Int { @bits.count_ones() }

pub fn Bays.add(edit self, bay: Bay) { @bits |= u32(1) << bay }

pub fn Bays.remove(edit self, bay: Bay) { @bits &= ~(u32(1) << bay) }

pub fn Bays.union(self, other: Bays) -> Bays { Bays { bits: @bits | other.bits } }

pub fn Bays.intersection(self, other: Bays) -> Bays { Bays { bits: @bits & other.bits } }

pub fn Bays.difference(self, other: Bays) -> Bays { Bays { bits: @bits & ~other.bits } }

pub fn Bays.filter(self, keep: fn(Bay) -> Bool) -> Bays {
  var kept = Bays.empty()
  for bay in @iter() {
    if keep(bay) { kept.add(bay) }
  }

  kept
}

pub fn Bays.has_any(self, other: Bays) -> Bool {
  claim result == any bay in 0..bay_count { @has(bay) and other.has(bay) } by bits

  (@bits & other.bits) != 0
}

pub fn Bays.has_all(self, other: Bays) -> Bool {
  claim result == every bay in 0..bay_count { @has(bay) or not other.has(bay) } by bits

  (other.bits & ~@bits) == 0
}

pub type Iter { bits: u32 }

// Visits the bays from the lowest up.
pub fn Bays.iter(self) -> Iter { Iter { bits: @bits } }

pub Iter is Iterator {
  fn next(edit self) -> Bay? {
    if @bits == 0 { return none }
    bay = @bits.trailing_zeros()
    @bits &= @bits - 1
    bay
  }
}

Bays is Shown {
  fn text(self) -> Text { "{@iter().list()}" }
}
