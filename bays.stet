// The shelf's bays, and sets of them in one machine word.

pub module

pub const bay_count = 24

pub type Bay = Int where 0 <= it < bay_count

pub type Bays { bits: u32 } where bits < 1 << bay_count

pub Bays is Equal

pub fn Bays.empty() -> Bays {
  claim every bay in 0..bay_count { not result.has(bay) }

  Bays { bits: 0 }
}

pub fn Bays.whole_shelf() -> Bays {
  claim every bay in 0..bay_count { result.has(bay) }

  Bays { bits: (1 << bay_count) - 1 }
}

pub fn Bays.of(bays: [Bay]) -> Bays {
  claim every bay in 0..bay_count { result.has(bay) == bays.has(bay) }

  var set = Bays.empty()
  for bay in bays { set.add(bay) }
  set
}

pub fn Bays.has(self, bay: Bay) -> Bool { ((@bits >> bay) & 1) == 1 }

pub fn Bays.is_empty(self) -> Bool { @bits == 0 }

pub fn Bays.count(self) -> Int { @bits.count_ones() }

pub fn Bays.add(edit self, bay: Bay) {
  claim every other in 0..bay_count {
    @has(other) == (other == bay or (old self).has(other))
  } by bits

  @bits |= u32(1) << bay
}

pub fn Bays.remove(edit self, bay: Bay) { @bits &= ~(u32(1) << bay) }

pub fn Bays.union(self, other: Bays) -> Bays {
  claim every bay in 0..bay_count { result.has(bay) == (@has(bay) or other.has(bay)) } by bits

  Bays { bits: @bits | other.bits }
}

pub fn Bays.intersection(self, other: Bays) -> Bays {
  claim every bay in 0..bay_count { result.has(bay) == (@has(bay) and other.has(bay)) } by bits

  Bays { bits: @bits & other.bits }
}

pub fn Bays.difference(self, other: Bays) -> Bays {
  claim every bay in 0..bay_count { result.has(bay) == (@has(bay) and not other.has(bay)) } by bits

  Bays { bits: @bits & ~other.bits }
}

pub fn Bays.filter(self, keep: fn(Bay) -> Bool) -> Bays {
  claim every bay in 0..bay_count { result.has(bay) == (@has(bay) and keep(bay)) }

  var kept = Bays.empty()
  for bay in @iter() {
    invariant every other in 0..bay_count {
      (@has(other) or not _rest.has_left(other))
        and kept.has(other) == (@has(other) and not _rest.has_left(other) and keep(other))
    }

    if keep(bay) { kept.add(bay) }
  }

  kept
}

pub fn Bays.has_any(self, other: Bays) -> Bool {
  claim result == any bay in 0..bay_count { @has(bay) and other.has(bay) } by bits

  (@bits & other.bits) != 0
}

pub fn Bays.has_all(self, other: Bays) -> Bool {
  claim result == every bay in 0..bay_count { @has(bay) or not other.has(bay) } by bits

  (other.bits & ~@bits) == 0
}

pub type Iter { bits: u32 }

// Visits the bays from the lowest up.
pub fn Bays.iter(self) -> Iter { Iter { bits: @bits } }

pub spec fn Iter.has_left(self, bay: Bay) -> Bool { ((@bits >> bay) & 1) == 1 }

pub Iter is Iterator {
  fn next(edit self) -> Bay? {
    claim every bay in 0..bay_count {
      (old self).has_left(bay) == (@has_left(bay) or result == bay)
        and not (@has_left(bay) and (result is none or result == bay))
    } by bits

    if @bits == 0 { return none }
    bay = @bits.trailing_zeros()
    @bits &= @bits - 1
    bay
  }
}

Bays is Shown {
  fn text(self) -> Text { "{@iter().list()}" }
}
