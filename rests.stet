// How much longer each drive may be coasting. It goes by the drive's id, since a drive keeps
// turning when it's taken out of its bay.

import ./shelf { DriveId }

// Only the rests that aren't over are kept.
pub type Rests { now: Size = 0, ends: Map<DriveId, Int> = Map() }

pub fn Rests.new() -> Rests { Rests {} }

// In ticks.
pub fn Rests.left(self, drive: DriveId) -> Int {
  end = @ends.get(drive) else return 0
  max(end, @now) - @now
}

pub fn Rests.begin(edit self, drive: DriveId, ticks: u16) {
  claim every other: DriveId {
    @left(other) == if other == drive { Int(ticks) } else { (old self).left(other) }
  }

  @ends[drive] = @now + ticks
}

pub fn Rests.pass_tick(edit self) {
  claim every drive: DriveId { @left(drive) == max((old self).left(drive) - 1, 0) }

  @now += 1
  now = @now
  @ends.retain((_, end) => end > now)
}
