// Counts how long a converter has been giving the same reading.

import ./limits { FrozenFrames }
import ./units { Counts }

pub type Streak {
  reading: Counts = 0,
  // It stops at `frozen_frames`.
  length: Int = 0,
}

pub fn Streak.new() -> Streak { Streak {} }

// Whether this is the streak that `readings` end with.
pub spec fn Streak.ends(self, readings: [Counts], frozen_frames: Int) -> Bool {
  first = readings.size - @length
  0 <= @length <= min(frozen_frames, readings.size)
    and every at in first..readings.size { readings[at] == @reading }
    and (@length == frozen_frames
      or first == 0
      or (@length > 0 and readings[first - 1] != @reading))
}

// Takes the next reading, and returns whether the converter is frozen at it.
pub fn Streak.push(edit self, reading: Counts, frozen_frames: FrozenFrames) -> Bool {
  if reading != @reading { self = Streak { reading } }
  if @length < frozen_frames { @length += 1 }
  0 < frozen_frames <= @length
}
