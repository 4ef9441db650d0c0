// Runs the scale that README.md sets up, through loads that come and go at given frames.

import seascale { Limits, Scale }
import ./quay { Stay, calibration, frame_of }

// A scale, with the frames that recorded its boxes and noted its misses.
pub data Trial {
  scale: Scale,
  stays: List<Stay>,
  next_frame: Int = 0,
  box_frames: List<Int> = [],
  miss_frames: List<Int> = [],
}

pub fn Trial.new(stays: [Stay]) -> Trial { Trial { scale: Scale.new(calibration, "COD"), stays } }

pub fn Trial.run_to(edit self, last: Int) {
  for at in @next_frame..=last {
    if @scale.push(frame_of(@stays, at)) is not none { @box_frames.push(at) }
    if @scale.weigher.missed is not none { @miss_frames.push(at) }
    expect @scale.logbook.misses.size == @miss_frames.size
  }

  @next_frame = last + 1
}

// Gives the logbook to a new scale, whose frames start again from 0.
pub fn Trial.restart(self, stays: [Stay]) -> Trial {
  book = @scale.logbook
  scale = Scale.new(calibration, "COD", Limits {}, book.boxes, book.misses)
  expect scale.logbook == book and scale.logbook.totals.keys() == book.totals.keys()
  Trial { scale, stays, miss_frames: @miss_frames }
}

pub fn Trial.totals(self) -> List<(Text, Int)> {
  @scale.logbook.totals.map((species, grams) => (species, grams))
}
