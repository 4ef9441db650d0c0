// Pushes frames to the scale that README.md sets up, and notes what happens at each.

import seascale { Calibration, CatchBox, Frame, Grams, Limits, MissedLoad, Scale, Status }
import ./quay { Stay, frame_of }

// A scale, with what it has shown so far. Each box and miss comes with the frame that reported it.
pub data Trial {
  scale: Scale,
  // The loads that `run_to` puts on.
  stays: List<Stay>,
  // There's one for each frame that has been pushed.
  statuses: List<Status> = [],
  boxes: List<(Int, CatchBox)> = [],
  misses: List<(Int, MissedLoad)> = [],
}

pub fn Trial.new(
  stays: [Stay] = [],
  limits: Limits = Limits {},
  calibration: Calibration = quay.calibration,
) -> Trial {
  Trial { scale: Scale.new(calibration, "COD", limits), stays }
}

// Pushes `frame_at` of each frame's number, from the next one to `last`.
pub fn Trial.push_to(edit self, last: Int, frame_at: fn(Int) -> Frame) {
  for at in @statuses.size..=last {
    if @scale.push(frame_at(at)) is some(box) { @boxes.push((at, box)) }
    if @scale.weigher.missed is some(missed) { @misses.push((at, missed)) }
    @statuses.push(@scale.weigher.status)
    expect @scale.logbook.misses.size == @misses.size
  }
}

// Pushes what the converters read under the trial's stays.
pub fn Trial.run_to(edit self, last: Int) {
  stays = copy @stays
  @push_to(last, at => frame_of(stays, at))
}

pub fn Trial.set_tare_after(edit self, frame: Int, grams: Grams) {
  @run_to(frame)
  @scale.set_tare(grams)
}

// A gap mustn't make a miss, or hide one that the caller has yet to look at.
pub fn Trial.note_gap_after(edit self, frame: Int, lost_frames: Size) {
  @run_to(frame)
  missed = @scale.weigher.missed
  @scale.note_gap(lost_frames)
  expect @scale.weigher.missed == missed
}

// Gives the logbook to a new scale, whose frames start again from 0.
pub fn Trial.restart(self, stays: [Stay]) -> Trial {
  book = @scale.logbook
  scale = Scale.new(quay.calibration, "COD", Limits {}, book.boxes, book.misses)
  expect scale.logbook == book and scale.logbook.totals.keys() == book.totals.keys()
  Trial { scale, stays, misses: @misses }
}

pub fn Trial.box_frames(self) -> List<Int> { @boxes.map(((at, _)) => at) }

pub fn Trial.miss_frames(self) -> List<Int> { @misses.map(((at, _)) => at) }

pub fn Trial.shows(self, status: Status, first: Int, last: Int) -> Bool {
  @statuses[first..last + 1].all(shown => shown == status)
}

pub fn Trial.totals(self) -> List<(Text, Int)> {
  @scale.logbook.totals.map((species, grams) => (species, grams))
}

pub fn cod(grams: Size, uncertainty_grams: Size, tare_grams: Grams = 0) -> CatchBox {
  CatchBox { species: "COD", grams, uncertainty_grams, tare_grams }
}
