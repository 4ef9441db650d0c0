// A driver for a scale that weighs boxes of fish on a moving boat.

pub module

must only panic explicitly

import ./driver/hardware
import ./driver/limits
import ./driver/units
import ./driver/watch
import ./driver/weigher
import ./driver/window
import ./driver/zero
import ./logbook

pub type Frame = hardware.Frame
pub type Channel = hardware.Channel
pub type Calibration = hardware.Calibration
pub type Limits = limits.Limits
pub type SetupError = hardware.SetupError
pub type Weigher = weigher.Weigher
pub type Weighing = weigher.Weighing
pub type MissedLoad = watch.MissedLoad
pub type MissReason = watch.MissReason
pub type Status = weigher.Status
pub type ZeroError = zero.ZeroError
pub type Logbook = logbook.Logbook
pub type CatchBox = logbook.CatchBox
pub type Miss = logbook.Miss
pub type CorrectionError = logbook.CorrectionError

// The ranges of the numbers that are passed in and out.
pub type Counts = units.Counts
pub type FrozenFrames = limits.FrozenFrames
pub type Grams = units.Grams
pub type LoadFrames = limits.LoadFrames
pub type Microseconds = units.Microseconds
pub type Period = hardware.Period
pub type Rise = hardware.Rise
pub type WindowSize = window.WindowSize

// A weigher that writes each box and miss in a logbook. It's unique, as a copy would record boxes
// twice.
pub unique type Scale {
  // What the next box to settle is recorded as, and the next miss is noted as.
  pub species: Text,
  pub readonly weigher: Weigher,
  pub readonly logbook: Logbook,
}

// `saved` and `saved_misses` are the logbook's boxes and misses from before a restart, if any.
pub fn Scale.new(
  calibration: Calibration,
  take species: Text,
  limits: Limits = Limits {},
  saved: [CatchBox] = [],
  saved_misses: [Miss] = [],
) -> Scale fails SetupError {
  claim succeeds == weigher.is_usable(calibration, limits)
  claim if succeeds {
    result.logbook.boxes == saved and result.species == old species and not result.weigher.is_ready
  }

  claim if succeeds {
    result.logbook.misses == saved_misses and result.weigher.tare_grams == 0
  }

  Scale {
    species,
    weigher: Weigher.new(calibration, limits),
    logbook: Logbook.new(saved, saved_misses),
  }
}

// Takes the next frame. If a box has just settled, records it and returns it. If a load has just
// gone off unrecorded, notes a miss, and `weigher.missed` says so until the next frame.
pub fn Scale.push(edit self, frame: Frame) -> CatchBox? {
  claim @logbook.boxes
    == if result is some(box) { old @logbook.boxes + [box] } else { old @logbook.boxes }
  claim (result is not none) == (old @weigher.is_ready and @weigher.has_settled_box())
  claim @species == old @species
  claim if result is some(box) {
    box.species == old @species
      and not box.is_void
      and box.changed_from is none
      and box.tare_grams == old @weigher.tare_grams
      and @weigher.is_nearest_gram(box.grams)
      and @weigher.is_uncertainty(box.uncertainty_grams)
  }

  // A miss is listed as the weigher reports it, and is open.
  claim @logbook.misses
    == if @weigher.missed is some(MissedLoad { reason, grams }) {
      old @logbook.misses + [Miss { species: old @species, reason, grams, is_closed: false }]
    } else {
      old @logbook.misses
    }

  weighing = @weigher.push(frame)
  if @weigher.missed is some(missed) {
    @logbook.note(Miss { species: @species, reason: missed.reason, grams: missed.grams })
  }

  Weighing { grams, uncertainty_grams, tare_grams } = try weighing
  box = CatchBox { species: @species, grams, uncertainty_grams, tare_grams }
  @logbook.add(box)
  box
}

// Call this when frames were lost, since the streams can't be aligned across a gap, and water may
// have come during it. If you don't know how many, give the most that it could have been.
pub fn Scale.note_gap(edit self, lost_frames: Size) { @weigher.note_gap(lost_frames) }

// Sets the weight that's taken off each box, from the next frame. `weigher.tare_grams` holds it.
pub fn Scale.set_tare(edit self, grams: Grams) {
  claim @weigher.tare_grams == grams
  claim identical(@logbook, old @logbook) and @species == old @species

  @weigher.set_tare(grams)
}

// The zero button, for water that came too suddenly to be tracked. It can't zero a box away.
pub fn Scale.zero_by_hand(edit self) fails ZeroError { @weigher.zero_by_hand() }

// Takes a box out of its total for good. It stays listed.
pub fn Scale.void_box(edit self, number: Int) fails CorrectionError {
  spec before = old @logbook

  claim identical(@weigher, old @weigher) and @species == old @species
  claim if before.box_refusal(number) is some(error) {
    fails error and identical(@logbook, before)
  } else {
    succeeds and @logbook.has_replaced(before, number, CatchBox {
      ..before.boxes[number - 1],
      is_void: true,
    })
  }

  @logbook.void_box(number)
}

// Moves a box to another species' total.
pub fn Scale.change_species(edit self, number: Int, species: Str) fails CorrectionError {
  spec before = old @logbook

  claim identical(@weigher, old @weigher) and @species == old @species
  claim if before.box_refusal(number) is some(error) {
    fails error and identical(@logbook, before)
  } else if before.boxes[number - 1].species == species {
    succeeds and identical(@logbook, before)
  } else {
    box = before.boxes[number - 1]
    changed = CatchBox { ..box, species, changed_from: box.changed_from else box.species }
    succeeds and @logbook.has_replaced(before, number, changed)
  }

  @logbook.change_species(number, species)
}

// Marks a miss as dealt with. It stays listed.
pub fn Scale.close_miss(edit self, number: Int) fails CorrectionError {
  spec misses = old @logbook.misses

  claim identical(@weigher, old @weigher) and @species == old @species
  claim @logbook.boxes == old @logbook.boxes and @logbook.misses.size == misses.size
  claim if number < 1 or number > misses.size {
    fails :unknown_number and identical(@logbook, old @logbook)
  } else if misses[number - 1].is_closed {
    fails :closed_miss and identical(@logbook, old @logbook)
  } else {
    succeeds and every at, miss in misses {
      @logbook.misses[at] == Miss { ..miss, is_closed: miss.is_closed or at + 1 == number }
    }
  }

  @logbook.close_miss(number)
}
