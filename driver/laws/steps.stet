// One call that a scale's user makes, and a law for each thing that it may change. Each law just
// takes the step, so a run can take its steps through the one whose claims it needs.

import ../../seascale { Frame, Grams, Logbook, Scale }

// All that a caller can do to a scale.
pub type Step =
  | push(Frame)
  | gap(Size)
  | zero_by_hand
  | select(Text)
  | correct(Correction)
  | set_tare(Grams)

pub type Correction = void(Int) | change_species(Int, Text) | close(Int)

// How long a step takes on deck, whether or not the driver sees the frames.
pub spec fn Step.periods(self) -> Int {
  match self {
    :push(_) => 1
    :gap(lost_frames) => lost_frames
    :zero_by_hand | :select(_) | :correct(_) | :set_tare(_) => 0
  }
}

// These two take the scale as it is after the step.
pub fn Step.leaves_not_ready(self, scale: Scale) -> Bool {
  self is :push(_) and not scale.weigher.is_ready
}

pub fn Step.interrupts(self, scale: Scale) -> Bool {
  self is :gap(_)
    or (self is :push(_) and scale.weigher.status is :saturated | :frozen | :unreadable)
}

// Whether no box has been added, and none has changed unless one of the steps was a correction.
pub spec fn keeps_boxes(after: Logbook, before: Logbook, steps: [Step]) -> Bool {
  after.boxes.size == before.boxes.size
    and (after.boxes == before.boxes or steps.any(step => step is :correct(_)))
}

pub fn take_step(edit scale: Scale, step: Step) {
  match step {
    :push(frame) => _ = scale.push(frame)
    :gap(lost_frames) => scale.note_gap(lost_frames)
    :zero_by_hand => scale.zero_by_hand() catch _ {}
    :select(species) => scale.species = species
    :set_tare(grams) => scale.set_tare(grams)
    :correct(:void(number)) => scale.void_box(number) catch _ {}
    :correct(:change_species(number, species)) => scale.change_species(number, species) catch _ {}
    :correct(:close(number)) => scale.close_miss(number) catch _ {}
  }
}

// The sensor's frames are just those that were pushed since the last saturation, freeze or gap. A
// freeze is judged from every frame that's pushed, and no other step adds to those or forgets any.
pub fn step_keeps_frames(edit scale: Scale, step: Step) {
  spec before = old scale.weigher.sensor

  claim scale.weigher.sensor.frames() == match step {
    :push(frame) => if before.calibration.is_saturated(frame) or scale.weigher.sensor.is_frozen() {
      []
    } else {
      before.frames() + [frame]
    }
    :gap(_) => []
    :zero_by_hand | :select(_) | :correct(_) | :set_tare(_) => before.frames()
  }

  claim scale.weigher.sensor.pushed
    == if step is :push(frame) { before.pushed + [frame] } else { before.pushed }

  take_step(edit scale, step)
}

// The zero's age is the time that's left for water to have come in. A rise uses it up.
pub fn step_counts_time(edit scale: Scale, step: Step) {
  spec before = old scale.weigher.zero
  spec nanograms_per_frame =
    old scale.weigher.sensor.calibration.period_us * before.limits.water_milligrams_per_second

  claim if step is not :zero_by_hand {
    (scale.weigher.zero.level - before.level) * 1_000_000
      <= (before.age + step.periods() - scale.weigher.zero.age) * nanograms_per_frame
  }

  // No time goes uncounted while the platform is out of sight, so nor does the water that it
  // brings.
  claim if step is not :zero_by_hand and scale.weigher.status is not :empty {
    scale.weigher.zero.age == min(before.age + step.periods(), Int.max_value())
  }

  take_step(edit scale, step)

  // Either the zero just gets older, or it's set and rises by at most the water of all its age.
  spec after = scale.weigher.zero
  spec age = min(before.age + step.periods(), Int.max_value())
  prove if step is not :zero_by_hand {
    (after.level == before.level and after.age == age)
      or (after.age == 0 and after.level - before.level <= scale.weigher.water_in(age))
  }

  prove scale.weigher.water_in(age) * 1_000_000 <= age * nanograms_per_frame
}

// Only a frame can add a box, or change whether one would count, but a lower tare may stop one.
pub fn step_weighs_only_frames(edit scale: Scale, step: Step) {
  claim if step is not :push(_) {
    keeps_boxes(scale.logbook, old scale.logbook, [step])
      and (scale.weigher.is_ready == old scale.weigher.is_ready
        or (scale.weigher.tare_grams < old scale.weigher.tare_grams and not scale.weigher.is_ready))
  }

  claim if step is :correct(_) { identical(scale.weigher, old scale.weigher) }

  take_step(edit scale, step)
}

// The tare stays as it was last set, and setting it leaves the logbook alone.
pub fn step_keeps_tare(edit scale: Scale, step: Step) {
  claim scale.weigher.tare_grams
    == if step is :set_tare(grams) { grams } else { old scale.weigher.tare_grams }
  claim if step is :set_tare(_) { identical(scale.logbook, old scale.logbook) }

  take_step(edit scale, step)
}

// A recorded load stays so until it goes off. Any other becomes a box, or goes off as a miss,
// unless what comes on is a recorded load that was hidden.
pub fn step_follows_load(edit scale: Scale, step: Step) {
  spec was = old scale.weigher.watch
  spec boxes = old scale.logbook.boxes.size
  spec misses = old scale.logbook.misses

  claim if was.load is :recorded and not old scale.weigher.is_ready {
    scale.logbook.boxes.size == boxes
      and (scale.weigher.watch.load is :off
        or (scale.weigher.watch.load is :recorded and not scale.weigher.is_ready))
  }

  claim if was.load is not :recorded {
    if scale.weigher.watch.load is :recorded {
      (scale.logbook.boxes.size == boxes + 1 and not scale.weigher.is_ready)
        or (scale.logbook.boxes.size == boxes
          and was.load is :off
          and scale.weigher.shows_hidden_box(was.hidden.passed_for_lifted))
    } else {
      scale.logbook.boxes.size == boxes
    }
  }

  claim if was.pending() is some(load) and not scale.weigher.has_load() {
    scale.logbook.misses.size == misses.size + 1
      and scale.logbook.misses[misses.size].reason == load.reason
  } else {
    scale.logbook.misses.size == misses.size
  }

  // A reason only gives way to one that comes before it.
  claim if scale.weigher.watch.pending() is some(load) {
    reason = was.pending()?.reason
    load.reason
      == if reason == :not_ready or step.leaves_not_ready(scale) {
        :not_ready
      } else if reason == :interrupted or step.interrupts(scale) {
        :interrupted
      } else {
        :unsettled
      }
  }

  take_step(edit scale, step)
}
