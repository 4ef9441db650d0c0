// Rules about whole runs of calls. This file is only here for its proofs.

import ../seascale { Calibration, CatchBox, Frame, Limits, Scale }
import ./ideal

// A new scale goes by the setup that it's given, and starts from the dry platform.
pub fn start(calibration: Calibration, limits: Limits) -> Scale {
  claim if succeeds {
    result.weigher.sensor.calibration == calibration
      and result.weigher.zero.limits == limits
      and result.weigher.zero.level == calibration.platform_grams * 1000
      and result.weigher.zero.age == 0
      and result.weigher.sensor.pushed == []
  }

  Scale.new(calibration, "COD", limits)
}

// All that a caller can do to a scale.
pub type Step = push(Frame) | gap(Size) | zero_by_hand | select(Text)

// How long a step takes on deck, whether or not the driver sees the frames.
pub spec fn Step.periods(self) -> Int {
  match self {
    :push(_) => 1
    :gap(lost_frames) => lost_frames
    :zero_by_hand | :select(_) => 0
  }
}

pub fn take_step(edit scale: Scale, step: Step) {
  spec frames = old scale.weigher.sensor.frames()
  spec calibration = old scale.weigher.sensor.calibration

  // The sensor's frames are just those that were pushed since the last saturation, freeze or gap.
  claim scale.weigher.sensor.frames() == match step {
    :push(frame) => if calibration.is_saturated(frame) or scale.weigher.sensor.is_frozen() {
      []
    } else {
      frames + [frame]
    }
    :gap(_) => []
    :zero_by_hand | :select(_) => frames
  }

  // A freeze is judged from every frame that's pushed. No other step adds to those or forgets any.
  spec pushed = old scale.weigher.sensor.pushed

  claim scale.weigher.sensor.pushed == if step is :push(frame) { pushed + [frame] } else { pushed }

  // The zero's age is the time that's left for water to have come in. A rise uses it up.
  spec before = old scale.weigher.zero
  spec nanograms_per_frame = calibration.period_us * before.limits.water_milligrams_per_second

  claim if step is not :zero_by_hand {
    (scale.weigher.zero.level - before.level) * 1_000_000
      <= (before.age + step.periods() - scale.weigher.zero.age) * nanograms_per_frame
  }

  // No time goes uncounted while the platform is out of sight, so nor does the water that it
  // brings.
  claim if step is not :zero_by_hand and scale.weigher.status is not :empty {
    scale.weigher.zero.age == min(before.age + step.periods(), Int.max_value())
  }

  // Only a frame can add a box, or change whether one would count.
  claim if step is not :push(_) {
    scale.logbook.boxes == old scale.logbook.boxes
      and scale.weigher.is_ready == old scale.weigher.is_ready
  }

  match step {
    :push(frame) => _ = scale.push(frame)
    :gap(lost_frames) => scale.note_gap(lost_frames)
    :zero_by_hand => scale.zero_by_hand() catch _ {}
    :select(species) => scale.species = species
  }
}

// Until the platform is seen empty, at most one box is recorded, and none if one already was.
pub fn run_until_empty(edit scale: Scale, steps: [Step]) {
  spec allowed = old scale.logbook.boxes.size + Int(old scale.weigher.is_ready)

  claim scale.logbook.boxes.size <= allowed

  for step in steps {
    invariant scale.logbook.boxes.size + Int(scale.weigher.is_ready) <= allowed

    take_step(edit scale, step)
    if scale.weigher.status is :empty { return }
  }
}

// Nothing is recorded at a saturated frame, or until a whole new window has followed it.
pub fn run_after_saturation(edit scale: Scale, frame: Frame, steps: [Step]) {
  require scale.weigher.sensor.calibration.is_saturated(frame)
  require steps.size < scale.weigher.zero.limits.window_size

  claim scale.logbook.boxes == old scale.logbook.boxes

  _ = scale.push(frame)
  for at, step in steps {
    invariant scale.weigher.window.fresh <= at

    take_step(edit scale, step)
  }
}

// So too at a frozen frame. And all that time, whether a box would count stays as it was.
pub fn run_after_freeze(edit scale: Scale, frame: Frame, steps: [Step]) {
  spec pushed = old scale.weigher.sensor.pushed
  spec limits = old scale.weigher.zero.limits
  spec was_ready = old scale.weigher.is_ready

  proved require ideal.is_frozen_at(pushed + [frame], pushed.size, limits.frozen_frames)
  require steps.size < scale.weigher.zero.limits.window_size

  claim scale.logbook.boxes == old scale.logbook.boxes and scale.weigher.is_ready == was_ready

  _ = scale.push(frame)
  for at, step in steps {
    invariant scale.weigher.window.fresh <= at and scale.weigher.is_ready == was_ready

    take_step(edit scale, step)
  }
}

// Whenever the platform has settled, its mean is that of the masses of the latest frames. Weights
// and zeros are only taken from such a mean, so no saturated or frozen reading gets into either,
// nor any reading from before a saturation, a freeze or a gap.
pub proof fn settles_on_clean_frames(scale: Scale) {
  require scale.weigher.has_settled()

  spec calibration = scale.weigher.sensor.calibration
  spec frames = scale.weigher.sensor.frames()
  spec pushed = scale.weigher.sensor.pushed
  spec size = scale.weigher.zero.limits.window_size
  spec masses =
    range_list(frames.size - size, frames.size).map(at => ideal.mass_at(calibration, frames, at))

  claim every frame in frames { not calibration.is_saturated(frame) }
  claim frames.size <= pushed.size and frames == pushed[pushed.size - frames.size..]
  claim every at in pushed.size - frames.size..pushed.size {
    not ideal.is_frozen_at(pushed, at, scale.weigher.zero.limits.frozen_frames)
  }

  claim frames.size >= ideal.warm_up(calibration) + size
  claim scale.weigher.window.mean() == masses.sum() / size

  prove scale.weigher.window.oldest_first() == masses
}

// Without the button, the zero rises no faster than water comes, however often it's set. So a light
// load isn't zeroed away before that much water could have built up.
pub fn run_without_button(edit scale: Scale, steps: [Step]) {
  require not steps.has(:zero_by_hand)

  spec before = old scale.weigher.zero
  spec nanograms_per_frame =
    old scale.weigher.sensor.calibration.period_us * before.limits.water_milligrams_per_second

  claim (scale.weigher.zero.level - before.level) * 1_000_000
    <= (before.age + steps.sum(step => step.periods())) * nanograms_per_frame

  for at, step in steps {
    invariant (scale.weigher.zero.level - before.level) * 1_000_000
      <= (before.age + steps[..at].sum(each => each.periods()) - scale.weigher.zero.age)
        * nanograms_per_frame

    take_step(edit scale, step)
  }
}

// Water can't put a box out by more than its uncertainty, however far the zero has lagged behind.
// That's for any lag that was seen since the zero was set, and any water that could have come too.
pub fn weigh_with_water(edit scale: Scale, frame: Frame, lag: Int, water: Size) -> CatchBox? {
  claim if result is some(box) {
    weigher = scale.weigher
    truth = weigher.window.mean() - weigher.zero.level - lag - water
    most = min(weigher.water_in(weigher.zero.age), weigher.zero.limits.max_water_grams * 1000)
    if lag.abs() <= weigher.zero.unfollowed and water <= most {
      (box.grams * 1000 - truth).abs() <= box.uncertainty_grams * 1000
    }
  }

  scale.push(frame)
}
