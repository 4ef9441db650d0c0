// Rules about whole runs of calls. This file is only here for its proofs.

import ../seascale { Frame, Scale }

// All that a caller can do to a scale.
pub type Step = push(Frame) | gap | zero_by_hand | select(Text)

fn take_step(edit scale: Scale, step: Step) {
  match step {
    :push(frame) => _ = scale.push(frame)
    :gap => scale.note_gap()
    :zero_by_hand => scale.zero_by_hand() catch _ {}
    :select(species) => scale.species = species
  }
}

// Until the platform is seen empty, at most one box is recorded, and none if one already was.
pub fn run_until_empty(edit scale: Scale, steps: [Step]) {
  spec allowed = old scale.logbook.boxes.size + Int(old scale.weigher.is_ready)

  claim scale.logbook.boxes.size <= allowed

  for step in steps {
    invariant scale.logbook.boxes.size + Int(scale.weigher.is_ready) <= allowed

    take_step(edit scale, step)
    if scale.weigher.status is :empty { return }
  }
}

// Nothing is recorded at a saturated frame, or until a whole new window has followed it.
pub fn run_after_saturation(edit scale: Scale, frame: Frame, steps: [Step]) {
  require scale.weigher.sensor.calibration.is_saturated(frame)
  require steps.size < scale.weigher.zero.limits.window_size

  claim scale.logbook.boxes == old scale.logbook.boxes

  _ = scale.push(frame)
  for at, step in steps {
    invariant scale.weigher.window.fresh <= at

    take_step(edit scale, step)
  }
}
