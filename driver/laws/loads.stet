// Each load that the scale notices is one box or one miss, and never both.

import ../../seascale { MissReason, Scale }
import ./steps { Step, step_follows_load }

// What a caller could have seen at any time while a load was on.
pub data Seen { was_not_ready: Bool = false, was_interrupted: Bool = false }

pub spec fn Seen.reason(self) -> MissReason {
  if @was_not_ready { :not_ready } else if @was_interrupted { :interrupted } else { :unsettled }
}

// This takes the scale as it is after the step.
fn Seen.note(edit self, step: Step, scale: Scale) {
  if step.leaves_not_ready(scale) { @was_not_ready = true }
  if step.interrupts(scale) { @was_interrupted = true }
}

// Whether a new load is on, and is either the one box after the first `boxes`, or would be a miss
// for the first reason that held.
spec fn accounts_for_load(scale: Scale, boxes: Int, seen: Seen) -> Bool {
  match scale.weigher.watch.load {
    :off => false
    :recorded => scale.logbook.boxes.size == boxes + 1 and not scale.weigher.is_ready
    :unrecorded(load) => scale.logbook.boxes.size == boxes and load.reason == seen.reason()
  }
}

// Takes steps from `waiting` until a new load comes on, and then from `loaded` until it goes off.
// Returns none unless both happen.
pub fn run_one_load(edit scale: Scale, waiting: [Step], loaded: [Step]) -> Seen? {
  proved require not scale.weigher.has_load()

  spec boxes = old scale.logbook.boxes.size
  spec misses = old scale.logbook.misses.size

  claim scale.logbook.boxes.size >= boxes and scale.logbook.misses.size >= misses
  claim if result is not none {
    scale.logbook.boxes.size + scale.logbook.misses.size == boxes + misses + 1
  }

  // A miss has the first reason that held.
  claim if result is some(seen) and scale.logbook.misses.size > misses {
    scale.logbook.misses[misses].reason == seen.reason()
  }

  earlier_boxes = scale.logbook.boxes.size
  seen = try run_until_new_load(edit scale, waiting)
  run_until_off(edit scale, earlier_boxes, seen, loaded)
}

// Takes steps until a load comes on. Nothing is written down before that. It returns none if the
// steps run out first, or if the load isn't new, which only a box that was hidden can explain.
fn run_until_new_load(edit scale: Scale, steps: [Step]) -> Seen? {
  proved require not scale.weigher.has_load()

  spec boxes = old scale.logbook.boxes.size
  spec had_hidden_box = old scale.weigher.watch.hidden.passed_for_lifted is not none

  claim scale.logbook.misses.size == old scale.logbook.misses.size
  claim if result is some(seen) {
    accounts_for_load(scale, boxes, seen)
  } else {
    scale.logbook.boxes.size == boxes
      and (not scale.weigher.has_load()
        or (had_hidden_box and scale.weigher.watch.load is :recorded))
  }

  earlier_boxes = scale.logbook.boxes.size
  for step in steps {
    invariant not scale.weigher.has_load() and scale.logbook.boxes.size == boxes
    invariant scale.logbook.misses.size == old scale.logbook.misses.size
    invariant had_hidden_box or scale.weigher.watch.hidden.passed_for_lifted is none

    step_follows_load(edit scale, step)
    if scale.weigher.watch.load is :off { continue }
    if scale.weigher.watch.load is :recorded and scale.logbook.boxes.size == earlier_boxes {
      return none
    }

    var seen = Seen {}
    seen.note(step, scale)
    return seen
  }

  none
}

// Takes steps until a new load goes off, and returns none if they run out first. There were `boxes`
// before it came on.
fn run_until_off(edit scale: Scale, boxes: Size, so_far: Seen, steps: [Step]) -> Seen? {
  proved require accounts_for_load(scale, boxes, so_far)

  spec misses = old scale.logbook.misses.size

  claim scale.logbook.boxes.size >= boxes and scale.logbook.misses.size >= misses
  claim scale.logbook.boxes.size + scale.logbook.misses.size
    == boxes + misses + Int(result is not none or scale.weigher.watch.load is :recorded)
  claim if result is some(seen) and scale.logbook.misses.size > misses {
    scale.logbook.misses[misses].reason == seen.reason()
  }

  var seen = so_far
  for step in steps {
    invariant accounts_for_load(scale, boxes, seen) and scale.logbook.misses.size == misses

    step_follows_load(edit scale, step)
    if scale.weigher.watch.load is :off { return seen }
    seen.note(step, scale)
  }

  none
}
