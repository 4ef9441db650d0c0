// Whatever is done to the tare, a recorded box that lies still is neither a second box nor a miss.
// To lie still is to stay in a band that starts at `lowest`, and is as wide as the empty margin.
// Boxes are judged by settled windows, so only those have to be in the band to rule out a second
// box. Loads are judged by single frames, so each of those has to be in it too to rule out a miss.

import ../../seascale { Calibration, Frame, Limits, Scale }
import ../units { Milligrams }
import ./steps { Step, step_follows_load, take_step }

pub fn has_settled_outside_band(scale: Scale, lowest: Milligrams) -> Bool {
  limits = scale.weigher.limits
  scale.weigher.window.is_steady(limits.steady_grams)
    and not (lowest <= scale.weigher.window.mean() <= lowest + limits.empty_grams * 1000)
}

// Whether the latest frame's own mass is outside the band, or the platform has settled outside it.
// A frame with no mass, such as a saturated one, shows no movement.
pub fn shows_any_mass_outside_band(scale: Scale, lowest: Milligrams) -> Bool {
  highest = lowest + scale.weigher.limits.empty_grams * 1000
  has_settled_outside_band(scale, lowest)
    or (scale.weigher.window.latest() is some(mass) and not (lowest <= mass <= highest))
}

// Returns whether `frame` recorded a box, which then lay still.
pub fn no_second_box_after_recording(
  edit scale: Scale,
  frame: Frame,
  lowest: Milligrams,
  steps: [Step],
) -> Bool {
  claim if result { scale.logbook.boxes.size == old scale.logbook.boxes.size + 1 }

  if scale.push(frame) is none or has_settled_outside_band(scale, lowest) { return false }
  no_second_box_while_still(edit scale, lowest, steps)
}

// Returns the new scale, if the box that was on from before the restart lay still.
pub fn no_second_box_after_restart(
  calibration: Calibration,
  limits: Limits,
  lowest: Milligrams,
  steps: [Step],
) -> Scale? {
  require lowest >= (calibration.platform_grams - limits.empty_grams + limits.min_box_grams) * 1000

  claim if succeeds and result is some(scale) { scale.logbook.boxes.size == 0 }

  var scale = Scale.new(calibration, "COD", limits)
  if no_second_box_while_still(edit scale, lowest, steps) { scale } else { none }
}

// Whether the scale knows that a mass of `lowest` or more may be a recorded box.
spec fn prevents_second_box(scale: Scale, lowest: Int) -> Bool {
  zero = scale.weigher.zero
  limits = scale.weigher.limits
  leftover = scale.weigher.leftover
  leftover.tare_grams is some(tare)
    and lowest > zero.level + (tare + limits.empty_grams) * 1000
    and lowest > (zero.dry_grams + limits.max_water_grams) * 1000
    and (not scale.weigher.is_ready
      or (leftover.passed_for_tub is some(tub) and tub >= lowest - zero.level))
}

fn no_second_box_while_still(edit scale: Scale, lowest: Milligrams, steps: [Step]) -> Bool {
  proved require prevents_second_box(scale, lowest)

  claim if result { scale.logbook.boxes.size == old scale.logbook.boxes.size }

  for step in steps {
    invariant prevents_second_box(scale, lowest)
    invariant scale.logbook.boxes.size == old scale.logbook.boxes.size

    take_step(edit scale, step)
    if has_settled_outside_band(scale, lowest) { return false }
  }

  true
}

// The box isn't a miss even when it's lifted, since no load that would be a miss is ever on.
// Returns whether `frame` recorded a box, which then lay still.
pub fn no_miss_after_recording(
  edit scale: Scale,
  frame: Frame,
  lowest: Milligrams,
  steps: [Step],
) -> Bool {
  claim if result {
    scale.logbook.misses.size == old scale.logbook.misses.size
      and scale.weigher.watch.pending() is none
  }

  if scale.push(frame) is none or shows_any_mass_outside_band(scale, lowest) { return false }
  no_miss_while_still(edit scale, lowest, steps)
}

// Returns the new scale, if the box that was on from before the restart lay still.
pub fn no_miss_after_restart(
  calibration: Calibration,
  limits: Limits,
  lowest: Milligrams,
  steps: [Step],
) -> Scale? {
  require lowest >= (calibration.platform_grams - limits.empty_grams + limits.min_box_grams) * 1000

  claim if succeeds and result is some(scale) {
    scale.logbook.misses.size == 0 and scale.weigher.watch.pending() is none
  }

  var scale = Scale.new(calibration, "COD", limits)
  if no_miss_while_still(edit scale, lowest, steps) { scale } else { none }
}

// Whether a mass of `lowest` or more is either on as a recorded load, or hidden.
spec fn prevents_miss(scale: Scale, lowest: Int) -> Bool {
  zero = scale.weigher.zero
  limits = scale.weigher.limits
  watch = scale.weigher.watch
  scale.weigher.leftover.tare_grams is some(tare)
    and lowest >= zero.level + (tare + limits.min_box_grams - limits.empty_grams) * 1000
    and (watch.load is :recorded
      or (watch.load is :off
        and watch.hidden.passed_for_lifted is some(hidden)
        and hidden >= lowest - zero.level))
}

fn no_miss_while_still(edit scale: Scale, lowest: Milligrams, steps: [Step]) -> Bool {
  proved require prevents_miss(scale, lowest)

  claim if result {
    scale.logbook.misses.size == old scale.logbook.misses.size
      and scale.weigher.watch.pending() is none
  }

  for step in steps {
    // Each step leaves what the next one needs.
    invariant prevents_miss(scale, lowest)

    no_miss_in_step(edit scale, lowest, step)
    if shows_any_mass_outside_band(scale, lowest) { return false }
  }

  true
}

// This is apart from the loop to shorten the search.
fn no_miss_in_step(edit scale: Scale, lowest: Milligrams, step: Step) {
  proved require prevents_miss(scale, lowest)

  claim scale.logbook.misses.size == old scale.logbook.misses.size
  claim shows_any_mass_outside_band(scale, lowest) or prevents_miss(scale, lowest)

  // The box is too heavy to be zeroed, so the zero stays, and each mass goes on showing the box.
  spec before = scale.weigher
  prove lowest > (before.zero.dry_grams + before.limits.max_water_grams) * 1000
  step_follows_load(edit scale, step)
  if shows_any_mass_outside_band(scale, lowest) { return }

  spec after = scale.weigher
  prove after.zero.level == before.zero.level
  prove after.leftover.tare_grams is some(tare)
    and before.leftover.tare_grams is some(earlier)
    and tare <= earlier
  prove if after.window.latest() is some(mass) {
    after.latest_load() == mass - after.zero.level - after.tare_grams * 1000
  }

  prove if step is :push(_) and after.sensor.has_mass() { after.window.latest() is not none }
  prove if step is :push(_) and after.sensor.has_mass() { after.may_show_box() }
  prove after.watch.pending() is none
  prove if after.watch.load is :off {
    after.watch.hidden.passed_for_lifted is some(hidden) and hidden >= lowest - after.zero.level
  }
}
