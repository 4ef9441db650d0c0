// Rules about whole runs of calls. Like the rest of this folder, it is only here for its proofs.

import ../../seascale { Calibration, CatchBox, Frame, Grams, Limits, Logbook, Scale, Weigher }
import ../ideal
import ./steps { Step, keeps_boxes, step_counts_time, step_follows_load, step_weighs_only_frames }

// A new scale goes by the setup that it's given, and starts from the dry platform.
pub fn start(calibration: Calibration, limits: Limits) -> Scale {
  claim if succeeds {
    result.weigher.sensor.calibration == calibration
      and result.weigher.limits == limits
      and result.weigher.zero.level == calibration.platform_grams * 1000
      and result.weigher.zero.age == 0
      and result.weigher.sensor.pushed == []
  }

  Scale.new(calibration, "COD", limits)
}

// Until the platform is seen empty, at most one box is recorded, and none if one already was.
pub fn run_until_empty(edit scale: Scale, steps: [Step]) {
  spec allowed = old scale.logbook.boxes.size + Int(old scale.weigher.is_ready)

  claim scale.logbook.boxes.size <= allowed

  for step in steps {
    invariant scale.logbook.boxes.size + Int(scale.weigher.is_ready) <= allowed

    step_weighs_only_frames(edit scale, step)
    if scale.weigher.status is :empty { return }
  }
}

// Nothing is recorded at a saturated frame, or until a whole new window has followed it.
pub fn run_after_saturation(edit scale: Scale, frame: Frame, steps: [Step]) {
  require scale.weigher.sensor.calibration.is_saturated(frame)
  require steps.size < scale.weigher.limits.window_size

  claim keeps_boxes(scale.logbook, old scale.logbook, steps)

  _ = scale.push(frame)
  for at, step in steps {
    invariant scale.weigher.window.fresh <= at
    invariant keeps_boxes(scale.logbook, old scale.logbook, steps)

    step_weighs_only_frames(edit scale, step)
  }
}

// So too at a frozen frame. And all that time, whether a box would count stays as it was, unless
// the tare is set.
pub fn run_after_freeze(edit scale: Scale, frame: Frame, steps: [Step]) {
  spec pushed = old scale.weigher.sensor.pushed
  spec limits = old scale.weigher.limits
  spec was_ready = old scale.weigher.is_ready
  spec sets_tare = steps.any(step => step is :set_tare(_))

  proved require ideal.is_frozen_at(pushed + [frame], pushed.size, limits.frozen_frames)
  require steps.size < scale.weigher.limits.window_size

  claim keeps_boxes(scale.logbook, old scale.logbook, steps)
  claim scale.weigher.is_ready == was_ready or (was_ready and sets_tare)

  _ = scale.push(frame)
  for at, step in steps {
    invariant scale.weigher.window.fresh <= at
    invariant keeps_boxes(scale.logbook, old scale.logbook, steps)

    step_weighs_only_frames(edit scale, step)
  }
}

// Whenever the platform has settled, its mean is that of the masses of the latest frames. Weights
// and zeros are only taken from such a mean, so no saturated or frozen reading gets into either,
// nor any reading from before a saturation, a freeze or a gap.
pub proof fn settles_on_clean_frames(scale: Scale) {
  require scale.weigher.has_settled()

  spec calibration = scale.weigher.sensor.calibration
  spec frames = scale.weigher.sensor.frames()
  spec pushed = scale.weigher.sensor.pushed
  spec size = scale.weigher.limits.window_size
  spec masses =
    range_list(frames.size - size, frames.size).map(at => ideal.mass_at(calibration, frames, at))

  claim every frame in frames { not calibration.is_saturated(frame) }
  claim frames.size <= pushed.size and frames == pushed[pushed.size - frames.size..]
  claim every at in pushed.size - frames.size..pushed.size {
    not ideal.is_frozen_at(pushed, at, scale.weigher.limits.frozen_frames)
  }

  claim frames.size >= ideal.warm_up(calibration) + size
  claim scale.weigher.window.mean() == masses.sum() / size

  prove scale.weigher.window.oldest_first() == masses
}

// Without the button, the zero rises no faster than water comes, however often it's set. So a light
// load isn't zeroed away before that much water could have built up.
pub fn run_without_button(edit scale: Scale, steps: [Step]) {
  require not steps.has(:zero_by_hand)

  spec before = old scale.weigher.zero
  spec nanograms_per_frame =
    old scale.weigher.sensor.calibration.period_us * before.limits.water_milligrams_per_second

  claim (scale.weigher.zero.level - before.level) * 1_000_000
    <= (before.age + steps.sum(step => step.periods())) * nanograms_per_frame

  for at, step in steps {
    invariant (scale.weigher.zero.level - before.level) * 1_000_000
      <= (before.age + steps[..at].sum(each => each.periods()) - scale.weigher.zero.age)
        * nanograms_per_frame

    step_counts_time(edit scale, step)
  }
}

// Water can't put a box out by more than its uncertainty, however far the zero has lagged behind.
// That's for any lag that was seen since the zero was set, and any water that could have come too.
pub fn weigh_with_water(edit scale: Scale, frame: Frame, lag: Int, water: Size) -> CatchBox? {
  claim if result is some(box) {
    weigher = scale.weigher
    truth = weigher.window.mean() - weigher.zero.level - weigher.tare_grams * 1000 - lag - water
    most = min(weigher.water_in(weigher.zero.age), weigher.limits.max_water_grams * 1000)
    if lag.abs() <= weigher.zero.unfollowed and water <= most {
      (box.grams * 1000 - truth).abs() <= box.uncertainty_grams * 1000
    }
  }

  scale.push(frame)
}

// Nor can a zero that was set from a platform that was held up. On a platform that's really dry, a
// box is never heavier than the truth by more than its uncertainty, wherever the zero has gone.
pub fn weigh_on_dry_platform(edit scale: Scale, frame: Frame) -> CatchBox? {
  claim if result is some(box) {
    weigher = scale.weigher
    truth = weigher.window.mean() - (weigher.zero.dry_grams + weigher.tare_grams) * 1000
    box.grams * 1000 - truth <= box.uncertainty_grams * 1000
  }

  scale.push(frame)
}

// A box's weight plus its tare is what was on the platform above the zero, to the nearest gram.
pub fn weigh_with_tare(edit scale: Scale, tare_grams: Grams, frame: Frame) -> CatchBox? {
  claim if result is some(box) {
    on_platform = scale.weigher.window.mean() - scale.weigher.zero.level
    ((box.grams + box.tare_grams) * 1000 - on_platform).abs() <= 500
      and box.tare_grams == tare_grams
      and box.grams >= scale.weigher.limits.min_box_grams
  }

  scale.set_tare(tare_grams)
  scale.push(frame)
}

// A new scale that's given a logbook's boxes and misses has that logbook, with its totals in order.
pub fn restart(calibration: Calibration, limits: Limits, book: Logbook) -> Scale {
  claim if succeeds {
    result.logbook.boxes == book.boxes
      and result.logbook.misses == book.misses
      and result.logbook.totals.keys() == book.totals.keys()
      and every species: Text { result.logbook.total(species) == book.total(species) }
  }

  Scale.new(calibration, "COD", limits, book.boxes, book.misses)
}

// A box that's on the platform across a restart isn't written down again, as a box or as a miss,
// before it has gone off.
pub fn run_after_restart(
  calibration: Calibration,
  limits: Limits,
  book: Logbook,
  steps: [Step],
) -> Scale {
  claim if succeeds {
    result.logbook.boxes.size == book.boxes.size and result.logbook.misses.size == book.misses.size
  }

  var scale = Scale.new(calibration, "COD", limits, book.boxes, book.misses)
  for step in steps {
    invariant scale.weigher.watch.load is :recorded and not scale.weigher.is_ready

    step_follows_load(edit scale, step)
    if scale.weigher.watch.load is :off { return scale }
  }

  scale
}

// Whether two weighers are the same but for their loads and misses.
pub spec fn weigh_alike(a: Weigher, b: Weigher) -> Bool {
  a.limits == b.limits
    and identical(a.sensor, b.sensor)
    and identical(a.window, b.window)
    and identical(a.zero, b.zero)
    and identical(a.leftover, b.leftover)
    and a.tare_grams == b.tare_grams
    and a.is_ready == b.is_ready
    and a.status == b.status
}

// Whatever either has missed or had corrected, they go on weighing alike.
pub fn push_to_both(edit a: Scale, edit b: Scale, frame: Frame) -> Bool {
  proved require weigh_alike(a.weigher, b.weigher)

  claim result and weigh_alike(a.weigher, b.weigher)

  var x = copy a.weigher, y = copy b.weigher
  agree = push_to_weighers(edit x, edit y, frame)
  first = a.push(frame)
  second = b.push(frame)
  prove identical(a.weigher, x)
  prove identical(b.weigher, y)
  prove agree
  first?.grams == second?.grams and first?.uncertainty_grams == second?.uncertainty_grams
}

// The same of the weighers alone, which is a much shorter search.
fn push_to_weighers(edit x: Weigher, edit y: Weigher, frame: Frame) -> Bool {
  proved require weigh_alike(x, y)

  claim result and weigh_alike(x, y)

  first = x.push(frame)
  second = y.push(frame)
  prove identical(x.sensor, y.sensor)
  prove identical(x.window, y.window)
  prove x.status == y.status by { cases x.status }
  prove x.zero.level == y.zero.level and x.zero.age == y.zero.age
  prove (first is none) == (second is none)
  prove x.is_ready == y.is_ready
  prove identical(x.zero, y.zero)
  prove identical(x.leftover, y.leftover)
  first == second
}
