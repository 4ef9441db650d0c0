// The rules that the weigher claims of each frame, and then the terms that they're written in. None
// of this is built, and it has to stay apart from the code that it checks, however alike they look.

part of weigher

// In these rules, `before` is the weigher as it was before the frame.

// Whether `box` is the settled load's weight.
spec fn Weigher.is_weight(self, box: Weighing) -> Bool {
  @is_nearest_gram(box.grams)
    and @is_uncertainty(box.uncertainty_grams)
    and box.tare_grams == @tare_grams
}

// Whether `frame` has been taken in, and the status shows anything that was wrong with it. A frame
// that has a mass brings the window closer to being full, and any other empties it.
spec fn Weigher.has_read(self, before: Weigher, frame: Frame) -> Bool {
  frames = if @status is :saturated | :frozen { [] } else { before.sensor.frames() + [frame] }
  fresh = if @sensor.has_mass() { min(before.window.fresh + 1, @limits.window_size) } else { 0 }
  (@status is :saturated) == @sensor.calibration.is_saturated(frame)
    and (@status is :frozen) == (@sensor.is_frozen() and @status is not :saturated)
    and (@status is :unreadable) == @sensor.is_unreadable()
    and @sensor.pushed == before.sensor.pushed + [frame]
    and @sensor.frames() == frames
    and @window.fresh == fresh
}

// Whether the status and the readiness are right for the window. A ready scale doesn't give up on a
// box for its first touch, or on a load that may yet creep up to a box's weight.
spec fn Weigher.has_judged(self, before: Weigher, is_recorded: Bool) -> Bool {
  if not @has_settled() {
    return @is_ready == before.is_ready and @status is not :empty | :occupied | :underweight
  }

  mass = @window.mean()
  zero = before.zero.level
  margin = @limits.empty_grams * 1000
  may_be_landing = @is_partly_empty(zero) or @may_reach_box()
  (@status is :empty) == (@is_bare(mass, zero) or @is_tub(mass, zero))
    and (@status is :occupied) == (mass > zero + margin and not @is_tub(mass, zero))
    and (@status is :underweight) == (mass < @zero.dry_grams * 1000 - margin)
    and @is_ready == (@status is :empty or (before.is_ready and not is_recorded and may_be_landing))
}

// Once the platform has settled, a recorded box is remembered until it's empty at no more than that
// box's own tare.
spec fn Weigher.remembers_boxes(self, before: Weigher, is_recorded: Bool) -> Bool {
  gross = @window.mean() - before.zero.level
  box_tare = before.leftover.tare_grams
  if @status is not :empty {
    @leftover.passed_for_tub == before.leftover.passed_for_tub
      and @leftover.tare_grams
        == if is_recorded { some(min(@tare_grams, box_tare else @tare_grams)) } else { box_tare }
  } else if box_tare is some(tare) and gross > (tare + @limits.empty_grams) * 1000 {
    @leftover.passed_for_tub is some(tub) and tub == gross and @leftover.tare_grams == box_tare
  } else {
    @leftover.passed_for_tub is none and @leftover.tare_grams is none
  }
}

// Whether the window counts toward how far a zero at `zero` may lag.
spec fn Weigher.shows_bare_platform(self, zero: Int) -> Bool {
  @has_settled()
    and @is_ready
    and not @is_tub(@window.mean(), zero)
    and (@status is :empty or @is_partly_bare(zero))
}

// The zero follows a bare platform, once in each window's length, but no faster than water comes.
// Since it was set, each window of the bare platform counts toward how far it may lag.
spec fn Weigher.has_followed_water(self, before: Weigher) -> Bool {
  was = before.zero
  age = min(was.age + 1, Int.max_value())
  most_water = @limits.max_water_grams * 1000
  highest = min(was.level + min(@water_in(age), most_water), was.dry_grams * 1000 + most_water)
  has_right_level = if age >= @limits.window_size and @is_wholly_empty(was.level) {
    @zero.level == min(@window.mean(), highest) and @zero.age == 0 and @zero.unrest == @unrest()
  } else {
    @zero.level == was.level and @zero.age == age and @zero.unrest == was.unrest
  }

  earlier_lag = if @zero.age == 0 { 0 } else { was.unfollowed }
  lag = if @shows_bare_platform(was.level) { (@window.mean() - @zero.level).abs() } else { 0 }
  has_right_level and @zero.unfollowed == max(earlier_lag, lag)
}

spec fn Weigher.has_followed_load(self, before: Weigher, frame: Frame, is_recorded: Bool) -> Bool {
  run = @limits.load_frames
  was = before.watch
  hidden = was.hidden.passed_for_lifted

  // A load comes on with a run of heavy frames or a box, and goes off with a run of light ones or
  // an empty platform.
  heavy_run = if @is_heavy(frame, hidden) { min(was.heavy_run + 1, run) } else { 0 }
  light_run = if @is_light() { min(was.light_run + 1, run) } else { 0 }
  is_on_by_runs = if before.has_load() { light_run < run } else { heavy_run == run }
  is_on = is_recorded or (@status is not :empty and is_on_by_runs)

  // It's a miss exactly when it goes off with no box recorded, unless it's one that was hidden.
  is_known = was.load is :recorded or (was.load is :off and @shows_hidden_box(hidden))
  missed = if is_on { none } else { was.pending() }

  // Only a recorded load is ever hidden, and only if it goes off with a box's weight still there.
  hides = was.load is :recorded and not is_on and @may_show_box()

  @watch.heavy_run == heavy_run
    and @watch.light_run == light_run
    and @has_load() == is_on
    and (@watch.load is :recorded) == (is_recorded or (is_on and is_known))
    and @missed == missed
    and (hidden is not none or (@watch.hidden.passed_for_lifted is not none) == hides)
    and @keeps_hidden_box(before)
    and @keeps_first_weight(before)
}

// While no load is on, a recorded box stays hidden if the frame may show it, or shows nothing.
spec fn Weigher.keeps_hidden_box(self, before: Weigher) -> Bool {
  earlier = before.watch.hidden.passed_for_lifted
  now = @watch.hidden.passed_for_lifted
  if @has_load() { return true }
  if not @sensor.has_mass() { return now == earlier }
  if not @may_show_box() { return true }
  seen = @latest_load() + @tare_grams * 1000
  if before.watch.load is :recorded { return now is some(hidden) and hidden >= seen }
  was_hidden = earlier else return true
  now is some(hidden) and hidden >= min(was_hidden, seen)
}

// An unrecorded load keeps the weight that it first settled at as a box.
spec fn Weigher.keeps_first_weight(self, before: Weigher) -> Bool {
  load = @watch.pending() else return true
  earlier = before.watch.pending()?.grams
  if earlier is none and @has_settled_box() {
    load.grams is some(grams) and @is_nearest_gram(grams)
  } else {
    load.grams == earlier
  }
}

// The terms. Those that are `pub` can be used in an importer's claims too.

pub spec fn Weigher.has_settled(self) -> Bool { @window.is_steady(@limits.steady_grams) }

// The window's net weight, in milligrams.
pub spec fn Weigher.net(self) -> Int { @window.mean() - @zero.level - @tare_grams * 1000 }

pub spec fn Weigher.has_settled_box(self) -> Bool {
  @has_settled() and @net() >= @limits.min_box_grams * 1000
}

// Whether the load would weigh as much as a box after drifting for `easing_us` more.
pub spec fn Weigher.may_reach_box(self) -> Bool {
  drift = drift_of(@window, @limits.easing_us, @sensor.calibration.period_us)
  @net() + drift >= @limits.min_box_grams * 1000
}

pub spec fn Weigher.is_nearest_gram(self, grams: Int) -> Bool {
  (grams * 1000 - @net()).abs() <= 500
}

// Whether the platform is empty, and no one mass in the window is a load on `zero`, or a lift.
pub spec fn Weigher.is_wholly_empty(self, zero: Int) -> Bool {
  margin = @limits.empty_grams * 1000
  @status is :empty
    and every mass in @window.samples() { @zero.dry_grams * 1000 - margin <= mass <= zero + margin }
}

// Whether `mass` is neither a load on `zero` nor a lift.
pub spec fn Weigher.is_bare(self, mass: Int, zero: Int) -> Bool {
  margin = @limits.empty_grams * 1000
  @zero.dry_grams * 1000 - margin <= mass <= zero + margin
}

// Whether `mass` is a load on `zero` whose net weight is within the empty margin of 0.
pub spec fn Weigher.is_tub(self, mass: Int, zero: Int) -> Bool {
  margin = @limits.empty_grams * 1000
  mass > zero + margin and -margin <= mass - zero - @tare_grams * 1000 <= margin
}

pub spec fn Weigher.is_partly_bare(self, zero: Int) -> Bool {
  @window.samples().any(mass => @is_bare(mass, zero))
}

pub spec fn Weigher.is_partly_empty(self, zero: Int) -> Bool {
  @is_partly_bare(zero) or @window.samples().any(mass => @is_tub(mass, zero))
}

// The most water that can come in this many frames, in milligrams.
pub spec fn Weigher.water_in(self, frames: Int) -> Int {
  frames * @sensor.calibration.period_us * @limits.water_milligrams_per_second / 1_000_000
}

pub spec fn Weigher.unrest(self) -> Int {
  @window.scatter() + drift_of(@window, @limits.easing_us, @sensor.calibration.period_us)
}

// Whether `grams` is the sum of the terms that README.md lists, rounded up.
pub spec fn Weigher.is_uncertainty(self, grams: Int) -> Bool {
  unseen = min(@water_in(@zero.age), @limits.max_water_grams * 1000)
  calibration = ((@window.mean() - @zero.level) * @limits.calibration_ppm).ceil_div(1_000_000)
  held_up = max(-@water_milligrams(), 0)
  total = @unrest() + @zero.unrest + @zero.unfollowed + unseen + held_up + calibration + 500
  total <= grams * 1000 < total + 1000
}

// The net weight of the latest frame's own mass, if it has one.
pub spec fn Weigher.latest_load(self) -> Int {
  frames = @sensor.frames()
  ideal.mass_at(@sensor.calibration, frames, frames.size - 1) - @zero.level - @tare_grams * 1000
}

// Whether the latest frame, which was `frame`, is heavy. `hidden` is what was hidden until then.
pub spec fn Weigher.is_heavy(self, frame: Frame, hidden: Int?) -> Bool {
  (frame.fish >= @sensor.calibration.fish.high_rail and hidden is none)
    or (@sensor.has_mass() and @latest_load() >= @limits.min_box_grams * 1000)
}

pub spec fn Weigher.is_light(self) -> Bool {
  @sensor.has_mass() and @latest_load() < (@limits.min_box_grams - @limits.empty_grams) * 1000
}

// Whether the latest frame's mass wouldn't be light under a recorded box's own tare.
pub spec fn Weigher.may_show_box(self) -> Bool {
  @sensor.has_mass()
    and @leftover.tare_grams is some(tare)
    and @latest_load() + (@tare_grams - tare) * 1000
      >= (@limits.min_box_grams - @limits.empty_grams) * 1000
}

// Whether it could be the recorded load that was hidden, with any water on it.
pub spec fn Weigher.shows_hidden_box(self, hidden: Int?) -> Bool {
  @may_show_box()
    and hidden is some(milligrams)
    and @latest_load() + @tare_grams * 1000
      <= milligrams + (@limits.max_water_grams + @limits.empty_grams) * 1000
}

pub spec fn Weigher.has_load(self) -> Bool { @watch.load is not :off }

// Whether a setup is accepted.
pub spec fn is_usable(calibration: Calibration, limits: Limits) -> Bool {
  (calibration.fish.delay_us - calibration.reference.delay_us).abs() < 253 * calibration.period_us
    and 1000 <= ideal.span(calibration) <= max_milligrams
    and limits.min_box_grams > limits.max_water_grams + 2 * limits.empty_grams
    and limits.window_size * calibration.period_us >= 800_000
}
