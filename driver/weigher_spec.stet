// The terms that the weigher's claims are written in. None of this is built, and it has to stay
// apart from the code that it checks, however alike they look.

part of weigher

pub spec fn Weigher.has_settled(self) -> Bool { @window.is_steady(@limits.steady_grams) }

// The window's net weight, in milligrams.
pub spec fn Weigher.net(self) -> Int { @window.mean() - @zero.level - @tare_grams * 1000 }

pub spec fn Weigher.has_settled_box(self) -> Bool {
  @has_settled() and @net() >= @limits.min_box_grams * 1000
}

// Whether the load would weigh as much as a box after drifting for `easing_us` more.
pub spec fn Weigher.may_reach_box(self) -> Bool {
  drift = drift_of(@window, @limits.easing_us, @sensor.calibration.period_us)
  @net() + drift >= @limits.min_box_grams * 1000
}

pub spec fn Weigher.is_nearest_gram(self, grams: Int) -> Bool {
  (grams * 1000 - @net()).abs() <= 500
}

// Whether the platform is empty, and no one mass in the window is a load on `zero`, or a lift.
pub spec fn Weigher.is_wholly_empty(self, zero: Int) -> Bool {
  margin = @limits.empty_grams * 1000
  @status is :empty
    and every mass in @window.samples() { @zero.dry_grams * 1000 - margin <= mass <= zero + margin }
}

// Whether `mass` is neither a load on `zero` nor a lift.
pub spec fn Weigher.is_bare(self, mass: Int, zero: Int) -> Bool {
  margin = @limits.empty_grams * 1000
  @zero.dry_grams * 1000 - margin <= mass <= zero + margin
}

// Whether `mass` is a load on `zero` whose net weight is within the empty margin of 0.
pub spec fn Weigher.is_tub(self, mass: Int, zero: Int) -> Bool {
  margin = @limits.empty_grams * 1000
  mass > zero + margin and -margin <= mass - zero - @tare_grams * 1000 <= margin
}

pub spec fn Weigher.is_partly_bare(self, zero: Int) -> Bool {
  @window.samples().any(mass => @is_bare(mass, zero))
}

pub spec fn Weigher.is_partly_empty(self, zero: Int) -> Bool {
  @is_partly_bare(zero) or @window.samples().any(mass => @is_tub(mass, zero))
}

// The most water that can come in this many frames, in milligrams.
pub spec fn Weigher.water_in(self, frames: Int) -> Int {
  frames * @sensor.calibration.period_us * @limits.water_milligrams_per_second / 1_000_000
}

pub spec fn Weigher.unrest(self) -> Int {
  @window.scatter() + drift_of(@window, @limits.easing_us, @sensor.calibration.period_us)
}

// Whether `grams` is the sum of the terms that README.md lists, rounded up.
pub spec fn Weigher.is_uncertainty(self, grams: Int) -> Bool {
  unseen = min(@water_in(@zero.age), @limits.max_water_grams * 1000)
  calibration = ((@window.mean() - @zero.level) * @limits.calibration_ppm).ceil_div(1_000_000)
  held_up = max(-@water_milligrams(), 0)
  total = @unrest() + @zero.unrest + @zero.unfollowed + unseen + held_up + calibration + 500
  total <= grams * 1000 < total + 1000
}

// The net weight of the latest frame's own mass, if it has one.
pub spec fn Weigher.latest_load(self) -> Int {
  frames = @sensor.frames()
  ideal.mass_at(@sensor.calibration, frames, frames.size - 1) - @zero.level - @tare_grams * 1000
}

// Whether the latest frame, which was `frame`, is heavy. `hidden` is what was hidden until then.
pub spec fn Weigher.is_heavy(self, frame: Frame, hidden: Int?) -> Bool {
  (frame.fish >= @sensor.calibration.fish.high_rail and hidden is none)
    or (@sensor.has_mass() and @latest_load() >= @limits.min_box_grams * 1000)
}

pub spec fn Weigher.is_light(self) -> Bool {
  @sensor.has_mass() and @latest_load() < (@limits.min_box_grams - @limits.empty_grams) * 1000
}

// Whether the latest frame's mass wouldn't be light under a recorded box's own tare.
pub spec fn Weigher.may_show_box(self) -> Bool {
  @sensor.has_mass()
    and @leftover.tare_grams is some(tare)
    and @latest_load() + (@tare_grams - tare) * 1000
      >= (@limits.min_box_grams - @limits.empty_grams) * 1000
}

// Whether it could be the recorded load that was hidden, with any water on it.
pub spec fn Weigher.shows_hidden_box(self, hidden: Int?) -> Bool {
  @may_show_box()
    and hidden is some(milligrams)
    and @latest_load() + @tare_grams * 1000
      <= milligrams + (@limits.max_water_grams + @limits.empty_grams) * 1000
}

pub spec fn Weigher.has_load(self) -> Bool { @watch.load is not :off }

// Whether a setup is accepted.
pub spec fn is_usable(calibration: Calibration, limits: Limits) -> Bool {
  (calibration.fish.delay_us - calibration.reference.delay_us).abs() < 253 * calibration.period_us
    and 1000 <= ideal.span(calibration) <= max_milligrams
    and limits.min_box_grams > limits.max_water_grams + 2 * limits.empty_grams
    and limits.window_size * calibration.period_us >= 800_000
}
