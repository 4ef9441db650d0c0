// Takes frames, and decides when there's a new box to record. This file has the state and the
// calls. The work of a frame is in weigher_stages.stet, and the claims' terms in weigher_spec.stet.

part weigher_stages, weigher_spec

import ./drift { drift_of }
import ./hardware { Calibration, Frame, SetupError }
import ./ideal
import ./leftover { Leftover, Remains }
import ./limits { Limits }
import ./sensor { Sensor }
import ./units { Grams, max_milligrams }
import ./verdict { judge }
import ./watch { Heft, MissedLoad, Sight, Watch }
import ./window { Window, mean_is_between }
import ./zero { Load, Zero, ZeroError }

// A shorter window sees too little of a swing of once a second to tell it from rest.
const min_window_us = 800_000

// A box weighs `grams`, give or take `uncertainty_grams`, once `tare_grams` has been taken off.
pub data Weighing { grams: Size, uncertainty_grams: Size, tare_grams: Grams = 0 }

// What the latest frame showed.
pub type Status =
  | moving       // The platform hasn't settled.
  | empty        // It's bare, or has just an empty tub on it.
  | occupied     // It has settled under a load.
  | underweight  // It weighs less than when it's dry, so it's lifted, jammed or missing.
  | saturated
  | frozen      // A converter keeps giving the same reading, and neither cell is saturated.
  | unreadable  // The deck is close to free fall, or the mass is over ten tonnes.

pub type Weigher {
  pub readonly status: Status = :moving,
  // Whether a box would count, which is from when the platform settles empty until a load settles.
  // It starts false, so that a restart doesn't count a box that's still on the platform.
  pub readonly is_ready: Bool = false,
  // The load that went off at the latest frame, if it wasn't recorded. The next `push` clears it.
  pub readonly missed: MissedLoad? = none,
  // The weight of a tub, which is taken off each box.
  pub readonly tare_grams: Grams = 0,
  internal readonly limits: Limits,
  internal readonly sensor: Sensor,
  internal readonly window: Window,
  internal readonly zero: Zero,
  internal readonly watch: Watch = Watch.new(),
  internal readonly leftover: Leftover = Leftover.new(),
}
  claim if @is_ready { not @leftover.may_count_again(@tare_grams, @limits) }
  claim @window.size == @limits.window_size and @zero.limits == @limits
  claim @zero.period_us == @sensor.calibration.period_us
  // No weigher has a window so short that part of a swing could pass for rest.
  claim @window.size * @sensor.calibration.period_us >= 800_000
  claim @sensor.frozen_frames == @limits.frozen_frames
  // Each mass that counts comes from the latest frames, all since the last saturation, freeze or
  // gap.
  claim every ago in 0..@window.fresh {
    frames = @sensor.frames()
    at = frames.size - 1 - ago
    ideal.has_mass_at(@sensor.calibration, frames, at)
      and @window.oldest_first()[@window.size - 1 - ago]
        == ideal.mass_at(@sensor.calibration, frames, at)
  }
  claim every pub method {
    @sensor.calibration == old @sensor.calibration
      and @limits == old @limits
      and @zero.dry_grams == old @zero.dry_grams
  }

pub fn Weigher.new(calibration: Calibration, limits: Limits = Limits {}) -> Weigher
    fails SetupError {
  claim succeeds == is_usable(calibration, limits)
  claim if succeeds {
    not result.is_ready
      and result.sensor.calibration == calibration
      and result.limits == limits
      and result.zero.dry_grams == calibration.platform_grams
      and result.water_milligrams() == 0
      and result.zero.age == 0
      and result.sensor.frames() == []
      and result.sensor.pushed == []
      and result.watch.load is :recorded
      and result.watch.heavy_run == 0
      and result.watch.light_run == 0
      and result.watch.hidden.passed_for_lifted is none
      and result.missed is none
      and result.tare_grams == 0
  }

  sensor = Sensor.new(calibration, limits)
  zero = Zero.new(calibration, limits)
  if limits.window_size * calibration.period_us < min_window_us { fail :window_too_short }
  Weigher { limits, sensor, window: Window.new(limits.window_size), zero }
}

// Takes the next frame. Returns a box's weight once, at the frame where it settles.
pub fn Weigher.push(edit self, frame: Frame) -> Weighing? {
  spec before = old self
  spec dry = before.zero.dry_grams * 1000
  spec margin = before.limits.empty_grams * 1000

  // A box counts exactly when it settles on a platform that was empty, and then no other can.
  claim (result is not none) == (before.is_ready and @has_settled_box())
  claim if result is some(box) { @is_weight(box) and not @is_ready }

  // These say exactly what else a frame does. They're defined in weigher_spec.stet.
  claim @tare_grams == before.tare_grams
  claim @has_read(before, frame)
  claim @has_judged(before, result is not none)
  claim @has_followed_water(before)
  claim @has_followed_load(before, frame, result is not none)

  // The rest are about what must never happen. Wherever the zero has gone, what's heavy enough to
  // be recorded never passes for empty under the same tare.
  spec lightest_box = dry - margin + (before.tare_grams + before.limits.min_box_grams) * 1000

  claim if result is not none { @window.mean() >= lightest_box }
  claim if @status is :empty { @window.mean() < lightest_box }

  // A saturated or frozen frame records nothing and empties the window. All else that a frozen one
  // does is let time pass.
  claim if @sensor.calibration.is_saturated(frame) { result is none and @window.fresh == 0 }
  claim if @sensor.is_frozen() {
    result is none
      and @window.fresh == 0
      and @is_ready == before.is_ready
      and @zero.is_older_by(before.zero, 1)
  }

  // The zero moves only when the platform has settled, and no mass in the window shows a load.
  claim if @zero.level != before.zero.level {
    @status is :empty and every mass in @window.samples() { mass <= before.zero.level + margin }
  }

  // Nothing that's seen makes the zero more certain, until it's set again.
  claim if @zero.age > 0 { @zero.uncertainty() >= before.zero.uncertainty() }

  claim never panics
  claim never allocates
  claim terminates

  @read(frame)

  // If every mass is a bare platform's, so is their mean, and it can't be taken for a tub's.
  proof mean_is_between(@window, dry - margin, before.zero.level + margin)
  box = if @window.is_steady(@limits.steady_grams) { @settle() } else { none }
  @follow_load(frame, box is not none)
  box
}

// How much the zero has moved from the dry platform's weight. It's mostly water.
pub fn Weigher.water_milligrams(self) -> Int { @zero.level - @zero.dry_grams * 1000 }

// Sets the weight that's taken off each box, from the next frame. If what passed for an empty tub
// may be a recorded box, and could now count again, the scale stops being ready.
pub fn Weigher.set_tare(edit self, grams: Grams) {
  claim identical(self, Weigher { ..old self, tare_grams: grams, is_ready: @is_ready })
  claim @is_ready
    == (old @is_ready
      and (@leftover.passed_for_tub else 0) - grams * 1000
        < (@limits.min_box_grams - @limits.empty_grams) * 1000)
  claim if grams >= old @tare_grams { @is_ready == old @is_ready }
  claim never panics
  claim never allocates

  @tare_grams = grams
  if @leftover.may_count_again(grams, @limits) { @is_ready = false }
}

// The zero button, for water that came too suddenly to be tracked. It can't zero a box away.
pub fn Weigher.zero_by_hand(edit self) fails ZeroError {
  spec extra = old @window.mean() - old @zero.dry_grams * 1000
  spec limits = old @limits

  claim succeeds
    == ((old self).has_settled()
      and -limits.empty_grams * 1000 <= extra <= limits.max_water_grams * 1000)
  claim @water_milligrams() == if succeeds { extra } else { (old self).water_milligrams() }
  claim @is_ready == old @is_ready and @watch == old @watch and @missed == old @missed
  claim if succeeds {
    @zero.age == 0 and @zero.unrest == @unrest() and @zero.unfollowed == 0
  } else {
    identical(self, old self)
  }

  if not @window.is_steady(@limits.steady_grams) { fail :not_settled }
  @zero.set(@window)
}

// Call this when frames were lost, since the streams can't be aligned across a gap, and water may
// have come during it. If you don't know how many, give the most that it could have been.
pub fn Weigher.note_gap(edit self, lost_frames: Size) {
  claim @is_ready == old @is_ready and @zero.is_older_by(old @zero, lost_frames)
  claim @sensor.frames() == [] and @window.fresh == 0 and @status is :moving

  // A gap breaks a run, but neither puts a load on nor takes one off.
  claim @watch.heavy_run == 0 and @watch.light_run == 0 and @watch.hidden.gone_run == 0
  claim @has_load() == (old self).has_load() and @missed == old @missed
  claim @watch.pending()?.grams == (old @watch).pending()?.grams

  @zero.count_frames(lost_frames)
  @sensor.restart()
  @window.restart()
  @watch.note_gap()
  @status = :moving
}
