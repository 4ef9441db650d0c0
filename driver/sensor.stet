// Turns frames into masses. Each cell feels its mass times the same acceleration, so the ratio of
// the two forces depends only on the masses.

import ./aligner { Aligner, Pair }
import ./hardware { Calibration, Frame, SetupError }
import ./ideal
import ./limits { FrozenFrames, Limits }
import ./streak { Streak }
import ./units { Milligrams, max_milligrams }

pub type Sample =
  | mass(Milligrams)  // All that's on the fish cell, with the platform.
  | saturated
  | frozen
  | filling     // There aren't yet enough frames to align.
  | unreadable  // The deck is close to free fall, or the mass is absurd.

type Span = Int where 1000 <= it <= max_milligrams

pub type Sensor {
  pub readonly calibration: Calibration,
  // The mass that raises the fish cell's reading as far as the known mass raises the reference's.
  span: Span,
  aligner: Aligner,
  pub readonly frozen_frames: FrozenFrames,
  fish_streak: Streak = Streak.new(),
  reference_streak: Streak = Streak.new(),
  // Every frame that it has been given, whatever came between them.
  pub readonly pushed: ProofOnly<List<Frame>> = proof_only([]),
}
  claim @span == ideal.span(@calibration) and @aligner.calibration == @calibration
  claim every frame in @frames() { not @calibration.is_saturated(frame) }
  // The frames that it keeps are the last that were pushed, and no converter was frozen at any.
  claim @frames().size <= @pushed.size and @frames() == @pushed[@pushed.size - @frames().size..]
  claim every at in @pushed.size - @frames().size..@pushed.size {
    not ideal.is_frozen_at(@pushed, at, @frozen_frames)
  }
  claim @fish_streak.ends(@pushed.map(frame => frame.fish), @frozen_frames)
  claim @reference_streak.ends(@pushed.map(frame => frame.reference), @frozen_frames)

// Whether either converter was frozen at the latest frame.
pub spec fn Sensor.is_frozen(self) -> Bool {
  ideal.is_frozen_at(@pushed, @pushed.size - 1, @frozen_frames)
}

// The frames since the last saturation, freeze or restart. Masses are made from these alone.
pub spec fn Sensor.frames(self) -> [Frame] { @aligner.frames }

// Whether the latest frame completed a mass.
pub spec fn Sensor.has_mass(self) -> Bool {
  ideal.has_mass_at(@calibration, @frames(), @frames().size - 1)
}

// Whether there were enough frames for a mass, and yet the latest didn't give one.
pub spec fn Sensor.is_unreadable(self) -> Bool {
  @frames().size > ideal.warm_up(@calibration) and not @has_mass()
}

pub fn Sensor.new(calibration: Calibration, limits: Limits = Limits {}) -> Sensor {
  spec lead_us = (calibration.fish.delay_us - calibration.reference.delay_us).abs()

  claim succeeds
    == (lead_us < 253 * calibration.period_us and 1000 <= ideal.span(calibration) <= max_milligrams)
  claim if succeeds { result.calibration == calibration and result.frames() == [] }

  milligrams = calibration.test_grams * 1000 * calibration.reference_rise / calibration.test_rise
  span = Span.of(milligrams) else fail SetupError.span_out_of_range
  Sensor {
    calibration,
    span,
    aligner: Aligner.new(calibration),
    frozen_frames: limits.frozen_frames,
  }
}

pub fn Sensor.push(edit self, frame: Frame) -> Sample {
  claim (result is :saturated) == @calibration.is_saturated(frame)
  claim (result is :frozen) == (@is_frozen() and not @calibration.is_saturated(frame))
  claim @calibration == old @calibration and @frozen_frames == old @frozen_frames
  claim @pushed == old @pushed + [frame]
  claim @frames() == if result is :saturated | :frozen { [] } else { (old self).frames() + [frame] }
  claim (result is :unreadable) == @is_unreadable()
  claim (result is :mass(_)) == @has_mass()
  claim if result is :mass(mass) {
    mass == ideal.mass_at(@calibration, @frames(), @frames().size - 1)
  }

  // Both converters are counted at every frame, whatever else is wrong with it.
  @pushed = proof_only(@pushed + [frame])
  is_fish_frozen = @fish_streak.push(frame.fish, @frozen_frames)
  is_reference_frozen = @reference_streak.push(frame.reference, @frozen_frames)
  is_saturated = @calibration.is_saturated(frame)
  if is_saturated or is_fish_frozen or is_reference_frozen {
    @aligner.restart()
    return if is_saturated { :saturated } else { :frozen }
  }

  pair = @aligner.push(frame) else return :filling
  @divide(pair)
}

// Disowns the frames so far, so that no later mass is made from them. The streaks carry on.
pub fn Sensor.restart(edit self) { @aligner.restart() }

fn Sensor.divide(self, pair: Pair) -> Sample {
  spec mass = ideal.mass_of(@calibration, pair.fish, pair.reference)
  spec has_gravity =
    4 * (pair.reference - @calibration.reference.offset) >= @calibration.reference_rise

  claim if has_gravity and mass.abs() <= max_milligrams {
    result is :mass(milligrams) and milligrams == mass
  } else {
    result is :unreadable
  }

  load = pair.fish - @calibration.fish.offset
  gravity = pair.reference - @calibration.reference.offset

  // Below a quarter of usual gravity, the division would mostly magnify noise and errors of offset.
  if gravity * 4 < @calibration.reference_rise { return :unreadable }
  :mass(Milligrams.of(load * @span / gravity) else return :unreadable)
}
