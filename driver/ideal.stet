// What the driver should make of a list of frames. These definitions are only for claims, and share
// no code with the driver, which keeps no such list.

import ./hardware { Calibration, Frame }

// Whether either converter's last `count` readings, up to and with frame `at`, are all equal.
pub spec fn is_frozen_at(frames: [Frame], at: Int, count: Int) -> Bool {
  first = at + 1 - count
  if not (0 <= first <= at < frames.size) { return false }
  is_fish_frozen = every other in first..at { frames[other].fish == frames[at].fish }
  is_reference_frozen = every other in first..at { frames[other].reference == frames[at].reference }
  is_fish_frozen or is_reference_frozen
}

// How far the quicker converter is ahead of the slower, in 65,536ths of a frame.
pub spec fn lead(calibration: Calibration) -> Int {
  (calibration.reference.delay_us - calibration.fish.delay_us).abs() * 65_536
    / calibration.period_us
}

// How many frames have to come before the one that completes a pair.
pub spec fn warm_up(calibration: Calibration) -> Int { lead(calibration) / 65_536 + 3 }

// What the fish cell felt at the moment that the slower converter reported just before frame `at`.
pub spec fn fish_at(calibration: Calibration, frames: [Frame], at: Int) -> Int {
  first = at - warm_up(calibration)
  if first < 0 or at >= frames.size { return 0 }
  if calibration.fish.delay_us > calibration.reference.delay_us { return frames[at - 1].fish }
  cubic(
    frames[first].fish,
    frames[first + 1].fish,
    frames[first + 2].fish,
    frames[first + 3].fish,
    lead(calibration) % 65_536,
  )
}

// What the reference felt at that same moment.
pub spec fn reference_at(calibration: Calibration, frames: [Frame], at: Int) -> Int {
  first = at - warm_up(calibration)
  if first < 0 or at >= frames.size { return 0 }
  if calibration.fish.delay_us <= calibration.reference.delay_us { return frames[at - 1].reference }
  cubic(
    frames[first].reference,
    frames[first + 1].reference,
    frames[first + 2].reference,
    frames[first + 3].reference,
    lead(calibration) % 65_536,
  )
}

// The cubic through four readings in a row, `t` 65,536ths of the way back from `c` to `b`.
pub spec fn cubic(a: Int, b: Int, c: Int, d: Int, t: Int) -> Int {
  correction = weight_of_a(t) * (a - c) + weight_of_b(t) * (b - c) + weight_of_d(t) * (d - c)
  c + (correction + 32_768).floor_div(65_536)
}

// Lagrange's weights, in 65,536ths.
pub spec fn weight_of_a(t: Int) -> Int { -(65_536 + t) * t * (65_536 - t) / (6 << 32) }

pub spec fn weight_of_b(t: Int) -> Int { (65_536 + t) * t * (131_072 - t) / (2 << 32) }

pub spec fn weight_of_d(t: Int) -> Int { -t * (65_536 - t) * (131_072 - t) / (6 << 32) }

// If a force follows any polynomial up to a cubic, its value between two readings is recovered. The
// error is half a count of rounding, and a 65,536th of how far the readings differ from `c`.
pub proof fn follows_any_cubic(k0: Int, k1: Int, k2: Int, k3: Int, t: Int) {
  require 0 <= t < 65_536

  // The force is k0 + k1 * x + k2 * x^2 + k3 * x^3, at x frames before `c`.
  spec a = k0 + 2 * k1 + 4 * k2 + 8 * k3
  spec b = k0 + k1 + k2 + k3
  spec c = k0
  spec d = k0 - k1 + k2 - k3
  spec force_times_2_to_48 =
    k0 * (1 << 48) + k1 * t * (1 << 32) + k2 * t * t * (1 << 16) + k3 * t * t * t
  spec differences = (a - c).abs() + (b - c).abs() + (d - c).abs()

  claim (cubic(a, b, c, d, t) * (1 << 48) - force_times_2_to_48).abs()
    <= (1 << 47) + differences * (1 << 32)

  spec exact_a = -(65_536 + t) * t * (65_536 - t)
  spec exact_b = 3 * (65_536 + t) * t * (131_072 - t)
  spec exact_d = -t * (65_536 - t) * (131_072 - t)

  // With exact weights there's no error at all, so only their rounding is left.
  prove 6 * (force_times_2_to_48 - c * (1 << 48))
    == exact_a * (a - c) + exact_b * (b - c) + exact_d * (d - c)
  rounding_scales(weight_of_a(t), exact_a, a - c)
  rounding_scales(weight_of_b(t), exact_b, b - c)
  rounding_scales(weight_of_d(t), exact_d, d - c)
}

proof fn rounding_scales(weight: Int, exact: Int, difference: Int) {
  require (weight * (6 << 32) - exact).abs() <= 6 << 32

  claim (weight * difference * (6 << 32) - exact * difference).abs() <= difference.abs() * (6 << 32)
}

// The milligrams on the fish cell that would read like the known mass does on the reference.
pub spec fn span(calibration: Calibration) -> Int {
  calibration.test_grams * 1000 * calibration.reference_rise / calibration.test_rise
}

// The milligrams on the fish cell, given both cells' readings of one moment.
pub spec fn mass_of(calibration: Calibration, fish: Int, reference: Int) -> Int {
  gravity = reference - calibration.reference.offset
  if gravity <= 0 { return 0 }
  (fish - calibration.fish.offset) * span(calibration) / gravity
}

// The mass that frame `at` completes.
pub spec fn mass_at(calibration: Calibration, frames: [Frame], at: Int) -> Int {
  mass_of(calibration, fish_at(calibration, frames, at), reference_at(calibration, frames, at))
}

// Whether frame `at` completes a mass of up to ten tonnes, at a quarter of usual gravity or more.
pub spec fn has_mass_at(calibration: Calibration, frames: [Frame], at: Int) -> Bool {
  warm_up(calibration) <= at < frames.size
    and 4 * (reference_at(calibration, frames, at) - calibration.reference.offset)
      >= calibration.reference_rise
    and mass_at(calibration, frames, at).abs() <= 10_000_000_000
}

// An acceleration that both cells feel doesn't change the mass at all.
pub proof fn acceleration_cancels(calibration: Calibration, load: Int, known: Int, gravity: Int) {
  require known > 0, gravity > 0

  spec fish = calibration.fish.offset + load * gravity
  spec reference = calibration.reference.offset + known * gravity

  claim mass_of(calibration, fish, reference) == load * span(calibration) / known
}
