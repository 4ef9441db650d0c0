// What the driver should make of a list of frames. These definitions are only for claims, and share
// no code with the driver, which keeps no such list.

import ./hardware { Calibration, Frame }

// How far the quicker converter is ahead of the slower, in 65,536ths of a frame.
pub spec fn lead(calibration: Calibration) -> Int {
  (calibration.reference.delay_us - calibration.fish.delay_us).abs() * 65_536
    / calibration.period_us
}

// How many frames have to come before the one that completes a pair.
pub spec fn warm_up(calibration: Calibration) -> Int { lead(calibration) / 65_536 + 3 }

// What the fish cell felt at the moment that the slower converter reported just before frame `at`.
pub spec fn fish_at(calibration: Calibration, frames: [Frame], at: Int) -> Int {
  first = at - warm_up(calibration)
  if first < 0 or at >= frames.size { return 0 }
  if calibration.fish.delay_us > calibration.reference.delay_us { return frames[at - 1].fish }
  cubic(
    frames[first].fish,
    frames[first + 1].fish,
    frames[first + 2].fish,
    frames[first + 3].fish,
    lead(calibration) % 65_536,
  )
}

// What the reference felt at that same moment.
pub spec fn reference_at(calibration: Calibration, frames: [Frame], at: Int) -> Int {
  first = at - warm_up(calibration)
  if first < 0 or at >= frames.size { return 0 }
  if calibration.fish.delay_us <= calibration.reference.delay_us { return frames[at - 1].reference }
  cubic(
    frames[first].reference,
    frames[first + 1].reference,
    frames[first + 2].reference,
    frames[first + 3].reference,
    lead(calibration) % 65_536,
  )
}

// The cubic through four readings in a row, `t` 65,536ths of the way back from `c` to `b`.
pub spec fn cubic(a: Int, b: Int, c: Int, d: Int, t: Int) -> Int {
  correction = weight_of_a(t) * (a - c) + weight_of_b(t) * (b - c) + weight_of_d(t) * (d - c)
  c + (correction + 32_768).floor_div(65_536)
}

// Lagrange's weights, in 65,536ths.
pub spec fn weight_of_a(t: Int) -> Int { -(65_536 + t) * t * (65_536 - t) / (6 << 32) }

pub spec fn weight_of_b(t: Int) -> Int { (65_536 + t) * t * (131_072 - t) / (2 << 32) }

pub spec fn weight_of_d(t: Int) -> Int { -t * (65_536 - t) * (131_072 - t) / (6 << 32) }

// If a force follows any polynomial up to a cubic, its value between two readings is recovered. The
// error is half a count of rounding, and a 65,536th of how far the readings differ from `c`.
pub proof fn follows_any_cubic(k0: Int, k1: Int, k2: Int, k3: Int, t: Int) {
  require 0 <= t < 65_536

  // The force is k0 + k1 * x + k2 * x^2 + k3 * x^3, at x frames before `c`.
  spec a = k0 + 2 * k1 + 4 * k2 + 8 * k3
  spec b = k0 + k1 + k2 + k3
  spec c = k0
  spec d = k0 - k1 + k2 - k3
  spec force_times_2_to_48 =
    k0 * (1 << 48) + k1 * t * (1 << 32) + k2 * t * t * (1 << 16) + k3 * t * t * t
  spec differences = (a - c).abs() + (b - c).abs() + (d - c).abs()

  claim (cubic(a, b, c, d, t) * (1 << 48) - force_times_2_to_48).abs()
    <= (1 << 47) + differences * (1 << 32)

  spec exact_a = -(65_536 + t) * t * (65_536 - t)
  spec exact_b = 3 * (65_536 + t) * t * (131_072 - t)
  spec exact_d = -t * (65_536 - t) * (131_072 - t)
  prove 6 * (force_times_2_to_48 - c * (1 << 48))
    == exact_a * (a - c) + exact_b * (b - c) + exact_d * (d - c)
  rounding_scales(weight_of_a(t), exact_a, a - c)
  rounding_scales(weight_of_b(t), exact_b, b - c)
  rounding_scales(weight_of_d(t), exact_d, d - c)
}

proof fn rounding_scales(weight: Int, exact: Int, difference: Int) {
  require (weight * (6 << 32) - exact).abs() <= 6 << 32

  claim (weight * difference * (6 << 32) - exact * difference).abs() <= difference.abs() * (6 << 32)
}
