// What the empty platform weighs, and so what's on it.

import ./hardware { Calibration, SetupError }
import ./limits { Limits }
import ./units { Grams, Milligrams }

pub type Load = underweight | nothing | less_than_a_box | box

pub type Zero {
  pub readonly limits: Limits,
  pub readonly dry_grams: Grams,
  // What the empty platform is taken to weigh now.
  pub readonly level: Milligrams,
}

pub fn Zero.new(calibration: Calibration, limits: Limits) -> Zero {
  // Otherwise one mass could be both a box and an empty platform, and be recorded again and again.
  if limits.min_box_grams <= 2 * limits.empty_grams { fail SetupError.box_too_light }
  Zero { limits, dry_grams: calibration.platform_grams, level: calibration.platform_grams * 1000 }
}

// What's on the platform, if the fish cell has settled at `mass`.
pub fn Zero.load_at(self, mass: Milligrams) -> Load {
  if mass < (@dry_grams - @limits.empty_grams) * 1000 { return :underweight }
  if mass - @level <= @limits.empty_grams * 1000 { return :nothing }
  if mass - @level < @limits.min_box_grams * 1000 { :less_than_a_box } else { :box }
}
