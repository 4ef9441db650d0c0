// The thresholds that the driver judges by.

import ./units { Grams, Gross, Microseconds }
import ./window { WindowSize }

// One reading is always equal to itself, so 1 would make every frame frozen.
pub type FrozenFrames = Int where it == 0 or it >= 2

pub type LoadFrames = Int where it >= 1

// The defaults suit boxes of 2 to 60 kg, and about 100 frames a second.
pub data Limits {
  // The platform has settled when this many masses in a row have a standard deviation of at most
  // `steady_grams`. That many periods have to last at least 0.8 s.
  window_size: WindowSize = 80,
  steady_grams: Grams = 10,
  // Anything more than this above the zero is a load.
  empty_grams: Grams = 50,
  // A lighter load isn't a box.
  min_box_grams: Grams = 2000,
  // The most water that's ever zeroed away, and the fastest that it's taken to build up.
  max_water_grams: Grams = 1000,
  water_milligrams_per_second: u32 = 1000,
  // How far errors in the calibration may throw a weight off, in parts per million.
  calibration_ppm: u16 = 500,
  // The gentlest that a box is taken to be let down or lifted. What's left to come falls by a
  // factor of e in this time or less.
  easing_us: Microseconds = 2_000_000,
  // A converter is frozen when this many of its readings in a row are exactly equal. Keep it to at
  // most half of `window_size`. 0 turns the check off, for a very quiet converter.
  frozen_frames: FrozenFrames = 40,
  // A load comes on after this many heavy frames in a row, and goes off after as many light ones.
  // That only decides what's noted as a miss.
  load_frames: LoadFrames = 20,
}

// Whether a weight above the zero is too light to be a box under this tare. It has to fall short by
// more than the empty margin, so that noise can't take a small box on and off.
internal fn Limits.is_light(self, milligrams: Gross, tare_grams: Grams) -> Bool {
  milligrams < (tare_grams + @min_box_grams - @empty_grams) * 1000
}
