// A scale with round numbers, for tests that work out their own readings.

import ./hardware { Calibration, Channel, Frame }

// The fish cell reads 100 counts a gram, and the reference is two frames behind it.
pub fn bench_calibration() -> Calibration {
  Calibration {
    period_us: 10_000,
    fish: Channel { offset: 5000, delay_us: 10_000, low_rail: -1_000_000, high_rail: 8_000_000 },
    reference: Channel { offset: -700, delay_us: 30_000, low_rail: -900_000, high_rail: 4_000_000 },
    reference_rise: 1_000_000,
    test_grams: 20_000,
    test_rise: 2_000_000,
    platform_grams: 5000,
  }
}

// What it reads with `grams` on the fish cell in all, while gravity seems to be `percent` of usual.
pub fn bench_frame(grams: Int, percent: Int = 100) -> Frame {
  Frame { fish: 5000 + grams * percent, reference: -700 + 10_000 * percent }
}
