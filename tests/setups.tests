// Setups that are refused. Each is README.md's, with something changed.

import seascale { Calibration, Limits, Period, Scale, WindowSize }
import ./quay { calibration }

fn new_scale(period_us: Period, window_size: WindowSize) -> Scale {
  Scale.new(Calibration { ..calibration, period_us }, "COD", Limits { window_size })
}

test "a window that lasts less than 0.8 s is refused" {
  (period_us, window_size) = each((250, 256), (1000, 80), (3124, 256), (10_000, 79))
  expect new_scale(period_us, window_size) fails :window_too_short
}

test "but any other fault in the setup is given first" {
  fast = Calibration { ..calibration, period_us: 250 }
  expect Scale.new(Calibration { ..fast, period_us: 100 }, "COD") fails :delays_too_far_apart
  expect Scale.new(Calibration { ..fast, test_grams: 0 }, "COD") fails :span_out_of_range
  expect Scale.new(fast, "COD", Limits { min_box_grams: 1100 }) fails :box_too_light
}
