// Boxes that sway as they're put down, on the scale that README.md sets up.

import math { tau }
import seascale { Calibration, Limits, Logbook, MissedLoad, Period, WindowSize }
import ./quay { calibration, live_exactly, stay }
import ./trials { Trial, cod }

// Runs for 30 s. The load comes after 2 s, and `grams_at` is given the seconds since then.
fn weigh(
  grams_at: fn(F64) -> F64,
  period_us: Period = 10_000,
  window_size: WindowSize = 80,
) -> Logbook {
  var trial = Trial.new([], Limits { window_size }, Calibration { ..calibration, period_us })
  trial.push_to(30_000_000 / period_us - 1, at => {
    seconds = F64(at * period_us - 2_000_000) / 1e6
    live_exactly(at, if seconds < 0.0 { 0.0 } else { grams_at(seconds) })
  })

  trial.scale.logbook
}

fn expect_one_box(book: Logbook, grams: Int) {
  expect book.boxes.size == 1 and book.misses == []
  expect (book.boxes[0].grams - grams).abs() <= book.boxes[0].uncertainty_grams
}

test "a box that's let down gently while it sways is within its uncertainty" {
  (seconds, sway_grams, hertz) = each((2.0, 3000.0, 1.0), (1.5, 4000.0, 1.2))
  book = weigh(t => {
    left = (-t / seconds).exp()
    25_000.0 * (1.0 - left) + sway_grams * left * (tau * hertz * t).sin()
  })

  expect_one_box(book, 25_000)
}

test "a small box that's let down in that way isn't taken for a stray load" {
  book = weigh(t => {
    left = (-t / 2.0).exp()
    if t < 18.0 { 2150.0 * (1.0 - left) + 300.0 * left * (tau * t).sin() } else { 0.0 }
  })

  expect_one_box(book, 2150)
}

test "a box that's simply put down pays nothing for that" {
  var trial = Trial.new([stay(25_000, 200, 399)])
  trial.run_to(2999)
  expect trial.box_frames() == [285] and trial.miss_frames() == []
  expect trial.scale.logbook.boxes == [cod(25_000, 15)]
}

test "in a window that lasts just 0.8 s, a swinging box is within its uncertainty" {
  (period_us, window_size) = each((3125, 256), (10_000, 80), (100_000, 8))
  book =
    weigh(t => 25_000.0 * (1.0 - (-t / 0.8).exp() * (tau * 1.2 * t).cos()), period_us, window_size)

  expect_one_box(book, 25_000)
}

test "as README.md warns, a small box that bounces hard is a miss and then a box" {
  var trial = Trial.new()
  trial.run_to(199)
  trial.push_to(1199, at => {
    t = F64(at - 200) / 100.0
    live_exactly(at, 2500.0 * (1.0 - (-t).exp() * (tau * 1.5 * t).cos()))
  })

  trial.run_to(1399)
  expect trial.misses == [(278, MissedLoad { reason: :unsettled })]
  expect trial.boxes == [(759, cod(2501, 213))]
}
