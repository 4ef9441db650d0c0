import math { tau }
import random
import ./samples { bench_calibration }

// A window whose masses are alternately `wobble` grams over and under `grams` of water.
fn window_with(grams: Int, wobble: Int = 0) -> Window {
  var window = Window.new(80)
  for _ in 0..40 {
    for sign in [1, -1] { window.push((5000 + grams + sign * wobble) * 1000) }
  }

  window
}

fn Zero.wait(edit self, seconds: Size) { @count_frames(seconds * 100) }

test "zeroing by hand leaves no uncertainty but its own window's" {
  wobble = each(0, 3)
  var zero = Zero.new(bench_calibration(), Limits {})
  zero.wait(1)
  zero.track(window_with(40, 7))
  zero.wait(5)
  expect zero.uncertainty() == 7000 + 39_000 + 5000

  zero.set(window_with(300, wobble))
  expect zero.level == 5_300_000 and zero.uncertainty() == wobble * 1000
}

test "a refused zeroing changes nothing" {
  var zero = Zero.new(bench_calibration(), Limits {})
  zero.wait(5)
  before = zero
  expect zero.set(window_with(each(-51, 1001), 3)) fails :out_of_range
  expect zero == before
}

test "water may have come at the rate that's set, up to the most that's set" {
  (rate, most_grams, milligrams) = each(
    (0, 1000, 0),
    (250, 1000, 25_000),
    (3000, 1000, 300_000),
    (20_000, 1000, 1_000_000),
    (3000, 120, 120_000),
    (3000, 20, 20_000),
  )
  limits = Limits { water_milligrams_per_second: u32(rate), max_water_grams: most_grams }
  var zero = Zero.new(bench_calibration(), limits)
  zero.wait(100)
  expect zero.uncertainty() == milligrams
}

// A window's mean may be no further from where the load comes to rest than its unrest says. The
// creep and the swing are of sizes that can cancel, at any phase.
test "the unrest covers any creep with any swing, in any window of four or more" (seed: Int) {
  var rng = random.new(seed)
  for _ in 0..50 {
    size = 4 + (253.0 * rng.float().powi(4)).to_int_clamped(0, 252)
    period_us = (800_000 + rng.below(2) * rng.below(1_000_000)).ceil_div(size)
    easing_us = if size >= 80 and rng.chance(0.5) {
      rng.between(1, 10) * 1_000_000
    } else {
      2_000_000
    }

    creep_seconds = F64(easing_us) / 1e6 * (1.0 - 0.99 * rng.float().powi(3))
    swing_seconds = F64(easing_us) / 1e6 * (1.0 - 0.99 * rng.float())
    fastest_hertz = min(10.0, 0.5e6 / F64(period_us))
    hertz = 1.0 + (fastest_hertz - 1.0) * rng.float().powi(3)
    swing = 1e5 * rng.float().powi(3)
    phase = tau * rng.float()

    var window = Window.new(size)
    for at in 0..size {
      seconds = F64(at * period_us) / 1e6
      left = 1e5 * (-seconds / creep_seconds).exp()
        + swing * (-seconds / swing_seconds).exp() * (tau * hertz * seconds + phase).sin()
      window.push(left.round().to_int() else panic("a mass is finite"))
    }

    limits = Limits { window_size: size, easing_us }
    zero = Zero.new(Calibration { ..bench_calibration(), period_us }, limits)
    expect window.mean().abs() <= zero.unrest_of(window)
  }
}
