import ./samples { bench_calibration }

// A window whose masses are alternately `wobble` grams over and under `grams` of water.
fn window_with(grams: Int, wobble: Int = 0) -> Window {
  var window = Window.new(4)
  for sign in [1, -1, 1, -1] { window.push((5000 + grams + sign * wobble) * 1000) }
  window
}

fn Zero.wait(edit self, seconds: Size) { @count_frames(seconds * 100) }

test "zeroing by hand leaves no uncertainty but its own window's" {
  wobble = each(0, 3)
  var zero = Zero.new(bench_calibration(), Limits {})
  zero.wait(1)
  zero.track(window_with(40, 7))
  zero.wait(5)
  expect zero.uncertainty() == 7000 + 39_000 + 5000

  zero.set(window_with(300, wobble))
  expect zero.level == 5_300_000 and zero.uncertainty() == wobble * 1000
}

test "a refused zeroing changes nothing" {
  var zero = Zero.new(bench_calibration(), Limits {})
  zero.wait(5)
  before = zero
  expect zero.set(window_with(each(-51, 1001), 3)) fails :out_of_range
  expect zero == before
}

test "water may have come at the rate that's set, up to the most that's set" {
  (rate, most_grams, milligrams) = each(
    (0, 1000, 0),
    (250, 1000, 25_000),
    (3000, 1000, 300_000),
    (20_000, 1000, 1_000_000),
    (3000, 120, 120_000),
    (3000, 20, 20_000),
  )
  limits = Limits { water_milligrams_per_second: u32(rate), max_water_grams: most_grams }
  var zero = Zero.new(bench_calibration(), limits)
  zero.wait(100)
  expect zero.uncertainty() == milligrams
}
