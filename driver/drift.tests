test "a ramp drifts by its slope, up or down, wherever the ring has got to" {
  slope = each(-300, 0, 300)
  var window = Window.new(each(2, 5, 80))
  for i in 0..200 {
    window.push(i * slope)
    if not window.is_full() { continue }
    expect drift_between_halves(window, 2_000_000, 10_000) == 200 * slope.abs()
    if window.size == 80 {
      expect drift_of(window, 2_000_000, 10_000) == 200 * slope.abs()
    }
  }
}

test "the largest drift fits" {
  var window = Window.new(2)
  for sample in [max_milligrams, -max_milligrams] { window.push(sample) }
  expect drift_between_halves(window, 10_000_000, 1) == 2 * max_milligrams * 10_000_000
  expect drift_of(window, 10_000_000, 1) == 12 * max_milligrams * 10_000_000
}

test "each row of weights adds up to 100" { expect each(step_weights).sum() == 100 }
