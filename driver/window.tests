fn window_of(samples: [Milligrams]) -> Window {
  var window = Window.new(samples.size)
  for sample in samples { window.push(sample) }
  window
}

test "a window is steady up to its limit, and no further" {
  expect window_of([7000, 13_000]).is_steady(3)
  expect not window_of([7000, 13_001]).is_steady(3)
}

test "a restarted window isn't steady until every sample is new" {
  var window = window_of([5, 5, 5])
  window.restart()
  for _ in 0..3 {
    expect not window.is_steady(1)
    window.push(9)
  }

  expect window.is_steady(0) and window.mean() == 9
}

test "the largest swings leave nothing behind in the sums" {
  var window = Window.new(max_size)
  for i in 0..1000 {
    window.push(if i % 2 == 0 { max_milligrams } else { -max_milligrams })
  }

  expect window.mean() == 0 and window.scatter() == max_milligrams

  for _ in 0..max_size { window.push(max_milligrams) }
  expect window.mean() == max_milligrams and window.scatter() == 0
}

type SmallSize = Int where 2 <= it <= 6

test "the running figures agree with two passes over a list" (size: SmallSize, samples: List<i16>) {
  var window = Window.new(size)
  for at, sample in samples {
    window.push(sample)
    expect window.is_full() == (at + 1 >= size)
    if not window.is_full() { continue }

    last = samples[..at + 1].last_items(size).map(each => Int(each))
    total = last.sum()
    expect window.mean() == total / size

    // Each distance from the mean is multiplied by the size, to keep it whole.
    squares = last.sum(each => (each * size - total).pow(2))
    scatter = window.scatter()
    expect squares <= scatter.pow(2) * size.pow(3)
    expect scatter == 0 or squares > (scatter - 1).pow(2) * size.pow(3)
    expect window.is_steady(4) == (scatter <= 4000)
  }
}
