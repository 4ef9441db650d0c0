// The last few masses, with a running mean and variance. The sums are exact integers, so they don't
// drift however long the scale runs, as sums of floats would.

import ./units { Grams, Milligrams, Spread, max_milligrams }

pub const max_size = 256

pub type WindowSize = Int where 2 <= it <= max_size

pub type Window {
  pub readonly size: WindowSize,
  // How many samples have come since the window was last restarted, up to its size.
  pub readonly fresh: Size = 0,
  ring: [Milligrams; max_size] = [0; max_size],
  next: Size = 0,
  sum: Int = 0,
  sum_of_squares: i128 = 0,
} where next < size and fresh <= size
  claim @sum == @ring[..@size].sum()
  claim @sum_of_squares == @ring[..@size].sum(sample => sample * sample)

pub fn Window.new(size: WindowSize) -> Window { Window { size } }

// The samples, in no particular order. Some are stale unless the window is full.
pub fn Window.samples(self) -> [Milligrams] { @ring[..@size] }

// The same samples in order. The last `fresh` of them came since the last restart.
pub spec fn Window.oldest_first(self) -> [Milligrams] { @ring[@next..@size] + @ring[..@next] }

pub fn Window.is_full(self) -> Bool { @fresh == @size }

// The sample that came last, unless there has been a restart since.
pub fn Window.latest(self) -> Milligrams? {
  claim result == if @fresh == 0 { none } else { some(@oldest_first()[@size - 1]) }

  if @fresh == 0 { none } else { @nth_oldest(@size - 1) }
}

// Whether the samples' standard deviation is at most `milligrams`.
pub spec fn Window.deviates_at_most(self, milligrams: Int) -> Bool {
  total = @samples().sum()
  squares = @samples().sum(sample => sample * sample)
  most = milligrams * @size
  squares * @size - total * total <= most * most
}

// Replaces the oldest sample.
pub fn Window.push(edit self, sample: Milligrams) {
  claim @size == old @size and @fresh == min(old @fresh + 1, @size)
  claim @oldest_first() == (old self).oldest_first()[1..] + [sample]

  proof squares_are_bounded(@samples())
  oldest = @ring[@next]
  @ring[@next] = sample
  @sum += sample - oldest
  @sum_of_squares += i128(sample - oldest) * (sample + oldest)
  @next = if @next + 1 == @size { 0 } else { @next + 1 }
  @fresh = min(@fresh + 1, @size)
}

// Disowns the samples so far. They stay in the sums, but are all replaced before it's full again.
pub fn Window.restart(edit self) { @fresh = 0 }

// Whether the window is full, with a standard deviation of at most `limit`.
pub fn Window.is_steady(self, limit: Grams) -> Bool {
  claim result == (@fresh == @size and @deviates_at_most(limit * 1000))

  bound = limit * 1000 * @size
  @is_full() and @scaled_variance() <= i128(bound) * bound
}

// The mean, rounded toward zero.
pub fn Window.mean(self) -> Milligrams {
  claim result == @samples().sum() / @size
  claim result == @oldest_first().sum() / @size

  @sum / @size
}

// The standard deviation, rounded up.
pub fn Window.scatter(self) -> Spread {
  claim @deviates_at_most(result) and (result == 0 or not @deviates_at_most(result - 1))

  scaled_variance = @scaled_variance()
  var low = 0, high = max_milligrams
  while low < high {
    invariant low <= high and @deviates_at_most(high)
    invariant low == 0 or not @deviates_at_most(low - 1)
    decreases high - low

    middle = (low + high) / 2
    bound = middle * @size
    if scaled_variance <= i128(bound) * bound { high = middle } else { low = middle + 1 }
  }

  low
}

// The oldest sample is number 0.
pub fn Window.nth_oldest(self, n: Size) -> Milligrams {
  require n < @size

  at = @next + n
  @ring[if at < @size { at } else { at - @size }]
}

// The variance times the square of the size, which takes no division.
fn Window.scaled_variance(self) -> i128 {
  proof squares_are_bounded(@samples())
  @sum_of_squares * @size - i128(@sum) * @sum
}

proof fn squares_are_bounded(samples: [Milligrams]) {
  claim 0
    <= samples.sum(sample => sample * sample)
    <= samples.size * max_milligrams * max_milligrams
}

pub proof fn mean_is_between(window: Window, low: Int, high: Int) {
  spec is_between = every sample in window.samples() { low <= sample <= high }

  claim if is_between { low <= window.mean() <= high }
}
