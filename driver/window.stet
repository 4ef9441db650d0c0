// The last few masses, with a running mean and variance. The sums are exact integers, so they don't
// drift however long the scale runs, as sums of floats would.

import ./hardware { Period }
import ./units { Drift, Grams, Microseconds, Milligrams, Spread, max_milligrams }

const max_size = 256

pub type WindowSize = Int where 2 <= it <= max_size

pub type Window {
  pub readonly size: WindowSize,
  // How many samples have come since the window was last restarted, up to its size.
  pub readonly fresh: Size = 0,
  ring: [Milligrams; max_size] = [0; max_size],
  next: Size = 0,
  sum: Int = 0,
  sum_of_squares: i128 = 0,
} where next < size and fresh <= size
  claim @sum == @ring[..@size].sum()
  claim @sum_of_squares == @ring[..@size].sum(sample => sample * sample)

pub fn Window.new(size: WindowSize) -> Window { Window { size } }

// The samples, in no particular order. Some are stale unless the window is full.
pub fn Window.samples(self) -> [Milligrams] { @ring[..@size] }

// The same samples in order. The last `fresh` of them came since the last restart.
pub spec fn Window.oldest_first(self) -> [Milligrams] { @ring[@next..@size] + @ring[..@next] }

pub fn Window.is_full(self) -> Bool { @fresh == @size }

// The sample that came last, unless there has been a restart since.
pub fn Window.latest(self) -> Milligrams? {
  claim result == if @fresh == 0 { none } else { some(@oldest_first()[@size - 1]) }

  if @fresh == 0 { none } else { @nth_oldest(@size - 1) }
}

// Whether the samples' standard deviation is at most `milligrams`.
pub spec fn Window.deviates_at_most(self, milligrams: Int) -> Bool {
  total = @samples().sum()
  squares = @samples().sum(sample => sample * sample)
  most = milligrams * @size
  squares * @size - total * total <= most * most
}

// Replaces the oldest sample.
pub fn Window.push(edit self, sample: Milligrams) {
  claim @size == old @size and @fresh == min(old @fresh + 1, @size)
  claim @oldest_first() == (old self).oldest_first()[1..] + [sample]

  proof squares_are_bounded(@samples())
  oldest = @ring[@next]
  @ring[@next] = sample
  @sum += sample - oldest
  @sum_of_squares += i128(sample - oldest) * (sample + oldest)
  @next = if @next + 1 == @size { 0 } else { @next + 1 }
  @fresh = min(@fresh + 1, @size)
}

// Disowns the samples so far. They stay in the sums, but are all replaced before it's full again.
pub fn Window.restart(edit self) { @fresh = 0 }

// Whether the window is full, with a standard deviation of at most `limit`.
pub fn Window.is_steady(self, limit: Grams) -> Bool {
  claim result == (@fresh == @size and @deviates_at_most(limit * 1000))

  bound = limit * 1000 * @size
  @is_full() and @scaled_variance() <= i128(bound) * bound
}

// The mean, rounded toward zero.
pub fn Window.mean(self) -> Milligrams {
  claim result == @samples().sum() / @size
  claim result == @oldest_first().sum() / @size

  @sum / @size
}

// The standard deviation, rounded up.
pub fn Window.scatter(self) -> Spread {
  claim @deviates_at_most(result) and (result == 0 or not @deviates_at_most(result - 1))

  scaled_variance = @scaled_variance()
  var low = 0, high = max_milligrams
  while low < high {
    invariant low <= high and @deviates_at_most(high)
    invariant low == 0 or not @deviates_at_most(low - 1)
    decreases high - low

    middle = (low + high) / 2
    bound = middle * @size
    if scaled_variance <= i128(bound) * bound { high = middle } else { low = middle + 1 }
  }

  low
}

// How far the mass would move in `time_us`, at the fastest that it may be creeping, rounded up. A
// swing can cancel a creep between the window's halves, so their difference isn't enough.
pub fn Window.drift(self, time_us: Microseconds, period_us: Period) -> Drift {
  claim result <= 12 * max_milligrams * time_us

  max(@drift_between_halves(time_us, period_us), @drift_under_swing(time_us, period_us))
}

fn Window.drift_under_swing(self, time_us: Microseconds, period_us: Period) -> Drift {
  claim result <= 12 * max_milligrams * time_us

  most = @most_drift(time_us, period_us)
  if @size < 10 { return most }
  estimate = (@creep_under_swing() * time_us).ceil_div(@size * period_us)
  if estimate < most { estimate } else { most }
}

// Under a swing of once a second or more, no creep with this much scatter drifts further than this.
fn Window.most_drift(self, time_us: Microseconds, period_us: Period) -> Drift {
  claim result <= 12 * max_milligrams * time_us

  (12 * @scatter() * time_us).ceil_div((@size - 1) * period_us)
}

type Percent = Int where -40 <= it <= 40

// Three ways to average the steps from each tenth of a window to the next. Each adds up to 100, so
// each gives the true speed of a steady creep. In a window of 0.8 s or more, no swing of once a
// second or more makes all three too low. They came from a numerical search for the weights that do
// that with the least noise, and zero.tests tries them on swings of every kind.
const step_weights: [[Percent; 9]; 3] = [
  [10, 30, 16, -8, -4, -3, 18, 20, 21],  // The slowest swings cancel out of this one.
  [5, 9, -10, -14, 6, 17, 37, 29, 21],   // This is for one that dies away within the window,
  [-3, -9, -1, 16, 25, 30, 22, 16, 4],   // and this for a quick one.
]

// How far a creep may go in the window's length, whatever swing is on top of it.
fn Window.creep_under_swing(self) -> Int {
  claim 0 <= result <= 72 * max_milligrams

  var means: [Milligrams; 10] = [0; 10]
  for tenth in 0..10 { means[tenth] = @mean_of_tenth(tenth) }

  var fastest = 0
  for weights in step_weights {
    var speed = 0
    for at in 0..9 {
      invariant speed.abs() <= 80 * max_milligrams * at

      speed += weights[at] * (means[at + 1] - means[at])
    }

    fastest = max(fastest, speed.abs())
  }

  // That's a hundred times the step, and ten steps make a window.
  fastest.ceil_div(10)
}

// A sample that's in two tenths counts toward each by its share. Positions are in tenths of a
// frame.
fn Window.mean_of_tenth(self, tenth: Int) -> Milligrams {
  require 0 <= tenth < 10

  start = tenth * @size
  end = start + @size
  var total = 0
  for at in start / 10..end.ceil_div(10) {
    invariant total.abs() <= max_milligrams * ((10 * at).clamp(start, end) - start)

    total += (min(10 * at + 10, end) - max(10 * at, start)) * @nth_oldest(at)
  }

  total / @size
}

// How far the mass would move in `time_us`, if it went on as it did from the window's older half to
// its newer one. It's rounded up.
fn Window.drift_between_halves(self, time_us: Microseconds, period_us: Period) -> Drift {
  half = @size / 2
  apart = @size - half
  var change = 0, weights = 0
  for at in 0..half {
    invariant at <= weights <= at * max_size and change.abs() <= 2 * max_milligrams * weights

    // The middle of each half counts most. Otherwise the last of a box's ringing, which is at the
    // window's very start, would pass for drift.
    weight = min(at + 1, half - at)
    change += weight * (@nth_oldest(at + apart) - @nth_oldest(at))
    weights += weight
  }

  between_halves = change.abs().ceil_div(weights)
  prove between_halves <= 2 * max_milligrams
  (between_halves * time_us).ceil_div(apart * period_us)
}

fn Window.nth_oldest(self, n: Size) -> Milligrams {
  require n < @size

  at = @next + n
  @ring[if at < @size { at } else { at - @size }]
}

// The variance times the square of the size, which takes no division.
fn Window.scaled_variance(self) -> i128 {
  proof squares_are_bounded(@samples())
  @sum_of_squares * @size - i128(@sum) * @sum
}

proof fn squares_are_bounded(samples: [Milligrams]) {
  claim 0
    <= samples.sum(sample => sample * sample)
    <= samples.size * max_milligrams * max_milligrams
}

pub proof fn mean_is_between(window: Window, low: Int, high: Int) {
  spec is_between = every sample in window.samples() { low <= sample <= high }

  claim if is_between { low <= window.mean() <= high }
}
