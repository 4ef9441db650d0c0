// Estimates how far a settled window's mass may yet move. A box that's let down gently creeps to
// rest, with little scatter, and a swing on top can hide that creep from any one estimate.

import ./hardware { Period }
import ./units { Microseconds, Milligrams, max_microseconds, max_milligrams }
import ./window { Window, max_size }

// How far a creep can go from a window's first sample to its last, as a multiple of the scatter.
// Alone, it goes the root of 12, or about 3.5 times. A swing can cancel most of that scatter, and
// the worst is one of once a second in a window of 0.8 s. By a least-squares fit, the creep then
// goes about 12 times in a window of 4 frames, and about 10 in a longer one. In a window of 2 or 3,
// a swing can cancel it all.
const travel_per_scatter = 12

// In milligrams a microsecond. That's for the widest scatter, between two samples 1 us apart.
const max_speed = travel_per_scatter * max_milligrams

// How far a mass may yet move, in milligrams.
pub type Drift = Int where 0 <= it <= max_speed * max_microseconds

// The window is cut into tenths, and a step is the change in the mean from one to the next.
const tenths = 10
const steps = tenths - 1

// This bound is only here to rule out an overflow.
const max_percent = 40

type Percent = Int where -max_percent <= it <= max_percent

// Three ways to average the steps. They came from a numerical search, which isn't in this
// repository. Any other weights would have to meet the same three conditions:
// - Each row adds up to 100, so that it gives the true speed of a steady creep (drift.tests).
// - In a window of 0.8 s or more, no swing of once a second or more makes every row too low, along
//   with the estimate between the halves. zero.tests tries creeps and swings of every kind.
// - They pick up little noise, since that goes into every box's uncertainty. seascale.tests limits
//   what an ordinary box is given.
// tests/model.tests has its own copy, which has to change with these.
const step_weights: [[Percent; steps]; 3] = [
  [10, 30, 16, -8, -4, -3, 18, 20, 21],  // The slowest swings cancel out of this one.
  [5, 9, -10, -14, 6, 17, 37, 29, 21],   // This is for one that dies away within the window,
  [-3, -9, -1, 16, 25, 30, 22, 16, 4],   // and this for a quick one.
]

// The most that a step times its weight can be. A step may cross the whole range of masses.
const max_weighted_step = max_percent * 2 * max_milligrams

// How far the mass would move in `time_us`, at the fastest that it may be creeping, rounded up. A
// swing can cancel a creep between the window's halves, so their difference isn't enough.
pub fn drift_of(window: Window, time_us: Microseconds, period_us: Period) -> Drift {
  claim result <= max_speed * time_us

  max(
    drift_between_halves(window, time_us, period_us),
    drift_under_swing(window, time_us, period_us),
  )
}

// How far the mass would move in `time_us`, if it went on as it did from the window's older half to
// its newer one. It's rounded up.
fn drift_between_halves(window: Window, time_us: Microseconds, period_us: Period) -> Drift {
  half = window.size / 2
  apart = window.size - half
  var change = 0, weights = 0
  for at in 0..half {
    invariant at <= weights <= at * max_size and change.abs() <= 2 * max_milligrams * weights

    // The middle of each half counts most. Otherwise the last of a box's ringing, which is at the
    // window's very start, would pass for drift.
    weight = min(at + 1, half - at)
    change += weight * (window.nth_oldest(at + apart) - window.nth_oldest(at))
    weights += weight
  }

  between_halves = change.abs().ceil_div(weights)
  prove between_halves <= 2 * max_milligrams
  (between_halves * time_us).ceil_div(apart * period_us)
}

// The steps can take a swing for a fast creep, so the scatter caps their estimate.
fn drift_under_swing(window: Window, time_us: Microseconds, period_us: Period) -> Drift {
  claim result <= max_speed * time_us

  most = most_drift(window, time_us, period_us)

  // With less than a sample in each tenth, the steps don't have the shape that the weights are for.
  if window.size < tenths { return most }
  estimate = (creep_under_swing(window) * time_us).ceil_div(window.size * period_us)
  if estimate < most { estimate } else { most }
}

// Under a swing of once a second or more, no creep with this much scatter drifts further than this.
fn most_drift(window: Window, time_us: Microseconds, period_us: Period) -> Drift {
  claim result <= max_speed * time_us

  (travel_per_scatter * window.scatter() * time_us).ceil_div((window.size - 1) * period_us)
}

// How far a creep may go in the window's length, whatever swing is on top of it.
fn creep_under_swing(window: Window) -> Int {
  claim 0 <= result <= max_weighted_step * steps * tenths / 100

  var means: [Milligrams; tenths] = [0; tenths]
  for tenth in 0..tenths { means[tenth] = mean_of_tenth(window, tenth) }

  var fastest = 0
  for weights in step_weights {
    var speed = 0
    for at in 0..steps {
      invariant speed.abs() <= max_weighted_step * at

      speed += weights[at] * (means[at + 1] - means[at])
    }

    fastest = max(fastest, speed.abs())
  }

  // The weights are percentages, so that's a hundred times the average step.
  fastest.ceil_div(100 / tenths)
}

// A sample that's in two tenths counts toward each by its share. Positions are in tenths of a
// frame.
fn mean_of_tenth(window: Window, tenth: Int) -> Milligrams {
  require 0 <= tenth < tenths

  start = tenth * window.size
  end = start + window.size
  var total = 0
  for at in start / tenths..end.ceil_div(tenths) {
    invariant total.abs() <= max_milligrams * ((tenths * at).clamp(start, end) - start)

    total += (min(tenths * (at + 1), end) - max(tenths * at, start)) * window.nth_oldest(at)
  }

  total / window.size
}
