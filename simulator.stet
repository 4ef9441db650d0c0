// A simulated scale on a simulated boat, for trying the driver without going to sea. It works from
// the physics, in floats and continuous time, and shares none of the driver's arithmetic.

pub module

import math { pi, tau }
import random
import ./driver/units { max_counts, min_counts }
import ./seascale { Calibration, Channel, Counts, Frame }

// How the deck moves. Accelerations are peaks, as fractions of gravity.
pub table Sea | heave: F64 | swell_seconds: F64 | roll_degrees: F64 | vibration: F64 {
  harbor      | 0.0        | 8.0                | 0.0               | 0.0
  moderate    | 0.15       | 7.0                | 8.0               | 0.01
  gale        | 0.4        | 5.0                | 25.0              | 0.02
}

const period_us = 10_000
const engine_hertz = 11.0
const slam_seconds = 0.15

// After its load changes, the platform rings, and this is how fast and for how long.
const ring_hertz = 6.0
const ring_decay_seconds = 0.12

// The frames in a second.
pub const frame_rate = 1_000_000 / period_us

// The weight of the dry platform.
pub const platform_grams = 6000
const reference_grams = 1000

type Cell { counts_per_gram: Int, offset: Counts, delay_us: Int, noise_counts: F64 }

// The fish cell saturates at about 100 kg of force, and the reference at 3.4 times gravity.
const fish_cell = Cell {
  counts_per_gram: 80,
  offset: 41_300,
  delay_us: 12_500,
  noise_counts: 120.0,
}

const reference_cell = Cell {
  counts_per_gram: 2500,
  offset: -18_250,
  delay_us: 47_000,
  noise_counts: 60.0,
}

// What the simulated scale's maker would have measured.
pub fn calibration() -> Calibration {
  Calibration {
    period_us,
    fish: fish_cell.channel(),
    reference: reference_cell.channel(),
    reference_rise: reference_grams * reference_cell.counts_per_gram,
    test_grams: 20_000,
    test_rise: 20_000 * fish_cell.counts_per_gram,
    platform_grams,
  }
}

pub type Simulator {
  // The water on the platform. Set it to splash the platform or to wipe it.
  pub water_grams: F64 = 0.0,
  pub spray_grams_per_second: F64 = 0.0,
  sea: Sea,
  rng: random.Rng,
  // In seconds, as are the other times.
  now: F64,
  load: LoadChange = LoadChange { at: 0.0, from_grams: 0.0, to_grams: 0.0 },
  last_slam: Slam = Slam { at: 0.0, peak: 0.0 },
}

type LoadChange { at: F64, from_grams: F64, to_grams: F64 }
type Slam { at: F64, peak: F64 }

// The seed chooses the noise, and where among the waves the run starts.
pub fn Simulator.new(sea: Sea, seed: Int = 0) -> Simulator {
  var rng = random.new(seed)
  now = 1000.0 * rng.float()
  Simulator { sea, rng, now }
}

// Puts a load on the platform in place of what was there. 0 empties it.
pub fn Simulator.set_load(edit self, grams: Int) {
  @load = LoadChange { at: @now, from_grams: @load.grams_at(@now), to_grams: F64(grams) }
}

// The hull hits a wave, which briefly adds `peak` times gravity.
pub fn Simulator.slam(edit self, peak: F64) { @last_slam = Slam { at: @now, peak } }

// Lets one period pass, and reads both converters.
pub fn Simulator.next_frame(edit self) -> Frame {
  @now += 1.0 / F64(frame_rate)
  @water_grams += @spray_grams_per_second / F64(frame_rate)

  fish_time = @now - F64(fish_cell.delay_us) / 1e6
  reference_time = @now - F64(reference_cell.delay_us) / 1e6
  fish_grams = F64(platform_grams) + @water_grams + @load.grams_at(fish_time)
  fish_force = fish_grams * @gravity_at(fish_time)
  reference_force = F64(reference_grams) * @gravity_at(reference_time)
  Frame {
    fish: fish_cell.convert(fish_force, edit @rng),
    reference: reference_cell.convert(reference_force, edit @rng),
  }
}

// What gravity seems to be, square to the platform, as a fraction of its usual value.
fn Simulator.gravity_at(self, time: F64) -> F64 {
  swell = tau * time / @sea.swell_seconds
  heave = @sea.heave * (0.75 * swell.sin() + 0.25 * (1.73 * swell).sin())
  roll = @sea.roll_degrees.to_radians() * (0.61 * swell).sin()
  vibration = @sea.vibration * (tau * engine_hertz * time).sin()
  (1.0 + heave) * roll.cos() + vibration + @last_slam.acceleration_at(time)
}

fn LoadChange.grams_at(self, time: F64) -> F64 {
  elapsed = max(time - @at, 0.0)
  remaining = (-elapsed / ring_decay_seconds).exp() * (tau * ring_hertz * elapsed).cos()
  @to_grams + (@from_grams - @to_grams) * remaining
}

fn Slam.acceleration_at(self, time: F64) -> F64 {
  progress = (time - @at) / slam_seconds
  if 0.0 < progress < 1.0 { @peak * (pi * progress).sin().powi(2) } else { 0.0 }
}

fn Cell.channel(self) -> Channel {
  Channel { offset: @offset, delay_us: @delay_us, low_rail: min_counts, high_rail: max_counts }
}

// A converter stops at its rails.
fn Cell.convert(self, force_grams: F64, edit rng: random.Rng) -> Counts {
  counts = F64(@offset) + force_grams * F64(@counts_per_gram) + @noise_counts * rng.normal()
  counts.round().to_int_clamped(min_counts, max_counts)
}
