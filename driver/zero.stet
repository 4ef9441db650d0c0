// What the empty platform weighs, and so what's on it. That weight creeps as water builds up.

import ./drift { drift_of }
import ./hardware { Calibration, Period, SetupError }
import ./limits { Limits }
import ./units { Allowance, Grams, Milligrams, Spread }
import ./window { Window, mean_is_between }

pub type Load = underweight | nothing | empty_tub | less_than_a_box | box

pub type ZeroError = not_settled | out_of_range

pub ZeroError is Shown {
  fn text(self) -> Text {
    match self {
      :not_settled => "the platform hasn't settled"
      :out_of_range => "the platform is too heavy or too light for water to explain"
    }
  }
}

type Age = Int where it >= 0

pub type Zero {
  pub readonly limits: Limits,
  pub readonly dry_grams: Grams,
  // What the empty platform is taken to weigh now.
  pub readonly level: Milligrams,
  pub readonly period_us: Period,
  // The frames since the level was last set, with any that were lost. It would take millennia to
  // reach its cap.
  pub readonly age: Age = 0,
  // How far from rest the window that it was set from may have been.
  pub readonly unrest: Allowance = 0,
  // The farthest that the empty platform has been from the level since then. The latest window
  // wouldn't do, since that's the one that a box disturbs as it lands.
  pub readonly unfollowed: Allowance = 0,
}
  // The zero can't wander, however it's led.
  claim -@limits.empty_grams * 1000 <= @level - @dry_grams * 1000 <= @limits.max_water_grams * 1000
  // So no mass can be a box at one time, and an empty platform at another.
  claim @limits.min_box_grams > @limits.max_water_grams + 2 * @limits.empty_grams

pub fn Zero.new(calibration: Calibration, limits: Limits) -> Zero {
  if limits.min_box_grams <= limits.max_water_grams + 2 * limits.empty_grams {
    fail SetupError.box_too_light
  }

  dry_grams = calibration.platform_grams
  Zero { limits, dry_grams, level: dry_grams * 1000, period_us: calibration.period_us }
}

// The weight above the zero, less the tare, in milligrams.
pub fn Zero.net(self, mass: Milligrams, tare_grams: Grams) -> Int {
  mass - @level - tare_grams * 1000
}

// What's on the platform, if the fish cell has settled at `mass`.
pub fn Zero.load_at(self, mass: Milligrams, tare_grams: Grams) -> Load {
  if mass < @lowest_level() { return :underweight }
  if @is_bare_at(mass) { return :nothing }
  net = @net(mass, tare_grams)
  if net.abs() <= @limits.empty_grams * 1000 { return :empty_tub }
  if net < @limits.min_box_grams * 1000 { :less_than_a_box } else { :box }
}

// Whether any mass in the window is a bare platform's.
pub fn Zero.is_bare_at_times(self, window: Window) -> Bool {
  window.samples().any(sample => @is_bare_at(sample))
}

// Whether any mass in the window is an empty tub's.
pub fn Zero.is_tub_at_times(self, window: Window, tare_grams: Grams) -> Bool {
  window.samples().any(sample => @load_at(sample, tare_grams) is :empty_tub)
}

// Whether a settled window's load could weigh as much as a box by the time that it comes to rest.
// The scatter is left out, or noise would keep a load that's just too light in doubt for good.
pub fn Zero.may_creep_to_box(self, window: Window, tare_grams: Grams) -> Bool {
  @net(window.mean(), tare_grams) + drift_of(window, @limits.easing_us, @period_us)
    >= @limits.min_box_grams * 1000
}

pub fn Zero.count_frames(edit self, frames: Size) { @age = @age.saturating_add(frames) }

// Whether this is `before`, with no change but that `frames` have passed.
pub spec fn Zero.is_older_by(self, before: Zero, frames: Int) -> Bool {
  self == Zero { ..before, age: min(before.age + frames, Int.max_value()) }
}

// Whether this is `before`, once it has followed a settled window of the bare platform.
pub spec fn Zero.has_tracked(self, before: Zero, window: Window) -> Bool {
  mass = window.mean()
  highest = min(before.level + before.possible_water(), before.highest_level())
  if before.age >= window.size and every sample in window.samples() { before.is_bare_at(sample) } {
    before.is_bare_at(mass)
      and self == Zero {
        ..before,
        level: min(mass, highest),
        age: 0,
        unrest: before.unrest_of(window),
        unfollowed: max(mass - highest, 0),
      }
  } else {
    self == Zero { ..before, unfollowed: max(before.unfollowed, (mass - before.level).abs()) }
  }
}

// Takes a settled window of the bare platform, and moves the level toward its mean, at most once
// in each window's length. It rises only as fast as water could, but falls at once, since a lower
// zero can't hide a load.
pub fn Zero.track(edit self, window: Window) {
  claim @has_tracked(old self, window)

  mass = window.mean()
  @unfollowed = max(@unfollowed, (mass - @level).abs())
  if @age < window.size { return }

  // The mean isn't enough, since a window can still be steady as a load or a lift begins.
  if window.samples().any(sample => not @is_bare_at(sample)) { return }
  proof mean_is_between(window, @lowest_level(), @level + @limits.empty_grams * 1000)
  @level = min(mass, min(@level + @possible_water(), @highest_level()))
  @unfollowed = mass - @level
  @unrest = @unrest_of(window)
  @age = 0
}

// Takes a settled window's mean as the level, on someone's word that it's only water.
pub fn Zero.set(edit self, window: Window) fails ZeroError {
  mass = window.mean()
  if not (@lowest_level() <= mass <= @highest_level()) { fail :out_of_range }
  @level = mass
  @unfollowed = 0
  @unrest = @unrest_of(window)
  @age = 0
}

// How far a settled window's mean may be from where the platform will come to rest.
//
// The scatter isn't divided by the root of the window's size, as a standard error would be, since
// ringing and what's left of the swell don't average out as independent noise does. A load that
// creeps to rest has little scatter, but what's left of it is its speed times its time constant.
pub fn Zero.unrest_of(self, window: Window) -> Allowance {
  window.scatter() + drift_of(window, @limits.easing_us, @period_us)
}

// How far the level may be from what the platform would weigh if it were emptied, in milligrams.
pub fn Zero.uncertainty(self) -> Int {
  // Water can't make the platform lighter than when it's dry, so something was holding it up.
  held_up = max(@dry_grams * 1000 - @level, 0)
  @unrest + @unfollowed + @possible_water() + held_up
}

fn Zero.is_bare_at(self, mass: Milligrams) -> Bool {
  @lowest_level() <= mass <= @level + @limits.empty_grams * 1000
}

fn Zero.lowest_level(self) -> Int { (@dry_grams - @limits.empty_grams) * 1000 }

fn Zero.highest_level(self) -> Int { (@dry_grams + @limits.max_water_grams) * 1000 }

// The most water that may have come since the level was set, in milligrams.
fn Zero.possible_water(self) -> Spread {
  milligrams = i128(@age) * @period_us * @limits.water_milligrams_per_second / 1_000_000
  Int(min(milligrams, @limits.max_water_grams * 1000))
}
