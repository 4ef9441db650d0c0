// Whether the uncertainty covers the error when a box is handled in ways that the simulator's never
// are. The simulator's boxes all ring down alike, and soon.

import math { pi, tau }
import random
import seascale { Calibration, Channel, Frame, Limits, Weigher, Weighing }

const period_seconds = 0.01

// The fish cell reads 100 counts a gram, and is a frame and a half ahead of the reference.
const calibration = Calibration {
  period_us: 10_000,
  fish: Channel { offset: 0, delay_us: 0, low_rail: -8_388_608, high_rail: 8_388_607 },
  reference: Channel { offset: 0, delay_us: 15_000, low_rail: -8_388_608, high_rail: 8_388_607 },
  reference_rise: 4_000_000,
  test_grams: 20_000,
  test_rise: 2_000_000,
  platform_grams: 5000,
}

// The calibration is exact and the deck is dry, so no allowance for those can hide another error.
const exact = Limits { calibration_ppm: 0, water_milligrams_per_second: 0 }

// What's left of a change falls by a factor of e in `seconds`, while it swings at `hertz`.
data Easing { seconds: F64, hertz: F64 = 0.0 }

const at_once = Easing { seconds: 0.001 }

// A change that creeps, with a swing on top that starts from nothing. The swing's size is `share`
// of the change.
data Sway { creep_seconds: F64, swing: Easing, share: F64 }

// The gentlest creeps and the slowest swings are the hardest to tell apart, so they're favored.
fn random_sway(edit rng: random.Rng) -> Sway {
  Sway {
    creep_seconds: 2.0 - 1.99 * rng.float().powi(2),
    swing: Easing {
      seconds: 2.0 - 1.99 * rng.float().powi(2),
      hertz: 1.0 + 9.0 * rng.float().powi(4),
    },
    share: 0.6 * rng.float() - 0.3,
  }
}

// How much of the change is still to come.
fn Sway.left_at(self, elapsed: F64) -> F64 {
  swing = (-elapsed / @swing.seconds).exp() * (tau * @swing.hertz * elapsed).sin()
  (-elapsed / @creep_seconds).exp() - @share * swing
}

type Deck {
  weigher: Weigher,
  // As a fraction of gravity.
  heave: F64,
  now: F64 = 0.0,
  grams: F64 = 0.0,
}

fn ready_deck(limits: Limits, heave: F64 = 0.0) -> Deck {
  // These readings have no noise, so in still water they'd pass for frozen.
  var deck = Deck {
    weigher: Weigher.new(calibration, Limits { ..limits, frozen_frames: 0 }),
    heave,
  }

  expect deck.change_load(0, at_once, 300) == [] and deck.weigher.is_ready
  deck
}

fn Deck.gravity_at(self, time: F64) -> F64 { 1.0 + @heave * (tau * time / 5.0).sin() }

// A converter stops at its rails.
fn counts(reading: F64) -> Int { reading.round().to_int_clamped(-(1 << 23), (1 << 23) - 1) }

// Lets one period pass, with `grams` on the platform.
fn Deck.tick(edit self, grams: F64) -> Weighing? {
  @grams = grams
  @now += period_seconds
  fish = counts((5000.0 + grams) * 100.0 * @gravity_at(@now))
  reference = counts(4e6 * @gravity_at(@now - 0.015))
  @weigher.push(Frame { fish, reference })
}

// Returns the boxes that were recorded.
fn Deck.change_load(edit self, to_grams: Int, easing: Easing, frames: Int) -> List<Weighing> {
  change = F64(to_grams) - @grams
  var recorded = List<Weighing>()
  for frame in 1..=frames {
    elapsed = F64(frame) * period_seconds
    left = (-elapsed / easing.seconds).exp() * (tau * easing.hertz * elapsed).cos()
    if @tick(F64(to_grams) - change * left) is some(box) { recorded.push(box) }
  }

  recorded
}

// Changes the load for 30 s, or until `is_done`. Returns the boxes that were recorded.
fn Deck.sway(edit self, to_grams: Int, sway: Sway, is_done: fn(Weigher) -> Bool) -> List<Weighing> {
  change = F64(to_grams) - @grams
  var recorded = List<Weighing>()
  for frame in 1..=3000 {
    left = sway.left_at(F64(frame) * period_seconds)
    if @tick(F64(to_grams) - change * left) is some(box) { recorded.push(box) }
    if is_done(@weigher) { break }
  }

  recorded
}

// Hands a box's weight over to the platform in `seconds`, with no jolt at the start or the end, and
// leaves it there.
fn Deck.lower(edit self, grams: Int, seconds: F64) -> List<Weighing> {
  start = @grams
  var recorded = List<Weighing>()
  for frame in 1..=500 {
    progress = min(F64(frame) * period_seconds / seconds, 1.0)
    share = (pi / 2.0 * progress).sin().powi(2)
    if @tick(start + F64(grams) * share) is some(box) { recorded.push(box) }
  }

  recorded
}

// What may have been going on in a box's window, or in the zero's.
type Motion =
  | rest
  | picked_creep  // It's one that the test names, where `creep` is any within the limit.
  | creep
  | slow_creep  // `easing_us` is three times the default.
  | swing
  | anything       // Both windows may swing, and the zero may lag.
  | lowering(Int)  // This holds the scale's `steady_grams`.

// The uncertainty has to be of some use too, so it may be at most this many grams. A window with
// 10 g of scatter has at most 116 g of drift if it only creeps, and 304 g if it swings, so the two
// come to under 32 times `steady_grams`. Each 50 is for a load that the zero may not have followed,
// such as a splash or a box's first touch.
fn most_uncertainty(motion: Motion) -> Int {
  match motion {
    :rest => 5
    :picked_creep => 125
    :creep => 127
    :slow_creep => 350
    :swing => 315
    :anything => 2 * most_uncertainty(:swing) + 50
    :lowering(steady_grams) => 32 * steady_grams + 50
  }
}

fn Easing.motion(self, without_swing: Motion = :creep) -> Motion {
  if @hertz == 0.0 { without_swing } else { :swing }
}

fn expect_covered(recorded: [Weighing], grams: Int, motion: Motion) {
  [box] = recorded else panic("there should be one box")
  expect (box.grams - grams).abs() <= box.uncertainty_grams
  expect box.uncertainty_grams <= most_uncertainty(motion)
}

test "a box that's let down gently in still water is within its uncertainty" {
  var deck = ready_deck(Limits {})
  expect_covered(deck.change_load(25_000, Easing { seconds: 1.0 }, 1000), 25_000, :picked_creep)
}

test "so is one that creeps or rings to rest, at any pace up to the limit and in any swell" {
  grams = each(2500, 25_000)
  easing = Easing { seconds: each(0.05, 0.3, 1.0, 2.0), hertz: each(0.0, 1.5, 6.0) }
  var deck = ready_deck(exact, each(0.0, 0.4))
  expect_covered(deck.change_load(grams, easing, 2000), grams, easing.motion(:picked_creep))
}

test "so is any box that creeps, or swings at least once a second" (seed: Int) {
  var rng = random.new(seed)
  grams = rng.between(2500, 50_000)
  hertz = if rng.below(2) == 0 { 0.0 } else { 1.0 + 9.0 * rng.float() }
  easing = Easing { seconds: 0.01 + 1.99 * rng.float(), hertz }
  var deck = ready_deck(exact, 0.4 * rng.float())
  expect_covered(deck.change_load(grams, easing, 2000), grams, easing.motion())
}

test "so is any box that creeps and swings at once, however near the lightest box" (seed: Int) {
  var rng = random.new(seed)
  grams = each(rng.between(2010, 2250), rng.between(2250, 50_000))
  var deck = ready_deck(exact, 0.4 * rng.float())
  expect_covered(deck.sway(grams, random_sway(edit rng), _ => false), grams, :anything)
}

test "a gentler one needs a longer limit" {
  easing = Easing { seconds: 6.0 }
  var usual = ready_deck(exact), patient = ready_deck(Limits { ..exact, easing_us: 6_000_000 })
  [box] = usual.change_load(25_000, easing, 4000) else panic("there should be one box")
  expect 25_000 - box.grams > box.uncertainty_grams
  expect_covered(patient.change_load(25_000, easing, 4000), 25_000, :slow_creep)
}

test "a box is within its uncertainty if the last one was lifted off gently" {
  var deck = ready_deck(Limits { calibration_ppm: 0 })
  expect_covered(deck.change_load(25_000, at_once, 6000), 25_000, :rest)

  // After a minute, the zero may rise by all of what's still coming off.
  easing = Easing { seconds: each(0.3, 1.0, 2.0) }
  while deck.weigher.water_milligrams() == 0 { expect deck.change_load(0, easing, 1) == [] }
  expect_covered(deck.change_load(18_000, at_once, 100), 18_000, :picked_creep)
}

test "or if it crept and swung at once as it was lifted" (seed: Int) {
  var rng = random.new(seed), deck = ready_deck(Limits { calibration_ppm: 0 }, 0.4 * rng.float())
  for _ in 0..5 {
    expect deck.change_load(25_000, at_once, 100).size == 1
    deck.weigher.note_gap(6000)

    // The next box lands as soon as the zero has been set from what's still coming off.
    water = deck.weigher.water_milligrams()
    expect deck.sway(0, random_sway(edit rng), each => each.water_milligrams() != water) == []
    expect_covered(deck.change_load(18_000, at_once, 100), 18_000, :anything)
    expect deck.change_load(0, at_once, 200) == []
  }
}

test "a box counts if it's lowered onto a platform that's empty, but splashed or loosely judged" {
  (splash, steady_grams) = each((49, 10), (0, 100))
  var deck = ready_deck(Limits { steady_grams })
  expect deck.change_load(splash, at_once, 100) == [] and deck.weigher.is_ready
  expect_covered(deck.lower(2500, 2.0), 2500, :lowering(steady_grams))
}

test "so does any box, lowered at any pace onto any platform that's shown as ready" (seed: Int) {
  var rng = random.new(seed)
  steady_grams = rng.between(5, 100)
  var deck = ready_deck(Limits { ..exact, steady_grams }, 0.4 * rng.float())
  expect deck.change_load(rng.between(-49, 49), at_once, 200) == [] and deck.weigher.is_ready
  grams = rng.between(2500, 50_000)
  expect_covered(deck.lower(grams, 0.01 + 1.99 * rng.float()), grams, :lowering(steady_grams))
}

test "a box is within its uncertainty however the dry platform was held up before it" (seed: Int) {
  var rng = random.new(seed), deck = ready_deck(exact, 0.4 * rng.float())
  for _ in 0..rng.between(1, 3) {
    expect deck.change_load(-rng.below(50), at_once, rng.between(1, 300)) == []
  }

  grams = rng.between(2100, 50_000)
  expect_covered(deck.change_load(grams, at_once, 100), grams, :anything)
}

test "a splash stays in the uncertainty when a box's landing begins with a dip" {
  var deck = ready_deck(Limits { ..exact, steady_grams: 15 })
  expect deck.change_load(44, at_once, 200) == []

  // The cubic undershoots just before so sharp a rise, by too little to unsettle the window.
  expect_covered(deck.lower(42_538, 0.0705), 42_538, :lowering(15))
}

test "a box that's just heavy enough counts, though it first looks settled when it's too light" {
  var deck = ready_deck(Limits {})
  expect_covered(deck.change_load(2040, Easing { seconds: 1.0 }, 3000), 2040, :picked_creep)
}

// A load that creeps is judged to the gram, but a swing can put a window's mean a few grams out.
test "near the lightest box, what counts doesn't depend on how it's put down" (seed: Int) {
  var rng = random.new(seed)
  hertz = if rng.below(2) == 0 { 0.0 } else { 1.0 + 9.0 * rng.float() }
  easing = Easing { seconds: 0.01 + 1.99 * rng.float(), hertz }
  margin = rng.between(if hertz == 0.0 { 1 } else { 10 }, 120)
  heave = 0.4 * rng.float()
  var heavier = ready_deck(exact, heave), lighter = ready_deck(exact, heave)
  expect_covered(heavier.change_load(2000 + margin, easing, 3000), 2000 + margin, easing.motion())
  expect lighter.change_load(2000 - margin, easing, 3000) == [] and not lighter.weigher.is_ready
}

// A ready deck with a tare of 3 kg, and an empty tub of `grams` on the platform.
fn deck_with_tub(limits: Limits, heave: F64, grams: Int = 3000) -> Deck {
  var deck = ready_deck(limits, heave)
  deck.weigher.set_tare(3000)
  expect deck.change_load(grams, at_once, 200) == [] and deck.weigher.is_ready
  deck
}

test "fish count if they're tipped at any pace into any tub that's shown as ready" (seed: Int) {
  var rng = random.new(seed)
  steady_grams = rng.between(5, 100)
  excess = rng.between(-49, 49)
  var deck = deck_with_tub(Limits { ..exact, steady_grams }, 0.4 * rng.float(), 3000 + excess)
  grams = rng.between(2500, 50_000)
  recorded = deck.lower(grams, 0.01 + 1.99 * rng.float())
  expect_covered(recorded, grams + excess, :lowering(steady_grams))
}

test "a load that creeps to rest in a tub is judged by its net weight" {
  easing = Easing { seconds: each(0.3, 1.0, 2.0) }
  var heavier = deck_with_tub(exact, 0.4), lighter = deck_with_tub(exact, 0.4)
  expect_covered(heavier.change_load(5010, easing, 3000), 2010, :creep)
  expect lighter.change_load(4990, easing, 3000) == [] and not lighter.weigher.is_ready
}
