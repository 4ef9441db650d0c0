// Compares the driver with a plain version, which keeps everything that it has seen in lists and
// works each answer out afresh. It calls none of the driver's code.

import random
import seascale {
  Calibration, CatchBox, Channel, Frame, Limits, Logbook, Miss, MissReason, Scale, Status,
}

data Setup { calibration: Calibration, limits: Limits }

type Heft = heavy | light | neither

// Something that happened while a load was on.
type Event = recorded | not_ready | interrupted | settled(Int)

// Masses are in milligrams.
type Model {
  calibration: Calibration,
  limits: Limits,
  pushed: List<Frame> = [],
  // These two lists go back to the last thing that spoiled them.
  frames: List<Frame> = [],
  masses: List<Int> = [],
  zero: Int,
  frames_since_zero: Int = 0,
  masses_at_zero: List<Int> = [],
  empties_since_zero: List<Int> = [],
  was_empty: Bool = false,
  tare: Int = 0,
  // The tare of each box that may still be on, and the load when the platform was last empty.
  tares_still_on: List<Int> = [0],
  last_empty_load: Int = 0,
  boxes: List<CatchBox> = [],
  // One for each frame, and one for each gap.
  hefts: List<Heft> = [],
  // Likewise, whether each showed that the recorded boxes were gone.
  boxes_gone: List<Bool> = [],
  // What was left on when each recorded load went off, while it may still be there.
  left_on: List<Int> = [],
  // This is none while no load is on.
  events: List<Event>? = some([:recorded]),
  misses: List<Miss> = [],
}

fn Model.new(setup: Setup) -> Model {
  dry = setup.calibration.platform_grams * 1000
  Model { calibration: setup.calibration, limits: setup.limits, zero: dry }
}

fn Model.dry(self) -> Int { @calibration.platform_grams * 1000 }

fn Model.lowest_zero(self) -> Int { @dry() - @limits.empty_grams * 1000 }

fn Model.highest_zero(self) -> Int { @dry() + @limits.max_water_grams * 1000 }

fn Model.window(self) -> List<Int> { @masses.last_items(@limits.window_size) }

// The standard deviation, rounded up. The variance is half the mean square of all the differences.
fn scatter_of(masses: [Int]) -> Int {
  squares = masses.sum(a => masses.sum(b => (a - b).pow(2)))
  if squares == 0 { return 0 }
  (squares.ceil_div(2 * masses.size.pow(2)) - 1).isqrt() + 1
}

const step_percents: List<List<Int>> = [
  [10, 30, 16, -8, -4, -3, 18, 20, 21],
  [5, 9, -10, -14, 6, 17, 37, 29, 21],
  [-3, -9, -1, 16, 25, 30, 22, 16, 4],
]

// The fastest of the speeds that driver/drift.stet describes, times the easing time.
fn Model.drift_of(self, masses: [Int]) -> Int {
  if masses.is_empty() { return 0 }
  plain = @plain_drift_of(masses)
  span_us = (masses.size - 1) * @calibration.period_us
  most = max(plain, (12 * scatter_of(masses) * @limits.easing_us).ceil_div(span_us))
  if masses.size < 10 { return most }

  // With each mass repeated ten times, the tenths are whole.
  repeated = masses.flat_map(mass => List.filled(10, mass))
  means = repeated.chunks(masses.size).map(tenth => tenth.sum() / tenth.size)
  drifts = step_percents.map(percents => {
    step = List.filled_by(9, at => percents[at] * (means[at + 1] - means[at])).sum()
    per_window = (10 * step.abs()).ceil_div(100)
    (per_window * @limits.easing_us).ceil_div(masses.size * @calibration.period_us)
  })

  (drifts.max() else 0).clamp(plain, most)
}

// The speed from the older half to the newer, times the easing time. A mass counts once for each
// step from the nearer end of its half.
fn Model.plain_drift_of(self, masses: [Int]) -> Int {
  half = masses.size / 2
  if half == 0 { return 0 }
  older = nested(masses.first_items(half))
  newer = nested(masses.last_items(half))
  change = (newer.sum() - older.sum()).abs().ceil_div(older.size)
  (change * @limits.easing_us).ceil_div((masses.size - half) * @calibration.period_us)
}

// The masses, then those without the two at the ends, and so on inward.
fn nested(masses: [Int]) -> List<Int> {
  List.filled_by(masses.size.ceil_div(2), n => copy masses[n..masses.size - n]).flat_map(xs => xs)
}

fn Model.settled_mass(self) -> Int? {
  last = @window()
  if last.size < @limits.window_size { return none }
  if scatter_of(last) <= @limits.steady_grams * 1000 { last.sum() / last.size } else { none }
}

fn Model.net(self, mass: Int) -> Int { mass - @zero - @tare }

fn Model.is_bare_at(self, mass: Int) -> Bool {
  @lowest_zero() <= mass <= @zero + @limits.empty_grams * 1000
}

fn Model.is_tub_at(self, mass: Int) -> Bool {
  mass > @zero and not @is_bare_at(mass) and @net(mass).abs() <= @limits.empty_grams * 1000
}

fn Model.is_empty_at(self, mass: Int) -> Bool { @is_bare_at(mass) or @is_tub_at(mass) }

fn Model.possible_water(self) -> Int {
  microseconds = @frames_since_zero * @calibration.period_us
  min(microseconds * @limits.water_milligrams_per_second / 1_000_000, @highest_zero() - @dry())
}

// The terms that README.md lists, in its order.
fn Model.uncertainty_grams(self, whole_load: Int) -> Int {
  terms = [
    scatter_of(@window()) + @drift_of(@window()),
    scatter_of(@masses_at_zero) + @drift_of(@masses_at_zero),
    @empties_since_zero.map(mass => (mass - @zero).abs()).max() else 0,
    @possible_water(),
    if @zero < @dry() { @dry() - @zero } else { 0 },
    (whole_load * @limits.calibration_ppm).ceil_div(1_000_000),
    500,
  ]
  terms.sum().ceil_div(1000)
}

fn Model.forget(edit self) {
  @frames.clear()
  @masses.clear()
}

fn Model.set_zero(edit self, zero: Int, mass: Int) {
  @zero = zero
  @frames_since_zero = 0
  @masses_at_zero = @window()
  @empties_since_zero = [mass]
}

// The force on a cell at the moment that the slower converter reported one frame ago. It's read off
// the cubic through the four nearest readings, by Lagrange's formula.
fn Model.force_on(self, channel: Channel, readings: [Int]) -> Int? {
  slowest = max(@calibration.fish.delay_us, @calibration.reference.delay_us)
  frames_ago = 1.0 + F64(slowest - channel.delay_us) / F64(@calibration.period_us)
  newest = (slowest - channel.delay_us) / @calibration.period_us
  var force = 0.0
  for ago in newest..newest + 4 {
    var above = F64(try readings.get(readings.size - 1 - ago)), below = 1.0
    for other in newest..newest + 4 {
      if other == ago { continue }
      above *= frames_ago - F64(other)
      below *= F64(ago - other)
    }

    force += above / below
  }

  ((force + 0.5).floor().to_int() else panic("a force is finite")) - channel.offset
}

fn is_saturated(channel: Channel, reading: Int) -> Bool {
  not (channel.low_rail < reading < channel.high_rail)
}

fn Model.is_frozen(self) -> Bool {
  last = @pushed.last_items(@limits.frozen_frames)
  fish = Set.of(last.map(frame => frame.fish))
  reference = Set.of(last.map(frame => frame.reference))
  last.size == @limits.frozen_frames and (fish.size == 1 or reference.size == 1)
}

fn Model.push(edit self, frame: Frame) -> Status {
  boxes_before = @boxes.size
  status = @weigh(frame)
  @hefts.push(@heft_of(frame))
  suspect = @follow_recorded_boxes(status)
  if @boxes.size > boxes_before {
    @events = some((@events else []) + [Event.recorded])
  } else if status is :empty or @has_run(:light) {
    if @events.take() is some(events) {
      if not events.has(:recorded) {
        @misses.push(miss_of(events))
      } else if suspect is some(load) {
        @left_on.push(load)
      }
    }
  } else if @events is none and @has_run(:heavy) {
    most_gain = (@limits.max_water_grams + @limits.empty_grams) * 1000
    is_known = suspect is some(load) and @left_on.any(left => load - left <= most_gain)
    @events = some(if is_known { [Event.recorded] } else { [] })
    if is_known { @left_on.clear() }
  }

  if not @was_empty { @happen(:not_ready) }
  if status is :saturated | :frozen | :unreadable { @happen(:interrupted) }
  if @settled_mass() is some(mass) and @net(mass) >= @limits.min_box_grams * 1000 {
    @happen(:settled(@net(mass)))
  }

  status
}

// Returns the latest frame's load, if it wouldn't be light under some recorded box's own tare.
fn Model.follow_recorded_boxes(edit self, status: Status) -> Int? {
  load = @masses.last().map(mass => mass - @zero)
  light = (@limits.min_box_grams - @limits.empty_grams) * 1000
  may_be_box = load is some(seen) and @tares_still_on.any(tare => seen - tare >= light)
  @boxes_gone.push(load is not none and not may_be_box)
  gone_frames = @boxes_gone.last_items(@limits.load_frames).count(is_gone => is_gone)
  if gone_frames == @limits.load_frames or (status is :empty and not may_be_box) {
    @left_on.clear()
  }

  if status is :empty and load is some(seen) { @left_on = @left_on.map(left => min(left, seen)) }
  if may_be_box { load } else { none }
}

fn Model.heft_of(self, frame: Frame) -> Heft {
  lightest_box = @zero + @tare + @limits.min_box_grams * 1000
  if frame.fish >= @calibration.fish.high_rail and @left_on.is_empty() { return :heavy }
  mass = @masses.last() else return :neither
  if mass >= lightest_box { return :heavy }
  if mass < lightest_box - @limits.empty_grams * 1000 { :light } else { :neither }
}

fn Model.has_run(self, heft: Heft) -> Bool {
  @hefts.last_items(@limits.load_frames).count(each => each == heft) == @limits.load_frames
}

fn Model.happen(edit self, event: Event) {
  if edit @events is some(events) { events.push(event) }
}

fn miss_of(events: [Event]) -> Miss {
  var reason = MissReason.unsettled
  if events.has(:interrupted) { reason = :interrupted }
  if events.has(:not_ready) { reason = :not_ready }
  nets = events.filter_map(event => if event is :settled(net) { some(net) } else { none })
  Miss { species: "COD", reason, grams: nets.first().map(net => Size((net + 500) / 1000)) }
}

fn Model.note_gap(edit self, lost: Int) {
  @frames_since_zero += lost
  @forget()
  @hefts.push(:neither)
  @boxes_gone.push(false)
  @happen(:interrupted)
}

fn Model.weigh(edit self, frame: Frame) -> Status {
  Calibration { fish, reference, reference_rise, test_grams, test_rise, .. } = @calibration
  @frames_since_zero += 1
  @pushed.push(frame)
  if is_saturated(fish, frame.fish) or is_saturated(reference, frame.reference) {
    @forget()
    return :saturated
  }

  if @is_frozen() {
    @forget()
    return :frozen
  }

  @frames.push(frame)
  load = @force_on(fish, @frames.map(each => Int(each.fish))) else return :moving
  gravity = @force_on(reference, @frames.map(each => Int(each.reference))) else return :moving
  if F64(gravity) < 0.25 * F64(reference_rise) {
    @masses.clear()
    return :unreadable
  }

  @masses.push(Int(i128(load) * test_grams * 1000 * reference_rise / (test_rise * gravity)))
  mass = @settled_mass() else return :moving
  @judge(mass)
}

fn Model.judge(edit self, mass: Int) -> Status {
  net = @net(mass)
  if @was_empty and net >= @limits.min_box_grams * 1000 {
    grams = (net + 500) / 1000
    uncertainty_grams = @uncertainty_grams(mass - @zero)
    @boxes.push(CatchBox { species: "COD", grams, uncertainty_grams, tare_grams: @tare / 1000 })
    @tares_still_on.push(@tare)
    @was_empty = false
  }

  if @is_empty_at(mass) or (@was_empty and @window().any(each => @is_empty_at(each))) {
    @was_empty = true
    if not @is_tub_at(mass) and (@window() + [mass]).any(each => @is_bare_at(each)) {
      @empties_since_zero.push(mass)
    }
  } else if net + @drift_of(@window()) < @limits.min_box_grams * 1000 {
    @was_empty = false
  }

  if not @is_empty_at(mass) {
    return if mass < @zero { :underweight } else { :occupied }
  }

  load = mass - @zero
  margin = @limits.empty_grams * 1000
  @last_empty_load = load
  @tares_still_on.retain(tare => load - tare > margin)
  if @frames_since_zero >= @limits.window_size and @window().all(each => @is_bare_at(each)) {
    @set_zero(min(mass, min(@zero + @possible_water(), @highest_zero())), mass)
  }

  :empty
}

fn Model.set_tare(edit self, grams: Int) {
  @tare = grams * 1000
  short = @limits.min_box_grams * 1000 - (@last_empty_load - @tare)
  if short <= @limits.empty_grams * 1000 and not @tares_still_on.is_empty() { @was_empty = false }
}

fn Model.zero_by_hand(edit self) -> Bool {
  mass = @settled_mass() else return false
  if not (@lowest_zero() <= mass <= @highest_zero()) { return false }
  @set_zero(mass, mass)
  true
}

table Load | grams: Int {
  nothing  | 0
  damp     | 15
  wet      | 45
  soaked   | 65
  lifted   | -55
  fish     | 1990
  small    | 2020
  large    | 25_000
}

table Tub | grams: Int {
  no_tub  | 0
  lid     | 40
  tray    | 70
  basket  | 800
  crate   | 2020
  bin     | 3000
}

table Gravity | thousandths: Int {
  usual       | 1000
  crest       | 700
  trough      | 1337
  falling     | 100
}

type Frames = Int where 1 <= it <= 30
type Wobble = Int where 0 <= it <= 15

type Step =
  | hold(Load, Gravity, Frames)
  | shake(Load, Wobble, Frames)
  | weigh(Load)
  | saturate_fish
  | saturate_reference
  | gap(Frames)
  | zero
  | flicker(Flicker)
  | put_down(Tub)  // It's under every load until the next one is put down.
  | tare(Tub)
  | tare_all(Tub)  // The tare is that of the tub with a large load in it.

// Which converters read a count more at every other frame. At first neither does.
data Flicker { fish: Bool = false, reference: Bool = false }

fn Flicker.add_to(self, frame: Frame, at: Int) -> Frame {
  Frame {
    fish: frame.fish + Int(@fish) * (at % 2),
    reference: frame.reference + Int(@reference) * (at % 2),
  }
}

// What the converters read with `grams` on the platform.
fn Setup.frame(self, grams: Int, gravity: Gravity = :usual) -> Frame {
  Calibration { fish, reference, reference_rise, test_grams, test_rise, .. } = @calibration
  force = (@calibration.platform_grams + grams) * gravity.thousandths
  Frame {
    fish: fish.offset + force * test_rise / (test_grams * 1000),
    reference: reference.offset + gravity.thousandths * reference_rise / 1000,
  }
}

fn Setup.frames_of(self, step: Step) -> List<Frame> {
  match step {
    :hold(load, gravity, count) => List.filled(count, @frame(load.grams, gravity))
    :shake(load, grams, count) => List.filled_by(count, i => @frame(load.grams + i % 3 * grams))
    :weigh(load) => {
      count = @limits.window_size + 6
      List.filled(count, @frame(0)) + List.filled(count, @frame(load.grams))
    }
    :saturate_fish => [Frame { ..@frame(0), fish: @calibration.fish.high_rail }]
    :saturate_reference => [Frame { ..@frame(0), reference: @calibration.reference.low_rail }]
    :gap(_) | :zero | :flicker(_) | :put_down(_) | :tare(_) | :tare_all(_) => []
  }
}

fn compare(setup: Setup, steps: [Step]) -> Logbook {
  var scale = Scale.new(setup.calibration, "COD", setup.limits), model = Model.new(setup)
  var flicker = Flicker {}, with_tub = setup
  for step in steps {
    if step is :flicker(next) { flicker = next }
    if step is :gap(lost) {
      scale.note_gap(lost)
      model.note_gap(lost)
    }

    if step is :zero {
      if model.zero_by_hand() { scale.zero_by_hand() } else { expect scale.zero_by_hand() fails _ }
    }

    if step is :put_down(tub) {
      with_tub.calibration.platform_grams = setup.calibration.platform_grams + tub.grams
    }

    if step is :tare(tub) | :tare_all(tub) {
      grams = tub.grams + if step is :tare_all(_) { Load.large.grams } else { 0 }
      scale.set_tare(grams)
      model.set_tare(grams)
    }

    for exact in with_tub.frames_of(step) {
      frame = flicker.add_to(exact, model.pushed.size)
      misses_before = model.misses.size
      _ = scale.push(frame)
      expect model.push(frame) == scale.weigher.status
      expect scale.weigher.is_ready == model.was_empty
      expect scale.weigher.water_milligrams() == model.zero - model.dry()
      expect scale.logbook.boxes == model.boxes
      expect scale.logbook.misses == model.misses
      expect (scale.weigher.missed is not none) == (model.misses.size > misses_before)
    }
  }

  expect scale.logbook.total("COD") == model.boxes.sum(box => box.grams)
  scale.logbook
}

const round_setup = Setup {
  // Each count of the fish cell is 10 mg at usual gravity, and the reference is two frames behind.
  calibration: Calibration {
    period_us: 1_000_000,
    fish: Channel { offset: 0, delay_us: 0, low_rail: -8_388_608, high_rail: 8_000_000 },
    reference: Channel { offset: 0, delay_us: 2_000_000, low_rail: -5, high_rail: 8_388_607 },
    reference_rise: 1000,
    test_grams: 1,
    test_rise: 100,
    platform_grams: 5000,
  },
  // With a short window, slow frames and little room for water, a few steps reach every limit.
  limits: Limits { window_size: 4, max_water_grams: 60, frozen_frames: 0, load_frames: 3 },
}

test "the driver agrees with the plain version after every frame" (steps: List<Step>) {
  _ = compare(round_setup, steps)
}

fn one_of<T: Copy>(edit rng: random.Rng, choices: [T]) -> T { choices[rng.below(choices.size)] }

// Either cell may be the quicker. The delays are in 32nds of a frame, and the span is a whole
// number of milligrams, so the driver's fixed-point numbers are exact and the answers must be
// equal.
fn random_setup(edit rng: random.Rng) -> Setup {
  window_size = rng.between(2, 10)
  shortest = 800_000.ceil_div(window_size).round_up(32)
  period_us = one_of(edit rng, [shortest, shortest + 9600, 480_000, 1_600_000])
  test_grams = one_of(edit rng, [1, 500, 20_000])
  calibration = Calibration {
    period_us,
    fish: random_channel(edit rng, period_us),
    reference: random_channel(edit rng, period_us),
    reference_rise: one_of(edit rng, [1000, 77_000, 2_500_000]),
    test_grams,
    test_rise: test_grams * one_of(edit rng, [8, 40, 125]),
    platform_grams: one_of(edit rng, [0, 800, 6000]),
  }

  limits = Limits {
    window_size,
    steady_grams: one_of(edit rng, [0, 4, 10, 30]),
    empty_grams: one_of(edit rng, [15, 50, 70]),
    min_box_grams: one_of(edit rng, [1975, 2000, 2020]),
    max_water_grams: one_of(edit rng, [0, 20, 60, 1000]),
    water_milligrams_per_second: u32(one_of(edit rng, [0, 1, 30, 333, 1000, 90_000])),
    calibration_ppm: u16(one_of(edit rng, [0, 77, 500, 65_535])),
    easing_us: one_of(edit rng, [0, 7000, 2_000_000, 10_000_000]),
    frozen_frames: 0,
    load_frames: one_of(edit rng, [1, 2, 5, 20]),
  }

  Setup { calibration, limits }
}

fn random_channel(edit rng: random.Rng, period_us: Int) -> Channel {
  Channel {
    offset: rng.between(-50_000, 50_000),
    delay_us: rng.below(3 * 32) * period_us / 32,
    low_rail: -1_000_000,
    high_rail: 8_000_000,
  }
}

// These favor weighing, since a box's uncertainty is the only sign of much of the zero's state.
fn random_step(edit rng: random.Rng) -> Step {
  load = one_of(edit rng, Load.all)
  count = rng.between(1, 30)
  match rng.below(10) {
    0..=1 => :hold(load, one_of(edit rng, Gravity.all), count)
    2..=3 => :shake(load, rng.below(16), count)
    4 => :shake(:large, rng.below(16), count)
    5..=6 => :weigh(load)
    7..=8 => :zero
    else => one_of(edit rng, [Step.saturate_fish, :saturate_reference, :gap(count)])
  }
}

fn compare_at_random(seed: Int) -> Logbook {
  var rng = random.new(seed)
  setup = random_setup(edit rng)
  compare(setup, List.filled_by(40, _ => random_step(edit rng)))
}

test "so it does with any delays, calibration and limits" (seed: Int) {
  _ = compare_at_random(seed)
}

test "and with windows that are long enough to cut into tenths" (seed: Int) {
  var rng = random.new(seed)
  var setup = random_setup(edit rng)
  setup.limits.window_size = rng.between(10, 23)
  _ = compare(setup, List.filled_by(40, _ => random_step(edit rng)))
}

// The readings have no other noise, so a converter sticks for as long as it doesn't flicker.
fn compare_with_freezes(seed: Int) -> Logbook {
  var rng = random.new(seed), steps = List<Step>()
  var setup = random_setup(edit rng)
  setup.limits.frozen_frames = one_of(edit rng, [2, 3, 5, 12, 40])
  for _ in 0..40 {
    steps.push(:flicker(Flicker { fish: rng.below(4) > 0, reference: rng.below(4) > 0 }))
    steps.push(random_step(edit rng))
  }

  compare(setup, steps)
}

test "and with converters that freeze" (seed: Int) { _ = compare_with_freezes(seed) }

// Each round readies the scale, and then gives it loads that are often too brief to settle.
fn compare_with_brief_loads(seed: Int) -> Logbook {
  var rng = random.new(seed), steps = List<Step>()
  var setup = random_setup(edit rng)
  setup.limits.frozen_frames = one_of(edit rng, [0, 5])

  // With such limits, the platform can settle empty at a heavy frame, or record at a light one.
  if rng.below(3) == 0 {
    setup.limits.steady_grams = 30_000
    setup.limits.empty_grams = 400
  }

  for _ in 0..12 {
    steps.extend([
      Step.flicker(Flicker { fish: true, reference: true }),
      :hold(:nothing, :usual, 20),
    ])
    for _ in 0..3 {
      steps.push(
        :shake(one_of(edit rng, [Load.fish, :small, :large]), rng.below(16), rng.between(1, 8))
      )
      steps.push(match rng.below(8) {
        0 => :gap(1)
        1 => :saturate_fish
        2 => :hold(:large, :falling, 2)
        3 => :flicker(Flicker { fish: true })
        else => :hold(one_of(edit rng, Load.all), :usual, rng.between(1, 3))
      })
    }
  }

  compare(setup, steps)
}

test "and with loads that come and go quickly" (seed: Int) { _ = compare_with_brief_loads(seed) }

// The tare is often the tub's weight, but either may change at any time.
fn compare_with_tubs(seed: Int) -> Logbook {
  var rng = random.new(seed), steps = List<Step>(), tub = Tub.no_tub
  setup = random_setup(edit rng)
  for _ in 0..60 {
    match rng.below(8) {
      0 => {
        tub = one_of(edit rng, Tub.all)
        steps.push(:put_down(tub))
      }
      1..=3 => steps.push(:tare(tub))
      4 => steps.push(:tare(one_of(edit rng, Tub.all)))
      5 => steps.extend([Step.tare_all(tub), :hold(:large, :usual, rng.between(1, 30))])
      else => {}
    }

    steps.push(random_step(edit rng))
  }

  compare(setup, steps)
}

test "and with tubs and tares" (seed: Int) { _ = compare_with_tubs(seed) }

test "those runs record plenty of boxes" {
  expect List.filled_by(60, seed => compare_at_random(seed).boxes.size).sum() >= 150
  expect List.filled_by(60, seed => compare_with_freezes(seed).boxes.size).sum() >= 100
  boxes = List.filled_by(60, seed => compare_with_tubs(seed).boxes).flat_map(each => each)
  expect boxes.count(box => box.tare_grams > 0) >= 100
}

test "and note plenty of misses of each kind" {
  misses = List.filled_by(60, seed => compare_with_brief_loads(seed).misses).flat_map(each => each)
  for reason in MissReason.all { expect misses.count(miss => miss.reason == reason) >= 30 }
  expect misses.count(miss => miss.grams is not none) >= 30
}
