// Compares the driver with a plain version, which keeps everything that it has seen in lists and
// works each answer out afresh. It calls none of the driver's code.

import seascale { Calibration, Channel, Frame, Limits, Scale, Status }

// Each count of the fish cell is 10 mg at usual gravity, and the reference is two frames behind.
const calibration = Calibration {
  period_us: 1_000_000,
  fish: Channel { offset: 0, delay_us: 0, high_rail: 8_000_000 },
  reference: Channel { offset: 0, delay_us: 2_000_000, low_rail: -5 },
  reference_rise: 1000,
  test_grams: 1,
  test_rise: 100,
  platform_grams: 5000,
}

// With a short window, slow frames and little room for water, a few steps reach every limit.
const limits = Limits { window_size: 4, max_water_grams: 60 }

type Model {
  // Both lists go back to the last thing that spoiled them.
  frames: List<Frame> = [],
  masses: List<Int> = [],
  zero: Int = 5_000_000,
  seconds_since_zero: Int = 0,
  was_empty: Bool = false,
  boxes: List<Int> = [],
}

// In milligrams, if the last four masses have a standard deviation of at most 10 g.
fn Model.settled_mass(self) -> Int? {
  last = @masses.last_items(4)
  if last.size < 4 { return none }
  mean = F64(last.sum()) / 4.0
  var variance = 0.0
  for mass in last { variance += (F64(mass) - mean).powi(2) / 4.0 }
  if variance <= 1e8 { last.sum() / 4 } else { none }
}

fn Model.is_empty_at(self, mass: Int) -> Bool { 4_950_000 <= mass <= @zero + 50_000 }

fn Model.forget(edit self) {
  @frames.clear()
  @masses.clear()
}

fn Model.push(edit self, frame: Frame) -> Status {
  @seconds_since_zero += 1
  if frame.fish >= 8_000_000 or frame.reference <= -5 {
    @forget()
    return :saturated
  }

  @frames.push(frame)
  [_, _, felt_by_fish, _, felt_by_reference, _] = @frames.last_items(6) else return :moving
  if felt_by_reference.reference < 250 {
    @masses.clear()
    return :unreadable
  }

  @masses.push(felt_by_fish.fish * 10_000 / felt_by_reference.reference)
  mass = @settled_mass() else return :moving
  if @was_empty and mass - @zero >= 2_000_000 { @boxes.push((mass - @zero + 500) / 1000) }
  @was_empty = @is_empty_at(mass)
  if not @was_empty {
    return if mass < @zero { :underweight } else { :occupied }
  }

  if @seconds_since_zero >= 4 and @masses.last_items(4).all(each => @is_empty_at(each)) {
    @zero = min(mass, min(@zero + 1000 * @seconds_since_zero, 5_060_000))
    @seconds_since_zero = 0
  }

  :empty
}

fn Model.zero_by_hand(edit self) -> Bool {
  mass = @settled_mass() else return false
  if not (4_950_000 <= mass <= 5_060_000) { return false }
  @zero = mass
  @seconds_since_zero = 0
  true
}

table Load | grams: Int {
  nothing  | 0
  damp     | 15
  wet      | 45
  soaked   | 65
  lifted   | -55
  fish     | 1990
  small    | 2020
  large    | 25_000
}

table Gravity | thousandths: Int {
  usual       | 1000
  crest       | 700
  trough      | 1337
  falling     | 100
}

type Frames = Int where 1 <= it <= 30

type Step =
  | hold(Load, Gravity, Frames)
  | weigh(Load)
  | saturate_fish
  | saturate_reference
  | gap
  | zero

fn held(load: Load, gravity: Gravity, count: Size) -> List<Frame> {
  fish = (5000 + load.grams) * gravity.thousandths / 10
  List.filled(count, Frame { fish, reference: gravity.thousandths })
}

fn frames_of(step: Step) -> List<Frame> {
  match step {
    :hold(load, gravity, count) => held(load, gravity, count)
    :weigh(load) => held(:nothing, :usual, 10) + held(load, :usual, 10)
    :saturate_fish => [Frame { fish: 8_000_000, reference: 1000 }]
    :saturate_reference => [Frame { fish: 500_000, reference: -5 }]
    :gap | :zero => []
  }
}

test "the driver agrees with the plain version after every frame" (steps: List<Step>) {
  var scale = Scale.new(calibration, "COD", limits), model = Model {}
  for step in steps {
    if step is :gap {
      scale.note_gap()
      model.forget()
    }

    if step is :zero {
      if model.zero_by_hand() { scale.zero_by_hand() } else { expect scale.zero_by_hand() fails _ }
    }

    for frame in frames_of(step) {
      _ = scale.push(frame)
      expect model.push(frame) == scale.weigher.status
      expect scale.weigher.is_ready == model.was_empty
      expect scale.weigher.water_milligrams() == model.zero - 5_000_000
      expect scale.logbook.boxes.map(box => box.grams) == model.boxes
    }
  }

  expect scale.logbook.total("COD") == model.boxes.sum()
}
