// The whole driver, on the simulated boat.

import math { tau }
import random
import ./simulator { Sea, Simulator, calibration, frame_rate }

// Returns the boxes that were recorded.
fn Scale.run(edit self, edit boat: Simulator, seconds: Int) -> List<CatchBox> {
  List.filled_by(seconds * frame_rate, _ => @push(boat.next_frame())).filter_map(box => box)
}

// Puts a box on for three seconds, and leaves the platform empty for three more.
fn Scale.weigh(edit self, edit boat: Simulator, grams: Int) -> List<CatchBox> {
  boat.set_load(grams)
  recorded = @run(edit boat, 3)
  boat.set_load(0)
  recorded + @run(edit boat, 3)
}

fn ready_scale(edit boat: Simulator) -> Scale {
  var scale = Scale.new(calibration(), "COD")
  expect scale.run(edit boat, 2) == [] and scale.weigher.is_ready
  scale
}

fn is_right(recorded: [CatchBox], grams: Int) -> Bool {
  [box] = recorded else return false
  (box.grams - grams).abs() <= min(box.uncertainty_grams, 10) and box.uncertainty_grams <= 100
}

test "in any sea, with spray, each box is recorded once and to within 10 g" {
  seed = each(0..4)
  var boat = Simulator.new(each(Sea.all), seed), rng = random.new(seed)
  boat.spray_grams_per_second = 0.8
  var scale = ready_scale(edit boat)
  for _ in 0..25 {
    grams = rng.between(2100, 60_000)
    expect is_right(scale.weigh(edit boat, grams), grams)
  }

  expect scale.logbook.boxes.size == 25 and scale.logbook.misses == []
  expect boat.water_grams > 120.0
  expect (F64(scale.weigher.water_milligrams()) / 1000.0 - boat.water_grams).abs() < 5.0
}

// The sums are those from before a swing was allowed for in the drift. An ordinary box mustn't wait
// for that, and may pay for it with at most twice the uncertainty.
test "ordinary boxes are recorded as soon as they settle, and are fairly certain" {
  (sea, frames_before, uncertainty_before) =
    each((Sea.harbor, 31_800, 6956), (:moderate, 31_831, 6891), (:gale, 31_972, 7068))
  var boat = Simulator.new(sea), rng = random.new(1), frames = 0
  var scale = ready_scale(edit boat)
  for _ in 0..200 {
    boat.set_load(rng.between(2100, 60_000))
    while scale.push(boat.next_frame()) is none { frames += 1 }
    boat.set_load(0)
    expect scale.run(edit boat, 3) == []
  }

  expect frames <= frames_before
  expect scale.logbook.boxes.sum(box => box.uncertainty_grams) <= 2 * uncertainty_before
}

test "in any sea, a box that creeps and swings is recorded once, within its uncertainty" (
  seed: Int,
) {
  var rng = random.new(seed), boat = Simulator.new(Sea.all[rng.below(Sea.all.size)], seed)
  var scale = ready_scale(edit boat)
  grams = rng.between(2100, 50_000)
  creep_seconds = 0.5 + 1.5 * rng.float()
  swing_seconds = 0.5 + 1.5 * rng.float()
  hertz = 1.0 + 0.5 * rng.float()
  share = 0.2 * rng.float()
  for at in 0..20 * frame_rate {
    seconds = F64(at) / F64(frame_rate)
    swing = share * (-seconds / swing_seconds).exp() * (tau * hertz * seconds).sin()

    // Water is the only load that the simulator adds just as it's given.
    boat.water_grams = F64(grams) * (1.0 - (-seconds / creep_seconds).exp() + swing)
    _ = scale.push(boat.next_frame())
  }

  [box] = scale.logbook.boxes else panic("there should be one box")
  expect (box.grams - grams).abs() <= box.uncertainty_grams
}

test "a box goes under the species that's selected when it settles" {
  var boat = Simulator.new(:moderate)
  var scale = ready_scale(edit boat)
  first = scale.weigh(edit boat, 25_000)
  boat.set_load(18_000)
  expect scale.run(edit boat, 1) == []
  scale.species = "HAD"
  second = scale.run(edit boat, 2)
  expect scale.logbook.boxes == first + second
  expect scale.logbook.totals == Map.of_pairs([("COD", first[0].grams), ("HAD", second[0].grams)])
}

test "slams delay a box, and don't repeat it" {
  var boat = Simulator.new(:gale, each(0..4))
  var scale = ready_scale(edit boat)
  boat.set_load(40_000)
  for _ in 0..10 {
    boat.slam(3.0)
    for _ in 0..frame_rate / 2 { expect scale.push(boat.next_frame()) is none }
  }

  expect is_right(scale.run(edit boat, 2), 40_000)
  boat.slam(3.0)
  expect scale.run(edit boat, 5) == []
}

test "a load that saturates the cell on each wave is only weighed between them" {
  var boat = Simulator.new(:gale, each(0..4))
  var scale = ready_scale(edit boat)
  boat.set_load(90_000)
  [box] = scale.run(edit boat, 20) else panic("there should be one box")
  expect (box.grams - 90_000).abs() <= box.uncertainty_grams <= 130
}

test "a restart keeps the saved boxes, and doesn't count the one that's still on" {
  var boat = Simulator.new(:moderate)
  var scale = ready_scale(edit boat)
  boat.set_load(25_000)
  saved = scale.run(edit boat, 3)
  var restarted = Scale.new(calibration(), "COD", saved: saved)
  expect restarted.weigh(edit boat, 25_000) == []
  next = restarted.weigh(edit boat, 20_000)
  expect restarted.logbook.total("COD") == saved[0].grams + next[0].grams
}

test "after a splash, boxes wait for the zero button" {
  var boat = Simulator.new(:gale)
  var scale = ready_scale(edit boat)
  boat.water_grams = 400.0
  expect scale.run(edit boat, 2) == [] and scale.weigh(edit boat, 25_000) == []
  scale.zero_by_hand()
  expect scale.run(edit boat, 1) == [] and is_right(scale.weigh(edit boat, 25_000), 25_000)
}

test "a box is still weighed right when frames are lost" {
  var boat = Simulator.new(:gale)
  var scale = ready_scale(edit boat)
  boat.set_load(25_000)
  expect scale.run(edit boat, 1) == []
  for _ in 0..37 { _ = boat.next_frame() }
  scale.note_gap(37)
  expect is_right(scale.run(edit boat, 2), 25_000)
}

test "spray that lands while frames are lost is within the next box's uncertainty" {
  var boat = Simulator.new(:moderate)
  boat.spray_grams_per_second = 0.8
  var scale = ready_scale(edit boat)
  for _ in 0..120 * frame_rate { _ = boat.next_frame() }
  scale.note_gap(120 * frame_rate)
  boat.set_load(25_000)
  [box] = scale.run(edit boat, 3) else panic("there should be one box")
  expect (box.grams - 25_000).abs() <= box.uncertainty_grams <= 160
}

// The ways that the scale can lose sight of its platform.
type Outage = lost_frames | saturation | free_fall | shaking

fn Scale.sit_out(edit self, edit boat: Simulator, outage: Outage, frames: Int) {
  for at in 0..frames {
    frame = boat.next_frame()
    seen = match outage {
      :lost_frames => continue
      :saturation => Frame { ..frame, fish: calibration().fish.high_rail }
      :free_fall => Frame { fish: 0, reference: 0 }
      :shaking => Frame { ..frame, fish: frame.fish + at % 3 * 50_000 }
    }

    expect @push(seen) is none
  }

  if outage is :lost_frames { @note_gap(frames) }
}

test "so is spray that lands while the platform is out of sight for any reasons" (seed: Int) {
  var rng = random.new(seed), boat = Simulator.new(Sea.all[rng.below(Sea.all.size)], seed)
  boat.spray_grams_per_second = rng.float()
  var scale = ready_scale(edit boat), seconds = 0
  for _ in 0..rng.between(1, 3) {
    length = rng.between(1, 90)
    scale.sit_out(edit boat, Outage.all[rng.below(Outage.all.size)], length * frame_rate)
    seconds += length
  }

  boat.set_load(25_000)
  [box] = scale.run(edit boat, 3) else panic("there should be one box")
  expect (box.grams - 25_000).abs() <= box.uncertainty_grams <= seconds + 100
}

// Either converter sticks at its last reading, for a moment or for many seconds. That's at any time
// from before a box lands until after it's weighed.
test "whenever a converter sticks, a box is recorded once and within its uncertainty" (seed: Int) {
  var rng = random.new(seed), boat = Simulator.new(Sea.all[rng.below(Sea.all.size)], seed)
  var scale = ready_scale(edit boat), stuck = boat.next_frame()
  _ = scale.push(stuck)
  grams = rng.between(2100, 60_000)
  is_fish = rng.below(2) == 0
  start = rng.below(4 * frame_rate)
  end = start + rng.between(1, if rng.below(2) == 0 { frame_rate } else { 20 * frame_rate })
  for at in 0..end + 4 * frame_rate {
    if at == frame_rate { boat.set_load(grams) }
    var frame = boat.next_frame()
    if at < start { stuck = frame }
    if start <= at < end {
      if is_fish { frame.fish = stuck.fish } else { frame.reference = stuck.reference }
    }

    _ = scale.push(frame)
    expect scale.weigher.is_ready == scale.logbook.boxes.is_empty()
  }

  [box] = scale.logbook.boxes else panic("there should be one box")
  expect (box.grams - grams).abs() <= box.uncertainty_grams
}

test "the uncertainty covers a delay that's half a millisecond out" {
  var told = calibration()
  told.reference.delay_us += each(-500, 500)
  var boat = Simulator.new(:moderate), scale = Scale.new(told, "COD")
  expect scale.run(edit boat, 2) == []
  for _ in 0..25 { expect is_right(scale.weigh(edit boat, 25_000), 25_000) }
}

// A second isn't long enough for the platform to settle, and drip comes too suddenly to be zeroed.
test "when the crew hurries or the boxes drip, each one is recorded or missed" {
  (seconds_between, most_drip) = each((1, 0), (3, 30))
  var boat = Simulator.new(each(Sea.all)), rng = random.new(1)
  var scale = ready_scale(edit boat)
  for count in 1..=100 {
    grams = rng.between(2100, 60_000)
    boat.set_load(grams)
    recorded = scale.run(edit boat, 3)
    boat.water_grams += F64(rng.between(0, most_drip))
    boat.set_load(0)
    expect scale.run(edit boat, seconds_between) == []
    expect scale.logbook.boxes.size + scale.logbook.misses.size == count
    if recorded.is_empty() {
      miss = scale.logbook.misses.last() else panic("there should be a miss")
      water = boat.water_grams.to_int_clamped(0, 3000)
      expect miss.reason == :not_ready
        and miss.grams is some(noted)
        and grams - 10 <= noted <= grams + water + 10
    }
  }

  expect scale.logbook.misses.size > 50
}

// Some tares make the box an empty tub, and some put it where spray takes it from light to heavy.
test "whatever is done to the tare, a recorded box that lies still is one box and no miss" (
  seed: Int,
) {
  var rng = random.new(seed), boat = Simulator.new(Sea.all[rng.below(Sea.all.size)], seed)
  boat.spray_grams_per_second = rng.float()
  var scale = ready_scale(edit boat)
  tub = rng.below(2) * 3000
  grams = tub + rng.between(2100, 60_000)
  scale.set_tare(tub)
  boat.set_load(grams)
  expect scale.run(edit boat, 3).size == 1
  for _ in 0..25 {
    match rng.below(10) {
      0 => scale =
        Scale.new(calibration(), "COD", Limits {}, scale.logbook.boxes, scale.logbook.misses)
      1 => scale.sit_out(edit boat, [Outage.lost_frames, :saturation, :free_fall][rng.below(3)], 50)
      2 => scale.set_tare(tub)
      3 => scale.set_tare(grams)
      4 => scale.set_tare(grams - rng.between(1880, 2020))
      else => scale.set_tare(rng.below(2 * grams))
    }

    for _ in 0..rng.below(120) { _ = scale.push(boat.next_frame()) }
  }

  boat.set_load(0)
  expect scale.run(edit boat, 3) == [] and scale.weigher.is_ready
  expect scale.logbook.boxes.size == 1 and scale.logbook.misses == []
}
