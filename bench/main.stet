// Runs a day of frames through the driver for each sea, and prints how fast and how right it was.
// Only the driver is timed, and not the simulator.

import random
import seascale { CatchBox, Frame, Scale }
import seascale/simulator { Sea, Simulator, calibration, frame_rate }

const seconds_per_box = 8
const boxes_per_day = 24 * 3600 / seconds_per_box

// The frames of a day's work, and what each box really weighed.
type Day { frames: List<Frame> = [], true_grams: List<Int> = [] }

fn simulate_day(sea: Sea) -> Day {
  var boat = Simulator.new(sea), rng = random.new(1), day = Day {}
  boat.spray_grams_per_second = 0.5
  for box in 0..boxes_per_day {
    if box % 100 == 0 { boat.water_grams = 0.0 }  // Someone wipes the platform.
    grams = rng.between(2100, 60_000)
    day.true_grams.push(grams)
    for load in [0, grams] {
      boat.set_load(load)
      for _ in 0..seconds_per_box * frame_rate / 2 { day.frames.push(boat.next_frame()) }
    }
  }

  day
}

fn accuracy(boxes: [CatchBox], true_grams: [Int]) -> Text {
  if boxes.size != true_grams.size {
    return "{boxes.size} boxes, but {true_grams.size} were landed"
  }

  var worst = 0, outside = 0, total_error = 0
  for at, box in boxes {
    error = box.grams - true_grams[at]
    worst = max(worst, error.abs())
    outside += Int(error.abs() > box.uncertainty_grams)
    total_error += error
  }

  "{boxes.size} boxes, worst {worst} g out, {outside} past their uncertainty, total {total_error} g out"
}

fn main() {
  for sea in Sea.all {
    day = simulate_day(sea)
    var scale = Scale.new(calibration(), "COD")
    start = Clock.monotonic()
    for frame in day.frames { _ = scale.push(frame) }
    nanoseconds = (Clock.monotonic() - start).float_seconds() * 1e9 / F64(day.frames.size)
    report = accuracy(scale.logbook.boxes, day.true_grams)
    Console.print("{sea.name}: {nanoseconds.to_fixed(1)} ns a frame, {report}")
  }
}
