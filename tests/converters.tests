// Converters that stop following their cells, on the scale that README.md sets up.

import math { tau }
import seascale { Calibration, Channel, Frame, Limits, Status, Weigher, Weighing }

const calibration = Calibration {
  period_us: 10_000,
  fish: Channel { offset: 41_300, delay_us: 12_500, low_rail: -8_388_608, high_rail: 8_388_607 },
  reference: Channel {
    offset: -18_250,
    delay_us: 47_000,
    low_rail: -8_388_608,
    high_rail: 8_388_607,
  },
  reference_rise: 2_500_000,
  test_grams: 20_000,
  test_rise: 1_600_000,
  platform_grams: 6000,
}

// What live converters read at the quay, at frame `at`.
fn live(at: Int, grams: Int) -> Frame {
  Frame { fish: 41_300 + 80 * (6000 + grams) + at % 2, reference: 2_481_750 + at % 2 }
}

// A weigher, with its status at each frame so far, and each box with the frame that recorded it.
type Trial { weigher: Weigher, statuses: List<Status> = [], boxes: List<(Int, Weighing)> = [] }

// Pushes the frames from the next one to `last`.
fn Trial.run_to(edit self, last: Int, frame_at: fn(Int) -> Frame) {
  for at in @statuses.size..=last {
    if @weigher.push(frame_at(at)) is some(box) { @boxes.push((at, box)) }
    @statuses.push(@weigher.status)
  }
}

// Frames 0 to 199 are live and empty.
fn ready_trial(limits: Limits = Limits {}) -> Trial {
  var trial = Trial { weigher: Weigher.new(calibration, limits) }
  trial.run_to(199, at => live(at, 0))
  expect trial.weigher.is_ready
  trial
}

// The fish converter stuck when about half of a 25 kg box had landed.
fn stuck_landing(at: Int) -> Frame { Frame { ..live(at, 0), fish: 1_511_300 } }

test "a fish converter that sticks as a box lands records nothing" {
  var trial = ready_trial()
  trial.run_to(399, stuck_landing)
  expect trial.boxes == [] and trial.weigher.is_ready
  expect trial.weigher.zero_by_hand() fails :not_settled
}

// What `counts` at usual gravity reads as in a slow swell, through a converter with this delay.
fn in_swell(counts: Int, at: Int, delay_seconds: F64) -> Int {
  gravity = 1.0 + 0.05 * (tau * (F64(at) / 100.0 - delay_seconds) / 12.0).sin()
  (F64(counts) * gravity).round().to_int() else panic("a sine is finite")
}

test "nor does a reference that sticks in a swell" {
  var trial = Trial { weigher: Weigher.new(calibration) }
  trial.run_to(2999, at => {
    grams = if at >= 300 { 25_000 } else { 0 }
    Frame {
      fish: 41_300 + in_swell(80 * (6000 + grams), at, 0.0125) + at % 2,
      reference: -18_250 + in_swell(2_500_000, min(at, 290), 0.047),
    }
  })

  expect trial.boxes == []
}
