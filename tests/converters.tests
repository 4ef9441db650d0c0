// Converters that stop following their cells or lose frames, on the scale that README.md sets up.

import math { tau }
import seascale { Frame, FrozenFrames, Limits }
import ./quay { calibration, live, stay, whole_counts }
import ./trials { Trial, cod }

// Frames 0 to 199 are live and empty.
fn ready_trial(limits: Limits = Limits {}) -> Trial {
  var trial = Trial.new(limits: limits)
  trial.push_to(199, at => live(at, 0))
  expect trial.scale.weigher.is_ready
  trial
}

// The fish converter stuck when about half of a 25 kg box had landed.
fn stuck_landing(at: Int) -> Frame { Frame { ..live(at, 0), fish: 1_511_300 } }

test "a fish converter that sticks as a box lands records nothing" {
  var trial = ready_trial()
  trial.push_to(399, stuck_landing)
  expect trial.boxes == [] and trial.scale.weigher.is_ready
  expect trial.statuses[238] == :moving and trial.shows(:frozen, 239, 399)
  expect trial.scale.zero_by_hand() fails :not_settled
}

test "once it's live again, the box is weighed from a whole new window" {
  var trial = ready_trial()
  trial.push_to(399, stuck_landing)
  trial.push_to(599, at => live(at, 25_000))
  expect trial.shows(:moving, 400, 484)
  expect trial.boxes == [(485, cod(25_000, 17))]
}

test "a freeze doesn't make a recorded box new" {
  var trial = ready_trial()
  trial.push_to(399, at => live(at, 25_000))
  trial.push_to(499, at => Frame { ..live(at, 25_000), reference: 2_481_760 })
  trial.push_to(699, at => live(at, 25_000))
  expect trial.boxes == [(285, cod(25_000, 15))]
  expect trial.statuses[438] == :occupied and trial.shows(:frozen, 439, 499)
  expect trial.shows(:moving, 500, 584) and trial.shows(:occupied, 585, 699)
}

test "one reading short of a freeze changes nothing" {
  var trial = ready_trial()
  trial.push_to(238, at => Frame { ..live(at, 0), reference: 2_481_752 })
  trial.push_to(299, at => live(at, 0))
  expect trial.shows(:empty, 200, 299)
}

test "a gap neither restarts a converter's count nor adds to it" {
  var trial = ready_trial()
  trial.push_to(219, stuck_landing)
  trial.scale.note_gap(5)
  trial.push_to(399, stuck_landing)
  expect trial.statuses.find(:frozen) == 239 and trial.boxes == []
}

test "nor does the other cell's saturation restart it" {
  var trial = ready_trial()
  trial.push_to(219, stuck_landing)
  trial.push_to(229, at => Frame { ..stuck_landing(at), reference: 8_388_607 })
  trial.push_to(399, stuck_landing)
  expect trial.shows(:saturated, 220, 229) and trial.statuses.find(:frozen) == 239
}

test "with the check off, a stuck reading is taken for a true one" {
  var trial = ready_trial(Limits { frozen_frames: 0 })
  trial.push_to(399, stuck_landing)
  expect trial.boxes == [(285, cod(12_375, 8))]
}

test "the check can't be set to one frame, or to less than none" {
  frames = each(-1, 0, 1, 2, Int.max_value())
  expect (FrozenFrames.of(frames) is none) == (frames is -1 | 1)
}

test "a converter that stays at its rail is saturated, and never frozen" {
  var narrow = calibration
  narrow.fish.low_rail = -4_194_304
  narrow.fish.high_rail = 4_194_303
  var trial = Trial.new(calibration: narrow)
  trial.push_to(199, at => live(at, 0))
  trial.push_to(399, at => Frame { ..live(at, 0), fish: 4_194_303 })
  expect trial.shows(:saturated, 200, 399) and trial.boxes == []
}

// What `counts` at usual gravity reads as in a slow swell, through a converter with this delay.
fn in_swell(counts: Int, at: Int, delay_seconds: F64) -> Int {
  gravity = 1.0 + 0.05 * (tau * (F64(at) / 100.0 - delay_seconds) / 12.0).sin()
  whole_counts(F64(counts) * gravity)
}

test "a reference that sticks in a swell records nothing" {
  var trial = Trial.new()
  trial.push_to(2999, at => {
    grams = if at >= 300 { 25_000 } else { 0 }
    Frame {
      fish: 41_300 + in_swell(80 * (6000 + grams), at, 0.0125) + at % 2,
      reference: -18_250 + in_swell(2_500_000, min(at, 290), 0.047),
    }
  })

  expect trial.boxes == [] and trial.statuses[328] == :moving and trial.shows(:frozen, 329, 2999)
}

test "a gap of no frames still makes a box wait for a whole new window" {
  var trial = Trial.new([stay(25_000, 200, 599)])
  trial.note_gap_after(230, 0)
  trial.run_to(1399)
  expect trial.boxes == [(316, cod(25_000, 15))] and trial.misses == []
}

test "so with one after every frame, nothing is weighed or missed" {
  var trial = Trial.new([stay(25_000, 200, 599)])
  for at in 0..1400 {
    trial.note_gap_after(at, 0)
    expect not trial.scale.weigher.is_ready
  }

  expect trial.boxes == [] and trial.misses == []
}
