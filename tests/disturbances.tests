// What acts on the cells besides the box, on the scale that README.md sets up.

import math { tau }
import seascale { Frame, Limits, MissedLoad }
import ./quay { frame_of, stay, whole_counts }
import ./trials { Trial, cod }

test "a platform that was held up just before a box adds that to its uncertainty" {
  (held_grams, grams, uncertainty_grams) = each((-45, 25_045, 60), (0, 25_000, 15))
  var trial = Trial.new([stay(held_grams, 300, 499), stay(25_000, 500, 799)])
  trial.run_to(2999)
  expect trial.box_frames() == [585] and trial.miss_frames() == []
  expect trial.scale.logbook.boxes == [cod(grams, uncertainty_grams)]
}

test "8 g of water on the known mass takes 198 g off a box, which is outside its uncertainty" {
  var trial = Trial.new()
  trial.push_to(1399, at => Frame {
    ..frame_of([stay(25_000, 200, 599)], at),
    reference: 2_501_750 + at % 2,
  })

  expect trial.boxes == [(285, cod(24_802, 62))] and trial.misses == []
}

// A 25 kg box is on from frame 200 to 599, while an engine shakes the deck by 1% of gravity.
fn shaken_trial(hertz: F64, limits: Limits = Limits {}) -> Trial {
  var trial = Trial.new(limits: limits)
  trial.push_to(1399, at => {
    grams = if 200 <= at <= 599 { 25_000 } else { 0 }
    seconds = F64(at) / 100.0
    Frame {
      fish: 41_300 + shaken(80 * (6000 + grams), hertz, seconds - 0.0125) + at % 2,
      reference: -18_250 + shaken(2_500_000, hertz, seconds - 0.047) + at % 2,
    }
  })

  trial
}

fn shaken(counts: Int, hertz: F64, seconds: F64) -> Int {
  whole_counts(F64(counts) * (1.0 + 0.01 * (tau * hertz * seconds).sin()))
}

test "vibration at 25 Hz keeps a box from settling, unless more scatter is allowed" {
  usual = shaken_trial(25.0)
  expect usual.boxes == [] and usual.misses == [(624, MissedLoad { reason: :unsettled })]
  loose = shaken_trial(25.0, Limits { steady_grams: 60 })
  expect loose.boxes == [(285, cod(25_000, 45))] and loose.misses == []
}

test "so it does from 20 to 30 Hz" {
  hertz = F64(each(20..=30))
  expect shaken_trial(hertz).boxes == []
  [(_, box)] =
    shaken_trial(hertz, Limits { steady_grams: 60 }).boxes else panic("there should be one box")
  expect (box.grams - 25_000).abs() <= box.uncertainty_grams
}
