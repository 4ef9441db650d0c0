// Boxes in tubs, on the scale that README.md sets up.

import seascale { CatchBox, Frame, Grams, Miss, MissedLoad, Weigher, Weighing }
import ./quay { Stay, calibration, frame_of, live, stay }
import ./trials { Trial, cod }

fn tared_trial(stays: [Stay], tare_grams: Grams = 3000) -> Trial {
  var trial = Trial.new(stays)
  trial.scale.set_tare(tare_grams)
  trial
}

// Runs to frame 999, and returns each box with the frame that recorded it.
fn Trial.finish(edit self) -> List<(Int, CatchBox)> {
  @run_to(999)
  expect @scale.logbook.boxes == @boxes.map(((_, box)) => box)
  @boxes
}

test "a tare is from 0 to ten tonnes" {
  (grams, is_valid) = each((-1, false), (0, true), (10_000_000, true), (10_000_001, false))
  expect (Grams.of(grams) is not none) == is_valid
}

test "a box and its total are net of the tare, if one is set" {
  stays = [stay(28_000, 200, 399)]
  var tared = tared_trial(stays), untared = Trial.new(stays)
  expect tared.finish() == [(285, cod(25_000, 16, 3000))] and tared.totals() == [("COD", 25_000)]
  expect untared.finish() == [(285, cod(28_000, 16, 0))]
}

test "a weigher with no logbook gives the same weight" {
  var weigher = Weigher.new(calibration)
  weigher.set_tare(3000)
  answers = List.filled_by(1000, at => weigher.push(frame_of([stay(28_000, 200, 399)], at)))
  expect answers[285] == Weighing { grams: 25_000, uncertainty_grams: 16, tare_grams: 3000 }
  expect answers.count(answer => answer is not none) == 1
}

test "a tub with 2,010 g in it is a box" {
  var trial = tared_trial([stay(5010, 200, 399)])
  expect trial.finish() == [(285, cod(2010, 5, 3000))]
}

test "a tub with too little in it, or a load that's lighter than a tub, is neither box nor miss" {
  var trial = tared_trial([stay(each(4900, 3060, 2940), 200, 399)])
  trial.run_to(399)
  expect trial.scale.weigher.status == :occupied and not trial.scale.weigher.is_ready
  expect trial.finish() == [] and trial.miss_frames() == []
}

test "a tare that's too big hides a box" {
  var trial = tared_trial([stay(28_000, 200, 399)], each(26_500, 28_000, 30_000, 10_000_000))
  expect trial.finish() == [] and trial.miss_frames() == []
}

test "a miss's weight is net of the tare that it settled under" {
  var trial = tared_trial([stay(28_000, 200, 399), stay(21_000, 450, 649)])
  if each(false, true) { trial.set_tare_after(600, 4500) }
  expect trial.finish() == [(285, cod(25_000, 16, 3000))] and trial.miss_frames() == [674]
  expect trial.scale.logbook.misses == [Miss { species: "COD", reason: :not_ready, grams: 18_000 }]
}

fn two_tares() -> Trial {
  var trial = tared_trial([stay(28_000, 200, 399), stay(18_000, 600, 799)])
  trial.set_tare_after(250, 4500)
  trial.set_tare_after(550, 0)
  trial
}

test "a box has the tare that's in force when it's recorded" {
  var trial = two_tares()
  expect trial.finish() == [(285, cod(23_500, 16, 4500)), (685, cod(18_000, 11, 0))]
  expect trial.totals() == [("COD", 41_500)]
}

test "a tare applies from the very next frame" {
  (frame, box) = each((284, cod(23_500, 16, 4500)), (285, cod(25_000, 16, 3000)))
  var trial = tared_trial([stay(28_000, 200, 399)])
  trial.set_tare_after(frame, 4500)
  expect trial.finish() == [(285, box)]
}

test "a box keeps its tare through corrections and a restart, but the scale doesn't" {
  var trial = two_tares()
  trial.run_to(999)
  trial.scale.change_species(1, "HAD")
  trial.scale.set_tare(3000)
  var after = trial.restart([])
  expect after.totals() == [("HAD", 23_500), ("COD", 18_000)]
  expect after.scale.logbook.boxes[0].tare_grams == 4500 and after.scale.weigher.tare_grams == 0
  after.scale.void_box(1)
  expect after.scale.logbook.boxes[0].tare_grams == 4500
}

test "an empty tub is an empty platform, and neither a box nor a miss" {
  var trial = tared_trial([stay(3000, 200, 399)])
  trial.run_to(399)
  expect trial.scale.weigher.status == :empty and trial.scale.weigher.is_ready
  expect trial.finish() == [] and trial.miss_frames() == []
}

// The frame and the weight of each box.
fn Trial.weights(edit self) -> List<(Int, Int)> {
  @finish().map(((frame, box)) => (frame, Int(box.grams)))
}

test "a basket that's tipped into a tub is a box, even if the tub was on when the scale started" {
  var trial = tared_trial([stay(3000, each(200, 0), 399), stay(28_000, 400, 599)])
  expect trial.weights() == [(485, 25_000)] and trial.miss_frames() == []
}

test "a full tub can be swapped straight for an empty one" {
  var trial = tared_trial([stay(28_000, 200, 399), stay(3000, 400, 599), stay(21_000, 600, 799)])
  expect trial.weights() == [(285, 25_000), (685, 18_000)] and trial.miss_frames() == []
}

test "what passed for an empty tub is recorded if the tare is lowered under it" {
  (grams, tare) = each((28_000, 3000), (3000, 0))
  var trial = tared_trial([stay(grams, 200, 399)], grams)
  trial.set_tare_after(300, tare)
  expect trial.weights() == [(301, grams - tare)] and trial.miss_frames() == []
}

test "a recorded box isn't counted again when the tare is raised to its weight and lowered" {
  var trial = tared_trial([stay(28_000, 200, 499), stay(21_000, 700, 899)])
  trial.set_tare_after(300, each(27_951, 28_000, 28_049))
  trial.run_to(301)
  expect trial.scale.weigher.status == :empty and trial.scale.weigher.is_ready
  if each(false, true) { trial.scale.note_gap(5) }
  trial.set_tare_after(310, each(0, 3000, 26_000))
  expect not trial.scale.weigher.is_ready
  trial.set_tare_after(600, 3000)
  expect trial.weights() == [(285, 25_000), (785, 18_000)]
}

test "nor is one that was on when the scale started, and that isn't a miss either" {
  var trial = tared_trial([stay(28_000, 0, 399)], 28_000)
  trial.set_tare_after(200, 3000)
  expect trial.weights() == [] and trial.miss_frames() == []
}

test "nor is it counted as part of a box that's stacked on it" {
  var trial = tared_trial([stay(28_000, 200, 399), stay(49_000, 400, 599)])
  trial.set_tare_after(300, 28_000)
  trial.set_tare_after(450, 3000)
  expect trial.weights() == [(285, 25_000)]
}

test "nor after it has served as the tub of a box that was stacked on it and lifted off" {
  var trial = tared_trial([stay(49_000, 400, 599), stay(28_000, 200, 899)])
  trial.set_tare_after(300, 28_000)
  trial.set_tare_after(800, 3000)
  expect trial.weights() == [(285, 25_000), (485, 21_000)] and trial.miss_frames() == []
}

test "a tub that was recorded for want of a tare can be tared where it stands, and filled" {
  var trial = Trial.new([stay(3000, 200, 399), stay(28_000, 400, 599)])
  trial.set_tare_after(300, 3000)
  tare = each(3000, 2500, 4500)
  trial.set_tare_after(450, tare)
  expect trial.weights() == [(285, 3000), (485, 28_000 - tare)]
}

test "once a box has been swapped for an empty tub, any tare leaves the scale ready" {
  var trial = tared_trial([stay(28_000, 200, 399), stay(3000, 400, 599), stay(21_000, 600, 799)])
  trial.set_tare_after(650, 0)
  expect trial.weights() == [(285, 25_000), (685, 21_000)]
}

// Box 1 is recorded at frame 285. The tare is then mistyped, and put right.
fn mistyped_trial(stays: [Stay], mistyped: Grams, restart_tare: Grams? = none) -> Trial {
  var trial = tared_trial([stay(28_000, 200, 999)] + stays)
  trial.run_to(350)
  expect trial.box_frames() == [285]
  if restart_tare is some(grams) {
    trial = Trial { ..trial.restart(trial.stays), statuses: trial.statuses }
    trial.scale.set_tare(grams)
  }

  trial.set_tare_after(400, mistyped)
  trial.set_tare_after(600, 3000)
  trial.run_to(2999)
  expect trial.scale.logbook.boxes == [cod(25_000, 16, 3000)]
  trial
}

test "a recorded box isn't a miss for a mistyped tare, even after a restart" {
  trial = mistyped_trial([], each(30_000, 28_000), each(none, some(0), some(3000)))
  expect trial.miss_frames() == []
}

test "but a box that follows it too soon still is" {
  trial = mistyped_trial([stay(21_000, 1050, 1249)], each(30_000, 28_000), each(none, some(3000)))
  expect trial.miss_frames() == [1274]
  expect trial.scale.logbook.misses == [Miss { species: "COD", reason: :not_ready, grams: 18_000 }]
}

test "and so is one that the mistyped tare kept from being recorded" {
  var trial = tared_trial([stay(28_000, 200, 999)])
  trial.set_tare_after(100, 30_000)
  trial.set_tare_after(600, 3000)
  trial.run_to(2999)
  expect trial.box_frames() == [] and trial.miss_frames() == [1024]
  expect trial.scale.logbook.misses == [Miss { species: "COD", reason: :not_ready, grams: 25_000 }]
}

test "a box that takes a hidden one's place is a miss, unless the scale can't tell them apart" {
  (grams, first, misses) = each(
    (28_000, 530, [1024]),  // The platform was bare between them.
    (29_051, 500, [1024]),  // It's heavier than any water could have made the hidden one.
    (29_049, 500, []),
    (21_000, 500, []),
  )
  var trial = tared_trial([stay(28_000, 200, 499), stay(grams, first, 999)])
  trial.set_tare_after(400, 30_000)
  trial.set_tare_after(600, 3000)
  trial.run_to(2999)
  expect trial.box_frames() == [285] and trial.miss_frames() == misses
}

test "a gap breaks the run that would have shown a hidden box to be lifted" {
  has_gap = each(false, true)
  var trial = tared_trial([stay(28_000, 200, 499), stay(28_000, 540, 999)])
  trial.set_tare_after(400, 30_000)
  if has_gap { trial.note_gap_after(519, 1) }
  trial.set_tare_after(600, 3000)
  trial.run_to(1399)
  expect trial.boxes == [(285, cod(25_000, 16, 3000))]
  miss = MissedLoad { reason: :not_ready, grams: 25_000 }
  expect trial.misses == if has_gap { [] } else { [(1024, miss)] }
}

test "a box that's briefly stacked on a hidden one is a miss, and the hidden one still isn't" {
  var trial = tared_trial([stay(49_000, 500, 549), stay(28_000, 200, 999)])
  trial.set_tare_after(400, each(28_000, 30_000))
  trial.set_tare_after(700, 3000)
  trial.run_to(2999)
  expect trial.box_frames() == [285] and trial.miss_frames() == [574]
}

test "a tub that has been on since the scale started hides no miss" {
  var trial = tared_trial([stay(28_000, 200, 399), stay(21_000, 450, 649), stay(3000, 0, 999)])
  expect trial.weights() == [(285, 25_000)] and trial.miss_frames() == [674]
}

test "saturation over an empty tub is a miss, unless the tub has been on since the scale started" {
  first = each(200, 0)
  var trial = tared_trial([stay(3000, first, 1399)])
  trial.run_to(399)
  trial.push_to(599, at => Frame { ..live(at, 3000), fish: 8_388_607 })
  trial.run_to(1399)
  expect trial.boxes == []
  expect trial.misses == if first == 0 { [] } else { [(625, MissedLoad { reason: :interrupted })] }
}
