// Loads that come and go without being recorded, on the scale that README.md sets up.

import seascale { Frame, Limits, LoadFrames, MissReason, MissedLoad }
import ./quay { Stay, frame_of, live, stay }
import ./trials { Trial }

// The frames that recorded a box, and each miss with the frame that reported it.
data Outcome { boxes: List<Int> = [], misses: List<(Int, MissedLoad)> = [] }

fn Trial.outcome(self) -> Outcome { Outcome { boxes: @box_frames(), misses: @misses } }

fn weigh_frames(frame_at: fn(Int) -> Frame) -> Outcome {
  var trial = Trial.new()
  trial.push_to(1399, frame_at)
  trial.outcome()
}

// There's a gap of 5 frames after frame `gap_after`.
fn weigh(stays: [Stay], limits: Limits = Limits {}, gap_after: Int? = none) -> Outcome {
  var trial = Trial.new(stays, limits)
  if gap_after is some(frame) { trial.note_gap_after(frame, 5) }
  trial.run_to(1399)
  trial.outcome()
}

fn miss_at(at: Int, reason: MissReason, grams: Size? = none, boxes: [Int] = []) -> Outcome {
  Outcome { boxes, misses: [(at, MissedLoad { reason, grams })] }
}

test "a load that's lifted before it settles is a miss, unless it's too brief to come on" {
  expect weigh([stay(25_000, 200, 249)]) == miss_at(274, :unsettled)
  expect weigh([stay(25_000, 200, 218)]) == miss_at(243, :unsettled)
  expect weigh([stay(25_000, 200, 217)]) == Outcome {}
}

test "a box that follows another too soon is a miss, with its weight" {
  expect weigh([stay(25_000, 200, 399), stay(18_000, 450, 649)])
    == miss_at(674, :not_ready, 18_000, [285])
}

test "so is one that's put on a fish which stayed behind" {
  expect weigh([stay(25_000, 200, 399), stay(26_500, 600, 799), stay(1500, 400, 1399)])
    == miss_at(824, :not_ready, 26_500, [285])
}

test "a miss has the weight that it first settled at" {
  expect weigh([stay(25_000, 200, 399), stay(18_000, 450, 649), stay(21_000, 650, 849)])
    == miss_at(874, :not_ready, 18_000, [285])
}

test "a load that saturates the fish cell is a miss" {
  expect weigh_frames(at => if 200 <= at <= 399 {
    Frame { ..live(at, 0), fish: 8_388_607 }
  } else {
    live(at, 0)
  }) == miss_at(425, :interrupted)
}

test "no other saturation is a load" {
  bad = each(
    Frame { ..live(0, 0), fish: -8_388_608 },
    Frame { ..live(0, 25_000), reference: 8_388_607 },
  )
  expect weigh_frames(at => if 200 <= at <= 399 { bad } else { live(at, 0) }) == Outcome {}
}

test "a gap interrupts a load, which is still recorded if it stays" {
  expect weigh([stay(25_000, 200, 249)], gap_after: 230) == miss_at(274, :interrupted)
  expect weigh([stay(25_000, 200, 399)], gap_after: 230) == Outcome { boxes: [316] }
}

test "so does a freeze, or free fall" {
  (reference, flicker) = each((2_481_760, 0), (0, 1))
  outcome = weigh_frames(at => {
    frame = frame_of([stay(25_000, 200, 329)], at)
    if 230 <= at < 290 {
      Frame { ..frame, reference: reference + flicker * (at % 2) }
    } else {
      frame
    }
  })

  expect outcome == miss_at(354, :interrupted)
}

test "not ready comes before interrupted" {
  expect weigh([stay(25_000, 200, 399), stay(18_000, 450, 499)], gap_after: 480)
    == miss_at(524, :not_ready, boxes: [285])
}

test "a gap breaks a run, and doesn't interrupt a load that has yet to come on" {
  expect weigh([stay(25_000, 200, 229)], gap_after: 215) == Outcome {}
  expect weigh([stay(25_000, 200, 249)], gap_after: 215) == miss_at(274, :unsettled)
  expect weigh([stay(25_000, 200, 249)], gap_after: 270) == miss_at(296, :interrupted)
}

test "a gap doesn't hide a miss that the caller has yet to look at" {
  expect weigh([stay(25_000, 200, 249)], gap_after: 274) == miss_at(274, :unsettled)
}

test "a box that's there when the scale starts is neither recorded nor missed" {
  expect weigh([stay(25_000, 0, 199)]) == Outcome {}
}

// These keep a gram from each limit, because of the flicker. One mass is about halfway down each
// step, and under a small load that one is already light.
test "a load is heavy from 2,000 g, and light under 1,950 g" {
  expect weigh([stay(2001, 200, 249)]) == miss_at(273, :unsettled)
  expect weigh([stay(1999, 200, 249)]) == Outcome {}
  expect weigh([stay(2500, 200, 249), stay(1949, 250, 299)]) == miss_at(274, :unsettled)
  expect weigh([stay(2500, 200, 249), stay(1951, 250, 299)]) == miss_at(323, :unsettled)
}

test "the length of a run is as set, and a load also goes off when the platform settles empty" {
  (load_frames, at) = each((1, 255), (30, 284), (100, 335))
  wobbling = List.filled_by(15, n => stay(25_000 + n % 2 * 500, 100 + n * 10, 109 + n * 10))
  expect weigh(wobbling, Limits { load_frames }) == miss_at(at, :unsettled)
}

test "a run can't be set to less than one frame" {
  frames = each(-1, 0, 1, Int.max_value())
  expect (LoadFrames.of(frames) is none) == (frames < 1)
}

test "however short a run is, a box's first heavy frame isn't a miss while the platform is empty" {
  outcome = weigh([stay(2500, 200, 399)], Limits { load_frames: 1, steady_grams: 400 })
  expect outcome.boxes.size == 1 and outcome.misses == []
}

test "as README.md warns, a recorded box that's briefly lifted shows as a miss" {
  expect weigh([stay(25_000, 200, 399), stay(25_000, 440, 599)])
    == miss_at(624, :not_ready, 25_000, [285])
}

test "and a box that's stacked, or swapped with no light run between, isn't noticed" {
  second = each(stay(43_000, 400, 599), stay(18_000, 410, 599))
  expect weigh([stay(25_000, 200, 399), second]) == Outcome { boxes: [285] }
}
