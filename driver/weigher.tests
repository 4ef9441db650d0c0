import ./samples { bench_calibration, bench_frame }

// The bench's platform weighs 5 kg.
fn frame_with(grams: Int) -> Frame { bench_frame(5000 + grams) }

// Returns the weights that were recorded.
fn Weigher.hold(edit self, grams: Int, frames: Int = 100) -> List<Int> {
  var recorded = List<Int>()
  for _ in 0..frames {
    if @push(frame_with(grams)) is some(weighing) { recorded.push(weighing.grams) }
  }

  recorded
}

fn ready_weigher() -> Weigher {
  var weigher = Weigher.new(bench_calibration())
  expect weigher.hold(0) == [] and weigher.is_ready and weigher.status == :empty
  weigher
}

fn saturated_frames() -> List<Frame> {
  [Frame { ..frame_with(0), fish: 8_000_000 }, Frame { ..frame_with(0), reference: 4_000_000 }]
}

test "a box is recorded once, however long it stays" {
  var weigher = ready_weigher()
  expect weigher.hold(25_000, 10_000) == [25_000]
  expect weigher.status == :occupied and not weigher.is_ready
}

test "another box counts once the platform has been empty, even at the same weight" {
  var weigher = ready_weigher()
  for _ in 0..3 {
    expect weigher.hold(25_000) == [25_000] and weigher.hold(0) == []
  }
}

test "a box that's topped up, picked over or briefly lifted isn't recorded again" {
  var weigher = ready_weigher()
  expect weigher.hold(25_000) == [25_000]
  (grams, frames) = each((30_000, 100), (51, 100), (0, 79), (-51, 100))
  expect weigher.hold(grams, frames) == [] and weigher.hold(25_000) == []
}

test "a box that's there when the scale starts isn't recorded" {
  var weigher = Weigher.new(bench_calibration())
  expect weigher.hold(25_000, 1000) == [] and weigher.status == :occupied
}

test "a box isn't recorded on top of a stray fish" {
  var weigher = ready_weigher()
  expect weigher.hold(700) == [] and weigher.status == :occupied
  expect weigher.hold(25_700) == []
}

test "the lightest box counts, and a gram less doesn't" {
  var lightest = ready_weigher(), lighter = ready_weigher()
  expect lightest.hold(2000) == [2000] and lighter.hold(1999) == []
}

test "the platform is empty within 50 g of its zero" {
  (grams, status) = each((-51, Status.underweight), (-50, :empty), (50, :empty), (51, :occupied))
  var weigher = Weigher.new(bench_calibration())
  expect weigher.hold(grams, 85) == [] and weigher.status == status
}

test "a weight is rounded to the nearest gram" {
  (counts, grams) = each((49, 25_000), (50, 25_001))
  var weigher = ready_weigher()
  frame = Frame { ..frame_with(25_000), fish: frame_with(25_000).fish + counts }
  recorded = List.filled_by(100, _ => weigher.push(frame)).filter_map(weighing => weighing?.grams)
  expect recorded == [grams]
}

test "a cell that's stuck at its rail is steady, but records nothing" {
  stuck = each(saturated_frames())
  var weigher = ready_weigher()
  for _ in 0..1000 {
    expect weigher.push(stuck) is none and weigher.status == :saturated
  }
}

test "after saturation, a box needs a whole new window" {
  var weigher = ready_weigher()
  expect weigher.hold(25_000, 70) == []
  expect weigher.push(each(saturated_frames())) is none
  expect weigher.hold(25_000, 84) == [] and weigher.hold(25_000, 1) == [25_000]
}

test "so it does after a gap" {
  var weigher = ready_weigher()
  expect weigher.hold(25_000, 70) == []
  weigher.note_gap()
  expect weigher.hold(25_000, 84) == [] and weigher.hold(25_000, 1) == [25_000]
}

test "saturation, free fall and gaps don't make a recorded box new" {
  var weigher = ready_weigher()
  expect weigher.hold(25_000) == [25_000]
  bad = each(saturated_frames() + [bench_frame(30_000, 0)])
  for _ in 0..200 { expect weigher.push(bad) is none }
  expect weigher.status is :saturated | :unreadable
  weigher.note_gap()
  expect weigher.hold(25_000, 200) == []
}

test "limits that would let a box pass for an empty platform are refused" {
  expect Weigher.new(bench_calibration(), Limits { min_box_grams: 100 }) fails :box_too_light
  expect Weigher.new(bench_calibration(), Limits { min_box_grams: 101 }) succeeds
}
