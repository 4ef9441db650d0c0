import ./samples { bench_calibration, bench_frame }

// The bench's readings have no noise, so they'd pass for frozen.
const quiet = Limits { frozen_frames: 0 }

// The bench's platform weighs 5 kg.
fn frame_with(grams: Int) -> Frame { bench_frame(5000 + grams) }

// Returns the weights that were recorded.
fn Weigher.hold(edit self, grams: Int, frames: Int = 100) -> List<Int> {
  var recorded = List<Int>()
  for _ in 0..frames {
    if @push(frame_with(grams)) is some(weighing) { recorded.push(weighing.grams) }
  }

  recorded
}

fn ready_weigher(limits: Limits = quiet) -> Weigher {
  var weigher = Weigher.new(bench_calibration(), limits)
  expect weigher.hold(0) == [] and weigher.is_ready and weigher.status == :empty
  weigher
}

fn saturated_frames() -> List<Frame> {
  [Frame { ..frame_with(0), fish: 8_000_000 }, Frame { ..frame_with(0), reference: 4_000_000 }]
}

test "a box is recorded once, however long it stays" {
  var weigher = ready_weigher()
  expect weigher.hold(25_000, 10_000) == [25_000]
  expect weigher.status == :occupied and not weigher.is_ready
}

test "another box counts once the platform has been empty, even at the same weight" {
  var weigher = ready_weigher()
  for _ in 0..3 {
    expect weigher.hold(25_000) == [25_000] and weigher.hold(0) == []
  }
}

test "a box that's topped up, picked over or briefly lifted isn't recorded again" {
  var weigher = ready_weigher()
  expect weigher.hold(25_000) == [25_000]
  (grams, frames) = each((30_000, 100), (51, 100), (0, 79), (-51, 100))
  expect weigher.hold(grams, frames) == [] and weigher.hold(25_000) == []
}

test "a box that's there when the scale starts isn't recorded" {
  var weigher = Weigher.new(bench_calibration(), quiet)
  expect weigher.hold(25_000, 1000) == [] and weigher.status == :occupied
}

test "a box isn't recorded on top of a stray fish" {
  var weigher = ready_weigher()
  expect weigher.hold(700) == [] and weigher.status == :occupied
  expect weigher.hold(25_700) == []
}

test "nor on top of a load that noise brings within reach of a box's weight" {
  var weigher = ready_weigher()
  for _ in 0..50 {
    expect weigher.hold(2004, 1) == [] and weigher.hold(1994, 1) == []
  }

  expect not weigher.is_ready and weigher.hold(26_999) == []
}

test "the lightest box counts, and a gram less doesn't" {
  var lightest = ready_weigher(), lighter = ready_weigher()
  expect lightest.hold(2000) == [2000] and lighter.hold(1999) == []
}

test "the platform is empty within 50 g of its zero" {
  (grams, status) = each((-51, Status.underweight), (-50, :empty), (50, :empty), (51, :occupied))
  var weigher = Weigher.new(bench_calibration(), quiet)
  expect weigher.hold(grams, 85) == [] and weigher.status == status
}

test "a weight is rounded to the nearest gram" {
  (counts, grams) = each((49, 25_000), (50, 25_001))
  var weigher = ready_weigher()
  frame = Frame { ..frame_with(25_000), fish: frame_with(25_000).fish + counts }
  recorded = List.filled_by(100, _ => weigher.push(frame)).filter_map(weighing => weighing?.grams)
  expect recorded == [grams]
}

test "a cell that's stuck at its rail is steady, but records nothing" {
  stuck = each(saturated_frames())
  var weigher = ready_weigher()
  for _ in 0..1000 {
    expect weigher.push(stuck) is none and weigher.status == :saturated
  }
}

test "after saturation, a box needs a whole new window" {
  var weigher = ready_weigher()
  expect weigher.hold(25_000, 70) == []
  expect weigher.push(each(saturated_frames())) is none
  expect weigher.hold(25_000, 84) == [] and weigher.hold(25_000, 1) == [25_000]
}

test "so it does after a gap" {
  var weigher = ready_weigher()
  expect weigher.hold(25_000, 70) == []
  weigher.note_gap(1)
  expect weigher.hold(25_000, 84) == [] and weigher.hold(25_000, 1) == [25_000]
}

test "saturation, free fall and gaps don't make a recorded box new" {
  var weigher = ready_weigher()
  expect weigher.hold(25_000) == [25_000]
  bad = each(saturated_frames() + [bench_frame(30_000, 0)])
  for _ in 0..200 { expect weigher.push(bad) is none }
  expect weigher.status is :saturated | :unreadable
  weigher.note_gap(1)
  expect weigher.hold(25_000, 200) == []
}

test "the default limits are the ones that README.md and NOTES.md give" {
  expect Limits {} == Limits {
    window_size: 80,
    steady_grams: 10,
    empty_grams: 50,
    min_box_grams: 2000,
    max_water_grams: 1000,
    water_milligrams_per_second: 1000,
    calibration_ppm: 500,
    easing_us: 2_000_000,
    frozen_frames: 40,
    load_frames: 20,
  }
}

test "limits that would let a box pass for an empty platform are refused" {
  expect Weigher.new(bench_calibration(), Limits { min_box_grams: 1100 }) fails :box_too_light
  expect Weigher.new(bench_calibration(), Limits { min_box_grams: 1101 }) succeeds
}

// Adds a gram of water every two seconds.
fn Weigher.wet(edit self, from_grams: Int, to_grams: Int) {
  for grams in from_grams..=to_grams { expect @hold(grams, 200) == [] }
}

test "slow water is zeroed away, and isn't part of a box" {
  var weigher = ready_weigher()
  weigher.wet(0, 300)
  expect weigher.water_milligrams() == 300_000 and weigher.status == :empty
  expect weigher.hold(25_300) == [25_000]
}

test "the zero stays put under any load, for as long as it's there" {
  var weigher = ready_weigher()
  _ = weigher.hold(each(51, 700, 25_000), 20_000)
  expect weigher.water_milligrams() == 0
}

test "the zero stays put under a box that water slowly runs into or out of" {
  var weigher = ready_weigher()
  step = each(-1, 1)
  for i in 0..100 { _ = weigher.hold(25_000 + i * step, 200) }
  expect weigher.water_milligrams() == 0
}

test "the zero stays put under a load that's too brief to unsettle the window" {
  var weigher = ready_weigher()
  for _ in 0..20 {
    expect weigher.hold(60, 1) == [] and weigher.hold(0, 39) == []
  }

  expect weigher.status == :empty and weigher.water_milligrams() == 0
}

test "the zero rises no faster than water builds up" {
  var weigher = ready_weigher()
  expect weigher.hold(40, 1000) == []
  expect 9000 <= weigher.water_milligrams() <= 10_200
}

test "the zero rises at the rate that's set" {
  rate = each(0, 250, 1500)
  var weigher = ready_weigher(Limits { ..quiet, water_milligrams_per_second: u32(rate) })

  // 19 g is too little to unsettle the window, so the zero is set every 0.8 s, twelve times.
  expect weigher.hold(19, 960) == []
  expect weigher.water_milligrams() == rate * 96 / 10
}

test "water that came while a box was on is caught up with at once" {
  var weigher = ready_weigher()
  expect weigher.hold(25_000, 6000) == [25_000] and weigher.hold(30, 170) == []
  expect weigher.water_milligrams() == 30_000
}

test "no more than a kilogram is ever zeroed away" {
  var weigher = ready_weigher()
  weigher.wet(0, 2500)
  expect weigher.water_milligrams() == 1_000_000 and weigher.status == :occupied
}

test "the zero follows at once when the platform is wiped" {
  var weigher = ready_weigher()
  weigher.wet(0, 300)
  expect weigher.hold(0, 90) == [] and weigher.water_milligrams() == 0
}

test "the zero doesn't follow a platform that's lifted" {
  var weigher = ready_weigher()
  expect weigher.hold(each(-51, -3000), 1000) == [] and weigher.water_milligrams() == 0
}

test "a splash can be zeroed by hand, and then boxes count again" {
  grams = each(300, 1000)
  var weigher = ready_weigher()
  expect weigher.hold(grams) == [] and not weigher.is_ready
  weigher.zero_by_hand()
  expect weigher.hold(grams, 1) == [] and weigher.is_ready
  expect weigher.hold(25_000 + grams) == [25_000]
}

test "a box, a lifted platform or a moving one can't be zeroed by hand" {
  var weigher = ready_weigher()
  _ = weigher.hold(each(-51, 1001, 25_000))
  expect weigher.zero_by_hand() fails :out_of_range
  _ = weigher.hold(300, 40)
  expect weigher.zero_by_hand() fails :not_settled
  expect weigher.water_milligrams() == 0
}

// Weighs a box whose readings are alternately `wobble` grams high and low.
fn Weigher.uncertainty_of(edit self, grams: Int, wobble: Int = 0) -> Int {
  for i in 0..100 {
    frame = frame_with(if i % 2 == 0 { grams + wobble } else { grams - wobble })
    if @push(frame) is some(weighing) { return weighing.uncertainty_grams }
  }

  panic("the box should have been recorded")
}

// That's 10 g for the calibration, 1 g of water in the second since the zero, and 0.5 g of
// rounding.
const least_uncertainty = 12

test "a still box's uncertainty grows with its weight" {
  var light = ready_weigher(), heavy = ready_weigher()
  expect light.uncertainty_of(20_000) == least_uncertainty
  expect heavy.uncertainty_of(60_000) == least_uncertainty + 20
}

test "the calibration's share of it is as set" {
  (ppm, grams) = each((0, 2), (100, 4), (2000, 42))
  var weigher = ready_weigher(Limits { ..quiet, calibration_ppm: u16(ppm) })
  expect weigher.uncertainty_of(20_000) == grams
}

test "scatter under the box adds to it" {
  var weigher = ready_weigher()
  expect weigher.uncertainty_of(20_000, 7) == least_uncertainty + 7
}

test "scatter at the zero adds to it" {
  var weigher = Weigher.new(bench_calibration(), quiet)
  for _ in 0..50 {
    expect weigher.hold(6, 1) == [] and weigher.hold(-6, 1) == []
  }

  expect weigher.uncertainty_of(20_000) == least_uncertainty + 6
}

test "so does scatter at a zero that was set by hand" {
  var weigher = ready_weigher()
  for _ in 0..50 {
    expect weigher.hold(306, 1) == [] and weigher.hold(294, 1) == []
  }

  weigher.zero_by_hand()
  expect weigher.hold(306, 1) == [] and weigher.is_ready
  expect weigher.uncertainty_of(20_300) == least_uncertainty + 6
}

test "water that may have come while the platform couldn't be read adds to it" {
  seconds = each(30, 200)
  var weigher = ready_weigher()
  for _ in 0..seconds * 100 { _ = weigher.push(saturated_frames()[0]) }
  expect weigher.uncertainty_of(20_000) == least_uncertainty + seconds
}

test "so does water that may have come during a gap, however long it was" {
  (gaps, frames, grams) = each((1, 0, 0), (1, 3000, 30), (200, 1 << 56, 999))
  var weigher = ready_weigher()
  for _ in 0..gaps { weigher.note_gap(frames) }
  expect weigher.uncertainty_of(20_000) == least_uncertainty + grams
}

test "it covers a splash that the zero hasn't caught up with" {
  var weigher = ready_weigher()
  expect weigher.hold(45, 200) == []
  missed = 45 - weigher.water_milligrams() / 1000
  expect missed > 40 and weigher.uncertainty_of(20_045) >= missed + 10
}

test "and one that's just over the limit, but dips under it too often to stop boxes counting" {
  var weigher = ready_weigher()
  for _ in 0..100 {
    expect weigher.hold(62, 1) == [] and weigher.hold(48, 1) == []
  }

  expect weigher.is_ready and weigher.water_milligrams() == 0
  expect weigher.uncertainty_of(20_055) == least_uncertainty + 55 + 2
}

test "a load comes on at exactly the lightest box's weight" {
  (grams, reason) = each((2000, some(watch.MissReason.unsettled)), (1999, none))
  var weigher = ready_weigher()
  expect weigher.hold(grams, 40) == [] and weigher.hold(0, 23) == []
  expect weigher.missed?.reason == reason
}

test "and goes off when it's short of that by more than the empty margin" {
  (grams, reason) = each((1949, some(watch.MissReason.unsettled)), (1950, none))
  var weigher = ready_weigher()
  expect weigher.hold(2000, 40) == [] and weigher.hold(grams, 23) == []
  expect weigher.missed?.reason == reason
}

fn tared_weigher(grams: Grams = 3000) -> Weigher {
  var weigher = ready_weigher()
  weigher.set_tare(grams)
  weigher
}

test "the tare starts at 0, and reads back as it was set" {
  grams = each(0, 1, 10_000_000)
  expect ready_weigher().tare_grams == 0 and tared_weigher(grams).tare_grams == grams
}

test "the lightest box is a net weight" {
  var lightest = tared_weigher(), lighter = tared_weigher()
  expect lightest.hold(5000) == [2000] and lighter.hold(4999) == []
}

test "so are heavy and light frames" {
  (first, then, is_missed) = each((5000, 4949, true), (4999, 0, false), (5000, 4950, false))
  var weigher = tared_weigher()
  expect weigher.hold(first, 40) == [] and weigher.hold(then, 23) == []
  expect (weigher.missed is not none) == is_missed
}

test "a box's uncertainty is that of the whole load, whatever the tare" {
  var weigher = tared_weigher(each(1, 3000, 18_000))
  expect weigher.uncertainty_of(20_000) == least_uncertainty
}

test "a tub is empty within 50 g of the tare, and a bare platform is judged as before" {
  (grams, status) = each(
    (-51, Status.underweight),
    (-50, :empty),
    (50, :empty),
    (51, :occupied),
    (2949, :occupied),
    (2950, :empty),
    (3050, :empty),
    (3051, :occupied),
  )
  var weigher = tared_weigher()
  if each(false, true) { expect weigher.hold(28_000) == [25_000] }
  expect weigher.hold(grams, 85) == [] and weigher.status == status
  expect weigher.is_ready == (status == :empty)
}

test "the zero stays put under an empty tub, however light" {
  (tare, tub) = each((3000, 3040), (3000, 2960), (800, 800), (30, 60))
  var weigher = tared_weigher(tare)
  expect weigher.hold(tub, 20_000) == [] and weigher.status == :empty
  expect weigher.water_milligrams() == 0 and weigher.hold(tare + 25_000) == [25_000]
}

test "an empty tub adds nothing to the uncertainty but the water that may come under it" {
  var weigher = tared_weigher()
  expect weigher.hold(each(2960, 3000, 3040), 3000) == []
  expect weigher.uncertainty_of(20_000) == least_uncertainty + 30
}

test "nor does one that settles while the window still has a mass from the bare platform" {
  var weigher = ready_weigher(Limits { ..quiet, steady_grams: 100 })
  weigher.set_tare(800)
  expect weigher.hold(800, 200) == [] and weigher.uncertainty_of(20_000) < 30
}

test "the zero button takes no account of the tare" {
  var heavy = tared_weigher(), light = tared_weigher(800)
  expect heavy.hold(3000) == [] and light.hold(800) == []
  expect heavy.zero_by_hand() fails :out_of_range
  light.zero_by_hand()
  expect light.water_milligrams() == 800_000
}

test "a recorded box that passed for a tub leaves the scale ready only while it would be light" {
  (tare, is_ready) = each((26_051, true), (26_050, false))
  var weigher = tared_weigher()
  expect weigher.hold(28_000) == [25_000]
  weigher.set_tare(28_000)
  expect weigher.hold(28_000, 1) == [] and weigher.is_ready
  weigher.set_tare(tare)
  expect weigher.is_ready == is_ready
}

test "a tare works up to the ten tonnes that the scale can read" {
  crane = Calibration { ..bench_calibration(), test_grams: 2_000_000, platform_grams: 0 }
  var weigher = Weigher.new(Calibration { ..crane, test_rise: 1_000_000 }, quiet)
  (tare, recorded) = each((9_998_000, some(2000)), (10_000_000, none))
  weigher.set_tare(tare)

  // Each of the bench's grams reads as 200 here, and its platform's 5 kg has to be left out.
  expect weigher.hold(-5000) == [] and weigher.hold(45_000).first() == recorded
  expect weigher.is_ready == (recorded is none)
}
