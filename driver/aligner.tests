import math { tau }
import ./hardware { Channel }
import ./samples { bench_calibration }
import ./units { max_counts, min_counts }

const period_us = 10_000

fn aligner_for(fish_delay_us: Int, reference_delay_us: Int) -> Aligner {
  Aligner.new(Calibration {
    ..bench_calibration(),
    period_us,
    fish: Channel {
      offset: 0,
      delay_us: fish_delay_us,
      low_rail: min_counts,
      high_rail: max_counts,
    },
    reference: Channel {
      offset: 0,
      delay_us: reference_delay_us,
      low_rail: min_counts,
      high_rail: max_counts,
    },
  })
}

// A swell of a million counts, with an engine's vibration at 8 Hz on top.
fn force_at(time_us: Int) -> Int {
  seconds = F64(time_us) / 1e6
  force = 1e6 * (tau * seconds / 6.0).sin() + 1e4 * (tau * seconds * 8.0).sin()
  force.round().to_int() else panic("a sine is finite")
}

test "both readings of a pair are of the same moment" {
  fish_delay = each(0, 12_500, 40_000, 2_529_999)
  reference_delay = each(0, 3000, 12_500, 77_777)
  var aligner = aligner_for(fish_delay, reference_delay), pairs = 0
  for tick in 0..900 {
    now = tick * period_us
    frame = Frame { fish: force_at(now - fish_delay), reference: force_at(now - reference_delay) }
    pair = aligner.push(frame) else continue
    felt = force_at(now - max(fish_delay, reference_delay) - period_us)

    // A straight line would be out by 300 counts.
    expect (pair.fish - felt).abs() <= 17 and (pair.reference - felt).abs() <= 17
    pairs += 1
  }

  expect pairs == 900 - 3 - (fish_delay - reference_delay).abs() / period_us
}

test "no frame from before a restart gets into a pair" (before: List<Frame>, delay_us: u16) {
  var aligner = aligner_for(delay_us, 30_000)
  for frame in before { _ = aligner.push(frame) }
  aligner.restart()
  pairs = pairs_from_ten(edit aligner, Frame { fish: 777, reference: -5 })
  expect pairs.size >= 4 and pairs.all(pair => pair == Pair { fish: 777, reference: -5 })
}

fn pairs_from_ten(edit aligner: Aligner, frame: Frame) -> List<Pair> {
  var pairs = List<Pair>()
  for _ in 0..10 {
    if aligner.push(frame) is some(pair) { pairs.push(pair) }
  }

  pairs
}

test "the cubic may overshoot a converter's range" {
  var aligner = aligner_for(0, 5000)
  for fish in [min_counts, max_counts, max_counts] {
    _ = aligner.push(Frame { fish, reference: 0 })
  }

  expect aligner.push(Frame { fish: min_counts, reference: 0 })?.fish == max_counts + (1 << 21)
}

test "delays that the history can't span are refused" {
  expect aligner_for(0, 253 * period_us - 1) succeeds
  expect aligner_for(0, 253 * period_us) fails :delays_too_far_apart
  expect aligner_for(253 * period_us, 0) fails :delays_too_far_apart
}
