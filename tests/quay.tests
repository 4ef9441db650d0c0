// The scale that README.md sets up, at the quay.

import seascale { Calibration, Channel, Frame }

pub const calibration = Calibration {
  period_us: 10_000,
  fish: Channel { offset: 41_300, delay_us: 12_500, low_rail: -8_388_608, high_rail: 8_388_607 },
  reference: Channel {
    offset: -18_250,
    delay_us: 47_000,
    low_rail: -8_388_608,
    high_rail: 8_388_607,
  },
  reference_rise: 2_500_000,
  test_grams: 20_000,
  test_rise: 1_600_000,
  platform_grams: 6000,
}

// What live converters read at the quay, at frame `at`.
pub fn live(at: Int, grams: Int) -> Frame {
  Frame { fish: 41_300 + 80 * (6000 + grams) + at % 2, reference: 2_481_750 + at % 2 }
}

// The same for a load that needn't be a whole number of grams.
pub fn live_exactly(at: Int, grams: F64) -> Frame {
  var frame = live(at, 0)
  frame.fish += whole_counts(80.0 * grams)
  frame
}

pub fn whole_counts(counts: F64) -> Int { counts.round().to_int() else panic("a force is finite") }

// What's on the platform from frame `first` to frame `last`.
pub data Stay { grams: Int, first: Int, last: Int }

pub fn stay(grams: Int, first: Int, last: Int) -> Stay { Stay { grams, first, last } }

// The first stay that covers the frame counts, and if none does, the platform is empty.
pub fn frame_of(stays: [Stay], at: Int) -> Frame {
  live(at, stays.first_where(each => each.first <= at <= each.last)?.grams else 0)
}
