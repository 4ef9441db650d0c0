// What the driver is told about the scale, and what it reads from it.

import ./units { Counts, Grams, Microseconds, max_counts, min_counts }

// One reading from each converter, taken at the same tick.
pub data Frame { fish: Counts, reference: Counts }

// A load cell and its converter.
pub data Channel {
  // What it reads with no force at all on the cell. This part of a reading doesn't heave.
  offset: Counts,
  // How long ago the cell felt the force that a reading reports.
  delay_us: Microseconds,
  // A reading at or past either of these is saturated. They have no default, since with too wide a
  // guess, a converter would saturate unnoticed.
  low_rail: Counts,
  high_rail: Counts,
}

pub type Period = Microseconds where it > 0

// How much a mass raises a converter's reading.
pub type Rise = Int where 0 < it <= max_counts - min_counts

// The rises are measured at the quay. Only their ratio is used, so it holds at any latitude.
pub data Calibration {
  // The time from one frame to the next.
  period_us: Period,
  fish: Channel,
  reference: Channel,
  // How far the known mass raises the reference's reading above its offset.
  reference_rise: Rise,
  // A test mass, and how far it raises the fish cell's reading.
  test_grams: Grams,
  test_rise: Rise,
  // The weight of the dry platform, with all else that the fish cell always carries.
  platform_grams: Grams,
}

// Whether either cell is saturated.
pub fn Calibration.is_saturated(self, frame: Frame) -> Bool {
  claim result
    != (@fish.low_rail < frame.fish < @fish.high_rail
      and @reference.low_rail < frame.reference < @reference.high_rail)

  @fish.is_at_rail(frame.fish) or @reference.is_at_rail(frame.reference)
}

fn Channel.is_at_rail(self, reading: Counts) -> Bool {
  reading <= @low_rail or reading >= @high_rail
}

pub type SetupError = delays_too_far_apart | span_out_of_range | box_too_light | window_too_short

pub SetupError is Shown {
  fn text(self) -> Text {
    match self {
      :delays_too_far_apart => "the converters' delays must differ by less than 253 periods"
      :span_out_of_range => "test_grams * reference_rise / test_rise must be from 1 g to 10 t"
      :box_too_light => "min_box_grams must be more than max_water_grams + 2 * empty_grams"
      :window_too_short => "window_size * period_us must be at least 0.8 s"
    }
  }
}
