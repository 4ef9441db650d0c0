// What the driver is told about the scale, and what it reads from it.

import ./units { Counts, Microseconds, max_counts, min_counts }

// One reading from each converter, taken at the same tick.
pub data Frame { fish: Counts, reference: Counts }

// A load cell and its converter.
pub data Channel {
  // What it reads with no force at all on the cell. This part of a reading doesn't heave.
  offset: Counts,
  // How long ago the cell felt the force that a reading reports.
  delay_us: Microseconds,
  // A reading at or past either of these is saturated.
  low_rail: Counts = min_counts,
  high_rail: Counts = max_counts,
}

pub type Period = Microseconds where it > 0

pub data Calibration {
  // The time from one frame to the next.
  period_us: Period,
  fish: Channel,
  reference: Channel,
}

pub type SetupError = delays_too_far_apart

pub SetupError is Shown {
  fn text(self) -> Text {
    match self {
      :delays_too_far_apart => "the converters' delays must differ by less than 253 periods"
    }
  }
}
