// A driver for a scale that weighs boxes of fish on a moving boat.

pub module

must only panic explicitly

import ./driver/hardware
import ./driver/limits
import ./driver/units
import ./driver/weigher
import ./driver/window
import ./driver/zero

pub type Frame = hardware.Frame
pub type Channel = hardware.Channel
pub type Calibration = hardware.Calibration
pub type Limits = limits.Limits
pub type SetupError = hardware.SetupError
pub type Weigher = weigher.Weigher
pub type Weighing = weigher.Weighing
pub type Status = weigher.Status
pub type ZeroError = zero.ZeroError

// The ranges of the numbers that are passed in and out.
pub type Counts = units.Counts
pub type Grams = units.Grams
pub type Microseconds = units.Microseconds
pub type Period = hardware.Period
pub type Rise = hardware.Rise
pub type WindowSize = window.WindowSize
