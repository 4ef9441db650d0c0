// A driver for a scale that weighs boxes of fish on a moving boat.

pub module

must only panic explicitly

import ./driver/units
import ./driver/window

pub type Grams = units.Grams
pub type WindowSize = window.WindowSize
