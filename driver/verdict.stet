// Decides what a settled window means for the next box.

import ./units { Grams }
import ./window { Window }
import ./zero { Load, Zero }

// Each verdict says whether a box would count after it, and whether the zero takes note of the
// window. To the zero, a tub is a load like any other.
pub table Verdict | leaves_ready: Bool | informs_zero: Bool {
  bare            | true               | true
  tub             | true               | false
  landing         | true               | false  // It may yet creep up to a box.
  new_box         | false              | false
  blocked         | false              | false  // The platform has to empty first.
}

// `load` is what the window's mean shows.
pub fn judge(
  load: Load,
  was_ready: Bool,
  window: Window,
  zero: Zero,
  tare_grams: Grams,
) -> Verdict {
  if load is :nothing { return :bare }
  if load is :empty_tub { return :tub }
  if not was_ready { return :blocked }
  if load is :box { return :new_box }

  // A box on its way down can pass for a stray load. Its first touch can tip the mean past empty
  // before it unsettles the window, and its last creep can look settled while it's still too light.
  if zero.is_bare_at_times(window) { return :bare }
  if zero.is_tub_at_times(window, tare_grams) { return :tub }
  if zero.may_creep_to_box(window, tare_grams) { :landing } else { :blocked }
}
