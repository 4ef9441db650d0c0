// Remembers that a recorded box may still be on the platform. A tare that's raised to its weight
// makes it pass for an empty tub, and it mustn't count again when the tare is lowered.

import ./hidden { Remains }
import ./limits { Limits }
import ./units { Grams, Gross }

pub type Leftover {
  // The least tare of the recorded boxes that may still be on, if any may be. At first that's a box
  // from before a restart, which may have had no tare.
  pub readonly tare_grams: Grams? = 0,
  // The weight of what last passed for an empty tub, if that may be such a box, and otherwise 0.
  pub readonly hidden_milligrams: Int = 0,
}

pub fn Leftover.new() -> Leftover { Leftover {} }

// The new box may be stacked on an earlier one, which mustn't be forgotten.
pub fn Leftover.note_box(edit self, tare_grams: Grams) {
  @tare_grams = min(tare_grams, @tare_grams else tare_grams)
}

// Call this when the platform has settled empty, at `milligrams` above the zero. The boxes are gone
// if their own tare explains that much.
pub fn Leftover.note_empty(edit self, milligrams: Int, limits: Limits) {
  if @tare_grams is some(tare) and milligrams > (tare + limits.empty_grams) * 1000 {
    @hidden_milligrams = milligrams
  } else {
    @tare_grams = none
    @hidden_milligrams = 0
  }
}

// Whether what's hidden could weigh as a box under this tare. The empty margin allows for noise.
pub fn Leftover.may_count_again(self, tare_grams: Grams, limits: Limits) -> Bool {
  @hidden_milligrams >= (tare_grams + limits.min_box_grams - limits.empty_grams) * 1000
}

// What a frame with this much above the zero shows of the boxes.
pub fn Leftover.remains_in(self, milligrams: Gross, limits: Limits) -> Remains {
  tare = @tare_grams else return :gone
  is_light = milligrams < (tare + limits.min_box_grams - limits.empty_grams) * 1000
  if is_light { :gone } else { :maybe_in(milligrams) }
}
