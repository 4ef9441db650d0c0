// Remembers that a recorded box may still be on the platform. A tare that's raised under it can
// mislead the scale in two ways, which would do harm once the tare was lowered again:
// - The box can pass for an empty tub, and would be recorded twice. `Leftover` prevents that.
// - Its frames can pass for light, as if it were lifted, and it would come on again as a miss.
//   `Hidden` prevents that.
//
// Each keeps its own weight, because they go by different evidence. Boxes are judged by settled
// windows, so a brief lift mustn't clear a Leftover. Loads are judged by runs of single frames, so
// a box can be Hidden, or be seen to be lifted, without ever settling. Keeping them apart also
// means that misses have no say in what's weighed.

import ./limits { Limits }
import ./units { Grams, Gross }

// The weigher's memory, which changes only when the platform has settled.
pub type Leftover {
  // The least tare of the recorded boxes that may still be on, if any may be. At first that's a box
  // from before a restart, which may have had no tare.
  pub readonly tare_grams: Grams? = 0,
  // The weight of what last passed for an empty tub, if that may be such a box.
  pub readonly passed_for_tub: Gross? = none,
}

pub fn Leftover.new() -> Leftover { Leftover {} }

// The new box may be stacked on an earlier one, which mustn't be forgotten.
pub fn Leftover.note_box(edit self, tare_grams: Grams) {
  @tare_grams = min(tare_grams, @tare_grams else tare_grams)
}

// Call this when the platform has settled empty, at `milligrams` above the zero. The boxes are gone
// if their own tare explains that much.
pub fn Leftover.note_empty(edit self, milligrams: Gross, limits: Limits) {
  if @tare_grams is some(tare) and milligrams > (tare + limits.empty_grams) * 1000 {
    @passed_for_tub = milligrams
  } else {
    @tare_grams = none
    @passed_for_tub = none
  }
}

// Whether what passed for a tub could weigh as a box under this tare.
pub fn Leftover.may_count_again(self, tare_grams: Grams, limits: Limits) -> Bool {
  @passed_for_tub is some(milligrams) and not limits.is_light(milligrams, tare_grams)
}

// What a frame shows of the recorded boxes. It's judged by their own tare, and not the present one.
pub type Remains =
  | unseen           // The frame has no mass.
  | gone             // It would be light under that tare, or they were already known to be gone.
  | maybe_in(Gross)  // They may be among these milligrams above the zero.

// What a frame with this much above the zero shows of the boxes.
pub fn Leftover.remains_in(self, milligrams: Gross, limits: Limits) -> Remains {
  tare = @tare_grams else return :gone
  if limits.is_light(milligrams, tare) { :gone } else { :maybe_in(milligrams) }
}

// The watch's memory, which may change at any frame.
pub type Hidden {
  // The weight that was still on when a recorded load went off, while it may be there yet.
  pub readonly passed_for_lifted: Gross? = none,
  // How many frames in a row have shown it gone. It stops at `load_frames`.
  pub readonly gone_run: Int = 0,
}

pub fn Hidden.new() -> Hidden { Hidden {} }

// Call this when a recorded load goes off. It may have been stacked on one that's already hidden.
pub fn Hidden.note_off(edit self, remains: Remains) {
  if remains is :maybe_in(seen) { @passed_for_lifted = max(seen, @passed_for_lifted else seen) }
}

// Takes the next frame. It takes a run to forget the load, as it does for one to go off.
pub fn Hidden.push(edit self, remains: Remains, is_settled_empty: Bool, limits: Limits) {
  @gone_run = if remains is :gone { min(@gone_run, limits.load_frames - 1) + 1 } else { 0 }
  hidden = @passed_for_lifted else return
  if remains is :maybe_in(seen) {
    // No more can be hidden than passes for an empty tub.
    if is_settled_empty { @passed_for_lifted = min(hidden, seen) }
  } else if is_settled_empty or @gone_run == limits.load_frames {
    @forget()
  }
}

// Whether a load that comes on now is the hidden one. It may have gathered water meanwhile, and it
// may be lighter if something was lifted off it.
pub fn Hidden.explains(self, remains: Remains, limits: Limits) -> Bool {
  @passed_for_lifted is some(hidden)
    and remains is :maybe_in(seen)
    and seen - (limits.max_water_grams + limits.empty_grams) * 1000 <= hidden
}

// Call this when the load has been lifted, or has come on again.
pub fn Hidden.forget(edit self) { @passed_for_lifted = none }

pub fn Hidden.note_gap(edit self) { @gone_run = 0 }
