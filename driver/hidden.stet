// Remembers a recorded load that went off with its weight still on the platform, as one does when
// the tare is raised under it. If that weight comes on again, it isn't a new load.

import ./limits { Limits }
import ./units { Gross }

// What a frame shows of the recorded boxes. It's judged by their own tare, and not the present one.
pub type Remains =
  | unseen           // The frame has no mass.
  | gone             // It would be light under that tare, or they were already known to be gone.
  | maybe_in(Gross)  // They may be among these milligrams above the zero.

pub type Hidden {
  // The weight above the zero that may be a recorded box, if there is any.
  pub readonly milligrams: Gross? = none,
  // How many frames in a row have shown it gone. It stops at `load_frames`.
  pub readonly gone_run: Int = 0,
}

pub fn Hidden.new() -> Hidden { Hidden {} }

// Whether a load that comes on now is the hidden one. It may have gathered water meanwhile, and it
// may be lighter if something was lifted off it.
pub fn Hidden.explains(self, remains: Remains, limits: Limits) -> Bool {
  @milligrams is some(hidden)
    and remains is :maybe_in(seen)
    and seen - (limits.max_water_grams + limits.empty_grams) * 1000 <= hidden
}

// Takes the next frame. It takes a run to forget the load, as it does for one to go off.
pub fn Hidden.push(edit self, remains: Remains, is_settled_empty: Bool, limits: Limits) {
  @gone_run = if remains is :gone { min(@gone_run, limits.load_frames - 1) + 1 } else { 0 }
  hidden = @milligrams else return
  if remains is :maybe_in(seen) {
    // No more can be hidden than passes for an empty tub.
    if is_settled_empty { @milligrams = min(hidden, seen) }
  } else if is_settled_empty or @gone_run == limits.load_frames {
    @milligrams = none
  }
}

// Call this when a recorded load goes off. It may have been stacked on one that's already hidden.
pub fn Hidden.note_off(edit self, remains: Remains) {
  if remains is :maybe_in(seen) { @milligrams = max(seen, @milligrams else seen) }
}

// Call this when the load has come on again.
pub fn Hidden.forget(edit self) { @milligrams = none }

pub fn Hidden.note_gap(edit self) { @gone_run = 0 }
