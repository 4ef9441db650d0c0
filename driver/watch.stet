// Follows each load from when it comes on until it goes off, to notice one that wasn't recorded.
// It's only told what the weigher saw and did, and has no say in either.

import ./leftover { Hidden, Remains }
import ./limits { Limits }

// Why a load wasn't recorded. It's the first of these that held at any time while it was on.
pub type MissReason =
  | not_ready
  | interrupted  // There was a gap, or a saturated, frozen or unreadable frame.
  | unsettled

// `grams` is its weight when it first settled as heavy as a box, if it did.
pub data MissedLoad { reason: MissReason, grams: Size? = none }

// How a frame's own mass compares with the lightest box.
pub type Heft = heavy | light | neither

// What the weigher made of a frame.
pub data Sight {
  heft: Heft,
  remains: Remains,
  is_interrupted: Bool,
  is_ready: Bool,
  is_settled_empty: Bool,
  is_recorded: Bool,
  // The weight, if the platform has settled as heavy as a box. A recorded load needn't have one.
  grams: Size?,
}

pub type Presence =
  | off
  | recorded
  | unrecorded(MissedLoad)  // What it would be noted as, if it went off now.

pub type Watch {
  // It starts as recorded, so that a box that's still on after a restart isn't a miss.
  pub readonly load: Presence = :recorded,
  // How many frames in a row have been heavy, or light. They stop at `load_frames`.
  pub readonly heavy_run: Int = 0,
  pub readonly light_run: Int = 0,
  pub readonly hidden: Hidden = Hidden.new(),
}

// The load that's on, unless it has been recorded.
pub spec fn Watch.pending(self) -> MissedLoad? {
  if @load is :unrecorded(missed) { missed } else { none }
}

pub fn Watch.new() -> Watch { Watch {} }

// Takes the next frame. Returns the load that went off at it, if that wasn't recorded.
pub fn Watch.push(edit self, sight: Sight, limits: Limits) -> MissedLoad? {
  load_frames = limits.load_frames
  @heavy_run = if sight.heft is :heavy { min(@heavy_run, load_frames - 1) + 1 } else { 0 }
  @light_run = if sight.heft is :light { min(@light_run, load_frames - 1) + 1 } else { 0 }
  @hidden.push(sight.remains, sight.is_settled_empty, limits)
  if sight.is_recorded {
    @load = :recorded
    return none
  }

  if sight.is_settled_empty or @light_run == load_frames {
    if @load is :recorded { @hidden.note_off(sight.remains) }
    return if replace(edit @load, :off) is :unrecorded(missed) { missed } else { none }
  }

  if @load is :off and @heavy_run == load_frames {
    if @hidden.explains(sight.remains, limits) {
      @hidden.forget()
      @load = :recorded
    } else {
      @load = :unrecorded(MissedLoad { reason: :unsettled })
    }
  }

  if edit @load is :unrecorded(missed) {
    if sight.is_interrupted { missed.interrupt() }
    if not sight.is_ready { missed.reason = :not_ready }
    if missed.grams is none { missed.grams = sight.grams }
  }

  none
}

pub fn Watch.note_gap(edit self) {
  @heavy_run = 0
  @light_run = 0
  @hidden.note_gap()
  if edit @load is :unrecorded(missed) { missed.interrupt() }
}

fn MissedLoad.interrupt(edit self) {
  if @reason is :unsettled { @reason = :interrupted }
}
