// The boxes that have been recorded, a total for each species, and the loads that were missed.

import ./driver/watch { MissReason }

// A species is whatever text the caller uses for it, such as "COD", and is compared exactly.
pub data CatchBox { species: Text, grams: Size, uncertainty_grams: Size }

// A load that went off unrecorded. `species` is what was selected then, and `grams` is its weight
// when it first settled as heavy as a box, if it did. That goes into no total.
pub data Miss { species: Text, reason: MissReason, grams: Size? = none, is_closed: Bool = false }

pub type CorrectionError = unknown_number | closed_miss

pub CorrectionError is Shown {
  fn text(self) -> Text {
    match self {
      :unknown_number => "the logbook has no such number"
      :closed_miss => "that miss is already closed"
    }
  }
}

pub type Logbook {
  // In the order that they were recorded.
  pub readonly boxes: List<CatchBox> = [],
  // In grams, in the order that the species were first recorded.
  pub readonly totals: Map<Text, Int> = Map(),
  // In the order that they were noted. Miss 1 is `misses[0]`.
  pub readonly misses: List<Miss> = [],
}
  claim every species: Text { (@totals.get(species) else 0) == grams_of(@boxes, species) }

pub spec fn grams_of(boxes: [CatchBox], species: Str) -> Int {
  boxes.sum(box => if box.species == species { box.grams } else { 0 })
}

// To carry on after a restart, pass the boxes and misses that you saved.
pub fn Logbook.new(boxes: [CatchBox] = [], misses: [Miss] = []) -> Logbook {
  claim result.boxes == boxes and result.misses == misses

  var logbook = Logbook { misses }
  for box in boxes { logbook.add(box) }
  logbook
}

// A species' total in grams, which is 0 if it has no boxes.
pub fn Logbook.total(self, species: Str) -> Int {
  claim result == grams_of(@boxes, species)

  @totals.get(species) else 0
}

// How many misses haven't been closed.
pub fn Logbook.open_misses(self) -> Int { @misses.count(miss => not miss.is_closed) }

internal fn Logbook.add(edit self, take box: CatchBox) {
  claim @boxes == old @boxes + [box]

  total = @total(box.species).checked_add(box.grams) else panic("a total is under 2^63 grams")
  @totals[box.species] = total
  @boxes.push(box)
}

internal fn Logbook.note(edit self, take miss: Miss) { @misses.push(miss) }

internal fn Logbook.close_miss(edit self, number: Int) fails CorrectionError {
  if not (1 <= number <= @misses.size) { fail :unknown_number }
  edit miss = @misses[number - 1]
  if miss.is_closed { fail :closed_miss }
  miss.is_closed = true
}
