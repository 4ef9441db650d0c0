// The boxes that have been recorded, a total for each species, and the loads that were missed.

import ./driver/units { Grams }
import ./driver/watch { MissReason }

// A species is whatever text the caller uses for it, such as "COD", and is compared exactly.
// The later fields have defaults, so that a box which was saved without them still loads.
pub data CatchBox {
  species: Text,
  grams: Size,
  uncertainty_grams: Size,
  is_void: Bool = false,
  // What it was first recorded as, if its species has ever been changed.
  changed_from: Text? = none,
  // What was taken off for its tub, and so isn't in `grams`.
  tare_grams: Grams = 0,
}

// What it was first recorded as, whether or not that has been changed.
pub fn CatchBox.first_species(self) -> Text { @changed_from else @species }

// A load that went off unrecorded. `species` is what was selected then, and `grams` is its weight
// when it first settled as heavy as a box, if it did. That goes into no total.
pub data Miss { species: Text, reason: MissReason, grams: Size? = none, is_closed: Bool = false }

pub type CorrectionError = unknown_number | void_box | closed_miss

pub CorrectionError is Shown {
  fn text(self) -> Text {
    match self {
      :unknown_number => "the logbook has no such number"
      :void_box => "that box is void"
      :closed_miss => "that miss is already closed"
    }
  }
}

pub type Logbook {
  // In the order that they were recorded, with the void ones. Box 1 is `boxes[0]`.
  pub readonly boxes: List<CatchBox> = [],
  // In grams, for each species that has a box which isn't void, in the order of the first such box.
  pub readonly totals: Map<Text, Int> = Map(),
  // In the order that they were noted. Miss 1 is `misses[0]`.
  pub readonly misses: List<Miss> = [],
}
  claim every species: Text { (@totals.get(species) else 0) == grams_of(@boxes, species) }
  claim @totals.keys() == species_of(@boxes)

pub spec fn grams_of(boxes: [CatchBox], species: Str) -> Int {
  boxes.sum(box => if box.species == species and not box.is_void { box.grams } else { 0 })
}

// The species that have a box which isn't void, in the order of each one's first such box.
pub spec fn species_of(boxes: [CatchBox]) -> [Text] {
  claim every species: Text {
    result.has(species) == boxes.any(box => box.species == species and not box.is_void)
  }

  last = boxes.last() else return []
  earlier = species_of(boxes[..boxes.size - 1])
  if last.is_void or earlier.has(last.species) { earlier } else { earlier + [last.species] }
}

// Why box `number` can't be corrected, if it can't.
pub spec fn Logbook.box_refusal(self, number: Int) -> CorrectionError? {
  if number < 1 or number > @boxes.size { return :unknown_number }
  if @boxes[number - 1].is_void { :void_box } else { none }
}

// Whether this is `before`, with no change but that box `number` is now `box`.
pub spec fn Logbook.has_replaced(self, before: Logbook, number: Int, box: CatchBox) -> Bool {
  @misses == before.misses and @boxes.size == before.boxes.size and every at in 0..@boxes.size {
    @boxes[at] == if at + 1 == number { box } else { before.boxes[at] }
  }
}

// To carry on after a restart, pass the boxes and misses that you saved.
pub fn Logbook.new(boxes: [CatchBox] = [], misses: [Miss] = []) -> Logbook {
  claim result.boxes == boxes and result.misses == misses

  Logbook { boxes, totals: totals_of(boxes), misses }
}

// A species' total in grams, which is 0 if it has no boxes but void ones.
pub fn Logbook.total(self, species: Str) -> Int {
  claim result == grams_of(@boxes, species)

  @totals.get(species) else 0
}

// How many misses haven't been closed.
pub fn Logbook.open_misses(self) -> Int { @misses.count(miss => not miss.is_closed) }

internal fn Logbook.add(edit self, take box: CatchBox) {
  claim @boxes == old @boxes + [box]

  add_to(edit @totals, box)
  @boxes.push(box)
}

internal fn Logbook.void_box(edit self, number: Int) fails CorrectionError {
  at = @position_to_correct(number)
  @boxes[at].is_void = true
  @totals = totals_of(@boxes)
}

internal fn Logbook.change_species(edit self, number: Int, species: Str) fails CorrectionError {
  at = @position_to_correct(number)
  edit box = @boxes[at]
  if box.species == species { return }
  box.changed_from = box.first_species()
  box.species = species
  @totals = totals_of(@boxes)
}

fn Logbook.position_to_correct(self, number: Int) -> Size fails CorrectionError {
  if not (1 <= number <= @boxes.size) { fail :unknown_number }
  if @boxes[number - 1].is_void { fail :void_box }
  number - 1
}

internal fn Logbook.note(edit self, take miss: Miss) { @misses.push(miss) }

internal fn Logbook.close_miss(edit self, number: Int) fails CorrectionError {
  if not (1 <= number <= @misses.size) { fail :unknown_number }
  edit miss = @misses[number - 1]
  if miss.is_closed { fail :closed_miss }
  miss.is_closed = true
}

// A correction can change which species are listed and in what order, so it adds them up afresh.
fn totals_of(boxes: [CatchBox]) -> Map<Text, Int> {
  claim every species: Text { (result.get(species) else 0) == grams_of(boxes, species) }
  claim result.keys() == species_of(boxes)

  var totals = Map<Text, Int>()
  for at, box in boxes {
    invariant every species: Text {
      (totals.get(species) else 0) == grams_of(boxes[..at], species)
    }

    invariant totals.keys() == species_of(boxes[..at])

    add_to(edit totals, box)
  }

  totals
}

fn add_to(edit totals: Map<Text, Int>, box: CatchBox) {
  if box.is_void { return }
  total = totals.get(box.species) else 0
  totals[box.species] = total.checked_add(box.grams) else panic("a total is under 2^63 grams")
}
