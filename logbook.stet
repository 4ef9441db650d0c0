// The boxes that have been recorded, and a total for each species.

// A species is whatever text the caller uses for it, such as "COD", and is compared exactly.
pub data CatchBox { species: Text, grams: Size, uncertainty_grams: Size }

pub type Logbook {
  // In the order that they were recorded.
  pub readonly boxes: List<CatchBox> = [],
  // In grams, in the order that the species were first recorded.
  pub readonly totals: Map<Text, Int> = Map(),
}
  claim every species: Text { (@totals.get(species) else 0) == grams_of(@boxes, species) }

pub spec fn grams_of(boxes: [CatchBox], species: Str) -> Int {
  boxes.sum(box => if box.species == species { box.grams } else { 0 })
}

// To carry on after a restart, pass the boxes that you saved.
pub fn Logbook.new(boxes: [CatchBox] = []) -> Logbook {
  claim result.boxes == boxes

  var logbook = Logbook {}
  for box in boxes { logbook.add(box) }
  logbook
}

// A species' total in grams, which is 0 if it has no boxes.
pub fn Logbook.total(self, species: Str) -> Int {
  claim result == grams_of(@boxes, species)

  @totals.get(species) else 0
}

internal fn Logbook.add(edit self, take box: CatchBox) {
  claim @boxes == old @boxes + [box]

  total = @total(box.species).checked_add(box.grams) else panic("a total is under 2^63 grams")
  @totals[box.species] = total
  @boxes.push(box)
}
