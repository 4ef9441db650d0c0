fn box_of(species: Str, grams: Size) -> CatchBox {
  CatchBox { species, grams, uncertainty_grams: 20 }
}

test "each species has its own total" {
  logbook = Logbook.new([box_of("HAD", 18_001), box_of("COD", 25_000), box_of("HAD", 18_001)])
  expect logbook.totals.keys() == ["HAD", "COD"]
  expect logbook.total("HAD") == 36_002 and logbook.total("COD") == 25_000
  expect logbook.total("POK") == 0 and logbook.total("cod") == 0
}

type Species = cod | haddock | saithe

test "the totals are the sums of the boxes" (landed: List<(Species, u32)>) {
  boxes = landed.map(((species, grams)) => box_of(species.name, grams))
  logbook = Logbook.new(boxes)
  expect logbook.boxes == boxes
  for species in Species.all {
    expected = landed.filter(each => each.0 == species).sum(each => Int(each.1))
    expect logbook.total(species.name) == expected
  }
}

type Number = Int where 0 <= it <= 4

type Step =
  | record(Species, u8)
  | void(Number)
  | change(Number, Species)
  | miss
  | close(Number)
  | restart

// A plain version of a box, with every species that it has been.
data Line { history: List<Species>, grams: u8, is_void: Bool = false }

fn Line.species(self) -> Str { @history[@history.size - 1].name }

fn refusal(lines: [Line], number: Int) -> CorrectionError? {
  line = lines.get(number - 1) else return :unknown_number
  if line.is_void { :void_box } else { none }
}

test "a logbook agrees with plain lists, after any corrections and restarts" (steps: List<Step>) {
  var logbook = Logbook.new(), lines = List<Line>(), misses = 0, closed = Set<Int>()
  for step in steps {
    var expected: CorrectionError? = none, refused: CorrectionError? = none
    match step {
      :record(species, grams) => {
        logbook.add(box_of(species.name, grams))
        lines.push(Line { history: [species], grams })
      }
      :void(number) => {
        logbook.void_box(number) catch error { refused = error }
        expected = refusal(lines, number)
        if expected is none { lines[number - 1].is_void = true }
      }
      :change(number, species) => {
        logbook.change_species(number, species.name) catch error { refused = error }
        expected = refusal(lines, number)
        if expected is none { lines[number - 1].history.push(species) }
      }
      :miss => {
        logbook.note(Miss { species: "cod", reason: :not_ready, grams: 18_000 })
        misses += 1
      }
      :close(number) => {
        logbook.close_miss(number) catch error { refused = error }
        if closed.has(number) { expected = :closed_miss }
        if 1 <= number <= misses { closed.add(number) } else { expected = :unknown_number }
      }
      :restart => logbook = Logbook.new(logbook.boxes, logbook.misses)
    }

    expect refused == expected
    expect_boxes(logbook, lines)
    expect logbook.misses.map(miss => miss.is_closed)
      == List.filled_by(misses, at => closed.has(at + 1))
    expect logbook.open_misses() == misses - closed.size
  }
}

fn expect_boxes(logbook: Logbook, lines: [Line]) {
  expect logbook.boxes.size == lines.size
  for at, line in lines {
    box = logbook.boxes[at]
    expect box.species == line.species() and box.first_species() == line.history[0].name
    expect box.grams == line.grams and box.uncertainty_grams == 20 and box.is_void == line.is_void
  }

  groups = lines.filter(line => not line.is_void).group_by(line => Text(line.species()))
  expect logbook.totals.keys() == groups.keys()
  for species in Species.all {
    expect logbook.total(species.name)
      == (groups.get(species.name) else []).sum(line => Int(line.grams))
  }
}
