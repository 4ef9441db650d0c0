// What the logbook shows of misses and corrections, on the scale that README.md sets up.

import seascale { CatchBox, Miss }
import ./quay { stay }
import ./trials { Trial }

test "a miss is listed with its species and reason, and isn't a box" {
  var trial = Trial.new([stay(25_000, 200, 249)])
  trial.run_to(1399)
  expect trial.miss_frames() == [274] and trial.scale.logbook.boxes == []
  expect trial.scale.logbook.misses == [Miss { species: "COD", reason: :unsettled }]
}

// The second box comes too soon, and HAD is selected as it's lifted.
fn hurried_trial() -> Trial {
  var trial = Trial.new([stay(25_000, 200, 399), stay(18_000, 450, 649)])
  trial.run_to(660)
  trial.scale.species = "HAD"
  trial.run_to(1399)
  trial
}

const hurried_miss = Miss { species: "HAD", reason: :not_ready, grams: 18_000 }

test "a miss has the species that's selected when it goes off, and is in no total" {
  trial = hurried_trial()
  book = trial.scale.logbook
  expect trial.box_frames() == [285] and trial.miss_frames() == [674]
  expect book.boxes == [CatchBox { species: "COD", grams: 25_000, uncertainty_grams: 15 }]
  expect book.misses == [hurried_miss] and book.open_misses() == 1
  expect book.total("HAD") == 0 and book.totals.keys() == ["COD"]
}

test "a miss is closed once, by its number, and stays listed" {
  var trial = hurried_trial()
  unknown = each(2, 0, -1, Int.min_value(), Int.max_value())
  expect trial.scale.close_miss(unknown) fails :unknown_number
  expect trial.scale.logbook.open_misses() == 1
  trial.scale.close_miss(1)
  expect trial.scale.close_miss(1) fails :closed_miss
  expect trial.scale.close_miss(unknown) fails :unknown_number
  expect trial.scale.logbook.open_misses() == 0
  expect trial.scale.logbook.misses == [Miss { ..hurried_miss, is_closed: true }]
}

test "a restart keeps the misses, and numbers on from them" {
  var before = hurried_trial()
  before.scale.close_miss(1)
  var after = before.restart([stay(25_000, 200, 249)])
  after.run_to(1399)
  expect after.scale.logbook.misses.size == 2 and after.scale.logbook.open_misses() == 1
  expect after.scale.close_miss(1) fails :closed_miss
  after.scale.close_miss(2)
  expect after.scale.logbook.open_misses() == 0
}

test "voiding a box that's still on doesn't make the scale ready, or the box a miss" {
  var trial = Trial.new([stay(25_000, 200, 499), stay(25_000, 700, 899)])
  trial.run_to(300)
  trial.scale.void_box(1)
  expect not trial.scale.weigher.is_ready
  expect trial.scale.logbook.totals.is_empty() and trial.scale.logbook.total("COD") == 0
  trial.run_to(1399)
  expect trial.box_frames() == [285, 785] and trial.miss_frames() == []
  expect trial.scale.logbook.boxes.map(box => box.is_void) == [true, false]
  expect trial.scale.logbook.total("COD") == 25_000
}

fn three_cod() -> Trial {
  var trial = Trial.new([stay(25_000, 200, 399), stay(18_000, 600, 799), stay(30_000, 1000, 1199)])
  trial.run_to(1399)
  expect trial.scale.logbook.boxes.size == 3 and trial.scale.logbook.total("COD") == 73_000
  trial
}

test "corrections move a box between totals or out of them, and outlast a restart" {
  var trial = three_cod()
  trial.scale.change_species(1, "HAD")
  expect trial.totals() == [("HAD", 25_000), ("COD", 48_000)]
  trial.scale.void_box(3)
  expect trial.scale.logbook.total("COD") == 18_000

  corrected = copy trial.scale.logbook
  expect trial.scale.void_box(3) fails :void_box
  expect trial.scale.change_species(3, each("HAD", "COD")) fails :void_box
  unknown = each(0, 4, Int.min_value(), Int.max_value())
  expect trial.scale.void_box(unknown) fails :unknown_number
  expect trial.scale.change_species(unknown, "HAD") fails :unknown_number
  expect trial.scale.logbook == corrected

  var after = trial.restart([stay(20_000, 200, 399)])
  expect after.totals() == [("HAD", 25_000), ("COD", 18_000)]
  expect after.scale.logbook.boxes[0].first_species() == "COD"
  expect after.scale.logbook.boxes[2].is_void
  after.run_to(1399)
  after.scale.change_species(4, "POK")
  expect after.totals() == [("HAD", 25_000), ("COD", 18_000), ("POK", 20_000)]
}

test "a box keeps its weight and its first species, however often it's changed" {
  var trial = three_cod()
  recorded = copy trial.scale.logbook.boxes[1]
  trial.scale.change_species(2, "COD")
  expect trial.scale.logbook.boxes[1] == recorded and recorded.first_species() == "COD"
  for species in ["HAD", "POK", "POK", "COD"] {
    trial.scale.change_species(2, species)
    expect trial.scale.logbook.boxes[1] == CatchBox { ..recorded, species, changed_from: "COD" }
  }

  expect trial.totals() == [("COD", 73_000)]
}

test "a species moves down the totals when its first box is voided" {
  var trial = three_cod()
  trial.scale.change_species(2, "HAD")
  trial.scale.void_box(1)
  expect trial.totals() == [("HAD", 18_000), ("COD", 30_000)]
}
