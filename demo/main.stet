// Weighs a short haul on the simulated boat, in a gale with spray, and prints the logbook beside
// what each box really weighed. Then the crew makes two mistakes, and puts them right.

import seascale { Scale }
import seascale/simulator { Simulator, calibration, frame_rate }

data Landing { species: Text, grams: Int, slams: Bool = false }

const haul: List<Landing> = [
  Landing { species: "COD", grams: 25_340 },
  Landing { species: "COD", grams: 31_075 },
  Landing { species: "HAD", grams: 18_220 },
  Landing { species: "COD", grams: 42_610, slams: true },
  Landing { species: "POK", grams: 8905 },
  Landing { species: "HAD", grams: 22_480 },
]

fn kilograms(grams: Int) -> Text { "{grams / 1000}.{(grams % 1000).zero_pad(3)} kg" }

// On a real boat, this loop would read the converters.
fn run(edit scale: Scale, edit boat: Simulator, seconds: Int, true_grams: Int = 0) {
  for _ in 0..seconds * frame_rate {
    was_saturated = scale.weigher.status is :saturated
    if scale.push(boat.next_frame()) is some(box) {
      weight = "{kilograms(box.grams).pad_start(9)} +/- {box.uncertainty_grams} g"
      Console.print("{box.species}  {weight}   (really {kilograms(true_grams)})")
    }

    if scale.weigher.missed is some(missed) {
      Console.print("     miss {scale.logbook.misses.size} ({missed.reason}): weigh that box again")
    }

    if scale.weigher.status is :saturated and not was_saturated {
      Console.print("     a cell is saturated, so the scale waits")
    }
  }
}

// A box of haddock is snatched off before it settles, and then weighed with cod still selected.
fn fumble(edit scale: Scale, edit boat: Simulator, grams: Int) {
  scale.species = "COD"
  for seconds in [1, 5] {
    boat.set_load(grams)
    run(edit scale, edit boat, seconds, grams)
    boat.set_load(0)
    run(edit scale, edit boat, 5)
  }

  scale.close_miss(scale.logbook.misses.size)
  number = scale.logbook.boxes.size
  scale.change_species(number, "HAD")
  box = scale.logbook.boxes[number - 1]
  Console.print("     box {number} is changed from {box.first_species()} to {box.species}")
}

fn main() {
  var boat = Simulator.new(:gale), scale = Scale.new(calibration(), "COD")
  boat.spray_grams_per_second = 0.5

  // The scale has to see its platform empty before the first box.
  run(edit scale, edit boat, 2)
  for landing in haul {
    scale.species = landing.species
    boat.set_load(landing.grams)
    run(edit scale, edit boat, 1, landing.grams)
    if landing.slams { boat.slam(2.5) }
    run(edit scale, edit boat, 4, landing.grams)
    boat.set_load(0)
    run(edit scale, edit boat, 5)
  }

  fumble(edit scale, edit boat, 19_650)

  Console.print("")
  for species, grams in scale.logbook.totals {
    Console.print("{species}  {kilograms(grams).pad_start(9)} in all")
  }

  Console.print("misses: {scale.logbook.misses.size} noted, {scale.logbook.open_misses()} open")
  water = scale.weigher.water_milligrams() / 1000
  Console.print("{water} g of water was zeroed away (really {boat.water_grams.to_fixed(0)} g)")
}
