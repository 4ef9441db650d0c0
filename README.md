# seascale
This package drives a scale that weighs boxes of fish on a moving boat. One load cell is under the fish, and another is under a known mass, so the boat's motion can be divided out. You pass it their readings, and it tells you when a box has settled, what it weighs, how sure that is, and each species' total. It does no input or output of its own.

Read [Limits](#limits) before you trust a weight. The numbers on this page are the defaults of `Limits` (driver/limits.stet).

## Weighing a box
Make a project, and add this package to it:

```sh
stet new app tool empty
cd app
stet add PATH/TO/seascale boat/seascale
```

Put this program in src/main.stet, and run it with `stet run`, as with each program below. It weighs a box on the simulated scale that comes with the package.

```stet
import boat/seascale { Scale }
import boat/seascale/simulator { Simulator, calibration }

fn main() {
  var deck = Simulator.new(:gale), scale = Scale.new(calibration(), "COD")
  for tick in 0..600 {
    if tick == 200 { deck.set_load(25_340) }  // The scale has to see its platform empty first.
    if scale.push(deck.next_frame()) is some(box) {
      Console.print("{box.species}: {box.grams} g, give or take {box.uncertainty_grams}")
    }
  }

  Console.print("{scale.logbook.total("COD")} g of cod so far")
}
```

A frame is one reading from each cell's converter. The platform has settled when the last 80 frames, which are the window, give masses with a standard deviation of at most 10 g. The scale is ready once it has settled empty, and the next load of 2 kg or more to settle is a box. **Show the crew whether it's ready,** since a box that's put on too soon isn't recorded.

| Call | What it does |
|-|-|
| `Scale.new(calibration, species, limits, saved, saved_misses)` | Makes a scale. The last three are optional. |
| `scale.push(frame)` | Takes a frame. If a box has just settled, records it and returns it. |
| `scale.species = "HAD"` | Sets what boxes are recorded as when they settle. |
| `scale.weigher.is_ready` | Says whether a box would count. |
| `scale.weigher.status` | Is `:moving`, `:empty`, `:occupied`, `:underweight`, `:saturated`, `:frozen` or `:unreadable`. |
| `scale.logbook` | Has the `boxes`, the `totals`, `total(species)`, the `misses` and `open_misses()`. |
| `scale.set_tare(3000)` | Takes that many grams off each box, from the next frame. `scale.weigher.tare_grams` reads it back. |
| `scale.weigher.missed` | Holds a miss's `reason` and `grams`, from the frame where it's noted until the next `push`. |
| `scale.close_miss(number)` | Marks a miss as dealt with, by setting `is_closed`. |
| `scale.void_box(number)` | Takes a box out of its total for good, by setting `is_void`. |
| `scale.change_species(number, "HAD")` | Moves a box to that total. Its `first_species()` stays. |
| `scale.weigher.water_milligrams()` | Says how much water has been zeroed away. |
| `scale.zero_by_hand()` | Zeroes a splash that came too suddenly to be tracked. |
| `scale.note_gap(lost_frames)` | Says that frames were lost. If you don't know how many, give the most that it could have been. |

If you keep your own records, or have no heap, use a `Weigher`, which is a Scale without the species or the logbook.

To see a whole haul, run `stet run demo/main.stet` in this package's folder.

## Setting up a real scale
Fill in a `Calibration` at the quay. Both converters have to be read at the same steady rate, and to have at most 24 bits.

```stet
import boat/seascale { Calibration, Channel, Frame, Scale }

const calibration = Calibration {
  period_us: 10_000,
  // An offset is the reading with no force on the cell, not even the platform's weight.
  fish: Channel { offset: 41_300, delay_us: 12_500, low_rail: -8_388_608, high_rail: 8_388_607 },
  reference: Channel {
    offset: -18_250,
    delay_us: 47_000,
    low_rail: -8_388_608,
    high_rail: 8_388_607,
  },
  reference_rise: 2_500_000,  // The known mass adds this many counts.
  test_grams: 20_000,  // A test mass of this weight
  test_rise: 1_600_000,  // adds this many counts to the fish cell.
  platform_grams: 6000,
}

fn main() {
  var scale = Scale.new(calibration, "COD")
  for tick in 0..200 {
    // Read your converters here. These readings are an empty platform's, with a little noise.
    _ = scale.push(Frame { fish: 521_300 + tick % 2, reference: 2_481_750 + tick % 2 })
  }

  Console.print("Ready: {scale.weigher.is_ready}")
}
```

- **Give your own converters' rails.** A reading at or past either is saturated, so rails that are too wide hide a saturation. Those above are for 24 bits. If a cell or converter gives out sooner, give the readings where it does.
- **The window has to last at least 0.8 s,** which is `window_size` times `period_us`, or the setup fails with `:window_too_short`. The longest window, of 256, suits 320 frames a second. With faster converters, average each run of readings from both into one frame, but pass on any reading that's at or past a rail in place of the average.
- **A converter is frozen** when its last 40 readings are equal, and the scale then waits. Keep `frozen_frames` to at most half the window, or set it to 0 for a very quiet converter.
- **A number outside its type's range panics** where you pass it, such as a reading of over 24 bits or a negative tare. Use `Counts.of` or `Grams.of` for one that you don't trust.

## Tubs
A tare is the weight of a tub, from 0 to ten tonnes, and you can set it at any time. It starts at 0, so set it again after a restart. Boxes, totals and misses are net of it, and so is the 2 kg of the lightest box.

```stet
import boat/seascale { Scale }
import boat/seascale/simulator { Simulator, calibration }

fn main() {
  var deck = Simulator.new(:gale), scale = Scale.new(calibration(), "COD")
  scale.set_tare(3000)
  for tick in 0..900 {
    if tick == 200 { deck.set_load(3000) }    // An empty tub is put down,
    if tick == 500 { deck.set_load(28_000) }  // and 25 kg of cod is tipped into it.
    if scale.push(deck.next_frame()) is some(box) {
      Console.print("{box.grams} g of cod, in a tub of {box.tare_grams} g")
    }
  }
}
```

A tub within 50 g of the tare counts as an empty platform. Tip the fish in all at once, since a load is judged when it first comes to rest.

## Misses, corrections and saving
A miss is a load that goes off with no box recorded. A load comes on with a box, or with 20 heavy frames in a row, which are at least 2 kg net or at the fish cell's high rail. It goes off with 20 light ones, which are under 1,950 g net, or when the platform settles empty. Its reason is the first of these that held while it was on: `:not_ready`; `:interrupted`, by a gap or a saturated, frozen or unreadable frame; or else `:unsettled`. Its `grams`, if it settled, goes into no total.

Boxes and misses are each numbered from 1, and stay listed when they're corrected. A correction fails with `:unknown_number`, `:void_box` or `:closed_miss`.

**The logbook is in memory, so save it after each box, miss and correction.** The next program does that, and carries on from the file when it's run again. It won't build until you add `may edit logbook.json` to its block in package.stet, like this:

```text
limits src/main.stet
  may run nothing
  may edit logbook.json
```

```stet
import boat/seascale { CatchBox, Miss, Scale }
import boat/seascale/simulator { Simulator, calibration }
import io
import json { Json }

data Saved is Json { boxes: List<CatchBox> = [], misses: List<Miss> = [] }

fn save(scale: Scale) {
  saved = Saved { boxes: scale.logbook.boxes, misses: scale.logbook.misses }
  io.save("logbook.json", json.encode(saved))
}

fn load() -> Saved {
  contents = io.read("logbook.json") catch io.Error { reason: :missing, .. } { return Saved {} }
  json.decode<Saved>(contents)
}

fn main() {
  saved = load()
  var deck = Simulator.new(:gale)
  var scale = Scale.new(calibration(), "COD", saved: saved.boxes, saved_misses: saved.misses)
  for tick in 0..1000 {
    if tick == 200 or tick == 600 { deck.set_load(25_340) }
    if tick == 250 { deck.set_load(0) }  // The first time, it's lifted too soon.
    if scale.push(deck.next_frame()) is not none { save(scale) }
    if scale.weigher.missed is some(miss) {
      Console.print("Miss {scale.logbook.misses.size} ({miss.reason}): weigh that box again")
      save(scale)
    }
  }

  scale.close_miss(scale.logbook.misses.size)
  scale.change_species(scale.logbook.boxes.size, "HAD")  // It wasn't cod after all.
  save(scale)
  Console.print("{scale.logbook.total("HAD")} g of haddock so far")
}
```

**This program takes a file of just `{}` for an empty logbook,** as it does any other JSON object without those two lists, and its next save replaces that file. Logbooks that older versions saved still load, and a box that was saved without a tare has one of 0.

## Water and uncertainty
The zero follows water on a bare platform, at up to 1 g a second and 1 kg in all. Anything more than 50 g above the zero is a load, and one that's too light for a box stops boxes from counting. So after a splash, or a long stay in spray under a box, wipe the platform or zero it by hand.

A box's uncertainty is a cautious allowance, and not a standard error. It's about 50 g for an ordinary box in the simulator, and some 300 g for one that's still swinging. It adds up these terms:
- The scatter under the box, and its drift, which is how far it may move in 2 s more (driver/drift.stet).
- The same at the zero, in case the last box was still being lifted.
- The most water that the zero was seen to lag by since it was set, and any more that may have come.
- However far the zero is below the dry weight, since something was holding the platform up.
- 500 ppm of the whole load for the calibration, and half a gram for the rounding.

## Limits
### A weight can be outside its uncertainty
- **Water on the known mass makes every box light,** with no warning: 8 g on 1 kg takes 198 g off 25 kg.
- An acceleration that the cells don't share isn't divided out. Nor is all of the swell if an offset or a delay is wrong, and any other error in the calibration is covered only up to `calibration_ppm`.
- **A box that follows straight on from a splash or a wipe is weighed from the old zero,** so let the platform settle first. Water that comes faster than its limit isn't covered either, and nor is holding up a wet platform just before a box. Water from before a restart isn't covered until the platform has settled bare.
- **The tare is taken as exact.** A tub that differs from it, or has water in it, puts its box out by that much.
- Take a tub off before you zero by hand, or one of up to 1 kg is taken off twice. One of up to 50 g is zeroed by itself, and so is one that takes the place of about as much water. The zero doesn't follow water under a tub, so let the platform settle bare now and then.
- A stray fish or water that weighs as much as the tare passes for an empty tub, and is weighed with the next box.
- A load isn't covered if a hand or a rope holds it still for a window's length. Nor is one that swings less than once a second, keeps time with the frames, or eases on or off more gently than `easing_us`. By default, what's left to come has to fall by a factor of e within 2 s.
- A swing can hide a creep in a window of 2 or 3 frames, or in one of under 80 if you raise `easing_us`. With fewer than 10 frames, most boxes are given an uncertainty of over 300 g.
- A converter's fault goes unnoticed if it still flickers, or until its 40th equal reading. A converter also misleads the scale if it's too coarse to show scatter, or lets through vibration near its frame rate.

### A box can go unrecorded
- **Vibration of 1% of gravity at 20 to 30 Hz keeps a 25 kg box from settling.** `Limits { steady_grams: 60 }` lets it weigh.
- **`note_gap(0)` counts as a gap,** so calling it at every frame weighs nothing, and notes no miss.
- **A tare that's too big hides boxes,** since a load of under 2 kg net is neither a box nor a miss.
- A lost box isn't a miss if it's stacked on another, swapped straight for one, or hidden by a gap or a freeze. Nor is one that's so close to 2 kg that noise breaks every run of frames.
- If a higher tare hides a recorded box, the next load is taken for that box, and isn't a miss. That holds unless it's over 1,050 g heavier, or the box was seen to be lifted. After a restart, anything of 1,950 g or more that's already on is treated as such a box, even a tub. While one may be hidden, a load that only saturates the cell isn't a miss either.

### A box or a miss can be false
- **A small box that bounces hard can be a miss and then a box,** so check the logbook before you weigh it again.
- A hand on the platform can show as a miss. So can a box that's taken up before it's recorded, or a recorded one that's briefly lifted and put back.
- A box that's put back on an emptied platform is a new box.
- An empty tub is recorded as a box if it's 2 kg over the tare, so take it off before you lower the tare.

## What's proved
These rules hold for any readings, and any setup that the scale accepts. The proofs take the calibration, the tare and your calls of `note_gap` on trust, and know nothing of real boxes or boats. Here, *bare* means no more than 50 g above the zero, and not underweight. *Empty* means bare, or within 50 g of the tare. The rules about whole runs of calls are in driver/laws/.

- **After a box is recorded, no other is until the platform has settled empty.** A load that's heavy enough to record never passes for empty under the same tare.
- **No change of tare records a box again,** even after a restart, while the settled weight stays within a band of 50 g. Nor does one make it a miss, if every frame's own mass is in that band too.
- **A box that settles while the scale is ready is recorded,** under the selected species. The scale is ready from when the platform settles empty until it settles in any other way, unless that may be a box that's still landing. Lowering the tare can also stop it being ready.
- **Nothing is recorded at a saturated or frozen frame,** or until a window's length of frames has followed. No such reading goes into a weight or a zero, and nor does one from before it, or before a gap, get into a later window. A freeze doesn't change whether the scale is ready.
- **A box's weight plus its tare is the window's mean less the zero,** to the nearest gram. Each mass is the one that driver/ideal.stet defines, in which an acceleration that's the same in both aligned readings divides out exactly. Setting the tare changes nothing in the logbook.
- **The zero moves by itself only when the platform has settled and every mass in the window is bare.** It then rises no faster than water may come. By itself or by hand, it never gets more than 1 kg above the dry platform.
- **The uncertainty is the sum of the terms above,** rounded up. It covers any water that the zero was seen to lag by, and any more that came within the limits, even during a gap. On a dry platform, a weight is never above the settled load by more than its uncertainty.
- **Every load that comes on and goes off is one box or one miss,** and never both, and a miss has the reason given above. The load that a new scale starts with is neither, and nor is one that's taken for a hidden box. A real box can still be no load, or two, as "Limits" says.
- **Each species' total is exactly the sum of its boxes that aren't void,** after any corrections. A restart from the boxes and misses gives the same logbook.
- **A correction changes just its box or miss, and the totals.** It's refused, with no change, exactly when its number is unknown, its box is void or its miss is closed. Misses and corrections never affect a weight, the status, the readiness or the zero.
- **A setup is refused exactly when it breaks a bound that a `SetupError` states.**
- **`Weigher.push` always ends.** Neither it nor `Weigher.set_tare` panics or allocates. A logbook panics only if a total reaches 2^63 grams.

## What's only tested
The simulator is the only sea that this driver has been to. These things are tested, and not proved:
- A real motion cancels. This is tried on sine waves and on the simulated boat.
- The drift is large enough, and the uncertainty covers the whole error. This is tried on the simulated boat, and on boxes that creep, swing or do both as they're let down or lifted.
- A box isn't taken for a stray load as it lands, and each hurried or dripping box on the simulated boat is one box or one miss.
- A converter that sticks does no harm before it counts as frozen, with the default limits.
- A lower tare stops the scale being ready only when a recorded box may still be on. Such a box is neither counted again nor missed if it gathers spray or has another stacked on it, and it hides no miss once it's seen to be lifted.
- The default limits, `open_misses()` and `first_species()` are right, and saved logbooks load, including older ones.
- A setup that leaves out a rail doesn't compile, and each program on this page runs in a new project (test/).

The whole driver is also compared with a plain version after every frame, using random calibrations, limits and tares (tests/model.tests).

bench/main.stet runs a simulated day of 10,800 boxes in each sea. A frame took about 30 ns on one x86-64 core, and no box was more than 4 g out.
