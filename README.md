# seascale
A driver for a scale that weighs boxes of fish on a moving boat. One load cell is under the fish, and another is under a known mass. You pass it their readings, and it tells you when a box has settled, what it weighs, how sure that is, and each species' total. It also takes off the weight of a tub, notes the boxes that it missed, and lets the crew correct the logbook. It does no input or output of its own.

Add it to your project with `stet add PATH/TO/seascale boat/seascale`. This program weighs a box on the simulated scale that comes with it:

```stet
import boat/seascale { Scale }
import boat/seascale/simulator { Simulator, calibration }

fn main() {
  var deck = Simulator.new(:gale), scale = Scale.new(calibration(), "COD")
  for tick in 0..600 {
    if tick == 200 { deck.set_load(25_340) }  // The scale has to see its platform empty first.
    if scale.push(deck.next_frame()) is some(box) {
      Console.print("{box.species}: {box.grams} g, give or take {box.uncertainty_grams}")
    }
  }

  Console.print("{scale.logbook.total("COD")} g of cod so far")
}
```

demo/main.stet weighs a whole haul, with spray, a slam, a miss and a correction. Build it with `stet build demo/main.stet -o tmp/demo`, and run `tmp/demo`.

## Using it
| Call | What it does |
|-|-|
| `Scale.new(calibration, species, limits, saved, saved_misses)` | Makes a scale. The last three are optional. |
| `scale.push(frame)` | Takes one reading from each converter. If a box has just settled, records it and returns it. |
| `scale.species = "HAD"` | Sets what the next box is recorded as. The caller chooses, and a box goes under the species that's selected when it settles. |
| `scale.set_tare(3000)` | Takes that many grams off each box, from the next frame. `scale.weigher.tare_grams` reads it back. |
| `scale.logbook` | Has the `boxes`, the `totals`, `total(species)`, the `misses` and `open_misses()`. |
| `scale.weigher.missed` | Holds a miss's `reason` and `grams`, from the frame where it's noted until the next `push`. |
| `scale.close_miss(number)` | Marks a miss as dealt with. It stays listed, with `is_closed` set. |
| `scale.void_box(number)` | Takes a box out of its total for good. It stays listed, with `is_void` set. |
| `scale.change_species(number, "HAD")` | Moves a box to that total. Its `first_species()` is still what it was first recorded as. |
| `scale.weigher.is_ready` | Says whether a box would count. **Show this to the crew,** since a box that's put on too soon isn't recorded. |
| `scale.weigher.status` | Is `:moving`, `:empty`, `:occupied`, `:underweight`, `:saturated`, `:frozen` or `:unreadable`. |
| `scale.weigher.water_milligrams()` | Says how much water has been zeroed away. |
| `scale.zero_by_hand()` | Zeroes a splash that came too suddenly to be tracked. |
| `scale.note_gap(lost_frames)` | Tells the driver that frames were lost. If you don't know how many, give the most that it could have been. |

**The crew must let the platform settle after a wipe or a splash.** A box that follows straight on from either still counts, but is weighed from the old zero.

A box that's put back on an emptied platform is a new box.

If you keep your own records, or have no heap, use a `Weigher`, which is a Scale without the species or the logbook. It has `missed`, `set_tare` and `tare_grams` too.

For a real scale, fill in a `Calibration` at the quay. Both converters have to be read at the same steady rate, and to have at most 24 bits.

```stet
calibration = Calibration {
  period_us: 10_000,
  // An offset is the reading with no force on the cell, not even the platform's weight.
  // These rails are for 24-bit converters. Give your own converters' rails.
  fish: Channel { offset: 41_300, delay_us: 12_500, low_rail: -8_388_608, high_rail: 8_388_607 },
  reference: Channel {
    offset: -18_250,
    delay_us: 47_000,
    low_rail: -8_388_608,
    high_rail: 8_388_607,
  },
  reference_rise: 2_500_000,  // The known mass adds this many counts.
  test_grams: 20_000,  // A test mass of this weight
  test_rise: 1_600_000,  // adds this many counts to the fish cell.
  platform_grams: 6000,
}
```

**Each Channel has to give its rails,** and a reading at or past either is saturated. For a 24-bit converter they're -8,388,608 and 8,388,607, and for a 23-bit one -4,194,304 and 4,194,303. If a converter or its cell gives out before the ends of its range, give the readings where it does. Rails that are too wide hide a saturation.

**The window has to last at least 0.8 s,** which is `window_size` times `period_us`, or the setup is refused with `:window_too_short`, which a `match` on a `SetupError` now has to cover. The default of 80 frames suits up to 100 frames a second, and the longest, 256, suits up to 320. With faster converters, slow them down, or average each run of readings into one frame: at 4,000 a second, average 40, and give a period of 10,000. Do the same for both, so that the difference in their delays stays as it is. If any reading in a run is at or past a rail, pass that one and not the average, or the saturation is hidden.

**A converter is frozen** when its last 40 readings are all exactly equal. The scale then shows `:frozen`, and waits as it does while a cell is saturated. `frozen_frames` sets that number, which can't be 1, and 0 turns the check off for a very quiet converter. A shorter freeze isn't noticed, and nor is the start of a longer one, so `frozen_frames` should be at most half the window. If you shorten the window, lower it too. A converter that fails but still flickers isn't noticed either.

That 40 and the thresholds below are the defaults of `Limits` (driver/limits.stet).

## Tubs
A tare is the weight of a tub, in whole grams from 0 to ten tonnes, and you can set it at any time. A new scale's is 0, so until then a box's weight is all that was put on the platform, and an empty tub of 2 kg is a box too.

```stet
import boat/seascale { Scale }
import boat/seascale/simulator { Simulator, calibration }

fn main() {
  var deck = Simulator.new(:gale), scale = Scale.new(calibration(), "COD")
  scale.set_tare(3000)
  for tick in 0..900 {
    if tick == 200 { deck.set_load(3000) }    // An empty tub is put down,
    if tick == 500 { deck.set_load(28_000) }  // and 25 kg of cod is tipped into it.
    if scale.push(deck.next_frame()) is some(box) {
      Console.print("{box.grams} g of cod, in a tub of {box.tare_grams} g")
    }
  }
}
```

A net weight is the weight above the zero, less the tare. Boxes, totals and misses give net weights, and the lightest box is 2 kg net. A box's `tare_grams` is the tare that was in force when it was recorded, and corrections and restarts keep it.

**An empty tub counts as an empty platform** if it's within 50 g of the tare, so the status is `:empty` and the scale is ready. Tip the basket in all at once, since a load is judged when it first comes to rest.

The tare has these limits:
- **A tub that differs from the tare puts its box out by that much.** The tare is taken as exact, so the uncertainty doesn't cover that, or any water that's in the tub.
- **A tare that's too big hides boxes.** A load of under 2 kg net is neither a box nor a miss.
- **The tare has to be set again after a restart.**
- Take an empty tub off before you lower the tare, or it's recorded as a box if it's then 2 kg net.
- **A load that a lower tare reveals may be taken for a recorded box, and then it isn't a miss.** Whatever is done to the tare, a recorded box that lies still is neither counted again nor missed, even after a restart. If a higher tare hides it, the next load to come on is taken for that box, unless it's over 1,050 g heavier, which water can't explain, or the box was seen to be lifted. So a box of about that weight or less isn't noticed if it's swapped straight for a hidden one. After a restart, the scale treats anything of 1,950 g or more that's already on in the same way, even a tub or a box that was never recorded.
- The zero only follows the water while the platform is bare, so let it settle with no tub now and then. Take the tub off before you zero by hand too. One of up to 1 kg would be zeroed as water, and so be taken off twice. One of up to 50 g is zeroed by itself.

## Misses, corrections and restarts
Boxes and misses are each numbered from 1, in order, so box 3 is `scale.logbook.boxes[2]`. This program warns of a miss, corrects a box and saves the logbook, which it carries on from the next time that it's run:

```stet
import boat/seascale { CatchBox, Miss, Scale }
import boat/seascale/simulator { Simulator, calibration }
import io
import json { Json }

data Saved is Json { boxes: List<CatchBox> = [], misses: List<Miss> = [] }

fn save(scale: Scale) {
  saved = Saved { boxes: scale.logbook.boxes, misses: scale.logbook.misses }
  io.save("logbook.json", json.encode(saved))
}

fn load() -> Saved {
  contents = io.read("logbook.json") catch io.Error { reason: :missing, .. } { return Saved {} }
  json.decode<Saved>(contents)
}

fn main() {
  saved = load()
  var deck = Simulator.new(:gale)
  var scale = Scale.new(calibration(), "COD", saved: saved.boxes, saved_misses: saved.misses)
  for tick in 0..1000 {
    if tick == 200 or tick == 600 { deck.set_load(25_340) }
    if tick == 250 { deck.set_load(0) }  // The first time, it's lifted too soon.
    if scale.push(deck.next_frame()) is not none { save(scale) }
    if scale.weigher.missed is some(miss) {
      Console.print("Miss {scale.logbook.misses.size} ({miss.reason}): weigh that box again")
      save(scale)
    }
  }

  scale.close_miss(scale.logbook.misses.size)
  scale.change_species(scale.logbook.boxes.size, "HAD")  // It wasn't cod after all.
  save(scale)
  Console.print("{scale.logbook.total("HAD")} g of haddock so far")
}
```

**The logbook is in memory, so save it after each box, miss and correction.** A correction changes the box in `logbook.boxes`, and not the copy that `push` returned. Boxes that were saved before there were corrections or tares load as they did, with a tare of 0. `CatchBox`, `Weighing` and `Limits` have gained fields with defaults since then, so a pattern that named all of their fields now has to end in `..`.

**A miss is a load that goes off with no box recorded.**
- A frame is heavy if its mass is at least 2 kg net, or the fish cell is at or past its high rail while no recorded box may be hidden (see "Tubs"). It's light if its mass is short of that by more than 50 g. Any other frame, or a gap, breaks a run of either.
- A load comes on at the 20th heavy frame in a row, or when a box is recorded. It goes off at the 20th light frame in a row, or when the platform settles empty. `load_frames` sets that number, which is 1 or more. A new scale starts as if a recorded load were on.
- A miss has the species that's selected when it goes off. Its reason is the first of these that held at any time while it was on: `:not_ready`; `:interrupted`, by a gap or a saturated, frozen or unreadable frame; or else `:unsettled`.
- Its `grams` is its weight when it first settled as heavy as a box, if it did. That goes into no total, and includes any fish or water that wasn't zeroed.

**A miss isn't always a lost box.** A hand on the platform can show as one, and so can a recorded box that's briefly lifted and put back, or a box that's put down and taken up again before it's recorded.

**Nor is every lost box a miss.** A box isn't noticed if it's stacked on another, swapped for one with no light run between, or hidden by a gap or a freeze. Nor is one that's so close to 2 kg that noise breaks every heavy run.

**Corrections** work in any status. They fail with `:unknown_number`, `:void_box` or `:closed_miss`, and then change nothing. Choosing a box's present species changes nothing either. The `totals` list just the species that have a box which isn't void, in the order of each one's first such box. Voiding or changing a box adds them up afresh, which took 0.3 ms with 10,800 boxes.

## How it works
1. **Align.** The quicker converter's stream is held back by the difference in the delays, with a cubic for the fraction of a frame.
2. **Divide.** Both cells feel the same acceleration, so their ratio gives the mass on the platform.
3. **Settle.** The platform has settled when the last 80 masses have a standard deviation of at most 10 g.
4. **Judge.** If it settles no more than 50 g above its zero, it's empty, and the zero follows the water. It's also empty within 50 g of the tare, but the zero stays. If it was empty, and next settles at 2 kg net or more, that's a box. A lighter load stops boxes from counting, unless it may be a box that's still landing.

Water and load are told apart only by size and speed. Anything more than 50 g above the zero is a load, and less is water, which is zeroed at up to 1 g a second and 1 kg in all. So after a long stay in spray, under a box or out of sight, the scale waits for a wipe or the zero button, since it mustn't zero a fish away.

A box that's let down gently isn't made to wait until it's at rest, so it's recorded a little light.

A box's uncertainty is a cautious allowance, and not a standard error. It's the sum of:
- the scatter under the box, and its drift, which is how far its weight would move in 2 s more, in case it's still being let down
- the same at the zero, in case the last box was still being lifted
- the most water that the zero was seen to lag by since it was set, and any more that may have come
- however far the zero is below the dry weight, since water can't do that, so something was holding the platform up
- 500 ppm of the whole load, tub included, for the calibration, and half a gram for the rounding

A swing can hide a creep, so the drift goes by the fastest of four estimates of the creep's speed (driver/window.stet). A box that's still swinging when it's recorded may be given some 300 g for that, and an ordinary one in the simulator is given about 50 g in all. A window of fewer than 10 frames is too coarse for those estimates, so there any scatter is taken for the worst that it could hide, and most boxes are given over 300 g.

**It leaves out** what one short window can't show:
- A box that's let down or lifted more gently than `easing_us` allows. By default, what's left to come has to fall by a factor of e in 2 s or less.
- A load that swings less often than once a second, or seems to because it keeps time with the frames, or that a hand or a rope holds still for a window's length.
- A creep that's hidden by a swing, if the window has only 2 or 3 frames, or if it has fewer than 80 and you've raised `easing_us`.
- A splash, or water that's wiped off, between the last empty platform and the box. So too for water that comes faster than its limit.
- A wet platform that's held up just before a box, by up to the weight of its water. That can't be told from one that was wiped.
- A wrong offset or delay, which lets some of the swell through, and any other error in the calibration beyond `calibration_ppm`.
- A converter that has failed without being seen as frozen, that's too coarse for its noise to show as scatter, or that lets through vibration near its frame rate.

It's all integer arithmetic. bench/main.stet runs a simulated day of 10,800 boxes in each sea. A frame took 20 to 30 ns on one x86-64 core. In the gale no box was more than 4 g out, and boxes averaged 1 g heavy, from the spray that lands while they settle.

## What's proved
These hold for any readings, and any setup that the scale accepts. The numbers are the default limits. The rules about whole runs of calls are in driver/laws/.

**The proofs stop at the readings.** They take the calibration, the tare and your calls of `note_gap` on trust, and know nothing of real boxes or boats. So in the rules below:
- *Bare* means no more than 50 g above the zero, and not underweight. A light tub passes for that if as much water has just run off, and is then zeroed.
- *An empty tub* is any load within 50 g of the tare. A stray fish or water of that weight passes for one, and is weighed with the next box if it stays.
- *Empty* means bare, or with an empty tub.
- *Frozen* starts at a converter's 40th equal reading. The 39 before it are treated as good ones.

The rules are:
- **Once only.** After a box is recorded, no other is until the platform has settled empty, whatever else is called. A load that's heavy enough to be recorded never passes for empty under the same tare, wherever the zero has drifted to. No change of tare records a box again, even after a restart, as long as the weight on the platform stays within a band of 50 g. Nor does one make it a miss, if every frame's own mass is in that band too.
- **A box that settles while the scale is ready is recorded,** once, under the selected species. The platform has settled exactly when the last 80 frames all had a mass, with no gap since, and their standard deviation is at most 10 g.
- **The scale is ready** from when the platform settles empty until it settles in any other way. It stays ready for what may be a box that's still landing: that is, while any mass in the window is an empty platform's, or the drift would bring the load up to a box's weight. Lowering the tare can also stop it being ready.
- **Saturation.** Nothing is recorded at a frame where either cell is saturated, or until a window's length of frames has followed it. No saturated reading goes into a weight or a zero, and nor does one from before a saturation or a gap get into a later window.
- **Freezes.** The status is `:frozen` exactly when either converter is frozen and neither cell is saturated. Nothing is recorded at a frozen frame, or until a window's length of frames has followed it, and all that time `is_ready` stays as it was, unless the tare is set. The zero stays at a frozen frame, and the time counts toward the water that may have come. No frozen reading, and none from before a freeze, gets into a later window.
- **The weight** is the mean of the latest frames' masses less the zero and the tare, to the nearest gram. Each mass is the one that driver/ideal.stet defines. That definition's interpolation follows any cubic, to within its rounding, and an acceleration that's the same in both aligned readings divides out exactly.
- **The tare** starts at 0 and stays as it was last set, and setting it changes nothing in the logbook. A box shows the tare that was in force, and its weight plus that tare is what was on the platform above the zero, to the nearest gram. The status is `:empty` exactly when the platform has settled bare or with an empty tub.
- **The zero** moves by itself only when the platform has settled and every mass in the window is a bare platform's. It then follows the platform, but rises by no more than the water that could have come since it was last set, at 1 g a second. By itself or by hand, it never rises more than 1 kg above the dry platform.
- **The uncertainty** is the sum of the terms above, rounded up. It covers any water that the zero was seen to lag by while the platform was bare, and any more that has come within the limits, even during a gap. It doesn't cover water from before a restart until the platform has settled bare. On a platform that's really dry, the weight is never above the settled load by more than the uncertainty, however the zero was led. The size of the drift is only tested.
- **Every load that the scale notices is one box or one miss,** and never both. That's a load as "Misses, corrections and restarts" defines it, so a real box can still go unnoticed, or be recorded and then show as a miss. A miss is listed, open, with the species, reason and weight that those rules give. The load that a new scale starts with is neither, and nor is one that's taken for a hidden box. Only a recorded load is ever hidden, and only if it goes off with a weight that wouldn't be light under its own tare.
- **Totals.** Each species' total is exactly the sum of its boxes that aren't void, after any corrections. The totals list just the species that have such a box, in order.
- **A correction** is refused exactly when its number is unknown, its box is void or its miss is closed, with that error and no change. Otherwise it changes just that box or miss, and the totals. A box keeps its number, weight, uncertainty and tare, and `changed_from` keeps its first species.
- **Misses and corrections don't affect weighing.** A correction leaves the weigher exactly as it was. What's in the logbook, what has been missed and which species is selected make no difference to the weight, status, readiness or zero that a frame gives.
- **A restart** from a logbook's boxes and misses gives the same boxes, misses and totals, in the same order.
- **A setup** is refused exactly when its delays, its span, its lightest box or its window's length are outside the bounds that a `SetupError` states. So no scale has a window of less than 0.8 s.
- `Weigher.push` always ends. Neither it nor `Weigher.set_tare` panics, and the compiler checks that they don't allocate. A logbook panics only if a total reaches 2^63 grams.

## What's only tested
- That a real motion cancels, which takes holding back the right stream by the right time. This is tried on sine waves and on the simulated boat.
- That the uncertainty covers the whole error. This is tried on the simulated boat, and on boxes that creep, swing or do both as they're let down or lifted (tests/handling.tests).
- That a box is never taken for a stray load as it lands. This is tried on boxes that are lowered smoothly in up to 2 s, or that creep, swing or do both, and on fish that are tipped into a tub.
- That a converter which sticks does no harm before it counts as frozen. This is tried on the simulated boat with the default limits, where the box has to be recorded once and within its uncertainty.
- That a real box is one load. On the simulated boat, each of 100 hurried or dripping boxes is recorded or missed, and boxes that are given time leave no miss.
- `open_misses()` and `first_species()`, and that a logbook reads back from JSON, or from what was saved before there were corrections or tares.
- That a lower tare stops the scale being ready only when a recorded box may still be on, and that such a box isn't counted again when another is stacked on it (tests/tare.tests).
- That a recorded box isn't a miss if it gathers spray under a wrong tare, or has had another stacked on it. So too that a hidden box is forgotten once it's seen to be lifted, and then hides no other miss.
- That a setup which leaves out a rail doesn't compile (test/setup.sh).
- That adding the package to a new project passes with nothing cached, and that the first program above then runs (test/install.sh).
- The drift and the default limits.

The whole driver is also compared, after every frame, with a plain version that works out its own uncertainties and misses (tests/model.tests). That uses random calibrations, limits and tares, with either cell the quicker. The simulator is the only sea that it has been to.

## What's checked at run time
A number outside its type's range, such as a reading of more than 24 bits, a `frozen_frames` of 1, a `load_frames` of 0 or a negative tare, panics where your code passes it, so use `Counts.of` or `Grams.of` for one that you don't trust.
