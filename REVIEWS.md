# Reviews

## 2027-01-09, at c0aef59 (after the tare)
One bug, in installing the package. No wrong weight, count or total was found that the ticket or README.md doesn't allow.

### What was tried
All of it was from a separate program that added the package as README.md says.
- README.md's three programs and the demo. The saving one was run twice, and it refuses a logbook that's empty or cut short.
- The ticket's cases 1 and 3 to 6, and some 20 sequences of tubs, tares, splashes, restarts and the zero button.
- 108,000 boxes of known weight, from 2 to 60 kg, in the three simulated seas. They had tares of up to 8 kg, spray, slams, gaps and converters that stuck for up to 60 frames. None was counted twice, lost by a ready scale, or outside its uncertainty. Stuck converters in the gale gave 23 misses among 6,000 boxes.
- 20,000 boxes with random tares, odd species, corrections and 21 restarts through JSON. Every total was exact, and it took under a second.
- The largest gaps and tare, and the most extreme box and miss numbers. Nothing panicked.

### Bug: installing the package as README.md says reports a failure
- **Input.** In a new project from `stet new app tool`, run `stet add PATH/TO/seascale boat/seascale`.
- **Right answer.** `add: passed.` and exit code 0, as it gives for 6c7c3d0, the last commit before the tare's ticket. This is README.md's first instruction, and the way that other programs get the package.
- **What it did.** After about 4 minutes with an empty cache, it lists ten claims of `Weigher.push` as not proved, from driver/weigher.stet:185 on. It says "`boat/seascale` is installed, but isn't fully proved … Its author has to fix that", and ends with `add: NOT READY` and exit code 3. It does the same with a warm cache.
- **How bad.** It stops a script that checks the exit code, and tells each new user that the proofs don't hold. They do hold: `stet prove deps` then passes, and a program that uses the package builds and releases.

### For the owner to decide
Each of these follows the rules as they're written, but puts a wrong figure in the logbook, or leaves fish out of it. They were all seen with the ticket's calibration and frames. No miss is noted unless it says so.

README.md didn't warn of these:
1. **Anything that weighs the same as the tare passes for an empty tub.** With a tare of 3,000, leave a 3,020 g fish on the platform. The scale is ready, and each 25,000 g box that's put beside the fish is recorded as 28,020 g, give or take about 20. A lighter stray fish stops the scale instead. Water does it too: after a restart with 500 g of water and a tare of 500, a 25,000 g box is 25,500 g, give or take 17.
2. **The scale can zero itself under a light tub,** though rule 3 in NOTES.md says never. With a tare of 500 and 600 g of water zeroed away, let the water run off under a box, and swap that straight for an empty tub. The tub is taken for the wet platform and zeroed, and 25,000 g tipped into it is 24,500 g, give or take 15.
3. **Water from before a restart isn't in the uncertainty if a tub is on.** Start with an empty 3,000 g tub on 45 g of water. A 25,000 g box is 25,045 g, give or take 18. Started bare, it's give or take 60.
4. **Part of a recorded box can count again if it doesn't lie still.** Record 28,000 g with a tare of 3,000, and raise the tare to 28,000. Add 100 g, and lower the tare to 26,060 before that settles. A second box of 2,040 g is recorded. This is unlikely on deck.

README.md or NOTES.md already names these:

5. **A tub that's filled in two goes loses the second.** Tip in 12 kg, wait 2 s, and tip in 13 kg. The box is 12,000 g. A box that's stacked on another is lost in the same way. This looks the likeliest way to under-report a catch.
6. **An empty tub that's recorded also hides the fish that are tipped into it.** Lower the tare from 3,000 to 0 under an empty tub, and tip in 25 kg. The logbook has one box of 3,000 g. An empty 5,100 g tub under a tare of 3,000 likewise gives one of 2,100 g.
7. **A mistyped tare can have a box weighed twice.** Set 30,000 and then 3,000 under a recorded 25,000 g box. When it's lifted, a miss of 25,000 g is noted, and README.md's program tells the crew to weigh that box again. Left at 30,000, the tare hides such boxes altogether.
8. **A tub that's zeroed is taken off twice.** After the button is pressed under a 900 g tub, 25,000 g is 24,100 g, give or take 15. A 40 g liner is zeroed by itself in 45 s, and gives 24,960 g.
9. **A splash just before a box is weighed with it.** 800 g that lands 0.3 s before a 25,000 g box gives 25,800 g, give or take 16.
10. **A short window is accepted with the default `frozen_frames`.** With `window_size: 30`, a fish converter that sticks as a 25,000 g box lands records 12,375 g, give or take 8.

## 2027-01-09, at addc163 (a second look at the same code)
Two bugs. In both, a weight is further out than its uncertainty, with no warning. The code hasn't changed since the review above, so its bug wasn't tried again.

### What was tried
The review above used the simulator's boxes, which all land alike, at 100 frames a second. This one fed a Scale with frames from a separate model.
- Boxes that creep and swing at once, at the quay, in a tub, and in the simulator's moderate sea and gale.
- From 10 to 4,000 frames a second, either cell the quicker by up to 2.529 s, and vibration from 11 to 100 Hz.
- The ticket's rule 3, against a build of 6c7c3d0. On 2.2 million frames with random limits, gaps, restarts and zeroings, every box, miss, status, readiness and zero was the same.
- The gaps that README.md and NOTES.md name and the last review didn't list.
- 500,000 saved boxes. Their totals stayed exact, a correction took 7 ms, and they read back from JSON and from bytes. A saved weight or tare that's out of range is refused.

Unless a case says otherwise, it has README.md's calibration, the default limits, no tare, and the ticket's frames, with the fish reading rounded to a whole count. The box lands at 2 s, when t is 0. W is 0 until then.

### Bug 1: a box that creeps and swings at once is outside its uncertainty, or isn't recorded
- **Input.** A 25 kg box is let down gently while it sways: W = 25,000 × (1 − e^(−t/2)) + 3,000 × e^(−t/2) × sin(2πt).
- **Right answer.** One box, within its uncertainty of 25,000 g. What's left to come falls by e in 2 s and it swings once a second, so it isn't among the things that README.md says the uncertainty leaves out. NOTES.md's rule 6 promises it too. The creep alone gives 24,914 g, give or take 122, and the swing alone gives 24,998 g, give or take 98.
- **What it did.** At frame 1193 it recorded **24,784 g, give or take 35**, which is out by six times that. Fish that are tipped into a tared tub in this way give the same weight.
- **Not only at the limits.** W = 25,000 × (1 − e^(−t/1.5)) + 4,000 × e^(−t/1.5) × sin(2π × 1.2t) gives 24,923 g, give or take 54. In the gale, 18 of 300 boxes of 5 to 50 kg were outside their uncertainty. Their creep and swing each died away in 0.5 to 2 s, and they swung by up to a fifth of their weight at 1 to 1.5 Hz. With only the creep or only the swing, none of the 300 was.
- **A small box is lost.** W = 2,150 × (1 − e^(−t/2)) + 300 × e^(−t/2) × sin(2πt), lifted at frame 2000, should be recorded, by NOTES.md's rule 5. With either motion alone, it is. With both, the scale stops being ready at frame 693 and never records it. Frame 2023 notes a miss, `:not_ready`, of 2,009 g, though the scale was ready when the box came on.

### Bug 2: with fast converters, a swinging box is up to a kilogram out
- **Input.** `period_us: 250`, and `window_size: 256`, which is the longest. W = 25,000 × (1 − e^(−t/0.8) × cos(2π × 1.2t)), a swing of the kind that tests/handling.tests uses.
- **Right answer.** One box, within its uncertainty of 25,000 g, or else a refused setup. README.md asks only that both converters are read at the same steady rate, and leaves out only swings of less than once a second. A comment in driver/limits.stet says that the defaults suit about 100 frames a second, but README.md doesn't, and the window can't be made longer than this.
- **What it did.** At frame 18,176 it recorded **23,898 g, give or take 156**.
- **At 1,000 frames a second,** the same box is 25,651 g, give or take 349, with the default limits. With the longest window, W = 25,000 × (1 − e^(−t) × cos(2πt)) is 25,092 g, give or take 62. No box that only swung was outside its uncertainty at 10, 80 or 100 frames a second, or at 250 with a window of 200.

### For the owner to decide
No miss is noted unless it says so. README.md didn't warn of these:
1. **A faster engine stops the scale from weighing.** The simulator's engine shakes at 11 Hz. At 25 Hz (1,500 rpm), with the moderate sea's 1% of gravity, boxes of 10, 25 and 50 kg didn't settle in 20 s, and each was an `:unsettled` miss. In the gale, 15 Hz does that to a 50 kg box. If the delays differ by a whole number of frames, 25 Hz does no harm.
2. **`note_gap(0)` counts as a gap.** A caller that reports its lost frames at every frame, even when there are none, gets no box and no miss. So does one that loses a frame in every 25, while `is_ready` stays true. One in every 85 makes the box a miss.
3. **A small box that bounces is a miss while it's still on, and then a box.** W = 2,500 × (1 − e^(−t) × cos(2π × 1.5t)) gives a miss at frame 278, and 2,501 g at frame 759. README.md's program says "weigh that box again", which would count it twice.
4. **README.md's saving program takes the wrong JSON for an empty logbook.** Its `Saved` decodes `{}`, or a file whose list is under `Boxes`, as no boxes, so the next save would replace that file.

README.md or NOTES.md already names these, at least in general:

5. **Water on the known mass makes every box light.** With 8 g on the simulator's 1 kg, a 25,000 g box is 24,802 g, give or take 30, and the scale shows nothing wrong. With 10 g it stops, as `:underweight`. On a wet deck this looks the likeliest steady error in a quota.
6. **A converter that sticks but flickers by one count gives a wrong weight.** With the reference stuck in a 5% swell, a 25,000 g box was 23,461 g, give or take 45. With the fish converter stuck as it landed, it was 12,375 g, give or take 12.
7. **A restart in the second before a box settles loses it.** A 25,000 g box that lands 0.5 s before one is neither a box nor a miss. So is an 18,000 g box that takes a recorded one's place during a gap.
8. **A hand that steadies a box gives a wrong weight.** If it takes 5 kg of a 25,000 g box for the first second, the box is 20,000 g, give or take 12.
9. **A box that follows straight on from a wipe is light.** Zero 800 g of water by hand, wipe it off, and land 25,000 g half a second later. It's 24,200 g, give or take 16.
10. **A platform that gets 60 g lighter stops the scale until it's calibrated again.** It's `:underweight`, the zero button is refused, and each box is a miss.
