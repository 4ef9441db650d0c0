# Reviews

## 2027-01-09, at c0aef59 (after the tare)
One bug, in installing the package. No wrong weight, count or total was found that the ticket or README.md doesn't allow.

### What was tried
All of it was from a separate program that added the package as README.md says.
- README.md's three programs and the demo. The saving one was run twice, and it refuses a logbook that's empty or cut short.
- The ticket's cases 1 and 3 to 6, and some 20 sequences of tubs, tares, splashes, restarts and the zero button.
- 108,000 boxes of known weight, from 2 to 60 kg, in the three simulated seas. They had tares of up to 8 kg, spray, slams, gaps and converters that stuck for up to 60 frames. None was counted twice, lost by a ready scale, or outside its uncertainty. Stuck converters in the gale gave 23 misses among 6,000 boxes.
- 20,000 boxes with random tares, odd species, corrections and 21 restarts through JSON. Every total was exact, and it took under a second.
- The largest gaps and tare, and the most extreme box and miss numbers. Nothing panicked.

### Bug: installing the package as README.md says reports a failure
- **Input.** In a new project from `stet new app tool`, run `stet add PATH/TO/seascale boat/seascale`.
- **Right answer.** `add: passed.` and exit code 0, as it gives for 6c7c3d0, the last commit before the tare's ticket. This is README.md's first instruction, and the way that other programs get the package.
- **What it did.** After about 4 minutes with an empty cache, it lists ten claims of `Weigher.push` as not proved, from driver/weigher.stet:185 on. It says "`boat/seascale` is installed, but isn't fully proved … Its author has to fix that", and ends with `add: NOT READY` and exit code 3. It does the same with a warm cache.
- **How bad.** It stops a script that checks the exit code, and tells each new user that the proofs don't hold. They do hold: `stet prove deps` then passes, and a program that uses the package builds and releases.

### For the owner to decide
Each of these follows the rules as they're written, but puts a wrong figure in the logbook, or leaves fish out of it. They were all seen with the ticket's calibration and frames. No miss is noted unless it says so.

README.md didn't warn of these:
1. **Anything that weighs the same as the tare passes for an empty tub.** With a tare of 3,000, leave a 3,020 g fish on the platform. The scale is ready, and each 25,000 g box that's put beside the fish is recorded as 28,020 g, give or take about 20. A lighter stray fish stops the scale instead. Water does it too: after a restart with 500 g of water and a tare of 500, a 25,000 g box is 25,500 g, give or take 17.
2. **The scale can zero itself under a light tub,** though rule 3 in NOTES.md says never. With a tare of 500 and 600 g of water zeroed away, let the water run off under a box, and swap that straight for an empty tub. The tub is taken for the wet platform and zeroed, and 25,000 g tipped into it is 24,500 g, give or take 15.
3. **Water from before a restart isn't in the uncertainty if a tub is on.** Start with an empty 3,000 g tub on 45 g of water. A 25,000 g box is 25,045 g, give or take 18. Started bare, it's give or take 60.
4. **Part of a recorded box can count again if it doesn't lie still.** Record 28,000 g with a tare of 3,000, and raise the tare to 28,000. Add 100 g, and lower the tare to 26,060 before that settles. A second box of 2,040 g is recorded. This is unlikely on deck.

README.md or NOTES.md already names these:

5. **A tub that's filled in two goes loses the second.** Tip in 12 kg, wait 2 s, and tip in 13 kg. The box is 12,000 g. A box that's stacked on another is lost in the same way. This looks the likeliest way to under-report a catch.
6. **An empty tub that's recorded also hides the fish that are tipped into it.** Lower the tare from 3,000 to 0 under an empty tub, and tip in 25 kg. The logbook has one box of 3,000 g. An empty 5,100 g tub under a tare of 3,000 likewise gives one of 2,100 g.
7. **A mistyped tare can have a box weighed twice.** Set 30,000 and then 3,000 under a recorded 25,000 g box. When it's lifted, a miss of 25,000 g is noted, and README.md's program tells the crew to weigh that box again. Left at 30,000, the tare hides such boxes altogether.
8. **A tub that's zeroed is taken off twice.** After the button is pressed under a 900 g tub, 25,000 g is 24,100 g, give or take 15. A 40 g liner is zeroed by itself in 45 s, and gives 24,960 g.
9. **A splash just before a box is weighed with it.** 800 g that lands 0.3 s before a 25,000 g box gives 25,800 g, give or take 16.
10. **A short window is accepted with the default `frozen_frames`.** With `window_size: 30`, a fish converter that sticks as a 25,000 g box lands records 12,375 g, give or take 8.
