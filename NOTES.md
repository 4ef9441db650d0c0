# Notes

## Open questions about the spec
- **What is a load, and what is water?** A scale can't tell them apart, except by size and speed. Here a load is anything more than 50 g above the current zero. Less than that counts as water, which is zeroed at up to 1 g a second and 1 kg in all. Each figure can be set.
- **Is the box's own weight part of the catch?** The spec has no tare, so a box's weight is all that was put on the platform, with its plastic and its ice.
- **Who says what species is in a box?** The caller does. A box goes under the species that's selected when it settles.
- **May a box follow straight on from a wipe or a splash?** If the platform doesn't settle in between, the scale stays ready and keeps its old zero. A box was 799 g light after a wipe, give or take 18, and 400 g heavy after a splash. The other choice is to stop being ready once the platform has been unsettled for a few seconds, which would miss boxes that are slow to settle.
- **Should the scale carry on after a long stay in spray?** A box that stays 2 minutes at 0.5 g a second leaves 60 g of water, which is a load. No later box counts until someone wipes or zeroes the platform, and only `is_ready` and `status` show it. So too after a long gap or saturation. The other choice is to take as water all that could have come in the time, which could zero a stray fish away.
- **Can a load swing slowly?** One that sloshes less often than once a second can look settled at the end of a swing. At once in 5 s, a box was up to 251 g out, give or take 31. The other choice is a longer window, which slows every box.
- **How exact are the offsets?** The uncertainty takes them on trust. With the reference's out by 0.1% of its rise, 19 boxes of 200 in a gale were outside theirs, by errors of up to 48 g. The other choice is a limit for that, which would add to every box's uncertainty.
- **Is a box that's lifted and put back a new box?** Here it is, if the platform settled empty in between, and the logbook has no way to strike one out. A swap that's quicker than that misses the second box. An empty tub of 2 kg or more is a box too, and what's then put in it isn't counted.
- **How gently may a box be let down?** One that's still creeping can look settled, and is then recorded light. Its uncertainty allows for that if what's left to come falls by a factor of e in 2 s or less, which can be set. The weight isn't corrected, so a crew that's always gentle makes the totals low, by about 43 g a box at a factor of e each second. The other choice is to make such a box wait longer.

## Rules that must always hold
1. A box is recorded once. No other counts until the platform has been seen empty.
2. Nothing is recorded while either cell is saturated, and no saturated reading goes into a weight.
3. The scale never zeroes itself under a load.
4. Each species' total is exactly the sum of its boxes, in grams.
5. A box that settles on a platform that was empty is recorded, even if it's lowered smoothly or creeps to rest within `easing_us`.
6. The boat's motion doesn't change a box's weight by more than the uncertainty that comes with it. Nor does letting it down gently, or lifting the last one gently, within `easing_us`.
7. Nothing is recorded while either converter is frozen, or until a window's length of frames has followed, and no frozen reading gets into a later window.
8. A freeze never makes a recorded box count again, and never stops a ready scale from being ready.

## Other rules
- A load that settles but is too light for a box, such as a stray fish or a splash, stops boxes from counting until it's cleared or zeroed by hand. Otherwise it would be weighed as part of the next box. It has to show in every mass of a window, since until then it could be a box's first touch. One that's drifting fast enough to reach a box's weight within `easing_us` is waited for.
- Boxes go on full. One that's filled on the platform counts only if it's heavy enough the first time that it comes to rest, and at that weight.
- A load that's within its uncertainty of `min_box_grams` may or may not count as a box.
- Lifting a box only empties the platform if it stays off long enough to settle.
- A new scale counts nothing until it has seen its platform empty, so a restart doesn't repeat a box. It starts from the dry weight, so a wet platform may need wiping or zeroing by hand.
- Saturation, a freeze, free fall and lost frames restart the window, but don't change whether a box would count.
- Each converter's equal readings are counted alone, over every frame that's pushed. A gap, or anything that the other converter does, doesn't restart the count, and lost frames don't add to it.
- A frame that's both frozen and saturated is `:saturated`.
- Below a quarter of usual gravity, or above ten tonnes, a frame is `:unreadable`.
- A platform that settles more than 50 g under its dry weight is `:underweight`. It isn't zeroed, and once every mass of a window shows that, it has to settle empty before a box counts.
- The zero falls at once when water is wiped off. It's updated at most once in each window's length, and rises by whole milligrams, so it doesn't rise at all if the water limit allows less than one in that time.
- Time under a box, in a gap, saturated or frozen counts toward the water that may have come. So a scrap of up to 50 g that's left by a box which stayed a minute is zeroed at once.
- Zeroing by hand needs a settled platform, from 50 g under its dry weight to 1 kg over it.
- Species are compared exactly, so "cod" and "COD" have separate totals.
- A setup is refused if the lightest box could pass for a wet platform, the delays differ by 253 periods or more, or the reference reads like less than 1 g or more than 10 t on the fish cell.
