# Notes

## Open questions about the spec
- **What is a load, and what is water?** A scale can't tell them apart, except by size and speed. Here a load is anything more than 50 g above the current zero. Less than that counts as water, which is zeroed at up to 1 g a second and 1 kg in all. Each figure can be set.
- **Is the box's own weight part of the catch?** The spec has no tare, so a box's weight is all that was put on the platform, with its plastic and its ice.
- **Who says what species is in a box?** The caller does. A box goes under the species that's selected when it settles.
- **What if a cell or a converter fails without saturating?** The spec only speaks of saturation. A reference that freezes at a plausible reading isn't noticed, and a box could then settle at the crest of a wave with a wrong weight.
- **How gently may a box be let down?** One that's still creeping can look settled, and is then recorded light. Its uncertainty allows for that if what's left to come falls by a factor of e in 2 s or less, which can be set. The weight isn't corrected, so a crew that's always gentle makes the totals low, by about 43 g a box at a factor of e each second. The other choice is to make such a box wait longer.

## Rules that must always hold
1. A box is recorded once. No other counts until the platform has been seen empty.
2. Nothing is recorded while either cell is saturated, and no saturated reading goes into a weight.
3. The scale never zeroes itself under a load.
4. Each species' total is exactly the sum of its boxes, in grams.
5. A box that settles on a platform that was empty is recorded.
6. The boat's motion doesn't change a box's weight by more than the uncertainty that comes with it. Nor does letting it down gently, or lifting the last one gently, within `easing_us`.

## Other rules
- A load that settles but is too light for a box, such as a stray fish or a splash, stops boxes from counting until it's cleared or zeroed by hand. Otherwise it would be weighed as part of the next box. It has to show in every mass of a window, since until then it could be a box's first touch. One that's drifting fast enough to reach a box's weight within `easing_us` is waited for.
- Boxes go on full. One that's filled on the platform counts only if it's heavy enough the first time that it comes to rest, and at that weight.
- Lifting a box only empties the platform if it stays off long enough to settle.
- A new scale counts nothing until it has seen its platform empty, so a restart doesn't repeat a box. It starts from the dry weight, so a wet platform may need wiping or zeroing by hand.
- Saturation, free fall and lost frames restart the window, but don't change whether a box would count.
- Below a quarter of usual gravity, or above ten tonnes, a frame is `:unreadable`.
- A platform that settles more than 50 g under its dry weight is `:underweight`. It isn't zeroed, and once every mass of a window shows that, it has to settle empty before a box counts.
- The zero falls at once when water is wiped off. It's updated at most once in each window's length.
- Time under a box or in a gap counts toward the water that may have come. So a scrap of up to 50 g that's left by a box which stayed a minute is zeroed at once.
- Zeroing by hand needs a settled platform, from 50 g under its dry weight to 1 kg over it.
- Species are compared exactly, so "cod" and "COD" have separate totals.
- A setup is refused if the lightest box could pass for a wet platform, the delays differ by 253 periods or more, or the reference reads like less than 1 g or more than 10 t on the fish cell.
