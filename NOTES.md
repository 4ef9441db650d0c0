# Notes

## Open questions about the spec
- **What is a load, and what is water?** A scale can't tell them apart, except by size and speed. Here a load is anything more than 50 g above the current zero. Less than that counts as water, which is zeroed at up to 1 g a second and 1 kg in all. Each figure can be set.
- **Is the box's own weight part of the catch?** The spec has no tare, so a box's weight is all that was put on the platform, with its plastic and its ice.
- **Who says what species is in a box?** The caller does. A box goes under the species that's selected when it settles.

## Rules that must always hold
1. A box is recorded once. No other counts until the platform has been seen empty.
2. Nothing is recorded while either cell is saturated, and no saturated reading goes into a weight.
3. The scale never zeroes itself under a load.
4. Each species' total is exactly the sum of its boxes, in grams.
5. A box that settles on a platform that was empty is recorded.
6. The boat's motion doesn't change a box's weight by more than the uncertainty that comes with it.
