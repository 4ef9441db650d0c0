# Notes

## Open questions about the spec
None.

## Rules that must always hold
1. A box is recorded once. No other counts until the platform has been seen empty, or with just an empty tub. No change of tare makes a recorded box that lies still into a second box or a miss, even after a restart.
2. Nothing is recorded while either cell is saturated or either converter is frozen, or until a window's length of frames has followed, and no such reading goes into a weight. Neither makes a recorded box count again, or stops a ready scale from being ready.
3. The scale never zeroes itself under a load, which is anything more than 50 g above the zero. So it zeroes a tub only if that passes for water: if the tub weighs 50 g or less, or takes the place of about as much water that had been zeroed.
4. Each species' total is exactly the sum of its boxes that aren't void, in grams, after any corrections and restarts.
5. A box that settles on a platform that was empty is recorded, even if it's lowered smoothly or creeps to rest within `easing_us`, swings, or does both.
6. Motion that both cells share doesn't change a box's weight by more than the uncertainty that comes with it. Nor does letting it down gently, or lifting the last one gently, within `easing_us`, whether or not it swings too, or holding up a dry platform before it.
7. Every load that comes on and goes off is recorded as one box or noted as one miss, never both, unless it's taken for a recorded box that the tare hid.
8. Misses and corrections never change what the scale weighs, when it's ready, or its zero.
9. A box's weight plus its tare is what was on the platform above the zero, to the nearest gram. Setting the tare changes nothing that's already in the logbook.
10. No setup is accepted whose window lasts less than 0.8 s.

## Other rules
### Boxes and the zero
- A load that's too light for a box, or for the tare, stops boxes from counting only once it shows in every mass of a window, since until then it could be a box's first touch. One that's drifting fast enough to reach a box's weight within `easing_us` is waited for.
- A load that's within its uncertainty of `min_box_grams` may or may not count as a box.
- A new scale starts from the dry weight, so a wet platform may need wiping or zeroing by hand.
- A platform that settles more than 50 g under its dry weight is `:underweight`. It isn't zeroed, and once every mass of a window shows that, it has to settle empty before a box counts.
- The zero falls at once when water is wiped off. It's updated at most once in each window's length, and rises by whole milligrams, so it doesn't rise at all if the water limit allows less than one in that time.
- Time under a box, in a gap, saturated or frozen counts toward the water that may have come. So a scrap of up to 50 g that's left by a box which stayed a minute is zeroed at once.
- Zeroing by hand needs a settled platform, from 50 g under its dry weight to 1 kg over it.

### Converters and setups
- Each converter's equal readings are counted alone, over every frame that's pushed. A gap, or anything that the other converter does, doesn't restart the count, and lost frames don't add to it. A frame that's both frozen and saturated is `:saturated`.
- Below a quarter of usual gravity, or above ten tonnes, a frame is `:unreadable`. Like a gap, it restarts the window, but doesn't change whether a box would count.
- A setup is refused if the lightest box could pass for a wet platform, the delays differ by 253 periods or more, or the reference reads like less than 1 g or more than 10 t on the fish cell. Any of those is given as the reason before a short window is.

### Misses
- A gap breaks a run of heavy or light frames, and so does a frame that's neither, such as one that the driver needs to align after an interruption.
- A load is on from the frame where it comes on until just before the one where it goes off. Only what happens in that time counts toward a miss's reason and weight, so a gap among its first 19 heavy frames only delays it.
- A settled platform outranks a run at the same frame. A load doesn't go off at the frame that records it, or come on while the platform is settled empty. A run that's already long enough then counts at its next frame.
- A miss has the species that's selected when it goes off. Its weight is from when it first settled as heavy as a box, net of the tare at that frame, and includes any fish or water that wasn't zeroed.
- A new scale starts as if a recorded load with no tare were on. So a load that hasn't been recorded when the scale restarts is forgotten, and isn't a miss.

### Changing the tare
- A recorded box may still be on until the platform settles empty at no more than 50 g over that box's tare. Until then, setting a tare under which the empty tub wouldn't be light stops the scale being ready at once. No other change of tare does anything before the next frame.
- A change of tare can make frames heavy or light, so an unrecorded load that hasn't moved can come on or go off, and be a miss.
- A recorded load is hidden if it goes off at a frame that wouldn't be light under its own tare. It's seen to be lifted at a run of frames that would be, or if the platform settles empty at one. If the platform settles empty under less than the hidden weight, only that much stays hidden. While any is, a frame at the high rail isn't heavy.

### The logbook
- Species are compared exactly, so "cod" and "COD" have separate totals. The totals list just the species that have a box which isn't void, in the order of each one's first such box.
- Corrections work in any status. They change the box in `logbook.boxes`, and not the copy that `push` returned, and it keeps its number, weight, uncertainty and tare.
- Choosing a box's present species changes nothing, but a void box is refused even that. A box that's changed back to its first species still shows that it was changed.
