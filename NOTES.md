# Notes

## Open questions about the spec
None.

## Rules that must always hold
1. Every pixel shows exactly what the kept holds and layers add up to. A register starts from the kept
   effects' holds, wherever they are in the list, or else from the base. Their layers then apply in
   list order, and within an effect in the order given. No write lands early, late or not at all.
2. No two writes share a bus slot, and none takes the slot of a memory fetch.
3. An effect is either shown whole, or left out whole, holds and layers alike, and reported by name
   and screen line. One that's left out leaves no trace. One that's covered counts as shown.
4. If no holds clash and any list could show the layered picture, no effect is left out. An effect
   that's added at the end never pushes out an earlier one.
5. Running a list never allocates, crashes or hangs, whatever the list holds.
6. A list that's saved and loaded again is the same list, in a bank or not. A saved bank has exactly
   the size that was asked for, and four bytes for each instruction are enough for any woven list.
7. No bank, whatever its bytes, can crash or hang the loading.
8. Turning holds into shifts or tints applies each of their values just once at a pixel.

## Other rules
- The ink that a pixel shows follows from the registers' final values, after the layers.
- Two holds of one effect can clash with each other.
- A clash is reported on the line of its first pixel, with the earliest kept effect that holds the
  register at that pixel, or else with the effect itself. If several registers clash there, the one
  with the lowest number counts. An effect that both clashes and overloads the bus is reported for
  the clash.
- Any other misfit is reported on the first line that couldn't be drawn right. That may be outside
  the effect's own area, as where the base values have to come back.
- A misfit's line and reason are those of the effect alone, beside the ones that were kept before it.
- A woven list never writes a register that no pixel depends on, and doesn't put the base values back
  at the end of the frame.
- A layer that changes nothing needs no slot.
- The part of an area that's off the screen asks for nothing, and nor does an area whose sides are
  the wrong way round. That goes for holds and layers alike.
- A hold that's turned into a layer makes one layer with the same area. But as shifts or tints, one
  that overlaps an earlier hold with the same setting makes a layer for each rectangle of what's left
  of it on the screen, and none if nothing is left. An overlap that's off the screen doesn't count.
- A fade tints an ink once, however often it's listed.
- The wait that ends a woven list, where it needs one, is for line 239, slot 99.
- If a bank has several faults, the first is reported.
