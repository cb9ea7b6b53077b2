# Notes

## Open questions about the spec
- SPEC.md doesn't describe the console, so its screen, registers, bus timing and list format were
  chosen here. README.md gives them. Is there a real console that they should match?
- "Every pixel that depends on it" is read exactly: a pixel depends on the color register of the ink
  that it shows, and not on the other fifteen. A list woven that way is right only for the artwork
  that it was woven for, so a list can also be woven for any artwork, with narrower windows.
- SPEC.md doesn't say which effect gives way when they don't all fit. Here, the later one does.
  Effects that fit only together, like the halves of a split screen, are kept only if no misfit comes
  between them in the list. Is that enough? The alternative is to search among sets of effects, which
  is slower, or to let a game group them.
- Should a clash that nobody could see leave an effect out? Here it does: of two gradients that share
  one line, the later is dropped whole, even if that line doesn't show their ink. The alternative is
  to ignore such a clash, and then whether there is one depends on the artwork and the scrolling.
- Should a saved list notice that it's been cut short? It's the processor's bare words, so one that's
  cut between two words loads, and draws the rest of the frame wrong. A header would catch that.
- Should a `Wave` that's out of range, such as one less than a line long, stop the game? Here it
  panics, as a caller's mistake. `ripple` could fail instead.

## Rules that must always hold
1. Every pixel shows what the accepted effects asked for, and where none asked, what the game's base
   registers give. No write lands early, late or not at all.
2. No two writes share a bus slot, and none takes the slot of a memory fetch.
3. An effect is either shown whole, or left out whole and reported by name and screen line.
4. If no holds clash and there's any way to fit all the effects, none is left out. An effect that's
   added at the end never pushes out an earlier one.
5. Running a list never allocates, crashes or hangs, whatever the list holds.
6. A list that's saved and loaded again is the same list.

## Other rules
- Two holds clash wherever they overlap with different values for one register, even if no pixel
  there depends on it, and even within one effect. Holds that agree may overlap.
- A clash is reported on the line of its first pixel, with the earliest kept effect that holds the
  register at that pixel, or else with the effect itself. If several registers clash there, the one
  with the lowest number counts. An effect that both clashes and overloads the bus is reported for
  the clash.
- Any other misfit is reported on the first line that couldn't be drawn right. That may be outside
  the effect's own area, as where the base values have to come back.
- A misfit's line and reason are those of the effect alone, beside the ones that were kept before it.
- A woven list doesn't rely on what the last frame left in the registers. It never writes a register
  that no pixel depends on, and doesn't put the base values back at the end of the frame.
- The part of an area that's off the screen asks for nothing, and nor does an area whose sides are
  the wrong way round.
