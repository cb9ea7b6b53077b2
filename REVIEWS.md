# Reviews

## 2027-01-09, at ac344f4

### Bug: weaving a soft wipe takes over five minutes
The input is a shadow that deepens toward the left, made of one faint fade for each column:

```stet
inks = List.filled_by(16, i => beamfx.Ink(u8(i)))
base = Registers { colors: [0xffffff; 16] }
wipe = List.filled_by(320, i => effects.fade("step {i}", inks, Area { right: i + 1 }, 0, 3))
list = beamfx.weave(wipe, base)
```

**The right answer** is to report the misfits within seconds, since weaving is how an author learns
that a scene doesn't fit. The same 320 effects in reverse order also have 319 misfits, which are
reported in 1.9 s. As one effect, the same layers are refused in 1.1 s.

**What it did:** it reported 319 misfits after **336 s**, in a program made by `stet build`. The first
40, 80 and 160 effects take 1 s, 7 s and 53 s, so twice as many take six or seven times as long.
README.md's "Speed" warns that stacked misfits cost more, but its example is 0.2 s for 200 of them.

`weave_what_fits` is slow in the same way, with a sheet or without, and on other scenes. These use a
sheet of 8 by 8 tiles whose ink is `(x / 8 + y / 8 * 5) % 16`, and fades of all 16 inks:

| Scene | Left out | Time |
|-|-|-|
| The wipe above | 280 | 245 s |
| A shaft of light: 160 fades across `Area { left: 159 - i, right: 161 + i }` | 140 | 61 s |
| 300 lights of 80 by 80 pixels, placed at random | 259 | 13 s |

### What else was tried
All of it was from another project that added the package. No answer was wrong.
- README.md's three examples print what it says.
- The pictures of 300 random lists, of up to 16,000 instructions, were taken apart into shuffled holds,
  covers, shifts and tints. Each wove without a misfit, came back from a bank (with a wait at its end),
  and drew the same picture on a used beam.
- 60 of those frames, and the list or the fault from 200,000 short random banks, agree with a separate
  model of the console and of the ticket's rules.
- The seven ready-made effects wove without a panic on 6,561 areas that are empty, reversed, at the
  screen's edges or as large as an Int allows, with extreme waves and distances.
- Fourteen kinds of scene with many misfits were timed, with up to 2,000 effects.

### Known gaps, for the owner to decide
README.md or NOTES.md names each of these, and each was seen.
1. **An ordinary woven list can be refused by every bank.** Color 0 held at 0x000080 on lines 100 to
   109 of a black base is said to need 92 bytes, but banks of 92 and 4,096 fail with
   `:ends_like_filling`. With the wait that the author has to add, it needs 96. The ticket names no
   such failure.
2. **That list, padded by hand, loads wrong with no warning.** Its last move is dropped, so line 239 is
   0x000080 and not black. The ticket says that authors pad by hand today, so such banks may exist.
3. **A file or a bank that's cut between two words loads with no warning.** That list's first 84 bytes
   load as 21 of its 23 instructions.
4. **A misfit between two effects that need each other takes the first with it.** With a misfit on
   line 200 between the halves of a split screen, the left half is reported too, for too few slots on
   line 0. Nothing says that it fits once the other misfit is gone.
5. **A bank size that's larger than memory,** such as 2^50, stops the program as out of memory.

## 2027-01-09, a second review, at e059932

**No new bug was found.** The code hasn't changed since the review above, so its bug is still open.

### More on that bug: shakes are slow too
```stet
wipe = List.filled_by(320, i => effects.shake("step {i}", Area { right: i + 1 }, 1, 1))
list = beamfx.weave(wipe, Registers {})
```

This reported 319 misfits after **154 s**, running alone in a program made by `stet build`.
`weave_what_fits` takes over two minutes on it too, with a sheet or without, and 0.4 s with the effects
in reverse order. README.md warns of minutes only for fades, so try a fix on this scene as well.

### What was tried
Apart from the demo and the benchmark, all of it was from another project that added the package.
- 4,000 random scenes of 2 to 14 effects, with a sheet and without, agree with a separate model that
  works pixel by pixel. They mix holds, layers, all seven ready-made effects, and `as_covers`,
  `as_shifts` and `as_tints`. Each of some 3,900 misfits had the right line and reason, each clash
  named the right effect, and each list gave the right values with no needless move.
- 37 other large scenes were timed, with a sheet and without, with up to 76,801 effects and four runs at
  once. Those that fit took under a second. The slowest had thousands of misfits or stacked tints: 23 s
  for 19,200 fades of 2 by 2 pixels, and 19 s for a round glow of 120 rings. None used over 230 MiB.
- 2,000 scenes that were woven in tasks, sharing one sheet, gave the same lists as one at a time.
  Drawing over a returned frame leaves no trace in the next.
- A list of four million moves came back from a bank of 256 MiB and three bytes, and ran, in 0.3 s.
- The caller passes `stet release` and `stet prove deps`, and can prove that its own call of `Beam.run`
  never allocates or panics.
- The demo reports only the fog in each of its 120 frames. It copes with extreme frame numbers, a link
  and bad paths, and its picture looks right. The benchmark's times match README.md's.

### More known gaps, for the owner to decide
README.md or NOTES.md names each of these, and each was seen.
1. **A sheet that changes after weaving is drawn wrong with no warning.** Weave no effects for a blank
   sheet, with color 1 at 0x30a040 in the base, and then set one pixel to ink 1. A new beam draws it
   black, since the list never sets a color that wasn't shown, not even to its base value.
2. **An even shape becomes uneven as tints.** A white cross of two overlapping holds, after
   `as_tints(128)` on black, is 0x808080 on its arms and 0xc0c0c0 in the middle.
3. **A `Wave` that's out of range stops the game,** as with a length of 0.5 that's worked out at run
   time. README.md says that it panics, but only effects.stet gives the range.
