# beamfx
beamfx is a package for games on a fantasy console. It lets a game show several picture effects at
once, such as rippling water, color bars and split screens. You say what each effect should look
like, and the package *weaves* them into one list of timed writes for the console's helper
processor. It also simulates the console, so that you can run the list and get the frame.

## How the console draws
The console's artwork is one *sheet* of 512 by 512 pixels, which repeats in every direction. Each of
its pixels is one of 16 *inks*, and a register holds each ink's color. The screen is 320 by 240
pixels, and shows one of two *views* of the sheet. Each view has two scroll registers, which say
where in the sheet it looks, and one more register chooses the view. So a pixel of the screen
*depends on* four registers: the one that chooses the view, that view's two scroll registers, and
the color of the ink that it shows.

A *beam* draws the screen line by line, from left to right. Meanwhile the helper processor runs a
*list* of two kinds of instruction. A *move* sets a register, and a *wait* pauses until the beam
reaches a given place. Changing a register partway through the frame is what makes an effect. But
the processor shares a bus with memory fetches, and each instruction needs a *slot* of that bus that
they leave free. Those are few, so not every set of effects fits. "The console in detail" gives the
timing.

## Weave some effects and draw the frame
An *effect* has a name and some *holds*, each of which gives one register a value across an area of
the screen. An `Area` includes its `left` and `top` but not its `right` or `bottom`, and a side
that's left out is the screen's. Wherever no effect holds a register, it has its value from the
*base*, which you supply.

Add the package to a Stet project with `stet add PATH/TO/THIS/FOLDER games/beamfx`. Then save this
program as src/main.stet, and run it with `stet run src/main.stet`. It prints `ff4080`, which is the
color in the middle of the bar.

```stet
import games/beamfx { Area, Beam, Effect, Registers, Sheet }
import games/beamfx/effects { Bar, Wave }

fn main() {
  // The artwork is stripes of ink 1 on ink 0, and the base makes ink 1 green.
  sheet = Sheet.painted_by((x, y) => if y > 100 and x / 16 % 2 == 0 { 1 } else { 0 })
  var base = Registers {}
  base.colors[1] = 0x30a040

  // An effect of your own is a list of settings, each held across an area.
  var deep = Effect { name: "deep water" }
  deep.hold(:color(1, 0x104080), Area { top: 160 })

  // The ripples sway view 0, the bar shades ink 0, and the map shows view 1.
  wanted = [
    deep,
    effects.ripple("ripples", 0, Area { top: 160 }, Wave { amplitude: 4.0, length: 12.0 }),
    effects.color_bars("bars", 0, [Bar { top: 20, bottom: 35, color: 0xff4080 }]),
    effects.split_screen("map", 1, Area { left: 240, bottom: 80 }, 0, 200),
  ]

  list = beamfx.weave(wanted, base, sheet)  // This fails if an effect doesn't fit.
  var beam = Beam()
  frame = beam.run(list, sheet)
  Console.print(frame[27 * beamfx.width].hex(6))  // ff4080
}
```

The demo in this folder draws a sunset over a lake with sixteen effects, and reports one more that
doesn't fit. It saves the picture as lake.bmp:

    stet build demo/main.stet -o lake && ./lake lake.bmp --frame 30

## When an effect doesn't fit
An effect that doesn't fit is a *misfit*. It's left out whole, and reported with its index, its
name, a line of the screen and one of three reasons.

| Reason | What it means |
|-|-|
| `:clash(name)` | Two holds give one register different values in the same place. Holds that agree may overlap. |
| `:between_slots` | A register would have to change between two pixels that have no free slot between them. |
| `:bus_full` | More writes are due than there are free slots for. |

**More effects fit if you pass the sheet, but the list is then right only for that sheet,** since it
may change a color wherever that ink isn't shown. Leave the sheet out for a list that's right for
any artwork. Then at most 13 colors can change as a line begins, or fewer if the view or its
scrolling changes too, and within a line, a color can change only at every eighth pixel. With or
without a sheet, that's also the only place where the view or its scrolling can change, so a split
screen's sides belong there.

**Earlier effects have priority, so put effects that need each other side by side,** as with the two
halves of a split screen. If a misfit comes between them, they may be left out too.

## The calls
| Call | What it does |
|-|-|
| `weave(effects, base, sheet)` | It returns the list, or fails with all the misfits. |
| `weave_what_fits(effects, base, sheet)` | It returns the misfits, and a list for the other effects. |
| `Beam.run(list, sheet)` | It draws a frame, and returns its 0xRRGGBB pixels row by row. |
| `timeline(list)` | It lists each write with its line and bus slot. |
| `encode(list)`, `decode(bytes)` | They save and load a list, at four bytes an instruction. There's no header, length or checksum, so a file that's cut between two instructions loads as a shorter list. |
| `encode_bank(list, size)`, `decode_bank(bytes)` | They save and load a list in a cartridge bank of a fixed size. See "Banks". |

The module `effects` has the ready-made effects `ripple`, `reflection`, `gradient`, `color_bars`,
`split_screen`, `shake` and `fade`. Its `line_by_line` helps you to make your own.

**A ripple's `Wave` has to be in range.** Making one that isn't is the caller's mistake, and stops
the program with a panic. NaN is out of range for all three fields.

| Field | Allowed values |
|-|-|
| `amplitude` | From -512 to 512 pixels, including both. |
| `length` | 1 line or more, with no upper limit. |
| `phase` | Any finite number of whole waves, even a negative one. It's 0 if it's left out. |

## Layers
To put effects on top of each other, give them *layers*, which never clash as holds do. A layer
makes one of these changes across an area:

| Change | What it does |
|-|-|
| `:cover(setting)` | It gives any register a value, whatever lies beneath. |
| `:shift_x(view, n)`, `:shift_y(view, n)` | It adds any whole number to a scroll register. The sum wraps at 512. |
| `:tint(ink, color, strength)` | It mixes an ink's color toward another, at a strength from 0 to 255. Red, green and blue each become (beneath × (255 − strength) + color × strength) / 255, rounded to the nearest. |

```stet
import games/beamfx { Area, Beam, Effect, Registers, Sheet }
import games/beamfx/effects { Bar }

fn main() {
  var dusk = Effect { name: "dusk" }
  dusk.layer(:tint(0, 0x0000ff, 51), Area { bottom: 128 })

  wanted = [
    effects.gradient("sky", 0, Area { bottom: 128 }, 0x000080, 0xff8040),
    effects.color_bars("bar", 0, [Bar { top: 40, bottom: 55, color: 0xff0000 }]).as_covers(),
    dusk,  // This tints the sky and the bar.
    effects.fade("fog", [0, 1, 2], Area { top: 100 }, 0xffffff, 96),
    effects.shake("quake", Area {}, 2, -1),
  ]

  var beam = Beam()
  frame = beam.run(beamfx.weave(wanted, Registers {}), Sheet())
  Console.print(frame[47 * beamfx.width].hex(6))  // cc0033
}
```

**A register starts from the holds, whichever effects they're in,** or else from the base. The
layers then apply in the effects' order, and within an effect in the order given. Only the final
values need writes, so an edge that a cover hides needs no slot. Holds still clash beneath a cover.
An effect that doesn't fit is left out with all its layers, and the others apply to what's left.

Any effect can be turned into layers. `as_covers()` returns it with its holds as covers,
`as_shifts()` with its scroll holds as shifts by their values, and `as_tints(strength)` with its
color holds as tints. The new layers keep the holds' order, and come before any that it had. Where
several of its holds give a register the same value at a pixel, their shift or tint applies there
once, in the place of the first of them, so an even shape stays even. Holds with different values
each apply.

## Banks
`encode` saves each instruction as a *word* of four bytes. A cartridge *bank* has those words, and
then zero bytes of filling up to its size, which may be any number of bytes from 0 up, as far as
memory allows. There's no header.

```stet
import games/beamfx { Area, Effect, Registers }

fn main() {
  var band = Effect { name: "band" }
  band.hold(:color(0, 0x000080), Area { top: 100, bottom: 110 })
  list = beamfx.weave([band], Registers {})

  bank = beamfx.encode_bank(list, 256)
  Console.print("{bank.size} {beamfx.decode_bank(bank) == list}")  // 256 true
}
```

`encode_bank` fails with `:too_small(needed)` if the list needs more bytes than the bank has, and a
bank of that size always works. `decode_bank` drops the zero words at the bank's end, so a blank
bank is the empty list. Any odd bytes after the last whole word are filling if they're all zero, and
otherwise an incomplete word. A bad or incomplete word is refused with its offset, as `decode` does.

**A list in a bank can't end with `:move(:color(0, 0))`,** which makes color 0 black. That word is
all zeros, and would be lost with the filling. A woven list that would end so has one wait after
that move, so any woven list can be saved, or padded by hand. A list of your own that ends so is
refused with `:ends_like_filling`, whatever the bank's size. Put a wait at its end, which takes four
bytes and changes no pixel. Do the same before you pad such a list by hand, since loading can't tell
that the move was there. Anywhere else in a list, that move is kept.

## The console in detail
- **Registers.** Numbers 0 to 15 hold the inks' colors, 16 and 17 hold the two views' `scroll_x`, 18
  and 19 hold their `scroll_y`, and 20 says which view is shown. They keep their values from one
  frame to the next.
- **Bus.** A frame is 22 blank lines (-22 to -1) and then the picture, and a line is 100 slots.
  Refresh and sound take slots 0 to 7. Slots 20 to 99 are four pixels each, and on the picture's
  lines, the odd ones fetch pixels. The rest are free.
- **Processor.** It starts the list with each frame, and every instruction takes one free slot. A
  `move` sets a register, from the first pixel of its slot. A `wait` holds the next instruction back
  until a line and slot. Whatever hasn't run when the frame ends is dropped.
- **Words.** They're big-endian. A move is the register's number and a 24-bit value. A wait is 0x80,
  the line plus 22 in 16 bits, and the slot.

## What's proved
These hold for every input, with layers or without, as long as memory doesn't run out. The claims
are in beamfx.stet, proved.stet, src/change.stet, src/effect.stet and src/instructions.stet. They
use the terms that src/promise.stet and src/report.stet define, and they take the console's
definition as given.

**The picture is the one that you asked for.**
- A woven list gives each register its requested value at every pixel that depends on it, whatever
  the last frame left there. `Beam.run` then returns the requested color at every pixel, on the
  sheet that the list was woven for, or on any sheet if it was woven for none.
- The requested value is what the kept effects' holds and layers add up to, in the order given under
  "Layers", so an effect that's left out changes no pixel. Covers, shifts and tints give exactly the
  values in that table.
- `as_shifts` and `as_tints` add one shift or tint at a pixel for each value that the effect's holds
  give a scroll or color register there, however many of them give it.

**Effects that fit together are kept, and the others are reported.**
- Each effect is either shown whole, or left out whole and reported with its index, its name and
  some line of the screen.
- If the effects fit, none is left out. They *fit* if no holds clash, and some list could give every
  pixel the requested values of the registers that it depends on. A picture that merely looks the
  same doesn't count, so a clash or a split screen's edge can be refused even where nobody would see
  it.
- If the first few effects fit, none of those is left out, whatever comes after them.
- An effect is left out only if it doesn't fit beside those that were kept before it: not alone, nor
  together with the next effect, the next two, and so on.
- Weaving never panics, and always ends. No limit on its time or memory is proved.

**Any list is safe to run.**
- The processor never makes two writes in one bus slot, or one in a fetch's slot.
- `Beam.run` draws each pixel from what the registers hold as the beam passes it, and never
  allocates, frees, panics or hangs.

**A saved list comes back as it was.**
- A list that's saved and loaded again is the same list. Each instruction has exactly one word, and
  no bytes can make `decode` panic.
- A saved bank has exactly the size that was asked for, holds the list's words and then zeros, and
  loads as the same list. Saving fails only if the list ends by making color 0 black, or else if the
  bank is too small, and then it names a size that works. A wait at a list's end changes none of its
  writes.
- Every woven list can be saved in any bank that has four bytes for each instruction. It loads as
  the same list from there, or from a bank that was padded by hand.
- No bank can make `decode_bank` panic or hang, and it drops nothing but zero bytes at the end. In a
  list of your own that was padded by hand, those may include moves that make color 0 black (see
  "Banks").

## What's only tested
- The definition of the console is shared by the claims and the code, so only tests show that it
  matches this page. It covers the registers' numbers, which slots are free, which pixel first sees
  a write, how the processor steps through a list, which ink a pixel shows, and which pixels an
  `Area` has.
- The processor and the beam are compared with a plain console, which is written from this page and
  steps through every slot. That includes what a frame leaves in the registers for the next one.
- Each misfit's line and reason, and the effect that a clash names, are compared with a plain
  builder, on many scenes of up to six effects and a few longer ones. Many scenes of up to eighty
  effects, and stacks of overlapping misfits, are also compared with the builder's answers without
  its shortcuts.
- An effect that's added at the end pushes no earlier one out, even where there's a misfit among the
  earlier ones.
- A list has no needless move. Its waits are kept few, but not always the fewest, and a woven list
  ends with one only if its last move makes color 0 black.
- The words have the layout above, and `decode` and `decode_bank` report the right fault and offset.
- The ready-made effects and `as_covers` make the right holds and layers, and don't panic. The same
  goes for the rest of what `as_shifts` and `as_tints` do, including the order of their layers.
  Those two are compared with a plain model, on many overlapping holds. The proofs cover whatever
  any of these make.
- Wipes and other stacks of about 300 misfits are woven within ten seconds. "Speed" names the scenes
  that are slower.

## Speed
These times were measured with bench/main.stet, on one x86-64 core.

| | Weave | Run |
|-|-|-|
| The demo's scene without its layers, about 670 writes | 0.05 ms | 0.01 ms |
| The same with its covers, shifts and tints | 0.07 ms | 0.01 ms |
| A write in every free slot of the picture, 12,480 of them | 0.4 ms | 0.1 ms |
| The same, with a cover for each write | 1.4 ms | 0.1 ms |

Each misfit usually adds the cost of a few more weaves. It's also tried with each later effect that
asks for something where it's stuck, mostly on just a line or two. These take about as long with a
sheet as without, and test/wipes.sh times them:

| A stack of misfits | Weave |
|-|-|
| A soft wipe: 320 fades of all 16 inks, each a column wider than the last | 2 s |
| A wipe of 320 shakes | 1 s |
| A shaft of light: 160 fades, each two columns wider than the last | 1 s |

**Three kinds of scene are still slow.**
- Far deeper stacks of misfits are slow. A soft wipe of 640 fades takes 7 s, and one of 1,280 takes
  20 s.
- So is a stack in which each effect also holds new pixels of the registers that the layers change,
  since all those layers then apply again. If each of the wipe's 320 fades also holds one color
  across its area, it takes 5 s, and if it holds all 16, 50 s.
- So are tens of thousands of misfits. Weaving 19,200 fades of 2 by 2 pixels takes 7 s.

With a hold for every pixel, `as_tints` or `as_shifts` takes 0.3 ms, or 2 ms if they aren't in
reading order.
