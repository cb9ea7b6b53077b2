// Weaves one stack of misfits, and prints the time. A name chooses a scene whose answer is known
// and checked, and a number draws one.

import beamfx { Area, Beam, Effect, Ink, Misfit, Registers, Sheet }
import random
import beamfx/effects

const white = Registers { colors: [0xffffff; 16] }

fn tiles() -> Sheet { Sheet.painted_by((x, y) => u8((x / 8 + y / 8 * 5) % 16)) }

fn shade(area: Area) -> Effect {
  effects.fade("shade", List.filled_by(16, ink => Ink(ink)), area, 0x000000, 3)
}

fn check(is_right: Bool, what: Str) {
  if not is_right { panic("wrong {what}") }
}

// Only the last step is kept, and the others are stuck at their own edges.
fn check_last_is_kept(
  steps: [Effect],
  base: Registers,
  sheet: read Sheet?,
) -> List<beamfx.Instruction> {
  woven = beamfx.weave_what_fits(steps, base, sheet)
  misfits = List.filled_by(319, index => Misfit {
    index,
    name: steps[index].name,
    line: 0,
    reason: if (index + 1) % 8 == 0 { :bus_full } else { :between_slots },
  })

  check(woven.misfits == misfits, "misfits")
  check(woven.list.size == 19 and beamfx.timeline(woven.list).size == 19, "list")
  woven.list
}

fn check_shadow(steps: [Effect]) {
  var beam = Beam()
  frame = beam.run(check_last_is_kept(steps, white, none), tiles())
  check(frame.all(rgb => rgb == 0xfcfcfc), "picture")
}

// On tiles, the steps that end with a tile are kept.
fn check_every_eighth_is_kept(steps: [Effect], instructions: Size) {
  woven = beamfx.weave_what_fits(steps, white, tiles())
  misfits = List.filled_by(steps.size, index => {
    Misfit { index, name: steps[index].name, line: 0, reason: :between_slots }
  })

  check(woven.misfits == misfits.filter(misfit => misfit.index % 8 != 7), "misfits")
  check(woven.list.size == instructions, "list")
}

fn check_refused(steps: [Effect]) {
  _ = beamfx.weave(steps, white) catch refusal {
    check(refusal.misfits.size == steps.size - 1, "misfits")
    return
  }

  panic("it was accepted")
}

// Each step hides the last, and finishes the two lines where that one was stuck first.
fn diagonal() -> List<Effect> {
  List.filled_by(270, i => Effect {
    name: "diagonal",
    layers: List.filled_by(beamfx.height * 16, n => beamfx.Layer {
      change: :cover(:color(u8(n % 16), 0)),
      area: Area { right: 2 * i + 1 - n / 16, top: n / 16, bottom: n / 16 + 1 },
    }),
  })
}

// Which way a stack grows.
type Shape = rightward | leftward | downward | upward | outward | from_corner | sliding

fn Shape.area(self, step: Int) -> Area {
  rows = step * 3 / 4 + 1
  match self {
    :rightward => Area { right: step + 1 }
    :leftward => Area { left: 319 - step }
    :downward => Area { left: 8, bottom: rows }
    :upward => Area { top: 240 - rows }
    :outward => Area {
      left: 159 - step / 2,
      right: 161 + step / 2,
      top: 119 - rows / 2,
      bottom: 121 + rows / 2,
    }
    :from_corner => Area { left: 319 - step, top: 240 - rows }
    :sliding => Area { left: step - 100, right: step + 1 }
  }
}

// Seeds that follow one another go through every shape, and every kind of step.
fn drawn_stack(seed: Size) -> List<Effect> {
  var rng = random.new(seed)
  shape = Shape.all[seed % Shape.all.size]
  inks = List.filled_by(rng.between(12, 16), ink => Ink(ink))
  (color, strength) = (u32(rng.below(1 << 24)), u8(1 << rng.below(7)))
  var steps = List.filled_by(rng.between(280, 319), i => {
    area = shape.area(i)
    holds = Effect {
      name: "step",
      holds: inks.map(ink => beamfx.Hold { setting: :color(ink, color), area }),
    }

    match seed % 5 {
      0 | 1 => effects.fade("step", inks, area, color, strength)
      2 => effects.shake("step", area, rng.between(1, 9), rng.between(-9, 9))
      3 => holds.as_covers()
      else => holds
    }
  })

  // A lid hides the lines where each step is stuck at first, so that it's stuck further down.
  if rng.chance(0.4) {
    lid = Area { bottom: rng.between(1, 230) }
    steps.push(Effect {
      name: "lid",
      layers: List.filled_by(21, register => beamfx.Layer {
        change: :cover(white.get(register)),
        area: lid,
      }),
    })
  }

  if rng.chance(0.2) { rng.shuffle(edit steps) }
  steps
}

fn weave_drawn(seed: Size) {
  artwork = tiles()
  sheet: read Sheet? = if seed % 2 == 0 { artwork } else { none }
  _ = beamfx.weave_what_fits(drawn_stack(seed), white, sheet)
}

fn main() {
  [argument] = Env.args() else panic("name a scene")
  name = argument.utf8_lossy()
  wipe = List.filled_by(320, i => shade(Area { right: i + 1 }))
  shaft = List.filled_by(160, i => shade(Area { left: 159 - i, right: 161 + i }))
  shakes = List.filled_by(320, i => effects.shake("shake", Area { right: i + 1 }, 1, 1))

  start = Clock.monotonic()
  match name {
    "wipe" => check_shadow(wipe)
    "refused" => check_refused(wipe)
    "mirror" => check_shadow(List.filled_by(320, i => shade(Area { left: 319 - i })))
    "wipe-on-tiles" => check_every_eighth_is_kept(wipe, 9723)
    "shaft-on-tiles" => check_every_eighth_is_kept(shaft, 9665)
    "shakes" => _ = check_last_is_kept(shakes, Registers {}, none)
    "shakes-on-tiles" => _ = check_last_is_kept(shakes, Registers {}, tiles())
    "diagonal" => check(beamfx.weave_what_fits(diagonal(), white).misfits.size == 270, "misfits")
    else => weave_drawn(name.to_int() else panic("no scene has that name"))
  }

  Console.print("{name}: {Clock.monotonic() - start}")
}
