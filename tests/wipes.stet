// Weaves one stack of misfits, and prints the time. A name chooses a scene whose answer is known
// and checked, and a number draws one. With no argument, it lists all that test/wipes.sh is to run.

import beamfx { Area, Beam, Effect, Ink, Instruction, Misfit, Registers, Sheet, Woven }
import random
import beamfx/effects

type Scene =
  | wipe
  | refused
  | mirror
  | wipe_on_tiles
  | shaft_on_tiles
  | shakes
  | shakes_on_tiles
  | diagonal

// The part of an answer that isn't as expected.
type Wrong = misfits | list | picture

// Within a line, every eighth pixel has a free slot, so each tile begins at one.
const tile_size = 8
const tiles_entered = beamfx.width / tile_size * beamfx.height

// Every list sets the view and its two scroll registers, and one for any sheet sets each color too.
const view_moves = 3
const base_moves = view_moves + 16

// On tiles, the wipe needs a new color wherever the beam enters one. The shaft is alike on both
// sides, so now and then an ink already has its color. That count and the waits' are as recorded.
const wipe_moves = view_moves + tiles_entered
const shaft_moves = wipe_moves - 58
const waits_on_tiles = 120

fn Scene.weave(self) fails Wrong {
  match self {
    :wipe => check_shadow(wipe())
    :refused => check_refused(wipe())
    :mirror => check_shadow(List.filled_by(320, i => shade(Area { left: 319 - i })))
    :wipe_on_tiles => check_whole_tiles_are_kept(wipe(), wipe_moves + waits_on_tiles)
    :shaft_on_tiles => check_whole_tiles_are_kept(shaft(), shaft_moves + waits_on_tiles)
    :shakes => _ = check_last_is_kept(shakes(), Registers {}, none)
    :shakes_on_tiles => _ = check_last_is_kept(shakes(), Registers {}, tiles())
    :diagonal => check_none_is_kept(diagonal())
  }
}

// Each step is a column wider than the one before. Only the last is kept, and the others are stuck
// at their own edges.
fn check_last_is_kept(steps: [Effect], base: Registers, sheet: read Sheet?) -> List<Instruction>
    fails Wrong {
  Woven { list, misfits } = beamfx.weave_what_fits(steps, base, sheet)
  expected = List.filled_by(steps.size - 1, index => Misfit {
    index,
    name: steps[index].name,
    line: 0,
    reason: if ends_at_free_slot(index) { :bus_full } else { :between_slots },
  })

  if misfits != expected { fail :misfits }
  if list.size != base_moves or beamfx.timeline(list).size != base_moves { fail :list }
  list
}

fn ends_at_free_slot(step: Size) -> Bool { (step + 1) % tile_size == 0 }

fn check_shadow(steps: [Effect]) fails Wrong {
  var beam = Beam()
  frame = beam.run(check_last_is_kept(steps, white, none), tiles())
  if frame.any(rgb => rgb != white_shaded_once) { fail :picture }
}

fn check_whole_tiles_are_kept(steps: [Effect], instructions: Size) fails Wrong {
  Woven { list, misfits } = beamfx.weave_what_fits(steps, white, tiles())
  every_step = List.filled_by(steps.size, index => {
    Misfit { index, name: steps[index].name, line: 0, reason: :between_slots }
  })

  if misfits != every_step.filter(misfit => not ends_at_free_slot(misfit.index)) { fail :misfits }
  if list.size != instructions { fail :list }
}

fn check_refused(steps: [Effect]) fails Wrong {
  _ = beamfx.weave(steps, white) catch refusal {
    if refusal.misfits.size != steps.size - 1 { fail :misfits }
    return
  }

  fail :misfits
}

fn check_none_is_kept(steps: [Effect]) fails Wrong {
  if beamfx.weave_what_fits(steps, white).misfits.size != steps.size { fail :misfits }
}

const white = Registers { colors: [0xffffff; 16] }
const white_shaded_once = 0xfcfcfc

fn tiles() -> Sheet {
  Sheet.painted_by((x, y) => u8((x / tile_size + y / tile_size * 5) % 16))
}

fn shade(area: Area) -> Effect {
  effects.fade("shade", List.filled_by(16, ink => Ink(ink)), area, 0x000000, 3)
}

fn wipe() -> List<Effect> { List.filled_by(320, i => shade(Area { right: i + 1 })) }

fn shaft() -> List<Effect> {
  List.filled_by(160, i => shade(Area { left: 159 - i, right: 161 + i }))
}

fn shakes() -> List<Effect> {
  List.filled_by(320, i => effects.shake("shake", Area { right: i + 1 }, 1, 1))
}

// Each step hides the last, and finishes the two lines where that one was stuck first.
fn diagonal() -> List<Effect> {
  List.filled_by(270, i => Effect {
    name: "diagonal",
    layers: List.filled_by(beamfx.height * 16, n => beamfx.Layer {
      change: :cover(:color(u8(n % 16), 0)),
      area: Area { right: 2 * i + 1 - n / 16, top: n / 16, bottom: n / 16 + 1 },
    }),
  })
}

// Which way a stack grows.
type Shape = rightward | leftward | downward | upward | outward | from_corner | sliding

fn Shape.area(self, step: Int) -> Area {
  rows = step * 3 / 4 + 1
  match self {
    :rightward => Area { right: step + 1 }
    :leftward => Area { left: 319 - step }
    :downward => Area { left: 8, bottom: rows }
    :upward => Area { top: 240 - rows }
    :outward => Area {
      left: 159 - step / 2,
      right: 161 + step / 2,
      top: 119 - rows / 2,
      bottom: 121 + rows / 2,
    }
    :from_corner => Area { left: 319 - step, top: 240 - rows }
    :sliding => Area { left: step - 100, right: step + 1 }
  }
}

// Seeds that follow one another go through every shape, and every kind of step.
fn drawn_stack(seed: Size) -> List<Effect> {
  var rng = random.new(seed)
  shape = Shape.all[seed % Shape.all.size]
  inks = List.filled_by(rng.between(12, 16), ink => Ink(ink))
  (color, strength) = (u32(rng.below(1 << 24)), u8(1 << rng.below(7)))
  var steps = List.filled_by(rng.between(280, 319), i => {
    area = shape.area(i)
    holds = Effect {
      name: "step",
      holds: inks.map(ink => beamfx.Hold { setting: :color(ink, color), area }),
    }

    match seed % 5 {
      0 | 1 => effects.fade("step", inks, area, color, strength)
      2 => effects.shake("step", area, rng.between(1, 9), rng.between(-9, 9))
      3 => holds.as_covers()
      else => holds
    }
  })

  // A lid hides the lines where each step is stuck at first, so that it's stuck further down.
  if rng.chance(0.4) {
    lid = Area { bottom: rng.between(1, 230) }
    steps.push(Effect {
      name: "lid",
      layers: List.filled_by(21, register => beamfx.Layer {
        change: :cover(white.get(register)),
        area: lid,
      }),
    })
  }

  if rng.chance(0.2) { rng.shuffle(edit steps) }
  steps
}

fn weave_drawn(seed: Size) {
  artwork = tiles()
  sheet: read Sheet? = if seed % 2 == 0 { artwork } else { none }
  _ = beamfx.weave_what_fits(drawn_stack(seed), white, sheet)
}

// Enough seeds to draw each shape both with a sheet and without.
const seed_count = 2 * Shape.all.size

fn main() {
  [argument] = Env.args() else {
    for scene in Scene.all { Console.print(scene.name) }
    for seed in 0..seed_count { Console.print("{seed}") }
    return
  }

  name = argument.utf8_lossy()
  start = Clock.monotonic()
  if Scene.from_name(name) is some(scene) {
    scene.weave()
  } else {
    weave_drawn(name.to_int() else panic("no scene has that name"))
  }

  Console.print("{name}: {Clock.monotonic() - start}")
}
