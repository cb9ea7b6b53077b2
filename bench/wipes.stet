// Weaves one stack of misfits, which is chosen by its name, checks the answer and prints the time.

import beamfx { Area, Beam, Effect, Ink, Misfit, Registers, Sheet }
import beamfx/effects

const white = Registers { colors: [0xffffff; 16] }

fn tiles() -> Sheet { Sheet.painted_by((x, y) => u8((x / 8 + y / 8 * 5) % 16)) }

fn shade(area: Area) -> Effect {
  effects.fade("shade", List.filled_by(16, ink => Ink(ink)), area, 0x000000, 3)
}

fn check(is_right: Bool, what: Str) {
  if not is_right { panic("wrong {what}") }
}

// Only the last step is kept, and the others are stuck at their own edges.
fn check_last_is_kept(
  steps: [Effect],
  base: Registers,
  sheet: read Sheet?,
) -> List<beamfx.Instruction> {
  woven = beamfx.weave_what_fits(steps, base, sheet)
  misfits = List.filled_by(319, index => Misfit {
    index,
    name: steps[index].name,
    line: 0,
    reason: if (index + 1) % 8 == 0 { :bus_full } else { :between_slots },
  })

  check(woven.misfits == misfits, "misfits")
  check(woven.list.size == 19 and beamfx.timeline(woven.list).size == 19, "list")
  woven.list
}

fn check_shadow(steps: [Effect]) {
  var beam = Beam()
  frame = beam.run(check_last_is_kept(steps, white, none), tiles())
  check(frame.all(rgb => rgb == 0xfcfcfc), "picture")
}

// On tiles, the steps that end with a tile are kept.
fn check_every_eighth_is_kept(steps: [Effect], instructions: Size) {
  woven = beamfx.weave_what_fits(steps, white, tiles())
  misfits = List.filled_by(steps.size, index => {
    Misfit { index, name: steps[index].name, line: 0, reason: :between_slots }
  })

  check(woven.misfits == misfits.filter(misfit => misfit.index % 8 != 7), "misfits")
  check(woven.list.size == instructions, "list")
}

fn check_refused(steps: [Effect]) {
  _ = beamfx.weave(steps, white) catch refusal {
    check(refusal.misfits.size == steps.size - 1, "misfits")
    return
  }

  panic("it was accepted")
}

fn main() {
  [argument] = Env.args() else panic("name a scene")
  name = argument.utf8_lossy()
  wipe = List.filled_by(320, i => shade(Area { right: i + 1 }))
  shaft = List.filled_by(160, i => shade(Area { left: 159 - i, right: 161 + i }))
  shakes = List.filled_by(320, i => effects.shake("shake", Area { right: i + 1 }, 1, 1))

  start = Clock.monotonic()
  match name {
    "wipe" => check_shadow(wipe)
    "refused" => check_refused(wipe)
    "mirror" => check_shadow(List.filled_by(320, i => shade(Area { left: 319 - i })))
    "wipe-on-tiles" => check_every_eighth_is_kept(wipe, 9723)
    "shaft-on-tiles" => check_every_eighth_is_kept(shaft, 9665)
    "shakes" => _ = check_last_is_kept(shakes, Registers {}, none)
    "shakes-on-tiles" => _ = check_last_is_kept(shakes, Registers {}, tiles())
    else => panic("no scene has that name")
  }

  Console.print("{name}: {Clock.monotonic() - start}")
}
