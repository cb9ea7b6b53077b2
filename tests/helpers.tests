// Short ways to make an effect, weave it and look at the result. Any test may import them.

import beamfx {
  Area, Change, Effect, Hold, Instruction, Reason, Registers, Rgb, Setting, Sheet, Woven,
}

pub fn holding(name: Str, settings: [Setting], area: Area = Area {}) -> Effect {
  Effect { name, holds: settings.map(setting => Hold { setting, area }) }
}

pub fn layering(name: Str, change: Change, area: Area = Area {}) -> Effect {
  var effect = Effect { name }
  effect.layer(change, area)
  effect
}

// Whole lines, including both the first and the last.
pub fn lines(first: Int, last: Int) -> Area { Area { top: first, bottom: last + 1 } }

pub fn woven(
  effects: [Effect],
  base: Registers = Registers {},
  sheet: read Sheet? = none,
) -> Woven {
  beamfx.weave_what_fits(effects, base, sheet)
}

// Each misfit's name, line and reason.
pub fn misfits_of(scene: Woven) -> List<(Text, Int, Reason)> {
  scene.misfits.map(misfit => (misfit.name, misfit.line, misfit.reason))
}

// What a new beam draws.
pub fn frame_of(list: [Instruction], sheet: Sheet = Sheet()) -> List<Rgb> {
  var beam = beamfx.Beam()
  copy beam.run(list, sheet)
}
