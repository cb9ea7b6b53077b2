// What the builder promises of a list. This is only used by claims, and it doesn't mention tracks,
// windows or bookings.

import ./bus { Pixel }
import ./effect { Effect, Hold, Layer, after_layers, any_hold_asks, asks, layers_of }
import ./instructions { Instruction }
import ./processor { registers_at, writes_of }
import ./video { Register, Registers, Setting, Sheet, depends_on }

// Whatever the last frame left in the registers, the list gives each of them its requested value at
// every pixel that depends on it.
pub spec fn delivers(
  list: [Instruction],
  effects: [Effect],
  base: Registers,
  sheet: read Sheet?,
) -> Bool {
  every pixel: Pixel {
    delivers_at(pixel, list, requested(effects, base, pixel), sheet)
  }
}

pub spec fn delivers_at(
  pixel: Pixel,
  list: [Instruction],
  wanted: Registers,
  sheet: read Sheet?,
) -> Bool {
  every start: Registers {
    held = registers_at(writes_of(list), start, pixel)
    every register: Register {
      if depends_on(pixel, register, wanted, sheet) { held.get(register) == wanted.get(register) }
    }
  }
}

// Some list, however it was made, shows all these effects.
pub spec fn can_fit(effects: [Effect], base: Registers, sheet: read Sheet?) -> Bool {
  all_agree(effects, base) and any list: List<Instruction> { delivers(list, effects, base, sheet) }
}

// No run that begins with the first of these effects can fit beside those that are kept.
pub spec fn no_run_fits(
  kept: [Effect],
  effects: [Effect],
  base: Registers,
  sheet: read Sheet?,
) -> Bool {
  every count in 1..=effects.size { not can_fit(kept + effects[..count], base, sheet) }
}

// No hold is overruled by another, so `beneath_layers` has what each one asks for.
pub spec fn all_agree(effects: [Effect], base: Registers) -> Bool {
  every pixel: Pixel {
    every setting: Setting {
      if asks(effects, setting, pixel) {
        beneath_layers(effects, base, pixel).get(setting.register()) == setting
      }
    }
  }
}

// What the registers should hold at a pixel: what the holds and the base give, and then each layer.
pub spec fn requested(effects: [Effect], base: Registers, pixel: Pixel) -> Registers {
  opaque

  claim every register: Register {
    result.get(register)
      == after_layers(layers_of(effects), beneath_layers(effects, base, pixel).get(register), pixel)
  }

  with_layers(layers_of(effects), beneath_layers(effects, base, pixel), pixel)
}

spec fn with_layers(layers: [Layer], start: Registers, pixel: Pixel) -> Registers {
  claim every register: Register {
    result.get(register) == after_layers(layers, start.get(register), pixel)
  }

  last = layers.last() else return start
  earlier = with_layers(layers[..layers.size - 1], start, pixel)
  if not last.is_over(pixel) { return earlier }
  earlier.after(last.change.applied_to(earlier.get(last.change.register())))
}

// The base, with the setting of each hold that has the pixel in its area.
pub spec fn beneath_layers(effects: [Effect], base: Registers, pixel: Pixel) -> Registers {
  opaque

  claim every register: Register {
    asks(effects, result.get(register), pixel)
      or (result.get(register) == base.get(register) and every setting: Setting {
        if asks(effects, setting, pixel) { setting.register() != register }
      })
  }

  last = effects.last() else return base
  after_holds(last.holds, beneath_layers(effects[..effects.size - 1], base, pixel), pixel)
}

spec fn after_holds(holds: [Hold], start: Registers, pixel: Pixel) -> Registers {
  claim every register: Register {
    any_hold_asks(holds, result.get(register), pixel)
      or (result.get(register) == start.get(register) and every setting: Setting {
        if any_hold_asks(holds, setting, pixel) { setting.register() != register }
      })
  }

  last = holds.last() else return start
  earlier = after_holds(holds[..holds.size - 1], start, pixel)
  if last.asks(last.setting, pixel) { earlier.after(last.setting) } else { earlier }
}
