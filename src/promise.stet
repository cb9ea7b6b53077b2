// What the builder promises of a list. This is only used by claims, and it doesn't mention tracks,
// windows or bookings.

import ./bus { Pixel }
import ./effect { Effect, Hold, any_hold_asks, asks }
import ./instructions { Instruction }
import ./processor { registers_at, writes_of }
import ./video { Register, Registers, Setting, Sheet, depends_on }

// Whatever the last frame left in the registers, the list gives each of them its requested value at
// every pixel that depends on it.
pub spec fn delivers(
  list: [Instruction],
  effects: [Effect],
  base: Registers,
  sheet: read Sheet?,
) -> Bool {
  every pixel: Pixel {
    delivers_at(pixel, list, requested(effects, base, pixel), sheet)
  }
}

pub spec fn delivers_at(
  pixel: Pixel,
  list: [Instruction],
  wanted: Registers,
  sheet: read Sheet?,
) -> Bool {
  every start: Registers {
    held = registers_at(writes_of(list), start, pixel)
    every register: Register {
      if depends_on(pixel, register, wanted, sheet) { held.get(register) == wanted.get(register) }
    }
  }
}

// Some list, however it was made, shows all these effects.
pub spec fn can_fit(effects: [Effect], base: Registers, sheet: read Sheet?) -> Bool {
  all_agree(effects, base) and any list: List<Instruction> { delivers(list, effects, base, sheet) }
}

// No hold is overruled by another, so `requested` has what each one asks for.
pub spec fn all_agree(effects: [Effect], base: Registers) -> Bool {
  every pixel: Pixel {
    every setting: Setting {
      if asks(effects, setting, pixel) {
        requested(effects, base, pixel).get(setting.register()) == setting
      }
    }
  }
}

// What the registers should hold at a pixel: the base, with the setting of each hold that covers
// it.
pub spec fn requested(effects: [Effect], base: Registers, pixel: Pixel) -> Registers {
  opaque

  claim every register: Register {
    asks(effects, result.get(register), pixel)
      or (result.get(register) == base.get(register) and every setting: Setting {
        if asks(effects, setting, pixel) { setting.register() != register }
      })
  }

  last = effects.last() else return base
  after_holds(last.holds, requested(effects[..effects.size - 1], base, pixel), pixel)
}

spec fn after_holds(holds: [Hold], start: Registers, pixel: Pixel) -> Registers {
  claim every register: Register {
    any_hold_asks(holds, result.get(register), pixel)
      or (result.get(register) == start.get(register) and every setting: Setting {
        if any_hold_asks(holds, setting, pixel) { setting.register() != register }
      })
  }

  last = holds.last() else return start
  earlier = after_holds(holds[..holds.size - 1], start, pixel)
  if last.asks(last.setting, pixel) { earlier.after(last.setting) } else { earlier }
}
