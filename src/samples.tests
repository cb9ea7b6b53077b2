// Made-up inputs that several modules' tests use.

import random { Rng }
import ./video { Registers, Setting, Sheet }

// Every ink is likely at every pixel, so a wrong register soon shows.
pub fn noisy_sheet() -> Sheet {
  var rng = random.new(1)
  Sheet.painted_by((_, _) => u8(rng.below(16)))
}

pub fn any_setting(edit rng: Rng) -> Setting {
  match rng.below(5) {
    0 => :view(u8(rng.below(2)))
    1 => :scroll_x(u8(rng.below(2)), u16(rng.below(512)))
    2 => :scroll_y(u8(rng.below(2)), u16(rng.below(512)))
    else => :color(u8(rng.below(16)), u32(rng.below(1 << 24)))
  }
}

pub fn any_registers(edit rng: Rng) -> Registers {
  var registers = Registers {}
  for _ in 0..100 { registers.set(any_setting(edit rng)) }
  registers
}
