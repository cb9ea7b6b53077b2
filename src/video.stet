// The video registers, and the sheet of artwork that they put on the screen.
//
// There are two views of the sheet, each with its own scroll position, and the view register picks
// one. A pixel shows the ink that this view has under it, in the color of that ink's register.

import ./bus { Edge, Pixel }

pub const ink_count = 16
pub const view_count = 2
pub const sheet_size = 512

pub type Ink = u8 where it < ink_count
pub type View = u8 where it < view_count

// A color, as 0xRRGGBB.
pub type Rgb = u32 where it <= 0xff_ffff

// A column or a row of the sheet.
pub type Offset = u16 where it < sheet_size

// The sheet repeats in every direction, so any distance stands for an offset.
pub fn wrap_offset(distance: Int) -> Offset { u16(distance.floor_mod(sheet_size)) }

// A register, and a value for it.
pub type Setting = color(Ink, Rgb) | scroll_x(View, Offset) | scroll_y(View, Offset) | view(View)

// The color registers come first, numbered by their inks.
pub const first_scroll_x = ink_count
pub const first_scroll_y = first_scroll_x + view_count
pub const view_register = first_scroll_y + view_count
pub const register_count = view_register + 1

pub type Register = Int where 0 <= it < register_count

pub fn Setting.register(self) -> Register {
  match self {
    :color(ink, _) => ink
    :scroll_x(view, _) => first_scroll_x + Int(view)
    :scroll_y(view, _) => first_scroll_y + Int(view)
    :view(_) => view_register
  }
}

pub fn Setting.value(self) -> u32 {
  claim result <= 0xff_ffff

  match self {
    :color(_, rgb) => rgb
    :scroll_x(_, offset) | :scroll_y(_, offset) => offset
    :view(view) => view
  }
}

// Returns none if the value is too large for the register.
pub fn Setting.of(register: Register, value: u32) -> Setting? {
  claim if result is some(setting) { setting.register() == register and setting.value() == value }

  if register < first_scroll_x {
    :color(u8(register), try Rgb.of(value))
  } else if register < first_scroll_y {
    :scroll_x(u8(register - first_scroll_x), try Offset.of(value))
  } else if register < view_register {
    :scroll_y(u8(register - first_scroll_y), try Offset.of(value))
  } else {
    :view(try View.of(value))
  }
}

pub data Registers {
  colors: [Rgb; ink_count] = [0; ink_count],
  scroll_x: [Offset; view_count] = [0; view_count],
  scroll_y: [Offset; view_count] = [0; view_count],
  view: View = 0,
}

pub fn Registers.get(self, register: Register) -> Setting {
  claim result.register() == register

  if register < first_scroll_x {
    :color(u8(register), @colors[register])
  } else if register < first_scroll_y {
    :scroll_x(u8(register - first_scroll_x), @scroll_x[register - first_scroll_x])
  } else if register < view_register {
    :scroll_y(u8(register - first_scroll_y), @scroll_y[register - first_scroll_y])
  } else {
    :view(@view)
  }
}

pub fn Registers.set(edit self, setting: Setting) {
  claim every register: Register {
    @get(register)
      == if register == setting.register() { setting } else { (old self).get(register) }
  }

  match setting {
    :color(ink, rgb) => @colors[ink] = rgb
    :scroll_x(view, offset) => @scroll_x[view] = offset
    :scroll_y(view, offset) => @scroll_y[view] = offset
    :view(view) => @view = view
  }
}

pub spec fn Registers.after(self, setting: Setting) -> Registers {
  claim every register: Register {
    result.get(register) == if register == setting.register() { setting } else { @get(register) }
  }

  var changed = self
  changed.set(setting)
  changed
}

// The artwork in video memory: 512 by 512 inks.
pub type Sheet { inks: List<Ink> } where inks.size == sheet_size * sheet_size

// Makes a sheet that's all ink 0.
pub fn Sheet.new() -> Sheet { Sheet { inks: List.filled(sheet_size * sheet_size, Ink(0)) } }

// Makes a sheet from the ink for each column and row.
pub fn Sheet.painted_by(ink_at: fn(Int, Int) -> Ink) -> Sheet {
  claim every x in 0..sheet_size {
    every y in 0..sheet_size { result.get(x, y) == ink_at(x, y) }
  }

  Sheet {
    inks: List.filled_by(sheet_size * sheet_size, i => ink_at(i % sheet_size, i / sheet_size)),
  }
}

pub fn Sheet.get(self, x: Int, y: Int) -> Ink { @inks[index_of(x, y)] }

pub fn Sheet.set(edit self, x: Int, y: Int, ink: Ink) {
  // The sheet repeats in every direction, and otherwise each column and row has an ink of its own.
  claim every column: Int {
    every row: Int {
      is_same = (column - x) % sheet_size == 0 and (row - y) % sheet_size == 0
      @get(column, row) == if is_same { ink } else { (old self).get(column, row) }
    }
  }

  @inks[index_of(x, y)] = ink
}

fn index_of(x: Int, y: Int) -> Size {
  y.floor_mod(sheet_size) * sheet_size + x.floor_mod(sheet_size)
}

// The ink that a pixel shows while the registers have these values.
pub spec fn Sheet.ink_at(self, registers: Registers, pixel: Pixel) -> Ink {
  x = pixel % bus.width + registers.scroll_x[registers.view]
  y = pixel / bus.width + registers.scroll_y[registers.view]
  @get(x, y)
}

pub spec fn Sheet.color_at(self, registers: Registers, pixel: Pixel) -> Rgb {
  registers.colors[@ink_at(registers, pixel)]
}

// Whether a pixel depends on a register, while the registers have these values. If the sheet isn't
// known, the pixel could show any ink.
pub spec fn depends_on(
  pixel: Pixel,
  register: Register,
  registers: Registers,
  sheet: read Sheet?,
) -> Bool {
  match registers.get(register) {
    :view(_) => true
    :scroll_x(view, _) | :scroll_y(view, _) => view == registers.view
    :color(ink, _) => if sheet is some(known) {
      ink == known.ink_at(registers, pixel)
    } else {
      true
    }
  }
}

// Returns the inks that the registers put at the pixels from start to end. It stops short at the
// right edge of the screen or of the sheet, so call it again for the rest.
internal fn Sheet.inks_shown(self, registers: Registers, start: Pixel, end: Edge) -> [Ink] {
  from self
  require start < end
  claim 1 <= result.size <= end - start
  claim every pixel in start..start + result.size {
    result[pixel - start] == @ink_at(registers, pixel)
  }

  x = start % bus.width
  column = (x + registers.scroll_x[registers.view]) % sheet_size
  row = (start / bus.width + registers.scroll_y[registers.view]) % sheet_size
  first = row * sheet_size + column
  @inks[first..first + min(end - start, min(bus.width - x, sheet_size - column))]
}
