// The video registers, and the sheet of artwork that they put on the screen.
//
// There are two views of the sheet, each with its own scroll position, and the view register picks
// one. A pixel shows the ink that this view has under it, in the color of that ink's register.

must not panic

pub const ink_count = 16
pub const view_count = 2
pub const sheet_size = 512

pub type Ink = u8 where it < ink_count
pub type View = u8 where it < view_count

// A color, as 0xRRGGBB.
pub type Rgb = u32 where it <= 0xff_ffff

// A column or a row of the sheet.
pub type Offset = u16 where it < sheet_size

// The sheet repeats in every direction, so any distance stands for an offset.
pub fn wrap_offset(distance: Int) -> Offset { u16(distance.floor_mod(sheet_size)) }

// A register, and a value for it.
pub type Setting = color(Ink, Rgb) | scroll_x(View, Offset) | scroll_y(View, Offset) | view(View)

// The color registers come first, numbered by their inks.
pub const first_scroll_x = ink_count
pub const first_scroll_y = first_scroll_x + view_count
pub const view_register = first_scroll_y + view_count
pub const register_count = view_register + 1

pub type Register = Int where 0 <= it < register_count

pub fn Setting.register(self) -> Register {
  match self {
    :color(ink, _) => ink
    :scroll_x(view, _) => first_scroll_x + Int(view)
    :scroll_y(view, _) => first_scroll_y + Int(view)
    :view(_) => view_register
  }
}

pub fn Setting.value(self) -> u32 {
  claim result <= 0xff_ffff

  match self {
    :color(_, rgb) => rgb
    :scroll_x(_, offset) | :scroll_y(_, offset) => offset
    :view(view) => view
  }
}

// Returns none if the value is too large for the register.
pub fn Setting.of(register: Register, value: u32) -> Setting? {
  claim if result is some(setting) { setting.register() == register and setting.value() == value }

  if register < first_scroll_x {
    :color(u8(register), try Rgb.of(value))
  } else if register < first_scroll_y {
    :scroll_x(u8(register - first_scroll_x), try Offset.of(value))
  } else if register < view_register {
    :scroll_y(u8(register - first_scroll_y), try Offset.of(value))
  } else {
    :view(try View.of(value))
  }
}
