// What a layer does to the value that lies beneath it.

import ./video { Ink, Offset, Register, Rgb, Setting, View, wrap_offset }

// How far a tint goes toward its color, from not at all (0) to all the way (255).
pub type Strength = u8

pub type Change =
  | cover(Setting)            // Gives the register this value, whatever lies beneath.
  | shift_x(View, Int)        // Adds to the view's `scroll_x`. The sum wraps at 512.
  | shift_y(View, Int)        // The same for its `scroll_y`.
  | tint(Ink, Rgb, Strength)  // Mixes the ink's color toward this one.

pub fn Change.register(self) -> Register {
  match self {
    :cover(setting) => setting.register()
    :shift_x(view, _) => video.first_scroll_x + Int(view)
    :shift_y(view, _) => video.first_scroll_y + Int(view)
    :tint(ink, _, _) => ink
  }
}

// Returns what a setting becomes under this change. Another register's setting stays as it is.
pub fn Change.applied_to(self, beneath: Setting) -> Setting {
  claim result.register() == beneath.register()
  claim @register() == beneath.register() or result == beneath
  claim match (self, beneath) {
    (:cover(setting), _) if setting.register() == beneath.register() => result == setting
    (:shift_x(view, distance), :scroll_x(own, offset)) if view == own =>
      (offset + distance - result.value()) % 512 == 0
    (:shift_y(view, distance), :scroll_y(own, offset)) if view == own =>
      (offset + distance - result.value()) % 512 == 0
    (:tint(ink, color, strength), :color(own, rgb)) if ink == own =>
      is_mix(result.value(), rgb, color, strength)
    else => result == beneath
  }

  if @register() != beneath.register() { return beneath }
  match self {
    :cover(setting) => setting
    :shift_x(view, distance) => :scroll_x(view, shifted(beneath.value(), distance))
    :shift_y(view, distance) => :scroll_y(view, shifted(beneath.value(), distance))
    :tint(ink, color, strength) => :color(ink, tinted(beneath.value(), color, strength))
  }
}

// Red, green and blue are each less than a half away from the exact mix.
pub spec fn is_mix(mixed: Int, beneath: Int, color: Int, strength: Int) -> Bool {
  is_nearest(mixed / 0x1_0000, beneath / 0x1_0000, color / 0x1_0000, strength)
    and is_nearest(mixed / 0x100 % 256, beneath / 0x100 % 256, color / 0x100 % 256, strength)
    and is_nearest(mixed % 256, beneath % 256, color % 256, strength)
}

spec fn is_nearest(mixed: Int, beneath: Int, color: Int, strength: Int) -> Bool {
  -255 < 2 * (beneath * (255 - strength) + color * strength - 255 * mixed) < 255
}

// The distance is wrapped first, so that the sum can't overflow.
fn shifted(offset: u32, distance: Int) -> Offset {
  wrap_offset(Int(offset) + wrap_offset(distance))
}

fn tinted(beneath: Rgb, color: Rgb, strength: Strength) -> Rgb {
  claim is_mix(result, beneath, color, strength)

  red = mix(u8(beneath >> 16), u8(color >> 16), strength)
  green = mix(u8.wrap(beneath >> 8), u8.wrap(color >> 8), strength)
  blue = mix(u8.wrap(beneath), u8.wrap(color), strength)
  u32(red) * 0x1_0000 + u32(green) * 0x100 + blue
}

fn mix(beneath: u8, color: u8, strength: Strength) -> u8 {
  claim is_nearest(result, beneath, color, strength)

  // A tint never overshoots, so it can't spill into the next channel, or spoil a matching color.
  claim min(beneath, color) <= result <= max(beneath, color)

  u8((Int(beneath) * (255 - strength) + Int(color) * strength + 127) / 255)
}
