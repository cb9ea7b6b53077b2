// Ready-made effects. Each is made of ordinary holds or layers, so a game can add to one or write
// its own.

pub module

import math { pi, tau }
import ./beamfx { Area, Effect, Ink, Rgb, Setting, Strength, View, wrap_offset }

// Shows a view in an area, with the sheet's pixel (x, y) at the area's top left corner.
pub fn split_screen(name: Str, view: View, area: Area, x: Int, y: Int) -> Effect {
  var effect = Effect { name }
  effect.hold(:view(view), area)
  effect.hold(:scroll_x(view, offset_between(area.left, x)), area)
  effect.hold(:scroll_y(view, offset_between(area.top, y)), area)
  effect
}

// `amplitude` is in pixels, up to the sheet's width. `length` is in lines, and `phase` in whole
// waves.
pub data Wave { amplitude: F64, length: F64, phase: F64 = 0.0 }
  where -512.0 <= amplitude <= 512.0 and length >= 1.0 and phase.is_finite()

// Sways each line of a view to either side of `scroll_x`.
pub fn ripple(name: Str, view: View, area: Area, wave: Wave, scroll_x: Int = 0) -> Effect {
  line_by_line(name, area, y => {
    angle = tau * (F64(y) / wave.length + (wave.phase - wave.phase.floor()))
    sway = (wave.amplitude * angle.sin()).round().to_int() else panic("the amplitude is bounded")
    :scroll_x(view, wrap_offset(Int(wrap_offset(scroll_x)) + sway))
  })
}

// Mirrors what's above an area into it, for a view that's scrolled to `scroll_y`.
pub fn reflection(name: Str, view: View, area: Area, scroll_y: Int = 0) -> Effect {
  line_by_line(name, area, y => {
    depth = offset_between(area.top, y)
    :scroll_y(view, offset_between(2 * Int(depth) + 1, scroll_y))
  })
}

// Fades an ink from one color on the area's first line to another on its last.
pub fn gradient(name: Str, ink: Ink, area: Area, first: Rgb, last: Rgb) -> Effect {
  steps = max(F64(area.bottom) - F64(area.top) - 1.0, 1.0)
  line_by_line(name, area, y => :color(ink, mix(first, last, (F64(y) - F64(area.top)) / steps)))
}

// A bar across the lines `top..bottom`, which has its full color in the middle.
pub data Bar { top: Int, bottom: Int, color: Rgb }

// Shades an ink like a row of lit pipes. Where bars cross, the later one is in front.
pub fn color_bars(name: Str, ink: Ink, bars: [Bar]) -> Effect {
  var effect = Effect { name }
  for y in 0..beamfx.height {
    bar = bars.last_where(each => each.top <= y < each.bottom) else continue
    across = (F64(y) - F64(bar.top) + 0.5) / (F64(bar.bottom) - F64(bar.top))
    effect.hold(:color(ink, mix(0, bar.color, (pi * across).sin())), Area { top: y, bottom: y + 1 })
  }

  effect
}

// Adds x and y to the scrolling of both views.
pub fn shake(name: Str, area: Area, x: Int, y: Int) -> Effect {
  var effect = Effect { name }
  for view in [View(0), 1] {
    effect.layer(:shift_x(view, x), area)
    effect.layer(:shift_y(view, y), area)
  }

  effect
}

// Tints some inks toward one color. An ink that's listed twice is tinted once.
pub fn fade(name: Str, inks: [Ink], area: Area, color: Rgb, strength: Strength) -> Effect {
  var effect = Effect { name }
  for ink in Set.of(inks) { effect.layer(:tint(ink, color, strength), area) }
  effect
}

// Makes an effect that has a setting of its own for each line of an area that's on the screen.
pub fn line_by_line(name: Str, area: Area, setting_for: fn(Int) -> Setting) -> Effect {
  var effect = Effect { name }
  if area.on_screen() is some(part) {
    for y in part.top..part.bottom {
      effect.hold(setting_for(y), Area { ..part, top: y, bottom: y + 1 })
    }
  }

  effect
}

// Each is wrapped first, so that the subtraction can't overflow.
fn offset_between(start: Int, end: Int) -> beamfx.Offset {
  wrap_offset(Int(wrap_offset(end)) - wrap_offset(start))
}

fn mix(first: Rgb, last: Rgb, share: F64) -> Rgb {
  var mixed = 0
  for shift in [16, 8, 0] {
    (a, b) = (F64((first >> shift) & 0xff), F64((last >> shift) & 0xff))
    mixed = mixed * 256 + (a + (b - a) * share).round().to_int_clamped(0, 255)
  }

  u32(mixed)
}
