// A sunset over a lake, with a spyglass inset and a title bar. The artwork has only flat inks, and
// no lake at all. The rest is done by the effects.

import beamfx { Area, Effect, Ink, Registers, Sheet }
import math { tau }
import beamfx/effects { Bar, Wave }

const sky: Ink = 0
const sun: Ink = 1
const far_hills: Ink = 2
const near_hills: Ink = 3
const white: Ink = 4
const night: Ink = 5
const moon: Ink = 6

const shore = 128
const title_top = 200

// Where the inset's and the title's artwork are in the sheet.
const inset_row = 256
const title_row = 400

const title = [
  "###  ####  ##  #   #   #### #   #",
  "#  # #    #  # ## ##   #     # # ",
  "###  ###  #### # # #   ###    #  ",
  "#  # #    #  # #   #   #     # # ",
  "###  #### #  # #   #   #    #   #",
]

pub fn base() -> Registers {
  var registers = Registers {}
  registers.colors[sky] = 0x100820
  registers.colors[white] = 0xfff8e8
  registers.colors[night] = 0x0a1030
  registers.colors[moon] = 0xd0e0ff
  registers
}

pub fn artwork() -> Sheet {
  Sheet.painted_by((x, y) => {
    if y < inset_row { return landscape(x, y) }
    if y < title_row { night_sky(x, y - inset_row) } else { lettering(x, y - title_row) }
  })
}

fn landscape(x: Int, y: Int) -> Ink {
  turn = tau * F64(x) / 512.0
  if F64(y) > 122.0 - 16.0 * (2.0 * turn + 1.2).sin() - 3.0 * (13.0 * turn).sin() {
    return near_hills
  }

  if F64(y) > 102.0 + 12.0 * (3.0 * turn + 3.6).sin() + 4.0 * (11.0 * turn).sin() {
    return far_hills
  }

  if is_in_circle(x - 132, y - 78, 36) { return sun }
  if y < 44 and is_star(x, y) { white } else { sky }
}

fn night_sky(x: Int, y: Int) -> Ink {
  if x < 2 or x >= 70 or y < 2 or y >= 46 or is_star(3 * x, 5 * y) { return white }
  if is_in_circle(x - 36, y - 24, 15) and not is_in_circle(x - 43, y - 20, 13) {
    moon
  } else {
    night
  }
}

fn lettering(x: Int, y: Int) -> Ink {
  if is_letter(x, y) { white } else if is_letter(x - 2, y - 2) { night } else { sky }
}

fn is_letter(x: Int, y: Int) -> Bool {
  row = title.get((y - 10).floor_div(4)) else return false
  row.get((x - 94).floor_div(4)) == '#'
}

fn is_in_circle(dx: Int, dy: Int, radius: Int) -> Bool { dx * dx + dy * dy < radius * radius }

fn is_star(x: Int, y: Int) -> Bool {
  (x * x * 31 + y * y * 57 + x * y * 13 + x * 7 + 5) % 307 == 0
}

// The effects for one frame. The picture repeats after two seconds, at 60 frames a second.
pub fn effects_at(frame: Int) -> List<Effect> { holds_at(frame) + layers_at(frame) }

fn time_of(frame: Int) -> F64 { F64(frame.floor_mod(120)) / 120.0 }

// No two of these ask for one register in the same place.
pub fn holds_at(frame: Int) -> List<Effect> {
  time = time_of(frame)
  land = Area { bottom: shore }
  lake = Area { top: shore, bottom: title_top }
  [
    effects.split_screen("title", 1, Area { top: title_top }, 0, title_row),
    effects.split_screen(
      "spyglass",
      1,
      Area { left: 232, top: 12, right: 304, bottom: 60 },
      0,
      inset_row,
    ),
    effects.gradient("sky", sky, land, 0x180c48, 0xff7848),
    effects.gradient("sun", sun, Area { top: 40, bottom: shore }, 0xfff4a0, 0xff5060),
    effects.gradient("haze", far_hills, land, 0x200838, 0x782c68),
    effects.gradient("hills", near_hills, land, 0x000000, 0x28123c),
    effects.reflection("reflection", 0, lake),
    effects.ripple("ripples", 0, lake, Wave { amplitude: 3.5, length: 9.0, phase: -3.0 * time }),
    effects.gradient("water", sky, lake, 0xa05868, 0x183068),
    effects.gradient("sun on water", sun, lake, 0xff7060, 0xe8c890),
    effects.gradient("far hills on water", far_hills, lake, 0x482c60, 0x18204c),
    effects.gradient("near hills on water", near_hills, lake, 0x141438, 0x081028),
    effects.color_bars("bars", sky, bars_at(time)),
  ]
}

// These lie over the holds, and over each other.
fn layers_at(frame: Int) -> List<Effect> {
  jolt = (3.0 * (4.0 * tau * time_of(frame)).sin()).round().to_int_clamped(-3, 3)
  [
    effects.gradient("cloud", sky, Area { top: 64, bottom: 72 }, 0x884878, 0xffb090).as_covers(),
    effects.fade(
      "mist",
      [sky, sun, far_hills, near_hills],
      Area { top: 120, bottom: 136 },
      0xe0d0e8,
      64,
    ),
    effects.shake("tremor", Area { top: shore }, jolt, 0),
  ]
}

fn bars_at(time: F64) -> List<Bar> {
  colors: [beamfx.Rgb; 4] = [0x2080ff, 0x20d090, 0xffa020, 0xff3080]
  List.filled_by(colors.size, i => {
    swing = (tau * (time + 0.13 * F64(i) - 0.195)).sin()
    top = title_top + (15.0 + 15.0 * swing).round().to_int_clamped(0, 30)
    Bar { top, bottom: top + 10, color: colors[i] }
  })
}
