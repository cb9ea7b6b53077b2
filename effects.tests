import sim
import tasks
import ./beamfx { Registers, Sheet, weave }
import ./tests/helpers { frame_of }

// Each ink's color is its own number.
fn numbered() -> Registers {
  var registers = Registers {}
  for ink, edit rgb in registers.colors { rgb = u32(ink) }
  registers
}

fn column(frame: [Rgb], x: Int, top: Int, bottom: Int) -> List<Rgb> {
  List.filled_by(bottom - top, i => frame[(top + i) * 320 + x])
}

test "a split screen has the chosen pixel in its corner, and ends at its edges" {
  var sheet = Sheet.painted_by((x, _) => if x >= 400 { 1 } else { 0 })
  sheet.set(410, 300, 2)
  area = Area { left: 160, top: 20, right: 240, bottom: 70 }
  frame = frame_of(weave([split_screen("map", 1, area, 410, 300)], numbered()), sheet)
  expect frame.find(2) == 20 * 320 + 160
  for pixel, rgb in frame { expect (rgb != 0) == area.has(pixel % 320, pixel / 320) }
}

test "two players keep their halves of the screen when another effect doesn't fit" {
  // The first half doesn't fit alone, since two registers would have to go back in one slot.
  one = split_screen("player 1", 0, Area { right: 160 }, 40, 30)
  two = split_screen("player 2", 1, Area { left: 160 }, 200, 90)
  expect weave([one], numbered()) fails beamfx.DoesNotFit { .. }

  fog = gradient("fog", 0, Area { left: 3, top: 200 }, 0x808090, 0xffffff)
  quake = ripple("quake", 0, Area { top: 200 }, Wave { amplitude: 2.0, length: 8.0 })
  wanted = each([one, two, fog], [one, two, quake], [fog, one, two])
  woven = beamfx.weave_what_fits(wanted, numbered())
  expect woven.misfits.size == 1 and not woven.misfits[0].name.starts_with("player")
  expect woven.list == weave([one, two], numbered())
}

test "a ripple sways a straight line" {
  sheet = Sheet.painted_by((x, _) => if x == 110 { 1 } else { 0 })
  water = ripple("water", 0, Area { top: 8 }, Wave { amplitude: 3.0, length: 4.0, phase: 0.25 }, 10)
  frame = frame_of(weave([water], numbered()), sheet)
  expect List.filled_by(5, i => frame[(7 + i) * 320..].find(1)) == [110, 97, 100, 103, 100]
}

test "a wave may be anywhere in the ranges that README.md gives" {
  wave = Wave {
    amplitude: each(-512.0, 512.0),
    length: each(1.0, F64.infinity()),
    phase: each(-F64.max_value(), 0.25, F64.max_value()),
  }

  expect weave([ripple("ripple", 0, Area {}, wave)], Registers {}) succeeds
}

fn is_refused(amplitude: F64, length: F64, phase: F64) -> Bool {
  _ = tasks.isolated(() => Wave { amplitude, length, phase }) catch _ { return true }
  false
}

test "a wave outside those ranges panics" {
  sim.allow_panics(10)
  nan = 0.0 / 0.0
  expect not is_refused(1.0, 1.0, 0.0)
  for amplitude in [-512.5, 512.5, nan] { expect is_refused(amplitude, 1.0, 0.0) }
  for length in [0.0, 0.5, -1.0, nan] { expect is_refused(1.0, length, 0.0) }
  for phase in [F64.infinity(), -F64.infinity(), nan] { expect is_refused(1.0, 1.0, phase) }
}

test "a reflection shows the lines above it in reverse" {
  sheet = Sheet.painted_by((_, y) => u8(y % 16))
  base = Registers { ..numbered(), scroll_y: [2, 0] }
  frame = frame_of(weave([reflection("lake", 0, Area { top: 5, bottom: 8 }, 2)], base), sheet)
  expect column(frame, 0, 2, 9) == [4, 5, 6, 6, 5, 4, 10]
}

test "a gradient spans its whole area, even the part that's off the screen" {
  whole = gradient("sky", 0, Area { bottom: 3 }, 0x600000, 0x0000c0)
  expect column(frame_of(weave([whole], numbered())), 0, 0, 4) == [0x600000, 0x300060, 0x0000c0, 0]
  cut = gradient("sky", 0, Area { top: -1, bottom: 3 }, 0x600000, 0x0000c0)
  expect column(frame_of(weave([cut], numbered())), 0, 0, 4) == [0x400040, 0x200080, 0x0000c0, 0]
}

test "a gradient on one line has its first color, and a bar its full color" {
  sky = gradient("sky", 0, Area { top: 5, bottom: 6 }, 0xff0000, 0x0000ff)
  bar = color_bars("bar", 0, [Bar { top: 5, bottom: 6, color: 0xc80000 }])
  x = each(0, 319)
  expect column(frame_of(weave([sky], Registers {})), x, 4, 7) == [0, 0xff0000, 0]
  expect column(frame_of(weave([bar], Registers {})), x, 4, 7) == [0, 0xc80000, 0]
}

test "the later of two bars is in front" {
  bars = [Bar { top: 1, bottom: 4, color: 0xc80000 }, Bar { top: 3, bottom: 6, color: 0x0000c8 }]
  frame = frame_of(weave([color_bars("bars", 0, bars)], numbered()))
  expect column(frame, 0, 0, 7) == [0, 0x640000, 0xc80000, 0x000064, 0x0000c8, 0x000064, 0]
}

test "a shake moves both views, and only in its area" {
  var sheet = Sheet()
  sheet.set(50, 20, 1)
  sheet.set(50, 120, 2)
  sheet.set(10, 420, 3)
  split = split_screen("split", 1, Area { left: 160 }, 0, 300)
  frame = frame_of(weave([shake("quake", Area { top: 100 }, 3, -2), split], numbered()), sheet)
  expect frame.find(1) == 20 * 320 + 50
  expect frame.find(2) == 122 * 320 + 47 and frame.find(3) == 122 * 320 + 167
}

test "a fade tints each chosen ink once, and only in its area" {
  sheet = Sheet.painted_by((_, y) => u8(y % 3))
  frame =
    frame_of(weave([fade("mist", [2, 0, 2], Area { top: 3 }, 0xff0000, 100)], numbered()), sheet)
  expect column(frame, 0, 0, 6) == [0, 1, 2, 0x640000, 1, 0x640001]
}

test "each effect fits by itself on whole lines, wherever they are" (
  top: Int,
  bottom: Int,
  scroll: Int,
  wave: Wave,
  color: Rgb,
) {
  area = Area { top, bottom }
  for effect in [
    split_screen("split", 1, area, scroll, scroll),
    ripple("ripple", 0, area, wave, scroll),
    reflection("reflection", 0, area, scroll),
    gradient("gradient", 0, area, color, 0xffffff),
    color_bars("bars", 0, [Bar { top, bottom, color }]),
    shake("shake", area, scroll, scroll),
    fade("fade", [0, 15], area, color, 128),
  ] {
    expect weave([effect], Registers {}) succeeds
  }
}
