// A slow and obvious console, written from README.md. It shares only types with the package.

import ./bus { Position }
import ./instructions { Instruction }
import ./processor { Write }
import ./video { Ink, Registers, Rgb, Setting, Sheet }

pub fn is_free(line: Int, slot: Int) -> Bool {
  if slot < 8 { return false }
  line < 0 or slot < 20 or slot % 2 == 0
}

// Steps the processor through every slot of the frame.
pub fn writes(list: [Instruction]) -> List<Write> {
  var made = List<Write>(), next = 0, awaited = (-22, 0)
  for line in -22..240 {
    for slot in 0..100 {
      if not is_free(line, slot) or (line, slot) < awaited or next == list.size { continue }
      match list[next] {
        :wait(position) => awaited = (position.line, position.slot)
        :move(setting) => made.push(Write { position: Position { line, slot }, setting })
      }

      next += 1
    }
  }

  made
}

pub fn apply(edit registers: Registers, setting: Setting) {
  match setting {
    :color(ink, rgb) => registers.colors[ink] = rgb
    :scroll_x(view, offset) => registers.scroll_x[view] = offset
    :scroll_y(view, offset) => registers.scroll_y[view] = offset
    :view(view) => registers.view = view
  }
}

pub fn ink_at(registers: Registers, sheet: Sheet, x: Int, y: Int) -> Ink {
  sheet.get(x + registers.scroll_x[registers.view], y + registers.scroll_y[registers.view])
}

// Visits each pixel of a frame, with what the registers hold as it's drawn.
pub fn scan(list: [Instruction], edit registers: Registers, visit: fn(Int, Int, Registers)) {
  made = writes(list)
  var next = 0
  for line in -22..240 {
    for slot in 0..100 {
      if next < made.size and made[next].position == (Position { line, slot }) {
        apply(edit registers, made[next].setting)
        next += 1
      }

      if line < 0 or slot < 20 { continue }
      for dot in 0..4 { visit((slot - 20) * 4 + dot, line, registers) }
    }
  }
}

pub fn frame(list: [Instruction], sheet: Sheet, edit registers: Registers) -> List<Rgb> {
  var pixels = List<Rgb>()
  scan(list, edit registers, (x, y, held) => pixels.push(held.colors[ink_at(held, sheet, x, y)]))
  pixels
}
