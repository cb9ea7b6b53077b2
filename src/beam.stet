// The simulated beam, which draws a frame while the processor changes the registers under it.

import ./bus { Edge }
import ./instructions { Instruction }
import ./processor { Processor, Write }
import ./video { Registers, Rgb, Sheet }

// As in the console, the registers keep their values from one frame to the next.
pub type Beam { pub registers: Registers, frame: List<Rgb> } where frame.size == bus.pixel_count

pub fn Beam.new(registers: Registers = Registers {}) -> Beam {
  Beam { registers, frame: List.filled(bus.pixel_count, Rgb(0)) }
}

// Draws one frame, and returns its pixels row by row. The next call draws over them.
pub fn Beam.run(edit self, list: [Instruction], sheet: Sheet) -> edit [Rgb] {
  @draw_frame(list, sheet)
  @frame
}

// A function that lends a place can't have claims, so all of run's work is here.
fn Beam.draw_frame(edit self, list: [Instruction], sheet: Sheet) {
  claim never allocates
  claim never frees
  claim never panics
  claim terminates
  claim is_drawn(@frame, processor.writes_of(list), old @registers, sheet, bus.pixel_count)

  var cpu = Processor(list)
  var drawn: Edge = 0
  loop {
    decreases bus.turn_count - cpu.turn
    invariant every turn in cpu.turn..bus.turn_count {
      drawn <= bus.position_of(turn).first_pixel()
    }

    invariant is_drawn(@frame, cpu.made(), old @registers, sheet, drawn)
    invariant every pixel in drawn..bus.pixel_count {
      processor.registers_at(cpu.made(), old @registers, pixel) == @registers
    }

    write = cpu.next_write() else break
    reached = write.position.first_pixel()
    if reached > drawn {
      draw(@registers, sheet, drawn, reached, edit @frame)
      drawn = reached
    }

    @registers.set(write.setting)
  }

  draw(@registers, sheet, drawn, bus.pixel_count, edit @frame)
}

// Each pixel before `end` has the color that the registers gave it as the beam passed.
pub spec fn is_drawn(
  frame: [Rgb],
  writes: [Write],
  start: Registers,
  sheet: Sheet,
  end: Edge,
) -> Bool {
  frame.size == bus.pixel_count and every pixel in 0..end {
    frame[pixel] == sheet.color_at(processor.registers_at(writes, start, pixel), pixel)
  }
}

// Draws the pixels between two writes.
fn draw(registers: Registers, sheet: Sheet, start: Edge, end: Edge, edit frame: [Rgb]) {
  require frame.size == bus.pixel_count
  claim every pixel in 0..start { frame[pixel] == (old frame)[pixel] }
  claim every pixel in start..end { frame[pixel] == sheet.color_at(registers, pixel) }

  var at = start
  while at < end {
    invariant start <= at <= bus.pixel_count

    inks = sheet.inks_shown(registers, at, end)
    edit pixels = frame[at..at + inks.size]
    for i, ink in inks { pixels[i] = registers.colors[ink] }
    at += inks.size
  }
}
