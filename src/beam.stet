// The simulated beam, which draws a frame while the processor changes the registers under it.

import ./bus { Edge }
import ./instructions { Instruction }
import ./processor { Processor }
import ./video { Registers, Rgb, Sheet }

// As in the console, the registers keep their values from one frame to the next.
pub type Beam { pub registers: Registers, frame: List<Rgb> } where frame.size == bus.pixel_count

pub fn Beam.new(registers: Registers = Registers {}) -> Beam {
  Beam { registers, frame: List.filled(bus.pixel_count, Rgb(0)) }
}

// Draws one frame, and returns its pixels row by row. The next call draws over them.
pub fn Beam.run(edit self, list: [Instruction], sheet: Sheet) -> edit [Rgb] {
  @draw_frame(list, sheet)
  @frame
}

// A function that lends a place can't have claims, so all of run's work is here.
fn Beam.draw_frame(edit self, list: [Instruction], sheet: Sheet) {
  claim never allocates
  claim never frees
  claim never panics
  claim terminates

  var cpu = Processor(list)
  var drawn: Edge = 0
  loop {
    decreases bus.turn_count - cpu.turn

    write = cpu.next_write() else break
    reached = write.position.first_pixel()
    if reached > drawn {
      draw(@registers, sheet, drawn, reached, edit @frame)
      drawn = reached
    }

    @registers.set(write.setting)
  }

  draw(@registers, sheet, drawn, bus.pixel_count, edit @frame)
}

// Draws the pixels between two writes.
fn draw(registers: Registers, sheet: Sheet, start: Edge, end: Edge, edit frame: [Rgb]) {
  require frame.size == bus.pixel_count

  var at = start
  while at < end {
    inks = sheet.inks_shown(registers, at, end)
    edit pixels = frame[at..at + inks.size]
    for i, ink in inks { pixels[i] = registers.colors[ink] }
    at += inks.size
  }
}
