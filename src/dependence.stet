// Works out which pixels depend on which registers, and from that, the window for each write.
//
// A pixel depends on the view register, on the two scroll registers of the view that it's in, and
// on the color register of the ink that it shows. If the sheet isn't known, that could be any ink.

import ./bus { Edge, Pixel, TurnCount }
import ./schedule { Job }
import ./track { Span, Track }
import ./video { Registers, Setting, Sheet }

// Each pixel has a mark, which is its view times 16, plus its ink if that's known.
const ink_bits: u8 = 0x0f
const view_bit: u8 = 0x10

pub type Dependence { marks: List<u8>, knows_inks: Bool }

pub fn Dependence.new(tracks: [Frozen<Track>], base: Registers, sheet: read Sheet?) -> Dependence {
  var changes = List<Span>()
  for register in video.first_scroll_x..video.register_count {
    tracks[register].each_span(base.get(register), span => changes.push(span))
  }

  changes.sort_by_int(span => span.start)
  var marks = List.filled(bus.pixel_count, u8(0)), registers = base, marked = 0
  for change in changes {
    if change.start > marked { mark(registers, sheet, marked, change.start, edit marks) }
    marked = change.start
    registers.set(change.setting)
  }

  mark(registers, sheet, marked, bus.pixel_count, edit marks)
  Dependence { marks, knows_inks: sheet is not none }
}

simd fn mark(registers: Registers, sheet: read Sheet?, start: Edge, end: Edge, edit marks: [u8]) {
  view_mark = registers.view * view_bit
  known = sheet else {
    marks[start..end].fill(view_mark)
    return
  }

  var at = start
  while at < end {
    inks = known.inks_shown(registers, at, end)
    edit run = marks[at..at + inks.size]
    for i, ink in inks { run[i] = view_mark | ink }
    at += inks.size
  }
}

// Lists the writes that a register needs, and no others. Each one's window opens after the last
// pixel that depends on the old value, and closes at the first that depends on the new one. Nothing
// is assumed about what the register holds when the frame begins.
pub fn Dependence.jobs(self, track: Track, base: Setting) -> List<Job> {
  probe = @probe_for(base)
  var jobs = List<Job>()
  var opens: TurnCount = 0
  track.each_span(base, span => {
    marks = @marks[span.start..span.end]
    first = probe.find_first(marks) else return
    last = probe.find_last(marks) else panic("the search from the start found one")
    if jobs.last()?.setting != span.setting {
      jobs.push(Job { setting: span.setting, opens, closes: bus.turns_seen_by(span.start + first) })
    }

    opens = bus.turns_seen_by(span.start + last)
  })

  jobs
}

// Picks out the marks of the pixels that depend on one register.
data Probe { mask: u8, wanted: u8 }

const every_pixel = Probe { mask: 0, wanted: 0 }

fn Dependence.probe_for(self, setting: Setting) -> Probe {
  match setting {
    :color(ink, _) => if @knows_inks { Probe { mask: ink_bits, wanted: ink } } else { every_pixel }
    :scroll_x(view, _) | :scroll_y(view, _) => Probe { mask: view_bit, wanted: view * view_bit }
    :view(_) => every_pixel
  }
}

fn Probe.matches(self, mark: u8) -> Bool { (mark & @mask) == @wanted }

const block_size = 32

// Has a bit for each mark of the block that matches.
inline fn Probe.matches_in_block(self, marks: [u8], at: Size) -> u32 {
  require at + block_size <= marks.size
  claim every k in 0..block_size { (((result >> k) & 1) == 1) == @matches(marks[at + k]) }

  var found: u32 = 0
  for k in 0..block_size {
    found |= if @matches(marks[at + k]) { u32(1) << k } else { 0 }
  }

  found
}

simd fn Probe.find_first(self, marks: [u8]) -> Int? {
  claim result == marks.find_where(mark => @matches(mark))

  var at: Size = 0
  while at + block_size <= marks.size {
    invariant at <= marks.size and every i in 0..at { not @matches(marks[i]) }

    found = @matches_in_block(marks, at)
    if found != 0 { return at + found.trailing_zeros() }
    at += block_size
  }

  at + try marks[at..].find_where(mark => @matches(mark))
}

simd fn Probe.find_last(self, marks: [u8]) -> Int? {
  claim result == marks.find_last_where(mark => @matches(mark))

  var end = marks.size
  while end >= block_size {
    invariant 0 <= end <= marks.size and every i in end..marks.size { not @matches(marks[i]) }

    end -= block_size
    found = @matches_in_block(marks, end)
    if found != 0 {
      last = end + found.bit_width() - 1
      prove @matches(marks[last])
      prove every k in found.bit_width()..block_size { ((found >> k) & 1) == 0 }
      prove every i in last + 1..end + block_size { not @matches(marks[end + (i - end)]) }
      prove every i in last + 1..marks.size { not @matches(marks[i]) }
      return last
    }
  }

  marks[..end].find_last_where(mark => @matches(mark))
}
