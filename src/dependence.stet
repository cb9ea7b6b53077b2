// Works out which pixels depend on which registers, and from that, the window for each write.
//
// A pixel depends on the view register, on the two scroll registers of the view that it's in, and
// on the color register of the ink that it shows. If the sheet isn't known, that could be any ink.

import ./bus { Edge, Pixel, TurnCount }
import ./schedule { Job }
import ./track { Span, Track, Walk }
import ./video { Register, Registers, Setting, Sheet }

// Each pixel has a mark, which is its view times 16, plus its ink if that's known.
const ink_bits: u8 = 0x0f
const view_bit: u8 = 0x10

pub type Dependence { marks: List<u8>, knows_inks: Bool }
  claim @marks.size == bus.pixel_count

// The view and the scroll registers have the values that their tracks give this pixel.
pub spec fn is_scrolled(
  registers: Registers,
  tracks: [Frozen<Track>],
  base: Registers,
  pixel: Pixel,
) -> Bool {
  tracks.size == video.register_count
    and every register in video.first_scroll_x..video.register_count {
      registers.get(register) == tracks[register].setting_at(base.get(register), pixel)
    }
}

// Each pixel has the mark that these tracks give it.
pub spec fn Dependence.describes(
  self,
  tracks: [Frozen<Track>],
  base: Registers,
  sheet: read Sheet?,
) -> Bool {
  @knows_inks == (sheet is not none) and are_marked(@marks, tracks, base, sheet, bus.pixel_count)
}

spec fn are_marked(
  marks: [u8],
  tracks: [Frozen<Track>],
  base: Registers,
  sheet: read Sheet?,
  end: Edge,
) -> Bool {
  marks.size == bus.pixel_count and every pixel in 0..end {
    every registers: Registers {
      if is_scrolled(registers, tracks, base, pixel) {
        marks[pixel] == mark_at(registers, sheet, pixel)
      }
    }
  }
}

spec fn mark_at(registers: Registers, sheet: read Sheet?, pixel: Pixel) -> Int {
  registers.view * view_bit + if sheet is some(known) { known.ink_at(registers, pixel) } else { 0 }
}

// A pixel is marked for just the registers that it depends on.
pub proof fn Dependence.marks_are_exact(
  self,
  tracks: [Frozen<Track>],
  base: Registers,
  sheet: read Sheet?,
  registers: Registers,
  pixel: Pixel,
  register: Register,
) {
  require @describes(tracks, base, sheet), is_scrolled(registers, tracks, base, pixel)
  claim @is_marked(base.get(register), pixel) == video.depends_on(pixel, register, registers, sheet)

  prove @marks[pixel] == mark_at(registers, sheet, pixel)
}

internal fn Dependence.new(
  tracks: [Frozen<Track>],
  base: Registers,
  sheet: read Sheet?,
) -> Dependence {
  proved require track.are_by_register(tracks)
  claim result.describes(tracks, base, sheet)

  changes = scroll_changes(tracks, base)
  var marks = List.filled(bus.pixel_count, u8(0)), registers = base, marked = 0
  for done, change in changes {
    invariant marked == if done == 0 { 0 } else { changes[done - 1].start }
    invariant every i in 0..done {
      if marked < changes[i].end {
        registers.get(changes[i].setting.register()) == changes[i].setting
      }
    }

    invariant are_marked(marks, tracks, base, sheet, marked)

    prove every pixel in marked..change.start { is_scrolled(registers, tracks, base, pixel) }
    if change.start > marked { mark(registers, sheet, marked, change.start, edit marks) }

    // An earlier span of this register that's still going has the same setting.
    spec register = change.setting.register()
    prove change.setting == tracks[register].setting_at(base.get(register), change.start)
    prove every earlier in changes[..done] {
      if earlier.setting.register() == register and change.start < earlier.end {
        earlier.setting == change.setting
      }
    }

    marked = change.start
    registers.set(change.setting)
  }

  prove every pixel in marked..bus.pixel_count { is_scrolled(registers, tracks, base, pixel) }
  mark(registers, sheet, marked, bus.pixel_count, edit marks)
  Dependence { marks, knows_inks: sheet is not none }
}

// Lists the spans of the view and the scroll registers, in the order that they start.
fn scroll_changes(tracks: [Frozen<Track>], base: Registers) -> List<Span> {
  proved require track.are_by_register(tracks)
  claim every j in 0..result.size {
    every i in 0..j { result[i].start <= result[j].start }
  }

  claim every span in result { follows_track(span, tracks, base) }
  claim every register in video.first_scroll_x..video.register_count {
    reach(result, register, bus.pixel_count)
  }

  var changes = List<Span>()
  for register in video.first_scroll_x..video.register_count {
    var walk = Walk(tracks[register], base.get(register))
    loop {
      invariant every span in changes { follows_track(span, tracks, base) }
      invariant every earlier in video.first_scroll_x..register {
        reach(changes, earlier, bus.pixel_count)
      }

      invariant reach(changes, register, walk.covered)

      changes.push(walk.next() else break)
    }
  }

  changes.sort_by_int(span => span.start)
  changes
}

// The span has the setting that its register's track gives those pixels.
spec fn follows_track(span: Span, tracks: [Frozen<Track>], base: Registers) -> Bool {
  register = span.setting.register()
  tracks.size == video.register_count and every pixel in span.start..span.end {
    tracks[register].setting_at(base.get(register), pixel) == span.setting
  }
}

// The register's spans leave no gap before `end`.
spec fn reach(spans: [Span], register: Int, end: Int) -> Bool {
  every pixel in 0..end {
    any span in spans {
      span.setting.register() == register and span.start <= pixel < span.end
    }
  }
}

simd fn mark(registers: Registers, sheet: read Sheet?, start: Edge, end: Edge, edit marks: [u8]) {
  proved require start <= end and marks.size == bus.pixel_count
  claim every pixel in 0..start { marks[pixel] == (old marks)[pixel] }
  claim every pixel in start..end { marks[pixel] == mark_at(registers, sheet, pixel) }

  view_mark = registers.view * view_bit
  known = sheet else {
    marks[start..end].fill(view_mark)
    return
  }

  var at = start
  while at < end {
    invariant start <= at <= end

    inks = known.inks_shown(registers, at, end)
    edit run = marks[at..at + inks.size]
    for i, ink in inks { run[i] = view_mark | ink }
    at += inks.size
  }
}

// Lists the writes that a register needs, and no others. Each one's window opens after the last
// pixel that depends on the old value, and closes at the first that depends on the new one. Nothing
// is assumed about what the register holds when the frame begins. It's inline for speed.
internal inline fn Dependence.jobs(self, track: Track, base: Setting) -> List<Job> {
  proved require track.is_for(base.register())
  claim @are_enough(result, track, base)
  claim @are_needed(result, track, base)

  probe = @probe_for(base)
  var jobs = List<Job>(), walk = Walk(track, base)
  var opens: TurnCount = 0
  loop {
    invariant identical(walk.track, track) and walk.base == base
    invariant every job in jobs {
      job.setting.register() == base.register() and job.closes <= opens
    }

    invariant @are_needed(jobs, track, base)
    invariant if jobs.last() is some(job) {
      @is_due(job.setting, opens, track, base)
    } else {
      opens == 0
    }

    invariant every pixel in walk.covered..bus.pixel_count { opens <= bus.turns_seen_by(pixel) }
    invariant every pixel in 0..walk.covered {
      if probe.matches(@marks[pixel]) {
        bus.turns_seen_by(pixel) <= opens
          and schedule.secures(jobs, track.setting_at(base, pixel), bus.turns_seen_by(pixel))
      }
    }

    span = walk.next() else return jobs
    marks = @marks[span.start..span.end]
    first = probe.find_first(marks) else continue
    last = probe.find_last(marks) else panic("the search from the start found one")
    if jobs.last()?.setting != span.setting {
      jobs.push(Job { setting: span.setting, opens, closes: bus.turns_seen_by(span.start + first) })
    }

    opens = bus.turns_seen_by(span.start + last)
  }
}

// The jobs are all for the track's register, and give it its value at each pixel that's marked as
// depending on it.
pub spec fn Dependence.are_enough(self, jobs: [Job], track: Track, base: Setting) -> Bool {
  (every job in jobs { job.setting.register() == base.register() }) and every pixel: Pixel {
    if @is_marked(base, pixel) {
      schedule.secures(jobs, track.setting_at(base, pixel), bus.turns_seen_by(pixel))
    }
  }
}

// Each job's window closes at a pixel that depends on its value, and opens with the frame or at a
// pixel that depends on another value.
pub spec fn Dependence.are_needed(self, jobs: [Job], track: Track, base: Setting) -> Bool {
  schedule.are_apart(jobs) and every job in jobs {
    @is_due(job.setting, job.closes, track, base)
      and (job.opens == 0 or any other: Setting {
        other != job.setting and @is_due(other, job.opens, track, base)
      })
  }
}

// A pixel that sees exactly this many turns is marked as depending on this setting.
pub spec fn Dependence.is_due(
  self,
  setting: Setting,
  turns: Int,
  track: Track,
  base: Setting,
) -> Bool {
  any pixel: Pixel {
    @is_marked(base, pixel)
      and track.setting_at(base, pixel) == setting
      and bus.turns_seen_by(pixel) == turns
  }
}

// The pixel is marked as depending on this setting's register.
pub spec fn Dependence.is_marked(self, setting: Setting, pixel: Pixel) -> Bool {
  @probe_for(setting).matches(@marks[pixel])
}

// Picks out the marks of the pixels that depend on one register.
data Probe { mask: u8, wanted: u8 }

const every_pixel = Probe { mask: 0, wanted: 0 }

fn Dependence.probe_for(self, setting: Setting) -> Probe {
  match setting {
    :color(ink, _) => if @knows_inks { Probe { mask: ink_bits, wanted: ink } } else { every_pixel }
    :scroll_x(view, _) | :scroll_y(view, _) => Probe { mask: view_bit, wanted: view * view_bit }
    :view(_) => every_pixel
  }
}

fn Probe.matches(self, mark: u8) -> Bool { (mark & @mask) == @wanted }

const block_size = 32

// Has a bit for each mark of the block that matches.
inline fn Probe.matches_in_block(self, marks: [u8], at: Size) -> u32 {
  require at + block_size <= marks.size
  claim every k in 0..block_size { (((result >> k) & 1) == 1) == @matches(marks[at + k]) }

  var found: u32 = 0
  for k in 0..block_size {
    found |= if @matches(marks[at + k]) { u32(1) << k } else { 0 }
  }

  found
}

simd fn Probe.find_first(self, marks: [u8]) -> Int? {
  claim result == marks.find_where(mark => @matches(mark))

  var at: Size = 0
  while at + block_size <= marks.size {
    invariant at <= marks.size and every i in 0..at { not @matches(marks[i]) }

    found = @matches_in_block(marks, at)
    if found != 0 { return at + found.trailing_zeros() }
    at += block_size
  }

  at + try marks[at..].find_where(mark => @matches(mark))
}

simd fn Probe.find_last(self, marks: [u8]) -> Int? {
  claim result == marks.find_last_where(mark => @matches(mark))

  var end = marks.size
  while end >= block_size {
    invariant 0 <= end <= marks.size and every i in end..marks.size { not @matches(marks[i]) }

    end -= block_size
    found = @matches_in_block(marks, end)
    if found != 0 {
      last = end + found.bit_width() - 1
      prove @matches(marks[last])
      return last
    }
  }

  marks[..end].find_last_where(mark => @matches(mark))
}
