// A track is all that's asked of one register, as spans of pixels in the order of the beam.

import ./bus { Edge, Pixel }
import ./effect { Effect }
import ./video { Setting }

pub data Span { setting: Setting, start: Pixel, end: Edge } where start < end

// The spans are in order, and don't overlap.
pub type Track { spans: List<Span> }

pub fn Track.new() -> Track { Track { spans: [] } }

// The first pixel at which a register is asked for two different values.
pub data Clash { pixel: Pixel }

// Lists the spans that the effects ask for, by register and in no order.
pub fn spans_by_register(effects: [Effect]) -> List<List<Span>> {
  var lists = List.filled(video.register_count, List<Span>())
  for effect in effects {
    for hold in effect.holds {
      area = hold.area.on_screen() else continue
      setting = hold.setting
      edit spans = lists[setting.register()]
      if area.right - area.left == bus.width {
        spans.push(Span { setting, start: area.top * bus.width, end: area.bottom * bus.width })
        continue
      }

      for y in area.top..area.bottom {
        spans.push(Span {
          setting,
          start: y * bus.width + area.left,
          end: y * bus.width + area.right,
        })
      }
    }
  }

  lists
}

// Returns a track that has the new spans too. Spans may overlap if they agree.
pub fn Track.merged(self, take added: List<Span>) -> Track fails Clash {
  added.sort_by_int(span => span.start)
  var merged = Track(), next = 0
  for span in added {
    while next < @spans.size and @spans[next].start <= span.start {
      merged.append(@spans[next])
      next += 1
    }

    merged.append(span)
  }

  for span in @spans[next..] { merged.append(span) }
  merged
}

// Adds a span that starts no earlier than any that's been added.
fn Track.append(edit self, span: Span) fails Clash {
  if edit @spans.last() is some(last) and span.start <= last.end {
    if span.setting == last.setting {
      last.end = max(last.end, span.end)
      return
    }

    if span.start < last.end { fail Clash { pixel: span.start } }
  }

  @spans.push(span)
}

// Visits spans that cover the whole picture, with the base setting wherever nothing is asked.
pub fn Track.each_span(self, base: Setting, visit: fn(Span)) {
  var covered = 0
  for span in @spans {
    if covered < span.start {
      visit(Span { setting: base, start: covered, end: span.start })
    }

    visit(span)
    covered = span.end
  }

  if covered < bus.pixel_count {
    visit(Span { setting: base, start: covered, end: bus.pixel_count })
  }
}
