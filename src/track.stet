// A track is all that's asked of one register, as spans of pixels in the order of the beam.

part layering, proofs/layering

import ./bus { Edge, Pixel, Row, Rows }
import ./effect { Effect, Hold, Layer, after_layers, any_hold_asks, asks }
import ./video { Register, Setting }

pub data Span { setting: Setting, start: Pixel, end: Edge } where start < end

// One of the spans has this setting at this pixel.
pub spec fn covers(spans: [Span], setting: Setting, pixel: Int) -> Bool {
  any span in spans { span.setting == setting and span.start <= pixel < span.end }
}

pub type Track { pub readonly spans: List<Span> }
  // The spans are in order, and don't overlap.
  claim every j in 0..@spans.size {
    every i in 0..j { @spans[i].end <= @spans[j].start }
  }

pub fn Track.new() -> Track { Track { spans: [] } }

// The first pixel at which a register is asked for two different values.
pub data Clash { pixel: Pixel }

// The spans have all that the effects ask of one register, and nothing else.
pub spec fn are_asked(spans: [Span], effects: [Effect], register: Register) -> Bool {
  every setting: Setting {
    every pixel: Pixel {
      covers(spans, setting, pixel)
        == (setting.register() == register and asks(effects, setting, pixel))
    }
  }
}

// Lists the spans that the effects ask for, by register and in no order.
pub fn spans_by_register(effects: [Effect]) -> List<List<Span>> {
  claim result.size == video.register_count
  claim every register: Register { are_asked(result[register], effects, register) }

  var lists = List.filled(video.register_count, List<Span>())
  for done, effect in effects {
    for at, hold in effect.holds {
      invariant every register: Register {
        every setting: Setting {
          every pixel: Pixel {
            covers(lists[register], setting, pixel)
              == (setting.register() == register
                and (asks(effects[..done], setting, pixel)
                  or any_hold_asks(effect.holds[..at], setting, pixel)))
          }
        }
      }

      add_spans(hold, edit lists[hold.setting.register()])
    }
  }

  lists
}

inline fn add_spans(hold: Hold, edit spans: List<Span>) {
  claim every setting: Setting {
    every pixel: Pixel {
      covers(spans, setting, pixel)
        == (covers(old spans, setting, pixel) or hold.asks(setting, pixel))
    }
  }

  area = hold.area.on_screen() else return
  if area.right - area.left == bus.width {
    spans.push(Span {
      setting: hold.setting,
      start: area.top * bus.width,
      end: area.bottom * bus.width,
    })

    return
  }

  for y in area.top..area.bottom {
    invariant every setting: Setting {
      every pixel: Pixel {
        covers(spans, setting, pixel)
          == (covers(old spans, setting, pixel)
            or (hold.asks(setting, pixel) and pixel / bus.width < y))
      }
    }

    spans.push(Span {
      setting: hold.setting,
      start: y * bus.width + area.left,
      end: y * bus.width + area.right,
    })
  }
}

// The spans of `whole` say just what those of `first` and `second` do.
pub spec fn is_union(whole: [Span], first: [Span], second: [Span]) -> Bool {
  every setting: Setting {
    every pixel: Pixel {
      covers(whole, setting, pixel)
        == (covers(first, setting, pixel) or covers(second, setting, pixel))
    }
  }
}

// The spans have two different settings for this pixel.
pub spec fn disagree(spans: [Span], pixel: Pixel) -> Bool {
  any first: Setting {
    any second: Setting {
      first != second and covers(spans, first, pixel) and covers(spans, second, pixel)
    }
  }
}

// Returns a track that has the new spans too. Spans may overlap if they agree.
pub fn Track.merged(self, take added: List<Span>) -> Track fails Clash {
  claim if succeeds { is_union(result.spans, @spans, old added) }
  claim if fails Clash { pixel } { disagree(@spans + old added, pixel) }

  added.sort_by_int(span => span.start)
  var merged = Track(), next = 0
  for done, span in added {
    invariant done == added.size or merged.can_take(added[done])
    invariant next == @spans.size or merged.can_take(@spans[next])

    while next < @spans.size and @spans[next].start <= span.start {
      invariant 0 <= next <= @spans.size and is_union(merged.spans, @spans[..next], added[..done])

      merged.append(@spans[next])
      next += 1
    }

    merged.append(span)
  }

  for at in next..@spans.size {
    invariant is_union(merged.spans, @spans[..at], added)

    merged.append(@spans[at])
  }

  merged
}

// The span starts no earlier than any that's been added.
spec fn Track.can_take(self, span: Span) -> Bool {
  @spans.size == 0 or @spans[@spans.size - 1].start <= span.start
}

spec fn Track.ends_by(self, end: Int) -> Bool {
  every span in @spans { span.end <= end }
}

fn Track.append(edit self, span: Span) fails Clash {
  proved require @can_take(span)
  claim if succeeds { is_union(@spans, old @spans, [span]) and @can_take(span) }
  claim if fails Clash { pixel } { disagree(old @spans + [span], pixel) }
  claim if (old self).ends_by(span.start) { succeeds and @ends_by(span.end) }

  if edit @spans.last() is some(last) and span.start <= last.end {
    if span.setting == last.setting {
      last.end = max(last.end, span.end)
      return
    }

    if span.start < last.end { fail Clash { pixel: span.start } }
  }

  @spans.push(span)
}

// Whether the track already has all that a hold asks of the pixels `start..end`.
pub fn Track.includes(self, hold: Hold, start: Edge, end: Edge) -> Bool {
  claim if result {
    every pixel in start..end {
      if hold.asks(hold.setting, pixel) { covers(@spans, hold.setting, pixel) }
    }
  }

  area = hold.area.on_screen() else return true
  for y in max(area.top, start / bus.width)..min(area.bottom, end.ceil_div(bus.width)) {
    invariant every pixel in start..end {
      if hold.asks(hold.setting, pixel) and pixel / bus.width < y {
        covers(@spans, hold.setting, pixel)
      }
    }

    (left, right) = (max(y * bus.width + area.left, start), min(y * bus.width + area.right, end))
    if left >= right { continue }

    // Spans that meet and agree are joined, so one span has to have it all.
    span = @spans.get(@spans.partition_point(each => each.end <= left)) else return false
    if span.setting != hold.setting or span.start > left or span.end < right { return false }
  }

  true
}

pub spec fn Track.is_part_of(self, whole: Track, rows: Rows) -> Bool {
  every setting: Setting {
    every pixel: Pixel {
      covers(@spans, setting, pixel) == (rows.has(pixel) and covers(whole.spans, setting, pixel))
    }
  }
}

pub proof fn part_has_same_settings(part: Track, whole: Track, rows: Rows, base: Setting) {
  require part.is_part_of(whole, rows)
  claim every pixel: Pixel {
    part.setting_at(base, pixel)
      == if rows.has(pixel) { whole.setting_at(base, pixel) } else { base }
  }
}

// Returns what's asked of some lines, and nothing more.
pub fn Track.on(self, rows: Rows) -> Track {
  claim result.is_part_of(self, rows)
  claim every span in result.spans { rows.start() <= span.start and span.end <= rows.end() }

  (start, end) = (rows.start(), rows.end())
  first = @spans.partition_point(span => span.end <= start)
  after = @spans.partition_point(span => span.start < end)
  Track {
    spans: @spans[first..after].map(span => Span {
      ..span,
      start: max(span.start, start),
      end: min(span.end, end),
    }),
  }
}

pub spec fn Track.is_for(self, register: Register) -> Bool {
  every setting: Setting {
    every pixel: Pixel {
      if covers(@spans, setting, pixel) { setting.register() == register }
    }
  }
}

// There's a track for each register.
pub spec fn are_by_register(tracks: [Frozen<Track>]) -> Bool {
  tracks.size == video.register_count
    and every register: Register { tracks[register].is_for(register) }
}

// What the register should hold at a pixel.
pub spec fn Track.setting_at(self, base: Setting, pixel: Int) -> Setting {
  opaque

  claim every span in @spans {
    if span.start <= pixel < span.end { result == span.setting }
  }

  claim covers(@spans, result, pixel) or result == base

  at = @spans.find_where(span => span.start <= pixel < span.end) else return base
  @spans[at].setting
}

// Goes through spans that cover the whole picture, with the base setting wherever nothing is asked.
pub type Walk {
  pub readonly track: read Track,
  pub readonly base: Setting,
  pub readonly covered: Edge,
  at: Size,
}
  claim @at <= @track.spans.size
  claim every i, span in @track.spans {
    if i < @at { span.end <= @covered } else { @covered <= span.start }
  }

pub fn Walk.new(track: Track, base: Setting) -> Walk { Walk { track, base, covered: 0, at: 0 } }

pub inline fn Walk.next(edit self) -> Span? {
  claim identical(@track, old @track) and @base == old @base
  claim if result is some(span) {
    span.start == old @covered
      and span.end == @covered
      and every pixel in span.start..span.end { @track.setting_at(@base, pixel) == span.setting }
  } else {
    @covered == bus.pixel_count and @covered == old @covered
  }

  start = @covered
  if start == bus.pixel_count { return none }
  if @at < @track.spans.size and @track.spans[@at].start == start {
    span = @track.spans[@at]
    @at += 1
    @covered = span.end
    return span
  }

  @covered = @track.spans.get(@at)?.start else bus.pixel_count
  Span { setting: @base, start, end: @covered }
}
