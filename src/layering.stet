// Lays layers over the track of a register's holds, which gives the track of its final values.

part of track

// At each pixel, the track has what the layers make of the one beneath.
pub spec fn Track.is_layered(self, beneath: Track, layers: [Layer], base: Setting) -> Bool {
  every pixel: Pixel {
    @setting_at(base, pixel) == after_layers(layers, beneath.setting_at(base, pixel), pixel)
  }
}

// The track has that for the pixels before `end`, and has nothing beyond them.
spec fn Track.is_layered_to(
  self,
  end: Int,
  beneath: Track,
  layers: [Layer],
  base: Setting,
) -> Bool {
  @is_for(base.register()) and @ends_by(end) and every pixel: Pixel {
    if pixel < end {
      covers(@spans, after_layers(layers, beneath.setting_at(base, pixel), pixel), pixel)
    }
  }
}

// Returns what's asked of the register once the layers have applied, in order. Neighbors that end
// up equal are joined, so an edge that's hidden or changes nothing leaves no mark.
internal fn Track.under(self, layers: [Layer], base: Setting) -> Track {
  proved require @is_for(base.register())
  claim result.is_for(base.register())
  claim result.is_layered(self, layers, base)

  by_line = ByLine(layers, base.register())
  var layered = Track(), walk = Walk(self, base)
  loop {
    decreases bus.pixel_count - walk.covered
    invariant layered.is_layered_to(walk.covered, self, layers, base)

    beneath = walk.next() else return layered
    var start: Edge = beneath.start
    while start < beneath.end {
      decreases beneath.end - start
      invariant beneath.start <= start <= beneath.end
      invariant layered.is_layered_to(start, self, layers, base)

      if by_line.is_worth_copying(beneath, start) {
        layered.copy_line_above(start / bus.width)
        start += bus.width
        continue
      }

      span = by_line.first_layered_span(Span { ..beneath, start })
      layered.append(span) catch _ { panic("each span starts where the last one ended") }
      start = span.end
    }
  }
}

// A register's layers for each line, so that a span needn't look at the rest. No layer reaches the
// lines above `top`, or those past the end of the list.
type ByLine { top: Int, lines: List<List<Layer>> } where 0 <= top <= bus.height
  claim every y, line in @lines { are_on_line(line, y) and (y >= @top or line.is_empty()) }

fn ByLine.new(layers: [Layer], register: Register) -> ByLine {
  claim result.describes(layers, register)

  var top = bus.height, lines = List<List<Layer>>()
  for layer in layers {
    if layer.change.register() != register { continue }
    area = layer.area.on_screen() else continue
    top = min(top, area.top)
    if lines.size < area.bottom { lines.grow_to(area.bottom, []) }
    for y in area.top..area.bottom { lines[y].push(layer) }
  }

  ByLine { top, lines }
}

// Each line's layers do there all that the whole list does to the register.
spec fn ByLine.describes(self, layers: [Layer], register: Register) -> Bool {
  every pixel: Pixel {
    every beneath: Setting {
      if beneath.register() == register {
        @applied_to(beneath, pixel) == after_layers(layers, beneath, pixel)
      }
    }
  }
}

spec fn ByLine.applied_to(self, beneath: Setting, pixel: Pixel) -> Setting {
  line = @lines.get(pixel / bus.width) else return beneath
  after_layers(line, beneath, pixel)
}

// Applies the layers to the start of a span, for as long as that gives one value.
fn ByLine.first_layered_span(self, beneath: Span) -> Span {
  claim result.start == beneath.start and result.end <= beneath.end
  claim every pixel in result.start..result.end {
    result.setting == @applied_to(beneath.setting, pixel)
  }

  y = beneath.start / bus.width
  if y < @top {
    return Span { ..beneath, end: min(beneath.end, @top * bus.width) }
  }

  first_layered_span_of_line(@lines.get(y) else return beneath, beneath)
}

// Does the same with one line's layers, as far as the next side of a layer or of the screen.
fn first_layered_span_of_line(layers: [Layer], beneath: Span) -> Span {
  proved require are_on_line(layers, beneath.start / bus.width)
  claim result.start == beneath.start and result.end <= beneath.end
  claim every pixel in result.start..result.end {
    pixel / bus.width == beneath.start / bus.width
      and result.setting == after_layers(layers, beneath.setting, pixel)
  }

  (x, y) = (beneath.start % bus.width, beneath.start / bus.width)
  var setting = beneath.setting, right = bus.width
  for done, layer in layers {
    invariant x < right <= bus.width

    // Each layer so far is over all of these pixels or none, so they have one value.
    invariant every pixel in beneath.start..y * bus.width + right {
      setting == after_layers(layers[..done], beneath.setting, pixel)
    }

    if layer.area.has(x, y) {
      setting = layer.change.applied_to(setting)
      right = min(right, layer.area.right)
    } else if x < layer.area.left {
      right = min(right, layer.area.left)
    }
  }

  Span { setting, start: beneath.start, end: min(y * bus.width + right, beneath.end) }
}

spec fn are_on_line(layers: [Layer], y: Int) -> Bool {
  every layer in layers { layer.area.top <= y < layer.area.bottom }
}

// A line with fewer layers than this is as quick to work out as to copy.
const many_layers = 8

// Whether a line begins here that has many layers, and the same ones over the same span as the line
// above. Working it out would apply each of them again for every side that the others have.
fn ByLine.is_worth_copying(self, beneath: Span, start: Pixel) -> Bool {
  claim if result {
    start % bus.width == 0
      and beneath.start <= start - bus.width
      and start + bus.width <= beneath.end
      and every pixel in start..start + bus.width {
        @applied_to(beneath.setting, pixel) == @applied_to(beneath.setting, pixel - bus.width)
      }
  } by {
    same_layers_make_the_same_line(self, start / bus.width, beneath.setting)
  }

  y = start / bus.width
  start % bus.width == 0
    and 1 <= y < @lines.size
    and @lines[y].size >= many_layers
    and beneath.start <= start - bus.width
    and start + bus.width <= beneath.end
    and @lines[y] == @lines[y - 1]
}

// Adds the line `y`, with the same spans as the line above.
fn Track.copy_line_above(edit self, y: Row) {
  spec end = y * bus.width

  proved require y > 0 and @ends_by(end)
  claim @ends_by(end + bus.width)
  claim every setting: Setting {
    every pixel: Pixel {
      covers(@spans, setting, pixel)
        == covers(old @spans, setting, if pixel < end { pixel } else { pixel - bus.width })
    }
  }

  line = @on(Rows { top: y - 1, bottom: y })
  for done, span in line.spans {
    invariant @ends_by(if done == 0 { end } else { line.spans[done - 1].end + bus.width })
    invariant every setting: Setting {
      every pixel: Pixel {
        covers(@spans, setting, pixel)
          == if pixel < end {
            covers(old @spans, setting, pixel)
          } else {
            covers(line.spans[..done], setting, pixel - bus.width)
          }
      }
    }

    moved = Span { ..span, start: span.start + bus.width, end: span.end + bus.width }
    @append(moved) catch _ { panic("the spans are in order") }
  }
}
