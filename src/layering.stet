// Lays layers over the track of a register's holds, which gives the track of its final values.

part of track

// At each pixel, the track has what the layers make of the one beneath.
pub spec fn Track.is_layered(self, beneath: Track, layers: [Layer], base: Setting) -> Bool {
  every pixel: Pixel {
    @setting_at(base, pixel) == after_layers(layers, beneath.setting_at(base, pixel), pixel)
  }
}

// The track has that for the pixels before `end`, and has nothing beyond them.
spec fn Track.is_layered_to(
  self,
  end: Int,
  beneath: Track,
  layers: [Layer],
  base: Setting,
) -> Bool {
  @is_for(base.register()) and @ends_by(end) and every pixel: Pixel {
    if pixel < end {
      covers(@spans, after_layers(layers, beneath.setting_at(base, pixel), pixel), pixel)
    }
  }
}

// Returns what's asked of the register once the layers have applied, in order. Neighbors that end
// up equal are joined, so an edge that's hidden or changes nothing leaves no mark.
internal fn Track.under(self, layers: [Layer], base: Setting) -> Track {
  proved require @is_for(base.register())
  claim result.is_for(base.register())
  claim result.is_layered(self, layers, base)

  by_line = layers_by_line(layers, base.register())
  var layered = Track(), walk = Walk(self, base)
  loop {
    decreases bus.pixel_count - walk.covered
    invariant layered.is_layered_to(walk.covered, self, layers, base)

    beneath = walk.next() else return layered
    var start: Edge = beneath.start
    while start < beneath.end {
      decreases beneath.end - start
      invariant beneath.start <= start <= beneath.end
      invariant layered.is_layered_to(start, self, layers, base)

      span = first_span_under(by_line[start / bus.width], Span { ..beneath, start })
      layered.append(span) catch _ { panic("each span starts where the last one ended") }
      start = span.end
    }
  }
}

// Lists a register's layers for each line that they reach, so that a span needn't look at the rest.
fn layers_by_line(layers: [Layer], register: Register) -> List<List<Layer>> {
  claim are_by_line(result, layers, register)

  var by_line = List.filled(bus.height, List<Layer>())
  for layer in layers {
    if layer.change.register() != register { continue }
    area = layer.area.on_screen() else continue
    for y in area.top..area.bottom { by_line[y].push(layer) }
  }

  by_line
}

// Each line's layers reach that line, and do there all that the whole list does to the register.
spec fn are_by_line(by_line: [List<Layer>], layers: [Layer], register: Register) -> Bool {
  by_line.size == bus.height
    and (every y in 0..bus.height { are_on_line(by_line[y], y) })
    and every pixel: Pixel {
      every beneath: Setting {
        if beneath.register() == register {
          after_layers(by_line[pixel / bus.width], beneath, pixel)
            == after_layers(layers, beneath, pixel)
        }
      }
    }
}

spec fn are_on_line(layers: [Layer], y: Int) -> Bool {
  every layer in layers { layer.area.top <= y < layer.area.bottom }
}

// Applies the layers to the start of a span, as far as the next side of a layer or of the screen.
fn first_span_under(layers: [Layer], beneath: Span) -> Span {
  proved require are_on_line(layers, beneath.start / bus.width)
  claim result.start == beneath.start and result.end <= beneath.end
  claim every pixel in result.start..result.end {
    pixel / bus.width == beneath.start / bus.width
      and result.setting == after_layers(layers, beneath.setting, pixel)
  }

  (x, y) = (beneath.start % bus.width, beneath.start / bus.width)
  var setting = beneath.setting, right = bus.width
  for done, layer in layers {
    invariant x < right <= bus.width

    // Each layer so far is over all of these pixels or none, so they have one value.
    invariant every pixel in beneath.start..y * bus.width + right {
      setting == after_layers(layers[..done], beneath.setting, pixel)
    }

    if layer.area.has(x, y) {
      setting = layer.change.applied_to(setting)
      right = min(right, layer.area.right)
    } else if x < layer.area.left {
      right = min(right, layer.area.left)
    }
  }

  Span { setting, start: beneath.start, end: min(y * bus.width + right, beneath.end) }
}
