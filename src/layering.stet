// Lays layers over the track of a register's holds, which gives the track of its final values.

part of track

// Returns what's asked of the register once the layers have applied, in order. Neighbors that end
// up equal are joined, so an edge that's hidden or changes nothing leaves no mark.
pub fn Track.under(self, layers: [Layer], base: Setting) -> Track {
  by_line = layers_by_line(layers, base.register())
  var layered = Track(), walk = Walk(self, base)
  loop {
    beneath = walk.next() else return layered
    var start: Edge = beneath.start
    while start < beneath.end {
      span = first_span_under(by_line[start / bus.width], Span { ..beneath, start })
      layered.append(span) catch _ { panic("each span starts where the last one ended") }
      start = span.end
    }
  }
}

// Lists a register's layers for each line that they reach, so that a span needn't look at the rest.
fn layers_by_line(layers: [Layer], register: Register) -> List<List<Layer>> {
  var by_line = List.filled(bus.height, List<Layer>())
  for layer in layers {
    if layer.change.register() != register { continue }
    area = layer.area.on_screen() else continue
    for y in area.top..area.bottom { by_line[y].push(layer) }
  }

  by_line
}

// Applies the layers to the start of a span, as far as the next side of a layer or of the screen.
fn first_span_under(layers: [Layer], beneath: Span) -> Span {
  (x, y) = (beneath.start % bus.width, beneath.start / bus.width)
  var setting = beneath.setting, right = bus.width
  for layer in layers {
    if layer.area.has(x, y) {
      setting = layer.change.applied_to(setting)
      right = min(right, layer.area.right)
    } else if x < layer.area.left {
      right = min(right, layer.area.left)
    }
  }

  Span { setting, start: beneath.start, end: min(y * bus.width + right, beneath.end) }
}
