import ./effect { Area, Hold }

fn spans_of(holds: [Hold]) -> List<Span> {
  spans_by_register([Effect { name: "test", holds: copy holds }])[0]
}

fn color_in(rgb: video.Rgb, area: Area) -> Hold { Hold { setting: :color(0, rgb), area } }

fn outline(track: Track) -> List<(Int, Int, Int)> {
  var found = List<(Int, Int, Int)>(), walk = Walk(track, :color(0, 9))
  while walk.next() is some(span) { found.push((span.setting.value(), span.start, span.end)) }
  found
}

test "whole lines are one span, and the base fills the rest" {
  track = Track().merged(spans_of([color_in(1, Area { top: 1, bottom: 3 })]))
  expect outline(track) == [(9, 0, 320), (1, 320, 960), (9, 960, 76_800)]
}

test "only what's on the screen is asked for" {
  far = Area { left: Int.min_value(), top: 239, right: 8, bottom: Int.max_value() }
  expect spans_of([color_in(1, far)])
    == [Span { setting: :color(0, 1), start: 76_480, end: 76_488 }]
  expect spans_of([color_in(1, Area { top: 240, bottom: 300 })]).is_empty()
  expect spans_of([color_in(1, Area { left: 9, right: 3 })]).is_empty()
}

// A value, and a start and a length within the first line.
data Stroke { is_red: Bool, start: u8, length: u8 } where length < 20

fn spans_for(strokes: [Stroke]) -> List<Span> {
  spans_of(strokes.map(stroke => {
    area = Area { left: stroke.start, right: Int(stroke.start) + stroke.length, bottom: 1 }
    color_in(u32(Int(stroke.is_red)), area)
  }))
}

fn values_asked(spans: [Span], pixel: Int) -> Set<u32> {
  Set.of(spans.filter(span => span.start <= pixel < span.end).map(span => span.setting.value()))
}

test "a merge keeps what's asked, or finds the first clash" (first: [Stroke], second: [Stroke]) {
  track = Track().merged(spans_for(first)) catch _ { return }
  all = spans_for(first) + spans_for(second)
  merged = track.merged(spans_for(second)) catch clash {
    expect values_asked(all, clash.pixel).size == 2
    for pixel in 0..clash.pixel { expect values_asked(all, pixel).size < 2 }
    return
  }

  for pixel in 0..320 {
    expect values_asked(merged.spans, pixel) == values_asked(all, pixel)
  }

  for i in 1..merged.spans.size { expect merged.spans[i - 1].end <= merged.spans[i].start }
}

fn cover_in(rgb: video.Rgb, area: Area) -> Layer { Layer { change: :cover(:color(0, rgb)), area } }

test "a layer applies to the holds beneath it, and to the base between them" {
  track = Track().merged(spans_of([color_in(255, Area { top: 1, bottom: 3 })]))
  shade = Layer { change: :tint(0, 0, 170), area: Area { top: 2, bottom: 4 } }
  expect outline(track.under([shade], :color(0, 9)))
    == [(9, 0, 320), (255, 320, 640), (85, 640, 960), (3, 960, 1280), (9, 1280, 76_800)]
}

test "the later layer is on top, and the edges that it hides are gone" {
  patch = cover_in(1, Area { left: 3, right: 101, bottom: 1 })
  lid = cover_in(2, Area { bottom: 2 })
  expect outline(Track().under([patch, lid], :color(0, 9))) == [(2, 0, 640), (9, 640, 76_800)]
  expect outline(Track().under([lid, patch], :color(0, 9)))
    == [(2, 0, 3), (1, 3, 101), (2, 101, 640), (9, 640, 76_800)]
}

test "a layer changes only its own register, and only on the screen" {
  layers = [
    cover_in(1, Area { left: Int.min_value(), top: 239, right: 8, bottom: Int.max_value() }),
    cover_in(2, Area { top: 240, bottom: 300 }),
    cover_in(3, Area { left: 9, right: 3 }),
    Layer { change: :cover(:color(1, 4)), area: Area {} },
  ]

  expect outline(Track().under(layers, :color(0, 9)))
    == [(9, 0, 76_480), (1, 76_480, 76_488), (9, 76_488, 76_800)]
}

test "a line with many layers is like the one above only if all that makes it is the same" {
  track = Track().merged(spans_of([color_in(200, Area { top: 3, bottom: 5 })]))
  var layers = List.filled_by(many_layers, i => {
    Layer { change: :tint(0, 255, 40), area: Area { left: i, right: 300 + i, top: 1, bottom: 9 } }
  })

  layers.push(cover_in(1, Area { left: 50, right: 60, top: 6, bottom: 7 }))
  layers.push(cover_in(2, Area { left: 50, right: 60, top: 7, bottom: 8 }))
  for span in track.under(layers, :color(0, 9)).spans {
    for pixel in span.start..min(span.end, 11 * 320) {
      (x, y) = (pixel % 320, pixel / 320)
      var wanted = Setting.color(0, if 3 <= y < 5 { 200 } else { 9 })
      for layer in layers {
        if layer.area.has(x, y) { wanted = layer.change.applied_to(wanted) }
      }

      expect span.setting == wanted
    }
  }
}
