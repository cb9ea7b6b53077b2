import ./effect { Area, Effect }
import /tests/helpers { holding, lines }

const red_band = holding("band", [:color(1, 0xff0000)], lines(100, 109))

// Returns the windows of the writes to one register, when the effect is the only one.
fn windows(effect: Effect, register: video.Register, sheet: read Sheet?) -> List<(Int, Int)> {
  base = Registers {}
  tracks = track.spans_by_register([effect]).map(spans => Frozen.of(Track().merged(spans)))
  jobs = Dependence(tracks, base, sheet).jobs(tracks[register], base.get(register))
  jobs.map(job => (Int(job.opens), Int(job.closes)))
}

// The number of the first turn that comes too late for a pixel.
fn after(x: Int, y: Int) -> Int {
  position = bus.Position { line: y, slot: 20 + x / 4 }
  bus.turns_before(position) + Int(not position.is_fetch())
}

test "with no sheet, a color has to change between two lines" {
  expect windows(red_band, 1, none)
    == [(0, after(0, 0)), (after(319, 99), after(0, 100)), (after(319, 109), after(0, 110))]
}

test "with a sheet, a color can change wherever its ink isn't shown" {
  var sheet = Sheet()
  sheet.set(50, 20, 1)
  sheet.set(200, 105, 1)
  expect windows(red_band, 1, sheet) == [(0, after(50, 20)), (after(50, 20), after(200, 105))]
  expect windows(red_band, 2, sheet).is_empty()
}

test "a value that no pixel depends on isn't written" {
  var sheet = Sheet()
  sheet.set(50, 20, 1)
  sheet.set(50, 200, 1)
  expect windows(red_band, 1, sheet) == [(0, after(50, 20))]
}

test "an ink is looked for where the scrolling puts it" {
  var sheet = Sheet(), effect = red_band
  sheet.set(400, 105, 1)
  effect.hold(:scroll_x(0, 300), Area { top: 105, bottom: 106 })
  expect windows(effect, 1, sheet) == [(0, after(100, 105))]
}

test "a view's scroll register can change while the other view is shown" {
  var effect = Effect { name: "split" }
  effect.hold(:view(1), Area { left: 160 })
  effect.hold(:scroll_x(1, 5), Area { top: 100 })
  expect windows(effect, video.first_scroll_x + 1, none)
    == [(0, after(160, 0)), (after(319, 99), after(160, 100))]
}

test "a lone mark is found from either end, wherever it falls in a block" {
  probe = Probe { mask: ink_bits, wanted: 3 }
  for at in 0..100 {
    marks = List.filled_by(100, i => if i == at { u8(0x13) } else { 0x04 })
    expect probe.find_first(marks) == at and probe.find_last(marks) == at
  }
}
