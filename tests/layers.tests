// Scenes with layers, as a game would write them. They're woven for any artwork unless they say so.

import beamfx { Area, Change, Effect, Registers, Setting, Sheet, Woven }
import beamfx/effects { Wave }
import ./helpers { frame_of, holding, layering, lines, misfits_of, woven }

fn moves(scene: Woven) -> Int { scene.list.count(instruction => instruction is :move(_)) }

// What the registers hold as the beam passes a pixel.
fn registers_at(scene: Woven, x: Int, y: Int) -> Registers {
  var registers = Registers { colors: [0xbad; 16], scroll_x: [77, 77], scroll_y: [77, 77], view: 1 }
  for write in beamfx.timeline(scene.list) {
    if write.position.first_pixel() <= y * 320 + x { registers.set(write.setting) }
  }

  registers
}

test "a cover lies over a hold, wherever that is in the list" {
  sky = holding("sky", [:color(0, 0x000080)], lines(0, 127))
  bar = layering("bar", :cover(:color(0, 0xff0000)), lines(40, 55))
  scene = woven([sky, bar])
  expect misfits_of(scene).is_empty()
  expect [39, 40, 55, 56].map(y => registers_at(scene, 0, y).colors[0])
    == [0x000080, 0xff0000, 0xff0000, 0x000080]
  expect woven([bar, sky]) == scene
}

test "shifts add to the holds and to the base" {
  wanted = [
    holding("hold", [:scroll_x(0, 510)], lines(100, 239)),
    layering("right", :shift_x(0, 20), lines(160, 239)),
    layering("left", :shift_x(0, -7)),
  ]

  scene = woven(wanted, Registers { scroll_x: [3, 0] })
  expect [0, 100, 160].map(y => registers_at(scene, 0, y).scroll_x[0]) == [508, 503, 11]
}

test "a cover hides the shifts before it, and not those after it" {
  changes = [Change.shift_x(0, 10), :cover(:scroll_x(0, 100)), :shift_x(0, 1)]
  apart = changes.map(change => layering("step", change))
  expect registers_at(woven(apart), 0, 0).scroll_x[0] == 101

  together = Effect { name: "all", layers: apart.flat_map(effect => effect.layers) }
  expect woven([together]) == woven(apart)
}

test "huge shifts wrap" {
  huge = layering("huge", :shift_x(0, 9_223_372_036_854_775_807))
  expect registers_at(woven([huge, huge]), 0, 0).scroll_x[0] == 510
}

test "tints apply in list order, and each is rounded" {
  var base = Registers {}
  base.colors[0] = 0x204060
  (light, dark) = (layering("light", :tint(0, 0xffffff, 128)), layering("dark", :tint(0, 0, 64)))
  expect registers_at(woven([light], base), 0, 0).colors[0] == 0x90a0b0
  expect registers_at(woven([light, dark], base), 0, 0).colors[0] == 0x6c7884
  expect registers_at(woven([dark, light], base), 0, 0).colors[0] == 0x8c98a4
}

fn patch() -> Effect {
  holding("patch", [:color(0, 9)], Area { ..lines(10, 19), left: 3, right: 101 })
}

test "an edge that a cover hides needs no slot" {
  lid = layering("lid", :cover(:color(0, 7)), lines(10, 19))
  expect misfits_of(woven([patch()])) == [("patch", 10, :between_slots)]

  scene = woven([patch(), lid])
  expect misfits_of(scene).is_empty() and moves(scene) == 21
  expect scene == woven([lid])

  // With a misfit in the list, the patch is tried alone first.
  stray = layering("stray", :cover(:view(1)), Area { left: 3 })
  expect misfits_of(woven([patch(), lid, stray])) == [("stray", 0, :between_slots)]
}

test "a layer that changes nothing needs no slot" {
  change = each(Change.cover(:view(0)), :shift_y(0, -1024), :tint(0, 0xffffff, 0), :tint(0, 1, 127))
  expect woven([layering("idle", change, Area { left: 3, right: 101 })]) == woven([])
}

test "holds clash even beneath a cover" {
  scene = woven([
    layering("lid", :cover(:color(0, 3))),
    holding("a", [:color(0, 1)], lines(0, 20)),
    holding("b", [:color(0, 2)], lines(20, 30)),
  ])

  expect misfits_of(scene) == [("b", 20, :clash("a"))]
  expect frame_of(scene.list).all(rgb => rgb == 3)
}

test "a misfit's layers go with it, and the other layers apply to what's left" {
  var misfit = patch()
  misfit.layer(:shift_x(0, 100))
  (first, last) = (layering("first", :shift_x(0, 1)), layering("last", :shift_x(0, 10)))
  scene = woven([first, misfit, last])
  expect misfits_of(scene) == [("patch", 10, :between_slots)]
  expect registers_at(scene, 0, 0).scroll_x[0] == 11
  expect scene.list == woven([first, last]).list
}

test "a hold that comes after a misfit still goes beneath the earlier layers" {
  scene = woven([layering("pan", :shift_x(0, 1)), patch(), holding("hold", [:scroll_x(0, 40)])])
  expect misfits_of(scene) == [("patch", 10, :between_slots)]
  expect registers_at(scene, 0, 0).scroll_x[0] == 41
}

test "a later hold can even out a shift's edge from beneath" {
  pane = Area { left: 3 }
  scene = woven([
    layering("pan", :shift_x(0, 256), pane),
    holding("back", [:scroll_x(0, 256)], pane),
    patch(),
  ])
  expect misfits_of(scene) == [("patch", 10, :between_slots)]
  expect scene.list == woven([]).list
}

test "with a sheet, a shift brings another ink under the beam" {
  sheet = Sheet.painted_by((x, _) => if x == 400 { 1 } else { 0 })
  wanted = [holding("red", [:color(1, 0xff0000)]), layering("pan", :shift_x(0, 300), lines(7, 7))]
  frame = frame_of(beamfx.weave(wanted, Registers {}, sheet), sheet)
  expect frame[7 * 320 + 100] == 0xff0000 and frame.count(rgb => rgb != 0) == 1
}

test "a ripple that's turned into shifts sways a split screen" {
  split = effects.split_screen("split", 1, Area { left: 160 }, 0, 256)
  wave = Wave { amplitude: 4.0, length: 12.0 }
  ripple = effects.ripple("ripple", 1, Area { left: 160, top: 160 }, wave)
  expect misfits_of(woven([split, ripple])) == [("ripple", 160, :clash("split"))]

  scene = woven([split, ripple.as_shifts()])
  expect misfits_of(scene).is_empty()
  x = each(160, 319)
  expect [159, 171, 177].map(y => registers_at(scene, x, y).scroll_x[1]) == [352, 356, 348]
}

fn flash_at_dusk(last_ink: Int, strength: beamfx.Strength) -> Woven {
  inks = List.filled_by(last_ink + 1, ink => beamfx.Ink(ink))
  flash = effects.fade("flash", inks, lines(50, 59), 0xffffff, strength)
  woven([flash, layering("dusk", :tint(0, 0x0000ff, 51))])
}

test "a fade that fills the bus is left out, and the next tint applies to the base" {
  scene = flash_at_dusk(13, 255)
  expect misfits_of(scene) == [("flash", 50, :bus_full)]
  expect frame_of(scene.list).all(rgb => rgb == 0x000033)
}

test "a fade at no strength needs no writes" {
  scene = flash_at_dusk(13, 0)
  expect misfits_of(scene).is_empty() and moves(scene) == 19
}

test "a fade of thirteen inks fits" {
  scene = flash_at_dusk(12, 255)
  expect misfits_of(scene).is_empty() and moves(scene) == 45
  expect registers_at(scene, 0, 50).colors[0] == 0xccccff
}

test "a cross that's turned into tints is even, unless its bars are separate effects" {
  (white, bars) = (Setting.color(0, 0xffffff), [lines(100, 139), Area { left: 144, right: 176 }])
  var cross = holding("cross", [white], bars[0])
  cross.hold(white, bars[1])
  for pixel, rgb in frame_of(woven([cross.as_tints(128)]).list) {
    expect rgb == if bars.any(bar => bar.has(pixel % 320, pixel / 320)) { 0x808080 } else { 0 }
  }

  apart = woven([0, 1].map(i => holding("bar", [white], bars[i]).as_tints(128)))
  expect registers_at(apart, 160, 120).colors[0] == 0xc0c0c0
}

test "holds that agree shift once where they overlap" {
  var pan = holding("pan", [:scroll_x(0, 5)], lines(100, 139))
  pan.hold(:scroll_x(0, 5), lines(120, 159))
  scene = woven([pan.as_shifts()])
  expect [100, 130, 159, 160].map(y => registers_at(scene, 0, y).scroll_x[0]) == [5, 5, 5, 0]
}

test "holds that agree leave no false edge as tints" {
  var halves = holding("halves", [:color(0, 0xffffff)], Area { right: 101 })
  halves.hold(:color(0, 0xffffff), Area { left: 50 })
  scene = woven([halves.as_tints(128)])
  expect misfits_of(scene).is_empty() and moves(scene) == 19
  expect frame_of(scene.list).all(rgb => rgb == 0x808080)
}

test "a value that comes again tints in its first place, but covers in its last" {
  flag = holding("flag", [:color(0, 0xff0000), :color(0, 0x0000ff), :color(0, 0xff0000)])
  expect frame_of(woven([flag.as_tints(128)]).list).all(rgb => rgb == 0x400080)
  expect frame_of(woven([flag.as_covers()]).list).all(rgb => rgb == 0xff0000)
}

test "a hold that overlaps an earlier one makes a tint for each rectangle that's left of it" {
  var shape = holding("shape", [:color(0, 5)], Area { ..lines(0, 9), right: 16 })
  shape.hold(:color(0, 5), Area { ..lines(5, 14), left: 8, right: 24 })
  shape.hold(:color(0, 5), Area { ..lines(2, 3), left: 2, right: 4 })
  expect shape.as_tints(128).layers.map(layer => layer.area) == [
    Area { ..lines(0, 9), right: 16 },
    Area { ..lines(5, 9), left: 16, right: 24 },
    Area { ..lines(10, 14), left: 8, right: 24 },
  ]
}

test "the holds that don't become tints can still clash, and take the tints with them" {
  var torn = holding("torn", [:scroll_x(0, 1)], lines(7, 239))
  torn.hold(:scroll_x(0, 2), lines(9, 239))
  torn.hold(:color(0, 0xffffff))
  scene = woven([torn.as_tints(128)])
  expect misfits_of(scene) == [("torn", 9, :clash("torn"))]
  expect frame_of(scene.list).all(rgb => rgb == 0x000000)
  expect scene.misfits[0].text()
    == "torn doesn't fit on line 9: torn asks for another value in the same register"
}
