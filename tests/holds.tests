// Scenes with holds, and the misfits that they report.

import beamfx { Area, Effect, Misfit, Registers, Rgb, Setting, Sheet, weave, width }
import ./helpers { frame_of, holding, lines, misfits_of, woven }

const red: Rgb = 0xff0000
const blue: Rgb = 0x0000ff

// Changes the first `count` colors.
fn recoloring(name: Str, count: Size, area: Area) -> Effect {
  holding(name, List.filled_by(count, ink => Setting.color(u8(ink), red)), area)
}

test "a band is three moves, and the rest of the screen keeps its color" {
  band = holding("band", [:color(0, red)], Area { top: 100, bottom: 110 })
  list = weave([band], Registers { colors: [blue; 16] }, Sheet())
  expect list.size == 8  // The view and its scroll position are set too, and there are two waits.

  for pixel, rgb in frame_of(list) {
    expect rgb == if 100 <= pixel / width < 110 { red } else { blue }
  }
}

test "with no effects, the list sets the base registers that are used" {
  expect weave([], Registers {}).size == 19
  expect weave([], Registers {}, Sheet()).size == 4
}

test "thirteen registers can change between two lines, and fourteen can't" {
  expect misfits_of(woven([recoloring("dusk", 13, Area { top: 50 })])).is_empty()
  expect misfits_of(woven([recoloring("dusk", 14, Area { top: 50 })])) == [("dusk", 50, :bus_full)]
}

test "the line that's reported may be the one where the base has to come back" {
  expect misfits_of(woven([recoloring("dawn", 14, Area { bottom: 50 })]))
    == [("dawn", 50, :bus_full)]
}

test "an edge between two free slots fits only where the ink isn't shown" {
  pane = holding("pane", [:color(1, red)], Area { left: 100, top: 30 })
  expect misfits_of(woven([pane])) == [("pane", 30, :between_slots)]

  var sheet = Sheet.painted_by((x, _) => if 96 <= x < 100 { 0 } else { 1 })
  expect misfits_of(woven([pane], sheet: sheet)).is_empty()
  sheet.set(96, 77, 1)
  expect misfits_of(woven([pane], sheet: sheet)) == [("pane", 77, :between_slots)]
}

test "a clash names the earlier effect, and the first line that they share" {
  other = holding("other", [:color(2, blue)])
  sky = holding("sky", [:color(1, blue), :color(0, blue)], Area { top: 20, bottom: 120 })
  var bar = holding("bar", [:color(0, red)], Area { top: 110, bottom: 130 })
  bar.hold(:color(1, red), Area { top: 60, bottom: 70 })
  expect misfits_of(woven([other, sky, bar])) == [("bar", 60, :clash("sky"))]
}

test "a clash names the earliest of several effects that hold the register" {
  sky = holding("sky", [:color(0, blue)], Area { bottom: 120 })
  sea = holding("sea", [:color(0, blue)], Area { top: 100 })
  bar = holding("bar", [:color(0, red)], Area { top: 110, bottom: 130 })
  expect misfits_of(woven([sky, sea, bar])) == [("bar", 110, :clash("sky"))]
  expect misfits_of(woven([sea, sky, bar])) == [("bar", 110, :clash("sea"))]
}

test "a clash doesn't name an effect that only comes up to its first pixel" {
  corner = Area { left: 160, top: 100 }
  neighbor = each(Area { right: 160 }, Area { left: 168 }, Area { bottom: 100 }, Area { top: 101 })
  effects = [
    holding("neighbor", [:color(0, blue)], neighbor),
    holding("sea", [:color(0, blue)], corner),
    holding("bar", [:color(0, red)], corner),
  ]

  expect misfits_of(woven(effects)) == [("bar", 100, :clash("sea"))]
}

test "a clash doesn't name an effect that was left out" {
  pane = holding("pane", [:color(0, blue)], Area { left: 3 })
  sea = holding("sea", [:color(0, blue)], Area { top: 100 })
  bar = holding("bar", [:color(0, red)], Area { left: 8, top: 110 })
  expect misfits_of(woven([pane, sea, bar]))
    == [("pane", 0, :between_slots), ("bar", 110, :clash("sea"))]
}

test "of two clashes on one line, the leftmost is named, and then the lowest register's" {
  left = each(0, 8)
  effects = [
    holding("high", [:color(2, blue)]),
    holding("low", [:color(1, blue)], Area { left }),
    holding("bar", [:color(2, red), :color(1, red)], Area { top: 5 }),
  ]

  expect misfits_of(woven(effects)) == [("bar", 5, :clash(if left == 0 { "low" } else { "high" }))]
}

test "an effect that both clashes and fills the bus is reported for the clash" {
  a = holding("a", [:color(0, 1)], lines(200, 200))
  b = holding("b", List.filled_by(14, ink => Setting.color(u8(ink), 2)), lines(50, 239))
  expect misfits_of(woven([a, b])) == [("b", 200, :clash("a"))]
  expect misfits_of(woven([b])) == [("b", 50, :bus_full)]
}

test "effects may overlap if they agree, and one can clash with itself" {
  sky = holding("sky", [:color(0, blue)], Area { bottom: 120 })
  sea = holding("sea", [:color(0, blue)], Area { top: 100 })
  torn = holding("torn", [:view(0), :view(1)], Area { top: 7 })
  expect misfits_of(woven([sky, torn, sea])) == [("torn", 7, :clash("torn"))]
}

test "an effect that's left out leaves no trace, and doesn't hold up later ones" {
  first = holding("first", [:scroll_x(0, 9)], Area { top: 50 })
  greedy = recoloring("greedy", 13, Area { top: 50 })
  last = holding("last", [:color(0, blue)], Area { top: 50 })
  scene = woven([first, greedy, last])
  expect scene.misfits == [Misfit { index: 1, name: "greedy", line: 50, reason: :bus_full }]
  expect scene.list == weave([first, last], Registers {})
}

test "misfits are picked out from among many effects" {
  var effects =
    List.filled_by(240, y => holding("line", [:color(0, u32(y))], Area { top: y, bottom: y + 1 }))
  alone = weave(effects, Registers {})
  for at in [240, 131, 130, 1] { effects.insert(at, holding("stray", [:color(0, red)])) }

  scene = woven(effects)
  expect scene.misfits.map(misfit => Int(misfit.index)) == [1, 131, 133, 243]
  expect scene.list == alone
}

test "effects that only fit together are accepted" {
  left = holding("left", [:color(0, red)], Area { right: 101 })
  right = holding("right", [:color(0, red)], Area { left: 101 })
  expect misfits_of(woven([left])).size == 1 and misfits_of(woven([left, right])).is_empty()
}

test "effects that only fit together are left out if a misfit comes between them" {
  left = holding("left", [:color(0, 9)], Area { right: 101 })
  right = holding("right", [:color(0, 9)], Area { left: 101 })
  stray = holding("stray", [:color(1, 7)], Area { ..lines(200, 200), left: 3 })
  expect misfits_of(woven([left, right, stray])) == [("stray", 200, :between_slots)]
  expect misfits_of(woven([left, stray, right]))
    == [("left", 0, :between_slots), ("stray", 200, :between_slots), ("right", 0, :between_slots)]
}

test "a list that's woven for a sheet doesn't set the color of an ink that's added later" {
  var base = Registers {}, sheet = Sheet()
  base.colors[1] = 0x30a040
  list = weave([], base, sheet)
  sheet.set(5, 5, 1)
  expect frame_of(list, sheet)[5 * width + 5] == 0x000000
  expect frame_of(weave([], base), sheet)[5 * width + 5] == 0x30a040
}

test "scrolling is refused if it would spoil an earlier effect" {
  sheet = Sheet.painted_by((x, _) => if 96 <= x < 104 { 0 } else { 1 })
  pane = holding("pane", [:color(1, red)], Area { left: 100 })
  shift = holding("shift", [:scroll_x(0, 50)], Area { top: 200 })
  expect misfits_of(woven([pane, shift], sheet: sheet)) == [("shift", 200, :between_slots)]
}

test "weave fails with every misfit" {
  effects = [recoloring("dusk", 14, Area { top: 50 }), recoloring("pane", 1, Area { left: 3 })]
  _ = weave(effects, Registers {}) catch e {
    expect "{e}"
      == "dusk doesn't fit on line 50: there aren't enough free bus slots; "
        + "pane doesn't fit on line 0: a register would have to change where the bus has no free slot"
    return
  }

  panic("they were accepted")
}
