// Times the builder and the beam, on the demo's scene and on one that fills the bus.

import beamfx { Area, Beam, Effect, Hold, Registers }
import extra/timing
import ../demo/scene

// A new color at every eighth pixel, and twelve more on each line: every free slot of the picture.
fn full_bus() -> List<Effect> {
  var plasma = Effect { name: "plasma" }, palettes = Effect { name: "palettes" }
  for y in 0..beamfx.height {
    line = Area { top: y, bottom: y + 1 }
    for x in 0..beamfx.width by 8 {
      plasma.hold(:color(0, u32(y * beamfx.width + x)), Area { ..line, left: x, right: x + 8 })
    }

    for ink in 1..=12 { palettes.hold(:color(u8(ink), u32(y)), line) }
  }

  [plasma, palettes]
}

fn recolored(effect: Effect) -> Effect {
  Effect {
    ..effect,
    holds: effect.holds.map(hold => Hold { ..hold, setting: :color(15, u32(hold.area.top)) }),
  }
}

// None of these fits, and each is touched by the next.
fn palettes_upward() -> List<Effect> {
  List.filled_by(beamfx.height, i => {
    line = Area { top: beamfx.height - 1 - i, bottom: beamfx.height - i }
    holds = List.filled_by(14, ink => Hold { setting: :color(u8(ink), u32(i + 1)), area: line })
    Effect { name: "palette", holds }
  })
}

// None of these fits, and each lies over the edge of all those before it.
fn stacked_panes(count: Size) -> List<Effect> {
  List.filled_by(count, i => {
    var pane = Effect { name: "pane" }
    pane.layer(:cover(:color(0, u32(1 + i))), Area { left: 3 })
    pane
  })
}

fn time_once(title: Str, effects: [Effect]) {
  start = Clock.monotonic()
  woven = beamfx.weave_what_fits(effects, Registers {})
  Console.print(
    "{title}: {effects.size} effects, {woven.misfits.size} left out, {Clock.monotonic() - start}"
  )
}

fn main() {
  sheet = scene.artwork()
  base = scene.base()
  lake = timing.inputs(List.filled_by(8, i => scene.holds_at(15 * i)))
  layered = timing.inputs(List.filled_by(8, i => scene.effects_at(15 * i)))
  fog = Effect { name: "fog", holds: [Hold { setting: :color(0, 1), area: Area {} }] }
  foggy = timing.inputs([scene.holds_at(0) + [fog]])
  full = timing.inputs([full_bus()])
  covered = timing.inputs([full_bus().map(effect => effect.as_covers())])
  lake_list = timing.inputs([beamfx.weave(scene.holds_at(0), base, sheet)])
  full_list = timing.inputs([beamfx.weave(full_bus(), Registers {})])

  var beam = Beam()
  report = timing.run((edit bench) => {
    bench.time("weave the lake", lake, effects => beamfx.weave(effects, base, sheet))
    bench.time("weave the lake for any sheet", lake, effects => beamfx.weave(effects, base))
    bench.time(
      "weave the lake and a misfit",
      foggy,
      effects => beamfx.weave_what_fits(effects, base, sheet),
    )
    bench.time("weave a full bus", full, effects => beamfx.weave(effects, Registers {}))
    bench.time("weave the lake with layers", layered, effects => beamfx.weave(effects, base, sheet))
    bench.time(
      "weave a full bus of covers",
      covered,
      effects => beamfx.weave(effects, Registers {}),
    )
    bench.time("run the lake", lake_list, list => beam.run(list, sheet)[list.size])
    bench.time("run a full bus", full_list, list => beam.run(list, sheet)[list.size])
  })

  Console.print(report.text())

  crumbs = full_bus()
    .flat_map(whole => whole.holds.map(hold => Effect { name: whole.name, holds: [hold] }))
  time_once("a full bus in crumbs, and a misfit", crumbs + [fog])
  time_once("a full bus in crumbs, and as many again", crumbs + crumbs.map(recolored))
  time_once("too many colors on each line, from the bottom up", palettes_upward())
  time_once("a stack of covers with the same bad edge", stacked_panes(200))
}
