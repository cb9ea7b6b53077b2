import random
import ./effect { Area, Hold }
import ./plan { Obstacle }
import ./plain_console
import ./plain_weaver { Verdict }
import ./report { Reason }
import ./samples

fn verdict_of(misfit: Misfit) -> Verdict {
  match misfit.reason {
    :clash(rival) => :clash(misfit.line, rival)
    :between_slots => :between_slots(misfit.line)
    :bus_full => :bus_full(misfit.line)
  }
}

data Scene { effects: List<Effect>, base: Registers, sheet: Sheet? }

fn small_scene(seed: u32, is_sheet_known: Bool) -> Scene {
  var rng = random.new(seed)
  tiles = samples.tiled_sheet(edit rng)
  base = samples.any_registers(edit rng)
  effects = List.filled_by(rng.between(1, 6), i => samples.any_effect(edit rng, "effect {i}"))
  Scene { effects, base, sheet: if is_sheet_known { tiles } else { none } }
}

fn crowded_scene(seed: u32, is_sheet_known: Bool) -> Scene {
  var rng = random.new(seed)
  Scene {
    ..small_scene(seed, is_sheet_known),
    effects: samples.crowd(edit rng, rng.between(7, 80)),
  }
}

fn Scene.layered(self, seed: u32) -> Scene {
  var rng = random.new(seed)
  Scene { ..self, effects: samples.layered(edit rng, @effects) }
}

// Weaves a scene, checks all that's promised of the result, and returns its misfits.
fn check_scene(scene: Scene) -> List<Misfit> {
  Scene { effects, base, sheet } = scene
  Woven { list, misfits } = weave_what_fits(effects, base, sheet)

  // An effect is left out only if the whole set can't fit, and it can't join those before it.
  if not misfits.is_empty() {
    expect plain_weaver.verdict(effects, base, sheet) is not :fits(_)
  }

  var kept = List<Effect>()
  for index, effect in effects {
    if misfits.first_where(each => each.index == index) is some(misfit) {
      expect misfit.name == effect.name
      expect verdict_of(misfit) == plain_weaver.verdict(kept + [effect], base, sheet)
    } else {
      kept.push(effect)
    }
  }

  expect kept.size + misfits.size == effects.size

  // Every move is needed, and is carried out.
  moves = list.count(instruction => instruction is :move(_))
  expect plain_weaver.verdict(kept, base, sheet) == :fits(moves)
  expect plain_console.writes(list).size == moves

  // It ends with a wait just if its last move makes color 0 black.
  last_move = list.last_where(instruction => instruction is :move(_))
  expect (list.last() is some(:wait(_))) == (last_move is some(:move(:color(0, 0))))

  // Whatever the last frame left in the registers, each pixel finds what it needs there.
  wanted = plain_weaver.requested(kept, base)
  var rng = random.new(list.size)
  var registers = samples.any_registers(edit rng)
  plain_console.scan(list, edit registers, (x, y, held) => {
    plain_weaver.each_needed(wanted[y * 320 + x], sheet, x, y, setting => {
      expect held.get(setting.register()) == setting
    })
  })

  misfits
}

test "a list for one sheet does what's asked, and leaves out only what it must" (seed: u32) {
  _ = check_scene(small_scene(seed, true))
}

test "a list for any sheet does what's asked, and leaves out only what it must" (seed: u32) {
  _ = check_scene(small_scene(seed, false))
}

test "a list for a layered scene does what's asked, and leaves out only what it must" (
  seed: u32,
  is_sheet_known: Bool,
) {
  _ = check_scene(small_scene(seed, is_sheet_known).layered(seed))
}

test "the made-up scenes reach every outcome" {
  set_time_limit(120s)
  outcomes = List.filled_by(20, seed => check_scene(small_scene(u32(seed), true)))
  expect outcomes.any(misfits => misfits.is_empty())
  reasons = outcomes.flat_map(misfits => misfits.map(misfit => misfit.reason))
  expect reasons.has(:bus_full) and reasons.has(:between_slots)
  expect reasons.any(reason => reason is :clash(_))
}

test "a crowded scene agrees with the plain builder" {
  set_time_limit(120s)
  _ = check_scene(crowded_scene(each(1, 2, 3, 4), each(true, false)))
}

test "a crowded scene with layers agrees with the plain builder" {
  set_time_limit(120s)
  seed: u32 = each(1, 2, 3)
  _ = check_scene(crowded_scene(seed, each(true, false)).layered(seed))
}

// The plain builder is too slow for many crowded scenes. But it has checked plans that are made in
// one go, so here those judge the batches, and the parts that one plan takes over from another.
test "batches decide as plans that are made afresh do" (seed: u32, is_sheet_known: Bool) {
  scene = crowded_scene(seed, is_sheet_known)
  check_batches(scene)
  check_batches(scene.layered(seed))
}

fn check_batches(scene: Scene) {
  Scene { effects, base, sheet } = scene
  Woven { list, misfits } = weave_what_fits(effects, base, sheet)
  expect misfits.is_empty() == (Plan(none, effects, base, sheet) succeeds)

  var kept = List<Size>(), expected = List<Misfit>()
  for index in 0..effects.size {
    if not misfits.any(misfit => misfit.index == index) {
      kept.push(index)
      continue
    }

    _ = Plan(none, (kept + [index]).map(i => effects[i]), base, sheet) catch obstacle {
      expected.push(report.explain(obstacle, effects, index, kept))
    }
  }

  expect misfits == expected
  expect weave_what_fits(kept.map(i => effects[i]), base, sheet) == Woven { list, misfits: [] }
}

fn scene_in_pieces(seed: u32, is_sheet_known: Bool) -> Scene {
  var rng = random.new(seed)
  Scene { ..small_scene(seed, is_sheet_known), effects: samples.pieces(edit rng) }
}

test "an effect that's added at the end pushes no earlier one out" (
  seed: u32,
  is_sheet_known: Bool,
) {
  scene = scene_in_pieces(seed, is_sheet_known)
  check_priority(scene)
  check_priority(scene.layered(seed))
}

fn check_priority(scene: Scene) {
  Scene { effects, base, sheet } = scene
  var were_out = List<Size>()
  for last in 0..effects.size {
    are_out = weave_what_fits(effects[..last + 1], base, sheet).misfits.map(misfit => misfit.index)
    expect are_out.all(index => index == last or were_out.has(index))
    were_out = are_out
  }
}

test "a scene in pieces agrees with the plain builder" {
  set_time_limit(120s)
  seed: u32 = each(1, 2, 3)
  scene = scene_in_pieces(seed, each(true, false))
  _ = check_scene(each(scene, scene.layered(seed)))
}

fn stacked_scene(seed: u32, is_sheet_known: Bool) -> Scene {
  var rng = random.new(seed)
  Scene { ..small_scene(seed, is_sheet_known), effects: samples.stack(edit rng) }
}

// Tries every run of effects on the whole screen, each with a plan that's made afresh.
fn misfits_after_every_run(scene: Scene) -> List<Misfit> {
  Scene { effects, base, sheet } = scene
  var kept = List<Size>(), misfits = List<Misfit>(), index = 0
  while index < effects.size {
    var run = kept.map(i => effects[i]), alone: Obstacle? = none, end = index
    for last in index..effects.size {
      run.push(effects[last])
      _ = Plan(none, run, base, sheet) catch obstacle {
        if last == index { alone = obstacle }
        continue
      }

      end = last + 1
      break
    }

    if end == index and alone is some(obstacle) {
      misfits.push(report.explain(obstacle, effects, index, kept))
    }

    for i in index..end { kept.push(i) }
    index = max(end, index + 1)
  }

  misfits
}

test "a stack has the misfits that trying every run gives" (seed: u32, is_sheet_known: Bool) {
  scene = stacked_scene(seed, is_sheet_known)
  expect weave_what_fits(scene.effects, scene.base, scene.sheet).misfits
    == misfits_after_every_run(scene)
}

test "a stack agrees with the plain builder" {
  set_time_limit(120s)
  _ = check_scene(stacked_scene(each(1, 2, 3), each(true, false)))
}

test "the layered scenes have misfits of every kind, and effects that a lid saves" {
  var reasons = List<Reason>(), saved = 0
  for seed in 0..40 {
    Scene { effects, base, sheet } = small_scene(u32(seed), false).layered(u32(seed))
    misfits = weave_what_fits(effects, base, sheet).misfits
    reasons.append(misfits.map(misfit => misfit.reason))
    open = effects.filter(effect => not effect.name.starts_with("lid"))
    if weave_what_fits(open, base, sheet).misfits.size > misfits.size { saved += 1 }
  }

  expect reasons.has(:bus_full) and reasons.has(:between_slots)
  expect reasons.any(reason => reason is :clash(_))
  expect saved > 0
}

test "the crowded scenes have runs of misfits, and long runs between them" {
  gaps = List.filled_by(40, seed => {
    Scene { effects, base, sheet } = crowded_scene(u32(seed), true)
    misfits = weave_what_fits(effects, base, sheet).misfits
    List.filled_by(max(misfits.size - 1, 0), i => misfits[i + 1].index - misfits[i].index)
  })

  // Between misfits that are more than eight apart, the batches have grown three times.
  expect gaps.count(some_gaps => some_gaps.has(1) and some_gaps.any(gap => gap > 8)) >= 10
}

test "misfits are found wherever they fall among ten effects" {
  clashing = Hold { setting: :color(0, 1), area: Area { top: 9 } }
  for pattern in 0..1 << 10 {
    is_stray = List.filled_by(10, i => ((pattern >> i) & 1) == 1)
    effects = List.filled_by(10, i => {
      own = Hold { setting: :color(0, u32(2 + i)), area: Area { top: 10 + i, bottom: 11 + i } }
      Effect { name: "{i}", holds: if is_stray[i] { [own, clashing] } else { [own] } }
    })

    woven = weave_what_fits(effects, Registers {}, none)
    expect List.filled_by(10, i => woven.misfits.any(misfit => misfit.index == i)) == is_stray
    expect woven.misfits.size == is_stray.count(stray => stray)
  }
}
