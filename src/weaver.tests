import random
import ./plain_console
import ./plain_weaver { Verdict }
import ./samples

fn verdict_of(misfit: Misfit) -> Verdict {
  match misfit.reason {
    :clash(rival) => :clash(misfit.line, rival)
    :between_slots => :between_slots(misfit.line)
    :bus_full => :bus_full(misfit.line)
  }
}

// Weaves a made-up scene, checks all that's promised of the result, and returns its misfits.
fn check_scene(seed: u32, is_sheet_known: Bool) -> List<Misfit> {
  var rng = random.new(seed)
  tiles = samples.tiled_sheet(edit rng)
  sheet: read Sheet? = if is_sheet_known { tiles } else { none }
  base = samples.any_registers(edit rng)
  effects = List.filled_by(rng.between(1, 6), i => samples.any_effect(edit rng, "effect {i}"))
  Woven { list, misfits } = weave_what_fits(effects, base, sheet)

  // An effect is left out only if the whole set can't fit, and it can't join those before it.
  if not misfits.is_empty() {
    expect plain_weaver.verdict(effects, base, sheet) is not :fits(_)
  }

  var kept = List<Effect>()
  for index, effect in effects {
    if misfits.first_where(each => each.index == index) is some(misfit) {
      expect misfit.name == effect.name
      expect verdict_of(misfit) == plain_weaver.verdict(kept + [effect], base, sheet)
    } else {
      kept.push(effect)
    }
  }

  expect kept.size + misfits.size == effects.size

  // Every move is needed, and is carried out.
  moves = list.count(instruction => instruction is :move(_))
  expect plain_weaver.verdict(kept, base, sheet) == :fits(moves)
  expect plain_console.writes(list).size == moves

  // Whatever the last frame left in the registers, each pixel finds what it needs there.
  wanted = plain_weaver.requested(kept, base)
  var registers = samples.any_registers(edit rng)
  plain_console.scan(list, edit registers, (x, y, held) => {
    plain_weaver.each_needed(wanted[y * 320 + x], sheet, x, y, setting => {
      expect held.get(setting.register()) == setting
    })
  })

  misfits
}

test "a list for one sheet does what's asked, and leaves out only what it must" (seed: u32) {
  _ = check_scene(seed, true)
}

test "so does a list for any sheet" (seed: u32) { _ = check_scene(seed, false) }

test "the made-up scenes reach every outcome" {
  set_time_limit(120s)
  outcomes = List.filled_by(20, seed => check_scene(u32(seed), true))
  expect outcomes.any(misfits => misfits.is_empty())
  reasons = outcomes.flat_map(misfits => misfits.map(misfit => misfit.reason))
  expect reasons.has(:bus_full) and reasons.has(:between_slots)
  expect reasons.any(reason => reason is :clash(_))
}
