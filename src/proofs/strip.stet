// Why effects that are stuck in a strip can't fit on the whole screen.

part of weaver

// The two sets of effects have the same holds at this pixel, and their layers do the same there.
spec fn ask_the_same(first: [Effect], second: [Effect], pixel: bus.Pixel) -> Bool {
  (every setting: Setting {
    effect.asks(first, setting, pixel) == effect.asks(second, setting, pixel)
  }) and do_the_same(layers_of(first), layers_of(second), pixel)
}

spec fn do_the_same(first: [Layer], second: [Layer], pixel: bus.Pixel) -> Bool {
  every beneath: Setting {
    after_layers(first, beneath, pixel) == after_layers(second, beneath, pixel)
  }
}

proof fn same_request(first: [Effect], second: [Effect], base: Registers, pixel: bus.Pixel) {
  spec one = promise.requested(first, base, pixel)
  spec other = promise.requested(second, base, pixel)

  require ask_the_same(first, second, pixel), promise.all_agree(second, base)

  claim one == other

  prove every register: Register { one.get(register) == other.get(register) }
}

proof fn both_still_ask_the_same(
  first: [Effect],
  after_first: [Effect],
  second: [Effect],
  after_second: [Effect],
  pixel: bus.Pixel,
) {
  require ask_the_same(first, second, pixel)
  require do_the_same(layers_of(after_first), layers_of(after_second), pixel)
  require every setting: Setting {
    effect.asks(first, setting, pixel)
      or effect.asks(after_first, setting, pixel) == effect.asks(after_second, setting, pixel)
  }

  claim ask_the_same(first + after_first, second + after_second, pixel)

  prove every beneath: Setting {
    after_layers(layers_of(first + after_first), beneath, pixel)
      == after_layers(layers_of(second + after_second), beneath, pixel)
  } by {
    effect.layers_apply_in_turn(layers_of(first), layers_of(after_first), beneath, pixel)
    effect.layers_apply_in_turn(layers_of(second), layers_of(after_second), beneath, pixel)
  }
}

// The plan is stuck, and asks of the stretch what `whole` would with `count` of the others. Longer
// runs are then stuck too, until one has help.
proof fn runs_without_help_stay_stuck(
  plan: Plan,
  stretch: Stretch,
  whole: Plan,
  others: [Effect],
  count: Size,
  base: Registers,
  sheet: read Sheet?,
) {
  spec first = whole.effects

  require count <= others.size, no_run_fits(first, others[..max(count - 1, 0)], base, sheet)
  require plan.is_stuck(stretch, base, sheet)
  require every pixel: bus.Pixel {
    if stretch.draws(pixel) { ask_the_same(plan.effects, first + others[..count], pixel) }
  }

  claim every skipped in 0..=others.size - count {
    if plan.is_untouched_by(stretch, others[count..][..skipped]) {
      no_run_fits(first, others[..count + skipped], base, sheet)
    }
  }

  prove every skipped in 0..=others.size - count {
    every end in count..=count + skipped {
      if plan.is_untouched_by(stretch, others[count..][..skipped]) {
        not promise.can_fit(first + others[..end], base, sheet)
      }
    }
  } by {
    untouched_stretch_stays_stuck(
      plan,
      stretch,
      first + others[..count],
      others[count..][..skipped],
      end - count,
      base,
      sheet,
    )
  }
}

// Further effects that don't touch an overloaded stretch leave it in the way.
proof fn untouched_stretch_stays_stuck(
  plan: Plan,
  stretch: Stretch,
  effects: [Effect],
  more: [Effect],
  count: Size,
  base: Registers,
  sheet: read Sheet?,
) {
  spec all = effects + more[..count]

  require count <= more.size,
    plan.is_stuck(stretch, base, sheet),
    plan.is_untouched_by(stretch, more)
  require every pixel: bus.Pixel {
    if stretch.draws(pixel) { ask_the_same(plan.effects, effects, pixel) }
  }

  claim not promise.can_fit(all, base, sheet)

  if promise.all_agree(all, base) {
    prove every pixel: bus.Pixel {
      if stretch.draws(pixel) {
        promise.requested(plan.effects, base, pixel) == promise.requested(all, base, pixel)
      }
    } by {
      prove every beneath: Setting {
        after_layers(layers_of(more[..count]), beneath, pixel) == beneath
      } by {
        effect.layers_stay_in_place(layers_of(more[..count]), beneath, pixel)
      }

      both_still_ask_the_same(plan.effects, [], effects, more[..count], pixel)
      same_request(plan.effects, all, base, pixel)
    }
  }
}

proof fn cut_layers_stay_on_their_rows(
  layers: [Layer],
  rows: Rows,
  beneath: Setting,
  pixel: bus.Pixel,
) {
  claim after_layers(layers.filter_map(layer => layer.on(rows)), beneath, pixel)
    == if rows.has(pixel) { after_layers(layers, beneath, pixel) } else { beneath }

  if layers.size > 0 {
    cut_layers_stay_on_their_rows(layers[..layers.size - 1], rows, beneath, pixel)
  }
}

proof fn cut_effects_have_cut_layers(effects: [Effect], rows: Rows) {
  claim layers_of(effects_on(rows, effects))
    == layers_of(effects).filter_map(layer => layer.on(rows))

  if effects.size > 0 {
    cut_effects_have_cut_layers(effects[..effects.size - 1], rows)
  }
}

proof fn cut_effects_ask_on_their_rows(
  effects: [Effect],
  rows: Rows,
  setting: Setting,
  pixel: bus.Pixel,
) {
  claim effect.asks(effects_on(rows, effects), setting, pixel)
    == (rows.has(pixel) and effect.asks(effects, setting, pixel))
}

proof fn part_stands_for_whole(strip: Strip, whole: Plan, base: Registers, sheet: read Sheet?) {
  require whole.is_sound(base, sheet), strip.is_part_of(whole)
  claim strip.is_sound(base, sheet)

  Strip { rows, plan, .. } = strip
  cut_effects_have_cut_layers(whole.effects, rows)
  prove every pixel: bus.Pixel {
    every setting: Setting {
      effect.asks(plan.effects, setting, pixel)
          == (rows.has(pixel) and effect.asks(whole.effects, setting, pixel))
        and after_layers(plan.layers, setting, pixel)
          == if rows.has(pixel) { after_layers(whole.layers, setting, pixel) } else { setting }
    }
  } by {
    cut_effects_ask_on_their_rows(whole.effects, rows, setting, pixel)
    cut_layers_stay_on_their_rows(whole.layers, rows, setting, pixel)
  }

  prove every register: Register {
    plan.tracks[register].is_layered(plan.held[register], plan.layers, base.get(register))
  } by {
    track.part_has_same_settings(
      plan.held[register],
      whole.held[register],
      rows,
      base.get(register),
    )
    track.part_has_same_settings(
      plan.tracks[register],
      whole.tracks[register],
      rows,
      base.get(register),
    )
  }
}

proof fn joined_jobs_are_flat(jobs: [Frozen<List<Job>>]) {
  claim joined(jobs) == jobs.flat_map(some_jobs => some_jobs.value)
}
