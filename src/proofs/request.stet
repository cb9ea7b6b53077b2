// Why a request has the values that the promise speaks of, and why a part of one can stand for the
// whole on its lines.

part of request

proof fn new_layers_go_on_top(
  bottom: Track,
  middle: Track,
  top: Track,
  first: [Layer],
  second: [Layer],
  base: Setting,
) {
  require middle.is_layered(bottom, first, base)
  claim top.is_layered(middle, second, base) == top.is_layered(bottom, first + second, base)

  prove every pixel: Pixel {
    after_layers(second, middle.setting_at(base, pixel), pixel)
      == after_layers(first + second, bottom.setting_at(base, pixel), pixel)
  } by {
    effect.layers_apply_in_turn(first, second, bottom.setting_at(base, pixel), pixel)
  }
}

pub proof fn tracks_are_as_promised(asked: Request, base: Registers) {
  require asked.is_sound(base)
  claim every pixel: Pixel {
    every register: Register {
      promise.requested(asked.effects, base, pixel).get(register)
        == asked.tracks[register].setting_at(base.get(register), pixel)
    }
  }
}

pub proof fn track_has_holds(
  asked: Track,
  effects: [Effect],
  base: Registers,
  pixel: Pixel,
  register: Register,
) {
  require track.are_asked(asked.spans, effects, register)
  claim promise.beneath_layers(effects, base, pixel).get(register)
    == asked.setting_at(base.get(register), pixel)
}

pub proof fn same_request(first: [Effect], second: [Effect], base: Registers, pixel: Pixel) {
  spec one = promise.requested(first, base, pixel)
  spec other = promise.requested(second, base, pixel)

  require ask_the_same(first, second, pixel), promise.all_agree(second, base)

  claim one == other

  prove every register: Register { one.get(register) == other.get(register) }
}

pub proof fn both_still_ask_the_same(
  first: [Effect],
  after_first: [Effect],
  second: [Effect],
  after_second: [Effect],
  pixel: Pixel,
) {
  require ask_the_same(first, second, pixel)
  require do_the_same(layers_of(after_first), layers_of(after_second), pixel)
  require every setting: Setting {
    effect.asks(first, setting, pixel)
      or effect.asks(after_first, setting, pixel) == effect.asks(after_second, setting, pixel)
  }

  claim ask_the_same(first + after_first, second + after_second, pixel)

  prove every beneath: Setting {
    after_layers(layers_of(first + after_first), beneath, pixel)
      == after_layers(layers_of(second + after_second), beneath, pixel)
  } by {
    effect.layers_apply_in_turn(layers_of(first), layers_of(after_first), beneath, pixel)
    effect.layers_apply_in_turn(layers_of(second), layers_of(after_second), beneath, pixel)
  }
}

pub proof fn cut_layers_stay_on_their_rows(
  layers: [Layer],
  rows: Rows,
  beneath: Setting,
  pixel: Pixel,
) {
  claim after_layers(layers.filter_map(layer => layer.on(rows)), beneath, pixel)
    == if rows.has(pixel) { after_layers(layers, beneath, pixel) } else { beneath }

  if layers.size > 0 {
    cut_layers_stay_on_their_rows(layers[..layers.size - 1], rows, beneath, pixel)
  }
}

proof fn cut_effects_have_cut_layers(effects: [Effect], rows: Rows) {
  claim layers_of(effects_on(rows, effects))
    == layers_of(effects).filter_map(layer => layer.on(rows))

  if effects.size > 0 {
    cut_effects_have_cut_layers(effects[..effects.size - 1], rows)
  }
}

proof fn cut_effects_ask_on_their_rows(
  effects: [Effect],
  rows: Rows,
  setting: Setting,
  pixel: Pixel,
) {
  claim effect.asks(effects_on(rows, effects), setting, pixel)
    == (rows.has(pixel) and effect.asks(effects, setting, pixel))
}

pub proof fn part_stands_for_whole(part: Request, whole: Request, rows: Rows, base: Registers) {
  require whole.is_sound(base), part.is_part_of(whole, rows)
  claim part.is_sound(base) and part.stands_for(whole.effects, rows)

  cut_effects_have_cut_layers(whole.effects, rows)
  prove every pixel: Pixel {
    every setting: Setting {
      effect.asks(part.effects, setting, pixel)
          == (rows.has(pixel) and effect.asks(whole.effects, setting, pixel))
        and after_layers(part.layers, setting, pixel)
          == if rows.has(pixel) { after_layers(whole.layers, setting, pixel) } else { setting }
    }
  } by {
    cut_effects_ask_on_their_rows(whole.effects, rows, setting, pixel)
    cut_layers_stay_on_their_rows(whole.layers, rows, setting, pixel)
  }

  prove every register: Register {
    part.tracks[register].is_layered(part.held[register], part.layers, base.get(register))
  } by {
    track.part_has_same_settings(
      part.held[register],
      whole.held[register],
      rows,
      base.get(register),
    )
  }
}
