// What a set of effects asks of each register, whether or not the bus has time for it.

part proofs/request

import ./bus { Pixel, Rows }
import ./effect { Effect, Layer, after_layers, layers_of }
import ./promise
import ./track { Track }
import ./video { Register, Registers, Setting }

// The tracks go by register. A request that's extended shares those that stay the same.
pub type Request {
  pub readonly held: List<Frozen<Track>>,    // What the holds ask for.
  layers: List<Layer>,                       // Those of every register, in order.
  pub readonly tracks: List<Frozen<Track>>,  // The final values, which are all that need writes.
  pub readonly effects: ProofOnly<List<Effect>>,
}
  claim track.are_by_register(@held) and track.are_by_register(@tracks)

// The tracks have just what the effects ask, including those taken over from an earlier request.
pub spec fn Request.is_sound(self, base: Registers) -> Bool {
  (every register: Register { track.are_asked(@held[register].spans, @effects, register) })
    and @layers == layers_of(@effects)
    and are_layered(@tracks, @held, @layers, base)
}

spec fn are_layered(
  tracks: [Frozen<Track>],
  held: [Frozen<Track>],
  layers: [Layer],
  base: Registers,
) -> Bool {
  tracks.size == video.register_count
    and held.size == video.register_count
    and every register: Register {
      tracks[register].is_layered(held[register], layers, base.get(register))
    }
}

// Two holds ask for different values in this register at this pixel.
pub data Clash { register: Register, pixel: Pixel }

pub spec fn have_clash(effects: [Effect]) -> Bool {
  any pixel: Pixel {
    any first: Setting {
      any second: Setting {
        first != second
          and first.register() == second.register()
          and effect.asks(effects, first, pixel)
          and effect.asks(effects, second, pixel)
      }
    }
  }
}

// The request of no effects.
pub fn Request.empty() -> Request {
  claim result.effects.is_empty() and every base: Registers { result.is_sound(base) }

  tracks = List.filled(video.register_count, Frozen.of(Track()))
  Request { held: tracks, layers: [], tracks, effects: proof_only([]) }
}

// Adds some effects, and also says for each register whether they touch its track.
internal fn Request.extended(self, effects: [Effect], base: Registers) -> (Request, List<Bool>)
    fails Clash {
  proved require @is_sound(base)
  claim if succeeds {
    result.0.effects == @effects + effects and result.0.is_sound(base)
  }

  claim if succeeds {
    result.1.size == video.register_count and every register: Register {
      result.1[register] or identical(result.0.tracks[register], @tracks[register])
    }
  }

  claim if fails { have_clash(@effects + effects) }

  added = track.spans_by_register(effects)
  new_layers = effects.flat_map(effect => effect.layers)
  has_new_holds = added.map(spans => not spans.is_empty())
  is_touched = List.filled_by(video.register_count, register => {
    has_new_holds[register] or any_changes(new_layers, register)
  })

  held = merge_tracks(@held, added)
  prove every register: Register {
    track.are_asked(held[register].spans, @effects + effects, register)
  }

  var layers = copy @layers
  layers.extend(new_layers)
  prove layers == layers_of(@effects + effects)
  tracks = List.filled_by(video.register_count, register => {
    // A new hold goes beneath the old layers, so they all apply again.
    if has_new_holds[register] { return lay_over(held[register], layers, base.get(register)) }
    @with_layers_on_top(register, new_layers, base)
  })

  (Request { held, layers, tracks, effects: proof_only(@effects + effects) }, is_touched)
}

// Whether extending the request would fail. This is quicker, since it applies no layers.
pub fn Request.clashes_with(self, effects: [Effect]) -> Bool {
  _ = merge_tracks(@held, track.spans_by_register(effects)) catch _ { return true }
  false
}

fn Request.with_layers_on_top(
  self,
  register: Register,
  layers: [Layer],
  base: Registers,
) -> Frozen<Track> {
  proved require are_layered(@tracks, @held, @layers, base)
  claim result.is_for(register)
    and result.is_layered(@held[register], @layers + layers, base.get(register))
  claim any_changes(layers, register) or identical(result, @tracks[register])

  top = lay_over(@tracks[register], layers, base.get(register))
  proof new_layers_go_on_top(
    @held[register],
    @tracks[register],
    top,
    @layers,
    layers,
    base.get(register),
  )
  top
}

// A register that has no layers shares the track beneath.
fn lay_over(beneath: Frozen<Track>, layers: [Layer], base: Setting) -> Frozen<Track> {
  proved require beneath.is_for(base.register())
  claim result.is_for(base.register()) and result.is_layered(beneath, layers, base)
  claim any_changes(layers, base.register()) or identical(result, beneath)

  if any_changes(layers, base.register()) { return Frozen.of(beneath.under(layers, base)) }
  beneath
}

fn any_changes(layers: [Layer], register: Register) -> Bool {
  layers.any(layer => layer.change.register() == register)
}

// Fails with the clash that the beam would meet first.
fn merge_tracks(tracks: [Frozen<Track>], take added: List<List<track.Span>>) -> List<Frozen<Track>>
    fails Clash {
  proved require tracks.size == video.register_count and added.size == video.register_count
  claim if succeeds {
    result.size == video.register_count and every register: Register {
      is_merge(result[register], tracks[register], added[register])
    }
  }

  claim if fails {
    any register: Register {
      any pixel: Pixel {
        track.disagree(tracks[register].spans + added[register], pixel)
      }
    }
  }

  var merged = copy tracks, clashes = List<(Register, Pixel)>()
  for register, spans in take added {
    invariant if clashes.is_empty() {
      every done in 0..register { is_merge(merged[done], tracks[done], (old added)[done]) }
    }

    if spans.is_empty() { continue }
    merged[register] = Frozen.of(tracks[register].merged(spans)) catch clash {
      clashes.push((register, clash.pixel))
      continue
    }
  }

  if clashes.min_by(((_, pixel)) => pixel) is some((register, pixel)) {
    fail Clash { register, pixel }
  }

  merged
}

spec fn is_merge(merged: Track, before: Track, added: [track.Span]) -> Bool {
  track.is_union(merged.spans, before.spans, added)
    and (added.size > 0 or identical(merged, before))
}

// Returns what's asked of some lines, and nothing more.
pub fn Request.on(self, rows: Rows) -> Request {
  claim result.is_part_of(self, rows)

  Request {
    held: @held.map(whole => Frozen.of(whole.on(rows))),
    layers: @layers.filter_map(layer => layer.on(rows)),
    tracks: @tracks.map(whole => Frozen.of(whole.on(rows))),
    effects: proof_only(effects_on(rows, @effects)),
  }
}

pub spec fn Request.is_part_of(self, whole: Request, rows: Rows) -> Bool {
  @effects == effects_on(rows, whole.effects)
    and @layers == whole.layers.filter_map(layer => layer.on(rows))
    and every register: Register {
      @held[register].is_part_of(whole.held[register], rows)
        and @tracks[register].is_part_of(whole.tracks[register], rows)
    }
}

spec fn effects_on(rows: Rows, effects: [Effect]) -> [Effect] {
  effects.map(each => Effect {
    name: "",
    holds: each.holds.filter_map(hold => hold.on(rows)),
    layers: each.layers.filter_map(layer => layer.on(rows)),
  })
}

// The request stands for these effects on some lines, whatever it asks of the others.
pub spec fn Request.stands_for(self, effects: [Effect], rows: Rows) -> Bool {
  every pixel: Pixel {
    if rows.has(pixel) { ask_the_same(@effects, effects, pixel) }
  }
}

// The two sets of effects have the same holds at this pixel, and their layers do the same there.
pub spec fn ask_the_same(first: [Effect], second: [Effect], pixel: Pixel) -> Bool {
  (every setting: Setting {
    effect.asks(first, setting, pixel) == effect.asks(second, setting, pixel)
  }) and do_the_same(layers_of(first), layers_of(second), pixel)
}

pub spec fn do_the_same(first: [Layer], second: [Layer], pixel: Pixel) -> Bool {
  every beneath: Setting {
    after_layers(first, beneath, pixel) == after_layers(second, beneath, pixel)
  }
}
