// Why the runs that the search skips can't fit.

part of search

// The request is stuck, and asks of the stretch what `whole` would with `count` of the others.
// Longer runs are then stuck too, until one has help.
proof fn runs_without_help_stay_stuck(
  asked: Request,
  stretch: Stretch,
  whole: Request,
  others: [Effect],
  count: Size,
  base: Registers,
  sheet: read Sheet?,
) {
  spec first = whole.effects

  require count <= others.size, no_run_fits(first, others[..max(count - 1, 0)], base, sheet)
  require asked.is_sound(base), blocks(stretch, asked.effects, base, sheet)
  require every pixel: Pixel {
    if stretch.draws(pixel) { ask_the_same(asked.effects, first + others[..count], pixel) }
  }

  claim every skipped in 0..=others.size - count {
    if is_untouched_by(asked, stretch, others[count..][..skipped]) {
      no_run_fits(first, others[..count + skipped], base, sheet)
    }
  }

  prove every skipped in 0..=others.size - count {
    every end in count..=count + skipped {
      if is_untouched_by(asked, stretch, others[count..][..skipped]) {
        not promise.can_fit(first + others[..end], base, sheet)
      }
    }
  } by {
    untouched_stretch_stays_stuck(
      asked,
      stretch,
      first + others[..count],
      others[count..][..skipped],
      end - count,
      base,
      sheet,
    )
  }
}

// Further effects that don't touch an overloaded stretch leave it in the way.
proof fn untouched_stretch_stays_stuck(
  asked: Request,
  stretch: Stretch,
  effects: [Effect],
  more: [Effect],
  count: Size,
  base: Registers,
  sheet: read Sheet?,
) {
  spec all = effects + more[..count]

  require count <= more.size,
    asked.is_sound(base),
    blocks(stretch, asked.effects, base, sheet),
    is_untouched_by(asked, stretch, more)
  require every pixel: Pixel {
    if stretch.draws(pixel) { ask_the_same(asked.effects, effects, pixel) }
  }

  claim not promise.can_fit(all, base, sheet)

  if promise.all_agree(all, base) {
    prove every pixel: Pixel {
      if stretch.draws(pixel) {
        promise.requested(asked.effects, base, pixel) == promise.requested(all, base, pixel)
      }
    } by {
      prove every beneath: Setting {
        after_layers(layers_of(more[..count]), beneath, pixel) == beneath
      } by {
        effect.layers_stay_in_place(layers_of(more[..count]), beneath, pixel)
      }

      request.both_still_ask_the_same(asked.effects, [], effects, more[..count], pixel)
      request.same_request(asked.effects, all, base, pixel)
    }
  }
}
