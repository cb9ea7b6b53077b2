// Which later effects might clear a stretch that is overloaded.

part of weaver

// Finds the first of some further effects that might clear an overloaded stretch. It stays unless
// something new is asked of the pixels that are drawn during it.
fn find_help(asked: Request, stretch: Stretch, effects: [Effect]) -> Size? {
  claim if result is some(found) { found < effects.size }
  claim is_untouched_by(asked, stretch, effects[..result else effects.size])

  (start, end) = (bus.first_to_see(stretch.start), bus.first_to_see(stretch.deadline + 1))
  effects.find_where(effect => {
    effect.holds.any(hold => not asked.held[hold.setting.register()].includes(hold, start, end))
      or effect.layers.any(layer => layer.reaches(start, end))
  })
}

spec fn is_untouched_by(asked: Request, stretch: Stretch, effects: [Effect]) -> Bool {
  every pixel: bus.Pixel {
    if stretch.draws(pixel) {
      (every each in effects {
        every layer in each.layers { not layer.is_over(pixel) }
      })
        and every setting: Setting {
          if effect.asks(effects, setting, pixel) {
            track.covers(asked.held[setting.register()].spans, setting, pixel)
          }
        }
    }
  }
}
