// What stops some effects from fitting, which later effects might clear it, and how it's reported.

part of weaver

// Finds the first of some further effects that might clear an overloaded stretch. It stays unless
// something new is asked of the pixels that are drawn during it.
fn find_help(asked: Request, stretch: Stretch, effects: [Effect]) -> Size? {
  claim if result is some(found) { found < effects.size }
  claim is_untouched_by(asked, stretch, effects[..result else effects.size])

  (start, end) = (bus.first_to_see(stretch.start), bus.first_to_see(stretch.deadline + 1))
  effects.find_where(effect => {
    effect.holds.any(hold => not asked.held[hold.setting.register()].includes(hold, start, end))
      or effect.layers.any(layer => layer.reaches(start, end))
  })
}

spec fn is_untouched_by(asked: Request, stretch: Stretch, effects: [Effect]) -> Bool {
  every pixel: bus.Pixel {
    if stretch.draws(pixel) {
      (every each in effects {
        every layer in each.layers { not layer.is_over(pixel) }
      })
        and every setting: Setting {
          if effect.asks(effects, setting, pixel) {
            track.covers(asked.held[setting.register()].spans, setting, pixel)
          }
        }
    }
  }
}

fn explain(obstacle: Obstacle, effects: [Effect], index: Size, kept: [Size]) -> Misfit {
  require index < effects.size
  claim result.index == index and result.name == effects[index].name
  claim 0 <= result.line < bus.height

  name = effects[index].name
  match obstacle {
    :clash(Clash { register, pixel }) => {
      rival = kept.first_where(other => effects[other].asks_for(register, pixel)) else index
      Misfit { index, name, line: pixel / bus.width, reason: :clash(effects[rival].name) }
    }
    :stuck(stuck) => {
      stretch = stuck.stretch

      // Every line of the picture has turns before its first pixel, so the last turn that would
      // have been in time is on the same line as the pixel that needed the write.
      line = bus.position_of(stretch.deadline - 1).line
      Misfit {
        index,
        name,
        line,
        reason: if stretch.start == stretch.deadline { :between_slots } else { :bus_full },
      }
    }
  }
}
