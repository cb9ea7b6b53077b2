// What stops some effects from fitting, which later effects might clear it, and how it's reported.

part of weaver

// Why some effects don't fit. `stuck` also has their plan, with no bookings, so that a try with
// further effects can carry on from there.
type Obstacle = clash(Clash) | stuck(Stretch, Plan)

spec fn Obstacle.has_line_to_report(self) -> Bool {
  if self is :stuck(stretch, _) { stretch.deadline >= bus.turns_seen_by(0) } else { true }
}

// The effects clash, or no list could get even the pixels at the overloaded stretch right.
spec fn Obstacle.stops(self, effects: [Effect], base: Registers, sheet: read Sheet?) -> Bool {
  match self {
    :clash(_) => have_clash(effects)
    :stuck(stretch, plan) => plan.asked.effects == effects and plan.is_stuck(stretch, base, sheet)
  }
}

spec fn Plan.is_stuck(self, stretch: Stretch, base: Registers, sheet: read Sheet?) -> Bool {
  @is_sound(base, sheet) and every list: List<Instruction> {
    not delivers_across(stretch, list, @asked.effects, base, sheet)
  }
}

spec fn Plan.is_overloaded(self, stretch: Stretch) -> Bool {
  @dependence is not none and schedule.are_too_many(joined(@jobs), stretch.start, stretch.deadline)
}

spec fn delivers_across(
  stretch: Stretch,
  list: [Instruction],
  effects: [Effect],
  base: Registers,
  sheet: read Sheet?,
) -> Bool {
  every pixel: bus.Pixel {
    if stretch.draws(pixel) {
      promise.delivers_at(pixel, list, promise.requested(effects, base, pixel), sheet)
    }
  }
}

// Finds the first of some further effects that might clear an overloaded stretch. It stays unless
// something new is asked of the pixels that are drawn during it.
fn Plan.find_help(self, stretch: Stretch, effects: [Effect]) -> Size? {
  claim if result is some(found) { found < effects.size }
  claim @is_untouched_by(stretch, effects[..result else effects.size])

  (start, end) = (bus.first_to_see(stretch.start), bus.first_to_see(stretch.deadline + 1))
  effects.find_where(effect => {
    effect.holds.any(hold => not @asked.held[hold.setting.register()].includes(hold, start, end))
      or effect.layers.any(layer => layer.reaches(start, end))
  })
}

spec fn Plan.is_untouched_by(self, stretch: Stretch, effects: [Effect]) -> Bool {
  every pixel: bus.Pixel {
    if stretch.draws(pixel) {
      (every each in effects {
        every layer in each.layers { not layer.is_over(pixel) }
      })
        and every setting: Setting {
          if effect.asks(effects, setting, pixel) {
            track.covers(@asked.held[setting.register()].spans, setting, pixel)
          }
        }
    }
  }
}

fn Obstacle.explain(self, effects: [Effect], index: Size, kept: [Size]) -> Misfit {
  require index < effects.size
  proved require @has_line_to_report()
  claim result.index == index and result.name == effects[index].name
  claim 0 <= result.line < bus.height

  name = effects[index].name
  match self {
    :clash(Clash { register, pixel }) => {
      rival = kept.first_where(other => effects[other].asks_for(register, pixel)) else index
      Misfit { index, name, line: pixel / bus.width, reason: :clash(effects[rival].name) }
    }
    :stuck(stretch, _) => {
      // Every line of the picture has turns before its first pixel, so the last turn that would
      // have been in time is on the same line as the pixel that needed the write.
      line = bus.position_of(stretch.deadline - 1).line
      Misfit {
        index,
        name,
        line,
        reason: if stretch.start == stretch.deadline { :between_slots } else { :bus_full },
      }
    }
  }
}
