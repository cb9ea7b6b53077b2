// What stops some effects from fitting, which later effects might clear it, and how it's reported.

part of weaver

// Why some effects don't fit. `missed` also has their plan, with no bookings, so that a try with
// further effects can carry on from there.
type Obstacle = clash(Register, bus.Pixel) | missed(Missed, Plan)

spec fn Obstacle.has_line_to_report(self) -> Bool {
  if self is :missed(missed, _) { missed.deadline >= bus.turns_seen_by(0) } else { true }
}

// The effects clash, or no list could get even the pixels at the overloaded stretch right.
spec fn Obstacle.stops(self, effects: [Effect], base: Registers, sheet: read Sheet?) -> Bool {
  match self {
    :clash(_, _) => have_clash(effects)
    :missed(missed, plan) => plan.effects == effects and plan.is_stuck(missed, base, sheet)
  }
}

spec fn Plan.is_stuck(self, missed: Missed, base: Registers, sheet: read Sheet?) -> Bool {
  @is_sound(base, sheet)
    and every list: List<Instruction> { not delivers_across(missed, list, @effects, base, sheet) }
}

spec fn Plan.is_overloaded(self, missed: Missed) -> Bool {
  @dependence is not none and schedule.overload(joined(@jobs), missed.start, missed.deadline)
}

// The first effects don't fit alone, nor with any run of the others that's shorter than `limit`.
spec fn none_fits(
  first: [Effect],
  others: [Effect],
  limit: Int,
  base: Registers,
  sheet: read Sheet?,
) -> Bool {
  every count in 0..=others.size {
    if count < limit { not promise.can_fit(first + others[..count], base, sheet) }
  }
}

spec fn have_clash(effects: [Effect]) -> Bool {
  any pixel: bus.Pixel {
    any first: Setting {
      any second: Setting {
        first != second
          and first.register() == second.register()
          and effect.asks(effects, first, pixel)
          and effect.asks(effects, second, pixel)
      }
    }
  }
}

spec fn delivers_across(
  missed: Missed,
  list: [Instruction],
  effects: [Effect],
  base: Registers,
  sheet: read Sheet?,
) -> Bool {
  every pixel: bus.Pixel {
    if missed.start <= bus.turns_seen_by(pixel) <= missed.deadline {
      promise.delivers_at(pixel, list, promise.requested(effects, base, pixel), sheet)
    }
  }
}

// Finds the first of some further effects that might clear an overload. It stays unless something
// new is asked of the pixels that are drawn during it.
fn Plan.find_help(self, missed: Missed, effects: [Effect]) -> Size? {
  claim if result is some(found) { found < effects.size }
  claim @is_untouched_by(missed, effects[..result else effects.size])

  (start, end) = (bus.first_to_see(missed.start), bus.first_to_see(missed.deadline + 1))
  effects.find_where(effect => {
    effect.holds.any(hold => not @held[hold.setting.register()].includes(hold, start, end))
      or effect.layers.any(layer => layer.reaches(start, end))
  })
}

spec fn Plan.is_untouched_by(self, missed: Missed, effects: [Effect]) -> Bool {
  every pixel: bus.Pixel {
    if missed.start <= bus.turns_seen_by(pixel) <= missed.deadline {
      (every each in effects {
        every layer in each.layers { not layer.is_over(pixel) }
      })
        and every setting: Setting {
          if effect.asks(effects, setting, pixel) {
            track.covers(@held[setting.register()].spans, setting, pixel)
          }
        }
    }
  }
}

fn Obstacle.explain(self, effects: [Effect], index: Size, kept: [Size]) -> Misfit {
  require index < effects.size
  proved require @has_line_to_report()
  claim result.index == index and result.name == effects[index].name
  claim 0 <= result.line < bus.height

  name = effects[index].name
  match self {
    :clash(register, pixel) => {
      rival = kept.first_where(other => effects[other].asks_for(register, pixel)) else index
      Misfit { index, name, line: pixel / bus.width, reason: :clash(effects[rival].name) }
    }
    :missed(missed, _) => {
      // Every line of the picture has turns before its first pixel, so the last turn that would
      // have been in time is on the same line as the pixel that needed the write.
      line = bus.position_of(missed.deadline - 1).line
      Misfit {
        index,
        name,
        line,
        reason: if missed.start == missed.deadline { :between_slots } else { :bus_full },
      }
    }
  }
}
