// Why the list of a sound plan does what its effects ask.

part of weaver

proof fn later_misfit_changes_nothing(effects: [Effect], misfits: [Misfit], later: Misfit) {
  require later.index >= effects.size
  claim accepted(effects, misfits + [later]) == accepted(effects, misfits)
}

proof fn batch_is_accepted(effects: [Effect], misfits: [Misfit], start: Size) {
  require start <= effects.size, every misfit in misfits { misfit.index < start }
  claim accepted(effects, misfits) == accepted(effects[..start], misfits) + effects[start..]

  if start < effects.size {
    batch_is_accepted(effects[..effects.size - 1], misfits, start)
  }
}

proof fn track_has_request(plan: Plan, base: Registers, pixel: bus.Pixel, register: Register) {
  require track.are_asked(plan.tracks[register].spans, plan.effects, register)
  claim promise.requested(plan.effects, base, pixel).get(register)
    == plan.tracks[register].setting_at(base.get(register), pixel)
}

proof fn pixel_gets_request(
  plan: Plan,
  base: Registers,
  sheet: read Sheet?,
  start: Registers,
  pixel: bus.Pixel,
  register: Register,
) {
  spec wanted = promise.requested(plan.effects, base, pixel)

  require plan.is_sound(base, sheet), plan.dependence is not none
  require video.depends_on(pixel, register, wanted, sheet)

  claim processor.registers_at(plan.bookings.map(booking => booking.write()), start, pixel)
      .get(register)
    == wanted.get(register)

  prove every each: Register {
    wanted.get(each) == plan.tracks[each].setting_at(base.get(each), pixel)
  } by {
    track_has_request(plan, base, pixel, each)
  }

  if plan.dependence is some(dependence) {
    dependence.marks_are_exact(plan.tracks, base, sheet, wanted, pixel, register)
    schedule.secured_setting_shows(
      plan.bookings,
      plan.jobs[register],
      wanted.get(register),
      start,
      pixel,
    )
  }
}

proof fn sound_plan_delivers(plan: Plan, list: [Instruction], base: Registers, sheet: read Sheet?) {
  require plan.is_sound(base, sheet), plan.dependence is not none
  require processor.writes_of(list) == plan.bookings.map(booking => booking.write())
  claim promise.delivers(list, plan.effects, base, sheet)
  claim promise.all_agree(plan.effects, base)

  prove every pixel: bus.Pixel {
    every start: Registers {
      every register: Register {
        if video.depends_on(pixel, register, promise.requested(plan.effects, base, pixel), sheet) {
          processor.registers_at(processor.writes_of(list), start, pixel).get(register)
            == promise.requested(plan.effects, base, pixel).get(register)
        }
      }
    }
  } by {
    pixel_gets_request(plan, base, sheet, start, pixel, register)
  }

  prove every pixel: bus.Pixel {
    every setting: Setting {
      if effect.asks(plan.effects, setting, pixel) {
        promise.requested(plan.effects, base, pixel).get(setting.register()) == setting
      }
    }
  } by {
    track_has_request(plan, base, pixel, setting.register())
  }
}
