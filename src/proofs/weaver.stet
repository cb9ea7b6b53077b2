// Why the list of a sound plan does what its effects ask, and why no list could show effects that
// a plan refuses.

part of weaver

proof fn later_misfit_changes_nothing(effects: [Effect], misfits: [Misfit], later: Misfit) {
  require later.index >= effects.size
  claim accepted(effects, misfits + [later]) == accepted(effects, misfits)
}

proof fn batch_is_accepted(effects: [Effect], misfits: [Misfit], start: Size) {
  require start <= effects.size, every misfit in misfits { misfit.index < start }
  claim accepted(effects, misfits) == accepted(effects[..start], misfits) + effects[start..]

  if start < effects.size {
    batch_is_accepted(effects[..effects.size - 1], misfits, start)
  }
}

// The first misfit would have fitted with the rest of those effects.
pub proof fn first_effects_are_kept(
  count: Size,
  effects: [Effect],
  misfits: [Misfit],
  base: Registers,
  sheet: read Sheet?,
) {
  require count <= effects.size, promise.can_fit(effects[..count], base, sheet)
  require are_named(misfits, effects)
  require every misfit in misfits { had_to_go(misfit.index, effects, misfits, base, sheet) }
  claim every misfit in misfits { misfit.index >= count }

  if misfits.first() is some(first) and first.index < count {
    none_is_missing(effects[..first.index], misfits)
  }
}

proof fn none_is_missing(effects: [Effect], misfits: [Misfit]) {
  require every misfit in misfits { misfit.index >= effects.size }
  claim accepted(effects, misfits) == effects
}

proof fn pixel_gets_request(
  plan: Plan,
  base: Registers,
  sheet: read Sheet?,
  start: Registers,
  pixel: bus.Pixel,
  register: Register,
) {
  spec wanted = promise.requested(plan.asked.effects, base, pixel)

  require plan.is_sound(base, sheet), plan.is_booked()
  require video.depends_on(pixel, register, wanted, sheet)

  claim processor.registers_at(plan.bookings.map(booking => booking.write()), start, pixel)
      .get(register)
    == wanted.get(register)

  request.tracks_are_as_promised(plan.asked, base)

  if plan.dependence is some(dependence) {
    dependence.marks_are_exact(plan.asked.tracks, base, sheet, wanted, pixel, register)
    schedule.secured_setting_shows(
      plan.bookings,
      plan.jobs[register],
      wanted.get(register),
      start,
      pixel,
    )
  }
}

proof fn sound_plan_delivers(plan: Plan, list: [Instruction], base: Registers, sheet: read Sheet?) {
  require plan.is_sound(base, sheet), plan.is_booked()
  require processor.writes_of(list) == plan.bookings.map(booking => booking.write())
  claim promise.delivers(list, plan.asked.effects, base, sheet)
  claim promise.all_agree(plan.asked.effects, base)

  prove every pixel: bus.Pixel {
    every start: Registers {
      every register: Register {
        if video.depends_on(
          pixel,
          register,
          promise.requested(plan.asked.effects, base, pixel),
          sheet,
        ) {
          processor.registers_at(processor.writes_of(list), start, pixel).get(register)
            == promise.requested(plan.asked.effects, base, pixel).get(register)
        }
      }
    }
  } by {
    pixel_gets_request(plan, base, sheet, start, pixel, register)
  }

  prove every pixel: bus.Pixel {
    every setting: Setting {
      if effect.asks(plan.asked.effects, setting, pixel) {
        promise.beneath_layers(plan.asked.effects, base, pixel).get(setting.register()) == setting
      }
    }
  } by {
    request.track_has_holds(
      plan.asked.held[setting.register()],
      plan.asked.effects,
      base,
      pixel,
      setting.register(),
    )
  }
}

// The pixel depends on the register, and is drawn during the stretch.
spec fn matters(pixel: bus.Pixel, stretch: Stretch, dependence: Dependence, base: Setting) -> Bool {
  dependence.is_marked(base, pixel) and stretch.draws(pixel)
}

// Whatever the last frame left, the list gives the register its value at each pixel that matters.
spec fn follows(
  list: [Instruction],
  stretch: Stretch,
  dependence: Dependence,
  asked: Track,
  base: Setting,
) -> Bool {
  every pixel: bus.Pixel {
    every start: Registers {
      if matters(pixel, stretch, dependence, base) {
        processor.registers_at(processor.writes_of(list), start, pixel).get(base.register())
          == asked.setting_at(base, pixel)
      }
    }
  }
}

proof fn any_right_list_does_the_jobs(
  stretch: Stretch,
  list: [Instruction],
  plan: Plan,
  base: Registers,
  sheet: read Sheet?,
) {
  require plan.is_sound(base, sheet), plan.dependence is not none
  require delivers_across(stretch, list, plan.asked.effects, base, sheet)
  claim are_all_done_by(plan.jobs, list, stretch)

  (effects, tracks, jobs) = (plan.asked.effects, plan.asked.tracks, plan.jobs)
  dependence = plan.dependence else return
  request.tracks_are_as_promised(plan.asked, base)

  prove every pixel: bus.Pixel {
    every register: Register {
      dependence.is_marked(base.get(register), pixel)
        == video.depends_on(pixel, register, promise.requested(effects, base, pixel), sheet)
    }
  } by {
    dependence.marks_are_exact(
      tracks,
      base,
      sheet,
      promise.requested(effects, base, pixel),
      pixel,
      register,
    )
  }

  prove every register: Register {
    schedule.are_done_by(
      jobs[register],
      register,
      processor.writes_of(list),
      stretch.start,
      stretch.deadline,
    )
  } by {
    needed_jobs_are_done(
      list,
      stretch,
      dependence,
      tracks[register],
      base.get(register),
      jobs[register],
    )
  }
}

proof fn needed_jobs_are_done(
  list: [Instruction],
  stretch: Stretch,
  dependence: Dependence,
  asked: Track,
  base: Setting,
  jobs: [Job],
) {
  spec register = base.register()

  require follows(list, stretch, dependence, asked, base), dependence.are_needed(jobs, asked, base)

  claim schedule.are_done_by(
    jobs,
    register,
    processor.writes_of(list),
    stretch.start,
    stretch.deadline,
  )

  // The last frame could have left either of these.
  zeros = Registers {}
  ones = Registers { colors: [1; video.ink_count], scroll_x: [1, 1], scroll_y: [1, 1], view: 1 }

  // They differ in every register, so one of them is wrong for any pixel.
  prove zeros.get(register) != ones.get(register)
  prove every pixel: bus.Pixel {
    if matters(pixel, stretch, dependence, base) {
      processor.count_writes(processor.writes_of(list), register, 0, bus.turns_seen_by(pixel)) > 0
    }
  } by {
    processor.first_value_needs_write(list, zeros, register, pixel)
    processor.first_value_needs_write(list, ones, register, pixel)
  }

  prove every first: bus.Pixel {
    every second: bus.Pixel {
      if matters(first, stretch, dependence, base)
          and matters(second, stretch, dependence, base)
          and asked.setting_at(base, first) != asked.setting_at(base, second)
          and bus.turns_seen_by(first) <= bus.turns_seen_by(second) {
        processor.count_writes(
          processor.writes_of(list),
          register,
          bus.turns_seen_by(first),
          bus.turns_seen_by(second),
        ) > 0
      }
    }
  } by {
    processor.changes_need_writes(list, zeros, register, first, second)
  }
}

proof fn jobs_take_writes(jobs: [Frozen<List<Job>>], list: [Instruction], stretch: Stretch) {
  spec writes = processor.writes_of(list)

  require are_all_done_by(jobs, list, stretch)

  claim schedule.count_within(joined(jobs), stretch.start, stretch.deadline)
    <= processor.count_writes_below(writes, jobs.size, stretch.start, stretch.deadline)

  if jobs.size > 0 {
    last = jobs.size - 1
    jobs_take_writes(jobs[..last], list, stretch)
    schedule.each_job_takes_a_write(jobs[last], last, writes, stretch.start, stretch.deadline)
  }
}

proof fn too_many_jobs_stop_every_list(
  plan: Plan,
  stretch: Stretch,
  base: Registers,
  sheet: read Sheet?,
) {
  require plan.is_sound(base, sheet), plan.is_overloaded(stretch)
  claim plan.is_stuck(stretch, base, sheet)

  prove every list: List<Instruction> {
    if delivers_across(stretch, list, plan.asked.effects, base, sheet) {
      not schedule.are_too_many(joined(plan.jobs), stretch.start, stretch.deadline)
    }
  } by {
    any_right_list_does_the_jobs(stretch, list, plan, base, sheet)
    jobs_take_writes(plan.jobs, list, stretch)
    processor.a_turn_has_one_write(list, plan.jobs.size, stretch.start, stretch.deadline)
  }
}

proof fn clash_stays(effects: [Effect], more: [Effect], base: Registers, sheet: read Sheet?) {
  require have_clash(effects)
  claim not promise.can_fit(effects, base, sheet) and no_run_fits(effects, more, base, sheet)
}

// With no effects, a list can just set every register in the blank lines.
proof fn base_can_fit(base: Registers, sheet: read Sheet?) {
  claim promise.can_fit([], base, sheet)

  list = base_list(base, video.register_count)

  prove every pixel: bus.Pixel {
    every start: Registers {
      every register: Register {
        processor.registers_at(processor.writes_of(list), start, pixel).get(register)
          == base.get(register)
      }
    }
  } by {
    base_list_sets(base, video.register_count, start, pixel, register)
  }

  prove promise.delivers(list, [], base, sheet)
}

spec fn base_list(base: Registers, count: Int) -> [Instruction] {
  require 0 <= count <= video.register_count
  claim result.size == count and processor.turn_after(result) == count

  if count == 0 {
    []
  } else {
    base_list(base, count - 1) + [Instruction.move(base.get(count - 1))]
  }
}

proof fn base_list_sets(
  base: Registers,
  count: Int,
  start: Registers,
  pixel: bus.Pixel,
  register: Register,
) {
  require register < count <= video.register_count
  claim processor.registers_at(processor.writes_of(base_list(base, count)), start, pixel)
      .get(register)
    == base.get(register)

  if register < count - 1 { base_list_sets(base, count - 1, start, pixel, register) }
}
