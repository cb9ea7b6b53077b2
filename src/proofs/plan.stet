// Why the list of a plan does what its effects ask, and why no list could show a draft that's
// stuck.

part of plan

proof fn pixel_gets_request(
  plan: Plan,
  base: Registers,
  sheet: read Sheet?,
  start: Registers,
  pixel: Pixel,
  register: Register,
) {
  spec wanted = promise.requested(plan.draft.asked.effects, base, pixel)

  require plan.is_for(plan.draft.asked.effects, base, sheet)
  require video.depends_on(pixel, register, wanted, sheet)

  claim processor.registers_at(plan.bookings.map(booking => booking.write()), start, pixel)
      .get(register)
    == wanted.get(register)

  request.tracks_are_as_promised(plan.draft.asked, base)

  plan.draft.dependence.marks_are_exact(
    plan.draft.asked.tracks, base, sheet, wanted, pixel, register,
  )
  schedule.secured_setting_shows(
    plan.bookings,
    plan.draft.jobs[register],
    wanted.get(register),
    start,
    pixel,
  )
}

pub proof fn sound_plan_delivers(
  plan: Plan,
  list: [Instruction],
  base: Registers,
  sheet: read Sheet?,
) {
  require plan.is_for(plan.draft.asked.effects, base, sheet)
  require processor.writes_of(list) == plan.bookings.map(booking => booking.write())
  claim promise.delivers(list, plan.draft.asked.effects, base, sheet)
  claim promise.all_agree(plan.draft.asked.effects, base)

  prove every pixel: Pixel {
    every start: Registers {
      every register: Register {
        if video.depends_on(
          pixel,
          register,
          promise.requested(plan.draft.asked.effects, base, pixel),
          sheet,
        ) {
          processor.registers_at(processor.writes_of(list), start, pixel).get(register)
            == promise.requested(plan.draft.asked.effects, base, pixel).get(register)
        }
      }
    }
  } by {
    pixel_gets_request(plan, base, sheet, start, pixel, register)
  }

  prove every pixel: Pixel {
    every setting: Setting {
      if effect.asks(plan.draft.asked.effects, setting, pixel) {
        promise.beneath_layers(plan.draft.asked.effects, base, pixel).get(setting.register())
          == setting
      }
    }
  } by {
    request.track_has_holds(
      plan.draft.asked.held[setting.register()],
      plan.draft.asked.effects,
      base,
      pixel,
      setting.register(),
    )
  }
}

// The pixel depends on the register, and is drawn during the stretch.
spec fn matters(pixel: Pixel, stretch: Stretch, dependence: Dependence, base: Setting) -> Bool {
  dependence.is_marked(base, pixel) and stretch.draws(pixel)
}

// Whatever the last frame left, the list gives the register its value at each pixel that matters.
spec fn follows(
  list: [Instruction],
  stretch: Stretch,
  dependence: Dependence,
  asked: Track,
  base: Setting,
) -> Bool {
  every pixel: Pixel {
    every start: Registers {
      if matters(pixel, stretch, dependence, base) {
        processor.registers_at(processor.writes_of(list), start, pixel).get(base.register())
          == asked.setting_at(base, pixel)
      }
    }
  }
}

// The list does all the jobs whose windows lie within the stretch.
spec fn are_all_done_by(jobs: [Frozen<List<Job>>], list: [Instruction], stretch: Stretch) -> Bool {
  every register, some_jobs in jobs {
    schedule.are_done_by(
      some_jobs,
      register,
      processor.writes_of(list),
      stretch.start,
      stretch.deadline,
    )
  }
}

proof fn any_right_list_does_the_jobs(
  stretch: Stretch,
  list: [Instruction],
  draft: Draft,
  base: Registers,
  sheet: read Sheet?,
) {
  require draft.is_sound(base, sheet)
  require delivers_across(stretch, list, draft.asked.effects, base, sheet)
  claim are_all_done_by(draft.jobs, list, stretch)

  (effects, tracks, jobs) = (draft.asked.effects, draft.asked.tracks, draft.jobs)
  dependence = draft.dependence
  request.tracks_are_as_promised(draft.asked, base)

  prove every pixel: Pixel {
    every register: Register {
      dependence.is_marked(base.get(register), pixel)
        == video.depends_on(pixel, register, promise.requested(effects, base, pixel), sheet)
    }
  } by {
    dependence.marks_are_exact(
      tracks,
      base,
      sheet,
      promise.requested(effects, base, pixel),
      pixel,
      register,
    )
  }

  prove every register: Register {
    schedule.are_done_by(
      jobs[register],
      register,
      processor.writes_of(list),
      stretch.start,
      stretch.deadline,
    )
  } by {
    needed_jobs_are_done(
      list,
      stretch,
      dependence,
      tracks[register],
      base.get(register),
      jobs[register],
    )
  }
}

proof fn needed_jobs_are_done(
  list: [Instruction],
  stretch: Stretch,
  dependence: Dependence,
  asked: Track,
  base: Setting,
  jobs: [Job],
) {
  spec register = base.register()

  require follows(list, stretch, dependence, asked, base), dependence.are_needed(jobs, asked, base)

  claim schedule.are_done_by(
    jobs,
    register,
    processor.writes_of(list),
    stretch.start,
    stretch.deadline,
  )

  // The last frame could have left either of these.
  zeros = Registers {}
  ones = Registers { colors: [1; video.ink_count], scroll_x: [1, 1], scroll_y: [1, 1], view: 1 }

  // They differ in every register, so one of them is wrong for any pixel.
  prove zeros.get(register) != ones.get(register)
  prove every pixel: Pixel {
    if matters(pixel, stretch, dependence, base) {
      processor.count_writes(processor.writes_of(list), register, 0, bus.turns_seen_by(pixel)) > 0
    }
  } by {
    processor.first_value_needs_write(list, zeros, register, pixel)
    processor.first_value_needs_write(list, ones, register, pixel)
  }

  prove every first: Pixel {
    every second: Pixel {
      if matters(first, stretch, dependence, base)
          and matters(second, stretch, dependence, base)
          and asked.setting_at(base, first) != asked.setting_at(base, second)
          and bus.turns_seen_by(first) <= bus.turns_seen_by(second) {
        processor.count_writes(
          processor.writes_of(list),
          register,
          bus.turns_seen_by(first),
          bus.turns_seen_by(second),
        ) > 0
      }
    }
  } by {
    processor.changes_need_writes(list, zeros, register, first, second)
  }
}

proof fn jobs_take_writes(jobs: [Frozen<List<Job>>], list: [Instruction], stretch: Stretch) {
  spec writes = processor.writes_of(list)

  require are_all_done_by(jobs, list, stretch)

  claim schedule.count_within(joined(jobs), stretch.start, stretch.deadline)
    <= processor.count_writes_below(writes, jobs.size, stretch.start, stretch.deadline)

  if jobs.size > 0 {
    last = jobs.size - 1
    jobs_take_writes(jobs[..last], list, stretch)
    schedule.each_job_takes_a_write(jobs[last], last, writes, stretch.start, stretch.deadline)
  }
}

pub proof fn too_many_jobs_stop_every_list(
  draft: Draft,
  stretch: Stretch,
  base: Registers,
  sheet: read Sheet?,
) {
  require draft.is_sound(base, sheet),
    schedule.are_too_many(joined(draft.jobs), stretch.start, stretch.deadline)
  claim blocks(stretch, draft.asked.effects, base, sheet)

  prove every list: List<Instruction> {
    if delivers_across(stretch, list, draft.asked.effects, base, sheet) {
      not schedule.are_too_many(joined(draft.jobs), stretch.start, stretch.deadline)
    }
  } by {
    any_right_list_does_the_jobs(stretch, list, draft, base, sheet)
    jobs_take_writes(draft.jobs, list, stretch)
    processor.a_turn_has_one_write(list, draft.jobs.size, stretch.start, stretch.deadline)
  }
}
