// One try at fitting a set of effects. Their `Request` becomes a `Draft`, which lists the writes
// that it needs, and that becomes a `Plan` if each write can be given a turn. Extending a draft
// leaves it as it was, so a try that fails has nothing to undo.

part proofs/plan

import ./bus { Pixel }
import ./dependence { Dependence }
import ./effect { Effect }
import ./instructions { Instruction }
import ./processor
import ./promise
import ./request { Clash, Request, have_clash }
import ./schedule { Booking, Job, Stretch }
import ./track { Track }
import ./video { Register, Registers, Setting, Sheet }

// A request, with the jobs that it needs for each register. They may be too many for the bus.
pub type Draft {
  pub readonly asked: Request,
  dependence: Frozen<Dependence>,
  pub readonly jobs: List<Frozen<List<Job>>>,
}

// A draft whose jobs all have turns.
pub type Plan { pub readonly draft: Draft, pub readonly bookings: List<Booking> }
  claim schedule.is_in_order(@bookings)

// A draft whose jobs overload a stretch. A try with further effects can carry on from it.
pub type Stuck { pub readonly draft: Draft, pub readonly stretch: Stretch }
  // The deadline isn't in the blank lines, so there's a line of the picture to report.
  claim @stretch.deadline >= bus.turns_seen_by(0)

// Why some effects have no plan.
pub type Obstacle = clash(Clash) | stuck(Stuck)

// Each part follows from the one before, including those taken over from an earlier draft.
pub spec fn Draft.is_sound(self, base: Registers, sheet: read Sheet?) -> Bool {
  @asked.is_sound(base)
    and @dependence.describes(@asked.tracks, base, sheet)
    and @jobs.size == video.register_count
    and every register: Register {
      @dependence.are_enough(@jobs[register], @asked.tracks[register], base.get(register))
        and @dependence.are_needed(@jobs[register], @asked.tracks[register], base.get(register))
    }
}

// A try starts from a sound draft, or from none.
pub spec fn is_sound_start(draft: read Draft?, base: Registers, sheet: read Sheet?) -> Bool {
  if draft is some(known) { known.is_sound(base, sheet) } else { true }
}

pub spec fn effects_of(draft: read Draft?) -> [Effect] {
  if draft is some(known) { known.asked.effects } else { [] }
}

// The plan is for just these effects, and its bookings carry out all their jobs.
pub spec fn Plan.is_for(self, effects: [Effect], base: Registers, sheet: read Sheet?) -> Bool {
  @draft.asked.effects == effects and @draft.is_sound(base, sheet) and every register: Register {
    schedule.carry_out(@bookings, @draft.jobs[register], register)
  }
}

pub spec fn Stuck.is_sound(self, base: Registers, sheet: read Sheet?) -> Bool {
  @draft.is_sound(base, sheet) and blocks(@stretch, @draft.asked.effects, base, sheet)
}

pub spec fn Obstacle.stops(self, effects: [Effect], base: Registers, sheet: read Sheet?) -> Bool {
  match self {
    :clash(_) => have_clash(effects)
    :stuck(stuck) => stuck.draft.asked.effects == effects and stuck.is_sound(base, sheet)
  }
}

// No list could get even the pixels of this stretch right.
pub spec fn blocks(
  stretch: Stretch,
  effects: [Effect],
  base: Registers,
  sheet: read Sheet?,
) -> Bool {
  every list: List<Instruction> { not delivers_across(stretch, list, effects, base, sheet) }
}

spec fn delivers_across(
  stretch: Stretch,
  list: [Instruction],
  effects: [Effect],
  base: Registers,
  sheet: read Sheet?,
) -> Bool {
  every pixel: Pixel {
    if stretch.draws(pixel) {
      promise.delivers_at(pixel, list, promise.requested(effects, base, pixel), sheet)
    }
  }
}

// Plans the effects of an earlier draft, if there is one, and then these. Where several stretches
// are overloaded, it fails with the first.
internal fn Plan.new(
  earlier: read Draft?,
  effects: [Effect],
  base: Registers,
  sheet: read Sheet?,
) -> Plan fails Obstacle {
  spec all = effects_of(earlier) + effects

  proved require is_sound_start(earlier, base, sheet)
  claim if succeeds { result.is_for(all, base, sheet) }
  claim if fails obstacle { obstacle.stops(all, base, sheet) }

  draft = draft_after(earlier, effects, base, sheet) catch clash { fail :clash(clash) }
  bookings = book_all(draft.jobs) catch stretch {
    proof too_many_jobs_stop_every_list(draft, stretch, base, sheet)
    fail :stuck(Stuck { draft, stretch })
  }

  Plan { draft, bookings }
}

// Makes the draft that `Plan.new` books.
fn draft_after(
  earlier: read Draft?,
  effects: [Effect],
  base: Registers,
  sheet: read Sheet?,
) -> Draft fails Clash {
  spec all = effects_of(earlier) + effects

  proved require is_sound_start(earlier, base, sheet)
  claim if succeeds { result.asked.effects == all and result.is_sound(base, sheet) }
  claim if fails { have_clash(all) }

  if earlier is some(known) { return known.extended(effects, base, sheet) }
  (asked, _) = Request.empty().extended(effects, base)
  Draft(asked, base, sheet)
}

internal fn Draft.new(take asked: Request, base: Registers, sheet: read Sheet?) -> Draft {
  proved require asked.is_sound(base)
  claim result.asked.effects == (old asked).effects and result.is_sound(base, sheet)

  dependence = Frozen.of(Dependence(asked.tracks, base, sheet))
  var jobs = List<Frozen<List<Job>>>()
  jobs.reserve(video.register_count)
  for register in 0..video.register_count {
    invariant jobs.size == register and every done in 0..register {
      dependence.are_enough(jobs[done], asked.tracks[done], base.get(done))
        and dependence.are_needed(jobs[done], asked.tracks[done], base.get(done))
    }

    jobs.push(Frozen.of(dependence.jobs(asked.tracks[register], base.get(register))))
  }

  Draft { asked, dependence, jobs }
}

// Adds some effects, and shares the jobs of the registers that they leave alone.
internal fn Draft.extended(self, effects: [Effect], base: Registers, sheet: read Sheet?) -> Draft
    fails Clash {
  proved require @is_sound(base, sheet)
  claim if succeeds {
    result.asked.effects == @asked.effects + effects and result.is_sound(base, sheet)
  }

  claim if fails { have_clash(@asked.effects + effects) }

  (asked, is_touched) = @asked.extended(effects, base)

  // Scrolling puts other inks under the beam, which can change the windows of every register.
  if is_touched[video.first_scroll_x..].has(true) { return Draft(asked, base, sheet) }

  prove @dependence.describes(asked.tracks, base, sheet)
  jobs = List.filled_by(video.register_count, register => {
    if not is_touched[register] { return @jobs[register] }
    Frozen.of(@dependence.jobs(asked.tracks[register], base.get(register)))
  })

  Draft { asked, dependence: @dependence, jobs }
}

// Books the jobs of all the registers together.
fn book_all(jobs: [Frozen<List<Job>>]) -> List<Booking> fails Stretch {
  proved require every register, some_jobs in jobs {
    every job in some_jobs { job.setting.register() == register }
  }

  claim if succeeds { schedule.is_in_order(result) }
  claim if succeeds {
    every register, some_jobs in jobs { schedule.carry_out(result, some_jobs, register) }
  }

  claim if fails stretch {
    schedule.are_too_many(joined(jobs), stretch.start, stretch.deadline)
  }

  claim if fails stretch {
    any some_jobs in jobs {
      any job in some_jobs { job.closes <= stretch.deadline }
    }
  }

  var all_jobs = List<Job>()
  for done, some_jobs in jobs {
    invariant all_jobs == joined(jobs[..done])
    invariant every register in 0..done {
      every job in jobs[register] { all_jobs.has(job) }
    }

    invariant every job in all_jobs {
      job.setting.register() < done and jobs[job.setting.register()].has(job)
    }

    all_jobs.extend(some_jobs)
  }

  schedule.book(all_jobs)
}

pub spec fn joined(jobs: [Frozen<List<Job>>]) -> [Job] {
  if jobs.size == 0 { [] } else { joined(jobs[..jobs.size - 1]) + jobs[jobs.size - 1].value }
}
