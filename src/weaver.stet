// The builder, which decides which effects fit and weaves those into one list.

part obstacle, strip, proofs/weaver, proofs/strip

import ./bank
import ./bus { Row, Rows }
import ./dependence { Dependence }
import ./effect { Effect, Layer, after_layers, layers_of }
import ./instructions { Instruction }
import ./processor
import ./promise { no_run_fits }
import ./request { Clash, Request, ask_the_same, do_the_same, have_clash }
import ./schedule { Booking, Job, Stretch }
import ./track { Track }
import ./video { Register, Registers, Setting, Sheet }

pub type Reason =
  | clash(Text)    // The named effect, which may be the same one, asks for another value there.
  | between_slots  // A value has to change between two pixels that have no free slot between them.
  | bus_full       // More writes are due than there are free slots for.

// An effect that was left out. `index` is its place among the effects, since names may repeat.
pub data Misfit { index: Size, name: Text, line: Int, reason: Reason }

pub Misfit is Shown {
  fn text(self) -> Text {
    why = match @reason {
      :clash(other) => "{other} asks for another value in the same register"
      :between_slots => "a register would have to change where the bus has no free slot"
      :bus_full => "there aren't enough free bus slots"
    }

    "{@name} doesn't fit on line {@line}: {why}"
  }
}

pub data Woven { list: List<Instruction>, misfits: List<Misfit> }

// The effects that aren't among the misfits.
pub spec fn accepted(effects: [Effect], misfits: [Misfit]) -> [Effect] {
  claim if misfits.is_empty() { result == effects }

  last = effects.last() else return []
  earlier = accepted(effects[..effects.size - 1], misfits)
  if misfits.any(misfit => misfit.index == effects.size - 1) { earlier } else { earlier + [last] }
}

// The misfits are in order, and each has the name of its effect and a line of the screen.
pub spec fn are_named(misfits: [Misfit], effects: [Effect]) -> Bool {
  every j, misfit in misfits {
    misfit.index < effects.size
      and misfit.name == effects[misfit.index].name
      and 0 <= misfit.line < bus.height
      and every i in 0..j { misfits[i].index < misfit.index }
  }
}

// No list could show this effect beside the accepted ones that come before it, either alone or in a
// run with any number of the effects that follow it.
pub spec fn had_to_go(
  index: Size,
  effects: [Effect],
  misfits: [Misfit],
  base: Registers,
  sheet: read Sheet?,
) -> Bool {
  index < effects.size and every end in index + 1..=effects.size {
    not promise.can_fit(accepted(effects[..index], misfits) + effects[index..end], base, sheet)
  }
}

// Adds the effects to a plan in order, a run at a time. One is left out only if no run that begins
// with it fits beside those that were kept before it.
pub fn weave_what_fits(effects: [Effect], base: Registers, sheet: read Sheet?) -> Woven {
  claim promise.delivers(result.list, accepted(effects, result.misfits), base, sheet)
  claim promise.all_agree(accepted(effects, result.misfits), base)
  claim not bank.ends_in_black(result.list)
  claim are_named(result.misfits, effects)
  claim every misfit in result.misfits {
    had_to_go(misfit.index, effects, result.misfits, base, sheet)
  }

  var plan = Plan.blank(), kept = List<Size>(), misfits = List<Misfit>()
  var index = 0, batch_size = effects.size, hint: Row = 0
  while index < effects.size {
    decreases effects.size - index
    invariant 0 <= index <= effects.size and are_named(misfits, effects[..index])
    invariant plan.asked.effects == accepted(effects[..index], misfits)
    invariant plan.is_sound(base, sheet)
    invariant every misfit in misfits { had_to_go(misfit.index, effects, misfits, base, sheet) }
    invariant if kept.is_empty() { plan.asked.effects.is_empty() } else { plan.is_booked() }

    (longer, count) = plan.with_next_run(
      effects[index..],
      batch_size,
      edit hint,
      base,
      sheet,
    ) catch obstacle {
      misfit = obstacle.explain(effects, index, kept)
      prove every i in 0..index + 1 {
        accepted(effects[..i], misfits + [misfit]) == accepted(effects[..i], misfits)
      } by {
        later_misfit_changes_nothing(effects[..i], misfits, misfit)
      }

      prove every end in index + 1..=effects.size {
        effects[index..end] == effects[index..][..end - index]
      }

      misfits.push(misfit)
      index += 1
      batch_size = 1
      continue
    }

    proof batch_is_accepted(effects[..index + count], misfits, index)
    plan = longer
    for i in 0..count { kept.push(index + i) }
    index += count
    batch_size = 2 * count
  }

  if kept.is_empty() {
    proof base_can_fit(base, sheet)
    plan = plan.extended([], base, sheet) catch _ { panic("the base fits in the blank lines") }
  }

  list = schedule.emit(plan.bookings)
  proof sound_plan_delivers(plan, list, base, sheet)
  Woven { list, misfits }
}

// A set of effects, with bookings for their writes if they fit. The jobs go by register, and
// a plan that's extended shares those that stay the same, so a refusal leaves nothing to undo.
type Plan {
  asked: Request,
  dependence: Frozen<Dependence>?,
  jobs: List<Frozen<List<Job>>>,
  bookings: List<Booking>,
}
  claim schedule.is_in_order(@bookings)

// Each part of the plan follows from the one before, including those that were taken over from an
// earlier plan.
spec fn Plan.is_sound(self, base: Registers, sheet: read Sheet?) -> Bool {
  @asked.is_sound(base)
    and if @dependence is some(dependence) {
      dependence.describes(@asked.tracks, base, sheet)
        and @jobs.size == video.register_count
        and every register: Register {
          dependence.are_enough(@jobs[register], @asked.tracks[register], base.get(register))
            and dependence.are_needed(@jobs[register], @asked.tracks[register], base.get(register))
        }
    } else {
      true
    }
}

spec fn Plan.is_booked(self) -> Bool {
  @dependence is not none
    and @jobs.size == video.register_count
    and every register: Register { schedule.carry_out(@bookings, @jobs[register], register) }
}

// Has no writes yet, not even for the base registers. Extending it works them out.
fn Plan.blank() -> Plan {
  Plan { asked: Request.empty(), dependence: none, jobs: [], bookings: [] }
}

// Extends the plan by the first few effects, and says how many. If no number of them fits, it fails
// with what stops the first one alone.
fn Plan.with_next_run(
  self,
  effects: [Effect],
  batch_size: Int,
  edit hint: Row,
  base: Registers,
  sheet: read Sheet?,
) -> (Plan, Size) fails Obstacle {
  proved require @is_sound(base, sheet) and not effects.is_empty()
  claim if succeeds {
    1 <= result.1 <= effects.size and result.0.asked.effects == @asked.effects + effects[..result.1]
  }

  claim if succeeds { result.0.is_sound(base, sheet) and result.0.is_booked() }

  claim if fails obstacle { obstacle.has_line_to_report() }
  claim if fails { no_run_fits(@asked.effects, effects, base, sheet) }

  // Each try costs about as much as a whole frame, so it starts with a batch, and halves that.
  var count = batch_size.clamp(1, effects.size)
  loop {
    decreases count

    plan = @extended(effects[..count], base, sheet) catch obstacle {
      if count == 1 {
        return @with_longer_run(effects, obstacle, edit hint, base, sheet) else fail obstacle
      }

      count /= 2
      continue
    }

    return (plan, count)
  }
}

// An effect that doesn't fit alone may fit with the next ones, as when they hide its edge. Only the
// runs that a strip can't rule out are tried.
fn Plan.with_longer_run(
  self,
  effects: [Effect],
  alone: Obstacle,
  edit hint: Row,
  base: Registers,
  sheet: read Sheet?,
) -> (Plan, Size)? {
  proved require @is_sound(base, sheet) and not effects.is_empty()
  proved require alone.stops(@asked.effects + effects[..1], base, sheet)
  claim if result is some((plan, count)) {
    1 <= count <= effects.size
      and plan.asked.effects == @asked.effects + effects[..count]
      and plan.is_sound(base, sheet)
      and plan.is_booked()
  } else {
    no_run_fits(@asked.effects, effects, base, sheet)
  }

  var count = 1, obstacle = alone
  loop {
    decreases effects.size - count

    // The obstacle stops this run, and no shorter one fits.
    invariant 1 <= count <= effects.size
      and obstacle.stops(@asked.effects + effects[..count], base, sheet)
      and no_run_fits(@asked.effects, effects[..count - 1], base, sheet)

    spec run = @asked.effects + effects[..count]

    // Nothing clears a clash.
    :stuck(stretch, unbooked) = obstacle else {
      proof clash_stays(run, effects[count..], base, sheet)
      return none
    }

    tried = count
    count += try unbooked.shortest_hopeful_run(stretch, effects[count..], edit hint, base, sheet)
    plan = unbooked.extended(effects[tried..count], base, sheet) catch next {
      obstacle = next
      continue
    }

    return (plan, count)
  }
}

// Where several stretches are overloaded, it fails with the first.
fn Plan.extended(self, effects: [Effect], base: Registers, sheet: read Sheet?) -> Plan
    fails Obstacle {
  proved require @is_sound(base, sheet)
  claim if succeeds {
    result.asked.effects == @asked.effects + effects and result.is_booked()
  }

  claim if succeeds { result.is_sound(base, sheet) }
  claim if fails obstacle { obstacle.stops(@asked.effects + effects, base, sheet) }
  claim if fails obstacle { obstacle.has_line_to_report() }

  unbooked = @with_jobs_for(effects, base, sheet)
  bookings = book_all(unbooked.jobs) catch stretch {
    proof too_many_jobs_stop_every_list(unbooked, stretch, base, sheet)
    fail :stuck(stretch, unbooked)
  }

  Plan { ..unbooked, bookings }
}

// Extends the plan as far as its jobs, but doesn't book them.
fn Plan.with_jobs_for(self, effects: [Effect], base: Registers, sheet: read Sheet?) -> Plan
    fails Obstacle {
  proved require @is_sound(base, sheet)
  claim if succeeds {
    result.asked.effects == @asked.effects + effects and result.dependence is not none
  }

  claim if succeeds { result.is_sound(base, sheet) }
  claim if fails obstacle {
    obstacle is :clash(_) and have_clash(@asked.effects + effects)
  }

  (asked, is_touched) = @asked.extended(effects, base) catch clash { fail Obstacle.clash(clash) }
  tracks = asked.tracks

  // Scrolling puts other inks under the beam, which can change the windows of every register.
  has_moved = is_touched[video.first_scroll_x..].has(true)
  known = if has_moved { none } else { @dependence }
  dependence = known else Frozen.of(Dependence(tracks, base, sheet))
  prove dependence.describes(tracks, base, sheet)
  jobs = List.filled_by(video.register_count, register => {
    if known is not none and not is_touched[register] { return @jobs[register] }
    Frozen.of(dependence.jobs(tracks[register], base.get(register)))
  })

  prove every register: Register {
    dependence.are_enough(jobs[register], tracks[register], base.get(register))
      and dependence.are_needed(jobs[register], tracks[register], base.get(register))
  }

  Plan { asked, dependence, jobs, bookings: [] }
}

// Books the jobs of all the registers together.
fn book_all(jobs: [Frozen<List<Job>>]) -> List<Booking> fails Stretch {
  proved require every register, some_jobs in jobs {
    every job in some_jobs { job.setting.register() == register }
  }

  claim if succeeds { schedule.is_in_order(result) }
  claim if succeeds {
    every register, some_jobs in jobs { schedule.carry_out(result, some_jobs, register) }
  }

  claim if fails stretch {
    schedule.are_too_many(joined(jobs), stretch.start, stretch.deadline)
  }

  claim if fails stretch {
    any some_jobs in jobs {
      any job in some_jobs { job.closes <= stretch.deadline }
    }
  }

  var all_jobs = List<Job>()
  for done, some_jobs in jobs {
    invariant all_jobs == joined(jobs[..done])
    invariant every register in 0..done {
      every job in jobs[register] { all_jobs.has(job) }
    }

    invariant every job in all_jobs {
      job.setting.register() < done and jobs[job.setting.register()].has(job)
    }

    all_jobs.extend(some_jobs)
  }

  schedule.book(all_jobs)
}

// The list does all the jobs whose windows lie within the stretch.
spec fn are_all_done_by(jobs: [Frozen<List<Job>>], list: [Instruction], stretch: Stretch) -> Bool {
  every register, some_jobs in jobs {
    schedule.are_done_by(
      some_jobs,
      register,
      processor.writes_of(list),
      stretch.start,
      stretch.deadline,
    )
  }
}

spec fn joined(jobs: [Frozen<List<Job>>]) -> [Job] {
  if jobs.size == 0 { [] } else { joined(jobs[..jobs.size - 1]) + jobs[jobs.size - 1].value }
}
