// The builder, which decides which effects fit and weaves those into one list.

part obstacle, strip, proofs/weaver, proofs/strip

import ./bank
import ./bus { Row, Rows }
import ./effect { Effect, Layer, after_layers, layers_of }
import ./instructions { Instruction }
import ./plan { Draft, Obstacle, Plan, Stuck, blocks, effects_of, is_sound_start, joined }
import ./processor
import ./promise { no_run_fits }
import ./report { Misfit, Woven, accepted, are_named, had_to_go }
import ./request { Request, ask_the_same, do_the_same, have_clash }
import ./schedule { Booking, Job, Stretch }
import ./track { Track }
import ./video { Register, Registers, Setting, Sheet }

// Adds the effects to a plan in order, a run at a time. One is left out only if no run that begins
// with it fits beside those that were kept before it.
pub fn weave_what_fits(effects: [Effect], base: Registers, sheet: read Sheet?) -> Woven {
  claim promise.delivers(result.list, accepted(effects, result.misfits), base, sheet)
  claim promise.all_agree(accepted(effects, result.misfits), base)
  claim not bank.ends_in_black(result.list)
  claim are_named(result.misfits, effects)
  claim every misfit in result.misfits {
    had_to_go(misfit.index, effects, result.misfits, base, sheet)
  }

  var planned: Plan? = none, kept = List<Size>(), misfits = List<Misfit>()
  var index = 0, batch_size = effects.size, hint: Row = 0
  while index < effects.size {
    decreases effects.size - index
    invariant 0 <= index <= effects.size and are_named(misfits, effects[..index])
    invariant if planned is some(each) {
      each.is_for(accepted(effects[..index], misfits), base, sheet)
    } else {
      accepted(effects[..index], misfits).is_empty()
    }

    invariant every misfit in misfits { had_to_go(misfit.index, effects, misfits, base, sheet) }

    (longer, count) = next_run(
      planned?.draft,
      effects[index..],
      batch_size,
      edit hint,
      base,
      sheet,
    ) catch obstacle {
      misfit = report.explain(obstacle, effects, index, kept)
      prove every i in 0..index + 1 {
        accepted(effects[..i], misfits + [misfit]) == accepted(effects[..i], misfits)
      } by {
        report.later_misfit_changes_nothing(effects[..i], misfits, misfit)
      }

      prove every end in index + 1..=effects.size {
        effects[index..end] == effects[index..][..end - index]
      }

      misfits.push(misfit)
      index += 1
      batch_size = 1
      continue
    }

    proof report.batch_is_accepted(effects[..index + count], misfits, index)
    planned = longer
    for i in 0..count { kept.push(index + i) }
    index += count
    batch_size = 2 * count
  }

  whole = planned else plan_for_base(base, sheet)
  list = schedule.emit(whole.bookings)
  proof plan.sound_plan_delivers(whole, list, base, sheet)
  Woven { list, misfits }
}

fn plan_for_base(base: Registers, sheet: read Sheet?) -> Plan {
  claim result.is_for([], base, sheet)

  proof base_can_fit(base, sheet)
  Plan(none, [], base, sheet) catch _ { panic("the base fits in the blank lines") }
}

// Plans the kept effects with the first few of the others, and says how many. If no number of them
// fits, it fails with what stops the first one alone.
fn next_run(
  kept: read Draft?,
  effects: [Effect],
  batch_size: Int,
  edit hint: Row,
  base: Registers,
  sheet: read Sheet?,
) -> (Plan, Size) fails Obstacle {
  proved require is_sound_start(kept, base, sheet) and not effects.is_empty()
  claim if succeeds {
    1 <= result.1 <= effects.size
      and result.0.is_for(effects_of(kept) + effects[..result.1], base, sheet)
  } else {
    no_run_fits(effects_of(kept), effects, base, sheet)
  }

  // Each try costs about as much as a whole frame, so it starts with a batch, and halves that.
  var count = batch_size.clamp(1, effects.size)
  loop {
    decreases count

    longer = Plan(kept, effects[..count], base, sheet) catch obstacle {
      if count == 1 {
        return longer_run(proof_only(effects_of(kept)), effects, obstacle, edit hint, base, sheet)
          else fail obstacle
      }

      count /= 2
      continue
    }

    return (longer, count)
  }
}

// An effect that doesn't fit alone may fit with the next ones, as when they hide its edge. Only the
// runs that a strip can't rule out are tried.
fn longer_run(
  kept: ProofOnly<List<Effect>>,
  effects: [Effect],
  alone: Obstacle,
  edit hint: Row,
  base: Registers,
  sheet: read Sheet?,
) -> (Plan, Size)? {
  proved require not effects.is_empty() and alone.stops(kept + effects[..1], base, sheet)
  claim if result is some((longer, count)) {
    1 <= count <= effects.size and longer.is_for(kept + effects[..count], base, sheet)
  } else {
    no_run_fits(kept, effects, base, sheet)
  }

  var count = 1, obstacle = alone
  loop {
    decreases effects.size - count

    // The obstacle stops this run, and no shorter one fits.
    invariant 1 <= count <= effects.size
      and obstacle.stops(kept + effects[..count], base, sheet)
      and no_run_fits(kept, effects[..count - 1], base, sheet)

    // Nothing clears a clash.
    :stuck(stuck) = obstacle else {
      proof clash_stays(kept + effects[..count], effects[count..], base, sheet)
      return none
    }

    tried = count
    count += try shortest_hopeful_run(stuck, effects[count..], edit hint, base, sheet)
    longer = Plan(stuck.draft, effects[tried..count], base, sheet) catch next {
      obstacle = next
      continue
    }

    return (longer, count)
  }
}
