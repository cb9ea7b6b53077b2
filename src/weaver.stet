// The builder, which decides which effects fit and weaves those into one list.

part proofs/weaver

import ./bank
import ./bus
import ./effect { Effect }
import ./instructions { Instruction }
import ./plan { Plan }
import ./processor
import ./promise
import ./report { Misfit, Woven, accepted, are_named, had_to_go }
import ./schedule
import ./search { Search }
import ./video { Register, Registers, Sheet }

// Adds the effects to a plan in order, a run at a time. One is left out only if no run that begins
// with it fits beside those that were kept before it.
pub fn weave_what_fits(effects: [Effect], base: Registers, sheet: read Sheet?) -> Woven {
  claim promise.delivers(result.list, accepted(effects, result.misfits), base, sheet)
  claim promise.all_agree(accepted(effects, result.misfits), base)
  claim not bank.ends_in_black(result.list)
  claim are_named(result.misfits, effects)
  claim every misfit in result.misfits {
    had_to_go(misfit.index, effects, result.misfits, base, sheet)
  }

  // There's no plan until a run fits, since one for the base alone would usually go to waste.
  var planned: Plan? = none, kept = List<Size>(), misfits = List<Misfit>()
  var index = 0, search = Search(effects.size)
  while index < effects.size {
    decreases effects.size - index
    invariant 0 <= index <= effects.size and are_named(misfits, effects[..index])
    invariant if planned is some(each) {
      each.is_for(accepted(effects[..index], misfits), base, sheet)
    } else {
      accepted(effects[..index], misfits).is_empty()
    }

    invariant every misfit in misfits { had_to_go(misfit.index, effects, misfits, base, sheet) }

    (longer, count) = search.next_run(
      planned?.draft,
      effects[index..],
      base,
      sheet,
    ) catch obstacle {
      misfit = report.explain(obstacle, effects, index, kept)

      // The new misfit changes nothing about the effects before it.
      prove every i in 0..index + 1 {
        accepted(effects[..i], misfits + [misfit]) == accepted(effects[..i], misfits)
      }

      misfits.push(misfit)
      index += 1
      continue
    }

    proof report.batch_is_accepted(effects[..index + count], misfits, index)
    planned = longer
    for i in 0..count { kept.push(index + i) }
    index += count
  }

  whole = planned else plan_for_base(base, sheet)
  list = schedule.emit(whole.bookings)
  proof plan.sound_plan_delivers(whole, list, base, sheet)
  Woven { list, misfits }
}

fn plan_for_base(base: Registers, sheet: read Sheet?) -> Plan {
  claim result.is_for([], base, sheet)

  proof base_can_fit(base, sheet)
  Plan(none, [], base, sheet) catch _ { panic("the base fits in the blank lines") }
}
