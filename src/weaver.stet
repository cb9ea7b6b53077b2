// The builder, which decides which effects fit and weaves those into one list.

part obstacle, strip, proofs/weaver, proofs/strip

import ./bank
import ./bus { Row, Rows }
import ./effect { Effect, Layer, after_layers, layers_of }
import ./instructions { Instruction }
import ./plan { Draft, Obstacle, Plan, Stuck, blocks, effects_of, is_sound_start, joined }
import ./processor
import ./promise { no_run_fits }
import ./request { Clash, Request, ask_the_same, do_the_same, have_clash }
import ./schedule { Booking, Job, Stretch }
import ./track { Track }
import ./video { Register, Registers, Setting, Sheet }

pub type Reason =
  | clash(Text)    // The named effect, which may be the same one, asks for another value there.
  | between_slots  // A value has to change between two pixels that have no free slot between them.
  | bus_full       // More writes are due than there are free slots for.

// An effect that was left out. `index` is its place among the effects, since names may repeat.
pub data Misfit { index: Size, name: Text, line: Int, reason: Reason }

pub Misfit is Shown {
  fn text(self) -> Text {
    why = match @reason {
      :clash(other) => "{other} asks for another value in the same register"
      :between_slots => "a register would have to change where the bus has no free slot"
      :bus_full => "there aren't enough free bus slots"
    }

    "{@name} doesn't fit on line {@line}: {why}"
  }
}

pub data Woven { list: List<Instruction>, misfits: List<Misfit> }

// The effects that aren't among the misfits.
pub spec fn accepted(effects: [Effect], misfits: [Misfit]) -> [Effect] {
  claim if misfits.is_empty() { result == effects }

  last = effects.last() else return []
  earlier = accepted(effects[..effects.size - 1], misfits)
  if misfits.any(misfit => misfit.index == effects.size - 1) { earlier } else { earlier + [last] }
}

// The misfits are in order, and each has the name of its effect and a line of the screen.
pub spec fn are_named(misfits: [Misfit], effects: [Effect]) -> Bool {
  every j, misfit in misfits {
    misfit.index < effects.size
      and misfit.name == effects[misfit.index].name
      and 0 <= misfit.line < bus.height
      and every i in 0..j { misfits[i].index < misfit.index }
  }
}

// No list could show this effect beside the accepted ones that come before it, either alone or in a
// run with any number of the effects that follow it.
pub spec fn had_to_go(
  index: Size,
  effects: [Effect],
  misfits: [Misfit],
  base: Registers,
  sheet: read Sheet?,
) -> Bool {
  index < effects.size and every end in index + 1..=effects.size {
    not promise.can_fit(accepted(effects[..index], misfits) + effects[index..end], base, sheet)
  }
}

// Adds the effects to a plan in order, a run at a time. One is left out only if no run that begins
// with it fits beside those that were kept before it.
pub fn weave_what_fits(effects: [Effect], base: Registers, sheet: read Sheet?) -> Woven {
  claim promise.delivers(result.list, accepted(effects, result.misfits), base, sheet)
  claim promise.all_agree(accepted(effects, result.misfits), base)
  claim not bank.ends_in_black(result.list)
  claim are_named(result.misfits, effects)
  claim every misfit in result.misfits {
    had_to_go(misfit.index, effects, result.misfits, base, sheet)
  }

  var planned: Plan? = none, kept = List<Size>(), misfits = List<Misfit>()
  var index = 0, batch_size = effects.size, hint: Row = 0
  while index < effects.size {
    decreases effects.size - index
    invariant 0 <= index <= effects.size and are_named(misfits, effects[..index])
    invariant if planned is some(each) {
      each.is_for(accepted(effects[..index], misfits), base, sheet)
    } else {
      accepted(effects[..index], misfits).is_empty()
    }

    invariant every misfit in misfits { had_to_go(misfit.index, effects, misfits, base, sheet) }

    (longer, count) = next_run(
      planned?.draft,
      effects[index..],
      batch_size,
      edit hint,
      base,
      sheet,
    ) catch obstacle {
      misfit = explain(obstacle, effects, index, kept)
      prove every i in 0..index + 1 {
        accepted(effects[..i], misfits + [misfit]) == accepted(effects[..i], misfits)
      } by {
        later_misfit_changes_nothing(effects[..i], misfits, misfit)
      }

      prove every end in index + 1..=effects.size {
        effects[index..end] == effects[index..][..end - index]
      }

      misfits.push(misfit)
      index += 1
      batch_size = 1
      continue
    }

    proof batch_is_accepted(effects[..index + count], misfits, index)
    planned = longer
    for i in 0..count { kept.push(index + i) }
    index += count
    batch_size = 2 * count
  }

  whole = planned else plan_for_base(base, sheet)
  list = schedule.emit(whole.bookings)
  proof plan.sound_plan_delivers(whole, list, base, sheet)
  Woven { list, misfits }
}

fn plan_for_base(base: Registers, sheet: read Sheet?) -> Plan {
  claim result.is_for([], base, sheet)

  proof base_can_fit(base, sheet)
  Plan(none, [], base, sheet) catch _ { panic("the base fits in the blank lines") }
}

// Plans the kept effects with the first few of the others, and says how many. If no number of them
// fits, it fails with what stops the first one alone.
fn next_run(
  kept: read Draft?,
  effects: [Effect],
  batch_size: Int,
  edit hint: Row,
  base: Registers,
  sheet: read Sheet?,
) -> (Plan, Size) fails Obstacle {
  proved require is_sound_start(kept, base, sheet) and not effects.is_empty()
  claim if succeeds {
    1 <= result.1 <= effects.size
      and result.0.is_for(effects_of(kept) + effects[..result.1], base, sheet)
  } else {
    no_run_fits(effects_of(kept), effects, base, sheet)
  }

  // Each try costs about as much as a whole frame, so it starts with a batch, and halves that.
  var count = batch_size.clamp(1, effects.size)
  loop {
    decreases count

    longer = Plan(kept, effects[..count], base, sheet) catch obstacle {
      if count == 1 {
        return longer_run(proof_only(effects_of(kept)), effects, obstacle, edit hint, base, sheet)
          else fail obstacle
      }

      count /= 2
      continue
    }

    return (longer, count)
  }
}

// An effect that doesn't fit alone may fit with the next ones, as when they hide its edge. Only the
// runs that a strip can't rule out are tried.
fn longer_run(
  kept: ProofOnly<List<Effect>>,
  effects: [Effect],
  alone: Obstacle,
  edit hint: Row,
  base: Registers,
  sheet: read Sheet?,
) -> (Plan, Size)? {
  proved require not effects.is_empty() and alone.stops(kept + effects[..1], base, sheet)
  claim if result is some((longer, count)) {
    1 <= count <= effects.size and longer.is_for(kept + effects[..count], base, sheet)
  } else {
    no_run_fits(kept, effects, base, sheet)
  }

  var count = 1, obstacle = alone
  loop {
    decreases effects.size - count

    // The obstacle stops this run, and no shorter one fits.
    invariant 1 <= count <= effects.size
      and obstacle.stops(kept + effects[..count], base, sheet)
      and no_run_fits(kept, effects[..count - 1], base, sheet)

    // Nothing clears a clash.
    :stuck(stuck) = obstacle else {
      proof clash_stays(kept + effects[..count], effects[count..], base, sheet)
      return none
    }

    tried = count
    count += try shortest_hopeful_run(stuck, effects[count..], edit hint, base, sheet)
    longer = Plan(stuck.draft, effects[tried..count], base, sheet) catch next {
      obstacle = next
      continue
    }

    return (longer, count)
  }
}
