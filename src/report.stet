// What the builder tells its caller about the effects that it leaves out.

part proofs/report

import ./bus
import ./effect { Effect }
import ./instructions { Instruction }
import ./plan { Obstacle }
import ./promise
import ./request { Clash }
import ./video { Registers, Sheet }

pub type Reason =
  | clash(Text)    // The named effect, which may be the same one, asks for another value there.
  | between_slots  // A value has to change between two pixels that have no free slot between them.
  | bus_full       // More writes are due than there are free slots for.

// An effect that was left out. `index` is its place among the effects, since names may repeat.
pub data Misfit { index: Size, name: Text, line: Int, reason: Reason }

pub Misfit is Shown {
  fn text(self) -> Text {
    why = match @reason {
      :clash(other) => "{other} asks for another value in the same register"
      :between_slots => "a register would have to change where the bus has no free slot"
      :bus_full => "there aren't enough free bus slots"
    }

    "{@name} doesn't fit on line {@line}: {why}"
  }
}

pub data Woven { list: List<Instruction>, misfits: List<Misfit> }

// Reports the effect at `index`, which the obstacle stops. `kept` has the indexes of those that
// were kept before it.
pub fn explain(obstacle: Obstacle, effects: [Effect], index: Size, kept: [Size]) -> Misfit {
  require index < effects.size
  claim result.index == index and result.name == effects[index].name
  claim 0 <= result.line < bus.height

  name = effects[index].name
  match obstacle {
    :clash(Clash { register, pixel }) => {
      rival = kept.first_where(other => effects[other].asks_for(register, pixel)) else index
      Misfit { index, name, line: pixel / bus.width, reason: :clash(effects[rival].name) }
    }
    :stuck(stuck) => {
      stretch = stuck.stretch

      // Every line of the picture has turns before its first pixel, so the last turn that would
      // have been in time is on the same line as the pixel that needed the write.
      line = bus.position_of(stretch.deadline - 1).line
      Misfit {
        index,
        name,
        line,
        reason: if stretch.start == stretch.deadline { :between_slots } else { :bus_full },
      }
    }
  }
}

// The effects that aren't among the misfits.
pub spec fn accepted(effects: [Effect], misfits: [Misfit]) -> [Effect] {
  claim if misfits.is_empty() { result == effects }

  last = effects.last() else return []
  earlier = accepted(effects[..effects.size - 1], misfits)
  if misfits.any(misfit => misfit.index == effects.size - 1) { earlier } else { earlier + [last] }
}

// The misfits are in order, and each has the name of its effect and a line of the screen.
pub spec fn are_named(misfits: [Misfit], effects: [Effect]) -> Bool {
  every j, misfit in misfits {
    misfit.index < effects.size
      and misfit.name == effects[misfit.index].name
      and 0 <= misfit.line < bus.height
      and every i in 0..j { misfits[i].index < misfit.index }
  }
}

// No list could show this effect beside the accepted ones that come before it, either alone or in a
// run with any number of the effects that follow it.
pub spec fn had_to_go(
  index: Size,
  effects: [Effect],
  misfits: [Misfit],
  base: Registers,
  sheet: read Sheet?,
) -> Bool {
  index < effects.size and every end in index + 1..=effects.size {
    not promise.can_fit(accepted(effects[..index], misfits) + effects[index..end], base, sheet)
  }
}
