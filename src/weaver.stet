// The builder, which decides which effects fit and weaves those into one list.

import ./bus
import ./dependence { Dependence }
import ./effect { Effect }
import ./instructions { Instruction }
import ./schedule { Booking, Job }
import ./track { Track }
import ./video { Register, Registers, Sheet }

pub type Reason =
  | clash(Text)    // The named effect, which may be the same one, asks for another value there.
  | between_slots  // A value has to change between two pixels that have no free slot between them.
  | bus_full       // More writes are due than there are free slots for.

// An effect that was left out. `index` is its place among the effects, since names may repeat.
pub data Misfit { index: Size, name: Text, line: Int, reason: Reason }

pub Misfit is Shown {
  fn text(self) -> Text {
    why = match @reason {
      :clash(other) => "{other} asks for another value in the same register"
      :between_slots => "a register would have to change where the bus has no free slot"
      :bus_full => "there aren't enough free bus slots"
    }

    "{@name} doesn't fit on line {@line}: {why}"
  }
}

pub data Woven { list: List<Instruction>, misfits: List<Misfit> }

pub fn weave_what_fits(effects: [Effect], base: Registers, sheet: read Sheet?) -> Woven {
  // This is quicker than adding them one by one, and an effect may fit only thanks to a later one,
  // as when that hides its edge.
  whole = Plan.blank().extended(effects, base, sheet) catch _ {
    return weave_one_by_one(effects, base, sheet)
  }

  Woven { list: schedule.emit(whole.bookings), misfits: [] }
}

// Keeps each effect that fits beside those that were kept before it.
fn weave_one_by_one(effects: [Effect], base: Registers, sheet: read Sheet?) -> Woven {
  var plan = Plan.blank().extended([], base, sheet) catch _ {
    panic("the base registers fit in the blank lines")
  }

  var kept = List<Size>(), misfits = List<Misfit>()
  for index, effect in effects {
    plan = plan.extended(effects[index..index + 1], base, sheet) catch obstacle {
      reason: Reason = match obstacle {
        :clash(register, pixel) => {
          rival = kept.first_where(other => effects[other].asks_for(register, pixel)) else index
          :clash(effects[rival].name)
        }
        :missed(missed) => if missed.has_empty_window { :between_slots } else { :bus_full }
      }

      misfits.push(Misfit { index, name: effect.name, line: obstacle.line(), reason })
      continue
    }

    kept.push(index)
  }

  Woven { list: schedule.emit(plan.bookings), misfits }
}

type Obstacle = clash(Register, bus.Pixel) | missed(schedule.Missed)

fn Obstacle.line(self) -> Int {
  match self {
    :clash(_, pixel) => pixel / bus.width
    // Every line of the picture has turns before its first pixel, so the last turn that would have
    // been in time is on the same line as the pixel that needed the write.
    :missed(missed) => bus.position_of(missed.deadline - 1).line
  }
}

// A set of effects that fit. The lists go by register, and a plan that's extended shares the parts
// that stay the same, so an effect that's refused leaves nothing to undo.
type Plan {
  tracks: List<Frozen<Track>>,
  dependence: Frozen<Dependence>?,
  jobs: List<Frozen<List<Job>>>,
  bookings: List<Booking>,
}

// Has no writes yet, not even for the base registers. Extending it works them out.
fn Plan.blank() -> Plan {
  Plan {
    tracks: List.filled(video.register_count, Frozen.of(Track())),
    dependence: none,
    jobs: [],
    bookings: [],
  }
}

fn Plan.extended(self, effects: [Effect], base: Registers, sheet: read Sheet?) -> Plan
    fails Obstacle {
  added = track.spans_by_register(effects)
  is_touched = added.map(spans => not spans.is_empty())
  tracks = merge_tracks(@tracks, added)

  // Scrolling puts other inks under the beam, which can change the windows of every register.
  has_moved = is_touched[video.first_scroll_x..].has(true)
  known = if has_moved { none } else { @dependence }
  dependence = known else Frozen.of(Dependence(tracks, base, sheet))
  jobs = List.filled_by(video.register_count, register => {
    if known is not none and not is_touched[register] { return @jobs[register] }
    Frozen.of(dependence.jobs(tracks[register], base.get(register)))
  })

  var all_jobs = List<Job>()
  for some_jobs in jobs { all_jobs.extend(some_jobs) }
  bookings = schedule.book(all_jobs) catch missed { fail :missed(missed) }
  Plan { tracks, dependence, jobs, bookings }
}

// Fails with the clash that the beam would meet first.
fn merge_tracks(tracks: [Frozen<Track>], take added: List<List<track.Span>>) -> List<Frozen<Track>>
    fails Obstacle {
  var merged = copy tracks, clashes = List<(Register, bus.Pixel)>()
  for register, spans in take added {
    if spans.is_empty() { continue }
    merged[register] = Frozen.of(tracks[register].merged(spans)) catch clash {
      clashes.push((register, clash.pixel))
      continue
    }
  }

  if clashes.min_by(((_, pixel)) => pixel) is some((register, pixel)) {
    fail :clash(register, pixel)
  }

  merged
}
