// A draft of just a line or two of the picture, which costs far less than a whole one. If those
// lines are stuck, so is the whole picture.

part proofs/strip

import ./bus { Pixel, Rows }
import ./effect { Effect, after_layers, layers_of }
import ./plan { Draft, joined }
import ./request { Request, ask_the_same, do_the_same }
import ./schedule { Job, Stretch }
import ./track
import ./video { Registers, Setting, Sheet }

// A draft that has what some effects ask of a few lines, and the base elsewhere.
pub type Strip {
  pub readonly rows: Rows,
  pub readonly draft: Draft,
  // The whole effects, of which the draft has only parts.
  pub readonly effects: ProofOnly<List<Effect>>,
}

// It's a sound strip of just these effects.
pub spec fn Strip.is_for(self, effects: [Effect], base: Registers, sheet: read Sheet?) -> Bool {
  @effects == effects and @draft.is_sound(base, sheet) and @draft.asked.stands_for(@effects, @rows)
}

// The strip has too many jobs for the stretch, and all the pixels that are drawn during it.
pub spec fn Strip.is_overloaded(self, stretch: Stretch) -> Bool {
  schedule.are_too_many(joined(@draft.jobs), stretch.start, stretch.deadline)
    and is_within(stretch, @rows)
}

// The lines have every pixel that the stretch draws.
pub spec fn is_within(stretch: Stretch, rows: Rows) -> Bool {
  every pixel: Pixel {
    if stretch.draws(pixel) { rows.has(pixel) }
  }
}

// The lines that are drawn during a stretch.
pub fn rows_of(stretch: Stretch) -> Rows {
  claim is_within(stretch, result)

  top = bus.first_to_see(stretch.start) / bus.width
  Rows { top, bottom: max(bus.first_to_see(stretch.deadline + 1).ceil_div(bus.width), top + 1) }
}

// Makes the strip of a request and some further effects. Returns none if their holds clash there.
internal fn Strip.new(
  whole: Request,
  effects: [Effect],
  rows: Rows,
  base: Registers,
  sheet: read Sheet?,
) -> Strip? {
  proved require whole.is_sound(base)
  claim if result is some(strip) {
    strip.rows == rows and strip.is_for(whole.effects + effects, base, sheet)
  }

  part = whole.on(rows)
  proof request.part_stands_for_whole(part, whole, rows, base)
  added = new_part_of(effects, part, rows)
  proof new_part_stands_for_effects(part, whole.effects, added, effects, rows, base)
  (asked, _) = part.extended([added], base) catch _ { return none }
  Strip { rows, draft: Draft(asked, base, sheet), effects: proof_only(whole.effects + effects) }
}

// Returns none if the holds clash.
internal fn Strip.extended(self, effects: [Effect], base: Registers, sheet: read Sheet?) -> Strip? {
  proved require @is_for(@effects, base, sheet)
  claim if result is some(strip) {
    strip.rows == @rows and strip.is_for(@effects + effects, base, sheet)
  }

  added = new_part_of(effects, @draft.asked, @rows)
  proof new_part_stands_for_effects(@draft.asked, @effects, added, effects, @rows, base)
  draft = @draft.extended([added], base, sheet) catch _ { return none }
  Strip { rows: @rows, draft, effects: proof_only(@effects + effects) }
}

// Gathers what the effects ask of some lines. A hold makes all its register's layers apply
// again, so those that the request already has are left out.
fn new_part_of(effects: [Effect], asked: Request, rows: Rows) -> Effect {
  claim is_new_part(result, effects, asked, rows)

  var part = Effect { name: "" }
  for done, each in effects {
    invariant part.layers == layers_of(effects[..done]).filter_map(layer => layer.on(rows))

    part.layers.append(each.layers.filter_map(layer => layer.on(rows)))
    for at, hold in each.holds {
      invariant every pixel: Pixel {
        every setting: Setting {
          if rows.has(pixel)
              and not track.covers(asked.held[setting.register()].spans, setting, pixel) {
            effect.any_hold_asks(part.holds, setting, pixel)
              == (effect.asks(effects[..done], setting, pixel)
                or effect.any_hold_asks(each.holds[..at], setting, pixel))
          }
        }
      }

      cut = hold.on(rows) else continue
      held = asked.held[hold.setting.register()]
      if not held.includes(hold, rows.start(), rows.end()) { part.holds.push(cut) }
    }
  }

  prove every pixel: Pixel {
    every beneath: Setting {
      if rows.has(pixel) {
        after_layers(part.layers, beneath, pixel)
          == after_layers(layers_of(effects), beneath, pixel)
      }
    }
  } by {
    request.cut_layers_stay_on_their_rows(layers_of(effects), rows, beneath, pixel)
  }

  part
}

// On these lines, the part does what the effects do, apart from holds that the request already has.
spec fn is_new_part(part: Effect, effects: [Effect], asked: Request, rows: Rows) -> Bool {
  every pixel: Pixel {
    if rows.has(pixel) {
      do_the_same(part.layers, layers_of(effects), pixel) and every setting: Setting {
        track.covers(asked.held[setting.register()].spans, setting, pixel)
          or effect.any_hold_asks(part.holds, setting, pixel)
            == effect.asks(effects, setting, pixel)
      }
    }
  }
}

// Keeps to `suspect` while that's overloaded. A search that moved on to each new stretch that an
// effect brought with it could be led through all the effects, and again for the next misfit.
internal fn Strip.find_overloaded_stretch(self, suspect: Stretch?) -> Stretch? {
  proved require if suspect is some(stretch) { is_within(stretch, @rows) } else { true }
  claim if result is some(stretch) { @is_overloaded(stretch) }

  // The jobs that cross the strip's top or bottom may come only from cutting it out.
  (first, last) = (bus.turns_seen_by(@rows.start()), bus.turns_seen_by(@rows.end() - 1))
  var jobs = @draft.jobs.flat_map(some_jobs => some_jobs.value)
  proof joined_jobs_are_flat(@draft.jobs)
  jobs.retain(job => first <= job.opens and job.closes <= last)

  if suspect is some(stretch) and stretch.is_overloaded_by(jobs) { return stretch }
  _ = schedule.book(jobs) catch stretch { return stretch }
  none
}
