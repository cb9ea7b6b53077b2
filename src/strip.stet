// Rules out runs of effects by looking at a line or two, which costs far less than a whole try.
//
// In a stack of misfits, each is tried with every run of those that follow it. Most of these runs
// are stuck on the same line as the last, so only that line has to be kept up to date.

part of weaver

// A draft that has what some effects ask of a few lines, and the base elsewhere.
type Strip {
  rows: Rows,
  draft: Draft,
  effects: ProofOnly<List<Effect>>,  // The whole effects, of which the draft has only parts.
}

spec fn Strip.is_sound(self, base: Registers, sheet: read Sheet?) -> Bool {
  @draft.is_sound(base, sheet) and @draft.asked.stands_for(@effects, @rows)
}

// The strip has too many jobs for the stretch, and all the pixels that are drawn during it.
spec fn Strip.is_overloaded(self, stretch: Stretch) -> Bool {
  schedule.are_too_many(joined(@draft.jobs), stretch.start, stretch.deadline)
    and is_within(stretch, @rows)
}

spec fn is_within(stretch: Stretch, rows: Rows) -> Bool {
  every pixel: bus.Pixel {
    if stretch.draws(pixel) { rows.has(pixel) }
  }
}

// Says how many of some further effects it takes before a plan that's stuck might fit, or returns
// none if no number of them would do. `hint` is the line to look at once the stretch has cleared.
fn shortest_hopeful_run(
  stuck: Stuck,
  effects: [Effect],
  edit hint: Row,
  base: Registers,
  sheet: read Sheet?,
) -> Size? {
  proved require stuck.is_sound(base, sheet)
  claim if result is some(count) { 1 <= count <= effects.size }
  claim no_run_fits(
    stuck.draft.asked.effects,
    if result is some(count) { effects[..count - 1] } else { effects },
    base,
    sheet,
  )

  whole = stuck.draft.asked
  proof runs_without_help_stay_stuck(whole, stuck.stretch, whole, effects, 0, base, sheet)
  var count = 1 + try find_help(whole, stuck.stretch, effects)

  // A strip wouldn't show a clash on other lines, which settles a stack of rivals at once.
  if whole.clashes_with(effects[..count]) { return count }

  var stretch = stuck.stretch
  var strip = Strip.of(whole, effects[..count], rows_of(stretch), base, sheet) else return count
  loop {
    decreases effects.size - count
    invariant strip.effects == whole.effects + effects[..count] and strip.is_sound(base, sheet)
    invariant is_within(stretch, strip.rows)

    // Every shorter run has been ruled out.
    invariant no_run_fits(whole.effects, effects[..count - 1], base, sheet)

    if strip.find_overloaded_stretch(stretch) is some(next) {
      stretch = next
    } else {
      (strip, stretch) =
        find_stuck_strip(whole, effects[..count], edit hint, base, sheet) else return count
    }

    proof plan.too_many_jobs_stop_every_list(strip.draft, stretch, base, sheet)
    proof runs_without_help_stay_stuck(
      strip.draft.asked, stretch, whole, effects, count, base, sheet,
    )
    tried = count
    count += 1 + try find_help(strip.draft.asked, stretch, effects[count..])
    strip = strip.extended(effects[tried..count], base, sheet) else return count
  }
}

// Stepping by this many lines visits them all, and spreads any number of visits evenly.
const scattering_step = 149

// Looks for two lines that are overloaded once the effects are added. It begins at `hint`, and
// leaves that where it stops, since the next search is likely to be stuck in the same place. The
// more effects there are, the more a whole try would cost, and the longer it looks.
fn find_stuck_strip(
  whole: Request,
  effects: [Effect],
  edit hint: Row,
  base: Registers,
  sheet: read Sheet?,
) -> (Strip, Stretch)? {
  proved require whole.is_sound(base)
  claim if result is some((strip, stretch)) {
    strip.effects == whole.effects + effects
      and strip.is_sound(base, sheet)
      and strip.is_overloaded(stretch)
  }

  for _ in 0..min(effects.size, bus.height) {
    rows = Rows { top: hint, bottom: min(hint + 2, bus.height) }
    strip = try Strip.of(whole, effects, rows, base, sheet)
    if strip.find_overloaded_stretch(none) is some(stretch) { return (strip, stretch) }
    hint = (hint + scattering_step) % bus.height
  }

  none
}

// The lines that are drawn during a stretch.
fn rows_of(stretch: Stretch) -> Rows {
  claim is_within(stretch, result)

  top = bus.first_to_see(stretch.start) / bus.width
  Rows { top, bottom: max(bus.first_to_see(stretch.deadline + 1).ceil_div(bus.width), top + 1) }
}

// Makes the strip of a request and some further effects. Returns none if their holds clash there.
fn Strip.of(
  whole: Request,
  effects: [Effect],
  rows: Rows,
  base: Registers,
  sheet: read Sheet?,
) -> Strip? {
  proved require whole.is_sound(base)
  claim if result is some(strip) {
    strip.rows == rows and strip.effects == whole.effects + effects and strip.is_sound(base, sheet)
  }

  part = whole.on(rows)
  proof request.part_stands_for_whole(part, whole, rows, base)
  added = new_part_of(effects, part, rows)
  proof new_part_stands_for_effects(part, whole.effects, added, effects, rows, base)
  (asked, _) = part.extended([added], base) catch _ { return none }
  Strip { rows, draft: Draft(asked, base, sheet), effects: proof_only(whole.effects + effects) }
}

// Returns none if the holds clash.
fn Strip.extended(self, effects: [Effect], base: Registers, sheet: read Sheet?) -> Strip? {
  proved require @is_sound(base, sheet)
  claim if result is some(strip) {
    strip.rows == @rows and strip.effects == @effects + effects and strip.is_sound(base, sheet)
  }

  added = new_part_of(effects, @draft.asked, @rows)
  proof new_part_stands_for_effects(@draft.asked, @effects, added, effects, @rows, base)
  draft = @draft.extended([added], base, sheet) catch _ { return none }
  Strip { rows: @rows, draft, effects: proof_only(@effects + effects) }
}

// Gathers what the effects ask of some lines. A hold makes all its register's layers apply
// again, so those that the request already has are left out.
fn new_part_of(effects: [Effect], asked: Request, rows: Rows) -> Effect {
  claim is_new_part(result, effects, asked, rows)

  var part = Effect { name: "" }
  for done, each in effects {
    invariant part.layers == layers_of(effects[..done]).filter_map(layer => layer.on(rows))

    part.layers.append(each.layers.filter_map(layer => layer.on(rows)))
    for at, hold in each.holds {
      invariant every pixel: bus.Pixel {
        every setting: Setting {
          if rows.has(pixel)
              and not track.covers(asked.held[setting.register()].spans, setting, pixel) {
            effect.any_hold_asks(part.holds, setting, pixel)
              == (effect.asks(effects[..done], setting, pixel)
                or effect.any_hold_asks(each.holds[..at], setting, pixel))
          }
        }
      }

      cut = hold.on(rows) else continue
      held = asked.held[hold.setting.register()]
      if not held.includes(hold, rows.start(), rows.end()) { part.holds.push(cut) }
    }
  }

  prove every pixel: bus.Pixel {
    every beneath: Setting {
      if rows.has(pixel) {
        after_layers(part.layers, beneath, pixel)
          == after_layers(layers_of(effects), beneath, pixel)
      }
    }
  } by {
    request.cut_layers_stay_on_their_rows(layers_of(effects), rows, beneath, pixel)
  }

  part
}

// On these lines, the part does what the effects do, apart from holds that the request already has.
spec fn is_new_part(part: Effect, effects: [Effect], asked: Request, rows: Rows) -> Bool {
  every pixel: bus.Pixel {
    if rows.has(pixel) {
      do_the_same(part.layers, layers_of(effects), pixel) and every setting: Setting {
        track.covers(asked.held[setting.register()].spans, setting, pixel)
          or effect.any_hold_asks(part.holds, setting, pixel)
            == effect.asks(effects, setting, pixel)
      }
    }
  }
}

// Keeps to `suspect` while that's overloaded. Moving on to a stretch that the help brought with it
// could lead through all the effects, and again for the next misfit.
fn Strip.find_overloaded_stretch(self, suspect: Stretch?) -> Stretch? {
  proved require if suspect is some(stretch) { is_within(stretch, @rows) } else { true }
  claim if result is some(stretch) { @is_overloaded(stretch) }

  // The jobs that cross the strip's top or bottom may come only from cutting it out.
  (first, last) = (bus.turns_seen_by(@rows.start()), bus.turns_seen_by(@rows.end() - 1))
  var jobs = @draft.jobs.flat_map(some_jobs => some_jobs.value)
  proof joined_jobs_are_flat(@draft.jobs)
  jobs.retain(job => first <= job.opens and job.closes <= last)
  prove every stretch: Stretch {
    schedule.count_within(jobs, stretch.start, stretch.deadline)
      <= schedule.count_within(joined(@draft.jobs), stretch.start, stretch.deadline)
  }

  if suspect is some(stretch) and stretch.is_overloaded_by(jobs) { return stretch }
  _ = schedule.book(jobs) catch stretch { return stretch }
  none
}
