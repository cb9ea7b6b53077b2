// Finds the next *run* of effects that fits beside those that are kept: the next effect alone, or
// together with some that follow it.
//
// In a stack of misfits, each has to be considered with every run of those that follow it, and a
// whole try for each would take minutes. So runs are ruled out in two cheaper ways. A run stays
// stuck until an effect asks for something new where it's stuck. After that, it's usually stuck on
// the same line as before, which a strip can show.

part proofs/search

import ./bus { Pixel, Row, Rows }
import ./effect { Effect, after_layers, layers_of }
import ./plan { Draft, Obstacle, Plan, Stuck, blocks, effects_of, is_sound_start }
import ./promise { no_run_fits }
import ./request { Request, ask_the_same }
import ./schedule { Stretch }
import ./strip { Strip, is_within, rows_of }
import ./track
import ./video { Registers, Setting, Sheet }

// What the search remembers from one run to the next. It saves time, and changes no answer.
pub type Search {
  // How many effects to try at once: twice the last run that fitted, or one after a misfit.
  batch_size: Int,

  // Where the last look for a stuck strip stopped. The next run is likely to be stuck there too.
  likely_line: Row,
}

// Most scenes fit, so the first try has all the effects.
pub fn Search.new(effect_count: Size) -> Search {
  Search { batch_size: effect_count, likely_line: 0 }
}

// Plans the kept effects with the first few of the others, and says how many. If no number of them
// fits, it fails with what stops the first one alone.
internal fn Search.next_run(
  edit self,
  kept: read Draft?,
  effects: [Effect],
  base: Registers,
  sheet: read Sheet?,
) -> (Plan, Size) fails Obstacle {
  proved require is_sound_start(kept, base, sheet) and not effects.is_empty()
  claim if succeeds {
    1 <= result.1 <= effects.size
      and result.0.is_for(effects_of(kept) + effects[..result.1], base, sheet)
  } else {
    no_run_fits(effects_of(kept), effects, base, sheet)
  }

  // Each try costs about as much as a whole frame, so it starts with a batch, and halves that.
  var count = @batch_size.clamp(1, effects.size)
  loop {
    decreases count

    longer = Plan(kept, effects[..count], base, sheet) catch obstacle {
      if count > 1 {
        count /= 2
        continue
      }

      found = @longer_run(proof_only(effects_of(kept)), effects, obstacle, base, sheet)
      @batch_size = if found is some((_, size)) { 2 * size } else { 1 }
      return found else fail obstacle
    }

    @batch_size = 2 * count
    return (longer, count)
  }
}

// An effect that doesn't fit alone may fit with the next ones, as when they hide its edge. Only the
// runs that can't be ruled out more cheaply are tried.
fn Search.longer_run(
  edit self,
  kept: ProofOnly<List<Effect>>,
  effects: [Effect],
  alone: Obstacle,
  base: Registers,
  sheet: read Sheet?,
) -> (Plan, Size)? {
  proved require not effects.is_empty() and alone.stops(kept + effects[..1], base, sheet)
  claim if result is some((longer, count)) {
    1 <= count <= effects.size and longer.is_for(kept + effects[..count], base, sheet)
  } else {
    no_run_fits(kept, effects, base, sheet)
  }

  var count = 1, obstacle = alone
  loop {
    decreases effects.size - count

    // The obstacle stops this run, and no shorter one fits.
    invariant 1 <= count <= effects.size
      and obstacle.stops(kept + effects[..count], base, sheet)
      and no_run_fits(kept, effects[..count - 1], base, sheet)

    // Nothing clears a clash.
    :stuck(stuck) = obstacle else return none

    tried = count
    count += try @shortest_hopeful_run(stuck, effects[count..], base, sheet)
    longer = Plan(stuck.draft, effects[tried..count], base, sheet) catch next {
      obstacle = next
      continue
    }

    return (longer, count)
  }
}

// Says how many of some further effects it takes before a draft that's stuck might fit, or returns
// none if no number of them would do.
fn Search.shortest_hopeful_run(
  edit self,
  stuck: Stuck,
  effects: [Effect],
  base: Registers,
  sheet: read Sheet?,
) -> Size? {
  spec before = stuck.draft.asked.effects

  proved require stuck.is_sound(base, sheet)
  claim if result is some(count) {
    1 <= count <= effects.size and no_run_fits(before, effects[..count - 1], base, sheet)
  } else {
    no_run_fits(before, effects, base, sheet)
  }

  whole = stuck.draft.asked
  proof runs_without_help_stay_stuck(whole, stuck.stretch, whole, effects, 0, base, sheet)
  var count = 1 + try find_help(whole, stuck.stretch, effects)
  var found = @first_stuck_strip(stuck, effects[..count], base, sheet)
  loop {
    decreases effects.size - count

    // Every shorter run has been ruled out.
    invariant 1 <= count <= effects.size and no_run_fits(before, effects[..count - 1], base, sheet)
    invariant if found is some(each) { each.rules_out(before + effects[..count], base, sheet) }

    // If no strip rules this run out, only a whole try can tell.
    last = found else return count
    part = last.strip.draft.asked
    proof plan.too_many_jobs_stop_every_list(last.strip.draft, last.stretch, base, sheet)
    proof runs_without_help_stay_stuck(part, last.stretch, whole, effects, count, base, sheet)
    tried = count
    count += 1 + try find_help(part, last.stretch, effects[count..])
    found = @next_stuck_strip(last, whole, effects[..count], tried, base, sheet)
  }
}

// Finds the first of some further effects that might clear an overloaded stretch. It stays unless
// something new is asked of the pixels that are drawn during it.
fn find_help(asked: Request, stretch: Stretch, effects: [Effect]) -> Size? {
  claim if result is some(found) { found < effects.size }
  claim is_untouched_by(asked, stretch, effects[..result else effects.size])

  (start, end) = (bus.first_to_see(stretch.start), bus.first_to_see(stretch.deadline + 1))
  effects.find_where(effect => {
    effect.holds.any(hold => not asked.held[hold.setting.register()].includes(hold, start, end))
      or effect.layers.any(layer => layer.reaches(start, end))
  })
}

spec fn is_untouched_by(asked: Request, stretch: Stretch, effects: [Effect]) -> Bool {
  every pixel: Pixel {
    if stretch.draws(pixel) {
      (every each in effects {
        every layer in each.layers { not layer.is_over(pixel) }
      })
        and every setting: Setting {
          if effect.asks(effects, setting, pixel) {
            track.covers(asked.held[setting.register()].spans, setting, pixel)
          }
        }
    }
  }
}

// A strip, and a stretch of it that's overloaded.
type StuckStrip { strip: Strip, stretch: Stretch }

spec fn StuckStrip.rules_out(self, effects: [Effect], base: Registers, sheet: read Sheet?) -> Bool {
  @strip.is_for(effects, base, sheet) and @strip.is_overloaded(@stretch)
}

// Returns none if the strip isn't stuck.
fn StuckStrip.of(take strip: Strip, suspect: Stretch?) -> StuckStrip? {
  proved require if suspect is some(stretch) { is_within(stretch, strip.rows) } else { true }
  claim if result is some(found) {
    identical(found.strip, old strip) and found.strip.is_overloaded(found.stretch)
  }

  stretch = try strip.find_overloaded_stretch(suspect)
  StuckStrip { strip, stretch }
}

// Tries to rule out a run that follows a stuck draft, beginning with the lines where that's stuck.
fn Search.first_stuck_strip(
  edit self,
  stuck: Stuck,
  run: [Effect],
  base: Registers,
  sheet: read Sheet?,
) -> StuckStrip? {
  proved require stuck.is_sound(base, sheet)
  claim if result is some(found) {
    found.rules_out(stuck.draft.asked.effects + run, base, sheet)
  }

  // A strip wouldn't show a clash on other lines. A whole try does, and that settles every longer
  // run at once.
  whole = stuck.draft.asked
  if whole.clashes_with(run) { return none }

  strip = try Strip(whole, run, rows_of(stuck.stretch), base, sheet)
  StuckStrip.of(strip, stuck.stretch) else @stuck_strip_elsewhere(whole, run, base, sheet)
}

// Tries to rule out a run, beginning with the strip that ruled out its first `tried` effects.
fn Search.next_stuck_strip(
  edit self,
  last: StuckStrip,
  whole: Request,
  run: [Effect],
  tried: Size,
  base: Registers,
  sheet: read Sheet?,
) -> StuckStrip? {
  proved require whole.is_sound(base)
  proved require tried <= run.size and last.rules_out(whole.effects + run[..tried], base, sheet)
  claim if result is some(found) { found.rules_out(whole.effects + run, base, sheet) }

  strip = try last.strip.extended(run[tried..], base, sheet)
  StuckStrip.of(strip, last.stretch) else @stuck_strip_elsewhere(whole, run, base, sheet)
}

// Stepping by this many lines visits them all, and spreads any number of visits evenly.
const scattering_step = 149

// Looks around the screen for two lines that rule the run out. The longer the run is, the more a
// whole try would cost, and the longer it looks.
fn Search.stuck_strip_elsewhere(
  edit self,
  whole: Request,
  run: [Effect],
  base: Registers,
  sheet: read Sheet?,
) -> StuckStrip? {
  proved require whole.is_sound(base)
  claim if result is some(found) { found.rules_out(whole.effects + run, base, sheet) }

  for _ in 0..min(run.size, bus.height) {
    rows = Rows { top: @likely_line, bottom: min(@likely_line + 2, bus.height) }
    strip = try Strip(whole, run, rows, base, sheet)
    if StuckStrip.of(strip, none) is some(found) { return found }
    @likely_line = (@likely_line + scattering_step) % bus.height
  }

  none
}
