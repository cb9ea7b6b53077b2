// Why the misfits account for every effect, and why the base always fits.

part of weaver

proof fn later_misfit_changes_nothing(effects: [Effect], misfits: [Misfit], later: Misfit) {
  require later.index >= effects.size
  claim accepted(effects, misfits + [later]) == accepted(effects, misfits)
}

proof fn batch_is_accepted(effects: [Effect], misfits: [Misfit], start: Size) {
  require start <= effects.size, every misfit in misfits { misfit.index < start }
  claim accepted(effects, misfits) == accepted(effects[..start], misfits) + effects[start..]

  if start < effects.size {
    batch_is_accepted(effects[..effects.size - 1], misfits, start)
  }
}

// The first misfit would have fitted with the rest of those effects.
pub proof fn first_effects_are_kept(
  count: Size,
  effects: [Effect],
  misfits: [Misfit],
  base: Registers,
  sheet: read Sheet?,
) {
  require count <= effects.size, promise.can_fit(effects[..count], base, sheet)
  require are_named(misfits, effects)
  require every misfit in misfits { had_to_go(misfit.index, effects, misfits, base, sheet) }
  claim every misfit in misfits { misfit.index >= count }

  if misfits.first() is some(first) and first.index < count {
    none_is_missing(effects[..first.index], misfits)
  }
}

proof fn none_is_missing(effects: [Effect], misfits: [Misfit]) {
  require every misfit in misfits { misfit.index >= effects.size }
  claim accepted(effects, misfits) == effects
}

proof fn clash_stays(effects: [Effect], more: [Effect], base: Registers, sheet: read Sheet?) {
  require have_clash(effects)
  claim not promise.can_fit(effects, base, sheet) and no_run_fits(effects, more, base, sheet)
}

// With no effects, a list can just set every register in the blank lines.
proof fn base_can_fit(base: Registers, sheet: read Sheet?) {
  claim promise.can_fit([], base, sheet)

  list = base_list(base, video.register_count)

  prove every pixel: bus.Pixel {
    every start: Registers {
      every register: Register {
        processor.registers_at(processor.writes_of(list), start, pixel).get(register)
          == base.get(register)
      }
    }
  } by {
    base_list_sets(base, video.register_count, start, pixel, register)
  }

  prove promise.delivers(list, [], base, sheet)
}

spec fn base_list(base: Registers, count: Int) -> [Instruction] {
  require 0 <= count <= video.register_count
  claim result.size == count and processor.turn_after(result) == count

  if count == 0 {
    []
  } else {
    base_list(base, count - 1) + [Instruction.move(base.get(count - 1))]
  }
}

proof fn base_list_sets(
  base: Registers,
  count: Int,
  start: Registers,
  pixel: bus.Pixel,
  register: Register,
) {
  require register < count <= video.register_count
  claim processor.registers_at(processor.writes_of(base_list(base, count)), start, pixel)
      .get(register)
    == base.get(register)

  if register < count - 1 { base_list_sets(base, count - 1, start, pixel, register) }
}
