// How the misfits decide which effects are accepted.

part of report

pub proof fn batch_is_accepted(effects: [Effect], misfits: [Misfit], start: Size) {
  require start <= effects.size, every misfit in misfits { misfit.index < start }
  claim accepted(effects, misfits) == accepted(effects[..start], misfits) + effects[start..]

  if start < effects.size {
    batch_is_accepted(effects[..effects.size - 1], misfits, start)
  }
}

// The first misfit would have fitted with the rest of those effects.
pub proof fn first_effects_are_kept(
  count: Size,
  effects: [Effect],
  misfits: [Misfit],
  base: Registers,
  sheet: read Sheet?,
) {
  require count <= effects.size, promise.can_fit(effects[..count], base, sheet)
  require are_named(misfits, effects)
  require every misfit in misfits { had_to_go(misfit.index, effects, misfits, base, sheet) }
  claim every misfit in misfits { misfit.index >= count }

  if misfits.first() is some(first) and first.index < count {
    none_is_missing(effects[..first.index], misfits)
  }
}

proof fn none_is_missing(effects: [Effect], misfits: [Misfit]) {
  require every misfit in misfits { misfit.index >= effects.size }
  claim accepted(effects, misfits) == effects
}
