// Why the base always fits.

part of weaver

// With no effects, a list can just set every register in the blank lines.
proof fn base_can_fit(base: Registers, sheet: read Sheet?) {
  claim promise.can_fit([], base, sheet)

  list = base_list(base, video.register_count)

  prove every pixel: bus.Pixel {
    every start: Registers {
      every register: Register {
        processor.registers_at(processor.writes_of(list), start, pixel).get(register)
          == base.get(register)
      }
    }
  } by {
    base_list_sets(base, video.register_count, start, pixel, register)
  }

  prove promise.delivers(list, [], base, sheet)
}

spec fn base_list(base: Registers, count: Int) -> [Instruction] {
  require 0 <= count <= video.register_count
  claim result.size == count and processor.turn_after(result) == count

  if count == 0 {
    []
  } else {
    base_list(base, count - 1) + [Instruction.move(base.get(count - 1))]
  }
}

proof fn base_list_sets(
  base: Registers,
  count: Int,
  start: Registers,
  pixel: bus.Pixel,
  register: Register,
) {
  require register < count <= video.register_count
  claim processor.registers_at(processor.writes_of(base_list(base, count)), start, pixel)
      .get(register)
    == base.get(register)

  if register < count - 1 { base_list_sets(base, count - 1, start, pixel, register) }
}
