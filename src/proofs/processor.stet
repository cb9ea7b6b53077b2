// What no list can do.

part of processor

proof fn the_rest_is_dropped(list: [Instruction], at: Size) {
  require at <= list.size
  claim if turn_after(list[..at]) == bus.turn_count {
    turn_after(list) == bus.turn_count and writes_of(list) == writes_of(list[..at])
  }

  if at < list.size { the_rest_is_dropped(list[..list.size - 1], at) }
}

// Counts the writes in the turns `start..end` to the first few registers.
pub spec fn count_writes_below(writes: [Write], registers: Int, start: Int, end: Int) -> Int {
  writes.count(
    write => write.setting.register() < registers
      and start <= bus.turns_before(write.position) < end
  )
}

pub proof fn a_turn_has_one_write(list: [Instruction], registers: Int, start: Int, end: Int) {
  claim count_writes_below(writes_of(list), registers, start, end)
    <= max(min(end, turn_after(list)) - start, 0)

  if list.size > 0 {
    earlier = list[..list.size - 1]
    a_turn_has_one_write(earlier, registers, start, end)
  }
}

// A register changes between two pixels only if it's written in a turn that just the later one
// sees.
pub proof fn changes_need_writes(
  list: [Instruction],
  start: Registers,
  register: Register,
  first: Pixel,
  second: Pixel,
) {
  require bus.turns_seen_by(first) <= bus.turns_seen_by(second)
  claim count_writes(writes_of(list), register, bus.turns_seen_by(first), bus.turns_seen_by(second))
      > 0
    or registers_at(writes_of(list), start, first).get(register)
      == registers_at(writes_of(list), start, second).get(register)

  if list.size > 0 {
    earlier = list[..list.size - 1]
    changes_need_writes(earlier, start, register, first, second)
    if turn_after(earlier) < bus.turn_count { bus.turn_has_its_number(turn_after(earlier)) }
  }
}

// Until it's written, a register has what the last frame left in it.
pub proof fn first_value_needs_write(
  list: [Instruction],
  start: Registers,
  register: Register,
  pixel: Pixel,
) {
  claim count_writes(writes_of(list), register, 0, bus.turns_seen_by(pixel)) > 0
    or registers_at(writes_of(list), start, pixel).get(register) == start.get(register)

  if list.size > 0 {
    earlier = list[..list.size - 1]
    first_value_needs_write(earlier, start, register, pixel)
  }
}
