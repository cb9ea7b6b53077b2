// The helper processor, which starts its list afresh with each frame.
//
// Every instruction takes one turn on the bus. A move writes its register in that turn. After a
// wait, the next instruction takes the first turn that isn't before the wait's position. The
// processor stops at the end of the list or of the frame.

part proofs/processor

import ./bus { Pixel, Position, TurnCount }
import ./instructions { Instruction }
import ./video { Register, Registers, Setting }

// A move, and the slot in which it's carried out.
pub data Write { position: Position, setting: Setting }

// The turn that an instruction would take if it came after this list.
pub spec fn turn_after(list: [Instruction]) -> TurnCount {
  last = list.last() else return 0
  turn = turn_after(list[..list.size - 1])
  if turn == bus.turn_count { return turn }
  if last is :wait(position) { max(turn + 1, bus.turns_before(position)) } else { turn + 1 }
}

// The writes that a list makes in one frame.
pub spec fn writes_of(list: [Instruction]) -> [Write] {
  last = list.last() else return []
  earlier = list[..list.size - 1]
  if last is :move(setting) and turn_after(earlier) < bus.turn_count {
    return writes_of(earlier) + [Write { position: bus.position_of(turn_after(earlier)), setting }]
  }

  writes_of(earlier)
}

// What the registers hold as a pixel is drawn, if they held `start` when the frame began.
pub spec fn registers_at(writes: [Write], start: Registers, pixel: Pixel) -> Registers {
  last = writes.last() else return start
  earlier = registers_at(writes[..writes.size - 1], start, pixel)
  if last.position.first_pixel() <= pixel { earlier.after(last.setting) } else { earlier }
}

// Counts the writes to a register in the turns `start..end`.
pub spec fn count_writes(writes: [Write], register: Int, start: Int, end: Int) -> Int {
  writes.count(
    write => write.setting.register() == register
      and start <= bus.turns_before(write.position) < end
  )
}

pub type Processor { pub readonly list: [Instruction], at: Size, pub readonly turn: TurnCount }
  claim @at <= @list.size and @turn == turn_after(@list[..@at])

// The writes that have been made so far.
pub spec fn Processor.made(self) -> [Write] { writes_of(@list[..@at]) }

pub fn Processor.new(list: [Instruction]) -> Processor { Processor { list, at: 0, turn: 0 } }

// Runs as far as the next move.
pub fn Processor.next_write(edit self) -> Write? {
  // Each write has a turn of its own, which is later than any that was used before.
  claim @turn >= old @turn
  claim if result is some(write) {
    @turn > old @turn and write.position == bus.position_of(@turn - 1)
  }

  claim @list == old @list
  claim if result is some(write) {
    @made() == (old self).made() + [write]
  } else {
    (old self).made() == writes_of(@list)
  }

  while @at < @list.size and @turn < bus.turn_count {
    instruction = @list[@at]
    turn = @turn
    @at += 1
    @turn += 1
    match instruction {
      :wait(position) => @turn = max(@turn, bus.turns_before(position))
      :move(setting) => return Write { position: bus.position_of(turn), setting }
    }
  }

  proof the_rest_is_dropped(@list, @at)
  none
}

// Lists the writes that a list makes in one frame.
pub fn timeline(list: [Instruction]) -> List<Write> {
  claim never panics
  claim result == writes_of(list)
  claim every write in result { not write.position.is_fetch() }
  claim every i in 0..result.size {
    every j in 0..i { result[j].position.is_before(result[i].position) }
  }

  var processor = Processor(list), writes = List<Write>()
  loop {
    invariant processor.list == list and writes == processor.made()
    invariant every write in writes {
      not write.position.is_fetch() and bus.turns_before(write.position) < processor.turn
    }

    write = processor.next_write() else return writes
    writes.push(write)
  }
}
