// The helper processor, which starts its list afresh with each frame.
//
// Every instruction takes one turn on the bus. A move writes its register in that turn. After a
// wait, the next instruction takes the first turn that isn't before the wait's position. The
// processor stops at the end of the list or of the frame.

import ./bus { Position, TurnCount }
import ./instructions { Instruction }
import ./video { Setting }

// A move, and the slot in which it's carried out.
pub data Write { position: Position, setting: Setting }

pub type Processor { list: [Instruction], at: Size, pub readonly turn: TurnCount }

pub fn Processor.new(list: [Instruction]) -> Processor { Processor { list, at: 0, turn: 0 } }

// Runs as far as the next move.
pub fn Processor.next_write(edit self) -> Write? {
  // Each write has a turn of its own, which is later than any that was used before.
  claim @turn >= old @turn
  claim if result is some(write) {
    @turn > old @turn and write.position == bus.position_of(@turn - 1)
  }

  while @at < @list.size and @turn < bus.turn_count {
    instruction = @list[@at]
    turn = @turn
    @at += 1
    @turn += 1
    match instruction {
      :wait(position) => @turn = max(@turn, bus.turns_before(position))
      :move(setting) => return Write { position: bus.position_of(turn), setting }
    }
  }

  none
}

// Lists the writes that a list makes in one frame.
pub fn timeline(list: [Instruction]) -> List<Write> {
  claim never panics
  claim every write in result { not write.position.is_fetch() }
  claim every i in 0..result.size {
    every j in 0..i { result[j].position.is_before(result[i].position) }
  }

  var processor = Processor(list), writes = List<Write>()
  loop {
    invariant every write in writes {
      not write.position.is_fetch() and bus.turns_before(write.position) < processor.turn
    }

    write = processor.next_write() else return writes
    writes.push(write)
  }
}
