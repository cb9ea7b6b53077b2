// A slow and obvious console, written from README.md. It shares only types with the package.

import ./bus { Position }
import ./instructions { Instruction }
import ./processor { Write }

pub fn is_free(line: Int, slot: Int) -> Bool {
  if slot < 8 { return false }
  line < 0 or slot < 20 or slot % 2 == 0
}

// Steps the processor through every slot of the frame.
pub fn writes(list: [Instruction]) -> List<Write> {
  var made = List<Write>(), next = 0, awaited = (-22, 0)
  for line in -22..240 {
    for slot in 0..100 {
      if not is_free(line, slot) or (line, slot) < awaited or next == list.size { continue }
      match list[next] {
        :wait(position) => awaited = (position.line, position.slot)
        :move(setting) => made.push(Write { position: Position { line, slot }, setting })
      }

      next += 1
    }
  }

  made
}
