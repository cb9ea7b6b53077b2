// The helper processor's two instructions, and how a list of them is stored.
//
// Each is one big-endian 32-bit word:
//
//   move   1 byte: the register   3 bytes: the value
//   wait   1 byte: 0x80           2 bytes: the line, counted from the first blank one   1 byte: the slot

import ./bus { Line, Position, Slot }
import ./video { Register, Setting }

pub const word_size = 4
const wait_code = 0x80

pub type Instruction = wait(Position) | move(Setting)

// Each case has the offset of the word that's at fault.
pub type BadList = truncated(Size) | bad_word(Size)

pub BadList is Shown {
  fn text(self) -> Text {
    match self {
      :truncated(offset) => "the word at byte {offset} is incomplete"
      :bad_word(offset) => "the word at byte {offset} isn't a wait or a move"
    }
  }
}

pub fn Instruction.word(self) -> u32 {
  claim Instruction.from_word(result) == self

  match self {
    :wait(position) =>
      u32((wait_code << 24) + ((position.line + bus.blank_lines) << 8) + position.slot)
    :move(setting) => u32((setting.register() << 24) + setting.value())
  }
}

// Returns none if the word names a register, a value or a position that doesn't exist.
pub fn Instruction.from_word(word: u32) -> Instruction? {
  code = Int(word >> 24)
  operand = word & 0xff_ffff
  if code != wait_code { return :move(try Setting.of(try Register.of(code), operand)) }

  line = try Line.of(Int(operand >> 8) - bus.blank_lines)
  :wait(Position { line, slot: try Slot.of(operand & 0xff) })
}

// No damaged word is mistaken for the instruction that it once was.
pub proof fn each_instruction_has_one_word(word: u32) {
  claim if Instruction.from_word(word) is some(instruction) { instruction.word() == word }
}

// The bytes are the words of the list's instructions, and nothing more.
pub spec fn stores(bytes: [u8], list: [Instruction]) -> Bool {
  bytes.size == word_size * list.size
    and every i in 0..list.size { bytes.be32(word_size * i) == list[i].word() }
}

pub fn encode(list: [Instruction]) -> List<u8> {
  claim never panics
  claim stores(result, list)

  var bytes = List<u8>()
  for instruction in list { bytes.put_be32(instruction.word()) }

  bytes
}

pub fn decode(bytes: [u8]) -> List<Instruction> fails BadList {
  claim never panics
  claim if succeeds { stores(bytes, result) }
  claim every saved: List<Instruction> {
    if stores(bytes, saved) { succeeds and result == saved }
  }

  var list = List<Instruction>()
  for offset in 0..bytes.size by word_size {
    word = bytes.be32(offset) else fail :truncated(offset)
    list.push(Instruction.from_word(word) else fail :bad_word(offset))
  }

  list
}
