// A list in a cartridge bank, which has a fixed size: the list's words, and then zero bytes.

import ./instructions { BadList, Instruction, word_size }

// The list ends with the last word that has a byte other than zero.
pub fn decode(bank: [u8]) -> List<Instruction> fails BadList {
  last = bank.find_last_where(byte => byte != 0) else return []
  instructions.decode(bank.first_items((last + 1).round_up(word_size)))
}
