// A list in a cartridge bank, which has a fixed size: the list's words, and then zero bytes.

import ./instructions { BadList, Instruction, word_size }

// `too_small` has the number of bytes that the list needs.
pub type CannotSave = too_small(Size) | ends_like_filling

pub CannotSave is Shown {
  fn text(self) -> Text {
    match self {
      :too_small(needed) => "the bank is too small: the list needs {needed} bytes"
      :ends_like_filling =>
        "the list's last move makes color 0 black, and looks like filling: add a wait after it"
    }
  }
}

// The bank is the words of the list's instructions, and then nothing but zero bytes.
pub spec fn stores(bank: [u8], list: [Instruction]) -> Bool {
  end = word_size * list.size
  end <= bank.size
    and instructions.stores(bank[..end], list)
    and every i in end..bank.size { bank[i] == 0 }
}

pub spec fn ends_in_black(list: [Instruction]) -> Bool { list.last() is some(:move(:color(0, 0))) }

// Whether loading would take the list's last word for filling, and so return another list.
pub fn ends_like_filling(list: [Instruction]) -> Bool {
  claim result == ends_in_black(list)

  list.last() is some(last) and last.word() == 0
}

pub fn encode(list: [Instruction], size: Size) -> List<u8> fails CannotSave {
  claim never panics
  claim succeeds == (word_size * list.size <= size and not ends_in_black(list))
  claim if succeeds { result.size == size and stores(result, list) }
  claim if fails CannotSave(reason) {
    match reason {
      :too_small(needed) =>
        needed == word_size * list.size and needed > size and not ends_in_black(list)
      :ends_like_filling => ends_in_black(list)
    }
  }

  // No size would help, so this comes first.
  if ends_like_filling(list) { fail :ends_like_filling }

  var bank = instructions.encode(list)
  if bank.size > size { fail :too_small(bank.size) }
  bank.grow_to(size, 0)
  bank
}

// The list ends with the last word that has a byte other than zero.
pub fn decode(bank: [u8]) -> List<Instruction> fails BadList {
  claim never panics
  claim terminates
  claim if succeeds { stores(bank, result) and not ends_in_black(result) }
  claim every saved: List<Instruction> {
    if stores(bank, saved) and not ends_in_black(saved) { succeeds and result == saved }
  }

  last = bank.find_last_where(byte => byte != 0) else return []
  instructions.decode(bank.first_items((last + 1).round_up(word_size)))
}
