test "the words, worked by hand" {
  expect Instruction.move(:color(3, 0xff8800)).word() == 0x03_ff8800
  expect Instruction.move(:scroll_x(1, 511)).word() == 0x11_0001ff
  expect Instruction.move(:scroll_y(0, 7)).word() == 0x12_000007
  expect Instruction.move(:view(1)).word() == 0x14_000001
  expect Instruction.wait(Position { line: -22, slot: 0 }).word() == 0x80_0000_00
  expect Instruction.wait(Position { line: 239, slot: 99 }).word() == 0x80_0105_63
  expect encode([:move(:color(3, 0xff8800))]) == [0x03, 0xff, 0x88, 0x00]
}

test "a list that's saved and loaded is the same list" (list: List<Instruction>) {
  expect decode(encode(list)) == list
}

test "a word that's just out of range is refused" {
  word: u32 = each(0x15_000000, 0x10_000200, 0x13_000200, 0x14_000002, 0x80_0106_00, 0x80_0000_64)
  expect decode(concat([[0, 0, 0, 0], word.be_bytes()])) fails :bad_word(4)
}

test "a list that ends within a word is refused" {
  expect decode(List.filled(each(5..8), u8(0))) fails :truncated(4)
}
