import ./bus { Position }

const red_list: List<Instruction> = [
  :wait(Position { line: 100, slot: 8 }),
  :move(:color(1, 0xff0000)),
]

const red_words: List<u8> = [0x80, 0x00, 0x7a, 0x08, 0x01, 0xff, 0x00, 0x00]
const first_wait: Instruction = :wait(Position { line: -22, slot: 0 })
const black: Instruction = :move(:color(0, 0))

fn zeros(count: Size) -> List<u8> { List.filled(count, u8(0)) }

test "a bank is the list's words, and then zeros" {
  filling: Size = each(0, 3, 8)
  expect encode(red_list, 8 + filling) == red_words + zeros(filling)
  expect encode([first_wait], 8) == [0x80, 0, 0, 0, 0, 0, 0, 0]
}

test "the empty list makes a blank bank" {
  size: Size = each(0, 3, 4)
  expect encode([], size) == zeros(size)
}

test "a bank that's too small is refused, with the size that the list needs" {
  expect encode(red_list, each(0, 7)) fails :too_small(8)
  expect encode([black, first_wait], 7) fails :too_small(8)
  expect CannotSave.too_small(8).text() == "the bank is too small: the list needs 8 bytes"
}

test "a list whose last word looks like filling is refused, whatever the size" {
  list = each([black], [first_wait, black], red_list + [black])
  expect encode(list, 4 * list.size + each(-4, -1, 0, 1, 4, 100)) fails :ends_like_filling
}

test "a list that's saved in a bank and loaded is the same list" (
  start: List<Instruction>,
  end: List<Instruction>,
  spare: u8,
) {
  list = start + List.filled(each(0..=2), black) + end
  size = 4 * list.size + spare
  if list.last() == black {
    expect encode(list, size) fails :ends_like_filling
  } else {
    expect encode(list, size).size == size
    expect decode(encode(list, size)) == list
  }
}

test "a bank loads without its filling" {
  expect decode(red_words + zeros(each(0, 3, 8))) == red_list
}

test "a blank bank is the empty list" { expect decode(zeros(each(0, 3, 4, 4096))).is_empty() }

test "the zero bytes of the last word aren't filling" {
  expect decode([0x80, 0, 0, 0, 0, 0, 0, 0]) == [first_wait]
}

test "a zero word before the last instruction is a move" {
  expect decode(zeros(8) + red_words + zeros(4)) == [black, black] + red_list
}

test "a bad or incomplete word is refused with its offset" {
  expect decode([0x01, 0xff, 0, 0, 0x15, 0, 0, 0, 0, 0, 0, 0]) fails :bad_word(4)
  expect decode([0x01, 0xff, 0, 0, 0, 0x07]) fails :truncated(4)
  expect decode([0x80, 0, 0]) fails :truncated(0)
  expect decode(red_words + zeros(9) + [1]) fails :truncated(16)
}

test "the first of two faults is reported" {
  expect decode([0, 0, 0, 0, 0x15, 0, 0, 0, 0x07]) fails :bad_word(4)
}

// Takes the filling off the slow way: the odd bytes, and then a word at a time.
fn without_filling(bank: [u8]) -> List<u8> {
  var bytes = copy bank
  while not bytes.is_empty() {
    end = if bytes.size % 4 == 0 { 4 } else { bytes.size % 4 }
    if bytes.last_items(end) != zeros(end) { break }
    bytes.truncate(bytes.size - end)
  }

  bytes
}

test "every short bank of a few kinds of byte loads as its words do" {
  bank = List.filled_by(each(0..=9), _ => each(u8(0), 0x01, 0x80))
  wanted = instructions.decode(without_filling(bank)) catch fault {
    expect decode(bank) fails fault
    return
  }

  expect decode(bank) == wanted
}
