// The screen, and the timing of the bus that the helper processor shares with memory fetches.
//
// A frame is 22 blank lines and then 240 lines of picture. Each line has 100 bus slots:
//
//   0..8     memory refresh and sound, on every line
//   8..20    free, while the beam returns to the left edge
//   20..100  four pixels each. On a line of the picture, the odd slots fetch pixels
//
// A slot that no fetch takes is one of the processor's *turns*. They're numbered through the frame,
// so code that counts in turns can't collide with a fetch.

must not panic

pub const width = 320
pub const height = 240
pub const pixel_count = width * height

pub const blank_lines = 22
pub const slots_per_line = 100

const first_free_slot = 8
const first_visible_slot = 20
const pixels_per_slot = 4

const turns_in_margin = first_visible_slot - first_free_slot
const turns_per_blank_line = slots_per_line - first_free_slot
const turns_per_picture_line = turns_in_margin + (slots_per_line - first_visible_slot) / 2
const blank_turns = blank_lines * turns_per_blank_line

pub const turn_count = blank_turns + height * turns_per_picture_line

// The blank lines are negative, so that the others are numbered as they are on the screen.
pub type Line = Int where -blank_lines <= it < height
pub type Slot = Int where 0 <= it < slots_per_line

// One bus slot of the frame.
pub data Position { line: Line, slot: Slot }

pub type Turn = Int where 0 <= it < turn_count
pub type TurnCount = Int where 0 <= it <= turn_count

// Pixels are numbered in the order that the beam draws them. An Edge is the place just before the
// pixel of that number, or the end of the picture.
pub type Pixel = Int where 0 <= it < pixel_count
pub type Edge = Int where 0 <= it <= pixel_count

// A line of the picture.
pub type Row = Int where 0 <= it < height

// The whole lines `top..bottom` of the picture.
pub data Rows { top: Row, bottom: Int } where top < bottom <= height

pub fn Rows.start(self) -> Pixel { @top * width }
pub fn Rows.end(self) -> Edge { @bottom * width }
pub spec fn Rows.has(self, pixel: Pixel) -> Bool { @start() <= pixel < @end() }

// Whether a memory fetch takes this slot, so that the processor can't use it.
pub fn Position.is_fetch(self) -> Bool {
  @slot < first_free_slot or (@line >= 0 and @slot >= first_visible_slot and @slot % 2 == 1)
}

// The first pixel that sees a write made in this slot.
pub fn Position.first_pixel(self) -> Pixel {
  if @line < 0 { return 0 }
  @line * width + max(@slot - first_visible_slot, 0) * pixels_per_slot
}

pub spec fn Position.is_before(self, other: Position) -> Bool {
  @line < other.line or (@line == other.line and @slot < other.slot)
}

pub fn position_of(turn: Turn) -> Position {
  claim not result.is_fetch()

  if turn < blank_turns {
    return Position {
      line: turn / turns_per_blank_line - blank_lines,
      slot: first_free_slot + turn % turns_per_blank_line,
    }
  }

  line = (turn - blank_turns) / turns_per_picture_line
  nth = (turn - blank_turns) % turns_per_picture_line
  if nth < turns_in_margin { return Position { line, slot: first_free_slot + nth } }
  Position { line, slot: first_visible_slot + 2 * (nth - turns_in_margin) }
}

// Counts the turns before a slot, which is also the number of the first turn at or after it.
pub fn turns_before(position: Position) -> TurnCount {
  // No free slot is left out of the numbering.
  claim if not position.is_fetch() { result < turn_count and position_of(result) == position }
  claim every turn: Turn { (turn < result) == position_of(turn).is_before(position) }

  Position { line, slot } = position
  if line < 0 {
    return (line + blank_lines) * turns_per_blank_line + max(slot - first_free_slot, 0)
  }

  in_margin = (slot - first_free_slot).clamp(0, turns_in_margin)
  in_picture = (max(slot - first_visible_slot, 0) + 1) / 2
  blank_turns + line * turns_per_picture_line + in_margin + in_picture
}

// Counts the turns whose writes come soon enough for this pixel to see them.
pub fn turns_seen_by(pixel: Pixel) -> TurnCount {
  claim every turn: Turn {
    (turn < result) == (position_of(turn).first_pixel() <= pixel)
  }

  in_picture = pixel % width / (2 * pixels_per_slot) + 1
  blank_turns + pixel / width * turns_per_picture_line + turns_in_margin + in_picture
}

// Where the pixels begin that see at least this many turns.
pub fn first_to_see(turns: Int) -> Edge {
  claim every pixel: Pixel { (result <= pixel) == (turns <= turns_seen_by(pixel)) }

  if turns <= 0 { return 0 }
  if turns > turn_count { pixel_count } else { position_of(turns - 1).first_pixel() }
}

pub proof fn turns_are_in_order(earlier: Turn, later: Turn) {
  require earlier < later
  claim position_of(earlier).is_before(position_of(later))
}

pub proof fn turn_has_its_number(turn: Turn) { claim turns_before(position_of(turn)) == turn }
