// Claims about the calls that a game makes, where no one function of the package can carry them.

import ./beamfx { Beam, Effect, Instruction, Pixel, Position, Registers, Rgb, Sheet }
import ./src/bank
import ./src/beam { is_drawn }
import ./src/processor
import ./src/promise
import ./src/report
import ./src/video

// `Beam.run` lends its frame, and such a function can't have claims, so its claims are here.
pub fn run_is_safe(edit beam: Beam, list: [Instruction], sheet: Sheet) {
  claim never allocates
  claim never frees
  claim never panics
  claim terminates

  _ = beam.run(list, sheet)
}

// Whatever the list, each pixel is drawn from what the registers hold as the beam passes it.
pub fn run_follows_list(edit beam: Beam, list: [Instruction], sheet: Sheet) -> List<Rgb> {
  claim is_drawn(
    result,
    processor.writes_of(list),
    old beam.registers,
    sheet,
    beamfx.width * beamfx.height,
  )

  copy beam.run(list, sheet)
}

// A list that's saved and loaded again is the same list.
pub proof fn list_survives_saving(list: [Instruction]) {
  claim beamfx.decode(beamfx.encode(list)) == list
}

// So is one that's saved in a bank, of any size that `encode_bank` accepts.
pub proof fn list_survives_a_bank(list: [Instruction], size: Size) {
  claim if beamfx.encode_bank(list, size) returns bytes { beamfx.decode_bank(bytes) == list }
}

// A bank of the size that saving asks for is never refused.
pub proof fn needed_size_is_enough(list: [Instruction], size: Size) {
  claim if beamfx.encode_bank(list, size) fails :too_small(needed) {
    beamfx.encode_bank(list, needed) succeeds
  }
}

// Any woven list can be saved in a bank of four bytes for each instruction, or a larger one. It
// loads as the same list from there, and from a bank that was padded by hand.
pub proof fn woven_list_survives_a_bank(
  effects: [Effect],
  base: Registers,
  sheet: read Sheet?,
  padded: [u8],
) {
  spec list = beamfx.weave_what_fits(effects, base, sheet).list

  claim if beamfx.weave(effects, base, sheet) returns whole { whole == list }
  claim if padded.size >= 4 * list.size {
    beamfx.encode_bank(list, padded.size) returns bytes and beamfx.decode_bank(bytes) == list
  }

  claim if bank.stores(padded, list) { beamfx.decode_bank(padded) == list }
}

// With a wait at its end, any list can be saved in a bank that has room, and makes the same writes.
pub proof fn last_wait_is_harmless(list: [Instruction], position: Position) {
  claim not bank.ends_in_black(list + [:wait(position)])
  claim processor.writes_of(list + [:wait(position)]) == processor.writes_of(list)
}

// The picture that the game gets back has the color that was asked for at every pixel, whatever the
// beam drew before. That holds for a list that was woven for this sheet, or for none.
pub fn picture_is_as_asked(
  edit beam: Beam,
  effects: [Effect],
  base: Registers,
  sheet: Sheet,
  is_sheet_known: Bool,
) -> (List<Rgb>, List<beamfx.Misfit>) {
  spec shown = report.accepted(effects, result.1)
  claim result.0.size == beamfx.width * beamfx.height
  claim every pixel: Pixel {
    result.0[pixel] == sheet.color_at(promise.requested(shown, base, pixel), pixel)
  }

  woven_for: read Sheet? = if is_sheet_known { sheet } else { none }
  woven = beamfx.weave_what_fits(effects, base, woven_for)
  spec start = beam.registers
  spec kept = report.accepted(effects, woven.misfits)
  frame = copy beam.run(woven.list, sheet)
  prove every pixel: Pixel {
    frame[pixel] == sheet.color_at(promise.requested(kept, base, pixel), pixel)
  } by {
    held = processor.registers_at(processor.writes_of(woven.list), start, pixel)
    other_registers_dont_show(held, promise.requested(kept, base, pixel), sheet, woven_for, pixel)
  }

  (frame, woven.misfits)
}

// `depends_on` leaves out no register that could change a pixel's color.
proof fn other_registers_dont_show(
  held: Registers,
  wanted: Registers,
  sheet: Sheet,
  woven_for: read Sheet?,
  pixel: Pixel,
) {
  require if woven_for is some(known) { identical(known, sheet) } else { true }
  require every register: video.Register {
    if video.depends_on(pixel, register, wanted, woven_for) {
      held.get(register) == wanted.get(register)
    }
  }

  claim sheet.color_at(held, pixel) == sheet.color_at(wanted, pixel)
}
