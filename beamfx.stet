// A fantasy console's helper processor, and a builder that weaves picture effects into one list of
// timed register writes for it.

pub module

import ./src/bank
import ./src/beam
import ./src/bus
import ./src/change
import ./src/effect
import ./src/instructions
import ./src/processor
import ./src/promise
import ./src/report
import ./src/video
import ./src/weaver

// The screen's size in pixels.
pub const width = bus.width
pub const height = bus.height

pub type Line = bus.Line
pub type Pixel = bus.Pixel
pub type Position = bus.Position
pub type Slot = bus.Slot

pub type Ink = video.Ink
pub type Offset = video.Offset
pub type Register = video.Register
pub type Registers = video.Registers
pub type Rgb = video.Rgb
pub type Setting = video.Setting
pub type Sheet = video.Sheet
pub type View = video.View

pub type BadList = instructions.BadList
pub type Beam = beam.Beam
pub type CannotSave = bank.CannotSave
pub type Instruction = instructions.Instruction
pub type Write = processor.Write

pub type Area = effect.Area
pub type Change = change.Change
pub type Effect = effect.Effect
pub type Hold = effect.Hold
pub type Layer = effect.Layer
pub type Misfit = report.Misfit
pub type Reason = report.Reason
pub type Strength = change.Strength
pub type Woven = report.Woven

pub data DoesNotFit { misfits: List<Misfit> }

pub DoesNotFit is Shown {
  fn text(self) -> Text { @misfits.map(misfit => misfit.text()).join("; ") }
}

// Weaves the effects into one list, or fails if they don't all fit. Wherever no effect holds a
// register, it has its value in `base`. The effects' layers then apply on top, in order.
//
// With no sheet, the list is right for any artwork. With one, a color can also be changed wherever
// its ink isn't shown, so more effects fit, but the list has to be woven again if the sheet
// changes.
pub fn weave(effects: [Effect], base: Registers, sheet: read Sheet? = none) -> List<Instruction>
    fails DoesNotFit {
  claim never panics
  claim terminates
  claim if succeeds { promise.delivers(result, effects, base, sheet) }
  claim if succeeds { promise.all_agree(effects, base) }
  claim if promise.can_fit(effects, base, sheet) { succeeds }
  claim if fails DoesNotFit { misfits } { misfits == weave_what_fits(effects, base, sheet).misfits }

  Woven { list, misfits } = weave_what_fits(effects, base, sheet)
  if not misfits.is_empty() { fail DoesNotFit { misfits } }
  list
}

// Like `weave`, but carries on without the effects that don't fit. Earlier ones have priority.
pub fn weave_what_fits(effects: [Effect], base: Registers, sheet: read Sheet? = none) -> Woven {
  claim never panics
  claim terminates

  // Each effect is either shown whole, or left out whole and reported by name and screen line.
  claim promise.delivers(result.list, report.accepted(effects, result.misfits), base, sheet)
  claim promise.all_agree(report.accepted(effects, result.misfits), base)
  claim report.are_named(result.misfits, effects)

  // An effect is left out only if it can't join those kept before it, alone or with the next ones.
  claim every misfit in result.misfits {
    report.had_to_go(misfit.index, effects, result.misfits, base, sheet)
  }

  // So if the first few effects fit, nothing that comes after them can push one out. If they all
  // fit, there's no misfit.
  claim every count in 0..=effects.size {
    if promise.can_fit(effects[..count], base, sheet) {
      every misfit in result.misfits { misfit.index >= count }
    }
  }

  woven = weaver.weave_what_fits(effects, base, sheet)
  prove every count in 0..=effects.size {
    if promise.can_fit(effects[..count], base, sheet) {
      every misfit in woven.misfits { misfit.index >= count }
    }
  } by {
    report.first_effects_are_kept(count, effects, woven.misfits, base, sheet)
  }

  woven
}

// Turns any distance, even a negative one, into a value for a scroll register.
pub fn wrap_offset(distance: Int) -> Offset { video.wrap_offset(distance) }

// Stores a list in four bytes for each instruction.
pub fn encode(list: [Instruction]) -> List<u8> { instructions.encode(list) }

pub fn decode(bytes: [u8]) -> List<Instruction> fails BadList {
  claim never panics

  instructions.decode(bytes)
}

// Stores a list in a cartridge bank of `size` bytes: what `encode` returns, and then zero bytes.
//
// It fails if the bank is too small. Whatever the size, it refuses a list that ends with
// `:move(:color(0, 0))`, whose word is all zeros and would be lost with the filling. A wait after
// that move changes no pixel, and lets the list be saved. A woven list already has that wait.
pub fn encode_bank(list: [Instruction], size: Size) -> List<u8> fails CannotSave {
  claim never panics
  claim if succeeds { result.size == size and bank.stores(result, list) }
  claim succeeds == (4 * list.size <= size and not bank.ends_in_black(list))
  claim if bank.ends_in_black(list) {
    fails :ends_like_filling
  } else if 4 * list.size > size {
    fails :too_small(4 * list.size)
  }

  bank.encode(list, size)
}

// Loads the list that a cartridge bank holds, without the zero bytes that fill the rest of it.
pub fn decode_bank(bytes: [u8]) -> List<Instruction> fails BadList {
  claim never panics
  claim terminates
  claim if succeeds { bank.stores(bytes, result) }

  bank.decode(bytes)
}

// Lists the writes that a list makes in one frame, each with its bus slot.
pub fn timeline(list: [Instruction]) -> List<Write> {
  // No two writes share a bus slot, and none takes a fetch's.
  claim every write in result { not write.position.is_fetch() }
  claim every i in 0..result.size {
    every j in 0..i { result[j].position != result[i].position }
  }

  claim result == processor.writes_of(list)

  processor.timeline(list)
}
