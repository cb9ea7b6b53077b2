// A fantasy console's helper processor, and a builder that weaves picture effects into one list of
// timed register writes for it.

pub module

import ./src/beam
import ./src/bus
import ./src/instructions
import ./src/processor
import ./src/video

// The screen's size in pixels.
pub const width = bus.width
pub const height = bus.height

pub type Line = bus.Line
pub type Pixel = bus.Pixel
pub type Position = bus.Position
pub type Slot = bus.Slot

pub type Ink = video.Ink
pub type Offset = video.Offset
pub type Register = video.Register
pub type Registers = video.Registers
pub type Rgb = video.Rgb
pub type Setting = video.Setting
pub type Sheet = video.Sheet
pub type View = video.View

pub type BadList = instructions.BadList
pub type Beam = beam.Beam
pub type Instruction = instructions.Instruction
pub type Write = processor.Write

// Turns any distance, even a negative one, into a value for a scroll register.
pub fn wrap_offset(distance: Int) -> Offset { video.wrap_offset(distance) }

// Stores a list in four bytes for each instruction.
pub fn encode(list: [Instruction]) -> List<u8> { instructions.encode(list) }

pub fn decode(bytes: [u8]) -> List<Instruction> fails BadList { instructions.decode(bytes) }

// Lists the writes that a list makes in one frame, each with its bus slot.
pub fn timeline(list: [Instruction]) -> List<Write> { processor.timeline(list) }
