// A fantasy console's helper processor, and a builder that weaves picture effects into one list of
// timed register writes for it.

pub module

import ./src/bus

pub type Pixel = bus.Pixel

pub type Slot = bus.Slot

pub type Line = bus.Line

// The screen's size in pixels.
pub const width = bus.width
pub const height = bus.height

pub type Position = bus.Position
