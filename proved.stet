// Claims about the calls that a game makes, where no one function of the package can carry them.

import ./beamfx { Beam, Instruction, Rgb, Sheet }

// `Beam.run` lends its frame, and such a function can't have claims, so its claims are here.
pub fn run_is_safe(edit beam: Beam, list: [Instruction], sheet: Sheet) {
  claim never allocates
  claim never frees
  claim never panics
  claim terminates

  _ = beam.run(list, sheet)
}

// A list that's saved and loaded again is the same list.
pub proof fn list_survives_saving(list: [Instruction]) {
  claim beamfx.decode(beamfx.encode(list)) == list
}
