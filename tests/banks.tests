// Woven lists in cartridge banks, as a game would keep them.

import beamfx { Area, Effect, Instruction, Position, Registers, Rgb, Sheet }

const navy: Rgb = 0x000080

// Color 0 is navy across the area, on a base of all zeros.
fn navy_across(area: Area) -> List<Instruction> fails beamfx.DoesNotFit {
  var sea = Effect { name: "sea" }
  sea.hold(:color(0, navy), area)
  beamfx.weave([sea], Registers {})
}

// Checks each pixel that the list draws on a sheet of ink 0.
fn expect_navy_across(list: [Instruction], area: Area) {
  var beam = beamfx.Beam()
  for pixel, rgb in beam.run(list, Sheet()) {
    expect rgb == if area.top <= pixel / beamfx.width < area.bottom { navy } else { 0 }
  }
}

test "a woven list comes back from its bank, with the black that it starts from" {
  sea = Area { top: 100, bottom: 240 }
  list = navy_across(sea)
  expect list.size == 21 and beamfx.encode(list).size == 84

  bank = beamfx.encode_bank(list, 256)
  expect bank == beamfx.encode(list) + List.filled(172, u8(0))
  expect beamfx.decode_bank(bank) == list
  expect_navy_across(beamfx.decode_bank(bank), sea)
}

test "a band on black can be saved once its list ends with a wait" {
  band = Area { top: 100, bottom: 110 }
  var list = navy_across(band)
  expect list.last() == :move(:color(0, 0))
  expect beamfx.encode_bank(list, 256) fails :ends_like_filling

  list.push(:wait(Position { line: 239, slot: 99 }))
  loaded = beamfx.decode_bank(beamfx.encode_bank(list, 256))
  expect loaded == list
  expect_navy_across(loaded, band)
}
