// Woven lists in cartridge banks, as a game would keep them.

import beamfx { Area, BadList, CannotSave, Instruction, Position, Registers, Rgb, Sheet }
import beamfx/effects { Bar }
import ./helpers { frame_of, holding, lines }

const navy: Rgb = 0x000080

// Color 0 is navy across the area, on a base of all zeros.
fn navy_across(area: Area) -> List<Instruction> fails beamfx.DoesNotFit {
  beamfx.weave([holding("sea", [:color(0, navy)], area)], Registers {})
}

// Checks each pixel that the list draws on a sheet of ink 0.
fn expect_navy_across(list: [Instruction], area: Area) {
  for pixel, rgb in frame_of(list) {
    expect rgb == if area.top <= pixel / beamfx.width < area.bottom { navy } else { 0 }
  }
}

test "a woven list comes back from its bank, with the black that it starts from" {
  sea = Area { top: 100, bottom: 240 }
  list = navy_across(sea)
  expect list.size == 21 and beamfx.encode(list).size == 84
  expect list.last() is some(:move(_))

  bank = beamfx.encode_bank(list, 256)
  expect bank == beamfx.encode(list) + List.filled(172, u8(0))
  expect beamfx.decode_bank(bank) == list
  expect_navy_across(beamfx.decode_bank(bank), sea)
}

test "a band on black ends with a wait, so it comes back from any bank that has room" {
  band = Area { top: 100, bottom: 110 }
  list = navy_across(band)
  expect list.size == 24 and list[22] == :move(:color(0, 0)) and list[23] is :wait(_)
  expect beamfx.encode_bank(list, 92) fails :too_small(96)

  by_hand = beamfx.encode(list) + List.filled(32, u8(0))
  loaded = beamfx.decode_bank(each(beamfx.encode_bank(list, each(96, 4096)), by_hand))
  expect loaded == list
  expect_navy_across(loaded, band)
}

test "a move to black in the frame's last free slot still gets its wait" {
  var base = Registers {}
  base.colors[0] = 0x0000ff
  corner = holding("corner", [:color(0, 0x000000)], Area { ..lines(239, 239), left: 312 })
  list = beamfx.weave([corner], base, Sheet())
  expect list.size == 7 and list.last() == :wait(Position { line: 239, slot: 99 })
  expect beamfx.timeline(list).last()?.position == Position { line: 239, slot: 98 }
  expect frame_of(list)[239 * beamfx.width + 311..][..2] == [0x0000ff, 0x000000]
  expect beamfx.encode_bank(list, 27) fails :too_small(28)
}

test "a bar that moves down a black screen can be saved in every frame" {
  for top in 0..beamfx.height {
    bar = effects.color_bars("bar", 0, [Bar { top, bottom: top + 15, color: 0xff4080 }])
    list = beamfx.weave([bar], Registers {})
    expect beamfx.decode_bank(beamfx.encode_bank(list, 4 * list.size)) == list
  }
}

test "an author's list that ends by making color 0 black is refused for that at every size" {
  list: List<Instruction> = [:move(:color(1, 0xff0000)), :move(:color(0, 0))]
  expect beamfx.encode_bank(list, each(0, 7, 8, 4096)) fails :ends_like_filling
}

test "a refusal says in words what's wrong" {
  expect beamfx.decode_bank([1, 2, 3, 4, 21, 0, 0, 0]) fails :bad_word(4)
  expect beamfx.decode([1, 2, 3, 4, 21, 0, 0, 0]) fails :bad_word(4)
  expect BadList.bad_word(4).text() == "the word at byte 4 isn't a wait or a move"

  expect beamfx.decode_bank([1, 2, 3, 4, 5]) fails :truncated(4)
  expect beamfx.decode([1, 2, 3, 4, 5]) fails :truncated(4)
  expect BadList.truncated(4).text() == "the word at byte 4 is incomplete"

  expect beamfx.encode_bank([:move(:color(0, 0x000000))], 8) fails :ends_like_filling
  expect CannotSave.ends_like_filling.text()
    == "the list's last move makes color 0 black, and looks like filling: add a wait after it"
}
