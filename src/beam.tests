import random
import ./bus { Position }
import ./plain_console
import ./samples

const red: Rgb = 0xff0000

test "a write shows from the first pixel of its slot" {
  var beam = Beam()
  frame = beam.run([:wait(Position { line: 2, slot: 24 }), :move(:color(0, red))], Sheet())
  expect frame.find(red) == 2 * 320 + 16
  expect frame.count(pixel => pixel == red) == 320 * 240 - (2 * 320 + 16)
}

test "the registers keep their values into the next frame" {
  var beam = Beam()
  _ = beam.run([:wait(Position { line: 239, slot: 98 }), :move(:color(0, red))], Sheet())
  expect beam.run([], Sheet()).all(pixel => pixel == red)
}

test "a view wraps around the sheet" {
  var sheet = Sheet(), beam = Beam()
  sheet.set(0, 0, 1)
  list: List<Instruction> = [
    :move(:color(1, red)),
    :move(:scroll_x(1, video.wrap_offset(-10))),
    :move(:scroll_y(1, video.wrap_offset(-3))),
    :move(:view(1)),
  ]

  expect beam.run(list, sheet).find(red) == 3 * 320 + 10
}

test "the beam agrees with one that draws a pixel at a time" (seed: u32) {
  var rng = random.new(seed), list = List<Instruction>()
  for line in -22..240 {
    if rng.chance(0.5) { list.push(:wait(Position { line, slot: rng.below(100) })) }
    for _ in 0..rng.below(40) { list.push(:move(samples.any_setting(edit rng))) }
  }

  sheet = samples.noisy_sheet()
  var registers = samples.any_registers(edit rng)
  var beam = Beam(registers)
  expect beam.run(list, sheet) == plain_console.frame(list, sheet, edit registers)
  expect beam.registers == registers
}
