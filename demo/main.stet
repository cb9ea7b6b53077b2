// Weaves one frame of the scene, runs it, and saves the picture as a BMP file.

import beamfx { Area, Beam, Rgb }
import cli
import io
import beamfx/effects
import ./scene

// Draws a sunset over a lake.
data Options {
  picture: cli.File,  // the BMP file to write
  frame: Int = 0,     // which frame of the animation
}

Options is cli.Cli { picture as "PICTURE", frame as "--frame N" }

fn main() -> u8 {
  options = cli.read<Options>("demo") catch e { return cli.report(e) }

  // The last effect holds the sky's color register too, to show how a misfit is reported.
  var wanted = scene.effects_at(options.frame)
  wanted.push(effects.gradient("fog", 0, Area { top: 96, bottom: 128 }, 0x808090, 0xffffff))

  sheet = scene.artwork()
  woven = beamfx.weave_what_fits(wanted, scene.base(), sheet)
  moves = woven.list.count(instruction => instruction is :move(_))
  Console.print(
    "{wanted.size - woven.misfits.size} effects in {moves} moves and {woven.list.size - moves} waits"
  )
  for misfit in woven.misfits { Console.print("{misfit}") }

  var beam = Beam()
  io.save(options.picture.path(), bmp(beam.run(woven.list, sheet)))
  0
}

fn bmp(pixels: [Rgb]) -> List<u8> {
  header_size = 54
  var file = copy "BM".bytes
  for field in [header_size + 4 * pixels.size, 0, header_size, 40, beamfx.width, beamfx.height] {
    file.put_le32(u32(field))
  }

  file.put_le16(1)   // planes
  file.put_le16(32)  // bits for each pixel
  file.grow_to(header_size, 0)
  for y in reverse 0..beamfx.height {
    for rgb in pixels[y * beamfx.width..(y + 1) * beamfx.width] { file.put_le32(rgb) }
  }

  file
}
