// Why a line can be copied from the one above.

part of track

proof fn same_layers_make_the_same_line(by_line: ByLine, y: Row, beneath: Setting) {
  claim if 1 <= y < by_line.lines.size and by_line.lines[y] == by_line.lines[y - 1] {
    every pixel in y * bus.width..(y + 1) * bus.width {
      by_line.applied_to(beneath, pixel) == by_line.applied_to(beneath, pixel - bus.width)
    }
  }

  if 1 <= y < by_line.lines.size and by_line.lines[y] == by_line.lines[y - 1] {
    prove every pixel in y * bus.width..(y + 1) * bus.width {
      after_layers(by_line.lines[y], beneath, pixel)
        == after_layers(by_line.lines[y], beneath, pixel - bus.width)
    } by {
      pixel_is_like_the_one_above(by_line.lines[y], beneath, pixel)
    }
  }
}

proof fn pixel_is_like_the_one_above(layers: [Layer], beneath: Setting, pixel: Pixel) {
  spec y = pixel / bus.width

  require y > 0, are_on_line(layers, y), are_on_line(layers, y - 1)

  claim after_layers(layers, beneath, pixel) == after_layers(layers, beneath, pixel - bus.width)
}
