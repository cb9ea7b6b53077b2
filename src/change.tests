test "a cover replaces the value beneath it" {
  expect Change.cover(:view(1)).applied_to(:view(0)) == :view(1)
  expect Change.cover(:color(2, 7)).applied_to(:color(2, 9)) == :color(2, 7)
}

test "a shift wraps at 512, however far it goes" {
  expect Change.shift_x(0, 20).applied_to(:scroll_x(0, 510)) == :scroll_x(0, 18)
  expect Change.shift_y(1, -7).applied_to(:scroll_y(1, 3)) == :scroll_y(1, 508)
  expect Change.shift_x(1, Int.max_value()).applied_to(:scroll_x(1, 511)) == :scroll_x(1, 510)
  expect Change.shift_y(0, Int.min_value()).applied_to(:scroll_y(0, 5)) == :scroll_y(0, 5)
}

test "a tint mixes each channel by itself" {
  expect Change.tint(3, 0xffffff, 128).applied_to(:color(3, 0x204060)) == :color(3, 0x90a0b0)
  expect Change.tint(3, 0x12ff00, 0).applied_to(:color(3, 0xff0034)) == :color(3, 0xff0034)
  expect Change.tint(3, 0x12ff00, 255).applied_to(:color(3, 0xff0034)) == :color(3, 0x12ff00)
}

test "a mix is rounded to the nearest whole number" (beneath: u8, color: u8, strength: u8) {
  exact = (F64(beneath) * F64(255 - strength) + F64(color) * F64(strength)) / 255.0
  expect F64(mix(beneath, color, strength)) == exact.round()
}

test "a change leaves the other registers alone" {
  change = each(Change.cover(:color(1, 7)), :shift_x(1, 7), :shift_y(1, 7), :tint(1, 7, 255))
  other = each(Setting.color(0, 3), :scroll_x(0, 3), :scroll_y(0, 3), :view(1))
  expect change.applied_to(other) == other
}
