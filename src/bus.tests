test "the turns are the slots that no fetch takes, in order" {
  var turns = 0
  for line in -22..240 {
    for slot in 0..100 {
      position = Position { line, slot }
      expect turns_before(position) == turns
      if position.is_fetch() { continue }
      expect position_of(turns) == position
      turns += 1
    }
  }

  expect turns == 14_504 and turn_count == 14_504
}

test "thirteen writes fit between one line's last pixel and the next line's first" {
  expect turns_seen_by(width) - turns_seen_by(width - 1) == 13
}

test "within a line, a write can land at every eighth pixel" {
  for x in 1..width {
    expect turns_seen_by(x) - turns_seen_by(x - 1) == Int(x % 8 == 0)
  }
}
