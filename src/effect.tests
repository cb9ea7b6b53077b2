fn on_line(y: Int) -> Area { Area { top: y, bottom: y + 1 } }

// Each hold and layer has a line of its own, so that they can be told apart.
fn mixed() -> Effect {
  var effect = Effect { name: "mixed" }
  effect.layer(:shift_x(0, -1), on_line(9))
  for y, setting in [
    Setting.scroll_y(1, 511),
    :color(2, 20),
    :view(1),
    :scroll_x(0, 4),
    :color(1, 10),
  ] {
    effect.hold(setting, on_line(y))
  }

  effect
}

// What `mixed` should become, given the lines of the holds that stay, and the new layers.
fn converted(staying: [Int], changes: [(Int, Change)]) -> Effect {
  Effect {
    name: "mixed",
    holds: staying.map(y => mixed().holds[y]),
    layers: changes.map(((y, change)) => Layer { change, area: on_line(y) }) + mixed().layers,
  }
}

test "every hold can become a cover, beneath the effect's own layers" {
  covers = List.filled_by(5, y => (y, Change.cover(mixed().holds[y].setting)))
  expect mixed().as_covers() == converted([], covers)
}

test "only scroll holds become shifts" {
  expect mixed().as_shifts() == converted([1, 2, 4], [(0, :shift_y(1, 511)), (3, :shift_x(0, 4))])
}

test "only color holds become tints" {
  expect mixed().as_tints(7) == converted([0, 2, 3], [(1, :tint(2, 20, 7)), (4, :tint(1, 10, 7))])
}
