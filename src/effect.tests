import random

fn on_line(y: Int) -> Area { Area { top: y, bottom: y + 1 } }

// Each hold and layer has a line of its own, so that they can be told apart.
fn mixed() -> Effect {
  var effect = Effect { name: "mixed" }
  effect.layer(:shift_x(0, -1), on_line(9))
  for y, setting in [
    Setting.scroll_y(1, 511),
    :color(2, 20),
    :view(1),
    :scroll_x(0, 4),
    :color(1, 10),
  ] {
    effect.hold(setting, on_line(y))
  }

  effect
}

// What `mixed` should become, given the lines of the holds that stay, and the new layers.
fn converted(staying: [Int], changes: [(Int, Change)]) -> Effect {
  Effect {
    name: "mixed",
    holds: staying.map(y => mixed().holds[y]),
    layers: changes.map(((y, change)) => Layer { change, area: on_line(y) }) + mixed().layers,
  }
}

test "every hold can become a cover, beneath the effect's own layers" {
  covers = List.filled_by(5, y => (y, Change.cover(mixed().holds[y].setting)))
  expect mixed().as_covers() == converted([], covers)
}

test "only scroll holds become shifts" {
  expect mixed().as_shifts() == converted([1, 2, 4], [(0, :shift_y(1, 511)), (3, :shift_x(0, 4))])
}

test "only color holds become tints" {
  expect mixed().as_tints(7) == converted([0, 2, 3], [(1, :tint(2, 20, 7)), (4, :tint(1, 10, 7))])
}

// Few sides and few settings, so that holds often meet, overlap and agree. Some areas are empty,
// and some reach past the screen.
const columns = [Int.min_value(), -2, 0, 1, 2, 63, 64, 200, 319, 320, Int.max_value()]
const lines = [Int.min_value(), -2, 0, 1, 2, 100, 239, 240, Int.max_value()]

const settings: List<Setting> = [
  :color(0, 5),
  :color(0, 6),
  :color(1, 5),
  :scroll_x(0, 5),
  :scroll_x(0, 6),
  :scroll_x(1, 5),
  :scroll_y(0, 5),
  :view(1),
]

fn any_sides(edit rng: random.Rng, choices: [Int]) -> (Int, Int) {
  (first, second) = (choices[rng.below(choices.size)], choices[rng.below(choices.size)])
  if rng.chance(0.9) { (min(first, second), max(first, second)) } else { (first, second) }
}

// The effect has a layer of its own twice over, which has to stay so.
fn overlapping(seed: u32) -> Effect {
  var rng = random.new(seed), effect = Effect { name: "overlapping" }
  kinds = List.filled_by(rng.between(1, 5), _ => settings[rng.below(settings.size)])
  for _ in 0..rng.below(14) {
    ((left, right), (top, bottom)) = (any_sides(edit rng, columns), any_sides(edit rng, lines))
    effect.hold(kinds[rng.below(kinds.size)], Area { left, top, right, bottom })
  }

  for change in [Change.tint(0, 5, 7), :shift_x(0, 5)] {
    for _ in 0..2 { effect.layer(change, Area { bottom: 100 }) }
  }

  effect
}

fn shift_or_tint_for(setting: Setting, is_tint: Bool) -> Change? {
  match setting {
    :color(ink, rgb) if is_tint => :tint(ink, rgb, 7)
    :scroll_x(view, offset) if not is_tint => :shift_x(view, offset)
    :scroll_y(view, offset) if not is_tint => :shift_y(view, offset)
    else => none
  }
}

fn changes_at(layers: [Layer], x: Int, y: Int) -> List<Change> {
  layers.filter(layer => layer.area.has(x, y)).map(layer => layer.change)
}

test "each value that's held at a pixel shifts or tints it once, in its first place" (
  seed: u32,
  is_tint: Bool,
) {
  effect = overlapping(seed)
  made = if is_tint { effect.as_tints(7) } else { effect.as_shifts() }
  expect made.holds == effect.holds.filter(hold => shift_or_tint_for(hold.setting, is_tint) is none)
  expect made.layers.last_items(effect.layers.size) == effect.layers

  // These pixels are on both sides of every edge.
  var has_repeats = false
  for x in [0, 1, 2, 62, 63, 64, 199, 200, 318, 319] {
    for y in [0, 1, 2, 99, 100, 238, 239] {
      var wanted = List<Change>()
      for hold in effect.holds.filter(each => each.area.has(x, y)) {
        change = shift_or_tint_for(hold.setting, is_tint) else continue
        if wanted.has(change) { has_repeats = true } else { wanted.push(change) }
      }

      expect changes_at(made.layers, x, y) == wanted + changes_at(effect.layers, x, y)
    }
  }

  // With no such overlap, each hold makes one layer that has its very area.
  whole = effect.holds.filter_map(hold => {
    Layer { change: try shift_or_tint_for(hold.setting, is_tint), area: hold.area }
  })

  if not has_repeats { expect made.layers == whole + effect.layers }
}

test "each hold becomes one cover, however the holds overlap" (seed: u32) {
  effect = overlapping(seed)
  covers = effect.holds.map(hold => Layer { change: :cover(hold.setting), area: hold.area })
  expect effect.as_covers() == Effect { name: effect.name, layers: covers + effect.layers }
}

test "an empty hold between two that overlap doesn't hide that they do" {
  empty = each(Area { left: 320, right: 0 }, Area { top: 240, bottom: 0 })
  holds = [Area {}, empty, Area {}].map(area => Hold { setting: :color(0, 5), area })
  expect changes_at(Effect { name: "twice", holds }.as_tints(7).layers, 0, 0) == [:tint(0, 5, 7)]
}

test "a hold for every pixel, in any order, makes a layer for every pixel" {
  var holds = List.filled_by(320 * 240, pixel => {
    area = Area {
      left: pixel % 320,
      right: pixel % 320 + 1,
      top: pixel / 320,
      bottom: pixel / 320 + 1,
    }

    Hold { setting: :color(0, u32(pixel % 3)), area }
  })

  var rng = random.new(1)
  if each(true, false) { rng.shuffle(edit holds) }
  tints = holds.map(hold => Layer { change: :tint(0, hold.setting.value(), 7), area: hold.area })
  expect Effect { name: "once", holds }.as_tints(7).layers == tints
  expect Effect { name: "twice", holds: holds + holds }.as_tints(7).layers == tints
}
