// Made-up inputs that several modules' tests use.

import random { Rng }
import ./change { Change }
import ./effect { Area, Effect }
import ./video { Registers, Setting, Sheet }

// Every ink is likely at every pixel, so a wrong register soon shows.
pub fn noisy_sheet() -> Sheet {
  var rng = random.new(1)
  Sheet.painted_by((_, _) => u8(rng.below(16)))
}

pub fn any_setting(edit rng: Rng) -> Setting {
  match rng.below(5) {
    0 => :view(u8(rng.below(2)))
    1 => :scroll_x(u8(rng.below(2)), u16(rng.below(512)))
    2 => :scroll_y(u8(rng.below(2)), u16(rng.below(512)))
    else => :color(u8(rng.below(16)), u32(rng.below(1 << 24)))
  }
}

pub fn any_registers(edit rng: Rng) -> Registers {
  var registers = Registers {}
  for _ in 0..100 { registers.set(any_setting(edit rng)) }
  registers
}

// Tiles of one ink each, a few pixels wide, so that a color's windows come in every size.
pub fn tiled_sheet(edit rng: Rng) -> Sheet {
  wide = rng.between(2, if rng.chance(0.7) { 9 } else { 90 })
  high = rng.between(1, 60)
  inks = if rng.chance(0.7) { 16 } else { rng.between(2, 16) }
  tiles = rng.bytes(1021)
  Sheet.painted_by((x, y) => u8(tiles[(x / wide + y / high * 171) % 1021] % inks))
}

// The edges come from short lists, so that effects often meet, overlap and compete for slots.
const columns = [-5, 0, 8, 16, 96, 100, 101, 104, 160, 312, 319, 320, 400]
const lines = [-3, 0, 1, 50, 51, 52, 60, 238, 239, 240, 300]

fn any_area(edit rng: Rng) -> Area {
  top = rng.below(lines.size - 1)
  band = Area { top: lines[top], bottom: lines[min(top + rng.between(1, 3), lines.size - 1)] }
  if rng.chance(0.7) { return band }
  left = rng.below(columns.size - 1)
  Area { ..band, left: columns[left], right: columns[rng.between(left, columns.size - 1)] }
}

pub fn any_effect(edit rng: Rng, name: Str) -> Effect {
  var effect = Effect { name }
  area = any_area(edit rng)
  match rng.below(5) {
    0 => {
      rgb = u32(rng.below(2))
      for ink in rng.below(4)..rng.between(12, 16) { effect.hold(:color(u8(ink), rgb), area) }
    }
    1 => {
      // Cells with palettes of their own ask for about as many writes as the bus can make.
      cell = 8 * rng.between(1, 12)
      for y in area.top..min(area.bottom, area.top + 4) {
        for left in 0..320 by cell {
          part = Area { left, right: left + cell, top: y, bottom: y + 1 }
          for ink in 0..16 { effect.hold(:color(u8(ink), u32(rng.below(9))), part) }
        }
      }
    }
    2 => {
      view = u8(rng.below(2))
      for y in area.top..area.bottom {
        effect.hold(:scroll_x(view, u16(rng.below(512))), Area { ..area, top: y, bottom: y + 1 })
      }
    }
    3 => effect.hold(:view(u8(rng.below(2))), area)
    else => for _ in 0..rng.below(6) { effect.hold(any_setting(edit rng), any_area(edit rng)) }
  }

  effect
}

// Makes a long list of effects, in runs that mostly fit and runs that mostly don't.
pub fn crowd(edit rng: Rng, count: Size) -> List<Effect> {
  var is_unruly = false
  List.filled_by(count, i => {
    if rng.chance(if is_unruly { 0.3 } else { 0.08 }) { is_unruly = not is_unruly }
    if is_unruly {
      any_effect(edit rng, "effect {i}")
    } else {
      small_effect(edit rng, "effect {i}")
    }
  })
}

// Makes effects that often need their neighbors, since each is a piece of one that was cut up at
// any column. The pieces of one come in any order, and sometimes a stranger comes between them.
pub fn pieces(edit rng: Rng) -> List<Effect> {
  var effects = List<Effect>()
  for whole in 0..rng.between(2, 4) {
    top = lines[rng.below(lines.size - 1)]
    band = Area { top, bottom: top + rng.between(1, 4) }
    settings = List.filled_by(rng.between(1, 3), _ => any_setting(edit rng))
    cuts = [0] + List.filled_by(rng.between(1, 3), _ => rng.below(320)).sorted() + [320]
    var parts = List.filled_by(cuts.size - 1, i => {
      var piece = Effect { name: "piece {i} of {whole}" }
      for setting in settings {
        piece.hold(setting, Area { ..band, left: cuts[i], right: cuts[i + 1] })
      }

      piece
    })

    if rng.chance(0.5) { parts.push(any_effect(edit rng, "stranger {whole}")) }
    if rng.chance(0.5) { rng.shuffle(edit parts) }
    effects.append(parts)
  }

  effects
}

// Makes a stack of effects whose sides creep along a few lines, so that each lies over the edges of
// those before it. A few have other areas, and may hide some of those lines or clash there.
pub fn stack(edit rng: Rng) -> List<Effect> {
  settings = List.filled_by([1, 2, 16][rng.below(3)], _ => any_setting(edit rng))
  top = [0, 50, 236][rng.below(3)]
  var area = Area {
    left: 8 * rng.below(2),
    right: rng.between(90, 104),
    top,
    bottom: top + rng.between(1, 4),
  }

  List.filled_by(rng.between(4, 16), i => {
    area.right += rng.below(4)
    if rng.chance(0.1) { area.bottom += 1 }
    own = if rng.chance(0.8) { area } else { Area { top, bottom: top + rng.between(1, 4) } }
    var step = Effect { name: "step {i}" }
    is_held = rng.chance(0.25)
    for setting in settings {
      if is_held { step.hold(setting, own) } else { step.layer(any_change(edit rng, setting), own) }
    }

    if rng.chance(0.05) { any_effect(edit rng, "stranger {i}") } else { step }
  })
}

fn small_effect(edit rng: Rng, name: Str) -> Effect {
  var effect = Effect { name }
  top = rng.below(240)
  band = Area { top, bottom: top + rng.between(1, 4) }
  match rng.below(20) {
    // These two fit only if they're in one run, or their ink isn't shown where they meet.
    0 => effect.hold(:color(0, 1), Area { top: 70, bottom: 72, right: 101 })
    1 => effect.hold(:color(0, 1), Area { top: 70, bottom: 72, left: 101 })

    // Scrolling can make this fit, or spoil it.
    2 => effect.hold(:color(u8(rng.below(16)), 1), Area { ..band, left: rng.below(320) })
    else => effect.hold(any_setting(edit rng), band)
  }

  effect
}

// Turns some of the effects' holds into layers, and adds a few more. Some effects get a lid before
// or after them, which covers the whole of their lines, so it may hide their edges.
pub fn layered(edit rng: Rng, effects: [Effect]) -> List<Effect> {
  var made = List<Effect>()
  for effect in effects {
    var changed = Effect { name: effect.name }, lid = Effect { name: "lid of {effect.name}" }
    share = [0.0, 0.0, 0.5, 1.0][rng.below(4)]
    for hold in effect.holds {
      if rng.chance(share) {
        changed.layer(any_change(edit rng, hold.setting), hold.area)
      } else {
        changed.hold(hold.setting, hold.area)
      }
    }

    if effect.holds.first() is some(hold) and rng.chance(0.3) {
      changed.layer(any_change(edit rng, hold.setting), any_area(edit rng))
    }

    if rng.chance(0.3) {
      for hold in effect.holds {
        lid.layer(:cover(hold.setting), Area { top: hold.area.top, bottom: hold.area.bottom })
      }
    }

    made.push(changed)
    if not lid.layers.is_empty() { made.insert(made.size - Int(rng.chance(0.3)), lid) }
  }

  made
}

// Makes a change to a setting's register, which sometimes changes nothing.
fn any_change(edit rng: Rng, setting: Setting) -> Change {
  if rng.chance(0.4) { return :cover(setting) }
  distance =
    [0, -512, 256, Int.max_value(), Int.min_value() + 1, rng.between(-999, 999)][rng.below(6)]
  match setting {
    :color(ink, _) => :tint(ink, u32(rng.below(1 << 24)), u8(rng.between(-50, 300).clamp(0, 255)))
    :scroll_x(view, _) => :shift_x(view, distance)
    :scroll_y(view, _) => :shift_y(view, distance)
    :view(view) => :cover(:view(1 - view))
  }
}
