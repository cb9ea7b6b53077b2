// What a game asks for: registers that hold certain values across parts of the picture, and layers
// that change those values.

part overlap

import ./bus { Pixel, Rows }
import ./change { Change, Strength }
import ./video { Ink, Offset, Register, Rgb, Setting, View }

// The pixels in the columns `left..right` of the lines `top..bottom`. A side that's left out is the
// screen's. An area may reach past the screen, so that an effect can slide out of sight.
pub data Area { left: Int = 0, top: Int = 0, right: Int = bus.width, bottom: Int = bus.height }

pub fn Area.has(self, x: Int, y: Int) -> Bool { @left <= x < @right and @top <= y < @bottom }

// Cuts off what reaches past the screen, and returns the visible part, if there is any.
pub fn Area.on_screen(self) -> Area? {
  claim if result is some(part) {
    0 <= part.left < part.right <= bus.width and 0 <= part.top < part.bottom <= bus.height
  }

  claim every x in 0..bus.width {
    every y in 0..bus.height { @has(x, y) == (result is some(part) and part.has(x, y)) }
  }

  part = Area {
    left: max(@left, 0),
    top: max(@top, 0),
    right: min(@right, bus.width),
    bottom: min(@bottom, bus.height),
  }

  if part.left < part.right and part.top < part.bottom { part } else { none }
}

// Returns the part that's on some lines, if there is any.
internal fn Area.on(self, rows: Rows) -> Area? {
  part = Area { ..self, top: max(@top, rows.top), bottom: min(@bottom, rows.bottom) }
  if part.top < part.bottom { part } else { none }
}

pub data Hold { setting: Setting, area: Area }

// Changes one register across an area, on top of the holds and the layers before it.
pub data Layer { change: Change, area: Area }

internal fn Hold.on(self, rows: Rows) -> Hold? { Hold { ..self, area: try @area.on(rows) } }
internal fn Layer.on(self, rows: Rows) -> Layer? { Layer { ..self, area: try @area.on(rows) } }

// An effect is shown whole or not at all.
pub data Effect { name: Text, holds: List<Hold> = [], layers: List<Layer> = [] }

// Asks for a register to have a value throughout an area.
pub fn Effect.hold(edit self, setting: Setting, area: Area = Area {}) {
  claim @holds == old @holds + [Hold { setting, area }] and @name == old @name
  claim @layers == old @layers

  @holds.push(Hold { setting, area })
}

// Changes a register throughout an area, on top of the effect's other layers.
pub fn Effect.layer(edit self, change: Change, area: Area = Area {}) {
  claim @layers == old @layers + [Layer { change, area }] and @name == old @name
  claim @holds == old @holds

  @layers.push(Layer { change, area })
}

// Returns the effect with its holds turned into covers, beneath its own layers.
pub fn Effect.as_covers(self) -> Effect {
  var layers = @holds.map(hold => Layer { change: :cover(hold.setting), area: hold.area })
  layers.extend(@layers)
  Effect { name: @name, layers }
}

// Returns the effect with its scroll holds turned into shifts by their values. Where holds that
// agree overlap, only the first applies.
pub fn Effect.as_shifts(self) -> Effect {
  claim every view: View {
    every offset: Offset {
      result.applies_once(self, :scroll_x(view, offset), :shift_x(view, offset))
        and result.applies_once(self, :scroll_y(view, offset), :shift_y(view, offset))
    }
  }

  @with_holds_as_layers(setting => match setting {
    :scroll_x(view, offset) => Change.shift_x(view, offset)
    :scroll_y(view, offset) => Change.shift_y(view, offset)
    :color(_, _) | :view(_) => none
  })
}

// Returns the effect with its color holds turned into tints toward their colors. Where holds that
// agree overlap, only the first applies.
pub fn Effect.as_tints(self, strength: Strength) -> Effect {
  claim every ink: Ink {
    every rgb: Rgb {
      result.applies_once(self, :color(ink, rgb), :tint(ink, rgb, strength))
    }
  }

  @with_holds_as_layers(setting => {
    if setting is :color(ink, rgb) { Change.tint(ink, rgb, strength) } else { none }
  })
}

// Besides the original's own layers, the change applies once at each pixel where the original holds
// the setting, however many of its holds do, and at no other.
pub spec fn Effect.applies_once(self, original: Effect, setting: Setting, change: Change) -> Bool {
  every pixel: Pixel {
    times_applied(@layers, change, pixel)
      == times_applied(original.layers, change, pixel)
        + Int(any_hold_asks(original.holds, setting, pixel))
  }
}

pub spec fn times_applied(layers: [Layer], change: Change, pixel: Pixel) -> Int {
  layers.count(layer => layer.change == change and layer.is_over(pixel))
}

// Turns each hold that has a change into layers, which go where the holds were: beneath the
// effect's own. Shifts and tints add up, so a hold first loses the parts that only repeat another.
fn Effect.with_holds_as_layers(self, change_for: pure fn(Setting) -> Change?) -> Effect {
  proved require every first: Setting {
    every second: Setting {
      first == second or change_for(first) is none or change_for(first) != change_for(second)
    }
  }

  claim every setting: Setting {
    if change_for(setting) is some(change) { result.applies_once(self, setting, change) }
  }

  trimmed = trim_repeats(@holds, setting => change_for(setting) is not none)
  var effect = Effect { name: @name }
  for index, hold in @holds {
    invariant every setting: Setting {
      if change_for(setting) is some(change) { effect.stands_for(@holds[..index], setting, change) }
    }

    change = change_for(hold.setting) else {
      effect.holds.push(hold)
      continue
    }

    match trimmed.get(index) {
      some(parts) => effect.layer_each(change, parts)
      none => effect.layer(change, hold.area)
    }
  }

  effect.layers.extend(@layers)
  effect
}

// The effect's layers make the change once wherever these holds have the setting, and nowhere else.
spec fn Effect.stands_for(self, holds: [Hold], setting: Setting, change: Change) -> Bool {
  every pixel: Pixel {
    times_applied(@layers, change, pixel) == Int(any_hold_asks(holds, setting, pixel))
  }
}

fn Effect.layer_each(edit self, change: Change, areas: [Area]) {
  claim every each: Change {
    every pixel: Pixel {
      times_applied(@layers, each, pixel)
        == times_applied(old @layers, each, pixel)
          + if each == change {
            times_covered(areas, pixel % bus.width, pixel / bus.width)
          } else {
            0
          }
    }
  }

  for area in areas { @layer(change, area) }
}

pub spec fn Hold.asks(self, setting: Setting, pixel: Pixel) -> Bool {
  @setting == setting and @area.has(pixel % bus.width, pixel / bus.width)
}

pub spec fn any_hold_asks(holds: [Hold], setting: Setting, pixel: Pixel) -> Bool {
  any hold in holds { hold.asks(setting, pixel) }
}

// One of the effects asks for this setting at this pixel.
pub spec fn asks(effects: [Effect], setting: Setting, pixel: Pixel) -> Bool {
  any effect in effects { any_hold_asks(effect.holds, setting, pixel) }
}

// All the effects' layers, in the order that they apply.
pub spec fn layers_of(effects: [Effect]) -> [Layer] { effects.flat_map(effect => effect.layers) }

pub spec fn Layer.is_over(self, pixel: Pixel) -> Bool {
  @area.has(pixel % bus.width, pixel / bus.width)
}

// Whether the layer is over any of the pixels `start..end`.
internal fn Layer.reaches(self, start: bus.Edge, end: bus.Edge) -> Bool {
  claim result or every pixel in start..end { not @is_over(pixel) }

  area = @area.on_screen() else return false
  for y in max(area.top, start / bus.width)..min(area.bottom, end.ceil_div(bus.width)) {
    invariant every pixel in start..end { pixel / bus.width >= y or not @is_over(pixel) }

    if max(y * bus.width + area.left, start) < min(y * bus.width + area.right, end) { return true }
  }

  false
}

// What a setting becomes at a pixel, once each layer that's over it has applied in turn.
pub spec fn after_layers(layers: [Layer], beneath: Setting, pixel: Pixel) -> Setting {
  claim result.register() == beneath.register()

  last = layers.last() else return beneath
  earlier = after_layers(layers[..layers.size - 1], beneath, pixel)
  if last.is_over(pixel) { last.change.applied_to(earlier) } else { earlier }
}

pub proof fn layers_apply_in_turn(first: [Layer], second: [Layer], beneath: Setting, pixel: Pixel) {
  claim after_layers(first + second, beneath, pixel)
    == after_layers(second, after_layers(first, beneath, pixel), pixel)
}

// A layer changes no other register, and no pixel outside its area.
pub proof fn layers_stay_in_place(layers: [Layer], beneath: Setting, pixel: Pixel) {
  require every layer in layers {
    layer.change.register() != beneath.register() or not layer.is_over(pixel)
  }

  claim after_layers(layers, beneath, pixel) == beneath
}

internal fn Effect.asks_for(self, register: Register, pixel: Pixel) -> Bool {
  claim result == any setting: Setting {
    setting.register() == register and any_hold_asks(@holds, setting, pixel)
  }

  (x, y) = (pixel % bus.width, pixel / bus.width)
  @holds.any(hold => hold.setting.register() == register and hold.area.has(x, y))
}
