// Says what a set of effects asks for and whether it can fit, one pixel at a time. It's written
// from SPEC.md and README.md, and shares only types with the package.

import ./change { Change }
import ./effect { Area, Effect }
import ./plain_console
import ./video { Registers, Setting, Sheet }

// The register's number, as README.md gives it.
fn key(setting: Setting) -> Int {
  match setting {
    :color(ink, _) => ink
    :scroll_x(view, _) => 16 + Int(view)
    :scroll_y(view, _) => 18 + Int(view)
    :view(_) => 20
  }
}

fn each_pixel(area: Area, visit: fn(Int)) {
  for y in max(area.top, 0)..min(area.bottom, 240) {
    for x in max(area.left, 0)..min(area.right, 320) { visit(y * 320 + x) }
  }
}

// Visits each pixel that a hold covers.
fn each_request(effects: [Effect], visit: fn(Int, Setting)) {
  for effect in effects {
    for hold in effect.holds { each_pixel(hold.area, pixel => visit(pixel, hold.setting)) }
  }
}

// What the holds and the base give each pixel.
fn without_layers(effects: [Effect], base: Registers) -> List<Registers> {
  var wanted = List.filled(320 * 240, base)
  each_request(effects, (pixel, setting) => plain_console.apply(edit wanted[pixel], setting))
  wanted
}

// What the registers should hold at each pixel.
pub fn requested(effects: [Effect], base: Registers) -> List<Registers> {
  var wanted = without_layers(effects, base)
  for effect in effects {
    for layer in effect.layers {
      each_pixel(layer.area, pixel => lay(edit wanted[pixel], layer.change))
    }
  }

  wanted
}

fn lay(edit registers: Registers, change: Change) {
  match change {
    :cover(setting) => plain_console.apply(edit registers, setting)
    :shift_x(view, distance) => registers.scroll_x[view] = sum(registers.scroll_x[view], distance)
    :shift_y(view, distance) => registers.scroll_y[view] = sum(registers.scroll_y[view], distance)
    :tint(ink, color, strength) => {
      var mixed: u32 = 0
      for i, beneath in registers.colors[ink].be_bytes() {
        exact = F64(beneath) + (F64(color.be_bytes()[i]) - F64(beneath)) * F64(strength) / 255.0
        mixed = mixed * 256 + u32(exact.round().to_int() else panic("it's between two bytes"))
      }

      registers.colors[ink] = mixed
    }
  }
}

fn sum(offset: u16, distance: Int) -> u16 { u16(((i128(offset) + distance) % 512 + 512) % 512) }

fn has(registers: Registers, setting: Setting) -> Bool {
  var changed = registers
  plain_console.apply(edit changed, setting)
  changed == registers
}

// Visits the settings that a pixel depends on.
pub fn each_needed(held: Registers, sheet: read Sheet?, x: Int, y: Int, visit: fn(Setting)) {
  visit(:view(held.view))
  visit(:scroll_x(held.view, held.scroll_x[held.view]))
  visit(:scroll_y(held.view, held.scroll_y[held.view]))
  if sheet is some(known) {
    ink = plain_console.ink_at(held, known, x, y)
    visit(:color(ink, held.colors[ink]))
  } else {
    for ink, rgb in held.colors { visit(:color(u8(ink), rgb)) }
  }
}

// Names the first effect that asks for a register at a pixel.
fn first_to_ask(effects: [Effect], register: Int, pixel: Int) -> Text {
  for effect in effects {
    var asks = false
    each_request([effect], (at, setting) => if at == pixel and key(setting) == register {
      asks = true
    })

    if asks { return effect.name }
  }

  panic("a clash needs someone to ask")
}

// `fits` has the number of moves that are needed, and the others have a line. A clash also has the
// name of an effect.
pub type Verdict = fits(Int) | clash(Int, Text) | between_slots(Int) | bus_full(Int)

pub fn verdict(effects: [Effect], base: Registers, sheet: read Sheet?) -> Verdict {
  beneath = without_layers(effects, base)
  var clash_pixel = beneath.size, clash_register = 0
  each_request(effects, (pixel, setting) => {
    if (pixel, key(setting)) < (clash_pixel, clash_register) and not has(beneath[pixel], setting) {
      (clash_pixel, clash_register) = (pixel, key(setting))
    }
  })

  if clash_pixel < beneath.size {
    return :clash(clash_pixel / 320, first_to_ask(effects, clash_register, clash_pixel))
  }

  // Slots are counted from the top of the frame. Windows are found in the order that they close.
  var held: [Setting?; 21] = [none; 21]
  var last_used = [-1; 21], windows = List<(Int, Int)>()
  for pixel, registers in requested(effects, base) {
    (x, y) = (pixel % 320, pixel / 320)
    slot = (y + 22) * 100 + 20 + x / 4
    each_needed(registers, sheet, x, y, setting => {
      register = key(setting)
      if held[register] != setting { windows.push((last_used[register] + 1, slot)) }
      held[register] = setting
      last_used[register] = slot
    })
  }

  var taken = Set<Int>()
  for (first, last) in windows {
    slot = first_free(first, last, taken) else {
      // Was another window that closes in the same gap between free slots empty from the start?
      is_hopeless = windows.any(((other_first, other_last)) => {
        first_free(min(other_first, last + 1), max(other_last, last), Set()) is none
      })

      return if is_hopeless { :between_slots(last / 100 - 22) } else { :bus_full(last / 100 - 22) }
    }

    taken.add(slot)
  }

  :fits(windows.size)
}

fn first_free(first: Int, last: Int, taken: Set<Int>) -> Int? {
  for slot in first..=last {
    if plain_console.is_free(slot / 100 - 22, slot % 100) and not taken.has(slot) { return slot }
  }

  none
}
