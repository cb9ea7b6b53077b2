// Finds where a hold only repeats what earlier ones ask for.

part of effect

// By a hold's index, the parts of its area that are left. A hold that isn't in the map is whole,
// and one whose list is empty has nothing left.
type Trimmed = Map<Size, List<Area>>

spec fn times_covered(areas: [Area], x: Int, y: Int) -> Int { areas.count(area => area.has(x, y)) }

// The hold has this pixel, and no earlier one with the same setting does.
spec fn is_first_at(holds: [Hold], index: Int, x: Int, y: Int) -> Bool {
  0 <= index < holds.size and holds[index].area.has(x, y) and every earlier in 0..index {
    holds[earlier].setting != holds[index].setting or not holds[earlier].area.has(x, y)
  }
}

// What's left of the hold has each pixel once where it's the first, and no others.
spec fn is_trimmed(trimmed: Trimmed, holds: [Hold], index: Size) -> Bool {
  index < holds.size and every x in 0..bus.width {
    every y in 0..bus.height {
      if trimmed.get(index) is some(parts) {
        times_covered(parts, x, y) == Int(is_first_at(holds, index, x, y))
      } else {
        holds[index].area.has(x, y) == is_first_at(holds, index, x, y)
      }
    }
  }
}

// Trims the chosen holds that overlap an earlier one with the same setting.
fn trim_repeats(holds: [Hold], is_chosen: pure fn(Setting) -> Bool) -> Trimmed {
  claim every index, hold in holds {
    if is_chosen(hold.setting) { is_trimmed(result, holds, index) }
  }

  if are_in_reading_order(holds) { return Map() }

  order = by_setting(holds, is_chosen)
  var trimmed: Trimmed = Map(), taken = PixelSet(), start = 0
  while start < order.size {
    decreases order.size - start
    invariant 0 <= start <= order.size and taken.is_empty()
    invariant start == 0
      or start == order.size
      or holds[order[start - 1]].setting != holds[order[start]].setting
    invariant every at in 0..start { is_trimmed(trimmed, holds, order[at]) }
    invariant every at in start..order.size { not trimmed.has(order[at]) }

    setting = holds[order[start]].setting
    count =
      order[start..].find_where(index => holds[index].setting != setting) else order.size - start
    prove are_alike(holds, order[start..start + count], setting)
    trim_alike(holds, order[start..start + count], edit taken, edit trimmed)
    start += count
  }

  trimmed
}

// Lists the chosen holds' indexes, with those of each setting together and in their order.
fn by_setting(holds: [Hold], is_chosen: pure fn(Setting) -> Bool) -> List<Size> {
  claim every index in result { index < holds.size and is_chosen(holds[index].setting) }
  claim every index, hold in holds {
    if is_chosen(hold.setting) { result.has(index) }
  }

  claim every j in 0..result.size {
    every i in 0..j {
      (first, second) = (holds[result[i]].setting, holds[result[j]].setting)
      if first == second { result[i] < result[j] } else { sort_key(first) < sort_key(second) }
    }
  }

  var order = List<Size>()
  for index, hold in holds {
    invariant every each in order { each < index and is_chosen(holds[each].setting) }

    invariant every j in 0..order.size {
      every i in 0..j { order[i] < order[j] }
    }

    if is_chosen(hold.setting) { order.push(index) }
  }

  order.sort_by_int(index => sort_key(holds[index].setting))
  order
}

// These are the indexes of all the holds with the setting, in order.
spec fn are_alike(holds: [Hold], indexes: [Size], setting: Setting) -> Bool {
  (every index in indexes { index < holds.size and holds[index].setting == setting })
    and (every index, hold in holds { hold.setting != setting or indexes.has(index) })
    and every j in 0..indexes.size {
      every i in 0..j { indexes[i] < indexes[j] }
    }
}

// `taken` is only for working in, and is left empty for the next setting.
fn trim_alike(holds: [Hold], alike: [Size], edit taken: PixelSet, edit trimmed: Trimmed) {
  proved require alike.size > 0
    and alike[0] < holds.size
    and are_alike(holds, alike, holds[alike[0]].setting)
  proved require taken.is_empty() and every index in alike { not trimmed.has(index) }
  claim taken.is_empty() and every index in alike { is_trimmed(trimmed, holds, index) }
  claim every other: Size {
    alike.has(other) or trimmed.get(other) == (old trimmed).get(other)
  }

  if alike.size == 1 { return }
  for done, index in alike {
    invariant every x in 0..bus.width {
      every y in 0..bus.height {
        taken.has(x, y) == any at in 0..done { holds[alike[at]].area.has(x, y) }
      }
    }

    invariant every at in 0..done { is_trimmed(trimmed, holds, alike[at]) }
    invariant every other: Size {
      alike[..done].has(other) or trimmed.get(other) == (old trimmed).get(other)
    }

    prove every x in 0..bus.width {
      every y in 0..bus.height {
        is_first_at(holds, index, x, y) == (holds[index].area.has(x, y) and not taken.has(x, y))
      }
    }

    area = holds[index].area.on_screen() else continue
    if taken.has_any(area) { trimmed[index] = taken.gaps_in(area) }
    prove is_trimmed(trimmed, holds, index)
    taken.set(area, true)
  }

  for done, index in alike {
    invariant every x in 0..bus.width {
      every y in 0..bus.height {
        if taken.has(x, y) {
          any at in done..alike.size { holds[alike[at]].area.has(x, y) }
        }
      }
    }

    taken.set(holds[index].area.on_screen() else continue, false)
  }
}

// Each hold is below the last, or on the same lines and to its right, so none of them overlap. Most
// effects with many holds are made like that, and this is much quicker than sorting them.
fn are_in_reading_order(holds: [Hold]) -> Bool {
  claim if result {
    every j in 0..holds.size {
      every i in 0..j { is_before(holds[i].area, holds[j].area) }
    }
  }

  for i in 1..holds.size {
    (last, next) = (holds[i - 1].area, holds[i].area)
    is_below = last.top <= last.bottom <= next.top
    is_beside =
      last.top == next.top and last.bottom == next.bottom and last.left <= last.right <= next.left
    if not (is_below or is_beside) { return false }
  }

  true
}

spec fn is_before(first: Area, second: Area) -> Bool {
  first.bottom <= second.top
    or (first.top == second.top and first.bottom == second.bottom and first.right <= second.left)
}

// Orders settings by register and then by value. A value has at most 24 bits, so no two settings
// share a key.
fn sort_key(setting: Setting) -> Int { (setting.register() << 24) + setting.value() }

// Some of the screen's pixels.
type PixelSet { is_in: List<Bool> } where is_in.size == bus.pixel_count

fn PixelSet.new() -> PixelSet {
  claim result.is_empty()

  PixelSet { is_in: List.filled(bus.pixel_count, false) }
}

spec fn PixelSet.has(self, x: Int, y: Int) -> Bool {
  0 <= x < bus.width and 0 <= y < bus.height and @is_in[y * bus.width + x]
}

spec fn PixelSet.is_empty(self) -> Bool {
  every x in 0..bus.width {
    every y in 0..bus.height { not @has(x, y) }
  }
}

spec fn Area.is_wholly_visible(self) -> Bool {
  0 <= @left < @right <= bus.width and 0 <= @top < @bottom <= bus.height
}

fn PixelSet.row(self, area: Area, y: Int) -> [Bool] {
  proved require area.is_wholly_visible() and area.top <= y < area.bottom

  @is_in[y * bus.width + area.left..y * bus.width + area.right]
}

fn PixelSet.set(edit self, area: Area, is_in: Bool) {
  proved require area.is_wholly_visible()
  claim every x in 0..bus.width {
    every y in 0..bus.height {
      @has(x, y) == if area.has(x, y) { is_in } else { (old self).has(x, y) }
    }
  }

  for line in area.top..area.bottom {
    invariant every x in 0..bus.width {
      every y in 0..bus.height {
        @has(x, y) == if area.has(x, y) and y < line { is_in } else { (old self).has(x, y) }
      }
    }

    @is_in[line * bus.width + area.left..line * bus.width + area.right].fill(is_in)
  }
}

fn PixelSet.has_any(self, area: Area) -> Bool {
  proved require area.is_wholly_visible()
  claim result or every x in area.left..area.right {
    every y in area.top..area.bottom { not @has(x, y) }
  }

  for line in area.top..area.bottom {
    if @row(area, line).has(true) { return true }
  }

  false
}

// Divides the area's other pixels into areas that don't overlap.
fn PixelSet.gaps_in(self, area: Area) -> List<Area> {
  proved require area.is_wholly_visible()
  claim every x in 0..bus.width {
    every y in 0..bus.height {
      times_covered(result, x, y) == Int(area.has(x, y) and not @has(x, y))
    }
  }

  var gaps = List<Area>(), top = area.top
  for line in area.top..area.bottom {
    invariant area.top <= top <= line and (top == line or line < area.bottom)
    invariant every x in area.left..area.right {
      every y in top..min(line + 1, area.bottom) { @has(x, y) == @has(x, top) }
    }

    invariant every x in 0..bus.width {
      every y in 0..bus.height {
        times_covered(gaps, x, y) == Int(area.has(x, y) and y < top and not @has(x, y))
      }
    }

    // Lines that are alike share their gaps.
    row = @row(area, top)
    if line + 1 < area.bottom and @row(area, line + 1) == row { continue }
    gaps.append(gaps_across(Area { ..area, top, bottom: line + 1 }, row))
    top = line + 1
  }

  gaps
}

// Returns the parts of a band whose columns aren't taken.
fn gaps_across(band: Area, is_taken: [Bool]) -> List<Area> {
  proved require band.is_wholly_visible() and is_taken.size == band.right - band.left
  claim every x in 0..bus.width {
    every y in 0..bus.height {
      times_covered(result, x, y) == Int(band.has(x, y) and not is_taken[x - band.left])
    }
  }

  var gaps = List<Area>(), left = band.left
  while left < band.right {
    decreases band.right - left
    invariant every x in 0..bus.width {
      every y in 0..bus.height {
        times_covered(gaps, x, y)
          == Int(band.has(x, y) and x < left and not is_taken[x - band.left])
      }
    }

    rest = is_taken[left - band.left..]
    right = left + (rest.find(not rest[0]) else rest.size)
    if not rest[0] { gaps.push(Area { ..band, left, right }) }
    left = right
  }

  gaps
}
