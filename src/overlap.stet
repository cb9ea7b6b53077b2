// Finds where a hold only repeats what earlier ones ask for.

part of effect

// Finds the chosen holds that overlap an earlier one with the same setting. It returns their
// indexes, each with the parts of its area that are left.
fn trim_repeats(holds: [Hold], is_chosen: fn(Setting) -> Bool) -> Map<Size, List<Area>> {
  if are_in_reading_order(holds) { return Map() }

  var order = List<Size>()
  for index, hold in holds {
    if is_chosen(hold.setting) { order.push(index) }
  }

  // The sort is stable, so the holds of each setting stay in their order.
  order.sort_by_int(index => sort_key(holds[index].setting))

  var trimmed = Map<Size, List<Area>>(), taken = PixelSet()
  for alike in order.chunks_by(index => holds[index].setting) {
    if alike.size == 1 { continue }
    for index in alike {
      area = holds[index].area.on_screen() else continue
      if taken.has_any(area) { trimmed[index] = taken.gaps_in(area) }
      taken.set(area, true)
    }

    for index in alike {
      taken.set(holds[index].area.on_screen() else continue, false)
    }
  }

  trimmed
}

// Each hold is below the last, or on the same lines and to its right, so none of them overlap. Most
// effects with many holds are made like that, and this is much quicker than sorting them.
fn are_in_reading_order(holds: [Hold]) -> Bool {
  for i in 1..holds.size {
    (last, next) = (holds[i - 1].area, holds[i].area)
    is_below = last.top <= last.bottom <= next.top
    is_beside =
      last.top == next.top and last.bottom == next.bottom and last.left <= last.right <= next.left
    if not (is_below or is_beside) { return false }
  }

  true
}

fn sort_key(setting: Setting) -> Int { (setting.register() << 24) + setting.value() }

// Some of the screen's pixels. Its methods take areas that are on the screen.
type PixelSet { is_in: List<Bool> } where is_in.size == bus.pixel_count

fn PixelSet.new() -> PixelSet { PixelSet { is_in: List.filled(bus.pixel_count, false) } }

fn PixelSet.row(self, area: Area, y: Int) -> [Bool] {
  @is_in[y * bus.width + area.left..y * bus.width + area.right]
}

fn PixelSet.set(edit self, area: Area, is_in: Bool) {
  for y in area.top..area.bottom {
    @is_in[y * bus.width + area.left..y * bus.width + area.right].fill(is_in)
  }
}

fn PixelSet.has_any(self, area: Area) -> Bool {
  for y in area.top..area.bottom {
    if @row(area, y).has(true) { return true }
  }

  false
}

// Divides the area's other pixels into areas that don't overlap.
fn PixelSet.gaps_in(self, area: Area) -> List<Area> {
  var gaps = List<Area>(), top = area.top
  for bottom in area.top + 1..=area.bottom {
    // Lines that are alike share their gaps.
    row = @row(area, top)
    if bottom < area.bottom and @row(area, bottom) == row { continue }

    var left = area.left
    for run in row.chunks_by(is_in => is_in) {
      if not run[0] {
        gaps.push(Area { left, top, right: left + run.size, bottom })
      }

      left += run.size
    }

    top = bottom
  }

  gaps
}
