import ./effect { Area }
import /tests/helpers { holding, layering }

const ink_0_at_1: Setting = :color(0, 1)

// The stretch that some effects overload, and their request.
fn stuck_with(effects: [Effect]) -> (Stretch, Request) {
  _ = Plan(none, effects, Registers {}, none) catch obstacle {
    :stuck(stuck) = obstacle else panic("they clash")
    return (stuck.stretch, stuck.draft.asked)
  }

  panic("they fit")
}

test "a misfit is tried again only with an effect that asks for something new where it's stuck" {
  pane = Area { left: 100, right: 200, top: 30 }
  no_help = [
    pane,
    Area { left: 101, top: 30 },
    Area { right: 96 },
    Area { bottom: 30 },
    Area { top: 31 },
  ].map(area => holding("no help", [ink_0_at_1], area))

  help = holding("help", [ink_0_at_1], Area { left: 96, right: 100 })
  (stretch, asked) = stuck_with([holding("pane", [ink_0_at_1], pane)])
  expect find_help(asked, stretch, no_help) is none
  expect find_help(asked, stretch, no_help + [help]) == no_help.size
}

fn covering(area: Area) -> Effect { layering("cover", :cover(ink_0_at_1), area) }

test "a misfit is tried again only with a layer that reaches where it's stuck" {
  (stretch, asked) = stuck_with([covering(Area { left: 100, right: 200, top: 30 })])
  elsewhere = [Area { right: 96 }, Area { left: 104 }, Area { bottom: 30 }, Area { top: 31 }]
  expect find_help(asked, stretch, elsewhere.map(covering)) is none
  expect find_help(asked, stretch, [covering(each(Area { right: 97 }, Area { left: 103 }))]) == 0
}

test "a stretch that's still overloaded stays the obstacle, though an earlier one is too" {
  late = holding("late", [ink_0_at_1], Area { left: 100 })
  early = holding("early", [ink_0_at_1], Area { left: 3, right: 16 })
  (suspect, _) = stuck_with([late])
  expect stretch_on_top_line([late, early], none) is some(first)
    and first.deadline < suspect.deadline
  expect stretch_on_top_line([late, early], suspect) == suspect
  expect stretch_on_top_line([early], suspect) is some(other) and other != suspect
}

fn stretch_on_top_line(effects: [Effect], suspect: Stretch?) -> Stretch? {
  rows = Rows { top: 0, bottom: 1 }
  strip = Strip(Request.empty(), effects, rows, Registers {}, none) else panic("they clash")
  strip.find_overloaded_stretch(suspect)
}
