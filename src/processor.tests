import ./plain_console

const a_move = Instruction.move(:view(1))

fn wait_for(line: bus.Line, slot: bus.Slot) -> Instruction { :wait(Position { line, slot }) }

fn slots_of(list: [Instruction]) -> List<(Int, Int)> {
  timeline(list).map(write => (Int(write.position.line), Int(write.position.slot)))
}

test "moves step around the fetches" {
  expect slots_of([a_move, a_move]) == [(-22, 8), (-22, 9)]
  expect slots_of([wait_for(5, 19), a_move, a_move, a_move]) == [(5, 19), (5, 20), (5, 22)]
  expect slots_of([wait_for(5, 97), a_move, a_move]) == [(5, 98), (6, 8)]
}

test "a wait for a position that has passed takes only its own slot" {
  expect slots_of([wait_for(5, 10), a_move, wait_for(0, 0), a_move]) == [(5, 10), (5, 12)]
}

test "the processor stops at the end of the frame" {
  expect slots_of([wait_for(239, 98), a_move, a_move]) == [(239, 98)]
  expect timeline(List.filled(20_000, a_move)).size == 14_504
}

test "the processor agrees with one that steps through every slot" (list: List<Instruction>) {
  expect timeline(list) == plain_console.writes(list)
}
