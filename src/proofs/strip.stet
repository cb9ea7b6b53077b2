// Why a strip still stands for its effects once more are added.

part of strip

proof fn joined_jobs_are_flat(jobs: [Frozen<List<Job>>]) {
  claim joined(jobs) == jobs.flat_map(some_jobs => some_jobs.value)
}

proof fn new_part_stands_for_effects(
  asked: Request,
  before: [Effect],
  part: Effect,
  effects: [Effect],
  rows: Rows,
  base: Registers,
) {
  require asked.is_sound(base),
    asked.stands_for(before, rows),
    is_new_part(part, effects, asked, rows)
  claim every pixel: Pixel {
    if rows.has(pixel) {
      ask_the_same(asked.effects + [part], before + effects, pixel)
    }
  } by {
    request.both_still_ask_the_same(asked.effects, [part], before, effects, pixel)
  }
}
