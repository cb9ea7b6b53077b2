// Gives each write a turn on the bus within its window, and turns the result into a list.
//
// Always making the open write whose window closes first finds a schedule whenever there is one.
// Each pause between writes costs a wait, so after a pause the next run starts as late as it can,
// which lets more windows open in time to join it.

part proofs/schedule

import ./bank
import ./bus { Pixel, Position, Turn, TurnCount }
import ./instructions { Instruction }
import ./processor { Write }
import ./video { Registers, Setting }

// A write that's needed, and harmless in the turns `opens..closes`. There may be no such turn.
pub data Job { setting: Setting, opens: TurnCount, closes: TurnCount } where opens <= closes

// In whichever turns of their windows these jobs are done, the register has this setting once
// `turns` have passed: one job has set it by then, and none can undo that in time.
pub spec fn secures(jobs: [Job], setting: Setting, turns: Int) -> Bool {
  any job in jobs {
    job.setting == setting and job.closes <= turns and stands(jobs, job, turns)
  }
}

pub spec fn stands(jobs: [Job], job: Job, turns: Int) -> Bool {
  every other in jobs {
    other.setting.register() != job.setting.register()
      or other.setting == job.setting
      or other.closes <= job.opens
      or turns <= other.opens
  }
}

// Each window closes before the next opens, so no write could do two of the jobs.
pub spec fn are_apart(jobs: [Job]) -> Bool {
  every j in 0..jobs.size {
    every i in 0..j { jobs[i].closes <= jobs[j].opens }
  }
}

// The jobs are for this register, and each whose window lies within the turns `start..end` has a
// write of its own to it in that window.
pub spec fn are_done_by(jobs: [Job], register: Int, writes: [Write], start: Int, end: Int) -> Bool {
  are_apart(jobs) and every job in jobs {
    if start <= job.opens and job.closes <= end {
      processor.count_writes(writes, register, job.opens, job.closes) > 0
    }
  }
}

pub data Booking { job: Job, turn: Turn }

pub spec fn Booking.write(self) -> Write {
  Write { position: bus.position_of(@turn), setting: @job.setting }
}

pub spec fn Booking.is_in_window(self) -> Bool { @job.opens <= @turn < @job.closes }

// Each booking has a later turn than those before it.
pub spec fn is_in_order(bookings: [Booking]) -> Bool {
  every j in 0..bookings.size {
    every i in 0..j { bookings[i].turn < bookings[j].turn }
  }
}

// The turns `start..deadline`. A stretch is *overloaded* if it has the whole windows of more jobs
// than it has turns. If it has no turns at all, that's a job which couldn't be done even on an idle
// bus.
pub data Stretch { start: TurnCount, deadline: TurnCount }

// The pixel is drawn during the stretch, or at either end of it.
pub spec fn Stretch.draws(self, pixel: Pixel) -> Bool {
  @start <= bus.turns_seen_by(pixel) <= @deadline
}

// Counts the jobs whose windows lie within the turns `start..end`.
pub spec fn count_within(jobs: [Job], start: Int, end: Int) -> Int {
  jobs.count(job => start <= job.opens and job.closes <= end)
}

// The jobs overload the turns `start..end`, so no schedule exists.
pub spec fn are_too_many(jobs: [Job], start: Int, end: Int) -> Bool {
  count_within(jobs, start, end) > max(end - start, 0)
}

pub fn Stretch.is_overloaded_by(self, jobs: [Job]) -> Bool {
  claim result == are_too_many(jobs, @start, @deadline)

  jobs.count(job => @start <= job.opens and job.closes <= @deadline) > max(@deadline - @start, 0)
}

// No stretch that ends at this deadline is overloaded.
spec fn have_room(jobs: [Job], deadline: Int) -> Bool {
  every start: TurnCount { not are_too_many(jobs, start, deadline) }
}

spec fn count_due(jobs: [Job], deadline: Int) -> Int { jobs.count(job => job.closes <= deadline) }

// Starting from this turn, there are enough turns before the deadline.
spec fn can_wait_until(jobs: [Job], turn: Int, deadline: Int) -> Bool {
  count_due(jobs, deadline) <= max(deadline - turn, 0)
}

// If the jobs can't all be booked, it fails with the shortest stretch up to the first deadline that
// can't be met.
pub fn book(take jobs: List<Job>) -> List<Booking> fails Stretch {
  // Each job is booked exactly once, in a turn of its own that's within its window.
  claim if succeeds { is_permutation(result.map(booking => booking.job), old jobs) }
  claim if succeeds { is_in_order(result) }
  claim if succeeds {
    every booking in result { booking.is_in_window() }
  }

  claim if fails Stretch { start, deadline } { are_too_many(old jobs, start, deadline) }
  claim if fails Stretch { start, deadline } {
    (old jobs).any(job => job.opens == start) and (old jobs).any(job => job.closes == deadline)
  }

  jobs.sort_by_int(job => job.opens)
  proof unopened_jobs_can_wait(jobs, 0, 0)
  starts = latest_starts(jobs)
  var bookings = List<Booking>(), open = Heap<Job>(), next = 0, turn = 0
  while bookings.size < jobs.size {
    invariant 0 <= next <= jobs.size and bookings.size + open.size == next
    invariant is_permutation(bookings.map(booking => booking.job) + open.items(), jobs[..next])
    invariant every booking in bookings { booking.is_in_window() and booking.turn < turn }
    invariant is_heap(open.items(), closes_sooner)

    // No choice so far has spoiled a deadline that could be met.
    invariant every deadline: TurnCount {
      if have_room(jobs, deadline) { can_wait_until(open.items() + jobs[next..], turn, deadline) }
    }

    if open.is_empty() and jobs[next].opens > turn {
      proof unopened_jobs_can_wait(jobs, next, jobs[next].opens)
      turn = max(jobs[next].opens, starts[next])
    }

    while next < jobs.size and jobs[next].opens <= turn {
      invariant is_permutation(bookings.map(booking => booking.job) + open.items(), jobs[..next])
      invariant every job in open.items() { job.opens <= turn }
      invariant is_heap(open.items(), closes_sooner)
      invariant every deadline: TurnCount {
        if have_room(jobs, deadline) { can_wait_until(open.items() + jobs[next..], turn, deadline) }
      }

      spec were_open = open.items()
      open.push(jobs[next], closes_sooner)
      proof opening_changes_no_deadline(were_open, open.items(), jobs, next)
      next += 1
    }

    spec were_open = open.items()
    job = open.pop(closes_sooner) else panic("a job has opened by this turn")
    proof unopened_jobs_can_wait(jobs, next, turn + 1)
    prove every deadline: TurnCount {
      if have_room(jobs, deadline) {
        (turn < deadline or deadline < job.closes)
          and can_wait_until(open.items() + jobs[next..], turn + 1, deadline)
      }
    } by {
      soonest_job_leaves_room(were_open, job, open.items(), jobs[next..], turn, deadline)
    }

    if job.closes <= turn {
      fail Stretch { start: start_of_overloaded_stretch(jobs, job.closes), deadline: job.closes }
    }

    bookings.push(Booking { job, turn })
    turn += 1
  }

  bookings
}

fn closes_sooner(a: Job, b: Job) -> Bool { a.closes < b.closes }

// Finds the latest turn from which there are too many jobs for this deadline. The jobs are in the
// order that they open.
fn start_of_overloaded_stretch(jobs: [Job], deadline: TurnCount) -> TurnCount {
  proved require every j in 0..jobs.size {
    every i in 0..j { jobs[i].opens <= jobs[j].opens }
  }

  proved require not have_room(jobs, deadline)
  claim are_too_many(jobs, result, deadline) and jobs.any(job => job.opens == result)

  var due = 0
  for i, job in reverse jobs {
    invariant due == count_due(jobs[i..], deadline)
    invariant have_room(jobs[i..], deadline)

    if job.closes > deadline { continue }
    due += 1
    if due > deadline - job.opens { return job.opens }
  }

  panic("a deadline is missed only if some stretch before it is overloaded")
}

// For each i, finds the latest turn from which `jobs[i..]` can still be done, or 0 if there's none.
// The jobs are in the order that they open, so each can take the last turn that later ones left.
fn latest_starts(jobs: [Job]) -> List<TurnCount> {
  claim result.size == jobs.size
  claim every i, start in result {
    start == 0 or every deadline: TurnCount { can_wait_until(jobs[i..], start, deadline) }
  }

  var starts = List.filled(jobs.size, TurnCount(0)), taken = TurnSet {}, start = bus.turn_count
  for i, job in reverse jobs {
    // No turn before `start` has been taken.
    invariant every turn in 0..start { not taken.has(turn) }

    // Each job that's been seen has taken a turn before its deadline.
    invariant every deadline: TurnCount {
      count_due(jobs[i..], deadline) <= taken.count_before(deadline)
    }

    turn = taken.last_absent(job.opens, job.closes) else break
    spec before = taken
    taken.add(turn)
    start = min(start, turn)
    prove every deadline: TurnCount {
      count_due(jobs[i..], deadline) <= taken.count_before(deadline)
    } by {
      new_turn_is_counted(before, taken, turn, deadline)
    }

    prove every deadline: TurnCount {
      taken.count_before(deadline) <= max(deadline - start, 0)
    } by {
      turns_are_counted_once(taken, start, deadline)
    }

    starts[i] = start
  }

  starts
}

type TurnSet { words: [u64; bus.turn_count / 64 + 1] = [0; bus.turn_count / 64 + 1] }

spec fn TurnSet.has(self, turn: Turn) -> Bool { ((@words[turn / 64] >> (turn % 64)) & 1) == 1 }

spec fn TurnSet.count_before(self, end: TurnCount) -> Int {
  claim result >= 0

  if end == 0 { 0 } else { @count_before(end - 1) + Int(@has(end - 1)) }
}

fn TurnSet.add(edit self, turn: Turn) {
  claim every other: Turn { @has(other) == (other == turn or (old self).has(other)) }

  @words[turn / 64] |= u64(1) << (turn % 64)
}

// Finds the last turn in `start..end` that isn't in the set.
fn TurnSet.last_absent(self, start: TurnCount, end: TurnCount) -> Turn? {
  claim if result is some(turn) { start <= turn < end and not @has(turn) }
  claim every turn in start..end { @has(turn) or (result is some(found) and turn <= found) }

  var wanted = (u64(1) << (end % 64)) - 1
  for index in reverse start / 64..end / 64 + 1 {
    invariant every turn in index * 64..end { @has(turn) }

    absent = ~@words[index] & wanted
    prove every bit in 0..64 {
      (((absent >> bit) & 1) == 1) == (index * 64 + bit < end and not @has(index * 64 + bit))
    }

    if absent != 0 {
      turn = index * 64 + absent.bit_width() - 1
      return if turn >= start { turn } else { none }
    }

    wanted = ~u64(0)
  }

  none
}

const end_of_frame = Position { line: bus.height - 1, slot: bus.slots_per_line - 1 }

// Writes a list that makes each move in its turn. A wait needs a turn too, but it's only needed
// where there's a gap, so it takes the gap's first.
internal fn emit(bookings: [Booking]) -> List<Instruction> {
  proved require is_in_order(bookings)
  claim processor.writes_of(result) == bookings.map(booking => booking.write())
  claim not bank.ends_in_black(result)

  var list = List<Instruction>(), next_turn = 0
  for done, booking in bookings {
    invariant next_turn == if done == 0 { 0 } else { bookings[done - 1].turn + 1 }
    invariant processor.turn_after(list) == next_turn
    invariant processor.writes_of(list) == bookings[..done].map(each => each.write())

    if booking.turn > next_turn { list.push(:wait(bus.position_of(booking.turn))) }
    list.push(:move(booking.job.setting))
    next_turn = booking.turn + 1
  }

  // This wait changes no write, and keeps the last move from being lost in a bank's filling.
  if bank.ends_like_filling(list) { list.push(:wait(end_of_frame)) }
  list
}
