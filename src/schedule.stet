// Gives each write a turn on the bus within its window, and turns the result into a list.
//
// Always making the open write whose window closes first finds a schedule whenever there is one.
// Each pause between writes costs a wait, so after a pause the next run starts as late as it can,
// which lets more windows open in time to join it.

part proofs/schedule

import ./bus { Pixel, Turn, TurnCount }
import ./instructions { Instruction }
import ./processor { Write }
import ./video { Registers, Setting }

// A write that's needed, and harmless in the turns `opens..closes`. There may be no such turn.
pub data Job { setting: Setting, opens: TurnCount, closes: TurnCount } where opens <= closes

// In whichever turns of their windows these jobs are done, the register has this setting once
// `turns` have passed: one job has set it by then, and none can undo that in time.
pub spec fn secures(jobs: [Job], setting: Setting, turns: Int) -> Bool {
  any job in jobs {
    job.setting == setting and job.closes <= turns and stands(jobs, job, turns)
  }
}

pub spec fn stands(jobs: [Job], job: Job, turns: Int) -> Bool {
  every other in jobs {
    other.setting.register() != job.setting.register()
      or other.setting == job.setting
      or other.closes <= job.opens
      or turns <= other.opens
  }
}

pub data Booking { job: Job, turn: Turn }

pub spec fn Booking.write(self) -> Write {
  Write { position: bus.position_of(@turn), setting: @job.setting }
}

pub spec fn Booking.is_in_window(self) -> Bool { @job.opens <= @turn < @job.closes }

// Each booking has a later turn than those before it.
pub spec fn is_in_order(bookings: [Booking]) -> Bool {
  every j in 0..bookings.size {
    every i in 0..j { bookings[i].turn < bookings[j].turn }
  }
}

// The writes that are due before the turn `deadline` can't all be made, though those that are due
// earlier can. `has_empty_window` says that one of them couldn't be made even on an idle bus.
pub data Missed { deadline: TurnCount, has_empty_window: Bool }

pub fn book(take jobs: List<Job>) -> List<Booking> fails Missed {
  // Each job is booked exactly once, in a turn of its own that's within its window.
  claim if succeeds { is_permutation(result.map(booking => booking.job), old jobs) }
  claim if succeeds { is_in_order(result) }
  claim if succeeds {
    every booking in result { booking.is_in_window() }
  }

  jobs.sort_by_int(job => job.opens)
  starts = latest_starts(jobs)
  var bookings = List<Booking>(), open = Heap<Job>(), next = 0, turn = 0
  while bookings.size < jobs.size {
    invariant 0 <= next <= jobs.size and bookings.size + open.size == next
    invariant is_permutation(bookings.map(booking => booking.job) + open.items(), jobs[..next])
    invariant every job in open.items() { job.opens <= turn }
    invariant every booking in bookings { booking.is_in_window() and booking.turn < turn }
    invariant is_in_order(bookings)

    if open.is_empty() and jobs[next].opens > turn { turn = max(jobs[next].opens, starts[next]) }
    while next < jobs.size and jobs[next].opens <= turn {
      invariant 0 <= next <= jobs.size and bookings.size + open.size == next
      invariant is_permutation(bookings.map(booking => booking.job) + open.items(), jobs[..next])
      invariant every job in open.items() { job.opens <= turn }

      open.push(jobs[next], closes_sooner)
      next += 1
    }

    job = open.pop(closes_sooner) else panic("a job has opened by this turn")
    if job.closes <= turn {
      has_empty_window = jobs.any(other => other.opens == job.closes and other.closes == job.closes)
      fail Missed { deadline: job.closes, has_empty_window }
    }

    bookings.push(Booking { job, turn })
    turn += 1
  }

  bookings
}

fn closes_sooner(a: Job, b: Job) -> Bool { a.closes < b.closes }

// For each i, finds the latest turn from which `jobs[i..]` can still be done, or 0 if there's none.
// The jobs are in the order that they open, so each can take the last turn that later ones left.
fn latest_starts(jobs: [Job]) -> List<TurnCount> {
  var starts = List.filled(jobs.size, TurnCount(0)), taken = TurnSet {}, start = bus.turn_count
  for i, job in reverse jobs {
    turn = taken.last_absent(job.opens, job.closes) else break
    taken.add(turn)
    start = min(start, turn)
    starts[i] = start
  }

  starts
}

type TurnSet { words: [u64; bus.turn_count / 64 + 1] = [0; bus.turn_count / 64 + 1] }

fn TurnSet.add(edit self, turn: Turn) { @words[turn / 64] |= u64(1) << (turn % 64) }

// Finds the last turn in `start..end` that isn't in the set.
fn TurnSet.last_absent(self, start: TurnCount, end: TurnCount) -> Turn? {
  var wanted = (u64(1) << (end % 64)) - 1
  for index in reverse start / 64..=end / 64 {
    absent = ~@words[index] & wanted
    if absent != 0 {
      turn = index * 64 + absent.bit_width() - 1
      return if turn >= start { turn } else { none }
    }

    wanted = ~u64(0)
  }

  none
}

// Writes a list that makes each move in its turn. A wait needs a turn too, but it's only needed
// where there's a gap, so it takes the gap's first.
pub fn emit(bookings: [Booking]) -> List<Instruction> {
  proved require is_in_order(bookings)
  claim processor.writes_of(result) == bookings.map(booking => booking.write())

  var list = List<Instruction>(), next_turn = 0
  for done, booking in bookings {
    invariant next_turn == if done == 0 { 0 } else { bookings[done - 1].turn + 1 }
    invariant processor.turn_after(list) == next_turn
    invariant processor.writes_of(list) == bookings[..done].map(each => each.write())

    if booking.turn > next_turn { list.push(:wait(bus.position_of(booking.turn))) }
    list.push(:move(booking.job.setting))
    next_turn = booking.turn + 1
  }

  list
}
