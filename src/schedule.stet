// Gives each write a turn on the bus within its window, and turns the result into a list.
//
// Always making the open write whose window closes first finds a schedule whenever there is one.
// Each pause between writes costs a wait, so after a pause the next run starts as late as it can,
// which lets more windows open in time to join it.

import ./bus { Turn, TurnCount }
import ./instructions { Instruction }
import ./video { Setting }

// A write that's needed, and harmless in the turns `opens..closes`. There may be no such turn.
pub data Job { setting: Setting, opens: TurnCount, closes: TurnCount } where opens <= closes

pub data Booking { job: Job, turn: Turn }

// The writes that are due before the turn `deadline` can't all be made, though those that are due
// earlier can. `has_empty_window` says that one of them couldn't be made even on an idle bus.
pub data Missed { deadline: TurnCount, has_empty_window: Bool }

pub fn book(take jobs: List<Job>) -> List<Booking> fails Missed {
  tested claim if succeeds {
    result.size == (old jobs).size
      and (every booking in result { booking.job.opens <= booking.turn < booking.job.closes })
      and every i in 1..result.size { result[i - 1].turn < result[i].turn }
  }

  jobs.sort_by_int(job => job.opens)
  starts = latest_starts(jobs)
  var bookings = List<Booking>(), open = Heap<Job>(), next = 0, turn = 0
  while bookings.size < jobs.size {
    if open.is_empty() and jobs[next].opens > turn { turn = max(jobs[next].opens, starts[next]) }
    while next < jobs.size and jobs[next].opens <= turn {
      open.push(jobs[next], closes_sooner)
      next += 1
    }

    job = open.pop(closes_sooner) else panic("a job has opened by this turn")
    if job.closes <= turn {
      has_empty_window = jobs.any(other => other.opens == job.closes and other.closes == job.closes)
      fail Missed { deadline: job.closes, has_empty_window }
    }

    bookings.push(Booking { job, turn })
    turn += 1
  }

  bookings
}

fn closes_sooner(a: Job, b: Job) -> Bool { a.closes < b.closes }

// For each i, finds the latest turn from which `jobs[i..]` can still be done, or 0 if there's none.
// The jobs are in the order that they open, so each can take the last turn that later ones left.
fn latest_starts(jobs: [Job]) -> List<TurnCount> {
  var starts = List.filled(jobs.size, TurnCount(0)), taken = TurnSet {}, start = bus.turn_count
  for i, job in reverse jobs {
    turn = taken.last_absent(job.opens, job.closes) else break
    taken.add(turn)
    start = min(start, turn)
    starts[i] = start
  }

  starts
}

type TurnSet { words: [u64; bus.turn_count / 64 + 1] = [0; bus.turn_count / 64 + 1] }

fn TurnSet.add(edit self, turn: Turn) { @words[turn / 64] |= u64(1) << (turn % 64) }

// Finds the last turn in `start..end` that isn't in the set.
fn TurnSet.last_absent(self, start: TurnCount, end: TurnCount) -> Turn? {
  var wanted = (u64(1) << (end % 64)) - 1
  for index in reverse start / 64..=end / 64 {
    absent = ~@words[index] & wanted
    if absent != 0 {
      turn = index * 64 + absent.bit_width() - 1
      return if turn >= start { turn } else { none }
    }

    wanted = ~u64(0)
  }

  none
}

// Writes a list that makes each move in its turn. A wait needs a turn too, but it's only needed
// where there's a gap, so it takes the gap's first.
pub fn emit(bookings: [Booking]) -> List<Instruction> {
  var list = List<Instruction>(), next_turn = 0
  for booking in bookings {
    if booking.turn > next_turn { list.push(:wait(bus.position_of(booking.turn))) }
    list.push(:move(booking.job.setting))
    next_turn = booking.turn + 1
  }

  list
}
