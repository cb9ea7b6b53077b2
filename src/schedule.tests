import random
import ./plain_console

// Each job's value is its place in the list, so that no two are alike.
fn jobs_in(windows: [(Int, Int)]) -> List<Job> {
  List.filled_by(windows.size, i => {
    Job { setting: :color(0, u32(i)), opens: windows[i].0, closes: windows[i].1 }
  })
}

fn turns_for(windows: [(Int, Int)]) -> List<Int> {
  book(jobs_in(windows)).map(booking => Int(booking.turn))
}

// By Hall's theorem, the jobs fit unless some stretch holds more whole windows than it has turns.
// This finds the one that ends first, and of those the shortest.
fn first_overloaded_stretch(jobs: [Job]) -> Stretch? {
  starts = jobs.map(job => job.opens).sorted()
  for deadline in jobs.map(job => job.closes).sorted() {
    for _, start in reverse starts {
      inside = jobs.count(job => job.opens >= start and job.closes <= deadline)
      if start <= deadline and inside > deadline - start { return Stretch { start, deadline } }
    }
  }

  none
}

test "a write with a wide window makes way for one with a narrow window" {
  expect book(jobs_in([(0, 3), (0, 1), (1, 2)])).map(booking => booking.job.closes) == [1, 2, 3]
}

test "writes are put off so that they share a wait" {
  expect turns_for([(10, 500), (200, 900), (501, 502)]) == [499, 500, 501]
  expect emit(book(jobs_in([(10, 500), (200, 900), (501, 502)]))).size == 4
}

test "writes that can open the frame need no wait" {
  expect emit(book(jobs_in([(0, 500), (0, 900)]))).size == 2
}

test "an empty window is told apart from a crowded one" {
  expect turns_for([(5, 6), (5, 6)]) fails Stretch { start: 5, deadline: 6 }
  expect turns_for([(5, 6), (6, 6)]) fails Stretch { start: 6, deadline: 6 }
}

test "every turn of the frame can be used, and no more" {
  expect turns_for(List.filled(14_504, (0, 14_504))).size == 14_504
  expect turns_for(List.filled(14_505, (0, 14_504))) fails Stretch { start: 0, deadline: 14_504 }
}

test "jobs are booked if they can be, and the list makes each in its turn" (seed: u32) {
  var rng = random.new(seed), windows = List<(Int, Int)>()
  count = rng.between(1, 150)
  longest = rng.between(2, 150)
  first = each(0, 2000, 14_504 - count - longest)
  for _ in 0..count {
    opens = first + rng.below(count)
    windows.push((opens, opens + if rng.chance(0.002) { 0 } else { rng.between(1, longest) }))
  }

  jobs = jobs_in(windows)
  bookings = book(jobs) catch stretch {
    expect first_overloaded_stretch(jobs) == stretch
    return
  }

  expect bookings.map(booking => booking.job).sorted_by(job => job.setting.value()) == jobs
  writes = plain_console.writes(emit(bookings))
  expect writes.size == jobs.size
  for i, write in writes {
    job = bookings[i].job
    expect write.setting == job.setting and write.position == bus.position_of(bookings[i].turn)
    expect job.opens <= bookings[i].turn < job.closes
  }
}
