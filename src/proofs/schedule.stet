// Why a pixel sees a setting that the jobs secure, and why jobs that have room are all booked.

part of schedule

// A pixel sees a setting if a booking has made it in time, and no later one has replaced it.
pub proof fn last_booking_shows(bookings: [Booking], at: Size, start: Registers, pixel: Pixel) {
  require at < bookings.size and bookings[at].turn < bus.turns_seen_by(pixel)
  require every later in at + 1..bookings.size {
    bookings[later].job.setting.register() != bookings[at].job.setting.register()
      or bookings[later].job.setting == bookings[at].job.setting
      or bookings[later].turn >= bus.turns_seen_by(pixel)
  }

  claim processor.registers_at(bookings.map(booking => booking.write()), start, pixel)
      .get(bookings[at].job.setting.register())
    == bookings[at].job.setting

  earlier = bookings[..bookings.size - 1]
  if at < earlier.size { last_booking_shows(earlier, at, start, pixel) }
}

// The bookings that are for this register are those of these jobs, each within its window.
pub spec fn carry_out(bookings: [Booking], jobs: [Job], register: Int) -> Bool {
  (every job in jobs {
    any booking in bookings { booking.job == job }
  })
    and every booking in bookings {
      booking.is_in_window()
        and (booking.job.setting.register() != register or jobs.has(booking.job))
    }
}

pub proof fn secured_setting_shows(
  bookings: [Booking],
  jobs: [Job],
  setting: Setting,
  start: Registers,
  pixel: Pixel,
) {
  require is_in_order(bookings), carry_out(bookings, jobs, setting.register())
  require secures(jobs, setting, bus.turns_seen_by(pixel))
  claim processor.registers_at(bookings.map(booking => booking.write()), start, pixel)
      .get(setting.register())
    == setting

  turns = bus.turns_seen_by(pixel)
  if jobs.first_where(
    job => job.setting == setting and job.closes <= turns and stands(jobs, job, turns)
  ) is some(job) {
    if bookings.find_where(booking => booking.job == job) is some(at) {
      last_booking_shows(bookings, at, start, pixel)
    }
  }
}

proof fn unopened_jobs_can_wait(jobs: [Job], next: Size, turn: Int) {
  require next <= jobs.size, turn >= 0, every job in jobs[next..] { turn <= job.opens }
  claim every deadline: TurnCount {
    if have_room(jobs, deadline) { can_wait_until(jobs[next..], turn, deadline) }
  }

  prove every deadline: TurnCount {
    count_due(jobs[next..], deadline) <= count_within(jobs, turn, deadline)
  }
}

proof fn opening_changes_no_deadline(before: [Job], after: [Job], jobs: [Job], next: Size) {
  require next < jobs.size, is_permutation(after, before + [jobs[next]])
  claim every deadline: TurnCount {
    count_due(after + jobs[next + 1..], deadline) == count_due(before + jobs[next..], deadline)
  }
}

// Doing the open job that closes first takes a turn from no job that needs it more.
proof fn soonest_job_leaves_room(
  open: [Job],
  soonest: Job,
  others: [Job],
  unopened: [Job],
  turn: Int,
  deadline: Int,
) {
  require is_permutation(others + [soonest], open),
    every job in others { soonest.closes <= job.closes }
  require can_wait_until(open + unopened, turn, deadline),
    can_wait_until(unopened, turn + 1, deadline)
  claim turn < deadline or deadline < soonest.closes
  claim can_wait_until(others + unopened, turn + 1, deadline)
}

proof fn new_turn_is_counted(before: TurnSet, after: TurnSet, turn: Turn, end: TurnCount) {
  require not before.has(turn),
    every other: Turn { after.has(other) == (other == turn or before.has(other)) }
  claim after.count_before(end) == before.count_before(end) + Int(turn < end)
}

proof fn turns_are_counted_once(set: TurnSet, start: TurnCount, end: TurnCount) {
  require every turn in 0..start { not set.has(turn) }
  claim set.count_before(end) <= max(end - start, 0)
}

pub proof fn each_job_takes_a_write(
  jobs: [Job],
  register: Int,
  writes: [Write],
  start: Int,
  end: Int,
) {
  require are_done_by(jobs, register, writes, start, end)
  claim count_within(jobs, start, end) <= processor.count_writes(writes, register, start, end)

  if jobs.last() is some(last) {
    earlier = jobs[..jobs.size - 1]
    if start <= last.opens and last.closes <= end {
      each_job_takes_a_write(earlier, register, writes, start, last.opens)

      // The earlier jobs' writes come before the last one's window, so they aren't counted twice.
      prove count_within(earlier, start, end) == count_within(earlier, start, last.opens)
    } else {
      each_job_takes_a_write(earlier, register, writes, start, end)
    }
  }
}
