// Why a pixel sees a setting that the jobs secure.

part of schedule

// A pixel sees a setting if a booking has made it in time, and no later one has replaced it.
pub proof fn last_booking_shows(bookings: [Booking], at: Size, start: Registers, pixel: Pixel) {
  require at < bookings.size and bookings[at].turn < bus.turns_seen_by(pixel)
  require every later in at + 1..bookings.size {
    bookings[later].job.setting.register() != bookings[at].job.setting.register()
      or bookings[later].job.setting == bookings[at].job.setting
      or bookings[later].turn >= bus.turns_seen_by(pixel)
  }

  claim processor.registers_at(bookings.map(booking => booking.write()), start, pixel)
      .get(bookings[at].job.setting.register())
    == bookings[at].job.setting

  earlier = bookings[..bookings.size - 1]
  prove bookings.map(booking => booking.write())[..earlier.size]
    == earlier.map(booking => booking.write())
  if at < earlier.size { last_booking_shows(earlier, at, start, pixel) }
}

// The bookings that are for this register are those of these jobs, each within its window.
pub spec fn carry_out(bookings: [Booking], jobs: [Job], register: Int) -> Bool {
  (every job in jobs {
    any booking in bookings { booking.job == job }
  })
    and every booking in bookings {
      booking.is_in_window()
        and (booking.job.setting.register() != register or jobs.has(booking.job))
    }
}

pub proof fn secured_setting_shows(
  bookings: [Booking],
  jobs: [Job],
  setting: Setting,
  start: Registers,
  pixel: Pixel,
) {
  require is_in_order(bookings), carry_out(bookings, jobs, setting.register())
  require secures(jobs, setting, bus.turns_seen_by(pixel))
  claim processor.registers_at(bookings.map(booking => booking.write()), start, pixel)
      .get(setting.register())
    == setting

  turns = bus.turns_seen_by(pixel)
  if jobs.first_where(
    job => job.setting == setting and job.closes <= turns and stands(jobs, job, turns)
  ) is some(job) {
    if bookings.find_where(booking => booking.job == job) is some(at) {
      last_booking_shows(bookings, at, start, pixel)
    }
  }
}
