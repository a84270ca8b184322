// Finds the hearings that one person can't all attend.
import json { Json }
import sql { Row }

pub data Booking is Json, Row { hearing_id: Int, case_id: Int, starts_at: Moment, ends_at: Moment }

// Two or more hearings in order of time, each of which overlaps an earlier one of them, apart from
// the first. They aren't listed as pairs, since a calendar call of 500 cases would make 124,750.
pub data Clash is Json { hearings: List<Booking> }

// A hearing that starts just as another ends doesn't clash with it.
spec fn overlap(a: Booking, b: Booking) -> Bool {
  a.starts_at < b.ends_at and b.starts_at < a.ends_at
}

spec fn are_together(a: Booking, b: Booking, clashes: [Clash]) -> Bool {
  any clash in clashes { clash.hearings.has(a) and clash.hearings.has(b) }
}

spec fn is_chain(hearings: [Booking]) -> Bool {
  every at in 1..hearings.size {
    any earlier in hearings[..at] { overlap(earlier, hearings[at]) }
  }
}

spec fn take_time(bookings: [Booking]) -> Bool {
  every booking in bookings { booking.starts_at < booking.ends_at }
}

spec fn has_each_once(bookings: [Booking]) -> Bool {
  bookings.all_distinct(booking => booking.hearing_id)
}

pub fn among(bookings: [Booking]) -> List<Clash> {
  // No clash is missed.
  claim every a in bookings {
    every b in bookings {
      if a != b and overlap(a, b) { are_together(a, b, result) }
    }
  }

  // None is made up.
  claim every clash in result {
    clash.hearings.size > 1 and clash.hearings.all(booking => bookings.has(booking))
  }

  claim if take_time(bookings) {
    every clash in result { is_chain(clash.hearings) }
  }

  // A hearing is never said to clash with itself.
  claim if has_each_once(bookings) {
    every clash in result { has_each_once(clash.hearings) }
  }

  var runs = List<Clash>(), busy_until = Moment.epoch()
  sorted = bookings.sorted_by(booking => (booking.starts_at, booking.hearing_id))
  for at, booking in sorted {
    invariant runs.is_empty() == (at == 0)
    invariant every run in runs {
      every b in run.hearings { sorted[..at].has(b) }
    }

    invariant every a in sorted[..at] {
      every b in sorted[..at] {
        if overlap(a, b) { are_together(a, b, runs) }
      }
    }

    invariant if at > 0 {
      every b in runs[runs.size - 1].hearings { b.ends_at <= busy_until }
    }

    invariant if at > 0 {
      any b in runs[runs.size - 1].hearings { b.ends_at == busy_until }
    }

    invariant every a in sorted[..at] {
      runs[runs.size - 1].hearings.has(a) or every b in sorted[at..] { a.ends_at <= b.starts_at }
    }

    invariant if take_time(bookings) {
      every run in runs { is_chain(run.hearings) }
    }

    invariant if has_each_once(sorted) {
      every run in runs { has_each_once(run.hearings) }
    }

    if runs.is_empty() or booking.starts_at >= busy_until {
      runs.push(Clash { hearings: [booking] })
      busy_until = booking.ends_at
    } else {
      runs[runs.size - 1].hearings.push(booking)
      busy_until = max(busy_until, booking.ends_at)
    }
  }

  runs.filter(run => run.hearings.size > 1)
}
