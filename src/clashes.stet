// Finds the hearings that one person can't all attend.
import json { Json }
import sql { Row }

pub data Booking is Json, Row { hearing_id: Int, case_id: Int, starts_at: Moment, ends_at: Moment }

// Two or more hearings in order of time, each of which overlaps an earlier one of them, apart from
// the first. They aren't listed as pairs, since a calendar call of 500 cases would make 124,750.
pub data Clash is Json { hearings: List<Booking> }

// A hearing that starts just as another ends doesn't clash with it.
pub fn among(bookings: [Booking]) -> List<Clash> {
  var runs = List<Clash>(), busy_until = Moment.epoch()
  for booking in bookings.sorted_by(booking => (booking.starts_at, booking.hearing_id)) {
    if runs.is_empty() or booking.starts_at >= busy_until {
      runs.push(Clash { hearings: [booking] })
      busy_until = booking.ends_at
    } else {
      runs[runs.size - 1].hearings.push(booking)
      busy_until = max(busy_until, booking.ends_at)
    }
  }

  runs.filter(run => run.hearings.size > 1)
}
