// Each hearing's id is its position.
fn booked(hours: [(Int, Int)]) -> List<Booking> {
  List.filled_by(hours.size, at => Booking {
    hearing_id: at,
    case_id: 1,
    starts_at: Moment.from_seconds(hours[at].0 * 3600),
    ends_at: Moment.from_seconds(hours[at].1 * 3600),
  })
}

fn clashing(hours: [(Int, Int)]) -> List<List<Int>> {
  among(booked(hours)).map(clash => clash.hearings.map(booking => booking.hearing_id))
}

test "hearings that are back to back don't clash" {
  expect clashing([]) == []
  expect clashing([(10, 11), (9, 10), (11, 12)]) == []
}

test "a long hearing clashes with all that fall inside it" {
  expect clashing([(15, 16), (9, 17), (10, 11), (17, 18)]) == [[1, 2, 0]]
}

test "separate clashes are listed apart, in order of time" {
  expect clashing([(14, 15), (14, 15), (9, 11), (10, 12)]) == [[2, 3], [0, 1]]
}

type Start = Int where -3 <= it <= 20
type Length = Int where 1 <= it <= 4

fn share_an_hour(a: (Int, Int), b: (Int, Int)) -> Bool {
  for hour in a.0..a.1 {
    if b.0 <= hour < b.1 { return true }
  }

  false
}

test "each overlap is inside one clash, and a clash has only overlapping hearings" (
  drawn: List<(Start, Length)>,
) {
  hours: List<(Int, Int)> = drawn.map(((start, length)) => (Int(start), start + length))
  found = clashing(hours)
  for a in 0..hours.size {
    for b in 0..a {
      if share_an_hour(hours[a], hours[b]) {
        expect found.count(ids => ids.has(a) and ids.has(b)) == 1
      }
    }
  }

  for ids in found {
    expect ids.size >= 2 and Set.of(ids).size == ids.size
    for at in 1..ids.size {
      expect ids[..at].any(earlier => share_an_hour(hours[earlier], hours[ids[at]]))
    }
  }
}
