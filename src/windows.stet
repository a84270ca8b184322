// A change has to say which hearings it rebuilds before it commits, and a large one takes seconds
// to commit. So it picks a window between two hearings' ends, and the database commits it within
// that. If it misses the window it's run again.
import sql { Row }
import server/db { Tx }
import ./access { Locked }

// A request has 30 seconds, and this leaves one of them for the reply.
const time_limit = 29s

// A start or an end that's further off than this won't come during a request.
pub const horizon = 1m

pub data Window is Row { opens_at: Moment, closes_at: Moment? }

// How long to allow for the rest of a change. Its reply and its commit usually take half as long as
// the work before them, and so up to a third of a request's time.
pub fn allowance(work_so_far: Duration) -> Duration { work_so_far.clamp(0s, 10s) }

// The rest of the change is expected to be done at `ready_at`.
pub fn among(ends: [Moment], now: Moment, ready_at: Moment) -> Window {
  require now <= ready_at

  // No hearing ends while it's open, so the report is right whenever the commit comes.
  claim every end in ends {
    end <= result.opens_at or (result.closes_at is some(closes_at) and closes_at <= end)
  }

  // It's open when the change is ready, and only makes it wait for a hearing that ends by then.
  claim result.opens_at <= ready_at
  claim if result.closes_at is some(closes_at) { ready_at < closes_at and ends.has(closes_at) }
  claim result.opens_at == now or ends.has(result.opens_at)

  var opens_at = now, closes_at: Moment? = none
  for end in ends {
    if end <= ready_at {
      opens_at = max(opens_at, end)
    } else {
      closes_at = min(closes_at else end, end)
    }
  }

  Window { opens_at, closes_at }
}

// The commit checks each write in the order it was made. It waits for the window to open after
// checking the earlier ones, and before the later ones.
pub fn Window.keep_to(self, edit tx: Tx, locked: Locked) { tx.insert(locked.windows(), self) }

// A commit goes on after its request has run out of time and been given 503. This undoes it
// instead.
pub fn keep_to_time_limit(edit tx: Tx, locked: Locked) {
  tx.execute(
    "insert into {locked.windows()} (opens_at, closes_at) values (now(), now() + {time_limit})"
  )
}
