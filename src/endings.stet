// Times a change's commit around the hearings that are about to end.
//
// A hearing that has ended keeps its invitations, and the database refuses a commit that would
// change them. But a change has to say which hearings it rebuilt before it commits, and a large one
// takes seconds to commit. If it were run again each time that one ended, it might never finish.
// So:
// 1. While it works, it holds back its repairs to imminent hearings, and saves the others.
// 2. It then picks a window between two hearings' ends, which should be open by the time it's
//    ready.
// 3. Hearings that end before the window opens are closed, and left out of its reply. The other
//    repairs are saved.
// 4. The database waits for the window to open, and commits within it (`keep_to_window` in
//    src/database.stet). Only a change that misses its window is run again.
//
// Usually no hearing is imminent, and then nothing is held back and there's no window.
import sql { Row }
import server/db { Tx }
import server/http { Staff }
import ./access { Locked }
import ./case_files
import ./database
import ./invitations { Repair }

// A request has 30 seconds, and this leaves one of them for the reply.
const time_limit = 29s

// A start or an end that's further off than this won't come during a request.
const horizon = 1m

// ## Open hearings

// A hearing's invitations have to follow its case's roster until it's canceled or closed.
pub type OpenHearing {
  pub id: Int,
  pub case_id: Int,
  pub party_ids: List<Int>?,
  starts_at: Moment,
  ends_at: Moment,
  pub has_ended: Bool,
  is_imminent: Bool,  // It could start or end before the change commits.
}

OpenHearing is Row

// Returns them in order of time.
pub fn open_hearings(edit tx: Tx, clerk: Staff<Text>, case_ids: [Int]) -> List<OpenHearing> {
  tx.all<OpenHearing>("""
    select id, case_id, party_ids, starts_at, ends_at, ends_at <= now() as has_ended,
      case when starts_at > now() then starts_at else ends_at end
        <= now() + {horizon} as is_imminent
    from {access.hearings(clerk)}
    where case_id in ({case_ids}) and not is_canceled and not is_closed order by starts_at, id
    """)
}

// It keeps its invitations from now on, as the record of who was invited.
pub fn close(edit tx: Tx, locked: Locked, hearing_id: Int) {
  tx.must_change("update {locked.hearings()} set is_closed = true where id = {hearing_id}")
}

// ## Timing one change

data HeldBack { hearing: OpenHearing, repair: Repair }

pub type Timing {
  began: MonotonicTime,
  watched_ends: List<Moment> = [],  // Those of hearings that the reply has only as clashes.
  held: List<HeldBack> = [],
  window: Window? = none,
}

pub fn Timing.new() -> Timing { Timing { began: Clock.monotonic() } }

// For a change whose reply also has this person's clashes, which may be in any of their cases.
pub fn Timing.with_clashes_of(edit tx: Tx, clerk: Staff<Text>, person_id: Int) -> Timing {
  watched_ends = tx.all<Moment>("""
    select ends_at from {access.invitations(clerk)}
      join {access.hearings(clerk)} on hearing.id = hearing_id
    where person_id = {person_id} and ends_at > now() and ends_at <= now() + {horizon}
    """)

  Timing { began: Clock.monotonic(), watched_ends }
}

// Saves a hearing's repair, or holds it back for `settle`.
pub fn Timing.save(edit self, edit tx: Tx, locked: Locked, hearing: OpenHearing, repair: Repair) {
  if hearing.is_imminent {
    @held.push(HeldBack { hearing, repair })
  } else {
    case_files.save_repair(edit tx, locked, hearing.case_id, repair)
  }
}

// Picks the window, and saves what was held back. It returns the ids of the hearings that will have
// ended by the commit, whose repairs are dropped.
pub fn Timing.settle(edit self, edit tx: Tx, locked: Locked) -> Set<Int> {
  held = replace(edit @held, [])
  ends = held.map(each => each.hearing.ends_at) + @watched_ends
  if ends.is_empty() { return Set() }

  now = database.now(edit tx)
  window = among(ends, now, now + allowance(Clock.monotonic() - @began))
  @window = window

  var ended = Set<Int>(), to_come = List<HeldBack>()
  for each in held {
    if each.hearing.ends_at <= window.opens_at {
      ended.add(each.hearing.id)
    } else if each.hearing.starts_at > now {
      to_come.push(each)
    } else {
      case_files.save_repair(edit tx, locked, each.hearing.case_id, each.repair)
    }
  }

  // The commit checks each write in the order it was made, and waits for the window when it gets to
  // this one. Only after that wait has a closed hearing ended. Another may have begun by then, and
  // so put whoever loses a seat in it on the record.
  tx.insert(locked.windows(), window)
  for id in ended { close(edit tx, locked, id) }
  for each in to_come {
    case_files.save_repair(edit tx, locked, each.hearing.case_id, each.repair)
  }

  ended
}

// Once it's settled, the reply has to treat a hearing as ended if it ends by this time.
pub fn Timing.as_of(self, edit tx: Tx) -> Moment { @window?.opens_at else database.now(edit tx) }

// A change that's refused isn't made to wait for its window. If the refusal could be due to a
// hearing that's about to end, this waits instead, so that the clerk's next request finds it ended.
pub fn wait_until(edit tx: Tx, as_of: Moment) {
  _ = tx.one<Int>(
    "select 1 from pg_sleep(extract(epoch from {as_of}::timestamptz - clock_timestamp()))"
  )
}

// ## Windows

data Window is Row { opens_at: Moment, closes_at: Moment? }

// How long to allow for the rest of a change. Its reply and its commit usually take half as long as
// the work before them, and so up to a third of a request's time.
fn allowance(work_so_far: Duration) -> Duration { work_so_far.clamp(0s, 10s) }

// The rest of the change is expected to be done at `ready_at`.
fn among(ends: [Moment], now: Moment, ready_at: Moment) -> Window {
  require now <= ready_at

  // No hearing ends while it's open, so the report is right whenever the commit comes.
  claim every end in ends {
    end <= result.opens_at or (result.closes_at is some(closes_at) and closes_at <= end)
  }

  // It's open when the change is ready, and only makes it wait for a hearing that ends by then.
  claim result.opens_at <= ready_at
  claim if result.closes_at is some(closes_at) { ready_at < closes_at and ends.has(closes_at) }
  claim result.opens_at == now or ends.has(result.opens_at)

  var opens_at = now, closes_at: Moment? = none
  for end in ends {
    if end <= ready_at {
      opens_at = max(opens_at, end)
    } else {
      closes_at = min(closes_at else end, end)
    }
  }

  Window { opens_at, closes_at }
}

// A commit goes on after its request has run out of time and been given 503. This undoes it
// instead.
pub fn keep_to_time_limit(edit tx: Tx, locked: Locked) {
  tx.execute(
    "insert into {locked.windows()} (opens_at, closes_at) values (now(), now() + {time_limit})"
  )
}
