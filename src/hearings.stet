// The routes for remote hearings, with their invitations and private consultation rooms.
import error
import json { Json }
import sql { Row }
import server/db { Page, Tx }
import server/db_group
import server/http { Created, MaybeStaff, Staff }
import server/owned
import server/verbs { Verbs }
import ./access { Locked }
import ./case_files
import ./database
import ./invitations { Invitation }
import ./parties { Side }
import ./refusals

pub fn add_routes(edit router: http.Router<Text>) {
  router.change("POST /cases/:id/hearings", schedule)
  router.query("GET /cases/:id/hearings", list_for_case)
  router.query("GET /hearings/:id", show_hearing)
  router.with_errors(add_ended_code, group => group.change("PUT /hearings/:id/time", move))
  router.change("POST /hearings/:id/cancellation", cancel)
}

data Hearing is Json, Row {
  id: Int,
  case_id: Int,
  starts_at: Moment,
  ends_at: Moment,
  party_ids: List<Int>?,
  is_canceled: Bool,
}

// ## Scheduling

// Without `party_ids`, it's for every party to the case, including those who are added later.
data NewHearing is Json { starts_at: Moment, ends_at: Moment, party_ids: parties.Ids? = none }

fn check_times(starts_at: Moment, ends_at: Moment, now: Moment) {
  if ends_at <= max(starts_at, now) {
    fail error.with_field(
      error.bad_request("must be after starts_at, and in the future"),
      "ends_at",
    )
  }
}

fn schedule(clerk: Staff<Text>, edit tx: Tx, id: Int, new: NewHearing) -> Created<Hearing> {
  locked = access.lock_cases(edit tx, clerk, [id])
  check_times(new.starts_at, new.ends_at, database.now(edit tx))
  roster = case_files.load(edit tx, locked, id)
  for party_id in new.party_ids else [] {
    _ = roster.active_party(party_id) catch refusal { fail refusals.as_error(id, refusal) }
  }

  hearing = Hearing {
    id: db_group.next_id(edit tx, "hearing (id)"),
    case_id: id,
    starts_at: new.starts_at,
    ends_at: new.ends_at,
    party_ids: new.party_ids,
    is_canceled: false,
  }

  tx.insert(locked.hearings(), hearing)
  wanted = invitations.for_hearing(roster, hearing.party_ids)
  case_files.set_invitations(edit tx, locked, id, hearing.id, wanted)
  Created(hearing)
}

// ## Moving and canceling

// A hearing as it is once its case is locked, and the database's clock at that moment.
data Current is Row { hearing: Hearing, now: Moment }

fn lock(edit tx: Tx, clerk: Staff<Text>, id: Int) -> (Locked, Current?) {
  locked = access.lock_hearing(edit tx, clerk, id)

  // It may have been scheduled since, but its case wouldn't be locked.
  if locked.case_ids.is_empty() { return (locked, none) }
  current =
    tx.one<Current>("select *, clock_timestamp() as now from {locked.hearings()} where id = {id}")
  (locked, current)
}

// A hearing can pass this check and still end before the commit. The database then refuses that,
// and either way the clerk is told `hearing_ended`:
// - A cancellation is run again, as after a conflict (`unchanged_once_ended`), and stops here.
// - A move fails with a message but no code (`ended_hearing_stays_put`), which `add_ended_code`
//   adds.
fn Current.check_not_ended(self) {
  if @hearing.ends_at <= @now { fail hearing_ended() }
}

fn hearing_ended() -> error.Error {
  error.conflict("{database.hearing_ended_message}", code: "hearing_ended")
}

fn add_ended_code(request: http.Request, e: error.Error) -> http.Response {
  ended = hearing_ended()
  if e.reason != ended.reason { fail e }
  http.json_errors(request, ended)
}

data NewTimes is Json { starts_at: Moment, ends_at: Moment }

// Its invitations follow from the roster and not from its times, so there's nothing to repair.
fn move(clerk: Staff<Text>, edit tx: Tx, id: Int, new: NewTimes) -> Hearing {
  (locked, found) = lock(edit tx, clerk, id)

  // Times that won't do get 400, even if there's no such hearing.
  check_times(new.starts_at, new.ends_at, found?.now else database.now(edit tx))
  current = error.found(found)
  if current.hearing.is_canceled {
    fail error.conflict("that hearing has been canceled", code: "hearing_canceled")
  }

  current.check_not_ended()
  moved = Hearing { ..current.hearing, starts_at: new.starts_at, ends_at: new.ends_at }
  tx.save(locked.hearings(), current.hearing, moved)
  moved
}

fn cancel(clerk: Staff<Text>, edit tx: Tx, id: Int) -> Hearing {
  (locked, found) = lock(edit tx, clerk, id)
  current = error.found(found)
  if current.hearing.is_canceled { return current.hearing }

  current.check_not_ended()
  canceled = Hearing { ..current.hearing, is_canceled: true }
  tx.save(locked.hearings(), current.hearing, canceled)
  case_files.set_invitations(edit tx, locked, canceled.case_id, id, [])
  canceled
}

// ## Reading

fn list_for_case(
  user: MaybeStaff<Text>,
  edit tx: Tx,
  id: Int,
  paging: owned.Wanted<100>,
) -> Page<Hearing> {
  _ = error.found(tx.one<Int>("select id from {access.visible_cases(user)} where id = {id}"))
  tx.page<Hearing>(
    access.visible_hearings(user).where("case_id = {id}"),
    "starts_at, id",
    paging.page(),
  )
}

data Room is Json { side: Side, member_ids: List<Int> }
data HearingView is Json { hearing: Hearing, invitations: List<Invitation>, rooms: List<Room> }

fn show_hearing(user: MaybeStaff<Text>, edit tx: Tx, id: Int) -> HearingView {
  hearing = error.found(tx.find<Hearing>(access.visible_hearings(user), id))
  invited =
    tx.all<Invitation>("select * from {access.visible_invitations(user, id)} order by person_id")

  rooms = Side.all.map(side => Room {
    side,
    member_ids: invited.filter(each => each.room == side).map(each => each.person_id),
  })

  HearingView {
    hearing,
    invitations: invited,
    rooms: rooms.filter(room => access.sees_room(user, room.member_ids)),
  }
}
