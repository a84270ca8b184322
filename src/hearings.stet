// The routes for remote hearings, with their invitations and private consultation rooms.
import error
import json { Json }
import sql { Row }
import server/db { Page, Tx }
import server/db_group
import server/http { Created, MaybeStaff, Staff }
import server/owned
import server/verbs { Verbs }
import ./access { Cases, Locked }
import ./case_files
import ./database
import ./invitations { Invitation }
import ./parties { Side }
import ./refusals

pub fn add_routes(edit router: http.Router<Text>) {
  router.change("POST /cases/:id/hearings", schedule)
  router.query("GET /cases/:id/hearings", list_for_case)
  router.query("GET /hearings/:id", show_hearing)
  router.with_errors(move_errors, group => group.change("PUT /hearings/:id/time", move))
  router.change("POST /hearings/:id/cancellation", cancel)
}

data Hearing is Json, Row {
  id: Int,
  case_id: Int,
  starts_at: Moment,
  ends_at: Moment,
  party_ids: List<Int>?,
  is_canceled: Bool,
}

// Without `party_ids`, it's for every party to the case, including those who are added later.
data NewHearing is Json { starts_at: Moment, ends_at: Moment, party_ids: parties.Ids? = none }

fn check_times(starts_at: Moment, ends_at: Moment, now: Moment) {
  if ends_at <= max(starts_at, now) {
    fail error.with_field(
      error.bad_request("must be after starts_at, and in the future"),
      "ends_at",
    )
  }
}

fn schedule(clerk: Staff<Text>, edit tx: Tx, id: Int, new: NewHearing) -> Created<Hearing> {
  locked = access.lock_cases(edit tx, clerk, [id])
  check_times(new.starts_at, new.ends_at, database.now(edit tx))
  roster = case_files.load(edit tx, locked, id)
  for party_id in new.party_ids else [] {
    _ = roster.active_party(party_id) catch refusal { fail refusals.as_error(id, refusal) }
  }

  hearing = Hearing {
    id: db_group.next_id(edit tx, "hearing (id)"),
    case_id: id,
    starts_at: new.starts_at,
    ends_at: new.ends_at,
    party_ids: new.party_ids,
    is_canceled: false,
  }

  tx.insert(locked.hearings(), hearing)
  wanted = invitations.for_hearing(roster, hearing.party_ids)
  case_files.set_invitations(edit tx, locked, id, hearing.id, wanted)
  Created(hearing)
}

// One that was scheduled just after the lock was asked for isn't found, since its case isn't
// locked.
fn find_locked(edit tx: Tx, locked: Locked, id: Int) -> Hearing {
  error.found(
    tx.find<Hearing>(locked.hearings().where("case_id in ({locked.case_ids.keys()})"), id)
  )
}

data NewTimes is Json { starts_at: Moment, ends_at: Moment }

// Its invitations follow from the roster and not from its times, so there's nothing to repair.
fn move(clerk: Staff<Text>, edit tx: Tx, id: Int, new: NewTimes) -> Hearing {
  locked = access.lock_hearing(edit tx, clerk, id)
  now = database.now(edit tx)
  check_times(new.starts_at, new.ends_at, now)
  hearing = find_locked(edit tx, locked, id)
  if hearing.is_canceled {
    fail error.conflict("that hearing has been canceled", code: "hearing_canceled")
  }

  if hearing.ends_at <= now { fail hearing_ended() }

  moved = Hearing { ..hearing, starts_at: new.starts_at, ends_at: new.ends_at }
  tx.save(locked.hearings(), hearing, moved)
  moved
}

// If a hearing ends between that check and the commit, the database refuses the move with the same
// words, but with no code.
fn move_errors(request: http.Request, e: error.Error) -> http.Response {
  ended = hearing_ended()
  if e.reason != ended.reason { fail e }
  http.json_errors(request, ended)
}

fn hearing_ended() -> error.Error {
  error.conflict("that hearing has ended", code: "hearing_ended")
}

fn cancel(clerk: Staff<Text>, edit tx: Tx, id: Int) -> Hearing {
  locked = access.lock_hearing(edit tx, clerk, id)
  hearing = find_locked(edit tx, locked, id)
  if hearing.is_canceled { return hearing }
  if hearing.ends_at <= database.now(edit tx) { fail hearing_ended() }

  canceled = Hearing { ..hearing, is_canceled: true }
  tx.save(locked.hearings(), hearing, canceled)
  case_files.set_invitations(edit tx, locked, hearing.case_id, id, [])
  canceled
}

fn list_for_case(
  user: MaybeStaff<Text>,
  edit tx: Tx,
  id: Int,
  paging: owned.Wanted<100>,
) -> Page<Hearing> {
  _ = error.found(tx.one<Int>("select id from {access.visible_cases(user)} where id = {id}"))
  tx.page<Hearing>(
    access.visible_hearings(user).where("case_id = {id}"),
    "starts_at, id",
    paging.page(),
  )
}

data Room is Json { side: Side, member_ids: List<Int> }
data HearingView is Json { hearing: Hearing, invitations: List<Invitation>, rooms: List<Room> }

fn show_hearing(user: MaybeStaff<Text>, edit tx: Tx, id: Int) -> HearingView {
  hearing = error.found(tx.find<Hearing>(access.visible_hearings(user), id))
  invited =
    tx.all<Invitation>("select * from {access.visible_invitations(user, id)} order by person_id")

  rooms = Side.all.map(side => Room {
    side,
    member_ids: invited.filter(each => each.room == side).map(each => each.person_id),
  })

  HearingView {
    hearing,
    invitations: invited,
    rooms: rooms.filter(room => access.sees_room(user, room.member_ids)),
  }
}
