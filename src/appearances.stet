// Each participant's current list of appearances: their invitations to hearings that haven't ended.
import json { Json }
import sql { Row }
import server/db { Page, Tx }
import server/http { MaybeStaff, Staff }
import server/owned
import server/verbs { Verbs }
import ./access { Hearings, Invitations }
import ./accounts
import ./clashes { Booking, Clash }
import ./parties { Side, Standing }

pub fn add_routes(edit router: http.Router<Text>) {
  router.query("GET /accounts/:id/appearances", list_appearances)
  router.query("GET /accounts/:id/clashes", list_clashes)
}

data Appearance is Json, Row {
  hearing_id: Int,
  case_id: Int,
  case_number: Text,
  case_title: Text,
  starts_at: Moment,
  ends_at: Moment,
  room: Side,
  as_party: Standing?,
  counsel_for: List<Int>,
}

fn list_appearances(
  user: MaybeStaff<Text>,
  edit tx: Tx,
  id: Int,
  paging: owned.Wanted<100>,
) -> Page<Appearance> {
  accounts.check_may_see(edit tx, user, id)
  rows: sql.Rows<Appearance> = """
    select hearing_id, hearing.case_id, number as case_number, title as case_title,
      starts_at, ends_at, room, as_party, counsel_for
    from {access.invitations_of(user, id)}
      join {access.visible_hearings(user)} on hearing.id = hearing_id
      join {access.visible_cases(user)} on court_case.id = hearing.case_id
    where ends_at > now()
    """
  tx.page<Appearance>(rows, "starts_at, hearing_id", paging.page())
}

data Clashes is Json { clashes: List<Clash> }

fn list_clashes(user: MaybeStaff<Text>, edit tx: Tx, id: Int) -> Clashes {
  accounts.check_may_see(edit tx, user, id)
  Clashes {
    clashes: clashes_in(edit tx, access.invitations_of(user, id), access.visible_hearings(user)),
  }
}

// Returns the clashes among one person's invitations, leaving out hearings that have ended. `added`
// has the ids of hearings that they're yet to be invited to. `as_of` is for a time other than
// the transaction's start.
pub fn clashes_in(
  edit tx: Tx,
  invitations: sql.Rows<Invitations>,
  hearings: sql.Rows<Hearings>,
  added: [Int] = [],
  as_of: Moment? = none,
) -> List<Clash> {
  clashes.among(tx.all<Booking>("""
    select hearing.id as hearing_id, case_id, starts_at, ends_at
    from (select hearing_id from {invitations} union all select unnest({added}::bigint[])) invited
      join {hearings} on hearing.id = hearing_id
    where ends_at > coalesce({as_of}, now())
    """))
}
