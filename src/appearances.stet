// Each participant's current list of appearances: their invitations to hearings that haven't ended.
import json { Json }
import sql { Row }
import server/db { Page, Tx }
import server/http { MaybeStaff, Staff }
import server/owned
import server/verbs { Verbs }
import ./access { Hearings, Invitations }
import ./accounts
import ./clashes { Booking, Clash }
import ./parties { Side, Standing }

pub fn add_routes(edit router: http.Router<Text>) {
  router.query("GET /accounts/:id/appearances", list_appearances)
  router.query("GET /accounts/:id/clashes", list_clashes)
}

data Appearance is Json, Row {
  hearing_id: Int,
  case_id: Int,
  case_number: Text,
  case_title: Text,
  starts_at: Moment,
  ends_at: Moment,
  room: Side,
  as_party: Standing?,
  counsel_for: List<Int>,
}

fn list_appearances(
  user: MaybeStaff<Text>,
  edit tx: Tx,
  id: Int,
  paging: owned.Wanted<100>,
) -> Page<Appearance> {
  accounts.check_may_see(edit tx, user, id)
  rows: sql.Rows<Appearance> = """
    select hearing_id, hearing.case_id, number as case_number, title as case_title,
      starts_at, ends_at, room, as_party, counsel_for
    from {access.invitations_of(user, id)}
      join {access.visible_hearings(user)} on hearing.id = hearing_id
      join {access.visible_cases(user)} on court_case.id = hearing.case_id
    where ends_at > now()
    """
  tx.page<Appearance>(rows, "starts_at, hearing_id", paging.page())
}

data Clashes is Json { clashes: List<Clash> }

fn list_clashes(user: MaybeStaff<Text>, edit tx: Tx, id: Int) -> Clashes {
  accounts.check_may_see(edit tx, user, id)
  invited = invited_to(access.invitations_of(user, id))
  hearings = access.visible_hearings(user).where("ends_at > now()")
  Clashes { clashes: clashes_in(edit tx, invited, hearings) }
}

// A person's clashes among the hearings that won't have ended by `as_of`.
pub fn clashes_as_of(
  edit tx: Tx,
  clerk: Staff<Text>,
  person_id: Int,
  as_of: Moment,
) -> List<Clash> {
  invited = invited_to(access.invitations(clerk).where("person_id = {person_id}"))
  clashes_in(edit tx, invited, access.hearings(clerk).where("ends_at > {as_of}"))
}

// The clashes that a person would have now, if they were also invited to the hearings in `added`.
pub fn clashes_with(edit tx: Tx, clerk: Staff<Text>, person_id: Int, added: [Int]) -> List<Clash> {
  invited: sql.Rows<Invited> = """
    select hearing_id from {access.invitations(clerk)} where person_id = {person_id}
    union all select unnest({added}::bigint[])
    """
  clashes_in(edit tx, invited, access.hearings(clerk).where("ends_at > now()"))
}

data Invited is Row { hearing_id: Int }

fn invited_to(invitations: sql.Rows<Invitations>) -> sql.Rows<Invited> {
  "select hearing_id from {invitations}"
}

fn clashes_in(
  edit tx: Tx,
  invited: sql.Rows<Invited>,
  hearings: sql.Rows<Hearings>,
) -> List<Clash> {
  clashes.among(tx.all<Booking>("""
    select hearing_id, case_id, starts_at, ends_at
    from {invited} join {hearings} on hearing.id = hearing_id
    """))
}
