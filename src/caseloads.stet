// A lawyer's caseload: the cases in which they're counsel now.
import json { Json }
import sql { Row }
import server/db { Page, Tx }
import server/http { MaybeStaff }
import server/owned
import server/verbs { Verbs }
import ./access
import ./accounts
import ./parties { Side }

pub fn add_routes(edit router: http.Router<Text>) {
  router.query("GET /accounts/:id/caseload", list_caseload)
}

data Item is Json, Row { case_id: Int, number: Text, title: Text, side: Side, party_ids: List<Int> }

fn list_caseload(
  user: MaybeStaff<Text>,
  edit tx: Tx,
  id: Int,
  paging: owned.Wanted<100>,
) -> Page<Item> {
  accounts.check_may_see(edit tx, user, id)
  items: sql.Rows<Item> = """
    select case_id, number, title, side, array_agg(party.id order by party.id) as party_ids
    from {access.visible_clients(user, id)}
      join {access.visible_cases(user)} on court_case.id = case_id
    group by case_id, number, title, side
    """
  tx.page<Item>(items, "case_id", paging.page())
}
