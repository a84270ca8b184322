// A lawyer's caseload: the cases in which they're counsel now.
import error
import json { Json }
import sql { Row }
import server/db { Page, Tx }
import server/http { MaybeStaff, Staff }
import server/owned
import server/verbs { Verbs }
import ./access
import ./accounts
import ./parties { Side }

// The most that one substitution takes.
pub const max_cases = 1000

pub fn add_routes(edit router: http.Router<Text>) {
  router.query("GET /accounts/:id/caseload", list_caseload)
}

data Item is Json, Row { case_id: Int, number: Text, title: Text, side: Side, party_ids: List<Int> }

fn list_caseload(
  user: MaybeStaff<Text>,
  edit tx: Tx,
  id: Int,
  paging: owned.Wanted<100>,
) -> Page<Item> {
  accounts.check_may_see(edit tx, user, id)
  items: sql.Rows<Item> = """
    select case_id, number, title, side, array_agg(party.id order by party.id) as party_ids
    from {access.visible_clients(user, id)}
      join {access.visible_cases(user)} on court_case.id = case_id
    group by case_id, number, title, side
    """
  tx.page<Item>(items, "case_id", paging.page())
}

// Returns the ids of all of this lawyer's cases, apart from the excepted ones.
pub fn select_all(edit tx: Tx, clerk: Staff<Text>, lawyer: Int, excepted: [Int]) -> List<Int> {
  caseload = tx.all<Int>("select distinct case_id from {access.clients(clerk, lawyer)}")
  all_except(caseload, excepted)
}

fn all_except(caseload: [Int], excepted: [Int]) -> List<Int> {
  // No case is left behind unless it was excepted, and no excepted case is taken.
  claim if succeeds {
    every id: Int {
      result.has(id) == (caseload.has(id) and not excepted.has(id))
    }
  }

  claim succeeds
    == (excepted.all(id => caseload.has(id))
      and 1 <= caseload.count(id => not excepted.has(id)) <= 1000)

  (theirs, kept) = (Set.of(caseload), Set.of(excepted))
  for id in excepted {
    if not theirs.has(id) {
      fail error.conflict("the lawyer isn't counsel in excepted case {id}", code: "not_counsel")
    }
  }

  selected = caseload.filter(id => not kept.has(id))
  if selected.is_empty() {
    fail error.conflict("the lawyer has no case to hand over", code: "not_counsel")
  }

  if selected.size > max_cases {
    fail error.conflict("a substitution takes up to {max_cases} cases", code: "too_many_cases")
  }

  selected
}
