import json
import keys
import sql
import server/db { Schema }
import server/scenarios { Reply, TestClient }
import server/test_db
import ./court {
  caseload, clerk, in_all_cases, post_dismissal, record, select, substitute, with_field,
  with_server,
}
import ./database
import ./main
import ./races { race }
import ./replies { CaseloadItem, Page, Recorded, decoded }
import ./scenes { new_three_cases }

with scenarios
with Keys, keys.KeyChecks = court.test_keys()

test "a caseload has the cases where that person is counsel now, for them and for clerks" {
  with_server(() => {
    scene = new_three_cases()
    (lee, ann) = (scene.people.lee, scene.people.ann)
    path = "/accounts/{lee.id}/caseload"
    for viewer in [clerk(), lee.client] {
      items = decoded<Page<CaseloadItem>>(viewer.get(path)).items
      expect items.map(item => (item.case_id, item.side, item.party_ids)) == [
        (scene.a, :plaintiff, [scene.ann, scene.bo]),
        (scene.b, :defendant, [scene.cy]),
        (scene.c, :plaintiff, [scene.di]),
      ]
      expect items[1].number == "27-CV-2" and items[1].title == "Case 27-CV-2"
    }

    expect scene.people.noor.client.get(path).status() == 404
    expect clerk().get("/accounts/999/caseload").status() == 404
    expect ann.client.get("/accounts/{ann.id}/caseload").json_at("items") == "[]"

    _ = post_dismissal(scene.b, scene.cy)
    expect caseload(lee.id) == [scene.a, scene.c]
  })
}

test "a caseload is paged by case, and lists clients in order however they were taken on" {
  with_server(() => {
    scene = new_three_cases()
    mia = scene.people.mia
    for (case_id, party_id) in [(scene.c, scene.ed), (scene.a, scene.bo), (scene.a, scene.ann)] {
      _ = substitute(none, mia.id, [select(case_id, [party_id])])
    }

    path = "/accounts/{mia.id}/caseload?limit=1"
    first = mia.client.get(path)
    expect first.int_at("items.size") == 1
    expect court.ids_at(first, "items.0.party_ids") == [scene.ann, scene.bo]
    rest = decoded<Page<CaseloadItem>>(mia.client.get("{path}&after={first.text_at("next")}"))
    expect rest.items.map(item => item.party_ids) == [[scene.ed]]
  })
}

test "a substitution in all cases takes every client outside the exceptions, or none" {
  with_server(() => {
    scene = new_three_cases()
    (lee, noor) = (scene.people.lee.id, scene.people.noor.id)
    expect record(in_all_cases(lee, noor)).text_at("code") == "opposing_sides"
    expect caseload(lee) == [scene.a, scene.b, scene.c]

    recorded = decoded<Recorded>(record(in_all_cases(lee, noor, [scene.c, scene.c])))
    expect recorded.cases.map(report => report.case_id) == [scene.a, scene.b]
    expect caseload(lee) == [scene.c] and caseload(noor) == [scene.a, scene.b, scene.c]
    history = clerk().get("/cases/{scene.a}/substitutions")
    expect history.int_at("items.1.id") == recorded.id
    expect court.ids_at(history, "items.1.party_ids") == [scene.ann, scene.bo]

    expect record(in_all_cases(lee, none, [])).status() == 201 and caseload(lee) == []
  })
}

// A request that's wrong as a whole gets the same answer, whether it's previewed or recorded.
fn refusal(body: Str, by: TestClient? = none) -> Reply {
  client = by else clerk()
  (previewed, refused) =
    (client.post("/substitutions/preview", body), client.post("/substitutions", body))
  expect previewed.status() == refused.status() and previewed.body == refused.body
  refused
}

test "a substitution in all cases is refused if it makes no sense, or selects nothing" {
  with_server(() => {
    scene = new_three_cases()
    (lee, mia, noor) = (scene.people.lee, scene.people.mia.id, scene.people.noor.id)
    named = court.substitution(lee.id, none, [select(scene.a, [scene.ann])])
    unselected = json.object().put("outgoing_id", lee.id).finish()
    for body in [
      with_field(named, "all_cases", true),
      with_field(named, "except_case_ids", [scene.b]),
      with_field(named, "except_case_ids", List<Int>()),
      with_field(unselected, "all_cases", false),
      with_field(unselected, "except_case_ids", [scene.b]),
      with_field(in_all_cases(lee.id, none), "cases", List<Int>()),
      in_all_cases(none, noor),
      in_all_cases(scene.people.ann.id, none),
    ] {
      expect refusal(body).status() == 400
    }

    expect refusal(unselected).text_at("field") == "cases"
    expect refusal(in_all_cases(lee.id, none), lee.client).status() == 403

    for body in [
      in_all_cases(noor, none, [scene.a]),
      in_all_cases(noor, none, [999]),
      in_all_cases(noor, none, [scene.c]),
      in_all_cases(mia, none),
    ] {
      refused = refusal(body)
      expect refused.status() == 409 and refused.text_at("code") == "not_counsel"
    }

    expect record(with_field(named, "all_cases", false)).status() == 201
  })
}

// Lee, whose account is 3, represents Ann in the cases 1 to 1,001.
const too_large_a_caseload: Sql = """
  insert into account (name, role) values ('ann', 'litigant'), ('lee', 'lawyer');
  insert into court_case (number, title) select n::text, 'In re Ann' from generate_series(1, 1001) n;
  insert into case_member select court_case.id, account.id, 'plaintiff' from court_case, account
  where account.id > 1;
  insert into party (case_id, person_id, side, is_active, lawyer_ids, recipient_id)
  select id, 2, 'plaintiff', true, '\{3}', 3 from court_case order by id
  """

test "a caseload of 1,001 cases can only be handed over with an exception" {
  set_time_limit(2m)
  test_db.run(main.main, database.Migrations.steps, inserts: [too_large_a_caseload], () => {
    refused = refusal(in_all_cases(3, none))
    expect refused.status() == 409 and refused.text_at("code") == "too_many_cases"
    expect refusal(in_all_cases(3, none, [1002])).text_at("code") == "not_counsel"

    expect record(with_field(in_all_cases(3, none), "fingerprint", "x")).text_at("code")
      == "preview_is_stale"

    expect record(court.previewed(in_all_cases(3, none, [7]))).int_at("cases.size") == 1000
    expect caseload(3) == [7]
  })
}

// Each takes about a second here. They share no case, so only the lawyer's lock makes them take
// turns.
test "a lawyer who joins a case while leaving them all only keeps it if that was recorded later" {
  (first, head_start) = (each(0, 1), each(0ms, 300ms, 600ms, 900ms))
  inserts: List<Sql> = [too_large_a_caseload, "analyze"]
  test_db.run(main.main, database.Migrations.steps, inserts: inserts, () => {
    mia = court.add_lawyer("mia").id
    _ = substitute(none, mia, [select(1, [1])])
    bodies = [court.substitution(none, mia, [select(500, [500])]), in_all_cases(mia, none)]

    (a, b, _) = race(head_start, () => record(bodies[first]), () => record(bodies[1 - first]))
    (joined, left) = if first == 0 { (a, b) } else { (b, a) }
    expect caseload(mia) == if joined.int_at("id") > left.int_at("id") { [500] } else { [] }
  })
}
