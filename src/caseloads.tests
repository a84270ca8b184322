import keys
import server/scenarios
import ./court { caseload, clerk, new_docket, post_dismissal, select, substitute, with_server }
import ./replies { CaseloadItem, Page, decoded }

with scenarios
with Keys, keys.KeyChecks = court.test_keys()

test "a caseload has the cases where that person is counsel now, for them and for clerks" {
  with_server(() => {
    docket = new_docket()
    (lee, ann) = (docket.people.lee, docket.people.ann)
    path = "/accounts/{lee.id}/caseload"
    for viewer in [clerk(), lee.client] {
      items = decoded<Page<CaseloadItem>>(viewer.get(path)).items
      expect items.map(item => (item.case_id, item.side, item.party_ids)) == [
        (docket.a, :plaintiff, [docket.ann, docket.bo]),
        (docket.b, :defendant, [docket.cy]),
        (docket.c, :plaintiff, [docket.di]),
      ]
      expect items[1].number == "27-CV-2" and items[1].title == "Case 27-CV-2"
    }

    expect docket.people.noor.client.get(path).status() == 404
    expect clerk().get("/accounts/999/caseload").status() == 404
    expect ann.client.get("/accounts/{ann.id}/caseload").json_at("items") == "[]"

    _ = post_dismissal(docket.b, docket.cy)
    expect caseload(lee.id) == [docket.a, docket.c]
  })
}

test "a caseload is paged by case, and lists clients in order however they were taken on" {
  with_server(() => {
    docket = new_docket()
    mia = docket.people.mia
    for (case_id, party_id) in [
      (docket.c, docket.ed),
      (docket.a, docket.bo),
      (docket.a, docket.ann),
    ] {
      _ = substitute(none, mia.id, [select(case_id, [party_id])])
    }

    path = "/accounts/{mia.id}/caseload?limit=1"
    first = mia.client.get(path)
    expect first.int_at("items.size") == 1
    expect court.ids_at(first, "items.0.party_ids") == [docket.ann, docket.bo]
    rest = decoded<Page<CaseloadItem>>(mia.client.get("{path}&after={first.text_at("next")}"))
    expect rest.items.map(item => item.party_ids) == [[docket.ed]]
  })
}
