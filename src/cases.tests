import keys
import server/scenarios
import ./court { add_lawyer, add_litigant, new_party, clerk, new_case, with_server }

with scenarios
with Keys, keys.KeyChecks = court.test_keys()

test "only a clerk opens a case, and its number is its own" {
  with_server(() => {
    body = `{"number":"27-CV-1","title":"Ann v. Cy"}`
    expect add_lawyer("lee").client.post("/cases", body).status() == 403
    expect clerk().post("/cases", body).status() == 201
    expect clerk().post("/cases", body).text_at("code") == "number_taken"
    expect clerk().post("/cases", `{"number":"27-CV-2","title":" "}`).status() == 400
  })
}

test "a new party represents itself and receives its own notices" {
  with_server(() => {
    (ann, case_id) = (add_litigant("ann"), new_case("27-CV-1"))
    _ = new_party(case_id, ann, "plaintiff")
    shown = ann.client.get("/cases/{case_id}")
    expect shown.text_at("parties.0.standing") == "self_represented"
    expect shown.int_at("parties.0.recipient_id") == ann.id
    expect shown.json_at("people") == `[{"id":2,"name":"ann"}]`
  })
}

test "a case is hidden from those who have no part in it" {
  with_server(() => {
    (ann, bo, case_id) = (add_litigant("ann"), add_litigant("bo"), new_case("27-CV-1"))
    _ = new_party(case_id, ann, "plaintiff")
    expect ann.client.get("/cases").int_at("items.size") == 1
    expect bo.client.get("/cases").int_at("items.size") == 0
    expect bo.client.get("/cases/{case_id}").status() == 404
  })
}

test "a party is a litigant or a lawyer, and is added once, to one side" {
  with_server(() => {
    (ann, case_id) = (add_litigant("ann"), new_case("27-CV-1"))
    _ = new_party(case_id, ann, "plaintiff")
    expect court.post_party(case_id, ann.id, "plaintiff").text_at("code") == "already_a_party"
    expect court.post_party(case_id, ann.id, "defendant").text_at("code") == "opposing_sides"
    expect court.post_party(case_id, 1, "defendant").status() == 400  // the clerk
    expect court.post_party(case_id, 99, "defendant").status() == 400
    expect court.post_party(99, ann.id, "defendant").status() == 404
  })
}
