import json
import keys
import server/scenarios { anonymous }
import ./court { Person, add_lawyer, add_litigant, clerk, with_server }

with scenarios
with Keys, keys.KeyChecks = court.test_keys()

test "only clerks hand out tokens, and a new token ends the last one" {
  with_server(() => {
    lee = add_lawyer("lee")
    expect lee.client.get("/accounts").status() == 200
    expect anonymous().get("/accounts").status() == 401
    expect lee.client.post("/accounts", `{"name":"me","role":"clerk"}`).status() == 403
    expect lee.client.post("/accounts/{lee.id}/token", "").status() == 403
    expect clerk().post("/accounts/{lee.id}/token", "").status() == 201
    expect lee.client.get("/accounts").status() == 401
  })
}

test "clerks see every account, and others only their own" {
  with_server(() => {
    (_, ann) = (add_lawyer("lee"), add_litigant("ann"))
    expect clerk().get("/accounts").int_at("items.size") == 3
    expect ann.client.get("/accounts").json_at("items")
      == `[{"id":3,"name":"ann","role":"litigant"}]`
  })
}

test "a clerk who is added may do what the first does, until their token is replaced" {
  with_server(() => {
    kim = court.add_clerk("kim")
    expect kim.client.post("/accounts", `{"name":"lee","role":"lawyer"}`).status() == 201
    expect kim.client.get("/accounts").int_at("items.size") == 3
    expect clerk().post("/accounts/{kim.id}/token", "").status() == 201
    expect kim.client.get("/accounts").status() == 401
  })
}

test "the first clerk's token is a setting, so a request to replace it is refused" {
  with_server(() => {
    reply = court.add_clerk("kim").client.post("/accounts/1/token", "")
    expect clerk().get("/accounts").status() == 200
    expect reply.status() == 409 and reply.text_at("code") == "token_is_a_setting"
  })
}

test "a clerk's token is only replaced by that clerk or the first" {
  with_server(() => {
    (pat, sam, lee) = (court.add_clerk("pat"), court.add_clerk("sam"), add_lawyer("lee"))
    expect pat.client.post("/accounts/{sam.id}/token", "").status() == 403
    expect sam.client.get("/accounts").status() == 200
    expect pat.client.post("/accounts/{lee.id}/token", "").status() == 201
    expect pat.client.post("/accounts/1/token", "").text_at("code") == "token_is_a_setting"
    expect pat.client.post("/accounts/{pat.id}/token", "").status() == 201
    expect pat.client.get("/accounts").status() == 401
    expect clerk().post("/accounts/{sam.id}/token", "").status() == 201
  })
}

test "a clerk gives a first token to the lawyers and litigants that they add, and not to clerks" {
  (role, status) = each(("lawyer", 201), ("litigant", 201), ("clerk", 403))
  with_server(() => {
    pat = court.add_clerk("pat").client
    id = pat.post("/accounts", json.object().put("name", "sam").put("role", role).finish())
      .int_at("id")
    expect pat.post("/accounts/{id}/token", "").status() == status
    expect clerk().post("/accounts/{id}/token", "").status() == 201
    expect pat.post("/accounts/99/token", "").status() == 404
  })
}

test "whoever asks for whichever token, only the right people get it, and no other token ends" {
  (by, of) = (each(0..5), each(0..5))
  with_server(() => {
    first = Person { id: 1, client: clerk() }
    (pat, sam) = (court.add_clerk("pat"), court.add_clerk("sam"))
    everyone = [first, pat, sam, add_lawyer("lee"), add_litigant("ann")]

    // A row for each caller, and a column for each account, both in the order above.
    statuses = [
      [409, 201, 201, 201, 201],
      [409, 201, 403, 201, 201],
      [409, 403, 201, 201, 201],
      [403, 403, 403, 403, 403],
      [403, 403, 403, 403, 403],
    ]

    status = everyone[by].client.post("/accounts/{everyone[of].id}/token", "").status()
    expect status == statuses[by][of]
    for at, person in everyone {
      expect person.client.get("/accounts").status()
        == if at == of and status == 201 { 401 } else { 200 }
    }
  })
}
