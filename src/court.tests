// What the tests of the routes share: a server beside an empty database, and short ways to call it.
import json
import keys { FakeKeys }
import server/db { Schema }
import server/scenarios { Reply, TestClient, as_user }
import server/test_db
import ./database
import ./main

const admin_token: Str = "the admin's token for tests"

// The test database accepts any client, so its password is empty.
pub fn test_keys() -> FakeKeys {
  FakeKeys.with_keys([("DATABASE_URL", "".bytes), ("ADMIN_TOKEN", admin_token.bytes)])
}

pub fn with_server(scene: fn()) { test_db.run(main.main, database.Migrations.steps, scene) }

fn with_token(name: Str, token: Str) -> TestClient {
  as_user(name).with_header("authorization", "Bearer {token}")
}

pub fn clerk() -> TestClient { with_token("admin", admin_token) }

pub data Person { id: Int, client: TestClient }

fn add_person(name: Str, role: Str) -> Person {
  body = json.object().put("name", name).put("role", role).finish()
  id = clerk().post("/accounts", body).int_at("id")
  Person { id, client: with_token(name, clerk().post("/accounts/{id}/token", "").text_at("token")) }
}

pub fn add_lawyer(name: Str) -> Person { add_person(name, "lawyer") }
pub fn add_litigant(name: Str) -> Person { add_person(name, "litigant") }

pub fn new_case(number: Str) -> Int {
  body = json.object().put("number", number).put("title", "Case {number}").finish()
  clerk().post("/cases", body).int_at("id")
}

pub fn post_party(case_id: Int, person_id: Int, side: Str) -> Reply {
  body = json.object().put("person_id", person_id).put("side", side).finish()
  clerk().post("/cases/{case_id}/parties", body)
}

pub fn new_party(case_id: Int, person: Person, side: Str) -> Int {
  post_party(case_id, person.id, side).int_at("id")
}
