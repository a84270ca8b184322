// What the tests of the routes share: a server beside an empty database, and short ways to call it.
import json { Json }
import keys { FakeKeys }
import sql
import server/db { Schema }
import server/scenarios { Reply, TestClient, as_user }
import server/test_db
import ./database
import ./main
import ./replies { Clashes, decoded, hearing_ids }

const admin_token: Str = "the admin's token for tests"

// The test database accepts any client, so its password is empty.
pub fn test_keys() -> FakeKeys {
  FakeKeys.with_keys([("DATABASE_URL", "".bytes), ("ADMIN_TOKEN", admin_token.bytes)])
}

// Each table's ids have a range of their own, so that one can't pass for another's.
const separate_ids: Sql = """
  select setval('court_case_id_seq', 1000), setval('party_id_seq', 2000),
    setval('hearing_id_seq', 3000), setval('notice_id_seq', 4000), setval('substitution_id_seq', 5000)
  """

pub fn with_server(scene: fn()) {
  test_db.run(main.main, database.Migrations.steps, inserts: [separate_ids], scene)
}

fn with_token(name: Str, token: Str) -> TestClient {
  as_user(name).with_header("authorization", "Bearer {token}")
}

pub fn clerk() -> TestClient { with_token("admin", admin_token) }

pub data Person { id: Int, client: TestClient }

fn add_person(name: Str, role: Str) -> Person {
  body = json.object().put("name", name).put("role", role).finish()
  id = clerk().post("/accounts", body).int_at("id")
  Person { id, client: with_token(name, clerk().post("/accounts/{id}/token", "").text_at("token")) }
}

pub fn add_clerk(name: Str) -> Person { add_person(name, "clerk") }
pub fn add_lawyer(name: Str) -> Person { add_person(name, "lawyer") }
pub fn add_litigant(name: Str) -> Person { add_person(name, "litigant") }

pub fn post_case(number: Str) -> Reply {
  body = json.object().put("number", number).put("title", "Case {number}").finish()
  clerk().post("/cases", body)
}

pub fn new_case(number: Str) -> Int { post_case(number).int_at("id") }

// The ids of the cases that a search by this number finds.
pub fn search(client: TestClient, number: Str) -> List<Int> {
  listed = client.get("/cases?number={number.percent_encode()}")
  List.filled_by(listed.int_at("items.size"), at => listed.int_at("items.{at}.id"))
}

pub fn post_party(case_id: Int, person_id: Int, side: Str) -> Reply {
  body = json.object().put("person_id", person_id).put("side", side).finish()
  clerk().post("/cases/{case_id}/parties", body)
}

pub fn new_party(case_id: Int, person: Person, side: Str) -> Int {
  post_party(case_id, person.id, side).int_at("id")
}

// Ann, Bo and Cy are litigants, and Lee, Mia and Noor are lawyers.
pub data Cast { ann: Person, bo: Person, cy: Person, lee: Person, mia: Person, noor: Person }

pub fn cast() -> Cast {
  Cast {
    ann: add_litigant("ann"),
    bo: add_litigant("bo"),
    cy: add_litigant("cy"),
    lee: add_lawyer("lee"),
    mia: add_lawyer("mia"),
    noor: add_lawyer("noor"),
  }
}

// The ids of the cases in a lawyer's caseload, from all of its pages.
pub fn caseload(lawyer_id: Int) -> List<Int> {
  var ids = List<Int>(), query = ""
  loop {
    page = json.parse(clerk().get("/accounts/{lawyer_id}/caseload{query}").body)
    for item in page.at("items").items() { ids.push(item.at("case_id").int()) }
    next = page.at("next").opt_text() else return ids
    query = "?after={next}"
  }
}

pub data Selected is Json { case_id: Int, party_ids: List<Int>? }
data Substitution is Json { outgoing_id: Int?, incoming_id: Int?, cases: List<Selected> }

pub fn select(case_id: Int, party_ids: List<Int>) -> Selected { Selected { case_id, party_ids } }
pub fn whole(case_id: Int) -> Selected { Selected { case_id, party_ids: none } }

pub fn substitution(outgoing_id: Int?, incoming_id: Int?, cases: List<Selected>) -> Text {
  json.encode(Substitution { outgoing_id, incoming_id, cases })
}

pub fn substitute(outgoing_id: Int?, incoming_id: Int?, cases: List<Selected>) -> Reply {
  clerk().post("/substitutions", substitution(outgoing_id, incoming_id, cases))
}

data InAllCases is Json {
  outgoing_id: Int?,
  incoming_id: Int?,
  all_cases: Bool,
  except_case_ids: List<Int>?,
}

pub fn in_all_cases(outgoing_id: Int?, incoming_id: Int?, except: List<Int>? = none) -> Text {
  json.encode(InAllCases { outgoing_id, incoming_id, all_cases: true, except_case_ids: except })
}

// Adds a field to a JSON object.
pub fn with_field<T: Json>(body: Str, name: Str, value: T) -> Text {
  "{body.trim_suffix("}")},{json.quote(name)}:{json.encode(value)}}"
}

pub fn record(body: Str) -> Reply { clerk().post("/substitutions", body) }

pub fn preview(body: Str) -> Reply { clerk().post("/substitutions/preview", body) }

// Previews a substitution, and returns its body with the fingerprint added.
pub fn previewed(body: Str) -> Text {
  with_field(body, "fingerprint", preview(body).text_at("fingerprint"))
}

pub fn post_notice(case_id: Int, party_id: Int) -> Reply {
  body = json.object().put("party_id", party_id).put("subject", "Notice of hearing").finish()
  clerk().post("/cases/{case_id}/notices", body)
}

pub fn new_notice(case_id: Int, party_id: Int) -> Int {
  post_notice(case_id, party_id).int_at("id")
}

pub fn deliver(client: TestClient, notice_id: Int, recipient_id: Int) -> Reply {
  body = json.object().put("recipient_id", recipient_id).finish()
  client.post("/notices/{notice_id}/delivery", body)
}

// An hour of the day on which each scene begins, just after 9.
pub fn hour(of_day: Int) -> Text { "2027-03-01T{of_day.zero_pad(2)}:00:00Z" }

// A time on the next day, written as the server writes it.
pub fn tomorrow(clock: Str) -> Text { "2027-03-02T{clock}:00.000Z" }

data Scheduled is Json { starts_at: Text, ends_at: Text, party_ids: List<Int>? }

pub fn post_hearing(case_id: Int, from: Int, to: Int, party_ids: List<Int>? = none) -> Reply {
  body = json.encode(Scheduled { starts_at: hour(from), ends_at: hour(to), party_ids })
  clerk().post("/cases/{case_id}/hearings", body)
}

pub fn new_hearing(case_id: Int, from: Int, to: Int, party_ids: List<Int>? = none) -> Int {
  post_hearing(case_id, from, to, party_ids).int_at("id")
}

pub fn new_hearing_at(case_id: Int, starts_at: Text, ends_at: Text) -> Int {
  body = json.encode(Scheduled { starts_at, ends_at, party_ids: none })
  clerk().post("/cases/{case_id}/hearings", body).int_at("id")
}

pub fn times(starts_at: Str, ends_at: Str) -> Text {
  json.object().put("starts_at", starts_at).put("ends_at", ends_at).finish()
}

pub fn put_time(hearing_id: Int, starts_at: Str, ends_at: Str) -> Reply {
  clerk().put("/hearings/{hearing_id}/time", times(starts_at, ends_at))
}

pub fn post_cancellation(hearing_id: Int) -> Reply {
  clerk().post("/hearings/{hearing_id}/cancellation", "")
}

pub fn ids_at(reply: Reply, path: Str) -> List<Int> {
  json.try_decode<List<Int>>(reply.json_at(path)) else panic("that isn't a list of ids")
}

// Who is in the plaintiffs' room, and who is in the defendants'.
pub fn rooms(hearing_id: Int) -> (List<Int>, List<Int>) {
  shown = clerk().get("/hearings/{hearing_id}")
  (ids_at(shown, "rooms.0.member_ids"), ids_at(shown, "rooms.1.member_ids"))
}

// The ids of the hearings on the first page of a person's appearances.
pub fn hearings_of(person: Person) -> List<Int> {
  listed = person.client.get("/accounts/{person.id}/appearances")
  List.filled_by(listed.int_at("items.size"), at => listed.int_at("items.{at}.hearing_id"))
}

// The ids of the hearings in each of a person's clashes.
pub fn clashes_of(person: Person) -> List<List<Int>> {
  hearing_ids(decoded<Clashes>(person.client.get("/accounts/{person.id}/clashes")).clashes)
}

pub fn put_recipient(case_id: Int, party_id: Int, lawyer_id: Int) -> Reply {
  body = json.object().put("lawyer_id", lawyer_id).finish()
  clerk().put("/cases/{case_id}/parties/{party_id}/recipient", body)
}

pub fn post_dismissal(case_id: Int, party_id: Int) -> Reply {
  clerk().post("/cases/{case_id}/parties/{party_id}/dismissal", "")
}

pub fn strike(case_id: Int, person_id: Int) -> Reply {
  clerk().delete("/cases/{case_id}/people/{person_id}")
}

// Every row that a substitution or a move could write.
pub fn saved_rows() -> List<List<Text?>> {
  test_db.rows("""
    select t::text from party t
    union all select t::text from case_member t
    union all select t::text from notice t
    union all select t::text from hearing t
    union all select t::text from invitation t
    union all select t::text from past_seat t
    union all select t::text from substitution t
    union all select t::text from substituted_case t
    order by 1
    """)
}

pub fn closed_hearings() -> List<Text> {
  test_db.rows("select id from hearing where is_closed order by id").filter_map(row => row[0])
}

// The number of the case and the name of the person, for each seat that the database remembers.
pub fn past_seats() -> List<Text> {
  test_db.rows("""
    select number || ' ' || name
    from past_seat join account on account.id = account_id join court_case on court_case.id = case_id
    order by 1
    """)
    .filter_map(row => row[0])
}
