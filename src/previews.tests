// Previewing a substitution.
import keys
import server/scenarios
import server/test_db
import ./court {
  Selected, clerk, in_all_cases, new_docket, new_party, preview, record, select, substitute,
  substitution, with_server,
}
import ./replies { Preview, Recorded, Redirected, Refused, decoded }

with scenarios
with Keys, keys.KeyChecks = court.test_keys()

// Every row that a substitution could write.
fn saved_rows() -> List<List<Text?>> {
  test_db.rows("""
    select t::text from party t
    union all select t::text from case_member t
    union all select t::text from notice t
    union all select t::text from hearing t
    union all select t::text from invitation t
    union all select t::text from past_seat t
    union all select t::text from substitution t
    union all select t::text from substituted_case t
    order by 1
    """)
}

fn whole(case_id: Int) -> Selected { Selected { case_id, party_ids: none } }

test "a preview shows what would be refused and what the rest would do, and changes nothing" {
  with_server(() => {
    docket = new_docket()
    (lee, noor, before) = (docket.people.lee.id, docket.people.noor.id, saved_rows())
    reply = preview(in_all_cases(lee, noor))
    shown = decoded<Preview>(reply)
    expect reply.status() == 200
    expect shown.refused == [Refused { case_id: docket.c, code: "opposing_sides" }]
    expect shown.cases.map(report => report.case_id) == [docket.a, docket.b]

    [repair] = shown.cases[0].invitations else panic("A has one hearing")
    expect repair.issued.map(invitation => invitation.person_id) == [noor]
    expect repair.revoked.map(invitation => invitation.person_id) == [lee]
    expect shown.cases[0].redirected_notices
      == [Redirected { notice_id: docket.notice, recipient_id: noor }]
    expect shown.clashes.map(clash => clash.hearings.map(booking => booking.hearing_id))
      == [[docket.hearing_a, docket.hearing_c]]
    expect saved_rows() == before

    refused = record(in_all_cases(lee, noor))
    expect refused.status() == 409 and refused.text_at("code") == "opposing_sides"
    expect saved_rows() == before

    rest = decoded<Recorded>(record(in_all_cases(lee, noor, [docket.c])))
    expect rest.cases == shown.cases and rest.clashes == shown.clashes
  })
}

test "a preview lists every refused case in order of id, each with its own code" {
  with_server(() => {
    docket = new_docket()
    cases = [whole(9999), whole(docket.c), whole(docket.b), select(docket.a, [docket.cy])]
    shown =
      decoded<Preview>(preview(substitution(docket.people.lee.id, docket.people.noor.id, cases)))
    expect shown.refused.map(each => (each.case_id, each.code))
      == [(docket.a, "no_such_party"), (docket.c, "opposing_sides"), (9999, "no_such_case")]
    expect shown.cases.map(report => report.case_id) == [docket.b] and shown.clashes == []
  })
}

test "a preview that refuses every case has the incoming lawyer's present clashes" {
  with_server(() => {
    docket = new_docket()
    (lee, noor) = (docket.people.lee.id, docket.people.noor.id)
    reply = preview(substitution(noor, lee, [whole(docket.a), whole(docket.c)]))
    expect reply.int_at("refused.size") == 2 and reply.json_at("cases") == "[]"
    expect reply.int_at("clashes.size") == 1
    expect reply.json_at("clashes") == clerk().get("/accounts/{lee}/clashes").json_at("clashes")
  })
}

test "a preview during a hearing puts nobody on a side or on the record" {
  with_server(() => {
    docket = new_docket()
    (lee, noor) = (docket.people.lee.id, docket.people.noor.id)
    _ = court.new_hearing_at(docket.b, "2027-03-01T08:59:00Z", court.hour(10))
    before = saved_rows()
    shown = preview(substitution(lee, noor, [whole(docket.b)]))
    expect shown.int_at("cases.0.invitations.0.issued.0.person_id") == noor
    expect saved_rows() == before

    plaintiff = new_party(docket.b, docket.people.ann, "plaintiff")
    expect substitute(none, noor, [select(docket.b, [plaintiff])]).status() == 201
  })
}

test "a preview doesn't use up an idempotency key, and is never answered from one" {
  with_server(() => {
    docket = new_docket()
    (keyed, body) =
      (clerk().with_header("idempotency-key", "k"), in_all_cases(docket.people.lee.id, none))
    expect keyed.post("/substitutions/preview", body).int_at("cases.size") == 3
    _ = court.post_dismissal(docket.b, docket.cy)
    expect keyed.post("/substitutions/preview", body).int_at("cases.size") == 2
    expect keyed.post("/substitutions", body).status() == 201
  })
}
