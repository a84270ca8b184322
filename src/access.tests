// Who may use each route. src/privacy.tests has what people in one case can learn of each other.
import keys
import server/access_test { Customer }
import server/scenarios
import ./court { clerk, new_hearing, new_notice, substitute, with_server }

with scenarios
with Keys, keys.KeyChecks = court.test_keys()

// Each customer is a litigant and their lawyer, with a case of their own.
fn set_up_customer(name: Str) -> Customer {
  (litigant, lawyer) = (court.add_litigant("{name} litigant"), court.add_lawyer("{name} lawyer"))
  case_id = court.new_case(name)
  party_id = court.new_party(case_id, litigant, "plaintiff")
  both = [party_id, court.new_party(case_id, court.add_litigant("{name} spouse"), "plaintiff")]
  former = court.add_lawyer("{name} former lawyer")
  _ = substitute(none, former.id, [court.select(case_id, both)])
  replacing = court.substitution(former.id, lawyer.id, [court.select(case_id, both)])
  _ = court.record(court.previewed(court.with_field(replacing, "all_cases", false)))
  (_, moved) = (new_hearing(case_id, 10, 12, both), new_hearing(case_id, 14, 15))
  _ = court.put_time(moved, court.hour(11), court.hour(12))
  _ = court.deliver(lawyer.client, new_notice(case_id, party_id), lawyer.id)
  _ = new_notice(case_id, party_id)

  // The former lawyer comes and goes again, so that there's still someone to strike.
  _ = court.strike(case_id, former.id)
  kept = ["second", "third"].map(number => {
    id = court.new_case("{name} {number}")
    court.select(id, [court.new_party(id, litigant, "plaintiff")])
  })

  _ = substitute(none, former.id, kept + [court.select(case_id, both)])
  leaving = court.in_all_cases(former.id, none, kept.map(selected => selected.case_id))
  _ = court.preview(court.previewed(court.substitution(former.id, none, kept)))
  _ = court.record(court.previewed(leaving))
  Customer {
    people: [lawyer.client, litigant.client],
    staff: [clerk(), court.add_clerk("{name} clerk").client],
    staff_only: [
      "POST /accounts",
      "POST /accounts/:id/token",
      "POST /cases",
      "POST PUT DELETE /cases/:id/*",
      "GET /cases/:id/substitutions",
      "PUT /hearings/:id/time",
      "POST /hearings/:id/cancellation",
      "POST /substitutions",
      "POST /substitutions/preview",
    ],
  }
}

// This finds each route by itself, including any that are added later.
test "each route keeps one case's people from another's" {
  set_time_limit(5m)
  access_test.run(with_server, set_up_customer)
}
