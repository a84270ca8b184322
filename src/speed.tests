// How often a request waits for the database. The scripts in test/ and slow/ time the built
// program.
import keys
import server/scenarios { Reply }
import ./court { Cast, cast, new_hearing, new_notice, substitute, with_server }
import ./races

with scenarios
with Keys, keys.KeyChecks = court.test_keys()

// The database is 100 ms away here, so a wait for each case, client or hearing would add 6 s. That
// many cases or hearings also take more than one batch.
test "no write waits for the database once for each case, party or hearing" {
  (case_count, client_count, hearing_count) = each((60, 1, 1), (1, 60, 1), (1, 1, 60))
  with_server(() => {
    Cast { cy, lee, mia, noor, .. } = cast()
    clients = List.filled_by(client_count, at => court.add_litigant("client {at}"))
    cases = List.filled_by(case_count, at => {
      id = court.new_case("{at}")
      party_ids = clients.map(client => court.new_party(id, client, "plaintiff"))
      for party_id in party_ids { _ = new_notice(id, party_id) }
      for _ in 0..hearing_count { _ = new_hearing(id, 10, 11) }
      court.select(id, party_ids)
    })

    races.slow_database()
    _ = promptly(() => substitute(none, lee.id, cases))
    _ = promptly(() => court.preview(court.in_all_cases(lee.id, noor.id)))
    _ = promptly(() => court.preview(court.substitution(noor.id, lee.id, cases)))
    _ = promptly(() => substitute(lee.id, noor.id, cases))
    _ = promptly(() => substitute(noor.id, none, cases))

    case_id = cases[0].case_id
    party_id = promptly(() => court.post_party(case_id, cy.id, "defendant")).int_at("id")
    _ = promptly(() => substitute(none, mia.id, [court.select(case_id, [party_id])]))
    _ = promptly(() => court.put_recipient(case_id, party_id, mia.id))
    hearing_id = promptly(() => court.post_hearing(case_id, 11, 12)).int_at("id")
    _ = promptly(() => court.put_time(hearing_id, court.hour(12), court.hour(13)))
    _ = promptly(() => court.post_cancellation(hearing_id))
    _ = promptly(() => court.post_dismissal(case_id, party_id))
    _ = promptly(() => court.strike(case_id, cy.id))
  })
}

fn promptly(write: fn() -> Reply) -> Reply {
  began = Clock.monotonic()
  reply = write()
  expect reply.status() is 200 | 201 | 204
  expect Clock.monotonic() - began < 4s
  reply
}
