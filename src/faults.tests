// Crashes, lost replies and a database that fails.
import keys
import server/scenarios
import server/test_db
import ./court { cast, clerk, new_hearing, new_notice, whole, with_server }
import ./scenes { new_lawsuit }

with scenarios
with Keys, keys.KeyChecks = court.test_keys()

test "a substitution is whole or absent after a fault, and a retry records it once" {
  set_time_limit(5m)
  with_server(() => {
    people = cast()
    (lee, noor) = (people.lee.id, people.noor.id)
    suits = [new_lawsuit(people, "1"), new_lawsuit(people, "2")]
    for suit in suits {
      _ = (new_hearing(suit.id, 10, 23), new_notice(suit.id, suit.ann))
    }

    body = court.substitution(lee, noor, suits.map(suit => whole(suit.id)))
    retrying = clerk().with_header("idempotency-key", "k")

    _ = simulate(() => retrying.post("/substitutions", body))
    expect mentions(lee) + mentions(noor) == 8 and mentions(noor) % 8 == 0

    reply = retrying.post("/substitutions", body)
    expect reply.status() == 201 and reply.int_at("clashes.size") == 1
    expect mentions(lee) == 0 and mentions(noor) == 8
    expect test_db.rows("select id from substitution where incoming_id = {noor}").size == 1
  })
}

// Counts this lawyer's clients, invitations and notices.
fn mentions(lawyer: Int) -> Int {
  test_db.rows("""
    select 1 from party where {lawyer} = any(lawyer_ids)
    union all select 1 from invitation where person_id = {lawyer}
    union all select 1 from notice where recipient_id = {lawyer}
    """).size
}
