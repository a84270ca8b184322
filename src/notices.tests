import keys
import tasks
import server/scenarios { wait }
import server/test_db
import ./court { cast, clerk, deliver, new_notice, substitute, whole, with_server }
import ./scenes { new_lawsuit }

with scenarios
with Keys, keys.KeyChecks = court.test_keys()

// The recipient of each notice, in the order that they were issued.
fn recipients() -> List<Int> {
  listed = clerk().get("/notices")
  List.filled_by(listed.int_at("items.size"), at => listed.int_at("items.{at}.recipient_id"))
}

test "a substitution redirects the selected party's waiting notices, and no others" {
  with_server(() => {
    people = cast()
    (lee, noor, suit) = (people.lee, people.noor, new_lawsuit(people, "1"))
    ids = [suit.ann, suit.ann, suit.bo, suit.cy].map(party_id => new_notice(suit.id, party_id))
    expect deliver(lee.client, ids[0], lee.id).text_at("status") == "delivered"

    reply = substitute(lee.id, noor.id, [suit.only(suit.ann)])
    expect reply.json_at("cases.0.redirected_notices")
      == "[\{\"notice_id\":{ids[1]},\"recipient_id\":{noor.id}}]"
    expect recipients() == [lee.id, noor.id, lee.id, people.mia.id]
    expect noor.client.get("/notices").int_at("items.size") == 1
    expect lee.client.get("/notices?status=delivered").int_at("items.0.id") == ids[0]
    expect lee.client.get("/notices?status=pending").int_at("items.0.id") == ids[2]
  })
}

test "notices follow a party that's left without counsel, and then its next lawyer" {
  with_server(() => {
    people = cast()
    suit = new_lawsuit(people, "1")
    first = new_notice(suit.id, suit.cy)
    _ = substitute(people.mia.id, none, [whole(suit.id)])
    _ = new_notice(suit.id, suit.cy)
    expect recipients() == [people.cy.id, people.cy.id]

    expect deliver(people.cy.client, first, people.cy.id).status() == 200
    _ = substitute(none, people.noor.id, [suit.only(suit.cy)])
    expect recipients() == [people.cy.id, people.noor.id]
  })
}

test "handing a notice to a lawyer who has left doesn't deliver it" {
  with_server(() => {
    people = cast()
    (lee, suit) = (people.lee, new_lawsuit(people, "1"))
    id = new_notice(suit.id, suit.ann)
    _ = substitute(lee.id, people.noor.id, [whole(suit.id)])
    expect deliver(lee.client, id, lee.id).status() == 404
    expect deliver(lee.client, id, people.noor.id).status() == 404
    expect deliver(clerk(), id, lee.id).text_at("code") == "wrong_recipient"
    expect clerk().get("/notices?case_id={suit.id}").text_at("items.0.status") == "pending"
  })
}

test "recording a delivery again keeps its first time" {
  with_server(() => {
    people = cast()
    suit = new_lawsuit(people, "1")
    id = new_notice(suit.id, suit.ann)
    first = deliver(clerk(), id, people.lee.id).text_at("delivered_at")
    wait(1m)
    expect deliver(clerk(), id, people.lee.id).text_at("delivered_at") == first
  })
}

test "a notice is for a party to its own case" {
  with_server(() => {
    people = cast()
    (suit, other) = (new_lawsuit(people, "1"), new_lawsuit(people, "2"))
    expect court.post_notice(suit.id, other.ann).status() == 404
  })
}

test "a notice that's delivered or issued during a substitution ends up with the right lawyer" {
  with_server(() => {
    people = cast()
    (lee, noor, suit) = (people.lee.id, people.noor.id, new_lawsuit(people, "1"))
    id = new_notice(suit.id, suit.ann)
    first = each(0..3)
    replies = tasks.map_index(3, turn => match (turn + first) % 3 {
      0 => deliver(clerk(), id, lee)
      1 => substitute(lee, noor, [whole(suit.id)])
      else => court.post_notice(suit.id, suit.ann)
    })

    statuses = replies.map(reply => reply.status()).sorted()
    expect (statuses == [200, 201, 201] and recipients() == [lee, noor])
      or (statuses == [201, 201, 409] and recipients() == [noor, noor])
  })
}

// It's the one write that's open to people other than clerks, as the claim in main.stet says.
// The server library keeps replies in acted_once.
test "acknowledging a notice again stores nothing, whatever idempotency key it has" {
  with_server(() => {
    people = cast()
    (lee, suit) = (people.lee, new_lawsuit(people, "1"))
    id = new_notice(suit.id, suit.ann)
    first = deliver(lee.client.with_header("idempotency-key", "a"), id, lee.id)
    kept = test_db.rows("select 1 from acted_once").size

    for key in ["a", "b", "c"] {
      again = deliver(lee.client.with_header("idempotency-key", key), id, lee.id)
      expect again.status() == 200 and again.body == first.body
    }

    expect test_db.rows("select 1 from acted_once").size == kept
  })
}
