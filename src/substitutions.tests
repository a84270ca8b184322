import keys
import tasks
import server/scenarios { wait }
import ./court { cast, clerk, new_hearing, substitute, whole, with_server }
import ./replies { Recorded, decoded, hearing_ids }
import ./scenes { Lawsuit, new_lawsuit }

with scenarios
with Keys, keys.KeyChecks = court.test_keys()

// The lawyers of Ann, Bo and Cy.
fn counsel(suit: Lawsuit) -> List<Text> {
  shown = clerk().get("/cases/{suit.id}")
  List.filled_by(3, at => shown.json_at("parties.{at}.lawyer_ids"))
}

test "a lawyer is replaced in the selected cases, and no others" {
  with_server(() => {
    people = cast()
    (lee, mia, noor) = (people.lee.id, people.mia.id, people.noor.id)
    suits = ["1", "2", "3"].map(number => new_lawsuit(people, number))
    reply = substitute(lee, noor, [whole(suits[0].id), suits[2].only(suits[2].bo)])

    expect reply.status() == 201
    expect reply.int_at("cases.0.parties.size") == 2 and reply.int_at("cases.1.parties.size") == 1
    expect reply.int_at("cases.1.parties.0.recipient_id") == noor
    expect counsel(suits[0]) == ["[{noor}]", "[{noor}]", "[{mia}]"]
    expect counsel(suits[1]) == ["[{lee}]", "[{lee}]", "[{mia}]"]
    expect counsel(suits[2]) == ["[{lee}]", "[{noor}]", "[{mia}]"]
  })
}

test "a lawyer sees a case until their last client is gone, who then represents itself" {
  with_server(() => {
    people = cast()
    (lee, suit) = (people.lee, new_lawsuit(people, "1"))
    reply = substitute(lee.id, none, [suit.only(suit.ann)])
    expect reply.text_at("cases.0.parties.0.standing") == "self_represented"
    expect reply.int_at("cases.0.parties.0.recipient_id") == people.ann.id
    expect lee.client.get("/cases/{suit.id}").status() == 200

    _ = substitute(lee.id, none, [whole(suit.id)])
    expect lee.client.get("/cases/{suit.id}").status() == 404
  })
}

test "a refusal in one case undoes the substitution in all of them" {
  with_server(() => {
    people = cast()
    (first, second) = (new_lawsuit(people, "1"), new_lawsuit(people, "2"))
    _ = substitute(none, people.noor.id, [second.only(second.cy)])
    before = counsel(first)

    reply = substitute(people.lee.id, people.noor.id, [whole(first.id), whole(second.id)])
    expect reply.text_at("code") == "opposing_sides" and reply.contains("case {second.id}")
    expect counsel(first) == before
    expect clerk().get("/cases/{first.id}/substitutions").int_at("items.size") == 2

    // Nor has the attempt tied Noor to the plaintiffs.
    expect substitute(none, people.noor.id, [first.only(first.cy)]).status() == 201
  })
}

test "a substitution that makes no sense is refused" {
  with_server(() => {
    people = cast()
    (lee, noor) = (people.lee.id, people.noor.id)
    (suit, other) = (new_lawsuit(people, "1"), new_lawsuit(people, "2"))
    expect substitute(none, none, [suit.only(suit.ann)]).status() == 400
    expect substitute(lee, lee, [whole(suit.id)]).status() == 400
    expect substitute(none, noor, [whole(suit.id)]).status() == 400
    expect substitute(lee, people.bo.id, [whole(suit.id)]).text_at("field") == "incoming_id"
    expect substitute(lee, noor, []).status() == 400
    expect substitute(lee, noor, [whole(suit.id), whole(suit.id)]).status() == 400
    expect substitute(lee, noor, [court.select(suit.id, [])]).status() == 400
    expect substitute(lee, noor, [court.select(suit.id, [suit.bo, suit.bo])]).status() == 400
    expect substitute(lee, noor, [court.select(99, [suit.ann])]).status() == 404
    expect substitute(lee, noor, [suit.only(other.ann)]).text_at("code") == "no_such_party"
    expect substitute(lee, noor, [suit.only(suit.cy)]).text_at("code") == "not_counsel"
    expect substitute(noor, lee, [whole(suit.id)]).text_at("code") == "not_counsel"
  })
}

test "a case's history says who was replaced, for whom, and by which clerk" {
  with_server(() => {
    people = cast()
    (suit, kim) = (new_lawsuit(people, "1"), court.add_clerk("kim"))
    body = court.substitution(people.lee.id, people.noor.id, [whole(suit.id)])
    expect kim.client.post("/substitutions", body).status() == 201

    history = clerk().get("/cases/{suit.id}/substitutions")
    expect history.int_at("items.size") == 3 and history.json_at("items.0.outgoing_id") == "null"
    expect history.int_at("items.2.outgoing_id") == people.lee.id
    expect history.int_at("items.2.incoming_id") == people.noor.id
    expect history.json_at("items.2.party_ids") == "[{suit.ann},{suit.bo}]"
    expect history.int_at("items.1.clerk_id") == 1 and history.int_at("items.2.clerk_id") == kim.id
  })
}

test "the incoming lawyer's clashes are reported, with old cases and among the new ones" {
  with_server(() => {
    people = cast()
    (lee, noor) = (people.lee.id, people.noor)
    (a, b, c) = (new_lawsuit(people, "1"), new_lawsuit(people, "2"), new_lawsuit(people, "3"))
    _ = substitute(lee, noor.id, [whole(a.id)])
    morning = [new_hearing(a.id, 10, 12), new_hearing(b.id, 11, 12)]
    afternoon = [new_hearing(b.id, 14, 15), new_hearing(c.id, 14, 16)]

    // One follows straight on, one is for another lawyer's client, and one is canceled.
    _ = new_hearing(c.id, 12, 13)
    _ = new_hearing(c.id, 10, 11, [c.cy])
    _ = court.post_cancellation(new_hearing(c.id, 10, 16))

    reply = substitute(lee, noor.id, [whole(b.id), whole(c.id)])
    expect reply.status() == 201
      and hearing_ids(decoded<Recorded>(reply).clashes) == [morning, afternoon]

    wait(3h)
    expect court.clashes_of(noor) == [afternoon]
    expect people.lee.client.get("/accounts/{noor.id}/clashes").status() == 404
    expect decoded<Recorded>(substitute(noor.id, none, [whole(a.id)])).clashes == []
  })
}

test "when two clerks give a lawyer clashing cases at once, one of them is told" {
  with_server(() => {
    people = cast()
    suits = [new_lawsuit(people, "1"), new_lawsuit(people, "2")]
    for suit in suits { _ = new_hearing(suit.id, 10, 11) }
    replies =
      tasks.map_index(2, at => substitute(people.lee.id, people.noor.id, [whole(suits[at].id)]))
    expect replies.map(reply => reply.int_at("clashes.size")).sorted() == [0, 1]
  })
}

test "two clerks who choose the same idempotency key each have their substitution recorded" {
  with_server(() => {
    people = cast()
    for number, client in [clerk(), court.add_clerk("kim").client] {
      suit = new_lawsuit(people, "{number}")
      body = court.substitution(people.lee.id, people.noor.id, [whole(suit.id)])
      reply = client.with_header("idempotency-key", "k").post("/substitutions", body)
      expect reply.int_at("cases.0.case_id") == suit.id
    }
  })
}
