import keys
import tasks
import server/scenarios { wait }
import ./court { cast, clerk, new_hearing, post_hearing, rooms, substitute, whole, with_server }
import ./scenes { new_lawsuit }

with scenarios
with Keys, keys.KeyChecks = court.test_keys()

test "a substitution rebuilds invitations and rooms, and says what it changed" {
  with_server(() => {
    people = cast()
    (ann, bo, cy) = (people.ann.id, people.bo.id, people.cy.id)
    (lee, mia, noor) = (people.lee.id, people.mia.id, people.noor.id)
    suit = new_lawsuit(people, "1")
    for_all = new_hearing(suit.id, 10, 11)
    for_ann = new_hearing(suit.id, 11, 12, [suit.ann, suit.cy])
    for_bo = new_hearing(suit.id, 12, 13, [suit.bo])
    expect rooms(for_all) == ([ann, bo, lee], [cy, mia])

    reply = substitute(lee, noor, [suit.only(suit.ann)])
    expect rooms(for_all) == ([ann, bo, lee, noor], [cy, mia])
    expect rooms(for_ann) == ([ann, noor], [cy, mia])
    expect rooms(for_bo) == ([bo, lee], [])
    expect people.lee.client.get("/hearings/{for_ann}").status() == 404

    expect reply.int_at("cases.0.invitations.size") == 2
    expect reply.int_at("cases.0.invitations.0.issued.0.person_id") == noor
    expect reply.json_at("cases.0.invitations.0.updated.0.counsel_for") == "[{suit.bo}]"
    expect reply.int_at("cases.0.invitations.0.revoked.size") == 0
    expect reply.int_at("cases.0.invitations.1.revoked.0.person_id") == lee
  })
}

test "a hearing that has begun is rebuilt, and one that has ended keeps its record" {
  with_server(() => {
    people = cast()
    suit = new_lawsuit(people, "1")
    (ended, begun) = (new_hearing(suit.id, 9, 10), new_hearing(suit.id, 10, 11))
    wait(90m)
    _ = substitute(people.mia.id, none, [whole(suit.id)])
    expect rooms(ended).1 == [people.cy.id, people.mia.id]
    expect rooms(begun).1 == [people.cy.id]
    expect clerk().get("/hearings/{begun}").text_at("invitations.2.as_party") == "self_represented"
    expect court.post_cancellation(ended).text_at("code") == "hearing_ended"
  })
}

test "a party that's added later is invited to the hearings for the whole case" {
  with_server(() => {
    people = cast()
    suit = new_lawsuit(people, "1")
    (for_all, for_cy) = (new_hearing(suit.id, 10, 11), new_hearing(suit.id, 11, 12, [suit.cy]))
    _ = court.new_party(suit.id, people.noor, "defendant")
    expect rooms(for_all).1.has(people.noor.id) and not rooms(for_cy).1.has(people.noor.id)
    expect people.noor.client.get("/cases/{suit.id}/hearings").int_at("items.size") == 1
  })
}

test "someone who is invited is shown only their own side's room" {
  with_server(() => {
    people = cast()
    id = new_hearing(new_lawsuit(people, "1").id, 10, 11)
    shown = people.mia.client.get("/hearings/{id}")
    expect shown.int_at("rooms.size") == 1 and shown.text_at("rooms.0.side") == "defendant"
    expect people.noor.client.get("/hearings/{id}").status() == 404
  })
}

test "a canceled hearing has no invitations, even after a substitution" {
  with_server(() => {
    people = cast()
    suit = new_lawsuit(people, "1")
    id = new_hearing(suit.id, 10, 11)
    for _ in 0..2 { expect court.post_cancellation(id).status() == 200 }

    _ = substitute(people.lee.id, people.noor.id, [whole(suit.id)])
    expect rooms(id) == ([], [])
  })
}

test "a hearing ends in the future, after it starts, and calls its own case's parties" {
  with_server(() => {
    people = cast()
    (suit, other) = (new_lawsuit(people, "1"), new_lawsuit(people, "2"))
    for (from, to) in [(11, 11), (11, 10), (7, 8)] {
      expect post_hearing(suit.id, from, to).text_at("field") == "ends_at"
    }

    expect post_hearing(suit.id, 10, 11, some([])).status() == 400
    expect post_hearing(suit.id, 10, 11, [other.ann]).text_at("code") == "no_such_party"
    expect post_hearing(99, 10, 11).status() == 404
  })
}

test "a hearing or a case that doesn't exist gets 404, but times that won't do get 400 first" {
  with_server(() => {
    expect court.post_cancellation(99).status() == 404
    too_late = post_hearing(99, 7, 8)
    expect too_late.status() == 400 and too_late.text_at("field") == "ends_at"
    expect post_hearing(99, 10, 11).status() == 404
    expect court.post_dismissal(99, 1).status() == 404
    notice = court.post_notice(99, 1)
    expect notice.status() == 404 and notice.text_at("code") == "no_such_party"
  })
}

test "a hearing that's scheduled during a substitution invites the incoming lawyer" {
  with_server(() => {
    people = cast()
    suit = new_lawsuit(people, "1")
    at = each(0, 1)
    replies = tasks.map_index(2, turn => {
      if turn == at { return post_hearing(suit.id, 10, 11) }
      substitute(people.lee.id, people.noor.id, [whole(suit.id)])
    })

    expect rooms(replies[at].int_at("id")).0 == [people.ann.id, people.bo.id, people.noor.id]
  })
}
