// What people in one case can't learn of each other. Each test plays its scene with and without a
// secret, has the outsiders try every route, and fails if they're sent anything different.
import keys
import server/scenarios { wait }
import server/two_worlds
import ./court {
  add_lawyer, cast, deliver, new_hearing, new_notice, post_hearing, post_notice, substitute, whole,
  with_server,
}
import ./scenes { new_lawsuit }

with scenarios
with Keys, keys.KeyChecks = court.test_keys()

test "the other side, the client and co-counsel can't tell that a lawyer has a notice" {
  set_time_limit(5m)
  two_worlds.run(with_server, worlds => {
    people = cast()
    suit = new_lawsuit(people, "1")
    _ = substitute(none, people.noor.id, [suit.only(suit.ann)])
    outsiders = [people.mia.client, people.ann.client, people.noor.client]
    id = worlds
      .secretly(owner: people.lee.client, outsiders, () => post_notice(suit.id, suit.ann))
      .int_at("id")

    worlds.also_get(["/notices?case_id={suit.id}&status=pending", "/notices?limit=1"])
    for outsider in outsiders {
      for recipient in [people.lee, people.mia, people.ann, people.noor] {
        _ = deliver(outsider, id, recipient.id)
      }
    }
  })
}

test "an incoming lawyer can't tell that a notice was delivered to the outgoing one" {
  set_time_limit(5m)
  two_worlds.run(with_server, worlds => {
    people = cast()
    (lee, suit) = (people.lee, new_lawsuit(people, "1"))
    _ = worlds.secretly(owner: lee.client, outsiders: [people.noor.client], () => {
      deliver(lee.client, new_notice(suit.id, suit.ann), lee.id)
    })

    _ = substitute(lee.id, people.noor.id, [whole(suit.id)])
    worlds.also_get(["/notices?case_id={suit.id}&status=delivered"])
  })
}

test "the other side and a co-party can't tell that there's a hearing which doesn't call them" {
  set_time_limit(5m)
  two_worlds.run(with_server, worlds => {
    people = cast()
    suit = new_lawsuit(people, "1")
    _ = new_hearing(suit.id, 10, 12)
    outsiders = [people.mia.client, people.cy.client, people.bo.client]
    _ = worlds.secretly(owner: people.lee.client, outsiders, () => post_hearing(suit.id, 11, 12, [
      suit.ann,
    ]))
    worlds.also_get(["/cases/{suit.id}/hearings?limit=1"])
  })
}

test "a client and an opponent can't tell that a lawyer has a clash in another case" {
  set_time_limit(5m)
  two_worlds.run(with_server, worlds => {
    people = cast()
    (lee, suit, other) = (people.lee, new_lawsuit(people, "1"), court.new_case("2"))
    client = court.new_party(other, court.add_litigant("dee"), "plaintiff")
    _ = substitute(none, lee.id, [court.select(other, [client])])
    _ = new_hearing(suit.id, 10, 12)
    _ = worlds.secretly(
      owner: lee.client,
      outsiders: [people.ann.client, people.mia.client],
      () => post_hearing(other, 11, 12),
    )
    worlds.also_get(["/accounts/{lee.id}/appearances", "/accounts/{lee.id}/clashes"])
  })
}

test "a lawyer who has left can't tell what happens in the case afterward" {
  set_time_limit(5m)
  two_worlds.run(with_server, worlds => {
    people = cast()
    (lee, noor, omar) = (people.lee, people.noor, add_lawyer("omar"))
    suit = new_lawsuit(people, "1")

    // Lee keeps a hearing that has ended and a delivered notice, and knows the ids of the others.
    (ended, coming) = (new_hearing(suit.id, 9, 10), new_hearing(suit.id, 12, 13))
    _ = deliver(lee.client, new_notice(suit.id, suit.ann), lee.id)
    waiting = new_notice(suit.id, suit.ann)
    wait(1h)
    _ = substitute(lee.id, noor.id, [whole(suit.id)])

    _ = worlds.secretly(owner: noor.client, outsiders: [lee.client], () => {
      _ = deliver(noor.client, waiting, noor.id)
      _ = (new_notice(suit.id, suit.bo), new_hearing(suit.id, 14, 15))
      _ = court.post_cancellation(coming)
      _ = court.new_party(suit.id, court.add_litigant("dee"), "defendant")
      _ = court.post_dismissal(suit.id, suit.bo)
      substitute(people.mia.id, omar.id, [whole(suit.id)])
    })

    expect lee.client.get("/hearings/{ended}").status() == 200
    expect deliver(lee.client, waiting, noor.id).status() == 404
  })
}
