// Striking a mistaken entry from a case.
import keys
import tasks
import server/scenarios { wait }
import ./court {
  cast, clerk, new_case, new_hearing, new_notice, new_party, post_dismissal, post_party, rooms,
  select, strike, substitute, with_server,
}
import ./scenes { new_unrepresented_case }

with scenarios
with Keys, keys.KeyChecks = court.test_keys()

test "someone who was added to the wrong side is struck, and added to the right one" {
  with_server(() => {
    (bo, case_id) = (court.add_litigant("bo"), new_case("1"))
    hearing = new_hearing(case_id, 10, 11)
    mistake = new_party(case_id, bo, "plaintiff")
    expect strike(case_id, bo.id).text_at("code") == "still_in_case"

    _ = post_dismissal(case_id, mistake)
    expect post_party(case_id, bo.id, "defendant").text_at("code") == "opposing_sides"
    expect bo.client.delete("/cases/{case_id}/people/{bo.id}").status() == 403
    expect bo.client.delete("/cases/99/people/99").status() == 403
    expect strike(99, bo.id).status() == 404 and strike(case_id, 99).status() == 404
    expect strike(case_id, bo.id).status() == 204
    expect strike(case_id, bo.id).status() == 404

    shown = clerk().get("/cases/{case_id}")
    expect shown.json_at("parties") == "[]" and shown.json_at("people") == "[]"
    expect bo.client.get("/cases/{case_id}").status() == 404

    added = post_party(case_id, bo.id, "defendant")
    expect added.status() == 201 and added.int_at("id") != mistake
    expect rooms(hearing) == ([], [bo.id])
  })
}

test "a lawyer who was entered for the wrong party is struck, and joins for the right one" {
  with_server(() => {
    people = cast()
    (lee, suit) = (people.lee.id, new_unrepresented_case(people))
    (hearing, _) = (new_hearing(suit.id, 10, 11), new_notice(suit.id, suit.bo))
    _ = substitute(none, lee, [select(suit.id, [suit.bo])])
    _ = substitute(lee, none, [select(suit.id, [suit.bo])])
    expect strike(suit.id, lee).status() == 204

    expect clerk().get("/notices?status=pending").int_at("items.0.recipient_id") == people.bo.id
    expect clerk().get("/cases/{suit.id}/substitutions").int_at("items.size") == 2
    expect substitute(none, lee, [select(suit.id, [suit.ann])]).status() == 201
    expect rooms(hearing) == ([people.ann.id, lee], [people.bo.id])
  })
}

type Canceled = not_at_all | before_joining | before_withdrawing

test "a lawyer who had a seat once a hearing began can't be struck, even if it's canceled" {
  canceled = each(Canceled.all)
  with_server(() => {
    people = cast()
    (lee, suit) = (people.lee.id, new_unrepresented_case(people))
    wait(1m)
    (hearing, _) = (new_hearing(suit.id, 9, 10), new_notice(suit.id, suit.bo))

    if canceled is :before_joining { _ = court.post_cancellation(hearing) }
    _ = substitute(none, lee, [select(suit.id, [suit.bo])])
    if canceled is :before_withdrawing { _ = court.post_cancellation(hearing) }
    expect strike(suit.id, lee).text_at("code") == "still_in_case"
    _ = substitute(lee, none, [select(suit.id, [suit.bo])])

    if canceled is :before_joining {
      expect strike(suit.id, lee).status() == 204
    } else {
      expect strike(suit.id, lee).text_at("code") == "on_the_record"
      expect substitute(none, lee, [select(suit.id, [suit.ann])]).text_at("code")
        == "opposing_sides"
    }
  })
}

test "a delivered notice keeps both its recipient and its party on the record" {
  with_server(() => {
    people = cast()
    (lee, suit) = (people.lee.id, new_unrepresented_case(people))
    _ = substitute(none, lee, [select(suit.id, [suit.bo])])
    _ = court.deliver(clerk(), new_notice(suit.id, suit.bo), lee)
    _ = post_dismissal(suit.id, suit.bo)

    expect strike(suit.id, lee).text_at("code") == "on_the_record"
    expect strike(suit.id, people.bo.id).text_at("code") == "on_the_record"
    expect clerk().get("/notices?status=delivered").int_at("items.0.recipient_id") == lee
  })
}

type Rival = notice | return_as_party | return_as_counsel | second_strike

test "a strike and a write that races it act as if one came first" {
  (rival, at) = (each(Rival.all), each(0, 1))
  with_server(() => {
    people = cast()
    (lee, suit) = (people.lee, new_unrepresented_case(people))
    hearing = new_hearing(suit.id, 10, 11)
    party_id = new_party(suit.id, lee, "defendant")
    _ = post_dismissal(suit.id, party_id)

    replies = tasks.map_index(2, turn => {
      if turn == at { return strike(suit.id, lee.id) }
      match rival {
        :notice => court.post_notice(suit.id, party_id)
        :return_as_party => post_party(suit.id, lee.id, "defendant")
        :return_as_counsel => substitute(none, lee.id, [select(suit.id, [suit.bo])])
        :second_strike => strike(suit.id, lee.id)
      }
    })

    statuses = (replies[at].status(), replies[1 - at].status())
    shown = clerk().get("/cases/{suit.id}")
    has_party = shown.contains("\"id\":{party_id},")
    match rival {
      :notice => expect statuses == if has_party { (409, 201) } else { (204, 404) }
      :second_strike => expect statuses is (204, 404) | (404, 204) and not has_party
      :return_as_party | :return_as_counsel => {
        expect statuses == if has_party { (409, 201) } else { (204, 201) }
        expect rooms(hearing).1 == [people.bo.id, lee.id] and shown.int_at("people.size") == 3
      }
    }
  })
}
