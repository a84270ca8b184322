import keys
import server/scenarios { wait }
import ./court { cast, clerk, hearings_of, new_hearing, substitute, whole, with_server }
import ./scenes { new_lawsuit }

with scenarios
with Keys, keys.KeyChecks = court.test_keys()

test "appearances are in order of time, and follow a substitution, a cancellation and the clock" {
  with_server(() => {
    people = cast()
    (first, second) = (new_lawsuit(people, "1"), new_lawsuit(people, "2"))
    (late, early) = (new_hearing(first.id, 14, 15), new_hearing(second.id, 10, 11))
    expect hearings_of(people.lee) == [early, late] and hearings_of(people.noor) == []

    _ = substitute(people.lee.id, people.noor.id, [whole(first.id)])
    expect hearings_of(people.lee) == [early] and hearings_of(people.noor) == [late]
    expect hearings_of(people.ann) == [early, late]

    wait(2h)
    expect hearings_of(people.ann) == [late]
    _ = court.post_cancellation(late)
    expect hearings_of(people.ann) == []
  })
}

test "an appearance says where to be, and in what capacity" {
  with_server(() => {
    people = cast()
    suit = new_lawsuit(people, "27-CV-1")
    _ = new_hearing(suit.id, 10, 11)
    _ = substitute(people.lee.id, none, [suit.only(suit.ann)])

    anns = people.ann.client.get("/accounts/{people.ann.id}/appearances")
    expect anns.text_at("items.0.case_number") == "27-CV-1"
    expect anns.text_at("items.0.starts_at") == "2027-03-01T10:00:00.000Z"
    expect anns.text_at("items.0.room") == "plaintiff"
    expect anns.text_at("items.0.as_party") == "self_represented"

    path = "/accounts/{people.lee.id}/appearances"
    expect clerk().get(path).json_at("items.0.counsel_for") == "[{suit.bo}]"
    expect people.bo.client.get(path).status() == 404
  })
}

test "hearings that start together aren't lost between pages" {
  with_server(() => {
    people = cast()
    suit = new_lawsuit(people, "1")
    ids = [new_hearing(suit.id, 10, 11), new_hearing(suit.id, 10, 11)]
    path = "/accounts/{people.lee.id}/appearances?limit=1"
    first = people.lee.client.get(path)
    second = people.lee.client.get("{path}&after={first.text_at("next")}")
    expect [first, second].map(page => page.int_at("items.0.hearing_id")) == ids
  })
}
