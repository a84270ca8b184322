// Writes to one case take turns, and writes to different cases don't get in each other's way.
import keys
import tasks
import server/scenarios { Reply, wait }
import server/test_db
import ./court {
  Cast, in_all_cases, new_case, new_hearing, new_party, record, select, substitute, with_server,
}
import ./races { race, slow_database }
import ./scenes { Write, new_every_write_case }

with scenarios
with Keys, keys.KeyChecks = court.test_keys()

fn time_handover(outgoing_id: Int, incoming_id: Int) -> Duration {
  began = Clock.monotonic()
  expect record(in_all_cases(outgoing_id, incoming_id)).status() == 201
  Clock.monotonic() - began
}

// The database is 100 ms away, so that a handover of one case takes as long as one of a thousand.
test "a handover takes less than twice as long while a clerk schedules hearings in other cases" {
  with_server(() => {
    Cast { ann, bo, lee, noor, .. } = court.cast()
    (own, others) = (new_case("own"), List.filled_by(4, at => new_case("{at}")))
    _ = substitute(none, lee.id, [select(own, [new_party(own, ann, "plaintiff")])])
    _ = new_hearing(own, 10, 11)
    for other in others { _ = new_party(other, bo, "plaintiff") }

    slow_database()
    alone = time_handover(lee.id, noor.id)
    times = tasks.map_index(12, turn => {
      if turn == 0 { return time_handover(noor.id, lee.id) }
      wait(500ms * (turn - 1))
      expect court.post_hearing(others[turn % 4], 10, 11).status() == 201
      0s
    })

    expect times[0] < alone * 2
  })
}

test "no kind of write in other cases makes a handover run again, or is refused because of it" {
  write = each(Write.all)
  with_server(() => {
    (people, strangers) = (court.cast(), court.cast())
    _ = new_every_write_case(people, "own")
    others = List.filled_by(4, at => new_every_write_case(strangers, "{at}"))

    slow_database()
    alone = time_handover(people.lee.id, people.noor.id)
    times = tasks.map_index(5, turn => {
      if turn == 0 { return time_handover(people.noor.id, people.lee.id) }
      wait(600ms * (turn - 1))
      expect others[turn - 1].send(write).status() is 200 | 201 | 204
      0s
    })

    expect times[0] < alone * 2

    // One that had been run again would have left a gap in the ids.
    expect test_db.rows("select max(id) - min(id) + 1 - count(*) from substitution") == [["0"]]
  })
}

// Each reply, and then every row. A notice's times depend on when its request began.
fn outcome(replies: [Reply]) -> List<Text> {
  said = replies.map(reply => "{reply.status()} {reply.body.cut_text("issued_at").0}")
  said
    + test_db.rows("""
      select t::text from party t
      union all select t::text from case_member t
      union all select (id, party_id, recipient_id, status)::text from notice
      union all select t::text from hearing t
      union all select t::text from invitation t
      union all select t::text from past_seat t
      union all select t::text from substituted_case t
      order by 1
      """)
      .filter_map(row => row[0])
}

// The database is 100 ms away, so without a lock one would write between the other's read and its
// commit.
test "two writes that race in one case do just what they would have done in turn" {
  set_time_limit(5m)
  at = each(0..Write.all.size)
  writes = [Write.all[at], Write.all[each(at..Write.all.size)]]
  delay = 400ms * each(0..3)
  var raced = List<Text>(), order = [0, 1]
  with_server(() => {
    scene = new_every_write_case(court.cast(), "1")
    (reply, other, is_first) = race(delay, () => scene.send(writes[0]), () => scene.send(writes[1]))
    if not is_first { order = [1, 0] }
    raced = outcome(if is_first { [reply, other] } else { [other, reply] })
  })

  with_server(() => {
    scene = new_every_write_case(court.cast(), "1")
    expect outcome(order.map(turn => scene.send(writes[turn]))) == raced
  })
}

test "a handover of all cases that races a dismissal takes those that are still the lawyer's" {
  delay = 200ms * each(-3..=3)
  with_server(() => {
    people = court.cast()
    (kept, lost) = (new_every_write_case(people, "1"), new_every_write_case(people, "2"))
    body = in_all_cases(people.lee.id, people.noor.id)
    (handover, dismissal, _) = race(delay, () => record(body), () => lost.send(:dismiss))

    expect handover.status() == 201 and dismissal.status() == 200
    expect court.caseload(people.lee.id) == [] and court.caseload(people.noor.id) == [kept.id]
  })
}
