// Writes to one case take turns, and writes to different cases don't get in each other's way.
import keys
import tasks
import server/scenarios { set_peer, wait }
import ./court { Cast, in_all_cases, new_case, new_hearing, new_party, record, select, with_server }

with scenarios
with Keys, keys.KeyChecks = court.test_keys()

fn time_handover(outgoing_id: Int, incoming_id: Int) -> Duration {
  began = Clock.monotonic()
  expect record(in_all_cases(outgoing_id, incoming_id)).status() == 201
  Clock.monotonic() - began
}

// The database is 100 ms away, so that a handover of one case takes as long as one of a thousand.
test "a handover takes less than twice as long while a clerk schedules hearings in other cases" {
  with_server(() => {
    Cast { ann, bo, lee, noor, .. } = court.cast()
    (own, others) = (new_case("own"), List.filled_by(4, at => new_case("{at}")))
    _ = court.substitute(none, lee.id, [select(own, [new_party(own, ann, "plaintiff")])])
    _ = new_hearing(own, 10, 11)
    for other in others { _ = new_party(other, bo, "plaintiff") }

    set_peer("sql", :slow(100ms))
    alone = time_handover(lee.id, noor.id)
    times = tasks.map_index(12, turn => {
      if turn == 0 { return time_handover(noor.id, lee.id) }
      wait(500ms * (turn - 1))
      expect court.post_hearing(others[turn % 4], 10, 11).status() == 201
      0s
    })

    expect times[0] < alone * 2
  })
}
