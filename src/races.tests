// How the tests race a request against another, or against the clock. The database is put 100 ms
// away, so that a write takes a second or so, and something can happen between any two of its
// steps.
import tasks
import server/scenarios { Reply, set_peer, wait }
import ./court

// It opens several connections too, or else the second of two racing writes would be a second late.
// That takes a while, so use `slow_until` if it matters when the next request starts.
pub fn slow_database() {
  set_peer("sql", :slow(100ms))
  _ = tasks.map_index(8, _ => court.post_party(0, 0, "plaintiff"))
}

pub fn slow_until(moment: Moment) {
  slow_database()
  wait_until(moment)
}

fn wait_until(moment: Moment) {
  expect Clock.now() <= moment
  wait(moment - Clock.now())
}

// A start that leaves time to slow the database first.
pub fn soon() -> Moment { Clock.now() + 10s }

// Sends `request` at `start`, or soon. `rival` follows by `delay`, or comes first if that's
// negative. Returns their replies, and whether the request's came first.
pub fn race(
  delay: Duration,
  request: concurrent fn() -> Reply,
  rival: concurrent fn() -> Reply,
  start: Moment? = none,
) -> (Reply, Reply, Bool) {
  at = start else soon()
  slow_database()
  [(reply, replied_at), (other, other_at)] = tasks.map_index(2, turn => {
    wait_until(if turn == 0 { at } else { at + delay })
    (if turn == 0 { request() } else { rival() }, Clock.now())
  }) else panic("there were two")

  set_peer("sql", :ok)
  (reply, other, replied_at < other_at)
}
