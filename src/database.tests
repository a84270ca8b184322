// The rules that the database keeps by itself, whichever route writes to it.
import keys
import sql
import time
import server/scenarios { wait }
import server/test_db
import ./court {
  cast, clerk, closed_hearings, new_hearing, new_notice, past_seats, substitute, whole, with_server,
}
import ./races
import ./scenes { new_lawsuit }

with scenarios
with Keys, keys.KeyChecks = court.test_keys()

// No route sends the statements that this is given. They stand for a later mistake, or for a repair
// by hand.
fn breaks(rule: Str, statement: Sql) -> Bool {
  with db.Pool = db.new_pool(), db.Db = test_db.of_scene() {
    _ = db.execute(db.unchecked(statement)) catch e { return "{e.detail()}".contains(rule) }
    false
  }
}

test "the database refuses a write that breaks a rule" {
  with_server(() => {
    people = cast()
    (lee, mia, suit) = (people.lee.id, people.mia.id, new_lawsuit(people, "1"))
    (delivered, waiting) = (new_notice(suit.id, suit.ann), new_notice(suit.id, suit.ann))
    _ = (new_hearing(suit.id, 10, 11), court.deliver(clerk(), delivered, lee))

    expect breaks("has_recipient", "update party set lawyer_ids = '\{}' where id = {suit.bo}")
    expect breaks("has_recipient", "update party set recipient_id = person_id where id = {suit.bo}")
    expect breaks(
      "waiting_notices_follow_recipient",
      "update notice set recipient_id = {mia} where id = {waiting}",
    )
    expect breaks(
      "waiting_notices_follow_recipient",
      "update party set lawyer_ids = '\{}', recipient_id = person_id",
    )
    expect breaks(
      "delivered_notice_is_final",
      "update notice set recipient_id = {mia} where id = {delivered}",
    )
    expect breaks("notice_is_kept", "delete from notice where id = {delivered}")
    expect breaks(
      "in_own_sides_room",
      "update invitation set room = 'defendant' where person_id = {lee}",
    )
    expect breaks(
      "one_case_for_each_number",
      "insert into court_case (number, title) values ('cv', 'One'), ('CV', 'Two')",
    )
    expect breaks("side_is_final", "update case_member set side = side")
    expect breaks("admin_has_no_stored_token", "update account set token_hash = 'x' where id = 1")

    // Nothing else refers to a lawyer in a case that has no hearings.
    unheard = new_lawsuit(people, "2").id
    expect breaks(
      "counsel_and_recipients_are_kept",
      "delete from case_member where case_id = {unheard} and account_id = {lee}",
    )
  })
}

test "the database refuses to strike someone who is on the record" {
  with_server(() => {
    people = cast()
    (lee, mia, suit) = (people.lee.id, people.mia.id, new_lawsuit(people, "1"))
    _ = court.deliver(clerk(), new_notice(suit.id, suit.ann), lee)
    _ = new_hearing(suit.id, 9, 10, [suit.cy])
    for party_id in [suit.ann, suit.bo, suit.cy] { _ = court.post_dismissal(suit.id, party_id) }

    expect breaks(
      "counsel_and_recipients_are_kept",
      "delete from case_member where account_id = {lee}",
    )
    expect breaks("past_seat_keeps_side", "delete from case_member where account_id = {mia}")
    expect breaks("notice_case_id_party_id_fkey", "delete from party where id = {suit.ann}")

    // Mia leaves another case once its hearing has ended, so she keeps her invitation.
    heard = new_lawsuit(people, "2")
    _ = new_hearing(heard.id, 9, 10)
    wait(1h)
    _ = substitute(mia, none, [whole(heard.id)])
    expect breaks(
      "in_own_sides_room",
      "delete from case_member where case_id = {heard.id} and account_id = {mia}",
    )
  })
}

test "the database refuses invitations that differ from the roster" {
  with_server(() => {
    people = cast()
    (ann, lee, noor) = (people.ann.id, people.lee.id, people.noor.id)
    suit = new_lawsuit(people, "1")
    hearing = new_hearing(suit.id, 10, 11, [suit.ann, suit.cy])
    _ = substitute(lee, noor, [suit.only(suit.ann)])
    rule = "invitations_follow_roster"

    // Lee has left Ann, and Bo isn't called.
    expect breaks(
      rule,
      "insert into invitation values ({hearing}, {lee}, {suit.id}, 'plaintiff', null, array[{suit.ann}::bigint])",
    )
    expect breaks(
      rule,
      "insert into invitation values ({hearing}, {lee}, {suit.id}, 'plaintiff', null, '\{}')",
    )
    expect breaks(rule, "delete from invitation where person_id = {noor}")
    expect breaks(rule, "delete from invitation where person_id = {ann}")
    expect breaks(
      rule,
      "update invitation set as_party = 'self_represented' where person_id = {ann}",
    )
    expect breaks(
      rule,
      "update invitation set counsel_for = counsel_for || {suit.bo}::bigint where person_id = {noor}",
    )

    // These change what the invitations follow from, and leave them as they were.
    expect breaks(
      rule,
      "update party set lawyer_ids = array[{lee}::bigint], recipient_id = {lee} where id = {suit.ann}",
    )
    expect breaks(rule, "update party set is_active = false where id = {suit.cy}")
    expect breaks(rule, "update hearing set party_ids = null")
    expect breaks(rule, "update hearing set is_canceled = true")
    expect breaks(
      rule,
      "insert into hearing (case_id, starts_at, ends_at) select case_id, starts_at, ends_at from hearing",
    )

    expect breaks(
      "one_active_party_each",
      "update party set person_id = {ann} where id = {suit.bo}",
    )
  })
}

test "only a hearing that has ended is closed, and so let off following the roster" {
  with_server(() => {
    people = cast()
    suit = new_lawsuit(people, "1")
    (ended, later) = (new_hearing(suit.id, 9, 10), new_hearing(suit.id, 10, 11))
    wait(1h)
    expect substitute(people.lee.id, people.noor.id, [whole(suit.id)]).status() == 201
    expect closed_hearings() == ["{ended}"]

    expect breaks(
      "closed_hearing_has_ended",
      "update hearing set is_closed = true where id = {later}",
    )
    expect breaks(
      "closed_hearing_has_ended",
      "update hearing set ends_at = now() + interval '1 hour' where id = {ended}",
    )
    expect breaks("invitations_follow_roster", "update hearing set is_closed = false")
    expect breaks(
      "hearing_begins_open",
      """
        insert into hearing (case_id, starts_at, ends_at, is_closed)
        select case_id, starts_at, ends_at, true from hearing
        """,
    )
  })
}

test "the database refuses to move a hearing that has ended or been canceled" {
  with_server(() => {
    suit = new_lawsuit(cast(), "1")
    (ended, canceled) = (new_hearing(suit.id, 9, 10), new_hearing(suit.id, 11, 12))
    _ = court.post_cancellation(canceled)
    wait(1h)

    for (rule, id) in [
      ("that hearing has ended", ended),
      ("canceled_hearing_stays_put", canceled),
    ] {
      expect breaks(rule, "update hearing set starts_at = '2027-03-01 08:00Z' where id = {id}")
      expect breaks(rule, "update hearing set ends_at = '2027-03-01 13:00Z' where id = {id}")
    }
  })
}

test "the database refuses to change who was invited to a hearing that has ended, or to cancel it" {
  with_server(() => {
    people = cast()
    (lee, suit) = (people.lee.id, new_lawsuit(people, "1"))
    (id, _) = (new_hearing(suit.id, 9, 10, [suit.ann]), wait(1h))
    _ = substitute(lee, people.noor.id, [whole(suit.id)])
    expect closed_hearings() == ["{id}"]

    rule = "unchanged_once_ended"
    expect breaks(rule, "delete from invitation where person_id = {lee}")
    expect breaks(
      rule,
      "update invitation set person_id = {people.noor.id} where person_id = {lee}",
    )
    expect breaks(
      rule,
      "insert into invitation values ({id}, {people.bo.id}, {suit.id}, 'plaintiff', 'represented', '\{}')",
    )
    expect breaks(rule, "update hearing set is_canceled = true")
  })
}

test "the database only commits a transaction within its window" {
  with_server(() => {
    for (closes_in, is_kept) in [(-1s, false), (0s, false), (1s, true)] {
      statement: Sql = "insert into commit_window values (1, now() - {1h}::interval, now() + {closes_in}::interval)"
      expect breaks("it can't be done now", statement) == not is_kept
      expect test_db.rows("select 1 from commit_window") == []
    }
  })
}

test "the database remembers who lost a seat once a hearing had begun, however they lost it" {
  with_server(() => {
    people = cast()
    (lee, noor, suit) = (people.lee.id, people.noor.id, new_lawsuit(people, "1"))
    hearing = new_hearing(suit.id, 10, 11, [suit.ann, suit.cy])
    _ = substitute(lee, noor, [whole(suit.id)])
    wait(1h)
    expect past_seats() == []

    _ = court.post_dismissal(suit.id, suit.cy)
    expect past_seats() == ["1 cy", "1 mia"]
    _ = court.post_cancellation(hearing)
    expect past_seats() == ["1 ann", "1 cy", "1 mia", "1 noor"]

    expect breaks("past_seat_is_kept", "delete from past_seat")
    expect breaks("past_seat_is_final", "update past_seat set account_id = account_id")
  })
}

test "a seat is held until the change that revokes it commits, though that began before the hearing" {
  with_server(() => {
    people = cast()
    suit = new_lawsuit(people, "1")
    starts_at = time.parse(court.hour(10)) else panic("that isn't an hour")
    _ = new_hearing(suit.id, 10, 11, [suit.cy])
    races.slow_until(starts_at - 500ms)
    expect substitute(people.mia.id, none, [whole(suit.id)]).status() == 201

    expect test_db.rows("select 1 from substitution where recorded_at >= '2027-03-01 10:00Z'") == []
    expect past_seats() == ["1 cy", "1 mia"]
  })
}

test "the database remembers who had a seat at a hearing that's put off once it has begun" {
  with_server(() => {
    suit = new_lawsuit(cast(), "1")
    _ = (new_hearing(suit.id, 10, 11, [suit.cy]), new_hearing(suit.id, 11, 12, [suit.ann]))
    wait(1h)
    with db.Pool = db.new_pool(), db.Db = test_db.of_scene() {
      _ = db.execute(
        db.unchecked(
          "update hearing set starts_at = starts_at + '1 day', ends_at = ends_at + '1 day'"
        )
      )
    }

    expect past_seats() == ["1 cy", "1 mia"]
  })
}
