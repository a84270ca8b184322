// Moving a hearing to another time.
import json
import keys
import time
import server/scenarios { kill, start, wait }
import ./court {
  Cast, Person, clashes_of, clerk, hearings_of, new_hearing_at, new_party, put_time, rooms,
  saved_rows, select, substitute, times, tomorrow, whole, with_field, with_server,
}
import ./races { race }
import ./replies { HearingView, Page, Recorded, Scheduled, decoded, hearing_ids }
import ./scenes { ClashingCases, new_clashing_cases }

with scenarios
with Keys, keys.KeyChecks = court.test_keys()

fn from_now(span: Duration) -> Text { time.format(Clock.now() + span) }

fn ClashingCases.replace_lee(self, case_id: Int) -> Recorded {
  decoded<Recorded>(substitute(@people.lee.id, @people.noor.id, [whole(case_id)]))
}

fn first_appearance(person: Person) -> (Text, Text) {
  listed = person.client.get("/accounts/{person.id}/appearances")
  (listed.text_at("items.0.starts_at"), listed.text_at("items.0.ends_at"))
}

fn times_of(hearing_id: Int) -> (Text, Text) {
  shown = clerk().get("/hearings/{hearing_id}")
  (shown.text_at("hearing.starts_at"), shown.text_at("hearing.ends_at"))
}

test "a move mends a clash, and changes only that hearing's times" {
  with_server(() => {
    ClashingCases { people, h, k, .. } = new_clashing_cases()
    expect clashes_of(people.lee) == [[h, k]]
    (was, before) = (decoded<HearingView>(clerk().get("/hearings/{h}")), saved_rows())

    (from, to) = (tomorrow("10:30"), tomorrow("11:30"))
    reply = put_time(h, from, to)
    moved = decoded<Scheduled>(reply)
    expect reply.status() == 200
    expect reply.text_at("starts_at") == from and reply.text_at("ends_at") == to
    expect moved == Scheduled { ..was.hearing, starts_at: moved.starts_at, ends_at: moved.ends_at }
    expect hearings_of(people.lee) == [k, h] and clashes_of(people.lee) == []
    expect first_appearance(people.cy) == (from, to)
    expect decoded<HearingView>(clerk().get("/hearings/{h}"))
      == HearingView { ..was, hearing: moved }

    after = saved_rows()
    expect after.size == before.size and after.count(row => not before.has(row)) == 1
    again = put_time(h, from, to)
    expect again.status() == 200 and again.body == reply.body and saved_rows() == after
  })
}

test "a clash doesn't refuse a move, and the move outlasts a restart" {
  with_server(() => {
    ClashingCases { people, h, k, .. } = new_clashing_cases()
    expect put_time(k, tomorrow("08:00"), tomorrow("09:01")).status() == 200
    expect clashes_of(people.lee) == [[k, h]]

    kill()
    start([])
    expect times_of(k) == (tomorrow("08:00"), tomorrow("09:01"))
  })
}

test "a substitution rebuilds a hearing that has been put off" {
  with_server(() => {
    scene = new_clashing_cases()
    Cast { lee, noor, .. } = scene.people
    (from, to) = ("2027-03-03T09:00:00.000Z", "2027-03-03T10:00:00.000Z")
    expect put_time(scene.h, from, to).status() == 200

    [repair] = scene.replace_lee(scene.a).cases[0].invitations else panic("A has one hearing")
    expect repair.hearing_id == scene.h
    expect repair.issued.map(invitation => invitation.person_id) == [noor.id]
    expect repair.revoked.map(invitation => invitation.person_id) == [lee.id]
    expect first_appearance(noor) == (from, to) and hearings_of(lee) == [scene.k]
  })
}

test "a hearing that's moved still names a dismissed party, and invites it once it's restored" {
  with_server(() => {
    ClashingCases { people, a, ann, bo, h, .. } = new_clashing_cases()
    body = with_field(times(tomorrow("14:00"), tomorrow("15:00")), "party_ids", [ann, bo])
    id = clerk().post("/cases/{a}/hearings", body).int_at("id")
    _ = court.post_dismissal(a, bo)

    reply = put_time(id, tomorrow("08:00"), tomorrow("08:30"))
    expect reply.status() == 200 and court.ids_at(reply, "party_ids") == [ann, bo]
    expect rooms(id) == ([people.ann.id, people.lee.id], [])
    listed = decoded<Page<Scheduled>>(clerk().get("/cases/{a}/hearings")).items
    expect listed.map(hearing => hearing.id) == [id, h]

    expect new_party(a, people.bo, "plaintiff") == bo
    expect rooms(id) == ([people.ann.id, people.bo.id, people.lee.id], [])
  })
}

test "a hearing that runs over is still listed and rebuilt after its old end" {
  with_server(() => {
    scene = new_clashing_cases()
    began = from_now(-1m)
    id = new_hearing_at(scene.b, began, from_now(3s))
    expect put_time(id, began, from_now(1h)).status() == 200
    wait(5s)
    expect hearings_of(scene.di) == [id, scene.k]
    expect scene.replace_lee(scene.b).cases[0].invitations.any(repair => {
      repair.hearing_id == id and repair.issued[0].person_id == scene.people.noor.id
    })
  })
}

test "a move that mends a preview's clash makes it stale" {
  with_server(() => {
    ClashingCases { people, h, k, .. } = new_clashing_cases()
    body = court.in_all_cases(people.lee.id, people.noor.id)
    shown = decoded<replies.Preview>(court.preview(body))
    expect hearing_ids(shown.clashes) == [[h, k]]

    _ = put_time(h, tomorrow("10:30"), tomorrow("11:30"))
    stale = court.record(with_field(body, "fingerprint", shown.fingerprint))
    expect stale.status() == 409 and stale.text_at("code") == "preview_is_stale"

    // A move that changes nothing in the new one leaves it good.
    fresh = decoded<replies.Preview>(court.preview(body))
    expect fresh.clashes == []
    _ = put_time(h, tomorrow("14:00"), tomorrow("15:00"))
    expect court.record(with_field(body, "fingerprint", fresh.fingerprint)).status() == 201
  })
}

test "a move is refused for the first reason that applies, and then changes nothing" {
  with_server(() => {
    ClashingCases { people, b, ann, h, k, .. } = new_clashing_cases()
    ended = new_hearing_at(b, from_now(-1m), from_now(3s))
    both = new_hearing_at(b, from_now(-1m), from_now(3s))
    for id in [k, both] { _ = court.post_cancellation(id) }
    wait(5s)

    (before, good) = (saved_rows(), times(tomorrow("14:00"), tomorrow("15:00")))
    bad: List<Text> = [
      json.object().put("starts_at", tomorrow("14:00")).finish(),
      json.object().put("ends_at", tomorrow("15:00")).finish(),
      times("14:00", tomorrow("15:00")),
      times(tomorrow("11:00"), tomorrow("11:00")),
      times(tomorrow("11:00"), tomorrow("10:00")),
      times("2027-02-28T09:00:00Z", "2027-02-28T10:00:00Z"),
      with_field(good, "party_ids", [ann]),
    ]

    for id in [h, 9999, k, ended] {
      path = "/hearings/{id}/time"
      for body in bad + [good] { expect people.lee.client.put(path, body).status() == 403 }
      for body in bad { expect clerk().put(path, body).status() == 400 }
    }

    expect clerk().put("/hearings/9999/time", good).status() == 404
    for (id, code) in [
      (k, "hearing_canceled"),
      (both, "hearing_canceled"),
      (ended, "hearing_ended"),
    ] {
      reply = clerk().put("/hearings/{id}/time", good)
      expect reply.status() == 409 and reply.text_at("code") == code
    }

    expect saved_rows() == before
  })
}

test "a move that's repeated under its key gets the first reply, and doesn't undo a later one" {
  with_server(() => {
    h = new_clashing_cases().h
    (keyed, path) = (clerk().with_header("idempotency-key", "k"), "/hearings/{h}/time")
    body = times(tomorrow("10:30"), tomorrow("11:30"))
    first = keyed.put(path, body)
    _ = put_time(h, tomorrow("14:00"), tomorrow("15:00"))

    repeat = keyed.put(path, body)
    expect repeat.status() == 200 and repeat.body == first.body
    expect keyed.put(path, times(tomorrow("10:30"), tomorrow("12:00"))).text_at("code")
      == "key_reused"
    expect times_of(h) == (tomorrow("14:00"), tomorrow("15:00"))
  })
}

test "a move takes just the times that a new hearing does, however odd, and can be moved from them" {
  with_server(() => {
    ClashingCases { a, h, .. } = new_clashing_cases()
    for (from, to, will_do) in [
      ("0001-01-01T00:00:00Z", "9999-12-31T23:59:59.999999Z", true),
      ("0000-01-01T00:00:00+23:59", "9999-12-31T23:59:59-23:59", true),
      ("2027-03-02T11:00:00+05:30", "2027-03-02T01:00:00-08:00", true),
      ("2027-03-02T09:00:00.000001Z", "2027-03-02T09:00:00.000002Z", true),
      ("2027-03-02T09:00:00.0000001Z", "2027-03-02T09:00:00.0000002Z", false),
      ("2027-02-30T09:00:00Z", "2027-03-02T10:00:00Z", false),
    ] {
      (new, moved) = (clerk().post("/cases/{a}/hearings", times(from, to)), put_time(h, from, to))
      expect (new.status(), moved.status()) == if will_do { (201, 200) } else { (400, 400) }
      if will_do { expect times_of(h) == times_of(new.int_at("id")) }
      expect put_time(h, tomorrow("09:00"), tomorrow("10:00")).status() == 200
    }
  })
}

// The database is 100 ms away, so each move begins in time and reaches a different step by the end.
test "a hearing that ends while it's being moved stays ended" {
  with_server(() => {
    b = new_clashing_cases().b
    races.slow_database()
    since = scenarios.checkpoint()
    var statuses = Set<Int>()
    for lead in 1..=40 {
      (began, ends_at) = (from_now(-1m), Clock.now() + 10s)
      id = new_hearing_at(b, began, time.format(ends_at))
      wait(ends_at - Clock.now() - 25ms * lead)
      reply = put_time(id, began, from_now(1h))
      statuses.add(reply.status())
      if reply.status() == 200 {
        expect Clock.now() < ends_at + 10ms  // The reply follows the commit by a moment.
      } else {
        expect reply.text_at("code") == "hearing_ended" and times_of(id).1 == time.format(ends_at)
      }
    }

    expect statuses == Set.of([200, 409])

    // At least one passed the handler's check, and was refused at its commit.
    expect since.was_logged("ended_hearing_stays_put")
  })
}

// Lee withdraws from A, and is then struck from it if he can be.
fn ClashingCases.is_lee_on_the_record(self) -> Bool {
  _ = substitute(@people.lee.id, none, [select(@a, [@ann])])
  reply = court.strike(@a, @people.lee.id)
  expect reply.status() == 204 or reply.text_at("code") == "on_the_record"
  reply.status() != 204
}

test "putting a hearing off doesn't let someone who sat in it change sides" {
  has_begun = each(false, true)
  with_server(() => {
    scene = new_clashing_cases()
    wait(if has_begun { 24h } else { 23h })
    expect put_time(scene.h, tomorrow("14:00"), tomorrow("15:00")).status() == 200
    expect scene.is_lee_on_the_record() == has_begun
    expect court.post_party(scene.a, scene.people.lee.id, "defendant").status()
      == if has_begun { 409 } else { 201 }
  })
}

test "a move to a start that has passed seats those who are invited, and nobody who has left" {
  (has_left, is_moved_back) = (each(false, true), each(false, true))
  with_server(() => {
    scene = new_clashing_cases()
    if has_left { _ = scene.replace_lee(scene.a) }
    expect put_time(scene.h, from_now(-1h), from_now(1h)).status() == 200
    if is_moved_back { _ = put_time(scene.h, tomorrow("09:00"), tomorrow("10:00")) }

    expect scene.is_lee_on_the_record() == not has_left
  })
}

test "a move that races a cancellation comes before it or is refused" {
  delay = 200ms * each(-4..=3)
  with_server(() => {
    h = new_clashing_cases().h
    (moved, canceled, is_first) = race(
      delay,
      () => put_time(h, tomorrow("14:00"), tomorrow("15:00")),
      () => court.post_cancellation(h),
    )

    expect canceled.status() == 200 and rooms(h) == ([], [])
    expect times_of(h) == (canceled.text_at("starts_at"), canceled.text_at("ends_at"))
    if moved.status() == 200 {
      expect is_first and times_of(h) == (tomorrow("14:00"), tomorrow("15:00"))
    } else {
      expect moved.text_at("code") == "hearing_canceled"
      expect times_of(h) == (tomorrow("09:00"), tomorrow("10:00"))
    }
  })
}

// One changes only the start and the other only the end, so a mix of the two would end too soon.
test "of two moves that race, the later one's times are kept whole" {
  delay = 200ms * each(-2..=2)
  with_server(() => {
    h = new_clashing_cases().h
    (later, shorter, is_first) = race(
      delay,
      () => put_time(h, tomorrow("09:45"), tomorrow("10:00")),
      () => put_time(h, tomorrow("09:00"), tomorrow("09:15")),
    )

    expect later.status() == 200 and shorter.status() == 200
    expect clerk().get("/hearings/{h}").json_at("hearing")
      == if is_first { shorter.body } else { later.body }
  })
}

// H is about to end as the move is sent, and a substitution that comes after that would close it.
test "a hearing that's extended during a substitution either follows it, or has ended" {
  (delay, left) = (400ms * each(-3..=2), each(300ms, 700ms, 800ms, 1100ms))
  with_server(() => {
    scene = new_clashing_cases()
    Cast { lee, noor, .. } = scene.people
    (began, sent_at) = (from_now(-1m), races.soon())
    _ = put_time(scene.h, began, time.format(sent_at + left))
    (moved, replaced, _) = race(
      delay,
      () => put_time(scene.h, began, from_now(1h)),
      () => substitute(lee.id, noor.id, [select(scene.a, [scene.ann])]),
      start: sent_at,
    )

    expect replaced.status() == 201
    if moved.status() == 200 {
      expect hearings_of(noor) == [scene.h] and hearings_of(lee) == [scene.k]
    } else {
      expect moved.text_at("code") == "hearing_ended" and hearings_of(scene.people.cy) == []
    }
  })
}

test "a lawyer whose seat is revoked during a move is on the record if he still had it at the start" {
  (delay, starts_in) = (300ms * each(-8..=1), each(-1m, 700ms))
  with_server(() => {
    scene = new_clashing_cases()
    sent_at = races.soon()
    starts_at = sent_at + starts_in
    (moved, replaced, is_first) = race(
      delay,
      () => put_time(scene.h, time.format(starts_at), from_now(1h)),
      () => substitute(scene.people.lee.id, none, [select(scene.a, [scene.ann])]),
      start: sent_at,
    )

    expect moved.status() == 200 and replaced.status() == 201
    was_seated = is_first and starts_at <= Clock.now()
    expect scene.is_lee_on_the_record() == was_seated
  })
}
