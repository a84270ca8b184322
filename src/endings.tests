// Hearings that end while a change to them is running.
import keys
import tasks
import time
import server/scenarios { set_peer, wait }
import server/test_db
import ./court {
  Cast, in_all_cases, new_case, new_hearing, new_hearing_at, new_party, record, rooms, select,
  strike, substitute, with_server,
}
import ./races { slow_until }
import ./replies { Preview, Recorded, decoded }
import ./scenes { Write, new_every_write_case, new_one_client_case }

with scenarios
with Keys, keys.KeyChecks = court.test_keys()

fn under_way(case_id: Int, ends_at: Moment) -> Int {
  new_hearing_at(case_id, court.hour(8), time.format(ends_at))
}

// The ids of the hearings that a substitution's first case reports.
fn rebuilt(cases: [replies.Report]) -> List<Int> {
  cases[0].invitations.map(repair => repair.hearing_id)
}

test "a hearing that ends during a substitution keeps its invitations, and isn't reported" {
  with_server(() => {
    (scene, ends_at) = (new_one_client_case(), Clock.now() + 1m)
    (Cast { ann, lee, noor, .. }, case_id) = (scene.people, scene.case_id)
    id = under_way(case_id, ends_at)
    slow_until(ends_at - 1200ms)

    reply = record(scene.handover())
    expect reply.status() == 201 and Clock.now() > ends_at
    expect rebuilt(decoded<Recorded>(reply).cases) == [scene.later]
    expect rooms(id).0 == [ann.id, lee.id] and rooms(scene.later).0 == [ann.id, noor.id]
    expect lee.client.get("/hearings/{id}").status() == 200
    expect noor.client.get("/hearings/{id}").status() == 404

    expect strike(case_id, lee.id).text_at("code") == "on_the_record"
    expect record(in_all_cases(noor.id, none)).status() == 201
    expect strike(case_id, noor.id).status() == 204
  })
}

test "a substitution doesn't wait for a start or an end that's 40 seconds away" {
  with_server(() => {
    Cast { ann, lee, noor, .. } = court.cast()
    (first, second) = (new_case("1"), new_case("2"))
    selected = [first, second].map(id => select(id, [new_party(id, ann, "plaintiff")]))
    _ = substitute(none, lee.id, selected)

    soon = Clock.now() + 40s
    tomorrow = new_hearing_at(first, time.format(soon + 24h), time.format(soon + 25h))
    starting = new_hearing_at(first, time.format(soon), time.format(Clock.now() + 1h))
    ending = under_way(second, soon)

    reply = record(in_all_cases(lee.id, noor.id))
    expect reply.status() == 201 and Clock.now() < soon - 39s
    cases = decoded<Recorded>(reply).cases
    expect rebuilt(cases) == [starting, tomorrow] and rebuilt(cases[1..]) == [ending]

    expect strike(first, lee.id).status() == 204
    refused = strike(second, lee.id)
    expect refused.status() == 409 and refused.text_at("code") == "on_the_record"
  })
}

// Noor is a party to the other case, whose hearing overlaps the first case's.
test "a substitution doesn't report a clash with a hearing that ends while it's running" {
  with_server(() => {
    (scene, other) = (new_one_client_case(), new_case("2"))
    Cast { lee, noor, .. } = scene.people
    _ = (new_party(other, noor, "plaintiff"), new_hearing(scene.case_id, 8, 10))
    var counts = Set<Int>()
    for lead in 1..=15 {
      ends_at = Clock.now() + 1m
      _ = under_way(other, ends_at)
      slow_until(ends_at - 300ms * lead)

      count = record(scene.handover()).int_at("clashes.size")
      counts.add(count)
      expect if count == 1 { Clock.now() < ends_at + 10ms } else { Clock.now() >= ends_at }
      expect record(in_all_cases(noor.id, lee.id)).status() == 201
      wait(5s)
    }

    expect counts == Set.of([0, 1])
  })
}

test "a preview is stale if one of its hearings ends during the confirmation" {
  with_server(() => {
    (scene, ends_at) = (new_one_client_case(), Clock.now() + 1m)
    Cast { ann, lee, .. } = scene.people
    id = under_way(scene.case_id, ends_at)
    expect rebuilt(decoded<Preview>(court.preview(scene.handover())).cases) == [id, scene.later]
    body = court.previewed(scene.handover())
    slow_until(ends_at - 1200ms)

    expect record(body).text_at("code") == "preview_is_stale"
    expect court.caseload(lee.id) == [scene.case_id] and rooms(id).0 == [ann.id, lee.id]

    confirmed = decoded<Recorded>(record(court.previewed(scene.handover())))
    expect rebuilt(confirmed.cases) == [scene.later]
  })
}

// Each cancellation begins in time, and reaches a different step by the end.
test "a hearing is only canceled if that takes effect before it ends" {
  with_server(() => {
    scene = new_one_client_case()
    Cast { ann, lee, .. } = scene.people
    var statuses = Set<Int>()
    for lead in 1..=15 {
      ends_at = Clock.now() + 1m
      id = under_way(scene.case_id, ends_at)
      slow_until(ends_at - 100ms * lead)

      reply = court.post_cancellation(id)
      statuses.add(reply.status())
      if reply.status() == 200 {
        expect Clock.now() < ends_at + 10ms  // The reply follows the commit by a moment.
      } else {
        expect reply.text_at("code") == "hearing_ended" and rooms(id).0 == [ann.id, lee.id]
      }
    }

    expect statuses == Set.of([200, 409])
  })
}

fn record_of(hearing_id: Int) -> List<List<Text?>> {
  test_db.rows("""
    select (starts_at, ends_at, is_canceled)::text from hearing where id = {hearing_id}
    union all select t::text from invitation t where hearing_id = {hearing_id}
    order by 1
    """)
}

// Each write begins before the end, and the leads let it reach every one of its steps by then.
test "whatever write is running as a hearing ends, its record stays as it was at the end" {
  set_time_limit(5m)
  write = each(Write.all)
  with_server(() => {
    people = court.cast()
    for lead in 0..16 {
      (scene, ends_at) = (new_every_write_case(people, "{lead}"), Clock.now() + 1m)
      _ = court.put_time(scene.hearing, court.hour(8), time.format(ends_at))
      slow_until(ends_at - 50ms - 100ms * lead)

      [at_the_end, _] = tasks.map_index(2, turn => {
        if turn == 0 {
          wait(ends_at - Clock.now())
          return record_of(scene.hearing)
        }

        reply = scene.send(write)
        expect reply.status() is 200 | 201 | 204
          or (write is :move | :cancel and reply.text_at("code") == "hearing_ended")
        []
      }) else panic("there were two")

      set_peer("sql", :ok)
      expect record_of(scene.hearing) == at_the_end
    }
  })
}
