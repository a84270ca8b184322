// Previewing a substitution, and confirming it by its fingerprint.
import keys
import server/scenarios { Reply, kill, start, wait }
import ./court {
  Cast, caseload, clerk, in_all_cases, new_party, preview, previewed, record, saved_rows, select,
  substitute, substitution, whole, with_field, with_server,
}
import ./races { race }
import ./replies { Preview, Recorded, Redirected, Refused, decoded, hearing_ids }
import ./scenes { ThreeCases, new_three_cases }

with scenarios
with Keys, keys.KeyChecks = court.test_keys()

test "a preview shows what would be refused and what the rest would do, and changes nothing" {
  with_server(() => {
    scene = new_three_cases()
    (lee, noor, before) = (scene.people.lee.id, scene.people.noor.id, saved_rows())
    reply = preview(in_all_cases(lee, noor))
    shown = decoded<Preview>(reply)
    expect reply.status() == 200
    expect shown.refused == [Refused { case_id: scene.c, code: "opposing_sides" }]
    expect shown.fingerprint is none
    expect shown.cases.map(report => report.case_id) == [scene.a, scene.b]

    [repair] = shown.cases[0].invitations else panic("A has one hearing")
    expect repair.issued.map(invitation => invitation.person_id) == [noor]
    expect repair.revoked.map(invitation => invitation.person_id) == [lee]
    expect shown.cases[0].redirected_notices
      == [Redirected { notice_id: scene.notice, recipient_id: noor }]
    expect hearing_ids(shown.clashes) == [[scene.hearing_a, scene.hearing_c]]
    expect saved_rows() == before

    refused = record(in_all_cases(lee, noor))
    expect refused.status() == 409 and refused.text_at("code") == "opposing_sides"
    expect saved_rows() == before

    rest = decoded<Recorded>(record(in_all_cases(lee, noor, [scene.c])))
    expect rest.cases == shown.cases and rest.clashes == shown.clashes
  })
}

test "a preview lists every refused case in order of id, each with its own code" {
  with_server(() => {
    scene = new_three_cases()
    cases = [whole(9999), whole(scene.c), whole(scene.b), select(scene.a, [scene.cy])]
    shown =
      decoded<Preview>(preview(substitution(scene.people.lee.id, scene.people.noor.id, cases)))
    expect shown.refused.map(each => (each.case_id, each.code))
      == [(scene.a, "no_such_party"), (scene.c, "opposing_sides"), (9999, "no_such_case")]
    expect shown.cases.map(report => report.case_id) == [scene.b] and shown.clashes == []
  })
}

// Cases are worked out 50 at a time, so each refusal is in a different batch from the last.
test "a preview of 120 cases refuses those that recording them does, and reports the rest alike" {
  set_time_limit(2m)
  with_server(() => {
    Cast { ann, lee, noor, .. } = court.cast()
    ids = List.filled_by(120, at => court.new_case("{at}"))
    party_ids = ids.map(id => new_party(id, ann, "plaintiff"))
    _ = substitute(none, lee.id, List.filled_by(120, at => select(ids[at], [party_ids[at]])))
    (opposed, dismissed, unknown) = (ids[50], ids[100], 9999)
    _ = (new_party(opposed, noor, "defendant"), court.post_dismissal(dismissed, party_ids[100]))

    var cases = ([unknown] + ids.reversed()).map(id => whole(id))
    reply = preview(substitution(lee.id, noor.id, cases))
    shown = decoded<Preview>(reply)
    expect reply.status() == 200 and shown.fingerprint is none
    expect shown.refused.map(each => (each.case_id, each.code))
      == [(opposed, "opposing_sides"), (dismissed, "not_counsel"), (unknown, "no_such_case")]
    expect shown.cases.map(report => report.case_id)
      == ids.filter(id => id != opposed and id != dismissed)

    for Refused { case_id, code } in shown.refused {
      refused = substitute(lee.id, noor.id, cases)
      if case_id == unknown {
        expect refused.status() == 404 and refused.body == `{"error":"there's no case 9999"}`
      } else {
        expect refused.status() == 409 and refused.text_at("code") == code
      }

      expect caseload(lee.id) == ids.filter(id => id != dismissed) and caseload(noor.id) == []
      cases.retain(selected => selected.case_id != case_id)
    }

    recorded = substitute(lee.id, noor.id, cases)
    expect recorded.status() == 201 and decoded<Recorded>(recorded).cases == shown.cases
    expect caseload(lee.id) == [opposed]
  })
}

test "a preview that refuses every case has the incoming lawyer's present clashes" {
  with_server(() => {
    scene = new_three_cases()
    (lee, noor) = (scene.people.lee.id, scene.people.noor.id)
    reply = preview(substitution(noor, lee, [whole(scene.a), whole(scene.c)]))
    expect reply.int_at("refused.size") == 2 and reply.json_at("cases") == "[]"
    expect reply.int_at("clashes.size") == 1
    expect reply.json_at("clashes") == clerk().get("/accounts/{lee}/clashes").json_at("clashes")
  })
}

test "a preview during a hearing puts nobody on a side or on the record" {
  with_server(() => {
    scene = new_three_cases()
    (lee, noor) = (scene.people.lee.id, scene.people.noor.id)
    _ = court.new_hearing_at(scene.b, "2027-03-01T08:59:00Z", court.hour(10))
    before = saved_rows()
    shown = preview(substitution(lee, noor, [whole(scene.b)]))
    expect shown.int_at("cases.0.invitations.0.issued.0.person_id") == noor
    expect saved_rows() == before

    plaintiff = new_party(scene.b, scene.people.ann, "plaintiff")
    expect substitute(none, noor, [select(scene.b, [plaintiff])]).status() == 201
  })
}

test "a preview doesn't use up an idempotency key, and is never answered from one" {
  with_server(() => {
    scene = new_three_cases()
    (keyed, body) =
      (clerk().with_header("idempotency-key", "k"), in_all_cases(scene.people.lee.id, none))
    expect keyed.post("/substitutions/preview", body).int_at("cases.size") == 3
    _ = court.post_dismissal(scene.b, scene.cy)
    expect keyed.post("/substitutions/preview", body).int_at("cases.size") == 2
    expect keyed.post("/substitutions", body).status() == 201
  })
}

fn is_stale(reply: Reply) -> Bool {
  reply.status() == 409 and reply.text_at("code") == "preview_is_stale"
}

// Noor replaces Lee everywhere but in C.
fn handover(scene: ThreeCases) -> Text {
  in_all_cases(scene.people.lee.id, scene.people.noor.id, [scene.c])
}

test "any clerk can confirm a preview once, even after other changes and a restart" {
  with_server(() => {
    scene = new_three_cases()
    shown = decoded<Preview>(preview(handover(scene)))
    everywhere = decoded<Preview>(preview(in_all_cases(scene.people.lee.id, scene.people.noor.id)))
    expect shown.refused == [] and shown.cases == everywhere.cases
    expect shown.clashes == everywhere.clashes

    // A later build has to give the same one, or it would refuse those that clerks hold.
    fingerprint = shown.fingerprint else panic("nothing was refused")
    expect fingerprint == "1c2f4dcd7b4d8c39fa4885c5d1b41b4c8b591383ab5425412afaac4325e9cfec"

    _ = court.new_notice(scene.c, scene.di)
    kill()
    start([])
    (kim, body) =
      (court.add_clerk("kim").client, with_field(handover(scene), "fingerprint", fingerprint))
    keyed = kim.with_header("idempotency-key", "k")
    reply = keyed.post("/substitutions", body)
    recorded = decoded<Recorded>(reply)
    expect reply.status() == 201
    expect recorded.cases == shown.cases and recorded.clashes == shown.clashes
    expect caseload(scene.people.lee.id) == [scene.c]

    repeat = keyed.post("/substitutions", body)
    expect repeat.status() == 201 and repeat.body == reply.body
    expect is_stale(kim.post("/substitutions", body))
  })
}

type Meanwhile =
  | notice_issued
  | notice_delivered
  | clash_canceled
  | case_joined
  | other_side_joined
  | exception_left
  | hearing_ended

fn happen(scene: ThreeCases, meanwhile: Meanwhile) {
  (lee, noor, ann) = (scene.people.lee.id, scene.people.noor.id, scene.people.ann)
  reply = match meanwhile {
    :notice_issued => court.post_notice(scene.a, scene.bo)
    :notice_delivered => court.deliver(clerk(), scene.notice, lee)
    :clash_canceled => court.post_cancellation(scene.hearing_c)
    :case_joined => {
      id = court.new_case("27-CV-4")
      substitute(none, lee, [select(id, [new_party(id, ann, "plaintiff")])])
    }
    :other_side_joined => {
      substitute(none, noor, [select(scene.b, [new_party(scene.b, ann, "plaintiff")])])
    }
    :exception_left => substitute(lee, none, [whole(scene.c)])
    :hearing_ended => return wait(25h)
  }

  expect reply.status() is 200 | 201
}

test "a preview is stale once the reply would differ, and confirming it then changes nothing" {
  meanwhile = each(Meanwhile.all)
  with_server(() => {
    scene = new_three_cases()
    body = previewed(handover(scene))
    happen(scene, meanwhile)
    before = saved_rows()
    expect is_stale(record(body)) and saved_rows() == before
  })
}

test "a made-up fingerprint is stale whatever is selected, but a 400 or a 403 comes first" {
  fingerprint = each("x", "", "\0", "x".repeat(1000))
  with_server(() => {
    scene = new_three_cases()
    (lee, noor, before) = (scene.people.lee, scene.people.noor.id, saved_rows())
    for body in [
      handover(scene),
      in_all_cases(lee.id, noor),
      in_all_cases(noor, none, [scene.a]),
      substitution(lee.id, noor, [whole(9999)]),
      substitution(lee.id, noor, [select(scene.a, [scene.cy])]),
    ] {
      expect is_stale(record(with_field(body, "fingerprint", fingerprint)))
    }

    for body in [in_all_cases(none, noor), in_all_cases(lee.id, 9999)] {
      expect record(with_field(body, "fingerprint", fingerprint)).status() == 400
    }

    body = with_field(handover(scene), "fingerprint", fingerprint)
    expect lee.client.post("/substitutions", body).status() == 403
    expect preview(body).body == preview(handover(scene)).body
    expect saved_rows() == before
  })
}

test "a fingerprint is for the same lawyers, however the cases are selected" {
  with_server(() => {
    scene = new_three_cases()
    (lee, mia) = (scene.people.lee.id, scene.people.mia.id)
    _ = substitute(none, mia, [select(scene.b, [scene.cy])])

    // Mia is co-counsel already, so replacing Lee with her has the same reply as his withdrawal.
    (withdrawal, replacement) =
      (in_all_cases(lee, none, [scene.a, scene.c]), substitution(lee, mia, [whole(scene.b)]))
    (shown, other) = (decoded<Preview>(preview(withdrawal)), decoded<Preview>(preview(replacement)))
    expect shown.cases == other.cases and shown.clashes == other.clashes
    expect is_stale(record(with_field(replacement, "fingerprint", shown.fingerprint)))

    named = substitution(lee, none, [select(scene.b, [scene.cy])])
    expect record(with_field(named, "fingerprint", shown.fingerprint)).status() == 201
  })
}

test "a withdrawal from all cases is previewed and confirmed" {
  with_server(() => {
    scene = new_three_cases()
    body = in_all_cases(scene.people.lee.id, none)
    shown = decoded<Preview>(preview(body))
    expect shown.cases.map(report => report.case_id) == [scene.a, scene.b, scene.c]
    clients = shown.cases.flat_map(report => copy report.parties)
    expect clients.map(party => party.id) == [scene.ann, scene.bo, scene.cy, scene.di]
    expect clients.all(party => party.standing == "self_represented")
    expect shown.cases[0].redirected_notices
      == [Redirected { notice_id: scene.notice, recipient_id: scene.people.ann.id }]
    expect shown.clashes == []

    expect record(with_field(body, "fingerprint", shown.fingerprint)).status() == 201
    expect caseload(scene.people.lee.id) == []
    expect record(body).text_at("code") == "not_counsel"
  })
}

type Rival = notice | delivery | second_confirmation | change_elsewhere | closing_a_hearing | move

// The confirmation takes about three seconds, and has its cases locked by the last two delays.
test "a confirmation that races another write does just what was previewed, or nothing" {
  (rival, delay) = (each(Rival.all), 600ms * each(-1..=3))
  with_server(() => {
    scene = new_three_cases()
    (lee, noor) = (scene.people.lee.id, scene.people.noor.id)

    // This has ended by the race, so whichever change to A's roster has its turn first closes it.
    _ = court.new_hearing(scene.a, 9, 10)
    wait(1h)
    (shown, body) = (decoded<Preview>(preview(handover(scene))), previewed(handover(scene)))

    (reply, other, _) = race(
      delay,
      () => record(body),
      () => match rival {
        :notice => court.post_notice(scene.a, scene.bo)
        :delivery => court.deliver(clerk(), scene.notice, lee)
        :second_confirmation => record(body)
        :change_elsewhere => substitute(none, scene.people.mia.id, [select(scene.c, [scene.di])])
        :closing_a_hearing => court.put_recipient(scene.a, scene.ann, lee)
        :move => court.put_time(scene.hearing_c, court.hour(14), court.hour(15))
      },
    )

    is_done = not is_stale(reply)
    if is_done {
      recorded = decoded<Recorded>(reply)
      expect recorded.cases == shown.cases and recorded.clashes == shown.clashes
    }

    match rival {
      :notice => expect other.int_at("recipient_id") == if is_done { noor } else { lee }
      :delivery => expect other.status() == if is_done { 409 } else { 200 }
      :second_confirmation => expect is_stale(other) == is_done
      :change_elsewhere => expect is_done and other.status() == 201
      :closing_a_hearing => expect is_done
      :move => expect other.status() == 200
    }

    is_handed_over = is_done or rival is :second_confirmation
    expect caseload(lee) == if is_handed_over { [scene.c] } else { [scene.a, scene.b, scene.c] }
  })
}
