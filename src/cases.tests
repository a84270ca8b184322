import keys
import tasks
import server/scenarios
import ./court {
  Cast, add_lawyer, add_litigant, cast, clerk, new_case, new_party, post_case, post_dismissal,
  put_recipient, search, substitute, with_server,
}
import ./scenes { new_lawsuit, new_three_cases }

with scenarios
with Keys, keys.KeyChecks = court.test_keys()

test "only a clerk opens a case, and its number is its own" {
  with_server(() => {
    body = `{"number":"27-CV-1","title":"Ann v. Cy"}`
    expect add_lawyer("lee").client.post("/cases", body).status() == 403
    expect clerk().post("/cases", body).status() == 201
    expect clerk().post("/cases", body).text_at("code") == "number_taken"
    expect clerk().post("/cases", `{"number":"27-CV-2","title":" "}`).status() == 400
  })
}

test "a case number is the same in capitals or small letters, and is shown as it was typed" {
  with_server(() => {
    expect post_case("27-CV-1").status() == 201
    refused = post_case("27-cv-1")
    expect refused.status() == 409 and refused.text_at("code") == "number_taken"
    id = post_case("27-cv-2").int_at("id")
    expect clerk().get("/cases/{id}").text_at("number") == "27-cv-2"

    // Only A to Z count.
    for number in ["27-Ñ-1", "27-ñ-1", "27-k-1", "27-\u{212a}-1"] {
      expect post_case(number).status() == 201
    }
  })
}

test "a case is found by its whole number, among those that the caller may see" {
  with_server(() => {
    scene = new_three_cases()
    noor = scene.people.noor.client
    expect search(clerk(), "27-cv-2") == [scene.b]
    expect search(noor, "27-cv-2") == [] and search(noor, "27-Cv-3") == [scene.c]
    for number in ["", "27-cv", "27-cv-_", "%", "27-cv-2 "] { expect search(clerk(), number) == [] }

    // Only A to Z count.
    numbers = ["27-Ñ-1", "27-ñ-1", "27-k-1", "27-\u{212a}-1"]
    ids = numbers.map(number => new_case(number))
    expect numbers.flat_map(number => search(clerk(), number)) == ids

    // No case can have a NUL in its number.
    expect clerk().get("/cases?number=%00").status() == 400
  })
}

test "of clerks who race to open a case, however they type its number, one does" {
  with_server(() => {
    numbers = ["27-CV-1", "27-cv-1", "27-Cv-1", "27-cV-1"]
    replies = tasks.map_index(4, at => post_case(numbers[at]))
    expect replies.map(reply => reply.status()).sorted() == [201, 409, 409, 409]
    expect replies.all(reply => reply.status() == 201 or reply.text_at("code") == "number_taken")
  })
}

test "a case number can't be blank, or be used again with something invisible beside it" {
  with_server(() => {
    _ = new_case("27-CV-1")

    // A space, a no-break space, an em space, a zero-width space, a direction mark and a soft
    // hyphen.
    for unseen in [" ", "\u{a0}", "\u{2003}", "\u{200b}", "\u{200e}", "\u{ad}"] {
      for number in [copy unseen, "{unseen}27-CV-1", "27-CV-1{unseen}"] {
        expect post_case(number).text_at("field") == "number"
      }
    }

    _ = new_case("27 CV 1 (Ñ)")
  })
}

test "a case number can't be used again with a control character, or as it's pasted from a document" {
  with_server(() => {
    _ = new_case("27-CV-101")
    for number in [
      "27-CV-101\u{1}",
      "27-CV-101\u{7f}",
      "27-CV-101\u{9f}",
      "27-CV-101\u{2800}",
      "27-CV-101\u{3164}",
      "27-CV-\t101",
      "27-CV-\n101",
      "27-CV-\u{2028}101",
      "27\u{2011}CV\u{2011}101",
      "27\u{2013}CV\u{2013}101",
      "27\u{a0}CV\u{a0}101",
      "27-E\u{301}-1",
    ] {
      refused = post_case(number)
      expect refused.status() == 400 and refused.text_at("field") == "number"
    }

    for number in ["27 CV 101", "27-\u{c9}-1", "2:27-cv-00101 (A/B)"] {
      expect post_case(number).status() == 201
    }

    expect post_case("27-cv-101").text_at("code") == "number_taken"
  })
}

test "a case number takes any script's letters and digits, but no vowel sign or superscript" {
  with_server(() => {
    for number in ["27-\u{915}-1", "\u{662}\u{667}-CV-1"] {
      expect post_case(number).status() == 201
    }

    for number in ["27-\u{915}\u{93f}-1", "27-CV-\u{b2}"] {
      refused = post_case(number)
      expect refused.status() == 400 and refused.text_at("field") == "number"
    }
  })
}

// This goes by each character's category, and so shares no test of a character with the type.
test "every character is allowed in a case number just if it's visible ASCII, a letter or a digit" {
  for code in 0..=0x10ffff {
    char = Char.of(u32(code)) else continue
    label = unicode.category(char).label
    is_allowed = 0x20 <= code <= 0x7e
      or ((label.starts_with("L") or label == "Nd") and not unicode.is_default_ignorable(char))

    expect (CaseNumber.of("27{char}1") is not none) == is_allowed
    for at_an_end in ["{char}", "{char}1", "27{char}"] {
      expect (CaseNumber.of(at_an_end) is not none) == (is_allowed and char != ' ')
    }
  }
}

test "a new party represents itself and receives its own notices" {
  with_server(() => {
    (ann, case_id) = (add_litigant("ann"), new_case("27-CV-1"))
    _ = new_party(case_id, ann, "plaintiff")
    shown = ann.client.get("/cases/{case_id}")
    expect shown.text_at("parties.0.standing") == "self_represented"
    expect shown.int_at("parties.0.recipient_id") == ann.id
    expect shown.json_at("people") == `[{"id":2,"name":"ann"}]`
  })
}

test "a case is hidden from those who have no part in it" {
  with_server(() => {
    (ann, bo, case_id) = (add_litigant("ann"), add_litigant("bo"), new_case("27-CV-1"))
    _ = new_party(case_id, ann, "plaintiff")
    expect ann.client.get("/cases").int_at("items.size") == 1
    expect bo.client.get("/cases").int_at("items.size") == 0
    expect bo.client.get("/cases/{case_id}").status() == 404
  })
}

test "a party is a litigant or a lawyer, and is added once, to one side" {
  with_server(() => {
    (ann, case_id) = (add_litigant("ann"), new_case("27-CV-1"))
    _ = new_party(case_id, ann, "plaintiff")
    expect court.post_party(case_id, ann.id, "plaintiff").text_at("code") == "already_a_party"
    expect court.post_party(case_id, ann.id, "defendant").text_at("code") == "opposing_sides"
    expect court.post_party(case_id, 1, "defendant").status() == 400  // the clerk
    expect court.post_party(case_id, 99, "defendant").status() == 400
    expect court.post_party(99, ann.id, "defendant").status() == 404
  })
}

test "a clerk chooses which co-counsel receives notices, and those that are waiting follow" {
  with_server(() => {
    people = cast()
    (noor, suit) = (people.noor.id, new_lawsuit(people, "1"))
    _ = court.new_notice(suit.id, suit.ann)
    expect put_recipient(suit.id, suit.ann, noor).text_at("code") == "not_counsel"

    expect substitute(none, noor, [suit.only(suit.ann)]).json_at("cases.0.redirected_notices")
      == "[]"
    expect put_recipient(suit.id, suit.ann, noor).int_at("redirected_notices.0.recipient_id")
      == noor
    expect put_recipient(suit.id, suit.ann, noor).json_at("parties") == "[]"
  })
}

test "a dismissed party leaves its hearings, loses its lawyers and gets its own notices" {
  with_server(() => {
    people = cast()
    suit = new_lawsuit(people, "1")
    (hearing, _) = (court.new_hearing(suit.id, 10, 11), court.new_notice(suit.id, suit.cy))
    reply = post_dismissal(suit.id, suit.cy)
    expect reply.text_at("parties.0.standing") == "dismissed"
    expect reply.int_at("redirected_notices.0.recipient_id") == people.cy.id
    expect court.rooms(hearing) == ([people.ann.id, people.bo.id, people.lee.id], [])
    expect people.mia.client.get("/cases/{suit.id}").status() == 404

    for refused in [
      post_dismissal(suit.id, suit.cy),
      substitute(none, people.noor.id, [suit.only(suit.cy)]),
      court.post_hearing(suit.id, 11, 12, [suit.cy]),
    ] {
      expect refused.text_at("code") == "party_dismissed"
    }

    // They may be joined again, but only on the same side.
    expect court.post_party(suit.id, people.cy.id, "plaintiff").text_at("code") == "opposing_sides"
    _ = new_party(suit.id, people.cy, "defendant")
    expect court.rooms(hearing).1 == [people.cy.id]
  })
}

test "a dismissed party who is added again is back in its hearings, and its notices follow it" {
  with_server(() => {
    Cast { ann, lee, noor, .. } = cast()
    case_id = new_case("27-CV-1")
    party_id = new_party(case_id, ann, "plaintiff")
    selected = [court.select(case_id, [party_id])]
    _ = substitute(none, lee.id, selected)
    hearing = court.new_hearing(case_id, 10, 11, [party_id])
    notice = court.new_notice(case_id, party_id)
    _ = post_dismissal(case_id, party_id)

    back = court.post_party(case_id, ann.id, "plaintiff")
    expect back.status() == 201 and back.int_at("id") == party_id
    expect back.text_at("standing") == "self_represented" and back.json_at("lawyer_ids") == "[]"
    expect back.int_at("recipient_id") == ann.id
    expect clerk().get("/cases/{case_id}").int_at("parties.size") == 1
    expect court.rooms(hearing) == ([ann.id], [])

    joined = substitute(none, noor.id, selected)
    expect joined.int_at("cases.0.invitations.0.issued.0.person_id") == noor.id
    expect joined.int_at("cases.0.invitations.0.updated.0.person_id") == ann.id
    expect joined.text_at("cases.0.invitations.0.updated.0.as_party") == "represented"
    expect joined.json_at("cases.0.redirected_notices")
      == "[\{\"notice_id\":{notice},\"recipient_id\":{noor.id}}]"
  })
}
