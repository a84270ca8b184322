import ./parties { Handover }

// Ann and Bo, whom Lee represents, sue Cy. Each has the same number as a person and as a party.
const ann = 1
const bo = 2
const cy = 3
const lee = 11
const noor = 12

fn lee_for_plaintiffs() -> Roster {
  var roster = Roster.restore(Map(), Map()) else panic("an empty roster breaks no rule")
  roster.add_party(ann, ann, :plaintiff)
  roster.add_party(bo, bo, :plaintiff)
  roster.add_party(cy, cy, :defendant)
  roster.substitute(Handover { outgoing: none, incoming: lee }, [ann, bo])
  roster
}

fn invited(roster: Roster, called: List<Int>?) -> List<Int> {
  for_hearing(roster, called).map(invitation => invitation.person_id)
}

fn as_counsel(person_id: Int, counsel_for: List<Int>) -> Invitation {
  Invitation { person_id, room: :plaintiff, as_party: none, counsel_for }
}

test "a hearing invites its parties and their lawyers, each once" {
  expect for_hearing(lee_for_plaintiffs(), none) == [
    Invitation { person_id: ann, room: :plaintiff, as_party: :represented, counsel_for: [] },
    Invitation { person_id: bo, room: :plaintiff, as_party: :represented, counsel_for: [] },
    Invitation { person_id: cy, room: :defendant, as_party: :self_represented, counsel_for: [] },
    as_counsel(lee, [ann, bo]),
  ]
}

test "a departing lawyer is only invited where another client is called" {
  var roster = lee_for_plaintiffs()
  roster.substitute(Handover { outgoing: lee, incoming: none }, [ann])
  expect invited(roster, [ann, cy]) == [ann, cy]
  expect invited(roster, [ann, bo]) == [ann, bo, lee]
}

test "a party who also represents another has one invitation for both" {
  var roster = lee_for_plaintiffs()
  roster.substitute(Handover { outgoing: lee, incoming: ann }, [bo])
  expect for_hearing(roster, none)[0]
    == Invitation { person_id: ann, room: :plaintiff, as_party: :represented, counsel_for: [bo] }
}

test "a repair lists only what's different" {
  stored = [as_counsel(lee, [ann, bo])]
  expect repair(7, stored, stored).is_empty()
  expect repair(7, stored, [as_counsel(lee, [bo]), as_counsel(noor, [ann])]) == Repair {
    hearing_id: 7,
    issued: [as_counsel(noor, [ann])],
    updated: [as_counsel(lee, [bo])],
    revoked: [],
  }

  expect repair(7, stored, []) == Repair { hearing_id: 7, issued: [], updated: [], revoked: stored }
}
