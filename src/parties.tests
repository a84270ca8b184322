const ann = 1
const lee = 11
const mia = 12
const noor = 13

fn represented_by(lawyers: [Int]) -> Party {
  var party = Party(100, ann, :plaintiff)
  for lawyer in lawyers {
    party.hand_over(Handover { outgoing: none, incoming: lawyer })
  }

  party
}

fn after(lawyers: [Int], outgoing: Int?, incoming: Int?) -> (List<Int>, Int) {
  var party = represented_by(lawyers)
  party.hand_over(Handover { outgoing, incoming })
  (party.lawyers, party.recipient)
}

test "a party's first lawyer receives its notices, and co-counsel doesn't take them" {
  expect represented_by([]).recipient == ann
  expect represented_by([lee]).recipient == lee
  expect represented_by([lee, mia]).recipient == lee
}

test "an incoming lawyer receives the notices only if the outgoing one did" {
  expect after([lee, mia], lee, noor) == ([mia, noor], noor)
  expect after([lee, mia], mia, noor) == ([lee, noor], lee)
}

test "an incoming lawyer who is co-counsel already is listed once" {
  expect after([lee, mia, noor], lee, noor) == ([mia, noor], noor)
}

test "after a withdrawal, notices go to the longest serving lawyer who is left" {
  expect after([lee, noor, mia], lee, none) == ([noor, mia], noor)
}

test "a party that's left without counsel represents itself" {
  var party = represented_by([lee])
  expect party.standing() == :represented
  party.hand_over(Handover { outgoing: lee, incoming: none })
  expect party.standing() == :self_represented and party.recipient == ann
}
