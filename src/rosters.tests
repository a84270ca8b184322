// Ann and Bo sue Cy. Each has the same number as a person and as a party.
const ann = 1
const bo = 2
const cy = 3
const lee = 11
const mia = 12

fn joins(lawyer: Int) -> Handover { Handover { outgoing: none, incoming: lawyer } }
fn leaves(lawyer: Int) -> Handover { Handover { outgoing: lawyer, incoming: none } }

fn lee_for_plaintiffs() -> Roster {
  var roster = Roster {}
  roster.add_party(ann, ann, :plaintiff)
  roster.add_party(bo, bo, :plaintiff)
  roster.add_party(cy, cy, :defendant)
  for party in [ann, bo] { roster.hand_over(party, joins(lee)) }
  roster
}

test "a lawyer withdraws from one of two clients" {
  var roster = lee_for_plaintiffs()
  expect roster.clients_of(lee) == [ann, bo]
  roster.hand_over(ann, leaves(lee))
  expect roster.clients_of(lee) == [bo]
}

test "nobody acts for both sides, as a party or as counsel" {
  var roster = lee_for_plaintiffs()
  expect roster.hand_over(cy, joins(each(lee, ann))) fails :opposing_sides
  expect roster.add_party(4, each(lee, ann), :defendant) fails :opposing_sides
}

test "a lawyer who has left one side can come back to it, but can't join the other" {
  var roster = lee_for_plaintiffs()
  for party in [ann, bo] { roster.hand_over(party, leaves(lee)) }
  expect roster.hand_over(cy, joins(lee)) fails :opposing_sides
  roster.hand_over(bo, joins(lee))
  expect roster.clients_of(lee) == [bo]
}

test "a party may represent another on its side, but isn't its own counsel" {
  var roster = lee_for_plaintiffs()
  roster.hand_over(bo, joins(ann))
  expect roster.hand_over(ann, joins(ann)) fails :own_counsel
}

test "a change that doesn't fit the roster is refused" {
  var roster = lee_for_plaintiffs()
  expect roster.hand_over(4, joins(mia)) fails :no_such_party
  expect roster.hand_over(cy, Handover { outgoing: lee, incoming: mia }) fails :not_counsel
  expect roster.hand_over(ann, joins(lee)) fails :already_counsel
  expect roster.add_party(4, ann, :plaintiff) fails :already_a_party
}

test "a case holds 1,000 parties, and a dismissed one can come back when it's full" {
  var roster = Roster {}
  for id in 0..1000 { roster.add_party(id, id, :defendant) }
  expect roster.add_party(1000, 1000, :defendant) fails :too_many_parties

  roster.dismiss(7)
  expect roster.add_party(1000, 1000, :defendant) fails :too_many_parties
  roster.add_party(1000, 7, :defendant)
  expect roster.parties[7].is_active and roster.parties.size == 1000
}

test "stored rows aren't restored if someone is on the wrong side, or is two active parties" {
  sides = Map.of_pairs([(ann, Side.plaintiff)])
  expect Roster.restore(sides, Map.of_pairs([(1, Party(1, ann, :defendant))])) is none

  var twice = Map.of_pairs([(1, Party(1, ann, :plaintiff)), (2, Party(2, ann, :plaintiff))])
  expect Roster.restore(sides, twice) is none
  twice[1].dismiss()
  expect Roster.restore(sides, twice) is not none
}
