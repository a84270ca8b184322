// Everyone who takes part in one case, and the changes that a clerk may make to that.
import ./parties { Handover, Party, Side, is_handed_over }

pub const max_parties = 1000

// Clients are sent these names as codes. The first is for a case that has no roster to ask.
pub type Refusal =
  | no_such_case
  | no_such_party
  | already_a_party
  | too_many_parties
  | opposing_sides
  | not_counsel
  | already_counsel
  | own_counsel
  | party_dismissed
  | no_such_person
  | still_in_case
  | on_the_record

pub type Roster {
  // The side of everyone who has been a party or counsel. Those who have left are here until
  // they're struck, because they may have been in that side's private room.
  pub readonly sides: Map<Int, Side> = Map(),
  pub readonly parties: Map<Int, Party> = Map(),
}
  claim every id, party in @parties { party.id == id and is_on_its_side(party, @sides) }

  // Nobody is two active parties at once.
  claim every _, a in @parties {
    every _, b in @parties {
      if a.is_active and b.is_active and a.person == b.person { a.id == b.id }
    }
  }

  // Hearings and notices name a party by its id, so nobody who has a party is given another.
  claim every method {
    every id, party in @parties {
      (old @parties).has(id) or not has_party(old self, party.person)
    }
  }

  // Nobody changes sides without being struck first.
  claim every method except [strike] {
    every person, side in old @sides { @sides.get(person) == side }
  }

fn is_on_its_side(party: Party, sides: Map<Int, Side>) -> Bool {
  sides.get(party.person) == party.side
    and party.lawyers.all(lawyer => sides.get(lawyer) == party.side)
}

spec fn has_party(roster: Roster, person: Int) -> Bool {
  any _, party in roster.parties { party.person == person }
}

// Returns none if what was stored breaks the roster's rules.
pub fn Roster.restore(sides: Map<Int, Side>, parties: Map<Int, Party>) -> Roster? {
  if not parties.all((id, party) => party.id == id and is_on_its_side(party, sides)) { return none }

  active =
    parties.filter_map((id, party) => if party.is_active { (party.person, id) } else { none })
  party_of = Map.of_pairs(active)
  if parties.any((id, party) => party.is_active and party_of.get(party.person) != id) {
    return none
  }

  Roster { sides, parties }
}

fn Roster.opposes(self, person: Int, side: Side) -> Bool {
  @sides.get(person) is some(known) and known != side
}

spec fn is_active_party(roster: Roster, person: Int) -> Bool {
  any _, party in roster.parties { party.is_active and party.person == person }
}

spec fn is_latest_party(roster: Roster, person: Int, id: Int) -> Bool {
  roster.parties.get(id)?.person == person and every other, party in roster.parties {
    if party.person == person { other <= id }
  }
}

// `id` is only used for someone who has no party yet.
pub fn Roster.add_party(edit self, id: Int, person: Int, side: Side) {
  require not @parties.has(id)

  // Someone who was dismissed can always come back to their side, even in a full case.
  claim succeeds
    == ((not (old @sides).has(person) or (old @sides).get(person) == side)
      and not is_active_party(old self, person)
      and (has_party(old self, person) or old @parties.size < max_parties))

  // They come back as their latest party, representing themselves. No other party changes.
  claim every at: Int {
    is_theirs = if has_party(old self, person) {
      is_latest_party(old self, person, at)
    } else {
      at == id
    }

    if succeeds and is_theirs {
      @parties.get(at) is some(party)
        and party.person == person
        and party.side == side
        and party.is_active
        and party.lawyers.is_empty()
    } else {
      @parties.get(at) == (old @parties).get(at)
    }
  }

  if @opposes(person, side) { fail Refusal.opposing_sides }
  if @parties.any((_, party) => party.is_active and party.person == person) {
    fail Refusal.already_a_party
  }

  // Older builds made a new party each time, so there may be several.
  latest = @parties.filter_map((at, party) => if party.person == person { at } else { none }).max()
  if latest is none and @parties.size >= max_parties { fail Refusal.too_many_parties }

  party = Party(latest else id, person, side)
  @sides[person] = side
  @parties[party.id] = party
}

pub fn Roster.active_party(self, id: Int) -> read Party {
  party = @parties.get(id) else fail Refusal.no_such_party
  if not party.is_active { fail Refusal.party_dismissed }
  party
}

// Returns the ids of the parties that this lawyer represents.
pub fn Roster.clients_of(self, lawyer: Int) -> List<Int> {
  claim every id, party in @parties { result.has(id) == party.lawyers.has(lawyer) }
  claim every id in result { @parties.has(id) }
  claim result.all_distinct(id => id)

  @parties.filter_map((id, party) => if party.lawyers.has(lawyer) { id } else { none })
}

fn Roster.refusal(self, party: Party, handover: Handover) -> Refusal? {
  if handover.outgoing is some(outgoing) and not party.lawyers.has(outgoing) { return :not_counsel }

  incoming = try handover.incoming
  if @opposes(incoming, party.side) { return :opposing_sides }
  if incoming == party.person { return :own_counsel }
  if handover.outgoing is none and party.lawyers.has(incoming) { return :already_counsel }
  none
}

// Whether the court's rules allow this party to be handed over.
spec fn is_allowed(party: Party, handover: Handover, sides: Map<Int, Side>) -> Bool {
  if not party.is_active { return false }
  if handover.outgoing is some(lawyer) and not party.lawyers.has(lawyer) { return false }
  incoming = handover.incoming else return true
  incoming != party.person
    and (not sides.has(incoming) or sides.get(incoming) == party.side)
    and (handover.outgoing is not none or not party.lawyers.has(incoming))
}

pub fn Roster.hand_over(edit self, party_id: Int, handover: Handover) {
  // A lawyer who leaves one party still represents the others.
  claim every other: Int {
    if other != party_id { @parties.get(other) == (old @parties).get(other) }
  }

  claim if fails { identical(self, old self) }
  claim if succeeds {
    (old @parties).get(party_id) is some(was)
      and @parties.get(party_id) is some(now)
      and is_handed_over(was, now, handover)
  }

  claim succeeds
    == ((old @parties).get(party_id) is some(was) and is_allowed(was, handover, old @sides))

  // A party's lawyer can always withdraw, or be replaced by one who is new to the case.
  claim if (old @parties).get(party_id) is some(was) and handover.outgoing is some(outgoing) {
    if was.lawyers.has(outgoing) and (old @sides).all((person, _) => handover.incoming != person) {
      succeeds
    }
  }

  party = @active_party(party_id)
  if @refusal(party, handover) is some(refusal) { fail refusal }

  if handover.incoming is some(lawyer) { @sides[lawyer] = party.side }
  @parties[party_id].hand_over(handover)
}

spec fn is_selected(party: Party, handover: Handover, selected: List<Int>?) -> Bool {
  if selected is some(ids) { return ids.has(party.id) }
  handover.outgoing is some(lawyer) and party.lawyers.has(lawyer)
}

// Whether the selection names at least one party, and none that the roster lacks.
spec fn is_found(roster: Roster, handover: Handover, selected: List<Int>?) -> Bool {
  if selected is some(ids) {
    return every id in ids { roster.parties.has(id) }
  }

  any _, party in roster.parties { is_selected(party, handover, selected) }
}

spec fn is_one_sided(roster: Roster, handover: Handover, selected: List<Int>?) -> Bool {
  every _, a in roster.parties {
    every _, b in roster.parties {
      if is_selected(a, handover, selected) and is_selected(b, handover, selected) {
        a.side == b.side
      }
    }
  }
}

// Whether the court's rules allow the whole substitution.
spec fn is_valid(roster: Roster, handover: Handover, selected: List<Int>?) -> Bool {
  is_found(roster, handover, selected)
    and (handover.incoming is none or is_one_sided(roster, handover, selected))
    and every _, party in roster.parties {
      if is_selected(party, handover, selected) { is_allowed(party, handover, roster.sides) }
    }
}

// Whether a lawyer is leaving some or all of their own clients, to nobody or to someone who is new
// to the case.
spec fn is_plain_departure(roster: Roster, handover: Handover, selected: List<Int>?) -> Bool {
  outgoing = handover.outgoing else return false
  if handover.incoming is some(lawyer) and roster.sides.has(lawyer) { return false }
  is_found(roster, handover, selected) and every _, party in roster.parties {
    if is_selected(party, handover, selected) { party.lawyers.has(outgoing) }
  }
}

// Hands over each selected party, or with no selection, each of the outgoing lawyer's clients. If
// it fails, it may have handed some of them over, so the roster mustn't be saved.
pub fn Roster.substitute(edit self, handover: Handover, selected: parties.Ids?) {
  require selected is not none or handover.outgoing is not none
  claim never panics

  // No other party is touched.
  claim every id, party in old @parties {
    if not is_selected(party, handover, selected) { @parties.get(id) == party }
  }

  claim every id, _ in @parties { (old @parties).has(id) }

  // Each selected party has its new lawyers, and the right one of them receives its notices.
  claim every id, party in old @parties {
    if succeeds and is_selected(party, handover, selected) {
      @parties.get(id) is some(now) and is_handed_over(party, now, handover)
    }
  }

  // A lawyer who leaves all of their clients is left with none.
  claim if succeeds and selected is none and handover.outgoing != handover.incoming {
    every _, party in @parties {
      every lawyer in party.lawyers { handover.outgoing != lawyer }
    }
  }

  // It's refused just where the rules say so, and they never trap a lawyer in a case.
  claim succeeds == is_valid(old self, handover, selected)
  claim if is_plain_departure(old self, handover, selected) { succeeds }

  prove if is_plain_departure(self, handover, selected) { is_valid(self, handover, selected) }
  party_ids: List<Int> =
    selected else @clients_of(handover.outgoing else panic("no party was selected"))
  if party_ids.is_empty() { fail Refusal.not_counsel }
  for at, party_id in party_ids {
    invariant every id, party in old @parties {
      if party_ids[..at].has(id) {
        @parties.get(id) is some(now)
          and is_handed_over(party, now, handover)
          and is_allowed(party, handover, old @sides)
      } else {
        @parties.get(id) == party
      }
    }

    invariant every id in party_ids[..at] { (old @parties).has(id) }
    invariant every id, party in old @parties {
      if party_ids[..at].has(id) and handover.incoming is some(lawyer) {
        @sides.get(lawyer) == party.side
      }
    }

    invariant if at == 0 { identical(@sides, old @sides) }

    prove @parties.get(party_id) == (old @parties).get(party_id)
    prove if (old @parties).get(party_id) is some(party) { is_selected(party, handover, selected) }
    prove if at > 0 and handover.incoming is some(lawyer) {
      (old @parties).get(party_ids[0]) is some(first)
        and is_selected(first, handover, selected)
        and @sides.get(lawyer) == first.side
    }

    @hand_over(party_id, handover)
  }
}

// Chooses which of a party's lawyers receives its notices.
pub fn Roster.designate(edit self, party_id: Int, lawyer: Int) {
  if not @active_party(party_id).lawyers.has(lawyer) { fail Refusal.not_counsel }
  @parties[party_id].designate(lawyer)
}

pub fn Roster.dismiss(edit self, party_id: Int) {
  _ = @active_party(party_id)
  @parties[party_id].dismiss()
}

spec fn is_counsel(roster: Roster, person: Int) -> Bool {
  any _, party in roster.parties { party.is_active and party.lawyers.has(person) }
}

// Removes someone who was entered by mistake, along with their dismissed parties. A roster doesn't
// know of seats or notices, so the caller says whether those put the person on the record.
pub fn Roster.strike(edit self, person: Int, is_on_the_record: Bool) {
  claim succeeds
    == ((old @sides).has(person)
      and not is_active_party(old self, person)
      and not is_counsel(old self, person)
      and not is_on_the_record)

  claim if fails { identical(self, old self) }
  claim if succeeds { not @sides.has(person) and not has_party(self, person) }

  // Nobody else's place in the case changes, and nor does any active party.
  claim every other: Int {
    if other != person { @sides.get(other) == (old @sides).get(other) }
  }

  claim every id, party in old @parties {
    if party.is_active or party.person != person { @parties.get(id) == party }
  }

  claim every id, _ in @parties { (old @parties).has(id) }

  if not @sides.has(person) { fail Refusal.no_such_person }
  if @parties.any(
    (_, party) => party.is_active and (party.person == person or party.lawyers.has(person))
  ) {
    fail Refusal.still_in_case
  }

  if is_on_the_record { fail Refusal.on_the_record }
  @parties.retain((_, party) => party.person != person)
  @sides.retain((member, _) => member != person)
}
