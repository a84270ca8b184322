// Who is invited to a hearing, and to which side's private room. It all follows from the roster.
part proofs/invitations

import json { Json }
import sql { Row }
import ./parties { Party, Side, Standing }
import ./rosters { Roster }

// A person has one invitation to a hearing, however many parties they appear for.
pub data Invitation is Json, Row {
  person_id: Int,
  room: Side,
  as_party: Standing?,     // It's none for someone who only appears as counsel.
  counsel_for: List<Int>,  // The ids of the parties that they represent in this hearing.
}

spec fn has_one_each(invitations: [Invitation]) -> Bool {
  invitations.all_distinct(invitation => invitation.person_id)
}

spec fn is_called(party: Party, called: List<Int>?) -> Bool {
  party.is_active and (called is none or (called is some(ids) and ids.has(party.id)))
}

spec fn appears_for(person: Int, party: Party, called: List<Int>?) -> Bool {
  is_called(party, called) and (party.person == person or party.lawyers.has(person))
}

// `counsel_for` has that person's clients in this hearing, each once, and no others.
spec fn lists_clients(invitation: Invitation, roster: Roster, called: List<Int>?) -> Bool {
  invitation.counsel_for.all_distinct(id => id) and every id: Int {
    invitation.counsel_for.has(id)
      == (roster.parties.get(id) is some(party)
        and is_called(party, called)
        and party.lawyers.has(invitation.person_id))
  }
}

// `as_party` is set just for the hearing's own parties, and says whether they have a lawyer.
spec fn gives_standing(invitation: Invitation, roster: Roster, called: List<Int>?) -> Bool {
  (invitation.as_party is none or any _, party in roster.parties {
    is_called(party, called) and party.person == invitation.person_id
  })
    and every _, party in roster.parties {
      if is_called(party, called) and party.person == invitation.person_id {
        invitation.as_party
          == if party.lawyers.is_empty() { :self_represented } else { :represented }
      }
    }
}

// `called` has the ids of the hearing's parties, or is none if it's for the whole case.
pub fn for_hearing(roster: Roster, called: List<Int>?) -> List<Invitation> {
  // Everyone who appears for one of the hearing's active parties is invited, to that party's room.
  claim every _, party in roster.parties {
    every person: Int {
      if appears_for(person, party, called) {
        any invitation in result {
          invitation.person_id == person and invitation.room == party.side
        }
      }
    }
  }

  // Nobody else is, so a departing lawyer keeps an invitation only through another party.
  claim every invitation in result {
    any _, party in roster.parties { appears_for(invitation.person_id, party, called) }
  }

  // Nobody is put in a room with the other side, or with any of its lawyers.
  claim every invitation in result { roster.sides.get(invitation.person_id) == invitation.room }

  claim every invitation in result {
    every _, party in roster.parties {
      if party.side != invitation.room {
        party.person != invitation.person_id and not party.lawyers.has(invitation.person_id)
      }
    }
  }

  // Nobody is invited twice.
  claim has_one_each(result)

  // Each invitation says in what capacity that person appears.
  claim every invitation in result { lists_clients(invitation, roster, called) }
  claim every invitation in result { gives_standing(invitation, roster, called) }

  appearing = roster.parties.values().filter(party => appears(party, called))
  prove every _, party in roster.parties {
    if appears(party, called) { appearing.has(party) }
  }

  prove every party in appearing {
    roster.parties.get(party.id) == party and appears(party, called)
  }

  prove every _, party in roster.parties {
    every person: Int {
      if appears_for(person, party, called) { roster.sides.get(person) == party.side }
    }
  }

  prove appearing.all_distinct(party => party.id)
  invited = invite(roster.sides, appearing)
  prove every invitation in invited {
    lists_clients(invitation, roster, called) and gives_standing(invitation, roster, called)
  } by {
    describes_roster(invitation, appearing, roster, called)
  }

  invited
}

fn invite(sides: Map<Int, Side>, appearing: [Party]) -> List<Invitation> {
  claim every person, side in sides {
    if appearing.any(party => party.person == person or party.lawyers.has(person)) {
      any invitation in result { invitation.person_id == person and invitation.room == side }
    }
  }

  claim if appearing.all(party => party.is_active) {
    every invitation in result { describes(invitation, appearing) }
  }

  sides.filter_map((person, side) => invitation_for(person, side, appearing))
}

fn appears(party: Party, called: List<Int>?) -> Bool {
  party.is_active and (called?.has(party.id) else true)
}

fn invitation_for(person: Int, side: Side, appearing: [Party]) -> Invitation? {
  claim (result is not none)
    == any party in appearing { party.person == person or party.lawyers.has(person) }
  claim if result is some(invitation) { invitation.person_id == person and invitation.room == side }
  claim if result is some(invitation) and appearing.all(party => party.is_active) {
    describes(invitation, appearing)
  }

  as_party = appearing.first_where(party => party.person == person)?.standing()
  counsel_for =
    appearing.filter_map(party => if party.lawyers.has(person) { party.id } else { none })
  if as_party is none and counsel_for.is_empty() { return none }
  Invitation { person_id: person, room: side, as_party, counsel_for }
}

// What it takes to turn a hearing's stored invitations into the right ones.
pub data Repair is Json {
  hearing_id: Int,
  issued: List<Invitation>,
  updated: List<Invitation>,
  revoked: List<Invitation>,
}

spec fn invites(invitations: [Invitation], person: Int) -> Bool {
  any invitation in invitations { invitation.person_id == person }
}

pub fn repair(hearing_id: Int, stored: [Invitation], wanted: [Invitation]) -> Repair {
  claim result.hearing_id == hearing_id

  // Deleting `stale_ids` and then adding `fresh` leaves exactly the invitations that are wanted.
  claim if has_one_each(stored) and has_one_each(wanted) {
    every invitation: Invitation {
      wanted.has(invitation)
        == (result.fresh().has(invitation)
          or (stored.has(invitation) and not result.stale_ids().has(invitation.person_id)))
    }
  }

  // Nobody is given a second one.
  claim every new in result.fresh() {
    if invites(stored, new.person_id) { result.stale_ids().has(new.person_id) }
  }

  // Each change is reported under the right heading, and nothing else is.
  claim every invitation: Invitation {
    result.issued.has(invitation)
      == (wanted.has(invitation) and not invites(stored, invitation.person_id))
  }

  claim every invitation: Invitation {
    result.revoked.has(invitation)
      == (stored.has(invitation) and not invites(wanted, invitation.person_id))
  }

  claim if has_one_each(stored) {
    every invitation: Invitation {
      result.updated.has(invitation)
        == (wanted.has(invitation)
          and invites(stored, invitation.person_id)
          and not stored.has(invitation))
    }
  }

  had = Map.of(stored, invitation => (invitation.person_id, invitation))
  staying = Set.of(wanted.map(invitation => invitation.person_id))
  needed = Repair {
    hearing_id,
    issued: wanted.filter(invitation => not had.has(invitation.person_id)),
    updated: wanted.filter(
      invitation => had.get(invitation.person_id) is some(was) and was != invitation
    ),
    revoked: stored.filter(invitation => not staying.has(invitation.person_id)),
  }

  prove if has_one_each(stored) {
    every was in stored { had.get(was.person_id) == was }
  }

  prove every gone in needed.revoked { needed.stale_ids().has(gone.person_id) }
  prove every new in needed.updated { needed.stale_ids().has(new.person_id) }
  prove if has_one_each(stored) {
    every was in stored {
      every new in wanted {
        if new.person_id == was.person_id and new != was { needed.updated.has(new) }
      }
    }
  }

  prove if has_one_each(stored) {
    every was in stored { wanted.has(was) or needed.stale_ids().has(was.person_id) }
  }

  needed
}

// The people whose stored invitations have to be deleted.
pub fn Repair.stale_ids(self) -> List<Int> {
  (@revoked + @updated).map(invitation => invitation.person_id)
}

// The invitations that have to be added after that.
pub fn Repair.fresh(self) -> List<Invitation> { @issued + @updated }

pub fn Repair.is_empty(self) -> Bool {
  @issued.is_empty() and @updated.is_empty() and @revoked.is_empty()
}
