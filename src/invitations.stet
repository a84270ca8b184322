// Who is invited to a hearing, and to which side's private room. It all follows from the roster.
import json { Json }
import sql { Row }
import ./parties { Party, Side, Standing }
import ./rosters { Roster }

// A person has one invitation to a hearing, however many parties they appear for.
pub data Invitation is Json, Row {
  person_id: Int,
  room: Side,
  as_party: Standing?,     // It's none for someone who only appears as counsel.
  counsel_for: List<Int>,  // The ids of the parties that they represent in this hearing.
}

spec fn appears_for(person: Int, party: Party, called: List<Int>?) -> Bool {
  party.is_active
    and (called is none or (called is some(ids) and ids.has(party.id)))
    and (party.person == person or party.lawyers.has(person))
}

// `called` has the ids of the hearing's parties, or is none if it's for the whole case.
pub fn for_hearing(roster: Roster, called: List<Int>?) -> List<Invitation> {
  // Everyone who appears for one of the hearing's active parties is invited, to that party's room.
  claim every _, party in roster.parties {
    every person: Int {
      if appears_for(person, party, called) {
        any invitation in result {
          invitation.person_id == person and invitation.room == party.side
        }
      }
    }
  }

  // Nobody else is, so a departing lawyer keeps an invitation only through another party.
  claim every invitation in result {
    any _, party in roster.parties { appears_for(invitation.person_id, party, called) }
  }

  // Nobody is put in a room with the other side, or with any of its lawyers.
  claim every invitation in result { roster.sides.get(invitation.person_id) == invitation.room }

  claim every invitation in result {
    every _, party in roster.parties {
      if party.side != invitation.room {
        party.person != invitation.person_id and not party.lawyers.has(invitation.person_id)
      }
    }
  }

  appearing = roster.parties.values().filter(party => appears(party, called))
  prove every _, party in roster.parties {
    if appears(party, called) { appearing.has(party) }
  }

  prove every party in appearing {
    roster.parties.get(party.id) == party and appears(party, called)
  }

  prove every _, party in roster.parties {
    every person: Int {
      if appears_for(person, party, called) { roster.sides.get(person) == party.side }
    }
  }

  invite(roster.sides, appearing)
}

fn invite(sides: Map<Int, Side>, appearing: [Party]) -> List<Invitation> {
  claim every person, side in sides {
    if appearing.any(party => party.person == person or party.lawyers.has(person)) {
      any invitation in result { invitation.person_id == person and invitation.room == side }
    }
  }

  sides.filter_map((person, side) => invitation_for(person, side, appearing))
}

fn appears(party: Party, called: List<Int>?) -> Bool {
  party.is_active and (called?.has(party.id) else true)
}

fn invitation_for(person: Int, side: Side, appearing: [Party]) -> Invitation? {
  claim (result is not none)
    == any party in appearing { party.person == person or party.lawyers.has(person) }
  claim if result is some(invitation) { invitation.person_id == person and invitation.room == side }

  as_party = appearing.first_where(party => party.person == person)?.standing()
  counsel_for =
    appearing.filter_map(party => if party.lawyers.has(person) { party.id } else { none })
  if as_party is none and counsel_for.is_empty() { return none }
  Invitation { person_id: person, room: side, as_party, counsel_for }
}

// What it takes to turn a hearing's stored invitations into the right ones.
pub data Repair is Json {
  hearing_id: Int,
  issued: List<Invitation>,
  updated: List<Invitation>,
  revoked: List<Invitation>,
}

pub fn repair(hearing_id: Int, stored: [Invitation], wanted: [Invitation]) -> Repair {
  had = Map.of(stored, invitation => (invitation.person_id, invitation))
  staying = Set.of(wanted.map(invitation => invitation.person_id))
  Repair {
    hearing_id,
    issued: wanted.filter(invitation => not had.has(invitation.person_id)),
    updated: wanted.filter(
      invitation => had.get(invitation.person_id) is some(was) and was != invitation
    ),
    revoked: stored.filter(invitation => not staying.has(invitation.person_id)),
  }
}

pub fn Repair.is_empty(self) -> Bool {
  @issued.is_empty() and @updated.is_empty() and @revoked.is_empty()
}
