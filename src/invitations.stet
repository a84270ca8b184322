// Who is invited to a hearing, and to which side's private room. It all follows from the roster.
import json { Json }
import sql { Row }
import ./parties { Party, Side, Standing }
import ./rosters { Roster }

// A person has one invitation to a hearing, however many parties they appear for.
pub data Invitation is Json, Row {
  person_id: Int,
  room: Side,
  as_party: Standing?,     // It's none for someone who only appears as counsel.
  counsel_for: List<Int>,  // The ids of the parties that they represent in this hearing.
}

// `called` has the ids of the hearing's parties, or is none if it's for the whole case.
pub fn for_hearing(roster: Roster, called: List<Int>?) -> List<Invitation> {
  appearing = roster.parties.values().filter(party => appears(party, called))
  roster.sides.filter_map((person, side) => invitation_for(person, side, appearing))
}

fn appears(party: Party, called: List<Int>?) -> Bool {
  party.is_active and (called?.has(party.id) else true)
}

fn invitation_for(person: Int, side: Side, appearing: [Party]) -> Invitation? {
  as_party = appearing.first_where(party => party.person == person)?.standing()
  counsel_for =
    appearing.filter_map(party => if party.lawyers.has(person) { party.id } else { none })
  if as_party is none and counsel_for.is_empty() { return none }
  Invitation { person_id: person, room: side, as_party, counsel_for }
}

// What it takes to turn a hearing's stored invitations into the right ones.
pub data Repair is Json {
  hearing_id: Int,
  issued: List<Invitation>,
  updated: List<Invitation>,
  revoked: List<Invitation>,
}

pub fn repair(hearing_id: Int, stored: [Invitation], wanted: [Invitation]) -> Repair {
  had = Map.of(stored, invitation => (invitation.person_id, invitation))
  staying = Set.of(wanted.map(invitation => invitation.person_id))
  Repair {
    hearing_id,
    issued: wanted.filter(invitation => not had.has(invitation.person_id)),
    updated: wanted.filter(
      invitation => had.get(invitation.person_id) is some(was) and was != invitation
    ),
    revoked: stored.filter(invitation => not staying.has(invitation.person_id)),
  }
}

pub fn Repair.is_empty(self) -> Bool {
  @issued.is_empty() and @updated.is_empty() and @revoked.is_empty()
}
