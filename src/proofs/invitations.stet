// Carries what `invite` knows of a list of parties over to the roster that they came from.
part of invitations

// Whether the invitation has the right clients and standing, for a hearing of these active parties.
spec fn describes(invitation: Invitation, appearing: [Party]) -> Bool {
  person = invitation.person_id
  (if appearing.all_distinct(party => party.id) { invitation.counsel_for.all_distinct(id => id) })
    and (every id in invitation.counsel_for {
      any party in appearing { party.id == id and party.lawyers.has(person) }
    })
    and (every party in appearing {
      if party.lawyers.has(person) { invitation.counsel_for.has(party.id) }
    })
    and if invitation.as_party is some(standing) {
      any party in appearing {
        party.person == person
          and standing == if party.lawyers.is_empty() { :self_represented } else { :represented }
      }
    } else {
      every party in appearing { party.person != person }
    }
}

proof fn describes_roster(
  invitation: Invitation,
  appearing: [Party],
  roster: Roster,
  called: List<Int>?,
) {
  require describes(invitation, appearing), appearing.all_distinct(party => party.id)
  require every party in appearing {
    roster.parties.get(party.id) == party and is_called(party, called)
  }

  require every _, party in roster.parties {
    if is_called(party, called) { appearing.has(party) }
  }

  claim lists_clients(invitation, roster, called)
  claim gives_standing(invitation, roster, called)
}
