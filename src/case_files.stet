// Loads a case's roster, and saves it. Every change to a roster goes through `change`, which keeps
// the case's notices and invitations in step with it.
import error
import json { Json }
import sql { Row }
import server/db { Tx }
import server/http { Staff }
import ./access
import ./invitations { Invitation, Repair }
import ./notices { Redirected }
import ./parties { Party, PartyView, Side }
import ./rosters { Refusal, Roster }

data MemberRow is Row { case_id: Int, account_id: Int, side: Side }
data PartyRow is Row { case_id: Int, party: Party }
data InvitationRow is Row { case_id: Int, hearing_id: Int, invitation: Invitation }
data OpenHearing is Row { id: Int, party_ids: List<Int>?, has_ended: Bool }

pub fn check_exists(edit tx: Tx, clerk: Staff<Text>, case_id: Int) {
  _ = tx.one<Int>("select id from {access.cases(clerk)} where id = {case_id}")
    else fail error.not_found("there's no case {case_id}")
}

pub fn load(edit tx: Tx, clerk: Staff<Text>, case_id: Int) -> Roster {
  check_exists(edit tx, clerk, case_id)
  members = tx.all<MemberRow>(
    "select * from {access.members(clerk)} where case_id = {case_id} order by account_id"
  )
  stored =
    tx.all<Party>("select * from {access.parties(clerk)} where case_id = {case_id} order by id")

  sides = Map.of(members, member => (member.account_id, member.side))
  Roster.restore(sides, Map.of(stored, party => (party.id, party)))
    else fail error.other("case {case_id} has someone on the wrong side, or as two parties")
}

// What a change did to one case. It only lists what's different.
pub data Report is Json {
  case_id: Int,
  parties: List<PartyView>,
  redirected_notices: List<Redirected>,
  invitations: List<Repair>,
}

// Applies `apply` to the case's roster, saves the difference, and repairs what depends on it.
pub fn change(
  edit tx: Tx,
  clerk: Staff<Text>,
  case_id: Int,
  apply: fn(edit Roster) fails Refusal,
) -> Report {
  before = load(edit tx, clerk, case_id)
  var after = copy before
  apply(edit after) catch refusal { fail as_error(case_id, refusal) }

  for account_id, side in after.sides {
    if before.sides.has(account_id) { continue }
    tx.insert(access.members(clerk), MemberRow { case_id, account_id, side })
  }

  changed = after.parties.values().filter(party => before.parties.get(party.id) != party)
  var redirected_notices = List<Redirected>()
  for party in changed {
    if before.parties.get(party.id) is some(earlier) {
      tx.save(access.parties(clerk), earlier, party)
      redirected_notices += notices.redirect(edit tx, clerk, party)
    } else {
      tx.insert(access.parties(clerk), PartyRow { case_id, party })
    }
  }

  Report {
    case_id,
    parties: changed.map(party => party.view()),
    redirected_notices,
    invitations: rebuild_invitations(edit tx, clerk, case_id, after),
  }
}

// A hearing that has ended is closed, and keeps its invitations as the record of who was invited.
// That goes by the database's clock, as the rule `closed_hearing_has_ended` does.
fn rebuild_invitations(
  edit tx: Tx,
  clerk: Staff<Text>,
  case_id: Int,
  roster: Roster,
) -> List<Repair> {
  hearings = access.hearings(clerk)
  open = tx.all<OpenHearing>("""
    select id, party_ids, ends_at <= now() as has_ended from {hearings}
    where case_id = {case_id} and not is_canceled and not is_closed order by starts_at, id
    """)

  var repairs = List<Repair>()
  for hearing in open {
    if hearing.has_ended {
      tx.must_change("update {hearings} set is_closed = true where id = {hearing.id}")
      continue
    }

    wanted = invitations.for_hearing(roster, hearing.party_ids)
    repair = set_invitations(edit tx, clerk, case_id, hearing.id, wanted)
    if not repair.is_empty() { repairs.push(repair) }
  }

  repairs
}

pub fn set_invitations(
  edit tx: Tx,
  clerk: Staff<Text>,
  case_id: Int,
  hearing_id: Int,
  wanted: [Invitation],
) -> Repair {
  rows = access.invitations(clerk)
  stored =
    tx.all<Invitation>("select * from {rows} where hearing_id = {hearing_id} order by person_id")
  repair = invitations.repair(hearing_id, stored, wanted)

  stale = repair.stale_ids()
  if not stale.is_empty() {
    tx.execute("delete from {rows} where hearing_id = {hearing_id} and person_id = any({stale})")
  }

  for invitation in repair.fresh() {
    tx.insert(rows, InvitationRow { case_id, hearing_id, invitation })
  }

  repair
}

pub fn as_error(case_id: Int, refusal: Refusal) -> error.Error {
  reason: error.Sentence = match refusal {
    :no_such_party => "case {case_id} has no such party"
    :already_a_party => "that person is already a party to case {case_id}"
    :too_many_parties => "case {case_id} can't have any more parties"
    :opposing_sides => "that would put someone on both sides of case {case_id}"
    :not_counsel => "the lawyer doesn't represent the selected party in case {case_id}"
    :already_counsel => "the lawyer already represents the selected party in case {case_id}"
    :own_counsel => "a party to case {case_id} would be its own counsel"
    :party_dismissed => "the selected party has been dismissed from case {case_id}"
  }

  error.new(if refusal is :no_such_party { 404 } else { 409 }, reason, code: "{refusal}")
}
