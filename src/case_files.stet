// Reads and writes the rows of a case's roster, and those of its hearings' invitations.
import error
import sql { Row }
import server/db { Tx }
import server/http { Staff }
import ./access { Locked }
import ./invitations { Invitation, Repair }
import ./parties { Party, Side }
import ./refusals
import ./rosters { Roster }

data MemberRow is Row { case_id: Int, account_id: Int, side: Side }
data PartyRow is Row { case_id: Int, party: Party }
data InvitationRow is Row { case_id: Int, hearing_id: Int, invitation: Invitation }

pub fn check_exists(edit tx: Tx, clerk: Staff<Text>, case_id: Int) {
  _ = tx.one<Int>("select id from {access.cases(clerk)} where id = {case_id}")
    else fail refusals.as_error(case_id, :no_such_case)
}

// The rows of some cases' rosters, by the ids of those cases.
pub type Stored { members: Map<Int, List<MemberRow>>, parties: Map<Int, List<PartyRow>> }

pub fn read_stored(edit tx: Tx, clerk: Staff<Text>, case_ids: [Int]) -> Stored {
  members = tx.all<MemberRow>(
    "select * from {access.members(clerk)} where case_id in ({case_ids}) order by account_id"
  )
  party_rows = tx.all<PartyRow>(
    "select * from {access.parties(clerk)} where case_id in ({case_ids}) order by id"
  )

  Stored {
    members: members.group_by(row => row.case_id),
    parties: party_rows.group_by(row => row.case_id),
  }
}

pub fn Stored.roster(self, case_id: Int) -> Roster {
  sides = Map.of(@members.get(case_id) else [], row => (row.account_id, row.side))
  Roster.restore(sides, Map.of(@parties.get(case_id) else [], row => (row.party.id, row.party)))
    else fail error.other("case {case_id} has someone on the wrong side, or as two parties")
}

pub fn load(edit tx: Tx, locked: Locked, case_id: Int) -> Roster {
  if not locked.case_ids.has(case_id) { fail refusals.as_error(case_id, :no_such_case) }
  read_stored(edit tx, locked.clerk, [case_id]).roster(case_id)
}

// A case's roster as it's stored, and as a change leaves it.
pub data Edit { before: Roster, after: Roster }

// The parties that are new or different.
pub fn Edit.changed(self) -> List<Party> {
  @after.parties.values().filter(party => @before.parties.get(party.id) != party)
}

pub fn save_roster(edit tx: Tx, locked: Locked, case_id: Int, edited: Edit) {
  Edit { before, after } = edited
  for account_id, side in after.sides {
    if before.sides.has(account_id) { continue }
    tx.insert(locked.members(), MemberRow { case_id, account_id, side })
  }

  for party in edited.changed() {
    if before.parties.get(party.id) is some(earlier) {
      tx.save(locked.parties(), earlier, party)
    } else {
      tx.insert(locked.parties(), PartyRow { case_id, party })
    }
  }

  for id, party in before.parties {
    if not after.parties.has(id) { tx.delete(locked.parties(), party) }
  }

  for account_id, _ in before.sides {
    if after.sides.has(account_id) { continue }
    tx.must_change(
      "delete from {locked.members()} where case_id = {case_id} and account_id = {account_id}"
    )
  }
}

pub fn set_invitations(
  edit tx: Tx,
  locked: Locked,
  case_id: Int,
  hearing_id: Int,
  wanted: [Invitation],
) {
  stored = read_invitations(edit tx, locked.clerk, [hearing_id]).get(hearing_id) else []
  save_repair(edit tx, locked, case_id, invitations.repair(hearing_id, stored, wanted))
}

// Returns them by the ids of their hearings.
pub fn read_invitations(
  edit tx: Tx,
  clerk: Staff<Text>,
  hearing_ids: [Int],
) -> Map<Int, List<Invitation>> {
  rows = tx.all<InvitationRow>("""
    select * from {access.invitations(clerk)} where hearing_id in ({hearing_ids})
    order by hearing_id, person_id
    """)

  var stored = Map<Int, List<Invitation>>()
  for row in take rows {
    stored.get_or_insert(row.hearing_id, []).push(row.invitation)
  }

  stored
}

pub fn save_repair(edit tx: Tx, locked: Locked, case_id: Int, repair: Repair) {
  (rows, hearing_id, stale) = (locked.invitations(), repair.hearing_id, repair.stale_ids())
  if not stale.is_empty() {
    tx.execute("delete from {rows} where hearing_id = {hearing_id} and person_id = any({stale})")
  }

  for invitation in repair.fresh() {
    tx.insert(rows, InvitationRow { case_id, hearing_id, invitation })
  }
}
