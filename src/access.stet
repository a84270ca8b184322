// Who is calling, and which rows they may reach. A statement takes each table from one of these
// functions, so a handler can't forget whose rows it may see.

import error
import json { Json }
import keys
import sql { Row }
import server/auth
import server/db { Tx }
import server/http { MaybeStaff, Staff }
import server/row_ids { Id }
import server/tables

// ## Callers

// In order of rank, since the library knows a role by its number. Clerks are its staff.
pub type Role = litigant | lawyer | clerk
pub Role is Json
pub Role is Row

// The first migration adds this account, which is a clerk's.
pub const admin_id = 1

data TokenOwner is Row { id: Int, role: Role }

// The admin's token is a setting. Every other is stored, as its hash.
pub fn sign_in(request: http.SignInRequest, admin_token: keys.Key) -> auth.SignIn<Text> {
  proof = auth.verify_key("ADMIN_TOKEN", request.bearer(), admin_token) catch e {
    return auth.key_unavailable(e)
  }

  if proof is not none {
    return auth.by_proof_lookup(proof, _ => :found("{admin_id}", Int(Role.clerk)))
  }

  auth.by_hash(request.bearer(), hash => {
    owner = Accounts.whole().find_by_token<TokenOwner>("token_hash", hash) else return :unknown
    :found("{owner.id}", Int(owner.role))
  })
}

pub fn account_id(caller_id: Str) -> Int {
  caller_id.to_int() else panic("sign_in only gives out the ids of accounts")
}

// ## Accounts

pub type Accounts {}

Accounts is tables.OfMember {
  name = "account"
  member_column = "id"
}

pub Accounts is row_ids.Table {
  Key = Int
  fn column() -> row_ids.Column { Accounts.whole().ids_in("id") }
}

pub fn accounts(clerk: Staff<Text>) -> sql.Rows<Accounts> {
  Accounts.whole().for_staff(clerk).read_only()
}

// Any clerk may add any account, but only the first may change another clerk's.
pub fn managed_accounts(clerk: Staff<Text>) -> sql.Writable<Accounts, sql.Everyone> {
  (rows, me) = (Accounts.whole().for_staff(clerk), account_id(clerk.id))
  if me == admin_id { return rows }
  rows.where("id = {me} or role <> {Role.clerk}")
}

// Clerks see every account, and anyone else only their own.
pub fn visible_accounts(user: MaybeStaff<Text>) -> sql.Rows<Accounts> {
  if user.staff is some(clerk) { return accounts(clerk) }
  Accounts.readable(user.caller.owner())
}

// Keeps other substitutions from changing these lawyers' caseloads until the commit. To avoid a
// deadlock, call it before locking any case.
pub fn lock_lawyers(edit tx: Tx, clerk: Staff<Text>, ids: [Int]) {
  rows = Accounts.whole().for_staff(clerk)
  _ = tx.all<Int>("select id from {rows} where id in ({ids}) order by id for no key update")
}

// ## Cases

pub type Cases {}
Cases is tables.Shared { name = "court_case" }

pub Cases is row_ids.Table {
  Key = Int
  fn column() -> row_ids.Column { Cases.whole().ids_in("id") }
}

pub type Members {}
Members is tables.Shared { name = "case_member" }

pub type Parties {}

Parties is tables.Shared {
  name = "party"
  fixed = ["case_id", "person_id", "side"]
}

pub fn cases(_: Staff<Text>) -> sql.Writable<Cases, sql.Everyone> { Cases.rows() }
pub fn members(_: Staff<Text>) -> sql.Rows<Members> { Members.rows().read_only() }
pub fn parties(_: Staff<Text>) -> sql.Rows<Parties> { Parties.rows().read_only() }

// A clerk who has locked some cases until the commit. Writing to what's in a case takes one of
// these, so writes to one case take turns. What was read before the lock may have changed.
pub check Locked { pub clerk: read Staff<Text>, pub case_ids: Set<Int> }

// It skips any that don't exist. They're locked in order, so that two changes can't deadlock.
pub fn lock_cases(edit tx: Tx, clerk: Staff<Text>, ids: [Int]) -> Locked {
  found =
    tx.all<Int>("select id from {Cases.rows()} where id in ({ids}) order by id for no key update")
  Locked { clerk, case_ids: Set.of(found) }
}

pub fn Locked.members(self) -> sql.Writable<Members, sql.Everyone> { Members.rows() }
pub fn Locked.parties(self) -> sql.Writable<Parties, sql.Everyone> { Parties.rows() }

// A case is seen by clerks, by its parties, and by their lawyers until they leave it.
pub fn visible_cases(user: MaybeStaff<Text>) -> sql.Rows<Cases> {
  if user.staff is not none { return Cases.rows().read_only() }
  me = account_id(user.caller.id)
  Cases.rows().read_only().where("""
    id in (
      select party.case_id from {Members.rows()} join {Parties.rows()} using (case_id)
      where case_member.account_id = {me}
        and (party.person_id = {me} or {me} = any(party.lawyer_ids)))
    """)
}

pub fn visible_parties(user: MaybeStaff<Text>, case_id: Int) -> sql.Rows<Parties> {
  Parties.rows().read_only().where("""
    case_id = {case_id}
      and exists (select 1 from {visible_cases(user)} where court_case.id = {case_id})
    """)
}

// The parties that a lawyer represents. It goes through the members, which are indexed by account.
fn represented_by(lawyer_id: Int) -> sql.Rows<Parties> {
  Parties.rows().read_only().where("""
    {lawyer_id} = any(lawyer_ids) and case_id in (
      select case_member.case_id from {Members.rows()} where case_member.account_id = {lawyer_id})
    """)
}

pub fn clients(_: Staff<Text>, lawyer_id: Int) -> sql.Rows<Parties> { represented_by(lawyer_id) }

// Only clerks and the lawyer themselves see all of one lawyer's clients.
pub fn visible_clients(user: MaybeStaff<Text>, lawyer_id: Int) -> sql.Rows<Parties> {
  rows = represented_by(lawyer_id)
  if user.staff is not none { return rows }
  rows.where("{lawyer_id == account_id(user.caller.id)}")
}

pub data Person is Json, Row { id: Int, name: Text }

// Whoever sees a case sees the names of those who have taken part in it.
pub fn visible_people(user: MaybeStaff<Text>, case_id: Int) -> sql.Rows<Person> {
  Accounts.whole().any_owner_read<Person>("""
    id in (select case_member.account_id from {Members.rows()} where case_member.case_id = {case_id})
      and exists (select 1 from {visible_cases(user)} where court_case.id = {case_id})
    """)
}

// ## Substitutions

pub type Substitutions {}
Substitutions is tables.Shared { name = "substitution" }

pub type SubstitutedCases {}
SubstitutedCases is tables.Shared { name = "substituted_case" }

pub fn substitutions(_: Staff<Text>) -> sql.Writable<Substitutions, sql.Everyone> {
  Substitutions.rows()
}

pub fn substituted_cases(_: Staff<Text>) -> sql.Writable<SubstitutedCases, sql.Everyone> {
  SubstitutedCases.rows()
}

// ## Notices

pub type Notices {}

Notices is tables.Shared {
  name = "notice"
  fixed = ["case_id", "party_id"]
}

pub Notices is row_ids.Table {
  Key = Int
  fn column() -> row_ids.Column { Notices.whole().ids_in("id") }
}

pub fn notices(_: Staff<Text>) -> sql.Rows<Notices> { Notices.rows().read_only() }
pub fn Locked.notices(self) -> sql.Writable<Notices, sql.Everyone> { Notices.rows() }

// Only clerks and its recipient see a notice, or may record its delivery.
fn notices_for(user: MaybeStaff<Text>) -> sql.Writable<Notices, sql.Everyone> {
  if user.staff is not none { return Notices.rows() }
  Notices.rows().where("recipient_id = {account_id(user.caller.id)}")
}

pub fn visible_notices(user: MaybeStaff<Text>) -> sql.Rows<Notices> {
  notices_for(user).read_only()
}

// Locks a notice's case, for its delivery. Fails with 404 unless the caller sees that notice.
pub fn lock_notice(
  edit tx: Tx,
  user: MaybeStaff<Text>,
  id: Int,
) -> sql.Writable<Notices, sql.Everyone> {
  _ = error.found(tx.one<Int>("""
    select id from {Cases.rows()}
    where id = (select notice.case_id from {notices_for(user)} where notice.id = {id})
    for no key update
    """))
  notices_for(user)
}

// ## Hearings

pub type Hearings {}

Hearings is tables.Shared {
  name = "hearing"
  fixed = ["case_id"]
}

pub type Invitations {}
Invitations is tables.Shared { name = "invitation" }

pub type PastSeats {}
PastSeats is tables.Shared { name = "past_seat" }

pub fn hearings(_: Staff<Text>) -> sql.Rows<Hearings> { Hearings.rows().read_only() }
pub fn invitations(_: Staff<Text>) -> sql.Rows<Invitations> { Invitations.rows().read_only() }
pub fn past_seats(_: Staff<Text>) -> sql.Rows<PastSeats> { PastSeats.rows().read_only() }
pub fn Locked.hearings(self) -> sql.Writable<Hearings, sql.Everyone> { Hearings.rows() }
pub fn Locked.invitations(self) -> sql.Writable<Invitations, sql.Everyone> { Invitations.rows() }

pub type Windows {}
Windows is tables.Shared { name = "commit_window" }

pub fn Locked.windows(self) -> sql.Writable<Windows, sql.Everyone> { Windows.rows() }

// Locks a hearing's case, if there's such a hearing.
pub fn lock_hearing(edit tx: Tx, clerk: Staff<Text>, id: Int) -> Locked {
  found = tx.all<Int>("""
    select id from {Cases.rows()}
    where id = (select hearing.case_id from {Hearings.rows()} where hearing.id = {id})
    for no key update
    """)
  Locked { clerk, case_ids: Set.of(found) }
}

// A hearing is seen by clerks, and by those who have an invitation to it.
pub fn visible_hearings(user: MaybeStaff<Text>) -> sql.Rows<Hearings> {
  if user.staff is not none { return Hearings.rows().read_only() }
  Hearings.rows().read_only().where("""
    id in (
      select invitation.hearing_id from {Invitations.rows()}
      where invitation.person_id = {account_id(user.caller.id)})
    """)
}

// Whoever sees a hearing sees who else is invited.
pub fn visible_invitations(user: MaybeStaff<Text>, hearing_id: Int) -> sql.Rows<Invitations> {
  Invitations.rows().read_only().where("""
    hearing_id = {hearing_id}
      and exists (select 1 from {visible_hearings(user)} where hearing.id = {hearing_id})
    """)
}

// Only clerks and the person themselves see all of one person's invitations.
pub fn invitations_of(user: MaybeStaff<Text>, person_id: Int) -> sql.Rows<Invitations> {
  rows = Invitations.rows().read_only().where("person_id = {person_id}")
  if user.staff is not none { return rows }
  rows.where("person_id = {account_id(user.caller.id)}")
}

pub fn sees_room(user: MaybeStaff<Text>, member_ids: [Int]) -> Bool {
  user.staff is not none or member_ids.has(account_id(user.caller.id))
}
