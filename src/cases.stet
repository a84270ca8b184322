// The routes for cases and their parties.
import error
import json { Json }
import sql { Row }
import unicode
import server/db { Page, Tx }
import server/db_group
import server/http { Created, MaybeStaff, Staff }
import server/owned
import server/row
import server/row_ids { Id }
import server/verbs { Verbs }
import ./access { Cases, Person }
import ./accounts
import ./parties { Party, PartyView, Side }
import ./changes { Report }

pub fn add_routes(edit router: http.Router<Text>) {
  router.change("POST /cases", open_case)
  router.read("GET /cases", list_cases)
  router.query("GET /cases/:id", show_case)
  router.change("POST /cases/:id/parties", add_party)
  router.change("PUT /cases/:id/parties/:party_id/recipient", designate)
  router.change("POST /cases/:id/parties/:party_id/dismissal", dismiss)
  router.change("DELETE /cases/:id/people/:person_id", strike)
}

// A space, a dash or an invisible character that was pasted with a number would make it a different
// one. This is for new numbers, since older cases may have any.
type CaseNumber = Text
  where 1 <= it.char_count() <= 100 and it == it.trim() and it.chars.all(suits_a_number),
    "must be 1 to 100 letters, digits or visible ASCII characters, with no space at either end"

fn suits_a_number(char: Char) -> Bool {
  if char is ' '..='~' { return true }

  // A few letters are invisible, such as the Hangul filler.
  (unicode.is_letter(char) or unicode.is_digit(char)) and not unicode.is_default_ignorable(char)
}

type Title = Text where it.char_count() <= 500 and not it.is_blank()

data NewCase is Json { number: CaseNumber, title: Title }
data Case is Json, Row { id: Id<Cases>, number: Text, title: Text }

fn open_case(clerk: Staff<Text>, edit tx: Tx, new: NewCase) -> Created<Case> {
  Created(
    tx.execute_one<Case>("""
      insert into {access.cases(clerk)} (number, title) values ({new.number}, {new.title})
      on conflict do nothing returning *
      """)
      else fail error.conflict("another case has that number", code: "number_taken")
  )
}

// An empty number finds no case, and isn't taken for a request to list them all.
data Filter { number: Text? = none }
Filter is http.Query { null_is_none = false }

fn list_cases(user: MaybeStaff<Text>, filter: Filter, paging: owned.Wanted<100>) -> Page<Case> {
  var rows = access.visible_cases(user)
  if filter.number is some(number) {
    rows = rows.where("lower(number collate \"C\") = lower({number}::text collate \"C\")")
  }

  db.page<Case>(rows, "id", paging.page())
}

data CaseView is Json {
  id: Int,
  number: Text,
  title: Text,
  parties: List<PartyView>,
  people: List<Person>,  // Everyone who has been a party or counsel, unless they were struck.
}

fn show_case(user: MaybeStaff<Text>, edit tx: Tx, id: Int) -> CaseView {
  found = error.found(tx.find<Case>(access.visible_cases(user), id))
  listed = tx.all<Party>("select * from {access.visible_parties(user, id)} order by id")
  people = tx.all<Person>("select * from {access.visible_people(user, id)} order by id")
  CaseView {
    id,
    number: found.number,
    title: found.title,
    parties: listed.map(party => party.view()),
    people,
  }
}

data NewParty is Json { person_id: Int, side: Side }

// A new or restored party represents itself until a lawyer joins.
fn add_party(clerk: Staff<Text>, edit tx: Tx, id: Int, new: NewParty) -> Created<PartyView> {
  accounts.check_role(edit tx, clerk, "person_id", new.person_id, [:litigant, :lawyer])
  locked = access.lock_cases(edit tx, clerk, [id])
  party_id = db_group.next_id(edit tx, "party (id)")
  report = changes.make(edit tx, locked, id, roster => {
    roster.add_party(party_id, new.person_id, new.side)
  })

  [added] = report.parties else panic("adding a party changes no other")
  Created(added)
}

data Designation is Json { lawyer_id: Int }

fn designate(clerk: Staff<Text>, edit tx: Tx, id: Int, party_id: Int, new: Designation) -> Report {
  locked = access.lock_cases(edit tx, clerk, [id])
  changes.make(edit tx, locked, id, roster => roster.designate(party_id, new.lawyer_id))
}

fn dismiss(clerk: Staff<Text>, edit tx: Tx, id: Int, party_id: Int) -> Report {
  locked = access.lock_cases(edit tx, clerk, [id])
  changes.make(edit tx, locked, id, roster => roster.dismiss(party_id))
}

fn strike(clerk: Staff<Text>, edit tx: Tx, id: Int, person_id: Int) {
  locked = access.lock_cases(edit tx, clerk, [id])
  is_recorded = is_on_the_record(edit tx, clerk, id, person_id)
  _ = changes.make(edit tx, locked, id, roster => roster.strike(person_id, is_recorded))
}

// This is for someone who has left the case, so any invitation that they still hold is to a hearing
// that has ended.
fn is_on_the_record(edit tx: Tx, clerk: Staff<Text>, case_id: Int, person_id: Int) -> Bool {
  row.required(tx.one<Bool>("""
    select exists (
      select 1 from {access.past_seats(clerk)} where case_id = {case_id} and account_id = {person_id}
      union all
      select 1 from {access.invitations(clerk)} where case_id = {case_id} and person_id = {person_id}
      union all
      select 1 from {access.notices(clerk)} join {access.parties(clerk)} on party.id = party_id
      where notice.case_id = {case_id}
        and (party.person_id = {person_id}
          or (notice.status = 'delivered' and notice.recipient_id = {person_id})))
    """))
}
