// A notice is for a party, and waits for that party's recipient until it's delivered.
import error
import json { Json }
import sql { Row }
import server/db { Page, Tx }
import server/http { Created, MaybeStaff, Staff }
import server/owned
import server/row
import server/row_ids { Id }
import server/verbs { Verbs }
import ./access { Locked, Notices }
import ./parties { Party }

pub fn add_routes(edit router: http.Router<Text>) {
  router.change("POST /cases/:id/notices", issue)
  router.read("GET /notices", list_notices)

  // A repeat changes nothing anyway. Keeping a reply for each key would let a recipient fill the
  // disk.
  router.change("POST /notices/:id/delivery", record_delivery, key: :ignored)
}

type Status = pending | delivered
Status is Json
Status is Row

data Notice is Json, Row {
  id: Id<Notices>,
  case_id: Int,
  party_id: Int,
  recipient_id: Int,
  subject: Text,
  body: Text,
  status: Status,
  issued_at: Moment,
  delivered_at: Moment?,
}

type Subject = Text where it.char_count() <= 500 and not it.is_blank()
type Body = Text where it.char_count() <= 10_000

data NewNotice is Json { party_id: Int, subject: Subject, body: Body = "" }

fn issue(clerk: Staff<Text>, edit tx: Tx, id: Int, new: NewNotice) -> Created<Notice> {
  locked = access.lock_cases(edit tx, clerk, [id])
  party = tx.find<Party>(access.parties(clerk).where("case_id = {id}"), new.party_id)
    else fail error.new(404, "case {id} has no such party", code: "no_such_party")

  Created(row.required(tx.execute_one<Notice>("""
    insert into {locked.notices()} (case_id, party_id, recipient_id, subject, body)
    values ({id}, {party.id}, {party.recipient}, {new.subject}, {new.body}) returning *
    """)))
}

data Filter is http.Query { case_id: Int? = none, status: Status? = none }

fn list_notices(user: MaybeStaff<Text>, filter: Filter, paging: owned.Wanted<100>) -> Page<Notice> {
  var rows = access.visible_notices(user)
  if filter.case_id is some(case_id) { rows = rows.where("case_id = {case_id}") }
  if filter.status is some(status) { rows = rows.where("status = {status}") }
  db.page<Notice>(rows, "id", paging.page())
}

data Delivery is Json { recipient_id: Int }

// The caller says who was given the notice, because a substitution may have redirected it since
// they read it. It then still has to reach its new recipient.
fn record_delivery(user: MaybeStaff<Text>, edit tx: Tx, id: Int, delivery: Delivery) -> Notice {
  notices = access.lock_notice(edit tx, user, id)
  notice = error.found(tx.find<Notice>(notices, id))
  if notice.recipient_id != delivery.recipient_id {
    fail error.conflict("the notice is addressed to someone else", code: "wrong_recipient")
  }

  if notice.status is :delivered { return notice }
  row.required(tx.execute_one<Notice>("""
    update {notices} set status = 'delivered', delivered_at = now() where id = {id} returning *
    """))
}

pub data Redirected is Json, Row { notice_id: Int, recipient_id: Int }
data RedirectedRow is Row { party_id: Int, notice: Redirected }

// Finds these parties' waiting notices that aren't addressed to their recipients. It returns where
// each has to go, by the ids of the parties.
pub fn misdirected(
  edit tx: Tx,
  clerk: Staff<Text>,
  parties: [Party],
) -> Map<Int, List<Redirected>> {
  (ids, recipients) = (parties.map(party => party.id), parties.map(party => party.recipient))
  rows = tx.all<RedirectedRow>("""
    select party_id, notice.id as notice_id, wanted.recipient_id
    from {access.notices(clerk)}
      join unnest({ids}::bigint[], {recipients}::bigint[]) as wanted (party_id, recipient_id)
        using (party_id)
    where status = 'pending' and notice.recipient_id <> wanted.recipient_id
    order by notice.id
    """)

  var by_party = Map<Int, List<Redirected>>()
  for row in rows { by_party.get_or_insert(row.party_id, []).push(row.notice) }

  by_party
}

// Addresses these notices to the recipients that are saved for their parties.
pub fn redirect(edit tx: Tx, locked: Locked, moved: [Redirected]) {
  if moved.is_empty() { return }
  tx.must_change("""
    update {locked.notices()}
    set recipient_id = (
      select party.recipient_id from {locked.parties()} where party.id = notice.party_id)
    where id = any({moved.map(notice => notice.notice_id)})
    """)
}
