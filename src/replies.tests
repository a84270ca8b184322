// The server's replies as a client reads them. These share no types with the server, and a reply
// that has any other field isn't read, so a test notices if one begins to show more.
import json { Json }
import server/scenarios { Reply }

pub fn decoded<T: Json + Owned>(reply: Reply) -> T { json.decode_strict<T>(reply.body) }

pub type Side = plaintiff | defendant
pub Side is Json

pub data PartyView is Json {
  id: Int,
  person_id: Int,
  side: Side,
  standing: Text,
  lawyer_ids: List<Int>,
  recipient_id: Int,
}

pub data Invitation is Json { person_id: Int, room: Side, as_party: Text?, counsel_for: List<Int> }

pub data Repair is Json {
  hearing_id: Int,
  issued: List<Invitation>,
  updated: List<Invitation>,
  revoked: List<Invitation>,
}

pub data Redirected is Json { notice_id: Int, recipient_id: Int }

pub data Report is Json {
  case_id: Int,
  parties: List<PartyView>,
  redirected_notices: List<Redirected>,
  invitations: List<Repair>,
}

pub data Booking is Json { hearing_id: Int, case_id: Int, starts_at: Moment, ends_at: Moment }
pub data Clash is Json { hearings: List<Booking> }
pub data Recorded is Json { id: Int, cases: List<Report>, clashes: List<Clash> }
pub data Refused is Json { case_id: Int, code: Text }

pub data Preview is Json {
  refused: List<Refused>,
  cases: List<Report>,
  clashes: List<Clash>,
  fingerprint: Text?,
}

// None of the tests that read one has more than a page.
pub data Page<T> { items: List<T> }

pub Page<T: Json> is Json

pub data Case is Json { id: Int, number: Text, title: Text }
pub data Named is Json { id: Int, name: Text }

pub data CaseView is Json {
  id: Int,
  number: Text,
  title: Text,
  parties: List<PartyView>,
  people: List<Named>,
}

pub data CaseloadItem is Json {
  case_id: Int,
  number: Text,
  title: Text,
  side: Side,
  party_ids: List<Int>,
}

pub data Entry is Json {
  id: Int,
  outgoing_id: Int?,
  incoming_id: Int?,
  party_ids: List<Int>,
  clerk_id: Int,
  recorded_at: Moment,
}

pub data Scheduled is Json {
  id: Int,
  case_id: Int,
  starts_at: Moment,
  ends_at: Moment,
  party_ids: List<Int>?,
  is_canceled: Bool,
}

pub data Room is Json { side: Side, member_ids: List<Int> }

pub data HearingView is Json {
  hearing: Scheduled,
  invitations: List<Invitation>,
  rooms: List<Room>,
}

pub data NoticeView is Json {
  id: Int,
  case_id: Int,
  party_id: Int,
  recipient_id: Int,
  subject: Text,
  body: Text,
  status: Text,
  issued_at: Moment,
  delivered_at: Moment?,
}

pub data Appearance is Json {
  hearing_id: Int,
  case_id: Int,
  case_number: Text,
  case_title: Text,
  starts_at: Moment,
  ends_at: Moment,
  room: Side,
  as_party: Text?,
  counsel_for: List<Int>,
}

pub data Clashes is Json { clashes: List<Clash> }

// The ids of the hearings in each clash.
pub fn hearing_ids(clashes: [Clash]) -> List<List<Int>> {
  clashes.map(clash => clash.hearings.map(booking => booking.hearing_id))
}
