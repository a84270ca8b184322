// The scenes that tests begin from. Use `Lawsuit` unless the test needs what another has.
//
// | Scene             | What it has                                                         |
// | Lawsuit           | Counsel on both sides, and a lawyer with two clients. No hearings   |
// | UnrepresentedCase | A party on each side, and no lawyer who has ever been in the case   |
// | OneClientCase     | The least that a handover needs: a lawyer, a client and a hearing   |
// | EveryWriteCase    | Something for each kind of write to change, and a way to send each  |
// | ThreeCases        | A caseload that can't all be handed over, since Noor opposes in one |
// | ClashingCases     | Two cases that can both be handed over, whose hearings overlap      |
import server/scenarios { Reply }
import ./court {
  Cast, Person, Selected, add_litigant, cast, in_all_cases, new_case, new_hearing, new_hearing_at,
  new_notice, new_party, select, substitute, tomorrow,
}

// The ids of a case and of its three parties.
pub data Lawsuit { id: Int, ann: Int, bo: Int, cy: Int }

// Ann and Bo, whom Lee represents, sue Cy, whom Mia represents.
pub fn new_lawsuit(people: Cast, number: Str) -> Lawsuit {
  id = new_case(number)
  suit = Lawsuit {
    id,
    ann: new_party(id, people.ann, "plaintiff"),
    bo: new_party(id, people.bo, "plaintiff"),
    cy: new_party(id, people.cy, "defendant"),
  }

  expect substitute(none, people.lee.id, [select(id, [suit.ann, suit.bo])]).status() == 201
  expect substitute(none, people.mia.id, [suit.only(suit.cy)]).status() == 201
  suit
}

pub fn Lawsuit.only(self, party_id: Int) -> Selected { select(@id, [party_id]) }

// The ids of a case in which Ann sues Bo, and of its parties. Neither has a lawyer.
pub data UnrepresentedCase { id: Int, ann: Int, bo: Int }

pub fn new_unrepresented_case(people: Cast) -> UnrepresentedCase {
  id = new_case("1")
  UnrepresentedCase {
    id,
    ann: new_party(id, people.ann, "plaintiff"),
    bo: new_party(id, people.bo, "defendant"),
  }
}

// The ids of a case in which Lee represents Ann, and of a hearing to come.
pub data OneClientCase { people: Cast, case_id: Int, later: Int }

pub fn new_one_client_case() -> OneClientCase {
  (people, case_id) = (cast(), new_case("1"))
  party_id = new_party(case_id, people.ann, "plaintiff")
  _ = substitute(none, people.lee.id, [select(case_id, [party_id])])
  OneClientCase { people, case_id, later: new_hearing(case_id, 10, 11) }
}

pub fn OneClientCase.handover(self) -> Text { in_all_cases(@people.lee.id, @people.noor.id) }

// The ids of a case, of its two parties, of Ann's waiting notice and of a hearing. Lee and Mia
// represent Ann, and Bo has been dismissed.
pub data EveryWriteCase { people: Cast, id: Int, ann: Int, bo: Int, notice: Int, hearing: Int }

pub fn new_every_write_case(people: Cast, number: Str) -> EveryWriteCase {
  id = new_case(number)
  (ann, bo) = (new_party(id, people.ann, "plaintiff"), new_party(id, people.bo, "defendant"))
  _ = court.post_dismissal(id, bo)
  for lawyer in [people.lee.id, people.mia.id] { _ = substitute(none, lawyer, [select(id, [ann])]) }

  EveryWriteCase {
    people,
    id,
    ann,
    bo,
    notice: new_notice(id, ann),
    hearing: new_hearing(id, 10, 11),
  }
}

// There's one for each route that changes a case.
pub type Write =
  | replace
  | add_party
  | designate
  | dismiss
  | strike
  | issue
  | deliver
  | schedule
  | move
  | cancel

pub fn EveryWriteCase.send(self, write: Write) -> Reply {
  Cast { bo, lee, mia, noor, .. } = @people
  match write {
    :replace => substitute(lee.id, noor.id, [select(@id, [@ann])])
    :add_party => court.post_party(@id, bo.id, "defendant")
    :designate => court.put_recipient(@id, @ann, mia.id)
    :dismiss => court.post_dismissal(@id, @ann)
    :strike => court.strike(@id, bo.id)
    :issue => court.post_notice(@id, @ann)
    :deliver => court.deliver(lee.client, @notice, lee.id)
    :schedule => court.post_hearing(@id, 10, 12)
    :move => court.put_time(@hearing, court.hour(8), court.hour(12))
    :cancel => court.post_cancellation(@hearing)
  }
}

// The ids of three cases, of their five parties, of Ann's notice and of two hearings.
pub data ThreeCases {
  people: Cast,
  a: Int,
  b: Int,
  c: Int,
  ann: Int,
  bo: Int,
  cy: Int,
  di: Int,
  ed: Int,
  notice: Int,
  hearing_a: Int,
  hearing_c: Int,
}

// Lee represents the plaintiffs Ann and Bo in A, the defendant Cy in B, and the plaintiff Di in C,
// where Noor represents the defendant Ed. A's hearing overlaps C's, and Ann has a waiting notice.
pub fn new_three_cases() -> ThreeCases {
  people = cast()
  (a, b, c) = (new_case("27-CV-1"), new_case("27-CV-2"), new_case("27-CV-3"))
  (ann, bo) = (new_party(a, people.ann, "plaintiff"), new_party(a, people.bo, "plaintiff"))
  cy = new_party(b, people.cy, "defendant")
  di = new_party(c, add_litigant("di"), "plaintiff")
  ed = new_party(c, add_litigant("ed"), "defendant")
  lees = [select(a, [ann, bo]), select(b, [cy]), select(c, [di])]
  expect substitute(none, people.lee.id, lees).status() == 201
  expect substitute(none, people.noor.id, [select(c, [ed])]).status() == 201

  notice = new_notice(a, ann)
  hearing_a = new_hearing_at(a, "2027-03-02T09:00:00Z", "2027-03-02T10:00:00Z")
  hearing_c = new_hearing_at(c, "2027-03-02T09:30:00Z", "2027-03-02T10:30:00Z")
  ThreeCases { people, a, b, c, ann, bo, cy, di, ed, notice, hearing_a, hearing_c }
}

// The ids of two cases, of Ann's and Bo's parties, and of two hearings.
pub data ClashingCases {
  people: Cast,
  di: Person,
  a: Int,
  b: Int,
  ann: Int,
  bo: Int,
  h: Int,
  k: Int,
}

// Ann and Bo sue Cy in A, and Di is the plaintiff in B. Lee represents Ann and Di, and Ann has a
// waiting notice. A's hearing H overlaps B's hearing K.
pub fn new_clashing_cases() -> ClashingCases {
  (people, di) = (cast(), add_litigant("di"))
  (a, b) = (new_case("A"), new_case("B"))
  (ann, bo) = (new_party(a, people.ann, "plaintiff"), new_party(a, people.bo, "plaintiff"))
  _ = new_party(a, people.cy, "defendant")
  lees = [select(a, [ann]), select(b, [new_party(b, di, "plaintiff")])]
  expect substitute(none, people.lee.id, lees).status() == 201

  _ = new_notice(a, ann)
  h = new_hearing_at(a, tomorrow("09:00"), tomorrow("10:00"))
  k = new_hearing_at(b, tomorrow("09:30"), tomorrow("10:30"))
  ClashingCases { people, di, a, b, ann, bo, h, k }
}
