// A small case that suits every kind of write, for the tests that try them all.
import server/scenarios { Reply }
import ./court { Cast, clerk, new_case, new_hearing, new_party, select, substitute }

// The ids of a case, of its two parties, of Ann's waiting notice and of a hearing. Lee and Mia
// represent Ann, and Bo has been dismissed.
pub data Matter { people: Cast, id: Int, ann: Int, bo: Int, notice: Int, hearing: Int }

pub fn new_matter(people: Cast, number: Str) -> Matter {
  id = new_case(number)
  (ann, bo) = (new_party(id, people.ann, "plaintiff"), new_party(id, people.bo, "defendant"))
  _ = court.post_dismissal(id, bo)
  for lawyer in [people.lee.id, people.mia.id] { _ = substitute(none, lawyer, [select(id, [ann])]) }

  Matter {
    people,
    id,
    ann,
    bo,
    notice: court.new_notice(id, ann),
    hearing: new_hearing(id, 10, 11),
  }
}

// There's one for each route that changes a case.
pub type Write =
  | replace
  | add_party
  | designate
  | dismiss
  | strike
  | issue
  | deliver
  | schedule
  | move
  | cancel

pub fn Matter.send(self, write: Write) -> Reply {
  Cast { bo, lee, mia, noor, .. } = @people
  match write {
    :replace => substitute(lee.id, noor.id, [select(@id, [@ann])])
    :add_party => court.post_party(@id, bo.id, "defendant")
    :designate => court.put_recipient(@id, @ann, mia.id)
    :dismiss => court.post_dismissal(@id, @ann)
    :strike => court.strike(@id, bo.id)
    :issue => court.post_notice(@id, @ann)
    :deliver => court.deliver(lee.client, @notice, lee.id)
    :schedule => court.post_hearing(@id, 10, 12)
    :move => court.put_time(@hearing, court.hour(8), court.hour(12))
    :cancel => court.post_cancellation(@hearing)
  }
}
