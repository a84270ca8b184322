// Runs generated steps on the server and on a plain model of SPEC.md, and compares them after each.
// The model calls none of the server's code.
import keys
import server/scenarios { Reply, kill, start, wait }
import ./court { Cast, Selected, clerk, ids_at, with_server }

with scenarios
with Keys, keys.KeyChecks = court.test_keys()

// There are two lawsuits of three parties each, and four lawyers.
type Slot = Int where 0 <= it < 6
type Lawyer = Int where 0 <= it < 4
type Hours = Int where 1 <= it <= 3

type Step =
  | replace(Slot, Lawyer?)      // The party's senior lawyer leaves that party alone.
  | replace_all(Slot, Lawyer?)  // They leave all of their clients in both cases.
  | join(Slot, Lawyer)
  | designate(Slot, Lawyer)
  | dismiss(Slot)
  | notify(Slot)
  | deliver(Slot)
  | schedule(Slot, Hours, Hours)
  | pass_an_hour
  | restart

type Steps = List<Step> where it.size <= 12

data Party {
  id: Int,
  case_id: Int,
  person: Int,
  is_plaintiff: Bool,
  is_active: Bool = true,
  lawyers: List<Int>,
  ever_acted: List<Int>,
  recipient: Int,
}

data Notice { id: Int, slot: Int, delivered_to: Int? = none }

// `rooms` is only kept once it has ended.
data Hearing {
  id: Int,
  slots: List<Int>,
  from: Int,
  to: Int,
  rooms: (List<Int>, List<Int>)? = none,
}

data Model {
  lawyers: List<Int>,
  parties: List<Party> = [],
  notices: List<Notice> = [],
  hearings: List<Hearing> = [],
  hour: Int = 9,
}

fn set_up() -> Model {
  people = court.cast()
  (lee, mia) = (people.lee.id, people.mia.id)
  var model = Model { lawyers: [lee, mia, people.noor.id, court.add_lawyer("omar").id] }
  for number in ["1", "2"] {
    suit = court.new_lawsuit(people, number)
    for (id, person, lawyer) in [
      (suit.ann, people.ann.id, lee),
      (suit.bo, people.bo.id, lee),
      (suit.cy, people.cy.id, mia),
    ] {
      model.parties.push(Party {
        id,
        case_id: suit.id,
        person,
        is_plaintiff: id != suit.cy,
        lawyers: [lawyer],
        ever_acted: [lawyer],
        recipient: lawyer,
      })
    }
  }

  for slot in [0, 3] {
    model.schedule([slot, slot + 1, slot + 2], 10, 11 + slot)
    model.schedule([slot, slot + 2], 11, 13)
    model.notify(slot)
  }

  model
}

fn Model.schedule(edit self, slots: List<Int>, from: Int, to: Int) {
  id = court.new_hearing(@parties[slots[0]].case_id, from, to, slots.map(slot => @parties[slot].id))
  @hearings.push(Hearing { id, slots, from, to })
}

fn Model.notify(edit self, slot: Int) {
  @notices.push(Notice { id: court.new_notice(@parties[slot].case_id, @parties[slot].id), slot })
}

fn Model.may_take(self, slot: Int, outgoing: Int?, incoming: Int?) -> Bool {
  party = @parties[slot]
  lawyer = incoming else return party.is_active
  has_opposed = @parties.any(other => {
    other.case_id == party.case_id
      and other.is_plaintiff != party.is_plaintiff
      and other.ever_acted.has(lawyer)
  })

  party.is_active and not has_opposed and (outgoing is not none or not party.lawyers.has(lawyer))
}

fn Model.substitute(
  edit self,
  slots: [Int],
  outgoing: Int?,
  incoming: Int?,
  cases: List<Selected>,
) {
  status = court.substitute(outgoing, incoming, cases).status()
  is_allowed = slots.all(slot => @may_take(slot, outgoing, incoming))
  expect status == if outgoing == incoming { 400 } else if is_allowed { 201 } else { 409 }
  if status != 201 { return }

  for slot in slots {
    edit party = @parties[slot]
    needs_recipient = party.lawyers.is_empty() or outgoing == party.recipient
    party.lawyers = party.lawyers.filter(lawyer => outgoing != lawyer)
    if incoming is some(lawyer) {
      if not party.lawyers.has(lawyer) { party.lawyers.push(lawyer) }
      party.ever_acted.push(lawyer)
      if needs_recipient { party.recipient = lawyer }
    } else if needs_recipient {
      party.recipient = if party.lawyers.is_empty() { party.person } else { party.lawyers[0] }
    }
  }
}

fn Model.selecting(self, slot: Int) -> List<Selected> {
  [court.select(@parties[slot].case_id, [@parties[slot].id])]
}

fn Model.take_step(edit self, step: Step) {
  match step {
    :replace(slot, incoming) => if @parties[slot].lawyers.first() is some(outgoing) {
      @substitute([slot], outgoing, incoming.map(at => @lawyers[at]), @selecting(slot))
    }
    :replace_all(slot, incoming) => if @parties[slot].lawyers.first() is some(outgoing) {
      slots = List.filled_by(6, at => at).filter(at => @parties[at].lawyers.has(outgoing))
      case_ids = Set.of(slots.map(at => @parties[at].case_id)).keys()
      cases = case_ids.map(case_id => Selected { case_id, party_ids: none })
      @substitute(slots, outgoing, incoming.map(at => @lawyers[at]), cases)
    }
    :join(slot, at) => @substitute([slot], none, @lawyers[at], @selecting(slot))
    :designate(slot, at) => {
      lawyer = @lawyers[at]
      edit party = @parties[slot]
      status = court.put_recipient(party.case_id, party.id, lawyer).status()
      expect status == if party.lawyers.has(lawyer) { 200 } else { 409 }
      if status == 200 { party.recipient = lawyer }
    }
    :dismiss(slot) => {
      edit party = @parties[slot]
      status = court.post_dismissal(party.case_id, party.id).status()
      expect status == if party.is_active { 200 } else { 409 }
      party = Party { ..party, is_active: false, lawyers: [], recipient: party.person }
    }
    :notify(slot) => @notify(slot)
    :deliver(at) => {
      edit notice = @notices[at % @notices.size]
      recipient = notice.delivered_to else @parties[notice.slot].recipient
      expect court.deliver(clerk(), notice.id, recipient).status() == 200
      notice.delivered_to = recipient
    }
    :schedule(slot, delay, length) => if @parties[slot].is_active and @hour + delay + length < 24 {
      @schedule([slot], @hour + delay, @hour + delay + length)
    }
    :pass_an_hour => {
      wait(1h)
      @hour += 1
      for at in 0..@hearings.size {
        if @hearings[at].to == @hour { @hearings[at].rooms = @rooms(@hearings[at]) }
      }
    }
    :restart => {
      kill()
      start([])
    }
  }
}

fn Model.rooms(self, hearing: Hearing) -> (List<Int>, List<Int>) {
  if hearing.rooms is some(kept) { return kept }

  var plaintiffs = Set<Int>(), defendants = Set<Int>()
  for slot in hearing.slots {
    party = @parties[slot]
    if not party.is_active { continue }
    edit room = if party.is_plaintiff { plaintiffs } else { defendants }
    room.add(party.person)
    room.extend(party.lawyers)
  }

  (plaintiffs.keys().sorted(), defendants.keys().sorted())
}

fn Model.is_due_at(self, hearing: Hearing, person: Int) -> Bool {
  (plaintiffs, defendants) = @rooms(hearing)
  hearing.to > @hour and (plaintiffs.has(person) or defendants.has(person))
}

fn column(reply: Reply, list: Str, field: Str) -> List<Int> {
  List.filled_by(reply.int_at("{list}.size"), at => reply.int_at("{list}.{at}.{field}"))
}

fn Model.compare(self) {
  for first in [0, 3] {
    shown = clerk().get("/cases/{@parties[first].case_id}")
    for at, party in @parties[first..first + 3] {
      expect ids_at(shown, "parties.{at}.lawyer_ids") == party.lawyers
      expect shown.int_at("parties.{at}.recipient_id") == party.recipient
    }
  }

  expect column(clerk().get("/notices"), "items", "recipient_id")
    == @notices.map(notice => notice.delivered_to else @parties[notice.slot].recipient)
  for hearing in @hearings { expect court.rooms(hearing.id) == @rooms(hearing) }

  for lawyer in @lawyers {
    due = @hearings.filter(hearing => @is_due_at(hearing, lawyer))
    expect column(clerk().get("/accounts/{lawyer}/appearances"), "items", "hearing_id")
      == due.sorted_by(hearing => (hearing.from, hearing.id)).map(hearing => hearing.id)
  }
}

test "the server agrees with a plain model" (steps: Steps) {
  set_time_limit(5m)
  with_server(() => {
    var model = set_up()
    for step in steps {
      model.take_step(step)
      model.compare()
    }
  })
}
