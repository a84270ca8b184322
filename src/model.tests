// Runs generated steps on the server and on a plain model of SPEC.md, and compares them after each.
// The model calls none of the server's code.
import keys
import time
import server/scenarios { Reply, kill, start, wait }
import ./court { Person, Selected, clerk, ids_at, with_server }
import ./replies {
  Booking, Clash, Invitation, PartyView, Recorded, Redirected, Repair, Report, Side, decoded,
}

with scenarios
with Keys, keys.KeyChecks = court.test_keys()

// Two lawsuits begin with three parties each. A slot picks a party, a notice or a hearing by its
// position, and wraps around if there are fewer.
type Suit = Int where 0 <= it < 2
type Slot = Int where 0 <= it < 12
type Lawyer = Int where 0 <= it < 4
type Anyone = Int where 0 <= it < 8  // The four lawyers, and then four litigants.
type Delay = Int where 0 <= it <= 3
type Hours = Int where 1 <= it <= 3

type Step =
  | replace(Slot, Lawyer?)      // The party's senior lawyer leaves that party alone.
  | replace_all(Slot, Lawyer?)  // They leave all of their clients in both cases.
  | join(Slot, Lawyer)
  | hand_over_two(Slot, Slot, Lawyer?, Lawyer?)  // Any two parties, from anyone to anyone.
  | add_party(Suit, Anyone, Side)
  | designate(Slot, Lawyer)
  | dismiss(Slot)
  | notify(Slot)
  | deliver(Slot)
  | schedule(Slot, Delay, Hours)
  | schedule_whole_case(Suit, Delay, Hours)
  | cancel(Slot)
  | pass_an_hour
  | restart

type Steps = List<Step> where it.size <= 16

data Party {
  id: Int,
  case_id: Int,
  person: Int,
  side: Side,
  is_active: Bool = true,
  lawyers: List<Int> = [],
  ever_acted: List<Int> = [],
  recipient: Int,
}

data Notice { id: Int, slot: Int, delivered_to: Int? = none }

// `record` is only kept once it has ended.
data Hearing {
  id: Int,
  case_id: Int,
  party_ids: List<Int>?,
  from: Int,
  to: Int,
  is_canceled: Bool = false,
  record: List<Invitation>? = none,
}

data Model {
  people: List<Int>,
  case_ids: List<Int> = [],
  parties: List<Party> = [],
  notices: List<Notice> = [],
  hearings: List<Hearing> = [],
  hour: Int = 9,
}

fn set_up() -> Model {
  cast = court.cast()
  (omar, dee) = (court.add_lawyer("omar"), court.add_litigant("dee"))
  people = [cast.lee, cast.mia, cast.noor, omar, cast.ann, cast.bo, cast.cy, dee]
  var model = Model { people: people.map(person => person.id) }
  for number in ["1", "2"] {
    (case_id, first) = (court.new_case(number), model.parties.size)
    model.case_ids.push(case_id)
    model.add_party(case_id, cast.ann.id, :plaintiff)
    model.add_party(case_id, cast.bo.id, :plaintiff)
    model.add_party(case_id, cast.cy.id, :defendant)
    model.substitute([first, first + 1], none, cast.lee.id)
    model.substitute([first + 2], none, cast.mia.id)
    model.schedule(case_id, none, 10, 11 + first)
    model.schedule(case_id, [model.parties[first].id, model.parties[first + 2].id], 11, 13)
    model.notify(first)
  }

  model
}

// ## Steps

fn Model.take_step(edit self, step: Step) {
  count = @parties.size
  match step {
    :replace(slot, incoming) => if @parties[slot % count].lawyers.first() is some(outgoing) {
      @substitute([slot % count], outgoing, @lawyer(incoming))
    }
    :replace_all(slot, incoming) => if @parties[slot % count].lawyers.first() is some(outgoing) {
      slots = List.filled_by(count, at => at).filter(at => @parties[at].lawyers.has(outgoing))
      @substitute(slots, outgoing, @lawyer(incoming), names_parties: false)
    }
    :join(slot, incoming) => @substitute([slot % count], none, @lawyer(incoming))
    :hand_over_two(a, b, outgoing, incoming) => {
      @substitute(Set.of([a % count, b % count]).keys(), @lawyer(outgoing), @lawyer(incoming))
    }
    :add_party(suit, person, side) => @add_party(@case_ids[suit], @people[person], side)
    :designate(slot, lawyer) => @designate(slot % count, @people[lawyer])
    :dismiss(slot) => @dismiss(slot % count)
    :notify(slot) => @notify(slot % count)
    :deliver(slot) => @deliver(slot % @notices.size)
    :schedule(slot, delay, length) => {
      party = @parties[slot % count]
      @schedule(party.case_id, [party.id], @hour + delay, @hour + delay + length)
    }
    :schedule_whole_case(suit, delay, length) => {
      @schedule(@case_ids[suit], none, @hour + delay, @hour + delay + length)
    }
    :cancel(slot) => @cancel(slot % @hearings.size)
    :pass_an_hour => {
      wait(1h)
      @hour += 1
      for at in 0..@hearings.size {
        if @hearings[at].to == @hour { @hearings[at].record = @invitations(@hearings[at]) }
      }
    }
    :restart => {
      kill()
      start([])
    }
  }
}

fn Model.lawyer(self, at: Lawyer?) -> Int? { @people[try at] }

fn Model.has_opposed(self, person: Int, case_id: Int, side: Side) -> Bool {
  @parties.any(other => {
    other.case_id == case_id
      and other.side != side
      and (other.person == person or other.ever_acted.has(person))
  })
}

fn Model.add_party(edit self, case_id: Int, person: Int, side: Side) {
  reply = court.post_party(case_id, person, side.name)
  is_party =
    @parties.any(party => party.case_id == case_id and party.person == person and party.is_active)
  expect reply.status() == if is_party or @has_opposed(person, case_id, side) { 409 } else { 201 }
  if reply.status() != 201 { return }

  party = Party { id: reply.int_at("id"), case_id, person, side, recipient: person }
  expect decoded<PartyView>(reply) == party.view()
  @parties.push(party)
}

// Returns false if the rules refuse it.
fn Model.hand_over(edit self, slot: Int, outgoing: Int?, incoming: Int?) -> Bool {
  was = copy @parties[slot]
  if not was.is_active or (outgoing is some(lawyer) and not was.lawyers.has(lawyer)) {
    return false
  }

  if incoming is some(lawyer) {
    if lawyer == was.person or @has_opposed(lawyer, was.case_id, was.side) { return false }
    if outgoing is none and was.lawyers.has(lawyer) { return false }
  }

  edit party = @parties[slot]
  needs_recipient = party.lawyers.is_empty() or outgoing == party.recipient
  party.lawyers = party.lawyers.filter(lawyer => outgoing != lawyer)
  if incoming is some(lawyer) {
    if not party.lawyers.has(lawyer) { party.lawyers.push(lawyer) }
    party.ever_acted.push(lawyer)
    if needs_recipient { party.recipient = lawyer }
  } else if needs_recipient {
    party.recipient = if party.lawyers.is_empty() { party.person } else { party.lawyers[0] }
  }

  true
}

fn Model.substitute(
  edit self,
  slots: [Int],
  outgoing: Int?,
  incoming: Int?,
  names_parties: Bool = true,
) {
  selected = slots.map(slot => copy @parties[slot])
  case_ids = Set.of(selected.map(party => party.case_id)).keys()
  reply = court.substitute(outgoing, incoming, case_ids.map(case_id => {
    ids = selected.filter(party => party.case_id == case_id).map(party => party.id)
    Selected { case_id, party_ids: if names_parties { ids } else { none } }
  }))

  var after = copy self, is_allowed = true
  for slot in slots {
    if not after.hand_over(slot, outgoing, incoming) { is_allowed = false }
  }

  expect reply.status() == if outgoing == incoming { 400 } else if is_allowed { 201 } else { 409 }
  if reply.status() != 201 { return }

  recorded = decoded<Recorded>(reply)
  expect recorded.cases == case_ids.sorted().map(case_id => report(self, after, case_id))
  expect recorded.clashes == (incoming.map(lawyer => after.clashes(lawyer)) else [])
  self = after
}

fn Model.designate(edit self, slot: Int, lawyer: Int) {
  before = copy self
  party = before.parties[slot]
  reply = court.put_recipient(party.case_id, party.id, lawyer)
  expect reply.status() == if party.lawyers.has(lawyer) { 200 } else { 409 }
  if reply.status() != 200 { return }

  @parties[slot].recipient = lawyer
  expect decoded<Report>(reply) == report(before, self, party.case_id)
}

fn Model.dismiss(edit self, slot: Int) {
  before = copy self
  party = before.parties[slot]
  reply = court.post_dismissal(party.case_id, party.id)
  expect reply.status() == if party.is_active { 200 } else { 409 }
  if reply.status() != 200 { return }

  @parties[slot] = Party { ..party, is_active: false, lawyers: [], recipient: party.person }
  expect decoded<Report>(reply) == report(before, self, party.case_id)
}

fn Model.notify(edit self, slot: Int) {
  @notices.push(Notice { id: court.new_notice(@parties[slot].case_id, @parties[slot].id), slot })
}

fn Model.deliver(edit self, at: Int) {
  recipient = @recipient(@notices[at])
  expect court.deliver(clerk(), @notices[at].id, recipient).status() == 200
  @notices[at].delivered_to = recipient
}

fn Model.schedule(edit self, case_id: Int, party_ids: List<Int>?, from: Int, to: Int) {
  if to >= 24 { return }  // `court.hour` only names those of the first day.
  reply = court.post_hearing(case_id, from, to, party_ids)
  calls_dismissed =
    @parties.any(party => not party.is_active and (party_ids?.has(party.id) else false))
  expect reply.status() == if calls_dismissed { 409 } else { 201 }
  if reply.status() == 201 {
    @hearings.push(Hearing { id: reply.int_at("id"), case_id, party_ids, from, to })
  }
}

fn Model.cancel(edit self, at: Int) {
  hearing = copy @hearings[at]
  status = clerk().post("/hearings/{hearing.id}/cancellation", "").status()
  expect status == if hearing.is_canceled or hearing.to > @hour { 200 } else { 409 }
  if status == 200 { @hearings[at].is_canceled = true }
}

// ## What follows from the model

fn Party.standing(self) -> Text {
  if not @is_active { return "dismissed" }
  if @lawyers.is_empty() { "self_represented" } else { "represented" }
}

fn Party.view(self) -> PartyView {
  PartyView {
    id: @id,
    person_id: @person,
    side: @side,
    standing: @standing(),
    lawyer_ids: @lawyers,
    recipient_id: @recipient,
  }
}

fn Model.recipient(self, notice: Notice) -> Int {
  notice.delivered_to else @parties[notice.slot].recipient
}

// They're in order of the people's ids.
fn Model.invitations(self, hearing: Hearing) -> List<Invitation> {
  if hearing.is_canceled { return [] }
  if hearing.record is some(kept) { return kept }

  var invited = Map<Int, Invitation>()
  for party in @parties {
    is_called = party.case_id == hearing.case_id and (hearing.party_ids?.has(party.id) else true)
    if not is_called or not party.is_active { continue }
    for person_id in [party.person] + party.lawyers {
      blank = Invitation { person_id, room: party.side, as_party: none, counsel_for: [] }
      edit invitation = invited.get_or_insert(person_id, blank)
      expect invitation.room == party.side
      if person_id == party.person {
        invitation.as_party = party.standing()
      } else {
        invitation.counsel_for.push(party.id)
      }
    }
  }

  invited.values().sorted_by(invitation => invitation.person_id)
}

fn invites(invitations: [Invitation], person: Int) -> Bool {
  invitations.any(invitation => invitation.person_id == person)
}

fn room(invitations: [Invitation], side: Side) -> List<Int> {
  invitations.filter(invitation => invitation.room == side).map(invitation => invitation.person_id)
}

fn Model.calendar(self) -> List<Hearing> {
  @hearings.sorted_by(hearing => (hearing.from, hearing.id))
}

fn Model.due(self, person: Int) -> List<Hearing> {
  @calendar().filter(hearing => hearing.to > @hour and invites(@invitations(hearing), person))
}

fn moment(hour: Int) -> Moment {
  time.parse(court.hour(hour)) else panic("that isn't an hour")
}

fn Model.clashes(self, person: Int) -> List<Clash> {
  due = @due(person)
  var chains = List<Clash>()
  for at, hearing in due {
    if due[..at].all(earlier => earlier.to <= hearing.from) { chains.push(Clash { hearings: [] }) }
    chains[chains.size - 1].hearings.push(Booking {
      hearing_id: hearing.id,
      case_id: hearing.case_id,
      starts_at: moment(hearing.from),
      ends_at: moment(hearing.to),
    })
  }

  chains.filter(chain => chain.hearings.size > 1)
}

// All that's different in one case.
fn report(before: Model, after: Model, case_id: Int) -> Report {
  var changes = Report { case_id, parties: [], redirected_notices: [], invitations: [] }
  for slot, party in after.parties {
    if party.case_id != case_id { continue }
    if party.view() != before.parties[slot].view() { changes.parties.push(party.view()) }
    for notice in after.notices {
      if notice.slot == slot and after.recipient(notice) != before.recipient(notice) {
        changes.redirected_notices.push(Redirected {
          notice_id: notice.id,
          recipient_id: party.recipient,
        })
      }
    }
  }

  for hearing in after.calendar() {
    (had, has) = (before.invitations(hearing), after.invitations(hearing))
    if hearing.case_id != case_id or had == has { continue }
    changes.invitations.push(Repair {
      hearing_id: hearing.id,
      issued: has.filter(each => not invites(had, each.person_id)),
      updated: has.filter(each => invites(had, each.person_id) and not had.has(each)),
      revoked: had.filter(each => not invites(has, each.person_id)),
    })
  }

  changes
}

// ## Comparing

fn column(reply: Reply, list: Str, field: Str) -> List<Int> {
  List.filled_by(reply.int_at("{list}.size"), at => reply.int_at("{list}.{at}.{field}"))
}

fn Model.compare(self) {
  for case_id in @case_ids {
    shown = clerk().get("/cases/{case_id}")
    for at, party in @parties.filter(party => party.case_id == case_id) {
      expect ids_at(shown, "parties.{at}.lawyer_ids") == party.lawyers
      expect shown.int_at("parties.{at}.recipient_id") == party.recipient
    }
  }

  expect column(clerk().get("/notices"), "items", "recipient_id")
    == @notices.map(notice => @recipient(notice))
  for hearing in @hearings {
    invited = @invitations(hearing)
    expect court.rooms(hearing.id) == (room(invited, :plaintiff), room(invited, :defendant))
  }

  for lawyer in @people[..4] {
    expect column(clerk().get("/accounts/{lawyer}/appearances"), "items", "hearing_id")
      == @due(lawyer).map(hearing => hearing.id)
  }
}

test "the server agrees with a plain model" (steps: Steps) {
  set_time_limit(5m)
  with_server(() => {
    var model = set_up()
    for step in steps {
      model.take_step(step)
      model.compare()
    }
  })
}
