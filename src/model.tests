// Runs generated steps on the server and on a plain model of SPEC.md, and compares them after each.
// The model calls none of the server's code.
import json { Json }
import keys
import time
import server/scenarios { kill, start, wait }
import ./court { Person, clerk, with_server }
import ./replies {
  Appearance, Booking, Case, CaseloadItem, CaseView, Clash, Clashes, Entry, HearingView, Invitation,
  Named, NoticeView, Page, PartyView, Preview, Recorded, Redirected, Repair, Report, Room,
  Scheduled, Side, decoded,
}

with scenarios
with Keys, keys.KeyChecks = court.test_keys()

// Two lawsuits begin with three parties each. A slot picks a party, a notice or a hearing by its
// position, and wraps around if there are fewer.
type Suit = Int where 0 <= it < 2
type Slot = Int where 0 <= it < 12
type Lawyer = Int where 0 <= it < 4
type Anyone = Int where 0 <= it < 8  // The four lawyers, and then four litigants.
type Delay = Int where 0 <= it <= 3
type Shift = Int where -2 <= it <= 3
type Hours = Int where 1 <= it <= 3

type Step =
  | replace(Slot, Lawyer?)          // The party's senior lawyer leaves that party alone.
  | replace_all(Slot, Lawyer?)      // They leave all of their clients in both cases.
  | retire(Lawyer, Lawyer?, Suit?)  // By `all_cases`, with any exception.
  | join(Slot, Lawyer)
  | hand_over_two(Slot, Slot, Lawyer?, Lawyer?)  // Any two parties, from anyone to anyone.
  | add_party(Suit, Anyone, Side)
  | designate(Slot, Lawyer)
  | dismiss(Slot)
  | dismiss_and_add(Slot)
  | strike(Suit, Anyone)
  | dismiss_and_strike(Slot)  // It tries to strike the party's person, and each of its lawyers.
  | notify(Slot)
  | deliver(Slot)
  | acknowledge(Slot, Anyone)  // They try to record a delivery, whoever it's addressed to.
  | schedule(Slot, Delay, Hours)
  | schedule_whole_case(Suit, Delay, Hours)
  | move(Slot, Shift, Hours)  // Its new start is that many hours from now, or before it.
  | cancel(Slot)
  | pass_an_hour
  | restart

type Steps = List<Step> where it.size <= 16

data Party {
  id: Int,
  case_id: Int,
  person: Int,
  side: Side,
  is_active: Bool = true,
  lawyers: List<Int> = [],
  recipient: Int,
}

// Someone who has been a party or counsel in a case, and hasn't been struck from it since.
data Member { case_id: Int, person: Int, side: Side }

// Someone who has held an invitation at or after its hearing's start.
data Seated { case_id: Int, person: Int, room: Side }

data Notice { id: Int, party_id: Int, delivered_to: Int? = none }

// `record` is only kept once it has ended.
data Hearing {
  id: Int,
  case_id: Int,
  party_ids: List<Int>?,
  from: Int,
  to: Int,
  is_canceled: Bool = false,
  record: List<Invitation>? = none,
}

data Substituted {
  id: Int,
  case_id: Int,
  outgoing: Int?,
  incoming: Int?,
  party_ids: List<Int>,
  clerk: Int,
}

data Model {
  people: List<Person>,
  second_clerk: Person,
  case_ids: List<Int> = [],
  parties: List<Party> = [],
  members: List<Member> = [],
  seated: List<Seated> = [],
  struck_party_ids: List<Int> = [],
  notices: List<Notice> = [],
  hearings: List<Hearing> = [],
  history: List<Substituted> = [],
  hour: Int = 9,
}

fn set_up() -> Model {
  cast = court.cast()
  (omar, dee) = (court.add_lawyer("omar"), court.add_litigant("dee"))
  people = [cast.lee, cast.mia, cast.noor, omar, cast.ann, cast.bo, cast.cy, dee]
  var model = Model { people, second_clerk: court.add_clerk("kim") }
  for number in ["1", "2"] {
    (case_id, first) = (court.new_case(number), model.parties.size)
    model.case_ids.push(case_id)
    model.add_party(case_id, cast.ann.id, :plaintiff)
    model.add_party(case_id, cast.bo.id, :plaintiff)
    model.add_party(case_id, cast.cy.id, :defendant)
    model.substitute([first, first + 1], none, cast.lee.id)
    model.substitute([first + 2], none, cast.mia.id)
    model.schedule(case_id, none, 10, 11 + first)
    model.schedule(case_id, [model.parties[first].id, model.parties[first + 2].id], 11, 13)
    model.notify(first)
  }

  model
}

// ## Steps

fn Model.take_step(edit self, step: Step) {
  count = @parties.size
  match step {
    :replace(slot, incoming) => if @parties[slot % count].lawyers.first() is some(outgoing) {
      @substitute([slot % count], outgoing, @lawyer(incoming))
    }
    :replace_all(slot, incoming) => if @parties[slot % count].lawyers.first() is some(outgoing) {
      slots = List.filled_by(count, at => at).filter(at => @parties[at].lawyers.has(outgoing))
      @substitute(slots, outgoing, @lawyer(incoming), names_parties: false)
    }
    :retire(outgoing, incoming, except) => {
      @retire(@people[outgoing].id, @lawyer(incoming), except.map(suit => @case_ids[suit]))
    }
    :join(slot, incoming) => @substitute([slot % count], none, @lawyer(incoming))
    :hand_over_two(a, b, outgoing, incoming) => {
      @substitute(Set.of([a % count, b % count]).keys(), @lawyer(outgoing), @lawyer(incoming))
    }
    :add_party(suit, person, side) => @add_party(@case_ids[suit], @people[person].id, side)
    :designate(slot, lawyer) => @designate(slot % count, @people[lawyer].id)
    :dismiss(slot) => @dismiss(slot % count)
    :dismiss_and_add(slot) => {
      party = @parties[slot % count]
      @dismiss(slot % count)
      @add_party(party.case_id, party.person, party.side)
    }
    :strike(suit, person) => @strike(@case_ids[suit], @people[person].id)
    :dismiss_and_strike(slot) => {
      party = @parties[slot % count]
      @dismiss(slot % count)
      for person in [party.person] + party.lawyers { @strike(party.case_id, person) }
    }
    :notify(slot) => @notify(slot % count)
    :deliver(slot) => @deliver(slot % @notices.size, @clerk_on_duty())
    :acknowledge(slot, person) => @deliver(slot % @notices.size, @people[person])
    :schedule(slot, delay, length) => {
      party = @parties[slot % count]
      @schedule(party.case_id, [party.id], @hour + delay, @hour + delay + length)
    }
    :schedule_whole_case(suit, delay, length) => {
      @schedule(@case_ids[suit], none, @hour + delay, @hour + delay + length)
    }
    :move(slot, shift, length) =>
      @move(slot % @hearings.size, @hour + shift, @hour + shift + length)
    :cancel(slot) => @cancel(slot % @hearings.size)
    :pass_an_hour => {
      wait(1h)
      @hour += 1
      for at in 0..@hearings.size {
        if @hearings[at].to == @hour { @hearings[at].record = @invitations(@hearings[at]) }
      }
    }
    :restart => {
      kill()
      start([])
    }
  }

  @take_attendance()
}

// Nobody is ever in the other side's room once they've had a seat at a hearing that had begun.
fn Model.take_attendance(edit self) {
  for hearing in copy @hearings {
    for Invitation { person_id, room, .. } in @invitations(hearing) {
      seat = Seated { case_id: hearing.case_id, person: person_id, room }
      if hearing.from <= @hour { @seated.push_unique(seat) }
      expect @seated.all(
        had => had.case_id != seat.case_id or had.person != person_id or had == seat
      )
    }
  }
}

fn Model.lawyer(self, at: Lawyer?) -> Int? { @people[try at].id }

// The two clerks take turns.
fn Model.clerk_on_duty(self) -> Person {
  if @history.size % 2 == 0 { Person { id: 1, client: clerk() } } else { @second_clerk }
}

fn Model.is_clerk(self, person: Person) -> Bool { person.id == 1 or person.id == @second_clerk.id }

fn Model.has_opposed(self, person: Int, case_id: Int, side: Side) -> Bool {
  @members.any(other => other.case_id == case_id and other.person == person and other.side != side)
}

fn Model.is_member(self, case_id: Int, person: Int) -> Bool {
  @members.any(member => member.case_id == case_id and member.person == person)
}

fn Model.add_party(edit self, case_id: Int, person: Int, side: Side) {
  reply = court.post_party(case_id, person, side.name)
  is_party =
    @parties.any(party => party.case_id == case_id and party.person == person and party.is_active)
  expect reply.status() == if is_party or @has_opposed(person, case_id, side) { 409 } else { 201 }
  if reply.status() != 201 { return }

  @members.push_unique(Member { case_id, person, side })
  if not @parties.any(party => party.case_id == case_id and party.person == person) {
    expect not @struck_party_ids.has(reply.int_at("id"))
    @parties.push(Party { id: reply.int_at("id"), case_id, person, side, recipient: person })
  }

  edit added = @parties.first_where(party => party.case_id == case_id and party.person == person)
    else panic("they have a party by now")
  added.is_active = true
  expect decoded<PartyView>(reply) == added.view()
}

// Returns false if the rules refuse it.
fn Model.hand_over(edit self, slot: Int, outgoing: Int?, incoming: Int?) -> Bool {
  was = copy @parties[slot]
  if not was.is_active or (outgoing is some(lawyer) and not was.lawyers.has(lawyer)) {
    return false
  }

  if incoming is some(lawyer) {
    if lawyer == was.person or @has_opposed(lawyer, was.case_id, was.side) { return false }
    if outgoing is none and was.lawyers.has(lawyer) { return false }
    @members.push_unique(Member { case_id: was.case_id, person: lawyer, side: was.side })
  }

  edit party = @parties[slot]
  needs_recipient = party.lawyers.is_empty() or outgoing == party.recipient
  party.lawyers = party.lawyers.filter(lawyer => outgoing != lawyer)
  if incoming is some(lawyer) {
    if not party.lawyers.has(lawyer) { party.lawyers.push(lawyer) }
    if needs_recipient { party.recipient = lawyer }
  } else if needs_recipient {
    party.recipient = if party.lawyers.is_empty() { party.person } else { party.lawyers[0] }
  }

  true
}

fn Model.substitute(
  edit self,
  slots: [Int],
  outgoing: Int?,
  incoming: Int?,
  names_parties: Bool = true,
) {
  selected = slots.map(slot => copy @parties[slot])
  case_ids = Set.of(selected.map(party => party.case_id)).keys()
  body = court.substitution(outgoing, incoming, case_ids.map(case_id => {
    ids = selected.filter(party => party.case_id == case_id).map(party => party.id)
    if names_parties { court.select(case_id, ids) } else { court.whole(case_id) }
  }))

  @record(body, slots, outgoing, incoming)
}

fn Model.retire(edit self, outgoing: Int, incoming: Int?, except: Int?) {
  body = court.in_all_cases(outgoing, incoming, except.map(case_id => [case_id]))
  clients = List.filled_by(@parties.size, at => at).filter(at => @parties[at].lawyers.has(outgoing))
  slots = clients.filter(at => except != @parties[at].case_id)
  is_stray = except is not none and slots == clients
  if incoming != outgoing and (is_stray or slots.is_empty()) {
    expect court.preview(body).text_at("code") == "not_counsel"
    expect court.record(body).text_at("code") == "not_counsel"
    return
  }

  @record(body, slots, outgoing, incoming)
}

// `body` selects the parties in `slots`. Each case is refused or handed over by itself. It returns
// any fingerprint.
fn Model.preview(self, body: Str, slots: [Int], outgoing: Int?, incoming: Int?) -> Text? {
  reply = court.preview(body)
  expect reply.status() == if outgoing == incoming { 400 } else { 200 }
  if reply.status() != 200 { return none }

  var after = copy self, refused = List<replies.Refused>(), accepted = List<Int>()
  for case_id in @case_ids {
    here = slots.filter(slot => @parties[slot].case_id == case_id)
    var tried = copy after, is_allowed = true
    for slot in here {
      if not tried.hand_over(slot, outgoing, incoming) { is_allowed = false }
    }

    if not is_allowed {
      alone = court.select(case_id, here.map(slot => @parties[slot].id))
      code = court.substitute(outgoing, incoming, [alone]).text_at("code")
      refused.push(replies.Refused { case_id, code })
    } else if not here.is_empty() {
      accepted.push(case_id)
      after = tried
    }
  }

  shown = decoded<Preview>(reply)
  expect shown.refused == refused
  expect shown.cases == accepted.map(case_id => report(self, after, case_id))
  expect shown.clashes == (incoming.map(lawyer => after.clashes(lawyer)) else [])
  expect (shown.fingerprint is not none) == refused.is_empty()
  shown.fingerprint
}

fn Model.record(edit self, body: Str, slots: [Int], outgoing: Int?, incoming: Int?) {
  fingerprint = @preview(body, slots, outgoing, incoming)
  selected = slots.map(slot => copy @parties[slot])
  case_ids = Set.of(selected.map(party => party.case_id)).keys()
  by = @clerk_on_duty()

  // Only the second clerk confirms the preview.
  confirmed = if by.id == @second_clerk.id { fingerprint } else { none }
  reply = by.client.post("/substitutions", court.with_field(body, "fingerprint", confirmed))
  var after = copy self, is_allowed = true
  for slot in slots {
    if not after.hand_over(slot, outgoing, incoming) { is_allowed = false }
  }

  expect reply.status() == if outgoing == incoming { 400 } else if is_allowed { 201 } else { 409 }
  if reply.status() != 201 { return }

  recorded = decoded<Recorded>(reply)
  expect recorded.cases == case_ids.sorted().map(case_id => report(self, after, case_id))
  expect recorded.clashes == (incoming.map(lawyer => after.clashes(lawyer)) else [])
  for case_id in case_ids {
    party_ids = selected.filter(party => party.case_id == case_id).map(party => party.id).sorted()
    after.history.push(Substituted {
      id: recorded.id,
      case_id,
      outgoing,
      incoming,
      party_ids,
      clerk: by.id,
    })
  }

  self = after
}

fn Model.designate(edit self, slot: Int, lawyer: Int) {
  before = copy self
  party = before.parties[slot]
  reply = court.put_recipient(party.case_id, party.id, lawyer)
  expect reply.status() == if party.lawyers.has(lawyer) { 200 } else { 409 }
  if reply.status() != 200 { return }

  @parties[slot].recipient = lawyer
  expect decoded<Report>(reply) == report(before, self, party.case_id)
}

fn Model.dismiss(edit self, slot: Int) {
  before = copy self
  party = before.parties[slot]
  reply = court.post_dismissal(party.case_id, party.id)
  expect reply.status() == if party.is_active { 200 } else { 409 }
  if reply.status() != 200 { return }

  @parties[slot] = Party { ..party, is_active: false, lawyers: [], recipient: party.person }
  expect decoded<Report>(reply) == report(before, self, party.case_id)
}

fn Model.is_still_in_case(self, case_id: Int, person: Int) -> Bool {
  @parties.any(party => {
    party.case_id == case_id
      and party.is_active
      and (party.person == person or party.lawyers.has(person))
  })
}

fn Model.is_on_the_record(self, case_id: Int, person: Int) -> Bool {
  @seated.any(seat => seat.case_id == case_id and seat.person == person) or @notices.any(notice => {
    party = @party_of(notice)
    party.case_id == case_id and (party.person == person or notice.delivered_to == person)
  })
}

fn Model.strike(edit self, case_id: Int, person: Int) {
  reply = court.strike(case_id, person)
  if not @is_member(case_id, person) {
    expect reply.status() == 404
  } else if @is_still_in_case(case_id, person) {
    expect reply.status() == 409 and reply.text_at("code") == "still_in_case"
  } else if @is_on_the_record(case_id, person) {
    expect reply.status() == 409 and reply.text_at("code") == "on_the_record"
  } else {
    expect reply.status() == 204
    theirs = @parties.filter(party => party.case_id == case_id and party.person == person)
    @struck_party_ids += theirs.map(party => party.id)
    @parties.retain(party => not theirs.has(party))
    @members.retain(member => member.case_id != case_id or member.person != person)
  }
}

fn Model.notify(edit self, slot: Int) {
  party = @parties[slot]
  @notices.push(Notice { id: court.new_notice(party.case_id, party.id), party_id: party.id })
}

fn Model.deliver(edit self, at: Int, by: Person) {
  recipient = @recipient(@notices[at])
  status = court.deliver(by.client, @notices[at].id, recipient).status()
  expect status == if @is_clerk(by) or by.id == recipient { 200 } else { 404 }
  if status == 200 { @notices[at].delivered_to = recipient }
}

fn Model.schedule(edit self, case_id: Int, party_ids: List<Int>?, from: Int, to: Int) {
  if to >= 24 { return }  // `court.hour` only names those of the first day.
  reply = court.post_hearing(case_id, from, to, party_ids)
  calls_dismissed =
    @parties.any(party => not party.is_active and (party_ids?.has(party.id) else false))
  expect reply.status() == if calls_dismissed { 409 } else { 201 }
  if reply.status() == 201 {
    @hearings.push(Hearing { id: reply.int_at("id"), case_id, party_ids, from, to })
  }
}

fn Model.move(edit self, at: Int, from: Int, to: Int) {
  if to >= 24 { return }
  hearing = copy @hearings[at]
  reply = court.put_time(hearing.id, court.hour(from), court.hour(to))
  if to <= @hour {
    expect reply.status() == 400
  } else if hearing.is_canceled {
    expect reply.status() == 409 and reply.text_at("code") == "hearing_canceled"
  } else if hearing.to <= @hour {
    expect reply.status() == 409 and reply.text_at("code") == "hearing_ended"
  } else {
    @hearings[at] = Hearing { ..hearing, from, to }
    expect reply.status() == 200 and decoded<Scheduled>(reply) == @hearings[at].view()
  }
}

fn Model.cancel(edit self, at: Int) {
  hearing = copy @hearings[at]
  status = court.post_cancellation(hearing.id).status()
  expect status == if hearing.is_canceled or hearing.to > @hour { 200 } else { 409 }
  if status == 200 { @hearings[at].is_canceled = true }
}

// ## What follows from the model

fn Party.standing(self) -> Text {
  if not @is_active { return "dismissed" }
  if @lawyers.is_empty() { "self_represented" } else { "represented" }
}

fn Party.view(self) -> PartyView {
  PartyView {
    id: @id,
    person_id: @person,
    side: @side,
    standing: @standing(),
    lawyer_ids: @lawyers,
    recipient_id: @recipient,
  }
}

fn Model.party_of(self, notice: Notice) -> Party {
  @parties.first_where(party => party.id == notice.party_id) else panic("its party was struck")
}

fn Model.recipient(self, notice: Notice) -> Int {
  notice.delivered_to else @party_of(notice).recipient
}

// They're in order of the people's ids.
fn Model.invitations(self, hearing: Hearing) -> List<Invitation> {
  if hearing.is_canceled { return [] }
  if hearing.record is some(kept) { return kept }

  var invited = Map<Int, Invitation>()
  for party in @parties {
    is_called = party.case_id == hearing.case_id and (hearing.party_ids?.has(party.id) else true)
    if not is_called or not party.is_active { continue }
    for person_id in [party.person] + party.lawyers {
      blank = Invitation { person_id, room: party.side, as_party: none, counsel_for: [] }
      edit invitation = invited.get_or_insert(person_id, blank)
      expect invitation.room == party.side
      if person_id == party.person {
        invitation.as_party = party.standing()
      } else {
        invitation.counsel_for.push(party.id)
      }
    }
  }

  invited.values().sorted_by(invitation => invitation.person_id)
}

fn invites(invitations: [Invitation], person: Int) -> Bool {
  invitations.any(invitation => invitation.person_id == person)
}

fn room(invitations: [Invitation], side: Side) -> List<Int> {
  invitations.filter(invitation => invitation.room == side).map(invitation => invitation.person_id)
}

fn Model.calendar(self) -> List<Hearing> {
  @hearings.sorted_by(hearing => (hearing.from, hearing.id))
}

fn Model.due(self, person: Int) -> List<Hearing> {
  @calendar().filter(hearing => hearing.to > @hour and invites(@invitations(hearing), person))
}

fn moment(hour: Int) -> Moment {
  time.parse(court.hour(hour)) else panic("that isn't an hour")
}

fn Model.clashes(self, person: Int) -> List<Clash> {
  due = @due(person)
  var chains = List<Clash>()
  for at, hearing in due {
    if due[..at].all(earlier => earlier.to <= hearing.from) { chains.push(Clash { hearings: [] }) }
    chains[chains.size - 1].hearings.push(Booking {
      hearing_id: hearing.id,
      case_id: hearing.case_id,
      starts_at: moment(hearing.from),
      ends_at: moment(hearing.to),
    })
  }

  chains.filter(chain => chain.hearings.size > 1)
}

// All that's different in one case.
fn report(before: Model, after: Model, case_id: Int) -> Report {
  var changes = Report { case_id, parties: [], redirected_notices: [], invitations: [] }
  for slot, party in after.parties {
    if party.case_id != case_id { continue }
    if party.view() != before.parties[slot].view() { changes.parties.push(party.view()) }
    for notice in after.notices {
      if notice.party_id == party.id and after.recipient(notice) != before.recipient(notice) {
        changes.redirected_notices.push(Redirected {
          notice_id: notice.id,
          recipient_id: party.recipient,
        })
      }
    }
  }

  for hearing in after.calendar() {
    (had, has) = (before.invitations(hearing), after.invitations(hearing))
    if hearing.case_id != case_id or had == has { continue }
    changes.invitations.push(Repair {
      hearing_id: hearing.id,
      issued: has.filter(each => not invites(had, each.person_id)),
      updated: has.filter(each => invites(had, each.person_id) and not had.has(each)),
      revoked: had.filter(each => not invites(has, each.person_id)),
    })
  }

  changes
}

// ## What each person is shown

// Returns none if they're told that there's no such thing.
fn shown<T: Json + Owned>(viewer: Person, path: Str) -> T? {
  reply = viewer.client.get(path)
  if reply.status() == 404 { return none }
  expect reply.status() == 200
  decoded<T>(reply)
}

fn listed<T: Json + Owned>(viewer: Person, path: Str) -> List<T>? {
  shown<Page<T>>(viewer, path)?.items
}

fn Model.case(self, id: Int) -> Case {
  number = if id == @case_ids[0] { "1" } else { "2" }
  Case { id, number, title: "Case {number}" }
}

fn Hearing.view(self) -> Scheduled {
  Scheduled {
    id: @id,
    case_id: @case_id,
    starts_at: moment(@from),
    ends_at: moment(@to),
    party_ids: @party_ids,
    is_canceled: @is_canceled,
  }
}

fn Model.sees_case(self, viewer: Person, case_id: Int) -> Bool {
  @is_clerk(viewer)
    or @parties.any(
      party => party.case_id == case_id
        and (party.person == viewer.id or party.lawyers.has(viewer.id))
    )
}

fn Model.sees_hearing(self, viewer: Person, hearing: Hearing) -> Bool {
  @is_clerk(viewer) or invites(@invitations(hearing), viewer.id)
}

fn Model.compare_cases(self, viewer: Person) {
  seen = @case_ids.filter(id => @sees_case(viewer, id))
  expect listed<Case>(viewer, "/cases") == seen.map(id => @case(id))
  expect court.search(viewer.client, "2") == seen.filter(id => @case(id).number == "2")
  for id in @case_ids {
    Case { number, title, .. } = @case(id)
    parties = @parties.filter(party => party.case_id == id)
    people = @people
      .filter(person => @is_member(id, person.id))
      .sorted_by(person => person.id)
      .map(person => Named { id: person.id, name: person.client.name })
    view = CaseView { id, number, title, parties: parties.map(party => party.view()), people }
    expect shown<CaseView>(viewer, "/cases/{id}") == if seen.has(id) { view } else { none }

    hearings =
      @calendar().filter(hearing => hearing.case_id == id and @sees_hearing(viewer, hearing))
    expect listed<Scheduled>(viewer, "/cases/{id}/hearings")
      == if seen.has(id) { hearings.map(hearing => hearing.view()) } else { none }
  }
}

fn Model.compare_history(self, viewer: Person) {
  for case_id in @case_ids {
    reply = viewer.client.get("/cases/{case_id}/substitutions")
    expect reply.status() == if @is_clerk(viewer) { 200 } else { 403 }
    if reply.status() != 200 { continue }

    history = decoded<Page<Entry>>(reply).items.map(entry => Substituted {
      id: entry.id,
      case_id,
      outgoing: entry.outgoing_id,
      incoming: entry.incoming_id,
      party_ids: entry.party_ids,
      clerk: entry.clerk_id,
    })

    expect history == @history.filter(entry => entry.case_id == case_id)
  }
}

fn Model.compare_hearings(self, viewer: Person) {
  for hearing in @hearings {
    invitations = @invitations(hearing)
    rooms = Side.all
      .map(side => Room { side, member_ids: room(invitations, side) })
      .filter(each => @is_clerk(viewer) or each.member_ids.has(viewer.id))
    view = HearingView { hearing: hearing.view(), invitations, rooms }
    expect shown<HearingView>(viewer, "/hearings/{hearing.id}")
      == if @sees_hearing(viewer, hearing) { view } else { none }
  }
}

fn Model.compare_notices(self, viewer: Person) {
  theirs = @notices.filter(notice => @is_clerk(viewer) or @recipient(notice) == viewer.id)
  found = decoded<Page<NoticeView>>(viewer.client.get("/notices")).items
  expect found.map(
    notice => (notice.id, notice.party_id, notice.recipient_id, notice.status == "delivered")
  )
    == theirs.map(
      notice => (notice.id, notice.party_id, @recipient(notice), notice.delivered_to is not none)
    )
  expect listed<NoticeView>(viewer, "/notices?status=pending&case_id={@case_ids[1]}")
    == found.filter(notice => notice.status == "pending" and notice.case_id == @case_ids[1])
}

fn Model.appearances(self, person: Int) -> List<Appearance> {
  @due(person).filter_map(hearing => {
    invitations = @invitations(hearing)
    theirs = try invitations.first_where(invitation => invitation.person_id == person)
    Appearance {
      hearing_id: hearing.id,
      case_id: hearing.case_id,
      case_number: @case(hearing.case_id).number,
      case_title: @case(hearing.case_id).title,
      starts_at: moment(hearing.from),
      ends_at: moment(hearing.to),
      room: theirs.room,
      as_party: theirs.as_party,
      counsel_for: theirs.counsel_for,
    }
  })
}

fn Model.compare_calendar(self, viewer: Person, person: Int) {
  may_see = @is_clerk(viewer) or viewer.id == person
  expect listed<Appearance>(viewer, "/accounts/{person}/appearances")
    == if may_see { @appearances(person) } else { none }
  expect shown<Clashes>(viewer, "/accounts/{person}/clashes")?.clashes
    == if may_see { @clashes(person) } else { none }
}

fn Model.caseload(self, person: Int) -> List<CaseloadItem> {
  @case_ids.filter_map(case_id => {
    clients = @parties.filter(party => party.case_id == case_id and party.lawyers.has(person))
    side = try clients.first()?.side
    Case { number, title, .. } = @case(case_id)
    CaseloadItem {
      case_id,
      number,
      title,
      side,
      party_ids: clients.map(party => party.id).sorted(),
    }
  })
}

fn Model.compare_caseload(self, viewer: Person, person: Int) {
  expect listed<CaseloadItem>(viewer, "/accounts/{person}/caseload")
    == if @is_clerk(viewer) or viewer.id == person { @caseload(person) } else { none }
}

// Compares all that this person is shown, and what they get by asking about each of `asks_about`.
fn Model.compare(self, viewer: Person, asks_about: [Person]) {
  @compare_cases(viewer)
  @compare_history(viewer)
  @compare_hearings(viewer)
  @compare_notices(viewer)
  for person in asks_about {
    @compare_calendar(viewer, person.id)
    @compare_caseload(viewer, person.id)
  }
}

// Each person asks about themselves, and about one other: each lawyer is paired with a litigant,
// who may be a client, an opponent or a stranger.
fn Model.compare_everyone(self) {
  for at, person in @people { @compare(person, [person, @people[(at + 4) % @people.size]]) }
}

test "the server agrees with a plain model" (steps: Steps) {
  set_time_limit(5m)
  with_server(() => {
    var model = set_up()
    for step in steps {
      model.take_step(step)
      model.compare(model.clerk_on_duty(), model.people[..4])
    }

    model.compare_everyone()
  })
}

// Generated steps seldom strike anyone by themselves.
test "whatever has happened, just those who aren't on the record can change sides" (steps: Steps) {
  set_time_limit(5m)
  with_server(() => {
    var model = set_up()
    for step in steps { model.take_step(step) }
    for slot in 0..model.parties.size { model.dismiss(slot) }
    for Member { case_id, person, side } in copy model.members {
      model.strike(case_id, person)
      model.add_party(case_id, person, if side is :plaintiff { :defendant } else { :plaintiff })
    }

    model.take_attendance()
    model.compare(model.clerk_on_duty(), model.people)
  })
}

// In the first case, Ann, Bo and Cy have slots 0 to 2. Lee, Mia, Noor and Omar are lawyers 0 to 3.
const stories: List<List<Step>> = [
  // Lee leaves Ann and then Bo, after one of Ann's notices was delivered and one hearing has ended.
  [
    :acknowledge(0, 4),
    :acknowledge(0, 0),
    :notify(0),
    :pass_an_hour,
    :pass_an_hour,
    :replace(0, 2),
    :acknowledge(2, 0),
    :replace(1, none),
  ],
  // Lee withdraws from Ann alone, so the whole case's hearing has the same people in new
  // capacities.
  [:replace(0, none), :join(0, 0)],
  // Noor is Ann's co-counsel and Omar is Bo's. Noor then takes over all of Lee's clients.
  [
    :join(0, 2),
    :join(1, 3),
    :designate(0, 2),
    :notify(1),
    :designate(1, 3),
    :replace_all(0, 2),
    :hand_over_two(0, 1, 2, none),
  ],
  // Noor is a defendant who also represents Cy, who is dismissed and added again.
  [
    :add_party(0, 2, :defendant),
    :replace(2, 2),
    :join(6, 2),
    :notify(2),
    :dismiss(2),
    :schedule(2, 1, 1),
    :add_party(0, 6, :defendant),
    :dismiss(6),
  ],
  // Ann comes back after one of her hearings has ended, and while the other is under way.
  [:dismiss(0), :pass_an_hour, :pass_an_hour, :add_party(0, 4, :plaintiff), :join(0, 2)],
  // Cy and Mia are struck before their hearings, and change sides. The hearing that named Cy
  // doesn't invite him again. Bo is struck too, while Lee stays on for Ann.
  [
    :dismiss_and_strike(2),
    :add_party(0, 6, :plaintiff),
    :join(0, 1),
    :dismiss_and_strike(1),
    :strike(0, 5),
  ],
  // Noor leaves before a hearing begins, Omar during it, and Mia once it has ended, so only Noor is
  // struck. So is Dee, who came and went after it. Ann's notice keeps her on the record.
  [
    :replace(1, 2),
    :replace(1, 3),
    :dismiss(0),
    :pass_an_hour,
    :replace(1, none),
    :strike(0, 3),
    :cancel(1),
    :pass_an_hour,
    :dismiss_and_strike(2),
    :strike(0, 2),
    :add_party(0, 7, :defendant),
    :dismiss_and_strike(6),
    :strike(0, 4),
  ],
  // What puts someone on the record in one case doesn't in the other.
  [
    :deliver(0),
    :notify(1),
    :schedule(2, 0, 1),
    :dismiss_and_strike(2),
    :dismiss_and_strike(5),
    :replace(3, none),
    :dismiss_and_strike(4),
  ],
  // Nobody crosses sides, even by joining both at once, or after leaving.
  [
    :hand_over_two(0, 2, none, 2),
    :replace_all(2, none),
    :join(0, 1),
    :add_party(0, 1, :plaintiff),
    :hand_over_two(5, 0, none, 3),
  ],
  // Noor opposes Lee in the second case, so she only takes over from him in the first. He then
  // withdraws from what's left, and Omar takes all of Mia's clients.
  [
    :join(5, 2),
    :retire(0, 2, none),
    :retire(0, 2, 1),
    :retire(0, none, 0),
    :retire(0, none, none),
    :retire(1, 3, none),
  ],
  // Hearings are scheduled, canceled and outlived while Dee is added and Noor's clashes change.
  [
    :schedule_whole_case(1, 3, 3),
    :cancel(2),
    :add_party(1, 7, :defendant),
    :replace_all(2, 2),
    :pass_an_hour,
    :pass_an_hour,
    :cancel(0),
    :cancel(2),
    :replace_all(2, 3),
  ],
  // A hearing is put off once it has begun, so Cy and Mia stay on the record. Another is cut short,
  // and then ends at its new time. Neither it nor a canceled one moves again.
  [
    :pass_an_hour,
    :move(0, 3, 1),
    :dismiss_and_strike(2),
    :move(2, -1, 2),
    :pass_an_hour,
    :replace_all(0, 2),
    :move(2, 1, 1),
    :cancel(3),
    :move(3, 1, 1),
  ],
]

// Generated steps seldom get this far, and are only compared for everyone at their end.
test "everyone is shown what the model says, after each step of a story" {
  set_time_limit(5m)
  steps = stories[each(0..stories.size)]
  with_server(() => {
    var model = set_up()
    for step in steps {
      model.take_step(step)
      model.compare(model.clerk_on_duty(), model.people)
      model.compare_everyone()
    }
  })
}
