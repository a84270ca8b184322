// A party to a case: who represents it, and who receives its notices.
import json { Json }
import sql { Row }

pub type Side = plaintiff | defendant
pub Side is Json
pub Side is Row

pub type Standing = represented | self_represented | dismissed
pub Standing is Json
pub Standing is Row

// The parties that a request selects. An empty list is refused, so it can't be taken for them all.
pub type Ids = List<Int>
  where not it.is_empty() and Set.of(it).size == it.size,
    "must name at least one party, and each only once"

// People are known by the ids of their accounts.
pub type Party {
  pub readonly id: Int,
  pub readonly person: Int,
  pub readonly side: Side,
  pub readonly is_active: Bool,
  pub readonly lawyers: List<Int>,  // The longest serving is first.
  pub readonly recipient: Int,
}
  // Notices go to one of its own lawyers, or to the party itself if it has none.
  claim if @lawyers.is_empty() { @recipient == @person } else { @lawyers.has(@recipient) }
  claim @is_active or @lawyers.is_empty()

pub Party is Row {
  person as "person_id"
  lawyers as "lawyer_ids"
  recipient as "recipient_id"
}

pub fn Party.new(id: Int, person: Int, side: Side) -> Party {
  Party { id, person, side, is_active: true, lawyers: [], recipient: person }
}

pub fn Party.standing(self) -> Standing {
  claim (result == :self_represented) == (@is_active and @lawyers.is_empty())
  claim (result == :represented) == (@is_active and not @lawyers.is_empty())

  if not @is_active {
    :dismissed
  } else if @lawyers.is_empty() {
    :self_represented
  } else {
    :represented
  }
}

pub data PartyView is Json {
  id: Int,
  person_id: Int,
  side: Side,
  standing: Standing,
  lawyer_ids: List<Int>,
  recipient_id: Int,
}

pub fn Party.view(self) -> PartyView {
  PartyView {
    id: @id,
    person_id: @person,
    side: @side,
    standing: @standing(),
    lawyer_ids: @lawyers,
    recipient_id: @recipient,
  }
}

// With no outgoing lawyer, one joins. With no incoming lawyer, one withdraws.
pub data Handover { outgoing: Int?, incoming: Int? }

// What a handover makes of a party.
pub spec fn is_handed_over(was: Party, now: Party, handover: Handover) -> Bool {
  now.id == was.id
    and now.person == was.person
    and now.side == was.side
    and now.is_active == was.is_active
    and has_new_lawyers(was, now, handover)
    and has_new_recipient(was, now, handover)
}

// It loses the outgoing lawyer, gains the incoming one, and keeps the rest.
spec fn has_new_lawyers(was: Party, now: Party, handover: Handover) -> Bool {
  every lawyer: Int {
    now.lawyers.has(lawyer)
      == (handover.incoming == lawyer or (was.lawyers.has(lawyer) and handover.outgoing != lawyer))
  }
}

// Notices stay with a lawyer who stays. Otherwise they go to the incoming lawyer, or to the longest
// serving who is left, or to the party itself.
spec fn has_new_recipient(was: Party, now: Party, handover: Handover) -> Bool {
  staying = was.lawyers.filter(lawyer => handover.outgoing != lawyer)
  if staying.has(was.recipient) { return now.recipient == was.recipient }
  if handover.incoming is some(lawyer) { return now.recipient == lawyer }
  now.recipient == if staying.is_empty() { was.person } else { staying[0] }
}

pub fn Party.hand_over(edit self, handover: Handover) {
  require @is_active
  claim is_handed_over(old self, self, handover)

  // Those who stay keep their seniority, even an incoming lawyer who is co-counsel already.
  claim (old @lawyers).filter(lawyer => handover.outgoing != lawyer).is_prefix_of(@lawyers)

  @lawyers.retain(lawyer => handover.outgoing != lawyer)
  if not @lawyers.has(@recipient) {
    @recipient = handover.incoming else @lawyers.first() else @person
  }

  if handover.incoming is some(lawyer) { @lawyers.push_unique(lawyer) }
}

pub fn Party.designate(edit self, lawyer: Int) {
  require @lawyers.has(lawyer)

  @recipient = lawyer
}

// Its lawyers are released, so any notices that it's still owed go to the party itself.
pub fn Party.dismiss(edit self) {
  @is_active = false
  @lawyers.clear()
  @recipient = @person
}
