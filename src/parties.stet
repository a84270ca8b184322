// A party to a case: who represents it, and who receives its notices.
import json { Json }
import sql { Row }

pub type Side = plaintiff | defendant
pub Side is Json
pub Side is Row

pub type Standing = represented | self_represented | dismissed
pub Standing is Json
pub Standing is Row

// The parties that a request selects. An empty list is refused, so it can't be taken for them all.
pub type Ids = List<Int>
  where not it.is_empty() and Set.of(it).size == it.size,
    "must name at least one party, and each only once"

// People are known by the ids of their accounts.
pub type Party {
  pub readonly id: Int,
  pub readonly person: Int,
  pub readonly side: Side,
  pub readonly is_active: Bool,
  pub readonly lawyers: List<Int>,  // The longest serving is first.
  pub readonly recipient: Int,
}
  // Notices go to one of its own lawyers, or to the party itself if it has none.
  claim if @lawyers.is_empty() { @recipient == @person } else { @lawyers.has(@recipient) }
  claim @is_active or @lawyers.is_empty()

pub Party is Row {
  person as "person_id"
  lawyers as "lawyer_ids"
  recipient as "recipient_id"
}

pub fn Party.new(id: Int, person: Int, side: Side) -> Party {
  Party { id, person, side, is_active: true, lawyers: [], recipient: person }
}

pub fn Party.standing(self) -> Standing {
  claim (result == :self_represented) == (@is_active and @lawyers.is_empty())
  claim (result == :represented) == (@is_active and not @lawyers.is_empty())

  if not @is_active {
    :dismissed
  } else if @lawyers.is_empty() {
    :self_represented
  } else {
    :represented
  }
}

pub data PartyView is Json {
  id: Int,
  person_id: Int,
  side: Side,
  standing: Standing,
  lawyer_ids: List<Int>,
  recipient_id: Int,
}

pub fn Party.view(self) -> PartyView {
  PartyView {
    id: @id,
    person_id: @person,
    side: @side,
    standing: @standing(),
    lawyer_ids: @lawyers,
    recipient_id: @recipient,
  }
}

// With no outgoing lawyer, one joins. With no incoming lawyer, one withdraws.
pub data Handover { outgoing: Int?, incoming: Int? }

// An incoming lawyer who is co-counsel already keeps their seniority.
pub fn Party.hand_over(edit self, handover: Handover) {
  require @is_active
  claim @id == old @id and @person == old @person and @side == old @side
  claim @is_active == old @is_active
  claim every lawyer: Int {
    @lawyers.has(lawyer)
      == (handover.incoming == lawyer
        or ((old @lawyers).has(lawyer) and handover.outgoing != lawyer))
  }

  // Notices stay with a lawyer who stays, and otherwise go to the incoming lawyer if there is one.
  spec recipient_stays = (old @lawyers).has(old @recipient) and handover.outgoing != old @recipient
  claim if recipient_stays { @recipient == old @recipient }
  claim if not recipient_stays and handover.incoming is some(lawyer) { @recipient == lawyer }

  @lawyers.retain(lawyer => handover.outgoing != lawyer)
  if not @lawyers.has(@recipient) {
    @recipient = handover.incoming else @lawyers.first() else @person
  }

  if handover.incoming is some(lawyer) { @lawyers.push_unique(lawyer) }
}

pub fn Party.designate(edit self, lawyer: Int) {
  require @lawyers.has(lawyer)

  @recipient = lawyer
}

// Its lawyers are released, so any notices that it's still owed go to the party itself.
pub fn Party.dismiss(edit self) {
  @is_active = false
  @lawyers.clear()
  @recipient = @person
}
