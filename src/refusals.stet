// What a client is told when a change to a case is refused.
import error
import json { Json }
import ./rosters { Refusal }

// A refusal as a preview lists it.
pub data Refused is Json { case_id: Int, code: Text }

pub fn as_listed(case_id: Int, refusal: Refusal) -> Refused {
  Refused { case_id, code: "{refusal}" }
}

pub fn as_error(case_id: Int, refusal: Refusal) -> error.Error {
  reason: error.Sentence = match refusal {
    :no_such_case => return error.not_found("there's no case {case_id}")  // This one has no code.
    :no_such_party => "case {case_id} has no such party"
    :already_a_party => "that person is already a party to case {case_id}"
    :too_many_parties => "case {case_id} can't have any more parties"
    :opposing_sides => "that would put someone on both sides of case {case_id}"
    :not_counsel => "the lawyer doesn't represent the selected party in case {case_id}"
    :already_counsel => "the lawyer already represents the selected party in case {case_id}"
    :own_counsel => "a party to case {case_id} would be its own counsel"
    :party_dismissed => "the selected party has been dismissed from case {case_id}"
    :no_such_person => "case {case_id} has no such person"
    :still_in_case => "that person is still a party or counsel in case {case_id}"
    :on_the_record => "a hearing or a notice has put that person on the record of case {case_id}"
  }

  error.new(
    if refusal is :no_such_party | :no_such_person { 404 } else { 409 },
    reason,
    code: "{refusal}",
  )
}
