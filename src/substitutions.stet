// A clerk records that a lawyer is replaced, joins or withdraws, in any number of cases at once.
import error
import json { Json }
import sql { Row }
import server/db { Page, Tx }
import server/http { Created, Staff }
import server/owned
import server/row
import server/verbs { Verbs }
import ./access
import ./accounts
import ./appearances
import ./case_files
import ./caseloads { max_cases }
import ./clashes { Clash }
import ./endings { Timing }
import ./fingerprints
import ./parties { Handover }
import ./refusals { Refused }
import ./changes { Report }

pub fn add_routes(edit router: http.Router<Text>) {
  router.change("POST /substitutions", record)
  router.query("POST /substitutions/preview", preview)
  router.query("GET /cases/:id/substitutions", list_for_case)
}

// ## The request

// Without `party_ids`, it selects every party that the outgoing lawyer represents in the case.
data Selection is Json { case_id: Int, party_ids: parties.Ids? = none }

type Selections = List<Selection>
  where 1 <= it.size <= max_cases
      and Set.of(it.map(selection => selection.case_id)).size == it.size,
    "must name 1 to 1000 cases, and each only once"

// A request as it's sent. Only `checked` looks inside one.
data NewSubstitution is Json {
  outgoing_id: Int? = none,
  incoming_id: Int? = none,
  cases: Selections? = none,
  all_cases: Bool = false,
  except_case_ids: List<Int>? = none,
  fingerprint: Text? = none,
}

// Either the cases that are named, or a lawyer's whole caseload apart from some.
type Scope = named([Selection]) | caseload(lawyer: Int, excepted: [Int])

data Substitution { handover: Handover, scope: Scope, fingerprint: Str? }

fn checked(edit tx: Tx, clerk: Staff<Text>, new: NewSubstitution) -> Substitution {
  if new.outgoing_id == new.incoming_id {
    fail error.bad_request("name an outgoing lawyer, an incoming lawyer, or two different lawyers")
  }

  scope: Scope = if new.cases is some(named) {
    if new.all_cases or new.except_case_ids is not none {
      fail error.bad_request("cases can't be sent with all_cases or except_case_ids")
    }

    if new.outgoing_id is none and named.any(selection => selection.party_ids is none) {
      fail error.bad_request("with no outgoing lawyer, each case needs its party_ids")
    }

    :named(named)
  } else if new.all_cases {
    lawyer = new.outgoing_id else fail error.bad_request("all_cases needs an outgoing lawyer")
    :caseload(lawyer, new.except_case_ids else [])
  } else {
    fail error.with_field(error.bad_request("is needed, unless all_cases is true"), "cases")
  }

  for (field, named) in [("outgoing_id", new.outgoing_id), ("incoming_id", new.incoming_id)] {
    if named is some(lawyer) {
      accounts.check_role(edit tx, clerk, field, lawyer, [:lawyer])
    }
  }

  handover = Handover { outgoing: new.outgoing_id, incoming: new.incoming_id }
  Substitution { handover, scope, fingerprint: new.fingerprint }
}

// Returns them by the ids of their cases. None stands for all of the outgoing lawyer's clients.
fn selected_parties(edit tx: Tx, clerk: Staff<Text>, scope: Scope) -> Map<Int, parties.Ids?> {
  match scope {
    :named(cases) => Map.of(cases, selection => (selection.case_id, selection.party_ids))
    :caseload(lawyer, excepted) => {
      Map.of(caseloads.select_all(edit tx, clerk, lawyer, excepted), case_id => (case_id, none))
    }
  }
}

// ## Recording

// `clashes` are the incoming lawyer's in all of their cases, selected or not. They refuse nothing.
data Recorded is Json { id: Int, cases: List<Report>, clashes: List<Clash> }

// This is one transaction, so a refusal in any case undoes them all, and so does a stale
// fingerprint.
fn record(clerk: Staff<Text>, edit tx: Tx, new: NewSubstitution) -> Created<Recorded> {
  Substitution { handover, scope, fingerprint } = checked(edit tx, clerk, new)
  Created(match fingerprint {
    some(previewed) => confirm(edit tx, clerk, handover, scope, previewed)
    none => carry_out(edit tx, clerk, handover, scope).reply
  })
}

// Carries it out, and then fails unless it did just what was previewed.
fn confirm(
  edit tx: Tx,
  clerk: Staff<Text>,
  handover: Handover,
  scope: Scope,
  previewed: Str,
) -> Recorded {
  done = carry_out(edit tx, clerk, handover, scope) catch error.Error {
    status: 404 | 409,
    source: :app,
    ..,
  } {
    fail stale_preview()
  }

  if fingerprints.of(handover, done.reply.cases, done.reply.clashes) != previewed {
    endings.wait_until(edit tx, done.as_of)
    fail stale_preview()
  }

  done.reply
}

fn stale_preview() -> error.Error {
  error.conflict(
    "it wouldn't do what that preview showed, so preview it again",
    code: "preview_is_stale",
  )
}

// The reply leaves out the hearings that end by `as_of`.
data Done { reply: Recorded, as_of: Moment }

data CaseRow is Row { substitution_id: Int, case_id: Int, party_ids: List<Int> }

fn carry_out(edit tx: Tx, clerk: Staff<Text>, handover: Handover, scope: Scope) -> Done {
  // No caseload grows while its lawyer is locked. But a dismissal can shrink one until its cases
  // are locked too, so they're selected again.
  access.lock_lawyers(edit tx, clerk, [handover.outgoing, handover.incoming].filter_map(id => id))
  locked = access.lock_cases(edit tx, clerk, selected_parties(edit tx, clerk, scope).keys())
  selected = selected_parties(edit tx, clerk, scope)
  endings.keep_to_time_limit(edit tx, locked)

  id = row.required(tx.execute_one<Int>("""
    insert into {access.substitutions(clerk)} (outgoing_id, incoming_id, clerk_id)
    values ({handover.outgoing}, {handover.incoming}, {access.account_id(clerk.id)}) returning id
    """))

  var timing = match handover.incoming {
    some(lawyer) => Timing.with_clashes_of(edit tx, clerk, lawyer)
    none => Timing()
  }

  reports = changes.make_all(edit tx, locked, selected.keys().sorted(), (case_id, roster) => {
    roster.substitute(handover, selected[case_id])
  }, edit timing)

  for report in reports {
    tx.insert(access.substituted_cases(clerk), CaseRow {
      substitution_id: id,
      case_id: report.case_id,
      party_ids: report.parties.map(party => party.id),
    })
  }

  as_of = timing.as_of(edit tx)
  clashes = match handover.incoming {
    some(lawyer) => appearances.clashes_as_of(edit tx, clerk, lawyer, as_of)
    none => []
  }

  Done { reply: Recorded { id, cases: reports, clashes }, as_of }
}

// ## Previewing

data Preview is Json {
  refused: List<Refused>,
  cases: List<Report>,
  clashes: List<Clash>,
  fingerprint: Text?,
}

fn preview(clerk: Staff<Text>, edit tx: Tx, new: NewSubstitution) -> Preview {
  Substitution { handover, scope, .. } = checked(edit tx, clerk, new)
  selected = selected_parties(edit tx, clerk, scope)
  (refused, reports) = changes.preview_all(
    edit tx,
    clerk,
    selected.keys().sorted(),
    (case_id, roster) => { roster.substitute(handover, selected[case_id]) },
  )

  // An incoming lawyer never loses an invitation, so the reports can only add to theirs.
  clashes = match handover.incoming {
    some(lawyer) => {
      added = reports.flat_map(report => report.hearings_issued_to(lawyer))
      appearances.clashes_with(edit tx, clerk, lawyer, added)
    }
    none => []
  }

  fingerprint = if refused.is_empty() { fingerprints.of(handover, reports, clashes) } else { none }
  Preview { refused, cases: reports, clashes, fingerprint }
}

// ## A case's history

data Entry is Row {
  id: Int,
  outgoing_id: Int?,
  incoming_id: Int?,
  party_ids: List<Int>,
  clerk_id: Int,
  recorded_at: Moment,
}

Entry is Json { writes_null = true }

fn list_for_case(
  clerk: Staff<Text>,
  edit tx: Tx,
  id: Int,
  paging: owned.Wanted<100>,
) -> Page<Entry> {
  case_files.check_exists(edit tx, clerk, id)
  entries: sql.Rows<Entry> = """
    select id, outgoing_id, incoming_id, party_ids, clerk_id, recorded_at
    from {access.substitutions(clerk)} join {access.substituted_cases(clerk)} on substitution_id = id
    where case_id = {id}
    """
  tx.page<Entry>(entries, "id", paging.page())
}
