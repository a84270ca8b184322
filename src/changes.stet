// Works out what follows from a change to some cases' rosters, and saves that or previews it. Every
// change to a roster goes through `make_all`, which keeps notices and invitations in step with it.
import error
import json { Json }
import server/db { Tx }
import server/http { Staff }
import ./access { Locked }
import ./case_files { Edit }
import ./endings { OpenHearing, Timing }
import ./invitations { Repair }
import ./notices { Redirected }
import ./parties { PartyView }
import ./refusals { Refused }
import ./rosters { Refusal, Roster }

// Each read is a round trip to the database, while writes are sent along with the next read. So one
// read covers many cases or hearings, but not so many that the largest would fill memory.
const batch_size = 50

// What a change did to one case. It only lists what's different.
pub data Report is Json {
  case_id: Int,
  parties: List<PartyView>,
  redirected_notices: List<Redirected>,
  invitations: List<Repair>,
}

// The ids of the hearings to which it issues this person an invitation.
pub fn Report.hearings_issued_to(self, person_id: Int) -> List<Int> {
  @invitations
    .filter(repair => repair.issued.any(invitation => invitation.person_id == person_id))
    .map(repair => repair.hearing_id)
}

// Applies `apply` to the case's roster, saves the difference, and repairs what depends on it.
pub fn make(
  edit tx: Tx,
  locked: Locked,
  case_id: Int,
  apply: fn(edit Roster) fails Refusal,
) -> Report {
  var timing = Timing()
  make_all(edit tx, locked, [case_id], (_, roster) => apply(edit roster), edit timing)[0]
}

// The same for several cases, in turn. `apply` is also given the case's id.
pub fn make_all(
  edit tx: Tx,
  locked: Locked,
  case_ids: [Int],
  apply: fn(Int, edit Roster) fails Refusal,
  edit timing: Timing,
) -> List<Report> {
  require Set.of(case_ids).size == case_ids.size

  var reports = work_out(
    edit tx,
    locked.clerk,
    case_ids,
    locked.case_ids,
    apply,
    on_refusal: (case_id, refusal) => fail refusals.as_error(case_id, refusal),
    on_plan: (same, plan) => save(edit same, locked, plan, edit timing),
  )

  // A hearing that will end before the commit isn't rebuilt after all (src/endings.stet).
  ended = timing.settle(edit tx, locked)
  for edit report in reports {
    report.invitations.retain(repair => not ended.has(repair.hearing_id))
  }

  reports
}

fn save(edit tx: Tx, locked: Locked, plan: Plan, edit timing: Timing) {
  for case_id, each in plan.edits { case_files.save_roster(edit tx, locked, case_id, each) }
  notices.redirect(edit tx, locked, plan.reports.flat_map(report => report.redirected_notices))
  for id, hearing in plan.hearings {
    if hearing.has_ended { endings.close(edit tx, locked, id) }
  }

  for report in plan.reports {
    for repair in report.invitations {
      timing.save(edit tx, locked, plan.hearings[repair.hearing_id], repair)
    }
  }
}

// Returns the cases that `make_all` would refuse, and what it would report for the rest.
pub fn preview_all(
  edit tx: Tx,
  clerk: Staff<Text>,
  case_ids: [Int],
  apply: fn(Int, edit Roster) fails Refusal,
) -> (List<Refused>, List<Report>) {
  existing = Set.of(tx.all<Int>("select id from {access.cases(clerk)} where id in ({case_ids})"))
  var refused = List<Refused>()
  reports = work_out(
    edit tx,
    clerk,
    case_ids,
    existing,
    apply,
    on_refusal: (case_id, refusal) => refused.push(refusals.as_listed(case_id, refusal)),
    on_plan: (_, _) => {},
  )

  (refused, reports)
}

// A change and its preview both come from here, so they agree. It only reads, a batch of cases at a
// time, and gives each batch's plan to `on_plan`. A case that's refused is left out.
fn work_out(
  edit tx: Tx,
  clerk: Staff<Text>,
  case_ids: [Int],
  existing: Set<Int>,
  apply: fn(Int, edit Roster) fails Refusal,
  on_refusal: fn(Int, Refusal) fails error.Error,
  on_plan: fn(edit Tx, Plan) fails error.Error,
) -> List<Report> {
  var reports = List<Report>()
  for batch in case_ids.chunks(batch_size) {
    stored = case_files.read_stored(edit tx, clerk, batch)
    var edits = Map<Int, Edit>()
    for case_id in batch {
      if not existing.has(case_id) {
        on_refusal(case_id, :no_such_case)
        continue
      }

      before = stored.roster(case_id)
      var after = copy before
      apply(case_id, edit after) catch refusal {
        on_refusal(case_id, refusal)
        continue
      }

      edits[case_id] = Edit { before, after }
    }

    plan = plan_for(edit tx, clerk, edits)
    on_plan(edit tx, plan)
    reports += take plan.reports
  }

  reports
}

// Some cases' edits and open hearings, each by id, and what follows from those edits.
data Plan { edits: Map<Int, Edit>, hearings: Map<Int, OpenHearing>, reports: List<Report> }

fn plan_for(edit tx: Tx, clerk: Staff<Text>, take edits: Map<Int, Edit>) -> Plan {
  changed = Map.of_pairs(edits.map((case_id, each) => (case_id, each.changed())))
  redirected = notices.misdirected(edit tx, clerk, changed.values().join([]))

  open = endings.open_hearings(edit tx, clerk, edits.keys())
  repairs = find_repairs(edit tx, clerk, edits, open.filter(hearing => not hearing.has_ended))
  Plan {
    edits,
    hearings: Map.of(open, hearing => (hearing.id, hearing)),
    reports: changed.map((case_id, parties) => Report {
      case_id,
      parties: parties.map(party => party.view()),
      redirected_notices: parties.flat_map(party => redirected.get(party.id) else []),
      invitations: repairs.get(case_id) else [],
    }),
  }
}

// Returns them by the ids of their cases.
fn find_repairs(
  edit tx: Tx,
  clerk: Staff<Text>,
  edits: Map<Int, Edit>,
  hearings: [OpenHearing],
) -> Map<Int, List<Repair>> {
  var repairs = Map<Int, List<Repair>>()
  for batch in hearings.chunks(batch_size) {
    stored = case_files.read_invitations(edit tx, clerk, batch.map(hearing => hearing.id))
    for OpenHearing { id, case_id, party_ids, .. } in batch {
      wanted = invitations.for_hearing(edits[case_id].after, party_ids)
      repair = invitations.repair(id, stored.get(id) else [], wanted)
      if not repair.is_empty() { repairs.get_or_insert(case_id, []).push(repair) }
    }
  }

  repairs
}
