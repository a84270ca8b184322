// Works out what follows from a change to some cases' rosters, and saves that or previews it. Every
// change to a roster goes through `make_all`, which keeps notices and invitations in step with it.
import error
import json { Json }
import sql { Row }
import server/db { Tx }
import server/http { Staff }
import ./access { Locked }
import ./case_files { Edit }
import ./database
import ./invitations { Repair }
import ./notices { Redirected }
import ./parties { PartyView }
import ./refusals { Refused }
import ./rosters { Refusal, Roster }
import ./windows

// Each read is a round trip to the database, while writes are sent along with the next read. So one
// read covers many cases or hearings, but not so many that the largest would fill memory.
const batch_size = 50

data OpenHearing is Row {
  id: Int,
  case_id: Int,
  party_ids: List<Int>?,
  starts_at: Moment,
  ends_at: Moment,
  has_ended: Bool,
  is_imminent: Bool,  // It could start or end before the change commits.
}

// What a change did to one case. It only lists what's different.
pub data Report is Json {
  case_id: Int,
  parties: List<PartyView>,
  redirected_notices: List<Redirected>,
  invitations: List<Repair>,
}

// The ids of the hearings to which it issues this person an invitation.
pub fn Report.hearings_issued_to(self, person_id: Int) -> List<Int> {
  @invitations
    .filter(repair => repair.issued.any(invitation => invitation.person_id == person_id))
    .map(repair => repair.hearing_id)
}

// Applies `apply` to the case's roster, saves the difference, and repairs what depends on it.
pub fn make(
  edit tx: Tx,
  locked: Locked,
  case_id: Int,
  apply: fn(edit Roster) fails Refusal,
) -> Report {
  make_all(edit tx, locked, [case_id], (_, roster) => apply(edit roster)).reports[0]
}

// If hearings are about to end, the reports are right for a commit that's no earlier than `as_of`.
pub data Changed { reports: List<Report>, as_of: Moment? }

// The same for several cases, in turn. `apply` is also given the case's id. `other_ends` are those
// of any other imminent hearings that the caller will report.
pub fn make_all(
  edit tx: Tx,
  locked: Locked,
  case_ids: [Int],
  apply: fn(Int, edit Roster) fails Refusal,
  other_ends: [Moment] = [],
) -> Changed {
  require Set.of(case_ids).size == case_ids.size

  began = Clock.monotonic()
  var held = List<HeldBack>()
  var reports = work_out(
    edit tx,
    locked.clerk,
    case_ids,
    locked.case_ids,
    apply,
    on_refusal: (case_id, refusal) => fail refusals.as_error(case_id, refusal),
    on_plan: (same, plan) => held += save(edit same, locked, plan),
  )

  ends = held.map(each => each.hearing.ends_at) + other_ends
  if ends.is_empty() { return Changed { reports, as_of: none } }

  now = database.now(edit tx)
  window = windows.among(ends, now, now + windows.allowance(Clock.monotonic() - began))
  ended = save_held_back(edit tx, locked, held, now, window)
  for edit report in reports {
    report.invitations.retain(repair => not ended.has(repair.hearing_id))
  }

  Changed { reports, as_of: window.opens_at }
}

// Returns the cases that `make_all` would refuse, and what it would report for the rest.
pub fn preview_all(
  edit tx: Tx,
  clerk: Staff<Text>,
  case_ids: [Int],
  apply: fn(Int, edit Roster) fails Refusal,
) -> (List<Refused>, List<Report>) {
  existing = Set.of(tx.all<Int>("select id from {access.cases(clerk)} where id in ({case_ids})"))
  var refused = List<Refused>()
  reports = work_out(
    edit tx,
    clerk,
    case_ids,
    existing,
    apply,
    on_refusal: (case_id, refusal) => refused.push(refusals.as_listed(case_id, refusal)),
    on_plan: (_, _) => {},
  )

  (refused, reports)
}

// A change and its preview both come from here, so they agree. It only reads, a batch of cases at a
// time, and gives each batch's plan to `on_plan`. A case that's refused is left out.
fn work_out(
  edit tx: Tx,
  clerk: Staff<Text>,
  case_ids: [Int],
  existing: Set<Int>,
  apply: fn(Int, edit Roster) fails Refusal,
  on_refusal: fn(Int, Refusal) fails error.Error,
  on_plan: fn(edit Tx, Plan) fails error.Error,
) -> List<Report> {
  var reports = List<Report>()
  for batch in case_ids.chunks(batch_size) {
    stored = case_files.read_stored(edit tx, clerk, batch)
    var edits = Map<Int, Edit>()
    for case_id in batch {
      if not existing.has(case_id) {
        on_refusal(case_id, :no_such_case)
        continue
      }

      before = stored.roster(case_id)
      var after = copy before
      apply(case_id, edit after) catch refusal {
        on_refusal(case_id, refusal)
        continue
      }

      edits[case_id] = Edit { before, after }
    }

    plan = plan_for(edit tx, clerk, edits)
    on_plan(edit tx, plan)
    reports += take plan.reports
  }

  reports
}

// Some cases' edits, by the ids of those cases, and what follows from them. A hearing that has
// ended is closed, and keeps its invitations as the record of who was invited.
data Plan { edits: Map<Int, Edit>, reports: List<Report>, hearings: List<OpenHearing> }

fn plan_for(edit tx: Tx, clerk: Staff<Text>, take edits: Map<Int, Edit>) -> Plan {
  changed = Map.of_pairs(edits.map((case_id, each) => (case_id, each.changed())))
  redirected = notices.misdirected(edit tx, clerk, changed.values().join([]))

  open = tx.all<OpenHearing>("""
    select id, case_id, party_ids, starts_at, ends_at, ends_at <= now() as has_ended,
      case when starts_at > now() then starts_at else ends_at end
        <= now() + {windows.horizon} as is_imminent
    from {access.hearings(clerk)}
    where case_id in ({edits.keys()}) and not is_canceled and not is_closed order by starts_at, id
    """)

  repairs = find_repairs(edit tx, clerk, edits, open.filter(hearing => not hearing.has_ended))
  Plan {
    edits,
    reports: changed.map((case_id, parties) => Report {
      case_id,
      parties: parties.map(party => party.view()),
      redirected_notices: parties.flat_map(party => redirected.get(party.id) else []),
      invitations: repairs.get(case_id) else [],
    }),
    hearings: open,
  }
}

// Returns them by the ids of their cases.
fn find_repairs(
  edit tx: Tx,
  clerk: Staff<Text>,
  edits: Map<Int, Edit>,
  hearings: [OpenHearing],
) -> Map<Int, List<Repair>> {
  var repairs = Map<Int, List<Repair>>()
  for batch in hearings.chunks(batch_size) {
    stored = case_files.read_invitations(edit tx, clerk, batch.map(hearing => hearing.id))
    for OpenHearing { id, case_id, party_ids, .. } in batch {
      wanted = invitations.for_hearing(edits[case_id].after, party_ids)
      repair = invitations.repair(id, stored.get(id) else [], wanted)
      if not repair.is_empty() { repairs.get_or_insert(case_id, []).push(repair) }
    }
  }

  repairs
}

data HeldBack { hearing: OpenHearing, repair: Repair }

// Saves all but the repairs to imminent hearings, and returns those.
fn save(edit tx: Tx, locked: Locked, plan: Plan) -> List<HeldBack> {
  for case_id, each in plan.edits { case_files.save_roster(edit tx, locked, case_id, each) }
  notices.redirect(edit tx, locked, plan.reports.flat_map(report => report.redirected_notices))
  for hearing in plan.hearings {
    if hearing.has_ended { close(edit tx, locked, hearing.id) }
  }

  imminent = Map.of(plan.hearings.filter(each => each.is_imminent), each => (each.id, each))
  var held = List<HeldBack>()
  for report in plan.reports {
    for repair in report.invitations {
      if imminent.get(repair.hearing_id) is some(hearing) {
        held.push(HeldBack { hearing, repair })
      } else {
        case_files.save_repair(edit tx, locked, report.case_id, repair)
      }
    }
  }

  held
}

// Closes the hearings that end before the window opens, and returns their ids. The rest are
// rebuilt.
fn save_held_back(
  edit tx: Tx,
  locked: Locked,
  held: [HeldBack],
  now: Moment,
  window: windows.Window,
) -> Set<Int> {
  var ended = Set<Int>(), to_come = List<HeldBack>()
  for each in held {
    if each.hearing.ends_at <= window.opens_at {
      ended.add(each.hearing.id)
    } else if each.hearing.starts_at > now {
      to_come.push(each)
    } else {
      case_files.save_repair(edit tx, locked, each.hearing.case_id, each.repair)
    }
  }

  // These come after the wait, since it's then that a closed hearing has ended. Another may have
  // begun by then, and so put whoever loses a seat in it on the record.
  window.keep_to(edit tx, locked)
  for id in ended { close(edit tx, locked, id) }
  for each in to_come {
    case_files.save_repair(edit tx, locked, each.hearing.case_id, each.repair)
  }

  ended
}

fn close(edit tx: Tx, locked: Locked, hearing_id: Int) {
  tx.must_change("update {locked.hearings()} set is_closed = true where id = {hearing_id}")
}
