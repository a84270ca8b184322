// A fingerprint stands for what a substitution does. It's worked out afresh each time, so nothing
// is stored, and any copy of the service accepts another's.
import codec
import json { Json }
import sha256
import ./clashes { Clash }
import ./parties { Handover }
import ./changes { Report }

// Fingerprints don't expire, so a change to how this is written would make them all stale.
data Outcome is Json {
  outgoing_id: Int?,
  incoming_id: Int?,
  cases: List<Report>,
  clashes: List<Clash>,
}

pub fn of(handover: Handover, cases: List<Report>, clashes: List<Clash>) -> Text {
  outcome = Outcome {
    outgoing_id: handover.outgoing,
    incoming_id: handover.incoming,
    cases,
    clashes,
  }

  codec.hex(sha256.sha256(json.encode(outcome)))
}
