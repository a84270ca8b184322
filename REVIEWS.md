# Reviews
Each says what was so at its commit. Bugs 1 to 3 have since been mended, as have the slow substitution
and the pasted case numbers that the second review lists.

## 2027-01-09, at 048343e
Two bugs were found, both with the built program on Postgres.

### Bugs, worst first
**1. A hearing that ends during a substitution has its record rewritten after its end.**
- Input: Lee is counsel for the one party in each of 1,000 cases, which have five future hearings
  each. In the first case, schedule a hearing H that began an hour ago and ends in 0.6 s. At once send
  `{"outgoing_id": Lee, "incoming_id": Noor, "all_cases": true}`, which takes about 1.5 s. Read H
  after 0.9 s, and again after the reply.
- Right answer: H still lists Lee and not Noor, and Lee can still read it. NOTES.md says that an
  invitation is held until the change that revokes it commits, that a hearing which has ended keeps
  its invitations as a record, and that a departed lawyer still sees the hearings that ended while
  they were invited.
- What it did, in both of two runs: at 0.9 s H had ended (a move got 409 `hearing_ended`), listed
  Lee, and gave him 200. After the substitution's 201, H listed Noor in his place and gave him 404.
  So its lasting record names a lawyer who was never invited while it ran, and leaves out the one who
  was invited from start to end. It takes a hearing that ends in the seconds that a substitution runs.

**2. A case number can hold an invisible control character, and so be opened twice.**
- Input: open `"27-CV-101"`, and then `"27-CV-101\u0001"`, `"27-CV-101\u007f"` and `"27-CV-\u001b101"`.
- Right answer: 400 for the last three, as for `"27-CV-101\u200b"`. NOTES.md says that a number can't
  have an invisible character anywhere.
- What it did: 201 for all four, and `GET /cases?number=27-CV-101` finds only the first. It also takes
  U+009F, and inside a number a tab, a line feed, a carriage return, U+0085 or U+2028.

### For the owner to decide
- **A mistyped date can't be fully undone.** Move tomorrow's hearing to start last year, and straight
  back. Those invited are on the record for good, so a party who was entered on the wrong side gets
  409 `on_the_record` when struck. This is the open question in NOTES.md.
- **A list of appearances can leave one out.** Read the first page, move a later hearing ahead of
  those, and read the next page. The moved hearing, now the person's soonest, is on neither. NOTES.md
  allows this.
- **A substitution can be too large to record, within the stated limits.** A first lawyer joining for
  1,000 parties took 4 s with 50 hearings to come, and 16 s with 200. With 400 it got 503 after 31 s,
  with no other clerk working, and wasn't recorded. README.md only warns of 503 while others are
  working. The clerk could send fewer parties at a time.

### Tried, and found right
- Times at the edges, for moving and scheduling: years 0 and 12000, offsets, leap seconds, less than a
  microsecond apart, and paging over those. The order of a move's refusals, bad ids and cursors, odd
  text, and an idempotency key that's repeated or reused.
- A stranger and the other side, on a case's reads, a delivery, a preview and a token.
- A minute of eight clerks making random changes to four cases on two copies, with hearings that
  began and ended meanwhile. One copy was killed five times, and its requests were sent again. There
  was no 5xx, each substitution was recorded once, confirmations matched their previews, and notices,
  invitations and sides were right at the end.
- Large substitutions: 1,000 cases with 40 hearings each (7 s), 15,000 waiting notices (1 s), and one
  lawyer replaced in a case with 1,000 parties, 4,000 other lawyers and 50 hearings (4 s).

Upgrading an older database wasn't tried.

## 2027-01-09, a second review, at 58fbf5a
This looked where the review above didn't, with the built program on Postgres. One more bug was found.
The code hasn't changed since that review, so its two are still open.

### Bug
**3. A hearing can be canceled after it has ended, which erases its record of who was invited.**
- Input: Lee is counsel for Ann in 1,000 cases, which have five future hearings each. Noor is a
  defendant in the last of them. In the first, schedule a hearing H that began an hour ago and ends in
  0.6 s. At once send `{"outgoing_id": Lee, "incoming_id": Noor, "all_cases": true}`, which is refused
  with `opposing_sides` after about 1.7 s. At 0.35 s, send `POST /hearings/H/cancellation`. Read H at
  0.75 s, and again after both replies.
- Right answer: once H has been shown as ended and not canceled, the cancellation gets 409
  `hearing_ended`, and H still lists Ann and Lee. NOTES.md says that a hearing which has ended keeps
  its invitations as a record, and can't be canceled.
- What it did, in all of three runs: at 0.75 s H listed Ann and Lee and wasn't canceled, and both a
  move and a second cancellation got 409 `hearing_ended`. A second later the first cancellation got
  200. H was then canceled, had no invitations, and gave Ann and Lee 404, though it had run to its end.
  Unlike in bug 1, the substitution saved nothing. It takes a cancellation in a hearing's last seconds.

### For the owner to decide
- **Someone left without counsel can't read the notices that their lawyer was given.** Lee
  acknowledges "Answer due" for Bo, and then withdraws. Bo now represents himself, and his list of
  notices for that case is empty. NOTES.md says the same of an incoming lawyer.
- **A lawyer can read one side's notices, and then join the other.** Lee joins for Ann, reads the body
  of her waiting notice without acknowledging it, and withdraws. He's struck (204), and joins for the
  defendant (201). NOTES.md only puts him on the record if the notice was delivered.
- **Older data can leave an active party out of her hearing.** Under df90311, schedule a hearing that
  names Ann's party and issue her a notice. Dismiss her, add her again, and upgrade. The hearing
  invites nobody, and she has no appearance. When Lee joins for her he isn't invited, and the notice
  stays addressed to Ann. NOTES.md allows this, but nothing tells a clerk which cases to put right.
- **One clerk in unrelated cases can make a large substitution take three times as long, or fail.**
  With 1,000 cases of 50 hearings each, a replacement took 11 s alone. While one clerk scheduled a
  hearing in other cases every 2 s, it took 31 s in each of three runs, and that clerk waited up to
  9 s. One of the three got 503 and wasn't recorded. README.md only warns of 503 for several in a row,
  while others work on those same cases. With 5 hearings each it took 9 s in place of 3.
- **Case numbers that look the same can still be opened twice,** apart from bug 2. Each of these pairs
  got 201 twice: `"27 CV 101"` with plain spaces and with a no-break one (U+00A0), `"27-CV-101"` with
  plain and non-breaking hyphens (U+2011), that number with and without a blank U+2800 at its end, and
  `"27-É-1"` with a composed and a combining accent. The first two could be pasted from a document.

### Tried, and found right
- Upgrading to this build from 37cee02, from df90311, and through both and 7c714b1 in turn, with 900
  random writes under each build. Where README.md allows it, the old and new copies served together.
  Everyone's cases, notices, appearances and clashes read the same after each upgrade, as did hearings
  and histories. Tokens and idempotency keys still worked, and a stored token of the first clerk's
  didn't. There was no 5xx.
- `pg_dump` and `pg_restore` of those databases, followed by more writes.
- A court of 200,000 cases, 800,000 hearings and 1.2 million notices, loaded by SQL into the first
  build's tables. The upgrade took 34 s. Every read took under a second, even for a lawyer with 50,000
  cases, and a substitution in 1,000 took 1 s.
- Cutting all of the database's connections a few times a second, during 60 substitutions in 100 cases
  that were retried under their keys. Each was recorded once, and the notices were right at the end.
- Scheduling, reading and canceling a hearing for 1,000 parties, with 30 shared lawyers or four each.
- Nulls, NULs, lone surrogates, extreme integers and repeated keys in the bodies of nine routes, odd
  query strings, and one idempotency key used by two clerks and a litigant.

A database whose clock differs from the server's wasn't tried, and nor was a pooler or a failover.
