# Reviews

## 2027-01-09, at 048343e
Two bugs were found, both with the built program on Postgres.

### Bugs, worst first
**1. A hearing that ends during a substitution has its record rewritten after its end.**
- Input: Lee is counsel for the one party in each of 1,000 cases, which have five future hearings
  each. In the first case, schedule a hearing H that began an hour ago and ends in 0.6 s. At once send
  `{"outgoing_id": Lee, "incoming_id": Noor, "all_cases": true}`, which takes about 1.5 s. Read H
  after 0.9 s, and again after the reply.
- Right answer: H still lists Lee and not Noor, and Lee can still read it. NOTES.md says that an
  invitation is held until the change that revokes it commits, that a hearing which has ended keeps
  its invitations as a record, and that a departed lawyer still sees the hearings that ended while
  they were invited.
- What it did, in both of two runs: at 0.9 s H had ended (a move got 409 `hearing_ended`), listed
  Lee, and gave him 200. After the substitution's 201, H listed Noor in his place and gave him 404.
  So its lasting record names a lawyer who was never invited while it ran, and leaves out the one who
  was invited from start to end. It takes a hearing that ends in the seconds that a substitution runs.

**2. A case number can hold an invisible control character, and so be opened twice.**
- Input: open `"27-CV-101"`, and then `"27-CV-101\u0001"`, `"27-CV-101\u007f"` and `"27-CV-\u001b101"`.
- Right answer: 400 for the last three, as for `"27-CV-101\u200b"`. NOTES.md says that a number can't
  have an invisible character anywhere.
- What it did: 201 for all four, and `GET /cases?number=27-CV-101` finds only the first. It also takes
  U+009F, and inside a number a tab, a line feed, a carriage return, U+0085 or U+2028.

### For the owner to decide
- **A mistyped date can't be fully undone.** Move tomorrow's hearing to start last year, and straight
  back. Those invited are on the record for good, so a party who was entered on the wrong side gets
  409 `on_the_record` when struck. This is the open question in NOTES.md.
- **A list of appearances can leave one out.** Read the first page, move a later hearing ahead of
  those, and read the next page. The moved hearing, now the person's soonest, is on neither. NOTES.md
  allows this.
- **A substitution can be too large to record, within the stated limits.** A first lawyer joining for
  1,000 parties took 4 s with 50 hearings to come, and 16 s with 200. With 400 it got 503 after 31 s,
  with no other clerk working, and wasn't recorded. README.md only warns of 503 while others are
  working. The clerk could send fewer parties at a time.

### Tried, and found right
- Times at the edges, for moving and scheduling: years 0 and 12000, offsets, leap seconds, less than a
  microsecond apart, and paging over those. The order of a move's refusals, bad ids and cursors, odd
  text, and an idempotency key that's repeated or reused.
- A stranger and the other side, on a case's reads, a delivery, a preview and a token.
- A minute of eight clerks making random changes to four cases on two copies, with hearings that
  began and ended meanwhile. One copy was killed five times, and its requests were sent again. There
  was no 5xx, each substitution was recorded once, confirmations matched their previews, and notices,
  invitations and sides were right at the end.
- Large substitutions: 1,000 cases with 40 hearings each (7 s), 15,000 waiting notices (1 s), and one
  lawyer replaced in a case with 1,000 parties, 4,000 other lawyers and 50 hearings (4 s).

Upgrading an older database wasn't tried.
