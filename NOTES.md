# Notes

## Rules that must always hold
1. Every active party has someone to receive its notices: one of its own lawyers, or the party
   itself if it has none.
2. A notice that's still waiting is addressed to whoever receives its party's notices now, even if
   that party has been dismissed or restored.
3. A delivered notice keeps its original recipient.
4. Until a hearing ends or is canceled, its invitations go to its active parties, including restored
   ones, and their lawyers, and to nobody else. So a departing lawyer keeps one only while
   representing another party in that hearing.
5. Once a hearing has ended, nothing changes its times, who was invited to it or whether it was
   canceled, and a canceled hearing never moves. That holds even for a request that was already running.
6. Moving a hearing changes only its times: no invitation, no notice and no other hearing.
7. Nobody has seats on both sides of a case at once, and whoever had a seat once a hearing began
   never joins the other side, even if that hearing is then moved.
8. Striking someone changes no notice, no invitation and nobody else's place in the case.
9. A substitution happens in all of the selected cases or in none, and leaves every other party's
   lawyers alone. Its report says exactly what it did.
10. A substitution in all cases leaves the outgoing lawyer no client outside the exceptions, or
    changes nothing.
11. A substitution with a fingerprint does exactly what its preview showed, or nothing, even while
    other clerks are working.
12. A preview changes no case, notice, invitation or history, and puts nobody on a side or on the
    record.
13. A new case's number has only visible letters and digits, of any script, and the characters from
    U+0020 to U+007E. It's never another case's number, or one that differs from that only in the case
    of the letters A to Z.
14. Only clerks change a case, and nobody else sees another person's notices, appearances or
    caseload.
15. A clerk's token is only issued or replaced by that clerk or the first clerk.

## Other rules
### Cases and parties
- A case number is shown as it was typed. A search by a number that older cases share lists them all,
  and a search by an empty number lists none.
- Each side has just one room in a hearing, so co-defendants whose interests differ share it.
- A lawyer may be a party, and may represent others on that side. A clerk's account can't be a party
  or counsel.
- Dismissing a party releases its lawyers. It still sees the case, and any notices, waiting or new, go
  to it directly. If it's restored, it has its old id.
- A person's older parties aren't merged into their latest. Saved data can have several, if they were
  dismissed and added again under an older build. A hearing that names an older one doesn't invite
  them until it's scheduled afresh, and its waiting notices go to them and not to their lawyer.

### Substitutions
- A substitution's reply lists the cases in order of id.
- `"all_cases": false` is the same as leaving it out. An exception may be named twice. Without
  `all_cases`, even an empty `except_case_ids` gets 400. A wrong exception is refused before
  `too_many_cases`.
- A preview ignores any `fingerprint` in its body, and any `Idempotency-Key`.
- A fingerprint doesn't cover how the cases were selected, so a preview of `all_cases` can be
  confirmed by naming them. An empty one is stale, and a null is the same as leaving it out.
- A clash never refuses anything. All of the incoming lawyer's are reported, in any case, even those
  that they had before, and those where they're a party.
- Hearings that overlap in a chain are reported as one clash, in order of time. Hearings that are back
  to back don't clash.

### Hearings
- A new hearing gets 400 if it ends before it can be saved.
- A hearing for the whole case also invites parties who are added later.
- Canceling a hearing revokes its invitations, so only clerks see it afterward. Neither scheduling nor
  canceling issues a notice.
- The database's clock says whether a hearing has ended, for every route.
- A hearing that has ended drops off lists of appearances and clashes. A departed lawyer still sees the
  hearings that ended while they were invited, and not the case.
- A change may wait for a hearing that's about to end, for as long as it has been working and at most
  10 seconds. That hearing is then left out of its report and its `clashes`, and a preview that had it
  is stale.
- An invitation is held until the change that revokes it commits. So one that's being revoked as its
  hearing begins puts its holder on the record.
- A move to a start that has passed puts those who are invited now on the record, and nobody who left
  before the move.
- Hearings and appearances are paged by time, so one that's moved between two pages can be missed or
  listed twice.

### Notices
- A notice that has been redirected can't be recorded as delivered to its earlier recipient.
- A departing lawyer keeps the notices that were delivered to them, and the incoming one isn't shown
  those. A represented party isn't shown the notices that go to its lawyer.
