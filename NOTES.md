# Notes

## Open questions
- Should a case number take the marks that some scripts can't be written without? "Letters and
  digits" is read as Unicode's categories L and Nd, and the ticket refuses a separate accent. So a
  Devanagari or Thai vowel sign is refused too.

## Rules that must always hold
1. Every active party has someone to receive its notices: one of its own lawyers, or the party
   itself if it has none.
2. A notice that's still waiting is addressed to whoever receives its party's notices now.
3. A delivered notice keeps its original recipient.
4. Until a hearing ends, its invitations go to its active parties and their lawyers, and to nobody
   else. So a departing lawyer keeps one only while representing another party in that hearing.
5. Nobody has seats on both sides of a case at once, and whoever had a seat once a hearing began
   never joins the other side, even if that hearing is then moved.
6. A substitution happens in all of the selected cases or in none, and leaves every other party's
   lawyers alone. Its report says exactly what it did.
7. Only clerks change a case, and nobody else sees another person's notices, appearances or
   caseload.
8. A restored party has the invitations and waiting notices of any other active party.
9. Striking someone changes no notice, no invitation and nobody else's place in the case.
10. A clerk's token is only issued or replaced by that clerk or the first clerk.
11. No case is opened with another's number, or one that differs only in the case of the letters A
    to Z.
12. A substitution with a fingerprint does exactly what its preview showed, or nothing, even while
    other clerks are working.
13. A preview changes no case, notice, invitation or history, and puts nobody on a side or on the
    record.
14. A substitution in all cases leaves the outgoing lawyer no client outside the exceptions, or
    changes nothing.
15. Moving a hearing changes no invitation, no notice and no other hearing.
16. A hearing that has ended or been canceled never moves, even while other clerks are working.
17. No case is opened with a number that has anything but visible letters and digits, of any script,
    and the characters from U+0020 to U+007E.
18. Once a hearing has ended, nothing changes who was invited to it or whether it was canceled, even
    a request that was already running.

## Other rules
- The service sends nothing itself. A notice waits until its recipient acknowledges it, or a clerk
  records its delivery.
- A case has two sides, with one room for each in every hearing. Co-defendants whose interests differ
  share a room.
- Those who are invited to a hearing see all of its invitations, on both sides.
- A party may have several lawyers. The first to join receives its notices, and an incoming lawyer
  takes that over from an outgoing one. After a withdrawal they go to the longest serving who is left.
- A lawyer may be a party, and may represent others on that side, but isn't their own counsel.
  A clerk's account can't be a party or counsel.
- A substitution is refused if the outgoing lawyer has no client in a selected case. Its reply lists
  the cases in order of id.
- `"all_cases": false` is the same as leaving it out. An exception may be named twice. Without
  `all_cases`, even an empty `except_case_ids` gets 400. A wrong exception is refused before
  `too_many_cases`.
- A preview ignores any `fingerprint` in its body, and any `Idempotency-Key`.
- A fingerprint doesn't cover how the cases were selected, so a preview of `all_cases` can be
  confirmed by naming them. An empty one is stale, and a null is the same as leaving it out.
- A represented party is invited along with its lawyers, and sits in the same room.
- A hearing for the whole case also invites parties who are added later.
- A departed lawyer still sees the hearings that ended while they were invited, and not the case.
- A hearing that's under way is rebuilt like any other. One that has ended keeps its invitations as
  a record, drops off lists of appearances, and can't be canceled.
- The database's clock says whether a hearing has ended, for every route.
- A hearing that ends before a change commits is left out of its report, and out of a substitution's
  `clashes`. A change may wait for a hearing that's about to end, for as long as it has been working
  and at most 10 seconds. That hearing is then left out too, and a preview that had it is stale.
- A new hearing gets 400 if it ends before it can be saved.
- A hearing has to end in the future, whether it's scheduled or moved, but may start in the past.
  Canceling revokes its invitations, so only clerks see it afterward. None of these issues a notice.
- A move only changes a hearing's times, and everything goes by the new ones from then on. It's
  refused if, by the database's clock, the hearing ends before the move commits.
- A move to a start that has passed puts those who are invited now on the record, and nobody who left
  before the move.
- Putting off a hearing that has begun takes nobody off the record, even if its start had only passed
  by mistake.
- A move only makes a preview stale if it changes that preview's `clashes`, or which hearings its
  `cases` list, or their order.
- Hearings and appearances are paged by time, so one that's moved between two pages can be missed or
  listed twice.
- A clash never refuses anything. All of the incoming lawyer's are reported, in any case, even those
  that they had before, and those where they're a party. Hearings that are back to back don't clash.
- Hearings that overlap in a chain are reported as one clash, in order of time.
- A notice that has been redirected can't be recorded as delivered to its earlier recipient.
- A departing lawyer keeps the notices that were delivered to them, and the incoming one isn't shown
  those. A represented party isn't shown the notices that go to its lawyer.
- Dismissing a party releases its lawyers and revokes its invitations. It still sees the case, and
  any notices, waiting or new, go to it directly.
- Adding a dismissed person on their old side restores that party, or their latest if there are
  several, even in a full case. It has its old id and represents itself. Hearings that name it or the
  whole case invite it again, unless they have ended or been canceled.
- A person's older parties aren't merged into their latest. Saved data can have several, if they were
  dismissed and added again under an older build. A hearing that names an older one doesn't invite
  them until it's scheduled afresh, and its waiting notices go to them and not to their lawyer.
- Until they're struck, whoever has been on one side of a case can't join the other.
- An invitation is held until the change that revokes it commits, by the database's clock. So one
  that's being revoked as its hearing begins puts its holder on the record.
- A notice for a lawyer's client only puts the lawyer on the record if it was delivered to them.
- A case number is shown as it was typed. Cases that an older build opened under the same number keep
  working, each by itself. A search by that number lists them all, and a search by an empty number
  lists none.
- A request has up to 256 KiB, which is room to name about 30,000 parties in one substitution.
- A substitution takes up to 1,000 cases, and a case has up to 1,000 parties, counting those that
  were dismissed and not struck. In characters, a name has up to 200, a case number 100, a title or
  a subject 500, and a notice's body 10,000.
