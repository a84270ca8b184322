# Notes

## Open questions
- **May a lawyer who has left one side later act for the other?** The spec says that nobody is
  placed in opposing sides' private rooms, and not for how long. We take the safer reading: whoever
  has been on one side of a case can never join the other. So a clerk who enters someone on the
  wrong side can remove them, but can't move them across. Should there be a way to correct that?
- **Who delivers a notice?** The spec names no mail or e-filing system, so the service sends
  nothing. A notice waits until its recipient acknowledges it, or a clerk records its delivery.
- **Are two sides enough?** A case has plaintiffs and defendants, with one room for each in every
  hearing. Co-defendants whose interests differ share a room.

## Rules that must always hold
1. Every active party has someone to receive its notices: one of its own lawyers, or the party
   itself if it has none.
2. A notice that's still waiting is addressed to whoever receives its party's notices now.
3. A delivered notice keeps its original recipient.
4. Until a hearing ends, its invitations go to its active parties and their lawyers, and to nobody
   else. So a departing lawyer keeps one only while representing another party in that hearing.
5. Nobody is placed in opposing sides' private rooms.
6. A substitution happens in all of the selected cases or in none, and leaves every other party's
   lawyers alone.
7. Only clerks change a case, and nobody else sees another person's notices or appearances.
