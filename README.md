# Substituting Counsel

This is an HTTP service with which a county court's clerks record that a lawyer is replaced, joins or
withdraws, in one case or in many. That change is called a *substitution*. The service keeps its data
in Postgres.

A case has parties on two sides, plaintiff and defendant. Each party may have lawyers, who are its
*counsel*. The parties and their counsel are invited to the case's remote hearings, and each
invitation is also a *seat* in that side's private consultation room. A *notice* is a message from the
court for a party, and is addressed to that party's *recipient*: one of its lawyers, or the party
itself if it has none. The service sends nothing itself, so a notice waits until its recipient or a
clerk records its delivery.

A substitution rebuilds the invitations and rooms, redirects the notices that are still waiting, and
treats anyone left without counsel as representing themselves. It does that in all of the selected
cases or in none. Its reply lists what changed, and the incoming lawyer's *clashes*, which are their
hearings that overlap.

[NOTES.md](NOTES.md) has the rules that must always hold, and [AGENTS.md](AGENTS.md) is a guide to the code.

## Try it
You need Stet, Postgres 14 or later, openssl, and curl 7.82 or later. Run these commands in one bash
shell, from the project's top folder.

### Start the service
This serves http://127.0.0.1:8080 on a development database, and logs to court.log. `ADMIN_TOKEN` is
the token of the *first clerk*, whose account is the only one in a new database.

    stet build
    export ADMIN_TOKEN=$(openssl rand -hex 16)
    DATA=$(mktemp -d) kit/bin/with-database tmp/main 2> court.log &
    until curl -sf 127.0.0.1:8080/healthz; do sleep 1; done

`DATA` names a new folder here, so the database is empty and the ids are those shown below. Leave it
out to keep one database from run to run.

### Replace a lawyer
Lee represents Ann and Bo, and Noor takes over for Ann alone.

    api() { curl -s "127.0.0.1:8080$1" -H "Authorization: Bearer $ADMIN_TOKEN" ${2:+--json} ${2:+"$2"}; echo; }

    # Add the accounts 2 to 5.
    api /accounts '{"name": "Ann", "role": "litigant"}'
    api /accounts '{"name": "Bo", "role": "litigant"}'
    api /accounts '{"name": "Lee", "role": "lawyer"}'
    api /accounts '{"name": "Noor", "role": "lawyer"}'

    # Open case 1, in which Ann is party 1 and Bo is party 2. Lee joins for both.
    api /cases '{"number": "27-CV-101", "title": "Ann and Bo v. Acme"}'
    api /cases/1/parties '{"person_id": 2, "side": "plaintiff"}'
    api /cases/1/parties '{"person_id": 3, "side": "plaintiff"}'
    api /substitutions '{"incoming_id": 4, "cases": [{"case_id": 1, "party_ids": [1, 2]}]}'
    api /cases/1/hearings '{"starts_at": "2040-03-01T09:00:00Z", "ends_at": "2040-03-01T10:00:00Z"}'
    api /cases/1/notices '{"party_id": 1, "subject": "Notice of hearing"}'

    # Noor replaces Lee for Ann.
    api /substitutions '{"outgoing_id": 4, "incoming_id": 5, "cases": [{"case_id": 1, "party_ids": [1]}]}'

The last reply says that Ann's notice now goes to Noor, that Noor is invited to the hearing, and that
Lee keeps his invitation, for Bo alone. It's laid out here to be easier to read.

```json
{"id": 2,
 "cases": [{
   "case_id": 1,
   "parties": [{"id": 1, "person_id": 2, "side": "plaintiff", "standing": "represented",
                "lawyer_ids": [5], "recipient_id": 5}],
   "redirected_notices": [{"notice_id": 1, "recipient_id": 5}],
   "invitations": [{
     "hearing_id": 1,
     "issued": [{"person_id": 5, "room": "plaintiff", "counsel_for": [1]}],
     "updated": [{"person_id": 4, "room": "plaintiff", "counsel_for": [2]}],
     "revoked": []}]}],
 "clashes": []}
```

### Hand over a whole caseload
Lee now retires, and Noor takes his *caseload*, which is every case where he's counsel. A *preview*
shows what that would do. It comes with a *fingerprint*, which lets the clerk confirm exactly that.

    # 1. List his cases.
    api /accounts/4/caseload

    # 2. Preview the substitution. If `refused` lists any cases, add "except_case_ids" and try again.
    handover='"outgoing_id": 4, "incoming_id": 5, "all_cases": true'
    preview=$(api /substitutions/preview "{$handover}"); echo "$preview"

    # 3. Confirm it, with the preview's fingerprint.
    fingerprint=$(echo "$preview" | grep -o '"fingerprint":"[^"]*"')
    api /substitutions "{$handover, $fingerprint}"

Lee's caseload is now empty. Check that, and stop the service.

    api /accounts/4/caseload
    kill $!

## Routes
Every route but `GET /healthz` takes a bearer token. Clerks may use them all, on anything but
another clerk's token.

| Route | Body or query | Who else may use it |
|-|-|-|
| `POST /accounts` | `name`, `role` (`litigant`, `lawyer` or `clerk`) | |
| `POST /accounts/:id/token` | Nothing. The account's last token stops working. A clerk's is for that clerk or the first clerk to ask for, and others get 403. For the first clerk's, change `ADMIN_TOKEN` instead | |
| `GET /accounts` | | Anyone, to see their own |
| `GET /accounts/:id/appearances` | Nothing. It lists the hearings that they're invited to and that haven't ended | That person |
| `GET /accounts/:id/clashes` | | That person |
| `GET /accounts/:id/caseload` | Nothing. It lists the cases where they're counsel now, each with `case_id`, `number`, `title`, `side` and their clients' `party_ids` | That person |
| `POST /cases` | `number`, `title` | |
| `GET /cases` | Optional `number`, to list only the cases that have it, ignoring the case of A to Z | Anyone, to see those where they're a party or counsel now |
| `GET /cases/:id` | | Its parties and their current lawyers |
| `POST /cases/:id/parties` | `person_id`, `side` (`plaintiff` or `defendant`). It restores a dismissed party | |
| `PUT /cases/:id/parties/:party_id/recipient` | `lawyer_id`, the co-counsel who is to receive notices | |
| `POST /cases/:id/parties/:party_id/dismissal` | Nothing. The party stays listed, but is no longer active | |
| `DELETE /cases/:id/people/:person_id` | Nothing. It removes a mistaken entry from the case, which is called striking it | |
| `POST /substitutions` | `outgoing_id`, `incoming_id`, `cases`: a list of `case_id` and `party_ids`. Or in place of `cases`, `"all_cases": true` and an optional `except_case_ids`. Optionally, a preview's `fingerprint` | |
| `POST /substitutions/preview` | The same. It changes nothing | |
| `GET /cases/:id/substitutions` | | |
| `POST /cases/:id/hearings` | `starts_at`, `ends_at`, and `party_ids` unless it's for the whole case | |
| `GET /cases/:id/hearings` | | Those who see the case, for hearings they're invited to |
| `GET /hearings/:id` | | Those invited. They see every invitation, with its side, and `rooms` has only their own |
| `PUT /hearings/:id/time` | `starts_at`, `ends_at`. It moves the hearing | |
| `POST /hearings/:id/cancellation` | | |
| `POST /cases/:id/notices` | `party_id`, `subject`, and an optional `body` | |
| `GET /notices` | Optional `case_id`, `status` (`pending` or `delivered`) | Anyone, to see those addressed to them |
| `POST /notices/:id/delivery` | `recipient_id`, who was given it | Its recipient |

### Lists, repeats and refusals
A list has up to 100 `items`. If it has a `next`, pass that as `after` for more.

A write that's sent again with the same `Idempotency-Key` header is done once, apart from a request
for a new token. The repeat gets the first reply, or 409 `already_done` if that was over 1 MiB.

A refusal has an `error`, and a conflict also has a `code`, such as `opposing_sides` or `not_counsel`.

### Selecting cases and parties
In a substitution, leave out `incoming_id` for a withdrawal, or `outgoing_id` for a lawyer who
joins. Leave out `party_ids` to select all of the outgoing lawyer's clients in that case.

`all_cases` selects all of the outgoing lawyer's clients as they are when it's recorded, outside the
excepted cases. It can be refused in these ways:
- It gets 400 if it comes with `cases` or has no outgoing lawyer, as do exceptions without it.
- It gets 409 `not_counsel` if an exception isn't in the caseload, or nothing is selected.
- It gets 409 `too_many_cases` if more than 1,000 are selected.

### Previews and fingerprints
A preview takes the body of any substitution, and reserves nothing. A request that's wrong as a whole
gets the 400, 403 or 409 that recording it would. Otherwise it answers 200 with these fields:
- `refused` has each selected case that would be refused, in order of id, with its `case_id` and the
  `code` that it would get alone. One that doesn't exist has `no_such_case`.
- `cases` and `clashes` are what recording the other selected cases would reply.
- `fingerprint` is there if nothing is refused.

With a `fingerprint`, a substitution is only recorded if it has that preview's lawyers, and its reply
would have the same `cases` and `clashes`. Otherwise it gets 409 `preview_is_stale`, also in place of
any 404 or 409 for its selection, so preview it again to see what has changed. A fingerprint doesn't
expire, and any clerk may use it on any copy of the service.

### Case numbers
A new case's number may hold only letters and digits, of any script, and the characters from U+0020 to
U+007E. Letters and digits are Unicode's categories L and Nd, so a vowel sign, as in Devanagari or
Thai, is refused, and so is a separate accent. A number with any other character gets 400, as does
one with an invisible letter or a space at either end.

Two numbers can still look alike, as with a Cyrillic letter or a doubled space. Older cases keep
whatever numbers they were opened with, and a search finds them as they were typed.

### Moving a hearing
A hearing has to end in the future, but may start in the past. It can be moved to any such times, even
if it's under way or would then clash. It keeps its id, its `party_ids` and its invitations, and no
notice is issued. A move answers 200 with the hearing, or the first of these that applies:
- Anyone but a clerk gets 403.
- A missing or malformed time gets 400, as does an unknown field, or an `ends_at` that isn't both after
  `starts_at` and in the future.
- A hearing that doesn't exist gets 404.
- One that has been canceled gets 409 `hearing_canceled`, and one that has ended gets 409 `hearing_ended`.

### When a hearing ends
A hearing that ends before a change is recorded keeps its invitations, and is left out of that
change's report. The change is still recorded, unless that makes its fingerprint stale. A cancellation
that doesn't take effect before the hearing ends gets 409 `hearing_ended`.

The next change to a case's parties or counsel marks its ended hearings as *closed*. That mark tells
the database that their invitations no longer have to match the parties. No reply shows it.

### Striking a mistaken entry
To put a wrong entry right, dismiss the party or withdraw the lawyer, and then strike the person.
They and their dismissed parties vanish from the case, which they no longer see, and they may be
entered afresh on either side, with a new party id. The substitution history and hearings'
`party_ids` stay as recorded.

Someone who is *on the record* of a case has really taken part in it, and can't be struck. Any of
these puts them on the record:
- They held an invitation to one of its hearings at or after that hearing's start, even if the
  invitation has since been revoked, or the hearing canceled or moved. One that was revoked before the
  start doesn't count.
- One of its notices was delivered to them.
- Any notice was issued for a party of theirs in that case.

A strike answers 204, or the first of these that applies:
- Anyone but a clerk gets 403.
- It gets 404 if the person isn't among that case's `people`.
- It gets 409 `still_in_case` if they're an active party, or counsel for one.
- It gets 409 `on_the_record` if they're on the record.

## Limits
### Sizes
A request has up to 256 KiB, which is room to name about 30,000 parties in one substitution. A
substitution takes up to 1,000 cases, and a case has up to 1,000 parties, counting those that were
dismissed and not struck. In characters, a name has up to 200, a case number 100, a title or a subject
500, and a notice's body 10,000.

### How long a substitution takes
A substitution in hundreds of cases takes seconds. It has 29 seconds, including any wait for another
one. One that's too large for that gets 503 and records nothing, so send it in parts, with fewer cases
or parties. These times are from a machine with four cores that also ran the database, and varied by
up to a half between runs:

| Substitution | Hearings to come in each case | Alone | While a clerk schedules two hearings a second elsewhere |
|-|-|-|-|
| A replacement in 1,000 cases of one party | 5 | 1.4 s | 1.5 s |
| | 20 | 5.3 s | 5.4 s |
| | 50 | 10 s | 10 s |
| | 150 | 25 s | 26 s |
| | 200 | 503 | |
| A first lawyer for 1,000 parties in one case | 50 | 5 s | |
| | 200 | 20 s | |
| | 400 | 503 | |

### What waits for a substitution
Writes to its cases wait for it, as do other substitutions with either of its lawyers. Writes in other
cases never make it start again. They wait at most for its commit, but only while their copy of the
service has a database connection to spare.

Each copy runs up to 14 transactions at once, and a write that's waiting counts as one. So once a
substitution has 13 writes waiting for it on its copy, reads and writes of unrelated cases on that copy
wait too, until it finishes. With 14 notices waiting for an eight-second substitution, an unrelated read
and write each waited seven seconds, and then succeeded. With five waiting, neither was held up. The
setting `SQL_POOL` raises the limit.

## Running it for a court
### Settings
Set `DATABASE_URL` to a database of your own, and run the program by itself. Any number of copies of
the service can share a database.

| Setting | What it says |
|-|-|
| `ADMIN_TOKEN` | The first clerk's token, of at least 16 bytes |
| `DATABASE_URL` | Where Postgres is |
| `HOST` and `PORT` | Where it listens, which is 127.0.0.1 and 8080 if they aren't set |
| `HOSTS` | The names that it answers to |
| `SQL_POOL` | How many connections each copy has, which is 16 if it isn't set. Two of them aren't used for transactions |

### Upgrading
The service brings the database up to date as it starts, by running any new migrations in
src/database.stet. Two of those need care:
- Stop any copies that are older than the migration `cases_are_locked` before you start a newer one,
  since their writes don't wait their turn.
- Data from before the migration `presume_past_seats` doesn't say when an invitation was revoked. So
  where a case has a hearing, canceled or not, whose start had passed at that upgrade, everyone who was
  already in the case is on the record.

## What's proved, and what's only tested
`stet prove --thorough` checks the proofs, and `stet test --thorough --scripts` runs the tests.

The proofs are about code that works in memory. They don't cover what's loaded from the database,
what's saved or what's sent, nor a route's own checks, such as that both accounts in a substitution
are lawyers'. They don't say that a request finishes in time.

### Proved: changes to one case
- A party's notice recipient is one of its own lawyers, or the party itself if it has none.
- Adding someone who is or was a party never makes a second party of them. A dismissed person can
  always be added back on their side, even in a full case. Their latest party is then restored and
  represents itself, and no other party changes.
- A substitution is accepted exactly when all of these hold. So a lawyer may always withdraw from any
  of their clients, or be replaced by one who is new to the case.
  - It selects one or more parties, all active in that case.
  - Any outgoing lawyer represents them all.
  - Any incoming lawyer wouldn't be on both sides, or be their own counsel.
  - A lawyer who joins, replacing nobody, doesn't already represent any of them.
- Each selected party loses the outgoing lawyer, gains the incoming one and keeps its other lawyers.
  No other party changes. If no parties are named, the outgoing lawyer is left with no client there.
- A selected party keeps its recipient, if that's a lawyer who stays. Otherwise its recipient is the
  incoming lawyer, or else the longest serving who is left, or else the party itself. Redirecting the
  notices that are waiting isn't proved, but the database checks it.
- Nobody changes sides without being struck first.
- Someone can be struck exactly when they're in the case, aren't an active party or counsel for one,
  and aren't found to be on the record. That removes them and their dismissed parties, and changes
  nobody else's side or party. Finding out who is on the record is only tested.

Dismissing a party and choosing a recipient are proved to keep the rules on recipients and sides. That
they make the change which was asked for, and no other, is only tested.

### Proved: a hearing's invitations
These hold whenever a hearing's invitations are rebuilt.
- They go to its active parties and their lawyers, one each, and to nobody else. So a departing
  lawyer keeps one only while appearing for another party in that hearing.
- Each is to the room of that person's own side, lists just their clients in that hearing, and says
  whether a party represents itself.
- The changes that are worked out turn the old invitations into exactly those, and each change is
  listed rightly as issued, updated or revoked.

Which hearings are rebuilt isn't proved, but the database checks it.

### Proved: timing, clashes, caseloads and routes
- A change picks a window of time to commit in. None of the hearings that are found to be about to end
  does so inside it, and it's open at the time when the change expects to be ready. Finding those
  hearings, and committing within the window, are only tested.
- Among the hearings that are found for a person, every two that overlap are in one clash. A clash
  has two or more different hearings, and each after its first overlaps an earlier one of them.
- Of the cases that are found in a lawyer's caseload, `all_cases` selects exactly those that aren't
  excepted. That selection is refused just when an exception isn't among them, or it has none or more
  than 1,000. Finding them is only tested.
- Every route that writes is declared for clerks only, apart from recording a delivery. Telling
  whether a caller is a clerk is only tested.

### Checked by the compiler
A preview's handler can't write to the database, and a route can't write to a case's parties, hearings
or notices without taking a case's lock. That it locks the right case, and does so before it reads, is
only tested.

### Checked on every confirmation
The SHA-256 of a confirmation's lawyers and of its reply's `cases` and `clashes` is compared with the
fingerprint. That happens in the transaction that records it, which is undone if they differ.

### Checked by the database on every write
The tests send the database writes that break each of these.
- Every party's recipient is one of its lawyers, or the party itself if it has none. A waiting notice
  is addressed to that recipient.
- A delivered notice never changes.
- A hearing's saved invitations are exactly those that the saved parties call for, with the right
  rooms, standings and clients, and a canceled one has none. That holds until the hearing is marked
  closed, which it can only be once it has ended.
- A hearing's times don't change once it has been canceled, or has ended by the time of the commit.
- A hearing's invitations don't change, and it isn't canceled, if it has ended by the time of the
  commit. For this rule and the last, the clock is read just before the commit is written to disk. So
  a change that was in time can first show a moment after the end, for as long as that write takes.
- Each person's rooms in a case are all on one side, and nobody is two active parties to it.
- Nobody is struck who is counsel, holds an invitation, lost one once its hearing had begun, held one
  to a hearing that was moved after it began, is the recipient of a notice, or has a party with one.
- No case is opened with another's number, whichever of its letters A to Z are capitals.
- The first clerk has no token but `ADMIN_TOKEN`.

### Only tested
Tests try these on many inputs, but nothing proves them.
- Cases are loaded and saved rightly, and reports, histories and each person's hearings are right. The
  server is compared with a plain model over generated steps, in its reports and in what clerks,
  parties and lawyers are shown.
- A change during which a hearing ends is still recorded, and leaves that hearing out of its report.
  A hearing is ended at each step of every kind of write, and during large substitutions on the built
  program.
- A preview shows what recording would do. The same code works out both, and each of the model's
  substitutions is previewed first.
- A confirmation or a substitution in all cases acts as if a write that races it came before or after
  it. A fingerprint works after a restart and on another copy.
- A move changes nothing but that hearing's times, and gets the right refusal. A cancellation, a
  substitution or another move that races it acts as if it came before or after it.
- A new case's number holds only the characters that are allowed. Every one in Unicode is tried.
- Only the right people may replace a token. Every kind of caller and account is tried.
- Callers have to sign in, and see only what they may. Every route is tried from another case. Within
  one case, scenes are played with and without a notice, a hearing or a later change, and the other
  side, a represented party or a departed lawyer has to be sent the same replies. Ids are counters, so
  gaps in them do show how many notices or hearings the court has, and timing isn't tested.
- A substitution is all or nothing through crashes, retries and races. Built copies are run with
  racing clerks, 1,000 cases and 1,000 parties, and one has its database 2 ms away.
- Any two writes that race in one case act as if they took turns, and no write in another case makes a
  substitution start again. slow/busy_court.py times that at full size.
- No write or preview waits for the database once for each case, party or hearing.
