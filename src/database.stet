// The tables, and the rules that the database keeps whichever route writes to them.
import server/db
import server/db_rules
import server/idempotency_sql
import server/row

// The database's clock is the one that says whether a hearing has ended. Unlike `now()` in SQL,
// this isn't the time at which the transaction began.
pub fn now(edit tx: db.Tx) -> Moment { row.required(tx.one<Moment>("select clock_timestamp()")) }

// A rule's refusal doesn't name the rule, so src/hearings.stet knows this one by its message. It's
// part of a migration that has run, and so can't be reworded.
pub const hearing_ended_message: Literal = "that hearing has ended"

pub type Migrations {}

// At startup the server runs any of these that it hasn't run before. To change a table, add a step
// at the end, and never edit one that has run.
pub Migrations is db.Schema {
  steps = [
    // Another app has another id, so neither starts on the other's database.
    db.app_id("9cb55e51a5aff4ce"),
    idempotency_sql.create_table,
    db.step(
      "create_account",
      """
        create table account (
          id bigserial primary key,
          name text not null,
          role text not null check (role in ('litigant', 'lawyer', 'clerk')),
          token_hash bytea unique);
        insert into account (name, role) values ('admin', 'clerk')
        """,
    ),
    db.step(
      "create_case",
      """
        create table court_case (
          id bigserial primary key,
          number text not null unique,
          title text not null);

        -- Everyone who has been a party or counsel, each on one side.
        create table case_member (
          case_id bigint not null references court_case,
          account_id bigint not null references account,
          side text not null check (side in ('plaintiff', 'defendant')),
          primary key (case_id, account_id),
          unique (account_id, case_id, side));

        create table party (
          id bigserial primary key,
          case_id bigint not null,
          person_id bigint not null,
          side text not null,
          is_active boolean not null,
          lawyer_ids bigint[] not null,
          recipient_id bigint not null,
          unique (case_id, id),
          foreign key (person_id, case_id, side) references case_member (account_id, case_id, side),
          constraint has_recipient check (
            recipient_id = any(lawyer_ids)
              or (cardinality(lawyer_ids) = 0 and recipient_id = person_id)))
        """,
    ),
    db_rules.on_update("side_is_final", "case_member", "false"),
    db_rules.on_delete("side_is_kept", "case_member", "false"),
    db.step(
      "create_substitution",
      """
        create table substitution (
          id bigserial primary key,
          outgoing_id bigint references account,
          incoming_id bigint references account,
          clerk_id bigint not null references account,
          recorded_at timestamptz not null default now(),
          check (outgoing_id is distinct from incoming_id));

        create table substituted_case (
          case_id bigint not null references court_case,
          substitution_id bigint not null references substitution,
          party_ids bigint[] not null,
          primary key (case_id, substitution_id))
        """,
    ),
    db.step(
      "create_notice",
      """
        create table notice (
          id bigserial primary key,
          case_id bigint not null,
          party_id bigint not null,
          recipient_id bigint not null references account,
          subject text not null,
          body text not null,
          status text not null default 'pending' check (status in ('pending', 'delivered')),
          issued_at timestamptz not null default now(),
          delivered_at timestamptz,
          foreign key (case_id, party_id) references party (case_id, id),
          check ((status = 'delivered') = (delivered_at is not null)));
        create index notice_by_case on notice (case_id, id);
        create index notice_by_party on notice (party_id, status);
        create index notice_by_recipient on notice (recipient_id, id)
        """,
    ),
    db_rules.always(
      "waiting_notices_follow_recipient",
      "party",
      """
        not exists (
          select 1 from notice
          where notice.party_id = party.id
            and notice.status = 'pending'
            and notice.recipient_id <> party.recipient_id)
        """,
    ),
    db_rules.on_update("delivered_notice_is_final", "notice", "old.status = 'pending'"),
    db_rules.on_delete("notice_is_kept", "notice", "false"),
    db.step(
      "create_hearing",
      """
        create table hearing (
          id bigserial primary key,
          case_id bigint not null references court_case,
          starts_at timestamptz not null,
          ends_at timestamptz not null check (ends_at > starts_at),
          party_ids bigint[],
          is_canceled boolean not null default false,
          unique (case_id, id));

        -- An invitation is also a seat in a private room, which has to be that person's side's.
        create table invitation (
          hearing_id bigint not null,
          person_id bigint not null,
          case_id bigint not null,
          room text not null,
          as_party text,
          counsel_for bigint[] not null,
          primary key (hearing_id, person_id),
          foreign key (case_id, hearing_id) references hearing (case_id, id),
          constraint in_own_sides_room foreign key (person_id, case_id, room)
            references case_member (account_id, case_id, side));
        create index invitation_by_person on invitation (person_id, hearing_id)
        """,
    ),
    db.step(
      "one_active_party_each",
      """
        create unique index concurrently if not exists one_active_party_each
          on party (case_id, person_id) where is_active
        """,
    ),

    // A rule about every row can't read the clock. So a hearing that has ended is closed at its
    // roster's next change, and only then may the two differ. An older build doesn't close any.
    db.step(
      "add_hearing_is_closed",
      """
        alter table hearing add column is_closed boolean not null default false;
        update hearing set is_closed = true where ends_at <= now()
        """,
    ).block_rollback(),
    db_rules.on_insert("hearing_begins_open", "hearing", "not new.is_closed"),
    db_rules.on_update(
      "closed_hearing_has_ended",
      "hearing",
      "not new.is_closed or new.ends_at <= now()",
    ),

    // Each array has a line for every capacity in which someone appears: their standing as a party,
    // or the id of a client. The first is what's saved, and the second what the roster calls for.
    db_rules.always(
      "invitations_follow_roster",
      "hearing",
      """
        hearing.is_closed or array(
          select concat_ws(' ', invitation.person_id, invitation.room, seat.capacity)
          from invitation
            left join unnest(array_remove(invitation.counsel_for::text[] || invitation.as_party, null))
              as seat (capacity) on true
          where invitation.hearing_id = hearing.id
          order by 1
        ) = array(
          select concat_ws(' ', seat.person_id, party.side, case
            when seat.place > 1 then party.id::text
            when cardinality(party.lawyer_ids) > 0 then 'represented'
            else 'self_represented' end)
          from party, unnest(party.person_id || party.lawyer_ids) with ordinality as seat (person_id, place)
          where party.case_id = hearing.case_id
            and party.is_active
            and not hearing.is_canceled
            and (hearing.party_ids is null or party.id = any(hearing.party_ids))
          order by 1)
        """,
    ),

    // No account has two tokens, and the first clerk's is the setting ADMIN_TOKEN.
    db.step(
      "admin_has_no_stored_token",
      """
        update account set token_hash = null where id = 1;
        alter table account
          add constraint admin_has_no_stored_token check (id <> 1 or token_hash is null)
        """,
    ),

    // Members who held an invitation at or after its hearing's start, and have since lost it. The
    // trigger runs at the commit, since they keep their seat until then, however long a change
    // takes.
    db.step(
      "create_past_seat",
      """
        create table past_seat (
          case_id bigint not null,
          account_id bigint not null,
          primary key (case_id, account_id),
          constraint past_seat_keeps_side foreign key (case_id, account_id) references case_member)
        """,
    ),
    db.step(
      "record_past_seats",
      """
        create function record_past_seat() returns trigger language plpgsql as $$
        begin
          insert into past_seat
          select old.case_id, old.person_id from hearing
          where hearing.id = old.hearing_id and hearing.starts_at <= clock_timestamp()
          on conflict do nothing;
          return null;
        end $$;

        create constraint trigger record_past_seat after delete on invitation
          deferrable initially deferred for each row execute function record_past_seat()
        """,
    ),

    // Older data doesn't say who lost a seat, or when, so it could be any member of such a case.
    db.step(
      "presume_past_seats",
      """
        insert into past_seat
        select case_id, account_id from case_member
        where case_id in (select case_id from hearing where starts_at <= now())
        on conflict do nothing
        """,
    ),
    db_rules.on_update("past_seat_is_final", "past_seat", "false"),
    db_rules.on_delete("past_seat_is_kept", "past_seat", "false"),

    // Foreign keys already keep a member who has a party, an invitation or a past seat, and a party
    // that has a notice.
    db_rules.on_delete(
      "counsel_and_recipients_are_kept",
      "case_member",
      """
        not exists (
          select 1 from party
          where party.case_id = old.case_id and old.account_id = any(party.lawyer_ids))
        and not exists (
          select 1 from notice
          where notice.case_id = old.case_id and notice.recipient_id = old.account_id)
        """,
    ),
    db_rules.drop("side_is_kept"),

    // Of cases that already share a number, the first holds it and the others are let off. This is
    // one step, so that a build that's still serving can't add another in between. Under the
    // collation C, `lower` only changes A to Z.
    db.step(
      "one_case_for_each_number",
      """
        alter table court_case add column is_old_duplicate boolean not null default false;
        update court_case set is_old_duplicate = true where id in (
          select id from (
            select id, min(id) over (partition by lower(number collate "C")) as first_id
            from court_case) numbered
          where id <> first_id);
        create unique index one_case_for_each_number on court_case (lower(number collate "C"))
          where not is_old_duplicate
        """,
    ),

    // A search also has to find the old duplicates, which that index leaves out.
    db.step(
      "index_case_by_number",
      """
        create index concurrently if not exists case_by_number
          on court_case (lower(number collate "C"), id)
        """,
    ),

    // Once a hearing that has begun is put off, its start no longer shows that its people were
    // seated, so they're recorded as it moves. This too runs at the commit. The `perform` only
    // matters to a serializable build, where it makes a move conflict with a revoked seat.
    db.step(
      "record_seats_before_move",
      """
        create function record_seats_before_move() returns trigger language plpgsql as $$
        begin
          perform 1 from invitation where hearing_id = old.id;
          insert into past_seat
          select case_id, person_id from invitation
          where hearing_id = old.id and old.starts_at <= clock_timestamp()
          on conflict do nothing;
          return null;
        end $$;

        create constraint trigger record_seats_before_move after update of starts_at on hearing
          deferrable initially deferred for each row execute function record_seats_before_move()
        """,
    ),

    db_rules.on_update(
      "canceled_hearing_stays_put",
      "hearing",
      "not old.is_canceled or (new.starts_at, new.ends_at) = (old.starts_at, old.ends_at)",
    ),

    // An honest move can break this, if the hearing ends just before the commit.
    db_rules.on_update(
      "ended_hearing_stays_put",
      "hearing",
      """
        old.ends_at > clock_timestamp()
          or (new.starts_at, new.ends_at) = (old.starts_at, old.ends_at)
        """,
      message: hearing_ended_message,
    ),

    // An older build locks no cases, so its writes wouldn't take turns with this one's.
    db.step("cases_are_locked", "select 1 as cases_are_locked").block_rollback(),

    // If the hearing ends during the transaction, that fails as a conflict does, and so is run
    // again. A row's triggers run in order of name, which puts these after the rules above, and so
    // after any wait for their turn.
    db.step(
      "unchanged_once_ended",
      """
        create function unchanged_once_ended() returns trigger language plpgsql as $$
        declare
          its_end timestamptz;
        begin
          if tg_table_name = 'hearing' then
            its_end := old.ends_at;
          else
            its_end := least(
              (select ends_at from hearing where id = old.hearing_id),
              (select ends_at from hearing where id = new.hearing_id));
          end if;

          if its_end <= now() then
            raise check_violation using constraint = 'unchanged_once_ended';
          elsif its_end <= clock_timestamp() then
            raise serialization_failure using message = 'a hearing has ended meanwhile';
          end if;
          return null;
        end $$;

        create constraint trigger unchanged_once_ended after update of is_canceled on hearing
          deferrable initially deferred for each row execute function unchanged_once_ended();
        create constraint trigger unchanged_once_ended after insert or update or delete on invitation
          deferrable initially deferred for each row execute function unchanged_once_ended()
        """,
    ),

    // A transaction that adds a row here commits within that window, or is run again. The first
    // trigger deletes the row, which sets off the second once all of the other triggers have run.
    db.step(
      "create_commit_window",
      """
        create table commit_window (
          id bigserial primary key,
          opens_at timestamptz not null,
          closes_at timestamptz);

        create function keep_to_window() returns trigger language plpgsql as $$
        begin
          if tg_op = 'INSERT' then
            perform pg_sleep(extract(epoch from new.opens_at - clock_timestamp()));
            delete from commit_window where id = new.id;
          end if;

          if clock_timestamp() < new.opens_at or clock_timestamp() >= old.closes_at then
            raise serialization_failure using message = 'the commit has missed its window';
          end if;
          return null;
        end $$;

        create constraint trigger keep_to_window after insert or delete on commit_window
          deferrable initially deferred for each row execute function keep_to_window()
        """,
    ),

    // A hearing may now end during the change that closes it. A trigger takes over from the rule,
    // which would be checked before the wait for a window.
    db.step(
      "closed_once_ended",
      """
        create function closed_hearing_has_ended() returns trigger language plpgsql as $$
        begin
          if new.ends_at > clock_timestamp() then
            raise check_violation using constraint = 'closed_hearing_has_ended';
          end if;
          return null;
        end $$;

        create constraint trigger closed_hearing_has_ended after update on hearing
          deferrable initially deferred for each row when (new.is_closed)
          execute function closed_hearing_has_ended()
        """,
    ),
    db_rules.drop("closed_hearing_has_ended"),
  ]
}
