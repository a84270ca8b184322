// Starting this build on the rows that an older one left.
import keys
import sql
import server/db { Schema }
import server/scenarios
import server/test_db
import ./court { Cast, cast, clerk, closed_hearings, past_seats, substitute }
import ./database
import ./main

with scenarios
with Keys, keys.KeyChecks = court.test_keys()

// The migrations before the one that creates this table or index. A step doesn't show its name, so
// it's found by its SQL.
fn migrations_before(created: Str) -> List<db.Step> {
  steps = database.Migrations.steps
  at = steps.find_where(step => step.statement().with_placeholders().contains(created))
    else panic("no migration creates that")
  copy steps[..at]
}

// Ann has no lawyer now, but Lee represented her at a hearing that has ended.
const rows_before_closing: Sql = """
  insert into account (name, role) values ('ann', 'litigant'), ('lee', 'lawyer');
  insert into court_case (number, title) values ('1', 'In re Ann');
  insert into case_member values (1, 2, 'plaintiff'), (1, 3, 'plaintiff');
  insert into party values (1, 1, 2, 'plaintiff', true, '\{}', 2);
  insert into hearing (case_id, starts_at, ends_at)
  values (1, '2027-02-01 10:00Z', '2027-02-01 11:00Z'), (1, '2027-04-01 10:00Z', '2027-04-01 11:00Z');
  insert into invitation values
    (1, 2, 1, 'plaintiff', 'represented', '\{}'),
    (1, 3, 1, 'plaintiff', null, '\{1}'),
    (2, 2, 1, 'plaintiff', 'self_represented', '\{}')
  """

test "an upgrade closes the hearings that have ended, and keeps their invitations" {
  test_db.run(
    main.main,
    migrations_before("one_active_party_each"),
    inserts: [rows_before_closing],
    () => {
      expect closed_hearings() == ["1"]
      expect court.rooms(1) == ([2, 3], []) and court.rooms(2) == ([2], [])
    },
  )
}

const tokens_before_upgrade: Sql = """
  update account set token_hash = 'a';
  insert into account (name, role, token_hash) values ('kim', 'clerk', 'b')
  """

test "an upgrade ends a token that was stored for the first clerk, and keeps the others" {
  test_db.run(
    main.main,
    migrations_before("one_active_party_each"),
    inserts: [tokens_before_upgrade],
    () => {
      expect test_db.rows("select name from account where token_hash is not null") == [["kim"]]
    },
  )
}

// Ann was added and dismissed twice, and a hearing names each of her parties.
const dismissed_twice: Sql = """
  insert into account (name, role) values ('ann', 'litigant');
  insert into court_case (number, title) values ('1', 'In re Ann');
  insert into case_member values (1, 2, 'plaintiff');
  insert into party (case_id, person_id, side, is_active, lawyer_ids, recipient_id)
  values (1, 2, 'plaintiff', false, '\{}', 2), (1, 2, 'plaintiff', false, '\{}', 2);
  insert into hearing (case_id, starts_at, ends_at, party_ids)
  select 1, '2027-04-01 10:00Z', '2027-04-01 11:00Z', array[id] from party order by id
  """

test "someone whom an older build left with several dismissed parties comes back as the latest" {
  test_db.run(main.main, database.Migrations.steps, inserts: [dismissed_twice], () => {
    expect court.post_party(1, 2, "plaintiff").int_at("id") == 2
    expect court.rooms(1) == ([], []) and court.rooms(2) == ([2], [])
    expect court.post_party(1, 2, "plaintiff").text_at("code") == "already_a_party"
  })
}

test "striking someone removes all of their dismissed parties, and hearings still name those" {
  test_db.run(main.main, database.Migrations.steps, inserts: [dismissed_twice], () => {
    expect court.strike(1, 2).status() == 204
    expect clerk().get("/cases/1").json_at("parties") == "[]"
    expect clerk().get("/hearings/2").json_at("hearing.party_ids") == "[2]"
  })
}

// The first case's hearing was canceled after it was due to start, and the second's is yet to come.
const seats_before_upgrade: Sql = """
  insert into account (name, role) values ('ann', 'litigant'), ('lee', 'lawyer');
  insert into court_case (number, title) values ('1', 'One'), ('2', 'Two'), ('3', 'Three');
  insert into case_member select court_case.id, account.id, 'plaintiff' from court_case, account
  where account.id > 1;
  insert into party (case_id, person_id, side, is_active, lawyer_ids, recipient_id)
  select id, 2, 'plaintiff', false, '\{}', 2 from court_case order by id;
  insert into hearing (case_id, starts_at, ends_at, is_canceled) values
    (1, '2027-03-01 08:30Z', '2027-03-01 11:00Z', true),
    (2, '2027-03-01 10:00Z', '2027-03-01 11:00Z', false)
  """

test "an upgrade puts everyone on the record in a case that has had a hearing, even a canceled one" {
  test_db.run(main.main, migrations_before("past_seat"), inserts: [seats_before_upgrade], () => {
    expect past_seats() == ["1 ann", "1 lee"]
    for person_id in [2, 3] {
      expect court.strike(1, person_id).text_at("code") == "on_the_record"
      for case_id in [2, 3] { expect court.strike(case_id, person_id).status() == 204 }
    }

    // Someone who is entered afterward isn't.
    bo = court.add_litigant("bo")
    _ = court.post_dismissal(1, court.new_party(1, bo, "defendant"))
    expect court.strike(1, bo.id).status() == 204
  })
}

const numbers_before_upgrade: Sql = """
  insert into court_case (number, title) values ('27-CV-9', 'One'), ('27-cv-9', 'Two')
  """

test "cases that already shared a number keep working after the upgrade, and no other joins them" {
  test_db.run(main.main, migrations_before("past_seat"), inserts: [numbers_before_upgrade], () => {
    Cast { ann, lee, .. } = cast()
    for (id, number) in [(1, "27-CV-9"), (2, "27-cv-9")] {
      party_id = court.new_party(id, ann, "plaintiff")
      expect substitute(none, lee.id, [court.select(id, [party_id])]).status() == 201
      expect lee.client.get("/cases/{id}").text_at("number") == number
    }

    for number in ["27-CV-9", "27-cv-9", "27-Cv-9"] {
      expect court.post_case(number).text_at("code") == "number_taken"
      expect court.search(clerk(), number) == [1, 2]
    }
  })
}

const pasted_number: Sql = """
  insert into court_case (number, title) values ('27-CV-101', 'One'), ('27\u{2011}CV\u{2011}101', 'Two')
  """

test "a case keeps working, and is found as it was typed, though its number would now be refused" {
  test_db.run(main.main, database.Migrations.steps, inserts: [pasted_number], () => {
    ann = court.add_litigant("ann")
    for at, number in ["27-CV-101", "27\u{2011}CV\u{2011}101"] {
      id = at + 1
      expect court.post_party(id, ann.id, "plaintiff").status() == 201
      expect clerk().get("/cases").text_at("items.{at}.number") == number
      expect ann.client.get("/cases/{id}").text_at("number") == number
      expect court.search(clerk(), number) == [id]
    }
  })
}
