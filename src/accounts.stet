// Clerks add accounts for litigants, lawyers and other clerks, and hand out their tokens.
import error
import json { Json }
import sql { Row }
import server/auth
import server/db { Page, Tx }
import server/http { Created, MaybeStaff, Staff }
import server/owned
import server/row
import server/row_ids { Id }
import server/verbs { Verbs }
import ./access { Accounts, Role }

pub fn add_routes(edit router: http.Router<Text>) {
  router.change("POST /accounts", add_account)
  router.read("GET /accounts", list_accounts)

  // A token is never stored, so a retry can't be sent the same one. It gets a new one.
  router.change("POST /accounts/:id/token", replace_token, key: :ignored)
}

type Name = Text where 1 <= it.char_count() <= 200 and not it.is_blank()

data NewAccount is Json { name: Name, role: Role }
data Account is Json, Row { id: Id<Accounts>, name: Text, role: Role }

fn add_account(clerk: Staff<Text>, edit tx: Tx, new: NewAccount) -> Created<Account> {
  Created(row.required(tx.execute_one<Account>("""
    insert into {access.managed_accounts(clerk)} (name, role) values ({new.name}, {new.role})
    returning *
    """)))
}

fn list_accounts(user: MaybeStaff<Text>, paging: owned.Wanted<100>) -> Page<Account> {
  db.page<Account>(access.visible_accounts(user), "id", paging.page())
}

// The account's last token stops working.
fn replace_token(clerk: Staff<Text>, edit tx: Tx, id: Int) -> http.Response {
  if id == access.admin_id {
    fail error.conflict("change ADMIN_TOKEN to replace that token", code: "token_is_a_setting")
  }

  _ = error.found(tx.one<Int>("select id from {access.accounts(clerk)} where id = {id}"))
  (managed, token) = (access.managed_accounts(clerk), auth.new_token())
  if tx.execute_and_count("update {managed} set token_hash = {token.hash} where id = {id}") == 0 {
    fail error.forbidden("a clerk's token is for that clerk or the first clerk to replace")
  }

  http.json_with_token(201, "token", token)
}

// Fails with 404 unless the caller is this person or a clerk.
pub fn check_may_see(edit tx: Tx, user: MaybeStaff<Text>, person_id: Int) {
  _ = error.found(
    tx.one<Int>("select id from {access.visible_accounts(user)} where id = {person_id}")
  )
}

// Fails with 400 unless the account that a request names in `field` has one of these roles.
pub fn check_role(edit tx: Tx, clerk: Staff<Text>, field: Str, id: Int, allowed: [Role]) {
  found = tx.one<Role>("select role from {access.accounts(clerk)} where id = {id}")
  role = error.check_field(field, found, "there's no such account")
  if not allowed.has(role) {
    fail error.with_field(error.bad_request("that account has the wrong role"), field)
  }
}
