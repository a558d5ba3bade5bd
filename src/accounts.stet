// The administrator adds accounts, corrects their names, gives them roles and hands out their
// tokens.
import error
import json { Json }
import server/auth
import server/db { Page, Tx }
import server/http { Created, Staff }
import server/owned
import server/row
import server/verbs { Verbs }
import ./access { Account, Login, Person, Role }
import ./rules/words { LegibleName }

pub fn add_routes(edit router: http.Router<Login>) {
  router.change("POST /accounts", add_account)
  router.read("GET /accounts", list_accounts)
  router.change("PUT /accounts/:id/name", set_name)
  router.change("PUT /accounts/:id/roles", set_roles)

  // A token is never stored, so a retry can't be sent the same one. It gets a new one.
  router.change("POST /accounts/:id/token", replace_token, key: :ignored)
  router.query("GET /people", list_people)
}

// An account with no roles can do nothing. It's kept because reports may name it.
type Roles = Set<Role>
  where it.size == 1 or not it.has(:processor), "can't give a processor another role"

data NewAccount is Json { name: LegibleName, roles: Roles }

fn add_account(admin: Staff<Login>, edit tx: Tx, new: NewAccount) -> Created<Account> {
  Created(row.required(tx.execute_one<Account>("""
    insert into {access.accounts_for_admin(admin)} (name, roles)
    values ({new.name}, {new.roles}::text[]) returning *
    """)))
}

fn list_accounts(admin: Staff<Login>, paging: owned.Wanted<100>) -> Page<Account> {
  db.page<Account>(access.accounts_for_admin(admin), "id", paging.page())
}

data NewName is Json { name: LegibleName }

// A report that's already signed has its own copy of the name, and keeps that.
fn set_name(admin: Staff<Login>, edit tx: Tx, id: Int, new: NewName) -> Account {
  error.found(tx.execute_one<Account>("""
    update {access.accounts_for_admin(admin)} set name = {new.name} where id = {id} returning *
    """))
}

data NewRoles is Json { roles: Roles }

fn set_roles(admin: Staff<Login>, edit tx: Tx, id: Int, new: NewRoles) -> Account {
  error.found(tx.execute_one<Account>("""
    update {access.accounts_for_admin(admin)} set roles = {new.roles}::text[]
    where id = {id} returning *
    """))
}

// The account's last token stops working.
fn replace_token(admin: Staff<Login>, edit tx: Tx, id: Int) -> http.Response {
  token = auth.new_token()
  tx.must_change(
    "update {access.accounts_for_admin(admin)} set token_hash = {token.hash} where id = {id}"
  )
  http.json_with_token(201, "token", token)
}

fn list_people(person: Person, edit tx: Tx, paging: owned.Wanted<100>) -> Page<Account> {
  tx.page<Account>(access.visible_accounts(person), "id", paging.page())
}
