// Who is calling, and which rows they may reach. A statement takes each table from one of these
// functions, so a handler can't forget the rule.

import error
import json { Json }
import keys
import sql { Row }
import server/auth
import server/db { Tx }
import server/http { SignedIn, Staff }
import server/row
import server/row_ids { Id }
import server/tables
import server/verbs

// ## Callers

pub type Role = engineer | inspector | writer | processor
pub Role is Json
pub Role is Row

pub data Account is Json, Row { id: Id<Accounts>, name: Text, roles: List<Role> }

// The library knows the administrator, its `Staff`, by this rank. Every account has a lower one.
pub const admin_rank = 1

data TokenOwner is Row { id: Int }

// The administrator has no account, and their token is a setting. Any other is stored as its hash.
pub fn sign_in(request: http.SignInRequest, admin_token: keys.Key) -> auth.SignIn<Text> {
  proof = auth.verify_key("ADMIN_TOKEN", request.bearer(), admin_token) catch e {
    return auth.key_unavailable(e)
  }

  if proof is not none {
    return auth.by_proof_lookup(proof, _ => :found("admin", admin_rank))
  }

  auth.by_hash(request.bearer(), hash => {
    owner = Accounts.whole().find_by_token<TokenOwner>("token_hash", hash) else return :unknown
    :found("{owner.id}", 0)
  })
}

// Someone who has an account, and at least one role.
pub check Person { pub readonly id: Int, roles: List<Role> }

pub Person is verbs.Caller<Text> {
  checks = ["person"]
  fn admit(take by: SignedIn<Text>, _given: (), edit tx: Tx) -> Person {
    admit_any_of(Role.all, by, edit tx)
  }
}

pub check Engineer { pub readonly person: Person }

pub Engineer is verbs.Caller<Text> {
  checks = ["person", "engineer"]

  fn admit(take by: SignedIn<Text>, _given: (), edit tx: Tx) -> Engineer {
    Engineer { person: admit_any_of([:engineer], by, edit tx) }
  }
}

fn admit_any_of(allowed: [Role], by: SignedIn<Text>, edit tx: Tx) -> Person {
  if by.role == admin_rank {
    fail error.forbidden("The administrator only manages accounts.")
  }

  account = row.required(tx.one<Account>("select * from {Accounts.readable(by.owner())}"))
  if not account.roles.any(role => allowed.has(role)) {
    fail error.forbidden("Your roles don't allow that.", code: "wrong_role")
  }

  Person { id: account.id.value, roles: account.roles }
}

// ## Accounts

pub type Accounts {}

Accounts is tables.OfMember {
  name = "account"
  member_column = "id"
}

pub Accounts is row_ids.Table {
  Key = Int
  fn column() -> row_ids.Column { Accounts.whole().ids_in("id") }
}

pub fn accounts_for_admin(admin: Staff<Text>) -> sql.Writable<Accounts, sql.Everyone> {
  Accounts.whole().for_staff(admin)
}

// Employees see everyone, since plans and reports name them. A processor sees only their own.
pub fn visible_accounts(person: Person) -> sql.Rows<Account> {
  Accounts.whole().any_owner_read<Account>("{person.is_employee()} or id = {person.id}")
}

fn Person.is_employee(self) -> Bool { not @roles.has(:processor) }

// ## Parts

pub type Parts {}

Parts is tables.Shared {
  name = "part"
  fixed = ["number", "name"]
}

pub Parts is row_ids.Table {
  Key = Int
  fn column() -> row_ids.Column { Parts.whole().ids_in("id") }
}

pub data Part is Json, Row { id: Id<Parts>, number: Text, name: Text }

pub fn parts_for_engineer(_: Engineer) -> sql.Writable<Parts, sql.Everyone> { Parts.rows() }

pub fn visible_parts(person: Person) -> sql.Rows<Parts> {
  Parts.rows().where("{person.is_employee()}").read_only()
}
