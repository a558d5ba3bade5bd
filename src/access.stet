// Who is calling, and which rows they may reach. A statement takes each table from one of these
// functions, so a handler can't forget the rule.

import error
import json { Json }
import keys
import sql { Row }
import server/auth
import server/db { Tx }
import server/http { SignedIn, Staff }
import server/row_ids { Id }
import server/tables
import server/verbs
import ./rules/rulebooks { Rulebook }

// ## Callers

pub type Role = engineer | inspector | writer | processor
pub Role is Json
pub Role is Row

pub data Account is Json, Row { id: Id<Accounts>, name: Text, roles: List<Role> }

// The library knows the administrator, its `Staff`, by this rank. Every account has a lower one.
pub const admin_rank = 1

type TokenHash = [u8; 32]

// Who sent a request, and with which token. The administrator's has no hash.
pub type Login { account: Text, token_hash: TokenHash? }

data TokenOwner is Row { id: Int }

// The administrator has no account, and their token is a setting. Any other is stored as its hash.
pub fn sign_in(request: http.SignInRequest, admin_token: keys.Key) -> auth.SignIn<Login> {
  proof = auth.verify_key("ADMIN_TOKEN", request.bearer(), admin_token) catch e {
    return auth.key_unavailable(e)
  }

  if proof is not none {
    admin = Login { account: "admin", token_hash: none }
    return auth.by_proof_lookup_with_id(proof, _ => :found(admin, admin_rank), by => by.account)
  }

  auth.by_hash_with_id(request.bearer(), find_login, by => by.account)
}

fn find_login(take token_hash: TokenHash) -> auth.LookupResult<Login> {
  owner = Accounts.whole().find_by_token<TokenOwner>("token_hash", token_hash) else return :unknown
  :found(Login { account: "{owner.id}", token_hash }, 0)
}

// Someone who has an account, and at least one role.
pub check Person {
  pub readonly id: Int,
  pub readonly is_employee: Bool,
  token_hash: TokenHash,
  allowed: List<Role>,  // the roles that their request's route lets in
}

pub Person is verbs.Caller<Login> {
  checks = ["person"]
  fn admit(take by: SignedIn<Login>, _given: (), edit tx: Tx) -> Person {
    admit_any_of(Role.all, by, edit tx)
  }
}

// Anyone but an outside processor.
pub check Employee { pub readonly person: Person } where person.is_employee

pub Employee is verbs.Caller<Login> {
  checks = ["person", "employee"]

  fn admit(take by: SignedIn<Login>, _given: (), edit tx: Tx) -> Employee {
    Employee { person: admit_employee([:engineer, :inspector, :writer], by, edit tx) }
  }
}

pub check Engineer { pub readonly person: Person } where person.is_employee

pub Engineer is verbs.Caller<Login> {
  checks = ["person", "employee", "engineer"]

  fn admit(take by: SignedIn<Login>, _given: (), edit tx: Tx) -> Engineer {
    Engineer { person: admit_employee([:engineer], by, edit tx) }
  }
}

// A certification writer.
pub check Writer { pub readonly person: Person } where person.is_employee

pub Writer is verbs.Caller<Login> {
  checks = ["person", "employee", "writer"]

  fn admit(take by: SignedIn<Login>, _given: (), edit tx: Tx) -> Writer {
    Writer { person: admit_employee([:writer], by, edit tx) }
  }
}

// An inspector or an outside processor.
pub check Measurer { pub readonly person: Person }

pub Measurer is verbs.Caller<Login> {
  checks = ["person", "measurer"]

  fn admit(take by: SignedIn<Login>, _given: (), edit tx: Tx) -> Measurer {
    Measurer { person: admit_any_of([:inspector, :processor], by, edit tx) }
  }
}

// A processor is shown only some of a part's lines, so one who had been given another role by
// mistake could sign for just those.
fn admit_employee(allowed: [Role], by: SignedIn<Login>, edit tx: Tx) -> Person {
  person = admit_any_of(allowed, by, edit tx)
  if not person.is_employee { fail wrong_role() }
  person
}

fn admit_any_of(allowed: [Role], by: SignedIn<Login>, edit tx: Tx) -> Person {
  token_hash =
    by.id.token_hash else fail error.forbidden("The administrator only manages accounts.")
  identify(edit tx, token_hash, allowed)
}

// Returns whoever has the token now, if they have one of these roles.
fn identify(edit tx: Tx, token_hash: TokenHash, allowed: [Role]) -> Person {
  claim if succeeds {
    result.token_hash == token_hash and result.allowed == allowed
  }

  claim every Tx.one<Account>(_, _) returned found {
    succeeds == (found is some(account) and any role in allowed { account.roles.has(role) })
  }

  claim if succeeds {
    any Tx.one<Account>(_, _) returned some(account) {
      result.id == account.id.value and result.is_employee != account.roles.has(:processor)
    }
  }

  owner = Accounts.whole().any_owner_read<Account>("token_hash = {token_hash}")
  account = tx.one<Account>("select * from {owner}")
    else fail error.new(401, "That token has been replaced.", code: "token_replaced")
  if not account.roles.any(role => allowed.has(role)) { fail wrong_role() }
  Person {
    id: account.id.value,
    is_employee: not account.roles.has(:processor),
    token_hash,
    allowed,
  }
}

fn wrong_role() -> error.Error {
  error.forbidden("Your roles don't allow that.", code: "wrong_role")
}

// ## Accounts

pub type Accounts {}

Accounts is tables.OfMember {
  name = "account"
  member_column = "id"
}

pub Accounts is row_ids.Table {
  Key = Int
  fn column() -> row_ids.Column { Accounts.whole().ids_in("id") }
}

pub fn accounts_for_admin(admin: Staff<Login>) -> sql.Writable<Accounts, sql.Everyone> {
  Accounts.whole().for_staff(admin)
}

// Employees see everyone, since plans and reports name them. A processor sees only their own.
pub fn visible_accounts(person: Person) -> sql.Rows<Account> {
  Accounts.whole().any_owner_read<Account>("{person.is_employee} or id = {person.id}")
}

// ## Parts

pub type Parts {}

Parts is tables.Shared {
  name = "part"
  fixed = ["number", "name"]
}

pub Parts is row_ids.Table {
  Key = Int
  fn column() -> row_ids.Column { Parts.whole().ids_in("id") }
}

// Revisions are numbered from 1, so `latest_revision` is 0 until there is one.
pub data Part is Json, Row { id: Id<Parts>, number: Text, name: Text, latest_revision: Int }

pub fn parts_for_engineer(_: Engineer) -> sql.Writable<Parts, sql.Everyone> { Parts.rows() }

// A processor sees a part only while its latest revision gives them an operation.
pub fn visible_parts(person: Person) -> sql.Rows<Parts> {
  if person.is_employee { return Parts.rows().read_only() }
  Parts.rows().read_only().where("""
    (id, latest_revision) in (
      select part_id, revision from {Operations.rows()} where processor_id = {person.id})
    """)
}

// A part that the caller may see. Its records are read through this.
pub check VisiblePart {
  pub readonly id: Int,
  pub readonly latest_revision: Int,
  processor_id: Int?,  // the caller's, if they're an outside processor
}

// Whether the caller sees all of its lines and results, and not just a processor's share.
pub fn VisiblePart.is_whole(self) -> Bool { @processor_id is none }

pub fn find_part(edit tx: Tx, person: Person, id: Int) -> VisiblePart {
  claim if succeeds { result.id == id and result.is_whole() == person.is_employee }

  claim if succeeds and result.processor_id is some(processor) { processor == person.id }
  claim if succeeds {
    any Tx.find<Part>(_, _, _) returned some(found) {
      result.latest_revision == found.latest_revision
    }
  }

  part = error.found(tx.find<Part>(visible_parts(person), id))
  processor_id = if person.is_employee { none } else { some(person.id) }
  VisiblePart { id, latest_revision: part.latest_revision, processor_id }
}

pub fn VisiblePart.check_has(self, revision: Int) {
  if not (1 <= revision <= @latest_revision) { fail error.not_found("There's no such revision.") }
}

// A part's records can only be written through this, so they take turns, across all copies of the
// server. They can only be written in the name of its holder.
pub check LockedPart { pub readonly part: VisiblePart, pub readonly holder: Int }

pub fn lock_part(edit tx: Tx, person: Person, id: Int) -> LockedPart {
  claim if succeeds { result.holder == person.id and result.part.id == id }
  claim if succeeds { result.part.is_whole() == person.is_employee }

  // The caller and the part are both as they were found once the lock was held.
  claim if succeeds {
    identify(_, person.token_hash, person.allowed) returned _
      and any find_part(_, _, _) returned found { result.part == found }
  }

  claim before identify(_, _, _) { Tx.find_for_update<Part>(_, _, _) returned some(_) }
  claim before find_part(_, _, _) { Tx.find_for_update<Part>(_, _, _) returned some(_) }

  visible = Parts.rows().where("id in (select id from {visible_parts(person)})")
  _ = error.found(tx.find_for_update<Part>(visible, id))

  // The wait for the lock can be long, and the caller may have been shut out during it. Their
  // account isn't locked, or their own writes could keep the administrator waiting.
  current = identify(edit tx, person.token_hash, person.allowed)
  if current.is_employee != person.is_employee { fail wrong_role() }

  // This is another statement, so that it sees what the lock's last holder saved.
  LockedPart { part: find_part(edit tx, person, id), holder: person.id }
}

pub fn LockedPart.check_latest(self, revision: Int) {
  @part.check_has(revision)
  if revision < @part.latest_revision {
    fail error.conflict("The part has a later revision.", code: "superseded")
  }
}

pub fn LockedPart.row(self) -> sql.Writable<Parts, sql.Everyone> {
  Parts.rows().where("id = {@part.id}")
}

// ## Plans

pub type Revisions {}
Revisions is tables.Shared { name = "revision" }

pub fn VisiblePart.revisions(self) -> sql.Rows<Revisions> {
  proved require @is_whole()

  Revisions.rows().where("part_id = {@id}").read_only()
}

pub fn LockedPart.revisions(self) -> sql.Writable<Revisions, sql.Everyone> {
  Revisions.rows().restrict_to("part_id = {@part.id} and created_by = {@holder}")
}

pub type Operations {}
Operations is tables.Shared { name = "operation" }

pub fn VisiblePart.operations(self) -> sql.Rows<Operations> {
  rows = Operations.rows().where("part_id = {@id}").read_only()
  processor_id = @processor_id else return rows
  rows.where("processor_id = {processor_id}")
}

pub fn LockedPart.operations(self) -> sql.Writable<Operations, sql.Everyone> {
  Operations.rows().restrict_to("part_id = {@part.id}")
}

pub type Requirements {}
Requirements is tables.Shared { name = "requirement" }

pub fn VisiblePart.requirements(self) -> sql.Rows<Requirements> {
  rows = Requirements.rows().where("part_id = {@id}").read_only()
  if @is_whole() { return rows }
  rows.where("(revision, operation_code) in (select revision, code from {@operations()})")
}

pub fn LockedPart.requirements(self) -> sql.Writable<Requirements, sql.Everyone> {
  Requirements.rows().restrict_to("part_id = {@part.id}")
}

// ## Results

pub type Submissions {}
Submissions is tables.Shared { name = "submission" }

pub Submissions is row_ids.Table {
  Key = Int
  fn column() -> row_ids.Column { Submissions.whole().ids_in("id") }
}

pub fn VisiblePart.submissions(self) -> sql.Rows<Submissions> {
  rows = Submissions.rows().where("part_id = {@id}").read_only()
  processor_id = @processor_id else return rows
  rows.where("measured_by = {processor_id}")
}

// A line's status depends on everyone's submissions and results, so a processor gets these too.
// Only src/evidence may use them.
pub fn VisiblePart.everyones_submissions(self) -> sql.Rows<Submissions> {
  Submissions.rows().where("part_id = {@id}").read_only()
}

pub fn LockedPart.submissions(self) -> sql.Writable<Submissions, sql.Everyone> {
  Submissions.rows().restrict_to("part_id = {@part.id} and measured_by = {@holder}")
}

pub type Results {}
Results is tables.Shared { name = "result" }

pub fn VisiblePart.results(self) -> sql.Rows<Results> {
  rows = @everyones_results()
  if @is_whole() { return rows }
  rows.where("submission_id in (select id from {@submissions()})")
}

pub fn VisiblePart.everyones_results(self) -> sql.Rows<Results> {
  Results.rows().where("part_id = {@id}").read_only()
}

pub fn LockedPart.results(self) -> sql.Writable<Results, sql.Everyone> {
  Results.rows().restrict_to("part_id = {@part.id}")
}

// ## Dispositions

pub type Dispositions {}
Dispositions is tables.Shared { name = "disposition" }

pub Dispositions is row_ids.Table {
  Key = Int
  fn column() -> row_ids.Column { Dispositions.whole().ids_in("id") }
}

pub fn VisiblePart.dispositions(self) -> sql.Rows<Dispositions> {
  proved require @is_whole()

  @everyones_dispositions()
}

// As with everyone's results, only src/evidence may use these.
pub fn VisiblePart.everyones_dispositions(self) -> sql.Rows<Dispositions> {
  Dispositions.rows().where("part_id = {@id}").read_only()
}

pub fn LockedPart.dispositions(self) -> sql.Writable<Dispositions, sql.Everyone> {
  Dispositions.rows().restrict_to("part_id = {@part.id} and decided_by = {@holder}")
}

// ## Signatures

pub type Signatures {}
Signatures is tables.Shared { name = "signature" }

pub fn VisiblePart.signatures(self) -> sql.Rows<Signatures> {
  proved require @is_whole()

  Signatures.rows().where("part_id = {@id}").read_only()
}

pub fn LockedPart.signatures(self) -> sql.Writable<Signatures, sql.Everyone> {
  Signatures.rows().restrict_to("part_id = {@part.id} and signed_by = {@holder}")
}

// Returns the rules that this revision's report is read under.
pub fn VisiblePart.rulebook(self, edit tx: Tx, revision: Int) -> Rulebook {
  claim if succeeds {
    any Tx.one<Bool>(_, _) returned found { result == rulebooks.for_report(found) }
  }

  rulebooks.for_report(tx.one<Bool>("""
    select lists_failures from {Signatures.rows()} where part_id = {@id} and revision = {revision}
    """))
}

// A signature closes its revision, and the earlier ones too, since their results carry into it.
pub fn LockedPart.check_unsigned(self, edit tx: Tx, revision: Int) {
  claim if succeeds { Tx.one<Int>(_, _) returned _ }
  claim every Tx.one<Int>(_, _) returned found {
    succeeds == if found is some(newest) { newest < revision } else { true }
  }

  signed = tx.one<Int>("""
    select revision from {Signatures.rows()} where part_id = {@part.id}
    order by revision desc limit 1
    """)
  if signed is some(last) and last >= revision {
    fail error.conflict("The report for revision {last} has been signed.", code: "signed")
  }
}

// ## Names on reports

pub type SignedNames {}
SignedNames is tables.Shared { name = "signed_name" }

pub data Named is Row { id: Int, name: Text }

// Everyone, by the name that this revision's report gives them. That's today's until it's signed.
pub fn VisiblePart.people(self, revision: Int) -> sql.Rows<Named> {
  """
    select id, coalesce(
      (select signed_name.name from {SignedNames.rows()}
        where part_id = {@id} and revision = {revision} and account_id = account.id),
      account.name) as name
    from {Accounts.whole().any_owner_read<Account>("true")}
    """
}

// Everyone whom a report could name, if the lock's holder signs it now.
pub fn LockedPart.contributors(self) -> sql.Rows<Account> {
  proved require @part.is_whole()

  Accounts.whole().any_owner_read<Account>("""
    id in (
      select {@holder}::bigint
      union select measured_by from {@part.everyones_submissions()}
      union select decided_by from {@part.everyones_dispositions()})
    """)
}

pub fn VisiblePart.signed_names(self) -> sql.Rows<SignedNames> {
  proved require @is_whole()

  SignedNames.rows().where("part_id = {@id}").read_only()
}

pub fn LockedPart.signed_names(self) -> sql.Writable<SignedNames, sql.Everyone> {
  SignedNames.rows().restrict_to("part_id = {@part.id}")
}
