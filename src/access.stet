// Who is calling, and which rows they may reach. A statement takes each table from one of these
// functions, and the library adds the owner's condition, so a handler can't forget it.

import error
import json { Json }
import keys
import sql { Row }
import server/auth
import server/db { Tx }
import server/http { SignedIn, Staff }
import server/owned
import server/tables
import server/verbs
import ./definitions { AddOnName }

// ## Callers

// Members and administrators belong to one tenant, and publishers to none. A role never changes.
pub table Role  | rank: Int {
  member        | 0
  administrator | 0
  publisher     | 1
}

pub Role is Json
pub Role is Row

// The library knows a role by its number. The platform's operator is its only staff.
pub const operator_rank = 2

// The operator has no account, and no account has this id.
const operator_id: Str = "0"

// Who sent a request.
pub type Login {
  account: Text,

  // The operator has neither, since that token is a setting, and is never replaced.
  role: Role? = none,
  token_hash: [u8; 32]? = none,

  // Whose share of the server it uses. All of a tenant's people have one between them.
  pub readonly customer: Text,
}

data TokenOwner is Row { id: Int, role: Role, tenant_id: Int? }

fn TokenOwner.customer(self) -> Text {
  if @tenant_id is some(tenant) { "tenant {tenant}" } else { "publisher {@id}" }
}

// The operator's token is a setting. Every other is stored, as its hash.
pub fn sign_in(request: http.SignInRequest, operator_token: keys.Key) -> auth.SignIn<Login> {
  proof = auth.verify_key("ADMIN_TOKEN", request.bearer(), operator_token) catch e {
    return auth.key_unavailable(e)
  }

  if proof is not none {
    return auth.by_proof_lookup_with_id<Login>(
      proof,
      _ => :found(Login { account: operator_id, customer: "operator" }, operator_rank),
      login => login.account,
    )
  }

  auth.by_hash_with_id<Login>(
    request.bearer(),
    hash => {
      owner = Accounts.whole().find_by_token<TokenOwner>("token_hash", hash) else return :unknown
      login = Login {
        account: "{owner.id}",
        role: owner.role,
        token_hash: hash,
        customer: owner.customer(),
      }

      :found(login, owner.role.rank)
    },
    login => login.account,
  ).limit_by_tenant(login => login.customer)
}

pub fn token_replaced() -> error.Error { error.new(401, code: "token_replaced") }

// A token can be replaced while its request waits. So each kind of caller below checks it again,
// once it has any lock that it needs.
fn check_token(edit tx: Tx, login: Login) {
  hash = login.token_hash else return
  owners = Accounts.whole().any_owner_read<TokenOwner>("token_hash = {hash}")
  if tx.one<Int>("select id from {owners}") is none { fail token_replaced() }
}

// This needs no transaction, so it works while customers have all of those.
pub fn Login.is_replaced(self) -> Bool {
  hash = @token_hash else return false
  Accounts.whole().find_by_token<TokenOwner>("token_hash", hash) is none
}

// Anyone who's signed in. A route takes this in place of the library's SignedIn.
pub check AnyCaller {}

pub AnyCaller is verbs.Caller<Login> {
  checks = ["token"]
  fn admit(take by: SignedIn<Login>, _given: (), edit tx: Tx) -> AnyCaller {
    check_token(edit tx, by.id)
    AnyCaller {}
  }
}

pub type Customer {}
pub Customer is auth.TenantKind { name = "tenant" }

// The key to one tenant's rows.
pub type Tenant = owned.TenantOf<Customer>

// Postgres plans by averages, and keeps a plan while a table grows, so it may scan a whole table
// for a few rows. Every statement on a tenant's rows has an index, and so do the database's own
// checks. This has them use it for the rest of the transaction. A scan that can't be avoided then
// looks so costly that Postgres would compile it, unless `jit` is off.
fn use_indexes(edit tx: Tx) {
  _ = tx.one<Text>(
    "select set_config('enable_seqscan', 'off', true) || set_config('jit', 'off', true)"
  )
}

data InTenant { tenant: Int }

// An account's tenant and role never change, so this reads it once. The library's `admit_in` would
// either lock it, and then its token couldn't be replaced until the commit, or check it again for
// every statement, which takes a second pass over the values that a removal deletes.
fn admit_to_tenant(edit tx: Tx, by: SignedIn<Login>, given: InTenant) -> Tenant {
  tenant = error.found(Accounts.tenant_of_row(edit tx, by.owner(), "tenant_id = {given.tenant}"))
  tx.lock(tenant)
  check_token(edit tx, by.id)
  use_indexes(edit tx)
  tenant
}

// Anyone who belongs to the tenant in the path. Others get 404. In a change, admitting a caller
// locks the tenant until the commit.
pub check Member { pub readonly tenant: Tenant }

pub Member is verbs.Caller<Login> {
  checks = ["token", "member"]
  fn admit(take by: SignedIn<Login>, given: InTenant, edit tx: Tx) -> Member {
    Member { tenant: admit_to_tenant(edit tx, by, given) }
  }
}

// An administrator of the tenant in the path. Only they change its configuration.
pub check Administrator { pub readonly tenant: Tenant }

pub Administrator is verbs.Caller<Login> {
  checks = ["token", "member", "administrator"]
  fn admit(take by: SignedIn<Login>, given: InTenant, edit tx: Tx) -> Administrator {
    tenant = admit_to_tenant(edit tx, by, given)
    if by.id.role != :administrator { fail error.forbidden() }
    Administrator { tenant }
  }
}

// A publisher, whose changes take turns.
pub check Publisher { pub readonly id: Int }

pub Publisher is verbs.Caller<Login> {
  checks = ["token", "publisher"]
  fn admit(take by: SignedIn<Login>, _given: (), edit tx: Tx) -> Publisher {
    if by.role != Role.publisher.rank { fail error.forbidden() }
    tx.lock(by.owner())
    check_token(edit tx, by.id)
    Publisher { id: by.id.account.to_int() else panic("an account's id is a number") }
  }
}

data OfAddOn { add_on: AddOnName }

// The publisher of the add-on in the path. Other publishers get 404.
pub check Author { pub readonly add_on: AddOnName, login: Login }

pub Author is verbs.Caller<Login> {
  checks = ["token", "publisher", "author"]
  fn admit(take by: SignedIn<Login>, given: OfAddOn, edit tx: Tx) -> Author {
    login = copy by.id
    own = own_add_ons(Publisher.admit(by, (), edit tx))
    Author {
      add_on: error.found(tx.one<AddOnName>("select name from {own} where name = {given.add_on}")),
      login,
    }
  }
}

// ## The operator's tables

pub type Tenants {}

Tenants is tables.OfTenant {
  Tenant = Customer
  name = "tenant"
  tenant_column = "id"
}

pub type Accounts {}

Accounts is tables.OfTenant {
  Tenant = Customer
  name = "account"
  tenant_column = "tenant_id"
}

Accounts is tables.Admits { member_column = "id" }

pub fn all_tenants(operator: Staff<Login>) -> sql.Writable<Tenants, sql.Everyone> {
  Tenants.whole().for_staff(operator)
}

pub fn all_accounts(operator: Staff<Login>) -> sql.Writable<Accounts, sql.Everyone> {
  Accounts.whole().for_staff(operator)
}

// ## The catalog
// Anyone may read it, and a publisher adds to their own part.

pub type AddOns {}
AddOns is tables.Shared { name = "add_on" }

pub type Releases {}
Releases is tables.Shared { name = "release" }

pub type ReleasePieces {}
ReleasePieces is tables.Shared { name = "release_piece" }

pub fn add_ons() -> sql.Rows<AddOns> { AddOns.rows().read_only() }
pub fn releases() -> sql.Rows<Releases> { Releases.rows().read_only() }
pub fn release_pieces() -> sql.Rows<ReleasePieces> { ReleasePieces.rows().read_only() }

pub fn own_add_ons(publisher: Publisher) -> sql.Writable<AddOns, sql.Everyone> {
  AddOns.rows().restrict_to("publisher_id = {publisher.id}")
}

pub fn own_releases(author: Author) -> sql.Writable<Releases, sql.Everyone> {
  Releases.rows().restrict_to("add_on = {author.add_on}")
}

pub fn own_release_pieces(author: Author) -> sql.Writable<ReleasePieces, sql.Everyone> {
  ReleasePieces.rows().restrict_to("add_on = {author.add_on}")
}

// ## A tenant's tables

pub fn own_tenant(tenant: Tenant) -> sql.Writable<Tenants> { Tenants.writable(tenant) }

pub type PieceRows {}

PieceRows is tables.OfTenant {
  Tenant = Customer
  name = "piece"
  tenant_column = "tenant_id"

  // A piece may outlast an installation that this names. The planner takes the name out.
  outlives = ["added_for"]
}

pub type PieceUses {}

PieceUses is tables.OfTenant {
  Tenant = Customer
  name = "piece_use"
  tenant_column = "tenant_id"
}

pub fn pieces(tenant: Tenant) -> sql.Rows<PieceRows> { PieceRows.readable(tenant) }

pub fn editable_pieces(administrator: Administrator) -> sql.Writable<PieceRows> {
  PieceRows.writable(administrator.tenant)
}

pub fn piece_uses(administrator: Administrator) -> sql.Writable<PieceUses> {
  PieceUses.writable(administrator.tenant)
}

pub type Installations {}

Installations is tables.OfTenant {
  Tenant = Customer
  name = "installation"
  tenant_column = "tenant_id"
}

pub fn installations(tenant: Tenant) -> sql.Rows<Installations> { Installations.readable(tenant) }

pub fn editable_installations(administrator: Administrator) -> sql.Writable<Installations> {
  Installations.writable(administrator.tenant)
}

pub type Records {}

Records is tables.OfTenant {
  Tenant = Customer
  name = "record"
  tenant_column = "tenant_id"
}

pub type FieldValues {}

FieldValues is tables.OfTenant {
  Tenant = Customer
  name = "field_value"
  tenant_column = "tenant_id"
}

pub fn records(tenant: Tenant) -> sql.Writable<Records> { Records.writable(tenant) }
pub fn field_values(tenant: Tenant) -> sql.Writable<FieldValues> { FieldValues.writable(tenant) }

// ## Across tenants

data Installed is Row { tenant_id: Int, version: Int }

// The keys to every tenant that has the author's add-on. package.stet lets only conflicts.stet call
// this. A count waits for its turn after its author is admitted, so the token is checked again.
pub fn customers_of(edit tx: Tx, author: Author, older_than: Int?) -> List<Tenant> {
  check_token(edit tx, author.login)
  use_indexes(edit tx)
  var rows = Installations.whole().any_owner_read<Installed>("add_on = {author.add_on}")
  if older_than is some(version) { rows = rows.where("version < {version}") }
  tx.all<Int>("select tenant_id from {rows}").map(id => owned.any_tenant<Customer>("{id}"))
}
