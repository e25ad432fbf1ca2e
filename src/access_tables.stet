// Which rows a caller may reach. A statement takes each table from one of these functions, and the
// library adds the owner's condition, so a handler can't forget it.
part of access

// The library's name for a kind of tenant. There's only one here.
pub type TenantKind {}
pub TenantKind is auth.TenantKind { name = "tenant" }

// The key to one tenant's rows.
pub type Tenant = owned.TenantOf<TenantKind>

// ## The operator's tables

pub type Tenants {}

Tenants is tables.OfTenant {
  Tenant = TenantKind
  name = "tenant"
  tenant_column = "id"
}

pub type Accounts {}

Accounts is tables.OfTenant {
  Tenant = TenantKind
  name = "account"
  tenant_column = "tenant_id"
}

Accounts is tables.Admits { member_column = "id" }

pub fn all_tenants(operator: Staff<Login>) -> sql.Writable<Tenants, sql.Everyone> {
  Tenants.whole().for_staff(operator)
}

pub fn all_accounts(operator: Staff<Login>) -> sql.Writable<Accounts, sql.Everyone> {
  Accounts.whole().for_staff(operator)
}

// ## The catalog
// Anyone may read it, and a publisher adds to their own part.

pub type AddOns {}
AddOns is tables.Shared { name = "add_on" }

pub type Releases {}
Releases is tables.Shared { name = "release" }

pub type ReleasePieces {}
ReleasePieces is tables.Shared { name = "release_piece" }

pub fn add_ons() -> sql.Rows<AddOns> { AddOns.rows().read_only() }
pub fn releases() -> sql.Rows<Releases> { Releases.rows().read_only() }
pub fn release_pieces() -> sql.Rows<ReleasePieces> { ReleasePieces.rows().read_only() }

pub fn own_add_ons(publisher: Publisher) -> sql.Writable<AddOns, sql.Everyone> {
  AddOns.rows().restrict_to("publisher_id = {publisher.id}")
}

pub fn own_releases(author: Author) -> sql.Writable<Releases, sql.Everyone> {
  Releases.rows().restrict_to("add_on = {author.add_on}")
}

pub fn own_release_pieces(author: Author) -> sql.Writable<ReleasePieces, sql.Everyone> {
  ReleasePieces.rows().restrict_to("add_on = {author.add_on}")
}

// ## A tenant's tables

pub fn own_tenant(tenant: Tenant) -> sql.Writable<Tenants> { Tenants.writable(tenant) }

pub type PieceRows {}

PieceRows is tables.OfTenant {
  Tenant = TenantKind
  name = "piece"
  tenant_column = "tenant_id"

  // A piece may outlast an installation that this names. The planner takes the name out.
  outlives = ["added_for"]
}

pub type PieceUses {}

PieceUses is tables.OfTenant {
  Tenant = TenantKind
  name = "piece_use"
  tenant_column = "tenant_id"
}

pub fn pieces(tenant: Tenant) -> sql.Rows<PieceRows> { PieceRows.readable(tenant) }

pub fn editable_pieces(administrator: Administrator) -> sql.Writable<PieceRows> {
  PieceRows.writable(administrator.tenant)
}

pub fn piece_uses(administrator: Administrator) -> sql.Writable<PieceUses> {
  PieceUses.writable(administrator.tenant)
}

pub type Installations {}

Installations is tables.OfTenant {
  Tenant = TenantKind
  name = "installation"
  tenant_column = "tenant_id"
}

pub fn installations(tenant: Tenant) -> sql.Rows<Installations> { Installations.readable(tenant) }

pub fn editable_installations(administrator: Administrator) -> sql.Writable<Installations> {
  Installations.writable(administrator.tenant)
}

pub type Records {}

Records is tables.OfTenant {
  Tenant = TenantKind
  name = "record"
  tenant_column = "tenant_id"
}

pub type FieldValues {}

FieldValues is tables.OfTenant {
  Tenant = TenantKind
  name = "field_value"
  tenant_column = "tenant_id"
}

pub fn records(tenant: Tenant) -> sql.Writable<Records> { Records.writable(tenant) }
pub fn field_values(tenant: Tenant) -> sql.Writable<FieldValues> { FieldValues.writable(tenant) }

// ## Across tenants

data Installed is Row { tenant_id: Int, version: Int }

// The keys to every tenant that has the author's add-on. package.stet lets only conflicts.stet call
// this. A count waits for its turn after its author is admitted, so the token is checked again.
pub fn customers_of(edit tx: Tx, author: Author, older_than: Int?) -> List<Tenant> {
  check_token(edit tx, author.login)
  database.use_indexes(edit tx)
  var rows = Installations.whole().any_owner_read<Installed>("add_on = {author.add_on}")
  if older_than is some(version) { rows = rows.where("version < {version}") }
  tx.all<Int>("select tenant_id from {rows}").map(id => owned.any_tenant<TenantKind>("{id}"))
}
