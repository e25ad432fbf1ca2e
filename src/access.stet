// Who is calling, and which rows they may reach. A statement takes each table from one of these
// functions, and the library adds the owner's condition, so a handler can't forget it.

import json { Json }
import keys
import sql { Row }
import server/auth
import server/db { Tx }
import server/http { SignedIn, Staff }
import server/owned
import server/tables
import server/verbs

// ## Callers

// Members and administrators belong to one tenant, and publishers to none. A role never changes.
pub table Role  | rank: Int {
  member        | 0
  administrator | 0
  publisher     | 1
}

pub Role is Json
pub Role is Row

// The library knows a role by its number. The platform's operator is its only staff.
pub const operator_rank = 2

// The operator has no account, and no account has this id.
const operator_id: Str = "0"

data TokenOwner is Row { id: Int, role: Role }

// The operator's token is a setting. Every other is stored, as its hash.
pub fn sign_in(request: http.SignInRequest, operator_token: keys.Key) -> auth.SignIn<Text> {
  proof = auth.verify_key("ADMIN_TOKEN", request.bearer(), operator_token) catch e {
    return auth.key_unavailable(e)
  }

  if proof is not none {
    return auth.by_proof_lookup(proof, _ => :found(copy operator_id, operator_rank))
  }

  auth.by_hash(request.bearer(), hash => {
    owner = Accounts.whole().find_by_token<TokenOwner>("token_hash", hash) else return :unknown
    :found("{owner.id}", owner.role.rank)
  })
}

pub type Customer {}
pub Customer is auth.TenantKind { name = "tenant" }

// The key to one tenant's rows.
pub type Tenant = owned.TenantOf<Customer>

data InTenant { tenant: Int }
data Membership is Row { role: Role }

// Anyone who belongs to the tenant in the path. Others get 404. In a change, admitting a caller
// locks the tenant until the commit.
pub check Member { pub readonly tenant: Tenant }

pub Member is verbs.Caller<Text> {
  checks = ["member"]
  fn admit(take by: SignedIn<Text>, given: InTenant, edit tx: Tx) -> Member {
    (tenant, _) = Accounts.admit_in(edit tx, by.owner(), "{given.tenant}")
    Member { tenant }
  }
}

// ## The operator's tables

pub type Tenants {}

Tenants is tables.OfTenant {
  Tenant = Customer
  name = "tenant"
  tenant_column = "id"
}

pub type Accounts {}

Accounts is tables.OfTenant {
  Tenant = Customer
  name = "account"
  tenant_column = "tenant_id"
}

Accounts is tables.Admits {
  Row = Membership
  member_column = "id"
}

pub fn all_tenants(operator: Staff<Text>) -> sql.Writable<Tenants, sql.Everyone> {
  Tenants.whole().for_staff(operator)
}

pub fn all_accounts(operator: Staff<Text>) -> sql.Writable<Accounts, sql.Everyone> {
  Accounts.whole().for_staff(operator)
}

// ## A tenant's tables

pub fn own_tenant(tenant: Tenant) -> sql.Writable<Tenants> { Tenants.writable(tenant) }
