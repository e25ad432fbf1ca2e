// Who is calling, and which rows they may reach. A statement takes each table from one of these
// functions, and the library adds the owner's condition, so a handler can't forget it.

import keys
import sql
import server/auth
import server/http { Staff }
import server/tables

// ## Callers

// The library knows a role by its number. The platform's operator is its only staff.
pub const operator_rank = 2

// The operator has no account, and no account has this id.
const operator_id: Str = "0"

pub fn sign_in(request: http.SignInRequest, operator_token: keys.Key) -> auth.SignIn<Text> {
  proof = auth.verify_key("ADMIN_TOKEN", request.bearer(), operator_token) catch e {
    return auth.key_unavailable(e)
  }

  auth.by_proof_lookup(proof, _ => :found(copy operator_id, operator_rank))
}

// ## Tables

pub type Customer {}
pub Customer is auth.TenantKind { name = "tenant" }

pub type Tenants {}

Tenants is tables.OfTenant {
  Tenant = Customer
  name = "tenant"
  tenant_column = "id"
}

pub fn all_tenants(operator: Staff<Text>) -> sql.Writable<Tenants, sql.Everyone> {
  Tenants.whole().for_staff(operator)
}
