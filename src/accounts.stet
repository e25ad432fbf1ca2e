// The platform's operator adds tenants and accounts, and hands out their tokens.
import error
import json { Json }
import sql { Row }
import server/auth
import server/db { Tx }
import server/http { Created, Staff }
import server/row
import server/verbs { Verbs }
import ./access { Login, Member, Role }

// Shutting out a thief can't wait for anyone, so replacing a token avoids each of the three queues:
// - It's urgent, so it takes no turn behind the operator's other writes.
// - It has a time limit of its own, so it needs none of the slots that records fill.
// - It's a statement by itself, so it needs none of the connections that transactions use.
pub const urgent_paths: List<Text> = ["/accounts/:id/token"]

// The operator's token is never replaced, so these needn't stop early to check it.
pub const patient_paths: List<Text> = ["/tenants", "/accounts"]

pub fn add_routes(edit router: http.Router<Login>) {
  router.change("POST /tenants", add_tenant)
  router.query("GET /tenants/:tenant", show_tenant)
  router.change("POST /accounts", add_account)
  router.with(
    http.Options { time_limit: 30s },
    group => group.write("POST /accounts/:id/token", replace_token),
  )
}

type DisplayName = Text where 1 <= it.char_count() <= 100

data NewTenant is Json { name: DisplayName }
data Added is Json, Row { id: Int }

fn add_tenant(operator: Staff<Login>, edit tx: Tx, new: NewTenant) -> Created<Added> {
  Created(
    row.required(
      tx.execute_one<Added>(
        "insert into {access.all_tenants(operator)} (name) values ({new.name}) returning id"
      )
    )
  )
}

data TenantView is Json, Row { id: Int, name: Text }

fn show_tenant(member: Member, edit tx: Tx) -> TenantView {
  row.required(tx.one<TenantView>("select id, name from {access.own_tenant(member.tenant)}"))
}

data NewAccount is Json { name: DisplayName, role: Role, tenant: Int? = none }

fn add_account(operator: Staff<Login>, edit tx: Tx, new: NewAccount) -> Created<Added> {
  if (new.role is :publisher) != (new.tenant is none) {
    fail error.bad_request("a publisher has no tenant, and everyone else needs one")
  }

  if new.tenant is some(id) {
    _ = error.found(tx.find<Added>(access.all_tenants(operator), id))
  }

  Created(row.required(tx.execute_one<Added>("""
    insert into {access.all_accounts(operator)} (name, role, tenant_id)
    values ({new.name}, {new.role}, {new.tenant}) returning id
    """)))
}

// The account's last token stops working. A token is never stored, so a retry can't be sent the
// same one, and gets another.
fn replace_token(operator: Staff<Login>, id: Int) -> http.Response {
  token = auth.new_token()
  _ = db.must_change(
    "update {access.all_accounts(operator)} set token_hash = {token.hash} where id = {id}"
  )
  http.json_with_token(201, "token", token)
}
