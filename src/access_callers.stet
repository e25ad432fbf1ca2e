// The kinds of caller. A handler takes one as its first parameter, and only runs once it's been
// admitted. Every test of a role is here, apart from the library's test for the operator.
part of access

// Anyone who's signed in. A route takes this in place of the library's SignedIn.
pub check AnyCaller {}

pub AnyCaller is verbs.Caller<Login> {
  checks = ["token"]
  fn admit(take by: SignedIn<Login>, _given: (), edit tx: Tx) -> AnyCaller {
    check_token(edit tx, by.id)
    AnyCaller {}
  }
}

data InTenant { tenant: Int }

// An account's tenant and role never change, so this reads it once. The library's `admit_in` would
// either lock it, and then its token couldn't be replaced until the commit, or check it again for
// every statement, which takes a second pass over the values that a removal deletes.
fn admit_to_tenant(edit tx: Tx, by: SignedIn<Login>, given: InTenant) -> Tenant {
  tenant = error.found(Accounts.tenant_of_row(edit tx, by.owner(), "tenant_id = {given.tenant}"))
  tx.lock(tenant)
  check_token(edit tx, by.id)
  database.use_indexes(edit tx)
  tenant
}

// Anyone who belongs to the tenant in the path. Others get 404. In a change, admitting a caller
// locks the tenant until the commit.
pub check Member { pub readonly tenant: Tenant }

pub Member is verbs.Caller<Login> {
  checks = ["token", "member"]
  fn admit(take by: SignedIn<Login>, given: InTenant, edit tx: Tx) -> Member {
    Member { tenant: admit_to_tenant(edit tx, by, given) }
  }
}

// An administrator of the tenant in the path. Only they change its configuration.
pub check Administrator { pub readonly tenant: Tenant }

pub Administrator is verbs.Caller<Login> {
  checks = ["token", "member", "administrator"]
  fn admit(take by: SignedIn<Login>, given: InTenant, edit tx: Tx) -> Administrator {
    tenant = admit_to_tenant(edit tx, by, given)
    if by.id.role != :administrator { fail error.forbidden() }
    Administrator { tenant }
  }
}

// A publisher, whose changes take turns.
pub check Publisher { pub readonly id: Int }

pub Publisher is verbs.Caller<Login> {
  checks = ["token", "publisher"]
  fn admit(take by: SignedIn<Login>, _given: (), edit tx: Tx) -> Publisher {
    if by.id.role != :publisher { fail error.forbidden() }
    tx.lock(by.owner())
    check_token(edit tx, by.id)
    Publisher { id: by.id.account.to_int() else panic("an account's id is a number") }
  }
}

data OfAddOn { add_on: AddOnName }

// The publisher of the add-on in the path. Other publishers get 404.
pub check Author { pub readonly add_on: AddOnName, login: Login }

pub Author is verbs.Caller<Login> {
  checks = ["token", "publisher", "author"]
  fn admit(take by: SignedIn<Login>, given: OfAddOn, edit tx: Tx) -> Author {
    login = copy by.id
    own = own_add_ons(Publisher.admit(by, (), edit tx))
    Author {
      add_on: error.found(tx.one<AddOnName>("select name from {own} where name = {given.add_on}")),
      login,
    }
  }
}
