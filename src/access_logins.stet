// Signing in, which says who sent a request, and whether their token still stands.
part of access

// Members and administrators belong to one tenant, and publishers to none. A role never changes.
pub table Role  | rank: Int {
  member        | 0
  administrator | 0
  publisher     | 1
}

pub Role is Json
pub Role is Row

// The library knows a role by its rank, and the platform's operator is its only staff. Two roles
// share a rank, so the callers go by `Login.role`.
pub const operator_rank = 2

// The operator has no account, and no account has this id.
const operator_id: Str = "0"

// Who sent a request.
pub type Login {
  account: Text,

  // The operator has neither, since that token is a setting, and is never replaced.
  role: Role? = none,
  token_hash: [u8; 32]? = none,

  // Whose share of the server it uses: a tenant's, a publisher's or the operator's. All of a
  // tenant's people have one between them.
  pub readonly party: Text,
}

data TokenOwner is Row { id: Int, role: Role, tenant_id: Int? }

fn TokenOwner.party(self) -> Text {
  if @tenant_id is some(tenant) { "tenant {tenant}" } else { "publisher {@id}" }
}

// The operator's token is a setting. Every other is stored, as its hash.
pub fn sign_in(request: http.SignInRequest, operator_token: keys.Key) -> auth.SignIn<Login> {
  proof = auth.verify_key("ADMIN_TOKEN", request.bearer(), operator_token) catch e {
    return auth.key_unavailable(e)
  }

  if proof is not none {
    return auth.by_proof_lookup_with_id<Login>(
      proof,
      _ => :found(Login { account: operator_id, party: "operator" }, operator_rank),
      login => login.account,
    )
  }

  auth.by_hash_with_id<Login>(
    request.bearer(),
    hash => {
      owner = Accounts.whole().find_by_token<TokenOwner>("token_hash", hash) else return :unknown
      login = Login {
        account: "{owner.id}",
        role: owner.role,
        token_hash: hash,
        party: owner.party(),
      }

      :found(login, owner.role.rank)
    },
    login => login.account,
  ).limit_by_tenant(login => login.party)
}

pub fn token_replaced() -> error.Error { error.new(401, code: "token_replaced") }

// A token can be replaced while its request waits. So each kind of caller checks it again, once
// it has any lock that it needs.
fn check_token(edit tx: Tx, login: Login) {
  hash = login.token_hash else return
  owners = Accounts.whole().any_owner_read<TokenOwner>("token_hash = {hash}")
  if tx.one<Int>("select id from {owners}") is none { fail token_replaced() }
}

// This needs no transaction, so it works while customers have all of those.
pub fn Login.is_replaced(self) -> Bool {
  hash = @token_hash else return false
  Accounts.whole().find_by_token<TokenOwner>("token_hash", hash) is none
}
