// The routes by which customers read their pieces, and build, change, adopt and delete them.
import error
import json { Json }
import server/db { Tx }
import server/http
import server/verbs { Verbs }
import ./access { Administrator, Member }
import ./catalog { Version }
import ./configuration { Piece, Pieces }
import ./definitions { AddOnName, Definition, Name }
import ./refusals
import ./storage

pub fn add_routes(edit router: http.Router<Text>) {
  router.with(storage.route_limits(), group => {
    group.query("GET /tenants/:tenant/configuration", show_configuration)
    group.change("PUT /tenants/:tenant/pieces/:name", put_piece)
    group.change("DELETE /tenants/:tenant/pieces/:name", delete_piece)
    group.change("PUT /tenants/:tenant/pieces/:name/owner", set_owner)
  })
}

type Owner = customer | add_on

data PieceView is Json { definition: Definition, owner: Owner, add_ons: List<AddOnName> }
data Configuration is Json { add_ons: Map<AddOnName, Version>, pieces: Map<Name, PieceView> }

fn view_of(piece: Piece) -> PieceView {
  PieceView {
    definition: piece.definition,
    owner: if piece.is_customers { :customer } else { :add_on },
    add_ons: piece.shipped.keys().sorted(),
  }
}

fn show_configuration(member: Member, edit tx: Tx) -> Configuration {
  pieces = storage.pieces(edit tx, member.tenant)
  Configuration {
    add_ons: storage.versions(edit tx, member.tenant),
    pieces: Map.of_pairs(pieces.map((name, piece) => (name, view_of(piece)))),
  }
}

// Changing an add-on's piece makes it the customer's. Saving it as it is doesn't.
fn put_piece(administrator: Administrator, edit tx: Tx, name: Name, definition: Definition) {
  before = storage.pieces(edit tx, administrator.tenant)
  if not definition.fits_among(used => before.get(used)?.definition) {
    fail refusals.broken_references([name])
  }

  var after = copy before
  if edit after.get(name) is some(piece) {
    if piece.definition == definition { return }
    if not piece.definition.has_shape_of(definition) { fail refusals.shapes_differ([name]) }

    usage = storage.usage(edit tx, administrator.tenant, before, Set.of([name]))
    if usage.would_lose_option(name, piece.definition, definition) {
      fail refusals.conflict([name], "holds_data", "a record has chosen an option that this drops")
    }

    piece.definition = definition
    piece.is_customers = true
  } else {
    after[name] = Piece { definition, is_customers: true, shipped: Map() }
  }

  storage.save(edit tx, administrator, before, after)
}

data NewOwner is Json { owner: Owner }

// Adopts a piece, or gives it back. That doesn't change its definition, but the next upgrade may.
fn set_owner(administrator: Administrator, edit tx: Tx, name: Name, new: NewOwner) {
  before = storage.pieces(edit tx, administrator.tenant)
  var after = copy before
  edit piece = after.get(name) else fail error.not_found()
  if new.owner is :add_on and piece.shipped.is_empty() {
    fail refusals.conflict([name], "not_shipped", "no installed add-on ships this piece")
  }

  piece.is_customers = new.owner is :customer
  storage.save(edit tx, administrator, before, after)
}

// How many values the administrator agrees to lose with a field.
data Confirmation is http.Query { delete_values: Int = 0 }

fn delete_piece(administrator: Administrator, edit tx: Tx, name: Name, confirmation: Confirmation) {
  before = storage.pieces(edit tx, administrator.tenant)
  piece = before.get(name) else fail error.not_found()
  if not piece.shipped.is_empty() {
    fail refusals.conflict([name], "shipped", "an installed add-on ships this piece")
  }

  users = before.keys().filter(user => before[user].definition.used_names().has(name))
  if not users.is_empty() {
    fail refusals.conflict(users, "in_use", "these pieces use it")
  }

  held = storage.usage(edit tx, administrator.tenant, before, Set.of([name])).values_in(name)
  if held != confirmation.delete_values {
    fail refusals.conflict([name], "holds_data", "to delete it, confirm with delete_values={held}")
  }

  after = before.filter((other, _) => other != name)
  storage.save(edit tx, administrator, before, after, confirmed: if held > 0 { [name] } else { [] })
}
