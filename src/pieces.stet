// The routes by which customers read their pieces, and build, change, adopt and delete them.
import json { Json }
import server/db { Tx }
import server/http
import server/verbs { Verbs }
import ./access { Administrator, Login, Member }
import ./catalog { Version }
import ./configuration { Piece, Usage }
import ./definitions { AddOnName, Definition, Name }
import ./edits
import ./request_limits
import ./storage
import ./stored_values

pub fn add_routes(edit router: http.Router<Login>) {
  router.with(request_limits.for_whole_tenant(), group => {
    group.query("GET /tenants/:tenant/configuration", show_configuration)
    group.change("PUT /tenants/:tenant/pieces/:name", put_piece)
    group.change("DELETE /tenants/:tenant/pieces/:name", delete_piece)
    group.change("PUT /tenants/:tenant/pieces/:name/owner", set_owner)
  })
}

type Owner = customer | add_on

data PieceView is Json { definition: Definition, owner: Owner, add_ons: List<AddOnName> }
data Configuration is Json { add_ons: Map<AddOnName, Version>, pieces: Map<Name, PieceView> }

fn view_of(piece: Piece) -> PieceView {
  PieceView {
    definition: piece.definition,
    owner: if piece.is_customers { :customer } else { :add_on },
    add_ons: piece.shipped.keys().sorted(),
  }
}

fn show_configuration(member: Member, edit tx: Tx) -> Configuration {
  pieces = storage.pieces(edit tx, member.tenant)
  Configuration {
    add_ons: storage.versions(edit tx, member.tenant),
    pieces: Map.of_pairs(pieces.map((name, piece) => (name, view_of(piece)))),
  }
}

fn put_piece(administrator: Administrator, edit tx: Tx, name: Name, definition: Definition) {
  before = storage.pieces(edit tx, administrator.tenant)
  at_stake = if definition is :pick_list(_) { Set.of([name]) } else { Set<Name>() }
  usage = stored_values.usage(edit tx, administrator.tenant, before, at_stake)
  after = edits.put(before, usage, name, definition)
  storage.save_edit(edit tx, administrator, before, after, usage, name)
}

data NewOwner is Json { owner: Owner }

fn set_owner(administrator: Administrator, edit tx: Tx, name: Name, new: NewOwner) {
  before = storage.pieces(edit tx, administrator.tenant)
  after = edits.set_owner(before, name, is_customers: new.owner is :customer)
  storage.save_edit(edit tx, administrator, before, after, Usage {}, name)
}

// How many values the administrator agrees to lose with a field.
data Confirmation is http.Query { delete_values: Int = 0 }

fn delete_piece(administrator: Administrator, edit tx: Tx, name: Name, confirmation: Confirmation) {
  // The only confirmation is the one that was sent, for the piece that was named.
  claim if succeeds {
    storage.save_edit.calls.size == 1
      and last storage.save_edit(_, _, _, _, _, edited, given) returned _
      and edited == name
      and every field, count in given { field == name and count == confirmation.delete_values }
  }

  before = storage.pieces(edit tx, administrator.tenant)
  usage = stored_values.usage(edit tx, administrator.tenant, before, Set.of([name]))
  after = edits.delete(before, usage, name, confirmation.delete_values)
  confirmed = Map.of_pairs([(name, confirmation.delete_values)])
  storage.save_edit(edit tx, administrator, before, after, usage, name, confirmed)
}
