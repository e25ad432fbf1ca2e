// Loads and saves a tenant's pieces. Every change to them is worked out in memory, under the
// tenant's lock, and then goes through `save`.
import error
import json
import sql { Row }
import server/db { Tx }
import ./access { Administrator, Tenant }
import ./configuration { Piece, Pieces }
import ./definitions { AddOnName, Definition, Name }

const max_pieces_per_tenant = 2000

data PieceRow is Row {
  name: Name,
  definition: json.AsText<Definition>,
  is_customers: Bool,
  shipped: json.AsText<Map<AddOnName, Definition>>,
}

fn PieceRow.of(name: Name, piece: Piece) -> PieceRow {
  PieceRow {
    name,
    definition: json.AsText(piece.definition),
    is_customers: piece.is_customers,
    shipped: json.AsText(piece.shipped),
  }
}

fn PieceRow.piece(self) -> Piece {
  Piece { definition: @definition.value, is_customers: @is_customers, shipped: @shipped.value }
}

pub fn pieces(edit tx: Tx, tenant: Tenant) -> Pieces {
  rows = tx.all<PieceRow>("select * from {access.pieces(tenant)} order by name")
  Map.of(rows, found => (found.name, found.piece()))
}

pub fn check_quota(after: Pieces) {
  if after.size > max_pieces_per_tenant {
    fail error.conflict("a tenant may have {max_pieces_per_tenant} pieces", code: "over_quota")
  }
}

data UseRow is Row { piece: Name, used: Name }

// Writes the difference. The rows of piece_use are only there so that a foreign key refuses to
// delete a piece that's in use.
pub fn save(edit tx: Tx, administrator: Administrator, before: Pieces, after: Pieces) {
  check_quota(after)
  deleted = before.keys().filter(name => not after.has(name))
  changed = after.keys().filter(name => before.get(name) != after[name])
  (piece_rows, use_rows) = (access.editable_pieces(administrator), access.piece_uses(administrator))

  _ = tx.insert_all(
    piece_rows,
    changed.map(name => PieceRow.of(name, after[name])),
    on_conflict: """
      (name) do update
      set definition = excluded.definition, is_customers = excluded.is_customers,
        shipped = excluded.shipped
      """,
  )

  tx.execute("delete from {use_rows} where piece = any({changed + deleted})")
  _ = tx.insert_all(
    use_rows,
    changed.flat_map(name => after[name].definition.used_names()
      .map(used => UseRow { piece: name, used })),
  )

  tx.execute("delete from {piece_rows} where name = any({deleted})")
}
