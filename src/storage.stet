// Loads and saves a tenant's pieces. Every change to them is worked out in memory, under the
// tenant's lock, and then goes through `save_edit` or `save_move`, whose callers have to prove
// that it keeps the rules in rules.stet.
import error
import json
import sql { Row }
import server/db { Tx }
import ./access { Administrator, Tenant }
import ./added_options { Needs }
import ./catalog { Version }
import ./configuration { Piece, Pieces, Usage }
import ./definitions { AddOnName, Choice, Definition, Name }
import ./planner { Move }
import ./rules

const max_pieces_per_tenant = 2000

data PieceRow is Row {
  name: Name,
  definition: json.AsText<Definition>,
  is_customers: Bool,

  // SQL's null stands for the usual base, and JSON's for none.
  base: json.AsText<Definition?>?,

  // A list's needed and settled options. Each is null if it would be empty.
  added_for: json.AsText<Needs>?,
  settled: json.AsText<Set<Choice>>?,
}

data DefinitionRow is Row { name: Name, definition: json.AsText<Definition> }
data ShippedRow is Row { add_on: AddOnName, name: Name, definition: json.AsText<Definition> }

// Most pieces have this base, so it isn't stored. So do all that are from before bases were kept.
fn usual_base(definition: Definition, is_customers: Bool) -> Definition? {
  if is_customers { none } else { definition }
}

fn PieceRow.of(name: Name, piece: Piece) -> PieceRow {
  base = piece.base?.value
  is_usual = base == usual_base(piece.definition, piece.is_customers)
  PieceRow {
    name,
    definition: json.AsText(piece.definition),
    is_customers: piece.is_customers,
    base: if is_usual { none } else { json.AsText(base) },
    added_for: if piece.added.needs.is_empty() { none } else { json.AsText(piece.added.needs) },
    settled: if piece.added.settled.is_empty() { none } else { json.AsText(piece.added.settled) },
  }
}

fn PieceRow.piece(self) -> Piece {
  base = match @base {
    some(stored) => stored.value
    none => usual_base(@definition.value, @is_customers)
  }

  Piece {
    definition: @definition.value,
    is_customers: @is_customers,
    shipped: Map(),
    base: base.map(definition => Frozen.of(definition)),
    added: added_options.stored(@added_for?.value else Map(), @settled?.value else Set()),
  }
}

// Who ships a piece isn't stored with it, since that follows from the releases that are installed.
pub fn pieces(edit tx: Tx, tenant: Tenant) -> Pieces {
  var found = Pieces()
  for stored in tx.all<PieceRow>("select * from {access.pieces(tenant)} order by name") {
    found[stored.name] = stored.piece()
  }

  shipped_rows = tx.all<ShippedRow>("""
    select add_on, name, definition
    from {access.installations(tenant)} join {access.release_pieces()} using (add_on, version)
    """)
  for shipped in shipped_rows {
    edit piece = found.get(shipped.name) else panic("a tenant has all that its add-ons ship")
    piece.shipped[shipped.add_on] = Frozen.of(shipped.definition.value)
  }

  found
}

// The definitions of whichever of these pieces exist.
pub fn definitions_of(edit tx: Tx, tenant: Tenant, names: [Name]) -> Map<Name, Definition> {
  if names.is_empty() { return Map() }
  rows = tx.all<DefinitionRow>(
    "select name, definition from {access.pieces(tenant)} where name = any({names})"
  )
  Map.of(rows, stored => (stored.name, stored.definition.value))
}

pub fn is_over_quota(after: Pieces) -> Bool { after.size > max_pieces_per_tenant }

pub fn check_quota(after: Pieces) {
  if is_over_quota(after) {
    fail error.conflict("a tenant may have {max_pieces_per_tenant} pieces", code: "over_quota")
  }
}

// Saves an administrator's edit of the piece `name`.
pub fn save_edit(
  edit tx: Tx,
  administrator: Administrator,
  before: Pieces,
  after: Pieces,
  usage: Usage,
  name: Name,
  confirmed: Map<Name, Int> = Map(),
) {
  proved require if rules.is_whole(before) { rules.is_whole(after) }
  proved require rules.keeps_data(before, after, usage, confirmed)
  proved require rules.keeps_shipped(before, after, moving: none)
  proved require rules.leaves_the_rest(before, after, name)
  proved require rules.marks_changes(before, after)
  proved require rules.keeps_bases(before, after)
  proved require rules.edit_remembers_added(before, after)

  save(edit tx, administrator, before, after, confirmed)
}

// Saves a move to `version`, or with no version, a removal.
pub fn save_move(
  edit tx: Tx,
  administrator: Administrator,
  before: Pieces,
  after: Pieces,
  usage: Usage,
  move: Move,
  version: Version?,
) {
  proved require if rules.is_whole(before) and rules.ships_all_it_uses(move.release) {
    rules.is_whole(after)
  }

  proved require if rules.is_whole(before) {
    rules.keeps_data(before, after, usage, move.confirmed)
  }

  proved require rules.keeps_shipped(before, after, moving: move.add_on)
  proved require every name: Name {
    rules.ships(after, move.add_on, name) == move.release.has(name)
  }

  proved require rules.keeps_customers(before, after, named: move.merge)
  proved require rules.only_adds_options(before, after, move.add_on, named: move.merge)
  proved require if rules.is_whole(before) {
    rules.move_remembers_added(before, after, move.add_on, named: move.merge)
  }

  save(edit tx, administrator, before, after, move.confirmed)
  save_version(edit tx, administrator, move.add_on, version)
}

// The fields whose values a save deletes. One that's confirmed may still have to stay.
pub fn cleared_fields(before: Pieces, after: Pieces, confirmed: Map<Name, Int>) -> List<Name> {
  claim every name: Name {
    result.has(name)
      == (before.has(name) and not after.has(name) and (confirmed.get(name) else 0) > 0)
  }

  before.keys().filter(name => {
    not after.has(name) and confirmed.get(name) is some(count) and count > 0
  })
}

data UseRow is Row { piece: Name, used: Name }

// Writes the difference. The rows of piece_use are only there for the database's own checks,
// such as the foreign key that refuses to delete a piece that's in use. Another refuses to delete a
// field that has values, and those are only cleared from the fields in `confirmed`.
fn save(
  edit tx: Tx,
  administrator: Administrator,
  before: Pieces,
  after: Pieces,
  confirmed: Map<Name, Int>,
) {
  check_quota(after)
  deleted = before.keys().filter(name => not after.has(name))
  changed = after.keys().filter(name => before.get(name) != after[name])
  (piece_rows, use_rows) = (access.editable_pieces(administrator), access.piece_uses(administrator))

  _ = tx.insert_all(
    piece_rows,
    changed.map(name => PieceRow.of(name, after[name])),
    on_conflict: """
      (name) do update
      set definition = excluded.definition, is_customers = excluded.is_customers,
        base = excluded.base, added_for = excluded.added_for, settled = excluded.settled
      """,
  )

  tx.execute("delete from {use_rows} where piece = any({changed + deleted})")
  _ = tx.insert_all(
    use_rows,
    changed.flat_map(name => after[name].definition.used_names()
      .map(used => UseRow { piece: name, used })),
  )

  cleared = cleared_fields(before, after, confirmed)
  tx.execute("delete from {access.field_values(administrator.tenant)} where field = any({cleared})")
  tx.execute("delete from {piece_rows} where name = any({deleted})")
}

data InstallationRow is Row { add_on: AddOnName, version: Version }

// The installed add-ons.
pub fn versions(edit tx: Tx, tenant: Tenant) -> Map<AddOnName, Version> {
  rows = tx.all<InstallationRow>("select * from {access.installations(tenant)} order by add_on")
  Map.of(rows, found => (found.add_on, found.version))
}

// With no version, this records that the add-on was removed.
fn save_version(edit tx: Tx, administrator: Administrator, add_on: AddOnName, version: Version?) {
  rows = access.editable_installations(administrator)
  tx.execute("delete from {rows} where add_on = {add_on}")
  if version is some(installed) {
    tx.insert(rows, InstallationRow { add_on, version: installed })
  }
}
