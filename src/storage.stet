// Loads and saves a tenant's pieces. Every change to them is worked out in memory, under the
// tenant's lock, and then goes through `save`, which has to be proved to keep rules.stet.
import error
import json
import sql { Row }
import server/db { Tx }
import server/http
import ./access { Administrator, Tenant }
import ./catalog { Version }
import ./configuration { Piece, Pieces, Usage }
import ./definitions { AddOnName, Choice, Definition, Name }
import ./planner { Move }
import ./rules

const max_pieces_per_tenant = 2000

// What a route needs to load a tenant that's at all of its quotas. test/largest.py tries that.
pub fn route_limits() -> http.Options { http.Options { cpu: 5s, memory: 1 << 30 } }

data PieceRow is Row { name: Name, definition: json.AsText<Definition>, is_customers: Bool }
data ShippedRow is Row { add_on: AddOnName, name: Name, definition: json.AsText<Definition> }

fn PieceRow.of(name: Name, piece: Piece) -> PieceRow {
  PieceRow { name, definition: json.AsText(piece.definition), is_customers: piece.is_customers }
}

// Who ships a piece isn't stored with it, since that follows from the releases that are installed.
pub fn pieces(edit tx: Tx, tenant: Tenant) -> Pieces {
  var found = Pieces()
  for stored in tx.all<PieceRow>("select * from {access.pieces(tenant)} order by name") {
    found[stored.name] = Piece {
      definition: stored.definition.value,
      is_customers: stored.is_customers,
      shipped: Map(),
    }
  }

  shipped_rows = tx.all<ShippedRow>("""
    select add_on, name, definition
    from {access.installations(tenant)} join {access.release_pieces()} using (add_on, version)
    """)
  for shipped in shipped_rows {
    edit piece = found.get(shipped.name) else panic("a tenant has all that its add-ons ship")
    piece.shipped[shipped.add_on] = Frozen.of(shipped.definition.value)
  }

  found
}

// The definitions of whichever of these pieces exist.
pub fn definitions_of(edit tx: Tx, tenant: Tenant, names: [Name]) -> Map<Name, Definition> {
  if names.is_empty() { return Map() }
  rows = tx.all<PieceRow>("select * from {access.pieces(tenant)} where name = any({names})")
  Map.of(rows, stored => (stored.name, stored.definition.value))
}

data CountRow is Row { field: Name, count: Int }
data ChoiceRow is Row { field: Name, value: json.AsText<Choice> }

// What the records hold, in the fields and of the pick lists that are among `names`.
pub fn usage(edit tx: Tx, tenant: Tenant, pieces: Pieces, names: Set<Name>) -> Usage {
  claim if succeeds { identical(result.counted, names) }

  var fields = List<Name>(), list_of = Map<Name, Name>()
  for name, piece in pieces {
    :field(field) = piece.definition else continue
    if names.has(name) { fields.push(name) }
    if field.pick_list is some(list) and names.has(list) { list_of[name] = list }
  }

  values = access.field_values(tenant)
  var found = Usage { counted: names }
  if not fields.is_empty() {
    counts = tx.all<CountRow>(
      "select field, count(*) from {values} where field = any({fields}) group by field"
    )
    found.values = Map.of(counts, counted => (counted.field, counted.count))
  }

  if not list_of.is_empty() {
    choices = tx.all<ChoiceRow>(
      "select distinct field, value from {values} where field = any({list_of.keys()})"
    )
    found.chosen = Set.of(choices.map(choice => (list_of[choice.field], choice.value.value)))
  }

  found
}

pub fn is_over_quota(after: Pieces) -> Bool { after.size > max_pieces_per_tenant }

pub fn check_quota(after: Pieces) {
  if is_over_quota(after) {
    fail error.conflict("a tenant may have {max_pieces_per_tenant} pieces", code: "over_quota")
  }
}

// Saves an administrator's edit of the piece `name`.
pub fn save_edit(
  edit tx: Tx,
  administrator: Administrator,
  before: Pieces,
  after: Pieces,
  usage: Usage,
  name: Name,
  confirmed: Map<Name, Int> = Map(),
) {
  proved require if rules.is_whole(before) { rules.is_whole(after) }
  proved require rules.keeps_data(before, after, usage, confirmed)
  proved require rules.keeps_shipped(before, after, moving: none)
  proved require rules.keeps_customers(before, after, edited: name)
  proved require rules.marks_changes(before, after)

  save(edit tx, administrator, before, after, confirmed)
}

// Saves a move to `version`, or with no version, a removal.
pub fn save_move(
  edit tx: Tx,
  administrator: Administrator,
  before: Pieces,
  after: Pieces,
  usage: Usage,
  move: Move,
  version: Version?,
) {
  proved require if rules.is_whole(before) and rules.ships_all_it_uses(move.release) {
    rules.is_whole(after)
  }

  proved require if rules.is_whole(before) {
    rules.keeps_data(before, after, usage, move.confirmed)
  }

  proved require rules.keeps_shipped(before, after, moving: move.add_on)
  proved require every name: Name {
    rules.ships(after, move.add_on, name) == move.release.has(name)
  }

  proved require rules.keeps_customers(before, after, edited: none)

  save(edit tx, administrator, before, after, move.confirmed)
  save_version(edit tx, administrator, move.add_on, version)
}

data UseRow is Row { piece: Name, used: Name }

// Writes the difference. The rows of piece_use are only there so that a foreign key refuses to
// delete a piece that's in use. Another refuses to delete a field that has values, and those are
// only cleared from the fields in `confirmed`.
fn save(
  edit tx: Tx,
  administrator: Administrator,
  before: Pieces,
  after: Pieces,
  confirmed: Map<Name, Int>,
) {
  check_quota(after)
  deleted = before.keys().filter(name => not after.has(name))
  changed = after.keys().filter(name => before.get(name) != after[name])
  (piece_rows, use_rows) = (access.editable_pieces(administrator), access.piece_uses(administrator))

  _ = tx.insert_all(
    piece_rows,
    changed.map(name => PieceRow.of(name, after[name])),
    on_conflict: """
      (name) do update set definition = excluded.definition, is_customers = excluded.is_customers
      """,
  )

  tx.execute("delete from {use_rows} where piece = any({changed + deleted})")
  _ = tx.insert_all(
    use_rows,
    changed.flat_map(name => after[name].definition.used_names()
      .map(used => UseRow { piece: name, used })),
  )

  cleared = deleted.filter(name => confirmed.get(name) is some(count) and count > 0)
  tx.execute("delete from {access.field_values(administrator.tenant)} where field = any({cleared})")
  tx.execute("delete from {piece_rows} where name = any({deleted})")
}

data InstallationRow is Row { add_on: AddOnName, version: Version }

// The installed add-ons.
pub fn versions(edit tx: Tx, tenant: Tenant) -> Map<AddOnName, Version> {
  rows = tx.all<InstallationRow>("select * from {access.installations(tenant)} order by add_on")
  Map.of(rows, found => (found.add_on, found.version))
}

// With no version, this records that the add-on was removed.
fn save_version(edit tx: Tx, administrator: Administrator, add_on: AddOnName, version: Version?) {
  rows = access.editable_installations(administrator)
  tx.execute("delete from {rows} where add_on = {add_on}")
  if version is some(installed) {
    tx.insert(rows, InstallationRow { add_on, version: installed })
  }
}
