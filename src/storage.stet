// Loads and saves a tenant's pieces. Every change to them is worked out in memory, under the
// tenant's lock, and then goes through `save_edit` or `save_move`, whose callers have to prove
// that it keeps the rules in rules.stet.
import error
import json
import sql { Row }
import server/db { Tx }
import server/http
import server/row
import ./access { Administrator, Tenant }
import ./catalog { Version }
import ./configuration { AddedOptions, Piece, Pieces, Usage }
import ./definitions { AddOnName, Choice, Definition, Name }
import ./planner { Move }
import ./rules

const max_pieces_per_tenant = 2000

// What a route needs to load a tenant that's at all of its quotas. test/largest.py tries that.
// Counting or deleting its values can take minutes, so it gets as long as a transaction may last.
pub fn route_limits() -> http.Options { http.Options { cpu: 5s, memory: 1 << 30, time_limit: 30m } }

data PieceRow is Row {
  name: Name,
  definition: json.AsText<Definition>,
  is_customers: Bool,

  // SQL's null stands for the usual base, and JSON's for none.
  base: json.AsText<Definition?>?,

  // Each is null if it would be empty.
  added_for: json.AsText<AddedOptions>?,
  settled: json.AsText<Set<Choice>>?,
}

data DefinitionRow is Row { name: Name, definition: json.AsText<Definition> }
data ShippedRow is Row { add_on: AddOnName, name: Name, definition: json.AsText<Definition> }

// Most pieces have this base, so it isn't stored. So do all that are from before bases were kept.
fn usual_base(definition: Definition, is_customers: Bool) -> Definition? {
  if is_customers { none } else { definition }
}

fn PieceRow.of(name: Name, piece: Piece) -> PieceRow {
  base = piece.base?.value
  is_usual = base == usual_base(piece.definition, piece.is_customers)
  PieceRow {
    name,
    definition: json.AsText(piece.definition),
    is_customers: piece.is_customers,
    base: if is_usual { none } else { json.AsText(base) },
    added_for: if piece.added_for.is_empty() { none } else { json.AsText(piece.added_for) },
    settled: if piece.settled.is_empty() { none } else { json.AsText(piece.settled) },
  }
}

fn PieceRow.piece(self) -> Piece {
  base = match @base {
    some(stored) => stored.value
    none => usual_base(@definition.value, @is_customers)
  }

  Piece {
    definition: @definition.value,
    is_customers: @is_customers,
    shipped: Map(),
    base: base.map(definition => Frozen.of(definition)),
    added_for: @added_for?.value else Map(),
    settled: @settled?.value else Set(),
  }
}

// Who ships a piece isn't stored with it, since that follows from the releases that are installed.
pub fn pieces(edit tx: Tx, tenant: Tenant) -> Pieces {
  var found = Pieces()
  for stored in tx.all<PieceRow>("select * from {access.pieces(tenant)} order by name") {
    found[stored.name] = stored.piece()
  }

  shipped_rows = tx.all<ShippedRow>("""
    select add_on, name, definition
    from {access.installations(tenant)} join {access.release_pieces()} using (add_on, version)
    """)
  for shipped in shipped_rows {
    edit piece = found.get(shipped.name) else panic("a tenant has all that its add-ons ship")
    piece.shipped[shipped.add_on] = Frozen.of(shipped.definition.value)
  }

  found
}

// The definitions of whichever of these pieces exist.
pub fn definitions_of(edit tx: Tx, tenant: Tenant, names: [Name]) -> Map<Name, Definition> {
  if names.is_empty() { return Map() }
  rows = tx.all<DefinitionRow>(
    "select name, definition from {access.pieces(tenant)} where name = any({names})"
  )
  Map.of(rows, stored => (stored.name, stored.definition.value))
}

// What the records hold, in the fields and of the pick lists that are among `names`.
pub fn usage(edit tx: Tx, tenant: Tenant, pieces: Pieces, names: Set<Name>) -> Usage {
  claim if succeeds { identical(result.counted, names) }

  // The database is asked about each of those fields, and its counts are passed on.
  claim if succeeds {
    last count_values(_, asked, fields) returned counts
      and identical(asked, tenant)
      and identical(result.values, counts)
      and every name, piece in pieces {
        if names.has(name) and piece.definition is :field(_) { fields.has(name) }
      }
  }

  // It's asked about every field that uses one of those lists, and no choice is left out.
  claim if succeeds {
    last choices_in(_, asked, fields) returned choices
      and identical(asked, tenant)
      and every name, piece in pieces {
        if piece.definition is :field(field) and field.pick_list is some(list) and names.has(list) {
          fields.has(name) and every choice in choices {
            if choice.field == name { result.chosen.has((list, choice.value.value)) }
          }
        }
      }
  }

  fields = pieces.keys().filter(name => names.has(name) and pieces[name].definition is :field(_))
  list_of = choice_fields(pieces, lists: names)
  values = count_values(edit tx, tenant, fields)
  choices = choices_in(edit tx, tenant, list_of.keys())
  chosen = Set.of(choices.map(choice => (list_of[choice.field], choice.value.value)))
  Usage { counted: names, values, chosen }
}

// The fields that use any of these pick lists, each with the one that it uses.
fn choice_fields(pieces: Pieces, lists: Set<Name>) -> Map<Name, Name> {
  claim every name, piece in pieces {
    if piece.definition is :field(field) and field.pick_list is some(list) and lists.has(list) {
      result.get(name) == list
    }
  }

  var list_of = Map<Name, Name>()
  for name, piece in pieces {
    :field(field) = piece.definition else continue
    if field.pick_list is some(list) and lists.has(list) { list_of[name] = list }
  }

  list_of
}

data CountRow is Row { field: Name, count: Int }

fn count_values(edit tx: Tx, tenant: Tenant, fields: List<Name>) -> Map<Name, Int> {
  if fields.is_empty() { return Map() }
  counts = tx.all<CountRow>("""
    select field, count(*) from {access.field_values(tenant)} where field = any({fields})
    group by field
    """)
  Map.of(counts, counted => (counted.field, counted.count))
}

data ChoiceRow is Row { field: Name, value: json.AsText<Choice> }

fn choices_in(edit tx: Tx, tenant: Tenant, fields: List<Name>) -> List<ChoiceRow> {
  if fields.is_empty() { return [] }
  tx.all<ChoiceRow>(
    "select distinct field, value from {access.field_values(tenant)} where field = any({fields})"
  )
}

// Stands for the values in these fields, and for which record holds each. It's empty for no fields.
//
// A sum of hashes needs no sort and no memory, however many values there are. The hash is
// Postgres's own, of 64 bits, since SHA-256 takes six times as long and the tenant's writes wait
// meanwhile. It doesn't resist forgery, but whoever can choose a tenant's values can delete them
// anyway.
//
// A number is stored as it was spelled, and a client that reads 12.50 may save it again as 12.5, so
// numbers are hashed in one spelling. That's not tried if the digits or the exponent are so long
// that `numeric` might overflow.
pub fn fingerprint(edit tx: Tx, tenant: Tenant, fields: List<Name>) -> Text {
  if fields.is_empty() { return "" }
  row.required(tx.one<Text>("""
    select coalesce(sum(hashtextextended(
      case
        when octet_length(value) <= 1000
          and ascii(value) between ascii('-') and ascii('9')
          and lower(value collate "C") not like '%e_____%'
        then trim_scale(value::numeric)::text
        else value
      end,
      hashtextextended(record_id || ' ' || field, 0))), 0)::text
    from {access.field_values(tenant)} where field = any({fields})
    """))
}

pub fn is_over_quota(after: Pieces) -> Bool { after.size > max_pieces_per_tenant }

pub fn check_quota(after: Pieces) {
  if is_over_quota(after) {
    fail error.conflict("a tenant may have {max_pieces_per_tenant} pieces", code: "over_quota")
  }
}

// Saves an administrator's edit of the piece `name`.
pub fn save_edit(
  edit tx: Tx,
  administrator: Administrator,
  before: Pieces,
  after: Pieces,
  usage: Usage,
  name: Name,
  confirmed: Map<Name, Int> = Map(),
) {
  proved require if rules.is_whole(before) { rules.is_whole(after) }
  proved require rules.keeps_data(before, after, usage, confirmed)
  proved require rules.keeps_shipped(before, after, moving: none)
  proved require rules.leaves_the_rest(before, after, name)
  proved require rules.marks_changes(before, after)
  proved require rules.keeps_bases(before, after)
  proved require rules.keeps_notes(before, after)

  save(edit tx, administrator, before, after, confirmed)
}

// Saves a move to `version`, or with no version, a removal.
pub fn save_move(
  edit tx: Tx,
  administrator: Administrator,
  before: Pieces,
  after: Pieces,
  usage: Usage,
  move: Move,
  version: Version?,
) {
  proved require if rules.is_whole(before) and rules.ships_all_it_uses(move.release) {
    rules.is_whole(after)
  }

  proved require if rules.is_whole(before) {
    rules.keeps_data(before, after, usage, move.confirmed)
  }

  proved require rules.keeps_shipped(before, after, moving: move.add_on)
  proved require every name: Name {
    rules.ships(after, move.add_on, name) == move.release.has(name)
  }

  proved require rules.keeps_customers(before, after, named: move.merge)
  proved require rules.only_adds_options(before, after, move.add_on, named: move.merge)
  proved require if rules.is_whole(before) {
    rules.tracks_added(before, after, move.add_on, named: move.merge)
  }

  save(edit tx, administrator, before, after, move.confirmed)
  save_version(edit tx, administrator, move.add_on, version)
}

// The fields whose values a save deletes. One that's confirmed may still have to stay.
pub fn cleared_fields(before: Pieces, after: Pieces, confirmed: Map<Name, Int>) -> List<Name> {
  claim every name: Name {
    result.has(name)
      == (before.has(name) and not after.has(name) and (confirmed.get(name) else 0) > 0)
  }

  before.keys().filter(name => {
    not after.has(name) and confirmed.get(name) is some(count) and count > 0
  })
}

data UseRow is Row { piece: Name, used: Name }

// Writes the difference. The rows of piece_use are only there for the database's own checks,
// such as the foreign key that refuses to delete a piece that's in use. Another refuses to delete a
// field that has values, and those are only cleared from the fields in `confirmed`.
fn save(
  edit tx: Tx,
  administrator: Administrator,
  before: Pieces,
  after: Pieces,
  confirmed: Map<Name, Int>,
) {
  check_quota(after)
  deleted = before.keys().filter(name => not after.has(name))
  changed = after.keys().filter(name => before.get(name) != after[name])
  (piece_rows, use_rows) = (access.editable_pieces(administrator), access.piece_uses(administrator))

  _ = tx.insert_all(
    piece_rows,
    changed.map(name => PieceRow.of(name, after[name])),
    on_conflict: """
      (name) do update
      set definition = excluded.definition, is_customers = excluded.is_customers,
        base = excluded.base, added_for = excluded.added_for, settled = excluded.settled
      """,
  )

  tx.execute("delete from {use_rows} where piece = any({changed + deleted})")
  _ = tx.insert_all(
    use_rows,
    changed.flat_map(name => after[name].definition.used_names()
      .map(used => UseRow { piece: name, used })),
  )

  cleared = cleared_fields(before, after, confirmed)
  tx.execute("delete from {access.field_values(administrator.tenant)} where field = any({cleared})")
  tx.execute("delete from {piece_rows} where name = any({deleted})")
}

data InstallationRow is Row { add_on: AddOnName, version: Version }

// The installed add-ons.
pub fn versions(edit tx: Tx, tenant: Tenant) -> Map<AddOnName, Version> {
  rows = tx.all<InstallationRow>("select * from {access.installations(tenant)} order by add_on")
  Map.of(rows, found => (found.add_on, found.version))
}

// With no version, this records that the add-on was removed.
fn save_version(edit tx: Tx, administrator: Administrator, add_on: AddOnName, version: Version?) {
  rows = access.editable_installations(administrator)
  tx.execute("delete from {rows} where add_on = {add_on}")
  if version is some(installed) {
    tx.insert(rows, InstallationRow { add_on, version: installed })
  }
}
