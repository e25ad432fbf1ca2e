// Publishers register add-ons and publish releases, which anyone who's signed in may read. A
// release never changes.
import error
import json { Json }
import sql { Row }
import server/db { Page, Tx }
import server/http { Created }
import server/owned
import server/row
import server/row_ids
import server/verbs { Verbs }
import ./access { AnyCaller, Author, Login, Publisher }
import ./definitions { AddOnName, Definition, Manifest, Name }
import ./refusals
import ./rules

const max_add_ons_per_publisher = 100
const max_pieces_per_release = 500

pub type Version = Int where 1 <= it <= 10_000

// A release's route reads its own body, which may be slower to arrive than a wait may last.
pub const patient_paths: List<Text> = ["/add-ons/:add_on/releases"]

pub fn add_routes(edit router: http.Router<Login>) {
  router.query("GET /add-ons", list_add_ons)
  router.query("GET /add-ons/:add_on/releases/:version", show_release)
  router.change("POST /add-ons", register)
  router.with(http.Options { max_body: 512 << 10 }, group => {
    group.change("POST /add-ons/:add_on/releases", publish)
  })
}

data AddOn is Json, Row { name: AddOnName, latest_version: Version? }

fn list_add_ons(_: AnyCaller, edit tx: Tx, paging: owned.Wanted<100>) -> Page<AddOn> {
  rows: sql.Rows<AddOn> = """
    select name, (select max(version) from {access.releases()} where release.add_on = add_on.name)
      as latest_version
    from {access.add_ons()}
    """
  tx.page<AddOn>(rows, "name", paging.page())
}

data NewAddOn is Json { name: AddOnName }
NewAddOn is row_ids.Searchable { skip name }  // An add-on is never deleted.

fn register(publisher: Publisher, edit tx: Tx, new: NewAddOn) -> Created<NewAddOn> {
  add_ons = access.own_add_ons(publisher)
  if row.required(tx.one<Int>("select count(*) from {add_ons}")) >= max_add_ons_per_publisher {
    fail error.conflict(
      "a publisher may have {max_add_ons_per_publisher} add-ons",
      code: "over_quota",
    )
  }

  added = tx.execute_and_count("""
    insert into {add_ons} (name, publisher_id) values ({new.name}, {publisher.id})
    on conflict (name) do nothing
    """)
  if added == 0 {
    fail error.conflict("there's an add-on of that name", code: "name_taken")
  }

  Created(new)
}

data Release is Json { version: Version, pieces: Manifest }
data Published is Json { version: Version }
data ShippedPiece is Row { name: Name, definition: json.AsText<Definition> }
data ShippedRow is Row { add_on: AddOnName, version: Version, piece: ShippedPiece }

fn publish(author: Author, edit tx: Tx, release: Release) -> Created<Published> {
  if release.pieces.size > max_pieces_per_release {
    fail error.bad_request("a release may have {max_pieces_per_release} pieces")
  }

  broken = definitions.broken_pieces(release.pieces)
  if not broken.is_empty() { fail refusals.broken_references(broken) }

  releases = access.own_releases(author)
  next = row.required(tx.one<Int>("select coalesce(max(version), 0) + 1 from {releases}"))
  if release.version != next {
    fail error.conflict("the next version is {next}", code: "wrong_version")
  }

  // A customer may upgrade from any earlier release, so all of them count.
  earlier = earlier_pieces(edit tx, author, release.pieces.keys())
  reshaped =
    earlier.filter(piece => not release.pieces[piece.name].has_shape_of(piece.definition.value))
  if not reshaped.is_empty() {
    fail refusals.shapes_differ(reshaped.map(piece => piece.name))
  }

  save_release(edit tx, author, release)
  Created(Published { version: release.version })
}

// One earlier piece for each of these names that has any, since they all have the same shape.
// Asking for the first at or after a name makes Postgres seek it in the index. With `=`, it may
// scan.
fn earlier_pieces(edit tx: Tx, author: Author, names: List<Name>) -> List<ShippedPiece> {
  tx.all<ShippedPiece>("""
    select found.name, found.definition from unnest({names}::text[]) wanted (name), lateral (
      select name, definition from {access.own_release_pieces(author)}
      where release_piece.name >= wanted.name order by name limit 1) found
    where found.name = wanted.name
    """)
}

// A tenant is only kept whole by releases that ship all that they use.
fn save_release(edit tx: Tx, author: Author, release: Release) {
  proved require rules.ships_all_it_uses(release.pieces)

  (releases, pieces) = (access.own_releases(author), access.own_release_pieces(author))
  tx.execute("insert into {releases} (add_on, version) values ({author.add_on}, {release.version})")
  _ = tx.insert_all(pieces, release.pieces.map((name, definition) => ShippedRow {
    add_on: author.add_on,
    version: release.version,
    piece: ShippedPiece { name, definition: json.AsText(definition) },
  }))
}

fn show_release(_: AnyCaller, edit tx: Tx, add_on: AddOnName, version: Version) -> Release {
  Release { version, pieces: manifest(edit tx, add_on, version) }
}

// With no version, as in a removal, the add-on ships nothing.
pub fn manifest_or_nothing(edit tx: Tx, add_on: AddOnName, version: Version?) -> Manifest {
  manifest(edit tx, add_on, version else return Map())
}

// Fails with 404 if there's no such release.
fn manifest(edit tx: Tx, add_on: AddOnName, version: Version) -> Manifest {
  _ = error.found(
    tx.one<Int>(
      "select version from {access.releases()} where add_on = {add_on} and version = {version}"
    )
  )
  pieces = tx.all<ShippedPiece>("""
    select name, definition from {access.release_pieces()}
    where add_on = {add_on} and version = {version} order by name
    """)
  Map.of(pieces, piece => (piece.name, piece.definition.value))
}
