// Decides what an installation, an upgrade or a removal does to a tenant's pieces. All three are
// the same move, to a release of the add-on. A removal moves to one that ships nothing.
import ./configuration { Piece, Pieces, Usage }
import ./definitions { AddOnName, Definition, Manifest, Name }

pub data Move {
  add_on: AddOnName,
  release: Manifest,

  // The fields whose data may be deleted, and how many values the administrator saw in each.
  confirmed: Map<Name, Int> = Map(),
}

// The release ships these names, and the tenant has them as pieces of another shape.
pub data Clash { names: List<Name> }

// Returns the tenant's pieces as they are after the move.
pub fn apply(before: Pieces, usage: Usage, move: Move) -> Pieces {
  clashing = move.release.keys().filter(name => {
    before.get(name) is some(piece) and not piece.definition.has_shape_of(move.release[name])
  })

  if not clashing.is_empty() { fail Clash { names: clashing } }

  delivered = deliver(before, usage, move)
  deleted = without_used(delivered, unwanted(delivered, usage, move))
  hand_over_all_but(delivered, deleted)
}

// The pieces whose usage can matter to this move. Counting the others' values would be wasted work.
pub fn names_at_stake(before: Pieces, move: Move) -> Set<Name> {
  var names = Set.of(move.confirmed.keys())
  for name, piece in before {
    if not piece.shipped.has(move.add_on) { continue }
    wanted = move.release.get(name)
    if wanted is none or (piece.definition is :pick_list(_) and wanted != piece.definition) {
      names.add(name)
    }
  }

  names
}

// ## Delivering the release

// Adds and replaces pieces, and records what the add-on now ships. It deletes nothing.
fn deliver(before: Pieces, usage: Usage, move: Move) -> Pieces {
  var delivered = Pieces()
  for name, piece in before { delivered[name] = updated(name, piece, usage, move) }
  for name, definition in move.release {
    if not before.has(name) { delivered[name] = created(move.add_on, definition) }
  }

  delivered
}

fn created(add_on: AddOnName, definition: Definition) -> Piece {
  var shipped = Map<AddOnName, Frozen<Definition>>()
  shipped[add_on] = Frozen.of(definition)
  Piece { definition, is_customers: false, shipped }
}

fn updated(name: Name, piece: Piece, usage: Usage, move: Move) -> Piece {
  var next = piece
  if move.release.get(name) is some(wanted) {
    next.shipped[move.add_on] = Frozen.of(wanted)
    may_replace = not piece.is_customers
      and not is_held_by_sharing(piece, move.add_on, wanted)
      and not usage.would_lose_option(name, piece.definition, wanted)
    if may_replace { next.definition = wanted }
  } else {
    next.shipped.swap_remove(move.add_on)
  }

  next
}

// A shared piece is replaced once all of its add-ons agree. One that's only now joining in never
// replaces it, even then, since removing that add-on again couldn't undo it.
pub fn is_held_by_sharing(piece: Piece, add_on: AddOnName, wanted: Definition) -> Bool {
  not piece.shipped.has(add_on)
    or piece.shipped.any((other, theirs) => other != add_on and theirs.value != wanted)
}

// ## Clearing away what's left

// A confirmation covers the data that the administrator saw, so it lapses if the count changes.
pub fn holds_unconfirmed_data(name: Name, usage: Usage, move: Move) -> Bool {
  usage.values_in(name) > 0 and move.confirmed.get(name) != usage.values_in(name)
}

// The pieces that have no reason of their own to stay.
fn unwanted(pieces: Pieces, usage: Usage, move: Move) -> Set<Name> {
  var names = Set<Name>()
  for name, piece in pieces {
    is_wanted = piece.is_customers
      or not piece.shipped.is_empty()
      or holds_unconfirmed_data(name, usage, move)
    if not is_wanted { names.add(name) }
  }

  names
}

// Spares whatever a surviving piece uses. That one then survives too, so this repeats. The longest
// chain is a rule, a view, a field and a pick list.
fn without_used(pieces: Pieces, candidates: Set<Name>) -> Set<Name> {
  var unused = copy candidates
  loop {
    needed = used_by_all_but(pieces, unused)
    if not unused.has_any(needed) { return unused }
    unused.remove_all(needed)
  }
}

fn used_by_all_but(pieces: Pieces, left_out: Set<Name>) -> Set<Name> {
  var used = Set<Name>()
  for name, piece in pieces {
    if not left_out.has(name) { used.extend(piece.definition.used_names()) }
  }

  used
}

// Leaves out the deleted pieces. A survivor that no add-on ships becomes the customer's.
fn hand_over_all_but(pieces: Pieces, deleted: Set<Name>) -> Pieces {
  var kept = Pieces()
  for name, piece in pieces {
    if not deleted.has(name) {
      kept[name] = Piece { ..piece, is_customers: piece.is_customers or piece.shipped.is_empty() }
    }
  }

  kept
}
