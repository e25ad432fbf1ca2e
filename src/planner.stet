// Decides what an installation, an upgrade or a removal does to a tenant's pieces. All three are
// the same move, to a release of the add-on. A removal moves to one that ships nothing.
//
// A move first delivers the release, and then clears away the pieces that nothing keeps.
import ./added_options { Needs }
import ./configuration { Piece, Pieces, Usage }
import ./definitions { AddOnName, Choice, Definition, Manifest, Name, options_of, refers_to }
import ./extending
import ./merging
import ./rules

part planner_rules, planner_proofs, round_trip

pub type Action = install | upgrade | remove

pub data Move {
  action: Action,
  add_on: AddOnName,
  release: Manifest,

  // The fields whose data may be deleted, and how many values the administrator saw in each.
  confirmed: Map<Name, Int> = Map(),

  // The customer's pieces that the release is to be merged into.
  merge: Set<Name> = Set(),
} where action is not :remove or release.is_empty(), action is :upgrade or merge.is_empty()

// The release ships these names, and the tenant has them as pieces of another shape.
pub data Clash { names: List<Name> }

// Returns the tenant's pieces as they are after the move.
pub fn apply(before: Pieces, usage: Usage, move: Move) -> Pieces {
  // Only a clash stops a move, so nothing stops a removal.
  claim fails == has_clash(before, move.release)

  // planner_rules.stet spells these out.
  claim if succeeds { does_no_harm(before, result, usage, move) }
  claim if succeeds { does_the_whole_job(before, result, usage, move) }
  claim if succeeds { may_be_saved(before, result, usage, move) }
  claim if succeeds { is_outcome(before, result, usage, move) }

  clashing = move.release.keys().filter(name => {
    before.get(name) is some(piece) and not piece.definition.has_shape_of(move.release[name])
  })

  if not clashing.is_empty() { fail Clash { names: clashing } }

  delivered = deliver(before, usage, move)
  candidates = unwanted(delivered, usage, move)
  deleted = without_used(delivered, candidates)
  after = hand_over_all_but(delivered, deleted)
  proof stages_make_a_move(before, delivered, candidates, deleted, after, usage, move)
  after
}

// The pieces whose usage can matter to this move. Counting the others' values would be wasted work.
pub fn names_at_stake(before: Pieces, move: Move) -> Set<Name> {
  claim counts_all_at_stake(result, before, move)

  var names = Set.of(move.confirmed.keys())
  for name, piece in before {
    if is_at_stake(name, piece, move) { names.add(name) }
  }

  names
}

// A list counts even if the add-on is only now joining in, since its preview gives every reason.
fn is_at_stake(name: Name, piece: Piece, move: Move) -> Bool {
  wanted = move.release.get(name) else return piece.shipped.has(move.add_on)
  piece.definition is :pick_list(_) and wanted != piece.definition
}

// ## Delivering the release

// Adds and replaces pieces, and records what the add-on now ships. It deletes nothing.
fn deliver(before: Pieces, usage: Usage, move: Move) -> Pieces {
  claim every name: Name {
    result.has(name) == (before.has(name) or move.release.has(name))
  }

  claim every name, piece in before { is_delivered(result[name], name, piece, usage, move) }
  claim every name, definition in move.release {
    before.has(name) or is_created(result[name], move.add_on, definition)
  }

  var delivered = Pieces()
  for name, piece in before {
    invariant every done: Name {
      delivered.has(done) == (before.has(done) and not _rest.has(done))
    }

    invariant every done, next in delivered {
      before.has(done) and is_delivered(next, done, before[done], usage, move)
    }

    delivered[name] = updated(name, piece, usage, move)
  }

  spec existing = delivered
  for name, definition in move.release {
    invariant every done: Name {
      delivered.has(done) == (before.has(done) or (move.release.has(done) and not _rest.has(done)))
    }

    invariant every done, next in delivered {
      before.has(done) or is_created(next, move.add_on, move.release[done])
    }

    invariant every done, next in existing { identical(delivered.get(done), some(next)) }

    if not before.has(name) { delivered[name] = created(move.add_on, definition) }
  }

  delivered
}

fn created(add_on: AddOnName, definition: Definition) -> Piece {
  claim is_created(result, add_on, definition)

  base = Frozen.of(definition)
  var shipped = Map<AddOnName, Frozen<Definition>>()
  shipped[add_on] = base
  Piece { definition, is_customers: false, shipped, base }
}

// What becomes of a piece that the tenant has. The first case that applies decides.
fn updated(name: Name, piece: Piece, usage: Usage, move: Move) -> Piece {
  claim is_update_of(result, name, piece, usage, move)
  claim result.base?.value == next_base(name, piece, usage, move)
  claim has_right_settled(result, name, piece, usage, move)
  claim remembers_added(result, name, piece, move)

  wanted = move.release.get(name) else return no_longer_shipped(name, piece, usage, move)

  // An installation gives no base to a piece that it finds, since a removal couldn't undo that.
  is_found_to_match = move.action is :upgrade and piece.definition == wanted
  if is_found_to_match or may_replace(name, piece, wanted, usage, move) {
    with_new_base(piece, move.add_on, wanted, now: wanted)
  } else if should_merge(name, piece, wanted, move)
      and merging.merge(name, piece, wanted, usage) is some(merged) {
    with_new_base(piece, move.add_on, wanted, now: merged)
  } else if should_extend(piece, wanted, move)
      and extending.extend(piece.definition, wanted) is some(extended) {
    with_same_base(piece, move.add_on, wanted, now: extended)
  } else {
    with_same_base(piece, move.add_on, wanted, now: piece.definition)
  }
}

// In these two, the add-on ships `wanted`, and the piece becomes `now`.
fn with_new_base(
  piece: Piece,
  add_on: AddOnName,
  wanted: Definition,
  take now: Definition,
) -> Piece {
  base = Frozen.of(wanted)
  added = added_options.after_new_base(piece, wanted, now)
  var next = Piece { ..piece, definition: now, base, added }
  next.shipped[add_on] = base
  next
}

fn with_same_base(
  piece: Piece,
  add_on: AddOnName,
  wanted: Definition,
  take now: Definition,
) -> Piece {
  added = added_options.after_shipping(piece, add_on, wanted, now)
  var next = Piece { ..piece, definition: now, added }
  next.shipped[add_on] = Frozen.of(wanted)
  next
}

fn no_longer_shipped(name: Name, piece: Piece, usage: Usage, move: Move) -> Piece {
  now = if should_retract(piece, move) {
    extending.retract(name, piece, move.add_on, usage)
  } else {
    piece.definition
  }

  added = added_options.after_leaving(piece, move.add_on, now)
  var next = Piece { ..piece, definition: now, added }
  next.shipped.swap_remove(move.add_on)
  next
}

fn may_replace(name: Name, piece: Piece, wanted: Definition, usage: Usage, move: Move) -> Bool {
  not piece.is_customers
    and not is_held_by_sharing(piece, move.add_on, wanted)
    and not usage.would_lose_option(name, piece.definition, wanted)
}

// A shared piece is replaced once all of its add-ons agree. One that's only now joining in never
// replaces it, even then, since removing that add-on again couldn't undo it.
pub fn is_held_by_sharing(piece: Piece, add_on: AddOnName, wanted: Definition) -> Bool {
  not piece.shipped.has(add_on) or is_defined_differently(piece, add_on, wanted)
}

fn is_defined_differently(piece: Piece, add_on: AddOnName, wanted: Definition) -> Bool {
  piece.shipped.any((other, theirs) => other != add_on and theirs.value != wanted)
}

// Any other piece that's named is treated as if it weren't.
pub fn should_merge(name: Name, piece: Piece, wanted: Definition, move: Move) -> Bool {
  move.merge.has(name)
    and piece.is_customers
    and piece.definition != wanted
    and not is_defined_differently(piece, move.add_on, wanted)
}

// An installation adds its options to another add-on's list, if they fit.
pub fn should_extend(piece: Piece, wanted: Definition, move: Move) -> Bool {
  move.action is :install
    and not piece.is_customers
    and not piece.shipped.has(move.add_on)
    and extending.lacks_options(piece.definition, wanted)
}

// A removal takes back its added options, unless the list is about to be deleted or handed over.
fn should_retract(piece: Piece, move: Move) -> Bool {
  move.action is :remove
    and not piece.is_customers
    and piece.shipped.has(move.add_on)
    and piece.shipped.any((other, _) => other != move.add_on)
}

// ## Clearing away what's left

// A confirmation covers the data that the administrator saw, so it lapses if the count changes.
pub fn holds_unconfirmed_data(name: Name, usage: Usage, move: Move) -> Bool {
  usage.values_in(name) > 0 and move.confirmed.get(name) != usage.values_in(name)
}

// The pieces that have no reason of their own to stay.
fn unwanted(pieces: Pieces, usage: Usage, move: Move) -> Set<Name> {
  claim every name: Name { result.has(name) == is_unwanted(name, pieces, usage, move) }

  var names = Set<Name>()
  for name, piece in pieces {
    is_wanted = piece.is_customers
      or not piece.shipped.is_empty()
      or holds_unconfirmed_data(name, usage, move)
    if not is_wanted { names.add(name) }
  }

  names
}

// Spares whatever a surviving piece uses. That one then survives too, so this repeats. The longest
// chain is a rule, a view, a field and a pick list.
fn without_used(pieces: Pieces, candidates: Set<Name>) -> Set<Name> {
  claim every name in result { candidates.has(name) }
  claim every name in candidates { result.has(name) != is_used_outside(pieces, result, name) }
  claim if every name in candidates { not is_used_outside(pieces, candidates, name) } {
    every name in candidates { result.has(name) }
  }

  var unused = copy candidates
  loop {
    invariant every name in unused { candidates.has(name) }
    invariant every name in candidates { unused.has(name) or is_used_outside(pieces, unused, name) }
    invariant if every name in candidates { not is_used_outside(pieces, candidates, name) } {
      identical(unused, candidates)
    }

    needed = used_by_all_but(pieces, unused)
    if not unused.has_any(needed) { return unused }
    unused.remove_all(needed)
  }
}

fn used_by_all_but(pieces: Pieces, left_out: Set<Name>) -> Set<Name> {
  claim every name: Name { result.has(name) == is_used_outside(pieces, left_out, name) }

  var used = Set<Name>()
  for name, piece in pieces {
    invariant every done: Name {
      used.has(done) == any user, other in pieces {
        not _rest.has(user) and not left_out.has(user) and refers_to(other.definition, done)
      }
    }

    if not left_out.has(name) { used.extend(piece.definition.used_names()) }
  }

  used
}

// Leaves out the deleted pieces. A survivor that no add-on ships becomes the customer's.
fn hand_over_all_but(pieces: Pieces, deleted: Set<Name>) -> Pieces {
  claim every name: Name {
    result.has(name) == (pieces.has(name) and not deleted.has(name))
  }

  claim every name, piece in result { is_survivor(piece, pieces[name]) }

  var kept = Pieces()
  for name, piece in pieces {
    if deleted.has(name) { continue }
    kept[name] = if piece.shipped.is_empty() { handed_over(piece) } else { piece }
  }

  kept
}

fn handed_over(piece: Piece) -> Piece {
  Piece { ..piece, is_customers: true, base: none, added: added_options.after_hand_over(piece) }
}
