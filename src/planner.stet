// Decides what an installation, an upgrade or a removal does to a tenant's pieces. All three are
// the same move, to a release of the add-on. A removal moves to one that ships nothing.
import ./added_options { Needs }
import ./configuration { Piece, Pieces, Usage }
import ./definitions { AddOnName, Choice, Definition, Manifest, Name, options_of, refers_to }
import ./extending
import ./merging
import ./rules

part planner_rules, planner_proofs, round_trip

pub type Action = install | upgrade | remove

pub data Move {
  action: Action,
  add_on: AddOnName,
  release: Manifest,

  // The fields whose data may be deleted, and how many values the administrator saw in each.
  confirmed: Map<Name, Int> = Map(),

  // The customer's pieces that the release is to be merged into.
  merge: Set<Name> = Set(),
} where action is not :remove or release.is_empty(), action is :upgrade or merge.is_empty()

// The release ships these names, and the tenant has them as pieces of another shape.
pub data Clash { names: List<Name> }

// Returns the tenant's pieces as they are after the move.
pub fn apply(before: Pieces, usage: Usage, move: Move) -> Pieces {
  // Only a clash stops a move, so nothing stops a removal.
  claim fails == has_clash(before, move.release)

  // A field that holds data stays, unless just that many values were confirmed.
  claim if succeeds {
    every name, count in usage.values {
      if before.has(name) and count > 0 and move.confirmed.get(name) != count { result.has(name) }
    }
  }

  // What's the customer's stays theirs, and as it is unless they named it for merging.
  claim if succeeds {
    every name, piece in before {
      if piece.is_customers {
        result.get(name) is some(kept)
          and kept.is_customers
          and (kept.definition == piece.definition or move.merge.has(name))
      }
    }
  }

  // What another add-on ships stays, and is as it was, or as that add-on defines it, or has had
  // that very definition merged into it. Or an installation has added options to it, or a removal
  // has taken its own back.
  claim if succeeds {
    every name, piece in before {
      every other, theirs in piece.shipped {
        if other != move.add_on {
          result.get(name) is some(kept)
            and kept.shipped.has(other)
            and (kept.definition == piece.definition
              or kept.definition == theirs.value
              or (piece.is_customers
                and move.merge.has(name)
                and move.release.get(name) == theirs.value)
              or (move.action is :install and rules.starts_as(kept.definition, piece.definition))
              or (move.action is :remove
                and extending.is_retraction(kept.definition, name, piece, move.add_on, usage)))
        }
      }
    }
  }

  // Nothing is deleted from under a piece that stays.
  claim if succeeds {
    every _, kept in result {
      every name, _ in before {
        if refers_to(kept.definition, name) { result.has(name) }
      }
    }
  }

  // No piece changes its shape, and no pick list that stays loses an option that's been chosen.
  claim if succeeds {
    every name, piece in before {
      if result.get(name) is some(kept) {
        piece.definition.has_shape_of(kept.definition)
          and not usage.would_lose_option(name, piece.definition, kept.definition)
      }
    }
  }

  // The release is delivered. A piece that's new, or that's this add-on's alone, is as it defines
  // it, unless that would lose an option.
  claim if succeeds {
    every name, wanted in move.release {
      result.get(name) is some(kept) and kept.shipped.has(move.add_on) and match before.get(name) {
        none => kept.definition == wanted
        some(piece) => kept.definition == wanted
          or not is_only_from(piece, move.add_on)
          or usage.would_lose_option(name, piece.definition, wanted)
      }
    }
  }

  // Nothing lingers. A piece that no add-on ships is now the customer's, and has a reason to be.
  claim if succeeds {
    every name, kept in result {
      (move.release.has(name) or not kept.shipped.has(move.add_on))
        and if kept.shipped.is_empty() {
          kept.is_customers
            and before.get(name) is some(piece)
            and (piece.is_customers
              or (usage.values_in(name) > 0 and move.confirmed.get(name) != usage.values_in(name))
              or any _, user in result { refers_to(user.definition, name) })
        }
    }
  }

  // What storage.save_move requires. Data is only safe if all that's at stake was counted.
  claim if succeeds and rules.is_whole(before) and rules.ships_all_it_uses(move.release) {
    rules.is_whole(result)
  }

  claim if succeeds
      and rules.is_whole(before)
      and counts_all_at_stake(usage.counted, before, move) {
    rules.keeps_data(before, result, usage, move.confirmed)
  }

  claim if succeeds { rules.keeps_shipped(before, result, moving: move.add_on) }
  claim if succeeds { rules.keeps_customers(before, result, named: move.merge) }
  claim if succeeds {
    rules.only_adds_options(before, result, move.add_on, named: move.merge)
  }

  claim if succeeds and rules.is_whole(before) {
    rules.move_remembers_added(before, result, move.add_on, named: move.merge)
  }

  // Each piece has the base that README.md says.
  claim if succeeds {
    every name, kept in result {
      kept.base?.value == match before.get(name) {
        none => move.release.get(name)
        some(piece) => if kept.shipped.is_empty() {
          none
        } else {
          next_base(name, piece, usage, move)
        }
      }
    }
  }

  // For preview_rules.stet, this is just when a piece's definition changes, and when it may be
  // deleted.
  claim if succeeds {
    every name, piece in before {
      match result.get(name) {
        some(kept) => is_update_of(
          Piece { ..kept, is_customers: piece.is_customers },
          name,
          piece,
          usage,
          move,
        ) and kept.is_customers == (piece.is_customers or kept.shipped.is_empty())
        none =>
          not has_other_owner(piece, move.add_on) and not holds_unconfirmed_data(name, usage, move)
      }
    }
  }

  // The rest are for round_trip.stet. Joining or leaving a piece that someone else
  // has changes nothing else about it, apart from a list's added options.
  claim if succeeds {
    every name, piece in before {
      if has_other_owner(piece, move.add_on) {
        result.get(name) is some(kept)
          and has_same_other_owners(kept, piece, move.add_on)
          and kept.shipped.has(move.add_on) == move.release.has(name)
          and (kept.definition == piece.definition
            or move.merge.has(name)
            or (piece.shipped.has(move.add_on) and move.release.has(name))
            or (move.action is not :upgrade
              and changes_only_options(kept.definition, name, piece, usage)))
      }
    }
  }

  claim if succeeds {
    every name, piece in before {
      if result.get(name) is some(kept) {
        if kept.shipped.is_empty() {
          kept.added.settled.is_empty()
        } else {
          has_right_settled(kept, name, piece, usage, move)
        }
      }
    }
  }

  claim if succeeds {
    every name, kept in result { before.has(name) or is_only_from(kept, move.add_on) }
  }

  claim if succeeds and move.release.is_empty() and can_leave_cleanly(before, usage, move.add_on) {
    every name, _ in result {
      before.has(name) and has_other_owner(before[name], move.add_on)
    }
  }

  clashing = move.release.keys().filter(name => {
    before.get(name) is some(piece) and not piece.definition.has_shape_of(move.release[name])
  })

  if not clashing.is_empty() { fail Clash { names: clashing } }

  prove not has_clash(before, move.release)
  delivered = deliver(before, usage, move)
  prove every name, piece in before {
    is_harmless(delivered[name].definition, name, piece, usage, move)
  } by {
    update_is_harmless(delivered[name].definition, name, piece, usage, move)
  }

  prove every name, piece in before {
    if move.release.get(name) is some(wanted) and is_only_from(piece, move.add_on) {
      delivered[name].definition == wanted
        or usage.would_lose_option(name, piece.definition, wanted)
    }
  } by {
    update_is_harmless(delivered[name].definition, name, piece, usage, move)
  }

  prove if rules.is_whole(before) and rules.ships_all_it_uses(move.release) {
    every _, piece in delivered {
      every name: Name {
        if refers_to(piece.definition, name) { delivered.has(name) }
      }
    }
  } by {
    prove every name, piece in before {
      every used: Name {
        if refers_to(delivered[name].definition, used) { delivered.has(used) }
      }
    } by {
      update_is_harmless(delivered[name].definition, name, piece, usage, move)
    }
  }

  prove rules.keeps_shipped(before, delivered, moving: move.add_on)
  candidates = unwanted(delivered, usage, move)
  deleted = without_used(delivered, candidates)
  spec is_clean_removal = move.release.is_empty() and can_leave_cleanly(before, usage, move.add_on)
  prove if is_clean_removal {
    every name, piece in before { candidates.has(name) != has_other_owner(piece, move.add_on) }
  }

  prove if is_clean_removal {
    every name in candidates { not is_used_outside(delivered, candidates, name) }
  }

  // Only a piece that this add-on shipped can have lost its last owner.
  prove if rules.is_whole(before) {
    every name, piece in before {
      if candidates.has(name) {
        piece.shipped.has(piece.shipped.entry_list()[0].key) and piece.shipped.has(move.add_on)
      }
    }
  }

  after = hand_over_all_but(delivered, deleted)
  prove every name: Name {
    if is_used_outside(delivered, deleted, name) {
      any _, user in after { refers_to(user.definition, name) }
    }
  }

  after
}

// The pieces whose usage can matter to this move. Counting the others' values would be wasted work.
pub fn names_at_stake(before: Pieces, move: Move) -> Set<Name> {
  claim counts_all_at_stake(result, before, move)

  var names = Set.of(move.confirmed.keys())
  for name, piece in before {
    if is_at_stake(name, piece, move) { names.add(name) }
  }

  names
}

// A list counts even if the add-on is only now joining in, since its preview gives every reason.
fn is_at_stake(name: Name, piece: Piece, move: Move) -> Bool {
  wanted = move.release.get(name) else return piece.shipped.has(move.add_on)
  piece.definition is :pick_list(_) and wanted != piece.definition
}

// ## Delivering the release

// Adds and replaces pieces, and records what the add-on now ships. It deletes nothing.
fn deliver(before: Pieces, usage: Usage, move: Move) -> Pieces {
  claim every name: Name {
    result.has(name) == (before.has(name) or move.release.has(name))
  }

  claim every name, piece in before {
    is_update_of(result[name], name, piece, usage, move)
      and result[name].base?.value == next_base(name, piece, usage, move)
      and has_right_memory(result[name], name, piece, usage, move)
  }

  claim every name, definition in move.release {
    if not before.has(name) {
      is_only_from(result[name], move.add_on)
        and result[name].definition == definition
        and result[name].base?.value == definition
        and result[name].added.needs.is_empty()
    }
  }

  var delivered = Pieces()
  for name, piece in before {
    invariant every done: Name {
      delivered.has(done) == (before.has(done) and not _rest.has(done))
    }

    invariant every done, next in delivered {
      before.has(done)
        and is_update_of(next, done, before[done], usage, move)
        and next.base?.value == next_base(done, before[done], usage, move)
        and has_right_memory(next, done, before[done], usage, move)
    }

    delivered[name] = updated(name, piece, usage, move)
  }

  spec existing = delivered
  for name, definition in move.release {
    invariant every done: Name {
      delivered.has(done) == (before.has(done) or (move.release.has(done) and not _rest.has(done)))
    }

    invariant every done, next in delivered {
      before.has(done)
        or (is_only_from(next, move.add_on)
          and next.definition == move.release[done]
          and next.base?.value == move.release[done]
          and next.added.needs.is_empty())
    }

    invariant every done, next in existing { identical(delivered.get(done), some(next)) }

    if not before.has(name) { delivered[name] = created(move.add_on, definition) }
  }

  delivered
}

fn created(add_on: AddOnName, definition: Definition) -> Piece {
  claim is_only_from(result, add_on)
    and result.definition == definition
    and result.base?.value == definition
    and result.added.needs.is_empty()

  base = Frozen.of(definition)
  var shipped = Map<AddOnName, Frozen<Definition>>()
  shipped[add_on] = base
  Piece { definition, is_customers: false, shipped, base }
}

fn updated(name: Name, piece: Piece, usage: Usage, move: Move) -> Piece {
  claim has_right_memory(result, name, piece, usage, move)
  claim is_update_of(result, name, piece, usage, move)
  claim result.base?.value == next_base(name, piece, usage, move)

  wanted = move.release.get(name) else return no_longer_shipped(name, piece, usage, move)

  // An installation gives no base to a piece that it finds, since a removal couldn't undo that.
  is_found_to_match = move.action is :upgrade and piece.definition == wanted
  if is_found_to_match or may_replace(name, piece, wanted, usage, move) {
    with_new_base(piece, move.add_on, wanted, now: wanted)
  } else if should_merge(name, piece, wanted, move)
      and merging.merge(name, piece, wanted, usage) is some(merged) {
    with_new_base(piece, move.add_on, wanted, now: merged)
  } else if should_extend(piece, wanted, move)
      and extending.extend(piece.definition, wanted) is some(extended) {
    with_same_base(piece, move.add_on, wanted, now: extended)
  } else {
    with_same_base(piece, move.add_on, wanted, now: piece.definition)
  }
}

// In these two, the add-on ships `wanted`, and the piece becomes `now`.
fn with_new_base(
  piece: Piece,
  add_on: AddOnName,
  wanted: Definition,
  take now: Definition,
) -> Piece {
  base = Frozen.of(wanted)
  added = added_options.after_new_base(piece, wanted, now)
  var next = Piece { ..piece, definition: now, base, added }
  next.shipped[add_on] = base
  next
}

fn with_same_base(
  piece: Piece,
  add_on: AddOnName,
  wanted: Definition,
  take now: Definition,
) -> Piece {
  added = added_options.after_shipping(piece, add_on, wanted, now)
  var next = Piece { ..piece, definition: now, added }
  next.shipped[add_on] = Frozen.of(wanted)
  next
}

fn no_longer_shipped(name: Name, piece: Piece, usage: Usage, move: Move) -> Piece {
  now = if should_retract(piece, move) {
    extending.retract(name, piece, move.add_on, usage)
  } else {
    piece.definition
  }

  added = added_options.after_leaving(piece, move.add_on, now)
  var next = Piece { ..piece, definition: now, added }
  next.shipped.swap_remove(move.add_on)
  next
}

fn may_replace(name: Name, piece: Piece, wanted: Definition, usage: Usage, move: Move) -> Bool {
  not piece.is_customers
    and not is_held_by_sharing(piece, move.add_on, wanted)
    and not usage.would_lose_option(name, piece.definition, wanted)
}

// A shared piece is replaced once all of its add-ons agree. One that's only now joining in never
// replaces it, even then, since removing that add-on again couldn't undo it.
pub fn is_held_by_sharing(piece: Piece, add_on: AddOnName, wanted: Definition) -> Bool {
  not piece.shipped.has(add_on) or is_defined_differently(piece, add_on, wanted)
}

fn is_defined_differently(piece: Piece, add_on: AddOnName, wanted: Definition) -> Bool {
  piece.shipped.any((other, theirs) => other != add_on and theirs.value != wanted)
}

// Any other piece that's named is treated as if it weren't.
pub fn should_merge(name: Name, piece: Piece, wanted: Definition, move: Move) -> Bool {
  move.merge.has(name)
    and piece.is_customers
    and piece.definition != wanted
    and not is_defined_differently(piece, move.add_on, wanted)
}

// An installation adds its options to another add-on's list, if they fit.
pub fn should_extend(piece: Piece, wanted: Definition, move: Move) -> Bool {
  move.action is :install
    and not piece.is_customers
    and not piece.shipped.has(move.add_on)
    and extending.lacks_options(piece.definition, wanted)
}

// A removal takes back its added options, unless the list is about to be deleted or handed over.
fn should_retract(piece: Piece, move: Move) -> Bool {
  move.action is :remove
    and not piece.is_customers
    and piece.shipped.has(move.add_on)
    and piece.shipped.any((other, _) => other != move.add_on)
}

// ## Clearing away what's left

// A confirmation covers the data that the administrator saw, so it lapses if the count changes.
pub fn holds_unconfirmed_data(name: Name, usage: Usage, move: Move) -> Bool {
  usage.values_in(name) > 0 and move.confirmed.get(name) != usage.values_in(name)
}

// The pieces that have no reason of their own to stay.
fn unwanted(pieces: Pieces, usage: Usage, move: Move) -> Set<Name> {
  claim every name: Name {
    result.has(name)
      == (pieces.get(name) is some(piece)
        and not piece.is_customers
        and piece.shipped.is_empty()
        and not holds_unconfirmed_data(name, usage, move))
  }

  var names = Set<Name>()
  for name, piece in pieces {
    is_wanted = piece.is_customers
      or not piece.shipped.is_empty()
      or holds_unconfirmed_data(name, usage, move)
    if not is_wanted { names.add(name) }
  }

  names
}

// Spares whatever a surviving piece uses. That one then survives too, so this repeats. The longest
// chain is a rule, a view, a field and a pick list.
fn without_used(pieces: Pieces, candidates: Set<Name>) -> Set<Name> {
  claim every name in result { candidates.has(name) }
  claim every name in candidates { result.has(name) != is_used_outside(pieces, result, name) }
  claim if every name in candidates { not is_used_outside(pieces, candidates, name) } {
    every name in candidates { result.has(name) }
  }

  var unused = copy candidates
  loop {
    invariant every name in unused { candidates.has(name) }
    invariant every name in candidates { unused.has(name) or is_used_outside(pieces, unused, name) }
    invariant if every name in candidates { not is_used_outside(pieces, candidates, name) } {
      identical(unused, candidates)
    }

    needed = used_by_all_but(pieces, unused)
    if not unused.has_any(needed) { return unused }
    unused.remove_all(needed)
  }
}

fn used_by_all_but(pieces: Pieces, left_out: Set<Name>) -> Set<Name> {
  claim every name: Name { result.has(name) == is_used_outside(pieces, left_out, name) }

  var used = Set<Name>()
  for name, piece in pieces {
    invariant every done: Name {
      used.has(done) == any user, other in pieces {
        not _rest.has(user) and not left_out.has(user) and refers_to(other.definition, done)
      }
    }

    if not left_out.has(name) { used.extend(piece.definition.used_names()) }
  }

  used
}

// Leaves out the deleted pieces. A survivor that no add-on ships becomes the customer's, and has no
// base or settled options.
fn hand_over_all_but(pieces: Pieces, deleted: Set<Name>) -> Pieces {
  claim every name: Name {
    result.has(name) == (pieces.has(name) and not deleted.has(name))
  }

  claim every name, piece in result {
    piece.definition == pieces[name].definition
      and identical(piece.shipped, pieces[name].shipped)
      and identical(piece.added.needs, pieces[name].added.needs)
      and piece.is_customers == (pieces[name].is_customers or piece.shipped.is_empty())
      and piece.base == (if piece.shipped.is_empty() { none } else { pieces[name].base })
      and if piece.shipped.is_empty() {
        piece.added.settled.is_empty()
      } else {
        identical(piece, pieces[name])
      }
  }

  var kept = Pieces()
  for name, piece in pieces {
    if not deleted.has(name) {
      kept[name] = if piece.shipped.is_empty() {
        Piece {
          ..piece,
          is_customers: true,
          base: none,
          added: added_options.after_hand_over(piece),
        }
      } else {
        piece
      }
    }
  }

  kept
}
