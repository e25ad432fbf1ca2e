// What the claims in planner.stet say. None of this runs.
part of planner

// ## No harm

spec fn does_no_harm(before: Pieces, after: Pieces, usage: Usage, move: Move) -> Bool {
  keeps_unconfirmed_data(before, after, usage, move)
    and spares_shared_pieces(before, after, usage, move)
    and keeps_used_pieces(before, after)
    and keeps_shapes_and_choices(before, after, usage)
}

// A field that holds data stays, unless just that many values were confirmed.
spec fn keeps_unconfirmed_data(before: Pieces, after: Pieces, usage: Usage, move: Move) -> Bool {
  every name, count in usage.values {
    if before.has(name) and count > 0 and move.confirmed.get(name) != count { after.has(name) }
  }
}

// What another add-on ships stays, and is as it was, or as that add-on defines it, or has had that
// very definition merged into it. Or an installation has added options to it, or a removal has
// taken its own back.
spec fn spares_shared_pieces(before: Pieces, after: Pieces, usage: Usage, move: Move) -> Bool {
  every name, piece in before {
    every other, theirs in piece.shipped {
      if other != move.add_on {
        after.get(name) is some(kept)
          and kept.shipped.has(other)
          and (kept.definition == piece.definition
            or kept.definition == theirs.value
            or (piece.is_customers
              and move.merge.has(name)
              and move.release.get(name) == theirs.value)
            or (move.action is :install and rules.starts_as(kept.definition, piece.definition))
            or (move.action is :remove
              and extending.is_retraction(kept.definition, name, piece, move.add_on, usage)))
      }
    }
  }
}

// Nothing is deleted from under a piece that stays.
spec fn keeps_used_pieces(before: Pieces, after: Pieces) -> Bool {
  every _, kept in after {
    every name, _ in before {
      if refers_to(kept.definition, name) { after.has(name) }
    }
  }
}

// No piece changes its shape, and no pick list that stays loses an option that's been chosen.
spec fn keeps_shapes_and_choices(before: Pieces, after: Pieces, usage: Usage) -> Bool {
  every name, piece in before {
    if after.get(name) is some(kept) {
      piece.definition.has_shape_of(kept.definition)
        and not usage.would_lose_option(name, piece.definition, kept.definition)
    }
  }
}

// ## The whole job

spec fn does_the_whole_job(before: Pieces, after: Pieces, usage: Usage, move: Move) -> Bool {
  delivers_release(before, after, usage, move)
    and leaves_nothing_lingering(before, after, usage, move)
}

// A piece that's new, or that's this add-on's alone, is as the release defines it, unless that
// would lose an option.
spec fn delivers_release(before: Pieces, after: Pieces, usage: Usage, move: Move) -> Bool {
  every name, wanted in move.release {
    after.get(name) is some(kept) and kept.shipped.has(move.add_on) and match before.get(name) {
      none => kept.definition == wanted
      some(piece) => kept.definition == wanted
        or not is_only_from(piece, move.add_on)
        or usage.would_lose_option(name, piece.definition, wanted)
    }
  }
}

// A piece that no add-on ships is now the customer's, and has a reason to be.
spec fn leaves_nothing_lingering(before: Pieces, after: Pieces, usage: Usage, move: Move) -> Bool {
  every name, kept in after {
    (move.release.has(name) or not kept.shipped.has(move.add_on))
      and if kept.shipped.is_empty() {
        kept.is_customers
          and before.get(name) is some(piece)
          and (piece.is_customers
            or (usage.values_in(name) > 0 and move.confirmed.get(name) != usage.values_in(name))
            or any _, user in after { refers_to(user.definition, name) })
      }
  }
}

// ## What storage.save_move requires

// Data is only safe if all that's at stake was counted.
spec fn may_be_saved(before: Pieces, after: Pieces, usage: Usage, move: Move) -> Bool {
  rules.keeps_shipped(before, after, moving: move.add_on)
    and rules.keeps_customers(before, after, named: move.merge)
    and rules.only_adds_options(before, after, move.add_on, named: move.merge)
    and if rules.is_whole(before) {
      rules.move_remembers_added(before, after, move.add_on, named: move.merge)
        and (if rules.ships_all_it_uses(move.release) { rules.is_whole(after) })
        and if counts_all_at_stake(usage.counted, before, move) {
          rules.keeps_data(before, after, usage, move.confirmed)
        }
    }
}

// ## Just what becomes of each piece
// The proofs in round_trip.stet and preview_rules.stet go by this.

spec fn is_outcome(before: Pieces, after: Pieces, usage: Usage, move: Move) -> Bool {
  (every name, piece in before {
    match after.get(name) {
      some(kept) => is_kept(kept, name, piece, usage, move)
      none =>
        not has_other_owner(piece, move.add_on) and not holds_unconfirmed_data(name, usage, move)
    }
  })
    and (every name, new in after {
      before.has(name)
        or (move.release.get(name) is some(wanted) and is_created(new, move.add_on, wanted))
    })
    and if move.release.is_empty() and can_leave_cleanly(before, usage, move.add_on) {
      every name, _ in after {
        before.has(name) and has_other_owner(before[name], move.add_on)
      }
    }
}

// It's as it was delivered, apart from being handed over if no add-on ships it.
spec fn is_kept(kept: Piece, name: Name, piece: Piece, usage: Usage, move: Move) -> Bool {
  is_update_of(Piece { ..kept, is_customers: piece.is_customers }, name, piece, usage, move)
    and kept.is_customers == (piece.is_customers or kept.shipped.is_empty())
    and if kept.shipped.is_empty() {
      kept.base is none and kept.added.settled.is_empty()
    } else {
      kept.base?.value == next_base(name, piece, usage, move)
        and has_right_settled(kept, name, piece, usage, move)
    }
}

spec fn is_created(piece: Piece, add_on: AddOnName, definition: Definition) -> Bool {
  is_only_from(piece, add_on)
    and piece.definition == definition
    and piece.base?.value == definition
    and piece.added.needs.is_empty()
}

// All of a piece's update that a hand-over leaves alone, apart from whose it is.
spec fn is_update_of(next: Piece, name: Name, piece: Piece, usage: Usage, move: Move) -> Bool {
  has_same_other_owners(next, piece, move.add_on)
    and next.shipped.has(move.add_on) == move.release.has(name)
    and (move.release.has(name)
      or has_other_owner(piece, move.add_on) == (piece.is_customers or not next.shipped.is_empty()))
    and has_right_definition(next.definition, name, piece, usage, move)
    and has_right_needs(next.added.needs, next.definition, name, piece, usage, move)
    and if rules.has_valid_needs(piece) { rules.has_valid_needs(next) }
}

pub spec fn has_right_definition(
  now: Definition,
  name: Name,
  piece: Piece,
  usage: Usage,
  move: Move,
) -> Bool {
  opaque
  match move.release.get(name) {
    none => if should_retract(piece, move) {
      extending.is_retraction(now, name, piece, move.add_on, usage)
        and changes_only_options(now, name, piece, usage)
    } else {
      now == piece.definition
    }
    some(wanted) => if is_merged(name, piece, wanted, usage, move) {
      merging.is_merge(now, name, piece, wanted, usage)
        and merging.does_no_harm(now, name, piece, wanted, usage)
        and if piece.base?.value == wanted { now == piece.definition }
    } else if is_extended(piece, wanted, move) {
      extending.is_extension(now, piece.definition, wanted)
        and extending.offers_all_of(now, wanted)
        and rules.starts_as(now, piece.definition)
        and changes_only_options(now, name, piece, usage)
    } else {
      now == if may_replace(name, piece, wanted, usage, move) { wanted } else { piece.definition }
    }
  }
}

// It also keeps those that records have chosen.
spec fn changes_only_options(now: Definition, name: Name, piece: Piece, usage: Usage) -> Bool {
  now == piece.definition
    or (piece.definition is :pick_list(_)
      and now is :pick_list(_)
      and not usage.would_lose_option(name, piece.definition, now))
}

spec fn is_merged(name: Name, piece: Piece, wanted: Definition, usage: Usage, move: Move) -> Bool {
  should_merge(name, piece, wanted, move) and merging.fits(name, piece, wanted, usage)
}

spec fn is_extended(piece: Piece, wanted: Definition, move: Move) -> Bool {
  should_extend(piece, wanted, move) and extending.fits(piece.definition, wanted)
}

spec fn gets_base(name: Name, piece: Piece, wanted: Definition, usage: Usage, move: Move) -> Bool {
  is_merged(name, piece, wanted, usage, move)
    or may_replace(name, piece, wanted, usage, move)
    or (move.action is :upgrade and piece.definition == wanted)
}

spec fn next_base(name: Name, piece: Piece, usage: Usage, move: Move) -> Definition? {
  opaque
  wanted = move.release.get(name) else return piece.base?.value
  if gets_base(name, piece, wanted, usage, move) { wanted } else { piece.base?.value }
}

// A new base settles the added options. Otherwise only the moving add-on's needs change.
spec fn has_right_needs(
  needs: Needs,
  now: Definition,
  name: Name,
  piece: Piece,
  usage: Usage,
  move: Move,
) -> Bool {
  opaque
  keeps_others = every other: AddOnName {
    other == move.add_on or needs.get(other) == piece.added.needs.get(other)
  }

  wanted = move.release.get(name) else return keeps_others and not needs.has(move.add_on)
  if gets_base(name, piece, wanted, usage, move) { return needs.is_empty() }
  keeps_others
    and if rules.has_valid_needs(piece) {
      every option: Choice {
        rules.needs_option(needs, move.add_on, option)
          == added_options.is_needed(option, move.add_on, piece, wanted, now)
      }
    }
}

// Short of a new base, an option is only settled as the last add-on that needs it leaves it behind.
spec fn has_right_settled(next: Piece, name: Name, piece: Piece, usage: Usage, move: Move) -> Bool {
  (move.release.get(name) is some(wanted) and gets_base(name, piece, wanted, usage, move))
    or every option: Choice {
      next.added.settled.has(option)
        == (piece.added.settled.has(option)
          or (not move.release.has(name)
            and options_of(next.definition).has(option)
            and added_options.is_only_for(move.add_on, option, piece)))
    }
}

// ## The stages of a move

spec fn is_delivered(next: Piece, name: Name, piece: Piece, usage: Usage, move: Move) -> Bool {
  is_update_of(next, name, piece, usage, move)
    and next.base?.value == next_base(name, piece, usage, move)
    and has_right_settled(next, name, piece, usage, move)
    and remembers_added(next, name, piece, move)
}

spec fn remembers_added(next: Piece, name: Name, piece: Piece, move: Move) -> Bool {
  is_joining = not piece.shipped.has(move.add_on) and not move.merge.has(name)
  if rules.has_valid_needs(piece) { rules.list_remembers_added(piece, next, is_joining) }
}

spec fn is_unwanted(name: Name, pieces: Pieces, usage: Usage, move: Move) -> Bool {
  pieces.get(name) is some(piece)
    and not piece.is_customers
    and piece.shipped.is_empty()
    and not holds_unconfirmed_data(name, usage, move)
}

spec fn is_survivor(now: Piece, was: Piece) -> Bool {
  now.definition == was.definition
    and identical(now.shipped, was.shipped)
    and identical(now.added.needs, was.added.needs)
    and if now.shipped.is_empty() {
      now.is_customers and now.base is none and now.added.settled.is_empty()
    } else {
      identical(now, was)
    }
}

// ## Terms

spec fn has_clash(pieces: Pieces, release: Manifest) -> Bool {
  any name, wanted in release {
    pieces.get(name) is some(piece) and not piece.definition.has_shape_of(wanted)
  }
}

spec fn counts_all_at_stake(counted: Set<Name>, before: Pieces, move: Move) -> Bool {
  (every name, _ in move.confirmed { counted.has(name) }) and every name, piece in before {
    if is_at_stake(name, piece, move) { counted.has(name) }
  }
}

spec fn is_used_outside(pieces: Pieces, left_out: Set<Name>, name: Name) -> Bool {
  any user, piece in pieces { not left_out.has(user) and refers_to(piece.definition, name) }
}

spec fn is_only_from(piece: Piece, add_on: AddOnName) -> Bool {
  not piece.is_customers
    and piece.shipped.has(add_on)
    and every other, _ in piece.shipped { other == add_on }
}

spec fn has_other_owner(piece: Piece, add_on: AddOnName) -> Bool {
  piece.is_customers or any other, _ in piece.shipped { other != add_on }
}

spec fn has_same_other_owners(a: Piece, b: Piece, add_on: AddOnName) -> Bool {
  a.is_customers == b.is_customers and every other: AddOnName {
    other == add_on or a.shipped.get(other) == b.shipped.get(other)
  }
}

// The pieces that nobody else owns hold no data, and nobody else's pieces use them.
spec fn can_leave_cleanly(pieces: Pieces, usage: Usage, add_on: AddOnName) -> Bool {
  every name, piece in pieces {
    has_other_owner(piece, add_on)
      or (usage.values_in(name) == 0 and every _, user in pieces {
        not (has_other_owner(user, add_on) and refers_to(user.definition, name))
      })
  }
}
