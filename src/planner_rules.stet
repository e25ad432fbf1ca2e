// What the claims in planner.stet say. None of this runs.
part of planner

// ## One piece that the tenant had

spec fn is_update_of(next: Piece, name: Name, piece: Piece, usage: Usage, move: Move) -> Bool {
  has_same_other_owners(next, piece, move.add_on)
    and next.shipped.has(move.add_on) == move.release.has(name)
    and (move.release.has(name)
      or has_other_owner(piece, move.add_on) == (piece.is_customers or not next.shipped.is_empty()))
    and has_right_definition(next.definition, name, piece, usage, move)
    and has_right_needs(next.added.needs, next.definition, name, piece, usage, move)
    and if rules.has_valid_needs(piece) { rules.has_valid_needs(next) }
}

pub spec fn has_right_definition(
  now: Definition,
  name: Name,
  piece: Piece,
  usage: Usage,
  move: Move,
) -> Bool {
  opaque
  match move.release.get(name) {
    none => if should_retract(piece, move) {
      extending.is_retraction(now, name, piece, move.add_on, usage)
        and changes_only_options(now, name, piece, usage)
    } else {
      now == piece.definition
    }
    some(wanted) => if is_merged(name, piece, wanted, usage, move) {
      merging.is_merge(now, name, piece, wanted, usage)
        and merging.does_no_harm(now, name, piece, wanted, usage)
        and if piece.base?.value == wanted { now == piece.definition }
    } else if is_extended(piece, wanted, move) {
      extending.is_extension(now, piece.definition, wanted)
        and extending.offers_all_of(now, wanted)
        and rules.starts_as(now, piece.definition)
        and changes_only_options(now, name, piece, usage)
    } else {
      now == if may_replace(name, piece, wanted, usage, move) { wanted } else { piece.definition }
    }
  }
}

// It also keeps those that records have chosen.
spec fn changes_only_options(now: Definition, name: Name, piece: Piece, usage: Usage) -> Bool {
  now == piece.definition
    or (piece.definition is :pick_list(_)
      and now is :pick_list(_)
      and not usage.would_lose_option(name, piece.definition, now))
}

spec fn is_merged(name: Name, piece: Piece, wanted: Definition, usage: Usage, move: Move) -> Bool {
  should_merge(name, piece, wanted, move) and merging.fits(name, piece, wanted, usage)
}

spec fn is_extended(piece: Piece, wanted: Definition, move: Move) -> Bool {
  should_extend(piece, wanted, move) and extending.fits(piece.definition, wanted)
}

spec fn gets_base(name: Name, piece: Piece, wanted: Definition, usage: Usage, move: Move) -> Bool {
  is_merged(name, piece, wanted, usage, move)
    or may_replace(name, piece, wanted, usage, move)
    or (move.action is :upgrade and piece.definition == wanted)
}

spec fn next_base(name: Name, piece: Piece, usage: Usage, move: Move) -> Definition? {
  opaque
  wanted = move.release.get(name) else return piece.base?.value
  if gets_base(name, piece, wanted, usage, move) { wanted } else { piece.base?.value }
}

// A new base settles the added options. Otherwise only the moving add-on's needs change.
spec fn has_right_needs(
  needs: Needs,
  now: Definition,
  name: Name,
  piece: Piece,
  usage: Usage,
  move: Move,
) -> Bool {
  opaque
  keeps_others = every other: AddOnName {
    other == move.add_on or needs.get(other) == piece.added.needs.get(other)
  }

  wanted = move.release.get(name) else return keeps_others and not needs.has(move.add_on)
  if gets_base(name, piece, wanted, usage, move) { return needs.is_empty() }
  keeps_others
    and if rules.has_valid_needs(piece) {
      every option: Choice {
        rules.needs_option(needs, move.add_on, option)
          == added_options.is_needed(option, move.add_on, piece, wanted, now)
      }
    }
}

// Short of a new base, an option is only settled as the last add-on that needs it leaves it behind.
spec fn has_right_settled(next: Piece, name: Name, piece: Piece, usage: Usage, move: Move) -> Bool {
  (move.release.get(name) is some(wanted) and gets_base(name, piece, wanted, usage, move))
    or every option: Choice {
      next.added.settled.has(option)
        == (piece.added.settled.has(option)
          or (not move.release.has(name)
            and options_of(next.definition).has(option)
            and added_options.is_only_for(move.add_on, option, piece)))
    }
}

spec fn has_right_memory(next: Piece, name: Name, piece: Piece, usage: Usage, move: Move) -> Bool {
  has_right_settled(next, name, piece, usage, move)
    and if rules.has_valid_needs(piece) {
      rules.list_remembers_added(
        piece,
        next,
        is_joining: not piece.shipped.has(move.add_on) and not move.merge.has(name),
      )
    }
}

// ## Terms

spec fn has_clash(pieces: Pieces, release: Manifest) -> Bool {
  any name, wanted in release {
    pieces.get(name) is some(piece) and not piece.definition.has_shape_of(wanted)
  }
}

spec fn counts_all_at_stake(counted: Set<Name>, before: Pieces, move: Move) -> Bool {
  (every name, _ in move.confirmed { counted.has(name) }) and every name, piece in before {
    if is_at_stake(name, piece, move) { counted.has(name) }
  }
}

spec fn is_used_outside(pieces: Pieces, left_out: Set<Name>, name: Name) -> Bool {
  any user, piece in pieces { not left_out.has(user) and refers_to(piece.definition, name) }
}

spec fn is_only_from(piece: Piece, add_on: AddOnName) -> Bool {
  not piece.is_customers
    and piece.shipped.has(add_on)
    and every other, _ in piece.shipped { other == add_on }
}

spec fn has_other_owner(piece: Piece, add_on: AddOnName) -> Bool {
  piece.is_customers or any other, _ in piece.shipped { other != add_on }
}

spec fn has_same_other_owners(a: Piece, b: Piece, add_on: AddOnName) -> Bool {
  a.is_customers == b.is_customers and every other: AddOnName {
    other == add_on or a.shipped.get(other) == b.shipped.get(other)
  }
}

// The pieces that nobody else owns hold no data, and nobody else's pieces use them.
spec fn can_leave_cleanly(pieces: Pieces, usage: Usage, add_on: AddOnName) -> Bool {
  every name, piece in pieces {
    has_other_owner(piece, add_on)
      or (usage.values_in(name) == 0 and every _, user in pieces {
        not (has_other_owner(user, add_on) and refers_to(user.definition, name))
      })
  }
}
