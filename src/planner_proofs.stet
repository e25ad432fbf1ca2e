// Steps toward the claims of `apply`. They promise nothing of their own.
part of planner

// What `apply` needs to know of a piece's new definition.
spec fn is_harmless(now: Definition, name: Name, piece: Piece, usage: Usage, move: Move) -> Bool {
  now == piece.definition
    or (piece.definition.has_shape_of(now)
      and not usage.would_lose_option(name, piece.definition, now)
      and (now is not :pick_list(_) or is_at_stake(name, piece, move))
      and if piece.is_customers {
        move.merge.has(name) and rules.keeps_changes(piece, now)
      } else {
        piece.shipped.has(move.add_on) or rules.starts_as(now, piece.definition)
      }
      and match move.release.get(name) {
        none => now is :pick_list(_)
          and move.action is :remove
          and extending.is_retraction(now, name, piece, move.add_on, usage)
        some(wanted) => (move.action is :install and rules.starts_as(now, piece.definition))
          or ((piece.is_customers or now == wanted) and every other, theirs in piece.shipped {
            other == move.add_on or theirs.value == wanted
          })
      })
}

proof fn update_is_harmless(now: Definition, name: Name, piece: Piece, usage: Usage, move: Move) {
  require has_right_definition(now, name, piece, usage, move)
  require if move.release.get(name) is some(wanted) { piece.definition.has_shape_of(wanted) }
  claim is_harmless(now, name, piece, usage, move)
  claim if move.release.get(name) is some(wanted) and is_only_from(piece, move.add_on) {
    now == wanted or usage.would_lose_option(name, piece.definition, wanted)
  }

  claim every used: Name {
    if refers_to(now, used) {
      refers_to(piece.definition, used)
        or (move.release.get(name) is some(wanted) and refers_to(wanted, used))
    }
  }
}
