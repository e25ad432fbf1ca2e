// Why the claims of `apply` hold. Nothing here promises any more than they do.
part of planner

// This requires what the four stages of `apply` claim.
proof fn stages_make_a_move(
  before: Pieces,
  delivered: Pieces,
  candidates: Set<Name>,
  deleted: Set<Name>,
  after: Pieces,
  usage: Usage,
  move: Move,
) {
  require not has_clash(before, move.release)
  require every name: Name {
    delivered.has(name) == (before.has(name) or move.release.has(name))
  }

  require every name, piece in before { is_delivered(delivered[name], name, piece, usage, move) }
  require every name, definition in move.release {
    before.has(name) or is_created(delivered[name], move.add_on, definition)
  }

  require every name: Name {
    candidates.has(name) == is_unwanted(name, delivered, usage, move)
  }

  require every name in deleted { candidates.has(name) }
  require every name in candidates {
    deleted.has(name) != is_used_outside(delivered, deleted, name)
  }

  require if every name in candidates { not is_used_outside(delivered, candidates, name) } {
    every name in candidates { deleted.has(name) }
  }

  require every name: Name {
    after.has(name) == (delivered.has(name) and not deleted.has(name))
  }

  require every name, piece in after { is_survivor(piece, delivered[name]) }

  claim does_no_harm(before, after, usage, move)
  claim does_the_whole_job(before, after, usage, move)
  claim may_be_saved(before, after, usage, move)
  claim is_outcome(before, after, usage, move)

  prove every name, piece in before {
    is_harmless(delivered[name].definition, name, piece, usage, move)
  } by {
    update_is_harmless(delivered[name].definition, name, piece, usage, move)
  }

  prove every name, piece in before {
    if move.release.get(name) is some(wanted) and is_only_from(piece, move.add_on) {
      delivered[name].definition == wanted
        or usage.would_lose_option(name, piece.definition, wanted)
    }
  } by {
    update_is_harmless(delivered[name].definition, name, piece, usage, move)
  }

  prove if rules.is_whole(before) and rules.ships_all_it_uses(move.release) {
    every _, piece in delivered {
      every name: Name {
        if refers_to(piece.definition, name) { delivered.has(name) }
      }
    }
  } by {
    prove every name, piece in before {
      every used: Name {
        if refers_to(delivered[name].definition, used) { delivered.has(used) }
      }
    } by {
      update_is_harmless(delivered[name].definition, name, piece, usage, move)
    }
  }

  prove rules.keeps_shipped(before, delivered, moving: move.add_on)

  spec is_clean_removal = move.release.is_empty() and can_leave_cleanly(before, usage, move.add_on)
  prove if is_clean_removal {
    every name, piece in before { candidates.has(name) != has_other_owner(piece, move.add_on) }
  }

  prove if is_clean_removal {
    every name in candidates { not is_used_outside(delivered, candidates, name) }
  }

  // Only a piece that this add-on shipped can have lost its last owner.
  prove if rules.is_whole(before) {
    every name, piece in before {
      if candidates.has(name) {
        piece.shipped.has(piece.shipped.entry_list()[0].key) and piece.shipped.has(move.add_on)
      }
    }
  }

  prove every name: Name {
    if is_used_outside(delivered, deleted, name) {
      any _, user in after { refers_to(user.definition, name) }
    }
  }

  // The claims, a part at a time.
  prove keeps_unconfirmed_data(before, after, usage, move)
  prove spares_shared_pieces(before, after, usage, move)
  prove keeps_used_pieces(before, after)
  prove keeps_shapes_and_choices(before, after, usage)
  prove delivers_release(before, after, usage, move)
  prove leaves_nothing_lingering(before, after, usage, move)
  prove rules.keeps_shipped(before, after, moving: move.add_on)
  prove rules.keeps_customers(before, after, named: move.merge)
  prove rules.only_adds_options(before, after, move.add_on, named: move.merge)
  if rules.is_whole(before) {
    prove rules.move_remembers_added(before, after, move.add_on, named: move.merge)
    prove every name, piece in before { rules.has_valid_needs(delivered[name]) }
    prove every name, kept in after { rules.has_valid_needs(kept) }
    prove if rules.ships_all_it_uses(move.release) { rules.is_whole(after) }
    prove if counts_all_at_stake(usage.counted, before, move) {
      rules.keeps_data(before, after, usage, move.confirmed)
    }
  }

  prove every name, piece in before {
    if after.get(name) is some(kept) { is_kept(kept, name, piece, usage, move) }
  }
}

// What `apply` needs to know of a piece's new definition.
spec fn is_harmless(now: Definition, name: Name, piece: Piece, usage: Usage, move: Move) -> Bool {
  now == piece.definition
    or (piece.definition.has_shape_of(now)
      and not usage.would_lose_option(name, piece.definition, now)
      and (now is not :pick_list(_) or is_at_stake(name, piece, move))
      and if piece.is_customers {
        move.merge.has(name) and rules.keeps_changes(piece, now)
      } else {
        piece.shipped.has(move.add_on) or rules.starts_as(now, piece.definition)
      }
      and match move.release.get(name) {
        none => now is :pick_list(_)
          and move.action is :remove
          and extending.is_retraction(now, name, piece, move.add_on, usage)
        some(wanted) => (move.action is :install and rules.starts_as(now, piece.definition))
          or ((piece.is_customers or now == wanted) and every other, theirs in piece.shipped {
            other == move.add_on or theirs.value == wanted
          })
      })
}

proof fn update_is_harmless(now: Definition, name: Name, piece: Piece, usage: Usage, move: Move) {
  require has_right_definition(now, name, piece, usage, move)
  require if move.release.get(name) is some(wanted) { piece.definition.has_shape_of(wanted) }
  claim is_harmless(now, name, piece, usage, move)
  claim if move.release.get(name) is some(wanted) and is_only_from(piece, move.add_on) {
    now == wanted or usage.would_lose_option(name, piece.definition, wanted)
  }

  claim every used: Name {
    if refers_to(now, used) {
      refers_to(piece.definition, used)
        or (move.release.get(name) is some(wanted) and refers_to(wanted, used))
    }
  }
}
