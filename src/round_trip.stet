// The proofs that removing an add-on undoes installing it, and that merging again changes nothing.
part of planner

// This is about any tenant that doesn't have the add-on, since every save leaves a tenant whole.
// `later` is the usage at the removal, by when nothing has been entered in the new fields.
pub proof fn removal_undoes_installation(
  before: Pieces,
  usage: Usage,
  later: Usage,
  install: Move,
  removal: Move,
) {
  require removal.add_on == install.add_on and removal.release.is_empty()
  require not install.is_upgrade and install.merge.is_empty()
  require rules.is_whole(before)
  require every _, piece in before { not piece.shipped.has(install.add_on) }
  require every name, _ in later.values { before.has(name) }

  claim if apply(before, usage, install) returns installed {
    if apply(installed, later, removal) returns removed { removed == before }
  }

  // A piece that isn't the customer's is shipped by some add-on, which can't be this one.
  prove every _, piece in before {
    piece.is_customers or piece.shipped.has(piece.shipped.entry_list()[0].key)
  }

  prove every _, piece in before { has_other_owner(piece, install.add_on) }

  if apply(before, usage, install) returns installed {
    prove can_leave_cleanly(installed, later, install.add_on)
    if apply(installed, later, removal) returns removed {
      prove every name, _ in removed { before.has(name) }
      prove every name, piece in before {
        removed.get(name) is some(kept)
          and kept.definition == piece.definition
          and has_same_other_owners(kept, piece, install.add_on)
          and not kept.shipped.has(install.add_on)
      }

      prove every name, piece in before { removed[name].shipped == piece.shipped }
      prove every name, piece in before { removed[name] == piece }
    }
  }
}

// `later` is the usage at the second upgrade, which may be anything.
pub proof fn merging_again_changes_nothing(
  before: Pieces,
  usage: Usage,
  later: Usage,
  move: Move,
  name: Name,
) {
  require before.has(name) and move.release.has(name)
  require is_merged(name, before[name], move.release[name], usage, move)

  claim if apply(before, usage, move) returns once and apply(once, later, move) returns twice {
    once.get(name) is some(first)
      and twice.get(name) is some(second)
      and second.definition == first.definition
      and second.base == first.base
      and second.is_customers
  }
}

spec fn has_other_owner(piece: Piece, add_on: AddOnName) -> Bool {
  piece.is_customers or any other, _ in piece.shipped { other != add_on }
}

spec fn has_same_other_owners(a: Piece, b: Piece, add_on: AddOnName) -> Bool {
  a.is_customers == b.is_customers and every other: AddOnName {
    other == add_on or a.shipped.get(other) == b.shipped.get(other)
  }
}

// The pieces that nobody else owns hold no data, and nobody else's pieces use them.
spec fn can_leave_cleanly(pieces: Pieces, usage: Usage, add_on: AddOnName) -> Bool {
  every name, piece in pieces {
    has_other_owner(piece, add_on)
      or (usage.values_in(name) == 0 and every _, user in pieces {
        not (has_other_owner(user, add_on) and refers_to(user.definition, name))
      })
  }
}
