// The proofs that removing an add-on undoes installing it, and that merging again changes nothing.
part of planner

// This is about any tenant that doesn't have the add-on, since every save leaves a tenant whole.
// `later` is the usage at the removal, by when nothing has been entered in the new fields, and no
// record has chosen an option that a list didn't have before.
pub proof fn removal_undoes_installation(
  before: Pieces,
  usage: Usage,
  later: Usage,
  install: Move,
  removal: Move,
) {
  require install.action is :install and removal.action is :remove
  require removal.add_on == install.add_on
  require rules.is_whole(before)
  require every _, piece in before { not piece.shipped.has(install.add_on) }
  require every name, _ in later.values { before.has(name) }
  require every name, piece in before {
    every option: Choice {
      if later.chosen.has((name, option)) { options_of(piece.definition).has(option) }
    }
  }

  claim if apply(before, usage, install) returns installed {
    if apply(installed, later, removal) returns removed { removed == before }
  }

  // A piece that isn't the customer's is shipped by some add-on, which can't be this one.
  prove every _, piece in before {
    piece.is_customers or piece.shipped.has(piece.shipped.entry_list()[0].key)
  }

  prove every _, piece in before { has_other_owner(piece, install.add_on) }

  if apply(before, usage, install) returns installed {
    prove every name, piece in installed {
      has_other_owner(piece, install.add_on) == before.has(name)
    }

    prove every name, piece in before {
      every used: Name {
        if refers_to(installed[name].definition, used) { before.has(used) }
      }
    }

    prove can_leave_cleanly(installed, later, install.add_on)
    if apply(installed, later, removal) returns removed {
      prove every name, _ in removed { before.has(name) }
      prove every name, piece in before {
        installed.get(name) is some(joined)
          and is_update_of(joined, name, piece, usage, install)
          and removed.get(name) is some(left)
          and is_update_of(left, name, joined, later, removal)
      }

      prove every name, piece in before {
        removed[name].definition == piece.definition
          and removed[name].added.needs == piece.added.needs
      } by {
        leaving_undoes_joining(
          name,
          piece,
          installed[name],
          removed[name],
          usage,
          later,
          install,
          removal,
        )
      }

      prove every name, piece in before {
        removed.get(name) is some(kept)
          and kept.definition == piece.definition
          and has_same_other_owners(kept, piece, install.add_on)
          and not kept.shipped.has(install.add_on)
      }

      prove every name, piece in before { removed[name].shipped == piece.shipped }
      prove every name, piece in before { removed[name].base == piece.base } by {
        joining_and_leaving_keep_base(
          name,
          piece,
          installed[name],
          removed[name],
          usage,
          later,
          install,
          removal,
        )
      }

      prove every name, piece in before {
        piece.shipped.is_empty() == removed[name].shipped.is_empty()
      }

      prove every name, piece in before {
        piece.shipped.is_empty() or installed[name].shipped.has(piece.shipped.entry_list()[0].key)
      }

      prove every name, piece in before { removed[name].added.settled == piece.added.settled } by {
        if not piece.shipped.is_empty() {
          leaving_settles_nothing(
            name,
            piece,
            installed[name],
            removed[name],
            usage,
            later,
            install,
            removal,
          )
        }
      }

      prove every name, piece in before { removed[name] == piece }
    }
  }
}

// A piece that the tenant had gets back its definition, and the same add-ons need the same options.
proof fn leaving_undoes_joining(
  name: Name,
  piece: Piece,
  joined: Piece,
  left: Piece,
  usage: Usage,
  later: Usage,
  install: Move,
  removal: Move,
) {
  require install.action is :install and removal.action is :remove
  require removal.add_on == install.add_on
  require rules.has_valid_needs(piece)
  require has_other_owner(piece, install.add_on) and not piece.shipped.has(install.add_on)
  require every option: Choice {
    if later.chosen.has((name, option)) { options_of(piece.definition).has(option) }
  }

  require is_update_of(joined, name, piece, usage, install)
  require is_update_of(left, name, joined, later, removal)
  claim left.definition == piece.definition and left.added.needs == piece.added.needs

  prove not piece.added.needs.has(install.add_on)
  prove every other: AddOnName {
    other == install.add_on or joined.added.needs.get(other) == piece.added.needs.get(other)
  }

  prove every add_on: AddOnName {
    left.added.needs.get(add_on) == piece.added.needs.get(add_on)
  }

  if install.release.get(name) is some(wanted) and should_retract(joined, removal) {
    prove every option: Choice {
      rules.needs_option(joined.added.needs, install.add_on, option)
        == added_options.is_needed(option, install.add_on, piece, wanted, joined.definition)
    }

    prove every option in options_of(piece.definition) {
      not extending.is_taken_back(option, name, joined, install.add_on, later)
    }

    prove every other, added in joined.added.needs {
      other == install.add_on
        or (piece.added.needs.get(other) == added
          and every option in added.value { options_of(piece.definition).has(option) })
    }

    prove every option in options_of(wanted) {
      if options_of(joined.definition).has(option)
          and not options_of(piece.definition).has(option) {
        extending.is_taken_back(option, name, joined, install.add_on, later)
      }
    }

    extending.retraction_undoes_extension(
      left.definition, name, joined, install.add_on, later, piece.definition, wanted,
    )
  }
}

// Neither move gives a piece a base, and one that no add-on ships had none to lose.
proof fn joining_and_leaving_keep_base(
  name: Name,
  piece: Piece,
  joined: Piece,
  left: Piece,
  usage: Usage,
  later: Usage,
  install: Move,
  removal: Move,
) {
  require install.action is :install and removal.action is :remove
  require removal.add_on == install.add_on and not piece.shipped.has(install.add_on)
  require piece.base is none or not piece.shipped.is_empty()
  require is_kept(joined, name, piece, usage, install)
  require is_kept(left, name, joined, later, removal)
  claim left.base == piece.base

  if not piece.shipped.is_empty() {
    other = piece.shipped.entry_list()[0].key
    prove piece.shipped.has(other) and joined.shipped.has(other) and left.shipped.has(other)
  }
}

// Any option that was added for the add-on, and that the list had before, is needed by another.
proof fn leaving_settles_nothing(
  name: Name,
  piece: Piece,
  joined: Piece,
  left: Piece,
  usage: Usage,
  later: Usage,
  install: Move,
  removal: Move,
) {
  require install.action is :install and removal.action is :remove
  require removal.add_on == install.add_on
  require rules.has_valid_needs(piece)
  require not piece.shipped.has(install.add_on) and left.definition == piece.definition
  require is_update_of(joined, name, piece, usage, install)
  require has_right_settled(joined, name, piece, usage, install)
  require has_right_settled(left, name, joined, later, removal)
  claim left.added.settled == piece.added.settled

  prove not piece.added.needs.has(install.add_on)
}

// `later` is the usage at the second upgrade, which may be anything.
pub proof fn merging_again_changes_nothing(
  before: Pieces,
  usage: Usage,
  later: Usage,
  move: Move,
  name: Name,
) {
  require before.has(name) and move.release.has(name)
  require is_merged(name, before[name], move.release[name], usage, move)

  claim if apply(before, usage, move) returns once and apply(once, later, move) returns twice {
    once.get(name) is some(first)
      and twice.get(name) is some(second)
      and second.definition == first.definition
      and second.base == first.base
      and second.is_customers
  }

  if apply(before, usage, move) returns once and apply(once, later, move) returns twice {
    prove once.has(name) and once[name].is_customers and once[name].shipped.has(move.add_on)
    prove once[name].base?.value == next_base(name, before[name], usage, move)
    prove once[name].base?.value == move.release[name]
    prove twice.has(name) and twice[name].shipped.has(move.add_on)
    prove has_right_definition(twice[name].definition, name, once[name], later, move)
    prove twice[name].definition == once[name].definition
    prove twice[name].base?.value == next_base(name, once[name], later, move)
  }
}
