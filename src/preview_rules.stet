// What a preview has to say, written from README.md, and the proof that it's true of the move.
part of preview

spec fn is_involved(name: Name, before: Pieces, move: Move) -> Bool {
  move.release.has(name) or rules.ships(before, move.add_on, name)
}

spec fn is_shared(piece: Piece, add_on: AddOnName) -> Bool {
  any other, _ in piece.shipped { other != add_on }
}

spec fn lists_users(users: Users, pieces: Pieces) -> Bool {
  (every _, found in users { not found.is_empty() }) and every name: Name {
    users.has(name) == any _, user in pieces { refers_to(user.definition, name) }
  }
}

spec fn describes(step: Step, before: Pieces, after: Pieces, usage: Usage, move: Move) -> Bool {
  if step.is_conflict != conflicts(step.piece, before, after, usage, move) { return false }

  if before.get(step.piece) is some(was)
      and move.release.get(step.piece) is some(wanted)
      and is_to_merge(step.piece, was, wanted, move) {
    return explains_merge(step, was, wanted, after, usage, move.add_on)
  }

  if before.get(step.piece) is some(was)
      and move.release.get(step.piece) is some(wanted)
      and is_to_extend(was, wanted, move) {
    return has_right_action(step, was, after, move.add_on)
      and explains_extension(step, was, wanted, after)
  }

  (step.merged is none or not move.release.has(step.piece))
    and not step.reasons.has(:both_changed)
    and not step.reasons.has(:does_not_fit)
    and match before.get(step.piece) {
      none => step.action is :create
        and step.reasons.is_empty()
        and step.proposed == move.release.get(step.piece)
        and step.current is none
        and step.values is none
      some(was) => has_right_action(step, was, after, move.add_on)
        and match move.release.get(step.piece) {
          some(wanted) => explains_shipped(step, was, wanted, usage, move.add_on)
          none => explains_dropped(step, was, after, usage, move)
        }
    }
}

spec fn is_to_merge(name: Name, was: Piece, wanted: Definition, move: Move) -> Bool {
  move.merge.has(name)
    and was.is_customers
    and was.definition != wanted
    and every other, theirs in was.shipped { other == move.add_on or theirs.value == wanted }
}

spec fn has_base(pieces: Pieces, name: Name, base: Definition) -> Bool {
  pieces.get(name) is some(piece) and piece.base?.value == base
}

// `merges_whatever_fits` says that the piece has the new base just if the merge fits.
spec fn explains_merge(
  step: Step,
  was: Piece,
  wanted: Definition,
  after: Pieces,
  usage: Usage,
  add_on: AddOnName,
) -> Bool {
  opaque
  step.current == was.definition
    and step.proposed == wanted
    and step.values is none
    and step.is_conflict != step.reasons.is_empty()
    and if has_base(after, step.piece, wanted) {
      step.action is :merge
        and step.merged == after.get(step.piece)?.definition
        and match (
          merging.have_both_changed(was, wanted),
          merging.spares_a_choice(step.piece, was, wanted, usage),
        ) {
          (true, true) => step.reasons is [:both_changed, :holds_data]
          (true, false) => step.reasons is [:both_changed]
          (false, true) => step.reasons is [:holds_data]
          (false, false) => step.reasons.is_empty()
        }
    } else {
      has_right_action(step, was, after, add_on)
        and step.merged is none
        and step.reasons is [:does_not_fit]
    }
}

spec fn is_to_extend(was: Piece, wanted: Definition, move: Move) -> Bool {
  move.action is :install
    and not was.shipped.has(move.add_on)
    and not was.is_customers
    and extending.is_lacking(was.definition, wanted)
}

spec fn explains_extension(step: Step, was: Piece, wanted: Definition, after: Pieces) -> Bool {
  step.current == was.definition
    and step.proposed == wanted
    and step.values is none
    and if step.action is :extend {
      step.merged == after.get(step.piece)?.definition and step.reasons.is_empty()
    } else {
      step.merged is none and step.reasons is [:does_not_fit]
    }
}

spec fn has_right_action(step: Step, was: Piece, after: Pieces, add_on: AddOnName) -> Bool {
  now = after.get(step.piece) else return step.action is :delete
  is_same = now.definition == was.definition
  match step.action {
    :create | :merge | :delete => false
    :replace => not is_same and was.shipped.has(add_on) and now.shipped.has(add_on)
    :extend => not is_same and not was.shipped.has(add_on) and now.shipped.has(add_on)
    :retract => not is_same and not now.shipped.has(add_on)
    :leave_shared => is_same and is_shared(now, add_on)
    :keep => is_same and not now.shipped.is_empty() and not is_shared(now, add_on)
    :hand_over => is_same and now.shipped.is_empty()
  }
}

// A piece is handed over, or its merge has a reason, or the publisher has a new definition for it
// that isn't applied at all.
spec fn conflicts(name: Name, before: Pieces, after: Pieces, usage: Usage, move: Move) -> Bool {
  before.get(name) is some(was) and match move.release.get(name) {
    none => after.get(name) is some(now) and now.shipped.is_empty()
    some(wanted) => if is_to_merge(name, was, wanted, move) {
      not has_base(after, name, wanted)
        or merging.have_both_changed(was, wanted)
        or merging.spares_a_choice(name, was, wanted, usage)
    } else {
      after.get(name) is some(now)
        and now.definition != wanted
        and now.definition == was.definition
        and if was.shipped.get(move.add_on) is some(last) { last.value != wanted }
    }
  }
}

spec fn explains_shipped(
  step: Step,
  was: Piece,
  wanted: Definition,
  usage: Usage,
  add_on: AddOnName,
) -> Bool {
  if was.definition == wanted {
    return step.reasons.is_empty()
      and step.current is none
      and step.proposed is none
      and step.values is none
  }

  is_disputed = any other, theirs in was.shipped {
    other != add_on and (theirs.value != wanted or not was.shipped.has(add_on))
  }

  loses_choice = was.definition is :pick_list(now)
    and wanted is :pick_list(next)
    and any option in now.options {
      usage.chosen.has((step.piece, option)) and not next.options.has(option)
    }

  step.current == was.definition
    and step.proposed == wanted
    and step.values is none
    and step.reasons.has(:owned_by_customer) == was.is_customers
    and step.reasons.has(:shared) == is_disputed
    and step.reasons.has(:holds_data) == loses_choice
    and not step.reasons.has(:in_use)
}

spec fn explains_dropped(step: Step, was: Piece, after: Pieces, usage: Usage, move: Move) -> Bool {
  held = usage.values.get(step.piece) else 0
  shows_options = if step.action is :retract {
    step.current == was.definition and step.merged == after.get(step.piece)?.definition
  } else {
    step.current is none and step.merged is none
  }

  shows_options
    and step.proposed is none
    and (if was.definition is :field(_) { step.values == held } else { step.values is none })
    and step.reasons.has(:owned_by_customer) == was.is_customers
    and step.reasons.has(:shared) == is_shared(was, move.add_on)
    and step.reasons.has(:holds_data) == (held > 0 and move.confirmed.get(step.piece) != held)
    and step.reasons.has(:in_use) == any _, user in after { refers_to(user.definition, step.piece) }
}

// Nothing happens that a preview didn't show.
pub proof fn shows_every_change(before: Pieces, usage: Usage, move: Move, name: Name) {
  require rules.is_whole(before)

  claim if planner.apply(before, usage, move) returns after
      and steps(before, after, usage, move) returns shown {
    after.get(name) == before.get(name) or any step in shown { step.piece == name }
  }

  if planner.apply(before, usage, move) returns after and not is_involved(name, before, move) {
    prove if before.get(name) is some(was) {
      was.is_customers
        or (was.shipped.has(was.shipped.entry_list()[0].key) and is_shared(was, move.add_on))
    }

    if before.get(name) is some(was) and after.get(name) is some(now) {
      prove every add_on: AddOnName { now.shipped.get(add_on) == was.shipped.get(add_on) }

      // It isn't handed over, since whichever add-on shipped it still does.
      prove was.is_customers or now.shipped.has(was.shipped.entry_list()[0].key)
      prove now.definition == was.definition and now.is_customers == was.is_customers
      prove every add_on, theirs in was.shipped {
        now.shipped.has(add_on) and now.shipped[add_on] == theirs
      }

      prove not was.added.needs.has(move.add_on)
      prove every add_on: AddOnName { now.added.needs.get(add_on) == was.added.needs.get(add_on) }
      prove every add_on, added in was.added.needs {
        now.added.needs.has(add_on) and now.added.needs[add_on] == added
      }

      prove every add_on, added in now.added.needs {
        was.added.needs.has(add_on) and was.added.needs[add_on] == added
      }

      prove now.added.needs == was.added.needs
      prove was.shipped.is_empty() or now.shipped.has(was.shipped.entry_list()[0].key)
      prove now.base == was.base
      prove every option: Choice {
        now.added.settled.has(option) == was.added.settled.has(option)
      }

      prove now.added.settled == was.added.settled
      prove now == was
    }
  }
}

// A piece ends up as the release has it, or gone if the release drops it, unless its step gives a
// reason. One whose step gives a reason keeps its definition. The exceptions are the steps that
// merge, extend or retract, whose piece ends up as they show, and as README.md says.
pub proof fn spares_just_for_reasons(before: Pieces, usage: Usage, move: Move, step: Step) {
  require rules.is_whole(before)

  claim if planner.apply(before, usage, move) returns after
      and steps(before, after, usage, move).has(step) {
    if step.action is :merge {
      before.get(step.piece) is some(was)
        and move.release.get(step.piece) is some(wanted)
        and after.get(step.piece) is some(now)
        and step.merged == now.definition
        and merging.is_merge(now.definition, step.piece, was, wanted, usage)
    } else if step.action is :extend {
      before.get(step.piece) is some(was)
        and move.release.get(step.piece) is some(wanted)
        and after.get(step.piece) is some(now)
        and step.merged == now.definition
        and extending.is_extension(now.definition, was.definition, wanted)
        and extending.offers_all_of(now.definition, wanted)
    } else if step.action is :retract {
      before.get(step.piece) is some(was)
        and after.get(step.piece) is some(now)
        and step.merged == now.definition
        and extending.is_retraction(now.definition, step.piece, was, move.add_on, usage)
    } else if step.reasons.is_empty() {
      after.get(step.piece)?.definition == move.release.get(step.piece)
    } else {
      after.get(step.piece) is some(now) and before.get(step.piece)?.definition == now.definition
    }
  }

  if planner.apply(before, usage, move) returns after
      and steps(before, after, usage, move).has(step) {
    merges_whatever_fits(before, usage, move, step)
    prove is_involved(step.piece, before, move)
    prove describes(step, before, after, usage, move)

    // The steps that name a first item give the prover an example of what a list or a Map holds.
    prove step.reasons.is_empty() or step.reasons.has(step.reasons[0])
    if before.get(step.piece) is some(was) {
      if move.release.get(step.piece) is some(wanted)
          and is_to_merge(step.piece, was, wanted, move) {
        prove planner.should_merge(step.piece, was, wanted, move)
        prove explains_merge(step, was, wanted, after, usage, move.add_on)
      } else if move.release.get(step.piece) is some(wanted) and is_to_extend(was, wanted, move) {
        prove planner.should_extend(was, wanted, move)
        prove explains_extension(step, was, wanted, after)
        prove after.get(step.piece) is some(now)
          and planner.has_right_definition(now.definition, step.piece, was, usage, move)
      } else if move.release.get(step.piece) is some(wanted) {
        prove not planner.should_extend(was, wanted, move)
        prove not planner.should_merge(step.piece, was, wanted, move)
        prove explains_shipped(step, was, wanted, usage, move.add_on)
        prove was.is_customers or was.shipped.has(was.shipped.entry_list()[0].key)
        prove after.has(step.piece)
        prove planner.has_right_definition(
          after[step.piece].definition,
          step.piece,
          was,
          usage,
          move,
        )
        if was.definition != wanted {
          prove was.is_customers
            or step.reasons.has(:shared) == planner.is_held_by_sharing(was, move.add_on, wanted)
        }
      }
    }
  }
}

// A piece is merged just when README.md says, and otherwise the plan says that it doesn't fit.
pub proof fn merges_whatever_fits(before: Pieces, usage: Usage, move: Move, step: Step) {
  claim if planner.apply(before, usage, move) returns after
      and steps(before, after, usage, move).has(step) {
    if before.get(step.piece) is some(was)
        and move.release.get(step.piece) is some(wanted)
        and is_to_merge(step.piece, was, wanted, move) {
      if merging.fits(step.piece, was, wanted, usage) {
        step.action is :merge and has_base(after, step.piece, wanted)
      } else {
        step.action is not :merge and step.reasons is [:does_not_fit] and step.is_conflict
      }
    } else {
      step.action is not :merge
    }
  }

  if planner.apply(before, usage, move) returns after
      and steps(before, after, usage, move).has(step) {
    if before.get(step.piece) is some(was)
        and move.release.get(step.piece) is some(wanted)
        and is_to_merge(step.piece, was, wanted, move) {
      prove planner.should_merge(step.piece, was, wanted, move)
      if was.base?.value == wanted { merging.own_base_fits(step.piece, was, wanted, usage) }
      prove after.has(step.piece) and after[step.piece].shipped.has(move.add_on)
      prove has_base(after, step.piece, wanted) == merging.fits(step.piece, was, wanted, usage)
    }
  }
}

// A list is extended just when README.md says, and otherwise the plan says that it doesn't fit.
pub proof fn extends_whatever_fits(before: Pieces, usage: Usage, move: Move, step: Step) {
  require rules.is_whole(before)

  claim if planner.apply(before, usage, move) returns after
      and steps(before, after, usage, move).has(step) {
    if before.get(step.piece) is some(was)
        and move.release.get(step.piece) is some(wanted)
        and is_to_extend(was, wanted, move) {
      if extending.fits(was.definition, wanted) {
        step.action is :extend and step.reasons.is_empty() and not step.is_conflict
      } else {
        step.action is :leave_shared and step.reasons is [:does_not_fit] and step.is_conflict
      }
    } else {
      step.action is not :extend
    }
  }

  if planner.apply(before, usage, move) returns after
      and steps(before, after, usage, move).has(step) {
    prove describes(step, before, after, usage, move)
    if before.get(step.piece) is some(was) and after.get(step.piece) is some(now) {
      prove planner.has_right_definition(now.definition, step.piece, was, usage, move)
      if move.release.get(step.piece) is some(wanted) and is_to_extend(was, wanted, move) {
        prove was.shipped.has(was.shipped.entry_list()[0].key) and is_shared(now, move.add_on)
      } else if move.release.get(step.piece) is some(wanted)
          and not is_to_merge(step.piece, was, wanted, move) {
        prove not planner.should_merge(step.piece, was, wanted, move)
        prove not planner.should_extend(was, wanted, move)
        prove was.shipped.has(move.add_on) or now.definition == was.definition
      } else if move.release.get(step.piece) is some(wanted) {
        prove explains_merge(step, was, wanted, after, usage, move.add_on)
        merges_whatever_fits(before, usage, move, step)
        prove step.action is :merge or now.definition == was.definition
      }
    }
  }
}

// Whatever a step says about data comes from a piece that was counted.
pub proof fn counts_what_it_shows(before: Pieces, after: Pieces, usage: Usage, move: Move) {
  claim if steps(before, after, usage, move) returns shown {
    every step in shown {
      if not move.release.has(step.piece) or step.current is some(:pick_list(_)) {
        planner.names_at_stake(before, move).has(step.piece)
      }
    }
  }
}
