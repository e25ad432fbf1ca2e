// Lends a shared pick list the options that an installation needs, and takes them back at its
// removal.
import ./configuration { Piece, Usage }
import ./definitions {
  AddOnName, Choice, Choices, Definition, Name, PickList, label_of, options_of,
}
import ./rules

part extending_rules

pub fn lacks_options(current: Definition, release: Definition) -> Bool {
  claim result == is_lacking(current, release)

  current is :pick_list(list)
    and release is :pick_list(theirs)
    and list.options != theirs.options
    and theirs.options.any(option => not list.options.has(option))
}

// Returns none if the result would have too many options.
pub fn extend(current: Definition, release: Definition) -> Definition? {
  claim if is_lacking(current, release) {
    match result {
      none => not fits(current, release)
      some(now) => fits(current, release)
        and is_extension(now, current, release)
        and offers_all_of(now, release)
        and rules.starts_as(now, current)
    }
  }

  (:pick_list(list), :pick_list(theirs)) = (current, release) else return current
  missing = theirs.options.filter(option => not list.options.has(option))
  :pick_list(PickList { ..list, options: try Choices.of(list.options + missing) })
}

// The added options that an add-on needs once it ships `release`, and the list has become `now`.
// It still needs any that it did before, so that its removal takes those back too.
pub fn needed_by(
  add_on: AddOnName,
  piece: Piece,
  release: Definition,
  now: Definition,
) -> List<Choice> {
  claim if rules.accounts_for_added(piece.definition, piece.shipped, piece.added_for)
      and (now == piece.definition or rules.starts_as(now, piece.definition)) {
    (every option: Choice {
      result.has(option) == is_needed(option, add_on, piece, release, now)
    })
      and every option in result {
        now is :pick_list(list) and list.options.has(option) and option != list.options[0]
      }
  }

  if piece.added_for.is_empty() and now == piece.definition { return [] }
  (:pick_list(was), :pick_list(list)) = (piece.definition, now) else return []
  others = added_for_others(piece, add_on)
  list.options.filter(option => {
    (piece.added_for.get(add_on) is some(added) and added.has(option))
      or (release is :pick_list(theirs)
        and theirs.options.has(option)
        and (others.has(option) or not was.options.has(option)))
  })
}

// Takes off the options that were added for this add-on alone, unless a record has chosen them.
pub fn retract(name: Name, piece: Piece, add_on: AddOnName, usage: Usage) -> Definition {
  claim is_retraction(result, name, piece, add_on, usage)
  claim piece.definition.has_shape_of(result)
    and not usage.would_lose_option(name, piece.definition, result)

  // What other add-ons need is still there, and the same option is first.
  claim if rules.accounts_for_added(piece.definition, piece.shipped, piece.added_for) {
    every other, added in piece.added_for {
      other == add_on or every option in added.value {
        result is :pick_list(list) and list.options.has(option) and option != list.options[0]
      }
    }
  }

  :pick_list(list) = piece.definition else return piece.definition
  added = piece.added_for.get(add_on) else return piece.definition
  needed = added_for_others(piece, add_on)
  options = list.options.filter(option => {
    not added.has(option) or needed.has(option) or usage.chosen.has((name, option))
  })

  // So the panic below needs a tenant that was damaged by hand.
  prove if rules.accounts_for_added(piece.definition, piece.shipped, piece.added_for) {
    options.has(list.options[0]) and Choices.of(options) is not none
  }

  :pick_list(PickList {
    ..list,
    options: Choices.of(options) else panic("a list had an option before any was added"),
  })
}

// Every option that came from an installation, whether or not it's settled.
pub fn all_added(piece: Piece) -> Set<Choice> {
  claim every option: Choice { result.has(option) == rules.was_added(piece, option) }
  claim if rules.accounts_for_added(piece.definition, piece.shipped, piece.added_for)
      and piece.shipped.is_empty() {
    identical(result, piece.settled)
  }

  var options = copy piece.settled
  for _, added in piece.added_for { options.extend(added.value) }

  options
}

// The settled options, once the add-on no longer ships the list, which has become `now`.
pub fn settled_without(piece: Piece, add_on: AddOnName, now: Definition) -> Set<Choice> {
  claim every option: Choice {
    result.has(option)
      == (piece.settled.has(option)
        or (options_of(now).has(option) and is_only_for(add_on, option, piece)))
  }

  :pick_list(list) = now else return piece.settled
  added = piece.added_for.get(add_on) else return piece.settled
  needed = added_for_others(piece, add_on)
  piece.settled.union(
    Set.of(added.filter(option => not needed.has(option) and list.options.has(option)))
  )
}

// The settled options, once the list has become `now` and has been given this base. What the
// customer took off is forgotten, unless that's the base that it had already.
pub fn settled_on(base: Definition, piece: Piece, now: Definition) -> Set<Choice> {
  (:pick_list(was), :pick_list(list)) = (piece.definition, now) else return piece.settled
  is_same_base = piece.base?.value == base
  all_added(piece).filter(option => {
    list.options.has(option) or (is_same_base and not was.options.has(option))
  })
}

fn added_for_others(piece: Piece, add_on: AddOnName) -> Set<Choice> {
  claim every option: Choice {
    result.has(option)
      == any other, added in piece.added_for { other != add_on and added.has(option) }
  }

  var options = Set<Choice>()
  for other, added in piece.added_for {
    if other != add_on { options.extend(added.value) }
  }

  options
}
