// Adds the options that an installation needs to a shared pick list, and takes them back at its
// removal. added_options.stet remembers which those are.
import ./added_options
import ./configuration { Piece, Usage }
import ./definitions {
  AddOnName, Choice, Choices, Definition, Name, PickList, label_of, options_of,
}
import ./rules

part extending_rules

pub fn lacks_options(current: Definition, release: Definition) -> Bool {
  claim result == is_lacking(current, release)

  current is :pick_list(list)
    and release is :pick_list(theirs)
    and list.options != theirs.options
    and theirs.options.any(option => not list.options.has(option))
}

// Returns none if the result would have too many options.
pub fn extend(current: Definition, release: Definition) -> Definition? {
  claim if is_lacking(current, release) {
    match result {
      none => not fits(current, release)
      some(now) => fits(current, release)
        and is_extension(now, current, release)
        and offers_all_of(now, release)
        and rules.starts_as(now, current)
    }
  }

  (:pick_list(list), :pick_list(theirs)) = (current, release) else return current
  missing = theirs.options.filter(option => not list.options.has(option))
  :pick_list(PickList { ..list, options: try Choices.of(list.options + missing) })
}

// Takes off the options that were added for this add-on alone, unless a record has chosen them.
pub fn retract(name: Name, piece: Piece, add_on: AddOnName, usage: Usage) -> Definition {
  claim is_retraction(result, name, piece, add_on, usage)
  claim piece.definition.has_shape_of(result)
    and not usage.would_lose_option(name, piece.definition, result)

  // What other add-ons need is still there, and the same option is first.
  claim if rules.has_valid_needs(piece) {
    every other, added in piece.added.needs {
      other == add_on or every option in added.value {
        result is :pick_list(list) and list.options.has(option) and option != list.options[0]
      }
    }
  }

  :pick_list(list) = piece.definition else return piece.definition
  unneeded = added_options.needed_only_by(add_on, piece)
  if unneeded.is_empty() { return piece.definition }
  options =
    list.options.filter(option => not unneeded.has(option) or usage.chosen.has((name, option)))

  // So the panic below needs a tenant that was damaged by hand.
  prove if rules.has_valid_needs(piece) {
    options.has(list.options[0]) and Choices.of(options) is not none
  }

  :pick_list(PickList {
    ..list,
    options: Choices.of(options) else panic("a list had an option before any was added"),
  })
}
