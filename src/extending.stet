// Lends a shared pick list the options that an installation needs, and takes them back at its
// removal.
import ./configuration { Piece, Usage }
import ./definitions { AddOnName, Choice, Choices, Definition, Name, PickList }

pub fn lacks_options(current: Definition, release: Definition) -> Bool {
  current is :pick_list(list)
    and release is :pick_list(theirs)
    and list.options != theirs.options
    and theirs.options.any(option => not list.options.has(option))
}

// Returns none if the result would have too many options.
pub fn extend(current: Definition, release: Definition) -> Definition? {
  (:pick_list(list), :pick_list(theirs)) = (current, release) else return current
  missing = theirs.options.filter(option => not list.options.has(option))
  :pick_list(PickList { ..list, options: try Choices.of(list.options + missing) })
}

// The added options that an add-on needs once it ships `release`, and the list has become `now`.
// It still needs any that it did before, so that its removal takes those back too.
pub fn needed_by(
  add_on: AddOnName,
  piece: Piece,
  release: Definition,
  now: Definition,
) -> List<Choice> {
  if piece.added_for.is_empty() and now == piece.definition { return [] }
  (:pick_list(was), :pick_list(theirs), :pick_list(list)) =
    (piece.definition, release, now) else return []
  others = added_for_others(piece, add_on)
  list.options.filter(option => {
    (piece.added_for.get(add_on) is some(added) and added.has(option))
      or (theirs.options.has(option) and (others.has(option) or not was.options.has(option)))
  })
}

// Takes off the options that were added for this add-on alone, unless a record has chosen them.
pub fn retract(name: Name, piece: Piece, add_on: AddOnName, usage: Usage) -> Definition {
  :pick_list(list) = piece.definition else return piece.definition
  added = piece.added_for.get(add_on) else return piece.definition
  needed = added_for_others(piece, add_on)
  options = list.options.filter(option => {
    not added.has(option) or needed.has(option) or usage.chosen.has((name, option))
  })

  :pick_list(PickList {
    ..list,
    options: Choices.of(options) else panic("a list had an option before any was added"),
  })
}

fn added_for_others(piece: Piece, add_on: AddOnName) -> Set<Choice> {
  var options = Set<Choice>()
  for other, added in piece.added_for {
    if other != add_on { options.extend(added.value) }
  }

  options
}
