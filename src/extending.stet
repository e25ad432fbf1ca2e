// Lends a shared pick list the options that an installation needs, and takes them back at its
// removal.
import ./configuration { Piece, Usage }
import ./definitions { AddOnName, Choice, Choices, Definition, Name, PickList }

// Takes off the options that were added for this add-on alone, unless a record has chosen them.
pub fn retract(name: Name, piece: Piece, add_on: AddOnName, usage: Usage) -> Definition {
  :pick_list(list) = piece.definition else return piece.definition
  added = piece.added_for.get(add_on) else return piece.definition
  needed = added_for_others(piece, add_on)
  options = list.options.filter(option => {
    not added.has(option) or needed.has(option) or usage.chosen.has((name, option))
  })

  :pick_list(PickList {
    ..list,
    options: Choices.of(options) else panic("a list had an option before any was added"),
  })
}

fn added_for_others(piece: Piece, add_on: AddOnName) -> Set<Choice> {
  var options = Set<Choice>()
  for other, added in piece.added_for {
    if other != add_on { options.extend(added.value) }
  }

  options
}
