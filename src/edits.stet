// Decides what an administrator's own edit of one piece does to a tenant's pieces.
import error
import ./added_options
import ./configuration { Piece, Pieces, Usage }
import ./definitions { Definition, Name, refers_to }
import ./refusals
import ./rules

fn fits(definition: Definition, pieces: Pieces) -> Bool {
  claim if result {
    every name: Name {
      if refers_to(definition, name) { pieces.has(name) }
    }
  }

  definition.fits_among(used => pieces.get(used)?.definition)
}

// Builds a piece, or changes one.
pub fn put(before: Pieces, usage: Usage, name: Name, definition: Definition) -> Pieces {
  claim succeeds
    == (fits(definition, before)
      and if before.get(name) is some(piece) {
        piece.definition.has_shape_of(definition)
          and not usage.would_lose_option(name, piece.definition, definition)
      })

  // Changing an add-on's piece makes it the customer's. Saving it as it is doesn't.
  claim if succeeds {
    result.get(name) is some(saved) and saved.definition == definition and match before.get(name) {
      none => saved.is_customers and saved.shipped.is_empty() and saved.base is none
      some(piece) => saved.is_customers == (piece.is_customers or piece.definition != definition)
        and identical(saved.shipped, piece.shipped)
        and saved.base == piece.base
    }
  }

  claim if succeeds {
    rules.leaves_the_rest(before, result, name) and rules.edit_remembers_added(before, result)
  }

  if not fits(definition, before) { fail refusals.broken_references([name]) }

  var after = copy before
  if edit after.get(name) is some(piece) {
    if not piece.definition.has_shape_of(definition) { fail refusals.shapes_differ([name]) }
    if usage.would_lose_option(name, piece.definition, definition) {
      fail refusals.conflict([name], "holds_data", "a record has chosen an option that this drops")
    }

    if piece.definition != definition {
      piece.is_customers = true
      piece.added = added_options.after_edit(piece)
    }

    piece.definition = definition
  } else {
    after[name] = Piece { definition, is_customers: true, shipped: Map() }
  }

  after
}

// Adopts a piece, or gives it back. That doesn't change its definition, but the next upgrade may.
pub fn set_owner(before: Pieces, name: Name, is_customers: Bool) -> Pieces {
  claim succeeds
    == (before.get(name) is some(piece) and (is_customers or not piece.shipped.is_empty()))
  claim if succeeds {
    identical(result.get(name), some(Piece { ..before[name], is_customers }))
      and rules.leaves_the_rest(before, result, name)
  }

  var after = copy before
  edit piece = after.get(name) else fail error.not_found()
  if not is_customers and piece.shipped.is_empty() {
    fail refusals.conflict([name], "not_shipped", "no installed add-on ships this piece")
  }

  piece.is_customers = is_customers
  after
}

// `confirmed` is how many values the administrator agrees to lose with it.
pub fn delete(before: Pieces, usage: Usage, name: Name, confirmed: Int) -> Pieces {
  claim succeeds
    == (before.get(name) is some(piece)
      and piece.shipped.is_empty()
      and usage.values_in(name) == confirmed
      and every _, user in before { not refers_to(user.definition, name) })
  claim if succeeds {
    not result.has(name) and rules.leaves_the_rest(before, result, name)
  }

  piece = before.get(name) else fail error.not_found()
  if not piece.shipped.is_empty() {
    fail refusals.conflict([name], "shipped", "an installed add-on ships this piece")
  }

  users = before.keys().filter(user => before[user].definition.used_names().has(name))
  if not users.is_empty() {
    fail refusals.conflict(users, "in_use", "these pieces use it")
  }

  held = usage.values_in(name)
  if held != confirmed {
    fail refusals.conflict([name], "holds_data", "to delete it, confirm with delete_values={held}")
  }

  before.filter((other, _) => other != name)
}
