// The rules about a change to a tenant's pieces, for proofs. storage.stet requires them of every
// save, so a route that could break one isn't proved. They're written from NOTES.md, and call none
// of the code that they judge.
import ./added_options { Needs }
import ./configuration { Piece, Pieces, Usage }
import ./definitions {
  AddOnName, Choice, Definition, Manifest, Name, columns_of, label_of, options_of, refers_to,
}

// Every piece has an owner, and all that it uses, and only one that's shipped has a base or settled
// options. A new tenant has no pieces, so it starts whole.
pub spec fn is_whole(pieces: Pieces) -> Bool {
  every _, piece in pieces {
    ((piece.is_customers and piece.base is none and piece.added.settled.is_empty())
        or not piece.shipped.is_empty())
      and has_valid_needs(piece)
      and every name: Name {
        if refers_to(piece.definition, name) { pieces.has(name) }
      }
  }
}

// Only an add-on that ships the list needs an option. That option is on the list, and never first,
// so the list still has one without it.
pub spec fn has_valid_needs(piece: Piece) -> Bool {
  needs_fit(piece.added.needs, piece.definition, piece.shipped)
}

spec fn needs_fit(
  needs: Needs,
  definition: Definition,
  shipped: Map<AddOnName, Frozen<Definition>>,
) -> Bool {
  opaque
  every add_on, options in needs {
    shipped.has(add_on) and every option in options.value {
      definition is :pick_list(list) and list.options.has(option) and option != list.options[0]
    }
  }
}

pub spec fn needs_option(needs: Needs, add_on: AddOnName, option: Choice) -> Bool {
  needs.get(add_on) is some(added) and added.has(option)
}

pub spec fn was_added(piece: Piece, option: Choice) -> Bool {
  piece.added.settled.has(option) or any _, added in piece.added.needs { added.has(option) }
}

pub spec fn ships_all_it_uses(release: Manifest) -> Bool {
  every _, definition in release {
    every name: Name {
      if refers_to(definition, name) { release.has(name) }
    }
  }
}

// Rule 1. A piece is only deleted once it's been counted, and is empty or has just as many values
// as were confirmed. One that stays can still hold what it held.
pub spec fn keeps_data(
  before: Pieces,
  after: Pieces,
  usage: Usage,
  confirmed: Map<Name, Int>,
) -> Bool {
  every name, piece in before {
    match after.get(name) {
      some(kept) => holds_as_much(name, piece.definition, kept.definition, usage)
      none => usage.counted.has(name)
        and if usage.values.get(name) is some(count) and count > 0 { confirmed.get(name) == count }
    }
  }
}

spec fn holds_as_much(name: Name, was: Definition, now: Definition, usage: Usage) -> Bool {
  match was {
    :field(field) =>
      now is :field(kept) and kept.holds == field.holds and kept.pick_list == field.pick_list
    :pick_list(list) => now is :pick_list(kept) and every option in list.options {
      kept.options.has(option) or (usage.counted.has(name) and not usage.chosen.has((name, option)))
    }
    :view(_) => now is :view(_)
    :rule(_) => now is :rule(_)
  }
}

// Rule 2. Every add-on but the one that's moving still has just the pieces that it ships.
pub spec fn keeps_shipped(before: Pieces, after: Pieces, moving: AddOnName?) -> Bool {
  every add_on: AddOnName {
    every name: Name {
      moving == add_on or ships(after, add_on, name) == ships(before, add_on, name)
    }
  }
}

pub spec fn ships(pieces: Pieces, add_on: AddOnName, name: Name) -> Bool {
  pieces.get(name) is some(piece) and piece.shipped.has(add_on)
}

// Rule 3. The customer's pieces stay theirs, and as they are unless they were named for merging.
pub spec fn keeps_customers(before: Pieces, after: Pieces, named: Set<Name>) -> Bool {
  every name, piece in before {
    if piece.is_customers {
      after.get(name) is some(kept)
        and kept.is_customers
        and (kept.definition == piece.definition
          or (named.has(name) and keeps_changes(piece, kept.definition)))
    }
  }
}

// Rule 10. All that the customer changed from the base is still so. With no base, that's
// everything. No added option that they took off is back. Rule 1 covers the options that records
// have chosen.
pub spec fn keeps_changes(was: Piece, now: Definition) -> Bool {
  opaque
  (mine, base) = (was.definition, was.base?.value)
  (label_of(now) == label_of(mine) or (base is some(known) and label_of(known) == label_of(mine)))
    and keeps_items(options_of(mine), options_of(base), options_of(now))
    and (every option in options_of(now) {
      options_of(mine).has(option) or not was.added.settled.has(option)
    })
    and keeps_items(columns_of(mine), columns_of(base), columns_of(now))
    and if mine is :rule(my) {
      now is :rule(kept)
        and (kept.date_field == my.date_field
          or (base is some(:rule(known)) and known.date_field == my.date_field))
        and (kept.days_before == my.days_before
          or (base is some(:rule(known)) and known.days_before == my.days_before))
        and (kept.view == my.view or (base is some(:rule(known)) and known.view == my.view))
    }
}

spec fn keeps_items<T: Exact + Equal>(mine: [T], base: [T], now: [T]) -> Bool {
  (every item in mine { base.has(item) or now.has(item) })
    and every item in base { mine.has(item) or not now.has(item) }
}

// Rule 10 goes by what a list remembers of its added options. In a tenant that's whole, one that's
// remembered and isn't on the list is settled. So these say that no edit forgets one, and that a
// move only forgets one with the list's base, or as it takes that option off itself. All that a
// move adds to a list that it joins is remembered.
pub spec fn edit_remembers_added(before: Pieces, after: Pieces) -> Bool {
  every name, kept in after {
    if before.get(name) is some(piece) {
      every option: Choice {
        if was_added(piece, option) { was_added(kept, option) }
      }
    }
  }
}

pub spec fn move_remembers_added(
  before: Pieces,
  after: Pieces,
  add_on: AddOnName,
  named: Set<Name>,
) -> Bool {
  every name, kept in after {
    if before.get(name) is some(piece) and not kept.shipped.is_empty() {
      list_remembers_added(
        piece,
        kept,
        is_joining: not piece.shipped.has(add_on) and not named.has(name),
      )
    }
  }
}

pub spec fn list_remembers_added(was: Piece, now: Piece, is_joining: Bool) -> Bool {
  opaque
  every option: Choice {
    match (options_of(was.definition).has(option), options_of(now.definition).has(option)) {
      (true, true) => if was_added(was, option) { was_added(now, option) }
      (false, false) => if was_added(was, option) and now.base == was.base {
        was_added(now, option)
      }
      (false, true) => if is_joining { was_added(now, option) }
      (true, false) => true
    }
  }
}

// The rest of rule 3. All that an add-on can do to a piece that it didn't ship, and wasn't asked to
// merge, is to add options at the end.
pub spec fn only_adds_options(
  before: Pieces,
  after: Pieces,
  add_on: AddOnName,
  named: Set<Name>,
) -> Bool {
  every name, piece in before {
    if not piece.shipped.has(add_on) and not named.has(name) and after.get(name) is some(kept) {
      kept.definition == piece.definition or starts_as(kept.definition, piece.definition)
    }
  }
}

pub spec fn starts_as(now: Definition, was: Definition) -> Bool {
  opaque
  now is :pick_list(longer)
    and was is :pick_list(list)
    and longer.label == list.label
    and longer.options.size > list.options.size
    and longer.options[..list.options.size] == list.options
}

// An administrator's edit is of one piece.
pub spec fn leaves_the_rest(before: Pieces, after: Pieces, name: Name) -> Bool {
  every other: Name {
    other == name or identical(after.get(other), before.get(other))
  }
}

// Whatever an edit builds or changes becomes the customer's, so that rule 3 covers it from then on.
pub spec fn marks_changes(before: Pieces, after: Pieces) -> Bool {
  every name, kept in after {
    kept.is_customers or (before.get(name) is some(piece) and piece.definition == kept.definition)
  }
}

// An edit leaves the base alone, so that a merge can tell what it changed.
pub spec fn keeps_bases(before: Pieces, after: Pieces) -> Bool {
  every name, kept in after {
    if before.get(name) is some(piece) { kept.base == piece.base } else { kept.base is none }
  }
}
