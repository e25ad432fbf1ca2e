// A tenant's configuration, as plain values.
import ./added_options { AddedOptions }
import ./definitions { AddOnName, Choice, Definition, Name }

pub data Piece {
  // What's in force for this tenant.
  definition: Definition,

  // The customer built, changed or adopted it, or it was handed over to them.
  is_customers: Bool,

  // Each installed add-on that ships it, and how that add-on defines it. These can be most of a
  // tenant's memory, so the copies of a piece share them.
  shipped: Map<AddOnName, Frozen<Definition>>,

  // The last add-on definition that it was created with, replaced with, merged with, or found by an
  // upgrade to match. Where it differs from that, a merge takes it for the customer's change.
  base: Frozen<Definition>? = none,

  // What a pick list remembers of the options that installations added to it.
  added: AddedOptions = added_options.nothing(),
}

pub type Pieces = Map<Name, Piece>

// What the tenant's records hold.
pub data Usage {
  // The pieces that were looked at. The rest says nothing about any other.
  counted: Set<Name> = Set(),

  // How many values each field holds. An empty one may be left out.
  values: Map<Name, Int> = Map(),

  // The options that records have chosen, each with its pick list's name.
  chosen: Set<(Name, Choice)> = Set(),
}

pub fn Usage.values_in(self, field: Name) -> Int { @values.get(field) else 0 }

// Whether records have chosen an option of the list `name` that `wanted` doesn't offer.
pub fn Usage.would_lose_option(self, name: Name, current: Definition, wanted: Definition) -> Bool {
  claim if not result and current is :pick_list(now) and wanted is :pick_list(next) {
    every option in now.options {
      if @chosen.has((name, option)) { next.options.has(option) }
    }
  }

  claim if result {
    current is :pick_list(now)
      and wanted is :pick_list(next)
      and any option in now.options { @chosen.has((name, option)) and not next.options.has(option) }
  }

  current is :pick_list(now)
    and wanted is :pick_list(next)
    and now.options.any(option => not next.options.has(option) and @chosen.has((name, option)))
}
