// Merges a publisher's changes into a piece that the customer has changed too. The piece's base
// tells whose each difference is.
import ./configuration { Piece, Usage }
import ./definitions {
  Choice, Choices, Columns, Definition, Field, Label, Name, PickList, Rule, View, columns_of,
  label_of, options_of, refers_to,
}
import ./rules

part merging_rules

pub data Merged {
  definition: Definition,

  // The customer and the publisher changed a setting in different ways, and the customer's stays.
  both_changed: Bool = false,

  // An option that the publisher dropped stays, because a record has chosen it.
  holds_data: Bool = false,
}

// Returns none if the result would have no options or columns, or too many.
pub fn merge(name: Name, piece: Piece, release: Definition, usage: Usage) -> Merged? {
  claim (result is not none) == fits(name, piece, release, usage)
  claim if result is some(merged) {
    is_merge(merged.definition, name, piece, release, usage)
      and merged.both_changed == have_both_changed(piece, release)
      and merged.holds_data == spares_a_choice(name, piece, release, usage)
  }

  claim if result is some(merged) { does_no_harm(merged.definition, name, piece, release, usage) }
  claim if piece.base?.value == release { result == Merged { definition: piece.definition } }

  // With no base, any setting that isn't the release's is the customer's change, and the publisher
  // has dropped nothing.
  has_base = piece.base is not none
  match (piece.definition, piece.base?.value else release, release) {
    (:pick_list(mine), :pick_list(base), :pick_list(theirs)) => {
      base_options: List<Choice> = if has_base { base.options } else { [] }
      options = items(
        mine.options,
        base_options,
        theirs.options,
        is_chosen: option => usage.chosen.has((name, option)),
        is_settled: option => piece.settled.has(option),
      )

      Merged {
        definition: :pick_list(PickList {
          label: setting(mine.label, base.label, theirs.label),
          options: try Choices.of(options),
        }),
        both_changed: all_differ(mine.label, base.label, theirs.label),
        holds_data: options.any(option => is_dropped(option, base_options, theirs.options)),
      }
    }
    (:view(mine), :view(base), :view(theirs)) => {
      base_columns: List<Name> = if has_base { base.columns } else { [] }
      Merged {
        definition: :view(View {
          label: setting(mine.label, base.label, theirs.label),
          columns: try Columns.of(
            items(mine.columns, base_columns, theirs.columns, _ => false, _ => false)
          ),
        }),
        both_changed: all_differ(mine.label, base.label, theirs.label),
      }
    }
    (:field(mine), :field(base), :field(theirs)) => Merged {
      definition: :field(Field { ..mine, label: setting(mine.label, base.label, theirs.label) }),
      both_changed: all_differ(mine.label, base.label, theirs.label),
    }
    (:rule(mine), :rule(base), :rule(theirs)) => Merged {
      definition: :rule(Rule {
        label: setting(mine.label, base.label, theirs.label),
        date_field: setting(mine.date_field, base.date_field, theirs.date_field),
        days_before: setting(mine.days_before, base.days_before, theirs.days_before),
        view: setting(mine.view, base.view, theirs.view),
      }),
      both_changed: all_differ(mine.label, base.label, theirs.label)
        or all_differ(mine.date_field, base.date_field, theirs.date_field)
        or all_differ(mine.days_before, base.days_before, theirs.days_before)
        or all_differ(mine.view, base.view, theirs.view),
    }
    else => panic("a piece, its base and a release that doesn't clash are all of one kind")
  }
}

fn setting<T: Equal + Copy>(mine: T, base: T, theirs: T) -> T {
  if mine == base { theirs } else { mine }
}

fn all_differ<T: Equal>(mine: T, base: T, theirs: T) -> Bool {
  mine != base and theirs != base and mine != theirs
}

// Merges options or columns.
fn items<T: Equal + Copy>(
  mine: [T],
  base: [T],
  theirs: [T],
  is_chosen: fn(T) -> Bool,
  is_settled: fn(T) -> Bool,
) -> List<T> {
  claim result == merged_items(mine, base, theirs, is_chosen, is_settled)
  claim if mine.all_distinct(item => item) and theirs.all_distinct(item => item) {
    result.all_distinct(item => item)
  }

  claim if base == theirs { result == mine }

  mine.filter(item => not is_dropped(item, base, theirs) or is_chosen(item))
    + theirs.filter(item => not mine.has(item) and not base.has(item) and not is_settled(item))
}

fn is_dropped<T: Equal>(item: T, base: [T], theirs: [T]) -> Bool {
  base.has(item) and not theirs.has(item)
}
