// Merges a publisher's changes into a piece that the customer has changed too. The piece's base
// tells whose each difference is. With no base, every difference is the customer's, and the
// publisher has dropped nothing.
import ./configuration { Piece, Usage }
import ./definitions {
  Choice, Choices, Columns, Definition, Field, Label, Name, PickList, Rule, View, columns_of,
  label_of, options_of, refers_to,
}
import ./rules

part merging_rules

// Returns none if the result would have no options or columns, or too many.
pub fn merge(name: Name, piece: Piece, release: Definition, usage: Usage) -> Definition? {
  claim (result is not none) == fits(name, piece, release, usage)
  claim if result is some(merged) { is_merge(merged, name, piece, release, usage) }
  claim if result is some(merged) { does_no_harm(merged, name, piece, release, usage) }
  claim if piece.base?.value == release { result == piece.definition }

  base = piece.base?.value
  label = if base is some(known) {
    setting(piece.definition.label(), known.label(), release.label())
  } else {
    piece.definition.label()
  }

  match (piece.definition, release) {
    (:pick_list(mine), :pick_list(theirs)) => {
      options = items(
        mine.options,
        if base is some(:pick_list(known)) { known.options } else { [] },
        theirs.options,
        is_chosen: option => usage.chosen.has((name, option)),
        is_settled: option => piece.added.settled.has(option),
      )

      :pick_list(PickList { label, options: try Choices.of(options) })
    }
    (:view(mine), :view(theirs)) => {
      columns = items(
        mine.columns,
        if base is some(:view(known)) { known.columns } else { [] },
        theirs.columns,
        is_chosen: _ => false,
        is_settled: _ => false,
      )

      :view(View { label, columns: try Columns.of(columns) })
    }
    (:field(mine), :field(_)) => :field(Field { ..mine, label })
    (:rule(mine), :rule(theirs)) => if base is some(:rule(known)) {
      :rule(Rule {
        label,
        date_field: setting(mine.date_field, known.date_field, theirs.date_field),
        days_before: setting(mine.days_before, known.days_before, theirs.days_before),
        view: setting(mine.view, known.view, theirs.view),
      })
    } else {
      :rule(Rule { ..mine, label })
    }
    else => panic("a piece and a release that doesn't clash with it are of one kind")
  }
}

// Whether the customer and the publisher changed a setting in different ways. The customer's stays.
pub fn changes_collide(piece: Piece, release: Definition) -> Bool {
  claim result == have_both_changed(piece, release)

  base = piece.base?.value else return false
  all_differ(piece.definition.label(), base.label(), release.label())
    or ((piece.definition, base, release) is (:rule(mine), :rule(known), :rule(theirs))
      and (all_differ(mine.date_field, known.date_field, theirs.date_field)
        or all_differ(mine.days_before, known.days_before, theirs.days_before)
        or all_differ(mine.view, known.view, theirs.view)))
}

// Whether the publisher dropped an option that a record has chosen. It stays.
pub fn keeps_dropped_option(name: Name, piece: Piece, release: Definition, usage: Usage) -> Bool {
  claim result == spares_a_choice(name, piece, release, usage)

  (:pick_list(mine), some(:pick_list(known))) =
    (piece.definition, piece.base?.value) else return false
  offered: [Choice] = if release is :pick_list(theirs) { theirs.options } else { [] }
  mine.options.any(option => {
    usage.chosen.has((name, option)) and is_dropped(option, known.options, offered)
  })
}

fn setting<T: Equal + Copy>(mine: T, base: T, theirs: T) -> T {
  if mine == base { theirs } else { mine }
}

fn all_differ<T: Equal>(mine: T, base: T, theirs: T) -> Bool {
  mine != base and theirs != base and mine != theirs
}

// Merges options or columns.
fn items<T: Equal + Copy>(
  mine: [T],
  base: [T],
  theirs: [T],
  is_chosen: fn(T) -> Bool,
  is_settled: fn(T) -> Bool,
) -> List<T> {
  claim result == merged_items(mine, base, theirs, is_chosen, is_settled)
  claim if mine.all_distinct(item => item) and theirs.all_distinct(item => item) {
    result.all_distinct(item => item)
  }

  claim if base == theirs { result == mine }

  mine.filter(item => not is_dropped(item, base, theirs) or is_chosen(item))
    + theirs.filter(item => not mine.has(item) and not base.has(item) and not is_settled(item))
}

fn is_dropped<T: Equal>(item: T, base: [T], theirs: [T]) -> Bool {
  base.has(item) and not theirs.has(item)
}
