// What a merge has to give, written from README.md, for proofs.
part of merging

pub spec fn is_merge(
  now: Definition,
  name: Name,
  was: Piece,
  release: Definition,
  usage: Usage,
) -> Bool {
  opaque
  (mine, base) = (was.definition, was.base?.value)
  is_label_untouched = base is some(known) and label_of(known) == label_of(mine)
  label_of(now) == label_of(if is_label_untouched { release } else { mine }) and match mine {
    :pick_list(_) =>
      now is :pick_list(list) and list.options == merged_options(name, was, release, usage)
    :view(_) => now is :view(view) and view.columns == merged_columns(was, release)
    :field(my) =>
      now is :field(field) and field.holds == my.holds and field.pick_list == my.pick_list
    :rule(my) => now is :rule(rule)
      and release is :rule(theirs)
      and if base is some(:rule(known)) {
        rule.date_field == (if my.date_field == known.date_field { theirs } else { my }).date_field
          and rule.days_before
            == (if my.days_before == known.days_before { theirs } else { my }).days_before
          and rule.view == (if my.view == known.view { theirs } else { my }).view
      } else {
        rule.date_field == my.date_field
          and rule.days_before == my.days_before
          and rule.view == my.view
      }
  }
}

spec fn merged_options(name: Name, was: Piece, release: Definition, usage: Usage) -> [Choice] {
  (mine, base) = (options_of(was.definition), options_of(was.base?.value))
  merged_items(
    mine,
    base,
    options_of(release),
    option => usage.chosen.has((name, option)),
    option => was.added.settled.has(option),
  )
}

spec fn merged_columns(was: Piece, release: Definition) -> [Name] {
  (mine, base) = (columns_of(was.definition), columns_of(was.base?.value))
  merged_items(mine, base, columns_of(release), _ => false, _ => false)
}

spec fn merged_items<T: Exact + Equal>(
  mine: [T],
  base: [T],
  theirs: [T],
  is_chosen: fn(T) -> Bool,
  was_added: fn(T) -> Bool,
) -> [T] {
  mine.filter(item => not base.has(item) or theirs.has(item) or is_chosen(item))
    + theirs.filter(item => not mine.has(item) and not base.has(item) and not was_added(item))
}

pub spec fn fits(name: Name, was: Piece, release: Definition, usage: Usage) -> Bool {
  opaque
  match was.definition {
    :pick_list(_) => 1 <= merged_options(name, was, release, usage).size <= 250
    :view(_) => 1 <= merged_columns(was, release).size <= 50
    :field(_) | :rule(_) => true
  }
}

pub spec fn have_both_changed(was: Piece, release: Definition) -> Bool {
  opaque
  base = was.base?.value else return false
  are_three(label_of(was.definition), label_of(base), label_of(release))
    or ((was.definition, base, release) is (:rule(my), :rule(known), :rule(theirs))
      and (are_three(my.date_field, known.date_field, theirs.date_field)
        or are_three(my.days_before, known.days_before, theirs.days_before)
        or are_three(my.view, known.view, theirs.view)))
}

spec fn are_three<T: Exact + Equal>(a: T, b: T, c: T) -> Bool { a != b and b != c and c != a }

pub spec fn spares_a_choice(name: Name, was: Piece, release: Definition, usage: Usage) -> Bool {
  opaque
  any option in options_of(was.definition) {
    options_of(was.base?.value).has(option)
      and not options_of(release).has(option)
      and usage.chosen.has((name, option))
  }
}

// Whatever the above say, the customer loses no change and no data, and no reference is made up.
pub spec fn does_no_harm(
  now: Definition,
  name: Name,
  was: Piece,
  release: Definition,
  usage: Usage,
) -> Bool {
  rules.keeps_changes(was, now)
    and was.definition.has_shape_of(now)
    and not usage.would_lose_option(name, was.definition, now)
    and every used: Name {
      if refers_to(now, used) { refers_to(was.definition, used) or refers_to(release, used) }
    }
}

// So a piece that didn't fit never has the release as its base.
pub proof fn own_base_fits(name: Name, was: Piece, release: Definition, usage: Usage) {
  require was.base?.value == release
  claim fits(name, was, release, usage)
}
