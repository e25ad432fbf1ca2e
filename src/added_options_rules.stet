// Which add-ons need an added option, written from README.md, for proofs.
part of added_options

// Whether the add-on needs this added option, once it ships `release` and the list has become
// `now`.
pub spec fn is_needed(
  option: Choice,
  add_on: AddOnName,
  was: Piece,
  release: Definition,
  now: Definition,
) -> Bool {
  is_added = (options_of(now).has(option) and not options_of(was.definition).has(option))
    or any other, _ in was.added.needs { rules.needs_option(was.added.needs, other, option) }
  rules.needs_option(was.added.needs, add_on, option)
    or (is_added and options_of(release).has(option))
}

pub spec fn is_only_for(add_on: AddOnName, option: Choice, was: Piece) -> Bool {
  rules.needs_option(was.added.needs, add_on, option)
    and every other, added in was.added.needs { other == add_on or not added.has(option) }
}
