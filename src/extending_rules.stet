// What an extension and a retraction have to give, written from README.md, for proofs.
part of extending

pub spec fn is_lacking(was: Definition, release: Definition) -> Bool {
  was is :pick_list(list) and any option in options_of(release) { not list.options.has(option) }
}

spec fn missing_options(was: Definition, release: Definition) -> [Choice] {
  options_of(release).filter(option => not options_of(was).has(option))
}

pub spec fn fits(was: Definition, release: Definition) -> Bool {
  opaque
  options_of(was).size + missing_options(was, release).size <= 250
}

pub spec fn is_extension(now: Definition, was: Definition, release: Definition) -> Bool {
  opaque
  now is :pick_list(list)
    and list.label == label_of(was)
    and list.options == options_of(was) + missing_options(was, release)
}

// Rule 11.
pub spec fn offers_all_of(now: Definition, release: Definition) -> Bool {
  every option in options_of(release) { options_of(now).has(option) }
}

pub spec fn is_taken_back(
  option: Choice,
  name: Name,
  was: Piece,
  add_on: AddOnName,
  usage: Usage,
) -> Bool {
  added_options.is_only_for(add_on, option, was) and not usage.chosen.has((name, option))
}

pub spec fn is_retraction(
  now: Definition,
  name: Name,
  was: Piece,
  add_on: AddOnName,
  usage: Usage,
) -> Bool {
  opaque
  :pick_list(list) = was.definition else return now == was.definition
  now is :pick_list(kept)
    and kept.label == list.label
    and kept.options
      == list.options.filter(option => not is_taken_back(option, name, was, add_on, usage))
}

pub proof fn retraction_undoes_extension(
  now: Definition,
  name: Name,
  joined: Piece,
  add_on: AddOnName,
  usage: Usage,
  first: Definition,
  release: Definition,
) {
  require joined.definition == first
    or (first is :pick_list(_) and is_extension(joined.definition, first, release))
  require is_retraction(now, name, joined, add_on, usage)
  require every option in options_of(first) {
    not is_taken_back(option, name, joined, add_on, usage)
  }

  require every option in options_of(release) {
    if options_of(joined.definition).has(option) and not options_of(first).has(option) {
      is_taken_back(option, name, joined, add_on, usage)
    }
  }

  claim now == first

  if joined.definition != first {
    missing = missing_options(first, release)
    filter_none(missing, option => not is_taken_back(option, name, joined, add_on, usage))
  }
}
