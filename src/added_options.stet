// What a pick list remembers of the options that installations added to it. A removal goes by this
// to take them back, and a merge to leave off those that the customer took off.
//
// An added option has this life, and each function below is one event in it:
// 1. It's *needed* by the add-on that added it, and by any that's installed or upgraded afterward
//    with a release that ships it. Removing the last of those takes it back, and it's forgotten.
// 2. It's *settled* if it stays on the list after the last of those has left, or once the list is
//    edited or gets a new base. No removal takes it back then. So if the list lacks it, the
//    customer took it off.
// 3. It's forgotten if the list is handed over, or lacks it as it gets a different base.
import ./configuration { Piece }
import ./definitions { AddOnName, Choice, Definition, options_of }
import ./rules

part added_options_rules

// The needed options, under each add-on that needs them.
pub type Needs = Map<AddOnName, Frozen<List<Choice>>>

// Only this module can change one, so the two fields are kept in step here.
pub type AddedOptions { pub readonly needs: Needs, pub readonly settled: Set<Choice> }

pub fn nothing() -> AddedOptions { AddedOptions { needs: Map(), settled: Set() } }

// For loading what was saved.
pub fn stored(take needs: Needs, take settled: Set<Choice>) -> AddedOptions {
  AddedOptions { needs, settled }
}

// ## Events
// Each takes the piece as it was before. `now` is the definition that it has afterward.

// The add-on now ships `release`, and the list keeps its base. The add-on still needs any option
// that it did before, so that its removal takes those back too.
pub fn after_shipping(
  piece: Piece,
  add_on: AddOnName,
  release: Definition,
  now: Definition,
) -> AddedOptions {
  needed = needed_by(add_on, piece, release, now)
  var added = piece.added
  if not needed.is_empty() { added.needs[add_on] = Frozen.of(needed) }
  added
}

// The add-on no longer ships the list. What it alone needed is settled, unless it was taken back.
pub fn after_leaving(piece: Piece, add_on: AddOnName, now: Definition) -> AddedOptions {
  var added = piece.added
  added.needs.swap_remove(add_on)
  added.settled = settled_without(piece, add_on, now)
  added
}

pub fn after_edit(piece: Piece) -> AddedOptions {
  AddedOptions { needs: Map(), settled: all_added(piece) }
}

// What the customer took off is forgotten, unless this is the base that the list had already.
pub fn after_new_base(piece: Piece, base: Definition, now: Definition) -> AddedOptions {
  (:pick_list(was), :pick_list(list)) = (piece.definition, now)
    else return AddedOptions { needs: Map(), settled: piece.added.settled }
  is_same_base = piece.base?.value == base
  settled = all_added(piece).filter(option => {
    list.options.has(option) or (is_same_base and not was.options.has(option))
  })

  AddedOptions { needs: Map(), settled }
}

// No add-on ships the list by now, so only its settled options are left to forget.
pub fn after_hand_over(piece: Piece) -> AddedOptions {
  AddedOptions { ..piece.added, settled: Set() }
}

// ## Which options are which

// Those that removing this add-on takes back, unless a record has chosen them.
pub fn needed_only_by(add_on: AddOnName, piece: Piece) -> Set<Choice> {
  claim every option: Choice { result.has(option) == is_only_for(add_on, option, piece) }

  needed = piece.added.needs.get(add_on) else return Set()
  others = needed_by_others(add_on, piece)
  Set.of(needed.filter(option => not others.has(option)))
}

// The added options that an add-on needs once it ships `release`, and the list has become `now`.
fn needed_by(
  add_on: AddOnName,
  piece: Piece,
  release: Definition,
  now: Definition,
) -> List<Choice> {
  claim if rules.has_valid_needs(piece)
      and (now == piece.definition or rules.starts_as(now, piece.definition)) {
    (every option: Choice {
      result.has(option) == is_needed(option, add_on, piece, release, now)
    })
      and every option in result {
        now is :pick_list(list) and list.options.has(option) and option != list.options[0]
      }
  }

  if piece.added.needs.is_empty() and now == piece.definition { return [] }
  (:pick_list(was), :pick_list(list)) = (piece.definition, now) else return []
  others = needed_by_others(add_on, piece)
  list.options.filter(option => {
    (piece.added.needs.get(add_on) is some(added) and added.has(option))
      or (release is :pick_list(theirs)
        and theirs.options.has(option)
        and (others.has(option) or not was.options.has(option)))
  })
}

fn needed_by_others(add_on: AddOnName, piece: Piece) -> Set<Choice> {
  claim every option: Choice {
    result.has(option)
      == any other, added in piece.added.needs { other != add_on and added.has(option) }
  }

  var options = Set<Choice>()
  for other, added in piece.added.needs {
    if other != add_on { options.extend(added.value) }
  }

  options
}

// The settled options, once the add-on no longer ships the list, which has become `now`.
fn settled_without(piece: Piece, add_on: AddOnName, now: Definition) -> Set<Choice> {
  claim every option: Choice {
    result.has(option)
      == (piece.added.settled.has(option)
        or (options_of(now).has(option) and is_only_for(add_on, option, piece)))
  }

  :pick_list(list) = now else return piece.added.settled
  unneeded = needed_only_by(add_on, piece)
  piece.added.settled.union(unneeded.filter(option => list.options.has(option)))
}

// Every option that came from an installation, whether it's needed or settled.
fn all_added(piece: Piece) -> Set<Choice> {
  claim every option: Choice { result.has(option) == rules.was_added(piece, option) }
  claim if rules.has_valid_needs(piece) and piece.shipped.is_empty() {
    identical(result, piece.added.settled)
  }

  var options = copy piece.added.settled
  for _, added in piece.added.needs { options.extend(added.value) }

  options
}
