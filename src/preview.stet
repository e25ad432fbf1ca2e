// Explains a move to an administrator. The actions are read off the pieces before and after it, so
// a preview can't say one thing while the planner does another.
import json { Json }
import ./configuration { Piece, Pieces, Usage }
import ./definitions { AddOnName, Choice, Definition, Name, refers_to }
import ./extending
import ./merging
import ./planner { Move }
import ./rules

part preview_rules

pub type Action =
  | create
  | replace
  | merge
  | extend
  | retract
  | keep
  | leave_shared
  | hand_over
  | delete

// Why a piece isn't replaced or deleted, though the release would have it so, or why a merge leaves
// out a change of the publisher's, or why a list isn't extended.
pub type Reason = owned_by_customer | shared | both_changed | holds_data | in_use | does_not_fit

pub data Step is Json {
  piece: Name,
  action: Action,
  is_conflict: Bool,
  reasons: List<Reason> = [],
  shared_with: List<AddOnName> = [],

  // For a piece that the add-on ships, and that the tenant doesn't have in that form.
  current: Definition? = none,
  proposed: Definition? = none,

  // What a merge or an extension makes of those two. A step that retracts shows this and `current`.
  merged: Definition? = none,

  // For a piece that the add-on no longer ships.
  used_by: List<Name>? = none,
  values: Int? = none,
}

// A step for each piece that the add-on ships, before or after the move, in order of name.
pub fn steps(before: Pieces, after: Pieces, usage: Usage, move: Move) -> List<Step> {
  claim every name: Name {
    is_involved(name, before, move) == any step in result { step.piece == name }
  }

  claim every step in result { describes(step, before, after, usage, move) }
  claim never panics

  users = users_in(after)
  names_involved(before, move).map(name => step_for(name, before, after, users, usage, move))
}

// Whether any step would be a conflict. This is quicker than making the steps.
pub fn has_conflict(before: Pieces, after: Pieces, usage: Usage, move: Move) -> Bool {
  claim result == any name: Name {
    is_involved(name, before, move) and conflicts(name, before, after, usage, move)
  }

  names_involved(before, move).any(name => is_conflict(name, before, after, usage, move))
}

fn names_involved(before: Pieces, move: Move) -> List<Name> {
  claim every name: Name { result.has(name) == is_involved(name, before, move) }

  dropped = before.keys().filter(name => {
    before[name].shipped.has(move.add_on) and not move.release.has(name)
  })

  (move.release.keys() + dropped).sorted()
}

type Users = Map<Name, List<Name>>

// The pieces that use each piece.
fn users_in(pieces: Pieces) -> Users {
  claim lists_users(result, pieces)

  var users = Users()
  for user, piece in pieces { add_user(edit users, user, piece.definition.used_names()) }

  users
}

fn add_user(edit users: Users, user: Name, used: [Name]) {
  claim every name: Name { users.has(name) == ((old users).has(name) or used.has(name)) }
  claim if every _, found in old users { not found.is_empty() } {
    every _, found in users { not found.is_empty() }
  }

  for name in used { users.get_or_insert(name, []).push(user) }
}

fn step_for(
  name: Name,
  before: Pieces,
  after: Pieces,
  users: Users,
  usage: Usage,
  move: Move,
) -> Step {
  proved require lists_users(users, after)
  claim result.piece == name and describes(result, before, after, usage, move)

  var step = Step {
    piece: name,
    action: action(name, before, after, move),
    is_conflict: is_conflict(name, before, after, usage, move),
    shared_with: if before.get(name) is some(piece) {
      other_add_ons(piece, move.add_on)
    } else {
      []
    },
  }

  if move.release.get(name) is some(wanted) {
    if before.get(name) is some(piece) and planner.should_merge(name, piece, wanted, move) {
      explain_merge(edit step, piece, after, wanted, usage)
    } else if before.get(name) is some(piece) and planner.should_extend(piece, wanted, move) {
      explain_extension(edit step, piece, after, wanted)
    } else {
      explain_shipped(edit step, before.get(name), wanted, usage, move)
    }
  } else {
    explain_dropped(edit step, before[name], users.get(name) else [], usage, move)
    if step.action is :retract {
      step.current = before[name].definition
      step.merged = after.get(name)?.definition
    }
  }

  step
}

fn other_add_ons(piece: Piece, add_on: AddOnName) -> List<AddOnName> {
  claim every other: AddOnName {
    result.has(other) == (other != add_on and piece.shipped.has(other))
  }

  claim result.is_empty() != is_shared(piece, add_on)

  piece.shipped.keys().filter(other => other != add_on).sorted()
}

fn action(name: Name, before: Pieces, after: Pieces, move: Move) -> Action {
  was = before.get(name) else return :create
  now = after.get(name) else return :delete
  if move.release.get(name) is some(wanted)
      and planner.should_merge(name, was, wanted, move)
      and shows_merge(name, after, wanted) {
    return :merge
  }

  if now.definition != was.definition {
    if not now.shipped.has(move.add_on) { return :retract }
    return if was.shipped.has(move.add_on) { :replace } else { :extend }
  }

  if now.shipped.is_empty() { return :hand_over }
  if now.shipped.any((other, _) => other != move.add_on) { :leave_shared } else { :keep }
}

// A merge may leave the definition as it was, so it shows in the base. That's the release's just if
// the merge fitted.
fn shows_merge(name: Name, after: Pieces, wanted: Definition) -> Bool {
  after.get(name) is some(now) and now.base?.value == wanted
}

// A conflict is something that the release asks for, and that this tenant won't get. That's a
// dropped piece that's handed over, a merge that leaves something out, or else a definition that
// the publisher has changed and that isn't applied at all.
fn is_conflict(name: Name, before: Pieces, after: Pieces, usage: Usage, move: Move) -> Bool {
  claim result == conflicts(name, before, after, usage, move)

  was = before.get(name) else return false
  wanted =
    move.release.get(name) else return after.get(name) is some(left) and left.shipped.is_empty()
  if planner.should_merge(name, was, wanted, move) {
    return not merge_reasons(name, was, after, wanted, usage).is_empty()
  }

  now = after.get(name) else return false
  now.definition != wanted
    and now.definition == was.definition
    and not (was.shipped.get(move.add_on) is some(last) and last.value == wanted)
}

fn merge_reasons(
  name: Name,
  was: Piece,
  after: Pieces,
  wanted: Definition,
  usage: Usage,
) -> List<Reason> {
  if not shows_merge(name, after, wanted) { return [:does_not_fit] }
  var reasons = List<Reason>()
  if merging.changes_collide(was, wanted) { reasons.push(:both_changed) }
  if merging.keeps_dropped_option(name, was, wanted, usage) { reasons.push(:holds_data) }
  reasons
}

// ## Explaining a step
// These add its reasons and what it shows. None changes its action, or whether it's a conflict.

fn explain_shipped(
  edit step: Step,
  existing: read Piece?,
  wanted: Definition,
  usage: Usage,
  move: Move,
) {
  if existing?.definition == wanted { return }
  step.proposed = wanted
  piece = existing else return
  step.current = piece.definition

  if piece.is_customers { step.reasons.push(:owned_by_customer) }
  if not step.shared_with.is_empty() and planner.is_held_by_sharing(piece, move.add_on, wanted) {
    step.reasons.push(:shared)
  }

  if usage.would_lose_option(step.piece, piece.definition, wanted) {
    step.reasons.push(:holds_data)
  }
}

fn explain_merge(edit step: Step, was: Piece, after: Pieces, wanted: Definition, usage: Usage) {
  step.current = was.definition
  step.proposed = wanted
  step.reasons = merge_reasons(step.piece, was, after, wanted, usage)
  if step.action is :merge { step.merged = after.get(step.piece)?.definition }
}

fn explain_extension(edit step: Step, was: Piece, after: Pieces, wanted: Definition) {
  step.current = was.definition
  step.proposed = wanted
  if step.action is :extend {
    step.merged = after.get(step.piece)?.definition
  } else {
    step.reasons.push(:does_not_fit)
  }
}

fn explain_dropped(edit step: Step, piece: Piece, users: [Name], usage: Usage, move: Move) {
  step.used_by = users.sorted()
  if piece.definition is :field(_) { step.values = usage.values_in(step.piece) }

  if piece.is_customers { step.reasons.push(:owned_by_customer) }
  if not step.shared_with.is_empty() { step.reasons.push(:shared) }
  if planner.holds_unconfirmed_data(step.piece, usage, move) { step.reasons.push(:holds_data) }
  if not users.is_empty() { step.reasons.push(:in_use) }
}
