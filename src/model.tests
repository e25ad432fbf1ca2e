// A slow, plain model of one tenant, written from README.md and NOTES.md. It says what each request
// should answer and leave behind. It calls none of the server's code, and always counts all of the
// data, so keep it apart from the code that it checks.
import json { Json, Tree }
import ./definitions { Definition, Manifest, Name, PickList }

// These three are as the API shows them.
pub data Piece is Json { definition: Definition, owner: Text, add_ons: List<Text> }

pub data Configuration is Json { add_ons: Map<Text, Int> = Map(), pieces: Map<Name, Piece> = Map() }

pub data Step is Json {
  piece: Name,
  action: Text,
  is_conflict: Bool = false,
  reasons: List<Text> = [],
  shared_with: List<Text> = [],
  current: Definition? = none,
  proposed: Definition? = none,
  merged: Definition? = none,
  used_by: List<Name>? = none,
  values: Int? = none,
}

// A 409, or with no code, a 404.
pub data Refusal { code: Text? = none, pieces: List<Name> = [] }

pub data Tenant {
  releases: Map<Text, List<Manifest>>,
  configuration: Configuration = Configuration {},
  records: Map<Text, Map<Name, Text>> = Map(),
  bases: Map<Name, Definition> = Map(),
  option_needs: Set<Need> = Set(),

  // The options that came from an installation, each with its list, and those that I took off.
  added: Set<(Name, Text)> = Set(),
  taken_off: Set<(Name, Text)> = Set(),
}

// An option that an installation added to a list, and an add-on that needs it.
pub data Need { list: Name, option: Text, add_on: Text }

pub fn needs(definition: Definition) -> List<Name> {
  match definition {
    :pick_list(_) => []
    :field(it) => [it.pick_list].filter_map(name => name)
    :view(it) => it.columns
    :rule(it) => [some(it.date_field), it.view].filter_map(name => name)
  }
}

fn shape(definition: Definition) -> Text {
  match definition {
    :pick_list(_) => "pick list"
    :field(it) => "{it.holds.name} field {it.pick_list else ""}"
    :view(_) => "view"
    :rule(_) => "rule"
  }
}

fn offers(definition: Definition, value: Str) -> Bool {
  definition is :pick_list(list) and list.options.any(option => option == value)
}

fn refuse_if_any(code: Str, pieces: [Name]) {
  if not pieces.is_empty() { fail Refusal { code, pieces: pieces.sorted() } }
}

fn users(pieces: Map<Name, Piece>, name: Name) -> List<Name> {
  pieces.keys().filter(user => needs(pieces[user].definition).has(name)).sorted()
}

pub fn Tenant.values_in(self, name: Name) -> Int { @records.count((_, values) => values.has(name)) }

// The values that these steps would delete, by record and field.
pub fn Tenant.values_lost(self, steps: [Step]) -> Map<(Text, Name), Text> {
  var lost = Map<(Text, Name), Text>()
  for id, values in @records {
    for name, value in values {
      if steps.any(step => step.piece == name and step.action == "delete") {
        lost[(id, name)] = value
      }
    }
  }

  lost
}

fn Tenant.loses_choice(self, name: Name, wanted: Definition) -> Bool {
  wanted is :pick_list(_) and users(@configuration.pieces, name).any(field => {
    @records.any((_, values) => values.get(field) is some(value) and not offers(wanted, value))
  })
}

fn Tenant.lose_base(edit self, name: Name) {
  @bases.swap_remove(name)
  @added.retain(((list, _)) => list != name)
  @taken_off.retain(((list, _)) => list != name)
}

// The piece is about to go from `was` to `now`.
fn Tenant.set_base(edit self, name: Name, base: Definition, was: Definition?, now: Definition) {
  is_new = @bases.get(name) != base
  @bases[name] = base
  @option_needs.retain(need => need.list != name)
  @taken_off.retain(((list, option)) => list != name or not (is_new or items_of(was).has(option)))
  @added = @added.filter(((list, option)) => {
    list != name or items_of(now).has(option) or @taken_off.has((list, option))
  })
}

fn Tenant.drop(edit self, name: Name) {
  @configuration.pieces.swap_remove(name)
  @lose_base(name)
  for id in @records.keys() { @records[id].swap_remove(name) }
}

// ## Records, and an administrator's own edits

// A history only has values that suit their field's type, so just a choice can be wrong.
pub fn Tenant.put_record(edit self, id: Str, values: Map<Name, Text>) {
  pieces = @configuration.pieces
  refuse_if_any("bad_value", values.keys().filter(name => {
    not pieces.has(name)
      or needs(pieces[name].definition)
        .any(list => not offers(pieces[list].definition, values[name]))
  }))

  @records[id] = values
}

pub fn Tenant.delete_record(edit self, id: Str) {
  if @records.swap_remove(id) is none { fail Refusal {} }
}

// In a history a name is always of one kind, so a reference is only broken if its piece is missing.
pub fn Tenant.put_piece(edit self, name: Name, definition: Definition) {
  if needs(definition).any(used => not @configuration.pieces.has(used)) {
    fail Refusal { code: "broken_reference", pieces: [name] }
  }

  was = @configuration.pieces.get(name)
  if was is some(piece) {
    if piece.definition == definition { return }
    if shape(piece.definition) != shape(definition) { refuse_if_any("shape_differs", [name]) }
    if @loses_choice(name, definition) { refuse_if_any("holds_data", [name]) }
  }

  for option in items_of(was?.definition) {
    if @added.has((name, option)) and not items_of(definition).has(option) {
      @taken_off.add((name, option))
    }
  }

  @option_needs.retain(need => need.list != name)
  @configuration.pieces[name] = Piece {
    definition,
    owner: "customer",
    add_ons: was?.add_ons else [],
  }
}

pub fn Tenant.set_owner(edit self, name: Name, owner: Str) {
  edit piece = @configuration.pieces.get(name) else fail Refusal {}
  if owner == "add_on" and piece.add_ons.is_empty() { refuse_if_any("not_shipped", [name]) }
  piece.owner = owner
}

pub fn Tenant.delete_piece(edit self, name: Name, delete_values: Int) {
  piece = @configuration.pieces.get(name) else fail Refusal {}
  if not piece.add_ons.is_empty() { refuse_if_any("shipped", [name]) }
  refuse_if_any("in_use", users(@configuration.pieces, name))
  if delete_values != @values_in(name) { refuse_if_any("holds_data", [name]) }
  @drop(name)
}

// ## Installing, upgrading and removing

fn Tenant.installed(self, add_on: Str) -> Manifest {
  @releases[add_on][(@configuration.add_ons.get(add_on) else return Map()) - 1]
}

fn those_that_hold(reasons: [(Str, Bool)]) -> List<Text> {
  reasons.filter(reason => reason.1).map(reason => Text(reason.0))
}

fn Tenant.step_for_shipped(self, add_on: Str, name: Name, wanted: Definition) -> Step {
  was = @configuration.pieces.get(name)
    else return Step { piece: name, action: "create", proposed: wanted }
  others = was.add_ons.filter(other => other != add_on)
  spared = if others.is_empty() { "keep" } else { "leave_shared" }
  if was.definition == wanted {
    return Step { piece: name, action: spared, shared_with: others }
  }

  if not @configuration.add_ons.has(add_on)
      and was.owner == "add_on"
      and (was.definition, wanted) is (:pick_list(list), :pick_list(theirs)) {
    var options = List.filled_by(list.options.size, at => list.options[at])
    for option in theirs.options { options.push_unique(option) }
    step = Step {
      piece: name,
      action: spared,
      shared_with: others,
      current: was.definition,
      proposed: wanted,
    }

    if options.size > 250 {
      return Step { ..step, is_conflict: true, reasons: ["does_not_fit"] }
    }

    if options.size > list.options.size {
      return Step { ..step, action: "extend", merged: :pick_list(PickList { ..list, options }) }
    }
  }

  last = @installed(add_on).get(name)
  reasons = those_that_hold([
    ("owned_by_customer", was.owner == "customer"),
    ("shared", others.any(other => last is none or @installed(other)[name] != wanted)),
    ("holds_data", @loses_choice(name, wanted)),
  ])

  Step {
    piece: name,
    action: if reasons.is_empty() { "replace" } else { spared },
    is_conflict: not reasons.is_empty() and last != wanted,
    reasons,
    shared_with: others,
    current: was.definition,
    proposed: wanted,
  }
}

// A definition's JSON, so that all kinds are merged alike.
fn members(definition: Definition) -> Map<Text, Tree> {
  json.decode<Map<Text, Tree>>(json.encode(definition)) catch _ { panic("it's an object") }
}

pub fn items_of(definition: Definition?) -> List<Text> {
  match definition {
    some(:pick_list(it)) => it.options.map(option => Text(option))
    some(:view(it)) => it.columns.map(column => Text(column))
    else => []
  }
}

fn Tenant.is_chosen(self, list: Name, option: Str) -> Bool {
  @configuration.pieces[list].definition is :pick_list(_)
    and users(@configuration.pieces, list)
      .any(field => @records.any((_, values) => values.get(field) == option))
}

fn Tenant.is_needed(self, list: Name, option: Str) -> Bool {
  @option_needs.any(need => need.list == list and need.option == option)
}

// `step` is what the piece would get if it weren't named.
fn Tenant.step_for_named(self, step: Step) -> Step {
  (mine, wanted) = (step.current else return step, step.proposed else return step)
  if @configuration.pieces[step.piece].owner != "customer"
      or step.shared_with.any(other => @installed(other)[step.piece] != wanted) {
    return step
  }

  base = @bases.get(step.piece)
  var merged = json.object(), both_changed = false, holds_data = false
  for key in ["kind", "type", "pick_list", "label", "date_field", "days_before", "view"] {
    var value = members(mine).get(key)
    if base is some(known) {
      (was, theirs) = (members(known).get(key), members(wanted).get(key))
      if value == was {
        value = theirs
      } else if theirs != was and theirs != value {
        both_changed = true
      }
    }

    if value is some(setting) { merged = merged.put(key, setting) }
  }

  var items = items_of(mine)
  for item in items_of(base) {
    if items_of(wanted).has(item) { continue }
    at = items.find(item) else continue
    if @is_chosen(step.piece, item) { holds_data = true } else { _ = items.remove(at) }
  }

  for item in items_of(wanted) {
    if not items_of(base).has(item) and not @taken_off.has((step.piece, item)) {
      items.push_unique(item)
    }
  }

  (key, limit) = if mine is :view(_) { ("columns", 50) } else { ("options", 250) }
  if not items_of(mine).is_empty() and (items.is_empty() or items.size > limit) {
    return Step { ..step, is_conflict: true, reasons: ["does_not_fit"] }
  }

  Step {
    ..step,
    action: "merge",
    is_conflict: both_changed or holds_data,
    reasons: those_that_hold([("both_changed", both_changed), ("holds_data", holds_data)]),
    merged: json.try_decode<Definition>(merged.put(key, items).finish()),
  }
}

// With no version, this is a removal.
pub fn Tenant.move(
  edit self,
  add_on: Str,
  version: Int?,
  confirmed: Map<Name, Int>,
  merge: List<Name>? = none,
) -> List<Step> {
  release = if version is some(number) { @releases[add_on][number - 1] } else { Manifest() }
  named = Set.of(merge else [])
  refuse_if_any("not_shipped", named.keys().filter(name => not release.has(name)))
  refuse_if_any(
    "stale_confirmation",
    confirmed.keys().filter(name => confirmed[name] != @values_in(name)),
  )
  refuse_if_any("shape_differs", release.keys().filter(name => {
    @configuration.pieces.get(name) is some(was) and shape(was.definition) != shape(release[name])
  }))

  var steps = release
    .map((name, wanted) => @step_for_shipped(add_on, name, wanted))
    .map(step => if named.has(step.piece) { @step_for_named(step) } else { step })
  for step in steps {
    was = copy @configuration.pieces.get(step.piece)
    definition = match was {
      some(piece) if step.action != "replace" => step.merged else piece.definition
      else => release[step.piece]
    }

    is_found_to_match = @configuration.add_ons.has(add_on) and step.proposed is none
    if step.action is "create" | "replace" | "merge" or is_found_to_match {
      @set_base(step.piece, release[step.piece], was?.definition, definition)
    }

    for option in items_of(release[step.piece]) {
      is_added = step.action == "extend" and not items_of(step.current).has(option)
      if is_added { @added.add((step.piece, option)) }
      if is_added or @is_needed(step.piece, option) {
        @option_needs.add(Need { list: step.piece, option, add_on })
      }
    }

    @configuration.pieces[step.piece] = Piece {
      definition,
      owner: was?.owner else "add_on",
      add_ons: (step.shared_with + [Text(add_on)]).sorted(),
    }
  }

  // A piece's users are of the kinds before its own, so their fate is known by its turn.
  dropped = @installed(add_on).filter((name, _) => not release.has(name))
  for kind in ["rule", "view", "field", "pick list"] {
    for name, definition in dropped {
      if shape(definition).contains(kind) {
        step = @leave(add_on, name, confirmed.has(name))
        steps.push(@end_needs(add_on, step, is_removal: version is none))
      }
    }
  }

  @configuration.add_ons.swap_remove(add_on)
  if version is some(number) { @configuration.add_ons[add_on] = number }
  steps.sorted_by(step => step.piece)
}

fn Tenant.leave(edit self, add_on: Str, name: Name, is_confirmed: Bool) -> Step {
  was = @configuration.pieces[name]
  others = was.add_ons.filter(other => other != add_on)
  (used_by, values) = (users(@configuration.pieces, name), @values_in(name))
  reasons = those_that_hold([
    ("owned_by_customer", was.owner == "customer"),
    ("shared", not others.is_empty()),
    ("holds_data", values > 0 and not is_confirmed),
    ("in_use", not used_by.is_empty()),
  ])

  action = if reasons.is_empty() {
    "delete"
  } else if others.is_empty() {
    "hand_over"
  } else {
    "leave_shared"
  }

  @configuration.pieces[name].add_ons = others
  if action == "hand_over" {
    @configuration.pieces[name].owner = "customer"
    @lose_base(name)
  }

  if action == "delete" { @drop(name) }

  Step {
    piece: name,
    action,
    is_conflict: action == "hand_over",
    reasons,
    shared_with: others,
    used_by,
    values: if was.definition is :field(_) { values } else { none },
  }
}

// `step` is what the piece would get if no options had been added to it.
fn Tenant.end_needs(edit self, add_on: Str, step: Step, is_removal: Bool) -> Step {
  ended = @option_needs.filter(need => need.list == step.piece and need.add_on == add_on)
  @option_needs.remove_all(ended)
  if not is_removal or step.action != "leave_shared" { return step }

  was = copy @configuration.pieces[step.piece]
  :pick_list(list) = was.definition else return step
  var options = List.filled_by(list.options.size, at => list.options[at])
  for need in ended {
    if not @is_needed(need.list, need.option) and not @is_chosen(need.list, need.option) {
      options.retain(option => option != need.option)
    }
  }

  if was.owner == "customer" or options == list.options { return step }
  for option in list.options.filter(option => not options.has(option)) {
    if not @taken_off.has((step.piece, option)) { @added.swap_remove((step.piece, option)) }
  }

  merged: Definition = :pick_list(PickList { ..list, options })
  @configuration.pieces[step.piece].definition = merged
  Step { ..step, action: "retract", current: was.definition, merged }
}
