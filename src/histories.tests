// Plays random histories against the real server. Every reply, and both tenants' state after every
// step, have to be just what model.tests says. The spec's rules are also checked by themselves, in
// case the model shares a mistake with the server.
import json { Json }
import keys
import random { Rng }
import server/scenarios { Reply, TestClient }
import ./definitions { Choice, Definition, Label, Manifest, Name, PickList, Rule }
import ./model { Configuration, Refusal, Step, items_of, needs }
import ./samples { choice_of, field, pick_list, rule, view }
import ./scene { Firm, change, new_client, new_firm, with_server }

with scenarios
with keys.Keys, keys.KeyChecks = scene.fake_keys()

// ## What a history is made of
// With so few names and forms, add-ons often share a piece, and often disagree about it.

const add_ons: List<Text> = ["a", "b", "c"]
const record_ids: List<Text> = ["ann", "bo", "cy"]
const options: List<Choice> = ["silver", "gold", `"rosé" \ <1>`]
const dates: List<Text> = ["2027-05-01", "2027-05-02"]
const fields: List<Name> = ["tier", "last_tier", "size", "renews", "notes"]

// A piece comes after those that it may use.
const names: List<Name> = ["tiers", "sizes"] + fields + ["members", "everyone", "renewal"]

fn pick<T: Copy>(edit rng: Rng, items: [T]) -> T { items[rng.below(items.size)] }

fn pick_some<T: Copy + Equal>(edit rng: Rng, items: [T]) -> List<T> {
  surely = pick(edit rng, items)
  items.filter(item => item == surely or rng.below(3) == 0)
}

// The two shapes of "notes" clash.
fn random_definition(edit rng: Rng, name: Str, has_other_shape: Bool) -> Definition {
  is_first = rng.below(2) == 0
  label = if is_first { "One" } else { "Two" }
  match name {
    "tiers" | "sizes" => pick_list(if is_first { options } else { pick_some(edit rng, options) })
    "tier" | "last_tier" => choice_of("tiers", label)
    "size" => choice_of("sizes", label)
    "renews" => field(:date, label)
    "notes" => field(if has_other_shape { :date } else { :text }, label)
    "renewal" => if is_first { rule("renews", "members") } else { rule("renews") }
    else => view(if is_first { ["tier", "renews"] } else { pick_some(edit rng, fields) })
  }
}

fn random_value(edit rng: Rng, field: Str) -> Text {
  if field is "renews" | "notes" { pick(edit rng, dates) } else { pick(edit rng, options) }
}

fn random_release(edit rng: Rng, add_on: Str) -> Manifest {
  var release = Manifest()
  for name in names {
    definition = random_definition(edit rng, name, has_other_shape: add_on == "c")
    if rng.below(4) > 0 and needs(definition).all(used => release.has(used)) {
      release[name] = definition
    }
  }

  release
}

// ## One tenant's steps

data Record is Json { id: Text, values: Map<Name, Text> }

data Plan is Json {
  plan_id: Text,
  from_version: Int?,
  to_version: Int?,
  conflicts: Int,
  steps: List<Step>,
}

data Change is Json {
  action: Text,
  add_on: Text,
  version: Int?,
  delete_data: Map<Name, Int>,
  merge: List<Name>? = none,
  plan_id: Text? = none,
}

// An option that an add-on ships, and that its list has had ever since that add-on's last change.
data Offer { add_on: Text, list: Name, option: Text }

data Customer { firm: Firm, expected: model.Tenant, offers: List<Offer> = [] }

fn Customer.look(self) -> Configuration {
  json.decode_strict<Configuration>(@firm.configuration().body)
}

fn expect_refusal(reply: Reply, refusal: Refusal) {
  if refusal.code is some(code) {
    expect reply.status() == 409 and reply.text_at("code") == code
    if not refusal.pieces.is_empty() {
      expect reply.json_at("pieces") == json.encode(refusal.pieces)
    }
  } else {
    expect reply.status() == 404
  }
}

// Has the model make the edit that the server replied to.
fn Customer.follow(edit self, reply: Reply, make: fn(edit model.Tenant) fails Refusal) {
  make(edit @expected) catch refusal { return expect_refusal(reply, refusal) }
  expect reply.status() == 204
}

fn Customer.enter_data(edit self, edit rng: Rng) {
  id = pick(edit rng, record_ids)
  if rng.below(6) == 0 {
    reply = @firm.member.delete("{@firm.path}/records/{id}")
    return @follow(reply, tenant => tenant.delete_record(id))
  }

  var values = Map<Name, Text>()
  for name in pick_some(edit rng, fields) {
    if not @expected.configuration.pieces.has(name) and rng.below(8) > 0 { continue }
    values[name] = random_value(edit rng, name)
  }

  @put_record(id, values)
}

fn Customer.put_record(edit self, id: Str, values: Map<Name, Text>) {
  @follow(@firm.put_record(id, json.encode(values)), tenant => tenant.put_record(id, values))
}

// Saves two records, and leaves each field with as many values as it had. One field's values are
// exchanged between them, or drawn again.
fn Customer.rework_data(edit self, edit rng: Rng) {
  held = fields.filter(name => @expected.values_in(name) > 0)
  if held.is_empty() { return }
  (name, is_exchange) = (pick(edit rng, held), rng.below(2) == 0)
  left_out = pick(edit rng, record_ids)
  ids = record_ids.filter(id => id != left_out)
  records = ids.map(id => copy @expected.records.get(id) else Map<Name, Text>())
  for at, id in ids {
    var values = records[at].filter((other, _) => other != name)
    if is_exchange {
      if records[1 - at].get(name) is some(theirs) { values[name] = theirs }
    } else if records[at].has(name) {
      values[name] = random_value(edit rng, name)
    }

    @put_record(id, values)
  }
}

fn Customer.customize(edit self, edit rng: Rng) {
  name = pick(edit rng, names + ["mine"])
  match rng.below(8) {
    0 | 1 => {
      definition = random_definition(edit rng, name, rng.below(4) == 0)
      @follow(@firm.put_piece(name, definition), tenant => tenant.put_piece(name, definition))
    }
    2..=4 => {
      owner = if rng.below(3) == 0 { "customer" } else { "add_on" }
      @follow(@firm.set_owner(name, owner), tenant => tenant.set_owner(name, owner))
    }
    else => {
      held = @expected.values_in(name)
      count = pick(edit rng, [0, held, held, held + 1])
      reply = @firm.delete_piece("{name}?delete_values={count}")
      @follow(reply, tenant => tenant.delete_piece(name, count))
    }
  }
}

fn Customer.edit_something(edit self, edit rng: Rng) {
  if rng.below(2) == 0 { @enter_data(edit rng) } else { @customize(edit rng) }
}

// Sees that installing an add-on and removing it at once would leave no trace.
fn Customer.try_out(self, add_on: Str, version: Int) {
  before = @firm.configuration().body
  reply = @firm.try_change(change("install", add_on, version))
  if reply.status() == 200 {
    @firm.make(change("remove", add_on))
  } else {
    expect reply.text_at("code") == "shape_differs"
  }

  expect @firm.configuration().body == before
}

// Returns the plan, or none if it's rightly refused.
fn Customer.preview(self, asked: Change) -> Plan? {
  reply = @firm.preview(json.encode(asked))
  var trial = copy @expected
  steps = trial.move(asked.add_on, asked.version, asked.delete_data, asked.merge) catch refusal {
    expect_refusal(reply, refusal)
    return none
  }

  plan = json.decode_strict<Plan>(reply.body)
  expect plan.steps == steps and plan.conflicts == steps.count(step => step.is_conflict)
  expect plan.from_version == @expected.configuration.add_ons.get(asked.add_on)
    and plan.to_version == asked.version
  plan
}

// What's done to each piece, and all that's said of it apart from its data.
fn Plan.decisions(self) -> List<Step> {
  @steps.map(step => Step {
    ..step,
    values: none,
    reasons: step.reasons.filter(reason => reason != "holds_data"),
  })
}

// Previews a change, sometimes does other things, and then asks for it, often by its plan's id.
fn Customer.move(edit self, edit rng: Rng, action: Str, add_on: Str, version: Int?) {
  confirmed =
    fields.filter(name => rng.below(if @expected.values_in(name) > 0 { 2 } else { 8 }) == 0)
  delete_data = Map.of(confirmed, name => (name, @expected.values_in(name)))
  var asked = Change { action, add_on, version, delete_data }
  if action == "upgrade" and version is some(number) and rng.below(3) > 0 {
    release = @expected.releases[add_on][number - 1]
    asked.merge = names.filter(name => {
      if release.has(name) { rng.below(4) > 0 } else { rng.below(40) == 0 }
    })
  }

  first = @preview(asked)
  at_first = copy @expected
  for _ in 0..pick(edit rng, [0, 0, 1, 3]) { @edit_something(edit rng) }
  for _ in 0..rng.below(3) { @rework_data(edit rng) }
  latest = @preview(asked)
  if rng.below(3) > 0 { asked.plan_id = first?.plan_id }

  before = @look()
  previewed = @firm.preview(json.encode(asked))
  reply = @firm.try_change(json.encode(asked))
  expect reply.body == previewed.body
  plan = latest else {
    expect reply.status() == 409
    return
  }

  if first is some(earlier) {
    is_same = earlier.decisions() == plan.decisions()
      and at_first.values_lost(earlier.steps) == @expected.values_lost(plan.steps)
    expect (earlier.plan_id == plan.plan_id) == is_same
    if asked.plan_id is not none and not is_same {
      return expect_refusal(reply, Refusal { code: "stale_plan" })
    }
  }

  expect json.decode<Plan>(reply.body) == plan
  after = @look()
  check_move(before, after, plan.steps, asked.merge else [])
  if action == "install" { check_installation(before, after, plan.steps) }
  @check_offers(add_on, before, after)
  for name in fields {
    held = @expected.values_in(name)
    if held > 0 and delete_data.get(name) != held { expect after.pieces.has(name) }
  }

  // Whatever the plan said, a value only goes under a preview's id if its record held it then.
  if asked.plan_id is not none {
    for id, values in @expected.records {
      for name, value in values {
        expect after.pieces.has(name) or at_first.records.get(id)?.get(name) == value
      }
    }
  }

  _ = @expected.move(add_on, version, delete_data, asked.merge)

  // Merging the same release again would change nothing.
  merged = plan.steps.filter(step => step.action == "merge").map(step => step.piece)
  if not merged.is_empty() {
    again = @preview(Change { action, add_on, version, delete_data: Map(), merge: merged })
      else panic("it isn't refused")
    for step in again.steps.filter(step => merged.has(step.piece)) {
      expect step.merged == step.current and not step.is_conflict
    }
  }
}

// ## The rules

fn check_move(before: Configuration, after: Configuration, steps: [Step], named: [Name]) {
  for name, was in before.pieces {
    said = steps.first_where(step => step.piece == name)?.action
    now = after.pieces.get(name)
    expect (now is none) == (said == "delete")
    if said == "merge" {
      expect named.has(name) and was.owner == "customer" and now?.owner == was.owner
      expect now?.definition == steps.first_where(step => step.piece == name)?.merged
    } else if said == "extend" or said == "retract" {
      step = steps.first_where(step => step.piece == name) else panic("it said so")
      expect was.owner == "add_on" and now?.owner == was.owner
      expect step.current == was.definition and now?.definition == step.merged
    } else {
      expect (now is some(kept) and kept.definition != was.definition) == (said == "replace")
      if was.owner == "customer" { expect now?.definition == was.definition }
    }

    if said is none {
      expect now?.definition == was.definition and now?.add_ons == was.add_ons
    }
  }

  for step in steps {
    expect (step.action == "create") == not before.pieces.has(step.piece)
    if step.action == "hand_over" { expect not step.reasons.is_empty() }
    if step.action is "create" | "replace" | "extend" | "delete" { expect step.reasons.is_empty() }
  }
}

fn check_installation(before: Configuration, after: Configuration, steps: [Step]) {
  for name, was in before.pieces {
    now = after.pieces[name].definition
    if was.owner == "add_on" and was.definition is :pick_list(list) {
      expect now is :pick_list(kept)
        and kept.label == list.label
        and kept.options.first_items(list.options.size) == list.options
    } else {
      expect now == was.definition
    }
  }

  for step in steps.filter(step => step.action == "extend") {
    offered = items_of(after.pieces[step.piece].definition)
    expect items_of(step.proposed).all(option => offered.has(option))
  }
}

fn Offer.is_in(self, configuration: Configuration) -> Bool {
  items_of(configuration.pieces.get(@list)?.definition).has(@option)
}

// One add-on's change never takes an option from under another.
fn Customer.check_offers(edit self, add_on: Str, before: Configuration, after: Configuration) {
  @offers.retain(offer => offer.add_on != add_on and offer.is_in(before))
  expect @offers.all(offer => offer.is_in(after))

  version = after.add_ons.get(add_on) else return
  for list, definition in @expected.releases[add_on][version - 1] {
    shipped = items_of(definition).map(option => Offer { add_on, list, option })
    @offers += shipped.filter(offer => offer.is_in(after))
  }
}

fn Customer.check(self) {
  seen = @look()
  expect seen == @expected.configuration
  listed = json.decode<List<Record>>(@firm.member.get("{@firm.path}/records").json_at("items"))
  expect Map.of(listed, record => (record.id, record.values)) == @expected.records

  for record in listed {
    for name, chosen in record.values {
      for list in needs(seen.pieces[name].definition) {
        expect seen.pieces[list].definition is :pick_list(offered)
          and offered.options.any(option => option == chosen)
      }
    }
  }

  for _, piece in seen.pieces {
    expect needs(piece.definition).all(used => seen.pieces.has(used))
    expect piece.owner == "customer" or not piece.add_ons.is_empty()
  }

  for add_on, version in seen.add_ons {
    expect @expected.releases[add_on][version - 1].all((name, _) => seen.pieces.has(name))
  }
}

// ## A history

data World { customers: List<Customer>, publisher: TestClient }

// Publishes `versions` releases of each add-on, and adds tenants that have none of them yet.
fn World.new(
  tenants: Size,
  offered: [Text],
  versions: Size,
  next_release: fn(Str) -> Manifest,
) -> World {
  publisher = new_client("Pat", "publisher")
  var releases = Map<Text, List<Manifest>>()
  for add_on in offered {
    releases[add_on] = List.filled_by(versions, _ => next_release(add_on))
    scene.offer(publisher, add_on, releases[add_on])
  }

  customers = List.filled_by(tenants, n => Customer {
    firm: new_firm("Firm {n}"),
    expected: model.Tenant { releases },
  })

  World { customers, publisher }
}

// A new tenant, which has version 1 of a new add-on.
fn customer_of(add_on: Text, versions: Size, next_release: fn(Str) -> Manifest) -> Customer {
  var customer = copy World(tenants: 1, [add_on], versions, next_release).customers[0]
  customer.firm.make(change("install", add_on, 1))
  _ = customer.expected.move(add_on, 1, Map())
  customer
}

// The publisher's counts agree with the tenants' own previews. With no version, it's a removal.
fn World.check_counts(self, add_on: Text, version: Int?) {
  action = if version is none { "remove" } else { "upgrade" }
  var installations = 0, conflicting = 0
  for customer in @customers {
    current = customer.expected.configuration.add_ons.get(add_on) else continue
    if version is some(next) and next <= current { continue }
    installations += 1
    plan = customer.preview(Change { action, add_on, version, delete_data: Map() })
    if plan?.conflicts != 0 { conflicting += 1 }
  }

  path = if version is some(next) { "releases/{next}/conflicts" } else { "removal-conflicts" }
  expect @publisher.get("/add-ons/{add_on}/{path}").body
    == json.object().put("installations", installations).put("conflicting", conflicting).finish()
}

fn World.change_add_on(edit self, edit rng: Rng, at: Int, add_on: Text) {
  if @customers[at].expected.configuration.add_ons.get(add_on) is some(current) {
    version: Int? = if rng.below(2) == 0 { none } else { min(current + rng.below(3), 3) }
    action = if version is none { "remove" } else { "upgrade" }
    @check_counts(add_on, version)
    @customers[at].move(edit rng, action, add_on, version)
  } else {
    version = 1 + rng.below(2)
    @customers[at].try_out(add_on, version)
    @customers[at].move(edit rng, "install", add_on, version)
  }
}

test "no history loses data, overwrites the customer or strays from its preview" {
  set_time_limit(5m)
  var rng = random.new(each(0..16))
  with_server(() => {
    var world = World(tenants: 2, add_ons, versions: 3, add_on => random_release(edit rng, add_on))
    for _ in 0..100 {
      at = rng.below(2)
      if rng.below(2) == 0 {
        world.customers[at].edit_something(edit rng)
      } else {
        world.change_add_on(edit rng, at, pick(edit rng, add_ons))
      }

      for customer in world.customers { customer.check() }
    }
  })
}

// Few of a long history's changes delete any data, since its fields are soon the customer's.
test "a preview's id lasts just as long as its decisions and the values that it would delete" {
  set_time_limit(5m)
  var rng = random.new(each(0..8))
  with_server(() => {
    for round in 0..20 {
      add_on = "a{round}"
      var customer = customer_of(add_on, versions: 2, _ => random_release(edit rng, add_on))
      for _ in 0..6 { customer.enter_data(edit rng) }
      customer.customize(edit rng)
      (action, version) = pick(edit rng, [("remove", none), ("remove", none), ("upgrade", some(2))])
      customer.move(edit rng, action, add_on, version)
      customer.check()
    }
  })
}

// Each setting has three values, so that mine, the base's and the release's can all differ.
fn varied_definition(edit rng: Rng, name: Str) -> Definition {
  labels: List<Label> = ["One", "Two", "Three"]
  label = pick(edit rng, labels)
  match name {
    "tiers" | "sizes" => :pick_list(PickList { label, options: shuffled(edit rng, options) })
    "tier" | "last_tier" => choice_of("tiers", label)
    "size" => choice_of("sizes", label)
    "renews" | "notes" => field(:date, label)
    "renewal" => :rule(Rule {
      label,
      date_field: pick(edit rng, ["renews", "notes"]),
      days_before: rng.below(3),
      view: pick(edit rng, [none, some("members"), some("everyone")]),
    })
    else => view(shuffled(edit rng, fields), label)
  }
}

fn shuffled<T: Copy + Equal>(edit rng: Rng, items: [T]) -> List<T> {
  var picked = pick_some(edit rng, items)
  rng.shuffle(edit picked)
  picked
}

fn varied_release(edit rng: Rng) -> Manifest {
  var release = Manifest()
  for name in names {
    definition = varied_definition(edit rng, name)
    if rng.below(8) > 0 and needs(definition).all(used => release.has(used)) {
      release[name] = definition
    }
  }

  release
}

// In a long history, few pieces are changed by both sides and still have a base.
test "a tenant that keeps changing its pieces gets the model's merge of release after release" {
  set_time_limit(5m)
  var rng = random.new(each(0..8))
  with_server(() => {
    for round in 0..4 {
      add_on = "a{round}"
      var customer = customer_of(add_on, versions: 6, _ => varied_release(edit rng))
      for _ in 0..8 {
        for name in pick_some(edit rng, names) {
          definition = varied_definition(edit rng, name)
          reply = customer.firm.put_piece(name, definition)
          customer.follow(reply, tenant => tenant.put_piece(name, definition))
        }

        for _ in 0..2 { customer.edit_something(edit rng) }
        version = min(customer.expected.configuration.add_ons[add_on] + min(rng.below(4), 1), 6)
        customer.move(edit rng, "upgrade", add_on, version)
        customer.check()
      }
    }
  })
}

// Sometimes it's so long that it and another can't both fit in one list.
fn random_tiers(edit rng: Rng) -> Definition {
  bulk = if rng.below(4) == 0 { pick(edit rng, ["x", "y"]) } else { "" }
  pick_list(
    shuffled(edit rng, options + [Choice("trade"), Choice("vip"), Choice("staff")])
      + List.filled_by(if bulk == "" { 0 } else { 123 }, n => Choice("{bulk}{n}"))
  )
}

fn release_of_tiers(edit rng: Rng) -> Manifest {
  if rng.below(8) == 0 { return Map() }
  Map.of_pairs([("tiers", random_tiers(edit rng)), ("tier", choice_of("tiers"))])
}

// Chooses an option, or now and then adopts the list or gives it back.
fn Customer.use_tiers(edit self, edit rng: Rng) {
  offered = items_of(@expected.configuration.pieces.get("tiers")?.definition)
  if offered.is_empty() { return }
  if rng.below(2) == 0 {
    @put_record("ann", Map.of_pairs([("tier", pick(edit rng, offered))]))
  } else {
    owner = if rng.below(6) == 0 { "customer" } else { "add_on" }
    @follow(@firm.set_owner("tiers", owner), tenant => tenant.set_owner("tiers", owner))
  }
}

// In a long history, a list soon has every option, or is the customer's.
test "add-ons that come and go add their options to a list, and take back just their own" {
  set_time_limit(5m)
  var rng = random.new(each(0..8))
  with_server(() => {
    for round in 0..3 {
      rivals = List.filled_by(4, n => "a{round}-{n}")
      var world = World(tenants: 1, rivals, versions: 3, _ => release_of_tiers(edit rng))
      for _ in 0..20 {
        world.change_add_on(edit rng, 0, pick(edit rng, rivals))
        world.customers[0].check()
        world.customers[0].use_tiers(edit rng)
      }
    }
  })
}

const few_tiers: List<Choice> = ["bronze", "silver", "gold", "trade", "vip"]

fn release_of_few_tiers(edit rng: Rng) -> Manifest {
  Map.of_pairs([("tiers", pick_list(shuffled(edit rng, few_tiers))), ("tier", choice_of("tiers"))])
}

fn Customer.tiers(self) -> List<Text> { items_of(@look().pieces.get("tiers")?.definition) }

fn Customer.set_tiers(edit self, wanted: [Text]) {
  if wanted.is_empty() { return }
  definition = pick_list(wanted.map(option => Choice(option)))
  @follow(@firm.put_piece("tiers", definition), tenant => tenant.put_piece("tiers", definition))
}

// Installs or removes the add-on, or merges its list, with at most two add-ons at a time. Returns
// whether that was a merge.
fn Customer.shop_around(edit self, edit rng: Rng, add_on: Text, may_leave_none: Bool) -> Bool {
  installed = copy @expected.configuration.add_ons
  var asked = Change { action: "remove", add_on, version: none, delete_data: Map() }
  if installed.get(add_on) is some(current) {
    if installed.size == 1 and not (may_leave_none and rng.below(6) == 0) {
      version = min(current + rng.below(2), 3)
      asked = Change { ..asked, action: "upgrade", version, merge: ["tiers"] }
    }
  } else {
    if installed.size == 2 { return false }
    @follow(@firm.set_owner("tiers", "add_on"), tenant => tenant.set_owner("tiers", "add_on"))
    asked = Change { ..asked, action: "install", version: 1 }
  }

  plan = @preview(asked) else panic("it isn't refused")
  @firm.make(json.encode(asked))
  _ = @expected.move(add_on, asked.version, Map(), asked.merge)
  plan.steps.any(step => step.action == "merge")
}

// In the other histories, an extended list is seldom edited and then merged.
test "a merge never brings back an option that I took off, from a base or from an installation" {
  set_time_limit(5m)
  var rng = random.new(each(0..8))
  with_server(() => {
    for round in 0..4 {
      rivals = List.filled_by(3, n => "a{round}-{n}")
      var world = World(tenants: 1, rivals, versions: 3, _ => release_of_few_tiers(edit rng))
      edit customer = world.customers[0]

      // In a plain round no option is my own, so all that I take off has to stay off. In the
      // others, the model says which.
      is_plain = round % 2 == 0
      var taken_off = Set<Text>()
      for _ in 0..25 {
        base = copy customer.expected.bases.get("tiers")
        has_merged = customer.shop_around(edit rng, pick(edit rng, rivals), not is_plain)
        was = customer.tiers()
        if has_merged and is_plain { expect not was.any(option => taken_off.has(option)) }
        taken_off.retain(option => not was.has(option))
        if customer.expected.bases.get("tiers") != base { taken_off.clear() }

        option = Text(pick(edit rng, few_tiers))
        if was.has(option) {
          customer.set_tiers(was.filter(other => other != option))
          if not customer.tiers().has(option) { taken_off.add(option) }
        } else if not is_plain {
          if rng.below(2) == 0 {
            customer.set_tiers(was + [option])
          } else {
            customer.use_tiers(edit rng)
          }
        }

        customer.check()
      }
    }
  })
}
