// Plays random histories against the real server, and checks the rules after every step. The checks
// are written from the spec, and see only what the API shows.
import json { Json }
import keys
import random { Rng }
import server/scenarios { TestClient }
import ./definitions { Choice, Definition, Manifest, Name }
import ./samples { choice_of, field, pick_list, rule, view }
import ./scene { Firm, change, new_client, new_firm, with_server }

with scenarios
with keys.Keys, keys.KeyChecks = scene.fake_keys()

// ## What a history is made of
// With so few names and forms, add-ons often share a piece, and often disagree about it.

const add_ons: List<Text> = ["a", "b", "c"]
const record_ids: List<Text> = ["ann", "bo", "cy"]
const options: List<Choice> = ["silver", "gold", `"rosé" \ <1>`]
const fields: List<Name> = ["tier", "last_tier", "size", "renews", "notes"]

// A piece comes after those that it may use.
const names: List<Name> = ["tiers", "sizes"] + fields + ["members", "everyone", "renewal"]

fn pick<T: Copy>(edit rng: Rng, items: [T]) -> T { items[rng.below(items.size)] }

fn pick_some<T: Copy + Equal>(edit rng: Rng, items: [T]) -> List<T> {
  surely = pick(edit rng, items)
  items.filter(item => item == surely or rng.below(3) == 0)
}

// The two shapes of "notes" clash.
fn random_definition(edit rng: Rng, name: Str, has_other_shape: Bool) -> Definition {
  is_first = rng.below(2) == 0
  label = if is_first { "One" } else { "Two" }
  match name {
    "tiers" | "sizes" => pick_list(if is_first { options } else { pick_some(edit rng, options) })
    "tier" | "last_tier" => choice_of("tiers", label)
    "size" => choice_of("sizes", label)
    "renews" => field(:date, label)
    "notes" => field(if has_other_shape { :date } else { :text }, label)
    "renewal" => if is_first { rule("renews", "members") } else { rule("renews") }
    else => view(if is_first { ["tier", "renews"] } else { pick_some(edit rng, fields) })
  }
}

fn needs(definition: Definition) -> List<Name> {
  match definition {
    :pick_list(_) => []
    :field(it) => [it.pick_list].filter_map(name => name)
    :view(it) => it.columns
    :rule(it) => [some(it.date_field), it.view].filter_map(name => name)
  }
}

fn random_release(edit rng: Rng, add_on: Str) -> Manifest {
  var release = Manifest()
  for name in names {
    definition = random_definition(edit rng, name, has_other_shape: add_on == "c")
    if rng.below(4) > 0 and needs(definition).all(used => release.has(used)) {
      release[name] = definition
    }
  }

  release
}

// ## The tenants

data SeenPiece is Json { definition: Definition, owner: Text, add_ons: List<Text> }
data Seen is Json { add_ons: Map<Text, Int>, pieces: Map<Text, SeenPiece> }
data SeenRecord is Json { id: Text, values: Map<Name, Text> }
data SeenStep is Json { piece: Text, action: Text, reasons: List<Text> }

// A tenant, its configuration as it was last seen, and the records that it should have.
data Customer {
  firm: Firm,
  seen: Seen = Seen { add_ons: Map(), pieces: Map() },
  records: Map<Text, Map<Name, Text>> = Map(),
}

fn Customer.look(self) -> Seen { json.decode<Seen>(@firm.configuration().body) }

fn Customer.values_in(self, name: Name) -> Int { @records.count((_, values) => values.has(name)) }

fn Customer.forget_values(edit self, name: Name) {
  for id in @records.keys() { @records[id].swap_remove(name) }
}

fn Customer.enter_data(edit self, edit rng: Rng) {
  id = pick(edit rng, record_ids)
  if rng.below(6) == 0 {
    expect @firm.member.delete("{@firm.path}/records/{id}").status()
      == if @records.swap_remove(id) is none { 404 } else { 204 }
    return
  }

  var values = Map<Name, Text>()
  for name in pick_some(edit rng, fields) {
    if not @seen.pieces.has(name) and rng.below(8) > 0 { continue }
    values[name] = if name is "renews" | "notes" { "2027-05-01" } else { pick(edit rng, options) }
  }

  reply = @firm.put_record(id, json.encode(values))
  if reply.status() == 204 {
    @records[id] = values
  } else {
    expect reply.text_at("code") == "bad_value"
  }
}

fn Customer.customize(edit self, edit rng: Rng) {
  name = pick(edit rng, names + ["mine"])
  reply = match rng.below(8) {
    0 | 1 => @firm.put_piece(name, random_definition(edit rng, name, rng.below(4) == 0))
    2 => @firm.set_owner(name, "customer")
    3 | 4 => @firm.set_owner(name, "add_on")
    else => {
      count = pick(edit rng, [0, @values_in(name), @values_in(name), @values_in(name) + 1])
      deletion = @firm.delete_piece("{name}?delete_values={count}")
      if deletion.status() == 204 and count == @values_in(name) { @forget_values(name) }
      deletion
    }
  }

  expect reply.status() is 204 | 404 | 409
}

// Sees that installing an add-on and removing it at once would leave no trace.
fn Customer.try_out(self, add_on: Str, version: Int) {
  before = @firm.configuration().body
  reply = @firm.try_change(change("install", add_on, version))
  if reply.status() == 200 {
    @firm.make(change("remove", add_on))
  } else {
    expect reply.text_at("code") == "shape_differs"
  }

  expect @firm.configuration().body == before
}

fn Customer.move(edit self, edit rng: Rng, action: Str, add_on: Str, version: Int?) {
  confirmed = fields.filter(name => @values_in(name) > 0 and rng.below(2) == 0)
  body = change(action, add_on, version, confirmed.map(name => (name, @values_in(name))))
  previewed = @firm.preview(body)
  expect @firm.try_change(body).body == previewed.body

  (before, after) = (@seen, @look())
  if previewed.status() != 200 {
    expect previewed.text_at("code") == "shape_differs" and after == before
    return
  }

  steps = json.decode<List<SeenStep>>(previewed.json_at("steps"))
  for name, was in before.pieces {
    said = steps.first_where(step => step.piece == name)?.action
    now = after.pieces.get(name)
    expect (now is none) == (said == "delete")
    expect (now is some(kept) and kept.definition != was.definition) == (said == "replace")
    if was.owner == "customer" { expect now?.definition == was.definition }
    if said is none {
      expect now?.definition == was.definition and now?.add_ons == was.add_ons
    }
  }

  for step in steps {
    expect (step.action == "create") == not before.pieces.has(step.piece)
    if step.action == "hand_over" { expect not step.reasons.is_empty() }
    if step.action is "create" | "replace" | "delete" { expect step.reasons.is_empty() }
  }

  for name in confirmed {
    if not after.pieces.has(name) { @forget_values(name) }
  }
}

fn Customer.check(self, releases: Map<Text, List<Manifest>>) {
  listed = json.decode<List<SeenRecord>>(@firm.member.get("{@firm.path}/records").json_at("items"))
  expect Map.of(listed, record => (record.id, record.values)) == @records
  for _, values in @records {
    for name, chosen in values {
      for list in needs(@seen.pieces[name].definition) {
        expect @seen.pieces[list].definition is :pick_list(offered)
          and offered.options.any(option => option == chosen)
      }
    }
  }

  for _, piece in @seen.pieces {
    expect needs(piece.definition).all(used => @seen.pieces.has(used))
    expect piece.owner == "customer" or not piece.add_ons.is_empty()
  }

  for add_on, version in @seen.add_ons {
    expect releases[add_on][version - 1].all((name, _) => @seen.pieces.has(name))
  }
}

// ## A history

data World { customers: List<Customer>, publisher: TestClient, releases: Map<Text, List<Manifest>> }

// The publisher's counts agree with the tenants' own previews. With no version, it's a removal.
fn World.check_counts(self, add_on: Str, version: Int?) {
  action = if version is none { "remove" } else { "upgrade" }
  previews = @customers
    .filter(customer => customer.seen.add_ons.get(add_on) is some(has) and has < (version else 4))
    .map(customer => customer.firm.preview(change(action, add_on, version)))
  conflicting = previews.count(reply => reply.status() == 409 or reply.int_at("conflicts") > 0)

  path = if version is some(next) { "releases/{next}/conflicts" } else { "removal-conflicts" }
  expect @publisher.get("/add-ons/{add_on}/{path}").body
    == json.object().put("installations", previews.size).put("conflicting", conflicting).finish()
}

fn World.change_add_on(edit self, edit rng: Rng, at: Int) {
  add_on = pick(edit rng, add_ons)
  if @customers[at].seen.add_ons.get(add_on) is some(current) {
    version: Int? = if rng.below(2) == 0 { none } else { min(current + rng.below(3), 3) }
    @check_counts(add_on, version)
    @customers[at].move(
      edit rng,
      if version is none { "remove" } else { "upgrade" },
      add_on,
      version,
    )
  } else {
    version = 1 + rng.below(2)
    @customers[at].try_out(add_on, version)
    @customers[at].move(edit rng, "install", add_on, version)
  }
}

fn World.take_step(edit self, edit rng: Rng) {
  at = rng.below(@customers.size)
  match rng.below(7) {
    0 | 1 => @customers[at].enter_data(edit rng)
    2 | 3 => @customers[at].customize(edit rng)
    else => @change_add_on(edit rng, at)
  }

  for index, edit customer in @customers {
    seen = customer.look()
    if index != at { expect seen == customer.seen }
    customer.seen = seen
    customer.check(@releases)
  }
}

test "no history loses data, overwrites the customer or strays from its preview" {
  set_time_limit(5m)
  var rng = random.new(each(0..16))
  with_server(() => {
    var world = World {
      customers: ["Acme", "Zenith"].map(name => Customer { firm: new_firm(name) }),
      publisher: new_client("Pat", "publisher"),
      releases: Map(),
    }

    for add_on in add_ons {
      world.releases[add_on] = List.filled_by(3, _ => random_release(edit rng, add_on))
      scene.offer(world.publisher, add_on, world.releases[add_on])
    }

    for _ in 0..100 { world.take_step(edit rng) }
  })
}
