// Plays random histories against the real server, and checks the rules after every step. The checks
// are written from the spec, and see only what the API shows.
import json { Json }
import keys
import random { Rng }
import server/scenarios { TestClient }
import ./definitions { Definition, Manifest, Name }
import ./samples { choice_of, field, pick_list, rule, view }
import ./scene { Firm, change, new_client, new_firm, with_server }

with scenarios
with keys.Keys, keys.KeyChecks = scene.fake_keys()

data SeenPiece is Json { definition: Definition, owner: Text, add_ons: List<Text> }
data Seen is Json { add_ons: Map<Text, Int>, pieces: Map<Text, SeenPiece> }
data SeenStep is Json { piece: Text, action: Text, reasons: List<Text> }

// There's one record, so a field holds one value or none.
data World {
  firm: Firm,
  publisher: TestClient,
  releases: Map<Text, List<Manifest>>,
  values: Map<Text, Text> = Map(),
}

fn World.seen(self) -> Seen { json.decode<Seen>(@firm.configuration().body) }

const add_ons: List<Text> = ["a", "b", "c"]
const names: List<Name> = ["tiers", "tier", "renews", "notes", "members", "renewal"]

fn pick<T: Copy>(edit rng: Rng, items: [T]) -> T { items[rng.below(items.size)] }

// With so few names and forms, add-ons often share a piece, and often disagree about it.
fn random_definition(edit rng: Rng, name: Str) -> Definition {
  is_first = rng.below(2) == 0
  label = if is_first { "One" } else { "Two" }
  match name {
    "tiers" => if is_first { pick_list(["silver", "gold"]) } else { pick_list(["silver"]) }
    "tier" => choice_of("tiers", label)
    "renews" => field(:date, label)
    "notes" => field(:text, label)
    "renewal" => if is_first { rule("renews", "members") } else { rule("renews") }
    else => view([pick(edit rng, names[1..4])])
  }
}

fn needs(definition: Definition) -> List<Name> {
  match definition {
    :pick_list(_) => []
    :field(it) => [it.pick_list].filter_map(name => name)
    :view(it) => it.columns
    :rule(it) => [some(it.date_field), it.view].filter_map(name => name)
  }
}

fn random_release(edit rng: Rng) -> Manifest {
  var release = Manifest()
  for name in names {
    definition = random_definition(edit rng, name)
    if rng.below(4) > 0 and needs(definition).all(used => release.has(used)) {
      release[name] = definition
    }
  }

  release
}

fn World.enter_data(edit self, edit rng: Rng) {
  var values = @values
  (name, value) = pick(edit rng, [
    ("tier", "gold"),
    ("tier", "silver"),
    ("renews", "2027-05-01"),
    ("notes", "hi"),
  ])
  if rng.below(5) == 0 { values.swap_remove(name) } else { values[name] = value }
  reply = @firm.put_record("ann", json.encode(values))
  if reply.status() == 204 { @values = values } else { expect reply.text_at("code") == "bad_value" }
}

fn World.customize(self, edit rng: Rng) {
  name = pick(edit rng, names + ["mine"])
  reply = match rng.below(6) {
    0 => @firm.put_piece(name, random_definition(edit rng, name))
    1 => @firm.set_owner(name, "customer")
    2 | 3 => @firm.set_owner(name, "add_on")
    else => @firm.delete_piece(name)
  }

  expect reply.status() is 204 | 404 | 409
}

// Installs an add-on, after seeing that removing it at once would leave no trace.
fn World.install(self, add_on: Str, version: Int) {
  before = @firm.configuration().body
  @firm.make(change("install", add_on, version))
  @firm.make(change("remove", add_on))
  expect @firm.configuration().body == before
  @firm.make(change("install", add_on, version))
}

// With no version, this is a removal.
fn World.move(edit self, add_on: Str, version: Int?, confirmed: List<Text>) {
  action = if version is none { "remove" } else { "upgrade" }
  before = @seen()
  if version != before.add_ons[add_on] {
    path = if version is some(next) { "releases/{next}/conflicts" } else { "removal-conflicts" }
    conflicts = @firm.preview(change(action, add_on, version)).int_at("conflicts")
    expect @publisher.get("/add-ons/{add_on}/{path}").int_at("conflicting") == min(conflicts, 1)
  }

  body = change(action, add_on, version, confirmed.map(name => (name, 1)))
  previewed = @firm.preview(body)
  expect @firm.try_change(body).body == previewed.body

  after = @seen()
  steps = json.decode<List<SeenStep>>(previewed.json_at("steps"))
  for name, was in before.pieces {
    said = steps.first_where(step => step.piece == name)?.action
    now = after.pieces.get(name)
    expect (now is none) == (said == "delete")
    expect (now is some(kept) and kept.definition != was.definition) == (said == "replace")
    if was.owner == "customer" { expect now?.definition == was.definition }
    if said is none {
      expect now?.definition == was.definition and now?.add_ons == was.add_ons
    }
  }

  for step in steps {
    expect (step.action == "create") == not before.pieces.has(step.piece)
    if step.action == "hand_over" { expect not step.reasons.is_empty() }
    if step.action is "create" | "replace" | "delete" { expect step.reasons.is_empty() }
  }

  @values.retain((name, _) => after.pieces.has(name) or not confirmed.has(name))
}

fn World.check(self) {
  seen = @seen()
  expect json.decode<Map<Text, Text>>(@firm.record("ann").json_at("values")) == @values
  if @values.get("tier") is some(chosen) {
    expect seen.pieces["tiers"].definition is :pick_list(list)
      and list.options.any(option => option == chosen)
  }

  for _, piece in seen.pieces {
    expect needs(piece.definition).all(used => seen.pieces.has(used))
    expect piece.owner == "customer" or not piece.add_ons.is_empty()
  }

  for add_on, version in seen.add_ons {
    expect @releases[add_on][version - 1].all((name, _) => seen.pieces.has(name))
  }
}

fn World.take_step(edit self, edit rng: Rng) {
  match rng.below(5) {
    0 => @enter_data(edit rng)
    1 => @customize(edit rng)
    else => {
      add_on = pick(edit rng, add_ons)
      current = @seen().add_ons.get(add_on) else return @install(add_on, 1 + rng.below(2))
      version: Int? = if rng.below(2) == 0 { none } else { min(current + rng.below(2), 3) }
      @move(add_on, version, @values.keys().filter(_ => rng.below(2) == 0))
    }
  }
}

test "no history loses data, overwrites the customer or strays from its preview" {
  set_time_limit(5m)
  var rng = random.new(each(0..16))
  with_server(() => {
    var world = World {
      firm: new_firm("Acme"),
      publisher: new_client("Pat", "publisher"),
      releases: Map(),
    }

    for add_on in add_ons {
      world.releases[add_on] = List.filled_by(3, _ => random_release(edit rng))
      scene.offer(world.publisher, add_on, world.releases[add_on])
    }

    world.firm.enter("ann", `{}`)
    for _ in 0..40 {
      world.take_step(edit rng)
      world.check()
    }
  })
}
