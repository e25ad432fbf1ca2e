// What the scenes share. They run the real server beside an empty database, on a simulated network
// and clock.
import json
import keys { FakeKeys }
import tasks
import server/db { Schema }
import server/scenarios { Reply, TestClient, as_user, wait }
import server/test_db
import ./database
import ./definitions { Definition, Manifest }
import ./main
import ./preview { Step }

const operator_token: Str = "the operator's token for tests"

// The test database accepts any client, so its password is empty.
pub fn fake_keys() -> FakeKeys {
  FakeKeys.with_keys([("DATABASE_URL", "".bytes), ("ADMIN_TOKEN", operator_token.bytes)])
}

pub fn with_server(scene: fn()) { test_db.run(main.main, database.Migrations.steps, scene) }

// A statement takes none of a scene's time. So this makes requests slow, by locking a table that
// they need. It's done in a snapshot, because a change may not wait.
pub fn lock_table(name: Str, span: Duration) {
  var holder = test_db.of_scene()
  holder.idle_transaction_timeout = none
  with db.Pool = db.new_pool(), db.Db = holder {
    db.transaction(tx => tx.execute("""
      create or replace function lock_table(name text) returns int language plpgsql
        as $$ begin execute 'lock table ' || name; return 1; end $$
      """))
    db.snapshot(tx => {
      _ = tx.one<Int>("select lock_table({name})")
      _ = tasks.sleep(span)
    })
  }
}

pub fn after(delay: Duration, call: fn() -> Reply) -> Reply {
  wait(delay)
  call()
}

// Makes two calls at the same time, in many different orders, and returns their statuses.
pub fn race(first: fn() -> Reply, second: fn() -> Reply) -> (Int, Int) {
  statuses = simulate(only: [], () => tasks.map_index(2, index => {
    if index == 0 { first().status() } else { second().status() }
  }))

  (statuses[0], statuses[1])
}

pub fn is_prompt(status: Int, call: fn() -> Reply) -> Bool {
  began = Clock.now()
  call().status() == status and Clock.now() - began < 1s
}

pub fn with_token(name: Str, token: Str) -> TestClient {
  as_user(name).with_header("authorization", "Bearer {token}")
}

pub fn operator() -> TestClient { with_token("operator", operator_token) }

pub fn new_client(name: Str, role: Str, tenant: Int? = none) -> TestClient {
  body = json.object().put("name", name).put("role", role).put("tenant", tenant).finish()
  id = operator().post("/accounts", body).int_at("id")
  with_token(name, operator().post("/accounts/{id}/token", "").text_at("token"))
}

// ## Tenants and publishers

// A tenant, and its people.
pub data Firm { path: Text, administrator: TestClient, member: TestClient }

pub fn new_firm(name: Str) -> Firm {
  id = operator().post("/tenants", json.object().put("name", name).finish()).int_at("id")
  Firm {
    path: "/tenants/{id}",
    administrator: new_client("{name} administrator", "administrator", id),
    member: new_client("{name} member", "member", id),
  }
}

pub fn release(publisher: TestClient, add_on: Str, version: Int, pieces: Manifest) -> Reply {
  body = json.object().put("version", version).put("pieces", pieces).finish()
  publisher.post("/add-ons/{add_on}/releases", body)
}

// Registers an add-on, and publishes these releases as versions 1, 2 and so on.
pub fn offer(publisher: TestClient, add_on: Str, releases: [Manifest]) {
  expect publisher.post("/add-ons", json.object().put("name", add_on).finish()).status() == 201
  for index, pieces in releases {
    expect release(publisher, add_on, index + 1, pieces).status() == 201
  }
}

pub fn Firm.configuration(self) -> Reply { @member.get("{@path}/configuration") }

pub fn Firm.piece_names(self) -> Text {
  json.decode<Map<Text, json.Tree>>(@configuration().json_at("pieces")).keys().join(" ")
}

pub fn Firm.put_piece(self, name: Str, definition: Definition) -> Reply {
  @administrator.put("{@path}/pieces/{name}", json.encode(definition))
}

pub fn Firm.build(self, name: Str, definition: Definition) {
  expect @put_piece(name, definition).status() == 204
}

pub fn Firm.delete_piece(self, name: Str) -> Reply {
  @administrator.delete("{@path}/pieces/{name}")
}

pub fn Firm.record(self, id: Str) -> Reply { @member.get("{@path}/records/{id}") }

pub fn Firm.put_record(self, id: Str, values: Str) -> Reply {
  @member.put("{@path}/records/{id}", `{"values":` + values + "}")
}

pub fn Firm.enter(self, id: Str, values: Str) { expect @put_record(id, values).status() == 204 }

pub fn Firm.definition(self, name: Str) -> Definition {
  json.decode<Definition>(@configuration().json_at("pieces.{name}.definition"))
}

pub fn Firm.owner(self, name: Str) -> Text { @configuration().text_at("pieces.{name}.owner") }

pub fn Firm.set_owner(self, name: Str, owner: Str) -> Reply {
  @administrator.put("{@path}/pieces/{name}/owner", json.object().put("owner", owner).finish())
}

// ## Changes and their plans

// The body of a change.
pub fn change(
  action: Str,
  add_on: Str,
  version: Int? = none,
  delete_data: List<(Text, Int)> = [],
  merge: List<Text>? = none,
) -> Text {
  var body = json.object().put("action", action).put("add_on", add_on).put("version", version)
  if merge is some(names) { body = body.put("merge", names) }
  body.put("delete_data", Map.of_pairs(delete_data)).finish()
}

pub fn Firm.try_change(self, body: Str) -> Reply { @administrator.post("{@path}/changes", body) }
pub fn Firm.make(self, body: Str) { expect @try_change(body).status() == 200 }
pub fn Firm.preview(self, body: Str) -> Reply { @administrator.post("{@path}/previews", body) }

// All that a change could write.
pub fn configuration_rows() -> List<List<Text?>> {
  test_db.rows("select * from piece order by name")
    + test_db.rows("select * from piece_use order by piece, used")
    + test_db.rows("select * from installation order by add_on")
    + test_db.rows("select * from field_value")
}

pub fn steps_in(plan: Reply) -> List<Step> { json.decode<List<Step>>(plan.json_at("steps")) }

// A line for each step, with "!" for a conflict.
pub fn summary(reply: Reply) -> Text {
  steps_in(reply)
    .map(step => {
      mark = if step.is_conflict { "!" } else { "" }
      (
        ["{step.piece}: {step.action.name}{mark}"] + step.reasons.map(reason => Text(reason.name))
      ).join(" ")
    })
    .join("\n")
}

// The same body, with that preview's id.
pub fn as_previewed(body: Str, previewed: Reply) -> Text {
  var confirmation = json.object().put("plan_id", previewed.text_at("plan_id"))
  for key, value in json.decode<Map<Text, json.Tree>>(body) {
    confirmation = confirmation.put(key, value)
  }

  confirmation.finish()
}

// Previews a change, and returns the body that confirms it.
pub fn Firm.confirmation(self, body: Str) -> Text { as_previewed(body, @preview(body)) }

// Both the preview and the change are refused, and nothing is written.
pub fn Firm.expect_refused(self, body: Str, code: Str) {
  rows = configuration_rows()
  for reply in [@preview(body), @try_change(body)] {
    expect reply.status() == 409 and reply.text_at("code") == code
  }

  expect configuration_rows() == rows
}

pub fn Firm.expect_same_plan(self, body: Str, other_body: Str) {
  plan = @preview(body)
  expect plan.status() == 200 and plan.body == @preview(other_body).body
}

// Makes a change, which has to do what its preview says, and returns one line of its summary.
pub fn Firm.step(self, body: Str, name: Str) -> Text {
  previewed = @preview(body)
  expect @try_change(as_previewed(body, previewed)).body == previewed.body
  summary(previewed).lines().filter_map(line => line.strip_prefix("{name}: ")).join("")
}
