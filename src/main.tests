// What has to hold across routes: under races and faults, in the database, and between tenants.
import json
import keys
import sql
import tasks
import server/access_test { Customer }
import server/db
import server/request_search
import server/scenarios
import server/test_db
import ./definitions { Definition }
import ./market { firm_with }
import ./samples { choice_of, field, loyalty, pick_list, rule, view }
import ./scene { Firm, after, change, lock_table, new_client, new_firm, race, with_server }

with scenarios
with keys.Keys, keys.KeyChecks = scene.fake_keys()

test "a value that's entered during a confirmed removal is either kept or refused" {
  with_server(() => {
    acme = firm_with(["loyalty"])
    acme.enter("ann", `{"tier":"gold"}`)
    removal = change("remove", "loyalty", delete_data: [("tier", 1)])
    statuses = race(() => acme.try_change(removal), () => acme.put_record("bo", `{"tier":"gold"}`))
    if statuses == (409, 204) {
      expect ["ann", "bo"].all(id => acme.record(id).text_at("values.tier") == "gold")
    } else {
      expect statuses == (200, 409) and acme.piece_names() == ""
    }
  })
}

test "a view that's built during a removal either keeps its field or is refused" {
  with_server(() => {
    acme = firm_with(["loyalty"])
    statuses = race(
      () => acme.try_change(change("remove", "loyalty")),
      () => acme.put_piece("mine", view(["tier"])),
    )

    expect (statuses, acme.piece_names()) is ((200, 204), "mine tier tiers") | ((200, 409), "")
  })
}

test "an option that's chosen while it's being dropped is either kept or refused" {
  with_server(() => {
    acme = firm_with(["loyalty"])
    statuses = race(
      () => acme.put_piece("tiers", pick_list(["silver"])),
      () => acme.put_record("ann", `{"tier":"gold"}`),
    )

    expect statuses is (204, 409) | (409, 204)
  })
}

test "an add-on that's installed during another's removal gets the piece that they share" {
  with_server(() => {
    acme = firm_with(["loyalty"], on_offer: ["calendar"])
    (removal, install) = (change("remove", "loyalty"), change("install", "calendar", 1))
    expect race(() => acme.try_change(removal), () => acme.try_change(install)) == (200, 200)
    expect acme.piece_names() == "renews"
    expect acme.configuration().text_at("pieces.renews.owner") == "add_on"
  })
}

test "whatever fails, a removal is done in full or not at all, and a retry gets its plan" {
  set_time_limit(5m)
  with_server(() => {
    // This publishes just one release, since a shorter set-up is given more of the faults.
    (pat, acme) = (new_client("Pat", "publisher"), new_firm("Acme"))
    scene.offer(pat, "loyalty", [loyalty()])
    acme.make(change("install", "loyalty", 1))
    acme.enter("ann", `{"tier":"gold","renews":"2027-05-01"}`)
    removal = change("remove", "loyalty", delete_data: [("tier", 1)])
    (before, plan) = (acme.configuration().body, acme.preview(removal).body)
    retrying = acme.administrator.with_header("idempotency-key", "k")

    _ = simulate(() => retrying.post("{acme.path}/changes", removal))
    if acme.configuration().body == before {
      expect acme.record("ann").text_at("values.tier") == "gold"
    } else {
      expect acme.piece_names() == "renews" and acme.configuration().json_at("add_ons") == `{}`
    }

    expect retrying.post("{acme.path}/changes", removal).body == plan
    expect acme.piece_names() == "renews"
    expect acme.record("ann").json_at("values") == `{"renews":"2027-05-01"}`
  })
}

test "each route that goes through all of a tenant's values may take minutes" {
  (method, path, body) = each(
    ("POST", "previews", change("remove", "loyalty")),
    ("POST", "changes", change("remove", "loyalty", delete_data: [("tier", 1)])),
    ("PUT", "pieces/tiers", json.encode(pick_list(["gold"]))),
    ("DELETE", "pieces/notes?delete_values=1", Text("")),
  )

  with_server(() => {
    acme = firm_with(["loyalty"])
    acme.build("notes", field(:text))
    acme.enter("ann", `{"tier":"gold","notes":"a"}`)
    patient = acme.administrator.with_timeout(10m)
    (_, reply) = tasks.all(
      () => lock_table("field_value", 9m),
      () => after(1s, () => patient.call(method, "{acme.path}/{path}", body)),
    )

    expect reply.status() < 300
  })
}

test "a publisher's count may take minutes" {
  with_server(() => {
    (pat, acme) = (new_client("Pat", "publisher"), new_firm("Acme"))
    scene.offer(pat, "loyalty", [loyalty()])
    acme.make(change("install", "loyalty", 1))
    (_, reply) = tasks.all(
      () => lock_table("field_value", 4m),
      () => after(1s, () => pat.with_timeout(5m).get("/add-ons/loyalty/removal-conflicts")),
    )

    expect reply.body == `{"installations":1,"conflicting":0}`
  })
}

test "the database itself refuses to delete a field that's in use, or that has values" {
  with_server(() => {
    acme = firm_with(["loyalty"])
    acme.build("notes", field(:text))
    acme.enter("ann", `{"notes":"kept"}`)
    with db.Pool = db.new_pool(), db.Db = test_db.of_scene() {
      for (name, constraint) in [("renews", "used_piece_exists"), ("notes", "field_exists")] {
        expect db.transaction(tx => tx.execute("delete from piece where name = {name}")) fails e
          and e.cause == :foreign_key(constraint)
      }
    }
  })
}

fn expect_broken(name: Str, statement: sql.Statement) {
  with db.Pool = db.new_pool(), db.Db = test_db.of_scene() {
    expect db.transaction(tx => tx.execute(statement)) fails e
      and e.cause == :rejected
      and "{e}".contains(name)
  }
}

fn redefine(name: Str, definition: Definition) -> sql.Statement {
  "update piece set definition = {json.AsText(definition)} where name = {name}"
}

test "the database itself refuses to lose a chosen option, or to change a piece's shape" {
  with_server(() => {
    acme = firm_with(["loyalty"])
    acme.build("last_tier", choice_of("tiers"))
    acme.build("sizes", pick_list(["gold"]))
    acme.enter("ann", `{"tier":"gold","last_tier":"silver"}`)

    expect_broken("chosen_options_stay", redefine("tiers", pick_list(["silver", "bronze"])))
    expect_broken("chosen_options_stay", redefine("tiers", pick_list(["gold"])))
    expect_broken("piece_keeps_its_shape", redefine("renews", field(:text)))
    expect_broken("piece_keeps_its_shape", redefine("tier", choice_of("sizes")))
    expect_broken("piece_keeps_its_shape", redefine("members", pick_list(["gold"])))

    // Another list may drop an option of that name.
    acme.build("sizes", pick_list(["small"]))
  })
}

test "the database itself refuses to leave a tenant less than whole" {
  with_server(() => {
    acme = firm_with(["loyalty"], on_offer: ["calendar"])
    acme.build("notes", field(:text))
    zenith = new_firm("Zenith")

    expect_broken("uses_are_recorded", redefine("members", view(["missing"])))
    expect_broken("uses_are_recorded", redefine("renewal", rule("missing")))
    expect_broken("uses_are_recorded", redefine("renewal", rule("renews", "missing")))
    expect_broken("uses_are_recorded", "delete from piece_use where piece = 'tier'")

    expect_broken("piece_has_owner", "update piece set is_customers = false")
    expect_broken("piece_has_owner", "delete from installation")
    expect_broken(
      "piece_has_owner",
      """
        insert into piece select 2, name, definition, false from piece where name = 'renews'
        """,
    )

    expect_broken("shipped_piece_exists", "insert into installation values (2, 'calendar', 1)")
    zenith.make(change("install", "calendar", 1))
    expect_broken("shipped_piece_exists", "delete from piece where tenant_id = 2")

    expect_broken("piece_has_owner", "update installation set add_on = 'calendar'")
    expect_broken("release_is_never_edited", "update release_piece set name = name || 's'")
    expect_broken("release_is_never_cut", "delete from release_piece")
  })
}

test "the database's rules can be added to rows that an older build wrote" {
  inserts: List<Sql> = [
    "insert into tenant (name) values ('Acme')",
    `insert into piece values (1, 'due', '{"kind":"field","label":"A","type":"date"}', true)`,
    `insert into piece values (1, 'all', '{"kind":"view","label":"A","columns":["due"]}', true)`,
    "insert into piece_use values (1, 'all', 'due')",
  ]

  test_db.run(main, database.Migrations.steps[..8], inserts: inserts, scene: () => {
    expect_broken("uses_are_recorded", "delete from piece_use")
    administrator = new_client("Ann", "administrator", 1)
    expect administrator.delete("/tenants/1/pieces/all").status() == 204
  })
}

test "of the pieces from before bases were kept, mine have none, and others' is their definition" {
  inserts: List<Sql> = [
    "insert into tenant (name) values ('Acme')",
    "insert into account (name, role) values ('Pat', 'publisher')",
    "insert into add_on values ('old', 1)",
    "insert into release values ('old', 1), ('old', 2)",
    `
      insert into release_piece select 'old', version, name, definition::jsonb
      from unnest(array['changed', 'given_back']) name, (values
        (1, '{"kind":"pick_list","label":"List","options":["a"]}'),
        (2, '{"kind":"pick_list","label":"List","options":["new"]}')) lists (version, definition)
      `,
    `
      with installed as (insert into installation values (1, 'old', 1))
      insert into piece
      select 1, name, '{"kind":"pick_list","label":"List","options":["a","b"]}', name = 'changed'
      from unnest(array['changed', 'given_back']) name
      `,
  ]

  test_db.run(main, database.Migrations.steps[..15], inserts: inserts, scene: () => {
    ann = new_client("Ann", "administrator", 1)
    acme = Firm { path: "/tenants/1", administrator: ann, member: ann }
    for name in ["changed", "given_back"] { acme.build(name, pick_list(["a", "b", "mine"])) }
    acme.make(change("upgrade", "old", 2, merge: ["changed", "given_back"]))
    expect acme.definition("changed") == pick_list(["a", "b", "mine", "new"])
    expect acme.definition("given_back") == pick_list(["mine", "new"])
  })
}

test "a merge leaves off an option that was added before lists remembered those, and taken off since" {
  // On the list `left`, vip stayed after a removal. On the others, extra can still take it back.
  inserts: List<Sql> = [
    "insert into tenant (name) values ('Acme')",
    "insert into account (name, role) values ('Pat', 'publisher')",
    "insert into add_on values ('old', 1), ('extra', 1)",
    "insert into release values ('old', 1), ('old', 2), ('extra', 1)",
    `
      insert into release_piece
      select add_on, version, name,
        jsonb_build_object('kind', 'pick_list', 'label', 'List', 'options', options::jsonb)
      from unnest(array['needed', 'left', 'retracted']) name, (values
        ('old', 1, '["a"]'), ('old', 2, '["a","vip","new"]'), ('extra', 1, '["vip"]')
      ) lists (add_on, version, options)
      `,
    `
      with installed as (insert into installation values (1, 'old', 1), (1, 'extra', 1))
      insert into piece
      select 1, name, '{"kind":"pick_list","label":"List","options":["a","vip"]}', name = 'left',
        '{"kind":"pick_list","label":"List","options":["a"]}',
        case when name <> 'left' then '{"extra":["vip"]}'::jsonb end
      from unnest(array['needed', 'left', 'retracted']) name
      `,
  ]

  test_db.run(main, database.Migrations.steps[..17], inserts: inserts, scene: () => {
    ann = new_client("Ann", "administrator", 1)
    acme = Firm { path: "/tenants/1", administrator: ann, member: ann }
    for name in ["needed", "left"] { acme.build(name, pick_list(["a"])) }
    acme.make(change("remove", "extra"))
    expect acme.set_owner("retracted", "customer").status() == 204
    acme.make(change("upgrade", "old", 2, merge: ["needed", "left", "retracted"]))
    for name in ["needed", "left"] { expect acme.definition(name) == pick_list(["a", "new"]) }
    expect acme.definition("retracted") == pick_list(["a", "vip", "new"])
  })
}

// Sends each route a request that works, for the tests below to copy. A customer here is a tenant,
// and the publisher of an add-on that it has.
fn set_up_customer(name: Str) -> Customer {
  (firm, publisher) = (new_firm(name), new_client("Publisher", "publisher"))
  (_, tenant) = firm.path.cut_last('/')
  add_on = "loyalty-{tenant else panic("a firm's path ends with its id")}"
  scene.offer(publisher, add_on, [loyalty()])
  for (action, version) in [
    ("install", some(1)),
    ("remove", none),
    ("install", some(1)),
    ("upgrade", some(1)),
  ] {
    _ = firm.preview(change(action, add_on, version))
    firm.make(change(action, add_on, version))
  }

  for piece in ["notes", "spare", "unwanted"] { firm.build(piece, field(:text, "{name} notes")) }
  for id in ["ann", "bo"] {
    firm.enter(id, json.object().put("notes", name).put("tier", "gold").finish())
  }

  expect firm.delete_piece("unwanted").status() == 204
  expect firm.set_owner("tier", "customer").status() == 204
  expect publisher.get("/add-ons/{add_on}/removal-conflicts").status() == 200
  expect publisher.get("/add-ons/{add_on}/releases/1/conflicts").status() == 200

  employees = [firm.administrator, firm.member]
  Customer {
    people: [firm.administrator, firm.member, publisher],
    staff: [scene.operator()],
    staff_only: ["POST /tenants", "/accounts/*"],
    refused: [
      (publisher, "/tenants/*"),
      (scene.operator(), "/tenants/:tenant/*"),
      (firm.administrator, publishers_routes),
      (firm.member, publishers_routes),
      (scene.operator(), publishers_routes),
    ],
    never_changes: [
      ([firm.member, publisher], "select * from piece"),
      ([firm.member, publisher], "select * from installation"),
      ([publisher], "select * from field_value"),
      (employees, "select * from release_piece"),
      (employees + [publisher], "select id, role, tenant_id, token_hash::text from account"),
    ],
    never_sees: [([publisher], "select definition ->> 'label' from piece where name = 'notes'")],
  }
}

const publishers_routes: Text = "/add-ons/:add_on/* except /add-ons/:add_on/releases/:version"

// This finds each route by itself, and fails if one tenant can see or change another's data, or if
// anyone can use a route that isn't for their role.
test "each route keeps tenants apart" {
  set_time_limit(5m)
  access_test.run(
    with_server,
    set_up_customer,
    [
      // Anyone may read the catalog, and any tenant may install what's in it.
      :shared_input("POST /tenants/:tenant/changes", "add_on"),
      :shared_input("POST /tenants/:tenant/previews", "add_on"),
      :shared_reply("GET /add-ons"),
      :shared("GET /add-ons/:add_on/releases/:version"),

      // This test has to repeat a request, and a name is only free once. catalog.tests tries each
      // role.
      :untested("POST /add-ons"),
    ],
    read_rows: test_db.rows,
  )
}

// The test above can't try a role on a request that only works once.
test "only a tenant's own administrator deletes its piece" {
  with_server(() => {
    (acme, zenith) = (new_firm("Acme"), new_firm("Zenith"))
    acme.build("notes", field(:text))
    for outsider in [zenith.administrator, new_client("Pat", "publisher"), scene.operator()] {
      expect outsider.delete("{acme.path}/pieces/notes").status() == 404
    }

    expect zenith.delete_piece("notes").status() == 404 and acme.piece_names() == "notes"
  })
}

test "no sequence of requests breaks a constraint or gets a 500" (seed: request_search.Seed) {
  set_time_limit(5m)
  request_search.run(with_server, seed, set_up_customer, requests: 250)
}
