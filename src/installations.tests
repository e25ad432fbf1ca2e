import keys
import tasks
import server/scenarios { Reply, kill, start }
import server/test_db
import ./definitions { Choice, Choices, Days, Definition, Label, Manifest, PickList, Rule }
import ./market { firm_with, first_tiers, list, only_tiers, renewal, shop_tiers, tiers_and }
import ./samples { choice_of, field, loyalty, pick_list, rule, view }
import ./scene { Firm, after, change, lock_table, new_client, new_firm, race, with_server }

with scenarios
with keys.Keys, keys.KeyChecks = scene.fake_keys()

fn configuration_rows() -> List<List<Text?>> {
  test_db.rows("select * from piece order by name")
    + test_db.rows("select * from piece_use order by piece, used")
    + test_db.rows("select * from installation order by add_on")
    + test_db.rows("select * from field_value")
}

test "installing and removing leaves even the rows as they were" {
  with_server(() => {
    acme = firm_with([], on_offer: ["loyalty", "billing"])
    acme.build("tiers", pick_list(["mine"]))
    acme.make(change("install", "billing", 1))
    acme.enter("ann", `{"renews":"2027-05-01"}`)
    (shown, rows) = (acme.configuration().body, configuration_rows())

    acme.make(change("install", "loyalty", 1))
    expect acme.piece_names() == "due members renewal renews tier tiers"
    expect acme.configuration().json_at("add_ons") == `{"billing":1,"loyalty":1}`
    acme.make(change("remove", "loyalty"))
    expect acme.configuration().body == shown and configuration_rows() == rows
  })
}

test "a removal hands over a field that holds data, with its pick list" {
  with_server(() => {
    acme = firm_with(["loyalty"])
    acme.enter("ann", `{"tier":"gold"}`)
    acme.make(change("remove", "loyalty"))
    expect acme.piece_names() == "tier tiers"
    expect acme.configuration().text_at("pieces.tier.owner") == "customer"
    expect acme.record("ann").json_at("values") == `{"tier":"gold"}`
  })
}

test "a confirmation deletes only the data that it names, and only if its count is right" {
  with_server(() => {
    acme = firm_with(["loyalty"])
    acme.enter("ann", `{"tier":"gold","renews":"2027-05-01"}`)
    stale = acme.try_change(change("remove", "loyalty", delete_data: [("tier", 2)]))
    expect stale.text_at("code") == "stale_confirmation" and stale.json_at("pieces") == `["tier"]`

    acme.make(change("remove", "loyalty", delete_data: [("tier", 1)]))
    expect acme.piece_names() == "renews"
    expect acme.record("ann").json_at("values") == `{"renews":"2027-05-01"}`
  })
}

test "a confirmed field keeps its data if another add-on ships it" {
  with_server(() => {
    acme = firm_with(["loyalty", "billing"])
    acme.enter("ann", `{"renews":"2027-05-01"}`)
    acme.make(change("remove", "loyalty", delete_data: [("renews", 1)]))
    expect acme.record("ann").json_at("values") == `{"renews":"2027-05-01"}`
    expect acme.delete_piece("due").text_at("code") == "shipped"
  })
}

test "an upgrade keeps a changed view, and holds back a list until its option is free" {
  with_server(() => {
    acme = firm_with(["loyalty"])
    acme.build("members", view(["renews"], "Mine"))
    acme.build("tiers", loyalty()["tiers"])  // This changes nothing, so it's still the add-on's.
    acme.enter("ann", `{"tier":"gold"}`)

    acme.make(change("upgrade", "loyalty", 2))
    expect acme.piece_names() == "members points renews tier tiers"
    expect acme.definition("members") == view(["renews"], "Mine")
    expect acme.definition("tiers") == pick_list(["silver", "gold"])

    acme.enter("ann", `{"tier":"silver"}`)
    acme.make(change("upgrade", "loyalty", 2))
    expect acme.definition("tiers") == pick_list(["silver"])
  })
}

test "a change that makes no sense is refused, and leaves no trace" {
  with_server(() => {
    acme = firm_with([], on_offer: ["loyalty", "billing"])
    acme.make(change("install", "loyalty", 2))
    zenith = new_firm("Zenith")
    zenith.build("renews", field(:text))
    rows = configuration_rows()

    expect acme.try_change(change("install", "loyalty", 2)).text_at("code") == "installed"
    expect acme.try_change(change("upgrade", "loyalty", 1)).text_at("code") == "downgrade"
    expect acme.try_change(change("upgrade", "billing", 1)).text_at("code") == "not_installed"
    expect acme.try_change(change("remove", "billing")).text_at("code") == "not_installed"
    expect acme.try_change(change("upgrade", "loyalty", 3)).status() == 404
    expect acme.try_change(change("upgrade", "loyalty")).status() == 400
    expect acme.member.post("{acme.path}/changes", change("remove", "loyalty")).status() == 403
    expect zenith.try_change(change("install", "loyalty", 1)).json_at("pieces") == `["renews"]`
    expect configuration_rows() == rows
  })
}

// A line for each step, with "!" for a conflict.
fn summary(reply: Reply) -> Text {
  json.decode<Plan>(reply.body).steps
    .map(step => {
      mark = if step.is_conflict { "!" } else { "" }
      (
        ["{step.piece}: {step.action.name}{mark}"] + step.reasons.map(reason => Text(reason.name))
      ).join(" ")
    })
    .join("\n")
}

fn as_previewed(body: Str, previewed: Reply) -> Text {
  json.encode(Change { ..json.decode<Change>(body), plan_id: previewed.text_at("plan_id") })
}

test "a removal's preview says what happens to each piece and why, and changes nothing" {
  with_server(() => {
    acme = firm_with(["loyalty", "billing"])
    acme.build("mine", view(["tier"]))
    acme.enter("ann", `{"tier":"gold"}`)
    rows = configuration_rows()

    previewed = acme.preview(change("remove", "loyalty"))
    expect summary(previewed) == """
      members: delete
      renewal: delete
      renews: leave_shared shared in_use
      tier: hand_over! holds_data in_use
      tiers: hand_over! in_use
      """
    expect previewed.json_at("steps.2.shared_with") == `["billing"]`
    expect previewed.json_at("steps.3.used_by") == `["mine"]`
      and previewed.int_at("steps.3.values") == 1
    expect previewed.int_at("conflicts") == 2 and configuration_rows() == rows

    expect acme.member.post("{acme.path}/previews", change("remove", "loyalty")).status() == 403
    expect acme.try_change(change("remove", "loyalty")).body == previewed.body
  })
}

test "an upgrade conflicts only where the publisher has changed something too" {
  with_server(() => {
    acme = firm_with(["loyalty"])
    acme.build("renews", field(:date, "Mine"))
    acme.build("members", view(["renews"], "Mine"))
    expect summary(acme.preview(change("upgrade", "loyalty", 2))) == """
      members: keep! owned_by_customer
      points: create
      renewal: delete
      renews: keep owned_by_customer
      tier: keep
      tiers: replace
      """
  })
}

test "an installation's preview says that a list which it would share has a chosen option" {
  with_server(() => {
    acme = firm_with([], on_offer: ["loyalty"])
    acme.build("tiers", pick_list(["bronze"]))
    acme.build("tier", loyalty()["tier"])
    acme.enter("ann", `{"tier":"bronze"}`)
    expect summary(acme.preview(change("install", "loyalty", 1)))
      .ends_with("tiers: keep! owned_by_customer holds_data")
  })
}

test "a change is refused if it's no longer what was previewed, but not for more of the same data" {
  with_server(() => {
    (acme, removal) = (firm_with(["loyalty"]), change("remove", "loyalty"))
    first = acme.preview(removal)
    acme.enter("ann", `{"tier":"gold"}`)
    expect acme.try_change(as_previewed(removal, first)).text_at("code") == "stale_plan"

    second = acme.preview(removal)
    acme.enter("bo", `{"tier":"gold"}`)
    acme.make(as_previewed(removal, second))
  })
}

test "a plan's id depends on its decisions and on the values that it deletes, and not on counts" {
  (removal, step) = (
    Change { action: :remove, add_on: "a" },
    Step { piece: "p", action: :delete, is_conflict: false },
  )
  plans = [
    plan_of(removal, 1, [], ""),
    plan_of(removal, 1, [], "7"),
    plan_of(removal, 2, [], ""),
    plan_of(Change { ..removal, add_on: "b" }, 1, [], ""),
    plan_of(Change { ..removal, action: :upgrade, version: 1 }, 1, [], ""),
  ]
    + [
      step,
      Step { ..step, piece: "q" },
      Step { ..step, action: :hand_over },
      Step { ..step, is_conflict: true },
      Step { ..step, reasons: [:in_use] },
      Step { ..step, shared_with: ["b"] },
      Step { ..step, current: field(:text) },
      Step { ..step, proposed: field(:text) },
      Step { ..step, merged: field(:text) },
      Step { ..step, used_by: ["q"] },
    ].map(changed => plan_of(removal, 1, [changed], ""))

  expect Set.of(plans.map(plan => plan.plan_id)).size == plans.size
  expect plan_of(removal, 1, [Step { ..step, values: 7 }], "").plan_id
    == plan_of(removal, 1, [step], "").plan_id
}

test "an adopted piece outlasts an upgrade and a removal, with what it uses" {
  with_server(() => {
    acme = firm_with(["loyalty"])
    expect acme.set_owner("members", "customer").status() == 204
    acme.make(change("upgrade", "loyalty", 2))
    acme.make(change("remove", "loyalty"))
    expect acme.piece_names() == "members renews tier tiers"
    expect acme.definition("members") == loyalty()["members"]
    expect acme.set_owner("members", "add_on").text_at("code") == "not_shipped"
  })
}

test "a piece that's given back is replaced by the next upgrade" {
  with_server(() => {
    acme = firm_with(["loyalty"])
    acme.build("members", view(["renews"], "Mine"))
    expect acme.set_owner("members", "add_on").status() == 204
    expect acme.definition("members") == view(["renews"], "Mine")
    acme.make(change("upgrade", "loyalty", 1))
    expect acme.definition("members") == loyalty()["members"]
  })
}

// That's about how long it takes to delete a million values from each of 70 fields.
test "a confirmed removal may take 45 s" {
  with_server(() => {
    acme = firm_with(["loyalty"])
    acme.enter("ann", `{"tier":"gold"}`)
    (_, removal) = tasks.all(
      () => lock_table("field_value", 46s),
      () => after(1s, () => acme.try_change(change("remove", "loyalty", delete_data: [
        ("tier", 1),
      ]))),
    )

    expect removal.status() == 200 and acme.piece_names() == ""
  })
}

// ## Confirming with a preview's id

// Two records have notes.
fn firm_with_notes() -> Firm {
  acme = firm_with(["crm"])
  acme.enter("bo", `{"notes":"call back","score":1}`)
  acme.enter("cy", `{"notes":"paid"}`)
  acme
}

const refund: Str = `{"notes":"refund of 900 agreed"}`

fn removal_of_notes() -> Text { change("remove", "crm", delete_data: [("notes", 2)]) }

// Previews a change, and returns the body that confirms it.
fn Firm.confirmation(self, body: Str) -> Text { as_previewed(body, @preview(body)) }

fn Firm.expect_refused(self, body: Str, code: Str) {
  rows = configuration_rows()
  for reply in [@preview(body), @try_change(body)] {
    expect reply.status() == 409 and reply.text_at("code") == code
  }

  expect configuration_rows() == rows
}

test "a value that's changed after a preview is only deleted after another" {
  body = each(removal_of_notes(), change("upgrade", "crm", 2, delete_data: [("notes", 2)]))
  with_server(() => {
    acme = firm_with_notes()
    confirmation = acme.confirmation(body)
    acme.enter("cy", refund)
    acme.expect_refused(confirmation, "stale_plan")
    expect acme.configuration().json_at("add_ons") == `{"crm":1}`
    expect acme.record("cy").json_at("values") == refund

    acme.make(acme.confirmation(body))
    expect acme.piece_names() == "score" and acme.record("cy").json_at("values") == `{}`
  })
}

test "a plan is stale once a value that it would delete is on another record" {
  with_server(() => {
    acme = firm_with_notes()
    confirmation = acme.confirmation(removal_of_notes())
    expect acme.member.delete("{acme.path}/records/cy").status() == 204
    acme.enter("di", `{"notes":"paid"}`)
    acme.expect_refused(confirmation, "stale_plan")
  })
}

test "a plan is stale once two records have exchanged values that it would delete" {
  with_server(() => {
    acme = firm_with_notes()
    confirmation = acme.confirmation(removal_of_notes())
    acme.enter("bo", `{"notes":"paid","score":1}`)
    acme.enter("cy", `{"notes":"call back"}`)
    acme.expect_refused(confirmation, "stale_plan")
  })
}

test "another value makes the count stale, and correcting the count doesn't revive the plan" {
  with_server(() => {
    acme = firm_with_notes()
    previewed = acme.preview(removal_of_notes())
    acme.enter("di", `{"notes":"new"}`)
    acme.expect_refused(as_previewed(removal_of_notes(), previewed), "stale_confirmation")

    corrected = change("remove", "crm", delete_data: [("notes", 3)])
    acme.expect_refused(as_previewed(corrected, previewed), "stale_plan")
  })
}

test "a plan outlasts work on other fields and in other tenants, and a restart" {
  with_server(() => {
    (acme, zenith) = (firm_with_notes(), new_firm("Zenith"))
    zenith.make(change("install", "crm", 1))
    confirmation = acme.confirmation(removal_of_notes())
    acme.enter("bo", `{"notes":"call back","score":2}`)
    acme.enter("di", `{"score":5}`)
    zenith.enter("cy", refund)
    kill()
    start([])

    acme.make(confirmation)
    expect acme.piece_names() == "score"
    expect acme.configuration().text_at("pieces.score.owner") == "customer"
    expect acme.member.get("{acme.path}/records").json_at("items")
      == `[{"id":"bo","values":{"score":2}},{"id":"cy","values":{}},{"id":"di","values":{"score":5}}]`
  })
}

test "a plan outlasts work on a field that stays though it was confirmed" {
  with_server(() => {
    acme = firm_with_notes()
    acme.build("mine", view(["notes"]))
    confirmation = acme.confirmation(removal_of_notes())
    acme.enter("cy", refund)
    acme.make(confirmation)
    expect acme.configuration().text_at("pieces.notes.owner") == "customer"
    expect acme.record("bo").text_at("values.notes") == "call back"
    expect acme.record("cy").json_at("values") == refund
  })
}

test "a plan outlasts the first value and the last in a field that stays either way" {
  with_server(() => {
    acme = firm_with_notes()
    acme.build("mine", view(["score"]))
    with_score = acme.confirmation(removal_of_notes())
    acme.enter("bo", `{"notes":"call back"}`)
    expect acme.preview(with_score).status() == 200

    without_score = acme.confirmation(removal_of_notes())
    acme.enter("di", `{"score":5}`)
    acme.make(without_score)
    expect acme.record("di").json_at("values") == `{"score":5}`
  })
}

test "a change with no plan_id goes by the count alone" {
  with_server(() => {
    acme = firm_with_notes()
    expect acme.preview(removal_of_notes()).status() == 200
    acme.enter("cy", refund)
    acme.make(removal_of_notes())
    expect acme.piece_names() == "score" and acme.record("cy").json_at("values") == `{}`
  })
}

test "a number is the same value however it's spelled, and a text is just its characters" {
  (name, was, now, is_same) = each(
    ("score", "12.50", "12.5", true),
    ("score", "100", "1.0E+2", true),
    ("score", "-0.0", "0", true),
    ("score", "1e-99999", "1e-99999", true),
    ("score", "1", "-1", false),
    ("score", "10", "100", false),
    ("score", "9007199254740992", "9007199254740993", false),
    ("score", "1E-99999", "2E-99999", false),
    ("notes", `"é"`, `"\u00e9"`, true),
    ("notes", `"12.50"`, `"12.5"`, false),
    ("notes", `"paid"`, `"Paid"`, false),
    ("notes", `""`, `" "`, false),
  )

  with_server(() => {
    acme = firm_with_notes()
    acme.enter("bo", "\{}")
    acme.enter("cy", "\{\"{name}\":{was}}")
    confirmation = acme.confirmation(change("remove", "crm", delete_data: [(name, 1)]))
    acme.enter("cy", "\{\"{name}\":{now}}")
    if is_same { acme.make(confirmation) } else { acme.expect_refused(confirmation, "stale_plan") }
  })
}

test "the last character of the longest values counts" {
  (name, opening, closing) = each(("notes", `"`, `"`), ("score", "0.", ""))
  digits = "1".repeat(if name == "notes" { 9_999 } else { 60_000 })
  with_server(() => {
    acme = firm_with_notes()
    acme.enter("bo", "\{}")
    acme.enter("cy", "\{\"{name}\":{opening}{digits}1{closing}}")
    confirmation = acme.confirmation(change("remove", "crm", delete_data: [(name, 1)]))
    acme.enter("cy", "\{\"{name}\":{opening}{digits}2{closing}}")
    acme.expect_refused(confirmation, "stale_plan")
  })
}

test "a plan is stale while a record has exchanged two fields' values, and not once they're back" {
  with_server(() => {
    acme = new_firm("Acme")
    scene.offer(new_client("Sam", "publisher"), "span", [
      Map.of_pairs([("from", field(:number)), ("to", field(:number))]),
    ])

    acme.make(change("install", "span", 1))
    acme.enter("bo", `{"from":1,"to":2}`)
    confirmation =
      acme.confirmation(change("remove", "span", delete_data: [("from", 1), ("to", 1)]))
    acme.enter("bo", `{"from":2,"to":1}`)
    acme.expect_refused(confirmation, "stale_plan")

    acme.enter("bo", `{"to":2,"from":1}`)
    acme.make(confirmation)
  })
}

test "a value that's changed during a confirmation is either kept or refused" {
  with_server(() => {
    acme = firm_with_notes()
    confirmation = acme.confirmation(removal_of_notes())
    statuses = race(() => acme.try_change(confirmation), () => acme.put_record("cy", refund))

    values = acme.record("cy").json_at("values")
    expect (statuses, values) == ((409, 204), refund) or (statuses, values) == ((200, 409), `{}`)
  })
}

// ## Merging

fn levels_with_staff() -> Definition { list("Levels", ["silver", "gold", "staff", "platinum"]) }

// Makes a change, which has to do what its preview says, and returns one line of its summary.
fn Firm.step(self, body: Str, name: Str) -> Text {
  previewed = @preview(body)
  expect @try_change(as_previewed(body, previewed)).body == previewed.body
  summary(previewed).lines().filter_map(line => line.strip_prefix("{name}: ")).join("")
}

fn Firm.owner(self, name: Str) -> Text { @configuration().text_at("pieces.{name}.owner") }

test "a merged list has my option and the publisher's, and merging again changes nothing" {
  with_server(() => {
    acme = firm_with(["rewards"])
    acme.build("tiers", tiers_and(["staff"]))
    expect json.decode<Step>(
      acme.preview(change("upgrade", "rewards", 2, merge: ["tiers"])).json_at("steps.6")
    )
      == Step {
        piece: "tiers",
        action: :merge,
        is_conflict: false,
        current: tiers_and(["staff"]),
        proposed: list("Levels", ["silver", "gold", "platinum"]),
        merged: levels_with_staff(),
      }

    expect acme.step(change("upgrade", "rewards", 2, merge: ["tiers"]), "tiers") == "merge"
    expect acme.definition("tiers") == levels_with_staff() and acme.owner("tiers") == "customer"
    acme.enter("ann", `{"tier":"platinum"}`)

    rows = configuration_rows()
    expect acme.step(change("upgrade", "rewards", 2, merge: ["tiers"]), "tiers") == "merge"
    expect configuration_rows() == rows
  })
}

test "an option that's chosen after a merge's preview makes it stale, and then stays" {
  with_server(() => {
    acme = firm_with(["rewards"])
    acme.build("tiers", tiers_and(["staff"]))
    confirmation = acme.confirmation(change("upgrade", "rewards", 2, merge: ["tiers"]))
    acme.enter("ann", `{"tier":"bronze"}`)
    acme.expect_refused(confirmation, "stale_plan")

    expect acme.step(change("upgrade", "rewards", 2, merge: ["tiers"]), "tiers")
      == "merge! holds_data"
    expect acme.definition("tiers")
      == list("Levels", ["bronze", "silver", "gold", "staff", "platinum"])
  })
}

test "a column that a merge drops no longer keeps its field, but data still does" {
  (is_merging, has_fax, columns, fate) = each(
    (true, false, view(["tier", "points"], "Our people"), "delete"),
    (true, true, view(["tier", "points"], "Our people"), "hand_over! holds_data"),
    (false, false, view(["tier", "fax"], "Our people"), "hand_over! in_use"),
  )

  with_server(() => {
    acme = firm_with(["rewards"])
    acme.build("members", view(["tier", "fax"], "Our people"))
    if has_fax { acme.enter("ann", `{"fax":"555"}`) }
    body = if is_merging {
      change("upgrade", "rewards", 2, merge: ["members"])
    } else {
      change("upgrade", "rewards", 2)
    }

    expect acme.step(body, "fax") == fate and acme.definition("members") == columns
    expect acme.piece_names().contains("fax") == (fate != "delete")
    if has_fax { expect acme.record("ann").text_at("values.fax") == "555" }
  })
}

test "a setting that we both changed stays mine, and one that I didn't is the publisher's" {
  (mine, expected, step) = each(
    (renewal("Call them", 30), renewal("Call them", 30), "merge! both_changed"),
    (renewal("Phone", 7), renewal("Phone", 14), "merge"),
  )

  with_server(() => {
    acme = firm_with(["rewards"])
    acme.build("renewal", mine)
    expect acme.step(change("upgrade", "rewards", 2, merge: ["renewal"]), "renewal") == step
    expect acme.definition("renewal") == expected

    // What stayed is my own change from now on.
    expect acme.step(change("upgrade", "rewards", 3, merge: ["renewal"]), "renewal") == "merge"
    expect acme.definition("renewal") == expected
  })
}

test "I can merge later, after a restart, and an option that I took off doesn't come back" {
  with_server(() => {
    acme = firm_with(["rewards"])
    acme.build("tiers", tiers_and(["staff"]))
    acme.make(change("upgrade", "rewards", 2))
    kill()
    start([])

    expect acme.step(change("upgrade", "rewards", 2, merge: ["tiers"]), "tiers") == "merge"
    expect acme.definition("tiers") == levels_with_staff()
    acme.build("tiers", list("Levels", ["silver", "gold", "staff"]))
    acme.make(change("upgrade", "rewards", 3, merge: ["tiers"]))
    expect acme.definition("tiers") == list("Levels", ["silver", "gold", "staff", "diamond"])
  })
}

test "a merge that doesn't fit leaves the piece and its base, and can be tried again" {
  with_server(() => {
    acme = firm_with(["rewards"])
    added = List.filled_by(247, n => Choice("mine {n}"))
    mine = list("Tiers", ["bronze", "silver", "gold"] + added)
    acme.build("tiers", mine)
    acme.enter("ann", `{"tier":"bronze"}`)
    for _ in 0..2 {
      expect acme.step(change("upgrade", "rewards", 2, merge: ["tiers"]), "tiers")
        == "keep! does_not_fit"
      expect acme.definition("tiers") == mine
      expect acme.configuration().int_at("add_ons.rewards") == 2
    }

    expect acme.member.delete("{acme.path}/records/ann").status() == 204
    acme.make(change("upgrade", "rewards", 2, merge: ["tiers"]))
    expect acme.definition("tiers") == list("Levels", ["silver", "gold"] + added + ["platinum"])
  })
}

test "a piece that was handed over has no base, so a merge only adds to it" {
  with_server(() => {
    acme = firm_with(["rewards"])
    acme.enter("ann", `{"tier":"gold"}`)
    acme.make(change("remove", "rewards"))
    acme.make(change("install", "rewards", 2))
    expect acme.step(change("upgrade", "rewards", 2, merge: ["tiers"]), "tiers") == "merge"
    expect acme.definition("tiers") == list("Tiers", ["bronze", "silver", "gold", "platinum"])
  })
}

test "only an upgrade merges, only what it ships, and not what another add-on defines differently" {
  with_server(() => {
    acme = firm_with(["rewards", "mirror"])
    acme.build("tiers", tiers_and(["staff"]))
    acme.expect_refused(change("upgrade", "rewards", 2, merge: ["fax"]), "not_shipped")
    expect acme.preview(change("upgrade", "rewards", 2, merge: ["fax", "tiers", "fax"]))
        .json_at("pieces")
      == `["fax"]`

    rows = configuration_rows()
    for body in [
      change("remove", "rewards", merge: ["tiers"]),
      change("remove", "rewards", merge: []),
      change("install", "rewards", 2, merge: ["tiers"]),
    ] {
      expect acme.preview(body).status() == 400 and acme.try_change(body).status() == 400
    }

    expect configuration_rows() == rows
    expect acme.step(change("upgrade", "rewards", 2, merge: ["tiers"]), "tiers")
      == "leave_shared! owned_by_customer shared"
    expect acme.definition("tiers") == tiers_and(["staff"])
  })
}

test "a named piece that isn't mine, or matches the release, gets the plan that it would anyway" {
  with_server(() => {
    acme = firm_with(["rewards"])
    acme.build("renewal", renewal("Call them", 14))
    expect acme.preview(change("upgrade", "rewards", 2, merge: ["tiers", "renewal", "points"])).body
      == acme.preview(change("upgrade", "rewards", 2)).body
  })
}

test "a piece is merged if another add-on agrees with the release, even as that first ships it" {
  with_server(() => {
    acme = firm_with(["rewards"])
    acme.build("tiers", tiers_and(["staff"]))
    scene.offer(new_client("Sam", "publisher"), "latecomer", [Map(), only_tiers(first_tiers())])

    acme.make(change("install", "latecomer", 1))
    body = change("upgrade", "latecomer", 2, merge: ["tiers"])
    expect acme.preview(body).json_at("steps.0.shared_with") == `["rewards"]`
    expect acme.step(body, "tiers") == "merge"
  })
}

test "a piece that I built gets no base by being given to an add-on and taken back" {
  with_server(() => {
    _ = firm_with(["rewards"])
    zenith = new_firm("Zenith")
    zenith.build("tiers", list("Mine", ["staff"]))
    zenith.make(change("install", "rewards", 2))
    for owner in ["add_on", "customer"] { expect zenith.set_owner("tiers", owner).status() == 204 }
    zenith.make(change("upgrade", "rewards", 2, merge: ["tiers"]))
    expect zenith.definition("tiers") == list("Mine", ["staff", "silver", "gold", "platinum"])
  })
}

test "an option that's chosen while a merge drops it is either kept or refused" {
  with_server(() => {
    acme = firm_with(["rewards"])
    acme.build("tiers", tiers_and(["staff"]))
    statuses = race(
      () => acme.try_change(change("upgrade", "rewards", 2, merge: ["tiers"])),
      () => acme.put_record("ann", `{"tier":"bronze"}`),
    )

    with_bronze = list("Levels", ["bronze", "silver", "gold", "staff", "platinum"])
    outcome = (statuses, acme.definition("tiers"))
    expect outcome == ((200, 204), with_bronze) or outcome == ((200, 409), levels_with_staff())
  })
}

// ## Extending a shared list

fn installing(add_on: Str) -> Text { change("install", add_on, 1) }

fn offer_tiers(add_on: Str, options: Choices) {
  scene.offer(new_client("Sam", "publisher"), add_on, [only_tiers(list("Tiers", options))])
}

test "an installation adds the options that a shared list lacks, and records can choose them" {
  with_server(() => {
    acme = firm_with(["ranks"], on_offer: ["shop"])
    plan = json.decode<Plan>(acme.try_change(installing("shop")).body)
    expect plan.conflicts == 0
      and plan.steps[1] == Step {
        piece: "tiers",
        action: :extend,
        is_conflict: false,
        shared_with: ["ranks"],
        current: first_tiers(),
        proposed: shop_tiers(),
        merged: tiers_and(["trade", "vip"]),
      }

    expect acme.definition("tiers") == tiers_and(["trade", "vip"])
    expect acme.owner("tiers") == "add_on"
    acme.enter("ann", `{"shop_tier":"trade","tier":"vip"}`)
  })
}

test "an extension's preview changes nothing, and is stale once another has added options" {
  with_server(() => {
    acme = firm_with(["ranks"], on_offer: ["shop", "guild"])
    rows = configuration_rows()
    confirmation = acme.confirmation(installing("shop"))
    expect configuration_rows() == rows

    acme.make(installing("guild"))
    expect acme.definition("tiers") == tiers_and(["vip", "founder"])
    acme.expect_refused(confirmation, "stale_plan")
    expect acme.step(installing("shop"), "tiers") == "extend"
    expect acme.definition("tiers") == tiers_and(["vip", "founder", "trade"])
  })
}

test "a list that I've adopted isn't extended" {
  with_server(() => {
    acme = firm_with(["ranks"], on_offer: ["shop"])
    expect acme.set_owner("tiers", "customer").status() == 204
    expect acme.step(installing("shop"), "tiers") == "leave_shared! owned_by_customer shared"
    expect acme.definition("tiers") == first_tiers()
  })
}

test "a list that lacks no option isn't extended, and nor is a view" {
  with_server(() => {
    acme = firm_with(["ranks"])
    scene.offer(new_client("Sam", "publisher"), "codes", [
      Map.of_pairs([
        ("tiers", list("Tiers", ["gold", "silver"])),
        ("code", field(:text)),
        ("members", view(["code"])),
      ]),
    ])

    expect summary(acme.try_change(installing("codes"))) == """
      code: create
      members: leave_shared! shared
      tiers: leave_shared! shared
      """
    expect acme.definition("tiers") == first_tiers()
    expect acme.definition("members") == view(["tier"])
  })
}

test "a list is extended to 250 options, and past that gets none" {
  (count, has_chosen) = (each(247, 248), each(false, true))
  added = List.filled_by(count, n => Choice("new {n}"))
  with_server(() => {
    acme = firm_with(["ranks"])
    if has_chosen { acme.enter("ann", `{"tier":"bronze"}`) }
    offer_tiers("many", ["gold"] + added)
    outcome = (acme.step(installing("many"), "tiers"), acme.definition("tiers"))
    expect outcome
      == if count == 247 {
        ("extend", tiers_and(added))
      } else {
        ("leave_shared! does_not_fit", first_tiers())
      }

    expect acme.configuration().int_at("add_ons.many") == 1
  })
}

test "an extended list outlasts a restart, and an upgrade of its first add-on" {
  with_server(() => {
    acme = firm_with(["ranks", "shop"])
    kill()
    start([])
    expect acme.step(change("upgrade", "ranks", 2), "tiers") == "leave_shared! shared"
    expect acme.definition("tiers") == tiers_and(["trade", "vip"])
  })
}

test "an upgrade that first ships a list doesn't extend it, and its publisher counts a conflict" {
  with_server(() => {
    (acme, sam) = (firm_with(["ranks"]), new_client("Sam", "publisher"))
    scene.offer(sam, "codes", [
      Map.of_pairs([("code", field(:text))]),
      Map.of_pairs([("code", field(:text)), ("tiers", shop_tiers())]),
    ])

    acme.make(installing("codes"))
    expect sam.get("/add-ons/codes/releases/2/conflicts").int_at("conflicting") == 1
    expect acme.step(change("upgrade", "codes", 2), "tiers") == "leave_shared! shared"
    expect acme.definition("tiers") == first_tiers()
  })
}

test "a removal shows that it takes back the added options, and leaves even the rows as they were" {
  with_server(() => {
    acme = firm_with(["ranks"], on_offer: ["shop"])
    acme.enter("ann", `{"tier":"bronze"}`)
    (shown, rows) = (acme.configuration().body, configuration_rows())
    acme.make(installing("shop"))
    kill()
    start([])

    plan = json.decode<Plan>(acme.try_change(change("remove", "shop")).body)
    expect plan.conflicts == 0
      and plan.steps[1] == Step {
        piece: "tiers",
        action: :retract,
        is_conflict: false,
        reasons: [:shared, :in_use],
        shared_with: ["ranks"],
        current: tiers_and(["trade", "vip"]),
        merged: first_tiers(),
        used_by: ["tier"],
      }

    expect acme.configuration().body == shown and configuration_rows() == rows
  })
}

test "an added option that's chosen after a removal's preview makes it stale, and stays for good" {
  with_server(() => {
    acme = firm_with(["ranks", "shop"], on_offer: ["guild"])
    confirmation = acme.confirmation(change("remove", "shop"))
    acme.enter("ann", `{"tier":"gold"}`)
    expect acme.preview(confirmation).status() == 200
    acme.enter("ann", `{"tier":"vip"}`)
    acme.expect_refused(confirmation, "stale_plan")
    acme.make(change("remove", "shop"))
    expect acme.definition("tiers") == tiers_and(["vip"])

    acme.enter("ann", `{}`)
    acme.make(installing("guild"))
    acme.make(change("remove", "guild"))
    expect acme.definition("tiers") == tiers_and(["vip"])
  })
}

test "an added option stays if it's chosen only in a field that the removal deletes" {
  with_server(() => {
    acme = firm_with(["ranks", "shop"])
    acme.enter("ann", `{"shop_tier":"trade"}`)
    acme.make(change("remove", "shop", delete_data: [("shop_tier", 1)]))
    expect acme.piece_names() == "members tier tiers"
    expect acme.definition("tiers") == tiers_and(["trade"])
  })
}

test "an added option stays for an add-on that has since been installed or upgraded to ship it" {
  is_upgrade = each(false, true)
  with_server(() => {
    acme = firm_with(["ranks"], on_offer: ["shop"])
    scene.offer(new_client("Sam", "publisher"), "lounge", [
      Map(),
      only_tiers(list("Tiers", ["vip"])),
    ])

    if is_upgrade { acme.make(installing("lounge")) }
    acme.make(installing("shop"))
    acme.make(change(if is_upgrade { "upgrade" } else { "install" }, "lounge", 2))
    expect acme.step(change("remove", "shop"), "tiers") == "retract shared in_use"
    expect acme.definition("tiers") == tiers_and(["vip"])
    acme.make(change("remove", "lounge"))
    expect acme.definition("tiers") == first_tiers()
  })
}

test "a removal takes back an option that another add-on shipped already, and went without" {
  with_server(() => {
    acme = firm_with(["ranks"])
    acme.enter("ann", `{"tier":"bronze"}`)
    expect acme.step(change("upgrade", "ranks", 2), "tiers") == "keep! holds_data"
    offer_tiers("metals", ["platinum"])
    rows = configuration_rows()

    expect acme.step(installing("metals"), "tiers") == "extend"
    acme.make(change("remove", "metals"))
    expect configuration_rows() == rows
  })
}

test "a removal takes nothing off a list that I've changed since, even if I gave it back" {
  owner = each("customer", "add_on")
  with_server(() => {
    acme = firm_with(["ranks", "shop"])
    acme.build("tiers", list("Tiers", ["vip"]))
    expect acme.set_owner("tiers", owner).status() == 204
    acme.make(change("remove", "shop"))
    expect acme.definition("tiers") == list("Tiers", ["vip"])
  })
}

test "two installations at once both get their options" {
  with_server(() => {
    acme = firm_with(["ranks"], on_offer: ["shop", "guild"])
    statuses =
      race(() => acme.try_change(installing("shop")), () => acme.try_change(installing("guild")))

    tiers = acme.definition("tiers")
    expect statuses == (200, 200)
    expect tiers == tiers_and(["trade", "vip", "founder"])
      or tiers == tiers_and(["vip", "founder", "trade"])
  })
}

test "an option that's chosen while a removal takes it back is either kept or refused" {
  with_server(() => {
    acme = firm_with(["ranks", "shop"])
    statuses = race(
      () => acme.try_change(change("remove", "shop")),
      () => acme.put_record("ann", `{"tier":"vip"}`),
    )

    outcome = (statuses, acme.definition("tiers"))
    expect outcome == ((200, 204), tiers_and(["vip"])) or outcome == ((200, 409), first_tiers())
  })
}

// ## Merging a list that was extended

// Removes ranks, merges shop's list with no conflict, and returns the options.
fn Firm.switch_to_shop(self, version: Version) -> List<Choice> {
  @make(change("remove", "ranks"))
  expect @step(change("upgrade", "shop", version, merge: ["tiers"]), "tiers") == "merge"
  :pick_list(merged) = @definition("tiers") else panic("it's a list")
  expect merged.label == "Customer tiers"
  merged.options
}

test "a merge doesn't bring back an added option that I took off, and nor does merging again" {
  with_server(() => {
    acme = firm_with(["ranks", "shop"])
    acme.build("tiers", tiers_and(["trade"]))
    expect acme.switch_to_shop(1) == ["silver", "gold", "trade"]

    rows = configuration_rows()
    expect acme.step(change("upgrade", "shop", 1, merge: ["tiers"]), "tiers") == "merge"
    expect configuration_rows() == rows
  })
}

test "an added option that I took off in a later edit stays off, even after a restart" {
  with_server(() => {
    acme = firm_with(["ranks", "shop"])
    acme.build("tiers", tiers_and(["trade", "vip", "own"]))
    acme.build("tiers", tiers_and(["trade", "own"]))
    kill()
    start([])
    expect acme.switch_to_shop(2) == ["silver", "gold", "trade", "own", "staff"]
  })
}

test "a merge adds an option that only a removal took back" {
  with_server(() => {
    acme = firm_with(["ranks", "shop"], on_offer: ["guild"])
    acme.make(change("remove", "shop"))
    expect acme.set_owner("tiers", "customer").status() == 204
    acme.make(installing("shop"))
    expect acme.switch_to_shop(1) == ["silver", "gold", "trade", "vip"]
  })
}

// Has guild offer vip in a merge, once the other add-ons are gone, and says whether the list took
// it.
fn Firm.takes_vip_from_guild(self) -> Bool {
  @make(installing("guild"))
  for add_on, _ in json.decode<Map<Text, Int>>(@configuration().json_at("add_ons")) {
    if add_on != "guild" { @make(change("remove", add_on)) }
  }

  @make(change("upgrade", "guild", 1, merge: ["tiers"]))
  @definition("tiers") is :pick_list(merged) and merged.options.has("vip")
}

fn Firm.take_off_vip(self) {
  :pick_list(tiers) = @definition("tiers") else panic("it's a list")
  expect tiers.options.has("vip")
  @build("tiers", list(tiers.label, tiers.options.filter(option => option != "vip")))
}

test "an added option that I took off stays off until the list gets another base, or loses its own" {
  (changes, comes_back): (List<Text>, Bool) = each(
    ([], false),
    ([change("upgrade", "ranks", 1, merge: ["tiers"])], false),
    ([change("upgrade", "ranks", 2, merge: ["tiers"])], true),
    ([change("remove", "ranks")], true),
  )

  with_server(() => {
    acme = firm_with(["ranks", "shop"], on_offer: ["guild"])
    acme.take_off_vip()
    acme.make(change("remove", "shop"))
    for body in changes { acme.make(body) }
    expect acme.takes_vip_from_guild() == comes_back
  })
}

test "an added option that outlasted its add-on, or even its base, stays off once I take it off" {
  gets_new_base = each(false, true)
  with_server(() => {
    acme = firm_with(["ranks", "shop"], on_offer: ["guild"])
    acme.enter("ann", `{"tier":"vip"}`)
    acme.make(change("remove", "shop"))
    acme.enter("ann", `{}`)
    expect acme.set_owner("tiers", "customer").status() == 204
    if gets_new_base { acme.make(change("upgrade", "ranks", 2, merge: ["tiers"])) }
    acme.take_off_vip()
    expect not acme.takes_vip_from_guild()
  })
}

test "an option that I took off stays off though another add-on has added it and taken it back" {
  with_server(() => {
    acme = firm_with(["ranks", "shop"], on_offer: ["guild"])
    acme.take_off_vip()
    expect acme.set_owner("tiers", "add_on").status() == 204
    rows = configuration_rows()
    expect acme.step(installing("guild"), "tiers") == "extend"
    acme.make(change("remove", "guild"))
    expect configuration_rows() == rows

    expect acme.set_owner("tiers", "customer").status() == 204
    expect not acme.takes_vip_from_guild()
  })
}

test "an added option that I took off and put back is mine, so a merge doesn't drop it" {
  with_server(() => {
    acme = firm_with(["ranks", "shop"])
    acme.take_off_vip()
    acme.build("tiers", tiers_and(["vip", "trade"]))
    acme.make(change("remove", "shop"))
    expect acme.step(change("upgrade", "ranks", 2, merge: ["tiers"]), "tiers") == "merge"
    expect acme.definition("tiers") == list("Tiers", ["silver", "gold", "vip", "trade", "platinum"])
  })
}
