// Installing, upgrading and removing, and what their previews say.
import keys
import tasks
import server/scenarios
import ./market { firm_with }
import ./samples { field, loyalty, pick_list, view }
import ./scene {
  after, as_previewed, change, configuration_rows, lock_table, new_client, new_firm, summary,
  with_server,
}

with scenarios
with keys.Keys, keys.KeyChecks = scene.fake_keys()

test "installing and removing leaves even the rows as they were" {
  with_server(() => {
    acme = firm_with([], on_offer: ["loyalty", "billing"])
    acme.build("tiers", pick_list(["mine"]))
    acme.make(change("install", "billing", 1))
    acme.enter("ann", `{"renews":"2027-05-01"}`)
    (shown, rows) = (acme.configuration().body, configuration_rows())

    acme.make(change("install", "loyalty", 1))
    expect acme.piece_names() == "due members renewal renews tier tiers"
    expect acme.configuration().json_at("add_ons") == `{"billing":1,"loyalty":1}`
    acme.make(change("remove", "loyalty"))
    expect acme.configuration().body == shown and configuration_rows() == rows
  })
}

test "a removal hands over a field that holds data, with its pick list" {
  with_server(() => {
    acme = firm_with(["loyalty"])
    acme.enter("ann", `{"tier":"gold"}`)
    acme.make(change("remove", "loyalty"))
    expect acme.piece_names() == "tier tiers"
    expect acme.configuration().text_at("pieces.tier.owner") == "customer"
    expect acme.record("ann").json_at("values") == `{"tier":"gold"}`
  })
}

test "a confirmation deletes only the data that it names, and only if its count is right" {
  with_server(() => {
    acme = firm_with(["loyalty"])
    acme.enter("ann", `{"tier":"gold","renews":"2027-05-01"}`)
    stale = acme.try_change(change("remove", "loyalty", delete_data: [("tier", 2)]))
    expect stale.text_at("code") == "stale_confirmation" and stale.json_at("pieces") == `["tier"]`

    acme.make(change("remove", "loyalty", delete_data: [("tier", 1)]))
    expect acme.piece_names() == "renews"
    expect acme.record("ann").json_at("values") == `{"renews":"2027-05-01"}`
  })
}

test "a field that doesn't exist can only be confirmed as empty" {
  with_server(() => {
    acme = firm_with(["plans"])
    acme.enter("bo", `{"tier":"gold"}`)
    with_one = change("remove", "plans", delete_data: [("ghost", 1)])
    acme.expect_refused(with_one, "stale_confirmation")
    expect acme.preview(with_one).json_at("pieces") == `["ghost"]`
    acme.expect_same_plan(
      change("remove", "plans", delete_data: [("ghost", 0)]),
      change("remove", "plans"),
    )
  })
}

test "a confirmed field keeps its data if another add-on ships it" {
  with_server(() => {
    acme = firm_with(["loyalty", "billing"])
    acme.enter("ann", `{"renews":"2027-05-01"}`)
    acme.make(change("remove", "loyalty", delete_data: [("renews", 1)]))
    expect acme.record("ann").json_at("values") == `{"renews":"2027-05-01"}`
    expect acme.delete_piece("due").text_at("code") == "shipped"
  })
}

test "an upgrade keeps a changed view, and holds back a list until its option is free" {
  with_server(() => {
    acme = firm_with(["loyalty"])
    acme.build("members", view(["renews"], "Mine"))
    acme.build("tiers", loyalty()["tiers"])  // This changes nothing, so it's still the add-on's.
    acme.enter("ann", `{"tier":"gold"}`)

    acme.make(change("upgrade", "loyalty", 2))
    expect acme.piece_names() == "members points renews tier tiers"
    expect acme.definition("members") == view(["renews"], "Mine")
    expect acme.definition("tiers") == pick_list(["silver", "gold"])

    acme.enter("ann", `{"tier":"silver"}`)
    acme.make(change("upgrade", "loyalty", 2))
    expect acme.definition("tiers") == pick_list(["silver"])
  })
}

test "a change that makes no sense is refused, and leaves no trace" {
  with_server(() => {
    acme = firm_with([], on_offer: ["loyalty", "billing"])
    acme.make(change("install", "loyalty", 2))
    zenith = new_firm("Zenith")
    zenith.build("renews", field(:text))
    rows = configuration_rows()

    expect acme.try_change(change("install", "loyalty", 2)).text_at("code") == "installed"
    expect acme.try_change(change("upgrade", "loyalty", 1)).text_at("code") == "downgrade"
    expect acme.try_change(change("upgrade", "billing", 1)).text_at("code") == "not_installed"
    expect acme.try_change(change("remove", "billing")).text_at("code") == "not_installed"
    expect acme.try_change(change("upgrade", "loyalty", 3)).status() == 404
    expect acme.try_change(change("upgrade", "loyalty")).status() == 400
    expect acme.member.post("{acme.path}/changes", change("remove", "loyalty")).status() == 403
    expect zenith.try_change(change("install", "loyalty", 1)).json_at("pieces") == `["renews"]`
    expect configuration_rows() == rows
  })
}

test "an upgrade that would go over the quota of pieces is refused, and counts as a conflict" {
  with_server(() => {
    (acme, pat) = (new_firm("Acme"), new_client("Pat", "publisher"))
    for add_on in ["a", "b", "c", "d"] {
      fields = List.filled_by(500, n => (Name("{add_on}{n}"), field(:text)))
      scene.offer(pat, add_on, [Map.of_pairs(fields)])
      acme.make(change("install", add_on, 1))
    }

    scene.offer(pat, "small", [Map(), Map.of_pairs([("one_more", field(:text))])])
    acme.make(change("install", "small", 1))
    acme.expect_refused(change("upgrade", "small", 2), "over_quota")
    expect pat.get("/add-ons/small/releases/2/conflicts").body
      == `{"installations":1,"conflicting":1}`
  })
}

test "a removal's preview says what happens to each piece and why, and changes nothing" {
  with_server(() => {
    acme = firm_with(["loyalty", "billing"])
    acme.build("mine", view(["tier"]))
    acme.enter("ann", `{"tier":"gold"}`)
    rows = configuration_rows()

    previewed = acme.preview(change("remove", "loyalty"))
    expect summary(previewed) == """
      members: delete
      renewal: delete
      renews: leave_shared shared in_use
      tier: hand_over! holds_data in_use
      tiers: hand_over! in_use
      """
    expect previewed.json_at("steps.2.shared_with") == `["billing"]`
    expect previewed.json_at("steps.3.used_by") == `["mine"]`
      and previewed.int_at("steps.3.values") == 1
    expect previewed.int_at("conflicts") == 2 and configuration_rows() == rows

    expect acme.member.post("{acme.path}/previews", change("remove", "loyalty")).status() == 403
    expect acme.try_change(change("remove", "loyalty")).body == previewed.body
  })
}

test "an upgrade conflicts only where the publisher has changed something too" {
  with_server(() => {
    acme = firm_with(["loyalty"])
    acme.build("renews", field(:date, "Mine"))
    acme.build("members", view(["renews"], "Mine"))
    expect summary(acme.preview(change("upgrade", "loyalty", 2))) == """
      members: keep! owned_by_customer
      points: create
      renewal: delete
      renews: keep owned_by_customer
      tier: keep
      tiers: replace
      """
  })
}

test "an installation's preview says that a list which it would share has a chosen option" {
  with_server(() => {
    acme = firm_with([], on_offer: ["loyalty"])
    acme.build("tiers", pick_list(["bronze"]))
    acme.build("tier", loyalty()["tier"])
    acme.enter("ann", `{"tier":"bronze"}`)
    expect summary(acme.preview(change("install", "loyalty", 1)))
      .ends_with("tiers: keep! owned_by_customer holds_data")
  })
}

test "a change is refused if it's no longer what was previewed, but not for more of the same data" {
  with_server(() => {
    (acme, removal) = (firm_with(["loyalty"]), change("remove", "loyalty"))
    first = acme.preview(removal)
    acme.enter("ann", `{"tier":"gold"}`)
    expect acme.try_change(as_previewed(removal, first)).text_at("code") == "stale_plan"

    second = acme.preview(removal)
    acme.enter("bo", `{"tier":"gold"}`)
    acme.make(as_previewed(removal, second))
  })
}

test "a plan's id depends on its decisions and on the values that it deletes, and not on counts" {
  (removal, step) = (
    Change { action: :remove, add_on: "a" },
    Step { piece: "p", action: :delete, is_conflict: false },
  )
  plans = [
    plan_of(removal, 1, [], ""),
    plan_of(removal, 1, [], "7"),
    plan_of(removal, 2, [], ""),
    plan_of(Change { ..removal, add_on: "b" }, 1, [], ""),
    plan_of(Change { ..removal, action: :upgrade, version: 1 }, 1, [], ""),
  ]
    + [
      step,
      Step { ..step, piece: "q" },
      Step { ..step, action: :hand_over },
      Step { ..step, is_conflict: true },
      Step { ..step, reasons: [:in_use] },
      Step { ..step, shared_with: ["b"] },
      Step { ..step, current: field(:text) },
      Step { ..step, proposed: field(:text) },
      Step { ..step, merged: field(:text) },
      Step { ..step, used_by: ["q"] },
    ].map(changed => plan_of(removal, 1, [changed], ""))

  expect Set.of(plans.map(plan => plan.plan_id)).size == plans.size
  expect plan_of(removal, 1, [Step { ..step, values: 7 }], "").plan_id
    == plan_of(removal, 1, [step], "").plan_id
}

test "an adopted piece outlasts an upgrade and a removal, with what it uses" {
  with_server(() => {
    acme = firm_with(["loyalty"])
    expect acme.set_owner("members", "customer").status() == 204
    acme.make(change("upgrade", "loyalty", 2))
    acme.make(change("remove", "loyalty"))
    expect acme.piece_names() == "members renews tier tiers"
    expect acme.definition("members") == loyalty()["members"]
    expect acme.set_owner("members", "add_on").text_at("code") == "not_shipped"
  })
}

test "a piece that's given back is replaced by the next upgrade" {
  with_server(() => {
    acme = firm_with(["loyalty"])
    acme.build("members", view(["renews"], "Mine"))
    expect acme.set_owner("members", "add_on").status() == 204
    expect acme.definition("members") == view(["renews"], "Mine")
    acme.make(change("upgrade", "loyalty", 1))
    expect acme.definition("members") == loyalty()["members"]
  })
}

// That's about how long it takes to delete 30 million values.
test "a confirmed removal may take 45 s" {
  with_server(() => {
    acme = firm_with(["loyalty"])
    acme.enter("ann", `{"tier":"gold"}`)
    (_, removal) = tasks.all(
      () => lock_table("field_value", 46s),
      () => after(1s, () => acme.try_change(change("remove", "loyalty", delete_data: [
        ("tier", 1),
      ]))),
    )

    expect removal.status() == 200 and acme.piece_names() == ""
  })
}
