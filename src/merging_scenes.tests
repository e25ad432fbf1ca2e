// Upgrades that merge, through the server. merging.tests has the merge of one piece by itself.
import keys
import server/scenarios { kill, start }
import ./definitions { Choice, Definition }
import ./market { firm_with, first_tiers, list, only_tiers, renewal, tiers_and }
import ./preview { Step }
import ./samples { view }
import ./scene {
  change, configuration_rows, new_client, new_firm, race, steps_in, summary, with_server,
}

with scenarios
with keys.Keys, keys.KeyChecks = scene.fake_keys()

fn levels_with_staff() -> Definition { list("Levels", ["silver", "gold", "staff", "platinum"]) }

test "a merged list has my option and the publisher's, and merging again changes nothing" {
  with_server(() => {
    acme = firm_with(["rewards"])
    acme.build("tiers", tiers_and(["staff"]))
    expect steps_in(acme.preview(change("upgrade", "rewards", 2, merge: ["tiers"])))[6] == Step {
      piece: "tiers",
      action: :merge,
      is_conflict: false,
      current: tiers_and(["staff"]),
      proposed: list("Levels", ["silver", "gold", "platinum"]),
      merged: levels_with_staff(),
    }

    expect acme.step(change("upgrade", "rewards", 2, merge: ["tiers"]), "tiers") == "merge"
    expect acme.definition("tiers") == levels_with_staff() and acme.owner("tiers") == "customer"
    acme.enter("ann", `{"tier":"platinum"}`)

    rows = configuration_rows()
    expect acme.step(change("upgrade", "rewards", 2, merge: ["tiers"]), "tiers") == "merge"
    expect configuration_rows() == rows
  })
}

test "an option that's chosen after a merge's preview makes it stale, and then stays" {
  with_server(() => {
    acme = firm_with(["rewards"])
    acme.build("tiers", tiers_and(["staff"]))
    confirmation = acme.confirmation(change("upgrade", "rewards", 2, merge: ["tiers"]))
    acme.enter("ann", `{"tier":"bronze"}`)
    acme.expect_refused(confirmation, "stale_plan")

    expect acme.step(change("upgrade", "rewards", 2, merge: ["tiers"]), "tiers")
      == "merge! holds_data"
    expect acme.definition("tiers")
      == list("Levels", ["bronze", "silver", "gold", "staff", "platinum"])
  })
}

test "a column that a merge drops no longer keeps its field, but data still does" {
  (is_merging, has_fax, columns, fate) = each(
    (true, false, view(["tier", "points"], "Our people"), "delete"),
    (true, true, view(["tier", "points"], "Our people"), "hand_over! holds_data"),
    (false, false, view(["tier", "fax"], "Our people"), "hand_over! in_use"),
  )

  with_server(() => {
    acme = firm_with(["rewards"])
    acme.build("members", view(["tier", "fax"], "Our people"))
    if has_fax { acme.enter("ann", `{"fax":"555"}`) }
    body = if is_merging {
      change("upgrade", "rewards", 2, merge: ["members"])
    } else {
      change("upgrade", "rewards", 2)
    }

    expect acme.step(body, "fax") == fate and acme.definition("members") == columns
    expect acme.piece_names().contains("fax") == (fate != "delete")
    if has_fax { expect acme.record("ann").text_at("values.fax") == "555" }
  })
}

test "a setting that we both changed stays mine, and one that I didn't is the publisher's" {
  (mine, expected, step) = each(
    (renewal("Call them", 30), renewal("Call them", 30), "merge! both_changed"),
    (renewal("Phone", 7), renewal("Phone", 14), "merge"),
  )

  with_server(() => {
    acme = firm_with(["rewards"])
    acme.build("renewal", mine)
    expect acme.step(change("upgrade", "rewards", 2, merge: ["renewal"]), "renewal") == step
    expect acme.definition("renewal") == expected

    // What stayed is my own change from now on.
    expect acme.step(change("upgrade", "rewards", 3, merge: ["renewal"]), "renewal") == "merge"
    expect acme.definition("renewal") == expected
  })
}

test "I can merge later, after a restart, and an option that I took off doesn't come back" {
  with_server(() => {
    acme = firm_with(["rewards"])
    acme.build("tiers", tiers_and(["staff"]))
    acme.make(change("upgrade", "rewards", 2))
    kill()
    start([])

    expect acme.step(change("upgrade", "rewards", 2, merge: ["tiers"]), "tiers") == "merge"
    expect acme.definition("tiers") == levels_with_staff()
    acme.build("tiers", list("Levels", ["silver", "gold", "staff"]))
    acme.make(change("upgrade", "rewards", 3, merge: ["tiers"]))
    expect acme.definition("tiers") == list("Levels", ["silver", "gold", "staff", "diamond"])
  })
}

test "a merge that doesn't fit leaves the piece and its base, and can be tried again" {
  with_server(() => {
    acme = firm_with(["rewards"])
    added = List.filled_by(247, n => Choice("mine {n}"))
    mine = list("Tiers", ["bronze", "silver", "gold"] + added)
    acme.build("tiers", mine)
    acme.enter("ann", `{"tier":"bronze"}`)
    for _ in 0..2 {
      expect acme.step(change("upgrade", "rewards", 2, merge: ["tiers"]), "tiers")
        == "keep! does_not_fit"
      expect acme.definition("tiers") == mine
      expect acme.configuration().int_at("add_ons.rewards") == 2
    }

    expect acme.member.delete("{acme.path}/records/ann").status() == 204
    acme.make(change("upgrade", "rewards", 2, merge: ["tiers"]))
    expect acme.definition("tiers") == list("Levels", ["silver", "gold"] + added + ["platinum"])
  })
}

test "a piece that was handed over has no base, so a merge only adds to it" {
  with_server(() => {
    acme = firm_with(["rewards"])
    acme.enter("ann", `{"tier":"gold"}`)
    acme.make(change("remove", "rewards"))
    acme.make(change("install", "rewards", 2))
    expect acme.step(change("upgrade", "rewards", 2, merge: ["tiers"]), "tiers") == "merge"
    expect acme.definition("tiers") == list("Tiers", ["bronze", "silver", "gold", "platinum"])
  })
}

test "only an upgrade merges, only what it ships, and not what another add-on defines differently" {
  with_server(() => {
    acme = firm_with(["rewards", "mirror"])
    acme.build("tiers", tiers_and(["staff"]))
    acme.expect_refused(change("upgrade", "rewards", 2, merge: ["fax"]), "not_shipped")
    expect acme.preview(change("upgrade", "rewards", 2, merge: ["fax", "tiers", "fax"]))
        .json_at("pieces")
      == `["fax"]`

    rows = configuration_rows()
    for body in [
      change("remove", "rewards", merge: ["tiers"]),
      change("remove", "rewards", merge: []),
      change("install", "rewards", 2, merge: ["tiers"]),
    ] {
      expect acme.preview(body).status() == 400 and acme.try_change(body).status() == 400
    }

    expect configuration_rows() == rows
    expect acme.step(change("upgrade", "rewards", 2, merge: ["tiers"]), "tiers")
      == "leave_shared! owned_by_customer shared"
    expect acme.definition("tiers") == tiers_and(["staff"])
  })
}

test "a named piece that isn't mine, or matches the release, gets the plan that it would anyway" {
  with_server(() => {
    acme = firm_with(["rewards"])
    acme.build("renewal", renewal("Call them", 14))
    expect acme.preview(change("upgrade", "rewards", 2, merge: ["tiers", "renewal", "points"])).body
      == acme.preview(change("upgrade", "rewards", 2)).body
  })
}

test "a piece is merged if another add-on agrees with the release, even as that first ships it" {
  with_server(() => {
    acme = firm_with(["rewards"])
    acme.build("tiers", tiers_and(["staff"]))
    scene.offer(new_client("Sam", "publisher"), "latecomer", [Map(), only_tiers(first_tiers())])

    acme.make(change("install", "latecomer", 1))
    body = change("upgrade", "latecomer", 2, merge: ["tiers"])
    expect acme.preview(body).json_at("steps.0.shared_with") == `["rewards"]`
    expect acme.step(body, "tiers") == "merge"
  })
}

test "a piece that I built gets no base by being given to an add-on and taken back" {
  with_server(() => {
    _ = firm_with(["rewards"])
    zenith = new_firm("Zenith")
    zenith.build("tiers", list("Mine", ["staff"]))
    zenith.make(change("install", "rewards", 2))
    for owner in ["add_on", "customer"] { expect zenith.set_owner("tiers", owner).status() == 204 }
    zenith.make(change("upgrade", "rewards", 2, merge: ["tiers"]))
    expect zenith.definition("tiers") == list("Mine", ["staff", "silver", "gold", "platinum"])
  })
}

test "an option that's chosen while a merge drops it is either kept or refused" {
  with_server(() => {
    acme = firm_with(["rewards"])
    acme.build("tiers", tiers_and(["staff"]))
    statuses = race(
      () => acme.try_change(change("upgrade", "rewards", 2, merge: ["tiers"])),
      () => acme.put_record("ann", `{"tier":"bronze"}`),
    )

    with_bronze = list("Levels", ["bronze", "silver", "gold", "staff", "platinum"])
    outcome = (statuses, acme.definition("tiers"))
    expect outcome == ((200, 204), with_bronze) or outcome == ((200, 409), levels_with_staff())
  })
}

test "a merge keeps an option that's chosen only in a field that the same upgrade deletes" {
  with_server(() => {
    acme = firm_with(["plans"])
    acme.build("tiers", tiers_and(["staff"]))
    acme.enter("bo", `{"tier":"bronze"}`)
    plan =
      acme.try_change(change("upgrade", "plans", 2, delete_data: [("tier", 1)], merge: ["tiers"]))
    expect summary(plan) == "tier: delete\ntiers: merge! holds_data"
    expect acme.record("bo").json_at("values") == `{}`
    expect acme.definition("tiers") == tiers_and(["staff", "platinum"])

    // A preview's id has to work on a later build too.
    expect plan.text_at("plan_id")
      == "7a2a2ad2089181f459c1532de4251dfcf3b71325a0cb9976f36951fdf798e1f9"
  })
}

test "a wrong merge is refused before a wrong count, and an empty or null one asks for nothing" {
  with_server(() => {
    acme = firm_with(["plans"])
    acme.enter("bo", `{"tier":"gold"}`)
    both_wrong = change("upgrade", "plans", 2, delete_data: [("tier", 5)], merge: ["tier"])
    acme.expect_refused(both_wrong, "not_shipped")
    expect acme.preview(both_wrong).json_at("pieces") == `["tier"]`

    acme.expect_same_plan(change("upgrade", "plans", 2, merge: []), change("upgrade", "plans", 2))
    acme.expect_same_plan(
      `{"action":"remove","add_on":"plans","merge":null}`,
      change("remove", "plans"),
    )
  })
}
