// Installations that extend a shared pick list, and removals that take their options back.
import keys
import server/scenarios { kill, start }
import ./definitions { Choice, Choices }
import ./market { firm_with, first_tiers, list, only_tiers, shop_tiers, tiers_and }
import ./preview { Step }
import ./samples { field, view }
import ./scene { change, configuration_rows, new_client, race, steps_in, summary, with_server }

with scenarios
with keys.Keys, keys.KeyChecks = scene.fake_keys()

fn offer_tiers(add_on: Str, options: Choices) {
  scene.offer(new_client("Sam", "publisher"), add_on, [only_tiers(list("Tiers", options))])
}

test "an installation adds the options that a shared list lacks, and records can choose them" {
  with_server(() => {
    acme = firm_with(["ranks"], on_offer: ["shop"])
    plan = acme.try_change(change("install", "shop", 1))
    expect plan.int_at("conflicts") == 0
      and steps_in(plan)[1] == Step {
        piece: "tiers",
        action: :extend,
        is_conflict: false,
        shared_with: ["ranks"],
        current: first_tiers(),
        proposed: shop_tiers(),
        merged: tiers_and(["trade", "vip"]),
      }

    expect acme.definition("tiers") == tiers_and(["trade", "vip"])
    expect acme.owner("tiers") == "add_on"
    acme.enter("ann", `{"shop_tier":"trade","tier":"vip"}`)
  })
}

test "an extension's preview changes nothing, and is stale once another has added options" {
  with_server(() => {
    acme = firm_with(["ranks"], on_offer: ["shop", "guild"])
    rows = configuration_rows()
    confirmation = acme.confirmation(change("install", "shop", 1))
    expect configuration_rows() == rows

    acme.make(change("install", "guild", 1))
    expect acme.definition("tiers") == tiers_and(["vip", "founder"])
    acme.expect_refused(confirmation, "stale_plan")
    expect acme.step(change("install", "shop", 1), "tiers") == "extend"
    expect acme.definition("tiers") == tiers_and(["vip", "founder", "trade"])
  })
}

test "a list that I've adopted isn't extended" {
  with_server(() => {
    acme = firm_with(["ranks"], on_offer: ["shop"])
    expect acme.set_owner("tiers", "customer").status() == 204
    expect acme.step(change("install", "shop", 1), "tiers")
      == "leave_shared! owned_by_customer shared"
    expect acme.definition("tiers") == first_tiers()
  })
}

test "a list that lacks no option isn't extended, and nor is a view" {
  with_server(() => {
    acme = firm_with(["ranks"])
    scene.offer(new_client("Sam", "publisher"), "codes", [
      Map.of_pairs([
        ("tiers", list("Tiers", ["gold", "silver"])),
        ("code", field(:text)),
        ("members", view(["code"])),
      ]),
    ])

    expect summary(acme.try_change(change("install", "codes", 1))) == """
      code: create
      members: leave_shared! shared
      tiers: leave_shared! shared
      """
    expect acme.definition("tiers") == first_tiers()
    expect acme.definition("members") == view(["tier"])
  })
}

test "a list is extended to 250 options, and past that gets none" {
  (count, has_chosen) = (each(247, 248), each(false, true))
  added = List.filled_by(count, n => Choice("new {n}"))
  with_server(() => {
    acme = firm_with(["ranks"])
    if has_chosen { acme.enter("ann", `{"tier":"bronze"}`) }
    offer_tiers("many", ["gold"] + added)
    outcome = (acme.step(change("install", "many", 1), "tiers"), acme.definition("tiers"))
    expect outcome
      == if count == 247 {
        ("extend", tiers_and(added))
      } else {
        ("leave_shared! does_not_fit", first_tiers())
      }

    expect acme.configuration().int_at("add_ons.many") == 1
  })
}

test "an extended list outlasts a restart, and an upgrade of its first add-on" {
  with_server(() => {
    acme = firm_with(["ranks", "shop"])
    kill()
    start([])
    expect acme.step(change("upgrade", "ranks", 2), "tiers") == "leave_shared! shared"
    expect acme.definition("tiers") == tiers_and(["trade", "vip"])
  })
}

test "an upgrade that first ships a list doesn't extend it, and its publisher counts a conflict" {
  with_server(() => {
    (acme, sam) = (firm_with(["ranks"]), new_client("Sam", "publisher"))
    scene.offer(sam, "coupons", [
      Map.of_pairs([("code", field(:text))]),
      Map.of_pairs([("code", field(:text)), ("tiers", shop_tiers())]),
    ])

    acme.make(change("install", "coupons", 1))
    expect sam.get("/add-ons/coupons/releases/2/conflicts").int_at("conflicting") == 1
    expect acme.step(change("upgrade", "coupons", 2), "tiers") == "leave_shared! shared"
    expect acme.definition("tiers") == first_tiers()
  })
}

test "a removal shows that it takes back the added options, and leaves even the rows as they were" {
  with_server(() => {
    acme = firm_with(["ranks"], on_offer: ["shop"])
    acme.enter("ann", `{"tier":"bronze"}`)
    (shown, rows) = (acme.configuration().body, configuration_rows())
    acme.make(change("install", "shop", 1))
    kill()
    start([])

    plan = acme.try_change(change("remove", "shop"))
    expect plan.int_at("conflicts") == 0
      and steps_in(plan)[1] == Step {
        piece: "tiers",
        action: :retract,
        is_conflict: false,
        reasons: [:shared, :in_use],
        shared_with: ["ranks"],
        current: tiers_and(["trade", "vip"]),
        merged: first_tiers(),
        used_by: ["tier"],
      }

    expect acme.configuration().body == shown and configuration_rows() == rows
  })
}

test "an added option that's chosen after a removal's preview makes it stale, and stays for good" {
  with_server(() => {
    acme = firm_with(["ranks", "shop"], on_offer: ["guild"])
    confirmation = acme.confirmation(change("remove", "shop"))
    acme.enter("ann", `{"tier":"gold"}`)
    expect acme.preview(confirmation).status() == 200
    acme.enter("ann", `{"tier":"vip"}`)
    acme.expect_refused(confirmation, "stale_plan")
    acme.make(change("remove", "shop"))
    expect acme.definition("tiers") == tiers_and(["vip"])

    acme.enter("ann", `{}`)
    acme.make(change("install", "guild", 1))
    acme.make(change("remove", "guild"))
    expect acme.definition("tiers") == tiers_and(["vip"])
  })
}

test "an added option stays if it's chosen only in a field that the removal deletes" {
  with_server(() => {
    acme = firm_with(["ranks", "shop"])
    acme.enter("ann", `{"shop_tier":"trade"}`)
    acme.make(change("remove", "shop", delete_data: [("shop_tier", 1)]))
    expect acme.piece_names() == "members tier tiers"
    expect acme.definition("tiers") == tiers_and(["trade"])
  })
}

test "an added option stays for an add-on that has since been installed or upgraded to ship it" {
  is_upgrade = each(false, true)
  with_server(() => {
    acme = firm_with(["ranks"], on_offer: ["shop"])
    scene.offer(new_client("Sam", "publisher"), "lounge", [
      Map(),
      only_tiers(list("Tiers", ["vip"])),
    ])

    if is_upgrade { acme.make(change("install", "lounge", 1)) }
    acme.make(change("install", "shop", 1))
    acme.make(change(if is_upgrade { "upgrade" } else { "install" }, "lounge", 2))
    expect acme.step(change("remove", "shop"), "tiers") == "retract shared in_use"
    expect acme.definition("tiers") == tiers_and(["vip"])
    acme.make(change("remove", "lounge"))
    expect acme.definition("tiers") == first_tiers()
  })
}

test "a removal takes back an option that another add-on shipped already, and went without" {
  with_server(() => {
    acme = firm_with(["ranks"])
    acme.enter("ann", `{"tier":"bronze"}`)
    expect acme.step(change("upgrade", "ranks", 2), "tiers") == "keep! holds_data"
    offer_tiers("metals", ["platinum"])
    rows = configuration_rows()

    expect acme.step(change("install", "metals", 1), "tiers") == "extend"
    acme.make(change("remove", "metals"))
    expect configuration_rows() == rows
  })
}

test "a removal takes nothing off a list that I've changed since, even if I gave it back" {
  owner = each("customer", "add_on")
  with_server(() => {
    acme = firm_with(["ranks", "shop"])
    acme.build("tiers", list("Tiers", ["vip"]))
    expect acme.set_owner("tiers", owner).status() == 204
    acme.make(change("remove", "shop"))
    expect acme.definition("tiers") == list("Tiers", ["vip"])
  })
}

test "a removal still takes options back from a list that I gave back, and saved just as it was" {
  with_server(() => {
    acme = firm_with(["plans", "club"])
    for owner in ["customer", "add_on"] { expect acme.set_owner("tiers", owner).status() == 204 }
    acme.build("tiers", tiers_and(["vip"]))
    expect acme.step(change("remove", "club"), "tiers") == "retract shared in_use"
    expect acme.definition("tiers") == first_tiers()
  })
}

test "two installations at once both get their options" {
  with_server(() => {
    acme = firm_with(["ranks"], on_offer: ["shop", "guild"])
    statuses = race(
      () => acme.try_change(change("install", "shop", 1)),
      () => acme.try_change(change("install", "guild", 1)),
    )

    tiers = acme.definition("tiers")
    expect statuses == (200, 200)
    expect tiers == tiers_and(["trade", "vip", "founder"])
      or tiers == tiers_and(["vip", "founder", "trade"])
  })
}

test "an option that's chosen while a removal takes it back is either kept or refused" {
  with_server(() => {
    acme = firm_with(["ranks", "shop"])
    statuses = race(
      () => acme.try_change(change("remove", "shop")),
      () => acme.put_record("ann", `{"tier":"vip"}`),
    )

    outcome = (statuses, acme.definition("tiers"))
    expect outcome == ((200, 204), tiers_and(["vip"])) or outcome == ((200, 409), first_tiers())
  })
}
