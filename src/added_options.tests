// What a merge does about an option that an installation added.
import json
import keys
import server/scenarios { kill, start }
import ./definitions { Choice }
import ./market { firm_with, list, tiers_and }
import ./scene { Firm, change, configuration_rows, with_server }

with scenarios
with keys.Keys, keys.KeyChecks = scene.fake_keys()

// Removes ranks, merges shop's list with no conflict, and returns the options.
fn Firm.switch_to_shop(self, version: Int) -> List<Choice> {
  @make(change("remove", "ranks"))
  expect @step(change("upgrade", "shop", version, merge: ["tiers"]), "tiers") == "merge"
  :pick_list(merged) = @definition("tiers") else panic("it's a list")
  expect merged.label == "Customer tiers"
  merged.options
}

test "a merge doesn't bring back an added option that I took off, and nor does merging again" {
  with_server(() => {
    acme = firm_with(["ranks", "shop"])
    acme.build("tiers", tiers_and(["trade"]))
    expect acme.switch_to_shop(1) == ["silver", "gold", "trade"]

    rows = configuration_rows()
    expect acme.step(change("upgrade", "shop", 1, merge: ["tiers"]), "tiers") == "merge"
    expect configuration_rows() == rows
  })
}

test "an added option that I took off in a later edit stays off, even after a restart" {
  with_server(() => {
    acme = firm_with(["ranks", "shop"])
    acme.build("tiers", tiers_and(["trade", "vip", "own"]))
    acme.build("tiers", tiers_and(["trade", "own"]))
    kill()
    start([])
    expect acme.switch_to_shop(2) == ["silver", "gold", "trade", "own", "staff"]
  })
}

test "a merge adds an option that only a removal took back" {
  with_server(() => {
    acme = firm_with(["ranks", "shop"])
    acme.make(change("remove", "shop"))
    expect acme.set_owner("tiers", "customer").status() == 204
    acme.make(change("install", "shop", 1))
    expect acme.switch_to_shop(1) == ["silver", "gold", "trade", "vip"]
  })
}

// Has guild offer vip in a merge, once the other add-ons are gone, and says whether the list took
// it.
fn Firm.takes_vip_from_guild(self) -> Bool {
  @make(change("install", "guild", 1))
  for add_on, _ in json.decode<Map<Text, Int>>(@configuration().json_at("add_ons")) {
    if add_on != "guild" { @make(change("remove", add_on)) }
  }

  @make(change("upgrade", "guild", 1, merge: ["tiers"]))
  @definition("tiers") is :pick_list(merged) and merged.options.has("vip")
}

fn Firm.take_off_vip(self) {
  :pick_list(tiers) = @definition("tiers") else panic("it's a list")
  expect tiers.options.has("vip")
  @build("tiers", list(tiers.label, tiers.options.filter(option => option != "vip")))
}

test "an added option that I took off stays off until the list gets another base, or loses its own" {
  (changes, comes_back): (List<Text>, Bool) = each(
    ([], false),
    ([change("upgrade", "ranks", 1, merge: ["tiers"])], false),
    ([change("upgrade", "ranks", 2, merge: ["tiers"])], true),
    ([change("remove", "ranks")], true),
  )

  with_server(() => {
    acme = firm_with(["ranks", "shop"], on_offer: ["guild"])
    acme.take_off_vip()
    acme.make(change("remove", "shop"))
    for body in changes { acme.make(body) }
    expect acme.takes_vip_from_guild() == comes_back
  })
}

test "an added option that outlasted its add-on, or even its base, stays off once I take it off" {
  gets_new_base = each(false, true)
  with_server(() => {
    acme = firm_with(["ranks", "shop"], on_offer: ["guild"])
    acme.enter("ann", `{"tier":"vip"}`)
    acme.make(change("remove", "shop"))
    acme.enter("ann", `{}`)
    expect acme.set_owner("tiers", "customer").status() == 204
    if gets_new_base { acme.make(change("upgrade", "ranks", 2, merge: ["tiers"])) }
    acme.take_off_vip()
    expect not acme.takes_vip_from_guild()
  })
}

test "an option that I took off stays off though another add-on has added it and taken it back" {
  with_server(() => {
    acme = firm_with(["ranks", "shop"], on_offer: ["guild"])
    acme.take_off_vip()
    expect acme.set_owner("tiers", "add_on").status() == 204
    rows = configuration_rows()
    expect acme.step(change("install", "guild", 1), "tiers") == "extend"
    acme.make(change("remove", "guild"))
    expect configuration_rows() == rows

    expect acme.set_owner("tiers", "customer").status() == 204
    expect not acme.takes_vip_from_guild()
  })
}

test "an added option that I took off and put back is mine, so a merge doesn't drop it" {
  with_server(() => {
    acme = firm_with(["ranks", "shop"])
    acme.take_off_vip()
    acme.build("tiers", tiers_and(["vip", "trade"]))
    acme.make(change("remove", "shop"))
    expect acme.step(change("upgrade", "ranks", 2, merge: ["tiers"]), "tiers") == "merge"
    expect acme.definition("tiers") == list("Tiers", ["silver", "gold", "vip", "trade", "platinum"])
  })
}
