import ./samples { choice_of, field, loyalty, pick_list, rule, view }

fn moved(pieces: Pieces, add_on: AddOnName, release: Manifest, usage: Usage = Usage {}) -> Pieces {
  is_installed = pieces.any((_, piece) => piece.shipped.has(add_on))
  action: Action = if release.is_empty() {
    :remove
  } else if is_installed {
    :upgrade
  } else {
    :install
  }

  apply(pieces, usage, Move { action, add_on, release })
}

fn installed() -> Pieces { moved(Map(), "loyalty", loyalty()) }
fn removed(pieces: Pieces) -> Pieces { moved(pieces, "loyalty", Map()) }
fn own(definition: Definition) -> Piece { Piece { definition, is_customers: true, shipped: Map() } }
fn only(name: Name, definition: Definition) -> Manifest { Map.of_pairs([(name, definition)]) }
fn names(pieces: Pieces) -> Text { pieces.keys().sorted().join(" ") }

fn loyalty_with(name: Name, definition: Definition) -> Manifest {
  var release = loyalty()
  release[name] = definition
  release
}

test "an untouched add-on is removed without a trace" {
  expect names(installed()) == "members renewal renews tier tiers"
  expect removed(installed()).is_empty()
}

test "a customer's rule keeps its view, that view's fields and their pick list" {
  var pieces = installed()
  pieces["mine"] = own(rule("renews", "members"))
  after = removed(pieces)
  expect names(after) == "members mine renews tier tiers"
  expect after.all((_, piece) => piece == own(piece.definition))
}

test "a field with data goes only if its exact count is confirmed" {
  usage = Usage { values: Map.of_pairs([("tier", 3)]) }
  (count, left) = each((2, "tier tiers"), (3, ""), (4, "tier tiers"))
  move = Move {
    action: :remove,
    add_on: "loyalty",
    release: Map(),
    confirmed: Map.of_pairs([("tier", count)]),
  }

  expect names(apply(installed(), usage, move)) == left
  expect names(moved(installed(), "loyalty", Map(), usage)) == "tier tiers"
}

test "a confirmation doesn't delete a field that the customer's view uses" {
  var pieces = installed()
  pieces["mine"] = own(view(["renews"]))
  counts: Map<Name, Int> = Map.of_pairs([("renews", 3)])
  move = Move { action: :remove, add_on: "loyalty", release: Map(), confirmed: counts }
  expect names(apply(pieces, Usage { values: counts }, move)) == "mine renews"
}

test "a shared piece goes with the last add-on that ships it" {
  both = moved(installed(), "billing", only("renews", field(:date, "Due")))
  expect both["renews"].definition == field(:date)
  expect names(removed(both)) == "renews" and not removed(both)["renews"].is_customers
  expect moved(removed(both), "billing", Map()).is_empty()
}

test "a shared piece is replaced once its add-ons agree" {
  renamed = field(:date, "Due")
  both = moved(installed(), "billing", only("renews", field(:date)))
  first = moved(both, "billing", only("renews", renamed))
  expect first["renews"].definition == field(:date)
  expect moved(first, "loyalty", loyalty_with("renews", renamed))["renews"].definition == renamed
}

test "an installation doesn't replace a piece, even if its other add-on would agree" {
  renamed = only("renews", field(:date, "Due"))
  behind = removed(moved(installed(), "billing", renamed))
  expect behind["renews"].definition == field(:date)
  expect moved(moved(behind, "audit", renamed), "audit", Map()) == behind
}

test "an upgrade replaces a piece, unless it's the customer's" {
  is_customers = each(false, true)
  var pieces = installed()
  pieces["members"].is_customers = is_customers
  after = moved(pieces, "loyalty", loyalty_with("members", view(["tier"])))
  expect after["members"].definition
    == if is_customers { view(["tier", "renews"]) } else { view(["tier"]) }
}

test "an upgrade doesn't take away an option that a record has chosen" {
  usage = Usage { chosen: Set.of([("tiers", "gold")]) }
  (wanted, expected) = each(
    (pick_list(["silver"]), pick_list(["silver", "gold"])),
    (pick_list(["gold"]), pick_list(["gold"])),
  )
  after = moved(installed(), "loyalty", loyalty_with("tiers", wanted), usage)
  expect after["tiers"].definition == expected
}

test "a name that's taken by a piece of another shape stops the move" {
  pieces: Pieces = Map.of_pairs([("renews", own(field(:text)))])
  expect moved(pieces, "loyalty", loyalty()) fails Clash { names: ["renews"] }
}

// ## Bases

fn upgraded(pieces: Pieces, release: Manifest, usage: Usage = Usage {}) -> Pieces {
  apply(pieces, usage, Move { action: :upgrade, add_on: "loyalty", release })
}

test "a piece's base is what it was created or replaced with, and not what was held back" {
  (first, second) = (loyalty()["tiers"], pick_list(["silver"]))
  expect installed()["tiers"].base?.value == first
  expect upgraded(installed(), loyalty_with("tiers", second))["tiers"].base?.value == second

  usage = Usage { chosen: Set.of([("tiers", "gold")]) }
  expect upgraded(installed(), loyalty_with("tiers", second), usage)["tiers"].base?.value == first
}

test "a piece that matches gets its base from an upgrade, and not from an installation" {
  built: Pieces = Map.of_pairs([("renews", own(field(:date)))])
  joined = moved(built, "loyalty", loyalty())
  expect joined["renews"].base is none
  expect upgraded(joined, loyalty())["renews"].base?.value == field(:date)
  expect upgraded(built, loyalty())["renews"].base?.value == field(:date)
}

test "a piece loses its base when it's handed over, and not while another add-on ships it" {
  var both = moved(installed(), "billing", only("renews", field(:date, "Due")))
  both["renews"].is_customers = true
  expect removed(both)["renews"].base?.value == field(:date)
  expect moved(removed(both), "billing", Map())["renews"].base is none
}

// ## Added options

// Shop has added two options to loyalty's list, and club needs one of those too.
fn extended() -> Pieces {
  with_shop = moved(installed(), "shop", only("tiers", pick_list(["trade", "gold", "vip"])))
  moved(with_shop, "club", only("tiers", pick_list(["vip"])))
}

fn without(pieces: Pieces, add_on: AddOnName, usage: Usage = Usage {}) -> Pieces {
  moved(pieces, add_on, Map(), usage)
}

test "added options go at the end, and leave the list's base and its owner alone" {
  tiers = extended()["tiers"]
  expect tiers.definition == pick_list(["silver", "gold", "trade", "vip"])
  expect tiers.base == installed()["tiers"].base and not tiers.is_customers
}

test "an added option goes with the last add-on that needs it" {
  expect without(extended(), "shop")["tiers"].definition == pick_list(["silver", "gold", "vip"])
  expect without(extended(), "club")["tiers"].definition == extended()["tiers"].definition
  expect without(extended(), "loyalty")["tiers"].definition == extended()["tiers"].definition
  expect without(without(extended(), "shop"), "club") == installed()
  expect without(without(extended(), "club"), "shop") == installed()
}

test "an added option stays if a record has chosen it" {
  usage = Usage { chosen: Set.of([("tiers", "trade")]) }
  expect without(without(extended(), "shop", usage), "club")["tiers"].definition
    == pick_list(["silver", "gold", "trade"])
}

test "added options stay on a list that's the customer's, or is handed over" {
  var adopted = extended(), used = extended()
  adopted["tiers"].is_customers = true
  expect without(adopted, "shop")["tiers"].definition == extended()["tiers"].definition

  used["mine"] = own(choice_of("tiers"))
  expect without(without(without(used, "loyalty"), "club"), "shop")["tiers"]
    == own(extended()["tiers"].definition)
}

test "added options stay if an upgrade drops the list, or makes them part of its base" {
  tiers = extended()["tiers"].definition
  dropped = apply(extended(), Usage {}, Move { action: :upgrade, add_on: "shop", release: Map() })
  expect dropped["tiers"].definition == tiers

  matched = upgraded(extended(), loyalty_with("tiers", tiers))
  expect without(without(matched, "loyalty"), "shop")["tiers"].definition == tiers
}
