// The add-ons that scenes share. A scene that's about publishing, or that needs an add-on of its
// own, calls scene.offer itself.
import ./definitions { Choice, Choices, Days, Definition, Label, Manifest, PickList, Rule }
import ./samples { choice_of, field, loyalty, pick_list, rule, view }
import ./scene { Firm, change, new_client, new_firm }

// A firm that has version 1 of each add-on in `installed`. The others are only published.
pub fn firm_with(installed: [Str], on_offer: [Str] = []) -> Firm {
  (pat, acme) = (new_client("Pat", "publisher"), new_firm("Acme"))
  for add_on in on_offer { scene.offer(pat, add_on, releases_of(add_on)) }
  for add_on in installed {
    scene.offer(pat, add_on, releases_of(add_on))
    acme.make(change("install", add_on, 1))
  }

  acme
}

fn releases_of(add_on: Str) -> List<Manifest> {
  match add_on {
    // Calendar and billing share loyalty's date.
    "loyalty" => [loyalty(), loyalty_2()]
    "calendar" => [Map.of_pairs([("renews", field(:date))])]
    "billing" => [Map.of_pairs([("renews", field(:date)), ("due", rule("renews"))])]

    // Version 2 drops the notes.
    "crm" => [
      Map.of_pairs([("notes", field(:text)), ("score", field(:number))]),
      Map.of_pairs([("score", field(:number))]),
    ]

    // Rewards changes each kind of piece, and mirror ships just its first list.
    "rewards" => releases_of_rewards()
    "mirror" => [only_tiers(first_tiers())]

    // Shop and guild each have options that the list of ranks lacks.
    "ranks" => [first_tiers(), list("Tiers", ["silver", "gold", "platinum"])].map(tiers => {
      Map.of_pairs([("tiers", tiers), ("tier", choice_of("tiers")), ("members", view(["tier"]))])
    })
    "shop" => [
      Map.of_pairs([("tiers", shop_tiers()), ("shop_tier", choice_of("tiers"))]),
      Map.of_pairs([("tiers", shop_tiers(and_also: ["staff"])), ("shop_tier", choice_of("tiers"))]),
    ]
    "guild" => [only_tiers(list("Tiers", ["vip", "founder"]))]

    // Version 2 of plans drops its field, and bronze with it.
    "plans" => [
      Map.of_pairs([("tiers", first_tiers()), ("tier", choice_of("tiers", "Tier"))]),
      only_tiers(list("Tiers", ["silver", "gold", "platinum"])),
    ]
    "club" => [only_tiers(list("Tiers", ["vip"]))]
    else => panic("there's no such add-on")
  }
}

// It drops the rule and an option, narrows the view and adds a field.
fn loyalty_2() -> Manifest {
  var release = loyalty()
  release.swap_remove("renewal")
  release["tiers"] = pick_list(["silver"])
  release["members"] = view(["tier"])
  release["points"] = field(:number)
  release
}

fn releases_of_rewards() -> List<Manifest> {
  first: Manifest = Map.of_pairs([
    ("tiers", first_tiers()),
    ("tier", choice_of("tiers")),
    ("renews", field(:date)),
    ("fax", field(:text)),
    ("members", view(["tier", "fax"], "Members")),
    ("renewal", renewal("Call them", 7)),
  ])

  var second = first.filter((name, _) => name != "fax")
  second["tiers"] = list("Levels", ["silver", "gold", "platinum"])
  second["points"] = field(:number)
  second["members"] = view(["tier", "points"], "Members")
  second["renewal"] = renewal("Call them", 14)
  var third = copy second
  third["tiers"] = list("Levels", ["silver", "gold", "platinum", "diamond"])
  [first, second, third]
}

// ## Their pieces

pub fn list(label: Label, options: Choices) -> Definition {
  :pick_list(PickList { label, options })
}

pub fn first_tiers() -> Definition { tiers_and([]) }

pub fn tiers_and(added: List<Choice>) -> Definition {
  list("Tiers", ["bronze", "silver", "gold"] + added)
}

pub fn shop_tiers(and_also: List<Choice> = []) -> Definition {
  list("Customer tiers", ["gold", "trade", "silver", "vip"] + and_also)
}

pub fn only_tiers(tiers: Definition) -> Manifest { Map.of_pairs([("tiers", tiers)]) }

pub fn renewal(label: Label, days_before: Days) -> Definition {
  :rule(Rule { label, date_field: "renews", days_before })
}
