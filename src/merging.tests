import ./definitions { Days }
import ./samples { field, pick_list, view }

// What a merge gives, and its two reasons for a conflict.
data Merged { definition: Definition, both_changed: Bool = false, holds_data: Bool = false }

fn merged(
  mine: Definition,
  base: Definition?,
  release: Definition,
  chosen: [Choice] = [],
) -> Merged? {
  piece = Piece {
    definition: mine,
    is_customers: true,
    shipped: Map(),
    base: base.map(definition => Frozen.of(definition)),
  }

  usage = Usage { chosen: Set.of(chosen.map(option => (Name("it"), option))) }
  Merged {
    definition: try merge("it", piece, release, usage),
    both_changed: changes_collide(piece, release),
    holds_data: keeps_dropped_option("it", piece, release, usage),
  }
}

fn reminder(date_field: Name, days_before: Days, in_view: Name?, label: Label = "A") -> Definition {
  :rule(Rule { label, date_field, days_before, view: in_view })
}

// A piece of each kind.
fn labelled(label: Label) -> List<Definition> {
  [
    :pick_list(PickList { label, options: ["a"] }),
    field(:text, label),
    view(["a"], label),
    reminder("a", 7, none, label),
  ]
}

fn wide_view(columns: Int) -> Definition { view(List.filled_by(columns, n => Name("n{n}"))) }
fn long_list(options: Int) -> Definition { pick_list(List.filled_by(options, n => Choice("n{n}"))) }

test "a label is the release's unless I changed it, and a conflict if we changed it differently" {
  kind = each(0..4)
  (mine, release, expected, both_changed) = each(
    ("Base", "Theirs", "Theirs", false),
    ("Mine", "Base", "Mine", false),
    ("Same", "Same", "Same", false),
    ("Mine", "Theirs", "Mine", true),
  )

  expect merged(labelled(mine)[kind], labelled("Base")[kind], labelled(release)[kind])
    == Merged { definition: labelled(expected)[kind], both_changed }
}

test "a rule's settings are merged one by one, and having no view is a setting" {
  base = reminder("a", 7, "v")
  expect merged(reminder("b", 7, "v"), base, reminder("a", 14, none))
    == Merged { definition: reminder("b", 14, none) }
  expect merged(reminder("a", 30, none), base, reminder("c", 7, "v"))
    == Merged { definition: reminder("c", 30, none) }
  expect merged(reminder("b", 7, none), reminder("a", 7, none), base)
    == Merged { definition: reminder("b", 7, "v") }

  mine = each(reminder("b", 7, "v"), reminder("a", 30, "v"), reminder("a", 7, none))
  expect merged(mine, base, reminder("c", 14, "w"))?.both_changed == true
}

test "my items keep their order, the publisher's new ones follow, and what either took off is gone" {
  expect merged(
    view(["c", "mine", "b", "both"]),
    view(["a", "b", "c"]),
    view(["z", "both", "a", "c", "y"]),
  ) == Merged { definition: view(["c", "mine", "both", "z", "y"]) }
}

test "a chosen option stays in its place, which is only a conflict if the publisher dropped it" {
  (mine, base) = (pick_list(["a", "b", "c", "mine"]), pick_list(["a", "b", "c"]))
  expect merged(mine, base, pick_list(["c", "d"]), chosen: ["b"])
    == Merged { definition: pick_list(["b", "c", "mine", "d"]), holds_data: true }
  expect merged(mine, base, pick_list(["c", "d"]), chosen: ["c", "mine"])
    == Merged { definition: pick_list(["c", "mine", "d"]) }
}

test "with no base, my settings stay and nothing is dropped" {
  expect merged(view(["b", "a"], "Mine"), none, view(["c", "a"], "Theirs"))
    == Merged { definition: view(["b", "a", "c"], "Mine") }
  expect merged(pick_list(["a"]), none, pick_list(["b"]), chosen: ["a"])
    == Merged { definition: pick_list(["a", "b"]) }
  expect merged(reminder("a", 7, none), none, reminder("b", 14, "v", "B"))
    == Merged { definition: reminder("a", 7, none) }
}

test "a result doesn't fit with no items, or with more than the limit" {
  expect merged(view(["a"]), view(["a", "b"]), view(["b"])) is none
  expect merged(pick_list(["a"]), pick_list(["a", "b"]), pick_list(["b"])) is none

  expect merged(wide_view(49), none, view(["a"])) is not none
  expect merged(wide_view(50), none, view(["a"])) is none
  expect merged(long_list(249), none, pick_list(["a"])) is not none
  expect merged(long_list(250), none, pick_list(["a"])) is none
}
