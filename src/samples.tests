// Short ways to write definitions in tests.
import ./definitions {
  Choices, Columns, Definition, Field, FieldType, Label, Manifest, Name, PickList, Rule, View,
}

pub fn pick_list(options: Choices) -> Definition { :pick_list(PickList { label: "List", options }) }

pub fn field(holds: FieldType, label: Label = "Field") -> Definition {
  :field(Field { label, holds })
}

pub fn choice_of(list: Name, label: Label = "Choice") -> Definition {
  :field(Field { label, holds: :choice, pick_list: list })
}

pub fn view(columns: Columns, label: Label = "View") -> Definition {
  :view(View { label, columns })
}

pub fn rule(date_field: Name, in_view: Name? = none, label: Label = "Rule") -> Definition {
  :rule(Rule { label, date_field, days_before: 7, view: in_view })
}

// An add-on that has every kind of piece, and every way for one to use another.
pub fn loyalty() -> Manifest {
  Map.of_pairs([
    ("tiers", pick_list(["silver", "gold"])),
    ("tier", choice_of("tiers")),
    ("renews", field(:date)),
    ("members", view(["tier", "renews"])),
    ("renewal", rule("renews", "members")),
  ])
}
