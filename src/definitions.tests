import ./samples { choice_of, field, loyalty, pick_list, rule, view }

test "a definition reads back as it was written" (definition: Definition) {
  expect json.decode<Definition>(json.encode(definition)) == definition
}

test "a definition's JSON names its kind" {
  text = `{"kind":"field","label":"Choice","type":"choice","pick_list":"tiers"}`
  expect json.decode<Definition>(text) == choice_of("tiers")
}

test "a definition that makes no sense isn't read" {
  text = each(
    `{"kind":"field","label":"A","type":"choice"}`,
    `{"kind":"field","label":"A","type":"text","pick_list":"tiers"}`,
    `{"kind":"field","label":"","type":"text"}`,
    `{"kind":"field","label":"A\u0000","type":"text"}`,
    `{"kind":"pick_list","label":"A","options":[]}`,
    `{"kind":"pick_list","label":"A","options":["a","a"]}`,
    `{"kind":"view","label":"A","columns":["Tier"]}`,
    `{"kind":"view","label":"A","columns":["tier","tier"]}`,
    `{"kind":"rule","label":"A","date_field":"renews","days_before":-1}`,
  )
  expect json.try_decode<Definition>(text) is none
}

test "a release has to ship what it uses, as the right kind of piece" {
  var manifest = loyalty()
  expect broken_pieces(manifest) == []

  manifest["extra"] = each(
    view(["missing"]),
    view(["tiers"]),
    view(["extra"]),
    choice_of("tier"),
    rule("tier"),
    rule("renews", "tier"),
    rule("renews", "renews"),
    rule("members", "members"),
  )
  expect broken_pieces(manifest) == ["extra"]
}

test "a piece's shape is its kind, its type and its pick list" {
  expect field(:text, "A").has_shape_of(field(:text, "B"))
  expect pick_list(["a"]).has_shape_of(pick_list(["b"]))
  expect not field(:text).has_shape_of(field(:date))
  expect not choice_of("a").has_shape_of(choice_of("b"))
  expect not view(["a"]).has_shape_of(rule("a"))
}
