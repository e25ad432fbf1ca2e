// Confirming a change with its preview's id.
import keys
import server/scenarios { kill, start }
import ./market { firm_with }
import ./samples { field, view }
import ./scene { Firm, as_previewed, change, new_client, new_firm, race, with_server }

with scenarios
with keys.Keys, keys.KeyChecks = scene.fake_keys()

// Two records have notes.
fn firm_with_notes() -> Firm {
  acme = firm_with(["crm"])
  acme.enter("bo", `{"notes":"call back","score":1}`)
  acme.enter("cy", `{"notes":"paid"}`)
  acme
}

const refund: Str = `{"notes":"refund of 900 agreed"}`

fn removal_of_notes() -> Text { change("remove", "crm", delete_data: [("notes", 2)]) }

test "a value that's changed after a preview is only deleted after another" {
  body = each(removal_of_notes(), change("upgrade", "crm", 2, delete_data: [("notes", 2)]))
  with_server(() => {
    acme = firm_with_notes()
    confirmation = acme.confirmation(body)
    acme.enter("cy", refund)
    acme.expect_refused(confirmation, "stale_plan")
    expect acme.configuration().json_at("add_ons") == `{"crm":1}`
    expect acme.record("cy").json_at("values") == refund

    acme.make(acme.confirmation(body))
    expect acme.piece_names() == "score" and acme.record("cy").json_at("values") == `{}`
  })
}

test "a plan is stale once a value that it would delete is on another record" {
  with_server(() => {
    acme = firm_with_notes()
    confirmation = acme.confirmation(removal_of_notes())
    expect acme.member.delete("{acme.path}/records/cy").status() == 204
    acme.enter("di", `{"notes":"paid"}`)
    acme.expect_refused(confirmation, "stale_plan")
  })
}

test "a plan is stale once two records have exchanged values that it would delete" {
  with_server(() => {
    acme = firm_with_notes()
    confirmation = acme.confirmation(removal_of_notes())
    acme.enter("bo", `{"notes":"paid","score":1}`)
    acme.enter("cy", `{"notes":"call back"}`)
    acme.expect_refused(confirmation, "stale_plan")
  })
}

test "another value makes the count stale, and correcting the count doesn't revive the plan" {
  with_server(() => {
    acme = firm_with_notes()
    previewed = acme.preview(removal_of_notes())
    acme.enter("di", `{"notes":"new"}`)
    acme.expect_refused(as_previewed(removal_of_notes(), previewed), "stale_confirmation")

    corrected = change("remove", "crm", delete_data: [("notes", 3)])
    acme.expect_refused(as_previewed(corrected, previewed), "stale_plan")
  })
}

test "a plan outlasts work on other fields and in other tenants, and a restart" {
  with_server(() => {
    (acme, zenith) = (firm_with_notes(), new_firm("Zenith"))
    zenith.make(change("install", "crm", 1))
    confirmation = acme.confirmation(removal_of_notes())
    acme.enter("bo", `{"notes":"call back","score":2}`)
    acme.enter("di", `{"score":5}`)
    zenith.enter("cy", refund)
    kill()
    start([])

    acme.make(confirmation)
    expect acme.piece_names() == "score"
    expect acme.configuration().text_at("pieces.score.owner") == "customer"
    expect acme.member.get("{acme.path}/records").json_at("items")
      == `[{"id":"bo","values":{"score":2}},{"id":"cy","values":{}},{"id":"di","values":{"score":5}}]`
  })
}

test "a plan outlasts work on a field that stays though it was confirmed" {
  with_server(() => {
    acme = firm_with_notes()
    acme.build("mine", view(["notes"]))
    confirmation = acme.confirmation(removal_of_notes())
    acme.enter("cy", refund)
    acme.make(confirmation)
    expect acme.configuration().text_at("pieces.notes.owner") == "customer"
    expect acme.record("bo").text_at("values.notes") == "call back"
    expect acme.record("cy").json_at("values") == refund
  })
}

test "a plan outlasts the first value and the last in a field that stays either way" {
  with_server(() => {
    acme = firm_with_notes()
    acme.build("mine", view(["score"]))
    with_score = acme.confirmation(removal_of_notes())
    acme.enter("bo", `{"notes":"call back"}`)
    expect acme.preview(with_score).status() == 200

    without_score = acme.confirmation(removal_of_notes())
    acme.enter("di", `{"score":5}`)
    acme.make(without_score)
    expect acme.record("di").json_at("values") == `{"score":5}`
  })
}

test "a change with no plan_id goes by the count alone" {
  with_server(() => {
    acme = firm_with_notes()
    expect acme.preview(removal_of_notes()).status() == 200
    acme.enter("cy", refund)
    acme.make(removal_of_notes())
    expect acme.piece_names() == "score" and acme.record("cy").json_at("values") == `{}`
  })
}

test "a number is the same value however it's spelled, and a text is just its characters" {
  (name, was, now, is_same) = each(
    ("score", "12.50", "12.5", true),
    ("score", "100", "1.0E+2", true),
    ("score", "-0.0", "0", true),
    ("score", "1e-99999", "1e-99999", true),
    ("score", "1", "-1", false),
    ("score", "10", "100", false),
    ("score", "9007199254740992", "9007199254740993", false),
    ("score", "1E-99999", "2E-99999", false),
    ("notes", `"é"`, `"\u00e9"`, true),
    ("notes", `"12.50"`, `"12.5"`, false),
    ("notes", `"paid"`, `"Paid"`, false),
    ("notes", `""`, `" "`, false),
  )

  with_server(() => {
    acme = firm_with_notes()
    acme.enter("bo", "\{}")
    acme.enter("cy", "\{\"{name}\":{was}}")
    confirmation = acme.confirmation(change("remove", "crm", delete_data: [(name, 1)]))
    acme.enter("cy", "\{\"{name}\":{now}}")
    if is_same { acme.make(confirmation) } else { acme.expect_refused(confirmation, "stale_plan") }
  })
}

test "the last character of the longest values counts" {
  (name, opening, closing) = each(("notes", `"`, `"`), ("score", "0.", ""))
  digits = "1".repeat(if name == "notes" { 9_999 } else { 60_000 })
  with_server(() => {
    acme = firm_with_notes()
    acme.enter("bo", "\{}")
    acme.enter("cy", "\{\"{name}\":{opening}{digits}1{closing}}")
    confirmation = acme.confirmation(change("remove", "crm", delete_data: [(name, 1)]))
    acme.enter("cy", "\{\"{name}\":{opening}{digits}2{closing}}")
    acme.expect_refused(confirmation, "stale_plan")
  })
}

test "a plan is stale while a record has exchanged two fields' values, and not once they're back" {
  with_server(() => {
    acme = new_firm("Acme")
    scene.offer(new_client("Sam", "publisher"), "span", [
      Map.of_pairs([("from", field(:number)), ("to", field(:number))]),
    ])

    acme.make(change("install", "span", 1))
    acme.enter("bo", `{"from":1,"to":2}`)
    confirmation =
      acme.confirmation(change("remove", "span", delete_data: [("from", 1), ("to", 1)]))
    acme.enter("bo", `{"from":2,"to":1}`)
    acme.expect_refused(confirmation, "stale_plan")

    acme.enter("bo", `{"to":2,"from":1}`)
    acme.make(confirmation)
  })
}

test "a value that's changed during a confirmation is either kept or refused" {
  with_server(() => {
    acme = firm_with_notes()
    confirmation = acme.confirmation(removal_of_notes())
    statuses = race(() => acme.try_change(confirmation), () => acme.put_record("cy", refund))

    values = acme.record("cy").json_at("values")
    expect (statuses, values) == ((409, 204), refund) or (statuses, values) == ((200, 409), `{}`)
  })
}
