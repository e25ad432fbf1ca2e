import keys
import server/scenarios
import server/test_db
import ./samples { choice_of, field, pick_list }
import ./scene { Firm, new_firm, with_server }

with scenarios
with keys.Keys, keys.KeyChecks = scene.fake_keys()

fn firm_with_fields() -> Firm {
  acme = new_firm("Acme")
  for holds in [definitions.FieldType.text, :number, :date, :checkbox] {
    acme.build(holds.name, field(holds))
  }

  acme.build("tiers", pick_list(["silver", "gold"]))
  acme.build("tier", choice_of("tiers"))
  acme
}

test "a record is saved, replaced, listed and deleted" {
  with_server(() => {
    acme = firm_with_fields()
    values = `{"checkbox":false,"date":"2028-02-29","number":12.50,"text":"é\n","tier":"gold"}`
    acme.enter("ann", values)
    expect acme.record("ann").json_at("values") == values

    acme.enter("ann", `{"text":""}`)
    acme.enter("bo", `{}`)
    expect acme.member.get("{acme.path}/records").json_at("items")
      == `[{"id":"ann","values":{"text":""}},{"id":"bo","values":{}}]`

    expect acme.member.delete("{acme.path}/records/ann").status() == 204
    expect acme.member.delete("{acme.path}/records/ann").status() == 404
    expect acme.record("ann").status() == 404
    expect test_db.rows("select record_count from tenant") == [["1"]]
  })
}

test "pages give each record once, with its values" {
  with_server(() => {
    acme = firm_with_fields()
    for id in ["cy", "ann", "bo"] { acme.enter(id, json.object().put("text", id).finish()) }

    first = acme.member.get("{acme.path}/records?limit=2")
    expect first.json_at("items")
      == `[{"id":"ann","values":{"text":"ann"}},{"id":"bo","values":{"text":"bo"}}]`
    expect acme.member.get("{acme.path}/records?limit=2&after={first.text_at("next")}").body
      == `{"items":[{"id":"cy","values":{"text":"cy"}}]}`
  })
}

test "a value has to fit its field" {
  with_server(() => {
    acme = firm_with_fields()
    for values in [
      `{"text":1}`,
      `{"text":null}`,
      `{"text":"\u0000"}`,
      `{"number":"1"}`,
      `{"number":1e999}`,
      `{"date":"2027-02-29"}`,
      `{"checkbox":0}`,
      `{"tier":"bronze"}`,
      `{"tiers":"gold"}`,
      `{"missing":1}`,
    ] {
      expect acme.put_record("ann", values).text_at("code") == "bad_value"
    }

    expect acme.record("ann").status() == 404
  })
}

test "a text's limit is in bytes" {
  with_server(() => {
    (acme, longest) = (firm_with_fields(), "é".repeat(5000))
    acme.enter("ann", json.object().put("text", longest).finish())
    refused = acme.put_record("ann", json.object().put("text", "{longest}a").finish())
    expect refused.status() == 409 and refused.text_at("code") == "bad_value"
  })
}

test "an administrator has to confirm how many values go with a field" {
  with_server(() => {
    acme = firm_with_fields()
    for id in ["ann", "bo"] { acme.enter(id, `{"checkbox":false,"text":"kept"}`) }
    for query in ["", "?delete_values=0", "?delete_values=1", "?delete_values=3"] {
      expect acme.delete_piece("checkbox{query}").text_at("code") == "holds_data"
    }

    expect acme.delete_piece("checkbox?delete_values=2").status() == 204
    expect acme.record("ann").json_at("values") == `{"text":"kept"}`
  })
}

test "an option can't be taken off a pick list while a record has chosen it" {
  with_server(() => {
    acme = firm_with_fields()
    acme.enter("ann", `{"tier":"gold"}`)
    expect acme.put_piece("tiers", pick_list(["silver"])).text_at("code") == "holds_data"
    acme.build("tiers", pick_list(["gold"]))
  })
}
