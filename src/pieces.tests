import keys
import server/scenarios
import ./samples { choice_of, field, pick_list, view }
import ./scene { new_firm, with_server }

with scenarios
with keys.Keys, keys.KeyChecks = scene.fake_keys()

test "an administrator builds and changes pieces, and a member only reads them" {
  with_server(() => {
    acme = new_firm("Acme")
    acme.build("notes", field(:text))
    acme.build("notes", field(:text, "Notes"))
    expect acme.configuration().json_at("pieces.notes")
      == `{"definition":{"kind":"field","label":"Notes","type":"text"},"owner":"customer","add_ons":[]}`

    path = "{acme.path}/pieces/notes"
    expect acme.member.put(path, json.encode(field(:text))).status() == 403
    expect acme.member.delete(path).status() == 403
  })
}

test "a piece has to use pieces that exist, and can't change its shape" {
  with_server(() => {
    acme = new_firm("Acme")
    acme.build("notes", field(:text))
    expect acme.put_piece("all", view(["missing"])).text_at("code") == "broken_reference"
    expect acme.put_piece("tier", choice_of("notes")).text_at("code") == "broken_reference"
    expect acme.put_piece("notes", field(:date)).text_at("code") == "shape_differs"
    expect acme.put_piece("notes", view(["notes"])).text_at("code") == "shape_differs"
    expect acme.piece_names() == "notes"
  })
}

test "a piece can be deleted once nothing uses it" {
  with_server(() => {
    acme = new_firm("Acme")
    acme.build("tiers", pick_list(["gold"]))
    acme.build("tier", choice_of("tiers"))

    refused = acme.delete_piece("tiers")
    expect refused.text_at("code") == "in_use" and refused.json_at("pieces") == `["tier"]`
    expect acme.delete_piece("tier").status() == 204 and acme.delete_piece("tiers").status() == 204
    expect acme.delete_piece("tiers").status() == 404 and acme.piece_names() == ""
  })
}

test "a rule's days and a label's bytes may reach their limits, and no more" {
  with_server(() => {
    acme = new_firm("Acme")
    acme.build("due", field(:date))
    for (days, status) in [(0, 204), (3650, 204), (3651, 400)] {
      body = `{"kind":"rule","label":"A","date_field":"due","days_before":` + "{days}}"
      expect acme.administrator.put("{acme.path}/pieces/reminder", body).status() == status
    }

    for (bytes, status) in [(200, 204), (201, 400)] {
      body = json.object().put("kind", "field").put("label", "a".repeat(bytes)).put("type", "text")
      expect acme.administrator.put("{acme.path}/pieces/notes", body.finish()).status() == status
    }
  })
}
