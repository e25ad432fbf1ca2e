import keys
import server/scenarios
import ./samples { field, loyalty, view }
import ./scene { new_client, new_firm, operator, with_server }

with scenarios
with keys.Keys, keys.KeyChecks = scene.fake_keys()

test "a published release can be read by any customer" {
  with_server(() => {
    (pat, acme) = (new_client("Pat", "publisher"), new_firm("Acme"))
    scene.offer(pat, "loyalty", [Map(), loyalty()])

    expect acme.member.get("/add-ons").json_at("items") == `[{"name":"loyalty","latest_version":2}]`
    expect json.decode<Release>(acme.member.get("/add-ons/loyalty/releases/2").body).pieces
      == loyalty()
    expect acme.member.get("/add-ons/loyalty/releases/1").json_at("pieces") == `{}`
    expect acme.member.get("/add-ons/loyalty/releases/3").status() == 404
  })
}

test "pages give each add-on once" {
  with_server(() => {
    pat = new_client("Pat", "publisher")
    scene.offer(pat, "loyalty", [loyalty()])
    scene.offer(pat, "billing", [])

    first = pat.get("/add-ons?limit=1")
    expect first.json_at("items") == `[{"name":"billing"}]`
    expect pat.get("/add-ons?limit=1&after={first.text_at("next")}").body
      == `{"items":[{"name":"loyalty","latest_version":1}]}`
  })
}

test "only a publisher registers an add-on, and only its own publisher releases it" {
  with_server(() => {
    (pat, quinn) = (new_client("Pat", "publisher"), new_client("Quinn", "publisher"))
    scene.offer(pat, "loyalty", [])

    expect quinn.post("/add-ons", `{"name":"loyalty"}`).text_at("code") == "name_taken"
    expect scene.release(quinn, "loyalty", 1, loyalty()).status() == 404
    acme = new_firm("Acme")
    for other in [acme.administrator, acme.member, operator()] {
      expect other.post("/add-ons", `{"name":"mine"}`).status() == 403
      expect scene.release(other, "loyalty", 1, loyalty()).status() == 403
    }
  })
}

test "versions count up from 1, and a release never changes" {
  with_server(() => {
    pat = new_client("Pat", "publisher")
    scene.offer(pat, "loyalty", [loyalty()])
    for version in [1, 3] {
      expect scene.release(pat, "loyalty", version, Map()).text_at("code") == "wrong_version"
    }
  })
}

test "a release is refused if it uses what it doesn't ship, or reshapes any earlier piece" {
  with_server(() => {
    pat = new_client("Pat", "publisher")
    scene.offer(pat, "loyalty", [loyalty(), Map()])

    broken = scene.release(pat, "loyalty", 3, Map.of_pairs([("all", view(["tier"]))]))
    expect broken.text_at("code") == "broken_reference" and broken.json_at("pieces") == `["all"]`

    reshaped = scene.release(pat, "loyalty", 3, Map.of_pairs([("renews", field(:text))]))
    expect reshaped.text_at("code") == "shape_differs"
      and reshaped.json_at("pieces") == `["renews"]`
  })
}
