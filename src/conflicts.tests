import keys
import server/scenarios { TestClient }
import server/two_worlds
import ./samples { field, loyalty, view }
import ./scene { change, new_client, new_firm, with_server }

with scenarios
with keys.Keys, keys.KeyChecks = scene.fake_keys()

test "a publisher gets two counts, and nothing else" {
  with_server(() => {
    var second = loyalty()
    second["members"] = view(["tier"])
    second["points"] = field(:number)
    pat = new_client("Pat", "publisher")
    scene.offer(pat, "loyalty", [loyalty(), second])

    firms = ["Plain", "Edits", "Clashes", "Enters", "Ahead", "Absent"].map(name => new_firm(name))
    for firm in firms[..4] { firm.make(change("install", "loyalty", 1)) }
    firms[1].build("members", view(["renews"]))
    firms[2].build("points", field(:text))
    firms[3].enter("ann", `{"tier":"gold"}`)
    firms[4].make(change("install", "loyalty", 2))

    // An upgrade troubles Edits and Clashes, and a removal Edits and Enters.
    expect pat.get("/add-ons/loyalty/releases/2/conflicts").body
      == `{"installations":4,"conflicting":2}`
    expect pat.get("/add-ons/loyalty/removal-conflicts").body
      == `{"installations":5,"conflicting":2}`
    expect pat.get("/add-ons/loyalty/releases/3/conflicts").status() == 404
    expect pat.post("{firms[1].path}/previews", change("remove", "loyalty")).status() == 404
    expect pat.get("{firms[1].path}/configuration").status() == 404
  })
}

test "only an add-on's own publisher gets its counts" {
  with_server(() => {
    scene.offer(new_client("Pat", "publisher"), "loyalty", [loyalty()])
    (quinn, acme) = (new_client("Quinn", "publisher"), new_firm("Acme"))
    for path in ["/add-ons/loyalty/releases/1/conflicts", "/add-ons/loyalty/removal-conflicts"] {
      expect quinn.get(path).status() == 404 and acme.administrator.get(path).status() == 403
    }
  })
}

// This finds each route by itself, and tries every word of the scene in every input. That takes far
// too long unless the scene has very few words, so the test below has the richer cases.
test "no route tells a publisher why a tenant conflicts" {
  set_time_limit(5m)
  two_worlds.run(with_server, worlds => {
    (pat, acme) = (new_client("a", "publisher"), new_firm("a"))
    scene.offer(pat, "a", [Map.of_pairs([("a", field(:text, "a"))])])
    acme.make(change("install", "a", 1))
    _ = worlds.secretly_either(
      owner: acme.member,
      outsiders: [pat],
      () => acme.put_record("a", `{"a":"a"}`),
      () => acme.set_owner("a", "customer"),
    )
  })
}

// All that a publisher is sent by the catalog, the counts and the tenants' routes.
fn seen_by(publisher: TestClient) -> List<Text> {
  var paths: List<Text> = ["/add-ons", "/add-ons/loyalty/removal-conflicts"]
  for version in 1..=3 {
    paths.push("/add-ons/loyalty/releases/{version}")
    paths.push("/add-ons/loyalty/releases/{version}/conflicts")
  }

  for rest in ["", "/configuration", "/records", "/records/ann"] { paths.push("/tenants/1{rest}") }
  paths.map(path => {
    reply = publisher.get(path)
    headers = reply.header_text.lines()
      .filter(line => not line.starts_with("date:") and not line.starts_with("x-request-id:"))
    "{path} {reply.status()} {headers} {reply.body}"
  })
}

test "a publisher's replies are the same whoever conflicts, over whatever, and however often" {
  with_server(() => {
    var second = loyalty()
    second["members"] = view(["tier"])
    second["points"] = field(:number)
    pat = new_client("Pat", "publisher")
    scene.offer(pat, "loyalty", [loyalty(), second])
    (acme, zenith) = (new_firm("Acme"), new_firm("Zenith"))
    for firm in [acme, zenith] { firm.make(change("install", "loyalty", 1)) }

    // Pieces, data and tenants that cause no conflict.
    with_none = seen_by(pat)
    acme.build("salary", field(:number))
    acme.enter("ann", `{"salary":90000}`)
    new_firm("Other").build("points", field(:text))
    expect seen_by(pat) == with_none

    expect acme.set_owner("members", "customer").status() == 204
    with_one = seen_by(pat)
    expect with_one != with_none

    // More conflicts in the same tenant.
    acme.enter("ann", `{"tier":"gold"}`)
    acme.build("points", field(:text))
    expect seen_by(pat) == with_one

    // A clash and data, in place of the adopted view.
    expect acme.set_owner("members", "add_on").status() == 204
    expect seen_by(pat) == with_one

    // Another tenant, in place of that one.
    acme.enter("ann", `{}`)
    expect acme.delete_piece("points").status() == 204
    zenith.build("members", view(["renews"]))
    expect seen_by(pat) == with_one
  })
}
