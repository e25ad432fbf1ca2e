import keys
import server/scenarios
import ./samples { field, loyalty, view }
import ./scene { change, new_client, new_firm, with_server }

with scenarios
with keys.Keys, keys.KeyChecks = scene.fake_keys()

test "a publisher gets two counts, and nothing else" {
  with_server(() => {
    var second = loyalty()
    second["members"] = view(["tier"])
    second["points"] = field(:number)
    pat = new_client("Pat", "publisher")
    scene.offer(pat, "loyalty", [loyalty(), second])

    firms = ["Plain", "Edits", "Clashes", "Enters", "Ahead", "Absent"].map(name => new_firm(name))
    for firm in firms[..4] { firm.make(change("install", "loyalty", 1)) }
    firms[1].build("members", view(["renews"]))
    firms[2].build("points", field(:text))
    firms[3].enter("ann", `{"tier":"gold"}`)
    firms[4].make(change("install", "loyalty", 2))

    // An upgrade troubles Edits and Clashes, and a removal Edits and Enters.
    expect pat.get("/add-ons/loyalty/releases/2/conflicts").body
      == `{"installations":4,"conflicting":2}`
    expect pat.get("/add-ons/loyalty/removal-conflicts").body
      == `{"installations":5,"conflicting":2}`
    expect pat.get("/add-ons/loyalty/releases/3/conflicts").status() == 404
    expect pat.post("{firms[1].path}/previews", change("remove", "loyalty")).status() == 404
    expect pat.get("{firms[1].path}/configuration").status() == 404
  })
}

test "only an add-on's own publisher gets its counts" {
  with_server(() => {
    scene.offer(new_client("Pat", "publisher"), "loyalty", [loyalty()])
    (quinn, acme) = (new_client("Quinn", "publisher"), new_firm("Acme"))
    for path in ["/add-ons/loyalty/releases/1/conflicts", "/add-ons/loyalty/removal-conflicts"] {
      expect quinn.get(path).status() == 404 and acme.administrator.get(path).status() == 403
    }
  })
}
