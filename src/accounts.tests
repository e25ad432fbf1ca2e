import keys
import tasks
import server/scenarios { TestClient, anonymous, wait }
import ./samples { loyalty }
import ./scene {
  after, change, is_prompt, lock_table, new_client, new_firm, operator, with_server, with_token,
}

with scenarios
with Keys, keys.KeyChecks = scene.fake_keys()

test "only the operator adds tenants" {
  with_server(() => {
    body = `{"name":"Acme"}`
    expect anonymous().post("/tenants", body).status() == 401
    expect with_token("eve", "a guess at the token").post("/tenants", body).status() == 401
    expect operator().post("/tenants", body).int_at("id") == 1
    expect operator().post("/tenants", `{"name":""}`).status() == 400
  })
}

test "a tenant is shown only to its own people" {
  with_server(() => {
    (acme, zenith) = (new_firm("Acme"), new_firm("Zenith"))
    expect acme.member.get(acme.path).text_at("name") == "Acme"
    for outsider in [zenith.administrator, new_client("Pat", "publisher"), operator()] {
      expect outsider.get(acme.path).status() == 404
    }
  })
}

test "only the operator hands out tokens, and a new token ends the last one" {
  with_server(() => {
    acme = new_firm("Acme")
    expect acme.administrator.post("/accounts/1/token", "").status() == 403
    expect new_client("Pat", "publisher").post("/accounts/1/token", "").status() == 403
    expect operator().post("/accounts/1/token", "").status() == 201
    expect acme.administrator.get(acme.path).status() == 401
  })
}

test "replacing a token again makes another, even with the same key, and needs an account" {
  with_server(() => {
    acme = new_firm("Acme")
    retrying = operator().with_header("idempotency-key", "k")
    replies = List.filled_by(2, _ => retrying.post("/accounts/1/token", ""))
    expect replies.all(reply => reply.status() == 201)
    expect with_token("first", replies[0].text_at("token")).get(acme.path).status() == 401
    expect with_token("second", replies[1].text_at("token")).get(acme.path).status() == 200
    expect operator().post("/accounts/9/token", "").status() == 404
  })
}

test "a removal that's waiting for its turn doesn't outlast its token" {
  with_server(() => {
    acme = new_firm("Acme")
    scene.offer(new_client("Pat", "publisher"), "loyalty", [loyalty()])
    acme.make(change("install", "loyalty", 1))
    acme.enter("ann", `{"tier":"gold"}`)
    acme.enter("bo", `{}`)

    (_, _, removal, replacement) = tasks.all(
      () => lock_table("record", 20s),
      () => after(1s, () => acme.member.delete("{acme.path}/records/bo")),
      () => after(2s, () => acme.try_change(change("remove", "loyalty", delete_data: [
        ("tier", 1),
      ]))),
      () => after(3s, () => operator().post("/accounts/1/token", "")),
    )

    expect replacement.status() == 201
    expect removal.status() == 401 and acme.record("ann").text_at("values.tier") == "gold"
  })
}

// Replaces the account's token, which has to take no time, and returns a client with the new one.
fn replace_at_once(account: Int) -> TestClient {
  began = Clock.now()
  reply = operator().post("/accounts/{account}/token", "")
  expect reply.status() == 201 and Clock.now() - began < 1s
  with_token("account {account}", reply.text_at("token"))
}

test "an administrator's token is replaced during their removal, which is still saved in full" {
  with_server(() => {
    (acme, zenith) = (new_firm("Acme"), new_firm("Zenith"))
    scene.offer(new_client("Pat", "publisher"), "loyalty", [loyalty()])
    acme.make(change("install", "loyalty", 1))
    acme.enter("ann", `{"tier":"gold"}`)

    _ = tasks.all(
      () => lock_table("field_value", 35s),
      () => {
        wait(1s)
        acme.make(change("remove", "loyalty", delete_data: [("tier", 1)]))
      },
      () => {
        wait(3s)
        replaced = replace_at_once(1)
        expect is_prompt(401, () => acme.administrator.get(acme.path))
        wait(1s)
        expect is_prompt(200, () => replace_at_once(1).get("{acme.path}/configuration"))
        expect is_prompt(401, () => replaced.get(acme.path))
        wait(1s)
        expect is_prompt(200, () => replace_at_once(3).get(zenith.path))
      },
    )

    expect acme.configuration().body == `{"add_ons":{},"pieces":{}}`
  })
}

test "a count that's waiting for its turn doesn't outlast its token" {
  with_server(() => {
    (acme, pat) = (new_firm("Acme"), new_client("Pat", "publisher"))
    scene.offer(pat, "loyalty", [loyalty(), loyalty()])
    acme.make(change("install", "loyalty", 1))

    path = "/add-ons/loyalty/releases/2/conflicts"
    (_, first, second, replacement) = tasks.all(
      () => lock_table("field_value", 10s),
      () => after(1s, () => pat.get("/add-ons/loyalty/removal-conflicts")),
      () => after(2s, () => pat.get(path)),
      () => after(3s, () => operator().post("/accounts/3/token", "")),
    )

    expect first.status() == 200
    expect second.status() == 401 and not second.contains("installations")
    expect with_token("new", replacement.text_at("token")).get(path).body
      == `{"installations":1,"conflicting":0}`
  })
}

// A request that works for each route that an account may call, with the account's id.
fn requests_to_every_route() -> List<(Int, Text, Text, Text)> {
  (administrator, member, publisher) = (1, 2, 3)
  removal = change("remove", "loyalty")
  [
    (member, "GET", "/add-ons", `{}`),
    (member, "GET", "/add-ons/loyalty/releases/1", `{}`),
    (member, "GET", "/tenants/1", `{}`),
    (member, "GET", "/tenants/1/configuration", `{}`),
    (member, "PUT", "/tenants/1/records/ann", `{"values":{}}`),
    (member, "GET", "/tenants/1/records", `{}`),
    (member, "GET", "/tenants/1/records/ann", `{}`),
    (member, "DELETE", "/tenants/1/records/ann", `{}`),
    (administrator, "PUT", "/tenants/1/pieces/notes", `{"kind":"field","label":"A","type":"text"}`),
    (administrator, "PUT", "/tenants/1/pieces/tier/owner", `{"owner":"customer"}`),
    (administrator, "DELETE", "/tenants/1/pieces/notes", `{}`),
    (administrator, "POST", "/tenants/1/previews", removal),
    (administrator, "POST", "/tenants/1/changes", removal),
    (publisher, "POST", "/add-ons", `{"name":"billing"}`),
    (publisher, "POST", "/add-ons/loyalty/releases", `{"version":2,"pieces":{}}`),
    (publisher, "GET", "/add-ons/loyalty/releases/1/conflicts", `{}`),
    (publisher, "GET", "/add-ons/loyalty/removal-conflicts", `{}`),
  ]
}

// Makes the accounts and the rows that those requests need.
fn set_up_every_route() {
  acme = new_firm("Acme")
  scene.offer(new_client("Pat", "publisher"), "loyalty", [loyalty()])
  acme.make(change("install", "loyalty", 1))
}

test "every route refuses a token that was replaced after its request was signed in" {
  with_server(() => {
    set_up_every_route()

    var let_in = List<Text>()
    for (account, method, path, body) in requests_to_every_route() {
      replace_token = "/accounts/{account}/token"
      last = with_token("last", operator().post(replace_token, "").text_at("token"))
      (reply, replacement) = tasks.all(
        () => last.with_slow_body(1s).call(method, path, body),
        () => after(500ms, () => operator().post(replace_token, "")),
      )

      if reply.status() != 401 {
        let_in.push("{method} {path}")
      } else {
        expect with_token("new", replacement.text_at("token")).call(method, path, body).status()
          < 300
      }
    }

    expect let_in == []
  })
}

test "a large release may be slow to arrive, but doesn't outlast its token" {
  with_server(() => {
    set_up_every_route()
    body = `{"version":2,"pieces":{}}` + " ".repeat(100_000)
    last = replace_at_once(3).with_slow_body(50s)
    (reply, next) = tasks.all(
      () => last.post("/add-ons/loyalty/releases", body),
      () => {
        wait(49s)
        replace_at_once(3)
      },
    )

    expect reply.status() == 401
    expect next.with_slow_body(50s).post("/add-ons/loyalty/releases", body).status() == 201
  })
}

// What a request can wait for, apart from its own body.
type Obstacle = own_turns | own_lock | own_count | others_counts | connections

fn Obstacle.holds_up(self, method: Str, path: Str) -> Bool {
  match self {
    :own_turns | :connections => true
    :own_lock => method != "GET" and not path.ends_with("previews")
    :own_count | :others_counts => path.ends_with("conflicts")
  }
}

// Someone who runs a tenant, or publishes an add-on.
data Busy { client: TestClient, path: Text }

// Sends requests that run for as long as the table `release` is locked, and change nothing.
fn Busy.stall(self, writes: Int, reads: Int) {
  client = @client.with_timeout(5m)
  _ = tasks.map_index(writes + reads, n => match (@path.starts_with("/tenants"), n < writes) {
    (true, true) => client.post("{@path}/changes", change("install", "missing", 1))
    (true, false) => client.post("{@path}/previews", change("install", "missing", 1))
    (false, true) => client.post("{@path}/releases", `{"version":9,"pieces":{}}`)
    (false, false) => client.get("{@path}/releases/9/conflicts")
  })
}

// In the longer span, a request would give up waiting.
test "every route refuses a token that's replaced while it waits, for whatever and however long" {
  (obstacle, span) = (each(Obstacle.all), each(10s, 2m))
  with_server(() => {
    set_up_every_route()
    colleague = Busy { client: new_client("Colleague", "administrator", 1), path: "/tenants/1" }
    tenants = List
      .filled_by(4, n => new_firm("Firm {n}"))
      .map(firm => Busy { client: firm.administrator, path: firm.path })
    rivals = List.filled_by(2, n => {
      client = new_client("Rival {n}", "publisher")
      scene.offer(client, "rival{n}", [])
      Busy { client, path: "/add-ons/rival{n}" }
    })

    var unrefused = List<Text>()
    for (account, method, path, body) in requests_to_every_route() {
      last = replace_at_once(account).with_timeout(5m)
      own = if account == 3 { Busy { client: last, path: "/add-ons/loyalty" } } else { colleague }
      if obstacle.holds_up(method, path) {
        (_, _, reply, _) = tasks.all(
          () => lock_table("release", span),
          () => {
            wait(1s)
            match obstacle {
              :own_turns => own.stall(writes: 2, reads: 4)
              :own_lock => own.stall(writes: 1, reads: 0)
              :own_count => own.stall(writes: 0, reads: 1)
              :others_counts => _ = tasks.map_index(2, n => rivals[n].stall(writes: 0, reads: 1))
              :connections => _ = tasks.map_index(4, n => tenants[n].stall(writes: 0, reads: 4))
            }
          },
          () => after(2s, () => last.call(method, path, body)),
          () => after(3s, () => operator().post("/accounts/{account}/token", "")),
        )

        if reply.status() != 401 { unrefused.push("{method} {path}: {reply.status()}") }
      }

      expect replace_at_once(account).call(method, path, body).status() < 300
    }

    // The library admits a release once before it reads the body, and answers if that times out.
    is_timed_out = obstacle is :connections and span > 30s
    expect unrefused == if is_timed_out { ["POST /add-ons/loyalty/releases: 503"] } else { [] }
  })
}

test "a token is replaced at once, wherever in whichever route its own request is held up" {
  table = each(
    "tenant",
    "add_on",
    "release",
    "release_piece",
    "installation",
    "piece",
    "piece_use",
    "record",
    "field_value",
  )

  with_server(() => {
    set_up_every_route()
    for (account, method, path, body) in requests_to_every_route() {
      last = replace_at_once(account)
      _ = tasks.all(
        () => lock_table(table, 10s),
        () => after(1s, () => last.call(method, path, body)),
        () => {
          wait(2s)
          _ = replace_at_once(account)
          expect is_prompt(401, () => last.call(method, path, body))
        },
      )
    }
  })
}

test "a token is replaced at once, however many requests anyone has running or waiting" {
  (method, path, body) = each(
    ("GET", "/add-ons", Text("")),
    ("PUT", "/tenants/N/records/ann", Text(`{"values":{}}`)),
    ("POST", "/tenants/N/previews", change("install", "loyalty", 1)),
    ("POST", "/tenants/N/changes", change("install", "loyalty", 1)),
  )

  with_server(() => {
    firms = List.filled_by(8, n => new_firm("Firm {n}"))
    scene.offer(new_client("Pat", "publisher"), "loyalty", [loyalty()])
    _ = tasks.all(
      () => lock_table("release, tenant", 10s),
      () => tasks.map_index(800, n => after(1s, () => {
        firms[n % 8].administrator.call(method, path.replace("/tenants/N", firms[n % 8].path), body)
      })),
      () => tasks.map_index(5, _ => after(2s, () => operator().post("/tenants", `{"name":"a"}`))),
      () => {
        wait(3s)
        _ = replace_at_once(1)
        expect is_prompt(401, () => firms[0].administrator.get(firms[0].path))
      },
    )
  })
}

test "a publisher has no tenant, and everyone else has a real one" {
  with_server(() => {
    _ = new_firm("Acme")
    expect operator().post("/accounts", `{"name":"a","role":"publisher","tenant":1}`).status()
      == 400
    expect operator().post("/accounts", `{"name":"a","role":"member"}`).status() == 400
    expect operator().post("/accounts", `{"name":"a","role":"member","tenant":2}`).status() == 404
  })
}
