// However slow or many one customer's requests are, they don't hold up another's.
import keys
import tasks
import server/scenarios { wait }
import ./samples { field, loyalty }
import ./scene { after, change, is_prompt, lock_table, new_client, new_firm, operator, with_server }

with scenarios
with keys.Keys, keys.KeyChecks = scene.fake_keys()

test "a tenant's writes that wait behind its slow change don't stop another tenant's read" {
  with_server(() => {
    (acme, zenith) = (new_firm("Acme"), new_firm("Zenith"))
    acme.build("notes", field(:text))
    _ = tasks.all(
      () => lock_table("field_value", 10s),
      () => {
        wait(1s)
        tasks.map_index(20, n => acme.enter("r{n}", `{"notes":"a"}`))
      },
      () => {
        wait(3s)
        expect is_prompt(200, () => zenith.configuration())
      },
    )
  })
}

type Flood = writes | reads | previews | counts | refused_releases | refused_writes_by_a_stranger

test "no customer's flood holds up anyone else, and all of it is answered in the end" {
  flood = each(Flood.all)
  with_server(() => {
    (acme, zenith, mallory) = (new_firm("Acme"), new_firm("Zenith"), new_firm("Mallory"))
    (pat, quinn) = (new_client("Pat", "publisher"), new_client("Quinn", "publisher"))
    scene.offer(pat, "loyalty", [loyalty()])
    scene.offer(quinn, "billing", [])
    acme.make(change("install", "loyalty", 1))
    acme.enter("ann", `{"tier":"gold"}`)
    members = List.filled_by(10, n => new_client("Member {n}", "member", 1))

    (_, replies, _) = tasks.all(
      () => lock_table(if flood is :refused_releases { "release" } else { "field_value" }, 10s),
      () => {
        wait(1s)
        tasks.map_index(20, n => match flood {
          :writes => members[n % 10].put("{acme.path}/records/r{n}", `{"values":{}}`)
          :reads => members[n % 10].get("{acme.path}/records")
          :previews => acme.preview(change("remove", "loyalty"))
          :counts => pat.get("/add-ons/loyalty/removal-conflicts")
          :refused_releases => scene.release(pat, "loyalty", 1, Map())
          :refused_writes_by_a_stranger =>
            mallory.member.with_slow_body(9s).put("{zenith.path}/records/ann", `{"values":{}}`)
        })
      },
      () => {
        wait(3s)
        expect is_prompt(200, () => zenith.configuration())

        // Any other write of a tenant's would need the table that's locked.
        expect is_prompt(404, () => zenith.member.delete("{zenith.path}/records/missing"))
        expect is_prompt(200, () => quinn.get("/add-ons/billing/removal-conflicts"))
        expect is_prompt(201, () => operator().post("/accounts/5/token", ""))
      },
    )

    expect replies.all(
      reply => reply.status() == match flood {
        :writes => 204
        :reads | :previews | :counts => 200
        :refused_releases => 409
        :refused_writes_by_a_stranger => 404
      }
    )
  })
}

test "a request that's still waiting after 30 s is told to try again" {
  with_server(() => {
    acme = new_firm("Acme")
    patient = acme.administrator.with_timeout(5m)
    _ = tasks.all(
      () => lock_table("release", 1m),
      () => after(1s, () => patient.post("{acme.path}/changes", change("install", "missing", 1))),
      () => tasks.map_index(2, n => {
        wait(2s)
        began = Clock.now()
        expect acme.put_record("r{n}", `{}`).status() == 503 and 30s <= Clock.now() - began < 31s
      }),
    )
  })
}

test "a tenant can still read during its own slow change" {
  with_server(() => {
    acme = new_firm("Acme")
    _ = tasks.all(
      () => lock_table("field_value", 10s),
      () => tasks.map_index(20, n => after(1s, () => acme.put_record("r{n}", `{}`))),
      () => {
        wait(3s)
        expect is_prompt(200, () => acme.configuration())
      },
    )
  })
}

test "a tenant's slow clients don't hold up its other people" {
  with_server(() => {
    acme = new_firm("Acme")
    slow = acme.member.with_slow_body(10s)
    (replies, _) = tasks.all(
      () => tasks.map_index(5, n => slow.put("{acme.path}/records/r{n}", `{"values":{}}`)),
      () => {
        wait(3s)
        expect is_prompt(204, () => acme.put_piece("notes", field(:text)))
      },
    )

    expect replies.all(reply => reply.status() == 204)
  })
}

test "a request is refused as usual, whether or not it takes a turn" {
  with_server(() => {
    acme = new_firm("Acme")
    too_large = `{"values":{}}` + " ".repeat(65_536)
    expect acme.member.put("{acme.path}/records/ann", too_large).status() == 413
    expect scenarios.anonymous().put("{acme.path}/records/ann", too_large).status() == 401
    expect acme.member.get("/missing").status() == 404
    expect acme.member.post("{acme.path}/configuration", "").status() == 405
    expect scenarios.anonymous().get("/healthz").status() == 200
  })
}
