import keys
import server/scenarios { anonymous }
import ./scene { operator, with_server, with_token }

with scenarios
with Keys, keys.KeyChecks = scene.fake_keys()

test "only the operator adds tenants" {
  with_server(() => {
    body = `{"name":"Acme"}`
    expect anonymous().post("/tenants", body).status() == 401
    expect with_token("eve", "a guess at the token").post("/tenants", body).status() == 401
    expect operator().post("/tenants", body).int_at("id") == 1
    expect operator().post("/tenants", `{"name":""}`).status() == 400
  })
}
