// However slow or many one customer's requests are, they don't hold up another's.
import keys
import tasks
import server/scenarios { Reply, wait }
import ./samples { field }
import ./scene { lock_table, new_firm, with_server }

with scenarios
with keys.Keys, keys.KeyChecks = scene.fake_keys()

fn is_prompt(call: fn() -> Reply) -> Bool {
  began = Clock.now()
  call().status() < 300 and Clock.now() - began < 1s
}

test "a tenant's writes that wait behind its slow change don't stop another tenant's read" {
  with_server(() => {
    (acme, zenith) = (new_firm("Acme"), new_firm("Zenith"))
    acme.build("notes", field(:text))
    _ = tasks.all(
      () => lock_table("field_value", 10s),
      () => {
        wait(1s)
        tasks.map_index(20, n => acme.enter("r{n}", `{"notes":"a"}`))
      },
      () => {
        wait(3s)
        expect is_prompt(() => zenith.configuration())
      },
    )
  })
}
