// Shares the database's connections among customers. A request holds one for as long as it runs,
// even while it only waits for a lock. So each customer has a few turns, and the rest of their
// requests wait here, where they hold nothing.
import error
import server/http
import server/slots
import ./access { Login }

// A customer's writes take turns in the database too, so more of them would only wait there. Reads
// have turns of their own, so that they go on during a slow change.
const writes_at_once = 2
const reads_at_once = 4

// For all but a release, whose route reads its own body.
pub const max_body = 65_536

pub data InTurn {}

pub InTurn is http.Order<Login> {
  fn answer(
    self,
    edit arrived: http.Arrived<Login>,
    steps: http.OrderSteps<Login>,
  ) -> http.Response {
    arrived.require_path()
    route = arrived.require_route()
    login = arrived.caller() else return arrived.run(steps, route)

    // A slow client mustn't hold a turn while it sends its body. A 413 is left to `run`, which
    // puts it in order with the other refusals.
    arrived.read_body(steps, max_body) catch error.Error { status: 413, .. } {}

    // Shutting out a thief can't wait behind the operator's other writes.
    if arrived.pattern(route) == "/accounts/:id/token" { return arrived.run(steps, route) }

    (kind, turns) = if route.writes { ("writes", writes_at_once) } else { ("reads", reads_at_once) }
    slots.run_when_free(
      "{kind} of {login.customer}",
      () => turns,
      30s,
      () => arrived.run(steps, route),
    ) else fail error.unavailable("too many of this customer's requests are running")
  }
}
