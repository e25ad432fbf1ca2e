// Shares the database's connections among tenants and publishers. A request holds one for as long
// as it runs, even while it only waits for a lock. So each party has a few turns, and the rest of
// its requests wait here, where they hold nothing.
import error
import tasks
import server/http
import server/slots
import ./access { Login }
import ./request_limits { max_body, max_wait, time_limit, time_to_refuse }

// A party's writes take turns in the database too, so more of them would only wait there. Reads
// have turns of their own, so that they go on during a slow change.
const writes_at_once = 2
const reads_at_once = 4

// A route takes a turn, and gives up waiting just before the usual time limit, unless it has a
// limit of its own. These are the exceptions, which each module names beside its routes.
pub data InTurn {
  // These take no turn.
  urgent_paths: List<Text>,

  // These may wait for as long as the library lets them.
  patient_paths: List<Text>,
}

pub InTurn is http.Order<Login> {
  fn answer(
    self,
    edit arrived: http.Arrived<Login>,
    steps: http.OrderSteps<Login>,
  ) -> http.Response {
    arrived.require_path()
    route = arrived.require_route()
    login = arrived.caller() else return arrived.run(steps, route)

    // A slow client mustn't hold a turn while it sends its body. A 413 is left to `run`, which
    // puts it in order with the other refusals.
    arrived.read_body(steps, max_body) catch error.Error { status: 413, .. } {}

    if @urgent_paths.has(arrived.pattern(route)) { return arrived.run(steps, route) }

    has_own_limit = arrived.request().time_limit_ms() != time_limit.ms()
    is_patient = has_own_limit or @patient_paths.has(arrived.pattern(route))
    patience = if is_patient { forever } else { max_wait }
    tasks.limit_waits(patience, () => {
      in_turn(login, route.writes, () => arrived.run(steps, route))
    }) catch e {
      // Nobody is told to try again with a token that has ended. But a write that may have been
      // saved still has to say so.
      has_given_up = e.status is 503 | 504 and (not route.writes or e.had_no_effect())
      fail if has_given_up and is_replaced(login) { access.token_replaced() } else { e }
    }
  }
}

fn in_turn(
  login: Login,
  writes: Bool,
  run: fn() -> http.Response fails error.Error,
) -> http.Response {
  (kind, turns) = if writes { ("writes", writes_at_once) } else { ("reads", reads_at_once) }
  slots.run_when_free("{kind} of {login.party}", () => turns, max_wait, run)
    else fail error.unavailable("too many of this customer's requests are running")
}

// This only chooses between two refusals, so if the database doesn't answer, the first one stands.
fn is_replaced(login: Login) -> Bool {
  tasks.uncanceled(time_to_refuse, () => login.is_replaced()) catch _ { false }
}
