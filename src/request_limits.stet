// How large a request may be, and how long it may wait and run.
import server/http

// For all but a release, whose route reads its own body.
pub const max_body = 65_536

// Once a request's time is up, the library answers for it, even if its token has ended. So its
// waits end a little sooner, which leaves time to look.
pub const max_wait = 30s
pub const time_to_refuse = 1s
pub const time_limit = max_wait + time_to_refuse

// What a route needs to load a tenant that's at all of its quotas. test/largest.py tries that.
// Counting or deleting its values can take minutes, so it gets as long as a transaction may last.
pub fn for_whole_tenant() -> http.Options {
  http.Options { cpu: 5s, memory: 1 << 30, time_limit: 30m }
}
