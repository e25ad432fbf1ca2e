// Tells a publisher how many installations would conflict with a release, or with a removal. This
// is the only module that reads across tenants, and all that leaves it is two counts.
import json { Json }
import server/db { Tx }
import server/http
import server/verbs { Verbs }
import ./access { Author, Tenant }
import ./catalog { Version }
import ./planner { Move }
import ./preview
import ./storage

pub fn add_routes(edit router: http.Router<Text>) {
  router.query("GET /add-ons/:add_on/releases/:version/conflicts", count_for_upgrade)
  router.query("GET /add-ons/:add_on/removal-conflicts", count_for_removal)
}

data Counts is Json { installations: Int, conflicting: Int }

fn count_for_upgrade(author: Author, edit tx: Tx, version: Version) -> Counts {
  move = Move { add_on: author.add_on, release: catalog.manifest(edit tx, author.add_on, version) }
  count(edit tx, access.customers_of(edit tx, author, older_than: version), move)
}

fn count_for_removal(author: Author, edit tx: Tx) -> Counts {
  count(edit tx, access.customers_of(edit tx, author), Move {
    add_on: author.add_on,
    release: Map(),
  })
}

fn count(edit tx: Tx, tenants: [Tenant], move: Move) -> Counts {
  var conflicting = 0
  for tenant in tenants {
    if would_conflict(edit tx, tenant, move) { conflicting += 1 }
  }

  Counts { installations: tenants.size, conflicting }
}

// Whether the tenant's own preview would show a conflict, or be refused.
fn would_conflict(edit tx: Tx, tenant: Tenant, move: Move) -> Bool {
  before = storage.pieces(edit tx, tenant)
  usage = storage.usage(edit tx, tenant, before, planner.names_at_stake(before, move))
  after = planner.apply(before, usage, move) catch planner.Clash(_) { return true }
  storage.is_over_quota(after) or preview.has_conflict(before, after, move)
}
