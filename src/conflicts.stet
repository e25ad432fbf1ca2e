// Tells a publisher how many installations would conflict with a release, or with a removal. This
// is the only module that reads across tenants, and all that leaves it is two counts.
import error
import json { Json }
import server/db { Tx }
import server/http
import server/slots
import server/verbs { Verbs }
import ./access { Author, Login, Tenant }
import ./catalog { Version }
import ./planner { Move }
import ./preview
import ./request_limits
import ./storage
import ./stored_values

pub fn add_routes(edit router: http.Router<Login>) {
  router.with(http.Options { ..request_limits.for_whole_tenant(), time_limit: 5m }, group => {
    group.read("GET /add-ons/:add_on/releases/:version/conflicts", count_for_upgrade)
    group.read("GET /add-ons/:add_on/removal-conflicts", count_for_removal)
  })
}

data Counts is Json { installations: Int, conflicting: Int }

fn count_for_upgrade(author: Author, version: Version) -> Counts { count_in_turn(author, version) }
fn count_for_removal(author: Author) -> Counts { count_in_turn(author, none) }

// A count holds one of the database's connections for as long as it takes to visit every
// installation. So only a few run at once, or publishers could crowd out the tenants. Only one of
// those is any one publisher's, or they could crowd out each other.
fn count_in_turn(author: Author, version: Version?) -> Counts {
  claim if succeeds {
    any count(_, _, counted) returned counts { counted == version and counts == result }
  }

  slots.run_when_free(
    "counts",
    () => 2,
    1m,
    max_per_tenant: 1,
    () => db.snapshot(tx => count(edit tx, author, version)),
  ) else fail error.unavailable("too many counts are running")
}

fn count(edit tx: Tx, author: Author, version: Version?) -> Counts {
  // Each tenant is asked once, about this release. The reply is just how many there are, and how
  // many said yes.
  claim before would_conflict(_, tenant, move) {
    last access.customers_of(_, _, older_than) returned tenants
      and older_than == version
      and identical(tenants.get(would_conflict.calls.size), some(tenant))
      and last catalog.manifest_or_nothing(_, add_on, number) returned release
      and add_on == author.add_on
      and number == version
      and move.add_on == add_on
      and identical(move.release, release)
      and move.confirmed.is_empty()
      and move.merge.is_empty()
      and (if version is none { move.action is :remove } else { move.action is :upgrade })
  }

  claim if succeeds {
    last access.customers_of returned tenants
      and would_conflict.calls.size == tenants.size
      and result == Counts {
        installations: tenants.size,
        conflicting: would_conflict.calls.count(call => call.result == some(true)),
      }
  }

  // Only a failed read or a replaced token refuses a count, so a refusal can't tell what a tenant
  // has.
  claim if fails {
    catalog.manifest_or_nothing failed _ or access.customers_of failed _ or would_conflict failed _
  }

  tenants = access.customers_of(edit tx, author, older_than: version)
  move = Move {
    action: if version is none { :remove } else { :upgrade },
    add_on: author.add_on,
    release: catalog.manifest_or_nothing(edit tx, author.add_on, version),
  }

  var conflicting = 0
  for at, tenant in tenants {
    invariant would_conflict.calls.size == at

    if would_conflict(edit tx, tenant, move) { conflicting += 1 }
  }

  Counts { installations: tenants.size, conflicting }
}

// Whether the tenant's own preview would show a conflict, or be refused.
fn would_conflict(edit tx: Tx, tenant: Tenant, move: Move) -> Bool {
  claim if fails { storage.pieces failed _ or stored_values.usage failed _ }
  claim if succeeds {
    last stored_values.usage(_, counted_in, before, names) returned usage
      and last storage.pieces(_, read_from) returned pieces
      and identical(read_from, tenant)
      and identical(counted_in, tenant)
      and identical(pieces, before)
      and identical(names, planner.names_at_stake(before, move))
      and if planner.apply(before, usage, move) returns after {
        if preview.steps(before, after, usage, move) returns steps {
          result == (storage.is_over_quota(after) or any step in steps { step.is_conflict })
        }
      } else {
        result
      }
  }

  before = storage.pieces(edit tx, tenant)
  usage = stored_values.usage(edit tx, tenant, before, planner.names_at_stake(before, move))
  after = planner.apply(before, usage, move) catch planner.Clash(_) { return true }
  storage.is_over_quota(after) or preview.has_conflict(before, after, usage, move)
}
