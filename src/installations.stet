// The routes by which an administrator installs, upgrades and removes add-ons.
import error
import json { Json }
import server/db { Tx }
import server/http
import server/verbs { Verbs }
import ./access { Administrator }
import ./catalog { Version }
import ./definitions { AddOnName, Name }
import ./planner { Move }
import ./refusals
import ./storage

const max_add_ons_per_tenant = 50

pub fn add_routes(edit router: http.Router<Text>) {
  router.change("POST /tenants/:tenant/changes", make_change)
}

type Action = install | upgrade | remove

data Change is Json {
  action: Action,
  add_on: AddOnName,
  version: Version? = none,

  // The fields that may be deleted with their data, and how many values each holds.
  delete_data: Map<Name, Int> = Map(),
} where (action is :remove) == (version is none), "needs a version, unless it's a removal"

fn make_change(administrator: Administrator, edit tx: Tx, change: Change) {
  tenant = administrator.tenant
  check_action(change, storage.versions(edit tx, tenant))
  move = Move {
    add_on: change.add_on,
    release: if change.version is some(version) {
      catalog.manifest(edit tx, change.add_on, version)
    } else {
      Map()
    },
    confirmed: change.delete_data,
  }

  before = storage.pieces(edit tx, tenant)
  usage = storage.usage(edit tx, tenant, before, planner.names_at_stake(before, move))
  stale = move.confirmed.keys().filter(name => move.confirmed[name] != usage.values_in(name))
  if not stale.is_empty() {
    fail refusals.conflict(stale, "stale_confirmation", "these don't hold that many values")
  }

  after = planner.apply(before, usage, move) catch planner.Clash(clash) {
    fail refusals.shapes_differ(clash.names)
  }

  storage.save(edit tx, administrator, before, after, confirmed: move.confirmed.keys())
  storage.save_version(edit tx, administrator, change.add_on, change.version)
}

// An upgrade may be to the version that's installed, which delivers what was held back before.
fn check_action(change: Change, versions: Map<AddOnName, Version>) {
  installed = versions.get(change.add_on)
  if change.action is :install {
    if installed is not none {
      fail error.conflict("it's installed already", code: "installed")
    }

    if versions.size >= max_add_ons_per_tenant {
      fail error.conflict("a tenant may have {max_add_ons_per_tenant} add-ons", code: "over_quota")
    }

    return
  }

  current = installed else fail error.conflict("it isn't installed", code: "not_installed")
  if change.version is some(version) and version < current {
    fail error.conflict("version {current} is installed", code: "downgrade")
  }
}
