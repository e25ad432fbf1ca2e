// The routes by which an administrator previews and makes an installation, an upgrade or a removal.
import codec
import error
import json { Json }
import sha256
import server/db { Tx }
import server/http
import server/row_ids
import server/verbs { Verbs }
import ./access { Administrator, Login, Tenant }
import ./catalog { Version }
import ./configuration { Pieces, Usage }
import ./definitions { AddOnName, Name }
import ./planner { Action, Move }
import ./preview { Step }
import ./refusals
import ./request_limits
import ./storage
import ./stored_values

const max_add_ons_per_tenant = 50

pub fn add_routes(edit router: http.Router<Login>) {
  router.with(request_limits.for_whole_tenant(), group => {
    group.query("POST /tenants/:tenant/previews", preview_change)
    group.change("POST /tenants/:tenant/changes", make_change)
  })
}

data Change is Json {
  action: Action,
  add_on: AddOnName,
  version: Version? = none,

  // The fields that may be deleted with their data, and how many values each holds.
  delete_data: Map<Name, Int> = Map(),

  // The customer's pieces that an upgrade is to merge the publisher's changes into.
  merge: List<Name>? = none,

  // A preview's id. The change is refused unless it would still do just what that showed, and
  // delete just the values that were there then.
  plan_id: Text? = none,
}
  where (action is :remove) == (version is none), "needs a version, unless it's a removal",
    action is :upgrade or merge is none, "can only have merge if it's an upgrade"

data Plan is Json {
  plan_id: Text,
  from_version: Version?,
  to_version: Version?,
  conflicts: Int,
  steps: List<Step>,
}

// A plan records what was done, so a repeat may show pieces that have been deleted since.
Plan is row_ids.Searchable { skip plan_id, steps }

fn preview_change(administrator: Administrator, edit tx: Tx, change: Change) -> Plan {
  claim if succeeds {
    last work_out(_, _, asked) returned outcome
      and identical(asked, change)
      and identical(result, outcome.plan)
  }

  work_out(edit tx, administrator.tenant, change).plan
}

fn make_change(administrator: Administrator, edit tx: Tx, change: Change) -> Plan {
  // What's saved is what the administrator asked for, with no confirmation that they didn't give,
  // and no piece to merge that they didn't name in an upgrade.
  claim before storage.save_move(_, _, _, _, _, move, version) {
    move.add_on == change.add_on
      and version == change.version
      and identical(move.confirmed, change.delete_data)
      and move.action == change.action
      and every name: Name {
        move.merge.has(name)
          == (change.action is :upgrade and change.merge is some(named) and named.has(name))
      }
  }

  // It's the planner's answer, and the reply describes it.
  claim if succeeds {
    last storage.save_move(_, _, before, after, usage, move, _) returned _
      and planner.apply(before, usage, move) returns planned
      and identical(after, planned)
      and identical(result.steps, preview.steps(before, after, usage, move))
  }

  // Nothing is saved unless the plan still has the id that was previewed.
  claim before storage.save_move {
    last work_out returned outcome and if change.plan_id is some(id) { outcome.plan.plan_id == id }
  }

  // That id was made from a fingerprint, just taken, of all the fields that lose data and no
  // others.
  claim before storage.save_move(_, _, before, after, usage, _, _) {
    last stored_values.fingerprint(_, tenant, fields) returned fingerprint
      and identical(tenant, administrator.tenant)
      and (every name: Name {
        fields.has(name) == (before.has(name) and not after.has(name) and usage.values_in(name) > 0)
      })
      and last plan_of(_, _, _, lost) returned plan
      and lost == fingerprint
      and if change.plan_id is some(id) { plan.plan_id == id }
  }

  outcome = work_out(edit tx, administrator.tenant, change)
  storage.save_move(
    edit tx,
    administrator,
    outcome.before,
    outcome.after,
    outcome.usage,
    outcome.move,
    change.version,
  )
  outcome.plan
}

data Outcome { before: Pieces, after: Pieces, usage: Usage, move: Move, plan: Plan }

// Makes every check, so that a preview is refused whenever its change would be.
fn work_out(edit tx: Tx, tenant: Tenant, change: Change) -> Outcome {
  versions = storage.versions(edit tx, tenant)
  check_action(change, versions)
  move = Move {
    action: change.action,
    add_on: change.add_on,
    release: catalog.manifest_or_nothing(edit tx, change.add_on, change.version),
    confirmed: change.delete_data,
    merge: Set.of(change.merge else []),
  }

  unshipped = move.merge.keys().filter(name => not move.release.has(name))
  if not unshipped.is_empty() {
    fail refusals.conflict(unshipped, "not_shipped", "this release doesn't ship these pieces")
  }

  before = storage.pieces(edit tx, tenant)
  usage = stored_values.usage(edit tx, tenant, before, planner.names_at_stake(before, move))
  stale = move.confirmed.keys().filter(name => move.confirmed[name] != usage.values_in(name))
  if not stale.is_empty() {
    fail refusals.conflict(stale, "stale_confirmation", "these don't hold that many values")
  }

  prove every name, count in move.confirmed { count == usage.values_in(name) }
  after = planner.apply(before, usage, move) catch planner.Clash(clash) {
    fail refusals.shapes_differ(clash.names)
  }

  storage.check_quota(after)

  steps = preview.steps(before, after, usage, move)
  lost = stored_values.fingerprint(
    edit tx,
    tenant,
    storage.cleared_fields(before, after, move.confirmed),
  )
  plan = plan_of(change, versions.get(change.add_on), steps, lost)
  if change.plan_id is some(expected) and expected != plan.plan_id {
    fail error.conflict("the plan has changed since that preview", code: "stale_plan")
  }

  Outcome { before, after, usage, move, plan }
}

// `lost` is the fingerprint of the values that the plan deletes. The id leaves out all other data,
// even how many values a field holds, or no preview of a busy tenant would last.
fn plan_of(change: Change, from_version: Version?, take steps: List<Step>, lost: Str) -> Plan {
  claim identical(result.steps, old steps)
  claim result.conflicts == result.steps.count(step => step.is_conflict)

  decisions = steps.map(step => decision_in(step))
  summary = json.encode((change.add_on, from_version, change.version, decisions)) + lost
  Plan {
    plan_id: codec.hex(sha256.sha256(summary)),
    from_version,
    to_version: change.version,
    conflicts: steps.count(step => step.is_conflict),
    steps,
  }
}

// Data only decides a step if nothing else spares the piece.
fn decision_in(step: Step) -> Step {
  others = step.reasons.filter(reason => reason is not :holds_data)
  Step { ..step, values: none, reasons: if others.is_empty() { step.reasons } else { others } }
}

// An upgrade may be to the version that's installed, which delivers what was held back before.
fn check_action(change: Change, versions: Map<AddOnName, Version>) {
  installed = versions.get(change.add_on)
  if change.action is :install {
    if installed is not none {
      fail error.conflict("it's installed already", code: "installed")
    }

    if versions.size >= max_add_ons_per_tenant {
      fail error.conflict("a tenant may have {max_add_ons_per_tenant} add-ons", code: "over_quota")
    }

    return
  }

  current = installed else fail error.conflict("it isn't installed", code: "not_installed")
  if change.version is some(version) and version < current {
    fail error.conflict("version {current} is installed", code: "downgrade")
  }
}
