// A service that installs, upgrades and removes add-ons, and preserves what customers have adopted
// or changed. Any number of copies can share the database. NOTES.md lists the rules.

import cores
import keys
import settings
import system
import server/config
import server/db { Db }
import server/http
import ./access { Login, Tenant }
import ./accounts
import ./catalog
import ./configuration { Pieces, Usage }
import ./conflicts
import ./database
import ./installations
import ./pieces
import ./records
import ./refusals
import ./request_limits
import ./storage
import ./stored_values
import ./turns

// storage.stet holds each save to the rules, given the pieces before it and their usage. These say
// that no route makes those up. They're read from the same tenant, in the same transaction, and
// since any earlier save.
claim before storage.save_edit(_, administrator, before, _, usage, _, _) inside db.change {
  were_read(administrator.tenant, before, usage)
}

claim before storage.save_move(_, administrator, before, _, usage, move, version) inside db.change {
  were_read(administrator.tenant, before, usage)
    and last catalog.manifest_or_nothing(_, add_on, number) returned release
    and add_on == move.add_on
    and number == version
    and identical(release, move.release)
}

// There's no other way to write pieces or installations, even inside storage.stet.
claim never uses storage.save except [storage.save_edit, storage.save_move]
claim never uses access.editable_pieces except [storage.save]
claim never uses access.editable_installations except [storage.save_move]

spec fn were_read(tenant: Tenant, before: Pieces, usage: Usage) -> Bool {
  last storage.pieces(_, read_from) returned pieces
    and identical(read_from, tenant)
    and identical(pieces, before)
    and (after storage.save returned _ { storage.pieces returned _ })
    and (usage.counted.is_empty()
      or (last stored_values.usage(_, counted_in, among, _) returned found
        and identical(counted_in, tenant)
        and identical(among, before)
        and identical(found, usage)))
}

fn add_routes(edit router: http.Router<Login>) {
  accounts.add_routes(edit router)
  catalog.add_routes(edit router)
  pieces.add_routes(edit router)
  records.add_routes(edit router)
  installations.add_routes(edit router)
  conflicts.add_routes(edit router)
  router.health("/healthz", () => true)
}

// HOSTS lists the names that the server answers to, and DATABASE_URL names the database.
fn main() {
  system.private_file_modes()  // so that this machine's other users can't read what it saves
  host = settings.host("HOST") else "127.0.0.1"
  port = settings.port("PORT") else 8080
  operator_token = Keys.get("ADMIN_TOKEN") else fail config.invalid("ADMIN_TOKEN", "it isn't set")
  if not keys.has_min_size(operator_token, 16) {
    fail config.invalid("ADMIN_TOKEN", "it's under 16 bytes, so it could be guessed")
  }

  http_config = http.Config {
    max_body: request_limits.max_body,
    staff_role: access.operator_rank,
    time_limit: request_limits.time_limit,
  }

  // Check the settings first, since a migration can't be undone.
  http_config.validate(host)

  // Admitting a caller to a tenant locks that tenant, so its writes take turns across all copies
  // of the server, and what a handler has checked is still true when it commits.
  var opened = db.open_from_settings(db.all_read_committed())
  opened.migrate<database.Migrations>()

  // Up to four cores serve requests. They share what's created above, and the database's
  // connections.
  cores.each(config.core_count(port), _ => {
    with Db = opened {
      http.serve(
        host,
        port,
        http_config,
        request => access.sign_in(request, operator_token),
        refusals.respond,
        add_routes,
        order: turns.InTurn {
          urgent_paths: accounts.urgent_paths,
          patient_paths: accounts.patient_paths + catalog.patient_paths,
        },
      )
    }
  })
}
