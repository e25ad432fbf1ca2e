stet 55 sha384:26ddffcae810c9e652173bd82c143449b901fbec22662ef3d37be99e9c436ea6b13803723d2f2c6d0cbd96cded67af8a

// All that this program may access.
limits src/main.stet
  may listen on ($HOST or 127.0.0.1):($PORT or 8080)
  may connect to $DATABASE_URL

  // One module says which rows a statement can reach. Plain SQL can reach any.
  only src/access may use server/tables
  nobody may use db.unchecked

  // The callers in src/access check a token again when its request's turn comes. This one wouldn't.
  only src/access may use http.SignedIn.admit

  // Signing in and replacing a token need the few connections that transactions leave free.
  only src/accounts may use db.must_change
  nobody may use db.one, db.all, db.find, db.page, db.execute, db.execute_one, db.execute_all

  // Every change to a tenant's pieces goes through storage.save.
  only src/storage may use src/access.editable_pieces, src/access.piece_uses
  only src/storage may use src/access.editable_installations
  only src/records, src/storage, src/stored_values may use src/access.field_values
  only src/records may use src/access.records
  only src/catalog may use src/access.own_releases, src/access.own_release_pieces

  // A publisher's request reaches tenants' rows only to count them.
  only src/conflicts may use src/access.customers_of
