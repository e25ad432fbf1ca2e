// Who is calling, and which rows they may reach. A request gets a Login as it signs in. Its route
// admits that as one kind of caller, and each table asks for the kind that may use it.
//
// These are parts of one module, since package.stet lets no other name a table.
import error
import json { Json }
import keys
import sql { Row }
import server/auth
import server/db { Tx }
import server/http { SignedIn, Staff }
import server/owned
import server/tables
import server/verbs
import ./database
import ./definitions { AddOnName }

part access_logins, access_callers, access_tables
