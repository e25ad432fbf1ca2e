// The platform's operator adds tenants.
import json { Json }
import sql { Row }
import server/db { Tx }
import server/http { Created, Staff }
import server/row
import server/verbs { Verbs }
import ./access

pub fn add_routes(edit router: http.Router<Text>) { router.change("POST /tenants", add_tenant) }

type DisplayName = Text where 1 <= it.char_count() <= 100

data NewTenant is Json { name: DisplayName }
data Added is Json, Row { id: Int }

fn add_tenant(operator: Staff<Text>, edit tx: Tx, new: NewTenant) -> Created<Added> {
  Created(
    row.required(
      tx.execute_one<Added>(
        "insert into {access.all_tenants(operator)} (name) values ({new.name}) returning id"
      )
    )
  )
}
