// The customer's data. A record has an id that the customer chooses, and a value for any of the
// tenant's fields.
import error
import json { Json, Tree }
import sql { Row }
import time
import server/db { Page, Tx }
import server/http
import server/owned
import server/verbs { Verbs }
import ./access { Login, Member }
import ./definitions { Definition, Field, Name, is_name }
import ./refusals
import ./storage

const max_records_per_tenant = 1_000_000
const max_text_bytes = 10_000

pub fn add_routes(edit router: http.Router<Login>) {
  // A page may have 200,000 values.
  router.with(
    http.Options { cpu: 2s },
    group => group.query("GET /tenants/:tenant/records", list_records),
  )
  router.query("GET /tenants/:tenant/records/:id", show_record)
  router.change("PUT /tenants/:tenant/records/:id", put_record)
  router.change("DELETE /tenants/:tenant/records/:id", delete_record)
}

type RecordId = Text where is_name(it)

data Record is Json { id: RecordId, values: Map<Name, Tree> }
data IdRow is Row { id: RecordId }
data ValueRow is Row { record_id: RecordId, field: Name, value: json.AsText<Tree> }

fn list_records(member: Member, edit tx: Tx, paging: owned.Wanted<100>) -> Page<Record> {
  page = tx.page<IdRow>(access.records(member.tenant), "id", paging.page())
  Page { items: with_values(edit tx, member, page.items.map(item => item.id)), next: page.next }
}

fn show_record(member: Member, edit tx: Tx, id: RecordId) -> Record {
  _ = error.found(tx.find<IdRow>(access.records(member.tenant), id))
  with_values(edit tx, member, [id])[0]
}

fn with_values(edit tx: Tx, member: Member, ids: [RecordId]) -> List<Record> {
  var records = Map.of(ids, id => (id, Record { id, values: Map() }))
  rows = tx.all<ValueRow>("""
    select * from {access.field_values(member.tenant)} where record_id = any({ids}) order by field
    """)
  for found in rows {
    records[found.record_id].values[found.field] = found.value.value
  }

  records.values()
}

// `lists` has the field's pick list, if it has one.
fn can_hold(field: Field, value: Tree, lists: Map<Name, Definition>) -> Bool {
  match field.holds {
    :text =>
      value.as_text() is some(text) and text.size <= max_text_bytes and not text.contains("\0")
    :number => value.as_float() is some(number) and number.is_finite()
    :date => value.as_text() is some(text) and time.Date.parse(text) is not none
    :checkbox => value is :bool(_)
    :choice => field.pick_list is some(list)
      and lists[list] is :pick_list(offered)
      and offered.options.any(option => value.as_text() == option)
  }
}

data NewRecord is Json { values: Map<Name, Tree> }

// Creates the record, or replaces all of its values.
fn put_record(member: Member, edit tx: Tx, id: RecordId, new: NewRecord) {
  names = new.values.keys()
  fields = storage.definitions_of(edit tx, member.tenant, names)
  list_names =
    fields.filter_map((_, found) => if found is :field(field) { field.pick_list } else { none })
  lists = storage.definitions_of(edit tx, member.tenant, list_names)
  misfits = names.filter(name => {
    not (fields.get(name) is some(:field(field)) and can_hold(field, new.values[name], lists))
  })

  if not misfits.is_empty() {
    fail refusals.conflict(misfits, "bad_value", "these aren't fields, or can't hold their values")
  }

  added = tx.execute_and_count(
    "insert into {access.records(member.tenant)} (id) values ({id}) on conflict (id) do nothing"
  )
  if added > 0 { count_new_record(edit tx, member) }

  values = access.field_values(member.tenant)
  tx.execute("delete from {values} where record_id = {id}")
  _ = tx.insert_all(values, new.values.map((field, value) => ValueRow {
    record_id: id,
    field,
    value: json.AsText(value),
  }))
}

fn count_new_record(edit tx: Tx, member: Member) {
  counted = tx.execute_and_count("""
    update {access.own_tenant(member.tenant)} set record_count = record_count + 1
    where record_count < {max_records_per_tenant}
    """)
  if counted == 0 {
    fail error.conflict("a tenant may have {max_records_per_tenant} records", code: "over_quota")
  }
}

fn delete_record(member: Member, edit tx: Tx, id: RecordId) {
  tx.must_change("delete from {access.records(member.tenant)} where id = {id}")
  tx.execute("update {access.own_tenant(member.tenant)} set record_count = record_count - 1")
}
