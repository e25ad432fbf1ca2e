// Finds out what a tenant's records hold, for the code that decides what may be deleted.
import json
import sql { Row }
import server/db { Tx }
import server/row
import ./access { Tenant }
import ./configuration { Pieces, Usage }
import ./definitions { Choice, Name }

// What the records hold, in the fields and of the pick lists that are among `names`.
pub fn usage(edit tx: Tx, tenant: Tenant, pieces: Pieces, names: Set<Name>) -> Usage {
  claim if succeeds { identical(result.counted, names) }

  // The database is asked about each of those fields, and its counts are passed on.
  claim if succeeds {
    last count_values(_, asked, fields) returned counts
      and identical(asked, tenant)
      and identical(result.values, counts)
      and every name, piece in pieces {
        if names.has(name) and piece.definition is :field(_) { fields.has(name) }
      }
  }

  // It's asked about every field that uses one of those lists, and no choice is left out.
  claim if succeeds {
    last choices_in(_, asked, fields) returned choices
      and identical(asked, tenant)
      and every name, piece in pieces {
        if piece.definition is :field(field) and field.pick_list is some(list) and names.has(list) {
          fields.has(name) and every choice in choices {
            if choice.field == name { result.chosen.has((list, choice.value.value)) }
          }
        }
      }
  }

  fields = pieces.keys().filter(name => names.has(name) and pieces[name].definition is :field(_))
  list_of = choice_fields(pieces, lists: names)
  values = count_values(edit tx, tenant, fields)
  choices = choices_in(edit tx, tenant, list_of.keys())
  chosen = Set.of(choices.map(choice => (list_of[choice.field], choice.value.value)))
  Usage { counted: names, values, chosen }
}

// The fields that use any of these pick lists, each with the one that it uses.
fn choice_fields(pieces: Pieces, lists: Set<Name>) -> Map<Name, Name> {
  claim every name, piece in pieces {
    if piece.definition is :field(field) and field.pick_list is some(list) and lists.has(list) {
      result.get(name) == list
    }
  }

  var list_of = Map<Name, Name>()
  for name, piece in pieces {
    :field(field) = piece.definition else continue
    if field.pick_list is some(list) and lists.has(list) { list_of[name] = list }
  }

  list_of
}

data CountRow is Row { field: Name, count: Int }

fn count_values(edit tx: Tx, tenant: Tenant, fields: List<Name>) -> Map<Name, Int> {
  if fields.is_empty() { return Map() }
  counts = tx.all<CountRow>("""
    select field, count(*) from {access.field_values(tenant)} where field = any({fields})
    group by field
    """)
  Map.of(counts, counted => (counted.field, counted.count))
}

data ChoiceRow is Row { field: Name, value: json.AsText<Choice> }

fn choices_in(edit tx: Tx, tenant: Tenant, fields: List<Name>) -> List<ChoiceRow> {
  if fields.is_empty() { return [] }
  tx.all<ChoiceRow>(
    "select distinct field, value from {access.field_values(tenant)} where field = any({fields})"
  )
}

// Stands for the values in these fields, and for which record holds each. It's empty for no fields.
//
// A sum of hashes needs no sort and no memory, however many values there are. The hash is
// Postgres's own, of 64 bits, since SHA-256 takes six times as long and the tenant's writes wait
// meanwhile. It doesn't resist forgery, but whoever can choose a tenant's values can delete them
// anyway.
//
// A number is stored as it was spelled, and a client that reads 12.50 may save it again as 12.5, so
// numbers are hashed in one spelling. That's not tried if the digits or the exponent are so long
// that `numeric` might overflow.
pub fn fingerprint(edit tx: Tx, tenant: Tenant, fields: List<Name>) -> Text {
  if fields.is_empty() { return "" }
  row.required(tx.one<Text>("""
    select coalesce(sum(hashtextextended(
      case
        when octet_length(value) <= 1000
          and ascii(value) between ascii('-') and ascii('9')
          and lower(value collate "C") not like '%e_____%'
        then trim_scale(value::numeric)::text
        else value
      end,
      hashtextextended(record_id || ' ' || field, 0))), 0)::text
    from {access.field_values(tenant)} where field = any({fields})
    """))
}
