// What a piece of configuration can be, and which other pieces it may use. Add-ons and customers
// write the same four kinds. A rule uses a field and perhaps a view, a view uses fields, and a
// field may use a pick list, so no piece can use itself.
import json { Json }

const name_bytes = ascii_set("abcdefghijklmnopqrstuvwxyz0123456789_-")

// A name has one spelling, and can go in a path as it is.
pub fn is_name(text: Str) -> Bool {
  1 <= text.size <= 64 and text.bytes.all(byte => name_bytes.has(byte))
}

// A piece's name. All four kinds share one set of names in each tenant.
pub type Name = Text where is_name(it), "must be 1 to 64 of a-z, 0-9, - and _"
pub type AddOnName = Text where is_name(it), "must be 1 to 64 of a-z, 0-9, - and _"

fn is_one_line(text: Str) -> Bool { text.bytes.all(byte => byte >= ' ') }

pub type Label = Text
  where 1 <= it.size <= 200 and is_one_line(it), "must be one line of 1 to 200 bytes"

pub type Choice = Text
  where 1 <= it.size <= 64 and is_one_line(it), "must be one line of 1 to 64 bytes"

pub type Choices = List<Choice>
  where 1 <= it.size <= 250 and Set.of(it).size == it.size, "must be 1 to 250 different options"

pub type Columns = List<Name>
  where 1 <= it.size <= 50 and Set.of(it).size == it.size, "must be 1 to 50 different fields"

pub type Days = Int where 0 <= it <= 3650

pub type FieldType = text | number | date | checkbox | choice

pub data PickList { label: Label, options: Choices }

pub data Field { label: Label, holds: FieldType, pick_list: Name? = none }
  where (holds is :choice) == (pick_list is not none),
    "needs a pick_list if its type is choice, and otherwise can't have one"

pub Field is Json { holds as "type" }

pub data View { label: Label, columns: Columns }

// A reminder that's due some days before a record's date. With a view, it's for that view's
// records.
pub data Rule { label: Label, date_field: Name, days_before: Days, view: Name? = none }

pub type Definition = pick_list(PickList) | field(Field) | view(View) | rule(Rule)
pub Definition is Json { tag = :member("kind") }

// What claims mean when they say that one piece uses another.
pub spec fn refers_to(definition: Definition, name: Name) -> Bool {
  match definition {
    :pick_list(_) => false
    :field(field) => field.pick_list == name
    :view(view) => view.columns.has(name)
    :rule(rule) => rule.date_field == name or rule.view == name
  }
}

pub spec fn label_of(definition: Definition) -> Label {
  match definition {
    :pick_list(list) => list.label
    :field(field) => field.label
    :view(view) => view.label
    :rule(rule) => rule.label
  }
}

pub spec fn options_of(definition: Definition?) -> [Choice] {
  if definition is some(:pick_list(list)) { list.options } else { [] }
}

pub spec fn columns_of(definition: Definition?) -> [Name] {
  if definition is some(:view(view)) { view.columns } else { [] }
}

pub fn Definition.label(self) -> Label {
  match self {
    :pick_list(list) => list.label
    :field(field) => field.label
    :view(view) => view.label
    :rule(rule) => rule.label
  }
}

pub fn Definition.used_names(self) -> List<Name> {
  claim every name: Name { result.has(name) == refers_to(self, name) }

  match self {
    :pick_list(_) => []
    :field(field) => if field.pick_list is some(list) { [list] } else { [] }
    :view(view) => view.columns
    :rule(rule) => if rule.view is some(view) { [rule.date_field, view] } else { [rule.date_field] }
  }
}

// Whether `used`, which is called `name`, is the kind of piece that this one takes it for.
fn Definition.can_use(self, name: Name, used: Definition) -> Bool {
  match self {
    :pick_list(_) => false
    :field(_) => used is :pick_list(_)
    :view(_) => used is :field(_)
    :rule(rule) => if rule.view == name {
      used is :view(_) and rule.date_field != name
    } else {
      used is :field(field) and field.holds is :date
    }
  }
}

// Whether `find` has every piece that this one uses, as the right kind.
pub fn Definition.fits_among(self, find: fn(Name) -> Definition?) -> Bool {
  @used_names().all(name => find(name) is some(used) and @can_use(name, used))
}

// A piece's shape is its kind, and a field's type and pick list. Stored values and other pieces
// depend on that, so it stays the same for as long as the piece exists.
pub fn Definition.has_shape_of(self, other: Definition) -> Bool {
  match self {
    :pick_list(_) => other is :pick_list(_)
    :field(field) => other is :field(theirs)
      and theirs.holds == field.holds
      and theirs.pick_list == field.pick_list
    :view(_) => other is :view(_)
    :rule(_) => other is :rule(_)
  }
}

// The pieces that one release of an add-on ships.
pub type Manifest = Map<Name, Definition>

// A release has to ship all that it uses. Returns the pieces that use something that's missing from
// it, or is of the wrong kind.
pub fn broken_pieces(manifest: Manifest) -> List<Name> {
  manifest.keys().filter(name => not manifest[name].fits_among(used => manifest.get(used)))
}
