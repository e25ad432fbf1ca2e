# Add-on service

Customers of a business platform install add-ons, which create custom fields, pick lists, views and
reminder rules. They then enter data, edit what the add-on made, and build their own things on top of
it. This HTTP service installs, upgrades and removes those add-ons without losing any of that work.
It decides what to replace, delete, leave shared or hand over to the customer, and shows the customer
a preview first. It keeps its data in Postgres.

## The words that it uses

- A **tenant** is one customer. Its **members** enter **records**, which hold a value for any of its
  fields, and its **administrators** also change its configuration. The platform's **operator** adds
  tenants and accounts, and hands out their tokens.
- A **piece** is one field, pick list, view or reminder rule, and its **definition** is its label and
  its other contents. A piece may **use** others, as a view uses the fields that are its columns.
- A **publisher** offers an add-on as numbered **releases**. The pieces that a release contains are
  the ones that it **ships**. Two add-ons **share** a piece if both ship its name.
- A piece is **the customer's** if they built it, changed it or asked to adopt it. So is one that's
  **handed over**, which means that it has to stay though no add-on ships it any more.
- A **change** is an installation, an upgrade or a removal. Its **plan** has a step for each of the
  add-on's pieces, and a **preview** shows that plan without doing it.
- An upgrade can **merge** the publisher's changes into a piece that's the customer's. It tells who
  changed what by the piece's **base**, which is the add-on's definition that it was last based on.
- An installation can **extend** a shared pick list, by adding the options that the list lacks. The
  add-on's removal then **retracts** them.

NOTES.md lists the rules that must always hold, the quotas, and some finer points.

## Trying it

You need Stet, Postgres 14 or later, curl 7.82 or later, and openssl. Run these in one shell, from the
project's top. They build the server, start it on a new and empty database, and wait until it answers.

```sh
stet build
export ADMIN_TOKEN=$(openssl rand -hex 16)
DATA=$(mktemp -d) kit/bin/with-database tmp/main 2> server.log &
SERVER=$!
until curl -sfo /dev/null "127.0.0.1:${PORT:-8080}/healthz"; do kill -0 $SERVER || break; sleep 1; done
```

The operator adds the tenant Acme, its administrator Ann, and the publisher Pat.

```sh
api() { curl -sS "127.0.0.1:${PORT:-8080}$2" -H "Authorization: Bearer $1" --json "$3" -X "${4:-POST}"; echo; }
api $ADMIN_TOKEN /tenants '{"name": "Acme"}'
api $ADMIN_TOKEN /accounts '{"name": "Ann", "role": "administrator", "tenant": 1}'
api $ADMIN_TOKEN /accounts '{"name": "Pat", "role": "publisher"}'
ANN=$(api $ADMIN_TOKEN /accounts/1/token '' | cut -d'"' -f4)
PAT=$(api $ADMIN_TOKEN /accounts/2/token '' | cut -d'"' -f4)
```

Pat publishes an add-on. Ann installs it, enters one value, and previews removing it.

```sh
api $PAT /add-ons '{"name": "loyalty"}'
api $PAT /add-ons/loyalty/releases '{"version": 1, "pieces": {
  "tiers": {"kind": "pick_list", "label": "Tiers", "options": ["silver", "gold"]},
  "tier": {"kind": "field", "label": "Tier", "type": "choice", "pick_list": "tiers"},
  "renews": {"kind": "field", "label": "Renews on", "type": "date"},
  "members": {"kind": "view", "label": "Members", "columns": ["tier", "renews"]},
  "renewal": {"kind": "rule", "label": "Call them", "date_field": "renews", "days_before": 7, "view": "members"}}}'

api $ANN /tenants/1/changes '{"action": "install", "add_on": "loyalty", "version": 1}'
api $ANN /tenants/1/records/bo '{"values": {"tier": "gold"}}' PUT
api $ANN /tenants/1/previews '{"action": "remove", "add_on": "loyalty"}'
```

The preview says that three pieces would be deleted. The field that holds data would be handed over
to Acme, and so would the pick list that it uses. This is its reply, with line breaks added.

```json
{"plan_id":"57102cdcc13d8b8b327a6e28cede4c99ed69bea646c115f4d93213039671a1fd","from_version":1,"conflicts":2,"steps":[
  {"piece":"members","action":"delete","is_conflict":false,"reasons":[],"shared_with":[],"used_by":[]},
  {"piece":"renewal","action":"delete","is_conflict":false,"reasons":[],"shared_with":[],"used_by":[]},
  {"piece":"renews","action":"delete","is_conflict":false,"reasons":[],"shared_with":[],"used_by":[],"values":0},
  {"piece":"tier","action":"hand_over","is_conflict":true,"reasons":["holds_data"],"shared_with":[],"used_by":[],"values":1},
  {"piece":"tiers","action":"hand_over","is_conflict":true,"reasons":["in_use"],"shared_with":[],"used_by":["tier"]}]}
```

Pat can only find out how many customers a removal would trouble. Ann decides that the one value may
go, so she previews that, and confirms with that plan's id. This time all five pieces are deleted.

```sh
api $PAT /add-ons/loyalty/removal-conflicts '' GET  # {"installations":1,"conflicting":1}

REMOVAL='"action": "remove", "add_on": "loyalty", "delete_data": {"tier": 1}'
PLAN=$(api $ANN /tenants/1/previews "{$REMOVAL}" | cut -d'"' -f4)
api $ANN /tenants/1/changes "{$REMOVAL, \"plan_id\": \"$PLAN\"}"
api $ANN /tenants/1/configuration '' GET  # {"add_ons":{},"pieces":{}}
```

The example goes on under Merging. When you've finished, `kill $SERVER` stops the server and its
database. The server's log is in server.log.

## Routes

Every request needs a bearer token, apart from `GET /healthz`. A path that begins with … is under
`/tenants/:tenant`.

| Who | Route | What it does |
|-|-|-|
| Operator | `POST /tenants`, `POST /accounts` | Adds a tenant, or a `member`, `administrator` or `publisher` |
| | `POST /accounts/:id/token` | Makes a token, and ends the last one at once. A request that's waiting with it gets 401, and a change that has begun goes on |
| Anyone signed in | `GET /add-ons`, `GET /add-ons/:add_on/releases/:version` | Reads the catalog |
| Publisher | `POST /add-ons`, `POST /add-ons/:add_on/releases` | Registers an add-on, or publishes its next version |
| | `GET /add-ons/:add_on/releases/:version/conflicts` | Counts the older `installations`, and those `conflicting` with this version |
| | `GET /add-ons/:add_on/removal-conflicts` | The same, for removing it from every installation |
| Member or administrator | `GET /tenants/:tenant`, `GET …/configuration` | Reads the tenant, and its add-ons and pieces |
| | `GET …/records`, `GET PUT DELETE …/records/:id` | Reads, replaces or deletes data |
| Administrator | `PUT …/pieces/:name` | Builds a piece, or changes one, which makes it the customer's |
| | `PUT …/pieces/:name/owner` | Adopts a piece with `{"owner": "customer"}`, or gives it back with `"add_on"` |
| | `DELETE …/pieces/:name?delete_values=N` | Deletes a piece that nothing ships or uses. N confirms how many values it holds |
| | `POST …/previews`, `POST …/changes` | Previews or makes an `install`, an `upgrade` or a `remove` |

A field's `type` is `text`, `number`, `date`, `checkbox` or `choice`. A route that lists things takes
`?limit=`, and `?after=` with the last page's `next`. A write may have an `Idempotency-Key`. A refusal
has an `error`, and a 409 also has a `code` and may name the `pieces` at fault.

## Plans

A preview and a change take the same body, and reply with the same plan. A plan has a step for each
of the add-on's pieces, with one of these actions, and the `reasons` why it was spared.

| Action | When |
|-|-|
| `create` | The tenant has no piece of that name |
| `replace` | An upgrade defines it differently, it isn't the customer's, any add-ons that share it agree, and no chosen option would be lost |
| `merge` | It's the customer's, and the upgrade was asked to merge it (see Merging) |
| `extend` | An installation adds the options that another add-on's pick list lacks (see Shared pick lists) |
| `retract` | A removal takes such options back, from a list that another add-on still ships |
| `leave_shared` | Another add-on ships it too, so it stays as it is |
| `keep` | The add-on still ships it, and it stays as it is |
| `hand_over` | No add-on ships it any more, but it's the customer's, holds data, or is used by a piece that stays |
| `delete` | No add-on ships it any more, and nothing else keeps it |

The usual reasons are `owned_by_customer`, `shared` with another add-on, `holds_data`, and `in_use` by a
piece that stays. Merging and Shared pick lists have two more.

Apart from a merge or an `extend`, a step is a conflict if it's a `hand_over`, or if the publisher has
a new definition that isn't applied. Conflicts don't stop a change. `delete_data` confirms that fields
may go with their data, and has to give the `values` that the preview showed for each. A confirmed
field still stays if anything else keeps it.

To confirm a preview, send the same body as a change, with the preview's `plan_id`. That works on any
copy of the server, and after a restart. If you export the data, do so after the preview. The change,
or another preview with that id, gets 409 and changes nothing if:

| Code | Since the preview |
|-|-|
| `stale_confirmation` | A count in `delete_data` has become wrong. This is checked first |
| `stale_plan` | A field that would be deleted holds a different value, or holds one on a different record |
| `stale_plan` | The plan's decisions have changed. Those are its versions and its steps, including `merged`, but apart from `values`, and from `holds_data` where there's another reason too |

A new preview then gives an id that works. No other work on data makes a plan stale, such as
changing a value in a field that stays, even a confirmed one, or saving the same value again. If a
value is changed and then changed back, the change is accepted.

**A change with no `plan_id` goes by the count alone,** and so does deleting a piece with
`delete_values`. If the count is right, they delete whatever the field holds by then, even values
that were entered or changed after you looked.

## Shared pick lists

When an installation ships a pick list that the tenant has from another add-on, it adds the options
that the list lacks. They go at the end, in the release's order. The list keeps its label, its other
options in their order, its owner and its base. So installing gold, trade, silver, vip over bronze,
silver, gold gives bronze, silver, gold, trade, vip.

The step's action is `extend`. It shows the result as `merged`, beside `current` and `proposed`. It has
no reasons and isn't a conflict, even if the labels differ.

- A list that's the customer's, or that lacks no option, stays as it is, like any other piece.
- If the result would have over 250 options, none is added. The step is a `leave_shared`, and a
  conflict with the one reason `does_not_fit`. The rest of the installation goes ahead.
- A shared view gains no columns. An upgrade never extends a list, even one that it first ships.

**Removing the add-on takes its added options back,** so that installing and removing leaves no trace.
That step's action is `retract`. It shows `current` and `merged`, its reasons say why the list isn't
deleted, and it isn't a conflict. An option stays if a record has chosen it, or for as long as an
add-on needs it that has since been installed or upgraded with a release that ships it. Nothing is
taken off a list that's the customer's or is handed over, or that has since been edited or got a new
base (see Merging).

To do that, a list **remembers** each option that an installation added, and which add-ons need it. It
goes on remembering one that the customer takes off, so that a merge doesn't bring it back.

## Merging

An upgrade leaves the customer's pieces as they are, unless it names them in `merge`. To merge later,
upgrade to the installed version. This goes on from the example in Trying it.

```sh
api $ANN /tenants/1/changes '{"action": "install", "add_on": "loyalty", "version": 1}'
api $ANN /tenants/1/pieces/tiers '{"kind": "pick_list", "label": "Tiers", "options": ["silver", "gold", "staff"]}' PUT
api $PAT /add-ons/loyalty/releases '{"version": 2, "pieces": {
  "tiers": {"kind": "pick_list", "label": "Levels", "options": ["gold", "platinum"]}}}'

# The list becomes "Levels": gold, staff, platinum. It's still Ann's.
api $ANN /tenants/1/changes '{"action": "upgrade", "add_on": "loyalty", "version": 2, "merge": ["tiers"]}'
```

`merge` gets 400 in an installation or a removal, and 409 `not_shipped` if the release doesn't ship a
name. Naming a piece makes no difference if it isn't the customer's, already matches the release, or
is shared with an add-on that defines it differently from this release.

A merge tells who changed what by the piece's base. That's the last add-on definition that it was
created with, replaced with, merged with, or found by an upgrade to match. Edits leave the base alone,
and so does an upgrade that holds the piece back. A piece that the customer built has none at first,
and one that's handed over loses it.

- **Settings** are the label, and a rule's `date_field`, `days_before` and `view`, even an absent one.
  Each takes the release's value if the customer's equals the base's, and otherwise stays. If all
  three differ, that's the reason `both_changed`.
- **Options and columns** keep the customer's order. Those that the base has and the release lacks
  are dropped. Those of the release that neither the customer nor the base has go at the end, in the
  release's order. An option that a record has chosen isn't dropped, and that's the reason `holds_data`.
- **With no base,** the settings stay, nothing is dropped, and missing options or columns go at the end.
- **An option that an installation added,** and that the customer took off in any later edit, isn't
  added again, just like one that they took off the base. That lasts until the list gets a different
  base or is handed over, and the same base again isn't a different one. An added option that stays
  on the list through a new base still counts as an installation's. One that only a removal took back
  can be added again.

The step's action is `merge`, even if the definition comes out the same. It shows the result as
`merged`, beside `current` and `proposed`, and is a conflict just when it has one of those two reasons.
The piece stays the customer's, and the release's definition becomes its base, so whatever stayed
counts as their own change from then on. What's deleted or handed over is decided afterward, so a
column that's dropped no longer keeps its field.

If the result would have no options or columns, or over 250 options or 50 columns, the piece and its
base stay as they are. Its step is a `keep` or a `leave_shared`, and a conflict with the one reason
`does_not_fit`. The rest of the upgrade goes ahead.

## Running it for real

Make a database for the server in your own Postgres, and name it in `DATABASE_URL`, with your own user
and password. The server creates its tables as it starts.

    createdb --encoding=UTF8 add_ons
    DATABASE_URL=postgres://user:password@localhost/add_ons tmp/main

`ADMIN_TOKEN` is the operator's bearer token, and the server doesn't start unless it has at least 16
bytes. The server listens on `HOST` and `PORT`, which default to 127.0.0.1:8080. Any number of copies
can share a database. One tenant or publisher may use six of a copy's connections, so don't set
`SQL_POOL` below its default of 16.

### Limits that the operator should know

- **A publisher's counts can reveal things about tenants.** They're exact, and may be over any of its
  releases, even one that's published just to ask a question. A release that drops an option counts
  the customers who have chosen it, and one that clashes with a rival's piece counts those who have
  the rival's add-on. With only one customer, the answers are about that customer. A count also takes
  longer the more values there are.
- **There's no quota of bytes or requests.** The other quotas let a tenant store about 64 GB of
  values, and a publisher 500 GB of releases.
- **A list's memory of the options that were taken off it has no quota either.** It only shrinks when
  the list gets a different base or is handed over.
- **A token is replaced at once unless the server itself is full.** By hand, 4,000 waiting requests
  from four tenants didn't delay that, but from eight they did.
- **A new release that gets no database connection for 30 s gets 503,** and not 401, even if its token
  was replaced meanwhile. It's never let in.

### If an older build has used the database

- **Pieces that were stored before merging existed have no record of their base** (see Merging). One
  that was the customer's has none, so its first merge adds options or columns, but drops none and
  changes no setting. It also brings back any that the customer had taken off. Any other's base is
  the definition that it had then. A build from before merging doesn't keep bases up to date, so stop
  those copies before anyone uses a newer one, and don't go back to one.
- **The same goes for a build from before `extend`,** which doesn't remember added options. An
  add-on that such a build installed added none, and gets none now.
- **Nor did older builds remember that a customer had taken an added option off.** On a list that was
  edited with one, a merge can still bring back an added option that was taken off then. They also
  forgot which options the customer had added, and which an installation. So each that such a list
  has beyond its base counts as an installation's, and stays off once it's taken off. If the list has
  no base, none does. Stop those copies before a newer one starts.
- **The first start after such a build makes new indexes** before it serves, which takes about two
  seconds for each million values.

## What's proved and what's tested

A proof covers every input, while a test only covers those that it tries. The rules that every save
keeps are proved, and so is what a change does to each piece. The SQL, who may call what, how requests
wait, and a few finer points are only tested.

**These are proved of every route that saves pieces,** including any that's added later
(src/rules.stet, and the claims in src/main.stet). Each save is judged by the pieces and counts that
were read from that tenant in the same transaction.

- A field is only deleted after its values were counted, and then only if it's empty or exactly that
  many were confirmed. That the confirmation came from the request is proved of today's two routes
  that take one, and a new one would need its own claim.
- A pick list that stays only loses an option after its fields were looked at, and no record had
  chosen it. A field that stays keeps its type and its pick list.
- Nothing is deleted that another add-on ships, or that a surviving piece uses.
- No installation, upgrade or removal deletes a piece of the customer's, or changes one that wasn't
  named for merging. That those names came from an upgrade's `merge` is proved of today's route.
- A merge keeps each setting that the customer changed from the base, and each option or column that
  they added to it. It never brings back one that they took off the base, or an option that the list
  remembers as an installation's and no longer has.
- A list remembers each option that an installation adds. No edit makes it forget one. A change only
  does so as it takes that option off, hands the list over, or changes the base of a list that lacks it.
- Unless it's asked to merge, an add-on can change a piece that it didn't already ship in just one
  way, by adding options at the end of a pick list. So installing a new add-on never takes an option
  off or reorders a list.
- An administrator's edit touches only the piece that it names, and what it changes becomes theirs.
  It leaves the base alone.
- A tenant stays *whole*: every piece has an owner, and no piece refers to a missing one. The tenant
  has every piece that its add-ons ship. Where a list remembers that an add-on needs an option, the
  list has that option and the add-on ships the list. A new tenant is whole, and a release is only
  stored if it ships all that it uses. The proofs rely on both, and say less of a tenant that was
  damaged by hand.

**These are proved of the code that decides,** for a tenant that's whole:

- The planner only refuses a change for a *clash*, which is when the tenant has one of the release's
  names for a piece of another shape. A piece's *shape* is its kind, and a field's type and pick list.
  An edit is only refused for the reasons that this page and NOTES.md give. The comparison of shapes,
  and of the kinds that a piece may use, is shared with those claims, and is only tested.
- A piece that no add-on ships is only left behind for one of the reasons for `hand_over`.
- Installing and then removing, with no data entered in the new fields and no added option chosen,
  gives back the same pieces.
- A plan has a step for every piece that changes. Each step's `action`, `is_conflict`, `reasons`,
  `current`, `proposed`, `merged` and `values` are as described above. A piece that's merged,
  extended or retracted ends up as its step shows. Any other ends up as the release has it, or gone
  if the release drops it, unless its step gives a reason, and then it keeps its definition.
- Which lists are extended, what each becomes and whether it fits are as Shared pick lists says. After
  an `extend`, the list has every option that the release ships in it.
- A `retract` takes an option off just if the list remembers that only that add-on needs it, and no
  record has chosen it.
- Which pieces are merged, what each becomes, whether it fits, and every piece's base afterward are
  as Merging says. Once a piece has been merged, merging that release again leaves its definition and
  its base as they are, whatever the records hold by then.
- A change saves the planner's answer, with just the confirmations that were sent, and replies with
  the steps of what it saved. It saves nothing if the plan's id isn't the `plan_id` that was sent.
- Before it saves, a change asks for a fingerprint of all the fields that would lose data, and no
  others, and gives it to the code that makes that id. That the id then follows the values is only
  tested.
- A publisher's counts are how many tenants were found, and how many of those would get a conflict,
  a clash or too many pieces. Counting only fails if a read does, the token was replaced, or it runs
  out of time or memory, and never over what a piece is. The compiler lets no other module list an
  add-on's tenants.

**The database checks every commit** (src/database.stet), since a proof can't see what a SQL
statement does. It refuses to delete a piece that's in use, or a field that still has values. It
refuses to drop a chosen option, to change a piece's shape, to leave a piece without an owner or a
reference dangling, to leave out a piece that an installed add-on ships, and to edit or delete a
release's pieces. The checks of options and owners rely on the tenant's lock, which only this
service takes, and don't look at older rows until those are written.

**These are only tested:**

- The SQL that counts values, finds an add-on's tenants, and loads and saves pieces, installations
  and records. That includes clearing a confirmed field's values, and passing on the definition or
  the owner that an edit asks for. It also includes storing bases, and those of older pieces, and
  what lists remember of added options.
- That a removal leaves each option that another add-on ships, if the list has had it ever since that
  add-on was installed or last upgraded. An option that was added after that can go.
- That once a list is edited, no removal takes its added options back.
- That a list forgets an option that only a removal took back, or that it lacks as it gets a
  different base, so that a merge may add that one.
- That a change is refused for installing an add-on twice or changing one that isn't installed, a wrong
  version, a wrong `merge`, a stale confirmation or a quota, and for no other reason but a clash or a
  stale plan.
- That a record's values fit their fields, that it can choose any option on a list, and a
  step's `shared_with` and `used_by`.
- That a `plan_id` changes just when its decisions do, or the values that it would delete. Those are
  compared by a 64-bit hash, which won't miss a change by accident, but could be fooled on purpose
  by someone who may write the tenant's records, and so could delete them anyway.
- That a change is saved in full or not at all.
- Who may call what, and that tenants are kept apart. The general test of access finds each route by
  itself, apart from `POST /add-ons`, which has its own scenes.
- That a token is replaced at once, whatever is running, and is refused even if its request was
  already waiting, whatever for.
- That one tenant's or publisher's flood of requests doesn't hold up another's. Three that flood at
  once still can.
- That a request doesn't go through records and values that it doesn't concern, whatever statistics
  Postgres has (test/pages_read.py).
- That no reply to a publisher depends on tenants' data except through the counts. How long a count
  takes isn't hidden or tested.

Random histories of two tenants check every reply against a plain model (src/model.tests). Other
tests have races, crashes, lost replies and generated requests.

### How fast it is

test/largest.py takes a tenant to its quotas of add-ons and pieces, where a change takes about a
second and the server about 400 MB. Four reads of that tenant at once take 1.3 GB. In
test/largest_merge.py, merging 500 of its 2,000 full pick lists takes about 2.5 s and 560 MB. In
test/largest_extension.py, extending or retracting 500 lists that 47 add-ons share takes about 3 s
and 700 MB. In slow/scale.py, a count over 20,000 installations of 50 pieces takes about 5 s, or up
to 35 s just after they're loaded. A removal takes one to two seconds for each million values that
it deletes, and its preview under half a second. Long values take longer, since each is read. By hand,
a million repetitive texts of 10,000 bytes took 4 s.

In slow/imports.py, a new tenant beside ten large ones saves each of 10,000 records in 2 to 3 ms. In
slow/many_lists.py, taking an option off 500 lists in a tenant of 1,000,000 records takes 0.1 s. In
slow/long_removal.py, tokens are replaced while 30,000,000 values are being deleted.

## Working on it

`stet prove --thorough` proves the claims, and `stet test --thorough --scripts` runs the tests and the
scripts in test/. The scripts in slow/ take minutes, so each is run by hand, on a database of its own:

    stet build
    DATA=$(mktemp -d) PROGRAM=tmp/main PORT=8090 kit/bin/with-database slow/imports.py

To follow a change through src/, start at installations.stet, which has its routes. planner.stet
decides it, preview.stet explains it, and storage.stet saves it. AGENTS.md has the conventions.
