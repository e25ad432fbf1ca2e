# Reviews

## 2027-01-09, of a9f4af4

### Bug: taking options off many lists takes minutes in a tenant with many records

**Input.** A tenant has 1,000,000 records, each with ten text values and one choice. (They were loaded
by SQL, as in slow/scale.py, and then `vacuum analyze` was run, on Postgres 15.) It holds most of the
database's values. Then, by the API:

1. Install `a` and `a2`. Each ships 250 pick lists of a, b, c, and a choice field on each list. No
   record has a value in any of those 500 fields.
2. Install `b`, which ships all 500 lists with the one option x. Its steps are `extend`.
3. Preview removing `b`, and then remove it. Two seconds into that, save a record.
4. Upgrade `a` to a version whose 250 lists are a, b.

**The right answer.** Steps 3 and 4 take a few seconds at most, and the record is saved. They delete no
value, and the fields on those lists are empty. README.md gives about 3 s for retracting 500 lists, and
a second for each million values deleted.

**What it did.** The installation took 0.1 s and the preview 0.02 s, but **the removal took 197 s**. The
tenant couldn't write meanwhile, and the record got 503 after 30 s. The upgrade took 98 s, and its
preview 0.03 s. Both ended with 200. A tenant with no records made the same removal in 0.16 s.

Less will do. With 100 lists, one of whose fields held those choices, a removal took 32 s, twice. With
200 lists and only 2,000,000 values, all choices, a removal and an upgrade took 17 s each. But it was
quick with 200 lists while the tenant had only the text values.

### For the owner to decide

README.md or NOTES.md allows each of these, but they could hurt a user. The releases are those of the
ticket on shared pick lists, and `loyalty` 1 is installed first.

- **A removal can take away an option that another installed add-on ships.** Install `shop`, and
  upgrade `loyalty` to 2, whose platinum is held back. Install an add-on that ships platinum, and
  `tier` can choose it. Remove that add-on while no record has, and `tier` gets 409 `bad_value` for it
  again. The step isn't a conflict. Here the spec's "anything still used by another add-on survives"
  gives way to its rule on installing and removing, however much later the removal comes.
- **A merge can bring back an added option that the customer took off.** Install `shop`, take vip off
  `tiers`, remove `loyalty`, and upgrade `shop` to 1, merging `tiers`. vip is back, and bronze, which
  `shop` never shipped, is dropped, with no conflict. The base is still `loyalty`'s list.
- **The ticket's problem comes back with an add-on's next release.** Install `shop`, and upgrade it to a
  version that adds staff. The step is a `shared` conflict, and `shop_tier` can't choose staff. If
  `tiers` was adopted when `shop` was installed, giving it back and upgrading adds nothing either, and
  that's no conflict. Removing `shop` and installing it again does add them.

### Also tried, with no bug found

- Three add-ons extending one list and leaving in different orders, with adopting, giving back,
  merging and confirmed deletions in between.
- Odd numbers, dates, options and record ids, repeated and misspelled JSON names, paging, and a
  chunked release of nearly 512 KiB.
- Twelve routes as the operator, a member, another tenant, another publisher and a stranger.
- Two copies for 30 s, with 2,200 confirmed installations and removals racing against records, reads
  and counts. No read was torn, and no chosen option was lost.
- Killing the server during a removal, which left nothing changed, and repeating it on the other copy.
  Repeats with an `Idempotency-Key` were done once. One whose plan was 1.4 MB got 409 `already_done`.
- 47 add-ons that each need 249 added options of 64 bytes in 500 lists. A read took 2 s, a removal 16 s,
  and the server 720 MB. A count over 6,000 tenants of 500 pieces took 22 s.

## 2027-01-09, a second look, of 7c2e915

The code is the same, so the bug above is still open. These three are new. All were seen on Postgres 15
with its default settings.

### Bug: a new tenant's records get slower to save with each one

**Input.** The database has 11 tenants and 4.5 million values, and Postgres has analyzed them. (Ten
tenants of 20,000 records were loaded by SQL, and the rest by the API.) Start the server. Add a tenant,
install an add-on of 20 text fields, and `PUT` new records of 20 values, one after another.

**The right answer.** A record takes 2 to 5 ms, as it does in an older tenant, so 17,000 take under 90 s.
That's far below the quota, and importing its records is the first thing that a new customer does.

**What it did.** The first thousand took 7 s, the tenth 22 s, and the seventeenth 96 s. I stopped there,
at **542 s for 17,000 records**. Reading one record then took 70 ms. Postgres hadn't yet analyzed the
table again by itself. After `analyze field_value` by hand, the next thousand took 2 s.

To see it, start the server afresh. On one that had just saved 6,000 records for an older tenant, a new
one's 20,000 took only 121 s. Going by Postgres's plans alone, it also happens with 100 tenants of equal
size, but not with 300.

### Bug: an administrator's token can't be replaced during their change, and trying holds up the operator

**Input.** Tenant 1 has 1,000,000 records of 40 values, loaded by SQL. Its administrator removes the
add-on, and confirms deleting them all, which takes 61 s. Two seconds in, the operator sends
`POST /accounts/:id/token` for that administrator, and a second later sends it again. A second after
that, the operator replaces the token of tenant 2's administrator.

**The right answer.** The token ends when the operator asks, even if the change that was already let in
goes on. This is the only way to shut out someone who has stolen it, and a change may take 30 minutes.
Tenant 2's token is replaced at once, since tenant 1's work has nothing to do with it.

**What it did.** Both requests for tenant 1 got 503 after 30 s, and **the old token still worked** after
the removal. Tenant 2's replacement waited 28 s. During another slow removal, a member's token in the
same tenant was replaced at once.

### Bug: a count that's waiting for its turn outlasts its token

**Input.** An add-on has 20,000 installations, loaded by SQL, so a count takes 6 to 8 s. Its publisher
asks for `removal-conflicts`, and a second later for `releases/2/conflicts`, which waits for the first.
A second after that, the operator replaces the publisher's token, and gets 201.

**The right answer.** The second count gets 401. README.md says that "a replaced token is refused even
if its request was already waiting", and NOTES.md has that as rule 8.

**What it did.** It got its turn 6 s after the token had ended, and replied 200 with both counts. A new
request with that token had already got 401. The harm is small, since it only gives two numbers.

### For the owner to decide

README.md warns of each of these, but they could hurt a user.

- **An older build starts on a newer database, with only a line in its log.** Install `loyalty` and
  `shop`, so that a list is extended. With the build of 0c43b99, cut the list down to the added options,
  and give it back. With today's build, removing `shop` then panics and gets 500, and so does its
  publisher's `removal-conflicts`, because of that one tenant.
- **A publisher can check a guess at a piece that the customer built.** With one customer, who had
  installed an empty release, a release that shipped their own pick list exactly counted 0 conflicting.
  One with another option counted 1. The customer never installed either.
- **Deleting a piece can lose a value that nobody saw.** Be told to confirm `delete_values=1`, delete
  that record, save a value on another, and confirm. The new value is deleted. This route has no `plan_id`.

### Also tried, with no bug found

- Killing 388 database connections in 30 s, during installations, removals and records' writes, with
  retries under an `Idempotency-Key`. Each was done once, and the tenant's count of records was right.
- Starting today's build on a database that the build of 0c43b99 wrote, and then extending, retracting
  and merging there. A `plan_id` from that build was refused as stale.
- One key on a preview, its change, another body and another administrator.
- Pieces, records and add-ons named `null`, options such as `NULL` and `{a,b}`, broken Unicode, deeply
  nested JSON, odd `delete_values`, and a refusal that names 5,000 pieces.
- A small tenant's writes beside the largest tenant's reads and changes, on four cores and on one, and
  beside clients that keep hanging up. None failed, and the slowest took 1.7 s.
- A record that chooses from 1,000 full lists, and counts over 20,000 tenants that hold data.
- 1,600 views of 50 columns. A change took about a second, but one removal in a new tenant took 9 s.
