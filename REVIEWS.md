# Reviews

## 2027-01-09, of a9f4af4

### Bug: taking options off many lists takes minutes in a tenant with many records

**Input.** A tenant has 1,000,000 records, each with ten text values and one choice. (They were loaded
by SQL, as in slow/scale.py, and then `vacuum analyze` was run, on Postgres 15.) It holds most of the
database's values. Then, by the API:

1. Install `a` and `a2`. Each ships 250 pick lists of a, b, c, and a choice field on each list. No
   record has a value in any of those 500 fields.
2. Install `b`, which ships all 500 lists with the one option x. Its steps are `extend`.
3. Preview removing `b`, and then remove it. Two seconds into that, save a record.
4. Upgrade `a` to a version whose 250 lists are a, b.

**The right answer.** Steps 3 and 4 take a few seconds at most, and the record is saved. They delete no
value, and the fields on those lists are empty. README.md gives about 3 s for retracting 500 lists, and
a second for each million values deleted.

**What it did.** The installation took 0.1 s and the preview 0.02 s, but **the removal took 197 s**. The
tenant couldn't write meanwhile, and the record got 503 after 30 s. The upgrade took 98 s, and its
preview 0.03 s. Both ended with 200. A tenant with no records made the same removal in 0.16 s.

Less will do. With 100 lists, one of whose fields held those choices, a removal took 32 s, twice. With
200 lists and only 2,000,000 values, all choices, a removal and an upgrade took 17 s each. But it was
quick with 200 lists while the tenant had only the text values.

### For the owner to decide

README.md or NOTES.md allows each of these, but they could hurt a user. The releases are those of the
ticket on shared pick lists, and `loyalty` 1 is installed first.

- **A removal can take away an option that another installed add-on ships.** Install `shop`, and
  upgrade `loyalty` to 2, whose platinum is held back. Install an add-on that ships platinum, and
  `tier` can choose it. Remove that add-on while no record has, and `tier` gets 409 `bad_value` for it
  again. The step isn't a conflict. Here the spec's "anything still used by another add-on survives"
  gives way to its rule on installing and removing, however much later the removal comes.
- **A merge can bring back an added option that the customer took off.** Install `shop`, take vip off
  `tiers`, remove `loyalty`, and upgrade `shop` to 1, merging `tiers`. vip is back, and bronze, which
  `shop` never shipped, is dropped, with no conflict. The base is still `loyalty`'s list.
- **The ticket's problem comes back with an add-on's next release.** Install `shop`, and upgrade it to a
  version that adds staff. The step is a `shared` conflict, and `shop_tier` can't choose staff. If
  `tiers` was adopted when `shop` was installed, giving it back and upgrading adds nothing either, and
  that's no conflict. Removing `shop` and installing it again does add them.

### Also tried, with no bug found

- Three add-ons extending one list and leaving in different orders, with adopting, giving back,
  merging and confirmed deletions in between.
- Odd numbers, dates, options and record ids, repeated and misspelled JSON names, paging, and a
  chunked release of nearly 512 KiB.
- Twelve routes as the operator, a member, another tenant, another publisher and a stranger.
- Two copies for 30 s, with 2,200 confirmed installations and removals racing against records, reads
  and counts. No read was torn, and no chosen option was lost.
- Killing the server during a removal, which left nothing changed, and repeating it on the other copy.
  Repeats with an `Idempotency-Key` were done once. One whose plan was 1.4 MB got 409 `already_done`.
- 47 add-ons that each need 249 added options of 64 bytes in 500 lists. A read took 2 s, a removal 16 s,
  and the server 720 MB. A count over 6,000 tenants of 500 pieces took 22 s.
