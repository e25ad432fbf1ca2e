# Notes

"I" am a tenant's administrator. README.md explains the other words.

## Rules that must always hold
1. A field that holds my data is never removed unless I confirm it.
2. Nothing is deleted while another add-on, or a view or anything else that I keep, still uses it.
3. No installation, upgrade or removal overwrites or deletes what I built, changed or adopted. The one
   exception is that an upgrade merges into the pieces that I name in `merge`. Even on a list that
   isn't mine, an installation never takes an option off or reorders them.
4. Installing an add-on and removing it at once leaves my configuration exactly as it was.
5. An upgrade or a removal does all that its preview showed, or nothing. When I confirm with that
   preview's `plan_id`, no value is deleted unless that record held it then. Work on data that the
   change wouldn't delete never gets it refused, unless the plan's decisions or a count that I
   confirmed have changed.
6. No other tenant sees or changes what's mine, and a publisher sees only counts.
7. Every piece of mine has an owner and all that it uses, and I have all that my add-ons ship.
8. Once the operator asks to replace my token, it ends at once, and no request that was still waiting
   with it is let in.
9. No one other tenant or publisher can take all of the database's connections, or both turns to count.
10. A merge keeps each setting that I changed from the base, each option or column that I added to
    it, and each option that a record has chosen. It never brings back one that I took off since the
    piece got its base, whether it came from that base or from an installation. Merging the same
    release again changes nothing, though a piece that didn't fit wasn't merged, and is tried again.
11. After a step that's `extend`, a record can choose every option that the release ships in that list.
12. Saving or reading one record, or taking options off a list, doesn't slow down with the number of
    values in records and fields that it doesn't concern.

## Other rules

### Pieces and data
- A tenant's pick lists, fields, views and rules share one set of names. An add-on may share a piece
  that I built.
- A release is refused if it changes a piece's shape from that in any earlier one.
- Entering data or building on a piece doesn't make it mine, so upgrades still reach it. Nor does
  saving it just as it is. Changing it back doesn't return it to its add-on.
- A piece that was handed over stays mine if its add-on is installed again.
- Any stored value is data, even an empty text or a false checkbox.
- To a `plan_id`, 12.5, 12.50 and 1.25e1 are the same value. A number of over 1,000 characters, or
  with over four after its `e`, is only the same if it's spelled the same.
- Views and reminder rules are stored for the platform to use. This service shows no view and sends
  no reminder.

### Releases, upgrades and merges
- A release ships everything that its pieces use, and never changes. Versions count up from 1.
- An upgrade may skip versions, but not go back. One to the installed version delivers whatever was
  held back and no longer has to be. A definition is only a conflict in the upgrade that brings it,
  or in one that's asked to merge it.
- `merge` may be empty, or name a piece twice. Even an empty one gets 400 outside an upgrade,
  but `null` is the same as leaving it out. `not_shipped` comes before `stale_confirmation`.
- A piece can be merged by the first upgrade that ships it, if I already have it.
- A merge keeps a chosen option even if the same upgrade deletes the only field in which it's chosen.
- An installation that finds a matching piece doesn't give it a base, since a removal couldn't undo
  that. Adopting a piece or giving it back leaves its base alone.

### Added options
- An add-on that already shipped an option, while the list went without, doesn't come to need it when
  another add-on adds it, or rule 4 would break.
- An added option stays for good if the removal of the last add-on that needs it finds that a record
  has chosen it, even in a field that the removal deletes, or that the list is mine. So it does if
  that add-on drops the list in an upgrade.
- An added option that I took off still counts as that if another installation adds it and its removal
  takes it back, or rule 4 would break.

### Limits
- A tenant may have 50 add-ons, 2,000 pieces and 1,000,000 records. A publisher may have 100 add-ons,
  each with 10,000 releases of up to 500 pieces and 512 KiB. Other bodies may be 64 KiB.
- A text value may be 10,000 bytes, and a label 200. A reminder may be up to 3,650 days ahead.
- A preview, a change or an edit of a piece may take 30 minutes. The tenant's other writes wait for a
  change, and a record's gets 503 after 30 s.
- Each copy of the server runs two writes and four reads at a time for each tenant or publisher. The
  rest wait, and get 503 if their turn hasn't come in 30 s. Replacing a token takes no turn.
- A request whose token is replaced while it waits gets 401 when that wait ends, even if it ends by
  giving up. A preview, a count or a read of the configuration that was let in is stopped with 401
  within 30 s.
- Each copy runs two counts at a time, of different publishers. A count may wait a minute for that,
  and take five minutes in all.
