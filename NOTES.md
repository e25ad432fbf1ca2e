# Notes

## Open questions about the spec
- **Does a field that holds data stop a removal?** Here it doesn't. Without a confirmation the
  removal goes ahead, and the field is handed over to the customer with its data.
- **What does "adopted" mean?** Here an administrator adopts a piece by asking to, or by changing it.
  Entering data or building on a piece keeps it from being deleted, but upgrades still reach it.
- **Should small counts be hidden from publishers?** Here they're exact. A publisher who knows that
  they have only one customer can tell whether that customer would conflict, but not over what.

## Rules that must always hold
1. A field that holds my data is never removed unless I confirm it.
2. Nothing is deleted while another add-on, or a view or anything else that I keep, still uses it.
3. No upgrade or removal overwrites or deletes what I built, changed or adopted.
4. Installing an add-on and removing it at once leaves my configuration exactly as it was.
5. An upgrade or a removal does all that its preview showed, or nothing.
6. No other tenant sees or changes what's mine, and a publisher sees only counts.
