# Notes

## Open questions about the spec
- **What do technicians supply?** The spec gives no format. We take a CSV file with a row for each
  attempt and a column for each check, and "latest" means the highest attempt number.
- **Does a fix clear a laptop on which another check never ran?** No known failure would remain, but
  saying yes would treat that check as passed. We say no, and count those laptops separately.
- **Which bar has a laptop with a check that never ran?** The bar of the failures that it's known to
  have, in a part of that bar that's marked as not fully checked.
- **What is chance?** Each check failing independently, at its own rate among all the laptops in the
  chart. So failures that share a troubled model count as coming together.

## Rules that must always hold
1. Only a laptop's latest attempt counts, whatever order the rows are in.
2. Each failing laptop is counted in exactly one combination bar or the remainder.
3. A check that never ran is never treated as passed.
4. A fix is credited with clearing a laptop only when no other failure would remain.
5. No other fix would clear more laptops than the one that's shown as next.
6. A combination is highlighted only when it's more common than chance would suggest.
