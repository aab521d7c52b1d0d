# Notes

## Open questions about the spec
- **What do technicians supply?** The spec gives no format. We take a CSV file with a row for each
  attempt and a column for each check, and "latest" means the highest attempt number.
- **Does a fix clear a laptop on which another check never ran?** No known failure would remain, but
  saying yes would treat that check as passed. We say no, and count those laptops separately. So if a
  model has no camera and that column is blank, no fix ever clears it, and a fix that clears one laptop
  comes before one that mends 50 of that model. Should there be a result for "doesn't apply"?
- **Which bar has a laptop with a check that never ran?** The bar of the failures that it's known to
  have, in a part of that bar that's marked as not fully checked.
- **What is chance?** Each check failing independently, at its own rate, with all the chart's models
  taken together. So failures that share a troubled model count as coming together.
- **Does a check ever run or not by how many others failed?** Chance allows for a check that only runs
  if a particular one passed or failed, or only on some models. It doesn't allow for "stop at the
  second failure" or "run this if anything failed", which often get unrelated failures highlighted.
  To allow for those, the program would have to be told the rule.
- **Are `007` and `7` one laptop?** They're two today, as are `A-1` and `A1`. So if a spreadsheet drops
  the zeros from some rows, an old attempt under the other name still counts.
- **Should `-o` refuse to replace any file of results?** It only knows its own input, and can't tell
  where a pipe comes from. So `cat results.csv | together - -o results.csv` loses the results.

## Rules that must always hold
1. Only a laptop's latest attempt counts, whatever order the rows are in.
2. Each failing laptop is counted in exactly one combination bar or the remainder.
3. A check that never ran is never treated as passed.
4. A fix is credited with clearing a laptop only when no other failure would remain.
5. No other fix would clear more laptops than the one that's shown as next.
6. A combination is highlighted only when it's more common than chance would suggest.

## Other rules
- Case, extra spaces and invisible characters don't matter in headings, laptops and models. A model is
  shown as it's first spelled.
- `passed` and `failed` are accepted too, and `skipped` and `not run` mean the same as a blank, in any
  case. Any other result is refused, as is a blank laptop, model or heading, even one that has
  invisible characters. Only the first mistake is reported.
- A model or a check's name is shown without its control characters and direction marks.
- The input is UTF-8. Cells may be separated by commas, semicolons, tabs or bars. Empty rows are skipped,
  even above the headings. Any other row needs a cell for each heading.
- A laptop or model with a line break and a whole row's separators in it is refused, since two stray
  quotes have probably joined some rows.
- An attempt number is a whole number from 0 up, and numbers may be skipped.
- A check that's blank in the latest attempt gets no result from an earlier one.
- A repeated row counts once. Two different rows for a laptop's latest attempt are refused, and so are
  two models for one laptop, which may be two laptops with one name.
- A laptop with no failure but a check that never ran is neither passed nor failing. It's only in the
  totals, and in the hatching beside that check's name.
- Bars of equal height go by fewer checks, and then by the order of the columns.
- Fixes that clear as many go by the laptops left with no known failure, then by the most failures,
  and then by the order of the columns. Each step is the best next one, with no looking ahead.
- For a bar's count by chance, the failure rates come from the laptops that ran all of its dotted
  checks. Other checks have to pass only as far as the bar's own laptops ran them.
- A highlight needs three laptops and a one-sided binomial test at 5%. That's split evenly among the
  sizes from two checks up, and then among all the possible combinations of that size, of the checks
  that ever failed. `--top` doesn't change what counts as above chance, and the remainder's label says
  how many of its combinations do.
- `--model` also takes the failure rates from that model alone. A model that no laptop has is refused.
- A remainder that's taller than the scale is drawn broken. A name over 32 columns wide loses its
  middle in the picture, and is whole in the tooltip.
- With no failures, the picture has the totals and says so.
- `-o` replaces a file all at once, and refuses the input file, even as `- < FILE`.
