# Notes

## Open questions about the spec
- **Do any schools run a check only after two failures?** Three unrelated checks can still be
  highlighted, if the last runs by how many others failed and those others share a cause. Say that
  Diagnostics only runs after two failures, and TPM and Encryption fail together. Then among the laptops
  that ran Diagnostics, Camera and Battery do fail together, so Camera + Battery + Diagnostics passes both
  comparisons. That happened in 6 of 10 such fleets of 5,000 laptops. "Stop at the third failure" can do
  it too. We keep to the two comparisons below.

## Rules that must always hold
1. Only a laptop's latest attempt counts, whatever order the rows are in.
2. Each failing laptop is counted in exactly one combination bar or the remainder.
3. A check that never ran is never treated as passed, and `n/a` can't excuse a check that the same
   model's latest attempts ran.
4. A fix is credited with clearing a laptop only when no other failure would remain.
5. No other fix would clear more laptops than the one that's shown as next.
6. A combination is highlighted only when it's more common than chance would suggest, and its own
   checks fail together more often than chance would give.

## Other rules
- Technicians supply a CSV file with a row for each attempt and a column for each check. "Latest" means
  the highest attempt number.
- Case, extra spaces and invisible characters don't matter in headings, laptops and models. A model is
  shown as it's first spelled. `007` and `7` are two laptops, as are `A-1` and `A1`.
- `passed` and `failed` are accepted too, `skipped` and `not run` mean the same as a blank, and
  `not applicable` the same as `n/a`, in any case. Any other result is refused, as is a blank laptop,
  model or heading, even one that has invisible characters. Only the first mistake is reported.
- `n/a` is for a check that the laptop's model doesn't have. It doesn't keep a laptop from passing or
  being cleared, or make it "not fully checked". It isn't a pass, and for chance the check wasn't run.
- A blank means "never ran", even on a model whose other laptops say `n/a`.
- A row in which every check is `n/a` is refused, even for an earlier attempt.
- If one laptop's latest attempt has `n/a` for a check, and another's of the same model has a pass or a
  fail, the file is refused, whatever `--model` says. The message names the check, the model and two
  such lines, lower first. Earlier attempts don't count for this.
- A model or a check's name is shown without its control characters and direction marks.
- The input is UTF-8. Cells may be separated by commas, semicolons, tabs or bars. Empty rows are skipped,
  even above the headings. Any other row needs a cell for each heading.
- A laptop or model with a line break and a whole row's separators in it is refused, since two stray
  quotes have probably joined some rows.
- An attempt number is a whole number from 0 up, and numbers may be skipped.
- A check that's blank in the latest attempt gets no result from an earlier one.
- A repeated row counts once. Two different rows for a laptop's latest attempt are refused, and so are
  two models for one laptop, which may be two laptops with one name.
- A laptop with no failure but a check that never ran is neither passed nor failing. It's only in the
  totals, and in the hatching beside that check's name.
- A failing laptop with a check that never ran is in the bar of the failures that it's known to have,
  in the hatched part. No fix is credited with clearing it, and it's counted separately.
- Bars of equal height go by fewer checks, and then by the order of the columns.
- Fixes that clear as many go by the laptops left with no known failure, then by the most failures,
  and then by the order of the columns. Each step is the best next one, with no looking ahead.
- Chance is each check failing independently, at its own rate, with all the charted models taken
  together. So failures that share a troubled model count as coming together.
- For a bar's count by chance, the failure rates come from the laptops that ran all of its dotted
  checks. Other checks have to pass only as far as the bar's own laptops ran them.
- A highlight needs three laptops, and two counts that are above chance. One is the bar's own. The other
  is of the laptops that failed all of its checks, whatever else they failed, against the product of
  those checks' failure rates among the laptops that ran them all.
- Each count has to be at least one laptop above chance, and pass a one-sided binomial test at 5%.
  That's split evenly among the sizes from two checks up, and then among all the possible combinations
  of that size, of the checks that ever failed. `--top` doesn't change what counts as above chance, and
  the remainder's label says how many of its combinations do.
- `--model` also takes the failure rates from that model alone. A model that no laptop has is refused.
- A remainder that's taller than the scale is drawn broken. A name over 32 columns wide loses its
  middle in the picture, and is whole in the tooltip.
- `n/a` adds no hatching and no ring. A check that applies to none of a bar's laptops gets a dash, and
  only then does the legend have "Doesn't apply". Otherwise the dot, and how dark a ring is, go by the
  laptops that it applies to. A check's tooltip says on how many it doesn't apply, if any.
- With no failures, the picture has the totals and says so.
- `-o` replaces a file all at once, and refuses only its own input, even as `- < FILE`. It can't tell
  where a pipe comes from.
