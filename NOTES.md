# Notes

## Open questions about the spec
None.

## Rules that must always hold
1. A laptop's results come only from its latest attempt, whatever order the rows are in.
2. Each failing laptop is counted in exactly one combination bar or the remainder.
3. A check that never ran is never treated as passed, and `n/a` can't excuse a check that the same
   model's latest attempts ran.
4. A laptop is cleared only when every failure is mended by a fix for its model, and every check that
   applies ran.
5. No other fix would clear more laptops than the one that's shown as next.
6. A combination is highlighted only when it's more common than chance would suggest, and its own
   checks fail together more often than chance would give.
7. The work list has each laptop that hasn't passed exactly once, and agrees with every count in the plan.
8. A school's chart, plan and work list count all of its laptops and no others.
9. Schools change nothing in the text or the work list of results with no `school` column.
10. When failures are exactly independent, and which checks run depends on no result, each gray bar equals
    its bar, however often a check fails.
11. No two checks, no two fixes and no two models share a label in one picture.

## Other rules
- Technicians supply a CSV file with a row for each attempt and a column for each check. "Latest" means
  the highest attempt number.
- Invisible characters don't matter in any name or heading. Two headings that match, such as "Wi-Fi" with
  a hyphen and with a dash, are refused. A model is shown as it's first spelled.
- `passed` and `failed` are accepted too, `skipped` and `not run` mean the same as a blank, and
  `not applicable` the same as `n/a`, in any case. Any other result is refused, as is a blank laptop,
  model or heading, even one that has invisible characters. Only the first mistake is reported.
- `n/a` is for a check that the laptop's model doesn't have. It doesn't keep a laptop from passing or
  being cleared, or make it "not fully checked". It isn't a pass, and for chance the check wasn't run.
- A blank means "never ran", even on a model whose other laptops say `n/a`.
- A row in which every check is `n/a` is refused, even for an earlier attempt.
- If one laptop's latest attempt has `n/a` for a check, and another's of the same model has a pass or a
  fail, the file is refused, whatever `--model` says. The message names the check, the model and two
  such lines, lower first. Earlier attempts don't count for this.
- A model or a check's name is shown without its control characters and direction marks.
- The input is UTF-8. Cells may be separated by commas, semicolons, tabs or bars. Empty rows are skipped,
  even above the headings. Any other row needs a cell for each heading.
- A laptop or model with a line break and a whole row's separators in it is refused, since two stray
  quotes have probably joined some rows.
- An attempt number is a whole number from 0 up, and numbers may be skipped.
- A check that's blank in the latest attempt gets no result from an earlier one.
- A repeated row counts once. Two different rows for a laptop's latest attempt are refused, and so are
  two models for one laptop, which may be two laptops with one name.
- A laptop with no failure but a check that never ran is neither passed nor failing. It's only in the
  totals, and in the hatching beside that check's name.
- A failing laptop with a check that never ran is in the bar of the failures that it's known to have,
  in the hatched part. No fix is credited with clearing it, and it's counted separately.
- Bars of equal height go by fewer checks, and then by the order of the columns.
- Chance is each check failing independently, at its own rate, with all the charted models taken
  together. So failures that share a troubled model count as coming together.
- For a bar's count by chance, the failure rates come from the laptops that ran all of its dotted
  checks. Other checks have to pass only as far as the bar's own laptops ran them, unless they're hurdles.
- A hurdle is a check that only some of those laptops ran, and that failed on over two thirds of them. It
  has to pass on each laptop that ran it. If it waits on other checks, only the laptops that match the bar
  in those show how often it runs, and a hurdle that another waits on goes by its real results.
- A hurdle waits on a check if it always or never ran with one of that check's results, but not so with the
  other, or if the two are linked by over three standard deviations. Models that never ran it don't count.
- A highlight needs three laptops, and two counts that are above chance. One is the bar's own. The other
  is of the laptops that failed all of its checks, whatever else they failed, against the product of
  those checks' failure rates among the laptops that ran them all.
- Each count has to be at least one laptop above chance, and pass a one-sided binomial test at 5%.
  That's split evenly among the sizes from two checks up, and then among all the possible combinations
  of that size, of the checks that ever failed. `--top` doesn't change what counts as above chance, and
  the remainder's label says how many of its combinations do.
- `--model` also takes the failure rates from that model alone. A model that no laptop has is refused.
- A remainder that's taller than the scale is drawn broken. A name over 32 columns wide loses its
  middle in the picture, and is whole in the tooltip.
- It stays whole if it would then match another label of its kind, as names are matched. That goes by every
  check, every listed fix and every charted laptop's model, drawn or not. The picture grows to hold it.
- `n/a` adds no hatching and no ring. A check that applies to none of a bar's laptops gets a dash, and
  only then does the legend have "Doesn't apply". Otherwise the dot, and how dark a ring is, go by the
  laptops that it applies to. A check's tooltip says on how many it doesn't apply, if any.
- With no failures, the text has only the totals. The picture has them too, and says that there are none.
- `-o` replaces a file all at once, and refuses only the results and the fixes, even as `- < FILE`. It
  can't tell where a pipe comes from.

### Schools
- Schools are matched as models are, and shown as they're first spelled in the file. A cell with only
  spaces or invisible characters is blank, and a blank `--school` matches no laptop.
- Two rows for any one attempt of a laptop that differ in their school are refused, even if one is blank.
  The message names both lines. A school with other rows inside it is refused too, as a model is.
- The whole file is checked whatever `--school` says, so `n/a` at one school can't excuse a check that
  the same model ran at another.
- If `--school` and `--model` leave no laptop, the message names both.
- The title names a school only with `--school`, and never shortens it. If its laptops are all one model,
  it reads "Tern 14 at North High".

### The plan
- Without `--fixes`, each check is a fix for every model, listed in the order of the columns.
- Each step is the best next one, with no looking ahead. Fixes that clear as many go by the most "Still
  need a check run", then by the most remaining failures mended, and then by which is listed first. The
  plan ends when no fix mends anything more.
- A check that never ran still needs running, even if a fix lists it.
- "2 more would still need a check run" loses "more" when the fix clears none, in tooltips too.

### `--fixes`
- The file is read and its names are matched as the results are, and `-` is standard input. It exits with
  2 if the results are `-` too. A mistake in the results is reported before one in the fixes.
- It has just the columns `fix`, `check` and `model`, in any order, and may have no rows. Rows of one fix
  add up, and it's listed and spelled as in its first row. A model that no laptop has is allowed.
- Wrong headings, a blank fix, an unknown check, stray quotes or a row without three cells exit with 1,
  and the message names the file and the line. That holds whatever `--model` says.
- "Apply to" counts the laptops on which a step mends a remaining failure. An empty plan has no table.
- "Also consider" names the fix that alone would leave the most failing laptops with no known failure,
  if that's more than step 1 does. The first listed wins a tie.
- "No fix for" counts the laptops with a failure that no fix mends, and then each such check, in column
  order. "Not needed" names the fixes outside the plan, as listed.
- The grid's rows go by most failures, and then by column. The card names step 1, or says that there's
  none. The panel names every step with its three counts, and has the three lines above under it.
- The card, the steps and those lines are in a tinted frame, apart from the grid. The steps have no
  stripes, and none is level with a row of the grid.
- If step 1 leaves no check to run, the card says how many laptops to apply it to. Long names of fixes lose
  their middle in the picture, as other names do, and are whole in the tooltips and the text.

### `--list`
- `--model`, `--school` and `-o` apply, and `--top` changes nothing. With `--text`, it exits with 2.
- A laptop is spelled as in its latest attempt, without extra spaces or control characters. If that row
  is repeated, the first gives the spelling and the place.
- Rows go by step, blanks last, and then as their latest attempts come in the file. If every laptop has
  passed, there are just the headings.
- Names are joined with " + " and never shortened, and checks are in column order. Cells are separated by
  commas and quoted only if they need it, and lines end in LF.
