# Notes

## Open questions about the spec
None.

## Rules that must always hold
1. A laptop's results come only from its latest attempt, whatever order the rows are in. A check that's
   blank there gets no result from an earlier one.
2. Each failing laptop is counted in exactly one combination bar or the remainder.
3. A check that never ran is never treated as passed, and `n/a` can't excuse a check that the same
   model's latest attempts ran, at any school.
4. A laptop is cleared only when every failure is mended by a fix for its model, and every check that
   applies ran. A fix doesn't stand in for running its check.
5. No other fix would clear more laptops than the one that's shown as next.
6. A combination is highlighted only when it's more common than chance would suggest, and its own
   checks fail together more often than chance would give.
7. The work list has each laptop that hasn't passed exactly once, and agrees with every count in the plan.
8. A school's chart, plan and work list count all of its laptops and no others.
9. When failures are exactly independent, and which checks run depends on no result, each gray bar equals
   its bar, however often a check fails.
10. No two checks, no two fixes and no two models share a label in one picture.

## Other rules
These are the ones that neither SPEC.md nor README.md gives.

### Reading the files
- Both files are UTF-8. Cells may be separated by commas, semicolons, tabs or bars. Empty rows are skipped,
  even above the headings. Any other row needs a cell for each heading.
- Both are checked whole, whatever `--model` and `--school` say. Only the first mistake is reported, and
  the results come before the fixes. A message about two rows names both lines, lower first.
- A laptop, model, school or cell of the fixes is refused as stray quotes if it has a line break and a
  whole row's separators in it.
- `passed` and `failed` are accepted too, and `skipped` and `not run` mean the same as a blank, in any case.
  Any other result is refused. A blank means "never ran", even on a model whose other laptops say `n/a`.
- An attempt number is a whole number from 0 up, and numbers may be skipped.
- A repeated row counts once. A laptop is refused if it has two models, two different rows for its latest
  attempt, or two schools for any one attempt, even if one is blank.
- A row that's all `n/a` is refused even for an earlier attempt. A dispute about `n/a` names the check and
  the model.
- The fixes may have their columns in any order, and may have no rows. Wrong headings, a blank fix or an
  unknown check are bad data, and the message names the file and the line.
- `--fixes -` is standard input, and exits with 2 if the results are `-` too.

### Names
- Invisible characters don't matter in any name or heading, and a cell with only those or spaces is blank.
  A blank laptop, model or heading is refused, and so are two headings that match.
- Names are shown without extra spaces, control characters or direction marks. A model, school or fix is
  spelled as in its first row, which also gives a fix its place in the list.
- A laptop is spelled as in its latest attempt. If that row is repeated, the first gives its spelling and
  its place.
- A `--model` that no laptop has is refused, and a blank `--school` matches no laptop. If both options are
  given and leave no laptop, the message names both.

### Counting
- A laptop with no failure but a check that never ran is neither passed nor failing. It's only in the
  totals, the work list and the hatching beside that check's name.
- `n/a` isn't a pass, and doesn't make a laptop "not fully checked". For chance, the check wasn't run.
- Bars of equal height go by fewer checks, and then by the order of the columns.
- With no failures, the text has only the totals. The picture has them too, and says that there are none.

### Chance
- The failure rates come from the charted laptops that ran all of a bar's dotted checks, with their models
  taken together. So failures that share a troubled model count as coming together.
- A hurdle is a check that only some of those laptops ran, and that failed on over two thirds of them. It
  has to pass on each laptop that ran it. If it waits on other checks, only the laptops that match the bar
  in those show how often it runs, and a hurdle that another waits on goes by its real results.
- A hurdle waits on a check if it always or never ran with one of that check's results, but not so with the
  other, or if the two are linked by over three standard deviations. Models that never ran it don't count.
- A highlight's two counts each have to be at least one laptop above chance, and pass a one-sided binomial
  test at 5%. That's split evenly among the sizes from two checks up, and then among all the possible
  combinations of that size, of the checks that ever failed. The count of laptops that failed all of its
  checks is held against the product of those checks' rates.
- `--top` doesn't change what's above chance, and the remainder's label says how many of its combinations are.

### The plan
- Without `--fixes`, each check is a fix for every model, listed in the order of the columns.
- Each step is the best next one, with no looking ahead. Fixes that clear as many go by the most "Still
  need a check run", then by the most remaining failures mended, and then by which is listed first.
- "Also consider" names the fix that alone would leave the most with no known failure, and the first listed
  wins a tie. "No fix for" has its checks in column order, and "Not needed" has its fixes as listed.
- An empty plan has no table, and its card says that there's no fix.

### The picture
- A remainder that's taller than the scale is drawn broken.
- A name is long if it's over 32 columns wide, and is whole in its tooltip. Whether two would look the same
  goes by how names are matched, among every check, every listed fix or every charted model, drawn or not.
  The picture grows to hold a whole name.
- The title never shortens a school. If its laptops are all one model, it reads "Tern 14 at North High".
- A dot, and how dark its ring is, go by the laptops that its check applies to. The legend has "Doesn't
  apply" only if a dash is drawn. A check's tooltip says on how many laptops it doesn't apply, if any.
- "2 more would still need a check run" loses "more" when the fix clears none, in tooltips too.
- With `--fixes`, rows with as many failures go by column. The tinted frame holds the card for step 1, each
  step with its three counts, and the lines that follow the plan. The steps have no stripes, and none is
  level with a row. If step 1 leaves no check to run, the card says how many laptops to apply it to.

### The work list and saving
- `--list` ignores `--top`, and exits with 2 if there's `--text` too.
- Rows with no step come last, and rows of one step go as their latest attempts come in the file. If every
  laptop has passed, there are just the headings.
- Names are joined with " + " and never shortened, and checks are in column order. Cells are separated by
  commas and quoted only if they need it, and lines end in LF.
- `-o` replaces a file all at once, and refuses an input even if it's given as `- < FILE`.
