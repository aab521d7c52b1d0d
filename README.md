# Which Failures Come Together

`together` charts laptop setup checks. It keeps each laptop's latest attempt, and draws an SVG with a
ranked bar for each exact combination of failures, over a grid of dots that names the checks. It
highlights combinations that are more common than chance, and shows which fix to take next. It can also
list which laptop needs what.

    stet build -o tmp/together
    tmp/together examples/summer.csv -o tmp/chart.svg
    tmp/together examples/summer.csv --model "Tern 14" --top 5 --text
    tmp/together examples/summer.csv --fixes examples/fixes.csv --list -o tmp/work.csv

| Option | Meaning |
|-|-|
| `-o FILE` | Save to FILE, in place of printing. |
| `--top N` | Give N combinations a bar, and put the rest in the remainder. The default is 15. |
| `--model NAME` | Count only the laptops of one model. |
| `--school NAME` | Count only the laptops of one school, and name it in the title. With `--model`, both apply. |
| `--text` | Give the numbers as plain text, in place of the chart. |
| `--fixes FILE` | Plan with the fixes in FILE, in place of one for each check. |
| `--list` | Give a CSV work list, in place of the chart. It can't go with `--text`. |

It exits with 1 for bad data, 2 for a bad command line or a file that can't be read, and 3 if the
output can't be written.

`-o` refuses to replace the results or the fixes, but replaces any other file. It can't tell where a pipe
comes from, so `cat results.csv | together - -o results.csv` loses the results.

## The input
A CSV file, or `-` for standard input, with a row for each attempt. Every column but `laptop`,
`model`, `attempt` and `school` is a check. A result is `pass` or `fail`, or is blank if the check never
ran.

    laptop,model,attempt,Wi-Fi,Camera,Battery
    L1001,Slate 11,1,fail,fail,fail
    L1001,Slate 11,2,fail,fail,pass
    L1002,Tern 14,1,,n/a,fail

Write `n/a` or `not applicable` for a check that the laptop's model doesn't have. It doesn't keep the
laptop from passing or being cleared. If a check couldn't run, leave it blank: the file is refused if a
model's latest attempts have both `n/a` and a pass or a fail for one check, or if a row is all `n/a`.

Case and extra spaces don't matter in the name of a laptop, model, school, check or fix, in either file or
in an option. Nor do curly apostrophes (‘ and ’) in place of `'`, or dashes (U+2010 to U+2015, and U+2212)
in place of a hyphen. But "St. Marys" isn't "St. Mary's", and `A1` isn't `A-1`.

Laptops go by name and not by number, so `007` and `7` are two laptops. If a spreadsheet drops the
zeros from some rows, an old attempt under the other name still counts.

## One school at a time
The results may have one `school` column, anywhere. A laptop is at the school of its highest-numbered
attempt that names one, so a retry may leave it blank. If no attempt names one, it counts for the
district but for no school.

    laptop,school,model,attempt,Wi-Fi,Battery
    L1001,North High,Slate 11,1,fail,pass
    L1002,,Tern 14,1,pass,fail

`--school "North High"` counts only that school's laptops, in the totals, the bars, chance, the plan and
the work list. It exits with 1 if the column is missing or no laptop is left. The whole file is still
checked, so a mistake in another school's rows gets it refused.

A laptop's name has to be its own across the district. If two schools' "Cart 1" have an attempt number in
common, the file is refused. Otherwise they're taken for one laptop that has moved.

## Your own fixes
`--fixes` takes a CSV file with just these three columns. In each row, a fix mends one check's failures
on one model, or on all if that's blank. Rows of one fix add up, and fixes may overlap.

    fix,check,model
    Tern driver,Wi-Fi,Tern 14
    Tern driver,Bluetooth,Tern 14
    New battery,Battery,

The plan then has only these fixes. "Apply to" counts the laptops on which a step mends a remaining
failure. Up to three lines follow it:
- **Also consider** names a fix that alone would leave more laptops with no known failure than step 1
  does. It isn't first because some of those would still need a check run.
- **No fix for** counts the laptops with a failure that no fix mends, and then each such check.
- **Not needed** names the fixes outside the plan. A misspelled model isn't refused, so look here and
  under "No fix for" if a fix does less than you expect.

## The work list
`--list` gives a row for each laptop that hasn't passed, in the order of the plan's steps.

| Column | Meaning |
|-|-|
| `laptop`, `model` | Its names. |
| `school` | Where it is. This column is there only if the results have it. |
| `step` | Which step mends its last failure. It's blank if it has no failure, or one remains. |
| `outcome` | Once the whole plan is done: `still failing`, `needs a check run` or `cleared`. |
| `apply` | The fixes that it needs, in order. |
| `run` | Its checks that never ran. |
| `no fix` | Its failures that nothing mends. |

Names aren't marked for a spreadsheet, which may show `007` as 7, or take a name that begins with `=`
for a formula. Import the columns as text to avoid that.

## Reading the chart
- **A bar** counts the laptops that failed its dotted checks and no others. Its hatched part is those
  on which some check never ran, and a dashed ring shows which check. A dash is a check that applies
  to none of the bar's laptops. Hover for the numbers.
- **The thin gray bar** beside it is what chance would give, if each check failed independently. It
  allows for a check that can't run because another failed, and for one that fails nearly wherever it
  runs. It can be off where checks run by how many others failed, as when checking stops at the second
  failure, or where what a check waits on differs from model to model.
- **A blank doesn't say why a check didn't run,** so the gray bar goes by a rule. A check is taken to be
  skipped as it was on the bar's own laptops. But if it fails over two thirds of the time, it's taken to run
  just where it did, unless its blanks go with another check's result. With few laptops, that link can be
  missed or be luck. A small bar's gray one can also be too tall if several checks skip the same laptops,
  and each fails just under two thirds of the time.
- **An orange bar** is too far above that to be luck, and says how many times as common it is. Its own
  checks also fail together too often to be luck, among the laptops that ran them all and whatever else
  those failed. So a bar can be well above its gray one and not be orange.
- **The two comparisons have a limit.** Three unrelated checks can still be orange, if the last runs by
  how many others failed and those others share a cause. Say that Diagnostics only runs after two
  failures, and TPM and Encryption fail together. Then among the laptops that ran Diagnostics, Camera and
  Battery do fail together, so Camera + Battery + Diagnostics passes both comparisons. That happened in 6
  of 10 such fleets of 5,000 laptops. "Stop at the third failure" can do it too.
- **The rows are in the order to fix them.** Each is the fix that clears the most laptops, once those
  above it are done. A laptop is cleared when every check that applies would pass, so one that still
  needs a check run is counted separately.
- **A long name** loses its middle, unless two checks, two fixes or two models would then look the same.
  Those are shown whole.
- **With `--fixes`,** the rows go by most failures, and the framed panel on the right names the steps. A
  step has nothing to do with the row beside it.

## What's proved
The proofs run from the bytes of the results to the counts, the plan and the work list, for any run that
finishes. They don't rule out a crash, and they stop short of drawing or printing the answers. Chance and
reading the file of fixes are only partly proved.

Every rule below relies on names being matched rightly, which is only tested: which names are blank, which
are the same, and that each model and school gets one spelling in all its rows and fixes.

**Reading the results** (src/sheet.stet, src/attempts.stet and src/analysis.stet)
- Each row under the headings becomes one attempt, unless it's empty. Each cell stays with its own
  heading. A blank result is "never ran", only `pass` or `passed` is a pass, and only `n/a` or
  `not applicable` is a check that doesn't apply. The `school` column isn't a check, and a row has no
  school just when that's blank or missing.
- A UTF-8 CSV file is read just when its headings and cells all make sense, and no row is all `n/a`.
- Each laptop is kept once, with the results of its highest-numbered attempt. It's at the school of the
  highest-numbered attempt that names one, and at none only if none does.
- The file is refused if a laptop has two models, if two rows for its latest attempt differ in their
  results, or if two rows for any one attempt differ in their school.
- If a model's latest attempts have both `n/a` and a pass or a fail for one check, the file is refused,
  whatever `--model` and `--school` say. The two rows that it finds really do disagree about that check.
- `--model` and `--school` keep every laptop that's of that model and at that school, and no
  other. The chart, the plan and the work list are made from just those. The two options are refused
  just when no laptop is left, or `--school` has no column.
- Nothing else in the results gets them refused.

Finding the separator, and spotting rows that stray quotes have joined, are only tested.

**Reading the fixes** (src/fix_sheet.stet)
- A row that's accepted is for the model that it names, and for all only if that's blank.
- A fix mends just what was read from its rows. That every fix in the file reaches the plan is only tested.

**Counting** (src/report.stet)
- Each failing laptop is in exactly one bar or the remainder, with just the laptops that have the same
  failures. The bars are the commonest combinations, in order, and there are as many as `--top` allows.
- A laptop is counted as passed just when every check that applies ran and passed. The other totals
  and each check's counts are exact too.
- "Not fully checked" counts exactly the laptops in a bar or the remainder on which a check never ran.
- A dot is marked as failed just when its check failed on every laptop in the bar, with a ring just when
  it never ran on one, and with a dash just when it applies to none. It's marked as passed just when it
  applies to some, and passed on all of those.

**The plan** (src/fixes.stet and src/advice.stet)
- Each step is one of the fixes, and mends something. No other fix would clear more at any step, ties go
  as NOTES.md says, and the plan ends just when no fix mends anything more.
- A step clears exactly the laptops that it leaves with every failure mended by a fix for their model,
  and no check that never ran. "Still need a check run" counts exactly the others whose last known
  failure it mends. "Apply to" is exact too.
- Each failing laptop is counted once among "Clears", "Still need a check run" and "No fix for". Without
  `--fixes`, every failure has a fix.
- "Also consider", "No fix for" and "Not needed" have the fixes and the counts that NOTES.md says.
- The grid has one row for each check. Without `--fixes`, the rows are in the order of the steps.

**The work list** (src/work.stet)
- It has each laptop that hasn't passed exactly once, in the order of the steps. That a step's laptops
  keep the file's order is only tested.
- Its `step`, `outcome`, `apply` and `no fix` follow the plan. A laptop is `cleared` only if every check
  that applies ran, and each failure is mended by a fix for its model in its own `apply`.
- Counting its rows gives each step's three counts, and those of "No fix for".

**Highlights** (src/chance.stet)
- Each bar gets its own comparison with chance. The remainder's count is of the combinations that
  would be highlighted if they had a bar.
- A highlighted combination has at least two checks and three laptops, and is at least one laptop
  above the count that was worked out for chance.

These don't say that the count for chance is right, that a highlight's own checks fail together, or
that anything is ever highlighted.

## What's checked at run time
That each laptop has one result for each check, before anything is counted.

## What's only tested
- Finding the separator and stray quotes, matching and tidying names, giving a model one spelling so
  that `n/a` is compared across all its rows, each row's line number, and the wording of errors.
- Giving a school one spelling, and naming it in the title.
- That schools change nothing in the text or the work list of results with no `school` column.
- The count that chance would give, whether a combination's own checks fail together, and the test for
  luck, which between them decide the highlights. On fleets of four checks whose failures are exactly
  independent, nothing is highlighted, and that count equals each bar, however often a check fails, unless
  checks run by how many failed. Where some share a cause and every check runs, no combination of unrelated
  ones is highlighted, though an unrelated check can be highlighted along with a related pair. On random
  fleets where one check fails 80% to 100% of the time, the others' counts are near what their rates give.
- That for chance, `n/a` is a check that wasn't run.
- In the file of fixes: that every row is read and every fix is kept, which rows are refused, finding a
  row's check among the results' checks, giving its model the laptops' spelling or all models if it's
  blank, and each fix's spelling and place in the list.
- The commonest model, the order of bars of equal height, and the order of the rows with `--fixes`.
- The work list's `run` and `school` columns, and tidying its names.
- How dark a ring is, and when the legend has the dash.
- That no two checks, fixes or models share a label, and that whole names fit.
- Turning the numbers into SVG, text or CSV, the picture's layout, passing on the options, exit codes
  and saving.

test/model.py compares the built program's text and picture with a separate model, on about 1,900
fleets of up to 50,000 laptops. It checks the numbers, the highlights, the bars' lengths and hatching,
the dots, the tooltips and the refusals of `n/a`. Some fleets have failures that come together, checking
that stops early, a check that nearly always fails or models that lack one, and some files are written
messily. For chance it follows the same rule as the program. On 300 fleets it checks the plan with a file
of fixes, the lines after it and the whole work list. On 200 it checks that a school gets the same text,
picture and work as from a file of just its own laptops.
