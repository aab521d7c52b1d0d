# Which Failures Come Together

You've reinstalled a district's laptops for the new school year, and half of them fail some setup check.
A count for each check doesn't say where to begin, because many laptops fail several at once, and mending
one failure may not get any of those out the door.

`together` reads your results, keeps each laptop's latest attempt, and counts each exact combination of
failures. It points out the combinations that are more common than chance, which may have one cause, and
says which fix would clear the most laptops next. Build it and try it on the sample results:

    stet build -o tmp/together
    tmp/together examples/summer.csv --top 5 --text

The second command prints:

    300 laptops: 143 failing, 8 with no failure but a check that never ran, 149 passed

    Laptops  Not fully checked  By chance  Failures                                           Commonest model
         36                  1       25.9  Battery                                            Slate 11 (30)
         21                  9        2.5  Wi-Fi + Bluetooth (above chance)                   Tern 14 (18)
         20                  1        0.3  TPM + Disk encryption + Enrollment (above chance)  Wren Flip (16)
         12                  1       21.2  Enrollment                                         Tern 14 (6)
          7                  1        1.6  Battery + Keyboard                                 Slate 11 (7)
         47                  5             23 other combinations

    Clears  Still need a check run  Fix, in this order
        35                       1  Battery
        11                       2  Enrollment
        11                       1  Keyboard
         8                       0  Camera
         8                       1  Wi-Fi
        18                      12  Bluetooth
         3                       0  Disk encryption
        31                       1  TPM

So Wi-Fi and Bluetooth alone failed on 21 laptops, where chance would give 2.5, and most of those are
Terns. Batteries come first all the same, since replacing them clears 35 laptops.

Leave out `--text` to get this as an SVG chart, or use `--list` to see which laptop needs what:

    tmp/together examples/summer.csv -o tmp/chart.svg
    tmp/together examples/summer.csv --fixes examples/fixes.csv --list -o tmp/work.csv

## Options
| Option | Meaning |
|-|-|
| `-o FILE` | Save to FILE, in place of printing. |
| `--top N` | Give N combinations a bar, and put the rest in the remainder. The default is 15. |
| `--model NAME` | Count only the laptops of one model. |
| `--school NAME` | Count only the laptops of one school, and name it in the title. With `--model`, both apply. |
| `--text` | Give the numbers as plain text, in place of the chart. |
| `--fixes FILE` | Plan with the fixes in FILE, in place of one for each check. |
| `--list` | Give a CSV work list, in place of the chart. It can't go with `--text`. |

A repeated option keeps only its last value, with no warning. So `--school North --school Oak` counts only
Oak, and only the last `--fixes` file is read.

The program exits with 1 for bad data, 2 for a bad command line or a file that can't be read, and 3 if
the output can't be written.

`-o` refuses to replace the results or the fixes, but replaces any other file. It can't tell where a pipe
comes from, so `cat results.csv | together - -o results.csv` loses the results.

## The input
The results are a CSV file, or `-` for standard input, with a row for each attempt. A laptop's latest
attempt is the one with the highest number. Every column but `laptop`, `model`, `attempt` and `school` is
a check. A result is `pass` or `fail`, or is blank if the check never ran.

    laptop,model,attempt,Wi-Fi,Camera,Battery
    L1001,Slate 11,1,fail,fail,fail
    L1001,Slate 11,2,fail,fail,pass
    L1002,Tern 14,1,,n/a,fail

Write `n/a` or `not applicable` for a check that the laptop's model doesn't have. It doesn't keep the
laptop from passing or being cleared. If a check couldn't run, leave it blank: the file is refused if a
model's latest attempts have both `n/a` and a pass or a fail for one check, or if a row is all `n/a`.

Case and extra spaces don't matter in the name of a laptop, model, school, check or fix, in either file or
in an option. Nor do curly apostrophes (‘ and ’) in place of `'`, or dashes (U+2010 to U+2015, and U+2212)
in place of a hyphen. But "St. Marys" isn't "St. Mary's", and `A1` isn't `A-1`.

Laptops go by name and not by number, so `007` and `7` are two laptops. If a spreadsheet drops the
zeros from some rows, an old attempt under the other name still counts.

Stray quotes that join rows into one cell are refused, except in a heading. A quote that opens there and
closes further down hides the rows between, with no warning.

## One school at a time
The results may have one `school` column, anywhere. A laptop is at the school of its highest-numbered
attempt that names one, so a retry may leave it blank. If no attempt names one, it counts for the
district but for no school.

    laptop,school,model,attempt,Wi-Fi,Battery
    L1001,North High,Slate 11,1,fail,pass
    L1002,,Tern 14,1,pass,fail

`--school "North High"` counts only that school's laptops, in the totals, the bars, chance, the plan and
the work list. It exits with 1 if the column is missing or no laptop is left. The whole file is still
checked, so a mistake in another school's rows gets it refused.

A laptop's name has to be its own across the district. If two schools' "Cart 1" have an attempt number in
common, the file is refused. Otherwise they're taken for one laptop that has moved.

## Your own fixes
`--fixes` takes a CSV file with just these three columns. In each row, a fix mends one check's failures
on one model, or on all if that's blank. Rows of one fix add up, and fixes may overlap.

    fix,check,model
    Tern driver,Wi-Fi,Tern 14
    Tern driver,Bluetooth,Tern 14
    New battery,Battery,

The plan then has only these fixes. "Apply to" counts the laptops on which a step mends a remaining
failure. Up to three lines follow it:
- **Also consider** names a fix that alone would leave more laptops with no known failure than step 1
  does. It isn't first because some of those would still need a check run.
- **No fix for** counts the laptops with a failure that no fix mends, and then each such check.
- **Not needed** names the fixes outside the plan. A misspelled model isn't refused, so look here and
  under "No fix for" if a fix does less than you expect.

## The work list
`--list` gives a row for each laptop that hasn't passed, in the order of the plan's steps.

| Column | Meaning |
|-|-|
| `laptop`, `model` | Its names. |
| `school` | Where it is. This column is there only if the results have it. |
| `step` | Which step mends its last failure. It's blank if it has no failure, or one remains. |
| `outcome` | Once the whole plan is done: `still failing`, `needs a check run` or `cleared`. |
| `apply` | The fixes that it needs, in order. |
| `run` | Its checks that never ran. |
| `no fix` | Its failures that nothing mends. |

Names aren't marked for a spreadsheet, which may show `007` as 7, or take a name that begins with `=`
for a formula. Import the columns as text to avoid that.

## Reading the chart
- **A bar** counts the laptops that failed its dotted checks and no others. Its hatched part is those
  on which some check never ran, and a dashed ring shows which check. A dash is a check that applies
  to none of the bar's laptops. Hover for the numbers.
- **The thin gray bar** beside it is what chance would give, if each check failed independently. It
  allows for a check that can't run because another failed, and for one that fails nearly wherever it runs.
- **An orange bar** is too far above that to be luck, and says how many times as common it is. Its own
  checks also fail together too often to be luck, among the laptops that ran them all and whatever else
  those failed. So a bar can be well above its gray one and not be orange.
- **The rows are in the order to fix them.** Each is the fix that clears the most laptops, once those
  above it are done. A laptop is cleared when every check that applies would pass, so one that still
  needs a check run is counted separately.
- **A long name** loses its middle, unless two checks, two fixes or two models would then look the same.
  Those are shown whole.
- **With `--fixes`,** the rows go by most failures, and the framed panel on the right names the steps. A
  step has nothing to do with the row beside it.

## The limits of chance
A blank doesn't say why a check didn't run, so the gray bar goes by a rule. A check is taken to be skipped
as it was on the bar's own laptops. But if it fails over two thirds of the time, it's taken to run just
where it did, unless its blanks go with another check's result. With few laptops, that link can be missed
or be luck.

- A gray bar can be off where checks run by how many others failed, as when checking stops at the second
  failure, or where what a check waits on differs from model to model.
- A small bar's gray one can be too tall if several checks skip the same laptops, and each fails just
  under two thirds of the time.
- An unrelated check can be orange along with a related pair.
- Three unrelated checks can be orange, if the last runs by how many others failed and those others share
  a cause. Say that Diagnostics only runs after two failures, and TPM and Encryption fail together. Then
  Camera + Battery + Diagnostics can be orange, as it was in 6 of 10 such fleets of 5,000 laptops.
  Stopping at the third failure can do it too.

## What's proved
The proofs run from the bytes of the results to the counts, the plan and the work list, for any run that
finishes. They don't rule out a crash, and they stop short of drawing or printing the answers. They all
rely on names being matched rightly, which is only tested.

- **Reading.** Each row that isn't empty becomes one attempt, with each cell under its own heading, and
  only `pass` or `passed` is a pass. Each laptop is kept once, with its latest results and the last school
  that it names. `--model` and `--school` keep just the laptops that they ask for.
- **Refusing.** The results are refused just when the file, its headings or a row makes no sense, a
  laptop's rows conflict, a model has `n/a` for a check that it ran, or the options find no laptop.
- **Counting.** Each failing laptop is in exactly one bar or the remainder, and the bars are the commonest
  combinations, in order. The totals, each check's counts and "Not fully checked" are exact, and each dot
  gets the right kind of mark. A laptop has passed just when every check that applies ran and passed.
- **The plan.** No other fix would clear more at any step, and ties go as NOTES.md says. A step clears a
  laptop only when no failure or check to run remains. The plan ends just when no fix mends anything more,
  and its counts are exact, as are the fixes and counts in the three lines after it.
- **The work list.** It has each laptop that hasn't passed exactly once, in the order of the steps, and
  agrees with every count in the plan.
- **Your own fixes.** A fix mends just what was read from its rows, and a row that names a model is never
  taken for another, or for all.
- **Highlights.** A highlight has at least two checks and three laptops, and is at least one laptop above
  the count that was worked out for chance. The remainder counts its combinations by the same test.

That each laptop has one result for each check is checked on every run, before anything is counted.

## What's only tested
- **Chance** is tested: the count that it would give, whether a combination's checks fail together, and
  the test for luck. No proof says that these are right, or that anything is ever highlighted. On fleets
  of four exactly independent checks, nothing is highlighted, and each gray bar equals its bar unless
  checks run by how many failed.
- **Names** are tested: which are blank, which are the same, and that each model and school gets one
  spelling in all its rows and fixes.
- **The rest of reading** is tested: finding the separator and stray quotes, line numbers and messages.
  So is the rest of the file of fixes, including which rows are refused, finding a row's check and model,
  and that every fix reaches the plan with its spelling and place.
- **What's shown** is tested: the SVG, text and CSV, the picture's layout, and that no two names share a
  label. So are the commonest model, the order of equal bars, the order of the rows with `--fixes`, and the
  work list's `run` and `school` columns and its order within a step.
- **The command** is tested: passing on the options, exit codes and saving.

Besides the tests in src/, test/model.py compares the built program's text, picture and work list with a
separate model, on about 1,900 fleets of up to 50,000 laptops. For chance, it follows the same rule as the
program. To run all of the proofs and tests:

    stet prove --thorough
    stet test --thorough --scripts
