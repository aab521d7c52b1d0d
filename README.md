# Which Failures Come Together

`together` charts laptop setup checks. It keeps each laptop's latest attempt, and draws an SVG with a
ranked bar for each exact combination of failures, over a grid of dots that names the checks. It
highlights combinations that are more common than chance, and shows which fix to take next.

    stet build -o tmp/together
    tmp/together examples/summer.csv -o tmp/chart.svg
    tmp/together examples/summer.csv --model "Tern 14" --top 5 --text

| Option | Meaning |
|-|-|
| `-o FILE` | Save to FILE, in place of printing. |
| `--top N` | Give N combinations a bar, and put the rest in the remainder. The default is 15. |
| `--model NAME` | Count only the laptops of one model. |
| `--text` | Give the numbers as plain text, in place of the chart. |

It exits with 1 for bad data, 2 for a bad command line or a file that can't be read, and 3 if the
output can't be written.

## The input
A CSV file, or `-` for standard input, with a row for each attempt. Every column but `laptop`,
`model` and `attempt` is a check. A result is `pass` or `fail`, or is blank if the check never ran.

    laptop,model,attempt,Wi-Fi,Camera,Battery
    L1001,Slate 11,1,fail,fail,fail
    L1001,Slate 11,2,fail,fail,pass
    L1002,Tern 14,1,pass,,fail

## Reading the chart
- **A bar** counts the laptops that failed its dotted checks and no others. Its hatched part is those
  on which some check never ran, and a dashed ring shows which check. Hover for the numbers.
- **The thin gray bar** beside it is what chance would give, if each check failed independently, at
  its rate among the laptops that ran it.
- **An orange bar** is too far above that to be luck, and says how many times as common it is.
- **The rows are in the order to fix them.** Each is the fix that clears the most laptops, once those
  above it are done. A laptop is cleared when every check would pass, so one that still needs a check
  run is counted separately.

## What's proved
These hold for the attempts that were read, and the numbers that are worked out from them.
- Each laptop is kept once, as its highest-numbered attempt. A row that contradicts that attempt is
  refused.
- Each failing laptop is in exactly one bar or the remainder, with just the laptops that have the same
  failures. The bars are the commonest combinations, in order.
- A laptop is counted as passed just when every check ran and passed. A dot is marked as passed just
  when its check passed on every laptop in the bar.
- A fix is credited with exactly the laptops that it leaves with no failure and no check that never
  ran. None is credited twice, and no other fix would clear more at that step.
- A highlighted combination has at least two checks and three laptops, and is at least one laptop
  above the count that was worked out for chance.

## What's only tested
Reading the CSV file, `--model`, the count that chance would give, the test for luck, the commonest
model, ties, the counts for each check and of laptops that still need a check run, saving, and turning
the numbers into SVG or text. test/model.py compares the built program's text and picture with a
separate model, on fleets of up to 50,000 laptops.
