# Reviews

## 2027-01-07, at 79fd732 (after "Show one school at a time")
**No bug found.**

### What was tried
- 3,000 random files against a model written for this review, with laptops that move, repeated rows,
  shuffled rows and columns, messy names, each separator, `--school`, `--model` and `--fixes`. The totals,
  bars, plan and whole work list all agreed. That model doesn't work out chance.
- Chance: 20 fleets of 5,000 laptops with independent failures got no highlight.
- 120 pictures measured in a browser, with long, all-capital and non-Latin names and up to 40 fixes. No
  text was cut off, and no level text overlapped other text or a dot. The framed panel reads as separate.
- Schools named with markup, accents or invisible characters, ditto marks, CR line ends, files cut short
  or joined end to end, and the program's own output as its input.
- `-o` on links, devices, folders and other spellings of the input's path, and printing to a full disk.
- Size: 500,000 laptops take 2 s. A long plan is slower: 50,000 laptops take 5 s with 600 fixes, and 95 s
  with 2,400 fixes and 40 checks. That's far beyond the tickets' 40 fixes, so it isn't counted as a bug.

### For the owner to decide
These follow the rules as written, but could hurt a user. Each exits with 0 and gives no warning. The
worst is first. Rows are under the headings `laptop,school,model,attempt,Wi-Fi`.

1. **One school's laptop can hide another's of the same name** (NOTES.md's open question).

       Cart 1,North,Tern,1,fail
       Cart 2,North,Tern,1,pass
       Cart 1,Oak,Tern,2,pass

   `--school North --list` has no rows, and the district has "2 laptops: 0 failing". If these are two
   carts, North's failing one is on nobody's list. Until now each technician filtered the sheet to their
   own school first, so names never had to differ across the district. If both are at attempt 1, every
   school's run is refused instead. Should a laptop with two schools be refused, reported, or be two?
2. **A retry with the school left blank takes the laptop off its school's list.** With
   `L1,North,Tern,1,fail`, `L1,,Tern,2,fail` and `L2,North,Tern,1,pass`, `--school North --list` has no
   rows. L1 is only in the district's list, with no school. Should a blank keep the last school named?
3. **An unrelated check is orange beside a related pair.** In 20 fleets of 5,000 where every check ran,
   TPM and Encryption shared a cause and Camera failed independently, TPM + Encryption + Camera was
   highlighted in all 20. The pair is enough to pass both comparisons. README.md's limit doesn't mention
   this. The limit that it does give is real too: Camera + Battery + Diagnostics was orange in 9 of 20.
4. **A curly apostrophe makes a second school.** With `L1,St. Mary's,Tern,1,pass` and
   `L2,St. Mary’s,Tern,1,fail`, `--school "St. Mary's"` gives "1 laptop: 0 failing". The same goes for a
   hyphen and a dash. Models are matched that way too, but the chart shows their names, and a school's
   chart gives no sign of the other spelling.
5. **Gaps that README.md already warns of,** all seen as it describes them:
   - `cat results.csv | together - -o results.csv` replaces the results with the picture.
   - A laptop named `=1+1` goes into the work list as it is, for a spreadsheet to run.
   - A fix for `Tern14`, when the laptops say `Tern 14`, is listed as "Not needed".

## 2027-01-07, second review, at c8b7264
It looked where the first didn't, mainly at chance. **One bug found.**

### Bug: the count by chance is far off when a check fails nearly wherever it runs, but doesn't run everywhere
A missing driver would do this: every Slate fails Stylus, and Terns have no stylus. Save this as
`fleet.sh`. It makes as many laptops of each kind as the number says.

    echo "laptop,model,attempt,$1"; shift
    printf '%s\n' "$@" | awk '{ for (i = 0; i < $1; i++) print "L" ++n "," $2 }'

**The gray bar is ten times too tall.**

    sh fleet.sh Camera,Stylus '720 Slate,1,pass,fail' '180 Slate,1,fail,fail' \
      '80 Tern,1,pass,n/a' '20 Tern,1,fail,n/a' | together - --text

- Right: Camera alone is 20 by chance. Camera fails on exactly 20% of each model, and only the 100 Terns
  can fail it alone. README.md says that the gray bar is what chance would give if each check failed
  independently, and that it equals each bar when failures are exactly independent, as they are here.
- Seen: it's **200**, in the text and the picture. The three gray bars add up to 1,100, in a fleet of 1,000
  where each laptop is in one bar at most. It's the same with one model, and blanks in place of `n/a`.
- Change one Slate from `fail,fail` to `fail,pass`. The right count is about 20 still, and it gives **4.6**.

**So a real pair isn't highlighted.**

    sh fleet.sh Wi-Fi,Bluetooth,Stylus '810 Slate,1,pass,pass,fail' '90 Slate,1,fail,fail,fail' \
      '90 Tern,1,pass,pass,n/a' '10 Tern,1,fail,fail,n/a' | together - --text

- Right: Wi-Fi + Bluetooth has 10 laptops against 1.0 by chance (100 Terns × 10% × 10%), and is orange.
  The two never fail apart. `--model Tern` says just that, from the same rates.
- Seen: 10 against **10.0**, and not orange, so the pair reads as pure chance. The only orange bar is the
  one with the unrelated Stylus.

Random fleets show it too. With 900 Slates, 100 Terns and two other checks that fail 5% of the time, one
of those checks' gray bar was over 3 times too tall in 3 of 40 fleets when Stylus failed 95% of the time,
in 28 at 99%, and in all 40 at 100%. At 50% it was never more than about a third off.

The program does follow NOTES.md's line that other checks "have to pass only as far as the bar's own
laptops ran them". But README.md's only limit is a gray bar that's too low, where checks run by how many
failed, and that isn't so here. The bars' counts and the plan were right.

### What else was tried
- Chance and highlights on 1,500 small fleets (9,440 bars, 213 orange), against NOTES.md's rules worked out
  in exact fractions. They all agreed.
- 1,500 files with control characters, noncharacters, markup and separators in every kind of name. Each
  that wasn't refused for a stray quote gave well-formed SVG and a work list that reads back whole.
- 80 pictures measured in a browser, with slanted labels, six-digit counts and `--top` up to 60. No text
  was cut off or overlapped.
- Two stray quotes at every pair of cell edges, the headings included (see 1 below), odd attempt numbers,
  and empty, repeated and out-of-range options. `-o` keeps a file's permissions, and leaves it alone on
  bad data.
- Many checks: 200 checks on 20,000 laptops take under 4 s, and 1,200 on 2,000 take under 8 s.

### For the owner to decide
Each exits with 0 and gives no warning. The first review's five are still open.

1. **A stray quote in a heading can swallow rows.** This gives "1 laptop: 0 failing" and an empty work
   list. It's valid CSV, and takes two slips in one column, so it isn't counted as a bug. But the same
   slips in a laptop, model or school are refused.

       laptop,model,attempt,Wi-Fi,"Camera
       L1,Tern,1,fail,pass
       L2,Tern,1,fail,"
       L3,Tern,1,pass,pass

2. **A repeated option drops all but the last.** `--school North --school Oak --list` has none of North's
   laptops. With `--fixes a.csv --fixes b.csv`, failures that a.csv mends are listed under `no fix`.
3. **Shortening can give two checks one name.** "Windows cumulative update June installed" and the same
   for July are both "Windows cumulative up… installed", in the grid and on the "Fix next" card. Only the
   tooltips tell them apart, so a printed chart doesn't say which to fix.
