# Reviews

## 2027-01-07, at 79fd732 (after "Show one school at a time")
**No bug found.**

### What was tried
- 3,000 random files against a model written for this review, with laptops that move, repeated rows,
  shuffled rows and columns, messy names, each separator, `--school`, `--model` and `--fixes`. The totals,
  bars, plan and whole work list all agreed. That model doesn't work out chance.
- Chance: 20 fleets of 5,000 laptops with independent failures got no highlight.
- 120 pictures measured in a browser, with long, all-capital and non-Latin names and up to 40 fixes. No
  text was cut off, and no level text overlapped other text or a dot. The framed panel reads as separate.
- Schools named with markup, accents or invisible characters, ditto marks, CR line ends, files cut short
  or joined end to end, and the program's own output as its input.
- `-o` on links, devices, folders and other spellings of the input's path, and printing to a full disk.
- Size: 500,000 laptops take 2 s. A long plan is slower: 50,000 laptops take 5 s with 600 fixes, and 95 s
  with 2,400 fixes and 40 checks. That's far beyond the tickets' 40 fixes, so it isn't counted as a bug.

### For the owner to decide
These follow the rules as written, but could hurt a user. Each exits with 0 and gives no warning. The
worst is first. Rows are under the headings `laptop,school,model,attempt,Wi-Fi`.

1. **One school's laptop can hide another's of the same name** (NOTES.md's open question).

       Cart 1,North,Tern,1,fail
       Cart 2,North,Tern,1,pass
       Cart 1,Oak,Tern,2,pass

   `--school North --list` has no rows, and the district has "2 laptops: 0 failing". If these are two
   carts, North's failing one is on nobody's list. Until now each technician filtered the sheet to their
   own school first, so names never had to differ across the district. If both are at attempt 1, every
   school's run is refused instead. Should a laptop with two schools be refused, reported, or be two?
2. **A retry with the school left blank takes the laptop off its school's list.** With
   `L1,North,Tern,1,fail`, `L1,,Tern,2,fail` and `L2,North,Tern,1,pass`, `--school North --list` has no
   rows. L1 is only in the district's list, with no school. Should a blank keep the last school named?
3. **An unrelated check is orange beside a related pair.** In 20 fleets of 5,000 where every check ran,
   TPM and Encryption shared a cause and Camera failed independently, TPM + Encryption + Camera was
   highlighted in all 20. The pair is enough to pass both comparisons. README.md's limit doesn't mention
   this. The limit that it does give is real too: Camera + Battery + Diagnostics was orange in 9 of 20.
4. **A curly apostrophe makes a second school.** With `L1,St. Mary's,Tern,1,pass` and
   `L2,St. Mary’s,Tern,1,fail`, `--school "St. Mary's"` gives "1 laptop: 0 failing". The same goes for a
   hyphen and a dash. Models are matched that way too, but the chart shows their names, and a school's
   chart gives no sign of the other spelling.
5. **Gaps that README.md already warns of,** all seen as it describes them:
   - `cat results.csv | together - -o results.csv` replaces the results with the picture.
   - A laptop named `=1+1` goes into the work list as it is, for a spreadsheet to run.
   - A fix for `Tern14`, when the laptops say `Tern 14`, is listed as "Not needed".
