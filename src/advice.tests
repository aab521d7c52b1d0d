import ./fleets { fix_list, fleet }
import ./report
import ./wording

fn lines_for(fix_words: Str, words: Str) -> List<Text> {
  findings = report.build(["A", "B", "C"], fleet(words), 9, fix_list(fix_words))
  wording.advice_lines(findings).map(line => line.whole())
}

test "there's nothing to add if every fix is used, and step 1 does the most" {
  expect lines_for("a=0 b=1", "F.. F.. .F. FF. ..?").is_empty()
}

test "a fix is suggested only if it would mend more laptops than step 1" {
  expect lines_for("a=0 b=1", "F.. .F? .F?")
    == ["Also consider: b, which alone would leave 2 laptops with no known failure"]
  expect lines_for("b=1 a=0", "F.. F.? .F? .F?").is_empty()
}

test "the first listed is suggested, if two would mend as many" {
  expect lines_for("a=0 c=2 b=1", "F.. ?F. ?F. ?.F ?.F")[0].starts_with("Also consider: c,")
}

test "a laptop with no fix counts once, and under each check that has none on its model" {
  expect lines_for("a=0/Tern,1", "F.F FF. F../Tern ..F/Tern ?..")
    == ["No fix for 3 laptops: A (2), C (2)"]
}

test "fixes outside the plan are named as listed" {
  expect lines_for("z=2 a=0 y=0 x=0/Wren", "F.. ..?") == ["Not needed: z, y, x"]
}

test "with no fixes, no failure has one" {
  expect lines_for("", "F.. ".repeat(1200)) == ["No fix for 1,200 laptops: A (1,200)"]
}
