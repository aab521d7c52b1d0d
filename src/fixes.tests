import ./fleets { fleet }

// Each fix as check:clears+unchecked.
fn plan_for(words: Str) -> Text {
  laptops = fleet(words)
  tallies = attempts.tally(laptops, laptops[0].outcomes.size)
  plan(laptops, tallies).map(fix => "{fix.check}:{fix.clears}+{fix.unchecked}").join(" ")
}

test "the commonest failure isn't first if other failures would remain" {
  expect plan_for("FF. FF. FF. F.. ..F ..F") == "2:2+0 0:1+0 1:3+0"
}

test "a laptop isn't cleared while a check never ran" {
  expect plan_for("F? F? F? .F") == "1:1+0 0:0+3"
}

test "a check that doesn't apply doesn't keep a laptop from being cleared" {
  expect plan_for("F-. F-. F-? .F.") == "0:2+1 1:1+0 2:0+0"
}

test "a fix doesn't stand in for running its check" {
  expect plan_for("F. F. ?F ?.") == "0:2+0 1:0+1"
}

test "when no one fix clears anything, the commonest failure is first" {
  expect plan_for("FF. .FF .FF") == "1:0+0 2:2+0 0:1+0"
}

test "ties go to fewer known failures, and then to the first check" {
  expect plan_for("F.. .F. .F?") == "1:1+1 0:1+0 2:0+0"
  expect plan_for("..F .F.") == "1:1+0 2:1+0 0:0+0"
}
