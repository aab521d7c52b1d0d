import ./fleets { fix_list, fleet }

// The plan with a fix for each check, and each step as check:clears+unchecked.
fn plan_for(words: Str) -> Text {
  laptops = fleet(words)
  checks = List.filled_by(laptops[0].outcomes.size, check => "{check}")
  steps = plan(laptops, to_plan_with(none, checks), checks.size)
  steps.map(step => "{step.fix.name}:{step.clears}+{step.unchecked}").join(" ")
}

// The same with these fixes, and each step as fix:clears+unchecked/applies_to.
fn plan_with(fix_words: Str, words: Str) -> Text {
  laptops = fleet(words)
  steps = plan(laptops, fix_list(fix_words), laptops[0].outcomes.size)
  steps.map(step => "{step.fix.name}:{step.clears}+{step.unchecked}/{step.applies_to}").join(" ")
}

test "the commonest failure isn't first if other failures would remain" {
  expect plan_for("FF. FF. FF. F.. ..F ..F") == "2:2+0 0:1+0 1:3+0"
}

test "a laptop isn't cleared while a check never ran" {
  expect plan_for("F? F? F? .F") == "1:1+0 0:0+3"
}

test "a check that doesn't apply doesn't keep a laptop from being cleared" {
  expect plan_for("F-. F-. F-? .F.") == "0:2+1 1:1+0"
}

test "a fix doesn't stand in for running its check" {
  expect plan_for("F. F. ?F ?.") == "0:2+0 1:0+1"
}

test "when no one fix clears anything, the commonest failure is first" {
  expect plan_for("FF. .FF .FF") == "1:0+0 2:2+0 0:1+0"
}

test "ties go to fewer known failures, and then to the first check" {
  expect plan_for("F.. .F. .F?") == "1:1+1 0:1+0"
  expect plan_for("..F .F.") == "1:1+0 2:1+0"
}

test "one fix can mend several checks" {
  expect plan_with("a=2 b=0,1", "FF. FF. F.. ..F ..F F.F") == "b:3+0/4 a:3+0/3"
}

test "a fix for one model mends nothing on another" {
  expect plan_with("a=0/Tern", "F. F. F./Tern") == "a:1+0/1"
  expect plan_with("a=0/Tern,1/Slate", "FF FF/Tern") == "a:0+0/2"
  expect plan_with("a=0/Wren", "F. F./Tern") == ""
}

test "a failure that's already mended doesn't count again" {
  expect plan_with("a=0 b=0/Tern,1/Tern c=0,0,0/Slate", "F. F. F./Tern FF/Tern")
    == "a:3+0/4 b:1+0/1"
}

test "a check that never ran still needs running, even if a fix lists it" {
  expect plan_with("a=0,1", "F? ?? .?") == "a:0+1/1"
}

test "ties go to check runs, then to failures mended, and then to the first listed" {
  expect plan_with("a=0,1 b=2", "FF.. ..F. ..F?") == "b:1+1/2 a:1+0/1"
  expect plan_with("a=0 b=1,2", "F... F..F .FF. .FFF") == "b:1+0/2 a:1+0/2"
  expect plan_with("a=1 b=0 c=1", "F. .F") == "a:1+0/1 b:1+0/1"

  // b covers more failures than c, but a has mended most of them by then.
  expect plan_with("a=0,3 b=0,1 c=2", "F..F. F..F. F..F. .F..F ..F.F ..F.F")
    == "a:3+0/3 c:0+0/2 b:0+0/1"
}
