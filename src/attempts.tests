fn row(line: Size, laptop: Str, number: u64, outcome: Outcome, model: Str = "Slate") -> Attempt {
  Attempt { line, laptop, spelling: laptop, model, number, outcomes: [outcome] }
}

test "the highest attempt number wins, wherever its row is" {
  rows = [row(2, "a", 9, :failed), row(3, "a", 10, :passed), row(4, "b", 1, :failed)]
  expect latest(rows) == [rows[1], rows[2]]
  expect latest(rows.reversed()) == [rows[2], rows[1]]
  expect latest([]).is_empty()
}

test "an earlier pass doesn't stand in for a check that never ran" {
  expect latest([row(2, "a", 1, :passed), row(3, "a", 2, :never_ran)])[0].outcomes == [:never_ran]
}

test "a repeated row counts once" {
  expect latest([row(2, "a", 1, :failed), row(3, "a", 1, :failed)]).size == 1
}

test "two versions of an attempt matter only if it's the latest" {
  rows = [row(2, "a", 1, :failed), row(3, "a", 1, :passed), row(4, "a", 2, :passed)]
  expect latest(rows[..2]) fails :outcomes(3, 2)
  expect latest(rows) == [rows[2]]
}

test "a laptop with two models may be two laptops, so it's refused" {
  expect latest([row(2, "a", 1, :failed), row(3, "a", 2, :passed, "Tern")]) fails :models(2, 3)
}

fn row_at(school: Text?, line: Size, number: u64) -> Attempt {
  Attempt { ..row(line, "a", number, :failed), school }
}

test "a laptop is at the last school that it names, and at none only if it names none" {
  schools = List.filled_by(3, _ => each<Text?>("Oak", "Elm", none))
  rows = List.filled_by(3, at => row_at(schools[at], at + 2, u64(at)))
  expect latest(each(rows[..], rows.reversed(), rows[1..] + rows[..1]))
    == [Attempt { ..rows[2], school: schools[2] else schools[1] else schools[0] }]
}

test "two schools for an attempt are refused, even if it isn't the latest" {
  rows = [row_at("Oak", 2, 1), row_at(each<Text?>("Elm", none), 3, 1), row_at("Oak", 4, 2)]
  expect latest(rows[..2]) fails :schools(3, 2)
  expect latest(rows[..2].reversed()) fails :schools(2, 3)
  expect latest(rows) fails :schools(3, 2)
  expect latest(rows.reversed()) fails :schools(2, 3)
}

test "n/a is disputed just by a pass or a fail on the same model, in either order" {
  outcome = each(Outcome.all)
  model = each("Slate", "Tern")
  laptops = [row(2, "a", 1, :not_applicable), row(3, "b", 1, outcome, model)]
  found = find_dispute(each(laptops[..], laptops.reversed()))
  if model == "Slate" and outcome is :passed | :failed {
    expect found == Dispute { check: 0, model, excused_line: 2, ran_line: 3 }
  } else {
    expect found is none
  }
}
