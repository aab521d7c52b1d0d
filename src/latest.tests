import ./attempts { Outcome }

fn row(line: Size, laptop: Str, number: u64, outcome: Outcome, model: Str = "Slate") -> Attempt {
  Attempt { line, laptop_key: laptop, laptop_name: laptop, model, number, outcomes: [outcome] }
}

// The laptop that a row stands for, at this school.
fn laptop_of(attempt: Attempt, school: Text? = none) -> Laptop {
  Laptop {
    line: attempt.line,
    key: attempt.laptop_key,
    name: attempt.laptop_name,
    model: attempt.model,
    school,
    outcomes: attempt.outcomes,
  }
}

test "the highest attempt number wins, wherever its row is" {
  rows = [row(2, "a", 9, :failed), row(3, "a", 10, :passed), row(4, "b", 1, :failed)]
  expect laptops_in(rows) == [laptop_of(rows[1]), laptop_of(rows[2])]
  expect laptops_in(rows.reversed()) == [laptop_of(rows[2]), laptop_of(rows[1])]
  expect laptops_in([]).is_empty()
}

test "an earlier pass doesn't stand in for a check that never ran" {
  expect laptops_in([row(2, "a", 1, :passed), row(3, "a", 2, :never_ran)])[0].outcomes
    == [:never_ran]
}

test "a repeated row counts once" {
  expect laptops_in([row(2, "a", 1, :failed), row(3, "a", 1, :failed)]).size == 1
}

test "two versions of an attempt matter only if it's the latest" {
  rows = [row(2, "a", 1, :failed), row(3, "a", 1, :passed), row(4, "a", 2, :passed)]
  expect laptops_in(rows[..2]) fails :outcomes(3, 2)
  expect laptops_in(rows) == [laptop_of(rows[2])]
}

test "a laptop with two models may be two laptops, so it's refused" {
  expect laptops_in([row(2, "a", 1, :failed), row(3, "a", 2, :passed, "Tern")]) fails :models(2, 3)
}

fn row_at(school: Text?, line: Size, number: u64) -> Attempt {
  Attempt { ..row(line, "a", number, :failed), school }
}

test "a laptop is at the last school that it names, and at none only if it names none" {
  schools = List.filled_by(3, _ => each<Text?>("Oak", "Elm", none))
  rows = List.filled_by(3, at => row_at(schools[at], at + 2, u64(at)))
  expect laptops_in(each(rows[..], rows.reversed(), rows[1..] + rows[..1]))
    == [laptop_of(rows[2], schools[2] else schools[1] else schools[0])]
}

test "two schools for an attempt are refused, even if it isn't the latest" {
  rows = [row_at("Oak", 2, 1), row_at(each<Text?>("Elm", none), 3, 1), row_at("Oak", 4, 2)]
  expect laptops_in(rows[..2]) fails :schools(3, 2)
  expect laptops_in(rows[..2].reversed()) fails :schools(2, 3)
  expect laptops_in(rows) fails :schools(3, 2)
  expect laptops_in(rows.reversed()) fails :schools(2, 3)
}
