import ./fleets { fleet }

fn counts(combinations: [Combination]) -> Text {
  combinations.map(each => "{each.checks}={each.laptops.size}").join(" ")
}

test "a laptop is only in the bar that has all of its failures" {
  ranking = rank(fleet("FF. F.. FF. FFF ... FF."), 9)
  expect counts(ranking.bars) == "[0, 1]=3 [0]=1 [0, 1, 2]=1"
  expect ranking.remainder.is_empty()
}

test "ties don't depend on the order of the laptops" {
  laptops = fleet(".FF ..F F.F F..")
  expect counts(rank(laptops, 9).bars) == "[0]=1 [2]=1 [0, 2]=1 [1, 2]=1"
  expect counts(rank(laptops.reversed(), 9).bars) == counts(rank(laptops, 9).bars)
}

test "what doesn't get a bar is in the remainder" {
  ranking = rank(fleet("F. .F .F FF"), 1)
  expect counts(ranking.bars) == "[1]=2"
  expect counts(ranking.remainder) == "[0]=1 [0, 1]=1"
}

test "a check that never ran isn't a failure, but is counted in its bar" {
  ranking = rank(fleet("F. F? ?? .?"), 9)
  expect counts(ranking.bars) == "[0]=2"
  expect ranking.bars[0].unchecked_count() == 1
}

test "the main model is the commonest, and then the first by name" {
  var laptops = fleet("F F F")
  laptops[0].model = "Tern"
  expect Combination { checks: [0], laptops }.main_model() == ("Slate", 2)
  expect Combination { checks: [0], laptops: laptops[..2] }.main_model() == ("Slate", 1)
}
