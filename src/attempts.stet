// What technicians record about each attempt to set up a laptop.

// A check is known by its position among the check columns.
pub type Check = Size

// A check is `not_applicable` if the laptop's model doesn't have it.
pub type Outcome = passed | failed | never_ran | not_applicable

pub fn Outcome.ran(self) -> Bool { self is :passed | :failed }

pub data Attempt {
  line: Size,      // where it is in the input, for messages
  laptop: Text,    // its name as it's matched
  spelling: Text,  // its name as this row has it
  model: Text,
  school: Text? = none,  // none if it's blank, or there's no such column
  number: u64,
  outcomes: List<Outcome>,  // one for each check
}

// Whether some check never ran.
pub spec fn has_gap(laptop: Attempt) -> Bool {
  any outcome in laptop.outcomes { outcome == :never_ran }
}

// Whether every check that applies ran and passed.
pub spec fn has_passed(laptop: Attempt) -> Bool {
  every outcome in laptop.outcomes { outcome == :passed or outcome == :not_applicable }
}

pub type Status = passed | unfinished | failing

pub fn Attempt.status(self) -> Status {
  claim (result == :passed) == has_passed(self)
  claim (result == :failing) == @outcomes.has(:failed)

  if @outcomes.has(:failed) { return :failing }
  if @outcomes.has(:never_ran) { :unfinished } else { :passed }
}

// The checks that failed, in order, so that the same failures always give the same list.
pub fn Attempt.failures(self) -> List<Check> {
  claim every check in result { check < @outcomes.size and @outcomes[check] == :failed }
  claim every check in 0..@outcomes.size { @outcomes[check] != :failed or result.has(check) }
  claim every i in 1..result.size { result[i - 1] < result[i] }
  claim result == range_list(0, @outcomes.size).filter(check => @outcomes[check] == :failed)

  var checks = List<Check>()
  for check, outcome in @outcomes {
    if outcome == :failed { checks.push(check) }
  }

  checks
}

pub fn models_of(laptops: [Attempt]) -> List<Text> {
  claim every laptop in laptops { result.has(laptop.model) }

  var models = Set<Text>()
  for laptop in laptops { models.add(laptop.model) }

  models.keys()
}

// How a message names two rows that disagree.
pub fn two_lines(one: Size, other: Size) -> Text { "lines {min(one, other)} and {max(one, other)}" }
