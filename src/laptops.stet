// A laptop as it stands now, which is what's counted, planned for and listed.
import ./attempts { Check, Outcome }

// Its school is the last that its attempts name, if any. The rest comes from its latest attempt.
pub data Laptop {
  line: Size,
  key: Text,   // tells it from every other laptop, and is never shown
  name: Text,  // as it's written on that line
  model: Text,
  school: Text?,
  outcomes: List<Outcome>,  // one for each check
}

// Whether some check never ran.
pub spec fn has_gap(laptop: Laptop) -> Bool {
  any outcome in laptop.outcomes { outcome == :never_ran }
}

// Whether every check that applies ran and passed.
pub spec fn has_passed(laptop: Laptop) -> Bool {
  every outcome in laptop.outcomes { outcome == :passed or outcome == :not_applicable }
}

pub type Status = passed | unfinished | failing

pub fn Laptop.status(self) -> Status {
  claim (result == :passed) == has_passed(self)
  claim (result == :failing) == @outcomes.has(:failed)

  if @outcomes.has(:failed) { return :failing }
  if @outcomes.has(:never_ran) { :unfinished } else { :passed }
}

// The checks that failed, in order, so that the same failures always give the same list.
pub fn Laptop.failures(self) -> List<Check> {
  claim result == range_list(0, @outcomes.size).filter(check => @outcomes[check] == :failed)

  // These follow from that, but combinations.group needs them spelled out, to prove that a
  // combination's laptops have just its failures.
  claim every check in result { check < @outcomes.size and @outcomes[check] == :failed }
  claim every check in 0..@outcomes.size { @outcomes[check] != :failed or result.has(check) }

  var checks = List<Check>()
  for check, outcome in @outcomes {
    if outcome == :failed { checks.push(check) }
  }

  checks
}

pub fn models_of(laptops: [Laptop]) -> List<Text> {
  claim every laptop in laptops { result.has(laptop.model) }

  var models = Set<Text>()
  for laptop in laptops { models.add(laptop.model) }

  models.keys()
}
