// Finds a check that's n/a on one laptop, but ran on another of the same model. Some technicians
// write N/A for "couldn't run", which would let a laptop pass unchecked.
import ./attempts { Check, two_lines }
import ./laptops { Laptop }

// A model's check that's n/a on one line, and ran on another.
pub data Dispute { check: Check, model: Text, excused_line: Size, ran_line: Size }

pub fn Dispute.message(self, checks: [Text]) -> Text {
  "{two_lines(@excused_line, @ran_line)} disagree about whether "
    + "{checks[@check]} applies to the model '{@model}', so leave it blank if it couldn't run"
}

// Whether `excused` has n/a for a check that ran on `other`, of the same model.
pub spec fn is_disputed(excused: Laptop, other: Laptop, check: Int) -> Bool {
  excused.model == other.model
    and excused.outcomes.get(check) == :not_applicable
    and (other.outcomes.get(check) == :passed or other.outcomes.get(check) == :failed)
}

pub spec fn has_dispute(laptops: [Laptop]) -> Bool {
  any excused in laptops {
    any other in laptops {
      any check in 0..excused.outcomes.size { is_disputed(excused, other, check) }
    }
  }
}

// For each model, the checks that are n/a on any of its laptops, and the position of such a laptop.
type Excuses = Map<Text, Map<Check, Size>>

spec fn are_real(excuses: Excuses, laptops: [Laptop]) -> Bool {
  every model, checks in excuses {
    every check, at in checks {
      at < laptops.size
        and laptops[at].model == model
        and laptops[at].outcomes.get(check) == :not_applicable
    }
  }
}

// Whether there's an excuse for each n/a among the laptop's first `count` checks.
spec fn covers(excuses: Excuses, laptop: Laptop, count: Int) -> Bool {
  every check in 0..count {
    if laptop.outcomes.get(check) == :not_applicable {
      excuses.has(laptop.model) and excuses[laptop.model].has(check)
    }
  }
}

fn find_excuses(laptops: [Laptop]) -> Excuses {
  claim are_real(result, laptops)
  claim every laptop in laptops { covers(result, laptop, laptop.outcomes.size) }

  var by_model: Excuses = Map()
  for at, laptop in laptops {
    for check, outcome in laptop.outcomes {
      invariant are_real(by_model, laptops) and covers(by_model, laptop, check)
      invariant every seen in laptops[..at] { covers(by_model, seen, seen.outcomes.size) }

      if outcome != :not_applicable { continue }
      edit checks = by_model.get_or_insert(laptop.model, Map())
      if not checks.has(check) { checks[check] = at }
    }
  }

  by_model
}

pub fn find_dispute(laptops: [Laptop]) -> Dispute? {
  claim (result is not none) == has_dispute(laptops)

  // It names two laptops that really disagree.
  claim if result is some(dispute) {
    any excused in laptops {
      any other in laptops {
        is_disputed(excused, other, dispute.check)
          and (excused.model, excused.line, other.line)
            == (dispute.model, dispute.excused_line, dispute.ran_line)
      }
    }
  }

  by_model = find_excuses(laptops)
  for laptop in laptops {
    excused = by_model.get(laptop.model) else continue
    for check, outcome in laptop.outcomes {
      if outcome.ran() and excused.get(check) is some(at) {
        return Dispute {
          check,
          model: laptop.model,
          excused_line: laptops[at].line,
          ran_line: laptop.line,
        }
      }
    }
  }

  none
}
