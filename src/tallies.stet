// Counts each check's outcomes.
import ./attempts { Outcome }
import ./laptops { Laptop }

// On how many laptops one check had each outcome.
pub data Tally { passed: Int, failed: Int, never_ran: Int, not_applicable: Int }

pub spec fn count_with_outcome(laptops: [Laptop], check: Int, outcome: Outcome) -> Int {
  laptops.count(laptop => laptop.outcomes.get(check) == outcome)
}

pub spec fn are_tallies_of(tallies: [Tally], laptops: [Laptop]) -> Bool {
  every check, each in tallies {
    each.passed == count_with_outcome(laptops, check, :passed)
      and each.failed == count_with_outcome(laptops, check, :failed)
      and each.never_ran == count_with_outcome(laptops, check, :never_ran)
      and each.not_applicable == count_with_outcome(laptops, check, :not_applicable)
  }
}

pub fn tally(laptops: [Laptop], check_count: Size) -> List<Tally> {
  require every laptop in laptops { laptop.outcomes.size == check_count }
  claim result.size == check_count and are_tallies_of(result, laptops)

  List.filled_by(check_count, check => Tally {
    passed: laptops.count(laptop => laptop.outcomes[check] == :passed),
    failed: laptops.count(laptop => laptop.outcomes[check] == :failed),
    never_ran: laptops.count(laptop => laptop.outcomes[check] == :never_ran),
    not_applicable: laptops.count(laptop => laptop.outcomes[check] == :not_applicable),
  })
}
