// What there is to say about the technicians' fixes, besides the plan.
import ./attempts { Check }
import ./fixes { Fix, Step, has_no_fix }
import ./laptops { Laptop, has_gap }

// A fix, and how many failing laptops it would leave with no known failure if it were the only one.
pub data Alternative { name: Text, laptops: Int }

pub data Advice {
  alternative: Alternative?,  // none unless some fix does more of that than step 1
  stuck: Int,                 // laptops with a failure that no fix mends
  stuck_by_check: List<Int>,  // for each check, how many of its failures no fix mends
  not_needed: List<Text>,     // the fixes outside the plan
}

// How many laptops have a failure, and none that the fix doesn't mend.
spec fn would_mend_alone(laptops: [Laptop], fix: Fix) -> Int {
  laptops.count(laptop => fixes.is_finished_by(laptop, fix, []))
}

spec fn is_right_alternative(
  alternative: Alternative?,
  laptops: [Laptop],
  listed: [Fix],
  plan: [Step],
) -> Bool {
  by_step_one = if plan.size == 0 { 0 } else { plan[0].clears + plan[0].unchecked }
  best = alternative
    else return every fix in listed { would_mend_alone(laptops, fix) <= by_step_one }

  best.laptops > by_step_one
    and (every fix in listed { would_mend_alone(laptops, fix) <= best.laptops })
    and any position, fix in listed {
      fix.name == best.name
        and would_mend_alone(laptops, fix) == best.laptops
        and every earlier in 0..position {
          would_mend_alone(laptops, listed[earlier]) < best.laptops
        }
    }
}

pub spec fn is_stuck(laptop: Laptop, listed: [Fix]) -> Bool {
  any check in 0..laptop.outcomes.size { has_no_fix(laptop, check, listed) }
}

pub spec fn is_right(advice: Advice, laptops: [Laptop], listed: [Fix], plan: [Step]) -> Bool {
  is_right_alternative(advice.alternative, laptops, listed, plan)
    and advice.stuck == laptops.count(laptop => is_stuck(laptop, listed))
    and (every check, count in advice.stuck_by_check {
      count == laptops.count(laptop => has_no_fix(laptop, check, listed))
    })
    and advice.not_needed == names_outside(plan, listed, listed.size)
}

// The names of those among the first `count` fixes that no step takes, in order.
spec fn names_outside(plan: [Step], listed: [Fix], count: Int) -> List<Text> {
  decreases count

  if count <= 0 or count > listed.size { return [] }
  earlier = names_outside(plan, listed, count - 1)
  if any step in plan { step.position == count - 1 } {
    earlier
  } else {
    earlier + [listed[count - 1].name]
  }
}

fn mends_alone(fix: Fix, laptop: Laptop) -> Bool {
  claim result == fixes.is_finished_by(laptop, fix, [])

  for check, outcome in laptop.outcomes {
    if outcome == :failed and not fix.covers(laptop, check) { return false }
  }

  laptop.outcomes.has(:failed)
}

fn find_alternative(laptops: [Laptop], listed: [Fix], plan: [Step]) -> Alternative? {
  claim is_right_alternative(result, laptops, listed, plan)

  counts = listed.map(fix => laptops.count(laptop => mends_alone(fix, laptop)))
  best = try counts.find_max_by(count => count)
  by_step_one = plan.first().map(step => step.clears + step.unchecked) else 0
  if counts[best] <= by_step_one { return none }
  Alternative { name: listed[best].name, laptops: counts[best] }
}

fn lacks_fix(laptop: Laptop, check: Check, listed: [Fix]) -> Bool {
  claim result == has_no_fix(laptop, check, listed)

  laptop.outcomes[check] == :failed and not listed.any(fix => fix.covers(laptop, check))
}

fn lacks_any_fix(laptop: Laptop, listed: [Fix]) -> Bool {
  claim result == is_stuck(laptop, listed)

  laptop.failures().any(check => lacks_fix(laptop, check, listed))
}

fn not_needed(listed: [Fix], plan: [Step]) -> List<Text> {
  claim result == names_outside(plan, listed, listed.size)

  var names = List<Text>()
  for position, fix in listed {
    if plan.all(step => step.position != position) { names.push(fix.name) }
  }

  names
}

pub fn give(laptops: [Laptop], listed: [Fix], plan: [Step], check_count: Size) -> Advice {
  claim is_right(result, laptops, listed, plan) and result.stuck_by_check.size == check_count

  Advice {
    alternative: find_alternative(laptops, listed, plan),
    stuck: laptops.count(laptop => lacks_any_fix(laptop, listed)),
    stuck_by_check: List.filled_by(check_count, check => {
      laptops.count(laptop => lacks_fix(laptop, check, listed))
    }),
    not_needed: not_needed(listed, plan),
  }
}

pub proof fn each_failing_laptop_counts_once(laptops: [Laptop], listed: [Fix]) {
  claim laptops.count(laptop => fixes.can_be_mended(laptop, listed) and not has_gap(laptop))
      + laptops.count(laptop => fixes.can_be_mended(laptop, listed) and has_gap(laptop))
      + laptops.count(laptop => is_stuck(laptop, listed))
    == laptops.count(laptop => laptop.outcomes.has(:failed))
}
