// Says what each laptop needs, by following it through the plan.
import ./advice { Advice }
import ./attempts { Check }
import ./fixes { Fix, Step }
import ./laptops { Laptop, has_gap, has_passed }

// Where a laptop stands once the whole plan is done.
pub table Verdict | words: Str {
  cleared         | "cleared"
  unchecked       | "needs a check run"
  failing         | "still failing"
}

// A step is known by its position in the plan.
pub data Job {
  laptop: Laptop,
  last_step: Size?,  // the step that mends its last failure
  verdict: Verdict,
  apply: List<Size>,      // the steps that mend any of its remaining failures
  unmended: List<Check>,  // its failures that no step mends
}

pub spec fn follows_plan(job: Job, plan: [Step]) -> Bool {
  laptop = job.laptop
  (every i in 0..plan.size {
    (job.last_step == i) == fixes.is_finished_by(laptop, plan[i].fix, plan[..i])
      and job.apply.has(i) == fixes.is_helped_by(laptop, plan[i].fix, plan[..i])
  })
    and (every i, step in job.apply { step < plan.size and (i == 0 or job.apply[i - 1] < step) })
    and (job.last_step is none or job.apply.last() == job.last_step)
    and job.unmended == fixes.failures_left(laptop, plan)
    and (job.verdict == :failing) == fixes.has_failure_left(laptop, plan)
    and (job.verdict == :unchecked)
      == (has_gap(laptop) and not fixes.has_failure_left(laptop, plan))
}

proof fn next_step(
  laptop: Laptop,
  plan: [Step],
  at: Int,
  fix: Fix,
  before: [Check],
  after: [Check],
) {
  require 0 <= at < plan.size and identical(fix, plan[at].fix)
  require before == fixes.failures_left(laptop, plan[..at])
  require after == before.filter(check => not fixes.is_for(fix, laptop, check))
  claim after == fixes.failures_left(laptop, plan[..at + 1])

  prove identical(plan[..at + 1], plan[..at] + [plan[at]])

  fixes.one_more_step(laptop, plan[..at], plan[at])
}

fn job_for(laptop: Laptop, plan: [Step]) -> Job {
  claim result.laptop == laptop and follows_plan(result, plan)

  // Nobody is told that a laptop is cleared while anything could still be wrong with it.
  claim if result.verdict == :cleared {
    every check, outcome in laptop.outcomes {
      outcome is :passed | :not_applicable
        or (outcome == :failed
          and any i in result.apply { fixes.is_for(plan[i].fix, laptop, check) })
    }
  }

  var left = laptop.failures(), apply = List<Size>()
  for at, step in plan {
    invariant left == fixes.failures_left(laptop, plan[..at])
    invariant every check, outcome in laptop.outcomes {
      outcome != :failed
        or fixes.is_left(laptop, check, plan[..at])
        or any i in apply { fixes.is_for(plan[i].fix, laptop, check) }
    }

    invariant every i, each in apply { each < at and (i == 0 or apply[i - 1] < each) }
    invariant every i in 0..at {
      apply.has(i) == fixes.is_helped_by(laptop, plan[i].fix, plan[..i])
    }

    invariant every i in 0..at {
      fixes.is_finished_by(laptop, plan[i].fix, plan[..i]) == (left.size == 0 and apply.last() == i)
    }

    proof fixes.what_is_left(laptop, step.fix, plan[..at])
    spec before = left
    if step.fix.apply(laptop, edit left) { apply.push(at) }
    proof next_step(laptop, plan, at, step.fix, before, left)
  }

  if not left.is_empty() {
    return Job { laptop, last_step: none, verdict: :failing, apply, unmended: left }
  }

  verdict: Verdict = if laptop.outcomes.has(:never_ran) { :unchecked } else { :cleared }
  Job { laptop, last_step: apply.last(), verdict, apply, unmended: left }
}

// Jobs go by step, with those that have none last, and then by their line in the file.
pub fn list(laptops: [Laptop], plan: [Step]) -> List<Job> {
  claim is_permutation(
    result.map(job => job.laptop),
    laptops.filter(laptop => not has_passed(laptop)),
  )
  claim every job in result { follows_plan(job, plan) }
  claim every i in 1..result.size {
    (result[i - 1].last_step else plan.size, result[i - 1].laptop.line)
      <= (result[i].last_step else plan.size, result[i].laptop.line)
  }

  var jobs = List<Job>()
  for laptop in laptops {
    if laptop.status() != :passed { jobs.push(job_for(laptop, plan)) }
  }

  jobs.sort_by(job => (job.last_step else plan.size, job.laptop.line))
  jobs
}

// Counting the jobs gives each of a step's three counts.
pub proof fn agrees_with_step(laptops: [Laptop], listed: [Fix], plan: [Step], i: Size) {
  require fixes.is_plan(plan, laptops, listed) and i < plan.size

  spec jobs = list(laptops, plan)
  claim plan[i].clears == jobs.count(job => job.last_step == i and job.verdict == :cleared)
  claim plan[i].unchecked == jobs.count(job => job.last_step == i and job.verdict == :unchecked)
  claim plan[i].applies_to == jobs.count(job => job.apply.has(i))

  spec fix = plan[i].fix
  spec done = plan[..i]
  same_count(
    jobs,
    laptops,
    job => job.last_step == i and job.verdict == :cleared,
    laptop => fixes.is_cleared_by(laptop, fix, done),
  )
  same_count(
    jobs,
    laptops,
    job => job.last_step == i and job.verdict == :unchecked,
    laptop => fixes.is_finished_by(laptop, fix, done) and has_gap(laptop),
  )
  same_count(
    jobs,
    laptops,
    job => job.apply.has(i),
    laptop => fixes.is_helped_by(laptop, fix, done),
  )
}

// It gives the counts after "No fix for" too.
pub proof fn agrees_with_advice(
  laptops: [Laptop],
  listed: [Fix],
  plan: [Step],
  given: Advice,
  check: Check,
) {
  require fixes.is_plan(plan, laptops, listed) and advice.is_right(given, laptops, listed, plan)
  require check < given.stuck_by_check.size

  spec jobs = list(laptops, plan)
  claim given.stuck == jobs.count(job => job.verdict == :failing)
  claim given.stuck_by_check[check] == jobs.count(job => job.unmended.has(check))

  // A job has what the plan leaves, and the advice counts what no fix mends, which is the same.
  fixes.plan_leaves_no_fix(plan, laptops, listed)
  prove every job in jobs { laptops.has(job.laptop) }
  prove every job in jobs {
    job.unmended.has(check) == fixes.is_left(job.laptop, check, plan)
  } by {
    fixes.is_listed_if_left(job.laptop, check, plan)
  }

  same_count(
    jobs,
    laptops,
    job => job.verdict == :failing,
    laptop => advice.is_stuck(laptop, listed),
  )
  same_count(
    jobs,
    laptops,
    job => job.unmended.has(check),
    laptop => fixes.has_no_fix(laptop, check, listed),
  )
}

proof fn same_count(
  jobs: [Job],
  laptops: [Laptop],
  of_job: fn(Job) -> Bool,
  of_laptop: fn(Laptop) -> Bool,
) {
  require is_permutation(
    jobs.map(job => job.laptop),
    laptops.filter(laptop => not has_passed(laptop)),
  )
  require every job in jobs { of_job(job) == of_laptop(job.laptop) }
  require every laptop in laptops { not (has_passed(laptop) and of_laptop(laptop)) }
  claim jobs.count(of_job) == laptops.count(of_laptop)

  prove jobs.count(of_job) == jobs.map(job => job.laptop).count(of_laptop)
}
