// Says what each laptop needs, by following it through the plan.
import ./attempts { Attempt, Check, has_gap, has_passed }
import ./fixes { Step }

// Where a laptop stands once the whole plan is done.
pub table Verdict | words: Str {
  cleared         | "cleared"
  unchecked       | "needs a check run"
  failing         | "still failing"
}

// A step is known by its position in the plan.
pub data Job {
  laptop: Attempt,
  last_step: Size?,  // the step that mends its last failure
  verdict: Verdict,
  apply: List<Size>,      // the steps that mend any of its remaining failures
  unmended: List<Check>,  // its failures that no step mends
}

pub spec fn follows_plan(job: Job, plan: [Step]) -> Bool {
  laptop = job.laptop
  (every i in 0..plan.size {
    (job.last_step == i) == fixes.is_finished_by(laptop, plan[i].fix, plan[..i])
      and job.apply.has(i) == fixes.is_helped_by(laptop, plan[i].fix, plan[..i])
  })
    and (every i, step in job.apply { step < plan.size and (i == 0 or job.apply[i - 1] < step) })
    and (job.last_step is none or job.apply.last() == job.last_step)
    and job.unmended == fixes.failures_left(laptop, plan)
    and (job.verdict == :failing) == fixes.has_failure_left(laptop, plan)
    and (job.verdict == :unchecked)
      == (has_gap(laptop) and not fixes.has_failure_left(laptop, plan))
}

fn job_for(laptop: Attempt, plan: [Step]) -> Job {
  claim result.laptop == laptop and follows_plan(result, plan)

  // Nobody is told that a laptop is cleared while anything could still be wrong with it.
  claim if result.verdict == :cleared {
    every check, outcome in laptop.outcomes {
      outcome is :passed | :not_applicable
        or (outcome == :failed
          and any i in result.apply { fixes.is_for(plan[i].fix, laptop, check) })
    }
  }

  var left = laptop.failures(), apply = List<Size>()
  for at, step in plan {
    if step.fix.apply(laptop, edit left) { apply.push(at) }
  }

  if not left.is_empty() {
    return Job { laptop, last_step: none, verdict: :failing, apply, unmended: left }
  }

  verdict: Verdict = if laptop.outcomes.has(:never_ran) { :unchecked } else { :cleared }
  Job { laptop, last_step: apply.last(), verdict, apply, unmended: left }
}

// Jobs go by step, with those that have none last, and then by their line in the file.
pub fn list(laptops: [Attempt], plan: [Step]) -> List<Job> {
  claim is_permutation(
    result.map(job => job.laptop),
    laptops.filter(laptop => not has_passed(laptop)),
  )
  claim every job in result { follows_plan(job, plan) }

  var jobs = List<Job>()
  for laptop in laptops {
    if laptop.status() != :passed { jobs.push(job_for(laptop, plan)) }
  }

  jobs.sort_by(job => (job.last_step else plan.size, job.laptop.line))
  jobs
}
