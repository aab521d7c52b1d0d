// The jobs as a CSV file.
import csv
import ./fixes { Step }
import ./laptops { Laptop }
import ./naming
import ./work { Job }

fn joined(names: [Text]) -> Text { names.join(" + ") }

fn never_run(laptop: Laptop, checks: [Text]) -> List<Text> {
  var names = List<Text>()
  for check, outcome in laptop.outcomes {
    if outcome == :never_ran { names.push(checks[check]) }
  }

  names
}

fn names_of(laptop: Laptop, has_school_column: Bool) -> List<Text> {
  var names: List<Text> = [naming.tidy(laptop.name), laptop.model]
  if has_school_column { names.push(laptop.school else "") }
  names
}

fn work_of(job: Job, checks: [Text], plan: [Step]) -> List<Text> {
  [
    job.last_step.map(step => "{step + 1}") else "",
    job.verdict.words,
    joined(job.apply.map(step => plan[step].fix.name)),
    joined(never_run(job.laptop, checks)),
    joined(job.unmended.map(check => checks[check])),
  ]
}

pub fn write(jobs: [Job], checks: [Text], plan: [Step], has_school_column: Bool) -> Text {
  var headings: List<Text> = ["laptop", "model"]
  if has_school_column { headings.push("school") }
  headings.append(["step", "outcome", "apply", "run", "no fix"])

  var writer = csv.Writer.for_programs(',', line_ending: :lf)
  writer.write_row(headings)
  for job in jobs {
    writer.write_row(names_of(job.laptop, has_school_column) + work_of(job, checks, plan))
  }

  writer.take_text()
}
