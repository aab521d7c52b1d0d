// The jobs as a CSV file.
import csv
import ./attempts { Attempt }
import ./fixes { Step }
import ./sheet
import ./work { Job }

fn joined(names: [Text]) -> Text { names.join(" + ") }

fn never_run(laptop: Attempt, checks: [Text]) -> List<Text> {
  var names = List<Text>()
  for check, outcome in laptop.outcomes {
    if outcome == :never_ran { names.push(checks[check]) }
  }

  names
}

fn cells(job: Job, checks: [Text], plan: [Step]) -> List<Text> {
  [
    sheet.tidy(job.laptop.spelling),
    job.laptop.model,
    job.last_step.map(step => "{step + 1}") else "",
    job.verdict.words,
    joined(job.apply.map(step => plan[step].fix.name)),
    joined(never_run(job.laptop, checks)),
    joined(job.unmended.map(check => checks[check])),
  ]
}

pub fn write(jobs: [Job], checks: [Text], plan: [Step]) -> Text {
  var writer = csv.Writer.for_programs(',', line_ending: :lf)
  writer.write_row(["laptop", "model", "step", "outcome", "apply", "run", "no fix"])
  for job in jobs { writer.write_row(cells(job, checks, plan)) }

  writer.take_text()
}
