// Joins the steps from the file's bytes to the report.
import ./attempts { Attempt }
import ./report { Report }
import ./sheet

pub data BadData { message: Text }

// Whether the row is of the model that was asked for. Every row is, if none was.
spec fn is_wanted(row: Attempt, model: Text?) -> Bool {
  name = model else return true
  sheet.model_key(name) returns _ and sheet.has_key(row.model, sheet.model_key(name))
}

fn laptops_to_chart(checks: [Text], rows: [Attempt], model: Text?) -> List<Attempt> {
  claim if succeeds {
    result == attempts.latest(rows).filter(laptop => is_wanted(laptop, model))
  }

  // No laptop of that model is left out, and no other is let in.
  claim if succeeds {
    every row in rows {
      is_wanted(row, model) == any kept in result { kept.laptop == row.laptop }
    }
  }

  // A dispute about n/a is refused whichever model is wanted, and only latest attempts make one.
  claim if attempts.latest(rows) returns latest {
    succeeds
      == (not attempts.has_dispute(latest)
        and (model is none or any row in rows { is_wanted(row, model) }))
  }

  var laptops = attempts.latest(rows) catch conflict {
    fail BadData { message: conflict.message() }
  }

  if attempts.find_dispute(laptops) is some(dispute) {
    fail BadData { message: dispute.message(checks) }
  }

  name = model else return laptops
  wanted = sheet.model_key(name)
  laptops.retain(laptop => sheet.name_key(laptop.model) == wanted)
  if laptops.is_empty() { fail BadData { message: "no laptop has the model '{name}'" } }
  laptops
}

pub fn analyze(take input: List<u8>, model: Text?, max_bars: Int) -> Report {
  require max_bars >= 0

  // Nothing comes between the steps, so what each one claims holds of the file.
  claim if sheet.parse(old input) fails { fails }
  claim if sheet.parse(old input) returns results {
    if laptops_to_chart(results.checks, results.attempts, model) returns laptops {
      succeeds and identical(result, report.build(results.checks, laptops, max_bars))
    } else {
      fails
    }
  }

  results = sheet.parse(input) catch problem { fail BadData { message: problem.message() } }
  drop(input)  // The file's bytes would otherwise be held while the laptops are counted.
  report.build(results.checks, laptops_to_chart(results.checks, results.attempts, model), max_bars)
}
