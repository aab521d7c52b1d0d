// Joins the steps from the files' bytes to the report, or to the work list.
import ./attempts { Attempt }
import ./fix_sheet
import ./fixes { Fix, Step }
import ./report { Report }
import ./sheet
import ./work
import ./work_list

pub data BadData { message: Text }

pub data FixesFile { name: Text, contents: List<u8> }

// What the files say. `listed` is none if there's no file of fixes.
type Fleet {
  checks: List<Text>,
  has_school_column: Bool,
  laptops: List<Attempt>,
  listed: List<Fix>?,
}

// Whether the row is of the model that was asked for. Every row is, if none was.
spec fn is_wanted(row: Attempt, model: Text?) -> Bool {
  name = model else return true
  sheet.model_key(name) returns _ and sheet.has_key(row.model, sheet.model_key(name))
}

fn laptops_to_chart(checks: [Text], rows: [Attempt], model: Text?) -> List<Attempt> {
  claim if succeeds {
    result == attempts.latest(rows).filter(laptop => is_wanted(laptop, model))
  }

  // No laptop of that model is left out, and no other is let in.
  claim if succeeds {
    every row in rows {
      is_wanted(row, model) == any kept in result { kept.laptop == row.laptop }
    }
  }

  // A dispute about n/a is refused whichever model is wanted, and only latest attempts make one.
  claim if attempts.latest(rows) returns latest {
    succeeds
      == (not attempts.has_dispute(latest)
        and (model is none or any row in rows { is_wanted(row, model) }))
  }

  var laptops = attempts.latest(rows) catch conflict {
    fail BadData { message: conflict.message() }
  }

  if attempts.find_dispute(laptops) is some(dispute) {
    fail BadData { message: dispute.message(checks) }
  }

  name = model else return laptops
  wanted = sheet.model_key(name)
  laptops.retain(laptop => sheet.name_key(laptop.model) == wanted)
  if laptops.is_empty() { fail BadData { message: "no laptop has the model '{name}'" } }
  laptops
}

fn models_of(laptops: [Attempt]) -> List<Text> {
  var models = Set<Text>()
  for laptop in laptops { models.add(laptop.model) }

  models.keys()
}

fn listed_fixes(fixes_file: FixesFile?, checks: [Text], laptops: [Attempt]) -> List<Fix>? {
  claim if fixes_file is some(file) {
    if fix_sheet.parse(file.contents, checks, models_of(laptops)) returns listed {
      succeeds and result == listed
    } else {
      fails
    }
  } else {
    succeeds and result is none
  }

  file = try fixes_file
  fix_sheet.parse(file.contents, checks, models_of(laptops)) catch problem {
    fail BadData { message: "{file.name}: {problem.message()}" }
  }
}

fn load(take input: List<u8>, fixes_file: FixesFile?, model: Text?) -> Fleet {
  // Nothing comes between the steps, so what each one claims holds of the files.
  claim if sheet.parse(old input) fails { fails }
  claim if sheet.parse(old input) returns results {
    if laptops_to_chart(results.checks, results.attempts, model) returns laptops
        and listed_fixes(fixes_file, results.checks, laptops) returns listed {
      succeeds and identical(result, Fleet {
        checks: results.checks,
        has_school_column: results.has_school_column,
        laptops,
        listed,
      })
    } else {
      fails
    }
  }

  results = sheet.parse(input) catch problem { fail BadData { message: problem.message() } }
  drop(input)  // The file's bytes would otherwise be held while the laptops are copied.
  laptops = laptops_to_chart(results.checks, results.attempts, model)
  listed = listed_fixes(fixes_file, results.checks, laptops)
  Fleet { checks: results.checks, has_school_column: results.has_school_column, laptops, listed }
}

pub fn analyze(
  take input: List<u8>,
  fixes_file: FixesFile?,
  model: Text?,
  max_bars: Int,
) -> Report {
  require max_bars >= 0
  claim if load(old input, fixes_file, model) returns fleet {
    succeeds
      and identical(result, report.build(fleet.checks, fleet.laptops, max_bars, fleet.listed))
  } else {
    fails
  }

  fleet = load(input, fixes_file, model)
  report.build(fleet.checks, fleet.laptops, max_bars, fleet.listed)
}

fn Fleet.plan(self) -> List<Step> {
  claim fixes.is_plan(result, @laptops, fixes.to_plan_with(@listed, @checks))

  fixes.plan(@laptops, fixes.to_plan_with(@listed, @checks), @checks.size)
}

pub fn list_work(take input: List<u8>, fixes_file: FixesFile?, model: Text?) -> Text {
  claim if load(old input, fixes_file, model) returns fleet {
    succeeds
      and result == work_list.write(
        work.list(fleet.laptops, fleet.plan()),
        fleet.checks,
        fleet.plan(),
        fleet.has_school_column,
      )
  } else {
    fails
  }

  fleet = load(input, fixes_file, model)
  plan = fleet.plan()
  work_list.write(work.list(fleet.laptops, plan), fleet.checks, plan, fleet.has_school_column)
}
