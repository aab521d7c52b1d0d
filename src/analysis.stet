// Joins the steps from the files' bytes to the report, or to the work list.
import ./disputes
import ./fix_sheet
import ./fixes { Fix, Step }
import ./laptops { Laptop, models_of }
import ./latest
import ./naming
import ./report { Report }
import ./sheet { Sheet }
import ./work
import ./work_list

pub data BadData { message: Text }

pub data FixesFile { name: Text, contents: List<u8> }

// Which laptops to count, by the names that were asked for. None means any.
pub data Selection { model: Text?, school: Text? }

// What the files say. `listed` is none if there's no file of fixes.
type Fleet {
  checks: List<Text>,
  has_school_column: Bool,
  laptops: List<Laptop>,
  listed: List<Fix>?,
}

// Whether these are the model and the school that were asked for, if any.
spec fn is_wanted(model: Str, school: Text?, selection: Selection) -> Bool {
  (if selection.model is some(asked) { naming.is_spelling_of(model, asked) })
    and if selection.school is some(asked) {
      school is some(name) and naming.is_spelling_of(name, asked)
    }
}

fn keep_selected(edit laptops: List<Laptop>, selection: Selection) {
  claim laptops == (old laptops).filter(laptop => is_wanted(laptop.model, laptop.school, selection))

  model_key = selection.model.map(name => naming.shown_key(name))
  school_key = selection.school.map(name => naming.shown_key(name))
  laptops.retain(laptop => {
    (model_key is none or naming.name_key(laptop.model) == model_key)
      and (school_key is none
        or (laptop.school is some(school) and naming.name_key(school) == school_key))
  })
}

// What to say if no laptop is selected. A file with no rows is fine, if nothing was asked for.
fn Selection.no_match_message(self) -> Text? {
  match (@model, @school) {
    (some(model), some(school)) => "no laptop at the school '{school}' has the model '{model}'"
    (some(model), none) => "no laptop has the model '{model}'"
    (none, some(school)) => "no laptop is at the school '{school}'"
    (none, none) => none
  }
}

fn laptops_to_chart(results: Sheet, selection: Selection) -> List<Laptop> {
  spec rows = results.attempts
  claim if succeeds {
    result
      == latest.laptops_in(rows).filter(laptop => is_wanted(laptop.model, laptop.school, selection))
  }

  // No laptop of that model and school is left out, and no other is let in. Any of its rows gives
  // its model, but only the last that names a school gives that.
  claim if succeeds {
    every row in rows {
      if selection.school is none or latest.gives_school(row, rows) {
        is_wanted(row.model, row.school, selection)
          == any kept in result { kept.key == row.laptop_key }
      }
    }
  }

  // A laptop that never names a school is at none.
  claim if succeeds and selection.school is not none {
    every kept in result {
      any row in rows {
        row.laptop_key == kept.key and latest.gives_school(row, rows)
      }
    }
  }

  // A dispute about n/a is refused whatever is selected, and only latest attempts make one.
  claim if latest.laptops_in(rows) returns everyone {
    succeeds
      == (not disputes.has_dispute(everyone)
        and (selection.school is none or results.has_school_column)
        and ((selection.model is none and selection.school is none)
          or any laptop in everyone { is_wanted(laptop.model, laptop.school, selection) }))
  }

  if selection.school is not none and not results.has_school_column {
    fail BadData { message: "the 'school' column is missing, so --school can't be used" }
  }

  var laptops = latest.laptops_in(results.attempts) catch conflict {
    fail BadData { message: conflict.message() }
  }

  if disputes.find_dispute(laptops) is some(dispute) {
    fail BadData { message: dispute.message(results.checks) }
  }

  keep_selected(edit laptops, selection)
  if laptops.is_empty() and selection.no_match_message() is some(message) {
    fail BadData { message }
  }

  laptops
}

fn listed_fixes(fixes_file: FixesFile?, checks: [Text], laptops: [Laptop]) -> List<Fix>? {
  claim if fixes_file is some(file) {
    if fix_sheet.parse(file.contents, checks, models_of(laptops)) returns listed {
      succeeds and result == listed
    } else {
      fails
    }
  } else {
    succeeds and result is none
  }

  file = try fixes_file
  fix_sheet.parse(file.contents, checks, models_of(laptops)) catch problem {
    fail BadData { message: "{file.name}: {problem.message()}" }
  }
}

fn load(take input: List<u8>, fixes_file: FixesFile?, selection: Selection) -> Fleet {
  // Nothing comes between the steps, so what each one claims holds of the files.
  claim if sheet.parse(old input) fails { fails }
  claim if sheet.parse(old input) returns results {
    if laptops_to_chart(results, selection) returns laptops
        and listed_fixes(fixes_file, results.checks, laptops) returns listed {
      succeeds and identical(result, Fleet {
        checks: results.checks,
        has_school_column: results.has_school_column,
        laptops,
        listed,
      })
    } else {
      fails
    }
  }

  results = sheet.parse(input) catch problem { fail BadData { message: problem.message() } }
  drop(input)  // The file's bytes would otherwise be held while the laptops are copied.
  laptops = laptops_to_chart(results, selection)
  listed = listed_fixes(fixes_file, results.checks, laptops)
  Fleet { checks: results.checks, has_school_column: results.has_school_column, laptops, listed }
}

// The school that was asked for, as the file spells it.
fn Fleet.school(self, selection: Selection) -> Text? {
  if selection.school is none { none } else { @laptops[0].school }
}

pub fn analyze(
  take input: List<u8>,
  fixes_file: FixesFile?,
  selection: Selection,
  max_bars: Int,
) -> Report {
  require max_bars >= 0
  claim if load(old input, fixes_file, selection) returns fleet {
    succeeds
      and identical(
        result,
        report.build(fleet.checks, fleet.laptops, max_bars, fleet.listed, fleet.school(selection)),
      )
  } else {
    fails
  }

  fleet = load(input, fixes_file, selection)
  report.build(fleet.checks, fleet.laptops, max_bars, fleet.listed, fleet.school(selection))
}

fn Fleet.plan(self) -> List<Step> {
  claim fixes.is_plan(result, @laptops, fixes.to_plan_with(@listed, @checks))

  fixes.plan(@laptops, fixes.to_plan_with(@listed, @checks), @checks.size)
}

pub fn list_work(take input: List<u8>, fixes_file: FixesFile?, selection: Selection) -> Text {
  claim if load(old input, fixes_file, selection) returns fleet {
    succeeds
      and result == work_list.write(
        work.list(fleet.laptops, fleet.plan()),
        fleet.checks,
        fleet.plan(),
        fleet.has_school_column,
      )
  } else {
    fails
  }

  fleet = load(input, fixes_file, selection)
  plan = fleet.plan()
  work_list.write(work.list(fleet.laptops, plan), fleet.checks, plan, fleet.has_school_column)
}
