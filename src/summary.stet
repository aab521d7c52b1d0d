// The report as plain text.
import unicode
import ./combinations
import ./report { Report, expected_text }

fn combination_table(report: Report) -> Text {
  var rows: List<List<Text>> = [
    ["Laptops", "Not fully checked", "By chance", "Failures", "Commonest model"],
  ]
  for at, bar in report.ranking.bars {
    comparison = report.comparisons[at]
    (model, count) = bar.main_model()
    note = if comparison.is_above_chance { " (above chance)" } else { "" }
    rows.push([
      bar.laptops.size.with_commas(),
      bar.unchecked_count().with_commas(),
      expected_text(comparison),
      "{report.name_of(bar)}{note}",
      "{model} ({count.with_commas()})",
    ])
  }

  remainder = report.ranking.remainder
  if not remainder.is_empty() {
    rows.push([
      combinations.laptop_count(remainder).with_commas(),
      combinations.unchecked_count(remainder).with_commas(),
      "",
      report.remainder_name(),
    ])
  }

  unicode.format_table(rows, [:right, :right, :right, :left, :left])
}

fn fix_table(report: Report) -> Text {
  var rows: List<List<Text>> = [
    ["Clears", "Still need a check run", "Apply to", "Fix, in this order"],
  ]
  for step in report.plan {
    rows.push([
      step.clears.with_commas(),
      step.unchecked.with_commas(),
      step.applies_to.with_commas(),
      step.fix.name,
    ])
  }

  if report.has_listed_fixes() {
    return unicode.format_table(rows, [:right, :right, :right, :left])
  }

  for edit row in rows { _ = row.remove(2) }  // "Apply to" is only for listed fixes.
  unicode.format_table(rows, [:right, :right, :left])
}

pub fn write(report: Report) -> Text {
  if report.failing == 0 { return "{report.totals()}\n" }

  var blocks: List<Text> = ["{report.totals()}\n", combination_table(report)]
  if not report.plan.is_empty() { blocks.push(fix_table(report)) }

  lines = report.advice_lines().map(line => line.whole())
  if not lines.is_empty() { blocks.push(lines.join("\n") + "\n") }
  blocks.join("\n")
}
