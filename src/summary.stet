// The report as plain text.
import unicode
import ./combinations
import ./report { Report }
import ./wording

fn combination_table(report: Report) -> Text {
  var rows: List<List<Text>> = [
    ["Laptops", "Not fully checked", "By chance", "Failures", "Commonest model"],
  ]
  for at, bar in report.ranking.bars {
    (model, count) = bar.main_model()
    rows.push([
      bar.laptops.size.with_commas(),
      bar.unchecked_count().with_commas(),
      wording.count_by_chance(report.comparisons[at]),
      wording.bar_name(report, at),
      wording.model_with_count(model, count),
    ])
  }

  remainder = report.ranking.remainder
  if not remainder.is_empty() {
    rows.push([
      combinations.laptop_count(remainder).with_commas(),
      combinations.unchecked_count(remainder).with_commas(),
      "",
      wording.remainder_name(report),
    ])
  }

  unicode.format_table(rows, [:right, :right, :right, :left, :left])
}

fn fix_table(report: Report) -> Text {
  var count_headings: List<Text> = ["Clears", "Still need a check run"]
  if report.has_listed_fixes() { count_headings.push("Apply to") }

  var rows: List<List<Text>> = [count_headings + ["Fix, in this order"]]
  for step in report.plan {
    var counts: List<Int> = [step.clears, step.unchecked]
    if report.has_listed_fixes() { counts.push(step.applies_to) }
    rows.push(counts.map(count => count.with_commas()) + [step.fix.name])
  }

  unicode.format_table(rows, count_headings.map(_ => unicode.Align.right) + [:left])
}

pub fn write(report: Report) -> Text {
  if report.failing == 0 { return "{wording.totals(report)}\n" }

  var blocks: List<Text> = ["{wording.totals(report)}\n", combination_table(report)]
  if not report.plan.is_empty() { blocks.push(fix_table(report)) }

  lines = wording.advice_lines(report).map(line => line.whole())
  if not lines.is_empty() { blocks.push(lines.join("\n") + "\n") }
  blocks.join("\n")
}
