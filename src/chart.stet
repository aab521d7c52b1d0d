// Draws the report as ranked bars over a grid of dots. The grid's rows are in the order of the
// fixes, unless the technicians listed their own.
import markup
import ./attempts { Check }
import ./chance { Comparison }
import ./combinations { Combination }
import ./fix_panel
import ./layout {
  Layout, bars_bottom, bars_top, grid_top, margin, model_label, row_height, row_middle, subject,
  tally_width,
}
import ./report { Report }
import ./styles
import ./svg { Area, Color, Style }
import ./wording { count_laptops }

fn title(report: Report, layout: Layout) -> Text {
  words = subject(report, layout.labels) else return "Which failures come together"
  "Which failures come together: {words}"
}

// `unknown` has the share on which the check never ran, of the bar's laptops that it applies to.
type Mark = failed | passed | unknown(F64) | not_applicable

fn mark(bar: Combination, check: Check) -> Mark {
  require every laptop in bar.laptops { check < laptop.outcomes.size }

  // A dot says "passed" just when the check applies to some of the bar, and passed on all of those.
  claim (result == :passed)
    == (bar.laptops.any(laptop => laptop.outcomes[check] == :passed)
      and bar.laptops.all(laptop => laptop.outcomes[check] is :passed | :not_applicable))

  // It says "failed" just when it failed on them all, and no other mark hides a failure.
  claim (result == :failed) == bar.laptops.all(laptop => laptop.outcomes[check] == :failed)
  claim (result == :failed) == bar.laptops.any(laptop => laptop.outcomes[check] == :failed)

  // There's a ring just when it never ran on one of them, and a dash just when it applies to none.
  claim (result is :unknown(_)) == bar.laptops.any(laptop => laptop.outcomes[check] == :never_ran)
  claim (result == :not_applicable)
    == bar.laptops.all(laptop => laptop.outcomes[check] == :not_applicable)

  if bar.checks.has(check) { return :failed }
  if bar.laptops.all(laptop => laptop.outcomes[check] == :not_applicable) { return :not_applicable }
  never_ran = bar.laptops.count(laptop => laptop.outcomes[check] == :never_ran)
  if never_ran == 0 { return :passed }
  applicable = bar.laptops.count(laptop => laptop.outcomes[check] != :not_applicable)
  :unknown(F64(never_ran) / F64(applicable))
}

fn draw_mark(mark: Mark, x: F64, y: F64, color: Color) -> Html {
  match mark {
    :failed => svg.dot(x, y, 7.5, color)
    :passed => svg.dot(x, y, 4.0, :faint)
    // In a large fleet most checks were missed somewhere, so faint rings let real gaps stand out.
    :unknown(share) => svg.dashed_ring(x, y, strength: 0.3 + 0.7 * share.sqrt())
    :not_applicable => svg.dash(x, y)
  }
}

fn dots(report: Report, bar: Combination, x: F64, color: Color) -> Html {
  marks = report.rows.map(check => mark(bar, check))
  first = marks.find(:failed) else panic("a combination has a failure")
  last = marks.find_last_where(each => each == :failed) else panic("a combination has a failure")
  link = Area {
    x: x - 1.25,
    y: row_middle(first),
    width: 2.5,
    height: F64(last - first) * row_height,
  }

  var parts = List<Html>()
  for row, each in marks { parts.push(draw_mark(each, x, row_middle(row), color)) }

  parts.push(svg.rectangle(link, color))
  Html.join(parts)
}

// A bar with its count on top. Its hatched part is the laptops that aren't fully checked.
fn counted_bar(
  layout: Layout,
  x: F64,
  height: F64,
  count: Int,
  unchecked: Int,
  color: Color,
) -> Html {
  width = layout.grid.column_width - 20.0
  area = Area { x: x - width / 2.0, y: bars_bottom - height, width, height }
  Html.join([
    svg.rectangle(area, color),
    svg.hatched(Area { ..area, height: height * F64(unchecked) / F64(count) }, color),
    svg.text(x, area.y - 10.0, count.with_commas(), Style {
      ..styles.body,
      anchor: :middle,
      is_bold: true,
    }),
  ])
}

fn ratio_text(observed: Int, comparison: Comparison) -> Text {
  ratio = F64(observed) / comparison.expected
  if ratio >= 99.5 { return ">99×" }
  "{ratio.to_fixed(if ratio < 1.095 { 2 } else if ratio < 9.95 { 1 } else { 0 })}×"
}

fn bar_column(report: Report, layout: Layout, column: Size) -> Html {
  bar = report.ranking.bars[column]
  comparison = report.comparisons[column]
  x = layout.grid.column_middle(column)
  height = layout.bar_height(F64(bar.laptops.size))
  color: Color = if comparison.is_above_chance { :highlight } else { :bar }

  var parts = List<Html>()
  if comparison.is_above_chance {
    band = Area { x: x - 14.0, y: grid_top, width: 28.0, height: layout.grid.bottom - grid_top }
    style = Style { ..styles.caption, color, anchor: :middle }
    parts.push(svg.rectangle(band, :glow))
    parts.push(
      svg.text(x, bars_bottom - height - 26.0, ratio_text(bar.laptops.size, comparison), style)
    )
  }

  by_chance = layout.bar_height(comparison.expected)
  beside = x + layout.grid.column_width / 2.0 - 9.0
  parts.push(
    svg.rectangle(
      Area { x: beside, y: bars_bottom - by_chance, width: 6.0, height: by_chance },
      :faint,
    )
  )
  parts.push(counted_bar(layout, x, height, bar.laptops.size, bar.unchecked_count(), color))
  parts.push(dots(report, bar, x, color))
  parts.push(
    svg.slanted_text(x, layout.grid.bottom + 12.0, model_label(bar, layout.labels), styles.footer)
  )

  (model, _) = bar.main_model()
  tooltip = "{wording.bar_name(report, column)}: {count_laptops(bar.laptops.size)}, "
    + "{bar.unchecked_count().with_commas()} not fully checked, "
    + "{wording.count_by_chance(comparison)} by chance, most often {model}"
  svg.group(tooltip, parts)
}

fn remainder_column(report: Report, layout: Layout) -> Html {
  remainder = report.ranking.remainder
  count = combinations.laptop_count(remainder)
  unchecked = combinations.unchecked_count(remainder)
  name = wording.remainder_name(report)
  x = layout.grid.column_middle(report.ranking.bars.size)
  height = layout.bar_height(min(F64(count), layout.full_bar))
  var parts: List<Html> = [
    counted_bar(layout, x, height, count, unchecked, :other),
    svg.text(x, row_middle(0), "Rest", Style { ..styles.small, anchor: :middle }),
    svg.slanted_text(x, layout.grid.bottom + 12.0, name, styles.footer),
  ]

  // Two gaps show that the bar is too tall for the scale.
  if F64(count) > layout.full_bar {
    for depth in [40.0, 48.0] {
      width = layout.grid.column_width - 16.0
      parts.push(
        svg.rectangle(Area { x: x - width / 2.0, y: bars_top + depth, width, height: 4.0 }, :paper)
      )
    }
  }

  svg.group("{name}: {count_laptops(count)}, {unchecked.with_commas()} not fully checked", parts)
}

// A check's name, and a bar of the laptops where it failed or never ran.
fn check_row(report: Report, layout: Layout, row: Size) -> Html {
  check = report.rows[row]
  tally = report.tallies[check]
  y = row_middle(row)
  longest =
    report.tallies.map(each => each.failed + each.never_ran).max() else panic("there's a check")
  failed = tally_width * F64(tally.failed) / F64(longest)
  never_ran = tally_width * F64(tally.never_ran) / F64(longest)
  left = layout.grid.names_left - 10.0 - tally_width
  area = Area { x: left, y: y - 7.0, width: failed, height: 14.0 }
  var tooltip = "{report.checks[check]}: {tally.failed.with_commas()} failed, "
    + "{tally.never_ran.with_commas()} never ran, {tally.passed.with_commas()} passed"
  if tally.not_applicable > 0 {
    tooltip.add(", doesn't apply to {tally.not_applicable.with_commas()}")
  }

  svg.group(tooltip, [
    svg.text(left - 6.0, y, tally.failed.with_commas(), styles.count),
    svg.rectangle(area, :bar),
    svg.hatched(Area { ..area, x: left + failed, width: never_ran }, :other),
    svg.text(layout.grid.names_left, y, layout.labels.check(report.checks[check]), styles.body),
  ])
}

fn grid(report: Report, layout: Layout) -> Html {
  var parts = List<Html>()
  for row in 0..report.rows.size by 2 {
    width = layout.stripes_right() - (margin - 8.0)
    y = row_middle(row) - row_height / 2.0
    parts.push(svg.rectangle(Area { x: margin - 8.0, y, width, height: row_height }, :stripe))
  }

  for row in 0..report.rows.size { parts.push(check_row(report, layout, row)) }

  parts.push(svg.text(margin, grid_top - 14.0, "Laptops failing each check", styles.caption))
  parts.push(
    svg.text(margin, layout.grid.bottom + 22.0, "Commonest model in each bar", styles.caption)
  )
  Html.join(parts)
}

fn has_dash(report: Report) -> Bool {
  report.ranking.bars.any(bar => report.rows.any(check => mark(bar, check) == :not_applicable))
}

fn legend(report: Report) -> Html {
  swatch = Area { x: 0.0, y: 0.0, width: 14.0, height: 14.0 }
  var entries: List<(Html, Text)> = [
    (svg.rectangle(swatch, :bar), "Laptops with just these failures"),
    (svg.rectangle(swatch, :highlight), "More common than chance"),
    (svg.hatched(swatch, :bar), "A check never ran"),
    (svg.rectangle(Area { ..swatch, x: 4.0, width: 6.0 }, :faint), "What chance would give"),
    (draw_mark(:failed, 7.0, 7.0, :bar), "Failed"),
    (draw_mark(:passed, 7.0, 7.0, :bar), "Passed"),
    (draw_mark(:unknown(1.0), 7.0, 7.0, :bar), "Never ran on some (darker is more)"),
  ]
  if has_dash(report) {
    entries.push((draw_mark(:not_applicable, 7.0, 7.0, :bar), "Doesn't apply"))
  }

  var parts = List<Html>()
  for row, (symbol, meaning) in entries {
    y = bars_top - 10.0 + F64(row) * 24.0
    parts.push(svg.moved(margin, y - 7.0, symbol))
    parts.push(svg.text(margin + 24.0, y, meaning, styles.small))
  }

  Html.join(parts)
}

fn heading(report: Report, layout: Layout) -> Html {
  Html.join([
    svg.text(margin, 42.0, title(report, layout), styles.title),
    svg.text(margin, 72.0, wording.totals(report), styles.totals),
  ])
}

pub fn draw(report: Report) -> Text {
  layout = Layout(report)
  if report.failing == 0 {
    message = svg.text(margin, 116.0, "There are no failures to chart.", styles.headline)
    return svg.document(layout.width, 156.0, title(report, layout), [
      heading(report, layout),
      message,
    ])
  }

  var parts: List<Html> = [
    heading(report, layout),
    grid(report, layout),
    legend(report),
    fix_panel.draw(report, layout),
  ]
  for column in 0..report.ranking.bars.size { parts.push(bar_column(report, layout, column)) }

  if not report.ranking.remainder.is_empty() { parts.push(remainder_column(report, layout)) }
  svg.document(layout.width, layout.height, title(report, layout), parts)
}
