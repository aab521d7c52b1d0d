// The right of the chart: which fix is next, and how many laptops each one clears in turn.
import markup
import ./fixes { Step }
import ./layout { Layout, advice_gap, advice_line_height, card_padding, card_top, counts_width }
import ./report { Report, count_laptops }
import ./styles
import ./svg { Area, Color, Style }

// The whole track stands for all the failing laptops. The names of listed fixes come before it.
const track_left = 28.0
const track_width = 150.0
const clears_right = 234.0

fn unchecked_text(step: Step) -> Text {
  more = if step.clears == 0 { "" } else { " more" }
  "{step.unchecked.with_commas()}{more} would still need a check run"
}

// The card's name, headline and note.
fn card_lines(report: Report) -> (Text, Text, Text) {
  next = report.plan.first()
    else return (
      "None",
      "No listed fix mends a failure",
      "{count_laptops(report.failing)} would still fail",
    )

  headline = if next.clears == 0 {
    "No single fix clears a laptop yet"
  } else {
    "Clears {next.clears.with_commas()} of {report.failing.with_commas()} failing"
  }

  note = if next.unchecked > 0 {
    unchecked_text(next)
  } else if report.has_listed_fixes() {
    "Apply it to {count_laptops(next.applies_to)}"
  } else {
    "It failed on {count_laptops(next.applies_to)} in all"
  }

  (next.fix.name, headline, note)
}

fn card(report: Report, layout: Layout) -> Html {
  (whole_name, headline, note) = card_lines(report)
  name = layout.labels.fix(whole_name)
  area = Area { x: layout.fixes_left, y: card_top, width: layout.fixes_width, height: 148.0 }
  x = area.x + 20.0
  width_at_size_one = layout.ruler.names.width(name, Style { ..styles.card_name, size: 1.0 })
  name_size = min(styles.card_name.size, (area.width - card_padding) / max(width_at_size_one, 1.0))

  svg.group("Fix next: {whole_name}", [
    svg.rectangle(area, :fix_glow),
    svg.rectangle(Area { ..area, width: 5.0 }, :fix),
    svg.text(x, area.y + 26.0, "FIX NEXT", Style { ..styles.caption, color: :fix }),
    svg.text(x, area.y + 58.0, name, Style { ..styles.card_name, size: name_size }),
    svg.text(x, area.y + 96.0, headline, styles.headline),
    svg.text(x, area.y + 121.0, note, styles.muted),
  ])
}

fn steps(report: Report, layout: Layout) -> Html {
  left = layout.fixes_left + layout.fix_names_width
  per_laptop = track_width / F64(report.failing)
  var parts = List<Html>(), x = left + track_left
  for row, step in report.plan {
    y = layout.step_middle(row)
    cleared = Area { x, y: y - 7.0, width: F64(step.clears) * per_laptop, height: 14.0 }
    unchecked = Area { ..cleared, x: x + cleared.width, width: F64(step.unchecked) * per_laptop }
    x = unchecked.x + unchecked.width

    color: Color = if row == 0 { :fix } else { :ink }
    style = Style { ..styles.body, color, anchor: :end, is_bold: row == 0 }
    muted = Style { ..styles.muted, anchor: :end }
    var tooltip = "Fix {row + 1}, {step.fix.name}: clears {count_laptops(step.clears)}, "
      + "and {unchecked_text(step)}"
    var shapes: List<Html> = [
      svg.text(layout.fixes_left + 18.0, y, "{row + 1}", style),
      svg.rectangle(
        Area { x: left + track_left, y: y - 0.5, width: track_width, height: 1.0 },
        :faint,
      ),
      svg.rectangle(cleared, :fix),
      svg.hatched(unchecked, :fix),
      svg.text(left + clears_right, y, step.clears.with_commas(), style),
      svg.text(left + counts_width, y, step.unchecked.with_commas(), muted),
    ]

    if report.has_listed_fixes() {
      name = layout.labels.fix(step.fix.name)
      shapes.insert(1, svg.text(layout.fixes_left + track_left, y, name, Style {
        ..style,
        anchor: :start,
      }))

      shapes.push(svg.text(layout.fixes_right(), y, step.applies_to.with_commas(), muted))
      tooltip.add(". Apply to {count_laptops(step.applies_to)}")
    }

    parts.push(svg.group(tooltip, shapes))
  }

  Html.join(parts)
}

fn captions(report: Report, layout: Layout) -> Html {
  left = layout.fixes_left + layout.fix_names_width
  y = layout.steps_top - 14.0
  over_numbers = Style { ..styles.caption, anchor: :end }
  order = if report.has_listed_fixes() { "Fix, in this order" } else { "Fixing each row in turn" }
  var parts: List<Html> = [
    svg.text(layout.fixes_left, y, order, styles.caption),
    svg.text(left + clears_right, y, "Clears", over_numbers),
    svg.text(left + counts_width, y - 15.0, "Still need", over_numbers),
    svg.text(left + counts_width, y, "a check run", over_numbers),
  ]

  if report.has_listed_fixes() {
    parts.push(svg.text(layout.fixes_right(), y, "Apply to", over_numbers))
  }

  Html.join(parts)
}

fn advice(layout: Layout) -> Html {
  var parts = List<Html>(), top = layout.advice_top
  for paragraph in layout.advice {
    var rows = List<Html>()
    for words in paragraph.rows {
      rows.push(svg.text(layout.fixes_left, top + advice_line_height / 2.0, words, styles.body))
      top += advice_line_height
    }

    parts.push(svg.group(paragraph.tooltip, rows))
    top += advice_gap
  }

  Html.join(parts)
}

pub fn draw(report: Report, layout: Layout) -> Html {
  var parts = List<Html>()
  if layout.frame is some(area) { parts.push(svg.framed(area, :fix_paper, edge: :fix_edge)) }

  parts.push(card(report, layout))
  if not report.plan.is_empty() { parts.push(captions(report, layout)) }

  parts.push(steps(report, layout))
  parts.push(advice(layout))
  Html.join(parts)
}
