// The right of the chart: which fix is next, and how many laptops each one clears in turn.
import markup
import ./fixes { Step }
import ./labels { Labels }
import ./layout {
  Frame, Layout, Panel, advice_gap, advice_line_height, card_padding, card_top, counts_width,
}
import ./report { Report }
import ./styles
import ./svg { Area, Style }
import ./wording { count_laptops }

// The whole track stands for all the failing laptops. The names of listed fixes come before it.
const track_left = 28.0
const track_width = 150.0
const clears_right = 234.0

const over_numbers = Style { ..styles.caption, anchor: :end }

fn unchecked_text(step: Step) -> Text {
  more = if step.clears == 0 { "" } else { " more" }
  "{step.unchecked.with_commas()}{more} would still need a check run"
}

// The card's name, headline and note.
fn card_lines(report: Report) -> (Text, Text, Text) {
  next = report.plan.first()
    else return (
      "None",
      "No listed fix mends a failure",
      "{count_laptops(report.failing)} would still fail",
    )

  headline = if next.clears == 0 {
    "No single fix clears a laptop yet"
  } else {
    "Clears {next.clears.with_commas()} of {report.failing.with_commas()} failing"
  }

  note = if next.unchecked > 0 {
    unchecked_text(next)
  } else if report.has_listed_fixes() {
    "Apply it to {count_laptops(next.applies_to)}"
  } else {
    "It failed on {count_laptops(next.applies_to)} in all"
  }

  (next.fix.name, headline, note)
}

fn card(report: Report, layout: Layout) -> Html {
  (whole_name, headline, note) = card_lines(report)
  name = layout.labels.fix(whole_name)
  area = Area { x: layout.panel.left, y: card_top, width: layout.panel.width, height: 148.0 }
  x = area.x + 20.0
  width_at_size_one = layout.ruler.names.width(name, Style { ..styles.card_name, size: 1.0 })
  name_size = min(styles.card_name.size, (area.width - card_padding) / max(width_at_size_one, 1.0))

  svg.group("Fix next: {whole_name}", [
    svg.rectangle(area, :fix_glow),
    svg.rectangle(Area { ..area, width: 5.0 }, :fix),
    svg.text(x, area.y + 26.0, "FIX NEXT", Style { ..styles.caption, color: :fix }),
    svg.text(x, area.y + 58.0, name, Style { ..styles.card_name, size: name_size }),
    svg.text(x, area.y + 96.0, headline, styles.headline),
    svg.text(x, area.y + 121.0, note, styles.muted),
  ])
}

// For each step, its part of the track and its first two counts.
fn step_counts(report: Report, panel: Panel) -> List<Html> {
  left = panel.counts_left
  per_laptop = track_width / F64(report.failing)
  var counts = List<Html>(), x = left + track_left
  for row, step in report.plan {
    y = panel.step_middle(row)
    track = Area { x: left + track_left, y: y - 0.5, width: track_width, height: 1.0 }
    cleared = Area { x, y: y - 7.0, width: F64(step.clears) * per_laptop, height: 14.0 }
    unchecked = Area { ..cleared, x: x + cleared.width, width: F64(step.unchecked) * per_laptop }
    x = unchecked.x + unchecked.width

    counts.push(Html.join([
      svg.rectangle(track, :faint),
      svg.rectangle(cleared, :fix),
      svg.hatched(unchecked, :fix),
      svg.text(left + clears_right, y, step.clears.with_commas(), step_style(row)),
      svg.text(left + counts_width, y, step.unchecked.with_commas(), styles.count),
    ]))
  }

  counts
}

// The first step stands out, as it's the one on the card.
fn step_style(row: Size) -> Style {
  Style {
    ..styles.body,
    color: if row == 0 { :fix } else { :ink },
    anchor: :end,
    is_bold: row == 0,
  }
}

fn step_number(panel: Panel, row: Size) -> Html {
  svg.text(panel.left + 18.0, panel.step_middle(row), "{row + 1}", step_style(row))
}

fn step_tooltip(row: Size, step: Step) -> Text {
  "Fix {row + 1}, {step.fix.name}: clears {count_laptops(step.clears)}, and {unchecked_text(step)}"
}

fn captions_middle(panel: Panel) -> F64 { panel.steps_top - 14.0 }

fn captions(panel: Panel, order: Str) -> Html {
  y = captions_middle(panel)
  Html.join([
    svg.text(panel.left, y, order, styles.caption),
    svg.text(panel.counts_left + clears_right, y, "Clears", over_numbers),
    svg.text(panel.counts_left + counts_width, y - 15.0, "Still need", over_numbers),
    svg.text(panel.counts_left + counts_width, y, "a check run", over_numbers),
  ])
}

fn steps_beside_rows(report: Report, panel: Panel) -> Html {
  var parts: List<Html> = [captions(panel, "Fixing each row in turn")]
  for row, counts in step_counts(report, panel) {
    parts.push(svg.group(step_tooltip(row, report.plan[row]), [step_number(panel, row), counts]))
  }

  Html.join(parts)
}

fn named_steps(report: Report, panel: Panel, labels: Labels) -> Html {
  if report.plan.is_empty() { return "" }

  var parts: List<Html> = [
    captions(panel, "Fix, in this order"),
    svg.text(panel.right(), captions_middle(panel), "Apply to", over_numbers),
  ]
  for row, counts in step_counts(report, panel) {
    step = report.plan[row]
    y = panel.step_middle(row)
    name_style = Style { ..step_style(row), anchor: :start }
    tooltip = "{step_tooltip(row, step)}. Apply to {count_laptops(step.applies_to)}"
    parts.push(svg.group(tooltip, [
      step_number(panel, row),
      svg.text(panel.left + track_left, y, labels.fix(step.fix.name), name_style),
      counts,
      svg.text(panel.right(), y, step.applies_to.with_commas(), styles.count),
    ]))
  }

  Html.join(parts)
}

fn advice(panel: Panel, frame: Frame) -> Html {
  var parts = List<Html>(), top = frame.advice_top
  for paragraph in frame.advice {
    var rows = List<Html>()
    for words in paragraph.rows {
      rows.push(svg.text(panel.left, top + advice_line_height / 2.0, words, styles.body))
      top += advice_line_height
    }

    parts.push(svg.group(paragraph.tooltip, rows))
    top += advice_gap
  }

  Html.join(parts)
}

pub fn draw(report: Report, layout: Layout) -> Html {
  panel = layout.panel
  match panel.kind {
    :beside_rows => Html.join([card(report, layout), steps_beside_rows(report, panel)])
    :framed(frame) => Html.join([
      svg.framed(frame.area, :fix_paper, edge: :fix_edge),
      card(report, layout),
      named_steps(report, panel, layout.labels),
      advice(panel, frame),
    ])
  }
}
