// The right of the chart: which fix is next, and how many laptops each one clears in turn.
import markup
import ./fixes { Step }
import ./layout { Layout, bars_top, fixes_width, grid_top, row_middle, shorten }
import ./report { Report, count_laptops }
import ./svg { Area, Color, Style }

// The steps add up to all the failing laptops across this track.
const track_left = 28.0
const track_width = 150.0
const clears_right = 234.0

fn unchecked_text(step: Step) -> Text {
  more = if step.clears == 0 { "" } else { " more" }
  "{step.unchecked.with_commas()}{more} would still need a check run"
}

// The card's name, headline and note.
fn card_lines(report: Report) -> (Text, Text, Text) {
  next = report.plan.first()
    else return (
      "None",
      "No listed fix mends a failure",
      "{count_laptops(report.failing)} would still fail",
    )

  headline = if next.clears == 0 {
    "No single fix clears a laptop yet"
  } else {
    "Clears {next.clears.with_commas()} of {report.failing.with_commas()} failing"
  }

  note = if next.unchecked > 0 {
    unchecked_text(next)
  } else if report.has_listed_fixes() {
    "Apply it to {count_laptops(next.applies_to)}"
  } else {
    "It failed on {count_laptops(next.applies_to)} in all"
  }

  (next.fix.name, headline, note)
}

fn card(report: Report, layout: Layout) -> Html {
  (whole_name, headline, note) = card_lines(report)
  name = shorten(whole_name)
  area = Area { x: layout.fixes_left, y: bars_top - 20.0, width: fixes_width, height: 148.0 }
  x = area.x + 20.0
  name_size = min(26.0, (fixes_width - 48.0) / max(svg.text_width(name, 1.0), 1.0))

  svg.group("Fix next: {whole_name}", [
    svg.rectangle(area, :fix_glow),
    svg.rectangle(Area { ..area, width: 5.0 }, :fix),
    svg.text(x, area.y + 26.0, "FIX NEXT", Style { size: 12.0, color: :fix, is_bold: true }),
    svg.text(x, area.y + 58.0, name, Style { size: name_size, is_bold: true }),
    svg.text(x, area.y + 96.0, headline, Style { size: 16.0 }),
    svg.text(x, area.y + 121.0, note, Style { color: :muted }),
  ])
}

fn steps(report: Report, layout: Layout) -> Html {
  left = layout.fixes_left
  per_laptop = track_width / F64(report.failing)
  var parts = List<Html>(), x = left + track_left
  for row, step in report.plan {
    y = row_middle(row)
    cleared = Area { x, y: y - 7.0, width: F64(step.clears) * per_laptop, height: 14.0 }
    unchecked = Area { ..cleared, x: x + cleared.width, width: F64(step.unchecked) * per_laptop }
    x = unchecked.x + unchecked.width

    color: Color = if row == 0 { :fix } else { :ink }
    style = Style { color, anchor: :end, is_bold: row == 0 }
    tooltip = "Fix {row + 1}, {step.fix.name}: clears {count_laptops(step.clears)}, "
      + "and {unchecked_text(step)}"
    parts.push(svg.group(tooltip, [
      svg.text(left + 18.0, y, "{row + 1}", style),
      svg.rectangle(
        Area { x: left + track_left, y: y - 0.5, width: track_width, height: 1.0 },
        :faint,
      ),
      svg.rectangle(cleared, :fix),
      svg.hatched(unchecked, :fix),
      svg.text(left + clears_right, y, step.clears.with_commas(), style),
      svg.text(left + fixes_width, y, step.unchecked.with_commas(), Style {
        color: :muted,
        anchor: :end,
      }),
    ]))
  }

  Html.join(parts)
}

pub fn draw(report: Report, layout: Layout) -> Html {
  left = layout.fixes_left
  y = grid_top - 14.0
  caption = Style { size: 12.0, color: :muted, is_bold: true }
  over_numbers = Style { ..caption, anchor: :end }
  Html.join([
    card(report, layout),
    svg.text(left, y, "Fixing each row in turn", caption),
    svg.text(left + clears_right, y, "Clears", over_numbers),
    svg.text(left + fixes_width, y - 15.0, "Still need", over_numbers),
    svg.text(left + fixes_width, y, "a check run", over_numbers),
    steps(report, layout),
  ])
}
