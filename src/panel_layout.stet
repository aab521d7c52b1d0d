// Where the panel of fixes goes. It has a card that names the next fix, above a row for each step.
part of layout

pub const card_top = bars_top - 20.0
pub const card_padding = 48.0  // on both sides of the name together

// A step is this wide up to "Still need a check run", besides any name.
pub const counts_width = 320.0
const apply_to_width = 72.0

pub const advice_line_height = 18.0
pub const advice_gap = 8.0
const frame_padding = 20.0

pub data Panel {
  kind: PanelKind,
  left: F64,
  width: F64,
  counts_left: F64,
  steps_top: F64,
  outer_right: F64,  // This and the next include any frame.
  outer_bottom: F64,
}

pub type PanelKind = beside_rows | framed(Frame)

pub data Frame { area: Area, advice_top: F64, advice: List<Paragraph> }

// A line of advice, wrapped to the panel's width. Its tooltip has its names whole.
pub data Paragraph { rows: List<Text>, tooltip: Text }

// If the fixes are the checks, each step is level with the row of the grid that names it.
fn panel_beside_rows(report: Report, labels: Labels, ruler: Ruler, grid: Grid) -> Panel {
  left = grid.right + 24.0
  width = max(counts_width, width_for_whole_names(report, labels, ruler, advice: []))
  Panel {
    kind: :beside_rows,
    left,
    width,
    counts_left: left,
    steps_top: grid_top,
    outer_right: left + width,
    outer_bottom: grid_top + F64(report.plan.size) * row_height,
  }
}

// A listed fix doesn't belong to any row of the grid. So these steps are in a frame, where each has
// its name and an "Apply to", and the advice follows them.
fn framed_panel(report: Report, labels: Labels, ruler: Ruler, grid: Grid) -> Panel {
  left = grid.right + frame_padding + 40.0
  lines = wording.advice_lines(report)
  names_width = names_column_width(report.plan.map(step => labels.fix(step.fix.name)), ruler) + 12.0
  width = max(
    counts_width + names_width + apply_to_width,
    width_for_whole_names(report, labels, ruler, lines),
  )

  // The steps begin just under the card, where the half row keeps them from being level with a
  // check.
  steps_top = grid_top - 2.5 * row_height
  advice_top = steps_top + F64(report.plan.size) * row_height + 14.0
  advice = lines.map(line => wrap(line, labels, width))
  advice_height = advice.sum(each => F64(each.rows.size) * advice_line_height + advice_gap)

  top = card_top - frame_padding
  bottom = advice_top + advice_height + frame_padding / 2.0  // The last line has a gap of its own.
  area = Area {
    x: left - frame_padding,
    y: top,
    width: width + 2.0 * frame_padding,
    height: bottom - top,
  }

  Panel {
    kind: :framed(Frame { area, advice_top, advice }),
    left,
    width,
    counts_left: left + names_width,
    steps_top,
    outer_right: area.x + area.width,
    outer_bottom: bottom,
  }
}

// A whole name may be of any length. This leaves room for it to be legible on the card, and for
// each word of advice to fit.
fn width_for_whole_names(report: Report, labels: Labels, ruler: Ruler, advice: [Line]) -> F64 {
  if not labels.keeps_a_name_whole() { return 0.0 }

  next = report.plan.first_items(1).map(step => labels.fix(step.fix.name))
  words = advice.flat_map(line => labels.line(line).words().map(word => copy word))
  max(ruler.names.widest(next, styles.body) + card_padding, ruler.names.widest(words, styles.body))
}

fn wrap(line: Line, labels: Labels, width: F64) -> Paragraph {
  rows =
    wrapping.at_spaces(labels.line(line), width, word => Estimate.generous.width(word, styles.body))
  Paragraph { rows, tooltip: line.whole() }
}

pub fn Panel.right(self) -> F64 { @left + @width }

pub fn Panel.step_middle(self, step: Int) -> F64 { @steps_top + (F64(step) + 0.5) * row_height }
