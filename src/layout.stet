// Where each part of the chart goes. The bars are above the grid, which has the checks on its left
// and the fixes on its right.
import unicode/wrapping
import ./combinations
import ./labels { Labels }
import ./report { Report }
import ./ruler { Estimate, Ruler }
import ./styles
import ./svg { Area }

pub const margin = 32.0
pub const bars_top = 136.0
pub const card_top = bars_top - 20.0
pub const bars_bottom = 376.0
pub const grid_top = 388.0
pub const row_height = 28.0
pub const tally_width = 110.0
pub const advice_line_height = 18.0
pub const advice_gap = 8.0
pub const card_padding = 48.0  // on both sides of the name together

// How far a slanted label reaches, across or down, for each pixel of its length.
const slant = 0.71

// The panel of fixes is this wide up to "Still need a check run", besides any names.
pub const counts_width = 320.0
const apply_to_width = 72.0

// A listed fix doesn't belong to any row of the grid. So those fixes are in a frame, and begin just
// under the card, where the half row keeps every step from being level with a check.
const frame_gap = 40.0
const frame_padding = 20.0
const listed_steps_top = grid_top - 2.5 * row_height

// A line of advice, wrapped to the panel's width. Its tooltip has its names whole.
pub data Paragraph { rows: List<Text>, tooltip: Text }

pub data Layout {
  labels: Labels,
  ruler: Ruler,
  names_left: F64,
  grid_left: F64,
  column_width: F64,
  stripes_right: F64,
  fixes_left: F64,
  fixes_width: F64,
  fix_names_width: F64,  // 0 if the fixes are the checks, which the grid's rows name
  frame: Area?,          // around the panel, if the fixes are listed
  steps_top: F64,
  advice_top: F64,
  advice: List<Paragraph>,
  grid_bottom: F64,
  width: F64,
  height: F64,
  full_bar: F64,  // how many laptops a bar of full height stands for
}

// What the title says is charted. A school's name is never cut, since nothing else in the picture
// has it.
pub fn subject(report: Report, labels: Labels) -> Text? {
  [model] = report.models else return report.school
  school = report.school else return labels.model(model)
  "{labels.model(model)} at {school}"
}

pub fn model_label(bar: combinations.Combination, labels: Labels) -> Text {
  (model, count) = bar.main_model()
  "{labels.model(model)} ({count.with_commas()})"
}

fn fix_names_width(report: Report, labels: Labels, ruler: Ruler) -> F64 {
  if not report.has_listed_fixes() { return 0.0 }
  max(ruler.names.widest(report.plan.map(step => labels.fix(step.fix.name)), styles.body), 100.0)
    + 12.0
}

// How far right the grid has to begin, for the slanted labels under it to stay inside the margin.
fn least_grid_left(footers: [Text], ruler: Ruler, column_width: F64) -> F64 {
  var left = margin
  for column, footer in footers {
    reach = ruler.names.width(footer, styles.footer) * slant
    left = max(left, margin + reach - F64(column) * column_width)
  }

  left
}

// How wide the panel has to be, for the card's name to be legible and each word of advice to fit.
fn least_fixes_width(report: Report, labels: Labels, ruler: Ruler, advice: [Text]) -> F64 {
  next = report.plan.first_items(1).map(step => labels.fix(step.fix.name))
  words = advice.flat_map(line => line.words().map(word => copy word))
  max(ruler.names.widest(next, styles.body) + card_padding, ruler.names.widest(words, styles.body))
}

pub fn Layout.new(report: Report) -> Layout {
  labels = Labels(report)
  ruler = Ruler(report, labels)
  bars = report.ranking.bars
  var footers = bars.map(bar => model_label(bar, labels))
  if not report.ranking.remainder.is_empty() { footers.push(report.remainder_name()) }

  count_width = Estimate.usual.width(report.failing.with_commas(), styles.body)
  names_width =
    max(ruler.names.widest(report.checks.map(name => labels.check(name)), styles.body), 100.0)
  names_left = margin + count_width + tally_width + 20.0
  column_width = max(count_width + 20.0, 46.0)
  var grid_left = names_left + names_width + 12.0
  if labels.keeps_a_name_whole() {
    grid_left = max(grid_left, least_grid_left(footers, ruler, column_width))
  }

  grid_right = grid_left + max(F64(footers.size), 3.0) * column_width
  grid_bottom = grid_top + F64(report.checks.size) * row_height

  is_framed = report.has_listed_fixes()
  padding = if is_framed { frame_padding } else { 0.0 }
  fixes_left = grid_right + padding + if is_framed { frame_gap } else { 24.0 }
  fix_names = fix_names_width(report, labels, ruler)
  lines = report.advice_lines()
  var fixes_width = counts_width + fix_names + if is_framed { apply_to_width } else { 0.0 }
  if labels.keeps_a_name_whole() {
    fixes_width = max(
      fixes_width,
      least_fixes_width(report, labels, ruler, lines.map(line => labels.line(line))),
    )
  }

  advice = lines.map(line => Paragraph {
    rows: wrapping.at_spaces(
      labels.line(line),
      fixes_width,
      word => Estimate.generous.width(word, styles.body),
    ),
    tooltip: line.whole(),
  })

  steps_top = if is_framed { listed_steps_top } else { grid_top }
  advice_top = steps_top + F64(report.plan.size) * row_height + 14.0
  fixes_bottom =
    advice_top + advice.sum(each => F64(each.rows.size) * advice_line_height + advice_gap)
  panel_bottom = fixes_bottom + padding / 2.0  // The last line has a gap of its own.
  panel = Area {
    x: fixes_left - padding,
    y: card_top - padding,
    width: fixes_width + 2.0 * padding,
    height: panel_bottom - (card_top - padding),
  }

  footers_bottom = grid_bottom + 14.0 + ruler.names.widest(footers, styles.footer) * slant

  // The remainder has no say in the scale, or a long tail would flatten every other bar.
  var full_bar = 1.0
  for at, bar in bars {
    full_bar = max(full_bar, max(F64(bar.laptops.size), report.comparisons[at].expected))
  }

  // This leaves room for a title that names the model or the school.
  title_right = margin + 380.0 + ruler.subject_width(subject(report, labels) else "")
  width = (max(panel.x + panel.width, title_right) + margin).ceil()

  Layout {
    labels,
    ruler,
    names_left,
    grid_left,
    column_width,
    stripes_right: if is_framed { grid_right } else { width - margin + 8.0 },
    fixes_left,
    fixes_width,
    fix_names_width: fix_names,
    frame: if is_framed { panel } else { none },
    steps_top,
    advice_top,
    advice,
    grid_bottom,
    width,
    height: (max(footers_bottom, panel_bottom) + margin).ceil(),
    full_bar,
  }
}

pub fn Layout.column_middle(self, column: Int) -> F64 {
  @grid_left + (F64(column) + 0.5) * @column_width
}

pub fn Layout.fixes_right(self) -> F64 { @fixes_left + @fixes_width }

pub fn Layout.step_middle(self, step: Int) -> F64 { @steps_top + (F64(step) + 0.5) * row_height }

pub fn row_middle(row: Int) -> F64 { grid_top + (F64(row) + 0.5) * row_height }

pub fn Layout.bar_height(self, laptops: F64) -> F64 {
  laptops / @full_bar * (bars_bottom - bars_top)
}
