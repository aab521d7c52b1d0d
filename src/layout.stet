// Where each part of the chart goes. The bars are above the grid, which has the checks on its left
// and the panel of fixes on its right.
part panel_layout

import unicode/wrapping
import ./combinations
import ./labels { Labels }
import ./report { Report }
import ./ruler { Estimate, Ruler }
import ./styles
import ./svg { Area }
import ./wording { Line }

pub const margin = 32.0
pub const bars_top = 136.0
pub const bars_bottom = 376.0
pub const grid_top = 388.0
pub const row_height = 28.0
pub const tally_width = 110.0

// The title is this wide, up to what it says is charted.
const title_width = 380.0

// How far a slanted label reaches, across or down, for each pixel of its length.
const slant = 0.71

pub data Layout {
  labels: Labels,
  ruler: Ruler,
  grid: Grid,
  panel: Panel,
  width: F64,
  height: F64,
  full_bar: F64,  // how many laptops a bar of full height stands for
}

// The dots have a row for each check and a column for each bar, with a slanted footer under it.
pub data Grid {
  names_left: F64,
  left: F64,
  right: F64,
  column_width: F64,
  bottom: F64,
  footers_bottom: F64,
}

pub fn Layout.new(report: Report) -> Layout {
  labels = Labels(report)
  ruler = Ruler(report, labels)
  grid = place_grid(report, labels, ruler)
  panel = if report.has_listed_fixes() {
    framed_panel(report, labels, ruler, grid)
  } else {
    panel_beside_rows(report, labels, ruler, grid)
  }

  title_right = margin + title_width + ruler.subject_width(subject(report, labels) else "")
  Layout {
    labels,
    ruler,
    grid,
    panel,
    width: (max(panel.outer_right, title_right) + margin).ceil(),
    height: (max(grid.footers_bottom, panel.outer_bottom) + margin).ceil(),
    full_bar: full_bar(report),
  }
}

fn place_grid(report: Report, labels: Labels, ruler: Ruler) -> Grid {
  var footers = report.ranking.bars.map(bar => model_label(bar, labels))
  if not report.ranking.remainder.is_empty() { footers.push(wording.remainder_name(report)) }

  count_width = Estimate.usual.width(report.failing.with_commas(), styles.body)
  column_width = max(count_width + 20.0, 46.0)
  names_left = margin + count_width + tally_width + 20.0
  names_width = names_column_width(report.checks.map(name => labels.check(name)), ruler)
  left =
    max(names_left + names_width + 12.0, left_for_whole_names(footers, labels, ruler, column_width))
  bottom = grid_top + F64(report.checks.size) * row_height
  Grid {
    names_left,
    left,
    right: left + max(F64(footers.size), 3.0) * column_width,
    column_width,
    bottom,
    footers_bottom: bottom + 14.0 + ruler.names.widest(footers, styles.footer) * slant,
  }
}

fn names_column_width(names: [Text], ruler: Ruler) -> F64 {
  max(ruler.names.widest(names, styles.body), 100.0)
}

// A whole name may be of any length. If the grid begins here, its footers stay inside the margin.
fn left_for_whole_names(footers: [Text], labels: Labels, ruler: Ruler, column_width: F64) -> F64 {
  if not labels.keeps_a_name_whole() { return margin }

  var left = margin
  for column, footer in footers {
    reach = ruler.names.width(footer, styles.footer) * slant
    left = max(left, margin + reach - F64(column) * column_width)
  }

  left
}

// The remainder has no say in the scale, or a long tail would flatten every other bar.
fn full_bar(report: Report) -> F64 {
  var tallest = 1.0
  for at, bar in report.ranking.bars {
    tallest = max(tallest, max(F64(bar.laptops.size), report.comparisons[at].expected))
  }

  tallest
}

// What the title says is charted. A school's name is never cut, since nothing else in the picture
// has it.
pub fn subject(report: Report, labels: Labels) -> Text? {
  [model] = report.models else return report.school
  school = report.school else return labels.model(model)
  "{labels.model(model)} at {school}"
}

pub fn model_label(bar: combinations.Combination, labels: Labels) -> Text {
  (model, count) = bar.main_model()
  wording.model_with_count(labels.model(model), count)
}

// A stripe leads from a check to the step beside it, so it stops short of a frame.
pub fn Layout.stripes_right(self) -> F64 {
  match @panel.kind {
    :beside_rows => @width - margin + 8.0
    :framed(_) => @grid.right
  }
}

pub fn Grid.column_middle(self, column: Int) -> F64 { @left + (F64(column) + 0.5) * @column_width }

pub fn row_middle(row: Int) -> F64 { grid_top + (F64(row) + 0.5) * row_height }

pub fn Layout.bar_height(self, laptops: F64) -> F64 {
  laptops / @full_bar * (bars_bottom - bars_top)
}
