// The words that the picture and the text share.
import ./advice { Advice, Alternative }
import ./chance { Comparison }
import ./report { Report }

pub fn count_laptops(count: Int) -> Text { count.with_noun("laptop", "laptops") }

pub fn totals(report: Report) -> Text {
  "{count_laptops(report.passed + report.unfinished + report.failing)}: "
    + "{report.failing.with_commas()} failing, "
    + "{report.unfinished.with_commas()} with no failure but a check that never ran, "
    + "{report.passed.with_commas()} passed"
}

pub fn bar_name(report: Report, at: Size) -> Text {
  name = report.ranking.bars[at].checks.map(check => report.checks[check]).join(" + ")
  if report.comparisons[at].is_above_chance { "{name} (above chance)" } else { name }
}

pub fn remainder_name(report: Report) -> Text {
  name = report.ranking.remainder.size.with_noun("other combination", "other combinations")
  if report.hidden_highlights == 0 { return name }
  "{name}, {report.hidden_highlights.with_commas()} above chance"
}

pub fn count_by_chance(comparison: Comparison) -> Text {
  if comparison.expected < 0.1 { return "<0.1" }
  comparison.expected.to_fixed(if comparison.expected < 99.95 { 1 } else { 0 })
}

pub fn model_with_count(model: Str, count: Int) -> Text { "{model} ({count.with_commas()})" }

// A line of advice keeps its names apart from its other words, since the picture may shorten them.
pub type Piece = words(Text) | fix(Text) | check(Text)
pub data Line { pieces: List<Piece> }

// The line with every name whole.
pub fn Line.whole(self) -> Text {
  @pieces
    .map(piece => match piece {
      :words(text) | :fix(text) | :check(text) => text
    })
    .join("")
}

// The lines that follow the plan.
pub fn advice_lines(report: Report) -> List<Line> {
  given = report.advice else return []
  var lines = List<Line>()
  if given.alternative is some(best) { lines.push(also_consider(best)) }
  if given.stuck > 0 { lines.push(no_fix_for(given, report.checks)) }
  if not given.not_needed.is_empty() {
    lines.push(listing("Not needed", given.not_needed.map(name => [:fix(name)])))
  }

  lines
}

fn also_consider(best: Alternative) -> Line {
  count = count_laptops(best.laptops)
  Line {
    pieces: [
      :words("Also consider: "),
      :fix(best.name),
      :words(", which alone would leave {count} with no known failure"),
    ],
  }
}

// A line that lists things after a heading.
fn listing(heading: Str, items: [List<Piece>]) -> Line {
  Line { pieces: [Piece.words("{heading}: ")] + items.join([Piece.words(", ")]) }
}

fn no_fix_for(given: Advice, checks: [Text]) -> Line {
  var items = List<List<Piece>>()
  for check, count in given.stuck_by_check {
    if count > 0 {
      items.push([:check(checks[check]), :words(" ({count.with_commas()})")])
    }
  }

  listing("No fix for {count_laptops(given.stuck)}", items)
}
