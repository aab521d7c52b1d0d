// How the picture writes the names of checks, fixes and models.
import unicode
import ./naming
import ./report { Report }
import ./wording { Line }

// The sets have the long names of each kind that are shown whole.
pub type Labels { checks: Set<Text>, fixes: Set<Text>, models: Set<Text> }

// Long names are cut in the picture, and are whole in its tooltips. The end is kept, since that's
// often where two of them differ.
fn shorten(name: Str) -> Text {
  if unicode.display_width(name) <= 32 { return name }
  unicode.truncate(name, 22) + unicode.truncate_start(name, 10, ellipsis: "")
}

// The long names that couldn't be told from another, if they were cut.
fn to_keep_whole(names: [Text]) -> Set<Text> {
  var whole = Set<Text>()
  for _, alike in names.group_by(name => naming.name_key(shorten(name))) {
    if alike.size > 1 { whole.extend(alike.filter(name => shorten(name) != name)) }
  }

  whole
}

pub fn Labels.new(report: Report) -> Labels {
  Labels {
    checks: to_keep_whole(report.checks),
    fixes: to_keep_whole(report.fix_names()),
    models: to_keep_whole(report.models),
  }
}

fn label(name: Str, whole: Set<Text>) -> Text {
  if whole.has(name) { name } else { shorten(name) }
}

pub fn Labels.check(self, name: Str) -> Text { label(name, @checks) }

pub fn Labels.fix(self, name: Str) -> Text { label(name, @fixes) }

pub fn Labels.model(self, name: Str) -> Text { label(name, @models) }

pub fn Labels.line(self, line: Line) -> Text {
  line.pieces
    .map(piece => match piece {
      :words(text) => text
      :fix(name) => @fix(name)
      :check(name) => @check(name)
    })
    .join("")
}

// Whether some name is long enough to cut, but is shown whole.
pub fn Labels.keeps_a_name_whole(self) -> Bool {
  not (@checks.is_empty() and @fixes.is_empty() and @models.is_empty())
}
