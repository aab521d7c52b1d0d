// How much room text needs. The viewer chooses the font, so every width is an estimate.
import unicode
import ./labels { Labels }
import ./report { Report }
import ./styles
import ./svg { Style }

// `usual` errs on the wide side for ordinary words. `generous` also holds for bold text, and for a
// name that's all broad letters.
pub type Estimate = usual | generous

pub fn Estimate.width(self, words: Str, style: Style) -> F64 {
  capitals = words.bytes.count(byte => byte is 'A'..='Z')
  usual = style.size * (0.58 * F64(unicode.display_width(words)) + 0.16 * F64(capitals))
  match self {
    :usual => usual
    :generous => 1.07 * usual + 0.42 * style.size * F64(words.char_list().count(is_broad))
  }
}

fn is_broad(char: Char) -> Bool {
  char is 'M' | 'W' | 'm' | 'w' | '@' | '%' | '&' or Int(char) > 127
}

pub fn Estimate.widest(self, texts: [Text], style: Style) -> F64 {
  texts.map(words => @width(words, style)).max() else 0.0
}

// The title is bold, which the usual estimate allows for by measuring it a little larger.
const padded_title = Style { ..styles.title, size: styles.title.size + 2.0 }

// Which estimates one picture uses, for its names and for what its title says is charted.
pub type Ruler { pub readonly names: Estimate, subject: Estimate, subject_style: Style }

// Listed fixes, names that are kept whole and schools tend to be long, so that a small error in
// each letter would add up. They get the generous estimate.
pub fn Ruler.new(report: Report, labels: Labels) -> Ruler {
  names: Estimate = if report.has_listed_fixes() or labels.keeps_a_name_whole() {
    :generous
  } else {
    :usual
  }

  if report.school is none {
    Ruler { names, subject: names, subject_style: padded_title }
  } else {
    Ruler { names, subject: :generous, subject_style: styles.title }
  }
}

pub fn Ruler.subject_width(self, words: Str) -> F64 { @subject.width(words, @subject_style) }
