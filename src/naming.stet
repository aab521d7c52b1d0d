// How the names of laptops, models, schools, checks and fixes are shown and matched.
import unicode

// Puts a name on one line, with single spaces, and drops the unwanted characters from its words.
fn without(name: Str, is_unwanted: fn(Char) -> Bool) -> Text {
  kept = unicode.split_where(name, char => not char.is_space() and is_unwanted(char)).join("")
  unicode.words(kept).join(" ")
}

// A name as it's shown, with nothing that could control a terminal.
pub fn tidy(cell: Str) -> Text { without(cell, char => char.is_unsafe_to_print()) }

// Tablets and word processors turn apostrophes and hyphens into these as they're typed.
table plain_mark(char: Char) -> Char {
  '‘' or '’'                            => '\''
  '\u{2010}'..='\u{2015}' or '\u{2212}' => '-'
  else                                  => char
}

fn with_plain_marks(take name: Text) -> Text {
  if name.is_ascii() { return name }

  var plain = ""
  for char in name.chars { plain.push_char(plain_mark(char)) }

  plain
}

// Two names mean the same thing if they have the same key. It's empty if there's nothing to see.
pub fn name_key(name: Str) -> Text {
  visible = without(name, char => char.is_unsafe_to_print() or unicode.is_default_ignorable(char))
  unicode.name_key(with_plain_marks(visible))
}

// The key of a name as it's shown. Models and schools go by this, so that they can be asked for as
// they're shown or as they're written.
pub fn shown_key(name: Str) -> Text { name_key(tidy(name)) }

// Returns the name as it was first spelled. `spellings` has each name so far, by its key.
pub fn first_spelling(cell: Str, edit spellings: Map<Text, Text>) -> Text {
  proved require are_spellings(spellings)
  claim are_spellings(spellings) and is_spelling_of(result, cell)

  spelling = tidy(cell)
  spellings.get_or_insert(name_key(spelling), spelling)
}

pub spec fn has_key(name: Str, key: [u8]) -> Bool {
  name_key(name) returns _ and name_key(name) == key
}

pub spec fn are_spellings(spellings: Map<Text, Text>) -> Bool {
  every key, spelling in spellings { has_key(spelling, key) }
}

// Whether `name` is a way to write the model or the school that's in the cell.
pub spec fn is_spelling_of(name: Str, cell: Str) -> Bool {
  shown_key(cell) returns _ and has_key(name, shown_key(cell))
}
