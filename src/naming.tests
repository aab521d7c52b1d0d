test "a visible character always makes another name" (char: Char) {
  if char.is_space() or not unicode.is_printable(char) or unicode.is_default_ignorable(char) {
    return
  }

  expect name_key("A1{char}") != name_key("A1")
}

// Every way to write an apostrophe, and then a hyphen.
pub const marks: List<Text> = ["'‘’", "-\u{2010}\u{2011}\u{2012}\u{2013}\u{2014}\u{2015}\u{2212}"]

test "no other character matches an apostrophe or a hyphen" {
  keys = [name_key("A'1"), name_key("A-1")]
  var matching: List<Text> = ["", ""]
  for code in 0..0x10000 {
    char = Char.of(u32(code)) else continue
    if keys.find(name_key("A{char}1")) is some(at) { matching[at].push_char(char) }
  }

  expect matching == marks
}
