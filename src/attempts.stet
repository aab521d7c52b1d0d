// What technicians record about each attempt to set up a laptop.

// A check is known by its position among the check columns.
pub type Check = Size

// A check is `not_applicable` if the laptop's model doesn't have it.
pub type Outcome = passed | failed | never_ran | not_applicable

pub fn Outcome.ran(self) -> Bool { self is :passed | :failed }

// One row of the results.
pub data Attempt {
  line: Size,            // where it is in the input, for messages
  laptop_key: Text,      // the same in all of a laptop's rows, and never shown
  laptop_name: Text,     // as this row has it
  model: Text,           // as the file first spells it, and so is the school
  school: Text? = none,  // none if it's blank, or there's no such column
  number: u64,
  outcomes: List<Outcome>,  // one for each check
}

// How a message names two rows that disagree.
pub fn two_lines(one: Size, other: Size) -> Text { "lines {min(one, other)} and {max(one, other)}" }
