// What technicians record about each attempt to set up a laptop.

// A check is known by its position among the check columns.
pub type Check = Size

pub type Outcome = passed | failed | never_ran

pub data Attempt {
  line: Size,  // where it is in the input, for messages
  laptop: Text,
  model: Text,
  number: u64,
  outcomes: List<Outcome>,  // one for each check
}
