// Short ways to write laptops in tests.
import ./attempts { Attempt, Outcome }

// Each word is a laptop, with a letter for each check: F failed, . passed, ? never ran and -
// doesn't apply.
pub fn fleet(words: Str) -> List<Attempt> {
  var laptops = List<Attempt>()
  for word in words.words() {
    outcomes: List<Outcome> = word.bytes.map(letter => match letter {
      'F' => Outcome.failed
      '.' => :passed
      '?' => :never_ran
      '-' => :not_applicable
      else => panic("not an outcome")
    })

    line = laptops.size + 2
    laptops.push(Attempt { line, laptop: "{line}", model: "Slate", number: 1, outcomes })
  }

  laptops
}
