// Short ways to write laptops and fixes in tests.
import ./attempts { Outcome }
import ./fixes { Fix, Target }
import ./laptops { Laptop }

// A laptop that's named after its line.
pub fn laptop_with(outcomes: [Outcome], model: Str = "Slate", line: Size = 2) -> Laptop {
  Laptop { line, key: "{line}", name: "{line}", model, school: none, outcomes }
}

// Each word is a laptop, with a letter for each check: F failed, . passed, ? never ran and -
// doesn't apply. It's a Slate, unless another model follows a slash.
pub fn fleet(words: Str) -> List<Laptop> {
  var laptops = List<Laptop>()
  for word in words.words() {
    (letters, model) = word.cut('/')
    outcomes: List<Outcome> = letters.bytes.map(letter => match letter {
      'F' => Outcome.failed
      '.' => :passed
      '?' => :never_ran
      '-' => :not_applicable
      else => panic("not an outcome")
    })

    laptops.push(laptop_with(outcomes, model else "Slate", line: laptops.size + 2))
  }

  laptops
}

// Each word is a fix, such as driver=0,1/Tern, which mends check 0 on all models and 1 on Terns.
pub fn fix_list(words: Str) -> List<Fix> {
  words.words().map(word => {
    (name, some(targets)) = word.cut('=') else panic("a fix has no targets")
    Fix { name, targets: targets.split(',').map(target => target_of(target)) }
  })
}

fn target_of(word: Str) -> Target {
  (digits, model) = word.cut('/')
  Target { check: digits.to_int() else panic("not a check"), model }
}
