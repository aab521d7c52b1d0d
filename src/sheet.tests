import tasks
import ./naming { marks, shown_key }

const header = "laptop,model,attempt,Wi-Fi\n"

fn refusal(input: [u8]) -> Text {
  _ = parse(input) catch problem { return problem.message() }
  "accepted"
}

test "columns are found by name, in any order and case" {
  expect parse("Wi-Fi, Attempt ,MODEL,Camera,Laptop\nfail,2,Slate 11,pass,A1\n") == Sheet {
    checks: ["Wi-Fi", "Camera"],
    attempts: [
      Attempt {
        line: 2,
        laptop_key: "a1",
        laptop_name: "A1",
        model: "Slate 11",
        number: 2,
        outcomes: [:failed, :passed],
      },
    ],
  }
}

test "a spreadsheet's export is read" {
  sheet = parse("\u{feff}laptop;model;attempt;\"Wi-Fi,\n5 GHz\"\r\nA1;Slate;1;FAIL\r\n;;;\r\n")
  expect sheet.checks == ["Wi-Fi, 5 GHz"]
  expect sheet.attempts.map(attempt => attempt.outcomes) == [[:failed]]
}

test "an empty row is skipped, whatever its length and even above the headings" {
  empty = each("\n", "  \n", ",,\n", ",,,\n", " , ,,,,,\n")
  sheet = parse("{empty}{header}{empty}A1,Slate,1,fail\n{empty}")
  expect sheet.checks == ["Wi-Fi"]
  expect sheet.attempts.map(attempt => (attempt.line, attempt.outcomes)) == [(4, [:failed])]
}

test "each separator is found, even if names have many commas" {
  check = "Ports: USB, HDMI, audio, SD, power"
  text = "laptop#model#attempt#{check}\nA1#Tern, 14 inch#1#fail\n"
  sheet = parse(text.replace("#", each(";", "\t", "|")))
  expect sheet.checks == [check]
  expect sheet.attempts.map(attempt => attempt.model) == ["Tern, 14 inch"]
}

test "each word for an outcome" {
  words = ["pass", " Passed ", "fail", "FAILED", "", " ", "skipped", "Not run"]
  sheet = parse(header + words.map(word => "A1,Slate,1,{word}\n").join(""))
  expect sheet.attempts.map(attempt => attempt.outcomes[0])
    == [:passed, :passed, :failed, :failed, :never_ran, :never_ran, :never_ran, :never_ran]
}

test "each word for a check that doesn't apply" {
  word = each("n/a", " N/A ", "not applicable", "Not Applicable")
  expect parse("laptop,model,attempt,TPM,Camera\nA1,Slate,1,pass,{word}\n").attempts[0].outcomes
    == [:passed, :not_applicable]
  expect parse(header + "A1,Slate,1,{each("na", "-", "none")}\n") fails :bad_outcome(2, _, _)
}

test "case and spacing don't make a second laptop or model" {
  rows = parse(header + "A1,Slate 11,1,pass\n a1 ,SLATE  11,2,pass\n").attempts
  expect rows[0].laptop_key == rows[1].laptop_key
  expect rows[1].model == "Slate 11"
}

test "one school column may be anywhere, and isn't a check" {
  at = each(0..=4)
  var headings: List<Text> = ["laptop", "model", "attempt", "TPM"]
  var cells: List<Text> = ["A1", "Slate", "1", "fail"]
  headings.insert(at, " SCHOOL")
  cells.insert(at, "Oak")
  sheet = parse("{headings.join(",")}\n{cells.join(",")}\n")
  expect sheet.has_school_column and sheet.checks == ["TPM"]
  expect sheet.attempts.map(attempt => (attempt.school, attempt.outcomes)) == [("Oak", [:failed])]

  expect refusal("laptop,model,attempt,school\n") == "the first row names no checks"
  expect refusal("school,laptop,model,attempt,TPM,School\n")
    == "the first row has two columns named 'School'"
}

test "a school is shown as it's first spelled, even if a model has its name, and may be blank" {
  cells = [" Tern  high\u{1b}", "TERN\u{200b} HIGH", "Oak", "", " ", "\u{200b}"]
  lines = cells.map(cell => "A1,Tern High,1,pass,{cell}\n")
  expect parse("laptop,model,attempt,TPM,school\n" + lines.join("")).attempts.map(row => row.school)
    == ["Tern high", "Tern high", "Oak", none, none, none]
}

// Each character that has no shape, and isn't a space.
fn invisible_chars() -> List<Char> {
  List.filled_by(0xe1000, code => Char.of(u32(code))).filter_map(char => char).filter(char => {
    (unicode.is_default_ignorable(char) or unicode.category(char) == :control)
      and not char.is_space()
  })
}

test "no invisible character changes a name, or makes one" {
  for char in invisible_chars() {
    for name in ["{char}Tern 14", "Te{char}rn 14", "Tern {char} 14", "Tern 14 {char}"] {
      rows = parse(header + "Tern 14,Tern 14,1,fail\n{name},{name},2,pass\n").attempts
      expect (rows[1].laptop_key, rows[1].model) == (rows[0].laptop_key, rows[0].model)
      expect shown_key(name) == shown_key("Tern 14")
      expect parse("laptop,model,attempt,Tern 14,{name}\n") fails :repeated_column(_)
    }

    expect parse("laptop{char},{char}model,attempt,TPM\n").checks == ["TPM"]
    expect refusal(header + "{char},Slate,1,fail\n") == "line 2: the laptop is blank"
    expect refusal(header + "A1, {char},1,fail\n") == "line 2: the model is blank"
    expect refusal("laptop,model,attempt,{char}\n") == "column 4 has no name"
  }
}

test "each apostrophe or dash matches the others in every kind of name, which keeps its spelling" {
  same = each(marks).char_list()
  one = "É{each(same)}a"
  other = "É{each(same)}a"
  rows = "{one},{one},{one},1,fail\n{other},{other},{other},2,pass\n"
  sheet = parse("laptop,model,school,attempt,{one}\n{rows}")
  [first, second] = sheet.attempts else panic("there are two rows")
  expect (second.laptop_key, second.laptop_name) == (first.laptop_key, other)
  expect (second.model, second.school, sheet.checks) == (one, one, [one])
  expect shown_key(one) == shown_key(other)
  expect parse("laptop,model,attempt,{one},{other}\n") fails :repeated_column(_)
}

test "a name can't control the terminal" {
  expect parse("laptop,model,attempt,a\u{1b}[2J\n").checks == ["a[2J"]
}

test "a bad header is refused" {
  expect refusal("") == "the first row has no column named 'laptop'"
  expect refusal("laptop,attempt,Wi-Fi\n") == "the first row has no column named 'model'"
  expect refusal("laptop,model,Wi-Fi\n") == "the first row has no column named 'attempt'"
  expect refusal("laptop,model,attempt\n") == "the first row names no checks"
  expect refusal("laptop,model,attempt,,TPM\n") == "column 4 has no name"
  expect refusal("laptop,model,attempt,tpm,TPM\n") == "the first row has two columns named 'TPM'"
  expect refusal("laptop,model,attempt,TPM,TPM\n") == "the first row has two columns named 'TPM'"
}

test "a bad row is refused, with its line" {
  expect refusal(header + ",Slate,1,pass\n") == "line 2: the laptop is blank"
  expect refusal(header + "A1, ,1,pass\n") == "line 2: the model is blank"
  expect refusal(header + "A1,Slate,1,pass\n\nA2,Slate,1,ok?\n")
    == "line 4: Wi-Fi is 'ok?', but must be pass, fail, skipped, n/a or blank"
  expect parse(header + each("A1,Slate,1\n", "A1,Slate,1,pass,fail\n")) fails :not_csv(
    csv.ParseError { line: 2, kind: :wrong_cell_count }
  )

  expect refusal([0xff]) == "the input isn't UTF-8 text"
}

test "a row is refused just when every check is n/a, even in an earlier attempt" {
  two_checks = "laptop,model,attempt,TPM,Camera\nA1,Slate,2,pass,pass\n"
  expect refusal(two_checks + "A1,Slate,1,n/a,Not applicable\n")
    == "line 3: every check is n/a, but at least one must apply"
  expect parse(header + "A1,Slate,1,n/a\n") fails :nothing_applies(2)
  expect refusal(two_checks + "A1,Slate,1,n/a,{each("", "pass", "fail")}\n") == "accepted"
}

test "a name that only has invisible spaces is blank" {
  cell = each("\u{200b}", " \u{feff}", "\u{a0}")
  expect refusal(header + "{cell},Slate,1,fail\n") == "line 2: the laptop is blank"
  expect refusal(header + "A1,{cell},1,fail\n") == "line 2: the model is blank"
  expect refusal("laptop,model,attempt,{cell}\n") == "column 4 has no name"
}

test "two ditto marks don't join their rows into one" {
  expect refusal(header + "A1,Tern,1,fail\nA2,\",1,fail\nA3,\",1,pass\n")
    == "line 3: the model has other rows inside it, so look for a stray quote"
  expect refusal("laptop,school,model,attempt,TPM\nA2,\",Tern,1,fail\nA3,\",Tern,1,pass\n")
    == "line 2: the school has other rows inside it, so look for a stray quote"
}

test "wherever two stray quotes are, each line is a laptop or the file is refused" {
  separator = each(",", ";", "\t", "|")
  lines = each(
    "laptop,model,attempt,TPM\nA,T,1,fail\nB,T,1,\nC,T,1,pass\n",
    "model,attempt,TPM,laptop\r\nT,1,fail,A\r\nT,1,,B\r\nT,1,pass,C\r\n",
    "school,laptop,model,attempt,TPM\nN,A,T,1,fail\n,B,T,1,\nN,C,T,1,pass\n",
    "laptop,model,attempt,TPM,school\nA,T,1,fail,N\nB,T,1,,\nC,T,1,pass,N\n",
  ).replace(",", separator)
  first_row = lines.bytes.find('\n') else panic("there are headings")
  for opening in first_row..lines.size {
    for closing in opening..=lines.size {
      input = "{lines[..opening]}\"{lines[opening..closing]}\"{lines[closing..]}"
      sheet = parse(input) catch _ { continue }
      expect sheet.attempts.map(attempt => attempt.outcomes) == [[:failed], [:never_ran], [:passed]]
    }
  }
}

test "a name may have a line break and a separator in it" {
  expect parse(header + "\"A1\n\",\"Tern,\n14 inch\",1,fail\n").attempts == [
    Attempt {
      line: 2,
      laptop_key: "a1",
      laptop_name: "A1\n",
      model: "Tern, 14 inch",
      number: 1,
      outcomes: [:failed],
    },
  ]
}

test "an attempt is a whole number" {
  cell = each("", "-1", "1.5", "last", "99999999999999999999")
  expect refusal(header + "A1,Slate,{cell},pass\n")
    == "line 2: the attempt is '{cell}', but must be a whole number"
}

test "damaged input is read or refused" (position: u16, new_byte: u8?) {
  var input = concat([header, "A1,\"Slate, 11\",1,fail\r\nA1,Slate,2,\n"])
  index = Int(position) % input.size
  if new_byte is some(byte) { input[index] = byte } else { input.truncate(index) }
  _ = tasks.isolated(limits: tasks.Limits { cpu: :total(1s) }, () => refusal(input).size)
}
