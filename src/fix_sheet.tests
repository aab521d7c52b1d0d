import ./fleets { fix_list }

const header = "fix,check,model\n"

fn listed(input: [u8]) -> List<Fix> { parse(input, ["Wi-Fi", "Front camera"], ["Slate", "Tern"]) }

fn refusal(input: [u8]) -> Text {
  _ = listed(input) catch problem { return problem.message() }
  "accepted"
}

test "rows of one fix add up, under its first spelling" {
  expect listed("{header}Driver,Wi-Fi,Tern\nCable,Front camera,\n DRIVER ,Front camera,Slate\n")
    == fix_list("Driver=0/Tern,1/Slate Cable=1")
}

test "headings, checks and models are matched as in the results" {
  expect listed(" Model,FIX,check\nTERN\u{200e} ,a,front  CAMERA\n \u{200b},b,wi-fi\u{feff}\n")
    == fix_list("a=1/Tern b=0")
}

test "a spreadsheet's export is read" {
  rows = "\u{feff};;\r\nfix;check;model\r\n\r\n\"a,b,c,d,e\";Wi-Fi;\r\n;;;;\r\n"
  expect listed(rows.replace(";", each(",", ";", "\t", "|"))) == fix_list("a,b,c,d,e=0")
}

test "a model that no laptop has is allowed, and so is a file with no fixes" {
  expect listed("{header}a,Wi-Fi,Wren\n") == fix_list("a=0/Wren")
  expect listed(header).is_empty()
}

test "wrong headings are refused, with their line" {
  headings = each("fix,check", "fix,check,model,cost", "fix,check,model,", "fix,fix,model", "a,b,c")
  expect refusal("\n{headings}\na,Wi-Fi,\n")
    == "line 2: the headings must be just fix, check and model"
  expect refusal(each("", "\n\n")) == "line 1: the headings must be just fix, check and model"
}

test "the first bad row is refused, with its line" {
  expect refusal("{header}\n{each("", " ", "\u{200b}")},Wi-Fi,\na,WiFi,\n")
    == "line 3: the fix is blank"
  check = each("WiFi", "", "model")
  expect refusal("{header}a,Wi-Fi,\nb,{check},Wren\n,Wi-Fi,\n")
    == "line 3: the results have no check named '{check}'"
  expect refusal("{header}a,Wi-Fi,\n{each("b,Wi-Fi", "b,Wi-Fi,,", "b,\"Wi-Fi,")}\n")
    .ends_with(", on line 3")
  expect refusal([0xff]) == "the file isn't UTF-8 text"
}

test "ditto marks don't join two rows into one" {
  rows = each("\",Wi-Fi,Slate\n\",Front camera,Tern\n", "b,Wi-Fi,\"\nc,Wi-Fi,\"\n")
  expect refusal("{header}a,Wi-Fi,Tern\n{rows}")
    == "line 3: a cell has other rows inside it, so look for a stray quote"
}

test "any bytes are read or refused" (rows: List<u8>) { _ = refusal(concat([header, rows])) }
