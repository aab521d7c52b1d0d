// Mistakes in the files or the command line, and their exit codes. Refusals that are about n/a or
// schools are with the other tests of those.
import server/scenarios { read_file, run_command, write_file }
import ../main { refused, results, with_tool }

const two_slates = """
  laptop,model,attempt,Wi-Fi,Battery
  S3,Slate 11,1,fail,fail
  S4,Slate 11,1,pass,pass
  """

test "bad data exits with 1, and a bad command line with 2" with scenarios {
  with_tool(() => {
    expect run_command("-", input: "laptop,model,attempt,TPM\nA1,,1,pass\n")
      == refused("line 2: the model is blank")
    expect run_command("-", input: "{results}\nB5,Tern,1,pass,pass,pass")
      == refused("lines 11 and 12 disagree about a laptop's latest attempt")

    expect run_command("-", input: "{results}\nB5,Slate,2,pass,pass,pass")
      == refused("lines 11 and 12 give one laptop two models")

    expect run_command("x") == refused("\"x\": no such file or folder", exit_code: 2)
    expect run_command("in.csv --top 0").exit_code == 2
    expect run_command("").exit_code == 2
    expect run_command("--help").stdout.contains("(at least 1) (15 by default)")
    expect run_command("--help").stdout.contains("usage")
    expect run_command("in.csv --top {Int.max_value()}") == run_command("in.csv")
  })
}

test "two models are refused with the lower line first, even if it's the later attempt"
    with scenarios {
  input = """
    laptop,model,attempt,Wi-Fi
    A1,Tern 14,2,pass
    A2,Tern 14,1,fail
    A1,Slate 11,1,fail
    """
  with_tool(() => {
    expect run_command("- --text", input) == refused("lines 2 and 4 give one laptop two models")
  })
}

test "ditto marks can't take a laptop off the work list" with scenarios {
  input = "laptop,model,attempt,Wi-Fi\nA1,Tern 14,1,fail\nA2,\",1,fail\nA3,\",1,pass\n"
  with_tool(() => {
    expect run_command("- --list", input)
      == refused("line 3: the model has other rows inside it, so look for a stray quote")
  })
}

test "a mistake in the fixes names the file and the line" with scenarios {
  with_tool(() => {
    write_file("fixes.csv", "fix,check,model\nNew battery,Battery,\nDriver,WiFi,\n")
    expect run_command("- --fixes fixes.csv", input: two_slates)
      == refused("fixes.csv: line 3: the results have no check named 'WiFi'")

    expect run_command("in.csv --fixes -", input: "fix,check\n")
      == refused("standard input: line 1: the headings must be just fix, check and model")

    expect run_command("in.csv --fixes x") == refused("\"x\": no such file or folder", exit_code: 2)
    expect run_command("- --fixes -", input: two_slates).exit_code == 2
  })
}

test "--list and --text don't go together" with scenarios {
  with_tool(() => {
    expect run_command("- --list --text", input: two_slates)
      == refused("--list and --text can't be used together", exit_code: 2)
  })
}

test "--out can't replace the input" with scenarios {
  with_tool(() => {
    expect run_command("in.csv -o ./in.csv") == refused("--out names the input file", exit_code: 2)
    expect read_file("in.csv") == results
  })
}

test "--out can't replace the fixes" with scenarios {
  listed = "fix,check,model\nNew battery,Battery,\n"
  with_tool(() => {
    write_file("fixes.csv", listed)
    expect run_command("- --fixes fixes.csv {each("", "--list ")}-o fixes.csv", input: two_slates)
      == refused("--out names the file of fixes", exit_code: 2)
    expect read_file("fixes.csv") == listed
  })
}
