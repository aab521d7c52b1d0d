// These tests run the real main on a simulated machine. So do those in scenes/, which has a file
// for each topic and shares the helpers here.
import server/scenarios {
  CommandResult, check_all_or_nothing, read_file, run_command, start_command, write_file,
}

pub const results = """
  laptop,model,attempt,Wi-Fi,Camera,Battery
  A1,Slate,2,fail,fail,pass
  A1,Slate,1,fail,fail,fail
  A2,Slate,1,fail,fail,pass
  A3,Slate,1,fail,fail,
  B1,Tern,1,pass,pass,fail
  B2,Tern,1,pass,,fail
  B3,Tern,1,fail,pass,pass
  B3,Tern,2,pass,pass,pass
  B4,Tern,1,pass,skipped,pass
  B5,Tern,1,pass,fail,fail
  """

pub fn with_tool(scene: fn()) {
  scenarios.run(main, autostart: false, files: [("in.csv", results)], scene)
}

// What a run gives when it refuses its input. The exit code is 2 for a bad command line.
pub fn refused(message: Str, exit_code: u8 = 1) -> CommandResult {
  CommandResult { exit_code, stderr: "together: {message}\n" }
}

test "counts the combinations, and orders the fixes" with scenarios {
  expected = """
    8 laptops: 6 failing, 1 with no failure but a check that never ran, 1 passed

    Laptops  Not fully checked  By chance  Failures             Commonest model
          3                  1        1.4  Wi-Fi + Camera       Slate (3)
          2                  1        1.2  Battery              Tern (2)
          1                  0             1 other combination

    Clears  Still need a check run  Fix, in this order
         1                       1  Battery
         1                       0  Camera
         2                       1  Wi-Fi

    """
  with_tool(() => {
    expect run_command("in.csv --top 2 --text") == CommandResult { stdout: expected }
    expect run_command("-", input: results) == run_command("in.csv")
  })
}

test "--model counts one model, which has to exist" with scenarios {
  with_tool(() => {
    expect run_command("in.csv --model TERN --text").stdout
      .starts_with("5 laptops: 3 failing, 1 with")
    expect run_command("in.csv --model tern").stdout
      .contains(">Which failures come together: Tern<")
    expect run_command("in.csv").stdout.contains(">Which failures come together<")
    expect run_command("in.csv --model Wren") == refused("no laptop has the model 'Wren'")
  })
}

test "bad data exits with 1, and a bad command line with 2" with scenarios {
  with_tool(() => {
    expect run_command("-", input: "laptop,model,attempt,TPM\nA1,,1,pass\n")
      == refused("line 2: the model is blank")
    expect run_command("-", input: "{results}\nB5,Tern,1,pass,pass,pass")
      == refused("lines 11 and 12 disagree about a laptop's latest attempt")

    expect run_command("-", input: "{results}\nB5,Slate,2,pass,pass,pass")
      == refused("lines 11 and 12 give one laptop two models")

    expect run_command("x") == refused("\"x\": no such file or folder", exit_code: 2)
    expect run_command("in.csv --top 0").exit_code == 2
    expect run_command("").exit_code == 2
    expect run_command("--help").stdout.contains("(at least 1) (15 by default)")
    expect run_command("--help").stdout.contains("usage")
    expect run_command("in.csv --top {Int.max_value()}") == run_command("in.csv")
  })
}

test "--out saves the chart, and bad data leaves the old one" with scenarios {
  with_tool(() => {
    chart = run_command("in.csv").stdout
    expect run_command("in.csv -o chart.svg") == CommandResult {}
    expect read_file("chart.svg") == chart
    expect run_command("- -o chart.svg", input: "nonsense").exit_code == 1
    expect read_file("chart.svg") == chart
    expect run_command("in.csv -o missing/chart.svg").exit_code == 3
  })
}

test "--out can't replace the input" with scenarios {
  with_tool(() => {
    expect run_command("in.csv -o ./in.csv") == refused("--out names the input file", exit_code: 2)
    expect read_file("in.csv") == results
  })
}

test "whatever fails, the saved chart is the old one or the new one" with scenarios {
  with_tool(() => {
    write_file("chart.svg", "old")
    check_all_or_nothing("in.csv -o chart.svg")
  })
}

test "a reader that goes away ends the tool with 141" with scenarios {
  with_tool(() => {
    process = start_command("in.csv")
    process.close_output()
    expect process.wait_for_exit(1m) == 141
  })
}

const two_models = """
  laptop,model,attempt,Wi-Fi,Bluetooth,Battery,Enrollment
  T1,Tern 14,1,fail,fail,pass,
  T2,Tern 14,1,fail,fail,pass,
  T3,Tern 14,1,fail,fail,pass,
  T4,Tern 14,1,fail,fail,fail,
  T5,Tern 14,1,pass,fail,pass,pass
  S1,Slate 11,1,pass,pass,fail,pass
  S2,Slate 11,1,pass,pass,fail,pass
  S3,Slate 11,1,fail,fail,fail,
  S4,Slate 11,1,pass,pass,fail,fail
  S5,Slate 11,1,pass,pass,pass,
  S6,Slate 11,1,pass,pass,pass,pass
  """

const own_fixes = """
  fix,check,model
  Tern driver,Wi-Fi,Tern 14
  Tern driver,Bluetooth,Tern 14
  Tern driver,Enrollment,Tern 14
  Slate battery,Battery,Slate 11
  New battery,Battery,
  Enroll again,Enrollment,
  """

test "plans with the technicians' own fixes" with scenarios {
  expected = """
    11 laptops: 9 failing, 1 with no failure but a check that never ran, 1 passed

    Laptops  Not fully checked  By chance  Failures                     Commonest model
          3                  3        1.5  Wi-Fi + Bluetooth            Tern 14 (3)
          2                  0        1.0  Battery                      Slate 11 (2)
          2                  2        1.2  Wi-Fi + Bluetooth + Battery  Slate 11 (1)
          1                  0        1.4  Bluetooth                    Tern 14 (1)
          1                  0        0.5  Battery + Enrollment         Slate 11 (1)

    Clears  Still need a check run  Apply to  Fix, in this order
         2                       0         5  New battery
         1                       4         5  Tern driver
         1                       0         1  Enroll again

    Also consider: Tern driver, which alone would leave 4 laptops with no known failure
    No fix for 1 laptop: Wi-Fi (1), Bluetooth (1)
    Not needed: Slate battery

    """
  with_tool(() => {
    write_file("results.csv", two_models)
    write_file("fixes.csv", own_fixes)
    expect run_command("results.csv --fixes fixes.csv --text") == CommandResult { stdout: expected }
    expect run_command("results.csv --fixes - --text", input: own_fixes).stdout == expected
  })
}

test "fixes are matched like the results, and --model leaves some not needed" with scenarios {
  input = """
    laptop,model,attempt,TPM,Encryption,Camera,Updates
    W1,Wren Flip,1,fail,fail,n/a,pass
    W2,Wren Flip,1,fail,fail,n/a,pass
    W3,Wren Flip,1,pass,fail,n/a,fail
    W4,Wren Flip,1,fail,pass,n/a,fail
    W5,Wren Flip,1,pass,pass,n/a,pass
    H1,Heron 13,1,pass,pass,fail,pass
    H2,Heron 13,1,pass,pass,fail,pass
    H3,Heron 13,1,pass,pass,fail,pass
    """
  listed = """
    Model,Fix,Check
    ,Lid cable,Camera
    wren  flip,Firmware,tpm
    ,Run updates,Updates
    ,Reimage,Encryption
    ,Reimage,Updates
    WREN FLIP,firmware,Encryption
    """
  expected = """
    5 laptops: 4 failing, 0 with no failure but a check that never ran, 1 passed

    Laptops  Not fully checked  By chance  Failures              Commonest model
          2                  0        1.1  TPM + Encryption      Wren Flip (2)
          1                  0        0.5  TPM + Updates         Wren Flip (1)
          1                  0        0.5  Encryption + Updates  Wren Flip (1)

    Clears  Still need a check run  Apply to  Fix, in this order
         2                       0         4  Firmware
         2                       0         2  Run updates

    Not needed: Lid cable, Reimage

    """
  with_tool(() => {
    write_file("fixes.csv", listed)
    expect run_command("- --fixes fixes.csv --model 'Wren Flip' --text", input)
      == CommandResult { stdout: expected }
  })
}

test "an empty plan has no table, and with no failures there are only the totals" with scenarios {
  input = """
    laptop,model,attempt,Wi-Fi,Battery
    S1,Slate 11,1,fail,pass
    S2,Slate 11,1,fail,pass
    S3,Slate 11,1,fail,fail
    S4,Slate 11,1,pass,pass
    S5,Slate 11,1,pass,pass
    """
  expected = """
    5 laptops: 3 failing, 0 with no failure but a check that never ran, 2 passed

    Laptops  Not fully checked  By chance  Failures         Commonest model
          2                  0        2.4  Wi-Fi            Slate 11 (2)
          1                  0        0.6  Wi-Fi + Battery  Slate 11 (1)

    No fix for 3 laptops: Wi-Fi (3), Battery (1)
    Not needed: Tern driver

    """
  with_tool(() => {
    write_file("fixes.csv", "fix,check,model\nTern driver,Wi-Fi,Tern 14\n")
    expect run_command("- --fixes fixes.csv --text", input) == CommandResult { stdout: expected }
    expect run_command("- --fixes fixes.csv --text", input.replace("fail", "pass")).stdout
      == "5 laptops: 0 failing, 0 with no failure but a check that never ran, 5 passed\n"
  })
}

const two_slates = """
  laptop,model,attempt,Wi-Fi,Battery
  S3,Slate 11,1,fail,fail
  S4,Slate 11,1,pass,pass
  """

test "a mistake in the fixes names the file and the line" with scenarios {
  with_tool(() => {
    write_file("fixes.csv", "fix,check,model\nNew battery,Battery,\nDriver,WiFi,\n")
    expect run_command("- --fixes fixes.csv", input: two_slates)
      == refused("fixes.csv: line 3: the results have no check named 'WiFi'")

    expect run_command("in.csv --fixes -", input: "fix,check\n")
      == refused("standard input: line 1: the headings must be just fix, check and model")

    expect run_command("in.csv --fixes x") == refused("\"x\": no such file or folder", exit_code: 2)
    expect run_command("- --fixes -", input: two_slates).exit_code == 2
  })
}

test "--out can't replace the fixes" with scenarios {
  listed = "fix,check,model\nNew battery,Battery,\n"
  with_tool(() => {
    write_file("fixes.csv", listed)
    expect run_command("- --fixes fixes.csv {each("", "--list ")}-o fixes.csv", input: two_slates)
      == refused("--out names the file of fixes", exit_code: 2)
    expect read_file("fixes.csv") == listed
  })
}

test "lists the work for the technicians' own fixes, whatever --top says" with scenarios {
  expected = """
    laptop,model,step,outcome,apply,run,no fix
    S1,Slate 11,1,cleared,New battery,,
    S2,Slate 11,1,cleared,New battery,,
    T1,Tern 14,2,needs a check run,Tern driver,Enrollment,
    T2,Tern 14,2,needs a check run,Tern driver,Enrollment,
    T3,Tern 14,2,needs a check run,Tern driver,Enrollment,
    T4,Tern 14,2,needs a check run,New battery + Tern driver,Enrollment,
    T5,Tern 14,2,cleared,Tern driver,,
    S4,Slate 11,3,cleared,New battery + Enroll again,,
    S3,Slate 11,,still failing,New battery,Enrollment,Wi-Fi + Bluetooth
    S5,Slate 11,,needs a check run,,Enrollment,

    """
  with_tool(() => {
    write_file("results.csv", two_models)
    write_file("fixes.csv", own_fixes)
    expect run_command("results.csv --fixes fixes.csv --list --top 1")
      == CommandResult { stdout: expected }
    expect run_command("results.csv --fixes fixes.csv --list -o work.csv") == CommandResult {}
    expect read_file("work.csv") == expected
  })
}

test "without --fixes, the work list has a fix for each check" with scenarios {
  input = """
    laptop,model,attempt,Wi-Fi,"Camera, front",Battery
    a7,Slate 11,1,fail,fail,fail
    B2,Slate 11,1,,pass,pass
    C3,Tern 14,1,fail,n/a,fail
    D4,Tern 14,1,pass,n/a,fail
    A7,slate 11,2,pass,pass,fail
    E5,Slate 11,1,,fail,pass
    F6,Tern 14,1,fail,n/a,pass
    F6,Tern 14,2,pass,n/a,pass
    """
  expected = """
    laptop,model,step,outcome,apply,run,no fix
    D4,Tern 14,1,cleared,Battery,,
    A7,Slate 11,1,cleared,Battery,,
    C3,Tern 14,2,cleared,Battery + Wi-Fi,,
    E5,Slate 11,3,needs a check run,"Camera, front",Wi-Fi,
    B2,Slate 11,,needs a check run,,Wi-Fi,

    """
  with_tool(() => {
    expect run_command("- --list", input) == CommandResult { stdout: expected }
    expect run_command("- --list --model 'tern 14'", input).stdout.lines()[1..]
      == ["D4,Tern 14,1,cleared,Battery,,", "C3,Tern 14,2,cleared,Battery + Wi-Fi,,"]
  })
}

test "the work list keeps names whole, and tidies them as the chart does" with scenarios {
  long = "Windows management enrollment - second stage"
  input = "laptop,model,attempt,{long}\n\" Cart\u{1b}  \"\"B\"\"\n007 \",Slate; 11,1,fail\n"
  with_tool(() => {
    expect run_command("- --list", input).stdout.lines()[1..]
      == ["\"Cart \"\"B\"\" 007\",Slate; 11,1,cleared,{long},,"]
  })
}

test "with no failures, the work list has just the checks to run" with scenarios {
  input = "laptop,model,attempt,TPM,Camera\nA,Tern,1,pass,n/a\n"
  headings = "laptop,model,step,outcome,apply,run,no fix\n"
  with_tool(() => {
    expect run_command("- --list", input).stdout == headings
    expect run_command("- --list", input + "B,Tern,1,,\n").stdout
      == "{headings}B,Tern,,needs a check run,,TPM + Camera,\n"
  })
}

test "--list and --text don't go together" with scenarios {
  with_tool(() => {
    expect run_command("- --list --text", input: two_slates)
      == refused("--list and --text can't be used together", exit_code: 2)
  })
}

const district = """
  laptop,School,model,attempt,Wi-Fi,Bluetooth,Battery
  L1,North High,Tern 14,1,fail,fail,fail
  L2,"Oak, Lower",Slate 11,1,pass,pass,fail
  L3,north  high,Tern 14,1,fail,fail,pass
  L4,"Oak, Lower",Slate 11,1,pass,pass,fail
  L5,,Slate 11,1,pass,pass,fail
  L1,North High,Tern 14,2,fail,fail,pass
  L6,NORTH HIGH,Slate 11,1,pass,pass,fail
  L7,North High,Tern 14,1,fail,,pass
  L8,North High,Slate 11,1,pass,pass,pass
  L9,"Oak, Lower",Slate 11,1,pass,,pass
  L10,North High,Slate 11,1,pass,pass,pass
  L11,North High,Tern 14,1,pass,pass,pass
  """

test "the district counts every laptop, even with a blank school" with scenarios {
  expected = """
    11 laptops: 7 failing, 1 with no failure but a check that never ran, 3 passed

    Laptops  Not fully checked  By chance  Failures           Commonest model
          4                  0        2.3  Battery            Slate 11 (4)
          2                  0        0.2  Wi-Fi + Bluetooth  Tern 14 (2)
          1                  1        1.9  Wi-Fi              Tern 14 (1)

    Clears  Still need a check run  Fix, in this order
         4                       0  Battery
         0                       1  Wi-Fi
         2                       0  Bluetooth

    """
  with_tool(() => {
    expect run_command("- --text", input: district) == CommandResult { stdout: expected }
    expect run_command("- --text", input: "{district}\nL5,Elm,Slate 11,1,pass,pass,fail")
      == refused("lines 6 and 14 disagree about a laptop's school")
  })
}

const district_fixes = """
  fix,check,model
  New battery,Battery,
  Tern driver,Wi-Fi,Tern 14
  Tern driver,Bluetooth,Tern 14
  """

test "the work list says where each laptop is" with scenarios {
  expected = """
    laptop,model,school,step,outcome,apply,run,no fix
    L2,Slate 11,"Oak, Lower",1,cleared,New battery,,
    L4,Slate 11,"Oak, Lower",1,cleared,New battery,,
    L5,Slate 11,,1,cleared,New battery,,
    L6,Slate 11,North High,1,cleared,New battery,,
    L3,Tern 14,North High,2,cleared,Tern driver,,
    L1,Tern 14,North High,2,cleared,Tern driver,,
    L7,Tern 14,North High,2,needs a check run,Tern driver,Bluetooth,
    L9,Slate 11,"Oak, Lower",,needs a check run,,Bluetooth,

    """
  with_tool(() => {
    write_file("fixes.csv", district_fixes)
    expect run_command("- --fixes fixes.csv --list", input: district)
      == CommandResult { stdout: expected }
  })
}

test "the work list has the school column even if no laptop has a school" with scenarios {
  input = "laptop,model,attempt,TPM,school\n"
  headings = "laptop,model,school,step,outcome,apply,run,no fix\n"
  with_tool(() => {
    expect run_command("- --list", input).stdout == headings
    expect run_command("- --list", input + "A,Tern,1,fail,\n").stdout
      == "{headings}A,Tern,,1,cleared,TPM,,\n"
  })
}

test "--school counts one school's laptops, however it's spelled" with scenarios {
  expected = """
    7 laptops: 4 failing, 0 with no failure but a check that never ran, 3 passed

    Laptops  Not fully checked  By chance  Failures           Commonest model
          2                  0        0.6  Wi-Fi + Bluetooth  Tern 14 (2)
          1                  1        2.6  Wi-Fi              Tern 14 (1)
          1                  0        0.4  Battery            Slate 11 (1)

    Clears  Still need a check run  Fix, in this order
         1                       0  Battery
         0                       1  Wi-Fi
         2                       0  Bluetooth

    """
  with_tool(() => {
    school = each("north high", " NORTH  High\u{200e}")
    expect run_command("- --school '{school}' --text", input: district)
      == CommandResult { stdout: expected }
  })
}

test "--school goes with --fixes, --list and --model" with scenarios {
  own_plan = """
    laptop,model,school,step,outcome,apply,run,no fix
    L3,Tern 14,North High,1,cleared,Tern driver,,
    L1,Tern 14,North High,1,cleared,Tern driver,,
    L7,Tern 14,North High,1,needs a check run,Tern driver,Bluetooth,
    L6,Slate 11,North High,2,cleared,New battery,,

    """
  one_model = """
    laptop,model,school,step,outcome,apply,run,no fix
    L6,Slate 11,North High,1,cleared,Battery,,

    """
  with_tool(() => {
    write_file("fixes.csv", district_fixes)
    expect run_command("- --school 'North High' --fixes fixes.csv --list", input: district)
      == CommandResult { stdout: own_plan }
    expect run_command("- --school 'North High' --model 'Slate 11' --list", input: district)
      == CommandResult { stdout: one_model }
  })
}

test "--school needs the column, and a laptop that's left" with scenarios {
  with_tool(() => {
    expect run_command("- --school 'Elm Middle' --text", input: district)
      == refused("no laptop is at the school 'Elm Middle'")
    expect run_command("- --school 'Oak, Lower' --model 'Tern 14' --text", input: district)
      == refused("no laptop at the school 'Oak, Lower' has the model 'Tern 14'")
    expect run_command("- --school Elm --model Wren", input: district)
      == refused("no laptop at the school 'Elm' has the model 'Wren'")
    expect run_command("- --school '' --list", input: district)
      == refused("no laptop is at the school ''")

    input = "laptop,model,attempt,Wi-Fi\nL1,Tern 14,1,fail\n"
    expect run_command("- --school 'North High' --text", input)
      == refused("the 'school' column is missing, so --school can't be used")
  })
}

test "a laptop that has moved counts only at its latest school" with scenarios {
  input = """
    laptop,school,model,attempt,TPM
    A,Oak,Tern,1,fail
    A,Elm,Tern,2,pass
    B,oak,Tern,2,fail
    B,Ash,Tern,1,pass
    C,Oak,Tern,1,fail
    C,,Tern,2,fail
    """
  with_tool(() => {
    expect run_command("- --school Oak --list", input).stdout.lines()[1..]
      == ["B,Tern,Oak,1,cleared,TPM,,", "C,Tern,Oak,1,cleared,TPM,,"]
    expect run_command("- --school Elm --text", input).stdout.starts_with("1 laptop: 0 failing")
    expect run_command("- --school Ash", input) == refused("no laptop is at the school 'Ash'")
  })
}

test "a retry with no school stays on its school's list" with scenarios {
  input = """
    laptop,school,model,attempt,Wi-Fi,Battery
    L1,,Tern,2,fail,pass
    L1,North,Tern,1,fail,fail
    L2,North,Tern,1,fail,pass
    L2,,Tern,3,pass,fail
    L2,Oak,Tern,2,fail,fail
    L3,,Tern,1,fail,pass
    L4,Oak,Tern,1,fail,fail
    L4,North,Tern,2,fail,
    L5,North,Tern,1,pass,pass
    """
  at_north = """
    laptop,model,school,step,outcome,apply,run,no fix
    L1,Tern,North,1,cleared,Wi-Fi,,
    L4,Tern,North,1,needs a check run,Wi-Fi,Battery,

    """
  everywhere = """
    laptop,model,school,step,outcome,apply,run,no fix
    L1,Tern,North,1,cleared,Wi-Fi,,
    L3,Tern,,1,cleared,Wi-Fi,,
    L4,Tern,North,1,needs a check run,Wi-Fi,Battery,
    L2,Tern,Oak,2,cleared,Battery,,

    """
  with_tool(() => {
    expect run_command("- --school North --list", input) == CommandResult { stdout: at_north }
    expect run_command("- --list", input) == CommandResult { stdout: everywhere }
  })
}

test "one school's laptop can't hide another's of the same name" with scenarios {
  input = """
    laptop,school,model,attempt,Wi-Fi
    Cart 1,North,Tern,1,fail
    Cart 2,North,Tern,1,pass
    Cart 1,Oak,Tern,1,fail
    Cart 1,Oak,Tern,2,pass
    """
  with_tool(() => {
    expect run_command(each("- --school North --list", "-"), input)
      == refused("lines 2 and 4 disagree about a laptop's school")
  })
}

test "the title names the school that was asked for, as the file spells it" with scenarios {
  with_tool(() => {
    expect run_command("- --school 'NORTH HIGH'", input: district).stdout
      .contains(">Which failures come together: North High</text>")
    expect run_command("- --school 'north high' --model 'tern 14'", input: district).stdout
      .contains(">Which failures come together: Tern 14 at North High</text>")
    expect run_command("-", input: district).stdout.contains(">Which failures come together</text>")
  })
}
