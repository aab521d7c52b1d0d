// These tests run the real main on a simulated machine.
import server/scenarios {
  CommandResult, check_all_or_nothing, read_file, run_command, start_command, write_file,
}

const results = """
  laptop,model,attempt,Wi-Fi,Camera,Battery
  A1,Slate,2,fail,fail,pass
  A1,Slate,1,fail,fail,fail
  A2,Slate,1,fail,fail,pass
  A3,Slate,1,fail,fail,
  B1,Tern,1,pass,pass,fail
  B2,Tern,1,pass,,fail
  B3,Tern,1,fail,pass,pass
  B3,Tern,2,pass,pass,pass
  B4,Tern,1,pass,skipped,pass
  B5,Tern,1,pass,fail,fail
  """

fn with_tool(scene: fn()) {
  scenarios.run(main, autostart: false, files: [("in.csv", results)], scene)
}

// What a run gives when it refuses its input. The exit code is 2 for a bad command line.
fn refused(message: Str, exit_code: u8 = 1) -> CommandResult {
  CommandResult { exit_code, stderr: "together: {message}\n" }
}

// A file of results. Each group is a count of laptops, their model and their row of results.
fn file_of(checks: Str, groups: [(Size, Str, Str)]) -> Text {
  var input = "laptop,model,attempt,{checks}\n", id = 0
  for (count, model, outcomes) in groups {
    for _ in 0..count {
      id += 1
      input.add("L{id},{model},1,{outcomes}\n")
    }
  }

  input
}

test "counts the combinations, and orders the fixes" with scenarios {
  expected = """
    8 laptops: 6 failing, 1 with no failure but a check that never ran, 1 passed

    Laptops  Not fully checked  By chance  Failures             Commonest model
          3                  1        1.4  Wi-Fi + Camera       Slate (3)
          2                  1        1.2  Battery              Tern (2)
          1                  0             1 other combination

    Clears  Still need a check run  Fix, in this order
         1                       1  Battery
         1                       0  Camera
         2                       1  Wi-Fi

    """
  with_tool(() => {
    expect run_command("in.csv --top 2 --text") == CommandResult { stdout: expected }
    expect run_command("-", input: results) == run_command("in.csv")
  })
}

test "a combination above chance is named, even in the remainder" with scenarios {
  input = file_of("Wi-Fi,Camera,Battery", [
    (5, "Slate", "fail,fail,pass"),
    (10, "Slate", "pass,pass,fail"),
    (185, "Slate", "pass,pass,pass"),
  ])

  with_tool(() => {
    expect run_command("- --text", input).stdout.contains("0.1  Wi-Fi + Camera (above chance)")
    expect run_command("- --top 1 --text", input).stdout
      .contains("1 other combination, 1 above chance\n")
  })
}

test "a check that only runs if something failed doesn't make a highlight" with scenarios {
  input = file_of("Wi-Fi,Camera,Battery,Diagnostics", [
    (4, "Slate", "fail,fail,fail,fail"),
    (4, "Slate", "fail,fail,fail,pass"),
    (12, "Slate", "fail,fail,pass,fail"),
    (12, "Slate", "fail,fail,pass,pass"),
    (12, "Slate", "fail,pass,fail,fail"),
    (12, "Slate", "fail,pass,fail,pass"),
    (36, "Slate", "fail,pass,pass,fail"),
    (36, "Slate", "fail,pass,pass,pass"),
    (12, "Slate", "pass,fail,fail,fail"),
    (12, "Slate", "pass,fail,fail,pass"),
    (36, "Slate", "pass,fail,pass,fail"),
    (36, "Slate", "pass,fail,pass,pass"),
    (36, "Slate", "pass,pass,fail,fail"),
    (36, "Slate", "pass,pass,fail,pass"),
    (216, "Slate", "pass,pass,pass,"),
  ])

  expected = """
    512 laptops: 296 failing, 216 with no failure but a check that never ran, 0 passed

    Laptops  Not fully checked  By chance  Failures                                Commonest model
         36                  0       36.0  Wi-Fi                                   Slate (36)
         36                  0       36.0  Camera                                  Slate (36)
         36                  0       36.0  Battery                                 Slate (36)
         36                  0       20.6  Wi-Fi + Diagnostics                     Slate (36)
         36                  0       20.6  Camera + Diagnostics                    Slate (36)
         36                  0       20.6  Battery + Diagnostics                   Slate (36)
         12                  0       12.0  Wi-Fi + Camera                          Slate (12)
         12                  0       12.0  Wi-Fi + Battery                         Slate (12)
         12                  0       12.0  Camera + Battery                        Slate (12)
         12                  0       15.7  Wi-Fi + Camera + Diagnostics            Slate (12)
         12                  0       15.7  Wi-Fi + Battery + Diagnostics           Slate (12)
         12                  0       15.7  Camera + Battery + Diagnostics          Slate (12)
          4                  0        4.0  Wi-Fi + Camera + Battery                Slate (4)
          4                  0       12.0  Wi-Fi + Camera + Battery + Diagnostics  Slate (4)

    Clears  Still need a check run  Fix, in this order
        36                       0  Wi-Fi
        48                       0  Camera
        84                       0  Diagnostics
       128                       0  Battery

    """
  with_tool(() => {
    expect run_command("- --text", input) == CommandResult { stdout: expected }
    expect run_command("- --top 1 --text", input).stdout.contains(" 13 other combinations\n")
  })
}

test "stopping at the second failure doesn't make a highlight" with scenarios {
  input = file_of("Wi-Fi,Camera,Battery,Keyboard", [
    (128, "Slate", "fail,fail,,"),
    (64, "Slate", "fail,pass,fail,"),
    (32, "Slate", "fail,pass,pass,fail"),
    (32, "Slate", "fail,pass,pass,pass"),
    (64, "Slate", "pass,fail,fail,"),
    (32, "Slate", "pass,fail,pass,fail"),
    (32, "Slate", "pass,fail,pass,pass"),
    (32, "Slate", "pass,pass,fail,fail"),
    (32, "Slate", "pass,pass,fail,pass"),
    (32, "Slate", "pass,pass,pass,fail"),
    (32, "Slate", "pass,pass,pass,pass"),
  ])

  expected = """
    512 laptops: 480 failing, 0 with no failure but a check that never ran, 32 passed

    Laptops  Not fully checked  By chance  Failures            Commonest model
        128                128        128  Wi-Fi + Camera      Slate (128)
         64                 64       42.7  Wi-Fi + Battery     Slate (64)
         64                 64       42.7  Camera + Battery    Slate (64)
         32                  0       32.0  Wi-Fi               Slate (32)
         32                  0       32.0  Camera              Slate (32)
         32                  0       42.7  Battery             Slate (32)
         32                  0       54.0  Keyboard            Slate (32)
         32                  0       18.0  Wi-Fi + Keyboard    Slate (32)
         32                  0       18.0  Camera + Keyboard   Slate (32)
         32                  0       18.0  Battery + Keyboard  Slate (32)

    Clears  Still need a check run  Fix, in this order
        32                       0  Wi-Fi
        64                       0  Keyboard
        64                     128  Camera
        64                     128  Battery

    """
  with_tool(() => {
    expect run_command("- --text", input) == CommandResult { stdout: expected }
    expect run_command("- --top 1 --text", input).stdout.contains(" 9 other combinations\n")
  })
}

test "failures that come together don't get an unrelated pair highlighted" with scenarios {
  input = file_of("TPM,Encryption,Enrollment,Camera,Battery", [
    (10, "Slate", "fail,fail,fail,fail,fail"),
    (10, "Slate", "fail,fail,fail,fail,pass"),
    (10, "Slate", "fail,fail,fail,pass,fail"),
    (10, "Slate", "fail,fail,fail,pass,pass"),
    (10, "Slate", "pass,pass,pass,fail,fail"),
    (10, "Slate", "pass,pass,pass,fail,pass"),
    (10, "Slate", "pass,pass,pass,pass,fail"),
    (10, "Slate", "pass,pass,pass,pass,pass"),
  ])

  expected = """
    80 laptops: 70 failing, 0 with no failure but a check that never ran, 10 passed

    Laptops  Not fully checked  By chance  Failures                                                         Commonest model
         10                  0        2.5  Camera                                                           Slate (10)
         10                  0        2.5  Battery                                                          Slate (10)
         10                  0        2.5  Camera + Battery                                                 Slate (10)
         10                  0        2.5  TPM + Encryption + Enrollment (above chance)                     Slate (10)
         10                  0        2.5  TPM + Encryption + Enrollment + Camera (above chance)            Slate (10)
         10                  0        2.5  TPM + Encryption + Enrollment + Battery (above chance)           Slate (10)
         10                  0        2.5  TPM + Encryption + Enrollment + Camera + Battery (above chance)  Slate (10)

    Clears  Still need a check run  Fix, in this order
        10                       0  Camera
        20                       0  Battery
         0                       0  TPM
         0                       0  Encryption
        40                       0  Enrollment

    """
  with_tool(() => {
    expect run_command("- --text", input) == CommandResult { stdout: expected }
    expect run_command("- --top 1 --text", input).stdout
      .contains(" 6 other combinations, 4 above chance\n")
  })
}

test "a check that fails on all of one model doesn't add to another's chance" with scenarios {
  input = file_of("Camera,Stylus", [
    (720, "Slate", "pass,fail"),
    (180, "Slate", "fail,fail"),
    (80, "Tern", "pass,n/a"),
    (20, "Tern", "fail,n/a"),
  ])

  expected = """
    1,000 laptops: 920 failing, 0 with no failure but a check that never ran, 80 passed

    Laptops  Not fully checked  By chance  Failures         Commonest model
        720                  0        720  Stylus           Slate (720)
        180                  0        180  Camera + Stylus  Slate (180)
         20                  0       20.0  Camera           Tern (20)

    Clears  Still need a check run  Fix, in this order
       720                       0  Stylus
       200                       0  Camera

    """
  with_tool(() => {
    expect run_command("- --text", input) == CommandResult { stdout: expected }

    // 100 Terns and one Slate would get past Stylus, and a fifth of them would fail Camera.
    one_passes = input.replace("L900,Slate,1,fail,fail", "L900,Slate,1,fail,pass")
    expect run_command("- --text", one_passes).stdout.contains(" 20.2  Camera  ")
  })
}

test "a check that fails on all of one model doesn't hide a pair on another" with scenarios {
  input = file_of("Wi-Fi,Bluetooth,Stylus", [
    (810, "Slate", "pass,pass,fail"),
    (90, "Slate", "fail,fail,fail"),
    (90, "Tern", "pass,pass,n/a"),
    (10, "Tern", "fail,fail,n/a"),
  ])

  expected = """
    1,000 laptops: 910 failing, 0 with no failure but a check that never ran, 90 passed

    Laptops  Not fully checked  By chance  Failures                                   Commonest model
        810                  0        729  Stylus                                     Slate (810)
         90                  0        9.0  Wi-Fi + Bluetooth + Stylus (above chance)  Slate (90)
         10                  0        1.0  Wi-Fi + Bluetooth (above chance)           Tern (10)

    Clears  Still need a check run  Fix, in this order
       810                       0  Stylus
         0                       0  Wi-Fi
       100                       0  Bluetooth

    """
  with_tool(() => {
    expect run_command("- --text", input) == CommandResult { stdout: expected }
  })
}

test "a check that fails wherever it isn't blank doesn't add to another's chance" with scenarios {
  input = file_of("Stylus,Camera", [
    (72, "Slate", "fail,pass"),
    (18, "Slate", "fail,fail"),
    (8, "Slate", ",pass"),
    (2, "Slate", ",fail"),
  ])

  expected = """
    100 laptops: 92 failing, 8 with no failure but a check that never ran, 0 passed

    Laptops  Not fully checked  By chance  Failures         Commonest model
         72                  0       72.0  Stylus           Slate (72)
         18                  0       18.0  Stylus + Camera  Slate (18)
          2                  2        2.0  Camera           Slate (2)

    Clears  Still need a check run  Fix, in this order
        72                       0  Stylus
        18                       2  Camera

    """
  with_tool(() => {
    expect run_command("- --text", input) == CommandResult { stdout: expected }
  })
}

test "a model without a check can pass and be cleared" with scenarios {
  input = """
    laptop,model,attempt,Wi-Fi,Camera,Battery
    T1,Tern 14,1,pass,n/a,fail
    T2,Tern 14,1,pass,n/a,fail
    T3,Tern 14,1,pass,n/a,fail
    T4,Tern 14,1,pass,n/a,pass
    S1,Slate 11,1,fail,pass,pass
    S2,Slate 11,1,pass,pass,pass
    S3,Slate 11,1,pass,fail,fail
    S4,Slate 11,1,pass,pass,pass
    """
  expected = """
    8 laptops: 5 failing, 0 with no failure but a check that never ran, 3 passed

    Laptops  Not fully checked  By chance  Failures          Commonest model
          3                  0        3.5  Battery           Tern 14 (3)
          1                  0        0.4  Wi-Fi             Slate 11 (1)
          1                  0        0.2  Camera + Battery  Slate 11 (1)

    Clears  Still need a check run  Fix, in this order
         3                       0  Battery
         1                       0  Wi-Fi
         1                       0  Camera

    """
  with_tool(() => {
    expect run_command("- --text", input) == CommandResult { stdout: expected }
  })
}

test "a blank still means never ran, on a model whose other laptops say n/a" with scenarios {
  input = """
    laptop,model,attempt,Wi-Fi,Camera,Battery
    T1,Tern 14,1,fail,fail,fail
    T1,Tern 14,2,pass,N/A,fail
    T2,Tern 14,1,pass,,fail
    T3,Tern 14,1,,n/a,fail
    T4,Tern 14,1,pass,Not Applicable,pass
    T5,Tern 14,1,pass,,pass
    S1,Slate 11,1,fail,pass,pass
    """
  expected = """
    5 laptops: 3 failing, 1 with no failure but a check that never ran, 1 passed

    Laptops  Not fully checked  By chance  Failures  Commonest model
          3                  2        3.0  Battery   Tern 14 (3)

    Clears  Still need a check run  Fix, in this order
         1                       2  Battery

    """
  with_tool(() => {
    expect run_command("- --text --model 'tern 14'", input) == CommandResult { stdout: expected }
  })
}

test "--model counts one model, which has to exist" with scenarios {
  with_tool(() => {
    expect run_command("in.csv --model TERN --text").stdout
      .starts_with("5 laptops: 3 failing, 1 with")
    expect run_command("in.csv --model tern").stdout
      .contains(">Which failures come together: Tern<")
    expect run_command("in.csv").stdout.contains(">Which failures come together<")
    expect run_command("in.csv --model Wren") == refused("no laptop has the model 'Wren'")
  })
}

test "--model finds a name that was pasted with a direction mark" with scenarios {
  input = "laptop,model,attempt,TPM\nA1,Tern\u{200e},1,fail\nA2,Slate,1,pass\n"
  with_tool(() => {
    expect run_command("- --text --model {each("Tern\u{200e}", "tern")}", input).stdout
      .starts_with("1 laptop: 1 failing")
  })
}

test "an invisible character doesn't make a second laptop or model" with scenarios {
  // A row that's appended from another file may begin with that file's byte-order mark.
  input =
    "laptop,model,attempt,TPM\nA1,Tern,1,fail\n\u{feff}A1,Tern,2,pass\nA2,Tern\u{200e},1,fail\n"
  with_tool(() => {
    expect run_command(each("- --text", "- --text --model Tern"), input).stdout
      .starts_with("2 laptops: 1 failing")
  })
}

test "a laptop can't pass with every check n/a" with scenarios {
  input = "laptop,model,attempt,Wi-Fi,Enrollment\nS1,Slate 11,1,fail,pass\nT1,Tern 14,1,n/a,n/a\n"
  with_tool(() => {
    expect run_command("- --text", input)
      == refused("line 3: every check is n/a, but at least one must apply")
  })
}

test "n/a can't excuse a check that the same model ran, whatever --model says" with scenarios {
  input = """
    laptop,model,attempt,Wi-Fi,Enrollment
    S1,Slate 11,1,fail,n/a
    T1,Tern 14,1,fail,pass
    S2,Slate 11,1,pass,pass
    """
  refusal = refused(
    "lines 2 and 4 disagree about whether Enrollment applies to the model "
      + "'Slate 11', so leave it blank if it couldn't run"
  )

  with_tool(() => {
    expect run_command(each("- --text --model 'Tern 14'", "-", "- --model Wren"), input) == refusal
  })
}

test "only latest attempts can dispute n/a, however the model is spelled" with scenarios {
  input = "laptop,model,attempt,TPM,Camera\nA,Tern,1,pass,fail\nB,TERN ,1,pass,n/a\n"
  with_tool(() => {
    expect run_command("-", input).stderr
      .starts_with("together: lines 2 and 3 disagree about whether")
    retried = each("A,Tern,2,pass,n/a\n", "B,Tern,2,pass,pass\n", "A,Tern,2,pass,\n")
    expect run_command("-", input + retried).exit_code == 0
  })
}

test "007 and 7 are two laptops" with scenarios {
  input = """
    laptop,model,attempt,Wi-Fi,Enrollment
    007,Slate 11,1,fail,pass
    7,Slate 11,2,pass,pass
    """
  expected = """
    2 laptops: 1 failing, 0 with no failure but a check that never ran, 1 passed

    Laptops  Not fully checked  By chance  Failures  Commonest model
          1                  0        1.0  Wi-Fi     Slate 11 (1)

    Clears  Still need a check run  Fix, in this order
         1                       0  Wi-Fi

    """
  with_tool(() => {
    expect run_command("- --text", input) == CommandResult { stdout: expected }
  })
}

test "bad data exits with 1, and a bad command line with 2" with scenarios {
  with_tool(() => {
    expect run_command("-", input: "laptop,model,attempt,TPM\nA1,,1,pass\n")
      == refused("line 2: the model is blank")
    expect run_command("-", input: "{results}\nB5,Tern,1,pass,pass,pass")
      == refused("lines 11 and 12 disagree about a laptop's latest attempt")

    expect run_command("-", input: "{results}\nB5,Slate,2,pass,pass,pass")
      == refused("lines 11 and 12 give one laptop two models")

    expect run_command("x") == refused("\"x\": no such file or folder", exit_code: 2)
    expect run_command("in.csv --top 0").exit_code == 2
    expect run_command("").exit_code == 2
    expect run_command("--help").stdout.contains("(at least 1) (15 by default)")
    expect run_command("--help").stdout.contains("usage")
    expect run_command("in.csv --top {Int.max_value()}") == run_command("in.csv")
  })
}

test "--out saves the chart, and bad data leaves the old one" with scenarios {
  with_tool(() => {
    chart = run_command("in.csv").stdout
    expect run_command("in.csv -o chart.svg") == CommandResult {}
    expect read_file("chart.svg") == chart
    expect run_command("- -o chart.svg", input: "nonsense").exit_code == 1
    expect read_file("chart.svg") == chart
    expect run_command("in.csv -o missing/chart.svg").exit_code == 3
  })
}

test "--out can't replace the input" with scenarios {
  with_tool(() => {
    expect run_command("in.csv -o ./in.csv") == refused("--out names the input file", exit_code: 2)
    expect read_file("in.csv") == results
  })
}

test "whatever fails, the saved chart is the old one or the new one" with scenarios {
  with_tool(() => {
    write_file("chart.svg", "old")
    check_all_or_nothing("in.csv -o chart.svg")
  })
}

test "a reader that goes away ends the tool with 141" with scenarios {
  with_tool(() => {
    process = start_command("in.csv")
    process.close_output()
    expect process.wait_for_exit(1m) == 141
  })
}

const two_models = """
  laptop,model,attempt,Wi-Fi,Bluetooth,Battery,Enrollment
  T1,Tern 14,1,fail,fail,pass,
  T2,Tern 14,1,fail,fail,pass,
  T3,Tern 14,1,fail,fail,pass,
  T4,Tern 14,1,fail,fail,fail,
  T5,Tern 14,1,pass,fail,pass,pass
  S1,Slate 11,1,pass,pass,fail,pass
  S2,Slate 11,1,pass,pass,fail,pass
  S3,Slate 11,1,fail,fail,fail,
  S4,Slate 11,1,pass,pass,fail,fail
  S5,Slate 11,1,pass,pass,pass,
  S6,Slate 11,1,pass,pass,pass,pass
  """

const own_fixes = """
  fix,check,model
  Tern driver,Wi-Fi,Tern 14
  Tern driver,Bluetooth,Tern 14
  Tern driver,Enrollment,Tern 14
  Slate battery,Battery,Slate 11
  New battery,Battery,
  Enroll again,Enrollment,
  """

test "plans with the technicians' own fixes" with scenarios {
  expected = """
    11 laptops: 9 failing, 1 with no failure but a check that never ran, 1 passed

    Laptops  Not fully checked  By chance  Failures                     Commonest model
          3                  3        1.5  Wi-Fi + Bluetooth            Tern 14 (3)
          2                  0        1.0  Battery                      Slate 11 (2)
          2                  2        1.2  Wi-Fi + Bluetooth + Battery  Slate 11 (1)
          1                  0        1.4  Bluetooth                    Tern 14 (1)
          1                  0        0.5  Battery + Enrollment         Slate 11 (1)

    Clears  Still need a check run  Apply to  Fix, in this order
         2                       0         5  New battery
         1                       4         5  Tern driver
         1                       0         1  Enroll again

    Also consider: Tern driver, which alone would leave 4 laptops with no known failure
    No fix for 1 laptop: Wi-Fi (1), Bluetooth (1)
    Not needed: Slate battery

    """
  with_tool(() => {
    write_file("results.csv", two_models)
    write_file("fixes.csv", own_fixes)
    expect run_command("results.csv --fixes fixes.csv --text") == CommandResult { stdout: expected }
    expect run_command("results.csv --fixes - --text", input: own_fixes).stdout == expected
  })
}

test "fixes are matched like the results, and --model leaves some not needed" with scenarios {
  input = """
    laptop,model,attempt,TPM,Encryption,Camera,Updates
    W1,Wren Flip,1,fail,fail,n/a,pass
    W2,Wren Flip,1,fail,fail,n/a,pass
    W3,Wren Flip,1,pass,fail,n/a,fail
    W4,Wren Flip,1,fail,pass,n/a,fail
    W5,Wren Flip,1,pass,pass,n/a,pass
    H1,Heron 13,1,pass,pass,fail,pass
    H2,Heron 13,1,pass,pass,fail,pass
    H3,Heron 13,1,pass,pass,fail,pass
    """
  listed = """
    Model,Fix,Check
    ,Lid cable,Camera
    wren  flip,Firmware,tpm
    ,Run updates,Updates
    ,Reimage,Encryption
    ,Reimage,Updates
    WREN FLIP,firmware,Encryption
    """
  expected = """
    5 laptops: 4 failing, 0 with no failure but a check that never ran, 1 passed

    Laptops  Not fully checked  By chance  Failures              Commonest model
          2                  0        1.1  TPM + Encryption      Wren Flip (2)
          1                  0        0.5  TPM + Updates         Wren Flip (1)
          1                  0        0.5  Encryption + Updates  Wren Flip (1)

    Clears  Still need a check run  Apply to  Fix, in this order
         2                       0         4  Firmware
         2                       0         2  Run updates

    Not needed: Lid cable, Reimage

    """
  with_tool(() => {
    write_file("fixes.csv", listed)
    expect run_command("- --fixes fixes.csv --model 'Wren Flip' --text", input)
      == CommandResult { stdout: expected }
  })
}

test "an empty plan has no table, and with no failures there are only the totals" with scenarios {
  input = """
    laptop,model,attempt,Wi-Fi,Battery
    S1,Slate 11,1,fail,pass
    S2,Slate 11,1,fail,pass
    S3,Slate 11,1,fail,fail
    S4,Slate 11,1,pass,pass
    S5,Slate 11,1,pass,pass
    """
  expected = """
    5 laptops: 3 failing, 0 with no failure but a check that never ran, 2 passed

    Laptops  Not fully checked  By chance  Failures         Commonest model
          2                  0        2.4  Wi-Fi            Slate 11 (2)
          1                  0        0.6  Wi-Fi + Battery  Slate 11 (1)

    No fix for 3 laptops: Wi-Fi (3), Battery (1)
    Not needed: Tern driver

    """
  with_tool(() => {
    write_file("fixes.csv", "fix,check,model\nTern driver,Wi-Fi,Tern 14\n")
    expect run_command("- --fixes fixes.csv --text", input) == CommandResult { stdout: expected }
    expect run_command("- --fixes fixes.csv --text", input.replace("fail", "pass")).stdout
      == "5 laptops: 0 failing, 0 with no failure but a check that never ran, 5 passed\n"
  })
}

const two_slates = """
  laptop,model,attempt,Wi-Fi,Battery
  S3,Slate 11,1,fail,fail
  S4,Slate 11,1,pass,pass
  """

test "a mistake in the fixes names the file and the line" with scenarios {
  with_tool(() => {
    write_file("fixes.csv", "fix,check,model\nNew battery,Battery,\nDriver,WiFi,\n")
    expect run_command("- --fixes fixes.csv", input: two_slates)
      == refused("fixes.csv: line 3: the results have no check named 'WiFi'")

    expect run_command("in.csv --fixes -", input: "fix,check\n")
      == refused("standard input: line 1: the headings must be just fix, check and model")

    expect run_command("in.csv --fixes x") == refused("\"x\": no such file or folder", exit_code: 2)
    expect run_command("- --fixes -", input: two_slates).exit_code == 2
  })
}

test "--out can't replace the fixes" with scenarios {
  listed = "fix,check,model\nNew battery,Battery,\n"
  with_tool(() => {
    write_file("fixes.csv", listed)
    expect run_command("- --fixes fixes.csv {each("", "--list ")}-o fixes.csv", input: two_slates)
      == refused("--out names the file of fixes", exit_code: 2)
    expect read_file("fixes.csv") == listed
  })
}

test "lists the work for the technicians' own fixes, whatever --top says" with scenarios {
  expected = """
    laptop,model,step,outcome,apply,run,no fix
    S1,Slate 11,1,cleared,New battery,,
    S2,Slate 11,1,cleared,New battery,,
    T1,Tern 14,2,needs a check run,Tern driver,Enrollment,
    T2,Tern 14,2,needs a check run,Tern driver,Enrollment,
    T3,Tern 14,2,needs a check run,Tern driver,Enrollment,
    T4,Tern 14,2,needs a check run,New battery + Tern driver,Enrollment,
    T5,Tern 14,2,cleared,Tern driver,,
    S4,Slate 11,3,cleared,New battery + Enroll again,,
    S3,Slate 11,,still failing,New battery,Enrollment,Wi-Fi + Bluetooth
    S5,Slate 11,,needs a check run,,Enrollment,

    """
  with_tool(() => {
    write_file("results.csv", two_models)
    write_file("fixes.csv", own_fixes)
    expect run_command("results.csv --fixes fixes.csv --list --top 1")
      == CommandResult { stdout: expected }
    expect run_command("results.csv --fixes fixes.csv --list -o work.csv") == CommandResult {}
    expect read_file("work.csv") == expected
  })
}

test "without --fixes, the work list has a fix for each check" with scenarios {
  input = """
    laptop,model,attempt,Wi-Fi,"Camera, front",Battery
    a7,Slate 11,1,fail,fail,fail
    B2,Slate 11,1,,pass,pass
    C3,Tern 14,1,fail,n/a,fail
    D4,Tern 14,1,pass,n/a,fail
    A7,slate 11,2,pass,pass,fail
    E5,Slate 11,1,,fail,pass
    F6,Tern 14,1,fail,n/a,pass
    F6,Tern 14,2,pass,n/a,pass
    """
  expected = """
    laptop,model,step,outcome,apply,run,no fix
    D4,Tern 14,1,cleared,Battery,,
    A7,Slate 11,1,cleared,Battery,,
    C3,Tern 14,2,cleared,Battery + Wi-Fi,,
    E5,Slate 11,3,needs a check run,"Camera, front",Wi-Fi,
    B2,Slate 11,,needs a check run,,Wi-Fi,

    """
  with_tool(() => {
    expect run_command("- --list", input) == CommandResult { stdout: expected }
    expect run_command("- --list --model 'tern 14'", input).stdout.lines()[1..]
      == ["D4,Tern 14,1,cleared,Battery,,", "C3,Tern 14,2,cleared,Battery + Wi-Fi,,"]
  })
}

test "the work list keeps names whole, and tidies them as the chart does" with scenarios {
  long = "Windows management enrollment - second stage"
  input = "laptop,model,attempt,{long}\n\" Cart\u{1b}  \"\"B\"\"\n007 \",Slate; 11,1,fail\n"
  with_tool(() => {
    expect run_command("- --list", input).stdout.lines()[1..]
      == ["\"Cart \"\"B\"\" 007\",Slate; 11,1,cleared,{long},,"]
  })
}

test "with no failures, the work list has just the checks to run" with scenarios {
  input = "laptop,model,attempt,TPM,Camera\nA,Tern,1,pass,n/a\n"
  headings = "laptop,model,step,outcome,apply,run,no fix\n"
  with_tool(() => {
    expect run_command("- --list", input).stdout == headings
    expect run_command("- --list", input + "B,Tern,1,,\n").stdout
      == "{headings}B,Tern,,needs a check run,,TPM + Camera,\n"
  })
}

test "--list and --text don't go together" with scenarios {
  with_tool(() => {
    expect run_command("- --list --text", input: two_slates)
      == refused("--list and --text can't be used together", exit_code: 2)
  })
}

const district = """
  laptop,School,model,attempt,Wi-Fi,Bluetooth,Battery
  L1,North High,Tern 14,1,fail,fail,fail
  L2,"Oak, Lower",Slate 11,1,pass,pass,fail
  L3,north  high,Tern 14,1,fail,fail,pass
  L4,"Oak, Lower",Slate 11,1,pass,pass,fail
  L5,,Slate 11,1,pass,pass,fail
  L1,North High,Tern 14,2,fail,fail,pass
  L6,NORTH HIGH,Slate 11,1,pass,pass,fail
  L7,North High,Tern 14,1,fail,,pass
  L8,North High,Slate 11,1,pass,pass,pass
  L9,"Oak, Lower",Slate 11,1,pass,,pass
  L10,North High,Slate 11,1,pass,pass,pass
  L11,North High,Tern 14,1,pass,pass,pass
  """

test "the district counts every laptop, even with a blank school" with scenarios {
  expected = """
    11 laptops: 7 failing, 1 with no failure but a check that never ran, 3 passed

    Laptops  Not fully checked  By chance  Failures           Commonest model
          4                  0        2.3  Battery            Slate 11 (4)
          2                  0        0.2  Wi-Fi + Bluetooth  Tern 14 (2)
          1                  1        1.9  Wi-Fi              Tern 14 (1)

    Clears  Still need a check run  Fix, in this order
         4                       0  Battery
         0                       1  Wi-Fi
         2                       0  Bluetooth

    """
  with_tool(() => {
    expect run_command("- --text", input: district) == CommandResult { stdout: expected }
    expect run_command("- --text", input: "{district}\nL5,Elm,Slate 11,1,pass,pass,fail")
      == refused("lines 6 and 14 disagree about a laptop's school")
  })
}

const district_fixes = """
  fix,check,model
  New battery,Battery,
  Tern driver,Wi-Fi,Tern 14
  Tern driver,Bluetooth,Tern 14
  """

test "the work list says where each laptop is" with scenarios {
  expected = """
    laptop,model,school,step,outcome,apply,run,no fix
    L2,Slate 11,"Oak, Lower",1,cleared,New battery,,
    L4,Slate 11,"Oak, Lower",1,cleared,New battery,,
    L5,Slate 11,,1,cleared,New battery,,
    L6,Slate 11,North High,1,cleared,New battery,,
    L3,Tern 14,North High,2,cleared,Tern driver,,
    L1,Tern 14,North High,2,cleared,Tern driver,,
    L7,Tern 14,North High,2,needs a check run,Tern driver,Bluetooth,
    L9,Slate 11,"Oak, Lower",,needs a check run,,Bluetooth,

    """
  with_tool(() => {
    write_file("fixes.csv", district_fixes)
    expect run_command("- --fixes fixes.csv --list", input: district)
      == CommandResult { stdout: expected }
  })
}

test "the work list has the school column even if no laptop has a school" with scenarios {
  input = "laptop,model,attempt,TPM,school\n"
  headings = "laptop,model,school,step,outcome,apply,run,no fix\n"
  with_tool(() => {
    expect run_command("- --list", input).stdout == headings
    expect run_command("- --list", input + "A,Tern,1,fail,\n").stdout
      == "{headings}A,Tern,,1,cleared,TPM,,\n"
  })
}

test "--school counts one school's laptops, however it's spelled" with scenarios {
  expected = """
    7 laptops: 4 failing, 0 with no failure but a check that never ran, 3 passed

    Laptops  Not fully checked  By chance  Failures           Commonest model
          2                  0        0.6  Wi-Fi + Bluetooth  Tern 14 (2)
          1                  1        2.6  Wi-Fi              Tern 14 (1)
          1                  0        0.4  Battery            Slate 11 (1)

    Clears  Still need a check run  Fix, in this order
         1                       0  Battery
         0                       1  Wi-Fi
         2                       0  Bluetooth

    """
  with_tool(() => {
    school = each("north high", " NORTH  High\u{200e}")
    expect run_command("- --school '{school}' --text", input: district)
      == CommandResult { stdout: expected }
  })
}

test "--school goes with --fixes, --list and --model" with scenarios {
  own_plan = """
    laptop,model,school,step,outcome,apply,run,no fix
    L3,Tern 14,North High,1,cleared,Tern driver,,
    L1,Tern 14,North High,1,cleared,Tern driver,,
    L7,Tern 14,North High,1,needs a check run,Tern driver,Bluetooth,
    L6,Slate 11,North High,2,cleared,New battery,,

    """
  one_model = """
    laptop,model,school,step,outcome,apply,run,no fix
    L6,Slate 11,North High,1,cleared,Battery,,

    """
  with_tool(() => {
    write_file("fixes.csv", district_fixes)
    expect run_command("- --school 'North High' --fixes fixes.csv --list", input: district)
      == CommandResult { stdout: own_plan }
    expect run_command("- --school 'North High' --model 'Slate 11' --list", input: district)
      == CommandResult { stdout: one_model }
  })
}

test "--school needs the column, and a laptop that's left" with scenarios {
  with_tool(() => {
    expect run_command("- --school 'Elm Middle' --text", input: district)
      == refused("no laptop is at the school 'Elm Middle'")
    expect run_command("- --school 'Oak, Lower' --model 'Tern 14' --text", input: district)
      == refused("no laptop at the school 'Oak, Lower' has the model 'Tern 14'")
    expect run_command("- --school Elm --model Wren", input: district)
      == refused("no laptop at the school 'Elm' has the model 'Wren'")
    expect run_command("- --school '' --list", input: district)
      == refused("no laptop is at the school ''")

    input = "laptop,model,attempt,Wi-Fi\nL1,Tern 14,1,fail\n"
    expect run_command("- --school 'North High' --text", input)
      == refused("the 'school' column is missing, so --school can't be used")
  })
}

test "a laptop that has moved counts only at its latest school" with scenarios {
  input = """
    laptop,school,model,attempt,TPM
    A,Oak,Tern,1,fail
    A,Elm,Tern,2,pass
    B,oak,Tern,2,fail
    B,Ash,Tern,1,pass
    C,Oak,Tern,1,fail
    C,,Tern,2,fail
    """
  with_tool(() => {
    expect run_command("- --school Oak --list", input).stdout.lines()[1..]
      == ["B,Tern,Oak,1,cleared,TPM,,", "C,Tern,Oak,1,cleared,TPM,,"]
    expect run_command("- --school Elm --text", input).stdout.starts_with("1 laptop: 0 failing")
    expect run_command("- --school Ash", input) == refused("no laptop is at the school 'Ash'")
  })
}

test "a retry with no school stays on its school's list" with scenarios {
  input = """
    laptop,school,model,attempt,Wi-Fi,Battery
    L1,,Tern,2,fail,pass
    L1,North,Tern,1,fail,fail
    L2,North,Tern,1,fail,pass
    L2,,Tern,3,pass,fail
    L2,Oak,Tern,2,fail,fail
    L3,,Tern,1,fail,pass
    L4,Oak,Tern,1,fail,fail
    L4,North,Tern,2,fail,
    L5,North,Tern,1,pass,pass
    """
  at_north = """
    laptop,model,school,step,outcome,apply,run,no fix
    L1,Tern,North,1,cleared,Wi-Fi,,
    L4,Tern,North,1,needs a check run,Wi-Fi,Battery,

    """
  everywhere = """
    laptop,model,school,step,outcome,apply,run,no fix
    L1,Tern,North,1,cleared,Wi-Fi,,
    L3,Tern,,1,cleared,Wi-Fi,,
    L4,Tern,North,1,needs a check run,Wi-Fi,Battery,
    L2,Tern,Oak,2,cleared,Battery,,

    """
  with_tool(() => {
    expect run_command("- --school North --list", input) == CommandResult { stdout: at_north }
    expect run_command("- --list", input) == CommandResult { stdout: everywhere }
  })
}

test "one school's laptop can't hide another's of the same name" with scenarios {
  input = """
    laptop,school,model,attempt,Wi-Fi
    Cart 1,North,Tern,1,fail
    Cart 2,North,Tern,1,pass
    Cart 1,Oak,Tern,1,fail
    Cart 1,Oak,Tern,2,pass
    """
  with_tool(() => {
    expect run_command(each("- --school North --list", "-"), input)
      == refused("lines 2 and 4 disagree about a laptop's school")
  })
}

test "a curly apostrophe or a dash doesn't make a second name" with scenarios {
  input = """
    laptop,school,model,attempt,Wi-Fi,Battery
    A-1,St. Mary's,Tern-14,1,fail,fail
    A-2,St. Mary’s,Tern–14,1,fail,pass
    A–1,St. Mary’s,Tern-14,2,pass,fail
    A1,St. Mary's,Tern-14,1,fail,pass
    A-3,St. Marys,Tern-14,1,fail,pass
    A-4,St. Mary‘s,Tern‑14,1,pass,pass
    """
  listed = """
    fix,check,model
    Vendor's driver,Wi–Fi,Tern—14
    New battery,Battery,
    Vendor’s driver,Wi-Fi,Slate
    """
  work = """
    laptop,model,school,step,outcome,apply,run,no fix
    A-2,Tern-14,St. Mary's,1,cleared,Vendor's driver,,
    A1,Tern-14,St. Mary's,1,cleared,Vendor's driver,,
    A–1,Tern-14,St. Mary's,2,cleared,New battery,,

    """
  text = """
    4 laptops: 3 failing, 0 with no failure but a check that never ran, 1 passed

    Laptops  Not fully checked  By chance  Failures  Commonest model
          2                  0        1.5  Wi-Fi     Tern-14 (2)
          1                  0        0.5  Battery   Tern-14 (1)

    Clears  Still need a check run  Apply to  Fix, in this order
         2                       0         2  Vendor's driver
         1                       0         1  New battery

    """
  with_tool(() => {
    write_file("fixes.csv", listed)
    expect run_command("- --school \"St. Mary's\" --fixes fixes.csv --list", input)
      == CommandResult { stdout: work }
    expect run_command("- --school 'st. mary’s' --model Tern−14 --fixes fixes.csv --text", input)
      == CommandResult { stdout: text }
  })
}

test "n/a can't excuse a check that the same model ran at another school" with scenarios {
  input = "laptop,school,model,attempt,TPM,Camera\nA,Oak,Tern,1,pass,n/a\nB,Elm,Tern,1,pass,fail\n"
  with_tool(() => {
    expect run_command("- --school Oak", input) == refused(
      "lines 2 and 3 disagree about whether Camera applies to the model 'Tern', "
        + "so leave it blank if it couldn't run"
    )
  })
}

test "the title names the school that was asked for, as the file spells it" with scenarios {
  with_tool(() => {
    expect run_command("- --school 'NORTH HIGH'", input: district).stdout
      .contains(">Which failures come together: North High</text>")
    expect run_command("- --school 'north high' --model 'tern 14'", input: district).stdout
      .contains(">Which failures come together: Tern 14 at North High</text>")
    expect run_command("-", input: district).stdout.contains(">Which failures come together</text>")
  })
}
