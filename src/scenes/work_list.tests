// The work list that --list gives.
import server/scenarios { CommandResult, read_file, run_command, write_file }
import ../main { with_tool }
import ./fixes { own_fixes, two_models }

test "lists the work for the technicians' own fixes, whatever --top says" with scenarios {
  expected = """
    laptop,model,step,outcome,apply,run,no fix
    S1,Slate 11,1,cleared,New battery,,
    S2,Slate 11,1,cleared,New battery,,
    T1,Tern 14,2,needs a check run,Tern driver,Enrollment,
    T2,Tern 14,2,needs a check run,Tern driver,Enrollment,
    T3,Tern 14,2,needs a check run,Tern driver,Enrollment,
    T4,Tern 14,2,needs a check run,New battery + Tern driver,Enrollment,
    T5,Tern 14,2,cleared,Tern driver,,
    S4,Slate 11,3,cleared,New battery + Enroll again,,
    S3,Slate 11,,still failing,New battery,Enrollment,Wi-Fi + Bluetooth
    S5,Slate 11,,needs a check run,,Enrollment,

    """
  with_tool(() => {
    write_file("results.csv", two_models)
    write_file("fixes.csv", own_fixes)
    expect run_command("results.csv --fixes fixes.csv --list --top 1")
      == CommandResult { stdout: expected }
    expect run_command("results.csv --fixes fixes.csv --list -o work.csv") == CommandResult {}
    expect read_file("work.csv") == expected
  })
}

test "without --fixes, the work list has a fix for each check" with scenarios {
  input = """
    laptop,model,attempt,Wi-Fi,"Camera, front",Battery
    a7,Slate 11,1,fail,fail,fail
    B2,Slate 11,1,,pass,pass
    C3,Tern 14,1,fail,n/a,fail
    D4,Tern 14,1,pass,n/a,fail
    A7,slate 11,2,pass,pass,fail
    E5,Slate 11,1,,fail,pass
    F6,Tern 14,1,fail,n/a,pass
    F6,Tern 14,2,pass,n/a,pass
    """
  expected = """
    laptop,model,step,outcome,apply,run,no fix
    D4,Tern 14,1,cleared,Battery,,
    A7,Slate 11,1,cleared,Battery,,
    C3,Tern 14,2,cleared,Battery + Wi-Fi,,
    E5,Slate 11,3,needs a check run,"Camera, front",Wi-Fi,
    B2,Slate 11,,needs a check run,,Wi-Fi,

    """
  with_tool(() => {
    expect run_command("- --list", input) == CommandResult { stdout: expected }
    expect run_command("- --list --model 'tern 14'", input).stdout.lines()[1..]
      == ["D4,Tern 14,1,cleared,Battery,,", "C3,Tern 14,2,cleared,Battery + Wi-Fi,,"]
  })
}

test "the work list keeps names whole, and tidies them as the chart does" with scenarios {
  long = "Windows management enrollment - second stage"
  input = "laptop,model,attempt,{long}\n\" Cart\u{1b}  \"\"B\"\"\n007 \",Slate; 11,1,fail\n"
  with_tool(() => {
    expect run_command("- --list", input).stdout.lines()[1..]
      == ["\"Cart \"\"B\"\" 007\",Slate; 11,1,cleared,{long},,"]
  })
}

test "with no failures, the work list has just the checks to run" with scenarios {
  input = "laptop,model,attempt,TPM,Camera\nA,Tern,1,pass,n/a\n"
  headings = "laptop,model,step,outcome,apply,run,no fix\n"
  with_tool(() => {
    expect run_command("- --list", input).stdout == headings
    expect run_command("- --list", input + "B,Tern,1,,\n").stdout
      == "{headings}B,Tern,,needs a check run,,TPM + Camera,\n"
  })
}

test "a spreadsheet's messy export gets a plain work list" with scenarios {
  rows = """
    ;;;;
    Wi-Fi;Attempt;LAPTOP;Camera;model
    FAILED;0;A1;not run;Tern, 14
    ;;;;
    Passed;10;B2;Failed;Slate 11
    failed;9;b2;passed;slate 11
    fail;0;a1;skipped;Tern, 14
    passed;1;C3;passed;Slate 11

    """
  expected = """
    laptop,model,step,outcome,apply,run,no fix
    B2,Slate 11,1,cleared,Camera,,
    A1,"Tern, 14",2,needs a check run,Wi-Fi,Camera,

    """
  with_tool(() => {
    expect run_command("- --list", input: "\u{feff}{rows.replace("\n", "\r\n")}")
      == CommandResult { stdout: expected }
  })
}
