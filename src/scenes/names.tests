// Which spellings are the same name, in the files and the options.
import server/scenarios { CommandResult, run_command, write_file }
import ../main { with_tool }

test "--model finds a name that was pasted with a direction mark" with scenarios {
  input = "laptop,model,attempt,TPM\nA1,Tern\u{200e},1,fail\nA2,Slate,1,pass\n"
  with_tool(() => {
    expect run_command("- --text --model {each("Tern\u{200e}", "tern")}", input).stdout
      .starts_with("1 laptop: 1 failing")
  })
}

test "an invisible character doesn't make a second laptop or model" with scenarios {
  // A row that's appended from another file may begin with that file's byte-order mark.
  input =
    "laptop,model,attempt,TPM\nA1,Tern,1,fail\n\u{feff}A1,Tern,2,pass\nA2,Tern\u{200e},1,fail\n"
  with_tool(() => {
    expect run_command(each("- --text", "- --text --model Tern"), input).stdout
      .starts_with("2 laptops: 1 failing")
  })
}

test "a curly apostrophe or a dash doesn't make a second name" with scenarios {
  input = """
    laptop,school,model,attempt,Wi-Fi,Battery
    A-1,St. Mary's,Tern-14,1,fail,fail
    A-2,St. Mary’s,Tern–14,1,fail,pass
    A–1,St. Mary’s,Tern-14,2,pass,fail
    A1,St. Mary's,Tern-14,1,fail,pass
    A-3,St. Marys,Tern-14,1,fail,pass
    A-4,St. Mary‘s,Tern‑14,1,pass,pass
    """
  listed = """
    fix,check,model
    Vendor's driver,Wi–Fi,Tern—14
    New battery,Battery,
    Vendor’s driver,Wi-Fi,Slate
    """
  work = """
    laptop,model,school,step,outcome,apply,run,no fix
    A-2,Tern-14,St. Mary's,1,cleared,Vendor's driver,,
    A1,Tern-14,St. Mary's,1,cleared,Vendor's driver,,
    A–1,Tern-14,St. Mary's,2,cleared,New battery,,

    """
  text = """
    4 laptops: 3 failing, 0 with no failure but a check that never ran, 1 passed

    Laptops  Not fully checked  By chance  Failures  Commonest model
          2                  0        1.5  Wi-Fi     Tern-14 (2)
          1                  0        0.5  Battery   Tern-14 (1)

    Clears  Still need a check run  Apply to  Fix, in this order
         2                       0         2  Vendor's driver
         1                       0         1  New battery

    """
  with_tool(() => {
    write_file("fixes.csv", listed)
    expect run_command("- --school \"St. Mary's\" --fixes fixes.csv --list", input)
      == CommandResult { stdout: work }
    expect run_command("- --school 'st. mary’s' --model Tern−14 --fixes fixes.csv --text", input)
      == CommandResult { stdout: text }
  })
}

test "007 and 7 are two laptops" with scenarios {
  input = """
    laptop,model,attempt,Wi-Fi,Enrollment
    007,Slate 11,1,fail,pass
    7,Slate 11,2,pass,pass
    """
  expected = """
    2 laptops: 1 failing, 0 with no failure but a check that never ran, 1 passed

    Laptops  Not fully checked  By chance  Failures  Commonest model
          1                  0        1.0  Wi-Fi     Slate 11 (1)

    Clears  Still need a check run  Fix, in this order
         1                       0  Wi-Fi

    """
  with_tool(() => {
    expect run_command("- --text", input) == CommandResult { stdout: expected }
  })
}
