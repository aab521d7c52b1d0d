// Planning with the technicians' own fixes.
import server/scenarios { CommandResult, run_command, write_file }
import ../main { with_tool }

pub const two_models = """
  laptop,model,attempt,Wi-Fi,Bluetooth,Battery,Enrollment
  T1,Tern 14,1,fail,fail,pass,
  T2,Tern 14,1,fail,fail,pass,
  T3,Tern 14,1,fail,fail,pass,
  T4,Tern 14,1,fail,fail,fail,
  T5,Tern 14,1,pass,fail,pass,pass
  S1,Slate 11,1,pass,pass,fail,pass
  S2,Slate 11,1,pass,pass,fail,pass
  S3,Slate 11,1,fail,fail,fail,
  S4,Slate 11,1,pass,pass,fail,fail
  S5,Slate 11,1,pass,pass,pass,
  S6,Slate 11,1,pass,pass,pass,pass
  """

pub const own_fixes = """
  fix,check,model
  Tern driver,Wi-Fi,Tern 14
  Tern driver,Bluetooth,Tern 14
  Tern driver,Enrollment,Tern 14
  Slate battery,Battery,Slate 11
  New battery,Battery,
  Enroll again,Enrollment,
  """

test "plans with the technicians' own fixes" with scenarios {
  expected = """
    11 laptops: 9 failing, 1 with no failure but a check that never ran, 1 passed

    Laptops  Not fully checked  By chance  Failures                     Commonest model
          3                  3        1.5  Wi-Fi + Bluetooth            Tern 14 (3)
          2                  0        1.0  Battery                      Slate 11 (2)
          2                  2        1.2  Wi-Fi + Bluetooth + Battery  Slate 11 (1)
          1                  0        1.4  Bluetooth                    Tern 14 (1)
          1                  0        0.5  Battery + Enrollment         Slate 11 (1)

    Clears  Still need a check run  Apply to  Fix, in this order
         2                       0         5  New battery
         1                       4         5  Tern driver
         1                       0         1  Enroll again

    Also consider: Tern driver, which alone would leave 4 laptops with no known failure
    No fix for 1 laptop: Wi-Fi (1), Bluetooth (1)
    Not needed: Slate battery

    """
  with_tool(() => {
    write_file("results.csv", two_models)
    write_file("fixes.csv", own_fixes)
    expect run_command("results.csv --fixes fixes.csv --text") == CommandResult { stdout: expected }
    expect run_command("results.csv --fixes - --text", input: own_fixes).stdout == expected
  })
}

test "fixes are matched like the results, and --model leaves some not needed" with scenarios {
  input = """
    laptop,model,attempt,TPM,Encryption,Camera,Updates
    W1,Wren Flip,1,fail,fail,n/a,pass
    W2,Wren Flip,1,fail,fail,n/a,pass
    W3,Wren Flip,1,pass,fail,n/a,fail
    W4,Wren Flip,1,fail,pass,n/a,fail
    W5,Wren Flip,1,pass,pass,n/a,pass
    H1,Heron 13,1,pass,pass,fail,pass
    H2,Heron 13,1,pass,pass,fail,pass
    H3,Heron 13,1,pass,pass,fail,pass
    """
  listed = """
    Model,Fix,Check
    ,Lid cable,Camera
    wren  flip,Firmware,tpm
    ,Run updates,Updates
    ,Reimage,Encryption
    ,Reimage,Updates
    WREN FLIP,firmware,Encryption
    """
  expected = """
    5 laptops: 4 failing, 0 with no failure but a check that never ran, 1 passed

    Laptops  Not fully checked  By chance  Failures              Commonest model
          2                  0        1.1  TPM + Encryption      Wren Flip (2)
          1                  0        0.5  TPM + Updates         Wren Flip (1)
          1                  0        0.5  Encryption + Updates  Wren Flip (1)

    Clears  Still need a check run  Apply to  Fix, in this order
         2                       0         4  Firmware
         2                       0         2  Run updates

    Not needed: Lid cable, Reimage

    """
  with_tool(() => {
    write_file("fixes.csv", listed)
    expect run_command("- --fixes fixes.csv --model 'Wren Flip' --text", input)
      == CommandResult { stdout: expected }
  })
}

test "an empty plan has no table, and with no failures there are only the totals" with scenarios {
  input = """
    laptop,model,attempt,Wi-Fi,Battery
    S1,Slate 11,1,fail,pass
    S2,Slate 11,1,fail,pass
    S3,Slate 11,1,fail,fail
    S4,Slate 11,1,pass,pass
    S5,Slate 11,1,pass,pass
    """
  expected = """
    5 laptops: 3 failing, 0 with no failure but a check that never ran, 2 passed

    Laptops  Not fully checked  By chance  Failures         Commonest model
          2                  0        2.4  Wi-Fi            Slate 11 (2)
          1                  0        0.6  Wi-Fi + Battery  Slate 11 (1)

    No fix for 3 laptops: Wi-Fi (3), Battery (1)
    Not needed: Tern driver

    """
  with_tool(() => {
    write_file("fixes.csv", "fix,check,model\nTern driver,Wi-Fi,Tern 14\n")
    expect run_command("- --fixes fixes.csv --text", input) == CommandResult { stdout: expected }
    expect run_command("- --fixes fixes.csv --text", input.replace("fail", "pass")).stdout
      == "5 laptops: 0 failing, 0 with no failure but a check that never ran, 5 passed\n"
  })
}
