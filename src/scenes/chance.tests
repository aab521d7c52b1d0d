// Counts by chance and highlights, as the command prints them.
import server/scenarios { CommandResult, run_command }
import ../main { with_tool }

// A file of results. Each group is a count of laptops, their model and their row of results.
fn file_of(checks: Str, groups: [(Size, Str, Str)]) -> Text {
  var input = "laptop,model,attempt,{checks}\n", id = 0
  for (count, model, outcomes) in groups {
    for _ in 0..count {
      id += 1
      input.add("L{id},{model},1,{outcomes}\n")
    }
  }

  input
}

test "a combination above chance is named, even in the remainder" with scenarios {
  input = file_of("Wi-Fi,Camera,Battery", [
    (5, "Slate", "fail,fail,pass"),
    (10, "Slate", "pass,pass,fail"),
    (185, "Slate", "pass,pass,pass"),
  ])

  with_tool(() => {
    expect run_command("- --text", input).stdout.contains("0.1  Wi-Fi + Camera (above chance)")
    expect run_command("- --top 1 --text", input).stdout
      .contains("1 other combination, 1 above chance\n")
  })
}

test "the remainder adds up its combinations, and those that aren't fully checked" with scenarios {
  input = file_of("TPM,Encryption,Battery", [
    (9, "Slate 11", "pass,pass,fail"),
    (4, "Wren Flip", "fail,fail,pass"),
    (1, "Wren Flip", "fail,pass,"),
    (66, "Slate 11", "pass,pass,pass"),
  ])

  expected = """
    80 laptops: 14 failing, 0 with no failure but a check that never ran, 66 passed

    Laptops  Not fully checked  By chance  Failures                              Commonest model
          9                  0        8.1  Battery                               Slate 11 (9)
          5                  1             2 other combinations, 1 above chance

    Clears  Still need a check run  Fix, in this order
         9                       0  Battery
         0                       1  TPM
         4                       0  Encryption

    """
  with_tool(() => {
    expect run_command("- --top 1 --text", input) == CommandResult { stdout: expected }
  })
}

test "a check that only runs if something failed doesn't make a highlight" with scenarios {
  input = file_of("Wi-Fi,Camera,Battery,Diagnostics", [
    (4, "Slate", "fail,fail,fail,fail"),
    (4, "Slate", "fail,fail,fail,pass"),
    (12, "Slate", "fail,fail,pass,fail"),
    (12, "Slate", "fail,fail,pass,pass"),
    (12, "Slate", "fail,pass,fail,fail"),
    (12, "Slate", "fail,pass,fail,pass"),
    (36, "Slate", "fail,pass,pass,fail"),
    (36, "Slate", "fail,pass,pass,pass"),
    (12, "Slate", "pass,fail,fail,fail"),
    (12, "Slate", "pass,fail,fail,pass"),
    (36, "Slate", "pass,fail,pass,fail"),
    (36, "Slate", "pass,fail,pass,pass"),
    (36, "Slate", "pass,pass,fail,fail"),
    (36, "Slate", "pass,pass,fail,pass"),
    (216, "Slate", "pass,pass,pass,"),
  ])

  expected = """
    512 laptops: 296 failing, 216 with no failure but a check that never ran, 0 passed

    Laptops  Not fully checked  By chance  Failures                                Commonest model
         36                  0       36.0  Wi-Fi                                   Slate (36)
         36                  0       36.0  Camera                                  Slate (36)
         36                  0       36.0  Battery                                 Slate (36)
         36                  0       20.6  Wi-Fi + Diagnostics                     Slate (36)
         36                  0       20.6  Camera + Diagnostics                    Slate (36)
         36                  0       20.6  Battery + Diagnostics                   Slate (36)
         12                  0       12.0  Wi-Fi + Camera                          Slate (12)
         12                  0       12.0  Wi-Fi + Battery                         Slate (12)
         12                  0       12.0  Camera + Battery                        Slate (12)
         12                  0       15.7  Wi-Fi + Camera + Diagnostics            Slate (12)
         12                  0       15.7  Wi-Fi + Battery + Diagnostics           Slate (12)
         12                  0       15.7  Camera + Battery + Diagnostics          Slate (12)
          4                  0        4.0  Wi-Fi + Camera + Battery                Slate (4)
          4                  0       12.0  Wi-Fi + Camera + Battery + Diagnostics  Slate (4)

    Clears  Still need a check run  Fix, in this order
        36                       0  Wi-Fi
        48                       0  Camera
        84                       0  Diagnostics
       128                       0  Battery

    """
  with_tool(() => {
    expect run_command("- --text", input) == CommandResult { stdout: expected }
    expect run_command("- --top 1 --text", input).stdout.contains(" 13 other combinations\n")
  })
}

test "stopping at the second failure doesn't make a highlight" with scenarios {
  input = file_of("Wi-Fi,Camera,Battery,Keyboard", [
    (128, "Slate", "fail,fail,,"),
    (64, "Slate", "fail,pass,fail,"),
    (32, "Slate", "fail,pass,pass,fail"),
    (32, "Slate", "fail,pass,pass,pass"),
    (64, "Slate", "pass,fail,fail,"),
    (32, "Slate", "pass,fail,pass,fail"),
    (32, "Slate", "pass,fail,pass,pass"),
    (32, "Slate", "pass,pass,fail,fail"),
    (32, "Slate", "pass,pass,fail,pass"),
    (32, "Slate", "pass,pass,pass,fail"),
    (32, "Slate", "pass,pass,pass,pass"),
  ])

  expected = """
    512 laptops: 480 failing, 0 with no failure but a check that never ran, 32 passed

    Laptops  Not fully checked  By chance  Failures            Commonest model
        128                128        128  Wi-Fi + Camera      Slate (128)
         64                 64       42.7  Wi-Fi + Battery     Slate (64)
         64                 64       42.7  Camera + Battery    Slate (64)
         32                  0       32.0  Wi-Fi               Slate (32)
         32                  0       32.0  Camera              Slate (32)
         32                  0       42.7  Battery             Slate (32)
         32                  0       54.0  Keyboard            Slate (32)
         32                  0       18.0  Wi-Fi + Keyboard    Slate (32)
         32                  0       18.0  Camera + Keyboard   Slate (32)
         32                  0       18.0  Battery + Keyboard  Slate (32)

    Clears  Still need a check run  Fix, in this order
        32                       0  Wi-Fi
        64                       0  Keyboard
        64                     128  Camera
        64                     128  Battery

    """
  with_tool(() => {
    expect run_command("- --text", input) == CommandResult { stdout: expected }
    expect run_command("- --top 1 --text", input).stdout.contains(" 9 other combinations\n")
  })
}

test "failures that come together don't get an unrelated pair highlighted" with scenarios {
  input = file_of("TPM,Encryption,Enrollment,Camera,Battery", [
    (10, "Slate", "fail,fail,fail,fail,fail"),
    (10, "Slate", "fail,fail,fail,fail,pass"),
    (10, "Slate", "fail,fail,fail,pass,fail"),
    (10, "Slate", "fail,fail,fail,pass,pass"),
    (10, "Slate", "pass,pass,pass,fail,fail"),
    (10, "Slate", "pass,pass,pass,fail,pass"),
    (10, "Slate", "pass,pass,pass,pass,fail"),
    (10, "Slate", "pass,pass,pass,pass,pass"),
  ])

  expected = """
    80 laptops: 70 failing, 0 with no failure but a check that never ran, 10 passed

    Laptops  Not fully checked  By chance  Failures                                                         Commonest model
         10                  0        2.5  Camera                                                           Slate (10)
         10                  0        2.5  Battery                                                          Slate (10)
         10                  0        2.5  Camera + Battery                                                 Slate (10)
         10                  0        2.5  TPM + Encryption + Enrollment (above chance)                     Slate (10)
         10                  0        2.5  TPM + Encryption + Enrollment + Camera (above chance)            Slate (10)
         10                  0        2.5  TPM + Encryption + Enrollment + Battery (above chance)           Slate (10)
         10                  0        2.5  TPM + Encryption + Enrollment + Camera + Battery (above chance)  Slate (10)

    Clears  Still need a check run  Fix, in this order
        10                       0  Camera
        20                       0  Battery
         0                       0  TPM
         0                       0  Encryption
        40                       0  Enrollment

    """
  with_tool(() => {
    expect run_command("- --text", input) == CommandResult { stdout: expected }
    expect run_command("- --top 1 --text", input).stdout
      .contains(" 6 other combinations, 4 above chance\n")
  })
}

test "a check that fails on all of one model doesn't add to another's chance" with scenarios {
  input = file_of("Camera,Stylus", [
    (720, "Slate", "pass,fail"),
    (180, "Slate", "fail,fail"),
    (80, "Tern", "pass,n/a"),
    (20, "Tern", "fail,n/a"),
  ])

  expected = """
    1,000 laptops: 920 failing, 0 with no failure but a check that never ran, 80 passed

    Laptops  Not fully checked  By chance  Failures         Commonest model
        720                  0        720  Stylus           Slate (720)
        180                  0        180  Camera + Stylus  Slate (180)
         20                  0       20.0  Camera           Tern (20)

    Clears  Still need a check run  Fix, in this order
       720                       0  Stylus
       200                       0  Camera

    """
  with_tool(() => {
    expect run_command("- --text", input) == CommandResult { stdout: expected }

    // 100 Terns and one Slate would get past Stylus, and a fifth of them would fail Camera.
    one_passes = input.replace("L900,Slate,1,fail,fail", "L900,Slate,1,fail,pass")
    expect run_command("- --text", one_passes).stdout.contains(" 20.2  Camera  ")
  })
}

test "a check that fails on all of one model doesn't hide a pair on another" with scenarios {
  input = file_of("Wi-Fi,Bluetooth,Stylus", [
    (810, "Slate", "pass,pass,fail"),
    (90, "Slate", "fail,fail,fail"),
    (90, "Tern", "pass,pass,n/a"),
    (10, "Tern", "fail,fail,n/a"),
  ])

  expected = """
    1,000 laptops: 910 failing, 0 with no failure but a check that never ran, 90 passed

    Laptops  Not fully checked  By chance  Failures                                   Commonest model
        810                  0        729  Stylus                                     Slate (810)
         90                  0        9.0  Wi-Fi + Bluetooth + Stylus (above chance)  Slate (90)
         10                  0        1.0  Wi-Fi + Bluetooth (above chance)           Tern (10)

    Clears  Still need a check run  Fix, in this order
       810                       0  Stylus
         0                       0  Wi-Fi
       100                       0  Bluetooth

    """
  with_tool(() => {
    expect run_command("- --text", input) == CommandResult { stdout: expected }
  })
}

test "a check that fails wherever it isn't blank doesn't add to another's chance" with scenarios {
  input = file_of("Stylus,Camera", [
    (72, "Slate", "fail,pass"),
    (18, "Slate", "fail,fail"),
    (8, "Slate", ",pass"),
    (2, "Slate", ",fail"),
  ])

  expected = """
    100 laptops: 92 failing, 8 with no failure but a check that never ran, 0 passed

    Laptops  Not fully checked  By chance  Failures         Commonest model
         72                  0       72.0  Stylus           Slate (72)
         18                  0       18.0  Stylus + Camera  Slate (18)
          2                  2        2.0  Camera           Slate (2)

    Clears  Still need a check run  Fix, in this order
        72                       0  Stylus
        18                       2  Camera

    """
  with_tool(() => {
    expect run_command("- --text", input) == CommandResult { stdout: expected }
  })
}

test "a check that mostly fails, and waits on another, leaves each bar at its chance"
    with scenarios {
  input = file_of("Enrollment,Wi-Fi,Camera", [
    (4, "Slate 11", ",fail,fail"),
    (12, "Slate 11", ",fail,pass"),
    (9, "Slate 11", "fail,pass,fail"),
    (27, "Slate 11", "fail,pass,pass"),
    (3, "Slate 11", "pass,pass,fail"),
    (9, "Slate 11", "pass,pass,pass"),
  ])

  expected = """
    64 laptops: 55 failing, 0 with no failure but a check that never ran, 9 passed

    Laptops  Not fully checked  By chance  Failures             Commonest model
         27                  0       27.0  Enrollment           Slate 11 (27)
         12                 12       12.0  Wi-Fi                Slate 11 (12)
          9                  0        9.0  Enrollment + Camera  Slate 11 (9)
          4                  4        4.0  Wi-Fi + Camera       Slate 11 (4)
          3                  0        3.0  Camera               Slate 11 (3)

    Clears  Still need a check run  Fix, in this order
        27                       0  Enrollment
        12                       0  Camera
         0                      16  Wi-Fi

    """
  with_tool(() => {
    expect run_command("- --text", input) == CommandResult { stdout: expected }
  })
}
