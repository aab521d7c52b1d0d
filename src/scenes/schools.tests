// The school column, and --school.
import server/scenarios { CommandResult, run_command, write_file }
import ../main { refused, with_tool }

const district = """
  laptop,School,model,attempt,Wi-Fi,Bluetooth,Battery
  L1,North High,Tern 14,1,fail,fail,fail
  L2,"Oak, Lower",Slate 11,1,pass,pass,fail
  L3,north  high,Tern 14,1,fail,fail,pass
  L4,"Oak, Lower",Slate 11,1,pass,pass,fail
  L5,,Slate 11,1,pass,pass,fail
  L1,North High,Tern 14,2,fail,fail,pass
  L6,NORTH HIGH,Slate 11,1,pass,pass,fail
  L7,North High,Tern 14,1,fail,,pass
  L8,North High,Slate 11,1,pass,pass,pass
  L9,"Oak, Lower",Slate 11,1,pass,,pass
  L10,North High,Slate 11,1,pass,pass,pass
  L11,North High,Tern 14,1,pass,pass,pass
  """

const district_fixes = """
  fix,check,model
  New battery,Battery,
  Tern driver,Wi-Fi,Tern 14
  Tern driver,Bluetooth,Tern 14
  """

test "the district counts every laptop, even with a blank school" with scenarios {
  expected = """
    11 laptops: 7 failing, 1 with no failure but a check that never ran, 3 passed

    Laptops  Not fully checked  By chance  Failures           Commonest model
          4                  0        2.3  Battery            Slate 11 (4)
          2                  0        0.2  Wi-Fi + Bluetooth  Tern 14 (2)
          1                  1        1.9  Wi-Fi              Tern 14 (1)

    Clears  Still need a check run  Fix, in this order
         4                       0  Battery
         0                       1  Wi-Fi
         2                       0  Bluetooth

    """
  with_tool(() => {
    expect run_command("- --text", input: district) == CommandResult { stdout: expected }
    expect run_command("- --text", input: "{district}\nL5,Elm,Slate 11,1,pass,pass,fail")
      == refused("lines 6 and 14 disagree about a laptop's school")
  })
}

test "--school counts one school's laptops, however it's spelled" with scenarios {
  expected = """
    7 laptops: 4 failing, 0 with no failure but a check that never ran, 3 passed

    Laptops  Not fully checked  By chance  Failures           Commonest model
          2                  0        0.6  Wi-Fi + Bluetooth  Tern 14 (2)
          1                  1        2.6  Wi-Fi              Tern 14 (1)
          1                  0        0.4  Battery            Slate 11 (1)

    Clears  Still need a check run  Fix, in this order
         1                       0  Battery
         0                       1  Wi-Fi
         2                       0  Bluetooth

    """
  with_tool(() => {
    school = each("north high", " NORTH  High\u{200e}")
    expect run_command("- --school '{school}' --text", input: district)
      == CommandResult { stdout: expected }
  })
}

test "--school goes with --fixes, --list and --model" with scenarios {
  own_plan = """
    laptop,model,school,step,outcome,apply,run,no fix
    L3,Tern 14,North High,1,cleared,Tern driver,,
    L1,Tern 14,North High,1,cleared,Tern driver,,
    L7,Tern 14,North High,1,needs a check run,Tern driver,Bluetooth,
    L6,Slate 11,North High,2,cleared,New battery,,

    """
  one_model = """
    laptop,model,school,step,outcome,apply,run,no fix
    L6,Slate 11,North High,1,cleared,Battery,,

    """
  with_tool(() => {
    write_file("fixes.csv", district_fixes)
    expect run_command("- --school 'North High' --fixes fixes.csv --list", input: district)
      == CommandResult { stdout: own_plan }
    expect run_command("- --school 'North High' --model 'Slate 11' --list", input: district)
      == CommandResult { stdout: one_model }
  })
}

test "the title names the school that was asked for, as the file spells it" with scenarios {
  with_tool(() => {
    expect run_command("- --school 'NORTH HIGH'", input: district).stdout
      .contains(">Which failures come together: North High</text>")
    expect run_command("- --school 'north high' --model 'tern 14'", input: district).stdout
      .contains(">Which failures come together: Tern 14 at North High</text>")
    expect run_command("-", input: district).stdout.contains(">Which failures come together</text>")
  })
}

test "the work list says where each laptop is" with scenarios {
  expected = """
    laptop,model,school,step,outcome,apply,run,no fix
    L2,Slate 11,"Oak, Lower",1,cleared,New battery,,
    L4,Slate 11,"Oak, Lower",1,cleared,New battery,,
    L5,Slate 11,,1,cleared,New battery,,
    L6,Slate 11,North High,1,cleared,New battery,,
    L3,Tern 14,North High,2,cleared,Tern driver,,
    L1,Tern 14,North High,2,cleared,Tern driver,,
    L7,Tern 14,North High,2,needs a check run,Tern driver,Bluetooth,
    L9,Slate 11,"Oak, Lower",,needs a check run,,Bluetooth,

    """
  with_tool(() => {
    write_file("fixes.csv", district_fixes)
    expect run_command("- --fixes fixes.csv --list", input: district)
      == CommandResult { stdout: expected }
  })
}

test "the work list has the school column even if no laptop has a school" with scenarios {
  input = "laptop,model,attempt,TPM,school\n"
  headings = "laptop,model,school,step,outcome,apply,run,no fix\n"
  with_tool(() => {
    expect run_command("- --list", input).stdout == headings
    expect run_command("- --list", input + "A,Tern,1,fail,\n").stdout
      == "{headings}A,Tern,,1,cleared,TPM,,\n"
  })
}

test "a laptop that has moved counts only at its latest school" with scenarios {
  input = """
    laptop,school,model,attempt,TPM
    A,Oak,Tern,1,fail
    A,Elm,Tern,2,pass
    B,oak,Tern,2,fail
    B,Ash,Tern,1,pass
    C,Oak,Tern,1,fail
    C,,Tern,2,fail
    """
  with_tool(() => {
    expect run_command("- --school Oak --list", input).stdout.lines()[1..]
      == ["B,Tern,Oak,1,cleared,TPM,,", "C,Tern,Oak,1,cleared,TPM,,"]
    expect run_command("- --school Elm --text", input).stdout.starts_with("1 laptop: 0 failing")
    expect run_command("- --school Ash", input) == refused("no laptop is at the school 'Ash'")
  })
}

test "a retry with no school stays on its school's list" with scenarios {
  input = """
    laptop,school,model,attempt,Wi-Fi,Battery
    L1,,Tern,2,fail,pass
    L1,North,Tern,1,fail,fail
    L2,North,Tern,1,fail,pass
    L2,,Tern,3,pass,fail
    L2,Oak,Tern,2,fail,fail
    L3,,Tern,1,fail,pass
    L4,Oak,Tern,1,fail,fail
    L4,North,Tern,2,fail,
    L5,North,Tern,1,pass,pass
    """
  at_north = """
    laptop,model,school,step,outcome,apply,run,no fix
    L1,Tern,North,1,cleared,Wi-Fi,,
    L4,Tern,North,1,needs a check run,Wi-Fi,Battery,

    """
  everywhere = """
    laptop,model,school,step,outcome,apply,run,no fix
    L1,Tern,North,1,cleared,Wi-Fi,,
    L3,Tern,,1,cleared,Wi-Fi,,
    L4,Tern,North,1,needs a check run,Wi-Fi,Battery,
    L2,Tern,Oak,2,cleared,Battery,,

    """
  with_tool(() => {
    expect run_command("- --school North --list", input) == CommandResult { stdout: at_north }
    expect run_command("- --list", input) == CommandResult { stdout: everywhere }
  })
}

test "--school needs the column, and a laptop that's left" with scenarios {
  with_tool(() => {
    expect run_command("- --school 'Elm Middle' --text", input: district)
      == refused("no laptop is at the school 'Elm Middle'")
    expect run_command("- --school 'Oak, Lower' --model 'Tern 14' --text", input: district)
      == refused("no laptop at the school 'Oak, Lower' has the model 'Tern 14'")
    expect run_command("- --school Elm --model Wren", input: district)
      == refused("no laptop at the school 'Elm' has the model 'Wren'")
    expect run_command("- --school '' --list", input: district)
      == refused("no laptop is at the school ''")

    input = "laptop,model,attempt,Wi-Fi\nL1,Tern 14,1,fail\n"
    expect run_command("- --school 'North High' --text", input)
      == refused("the 'school' column is missing, so --school can't be used")
  })
}

test "one school's laptop can't hide another's of the same name" with scenarios {
  input = """
    laptop,school,model,attempt,Wi-Fi
    Cart 1,North,Tern,1,fail
    Cart 2,North,Tern,1,pass
    Cart 1,Oak,Tern,1,fail
    Cart 1,Oak,Tern,2,pass
    """
  with_tool(() => {
    expect run_command(each("- --school North --list", "-"), input)
      == refused("lines 2 and 4 disagree about a laptop's school")
  })
}
