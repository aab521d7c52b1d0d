// These tests run the real main on a simulated machine. So do those in scenes/, which has a file
// for each topic and shares the helpers here.
import server/scenarios {
  CommandResult, check_all_or_nothing, read_file, run_command, start_command, write_file,
}

pub const results = """
  laptop,model,attempt,Wi-Fi,Camera,Battery
  A1,Slate,2,fail,fail,pass
  A1,Slate,1,fail,fail,fail
  A2,Slate,1,fail,fail,pass
  A3,Slate,1,fail,fail,
  B1,Tern,1,pass,pass,fail
  B2,Tern,1,pass,,fail
  B3,Tern,1,fail,pass,pass
  B3,Tern,2,pass,pass,pass
  B4,Tern,1,pass,skipped,pass
  B5,Tern,1,pass,fail,fail
  """

pub fn with_tool(scene: fn()) {
  scenarios.run(main, autostart: false, files: [("in.csv", results)], scene)
}

// What a run gives when it refuses its input. The exit code is 2 for a bad command line.
pub fn refused(message: Str, exit_code: u8 = 1) -> CommandResult {
  CommandResult { exit_code, stderr: "together: {message}\n" }
}

test "counts the combinations, and orders the fixes" with scenarios {
  expected = """
    8 laptops: 6 failing, 1 with no failure but a check that never ran, 1 passed

    Laptops  Not fully checked  By chance  Failures             Commonest model
          3                  1        1.4  Wi-Fi + Camera       Slate (3)
          2                  1        1.2  Battery              Tern (2)
          1                  0             1 other combination

    Clears  Still need a check run  Fix, in this order
         1                       1  Battery
         1                       0  Camera
         2                       1  Wi-Fi

    """
  with_tool(() => {
    expect run_command("in.csv --top 2 --text") == CommandResult { stdout: expected }
    expect run_command("-", input: results) == run_command("in.csv")
  })
}

test "a retry with a blank has no failure, but hasn't passed" with scenarios {
  input = """
    laptop,model,attempt,Wi-Fi,Camera
    A1,Tern 14,1,fail,fail
    A1,Tern 14,2,pass,
    A2,Tern 14,1,pass,pass
    """
  with_tool(() => {
    expect run_command("- --text", input) == CommandResult {
      stdout: "2 laptops: 0 failing, 1 with no failure but a check that never ran, 1 passed\n",
    }
  })
}

test "a repeated option keeps only its last value" with scenarios {
  with_tool(() => {
    expect run_command("in.csv --model Slate --model Tern") == run_command("in.csv --model Tern")
    expect run_command("in.csv --top 1 --top 2") == run_command("in.csv --top 2")
  })
}

test "--model counts one model, which has to exist" with scenarios {
  with_tool(() => {
    expect run_command("in.csv --model TERN --text").stdout
      .starts_with("5 laptops: 3 failing, 1 with")
    expect run_command("in.csv --model tern").stdout
      .contains(">Which failures come together: Tern<")
    expect run_command("in.csv").stdout.contains(">Which failures come together<")
    expect run_command("in.csv --model Wren") == refused("no laptop has the model 'Wren'")
  })
}

test "--out saves the chart, and bad data leaves the old one" with scenarios {
  with_tool(() => {
    chart = run_command("in.csv").stdout
    expect run_command("in.csv -o chart.svg") == CommandResult {}
    expect read_file("chart.svg") == chart
    expect run_command("- -o chart.svg", input: "nonsense").exit_code == 1
    expect read_file("chart.svg") == chart
    expect run_command("in.csv -o missing/chart.svg").exit_code == 3
  })
}

test "whatever fails, the saved chart is the old one or the new one" with scenarios {
  with_tool(() => {
    write_file("chart.svg", "old")
    check_all_or_nothing("in.csv -o chart.svg")
  })
}

test "a reader that goes away ends the tool with 141" with scenarios {
  with_tool(() => {
    process = start_command("in.csv")
    process.close_output()
    expect process.wait_for_exit(1m) == 141
  })
}
