// Checks that a model doesn't have, and when n/a is refused.
import server/scenarios { CommandResult, run_command }
import ../main { refused, with_tool }

test "a model without a check can pass and be cleared" with scenarios {
  input = """
    laptop,model,attempt,Wi-Fi,Camera,Battery
    T1,Tern 14,1,pass,n/a,fail
    T2,Tern 14,1,pass,n/a,fail
    T3,Tern 14,1,pass,n/a,fail
    T4,Tern 14,1,pass,n/a,pass
    S1,Slate 11,1,fail,pass,pass
    S2,Slate 11,1,pass,pass,pass
    S3,Slate 11,1,pass,fail,fail
    S4,Slate 11,1,pass,pass,pass
    """
  expected = """
    8 laptops: 5 failing, 0 with no failure but a check that never ran, 3 passed

    Laptops  Not fully checked  By chance  Failures          Commonest model
          3                  0        3.5  Battery           Tern 14 (3)
          1                  0        0.4  Wi-Fi             Slate 11 (1)
          1                  0        0.2  Camera + Battery  Slate 11 (1)

    Clears  Still need a check run  Fix, in this order
         3                       0  Battery
         1                       0  Wi-Fi
         1                       0  Camera

    """
  with_tool(() => {
    expect run_command("- --text", input) == CommandResult { stdout: expected }
  })
}

test "a blank still means never ran, on a model whose other laptops say n/a" with scenarios {
  input = """
    laptop,model,attempt,Wi-Fi,Camera,Battery
    T1,Tern 14,1,fail,fail,fail
    T1,Tern 14,2,pass,N/A,fail
    T2,Tern 14,1,pass,,fail
    T3,Tern 14,1,,n/a,fail
    T4,Tern 14,1,pass,Not Applicable,pass
    T5,Tern 14,1,pass,,pass
    S1,Slate 11,1,fail,pass,pass
    """
  expected = """
    5 laptops: 3 failing, 1 with no failure but a check that never ran, 1 passed

    Laptops  Not fully checked  By chance  Failures  Commonest model
          3                  2        3.0  Battery   Tern 14 (3)

    Clears  Still need a check run  Fix, in this order
         1                       2  Battery

    """
  with_tool(() => {
    expect run_command("- --text --model 'tern 14'", input) == CommandResult { stdout: expected }
  })
}

test "a laptop can't pass with every check n/a" with scenarios {
  input = "laptop,model,attempt,Wi-Fi,Enrollment\nS1,Slate 11,1,fail,pass\nT1,Tern 14,1,n/a,n/a\n"
  with_tool(() => {
    expect run_command("- --text", input)
      == refused("line 3: every check is n/a, but at least one must apply")
  })
}

test "n/a can't excuse a check that the same model ran, whatever --model says" with scenarios {
  input = """
    laptop,model,attempt,Wi-Fi,Enrollment
    S1,Slate 11,1,fail,n/a
    T1,Tern 14,1,fail,pass
    S2,Slate 11,1,pass,pass
    """
  refusal = refused(
    "lines 2 and 4 disagree about whether Enrollment applies to the model "
      + "'Slate 11', so leave it blank if it couldn't run"
  )

  with_tool(() => {
    expect run_command(each("- --text --model 'Tern 14'", "-", "- --model Wren"), input) == refusal
  })
}

test "n/a can't excuse a check that the same model ran at another school" with scenarios {
  input = "laptop,school,model,attempt,TPM,Camera\nA,Oak,Tern,1,pass,n/a\nB,Elm,Tern,1,pass,fail\n"
  with_tool(() => {
    expect run_command("- --school Oak", input) == refused(
      "lines 2 and 3 disagree about whether Camera applies to the model 'Tern', "
        + "so leave it blank if it couldn't run"
    )
  })
}

test "only latest attempts can dispute n/a, however the model is spelled" with scenarios {
  input = "laptop,model,attempt,TPM,Camera\nA,Tern,1,pass,fail\nB,TERN ,1,pass,n/a\n"
  with_tool(() => {
    expect run_command("-", input).stderr
      .starts_with("together: lines 2 and 3 disagree about whether")
    retried = each("A,Tern,2,pass,n/a\n", "B,Tern,2,pass,pass\n", "A,Tern,2,pass,\n")
    expect run_command("-", input + retried).exit_code == 0
  })
}
