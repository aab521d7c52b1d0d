import ./attempts { Outcome }
import ./fleets { laptop_with }

test "n/a is disputed just by a pass or a fail on the same model, in either order" {
  outcome = each(Outcome.all)
  model = each("Slate", "Tern")
  laptops = [
    laptop_with([:not_applicable], "Slate", line: 2),
    laptop_with([outcome], model, line: 3),
  ]
  found = find_dispute(each(laptops[..], laptops.reversed()))
  if model == "Slate" and outcome is :passed | :failed {
    expect found == Dispute { check: 0, model, excused_line: 2, ran_line: 3 }
  } else {
    expect found is none
  }
}
