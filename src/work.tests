import ./fleets { fix_list, fleet }

fn jobs_for(fix_words: Str, words: Str) -> List<Job> {
  laptops = fleet(words)
  list(laptops, fixes.plan(laptops, fix_list(fix_words), 3))
}

test "a laptop gets only the fixes that mend a failure it still has" {
  jobs = jobs_for("a=0 b=0/Tern,1/Tern", "F.. F.. F../Tern FF./Tern")
  expect jobs.map(job => job.apply) == [[0], [0], [0], [0, 1]]
  expect jobs.map(job => job.last_step) == [0, 0, 0, 1]
}

test "a failure that remains outranks a check that never ran, and leaves no step" {
  [job] = jobs_for("a=0,2", "FF?") else panic("there's one job")
  expect (job.last_step, job.verdict) == (none, :failing)
  expect job.apply == [0] and job.unmended == [1]
}

test "a check that never ran keeps a laptop from being cleared, and n/a doesn't" {
  jobs = jobs_for("a=0,1", "F?. F-. .?. .-. ...")
  expect jobs.map(job => job.verdict) == [:unchecked, :cleared, :unchecked]
  expect jobs.map(job => job.last_step) == [0, 0, none]
}

test "jobs go by step, and then by line whatever order the laptops are in" {
  laptops = fleet("..? .F. F.. ..F F..")
  plan = fixes.plan(laptops, fix_list("a=0 b=1"), 3)
  expect list(each(laptops[..], laptops.reversed()), plan).map(job => job.laptop.line)
    == [4, 6, 3, 2, 5]
}
