import ./fleets { fix_list, fleet, laptop_with }

fn chart_of(words: Str, max_bars: Size = 9, checks: [Text] = ["A", "B", "C"]) -> Text {
  draw(report.build(checks, fleet(words), max_bars))
}

fn chart_with(fix_words: Str, words: Str) -> Text {
  draw(report.build(["A", "B", "C"], fleet(words), 9, fix_list(fix_words)))
}

// The markup of the group whose tooltip begins like this.
fn part(chart: Str, tooltip: Str) -> Text {
  (_, some(rest)) = chart.cut_text("<g><title>{tooltip}") else panic("there's no {tooltip}")
  rest.cut_text("<g><title>").0
}

// One attribute of each such element, in order.
fn attributes(source: Str, element: Str, name: Str) -> List<Text> {
  source.split_text("<{element}").list()[1..].map(tag => {
    (_, some(rest)) = tag.cut_text(" {name}=\"") else panic("there's no {name}")
    copy rest.cut('"').0
  })
}

fn texts(source: Str) -> List<Text> {
  source.split_text("<text").list()[1..].map(tag => {
    (_, some(rest)) = tag.cut('>') else panic("the tag isn't closed")
    copy rest.cut('<').0
  })
}

fn numbers(source: Str, element: Str, name: Str) -> List<F64> {
  attributes(source, element, name).map(value => value.to_float() else panic("not a number"))
}

test "bars are to scale, and their hatched part is the laptops that aren't fully checked" {
  chart = chart_of("F.. F.. F.. F.? .F.")

  // What chance gives, the bar, the two layers of its hatching, and the line between its dots.
  expect attributes(part(chart, "A: 4 laptops"), "rect", "height")
    == ["192", "240", "60", "60", "0"]
  expect attributes(part(chart, "B: 1 laptop"), "rect", "height") == ["12", "60", "0", "0", "0"]
}

test "a check that never ran on one of a bar's laptops isn't drawn as passed" {
  column = part(chart_of("F.. F.?"), "A: 2 laptops, 1 not fully checked")
  expect attributes(column, "circle", "fill") == [Color.bar.hex, Color.faint.hex, Color.paper.hex]
}

test "a ring is darker where more of the bar's laptops missed the check" {
  column = part(chart_of("F?? F?. F?. F?."), "A: 4 laptops")
  expect column.contains("stroke-opacity=\"1\"") and column.contains("stroke-opacity=\"0.65\"")
}

test "a check that applies to none of a bar's laptops has a dash, and no hatching" {
  column = part(chart_of("F-. F-. .F."), "A: 2 laptops, 0 not fully checked")
  expect attributes(column, "circle", "cy") == ["402", "458"]

  // What chance gives, the bar, its hatching, the dash, and the line between its dots.
  expect attributes(column, "rect", "height")[1..] == ["240", "0", "0", "2", "0"]
  expect attributes(column, "rect", "y")[4] == "429"
}

test "a dot goes by the laptops that its check applies to" {
  column = part(chart_of("F-- F-- F.? F.. F.. F.."), "A: 6 laptops, 1 not fully checked")
  expect attributes(column, "circle", "r") == ["7.5", "4", "6"]
  expect column.contains("stroke-opacity=\"0.65\"")
}

test "the legend explains the dash only if one is drawn" {
  expect chart_of("F.. F.. .F-").contains(">Doesn&#39;t apply<")
  expect not chart_of(each("F.. .F?", "F.. F.-", "F.. ..-")).contains("Doesn")
  expect not chart_of("F.. F.. .F-", max_bars: 1).contains("Doesn")
}

test "a check's tooltip says on how many it doesn't apply, if any" {
  chart = chart_of("F-. F-. .F? ...")
  expect chart.contains(">B: 1 failed, 0 never ran, 1 passed, doesn&#39;t apply to 2<")
  expect chart.contains(">C: 0 failed, 1 never ran, 3 passed<")
  expect attributes(part(chart, "B: 1 failed"), "rect", "width")[..3] == ["55", "0", "0"]
}

test "a long name keeps its end, and is whole in the tooltip" {
  name = "Windows management enrollment, second stage"
  expect part(chart_of("F", checks: [name]), "{name}: 1 failed")
    .contains(">Windows management en…cond stage<")
}

test "two checks that would be shortened alike are whole, in the grid and on the card" {
  june = "Windows cumulative update June installed"
  july = "Windows cumulative update July installed"
  chart = chart_of("F. F. .F", checks: [june, july])
  expect texts(part(chart, "{june}: 2 failed"))[1] == june
  expect texts(part(chart, "{july}: 1 failed"))[1] == july
  expect texts(part(chart, "Fix next: {june}"))[1] == june
}

test "dots follow their checks when the rows are reordered" {
  chart = chart_of("..F ..F F.F")  // The rows are C, A and B.
  expect attributes(part(chart, "A + C: 1 laptop"), "circle", "r") == ["7.5", "7.5", "4"]
  expect attributes(part(chart, "C: 2 laptops"), "circle", "cy") == ["402", "430", "458"]
  expect attributes(part(chart, "C: 3 failed"), "rect", "y")[0] == "395"
  expect attributes(part(chart, "B: 0 failed"), "rect", "y")[0] == "451"
}

test "only a combination above chance is highlighted" {
  chart = chart_of("FF. ..F ".repeat(10) + "... ".repeat(80))
  expect part(chart, "A + B (above chance): 10 laptops").contains("{Color.highlight.hex}\">11×<")
  expect not part(chart, "C: 10 laptops").contains(Color.highlight.hex)
}

test "a remainder that's too tall for the scale is drawn broken" {
  fits = part(chart_of("F.. F.. .F. ..F", 1), "2 other combinations: 2 laptops")
  expect attributes(fits, "rect", "height") == ["240", "0", "0"]
  broken = part(chart_of("F.. .F. ..F", 1), "2 other combinations: 2 laptops")
  expect attributes(broken, "rect", "height") == ["240", "0", "0", "4", "4"]
}

test "the next fix is named, and each step begins where the one before it ended" {
  chart = chart_of("F.. .F. .F. .F? FF.")
  card = part(chart, "Fix next: B")
  expect card.contains(">Clears 2 of 5 failing<")
  expect card.contains(">1 more would still need a check run<")

  // Each has a track, the laptops that it clears, and two layers of hatching.
  first = part(chart, "Fix 1, B: clears 2 laptops, and 1 more")
  second = part(chart, "Fix 2, A: clears 2 laptops, and 0 more")
  expect attributes(first, "rect", "width") == ["150", "60", "30", "30"]
  expect attributes(second, "rect", "width") == ["150", "60", "0", "0"]
  starts = attributes(second, "rect", "x").map(x => x.to_float() else panic("x is a number"))
  expect (starts[1] - starts[0]).is_near(90.0, 0.01)
  expect not chart.contains("Fix 3")
}

test "the chart says so when no single fix clears a laptop" {
  expect part(chart_of("FF. F.?"), "Fix next: A").contains("No single fix clears a laptop yet")
}

test "a fix that clears none doesn't speak of more" {
  chart = chart_of("F.? F.? FF.")
  expect part(chart, "Fix next: A").contains(">2 would still need a check run<")
  expect chart.contains(">Fix 1, A: clears 0 laptops, and 2 would still need a check run<")
  expect chart.contains(">Fix 2, B: clears 1 laptop, and 0 more would still need a check run<")
}

test "with listed fixes, the rows go by most failures and then by column" {
  chart = chart_with("a=0", "F.. .FF .FF")
  levels =
    ["B: 2", "C: 2", "A: 1"].map(row => attributes(part(chart, "{row} failed"), "rect", "y")[0])
  expect levels == ["395", "423", "451"]
  expect attributes(part(chart, "A: 1 laptop"), "circle", "r") == ["4", "4", "7.5"]
}

test "the panel names each listed fix with its three counts, and has the advice" {
  chart = chart_with("a=0 b=1 c=0", "F.. F.F .F? .F?")
  expect texts(part(chart, "Fix next: a"))[..4]
    == ["FIX NEXT", "a", "Clears 1 of 4 failing", "Apply it to 2 laptops"]
  expect texts(part(chart, "Fix 1, a: clears 1 laptop")) == ["1", "a", "1", "0", "2"]
  expect texts(part(chart, "Fix 2, b: clears 0 laptops, and 2 would")) == ["2", "b", "0", "2", "2"]
  expect chart.contains(">Apply to<")
  for line in [
    "Also consider: b, which alone would leave 2 laptops with no known failure",
    "No fix for 1 laptop: C (1)",
    "Not needed: c",
  ] {
    expect texts(part(chart, line)).join(" ") == line
  }
}

// The rectangles of one color, in order.
fn areas(source: Str, color: Color) -> List<Area> {
  source.lines()
    .filter(line => line.starts_with("<rect") and line.contains("fill=\"{color.hex}\""))
    .map(line => Area {
      x: numbers(line, "rect", "x")[0],
      y: numbers(line, "rect", "y")[0],
      width: numbers(line, "rect", "width")[0],
      height: numbers(line, "rect", "height")[0],
    })
}

test "listed fixes are in a frame that no stripe reaches, and no step is level with a row" {
  count = each(1, 6, 40)
  unmended = each("", ".F.")
  var fix_words = "", words = ""
  for model in 0..count {
    fix_words.add("fix{model}=0/{model} ")
    words.add("F../{model} ")
  }

  chart = chart_with(fix_words, words + unmended)
  [frame] = areas(chart, :fix_paper) else panic("there's one frame")
  stripes = areas(chart, :stripe)
  expect stripes.size == 2 and stripes.all(stripe => stripe.x + stripe.width < frame.x - 30.0)
  expect frame.x + frame.width < numbers(chart, "svg", "width")[0]
  expect frame.y + frame.height < numbers(chart, "svg", "height")[0]

  rows = ["A", "B", "C"].map(check => numbers(part(chart, "{check}: "), "text", "y")[0])
  steps = List.filled_by(count, step => part(chart, "Fix {step + 1}, "))
  for step in steps {
    expect rows.all(y => (y - numbers(step, "text", "y")[0]).abs() > 13.0)
  }

  var inside = [part(chart, "Fix next")] + steps
  if not unmended.is_empty() { inside.push(part(chart, "No fix for")) }
  for group in inside {
    expect numbers(group, "text", "x").all(x => frame.x < x < frame.x + frame.width)
    expect numbers(group, "text", "y").all(y => frame.y < y < frame.y + frame.height - 8.0)
  }
}

test "without listed fixes there's no frame, and the stripes lead from each check to its step" {
  chart = chart_of("F.. .F.")
  right = numbers(part(chart, "Fix 1, "), "text", "x").max() else panic("a step has text")
  expect areas(chart, :fix_paper).is_empty()
  expect areas(chart, :stripe).map(stripe => stripe.x + stripe.width > right) == [true, true]
}

test "the card says so if no listed fix mends anything" {
  chart = chart_with(each("", "a=0/Wren"), "F.. F..")
  expect texts(part(chart, "Fix next: None"))
    == ["FIX NEXT", "None", "No listed fix mends a failure", "2 laptops would still fail"]
  expect chart.contains(">No fix for 2 laptops: A (2)<") and not chart.contains(">Clears<")
}

test "the picture grows to hold 40 steps and their advice, whose long names are whole in tooltips" {
  long = "W".repeat(40)
  var fix_words = "", words = ".F."
  for model in 0..40 {
    fix_words.add("{long}{model}=0/{model} {long}spare{model}=2 ")
    words.add(" F../{model}")
  }

  chart = chart_with(fix_words, words)
  last_step = part(chart, "Fix 40, {long}39:")
  advice = part(chart, "Not needed: {long}spare0, {long}spare1,")
  expect texts(last_step)[1] == "{"W".repeat(21)}…WWWWWWWW39"
  expect texts(advice).join(" ").count("…") == 40

  // Each is under the one before, and the last is inside the picture.
  levels = numbers(last_step, "text", "y")[..1]
    + numbers(part(chart, "No fix for 1 laptop"), "text", "y")
    + numbers(advice, "text", "y")
    + numbers(chart, "svg", "height")
  for i in 1..levels.size { expect levels[i] >= levels[i - 1] + 18.0 }

  // A W is 0.944 of the font's size.
  expect numbers(last_step, "text", "x")[1] + 32.0 * 13.0 * 0.944
    < numbers(last_step, "rect", "x")[0]
}

// A name that's short, long, or spelled just as a long one is cut.
type Name = short(Bool) | long(middle: Bool, end: Bool) | like_cut(end: Bool)

fn Name.text(self, kind: Str) -> Text {
  match self {
    :short(end) => "{kind}{end}"
    :long(middle, end) => "{kind}{"x".repeat(25)}{middle}{"x".repeat(10)}{end}"
    :like_cut(end) => Name.long(true, end).cut(kind)
  }
}

fn Name.cut(self, kind: Str) -> Text {
  whole = @text(kind)
  if self is :long(_, _) { "{whole[..21]}…{whole.last_bytes(10)}" } else { whole }
}

// Each different name, and the label that it should have.
fn labeled(names: [Name], kind: Str) -> List<(Text, Text)> {
  different = Set.of(names).keys()
  different.map(name => {
    is_shared = different.any(other => other != name and other.cut(kind) == name.cut(kind))
    (name.text(kind), if is_shared { name.text(kind) } else { name.cut(kind) })
  })
}

test "names are cut, unless two checks, two fixes or two models would then share a label" (
  check_names: [Name; 3],
  fix_names: [Name; 3],
  model_names: [Name; 3],
  are_alike: Bool,
) {
  checks = labeled(check_names, "c")
  fixes = labeled(fix_names, if are_alike { "c" } else { "f" })
  models = labeled(model_names, if are_alike { "c" } else { "m" })

  // Each model has a bar, as far as there are checks, and only the first fix mends anything.
  var words = ""
  for at, (model, _) in models {
    letters = if at < checks.size { ["F..", "FF.", "FFF"][at] } else { "..." }
    words.add("{letters[..checks.size]}/{model} ")
  }

  var fix_words = "{fixes[0].0}=0"
  for (fix, _) in fixes[1..] { fix_words.add(" {fix}=0/Wren") }

  names = checks.map(check => check.0)
  expect texts(part(chart_of(words, checks: names), "Fix next"))[1] == checks[0].1

  chart = draw(report.build(names, fleet(words), 9, fix_list(fix_words)))
  for (name, label) in checks { expect texts(part(chart, "{name}: "))[1] == label }

  for (_, label) in models.first_items(checks.size) { expect texts(chart).has("{label} (1)") }

  expect texts(part(chart, "Fix next"))[1] == fixes[0].1
  expect texts(part(chart, "Fix 1, "))[1] == fixes[0].1
  if fixes.size > 1 {
    expect texts(part(chart, "Not needed")).join(" ")
      == "Not needed: {fixes[1..].map(fix => fix.1).join(", ")}"
  }

  if checks.size > 1 and models.size > 1 {
    expect texts(part(chart, "No fix for")).join(" ").contains(": {checks[1].1} (")
  }
}

test "the picture grows to hold whole names" {
  // A W is 0.944 of the font's size.
  one = "W".repeat(each(33, 120))
  other = one + "W"
  length = 0.944 * F64(one.size)
  checks = chart_of("F. .F", checks: [one, other])
  expect numbers(part(checks, "{one}: 1 failed"), "text", "x")[1] + 13.0 * length
    < numbers(part(checks, "{one}: 1 laptop"), "circle", "cx")[0] - 7.5

  // The card doesn't fit a name by making it too small to read.
  card = part(checks, "Fix next: {one}")
  size = numbers(card, "text", "font-size")[1]
  card_right = numbers(card, "rect", "x")[0] + numbers(card, "rect", "width")[0]
  expect texts(card)[1] == one and size >= 13.0
  expect numbers(card, "text", "x")[1] + size * length
    < card_right
    < numbers(checks, "svg", "width")[0]

  // A model's label runs down and to the left, from under its bar.
  models = chart_of("F../{one} .F./{other}")
  dots = part(models, "A: 1 laptop")
  reach = 12.0 * length * 0.71
  expect numbers(dots, "circle", "cx")[0] - reach > 0.0
  expect numbers(dots, "circle", "cy")[2] + 26.0 + reach < numbers(models, "svg", "height")[0]

  // Advice can't be wrapped inside a word.
  fixes = chart_with("a=0 {one}=1 {other}=1", "F..")
  [frame] = areas(fixes, :fix_paper) else panic("there's one frame")
  expect numbers(part(fixes, "Not needed"), "text", "x")[0] + 13.0 * length < frame.x + frame.width
}

test "the picture grows to hold a school's whole name, even with no failures" {
  school = "W".repeat(80)
  chart = draw(report.build(["A"], fleet(each("F F/Tern", ". ./Tern")), 9, school: school))
  expect texts(chart)[0] == "Which failures come together: {school}"
  expect numbers(chart, "svg", "width")[0] > 380.0 + 80.0 * 24.0 * 0.944
}

test "names can't add markup" {
  chart = chart_of("F", checks: ["<script>&"])
  expect chart.contains("&lt;script&gt;&amp;") and not chart.contains("<script")
  expect not chart_with("<script>=0 <script>2=1", "F..").contains("<script")
  expect not draw(report.build(["A"], fleet("F"), 9, school: "<script>")).contains("<script")
}

test "there's a picture even with no failures" {
  expect chart_of(each("", "... ..?")).contains("There are no failures to chart.")
}

test "every length is a number" (rows: List<[attempts.Outcome; 3]>, max_bars: Size) {
  laptops = rows.map(outcomes => laptop_with(outcomes))
  chart = draw(report.build(["A", "B", "C"], laptops, max_bars)).lower_ascii()
  expect not chart.contains("nan") and not chart.contains("inf") and not chart.contains("=\"-")
}
