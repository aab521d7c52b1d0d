#!/usr/bin/env python3
"""Compares the built program, $PROGRAM, with a slow and obvious model of SPEC.md.

It tries many small fleets and five of 50,000 laptops, and reads the text, the SVG and the work list.
"""
import csv
import io
import os
import random
import re
import subprocess
import xml.etree.ElementTree as ElementTree
from collections import Counter, defaultdict
from dataclasses import dataclass
from decimal import Decimal
from fractions import Fraction
from functools import reduce
from math import comb, prod
from operator import and_
from statistics import harmonic_mean

SVG = "{http://www.w3.org/2000/svg}"
ORANGE, GLOW, BLUE = "#c8500f", "#fbe3d1", "#3d5068"
GREEN, FAINT, GRAY, HATCH = "#13795b", "#cfd5de", "#8793a3", "url(#hatch)"
RAN = ("pass", "fail")

# The fleets have to try each of these cases several times, so that a change can't leave one untried.
CASES = [
    "a hurdle that always waits",
    "a hurdle that mostly waits",
    "a hurdle that doesn't wait",
    "a hurdle that waits on a hurdle",
    "unlikely, but too few laptops",
    "just above chance",
    "not quite above chance",
    "a tall bar whose checks just fail together",
    "a tall bar whose checks don't quite",
    "a tall bar whose checks don't at all",
    "several above chance in the remainder",
    "none above chance in the remainder",
    "a highlighted bar",
    "over 99 times as common",
    "a ring that applies to part of its bar",
    "a dash",
    "n/a, but no dash",
    "a stray n/a that's allowed",
    "a row of n/a alone",
    "a disputed n/a",
    "a tie as far as check runs",
    "a tie as far as failures mended",
    "a tie as far as the order listed",
    "an empty plan",
    "Also consider",
    "No fix for",
    "Not needed",
    "a laptop that has left the school",
    "a retry with no school",
    "no laptop left at the school",
]
seen = dict.fromkeys(CASES, 0)


def make_fleet(rng, laptop_count, check_count):
    """Returns the checks, and shuffled rows of (laptop, model, attempt, outcomes)."""
    checks = [f"<{at}>&" for at in range(check_count)]
    weights = [rng.choice([2, 10]), rng.choice([1, 3]), rng.choice([0, 0.2, 2])]
    rows = []
    for laptop in range(laptop_count):
        model = rng.choice(["Slate", "Tern"])
        for attempt in rng.sample(range(1, 12), rng.randint(1, 3)):
            outcomes = rng.choices(["pass", "fail", ""], weights, k=check_count)
            rows.append((laptop, model, attempt, outcomes))
    rng.shuffle(rows)
    return checks, rows


def make_troubled_fleet(rng, laptop_count, check_count):
    """The same, with a few faults that each break several checks at once, some of them rare."""
    checks = [f"<{at}>&" for at in range(check_count)]
    rates = [rng.choice([0, 0.03, 0.1, 0.3]) for _ in checks]
    blank_rate = rng.choice([0, 0.01, 0.1])
    faults = [
        (rng.sample(range(check_count), rng.randint(2, 3)), rng.choice([0.01, 0.03, 0.08]))
        for _ in range(rng.randint(1, 3))
    ]
    rows = []
    for laptop in range(laptop_count):
        broken = {at for affected, rate in faults if rng.random() < rate for at in affected}
        broken |= {at for at, rate in enumerate(rates) if rng.random() < rate}
        outcomes = [
            "" if rng.random() < blank_rate else "fail" if at in broken else "pass"
            for at in range(check_count)
        ]
        rows.append((laptop, rng.choice(["Slate", "Tern"]), 1, outcomes))
    return checks, rows


def stop_early(rng, checks, rows):
    """The same fleet, if checking stopped at some failure, or the last check needed one."""
    most, least = rng.choice([(2, 0), (3, 0), (len(checks), 1)])
    for *_, outcomes in rows:
        for at in range(len(checks)):
            so_far = outcomes[:at].count("fail")
            if so_far >= most or (at == len(checks) - 1 and so_far < least):
                outcomes[at] = ""
    return checks, rows


def blocking_checks(rng, checks, rows):
    """The same fleet, if one check couldn't run after either of two others failed."""
    blocked, *causes = rng.sample(range(len(checks)), 3)
    for *_, outcomes in rows:
        if any(outcomes[at] == "fail" for at in causes):
            outcomes[blocked] = ""
    return checks, rows


def lacking_checks(rng, checks, rows):
    """The same fleet, if each model lacked some checks. A few of those are left blank."""
    lacks = {
        model: rng.sample(range(len(checks)), rng.randrange(min(len(checks), 3)))
        for model in ("Slate", "Tern")
    }
    blank_rate = rng.choice([0, 0, 0.1])
    newest = {row[0]: row[2] for row in latest_rows(rows)}
    for laptop, model, attempt, outcomes in rows:
        # Earlier attempts may say anything.
        for at in lacks[model if attempt == newest[laptop] else rng.choice(list(lacks))]:
            outcomes[at] = "" if rng.random() < blank_rate else "n/a"
    return checks, rows


def missing_drivers(rng, checks, rows):
    """The same fleet, if some checks failed nearly wherever they ran."""
    for at in rng.sample(range(len(checks)), rng.randint(1, 2)):
        rate = rng.choice([0.7, 0.95, 1])
        for *_, outcomes in rows:
            if outcomes[at] and rng.random() < rate:
                outcomes[at] = "fail"
    return checks, rows


def latest_rows(rows):
    return list({row[0]: row for row in sorted(rows, key=lambda row: row[2])}.values())


def where(laptop, outcome):
    return tuple(at for at, each in enumerate(laptop) if each == outcome)


def model_plan(laptops, check_count):
    """Tries each fix on the whole fleet, and sees which laptops then pass."""
    fleet = Counter((frozenset(where(each, "fail")), "" in each) for each in laptops)
    failed = Counter(at for each in laptops for at in where(each, "fail"))
    fixed, plan = set(), []

    def score(check):
        after = fixed | {check}
        mended = Counter()
        for (failures, has_gap), count in fleet.items():
            if failures <= after and not failures <= fixed:
                mended[has_gap] += count
        return mended[False], mended[True], failed[check], -check

    while left := set(failed) - fixed:
        best = max(left, key=score)
        plan.append((best, *score(best)[:2]))
        fixed.add(best)
    return plan


def model_luck(count, trials, expected):
    """How often luck would give this count or more. It's taken as always, up to the average."""
    if count <= expected:
        return 1

    # Luck does as well unless it gives one of the lower counts.
    rate = Decimal(expected) / trials
    ways, luck = Decimal(1), Decimal(1)
    for lower in range(count):
        luck -= ways * rate**lower * (1 - rate) ** (trials - lower)
        ways = ways * (trials - lower) / (lower + 1)
    return luck


def model_waits(fleet, hurdle, other):
    """Whether the hurdle's running goes with the other's result. `fleet` counts each row of results."""
    cells = Counter()
    for each, count in fleet.items():
        if each[other] in RAN:
            cells[each[hurdle] in RAN, each[other]] += count
    ran = {side: sum(cells[side, result] for result in RAN) for side in (True, False)}
    results = {result: cells[True, result] + cells[False, result] for result in RAN}
    if 0 in [*ran.values(), *results.values()]:
        return False
    if len(cells) < 4:
        seen["a hurdle that always waits"] += 1
        return True

    even = {cell: Fraction(ran[cell[0]] * results[cell[1]], cells.total()) for cell in cells}
    waits = sum((cells[cell] - even[cell]) ** 2 / even[cell] for cell in cells) > 3**2
    seen["a hurdle that mostly waits"] += waits
    return waits


def model_share_past(kinds, failures, hurdles, rates):
    """The share that would fail no hurdle. `kinds` counts each pair of a model and its results."""
    able = {kind: n for kind, n in kinds.items() if all(kind[1][at] in RAN for at in failures)}
    awaited = set()
    for hurdle in hurdles:
        models = {model for model, each in kinds if each[hurdle] in RAN}
        fleet = Counter()
        for (model, each), count in able.items():
            if model in models:
                fleet[each] += count
        awaited |= {at for at in range(len(rates)) if model_waits(fleet, hurdle, at)}
    seen["a hurdle that doesn't wait"] += not awaited
    seen["a hurdle that waits on a hurdle"] += bool(awaited & hurdles)

    total = past = 0
    for (_, each), count in able.items():
        if all((each[at] == "fail") == (at in failures) for at in awaited - hurdles):
            stands_for = count / prod(1 - rates[at] for at in awaited - hurdles if each[at] == "pass")
            odds = [each[at] == "pass" if at in awaited else 1 - rates[at] for at in range(len(each))]
            total += stands_for
            past += stands_for * prod(odds[at] for at in hurdles if each[at] in RAN)
    return past / total


def model_chance(latest, counts):
    """For each combination, returns what chance would give, and whether its count is above that."""
    laptops = [row[3] for row in latest]
    kinds = Counter((row[1], tuple(row[3])) for row in latest)
    columns = list(zip(*laptops))
    ever_failed = sum("fail" in column for column in columns)
    bars = defaultdict(list)
    for each in laptops:
        bars[where(each, "fail")].append(each)

    # A set of laptops is a number with a bit for each, or the largest fleets would take too long.
    def having(column, outcomes):
        return int("".join("01"[each in outcomes] for each in column), 2)

    ran = [having(column, RAN) for column in columns]
    failed = [having(column, ("fail",)) for column in columns]

    def judge(failures, count):
        able = reduce(and_, (ran[at] for at in failures))
        trials = able.bit_count()
        rates = [
            (able & failed[at]).bit_count() / (able & ran[at]).bit_count() if able & ran[at] else 0
            for at in range(len(columns))
        ]

        hurdles = {at for at, rate in enumerate(rates) if rate > 2 / 3 and able & ~ran[at]}

        # The odds of failing these checks, and of passing the others that the bar's laptops ran.
        passing = [
            prod(1 - rates[at] for at in where(each, "pass") if at not in hurdles)
            for each in bars[failures]
        ]
        expected = trials * prod(rates[at] for at in failures) * harmonic_mean(passing)
        if hurdles:
            expected *= model_share_past(kinds, failures, hurdles, rates)
        if len(failures) < 2:
            return expected, False

        limit = Decimal("0.05") / (ever_failed - 1) / comb(ever_failed, len(failures))
        luck = model_luck(count, trials, expected)
        if count < 3:
            seen["unlikely, but too few laptops"] += luck <= limit
            return expected, False
        seen["just above chance"] += limit / 2 < luck <= limit
        seen["not quite above chance"] += limit < luck < limit * 2
        if luck > limit or count < expected + 1:
            return expected, False

        # Its own checks have to fail together too, whatever else failed.
        together = reduce(and_, (failed[at] for at in failures)).bit_count()
        by_chance = trials * prod(rates[at] for at in failures)
        luck = model_luck(together, trials, by_chance)
        seen["a tall bar whose checks just fail together"] += limit / 4 < luck <= limit
        seen["a tall bar whose checks don't quite"] += limit < luck < limit * 4
        seen["a tall bar whose checks don't at all"] += together <= by_chance
        return expected, luck <= limit and together >= by_chance + 1

    return {failures: judge(failures, count) for failures, count in counts.items()}


def model_remainder_name(remainder, chance):
    hidden = sum(chance[failures][1] for failures in remainder)
    seen["several above chance in the remainder"] += hidden > 1
    seen["none above chance in the remainder"] += hidden == 0
    name = f"{len(remainder):,} other combination{'s' * (len(remainder) != 1)}"
    return f"{name}, {hidden:,} above chance" if hidden else name


@dataclass
class Bar:
    """What the model says about one combination."""

    name: str
    laptops: list
    unchecked: int
    expected: float
    is_above: bool
    main_model: str
    model_label: str


@dataclass
class Remainder:
    name: str
    count: int
    unchecked: int


def model_bars(checks, latest, top):
    """Returns the bars in order, and the remainder if there is one."""
    members = defaultdict(list)
    for row in latest:
        if failures := where(row[3], "fail"):
            members[failures].append(row)
    counts = {failures: len(rows) for failures, rows in members.items()}
    gaps = {failures: sum("" in row[3] for row in rows) for failures, rows in members.items()}
    ranked = sorted(counts, key=lambda failures: (-counts[failures], len(failures), failures))
    chance = model_chance(latest, counts)

    def bar(failures):
        expected, is_above = chance[failures]
        models = Counter(row[1] for row in members[failures])
        model, count = min(models.items(), key=lambda item: (-item[1], item[0]))
        return Bar(
            name=" + ".join(checks[at] for at in failures) + " (above chance)" * is_above,
            laptops=[row[3] for row in members[failures]],
            unchecked=gaps[failures],
            expected=expected,
            is_above=is_above,
            main_model=model,
            model_label=f"{model} ({count:,})",
        )

    bars, rest = [bar(failures) for failures in ranked[:top]], ranked[top:]
    if not rest:
        return bars, None
    name = model_remainder_name(rest, chance)
    return bars, Remainder(name, sum(map(counts.get, rest)), sum(map(gaps.get, rest)))


def plain_csv(checks, rows):
    lines = [",".join(["laptop", "model", "attempt", *checks])]
    lines += [",".join([f"L{row[0]}", row[1], str(row[2]), *row[3]]) for row in rows]
    return "\n".join(lines)


def messy_csv(rng, checks, rows):
    """The same facts, in any of the ways that README.md and NOTES.md allow."""
    words = {"pass": ["pass", "passed"], "fail": ["fail", "failed"], "": ["", "skipped", "not run"]}
    words["n/a"] = ["n/a", "not applicable"]
    places = [rng.randint(0, len(checks) + done) for done in range(3)]
    order = rng.sample(range(3), 3)

    def respelled(word):
        case = rng.choice([str, str.upper, str.title])
        return rng.choice(["", " ", "\u00a0"]) + case(word) + rng.choice(["", "  "])

    def arranged(fixed, cells):
        for place, at in zip(places, order):
            cells.insert(place, fixed[at])
        return cells

    lines = [arranged([respelled(name) for name in ("laptop", "model", "attempt")], checks[:])]
    shown = set()  # A model is shown as it's first spelled.
    for laptop, model, attempt, outcomes in rows + rng.sample(rows, len(rows) // 4):
        spelling = respelled(model) if model in shown else model
        shown.add(model)
        name = f"lap {rng.choice('-–—−')}{laptop}"
        fixed = [respelled(name), spelling, rng.choice(["", " ", "0"]) + str(attempt)]
        lines.append(arranged(fixed, [respelled(rng.choice(words[each])) for each in outcomes]))
    for _ in range(rng.randint(0, 3)):
        lines.insert(rng.randint(0, len(lines)), [""] * rng.randint(0, 9))

    out = io.StringIO()
    csv.writer(
        out,
        delimiter=rng.choice(",;\t|"),
        lineterminator=rng.choice(["\n", "\r\n"]),
        quoting=rng.choice([csv.QUOTE_MINIMAL, csv.QUOTE_ALL]),
    ).writerows(lines)
    return rng.choice(["", "\ufeff"]) + out.getvalue()


def try_run(text, *arguments):
    command = [os.environ["PROGRAM"], "-", *arguments]
    return subprocess.run(command, input=text, encoding="utf-8", capture_output=True)


def run(text, *arguments):
    done = try_run(text, *arguments)
    assert (done.returncode, done.stderr) == (0, ""), done
    return done.stdout


def table(block):
    return [re.split(r" {2,}", line.strip()) for line in block.splitlines()[1:]]


def is_rounded(text, number):
    return abs(float(text) - number) <= 0.5 / 10 ** len(text.partition(".")[2]) + 1e-9


def texts(group):
    return [text.text for text in group.findall(f"{SVG}text")]


def tooltip(group):
    return group.find(f"{SVG}title").text


def titled_groups(chart):
    return [group for group in chart.findall(f"{SVG}g") if group.find(f"{SVG}title") is not None]


def laptops_text(count):
    return f"{count:,} laptop{'s' * (count != 1)}"


def unchecked_text(clears, gap):
    return f"{gap:,}{' more' * (clears > 0)} would still need a check run"


def assert_length(group, fill, side, expected):
    """The group's first rectangle of this fill has that width or height."""
    length = float(group.find(f"{SVG}rect[@fill='{fill}']").get(side))
    assert abs(length - expected) < 0.006, (tooltip(group), fill, length, expected)


def middle(shape):
    """How far down the middle of a circle or a rectangle is."""
    if "cy" in shape.attrib:
        return float(shape.get("cy"))
    return float(shape.get("y")) + float(shape.get("height")) / 2


def level(group):
    """The same for a row's bar."""
    return middle(group.findall(f"{SVG}rect")[-1])


def compare_check_rows(rows, names, checks, laptops):
    tallies = [Counter(column) for column in zip(*laptops)]
    scale = 110 / max(tally["fail"] + tally[""] for tally in tallies)
    assert sorted(names) == list(range(len(checks)))
    for at, row in zip(names, rows):
        failed, never_ran, passed = (tallies[at][each] for each in ("fail", "", "pass"))
        assert texts(row) == [f"{failed:,}", checks[at]]
        assert tooltip(row) == (
            f"{checks[at]}: {failed:,} failed, {never_ran:,} never ran, {passed:,} passed"
            + (f", doesn't apply to {tallies[at]['n/a']:,}" if tallies[at]["n/a"] else "")
        )
        assert_length(row, BLUE, "width", failed * scale)
        assert_length(row, HATCH, "width", never_ran * scale)


def compare_fix_panel(card, steps, rows, plan, checks, failing):
    first, clears, gap = plan[0]
    failed = sum(each[first] == "fail" for each in failing)
    assert texts(card)[1] == checks[first]
    assert texts(card)[2:] == [
        f"Clears {clears:,} of {len(failing):,} failing"
        if clears
        else "No single fix clears a laptop yet",
        unchecked_text(clears, gap)
        if gap
        else f"It failed on {laptops_text(failed)} in all",
    ]
    assert [texts(step)[1:] for step in steps] == [[f"{n:,}" for n in each[1:]] for each in plan]
    for number, ((at, clears, gap), step, row) in enumerate(zip(plan, steps, rows), 1):
        assert level(step) == level(row)
        assert tooltip(step) == (
            f"Fix {number}, {checks[at]}: clears {laptops_text(clears)}, "
            f"and {unchecked_text(clears, gap)}"
        )
        assert_length(step, GREEN, "width", 150 * clears / len(failing))
        assert_length(step, HATCH, "width", 150 * gap / len(failing))


def compare_totals(totals, laptops):
    failing = sum("fail" in each for each in laptops)
    passed = sum(set(each) - {"n/a"} == {"pass"} for each in laptops)
    numbers = [int(number) for number in re.findall(r"\d+", totals.replace(",", ""))]
    assert numbers == [len(laptops), failing, len(laptops) - failing - passed, passed]


def compare_bar_table(lines, bars, remainder):
    for line, bar in zip(lines[: len(bars)], bars, strict=True):
        count, unchecked, by_chance, name, model = line
        assert (count, unchecked) == (f"{len(bar.laptops):,}", f"{bar.unchecked:,}")
        assert (name, model) == (bar.name, bar.model_label)
        if by_chance == "<0.1":
            assert bar.expected < 0.1 + 1e-9
        else:
            assert is_rounded(by_chance, bar.expected)

    assert lines[len(bars) :] == (
        [[f"{remainder.count:,}", f"{remainder.unchecked:,}", remainder.name]] if remainder else []
    )


def compare_bar(group, bar, by_chance, scale):
    """`by_chance` is the count by chance, as the text rounds it."""
    count = len(bar.laptops)
    assert f"{count:,}" in texts(group)
    assert group.find(f"{SVG}g/{SVG}text").text == bar.model_label
    assert tooltip(group) == (
        f"{bar.name}: {laptops_text(count)}, {bar.unchecked:,} not fully checked, "
        f"{by_chance} by chance, most often {bar.main_model}"
    )
    assert_length(group, ORANGE if bar.is_above else BLUE, "height", count * scale)
    assert_length(group, HATCH, "height", bar.unchecked * scale)
    assert_length(group, FAINT, "height", bar.expected * scale)


def compare_highlight(group, bar):
    seen["a highlighted bar"] += bar.is_above
    fills = {shape.get("fill") for shape in group.iter()}
    assert fills & {ORANGE, GLOW, BLUE} == ({ORANGE, GLOW} if bar.is_above else {BLUE})

    ratios = [text for text in texts(group) if text.endswith("×")]
    assert len(ratios) == bar.is_above
    if bar.is_above:
        ratio = len(bar.laptops) / bar.expected
        assert (ratios[0] == ">99×") == (ratio >= 99.5)
        assert ratio >= 99.5 or is_rounded(ratios[0].removesuffix("×"), ratio)
        assert ratio >= 99.5 or float(ratios[0].removesuffix("×")) > 1
        seen["over 99 times as common"] += ratio >= 99.5


def compare_dots(group, bar, rows, names):
    """The picture is read as a person would: a dot belongs to the name that's level with it."""
    dashes = group.findall(f"{SVG}rect[@fill='{GRAY}']")
    dots = sorted(group.findall(f"{SVG}circle") + dashes, key=middle)
    assert list(map(middle, dots)) == list(map(level, rows))
    for at, dot in zip(names, dots, strict=True):
        applying = [each[at] for each in bar.laptops if each[at] != "n/a"]
        assert (dot in dashes) == (not applying)
        if not applying:
            continue

        outcomes = set(applying)
        radius = "7.5" if outcomes == {"fail"} else "4" if outcomes == {"pass"} else "6"
        assert dot.get("r") == radius
        if radius == "6":
            share = applying.count("") / len(applying)
            seen["a ring that applies to part of its bar"] += len(applying) < len(bar.laptops)
            assert abs(float(dot.get("stroke-opacity")) - (0.3 + 0.7 * share**0.5)) < 0.006


def compare_remainder(group, remainder, scale):
    name, count, gap = remainder.name, remainder.count, remainder.unchecked
    assert f"{count:,}" in texts(group)
    assert name in [text.text for text in group.iter(f"{SVG}text")]
    assert tooltip(group) == f"{name}: {laptops_text(count)}, {gap:,} not fully checked"
    height = min(count * scale, 240)
    assert_length(group, GRAY, "height", height)
    assert_length(group, HATCH, "height", height * gap / count)


def compare_legend(chart, bars, laptops):
    has_dash = any(set(column) == {"n/a"} for bar in bars for column in zip(*bar.laptops))
    assert ("Doesn't apply" in texts(chart)) == has_dash
    seen["a dash"] += has_dash
    seen["n/a, but no dash"] += not has_dash and any("n/a" in each for each in laptops)


def compare_picture(chart, checks, laptops, plan, bars, remainder, bar_lines):
    groups = titled_groups(chart)
    first_column = len(groups) - len(bars) - bool(remainder)
    rows, columns = groups[: len(checks)], groups[first_column:]
    card, *steps = groups[len(checks) : first_column]

    names = [checks.index(texts(row)[-1]) for row in rows]
    assert names[: len(plan)] == [at for at, _, _ in plan]
    compare_check_rows(rows, names, checks, laptops)
    compare_fix_panel(card, steps, rows, plan, checks, [each for each in laptops if "fail" in each])
    compare_legend(chart, bars, laptops)

    scale = 240 / max(max(len(bar.laptops), bar.expected) for bar in bars)
    for group, bar, line in zip(columns, bars, bar_lines):
        compare_bar(group, bar, line[2], scale)
        compare_highlight(group, bar)
        compare_dots(group, bar, rows, names)
    if remainder:
        compare_remainder(columns[-1], remainder, scale)


def compare(checks, rows, top, text=None, only_model=None):
    text = text or plain_csv(checks, rows)
    options = ["--top", str(top)] + (["--model", only_model.upper()] if only_model else [])
    totals, *tables = run(text, *options, "--text").split("\n\n")
    chart = ElementTree.fromstring(run(text, *options))

    latest = [row for row in latest_rows(rows) if only_model in (None, row[1])]
    laptops = [row[3] for row in latest]
    bars, remainder = model_bars(checks, latest, top)
    plan = model_plan(laptops, len(checks))

    compare_totals(totals, laptops)
    assert texts(chart)[1] == totals.strip()
    if not bars:
        assert not tables
        return

    bar_lines, fix_lines = map(table, tables)
    compare_bar_table(bar_lines, bars, remainder)
    assert fix_lines == [[f"{clears:,}", f"{gap:,}", checks[at]] for at, clears, gap in plan]
    compare_picture(chart, checks, laptops, plan, bars, remainder, bar_lines)


def make_fixes(rng, checks, count, models):
    """Returns shuffled rows of (fix, check, model). They overlap, repeat and name other models."""
    names = [f"Fix {number}" + rng.choice(["", "", ", <a>", '"']) for number in range(count)]
    rows = [
        (name, check, model)
        for name in names
        for model in rng.sample(["", "", *models, "Wren"], rng.randint(1, 2))
        for check in rng.choices(range(len(checks)), k=rng.randint(1, 3))
    ]
    rng.shuffle(rows)
    return rows


def save_fixes(rng, checks, rows):
    """Writes fixes.csv messily, though each fix's first row has the spelling to show."""
    order, shown = rng.sample(range(3), 3), set()
    lines = [[rng.choice([str, str.upper])(name) for name in ("fix", "check", "model")]]
    for fix, check, model in rows:
        lines.append([f" {fix.upper()}" if fix in shown else fix, f"{checks[check]} ", model.lower()])
        shown.add(fix)
    with open("fixes.csv", "w", newline="") as file:
        writer = csv.writer(file, delimiter=rng.choice(",;\t|"))
        writer.writerows([line[at] for at in order] for line in lines)


def model_own_plan(latest, fix_rows):
    """Tries each fix on the whole fleet. Returns the steps, what's left and each fix's first try."""
    fixes = defaultdict(set)
    for fix, check, model in fix_rows:
        fixes[fix].add((check, model))

    def kind(row):
        return row[1], frozenset(where(row[3], "fail")), "" in row[3]

    # Laptops of one kind fare alike, so each kind is tried once.
    fleet = Counter(map(kind, latest))
    left = {each: each[1] for each in fleet}

    def attempt(fix):
        after = {
            each: {at for at in left[each] if not {(at, ""), (at, each[0])} & fixes[fix]}
            for each in fleet
        }
        helped = {each for each in fleet if after[each] != left[each]}
        clears = sum(fleet[each] for each in helped if not after[each] and not each[2])
        gap = sum(fleet[each] for each in helped if not after[each] and each[2])
        mended = sum(fleet[each] * len(left[each] - after[each]) for each in helped)
        return (clears, gap, mended), helped, after

    alone = {fix: sum(attempt(fix)[0][:2]) for fix in fixes}
    steps, applied = [], defaultdict(list)
    while True:
        tries = {fix: attempt(fix) for fix in fixes}
        scores = {fix: each[0] for fix, each in tries.items() if each[1]}
        if not scores:
            return steps, alone, [(applied[kind(row)], sorted(left[kind(row)])) for row in latest]

        best = max(scores, key=scores.get)
        for depth, tie in enumerate(["check runs", "failures mended", "the order listed"], 1):
            seen[f"a tie as far as {tie}"] += any(
                fix != best and scores[fix][:depth] == scores[best][:depth] for fix in scores
            )
        (clears, gap, _), helped, left = tries[best]
        steps.append((best, clears, gap, sum(fleet[each] for each in helped)))
        for each in helped:
            applied[each].append(len(steps))


def model_work_list(checks, latest, steps, fates, schools=None):
    """`schools` has each laptop's school, if the results have that column."""
    rows = []
    for (laptop, model, _, outcomes), (applied, left) in zip(latest, fates):
        if set(outcomes) <= {"pass", "n/a"}:
            continue
        verdict = "still failing" if left else "needs a check run" if "" in outcomes else "cleared"
        rows.append([
            f"L{laptop}",
            model,
            *([] if schools is None else [schools[laptop]]),
            applied[-1] if applied and not left else "",
            verdict,
            " + ".join(steps[number - 1][0] for number in applied),
            " + ".join(checks[at] for at in where(outcomes, "")),
            " + ".join(checks[at] for at in left),
        ])

    out = io.StringIO()
    writer = csv.writer(out, lineterminator="\n")
    names = ["laptop", "model"] + ["school"] * (schools is not None)
    writer.writerow([*names, "step", "outcome", "apply", "run", "no fix"])
    writer.writerows(sorted(rows, key=lambda row: row[len(names)] or len(steps) + 1))
    return out.getvalue()


def model_advice(checks, steps, alone, fates):
    lines = []
    best = max(alone, key=alone.get, default=None)
    if steps and alone[best] > sum(steps[0][1:3]):
        count = laptops_text(alone[best])
        lines.append(f"Also consider: {best}, which alone would leave {count} with no known failure")
    if stuck := [left for _, left in fates if left]:
        counts = sorted(Counter(at for left in stuck for at in left).items())
        names = ", ".join(f"{checks[at]} ({count:,})" for at, count in counts)
        lines.append(f"No fix for {laptops_text(len(stuck))}: {names}")
    if spare := [fix for fix in alone if fix not in [step[0] for step in steps]]:
        lines.append(f"Not needed: {', '.join(spare)}")
    for start in ("Also consider", "No fix for", "Not needed"):
        seen[start] += any(line.startswith(start) for line in lines)
    return lines


def compare_own_fixes(rng, checks, rows, fix_rows, only_model=None):
    text = plain_csv(checks, rows)
    options = ["--model", only_model] if only_model else []
    newest = {(row[0], row[2]) for row in latest_rows(rows)}
    latest = [row for row in rows if (row[0], row[2]) in newest and only_model in (None, row[1])]

    steps, _, fates = model_own_plan(latest, [(name, at, "") for at, name in enumerate(checks)])
    assert run(text, *options, "--list") == model_work_list(checks, latest, steps, fates)
    totals, *plain_tables = run(text, *options, "--text").split("\n\n")

    save_fixes(rng, checks, fix_rows)
    options += ["--fixes", "fixes.csv"]
    steps, alone, fates = model_own_plan(latest, fix_rows)
    assert run(text, *options, "--list") == model_work_list(checks, latest, steps, fates)

    blocks = run(text, *options, "--text").split("\n\n")
    if not plain_tables:
        assert blocks == [totals]
        return

    seen["an empty plan"] += not steps
    advice = model_advice(checks, steps, alone, fates)
    counts = [[f"{count:,}" for count in step[1:]] for step in steps]
    assert blocks[:2] == [totals, plain_tables[0]]
    assert len(blocks) == 2 + bool(steps) + bool(advice)
    assert not steps or table(blocks[2]) == [[*each, step[0]] for each, step in zip(counts, steps)]
    assert not advice or blocks[-1].splitlines() == advice

    chart = ElementTree.fromstring(run(text, *options))
    groups = titled_groups(chart)
    laptops = [row[3] for row in latest]
    failed = Counter(at for each in laptops for at in where(each, "fail"))
    compare_check_rows(groups, sorted(range(len(checks)), key=lambda at: -failed[at]), checks, laptops)

    card, *panel = groups[len(checks) :]
    assert texts(card)[1] == (steps[0][0] if steps else "None")
    failing = sum("fail" in each for each in laptops)
    for number, (step, each, group) in enumerate(zip(steps, counts, panel), 1):
        assert texts(group) == [str(number), step[0], *each]
        assert_length(group, GREEN, "width", 150 * step[1] / failing)
        assert_length(group, HATCH, "width", 150 * step[2] / failing)
    lines = panel[len(steps) : len(steps) + len(advice)]
    assert [" ".join(texts(group)) for group in lines] == list(map(tooltip, lines)) == advice
    assert len(panel) == len(steps) + len(advice) + len(table(blocks[1]))


def compare_refusal(checks, rows, only_model):
    """A file is refused just for a row of n/a alone, or n/a for a check that its model ran."""
    lines = {(row[0], row[2]): line for line, row in enumerate(rows, 2)}
    latest = latest_rows(rows)
    empty = [line for line, row in enumerate(rows, 2) if set(row[3]) == {"n/a"}]
    disputes = {
        (*sorted(lines[row[0], row[2]] for row in (one, other)), check, one[1])
        for one in latest
        for other in latest
        for at, check in enumerate(checks)
        if one[1] == other[1] and one[3][at] == "n/a" and other[3][at] in ("pass", "fail")
    }
    if not empty and not disputes:
        seen["a stray n/a that's allowed"] += 1
        return compare(checks, rows, 15, only_model=only_model)

    done = try_run(plain_csv(checks, rows), *(["--model", only_model] if only_model else []))
    assert (done.returncode, done.stdout) == (1, ""), done
    seen["a row of n/a alone" if empty else "a disputed n/a"] += 1
    if empty:
        assert done.stderr.startswith(f"together: line {empty[0]}: every check is n/a"), done
    else:
        words = r"lines (\d+) and (\d+) disagree about whether (.*) applies to the model '(.*)',"
        lower, higher, check, model = re.search(words, done.stderr).groups()
        assert (int(lower), int(higher), check, model) in disputes, done


def district_csv(rng, checks, rows, schools):
    """The results with a school for each row, in any column. Its first row has the spelling to show."""
    place, shown = rng.randint(0, len(checks) + 3), set()
    lines = [["laptop", "model", "attempt", *checks]]
    lines[0].insert(place, rng.choice(["school", " School"]))
    for (laptop, model, attempt, outcomes), school in zip(rows, schools):
        lines.append([f"L{laptop}", model, attempt, *outcomes])
        respelled = rng.choice([school, f" {school.upper()}\u200b", school.replace(" ", "  ")])
        lines[-1].insert(place, respelled if school in shown else school)
        shown.add(school)

    out = io.StringIO()
    csv.writer(out, delimiter=rng.choice(",;\t|")).writerows(lines)
    return out.getvalue()


def drawn_under_title(chart):
    """The tag, attributes and text of all that follows a picture's title."""
    shapes = list(chart.iter())
    start = shapes.index(chart.find(f"{SVG}text")) + 1
    return [(shape.tag, shape.attrib, shape.text) for shape in shapes[start:]]


def compare_school(rng, checks, rows, only_school, only_model):
    """A school gets what it would from a file of just its own laptops, without the column."""
    names = ["North High", "Oak, Lower", "<Elm>", ""]
    schools = [rng.choice(names) for _ in rows]
    homes = {}
    for row, school in sorted(zip(rows, schools), key=lambda pair: pair[0][2]):
        homes[row[0]] = school or homes.get(row[0], "")
    newest = {(row[0], row[2]) for row in latest_rows(rows)}
    text = district_csv(rng, checks, rows, schools)
    options = ["--school", only_school.lower()] if only_school else []
    options += ["--model", only_model] if only_model else []
    latest = [
        row
        for row in rows
        if (row[0], row[2]) in newest
        and only_school in (None, homes[row[0]])
        and only_model in (None, row[1])
    ]
    seen["a laptop that has left the school"] += any(
        school == only_school != homes[row[0]] for row, school in zip(rows, schools)
    )
    seen["a retry with no school"] += any(
        (row[0], row[2]) in newest and not school and homes[row[0]] == only_school
        for row, school in zip(rows, schools)
    )
    if not latest:
        seen["no laptop left at the school"] += 1
        done = try_run(text, *options)
        assert (done.returncode, done.stdout) == (1, "") and only_school.lower() in done.stderr, done
        return

    compare(checks, latest, 15)
    own_text = plain_csv(checks, latest)
    models = {row[1] for row in latest}
    subject = " at ".join([*models] * (len(models) == 1) + [only_school] * bool(only_school))
    own_fixes = make_fixes(rng, checks, rng.randrange(6), ["Slate", "Tern"])
    save_fixes(rng, checks, own_fixes)
    one_each = [(name, at, "") for at, name in enumerate(checks)]
    for fix_rows, more in (one_each, []), (own_fixes, ["--fixes", "fixes.csv"]):
        steps, _, fates = model_own_plan(latest, fix_rows)
        work = model_work_list(checks, latest, steps, fates, homes)
        assert run(text, *options, *more, "--list") == work
        assert run(text, *options, *more, "--text") == run(own_text, *more, "--text")

        chart = ElementTree.fromstring(run(text, *options, *more))
        own_chart = ElementTree.fromstring(run(own_text, *more))
        assert texts(chart)[0] == "Which failures come together" + f": {subject}" * bool(subject)
        assert drawn_under_title(chart) == drawn_under_title(own_chart)


for seed in range(200):
    print("seed", seed)
    rng = random.Random(seed)
    compare(*make_fleet(rng, rng.randrange(40), rng.randint(1, 5)), top=rng.randint(1, 8))

for seed in range(300):
    print("troubled seed", seed)
    rng = random.Random(seed)
    fleet = make_troubled_fleet(rng, rng.randint(20, 500), rng.randint(3, 6))
    compare(*fleet, top=rng.randint(1, 12))

for seed in range(100):
    print("stopping seed", seed)
    rng = random.Random(seed)
    make = rng.choice([make_fleet, make_troubled_fleet])
    fleet = make(rng, rng.randint(200, 1500), rng.randint(3, 6))
    compare(*stop_early(rng, *fleet), top=rng.randint(1, 12))

for seed in range(200):
    print("messy seed", seed)
    rng = random.Random(seed)
    make = rng.choice([make_fleet, make_troubled_fleet])
    checks, rows = make(rng, rng.randint(1, 200), rng.randint(3, 5))
    checks = [name + rng.choice(["", ", a, b, c, d", ";a", '|"a"']) for name in checks]
    only_model = rng.choice([None, rows[0][1]])
    compare(checks, rows, rng.randint(1, 8), messy_csv(rng, checks, rows), only_model)

for seed in range(200):
    print("lacking seed", seed)
    rng = random.Random(seed)
    make = rng.choice([make_fleet, make_troubled_fleet])
    checks, rows = lacking_checks(rng, *make(rng, rng.randint(1, 300), rng.randint(3, 5)))
    only_model = rng.choice([None, None, rows[0][1]])
    compare(checks, rows, rng.randint(1, 8), messy_csv(rng, checks, rows), only_model)

for seed in range(200):
    print("missing driver seed", seed)
    rng = random.Random(seed)
    fleet = missing_drivers(rng, *make_troubled_fleet(rng, rng.randint(5, 500), rng.randint(3, 5)))
    for change in rng.sample([stop_early, blocking_checks], rng.randint(0, 1)) + [lacking_checks]:
        change(rng, *fleet)
    compare(*fleet, top=rng.randint(1, 12))

for seed in range(200):
    print("stray n/a seed", seed)
    rng = random.Random(seed)
    checks, rows = lacking_checks(rng, *make_fleet(rng, rng.randint(1, 8), rng.randint(2, 4)))
    rng.choice(rows)[3][rng.randrange(len(checks))] = "n/a"
    compare_refusal(checks, rows, rng.choice([None, rows[0][1]]))

for seed in range(300):
    print("own fixes seed", seed)
    rng = random.Random(seed)
    make = rng.choice([make_fleet, make_troubled_fleet])
    checks, rows = make(rng, rng.randint(1, rng.choice([10, 100])), rng.randint(3, 5))
    if rng.random() < 0.5:
        blocking_checks(rng, checks, rows)
    if rng.random() < 0.3:
        lacking_checks(rng, checks, rows)
    fix_rows = make_fixes(rng, checks, rng.randrange(9), ["Slate", "Tern"])
    compare_own_fixes(rng, checks, rows, fix_rows, rng.choice([None, None, rows[0][1]]))

for seed in range(200):
    print("school seed", seed)
    rng = random.Random(seed)
    make = rng.choice([make_fleet, make_troubled_fleet])
    checks, rows = make(rng, rng.randint(1, rng.choice([10, 300])), rng.randint(3, 5))
    only_school = rng.choice([None, "North High", "Oak, Lower", "<Elm>"])
    compare_school(rng, checks, rows, only_school, rng.choice([None, None, rows[0][1]]))

rng = random.Random(1)
compare_school(rng, *make_fleet(rng, 50_000, 6), "North High", None)

rng = random.Random(1)
checks, rows = make_troubled_fleet(rng, 50_000, 8)
models = [f"Model {number}" for number in range(20)]
rows = [(laptop, rng.choice(models), *rest) for laptop, _, *rest in rows]
compare_own_fixes(rng, checks, rows, make_fixes(rng, checks, 40, models))

compare(*make_fleet(random.Random(1), 50_000, 12), top=15)
compare(*make_troubled_fleet(random.Random(1), 50_000, 10), top=15)
rng = random.Random(1)
compare(*lacking_checks(rng, *make_troubled_fleet(rng, 50_000, 8)), top=15)

print(seen)
untried = {case: count for case, count in seen.items() if count < 5}
assert not untried, f"these cases came up fewer than 5 times: {untried}"
