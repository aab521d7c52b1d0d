#!/usr/bin/env python3
"""Compares the built program, $PROGRAM, with a slow and obvious model of SPEC.md.

It tries many small fleets and one of 50,000 laptops, and reads both the text and the SVG.
"""
import os
import random
import re
import subprocess
import xml.etree.ElementTree as ElementTree
from collections import Counter
from math import prod

SVG = "{http://www.w3.org/2000/svg}"


def make_fleet(rng, laptop_count, check_count):
    """Returns the checks, and shuffled rows of (laptop, model, attempt, outcomes)."""
    checks = [f"<{at}>&" for at in range(check_count)]
    weights = [rng.choice([2, 10]), rng.choice([1, 3]), rng.choice([0, 0.2, 2])]
    rows = []
    for laptop in range(laptop_count):
        model = rng.choice(["Slate", "Tern"])
        for attempt in rng.sample(range(1, 12), rng.randint(1, 3)):
            outcomes = rng.choices(["pass", "fail", ""], weights, k=check_count)
            rows.append((laptop, model, attempt, outcomes))
    rng.shuffle(rows)
    return checks, rows


def where(laptop, outcome):
    return tuple(at for at, each in enumerate(laptop) if each == outcome)


def model_plan(laptops, check_count):
    """Tries each fix on the whole fleet, and sees which laptops then pass."""
    fleet = Counter((frozenset(where(each, "fail")), "" in each) for each in laptops)
    failed = Counter(at for each in laptops for at in where(each, "fail"))
    fixed, plan = set(), []

    def score(check):
        after = fixed | {check}
        mended = Counter()
        for (failures, has_gap), count in fleet.items():
            if failures <= after and not failures <= fixed:
                mended[has_gap] += count
        return mended[False], mended[True], failed[check], -check

    while left := set(failed) - fixed:
        best = max(left, key=score)
        plan.append((best, *score(best)[:2]))
        fixed.add(best)
    return plan


def model_expected(laptops, failures):
    """Adds up each laptop's odds of failing just these checks, of those that it ran."""
    columns = [[each for each in column if each] for column in zip(*laptops)]
    rates = [ran.count("fail") / len(ran) if ran else None for ran in columns]
    return sum(
        prod(rates[at] if at in failures else 1 - rates[at] for at, ran in enumerate(each) if ran)
        for each in laptops
        if all(each[at] for at in failures)
    )


def run(checks, rows, *arguments):
    lines = [",".join(["laptop", "model", "attempt", *checks])]
    lines += [",".join([f"L{row[0]}", row[1], str(row[2]), *row[3]]) for row in rows]
    command = [os.environ["PROGRAM"], "-", *arguments]
    done = subprocess.run(command, input="\n".join(lines), text=True, capture_output=True)
    assert (done.returncode, done.stderr) == (0, ""), done
    return done.stdout


def table(block):
    return [re.split(r" {2,}", line.strip()) for line in block.splitlines()[1:]]


def compare(checks, rows, top):
    laptops = list({row[0]: row[3] for row in sorted(rows, key=lambda row: row[2])}.values())
    failing = [each for each in laptops if "fail" in each]
    passed = sum(set(each) == {"pass"} for each in laptops)
    counts = Counter(where(each, "fail") for each in failing)
    gaps = Counter(where(each, "fail") for each in failing if "" in each)
    ranked = sorted(counts, key=lambda failures: (-counts[failures], len(failures), failures))
    columns = [[failures] for failures in ranked[:top]] + ([ranked[top:]] if ranked[top:] else [])
    plan = model_plan(laptops, len(checks))

    totals, *tables = run(checks, rows, "--top", str(top), "--text").split("\n\n")
    numbers = [int(number) for number in re.findall(r"\d+", totals.replace(",", ""))]
    assert numbers == [len(laptops), len(failing), len(laptops) - len(failing) - passed, passed]
    chart = ElementTree.fromstring(run(checks, rows, "--top", str(top)))
    if not failing:
        assert not tables
        return

    bars, fixes = map(table, tables)
    assert [bar[:2] for bar in bars] == [
        [f"{sum(tally[each] for each in column):,}" for tally in (counts, gaps)]
        for column in columns
    ]
    assert fixes == [[f"{clears:,}", f"{gap:,}", checks[at]] for at, clears, gap in plan]

    # The picture is read as a person would: a dot belongs to the name that's level with it.
    groups = [group for group in chart.findall(f"{SVG}g") if group.find(f"{SVG}title") is not None]
    texts = lambda group: [text.text for text in group.findall(f"{SVG}text")]
    names = [checks.index(texts(group)[-1]) for group in groups[: len(checks)]]
    drawn = groups[-len(columns) :]
    assert names[: len(plan)] == [at for at, _, _ in plan]
    assert texts(groups[len(checks)])[1] == checks[plan[0][0]]
    steps = groups[len(checks) + 1 : -len(columns)]
    assert [texts(group)[1:] for group in steps] == [fix[:2] for fix in fixes]
    assert all(bar[0] in texts(group) for bar, group in zip(bars, drawn))

    for failures, bar, group in zip(ranked[:top], bars, drawn):
        assert bar[3].removesuffix(" (above chance)") == " + ".join(checks[at] for at in failures)
        expected = model_expected(laptops, failures)
        if bar[2] == "<0.1":
            assert expected < 0.1 + 1e-9
        else:
            assert abs(float(bar[2]) - expected) <= (0.05 if "." in bar[2] else 0.5) + 1e-9

        members = [each for each in failing if where(each, "fail") == failures]
        dots = sorted(group.findall(f"{SVG}circle"), key=lambda dot: float(dot.get("cy")))
        for at, dot in zip(names, dots, strict=True):
            outcomes = {each[at] for each in members}
            radius = "7.5" if outcomes == {"fail"} else "4" if outcomes == {"pass"} else "6"
            assert dot.get("r") == radius


for seed in range(200):
    print("seed", seed)
    rng = random.Random(seed)
    compare(*make_fleet(rng, rng.randrange(40), rng.randint(1, 5)), top=rng.randint(1, 8))

compare(*make_fleet(random.Random(1), 50_000, 12), top=15)
