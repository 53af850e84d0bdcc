#!/usr/bin/env python3
"""Runs the built program, $PROGRAM, on a very large input and on ships at the ends of its ranges."""
import json
import os
import random
import subprocess
from xml.etree import ElementTree

SVG = "{http://www.w3.org/2000/svg}"


def run_program(ship, plan, *options):
    for name, value in [("ship.json", ship), ("plan.json", plan)]:
        with open(name, "w") as file:
            json.dump(value, file)
    command = [os.environ["PROGRAM"], "ship.json", "plan.json", "--svg", "chart.svg", *options]
    return subprocess.run(command, capture_output=True, encoding="utf-8", timeout=120)


def study(ship, plan, *options):
    """Returns the report, after checking that the exit code and the chart agree with it."""
    run = run_program(ship, plan, *options)
    assert run.stderr == "", (run.stderr, ship, plan)
    fails = "OVER LIMIT" in run.stdout or "UNSOLVED" in run.stdout
    assert run.returncode == int(fails), (run.returncode, ship, plan)

    chart = ElementTree.parse("chart.svg")
    cards = [rect for rect in chart.iter(SVG + "rect") if rect.get("class").startswith("card")]
    assert len(cards) == len(plan["steps"]) + run.stdout.count("(part-way)")
    words = " ".join(text.text for text in chart.iter(SVG + "text"))
    for line in run.stdout.splitlines():
        assert not line.startswith("Worst") or line in words, line
        assert "part-way " not in line and " order " not in line or line in words, line
    with open("chart.svg", encoding="utf-8") as file:
        source = file.read()
    assert "NaN" not in source and "Infinity" not in source, (ship, plan)
    return run.stdout


def check_last_step(ship, plan, *options):
    """Checks a report from the last step, and its chart, against the whole report."""
    last = str(len(plan["steps"]))
    whole = study(ship, plan, *options)
    run = run_program(ship, plan, *options, "--from", last)
    assert run.stderr == "", (run.stderr, ship, plan)
    assert run.returncode == int("The plan fails" in whole), (run.returncode, ship, plan)
    assert run.stdout.splitlines()[-1] == whole.splitlines()[-1], (ship, plan)

    rows, all_rows = table_rows(run.stdout), table_rows(whole)
    assert rows == all_rows[-len(rows) :], (ship, plan)
    assert all_rows[-len(rows) - 1][0] == str(int(last) - 1), (ship, plan)
    chart = ElementTree.parse("chart.svg")
    cards = [rect for rect in chart.iter(SVG + "rect") if rect.get("class").startswith("card")]
    done = [text for text in chart.iter(SVG + "text") if text.text == "done"]
    assert (len(cards), len(done)) == (len(rows), len(all_rows) - len(rows)), (ship, plan)


def table_rows(report):
    return [line.split() for line in report.split("\n\n")[1].splitlines()[1:]]


def large_ship():
    """A ship of 400 m, with 400 sections, 100 draughts, 1,000 weights, 100 holds and 200 steps."""
    rng = random.Random(1)
    draughts = [i / 4 for i in range(101)]
    starts = [rng.randrange(380_000) for _ in range(1000)]
    ship = {
        "name": "Large",
        "draughts": draughts,
        "sections": [
            {"x": x, "areas": [60 * draught * (1 - (x / 200 - 1) ** 6) for draught in draughts]}
            for x in range(401)
        ],
        "lightship": [
            {"name": "Steel", "from": start / 1000, "to": (start + 20_000) / 1000, "tonnes": 50.001}
            for start in starts
        ],
        "holds": [{"name": f"{i}", "from": 50 + 3 * i, "to": 53 + 3 * i} for i in range(100)],
        "limits": [{"x": x, "shear": 10**5, "hogging": 10**7, "sagging": 10**7} for x in (0, 400)],
    }
    steps = [
        {"name": "Load", "manifest": {f"{i}": rng.randrange(3_000_000) / 1000 for i in range(100)}}
        for _ in range(200)
    ]
    assert "Every step is within the limits." in study(ship, {"name": "Long", "steps": steps})

    # Ten changes are the most that a step may have, and give it 1,022 stages. With fewer weights
    # there are fewer strips, which keeps this quick.
    ship["lightship"] = ship["lightship"][:10]
    emptied = [f"{i}" for i in range(5, 100, 10)]
    steps[1] = {"name": "Empty ten", "manifest": steps[0]["manifest"] | dict.fromkeys(emptied, 0)}
    report = study(ship, {"name": "Wide", "steps": steps[:2]}, "--stages")
    [order] = [line for line in report.splitlines() if "best order" in line]
    assert sorted(order.split(": ")[1].rstrip(".").split(", ")) == sorted(emptied), order


def odd_ship(rng):
    stern, bow = sorted(rng.sample([-2000, -0.001, 0, 0.001, 0.004, 100, 2000], 2))
    places = [stern, bow] + [round(rng.uniform(stern, bow), 3) for _ in range(2)]
    masses = [0.001, 1, 5000, 10_000_000]
    draughts = [0] + sorted(rng.sample([0.001, 1, 20, 2000], 2))

    def span(name):
        start, end = sorted(rng.sample(sorted(set(places)), 2))
        return {"name": name, "from": start, "to": end}

    def limit():
        return rng.choice([0.001, 1000, 900_000_000_000])

    ship = {
        "name": "Odd",
        "draughts": draughts,
        "sections": [
            {"x": x, "areas": [0] + sorted(rng.choices([0, 1e-9, 1, 500, 1_000_000], k=2))}
            for x in sorted(set(places))
        ],
        "lightship": [{**span("Hull"), "tonnes": rng.choice(masses)}],
        "holds": [span("Hold")],
        "limits": [
            {"x": x, "shear": limit(), "hogging": limit(), "sagging": limit()} for x in (stern, bow)
        ],
    }
    steps = [{"name": "Load", "manifest": {"Hold": mass}} for mass in [0, rng.choice(masses)]]
    plan = {"name": "Odd", "water_density": rng.choice([1e-9, 1, 2]), "steps": steps}
    if ship["lightship"][0]["tonnes"] < 1:
        run = run_program(ship, plan)
        assert run.returncode == 2 and "lightship must weigh at least 1 t" in run.stderr, ship
        ship["lightship"][0]["tonnes"] = 1
    study(ship, plan)

    # If the other hold fills first, that stage can weigh twice what a manifest may.
    ship["holds"].append(span("Other"))
    steps.append({"name": "Shift", "manifest": {"Other": rng.choice(masses)}})
    check_last_step(ship, plan, "--stages")


large_ship()
for seed in range(200):
    odd_ship(random.Random(seed))
