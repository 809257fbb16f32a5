#!/usr/bin/env python3
# Runs README.md's recipe for the car, just as it's written there, and compares its digits with the
# CSV of the built program, $PROGRAM. It starts in an empty folder.
import csv
import json
import os
import random
import re
import subprocess
from decimal import Decimal
from fractions import Fraction
from pathlib import Path

readme = (Path(__file__).parent.parent / "README.md").read_text(encoding="utf-8")
recipes = re.findall(r"^```python\n(.*?)^```", readme, re.DOTALL | re.MULTILINE)
assert len(recipes) == 1, "README.md has no recipe that can be followed to the letter"


def tune(readouts, drives):
    """Returns each readout's advice, and the CSV's rows. A drive has a list of cells for each readout."""
    Path("rules.json").write_text(json.dumps({"readouts": readouts}))
    traces = [f"drive{index}.csv" for index in range(len(drives))]
    for trace, columns in zip(traces, drives):
        with open(trace, "w", newline="") as file:
            writer = csv.writer(file)
            writer.writerow(["time"] + [readout["name"] for readout in readouts])
            writer.writerows([time, *cells] for time, cells in enumerate(zip(*columns)))

    command = [os.environ["PROGRAM"], "--csv", "out.csv", "rules.json", *traces]
    report = subprocess.run(command, check=True, stdout=subprocess.PIPE, text=True).stdout
    advice = dict(re.findall(r"^(\w+) \(.*\): use hysteresis (\S+)$", report, re.MULTILINE))
    with open("out.csv", newline="") as file:
        return advice, list(csv.DictReader(file))


def follow_recipe(readout, amount, sources):
    """Returns the digits for one drive. It counts in the largest unit that README.md allows."""
    steps = [(step.get("from", "0"), step["step"]) for step in readout["steps"]]
    ends = {field: readout[field] for field in ("min_shown", "max_shown") if field in readout}
    numbers = [amount, *sources, *ends.values(), *(number for pair in steps for number in pair)]
    scale = 1
    while any((Fraction(number) * scale).denominator != 1 for number in numbers):
        scale *= 10

    def whole(number):
        return int(Fraction(number) * scale)

    car = {
        "h": whole(amount),
        "rounding": readout["rounding"],
        "exact_zero": readout.get("exact_zero", False),
        "steps": [(whole(start), whole(step)) for start, step in steps],
        "min_shown": None,
        "max_shown": None,
        **{field: whole(end) for field, end in ends.items()},
    }
    exec(recipes[0], car)

    shown, digits = None, []
    for source in sources:
        shown = car["next_shown"](shown, whole(source))
        assert type(shown) is int, f"the recipe gives {shown}, which isn't a whole number"
        digits.append(Fraction(shown, scale))

    return digits


def compare(readouts, drives):
    """Checks the plain and the shown digits of every sample, and returns the advice."""
    advice, rows = tune(readouts, drives)
    saved = {}
    for row in rows:
        saved.setdefault((row["readout"], row["trace"]), []).append(row)

    for index, columns in enumerate(drives):
        for readout, cells in zip(readouts, columns):
            name, sources = readout["name"], [cell for cell in cells if cell]
            for column, amount in ("plain", "0"), ("shown", advice[name]):
                digits = [Fraction(row[column]) for row in saved[name, f"drive{index}.csv"]]
                assert follow_recipe(readout, amount, sources) == digits, (readout, amount, sources)

    return advice


# The advice puts 2.4 exactly on a threshold, and 2.3 exactly on the one for going back.
tenths = {"name": "b", "rounding": "nearest", "max_error": "0.2", "steps": [{"step": "0.1"}]}
alternating = ["2.3", "2.4"] * 20
assert compare([tenths], [[alternating]]) == {"b": "0.05"}
assert follow_recipe(tenths, "0.05", alternating) == [Fraction("2.3")] + [Fraction("2.4")] * 39


def draw_readout(rng, name, unit):
    """Returns rules with up to four steps. A `from` often cuts the step before it short."""
    bands, end = [], 0
    for _ in range(rng.randint(1, 4)):
        step = rng.randint(1, 7)
        start = -(-end // step) * step
        bands.append((start, step))
        end = start + rng.randint(1, 12)

    rounding = rng.choice(["never_overstate", "nearest", "never_understate"])
    readout = {
        "name": name,
        "rounding": rounding,
        "exact_zero": rng.random() < 0.3,
        "max_error": "1000",
        "steps": [{"from": f"{start * unit:f}", "step": f"{step * unit:f}"} for start, step in bands],
        "hysteresis": [f"{rng.randint(1, 24) * unit / rng.choice([1, 2]):f}"],
    }

    def is_on_grid(value):
        return value % [step for start, step in bands if start <= abs(value)][-1] == 0

    low, high = sorted(rng.sample([value for value in range(-30, 31) if is_on_grid(value)], 2))
    if rng.random() < 0.6 and rounding != "never_overstate" and not (readout["exact_zero"] and low > 0):
        readout["min_shown"] = f"{low * unit:f}"
    if rng.random() < 0.6 and rounding != "never_understate" and not (readout["exact_zero"] and high < 0):
        readout["max_shown"] = f"{high * unit:f}"

    return readout


def draw_cells(rng, unit):
    """Returns a source that drifts and jumps. It's often on a threshold, or a hair to one side."""
    stride = rng.choice([unit, unit / 2])
    hair = rng.choice([0, 0, Decimal("1e-15")])
    cells, at = [], rng.randint(-40, 40)
    for _ in range(60):
        at = rng.choice([0, rng.randint(-40, 40)]) if rng.random() < 0.1 else at + rng.randint(-5, 5)
        cells.append("" if rng.random() < 0.05 else f"{at * stride + rng.randint(-1, 1) * hair:f}")

    return cells


rng = random.Random(1)
units = [Decimal(rng.choice(["1", "0.1", "0.01", "0.00001"])) for _ in range(500)]
drawn = [draw_readout(rng, f"r{index}", unit) for index, unit in enumerate(units)]
amounts = compare(drawn, [[draw_cells(rng, unit) for unit in units] for _ in range(2)]).values()
assert sum(amount != "0" for amount in amounts) > len(drawn) / 2, "too few readouts have hysteresis"
