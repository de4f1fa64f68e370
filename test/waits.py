#!/usr/bin/env python3
"""Times the built program, $PROGRAM, on kitchens in which even the best weeks replace some food."""
import pathlib
import random
import re
import sys

sys.dont_write_bytecode = True
from audit import audit_week
from kitchens import DEMO, with_nights_out
from program import kitchen_file, run
from reader import read_kitchen

PLANS = pathlib.Path(__file__).resolve().parent / "plans"
NIGHTS = list(read_kitchen(DEMO.read_text()).nights)

# Five seconds on each of four cores. Unlike the clock's time, this doesn't grow on a busy machine.
CPU_SECONDS = 20

FULL_FRIDGE = [
    ("tofu", 1200, "Wednesday"),
    ("eggs", 1440, "Wednesday"),
    ("broccoli", 1200, "Thursday"),
    ("cream", 1200, "Thursday"),
    ("tortillas", 960, "Tuesday"),
]

# The grams in each of the demo's thirty recipes, from a kitchen that was reported as slow with a
# night out. They follow no rule, but plans/night_out.txt is the plan for just these.
REPORTED_PARMESAN = [
    15, 30, 10, 20, 10, 25, 25, 25, 40, 25, 15, 10, 25, 10, 25,
    25, 30, 10, 40, 25, 20, 40, 15, 30, 10, 20, 10, 10, 10, 40,
]


def demo_times(count):
    """The demo, with its recipes so many times over."""
    text = DEMO.read_text()
    recipes = text[text.index("[recipe") :]
    return text + "".join(recipes.replace("[recipe ", f"[recipe {i} ") for i in range(1, count))


def with_parmesan(text, package, amount=lambda: 20):
    text = re.sub(r"(?m)^\[recipe.*\n", lambda m: f"{m[0]}parmesan: {amount()} g\n", text)
    text = text.replace("parmesan: 0 g\n", "")
    return f"{text}[ingredients]\nparmesan: {package}\n"


def with_pantry(text, lines):
    dated = (f"{name}: {grams} g, use by {night}\n" for name, grams, night in lines)
    return f"{text}[pantry]\n{''.join(dated)}"


def plan_quickly(title, text, *options):
    process = run(kitchen_file(text), *options, cores=4, cpu_seconds=CPU_SECONDS)
    assert process.returncode == 0, f"{title} took too long, or failed: {process}"
    return process.stdout.decode()


def expect_plan(name, text, *options):
    assert plan_quickly(name, text, *options) == (PLANS / f"{name}.txt").read_text(), name


def check_known_kitchens():
    rng, package = random.Random(1), "500 g for 12.00"
    dated = with_pantry(demo_times(1), [("parmesan", 400, "Saturday")])
    expect_plan("dated_parmesan", with_parmesan(dated, package))
    expect_plan("uneven_parmesan", with_parmesan(dated, package, lambda: rng.randint(10, 40)))
    expect_plan("full_fridge", with_pantry(demo_times(16), FULL_FRIDGE))

    package += ", lasts 5 days"
    amounts = iter(REPORTED_PARMESAN)
    uneven = with_parmesan(demo_times(1), package, lambda: next(amounts))
    expect_plan("night_out", uneven, "--out", "Wednesday")
    expect_plan("night_out_twice_over", with_parmesan(demo_times(2), package), "--out", "Wednesday")


def any_parmesan(rng, lives):
    low, high = rng.choice([(20, 20), (35, 35), (10, 40), (5, 60), (30, 80)])
    share = rng.choice([1, 1, 1, 0.9])
    package = f"{rng.choice([250, 500, 1000])} g for {rng.randint(5, 20)}.00{rng.choice(lives)}"
    text = demo_times(rng.randint(1, 2))
    return with_parmesan(text, package, lambda: rng.randint(low, high) * (rng.random() < share))


def dated_staple(rng):
    text = any_parmesan(rng, ["", "", ", lasts 3 days"])
    return with_pantry(text, [("parmesan", rng.randint(100, 900), rng.choice(NIGHTS[:6]))])


def short_lived_staple(rng):
    return any_parmesan(rng, [f", lasts {days} days" for days in range(1, 6)])


def full_fridge(rng):
    lines = [
        (name, rng.randint(grams // 2, grams * 3 // 2), rng.choice(NIGHTS[:5]))
        for name, grams, _ in FULL_FRIDGE
    ]
    return with_pantry(demo_times(16), lines)


def check_drawn_kitchens():
    """Tries other amounts, prices, dates, lives and nights out."""
    for seed in range(12):
        for draw in [dated_staple, short_lived_staple, full_fridge]:
            rng = random.Random(seed)
            text = with_nights_out(draw(rng), rng.sample(NIGHTS, seed % 3))
            weeks = plan_quickly(f"{draw.__name__} {seed}", text).split("\n== ")[1:]
            assert len(weeks) == 3
            for week in weeks:
                audit_week(read_kitchen(text), 3, week)


check_drawn_kitchens()
check_known_kitchens()
