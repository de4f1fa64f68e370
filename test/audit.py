#!/usr/bin/env python3
"""Runs the built program, $PROGRAM, and checks each week that it prints against the kitchen file.

This shares no code with the program, so it covers the parser and the report too.
"""
import os
import pathlib
import random
import re
import signal
import subprocess
from collections import Counter, namedtuple

DEMO = pathlib.Path(__file__).resolve().parent.parent / "demo" / "kitchen.txt"

Food = namedtuple("Food", "package price keeps")
Kitchen = namedtuple("Kitchen", "nights foods pantry excluded recipes")


def cents(text):
    return 0 if text == "nothing" else int(text.replace(".", ""))


def grams(text):
    number, unit = text.split()
    return round(float(number) * {"g": 1, "kg": 1000}[unit])


def read_kitchen(text):
    kitchen = Kitchen({}, {}, Counter(), set(), {})
    for heading, body in re.findall(r"^\[(.*)\]\n([^[]*)", re.sub("#.*", "", text), re.M):
        pairs = re.findall(r"(.+): (.+)", body)
        if heading == "nights":
            kitchen.nights.update((name, int(time.split()[0])) for name, time in pairs)
        elif heading == "ingredients":
            for name, value in pairs:
                size, price, keeps = re.fullmatch(r"(.+) for ([\d.]+)(, keeps)?", value).groups()
                kitchen.foods[name] = Food(grams(size), cents(price), bool(keeps))
        elif heading == "pantry":
            kitchen.pantry.update({name: grams(weight) for name, weight in pairs})
        elif heading == "exclude":
            kitchen.excluded.update(filter(None, body.split("\n")))
        else:
            title, minutes = re.fullmatch(r"recipe (.+): (\d+) min", heading).groups()
            portions = Counter({name: grams(weight) for name, weight in pairs})
            kitchen.recipes[title] = (int(minutes), portions)
    return kitchen


def read_section(text):
    title, *lines = text.split("\n")
    return title, [re.split(r" {2,}", line.strip()) for line in lines]


def audit_week(kitchen, waste_weight, text):
    """Shops and cooks as the week says, and returns its score and its set of dinners."""
    (summary, _), (_, dinners), *trips, (_, remains) = map(read_section, text.strip().split("\n\n"))
    assert [row[0] for row in dinners] == list(kitchen.nights)
    assert len({row[1] for row in dinners}) == len(dinners), "a dinner repeats"

    shopping = {re.match("Buy before (.+):", trip[0])[1]: trip for trip in trips}
    on_hand, bought, used, spend = Counter(kitchen.pantry), Counter(), Counter(), 0
    for night, dinner, _ in dinners:
        title, rows = shopping.get(night, ("nothing", []))
        assert cents(title.split()[-1]) == sum(cents(row[2]) for row in rows)
        for name, amount, cost in rows:
            food, count = kitchen.foods[name], int(amount.split()[0])
            assert amount == f"{count} x {food.package} g" and cents(cost) == count * food.price
            bought[name] += count * food.package
            on_hand[name] += count * food.package
            spend += cents(cost)

        minutes, portions = kitchen.recipes[dinner]
        assert minutes <= kitchen.nights[night], f"{dinner} is too slow"
        assert not kitchen.excluded & set(portions), f"{dinner} has an excluded ingredient"
        used.update(portions)
        on_hand.subtract(portions)
        assert min(on_hand.values()) >= 0, f"something runs out on {night}"

    assert not kitchen.excluded & set(bought)
    assert all(on_hand[name] < kitchen.foods[name].package for name in bought), "bought too much"
    assert sorted(row[0] for row in remains[1:]) == sorted(set(on_hand) - kitchen.excluded)

    waste = 0
    for name, *amounts, fate in remains[1:]:
        food, left = kitchen.foods[name], on_hand[name]
        assert list(map(int, amounts)) == [kitchen.pantry[name], bought[name], used[name], left]
        if left == 0 or food.keeps:
            assert fate == ("keeps" if left else "finished")
        else:
            value = -(-left * food.price // food.package)
            assert fate.startswith("spoils") and cents(fate.split()[-1]) == value
            waste += value

    score = spend + waste_weight * waste
    assert list(map(cents, re.findall(r"\d+\.\d\d", summary))) == [spend, waste, score]
    return score, frozenset(row[1] for row in dinners)


def audit(text, week_count, *options, waste_weight=3, excluded=()):
    pathlib.Path("kitchen.txt").write_text(text)
    command = [os.environ["PROGRAM"], "kitchen.txt", "--weeks", str(week_count), *options]
    command += ["--waste-weight", str(waste_weight), *(f"--exclude={name}" for name in excluded)]
    output = subprocess.run(command, check=True, stdout=subprocess.PIPE, text=True).stdout
    kitchen = read_kitchen(text)
    kitchen.excluded.update(excluded)
    weeks = output.split("\n== ")[1:]
    scores, sets = zip(*(audit_week(kitchen, waste_weight, week) for week in weeks))
    assert len(set(sets)) == len(sets) == week_count and list(scores) == sorted(scores)


def random_kitchen(food_count, recipe_count, max_grams=1000, max_cents=900, night_count=7):
    rng = random.Random(food_count)
    foods = [f"food {i}" for i in range(food_count)]
    lines = ["[nights]"] + [f"night {i}: {rng.choice([30, 45, 60])} min" for i in range(night_count)]
    lines.append("[ingredients]")
    for name in foods:
        size, price = rng.randint(1, max_grams), rng.randint(0, max_cents)
        lines.append(f"{name}: {size} g for {price / 100:.2f}{rng.choice(['', '', ', keeps'])}")
    lines.append("[pantry]")
    lines += [f"{name}: {rng.randint(1, max_grams)} g" for name in foods[::5]]
    lines += ["[exclude]", foods[0], foods[1]]
    for i in range(recipe_count):
        lines.append(f"[recipe dinner {i}: {rng.randint(10, 60)} min]")
        for name in rng.sample(foods, rng.randint(3, 9)):
            lines.append(f"{name}: {rng.randint(1, max_grams)} g")
    return "\n".join(lines) + "\n"


def audit_mixed_kitchens():
    """Tries weeks of every length, with prices that need lanes of each width."""
    for case in range(63):
        max_grams, max_cents = [(20, 30), (1000, 90_000), (1_000_000, 100_000_000)][case % 3]
        text = random_kitchen(20 + case, 80, max_grams, max_cents, night_count=1 + case % 7)
        waste_weight = [0, 3, 100][case // 21]
        audit(text, 4, "--menus", "300", waste_weight=waste_weight, excluded=["food 5"])


def check_lost_output():
    """A write that fails is reported, but a closed pipe ends it quietly, as it does other tools."""
    command = [os.environ["PROGRAM"], DEMO]
    with open(DEMO) as read_only:
        run = subprocess.run(command, stdout=read_only, stderr=subprocess.PIPE)
    assert run.returncode == 3 and b"the output is incomplete" in run.stderr, run

    reading_end, writing_end = os.pipe()
    os.close(reading_end)
    run = subprocess.run(command, stdout=writing_end, stderr=subprocess.PIPE)
    assert (run.returncode, run.stderr) == (-signal.SIGPIPE, b""), run


if __name__ == "__main__":
    audit(DEMO.read_text(), 20)
    audit(random_kitchen(80, 200), 20, "--menus", "1000")
    audit(random_kitchen(30, 40, max_grams=1_000_000, max_cents=100_000_000), 5, "--menus", "500")
    audit_mixed_kitchens()
    check_lost_output()
