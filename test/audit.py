#!/usr/bin/env python3
"""Runs the built program, $PROGRAM, and checks each week that it prints against the kitchen file.

This shares no code with the program, so it covers the parser and the report too.
"""
import functools
import itertools
import math
import os
import pathlib
import random
import re
import signal
import sys
from collections import Counter, namedtuple

sys.dont_write_bytecode = True
from program import kitchen_file, output_of, run

DEMO = pathlib.Path(__file__).resolve().parent.parent / "demo" / "kitchen.txt"

Food = namedtuple("Food", "package price keeps lasts")
Diary = namedtuple("Diary", "bought thrown left")
Kitchen = namedtuple("Kitchen", "nights foods pantry excluded recipes")


def cents(text):
    return 0 if text == "nothing" else int(text.replace(".", ""))


def grams(text):
    number, unit = text.split()
    return round(float(number) * {"g": 1, "kg": 1000}[unit])


def read_kitchen(text):
    kitchen = Kitchen({}, {}, {}, set(), {})
    for heading, body in re.findall(r"^\[(.*)\]\n([^[]*)", re.sub("#.*", "", text), re.M):
        pairs = re.findall(r"(.+): (.+)", body)
        if heading == "nights":
            for name, time in pairs:
                kitchen.nights[name] = None if time == "out" else int(time.split()[0])
        elif heading == "ingredients":
            for name, value in pairs:
                pattern = r"(.+) for ([\d.]+)(, keeps)?(?:, lasts (\d+) days?)?"
                size, price, keeps, days = re.fullmatch(pattern, value).groups()
                lasts = int(days) if days else math.inf
                kitchen.foods[name] = Food(grams(size), cents(price), bool(keeps), lasts)
        elif heading == "pantry":
            for name, value in pairs:
                weight, _, night = value.partition(", use by ")
                last_night = list(kitchen.nights).index(night) if night else math.inf
                kitchen.pantry.setdefault(name, []).append((grams(weight), last_night))
        elif heading == "exclude":
            kitchen.excluded.update(filter(None, body.split("\n")))
        else:
            title, minutes = re.fullmatch(r"recipe (.+): (\d+) min", heading).groups()
            portions = Counter({name: grams(weight) for name, weight in pairs})
            kitchen.recipes[title] = (int(minutes), portions)
    return kitchen


def read_section(text):
    title, *lines = text.split("\n")
    return title, [re.split(r" {2,}", line.strip()) for line in lines]


def cook(food, pantry, needs):
    """Returns the packages opened and the grams thrown out on each night, and the grams left."""
    lots = []  # Each is [last night, is sealed, grams], so the one to use first is the least.
    for weight, last_night in pantry:
        lots.append([last_night, True, weight - weight % food.package])
        lots.append([min(last_night, food.lasts), False, weight % food.package])

    bought, thrown = [0] * len(needs), [0] * len(needs)
    for night, need in enumerate(needs):
        while need:
            lots = [lot for lot in lots if lot[2]]
            if not lots:
                bought[night] = -(-need // food.package)
                lots.append([math.inf, True, bought[night] * food.package])
            lot = min(lots)
            assert night <= lot[0], "a dinner uses food that has gone off"
            taken = min(need, lot[2])
            need, lot[2] = need - taken, lot[2] - taken
            if lot[1]:
                lots.append([min(lot[0], night + food.lasts), False, lot[2] % food.package])
                lot[2] -= lot[2] % food.package
        if night < len(needs) - 1:
            thrown[night] = sum(lot[2] for lot in lots if lot[0] == night)
            lots = [lot for lot in lots if lot[0] != night]
    return Diary(bought, thrown, sum(lot[2] for lot in lots))


def waste_of(food, diary):
    return 0 if food.keeps else -(-(sum(diary.thrown) + diary.left) * food.price // food.package)


def by_night(kitchen, portions):
    """Given each dinner's portions, returns each listed night's. A night out uses nothing."""
    rest = iter(portions)
    return [Counter() if time is None else next(rest) for time in kitchen.nights.values()]


def audit_order(kitchen, waste_weight, dinners):
    """Tries every other order of the dinners, on the ingredients that have a last night."""
    recipes = [kitchen.recipes[dinner] for dinner in dinners]
    aging = [
        name
        for name in set().union(*(portions for _, portions in recipes))
        if kitchen.foods[name].lasts < math.inf
        or any(last_night < math.inf for _, last_night in kitchen.pantry.get(name, []))
    ]
    if not aging:
        return

    @functools.cache
    def food_score(name, needs):
        food = kitchen.foods[name]
        diary = cook(food, kitchen.pantry.get(name, []), needs)
        return sum(diary.bought) * food.price + waste_weight * waste_of(food, diary)

    def score(order):
        menu = by_night(kitchen, (portions for _, portions in order))
        return sum(food_score(name, tuple(each[name] for each in menu)) for name in aging)

    printed = score(recipes)
    times = [time for time in kitchen.nights.values() if time is not None]
    for order in itertools.permutations(recipes):
        if all(minutes <= time for (minutes, _), time in zip(order, times)):
            assert score(order) >= printed, f"{dinners} has a better order"


def audit_week(kitchen, waste_weight, text):
    """Shops and cooks as the week says, and returns its score and its set of dinners."""
    (summary, _), (_, rows), *trips, (_, remains) = map(read_section, text.strip().split("\n\n"))
    nights = [row[0] for row in rows]
    assert nights == list(kitchen.nights)
    home = [at for at, night in enumerate(nights) if kitchen.nights[night] is not None]
    assert all(row[1:] == ["out"] for at, row in enumerate(rows) if at not in home)
    dinners = [rows[at][1] for at in home]
    assert len(set(dinners)) == len(dinners), "a dinner repeats"
    for night, dinner, time in (rows[at] for at in home):
        minutes, portions = kitchen.recipes[dinner]
        assert time == f"{minutes} of {kitchen.nights[night]} min"
        assert minutes <= kitchen.nights[night], f"{dinner} is too slow"
        assert not kitchen.excluded & set(portions), f"{dinner} has an excluded ingredient"

    menu = by_night(kitchen, (kitchen.recipes[dinner][1] for dinner in dinners))
    in_house = set().union(kitchen.pantry, *menu) - kitchen.excluded
    diaries = {
        name: cook(food, kitchen.pantry.get(name, []), [portions[name] for portions in menu])
        for name, food in kitchen.foods.items()
        if name in in_house
    }

    throw_out = [
        [f"after {night}", name, f"{diary.thrown[at]} g"]
        for at, night in enumerate(nights)
        for name, diary in diaries.items()
        if diary.thrown[at]
    ]
    if throw_out:
        assert trips.pop() == ("Throw out", throw_out)

    odd_half, spend = (len(home) + 1) // 2, 0
    halves = [home[:odd_half], home[odd_half:]][: len(home)]
    assert len(trips) == len(halves)
    for half, (title, rows) in zip(halves, trips):
        expected = [
            (name, f"{count} x {kitchen.foods[name].package} g", count * kitchen.foods[name].price)
            for name, diary in diaries.items()
            if (count := sum(diary.bought[at] for at in half))
        ]
        assert [(name, amount, cents(cost)) for name, amount, cost in rows] == expected
        assert title.startswith(f"Buy before {nights[half[0]]}: ")
        assert cents(title.split()[-1]) == sum(cost for _, _, cost in expected)
        spend += cents(title.split()[-1])

    assert remains[0] == ["stock", "bought", "used", *["thrown"] * bool(throw_out), "left"]
    assert sorted(row[0] for row in remains[1:]) == sorted(diaries)

    waste = 0
    for name, *amounts, fate in remains[1:]:
        food, diary = kitchen.foods[name], diaries[name]
        stock, bought = sum(weight for weight, _ in kitchen.pantry.get(name, [])), sum(diary.bought)
        used, thrown = sum(portions[name] for portions in menu), sum(diary.thrown)
        expected = [stock, bought * food.package, used, *[thrown] * bool(throw_out), diary.left]
        assert list(map(int, amounts)) == expected
        assert stock + bought * food.package == used + thrown + diary.left
        assert not bought or diary.left < food.package, "bought too much"
        if thrown + diary.left == 0 or food.keeps:
            assert fate == ("keeps" if diary.left else "finished")
        else:
            assert fate.startswith("spoils") and cents(fate.split()[-1]) == waste_of(food, diary)
            waste += waste_of(food, diary)

    score = spend + waste_weight * waste
    assert list(map(cents, re.findall(r"\d+\.\d\d", summary))) == [spend, waste, score]
    audit_order(kitchen, waste_weight, dinners)
    return score, frozenset(dinners)


def audit(text, week_count, *options, waste_weight=3, excluded=()):
    options += ("--waste-weight", waste_weight, *(f"--exclude={name}" for name in excluded))
    output = output_of(kitchen_file(text), "--weeks", week_count, *options)
    kitchen = read_kitchen(text)
    kitchen.excluded.update(excluded)
    weeks = output.split("\n== ")[1:]
    scores, sets = zip(*(audit_week(kitchen, waste_weight, week) for week in weeks))
    assert len(set(sets)) == len(sets) == week_count and list(scores) == sorted(scores)
    return output


def audit_nights_out(text, nights, week_count, *options):
    """Audits the file with these nights written as out, and expects the same plans from --out."""
    written = re.sub(rf"(?m)^({'|'.join(nights)}): \d+ min$", r"\1: out", text)
    output = audit(written, week_count, *options)
    outs = [f"--out={night.upper()}" for night in nights]
    assert output_of(kitchen_file(text), "--weeks", week_count, *options, *outs) == output


def random_kitchen(food_count, recipe_count, max_grams=1000, max_cents=900, night_count=7):
    rng = random.Random(food_count)
    foods = [f"food {i}" for i in range(food_count)]
    lines = ["[nights]"] + [f"night {i}: {rng.choice([30, 45, 60])} min" for i in range(night_count)]
    lines.append("[ingredients]")
    for name in foods:
        size, price = rng.randint(1, max_grams), rng.randint(0, max_cents)
        lines.append(f"{name}: {size} g for {price / 100:.2f}{rng.choice(['', '', ', keeps'])}")
    lines.append("[pantry]")
    lines += [f"{name}: {rng.randint(1, max_grams)} g" for name in foods[::5]]
    lines += ["[exclude]", foods[0], foods[1]]
    for i in range(recipe_count):
        lines.append(f"[recipe dinner {i}: {rng.randint(10, 60)} min]")
        for name in rng.sample(foods, rng.randint(3, 9)):
            lines.append(f"{name}: {rng.randint(1, max_grams)} g")
    return "\n".join(lines) + "\n"


def with_lives(text, lives):
    """Gives the food that spoils one of these lives, and adds a dated line to some of its stock."""
    rng, kitchen = random.Random(len(text)), read_kitchen(text)
    text = re.sub(r"(?m)for [\d.]+$", lambda m: f"{m[0]}, lasts {rng.choice(lives)} days", text)
    lines = ["[pantry]"]
    for name, [(weight, _)] in kitchen.pantry.items():
        if not kitchen.foods[name].keeps and rng.random() < 0.5:
            more = rng.randint(0, min(2 * kitchen.foods[name].package, 1_000_000 - weight))
            lines.append(f"{name}: {more} g, use by {rng.choice(list(kitchen.nights))}")
    return text + "\n".join(lines) + "\n"


def audit_mixed_kitchens():
    """Tries weeks of every length, with prices that need lanes of each width, and with lives."""
    for case in range(63):
        max_grams, max_cents = [(20, 30), (1000, 90_000), (1_000_000, 100_000_000)][case % 3]
        text = random_kitchen(20 + case, 80, max_grams, max_cents, night_count=1 + case % 7)
        waste_weight = [0, 3, 100][case // 21]
        for each in [text, with_lives(text, range(5))]:
            audit(each, 4, "--menus", "300", waste_weight=waste_weight, excluded=["food 5"])


def audit_every_way_to_be_out():
    """Tries each choice of one to six nights out of seven, with food that goes off."""
    for count in range(1, 7):
        for case, nights in enumerate(itertools.combinations(range(7), count)):
            text = with_lives(random_kitchen(10 + case, 80), range(5))
            audit_nights_out(text, [f"night {i}" for i in nights], 4, "--menus", "300")


def check_lost_output(*arguments):
    """A write that fails is reported, but a closed pipe ends it quietly, as it does other tools."""
    for redirection in ["1</dev/null", ">/dev/full", ">&-"]:
        process = run(*arguments, redirection=redirection)
        assert process.returncode == 3, process
        assert re.fullmatch(b"dinners: the output is incomplete: .*\n", process.stderr), process

    reading_end, writing_end = os.pipe()
    os.close(reading_end)
    process = run(*arguments, stdout=writing_end)
    assert (process.returncode, process.stderr) == (-signal.SIGPIPE, b""), process


if __name__ == "__main__":
    audit(DEMO.read_text(), 20)
    audit(random_kitchen(80, 200), 20, "--menus", "1000")
    audit(random_kitchen(30, 40, max_grams=1_000_000, max_cents=100_000_000), 5, "--menus", "500")
    audit_mixed_kitchens()
    audit_every_way_to_be_out()
    for arguments in [[DEMO], [DEMO, "--weeks", "100"], ["--help"], ["-h"], [DEMO, "-n", "1", "-h"]]:
        check_lost_output(*arguments)
