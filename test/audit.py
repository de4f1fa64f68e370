"""Checks each week that the built program prints against its kitchen file.

This shares no code with the program, so it covers the parser and the report too.
"""
import functools
import itertools
import math
import re
from collections import Counter, namedtuple

from kitchens import with_nights_out
from program import kitchen_file, output_of
from reader import cents, read_kitchen

Diary = namedtuple("Diary", "bought thrown left")


def read_section(text):
    title, *lines = text.split("\n")
    return title, [re.split(r" {2,}", line.strip()) for line in lines]


def cook(food, pantry, needs):
    """Returns the packages opened and the grams thrown out on each night, and the grams left."""
    lots = []  # Each is [last night, is sealed, grams], so the one to use first is the least.
    for weight, last_night in pantry:
        lots.append([last_night, True, weight - weight % food.package])
        lots.append([min(last_night, food.lasts), False, weight % food.package])

    bought, thrown = [0] * len(needs), [0] * len(needs)
    for night, need in enumerate(needs):
        while need:
            lots = [lot for lot in lots if lot[2]]
            if not lots:
                bought[night] = -(-need // food.package)
                lots.append([math.inf, True, bought[night] * food.package])
            lot = min(lots)
            assert night <= lot[0], "a dinner uses food that has gone off"
            taken = min(need, lot[2])
            need, lot[2] = need - taken, lot[2] - taken
            if lot[1]:
                lots.append([min(lot[0], night + food.lasts), False, lot[2] % food.package])
                lot[2] -= lot[2] % food.package
        if night < len(needs) - 1:
            thrown[night] = sum(lot[2] for lot in lots if lot[0] == night)
            lots = [lot for lot in lots if lot[0] != night]
    return Diary(bought, thrown, sum(lot[2] for lot in lots))


def waste_of(food, diary):
    return 0 if food.keeps else -(-(sum(diary.thrown) + diary.left) * food.price // food.package)


def by_night(kitchen, portions):
    """Given each dinner's portions, returns each listed night's. A night out uses nothing."""
    rest = iter(portions)
    return [Counter() if time is None else next(rest) for time in kitchen.nights.values()]


def audit_order(kitchen, waste_weight, dinners):
    """Tries every other order of the dinners, on the ingredients that have a last night."""
    recipes = [kitchen.recipes[dinner] for dinner in dinners]
    aging = [
        name
        for name in set().union(*(portions for _, portions in recipes))
        if kitchen.foods[name].lasts < math.inf
        or any(last_night < math.inf for _, last_night in kitchen.pantry.get(name, []))
    ]
    if not aging:
        return

    @functools.cache
    def food_score(name, needs):
        food = kitchen.foods[name]
        diary = cook(food, kitchen.pantry.get(name, []), needs)
        return sum(diary.bought) * food.price + waste_weight * waste_of(food, diary)

    def score(order):
        menu = by_night(kitchen, (portions for _, portions in order))
        return sum(food_score(name, tuple(each[name] for each in menu)) for name in aging)

    printed = score(recipes)
    times = [time for time in kitchen.nights.values() if time is not None]
    for order in itertools.permutations(recipes):
        if all(minutes <= time for (minutes, _), time in zip(order, times)):
            assert score(order) >= printed, f"{dinners} has a better order"


def audit_week(kitchen, waste_weight, text):
    """Shops and cooks as the week says, and returns its score and its set of dinners."""
    (summary, _), (_, rows), *trips, (_, remains) = map(read_section, text.strip().split("\n\n"))
    nights = [row[0] for row in rows]
    assert nights == list(kitchen.nights)
    home = [at for at, night in enumerate(nights) if kitchen.nights[night] is not None]
    assert all(row[1:] == ["out"] for at, row in enumerate(rows) if at not in home)
    dinners = [rows[at][1] for at in home]
    assert len(set(dinners)) == len(dinners), "a dinner repeats"
    for night, dinner, time in (rows[at] for at in home):
        minutes, portions = kitchen.recipes[dinner]
        assert time == f"{minutes} of {kitchen.nights[night]} min"
        assert minutes <= kitchen.nights[night], f"{dinner} is too slow"
        assert not kitchen.excluded & set(portions), f"{dinner} has an excluded ingredient"

    menu = by_night(kitchen, (kitchen.recipes[dinner][1] for dinner in dinners))
    in_house = set().union(kitchen.pantry, *menu) - kitchen.excluded
    diaries = {
        name: cook(food, kitchen.pantry.get(name, []), [portions[name] for portions in menu])
        for name, food in kitchen.foods.items()
        if name in in_house
    }

    throw_out = [
        [f"after {night}", name, f"{diary.thrown[at]} g"]
        for at, night in enumerate(nights)
        for name, diary in diaries.items()
        if diary.thrown[at]
    ]
    if throw_out:
        assert trips.pop() == ("Throw out", throw_out)

    odd_half, spend = (len(home) + 1) // 2, 0
    halves = [home[:odd_half], home[odd_half:]][: len(home)]
    assert len(trips) == len(halves)
    for half, (title, rows) in zip(halves, trips):
        expected = [
            (name, f"{count} x {kitchen.foods[name].package} g", count * kitchen.foods[name].price)
            for name, diary in diaries.items()
            if (count := sum(diary.bought[at] for at in half))
        ]
        assert [(name, amount, cents(cost)) for name, amount, cost in rows] == expected
        assert title.startswith(f"Buy before {nights[half[0]]}: ")
        assert cents(title.split()[-1]) == sum(cost for _, _, cost in expected)
        spend += cents(title.split()[-1])

    assert remains[0] == ["stock", "bought", "used", *["thrown"] * bool(throw_out), "left"]
    assert sorted(row[0] for row in remains[1:]) == sorted(diaries)

    waste = 0
    for name, *amounts, fate in remains[1:]:
        food, diary = kitchen.foods[name], diaries[name]
        stock, bought = sum(weight for weight, _ in kitchen.pantry.get(name, [])), sum(diary.bought)
        used, thrown = sum(portions[name] for portions in menu), sum(diary.thrown)
        expected = [stock, bought * food.package, used, *[thrown] * bool(throw_out), diary.left]
        assert list(map(int, amounts)) == expected
        assert stock + bought * food.package == used + thrown + diary.left
        assert not bought or diary.left < food.package, "bought too much"
        if thrown + diary.left == 0 or food.keeps:
            assert fate == ("keeps" if diary.left else "finished")
        else:
            assert fate.startswith("spoils") and cents(fate.split()[-1]) == waste_of(food, diary)
            waste += waste_of(food, diary)

    score = spend + waste_weight * waste
    assert list(map(cents, re.findall(r"\d+\.\d\d", summary))) == [spend, waste, score]
    audit_order(kitchen, waste_weight, dinners)
    return score, frozenset(dinners)


def audit(text, week_count, *options, waste_weight=3, excluded=()):
    options += ("--waste-weight", waste_weight, *(f"--exclude={name}" for name in excluded))
    output = output_of(kitchen_file(text), "--weeks", week_count, *options)
    kitchen = read_kitchen(text)
    kitchen.excluded.update(excluded)
    weeks = output.split("\n== ")[1:]
    scores, sets = zip(*(audit_week(kitchen, waste_weight, week) for week in weeks))
    assert len(set(sets)) == len(sets) == week_count and list(scores) == sorted(scores)
    return output


def audit_nights_out(text, nights, week_count, *options):
    """Audits the file with these nights written as out, and expects the same plans from --out."""
    output = audit(with_nights_out(text, nights), week_count, *options)
    outs = [f"--out={night.upper()}" for night in nights]
    assert output_of(kitchen_file(text), "--weeks", week_count, *options, *outs) == output
