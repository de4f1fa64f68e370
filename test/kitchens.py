"""Makes the kitchen files that the scripts share, and adds lives or nights out to them."""
import pathlib
import random
import re

from reader import read_kitchen

DEMO = pathlib.Path(__file__).resolve().parent.parent / "demo" / "kitchen.txt"
NIGHTS = dict(Monday=30, Tuesday=45, Wednesday=20, Thursday=40, Friday=60, Saturday=90, Sunday=75)
FRIDGE_LIVES = [1, 2, 2, 3, 3, 4, 5, 7, 10, 14]


def keen_cook(seed=1):
    """The kitchen that the program is tuned and timed on.

    It has 500 recipes and 250 ingredients, of which a few are in many recipes and most are in few.
    """
    rng = random.Random(seed)
    packages = {f"food {i}": rng.randint(30, 1000) for i in range(250)}
    foods = list(packages)
    popularity = [1 / (i + 1) for i in range(len(foods))]

    lines = ["[nights]"] + [f"{night}: {minutes} min" for night, minutes in NIGHTS.items()]
    lines.append("[ingredients]")
    for name, size in packages.items():
        price = rng.randint(60, 600)
        lines.append(f"{name}: {size} g for {price / 100:.2f}{rng.choice(['', '', ', keeps'])}")
    lines.append("[pantry]")
    lines += [f"{name}: {rng.randint(20, 1000)} g" for name in rng.sample(foods, 30)]
    lines += ["[exclude]"] + rng.sample(foods[20:], 3)
    for i in range(500):
        lines.append(f"[recipe dinner {i}: {rng.randint(15, 90)} min]")
        count, amounts = rng.randint(5, 12), {}
        while len(amounts) < count:
            [name] = rng.choices(foods, popularity)
            amounts[name] = rng.randint(5, packages[name])
        lines += [f"{name}: {grams} g" for name, grams in amounts.items()]
    return "\n".join(lines) + "\n"


def many_foods(count):
    """Each of `count` cheap ingredients is in one recipe, so only their number needs a wide lane."""
    rng = random.Random(count)
    lines = ["[nights]"] + [f"{night}: {minutes} min" for night, minutes in NIGHTS.items()]
    lines.append("[ingredients]")
    lines += [f"food {i}: {rng.randint(50, 99)} g for 0.{rng.randint(10, 99)}" for i in range(count)]
    for i in range(count):
        if i % 5 == 0:
            lines.append(f"[recipe dinner {i}: 20 min]")
        lines.append(f"food {i}: {rng.randint(1, 99)} g")
    return "\n".join(lines) + "\n"


def random_kitchen(food_count, recipe_count, max_grams=1000, max_cents=900, night_count=7):
    """Each food is as likely to be in a recipe. A fifth are in stock, and two are excluded."""
    rng = random.Random(food_count)
    foods = [f"food {i}" for i in range(food_count)]
    lines = ["[nights]"] + [f"night {i}: {rng.choice([30, 45, 60])} min" for i in range(night_count)]
    lines.append("[ingredients]")
    for name in foods:
        size, price = rng.randint(1, max_grams), rng.randint(0, max_cents)
        lines.append(f"{name}: {size} g for {price / 100:.2f}{rng.choice(['', '', ', keeps'])}")
    lines.append("[pantry]")
    lines += [f"{name}: {rng.randint(1, max_grams)} g" for name in foods[::5]]
    lines += ["[exclude]", foods[0], foods[1]]
    for i in range(recipe_count):
        lines.append(f"[recipe dinner {i}: {rng.randint(10, 60)} min]")
        for name in rng.sample(foods, rng.randint(3, 9)):
            lines.append(f"{name}: {rng.randint(1, max_grams)} g")
    return "\n".join(lines) + "\n"


def with_lives(text, lives):
    """Gives the food that spoils one of these lives, and adds a dated line to some of its stock."""
    rng, kitchen = random.Random(len(text)), read_kitchen(text)
    text = re.sub(r"(?m)for [\d.]+$", lambda m: f"{m[0]}, lasts {rng.choice(lives)} days", text)
    lines = ["[pantry]"]
    for name, [(weight, _)] in kitchen.pantry.items():
        if not kitchen.foods[name].keeps and rng.random() < 0.5:
            more = rng.randint(0, min(2 * kitchen.foods[name].package, 1_000_000 - weight))
            lines.append(f"{name}: {more} g, use by {rng.choice(list(kitchen.nights))}")
    return text + "\n".join(lines) + "\n"


def with_nights_out(text, nights):
    for night in nights:
        text = re.sub(rf"(?m)^{night}: \d+ min$", f"{night}: out", text)
    return text
