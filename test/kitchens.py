"""Makes the keen cook's kitchen file, which the program is tuned and timed on."""
import random

NIGHTS = dict(Monday=30, Tuesday=45, Wednesday=20, Thursday=40, Friday=60, Saturday=90, Sunday=75)
FRIDGE_LIVES = [1, 2, 2, 3, 3, 4, 5, 7, 10, 14]


def keen_cook(seed=1):
    """500 recipes and 250 ingredients, of which a few are in many recipes and most are in few."""
    rng = random.Random(seed)
    packages = {f"food {i}": rng.randint(30, 1000) for i in range(250)}
    foods = list(packages)
    popularity = [1 / (i + 1) for i in range(len(foods))]

    lines = ["[nights]"] + [f"{night}: {minutes} min" for night, minutes in NIGHTS.items()]
    lines.append("[ingredients]")
    for name, size in packages.items():
        price = rng.randint(60, 600)
        lines.append(f"{name}: {size} g for {price / 100:.2f}{rng.choice(['', '', ', keeps'])}")
    lines.append("[pantry]")
    lines += [f"{name}: {rng.randint(20, 1000)} g" for name in rng.sample(foods, 30)]
    lines += ["[exclude]"] + rng.sample(foods[20:], 3)
    for i in range(500):
        lines.append(f"[recipe dinner {i}: {rng.randint(15, 90)} min]")
        count, amounts = rng.randint(5, 12), {}
        while len(amounts) < count:
            [name] = rng.choices(foods, popularity)
            amounts[name] = rng.randint(5, packages[name])
        lines += [f"{name}: {grams} g" for name, grams in amounts.items()]
    return "\n".join(lines) + "\n"


def many_foods(count):
    """Each of `count` cheap ingredients is in one recipe, so only their number needs a wide lane."""
    rng = random.Random(count)
    lines = ["[nights]"] + [f"{night}: {minutes} min" for night, minutes in NIGHTS.items()]
    lines.append("[ingredients]")
    lines += [f"food {i}: {rng.randint(50, 99)} g for 0.{rng.randint(10, 99)}" for i in range(count)]
    for i in range(count):
        if i % 5 == 0:
            lines.append(f"[recipe dinner {i}: 20 min]")
        lines.append(f"food {i}: {rng.randint(1, 99)} g")
    return "\n".join(lines) + "\n"
