"""Reads the scripts' kitchen files, with none of the program's code."""
import math
import re
from collections import Counter, namedtuple

Food = namedtuple("Food", "package price keeps lasts")
Kitchen = namedtuple("Kitchen", "nights foods pantry excluded recipes")


def cents(text):
    return 0 if text == "nothing" else int(text.replace(".", ""))


def grams(text):
    number, unit = text.split()
    return round(float(number) * {"g": 1, "kg": 1000}[unit])


def read_kitchen(text):
    kitchen = Kitchen({}, {}, {}, set(), {})
    for heading, body in re.findall(r"^\[(.*)\]\n([^[]*)", re.sub("#.*", "", text), re.M):
        pairs = re.findall(r"(.+): (.+)", body)
        if heading == "nights":
            for name, time in pairs:
                kitchen.nights[name] = None if time == "out" else int(time.split()[0])
        elif heading == "ingredients":
            for name, value in pairs:
                pattern = r"(.+) for ([\d.]+)(, keeps)?(?:, lasts (\d+) days?)?"
                size, price, keeps, days = re.fullmatch(pattern, value).groups()
                lasts = int(days) if days else math.inf
                kitchen.foods[name] = Food(grams(size), cents(price), bool(keeps), lasts)
        elif heading == "pantry":
            for name, value in pairs:
                weight, _, night = value.partition(", use by ")
                last_night = list(kitchen.nights).index(night) if night else math.inf
                kitchen.pantry.setdefault(name, []).append((grams(weight), last_night))
        elif heading == "exclude":
            kitchen.excluded.update(filter(None, body.split("\n")))
        else:
            title, minutes = re.fullmatch(r"recipe (.+): (\d+) min", heading).groups()
            portions = Counter({name: grams(weight) for name, weight in pairs})
            kitchen.recipes[title] = (int(minutes), portions)
    return kitchen
