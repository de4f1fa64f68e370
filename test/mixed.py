#!/usr/bin/env python3
"""Audits the built program on the demo and on small kitchens of many kinds."""
import itertools
import sys

sys.dont_write_bytecode = True
from audit import audit, audit_nights_out
from kitchens import DEMO, random_kitchen, with_lives


def audit_mixed_kitchens():
    """Tries weeks of every length, with prices that need lanes of each width, and with lives."""
    for case in range(63):
        max_grams, max_cents = [(20, 30), (1000, 90_000), (1_000_000, 100_000_000)][case % 3]
        text = random_kitchen(20 + case, 80, max_grams, max_cents, night_count=1 + case % 7)
        waste_weight = [0, 3, 100][case // 21]
        for each in [text, with_lives(text, range(5))]:
            audit(each, 4, "--menus", "300", waste_weight=waste_weight, excluded=["food 5"])


def audit_every_way_to_be_out():
    """Tries each choice of one to six nights out of seven, with food that goes off."""
    for count in range(1, 7):
        for case, nights in enumerate(itertools.combinations(range(7), count)):
            text = with_lives(random_kitchen(10 + case, 80), range(5))
            audit_nights_out(text, [f"night {i}" for i in nights], 4, "--menus", "300")


audit(DEMO.read_text(), 20)
audit(random_kitchen(80, 200), 20, "--menus", "1000")
audit(random_kitchen(30, 40, max_grams=1_000_000, max_cents=100_000_000), 5, "--menus", "500")
audit_mixed_kitchens()
audit_every_way_to_be_out()
