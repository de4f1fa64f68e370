#!/usr/bin/env python3
"""Audits the built program, $PROGRAM, on ten billion pairings. Run it in an empty folder."""
import pathlib
import sys

sys.dont_write_bytecode = True
sys.path.append(str(pathlib.Path(__file__).resolve().parent.parent / "test"))
from audit import audit
from kitchens import FRIDGE_LIVES, random_kitchen, with_lives

for text in [random_kitchen(80, 200), with_lives(random_kitchen(80, 200), FRIDGE_LIVES)]:
    audit(text, 3, "--menus", "100000", "--rounds", "1")
