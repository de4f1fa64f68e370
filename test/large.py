#!/usr/bin/env python3
"""Audits the built program on a large and a huge cookbook, and with the most weeks and rounds."""
import sys

sys.dont_write_bytecode = True
from audit import audit, audit_nights_out
from kitchens import DEMO, FRIDGE_LIVES, keen_cook, many_foods, random_kitchen, with_lives
from program import kitchen_file, output_of

for text in [keen_cook(), with_lives(keen_cook(), FRIDGE_LIVES), with_lives(keen_cook(), [0, 1])]:
    audit_nights_out(text, ["Wednesday"], 10)
    audit(text, 10)

    # `stet test` has only one thread, so threads are tried here.
    outputs = {output_of(kitchen_file(text), "--weeks", 100, cores=cores) for cores in [1, 3, 4]}
    assert len(outputs) == 1, "the weeks depend on the number of cores"

audit(random_kitchen(1000, 5000), 100)
audit(with_lives(random_kitchen(1000, 5000), FRIDGE_LIVES), 5)
audit_nights_out(with_lives(random_kitchen(1000, 5000), FRIDGE_LIVES), ["night 3"], 5)
audit(DEMO.read_text(), 3, "--rounds", "100")

# The jars of these ingredients take more columns than a 16-bit lane can number.
audit(many_foods(40_000), 3, "--menus", "300", "--rounds", "2")
